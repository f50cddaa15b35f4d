// Makes the edit that a user asked for, in a session.
import ./grammar { CabinetEdit, DesignEdit, Edit, ProjectEdit }
import ./project { Item }
import ./report
import ./session { Session }

// Says what was done, with no line break at the end.
pub fn apply(edit session: Session, request: Edit) -> Text {
  match request {
    :project(inner) => edit_project(edit session, inner)
    :design(inner) => edit_design(edit session, inner)
    :cabinet(inner) => edit_cabinet(edit session, inner)
  }
}

fn edit_project(edit session: Session, request: ProjectEdit) -> Text {
  match request {
    :add(customer, options) => "added project {session.add_project(customer, options.note)}"
    :set(target, changes) => session.change(target, (id, edit draft) => {
      if changes.customer is some(customer) { draft.set_customer(customer) }
      if changes.note is some(note) { draft.set_note(note) }
      "changed project {id}"
    })
    :remove(target) => "removed project {session.remove_project(target)}"
  }
}

fn edit_design(edit session: Session, request: DesignEdit) -> Text {
  match request {
    :add(target, title) =>
      session.change(target, (_, edit draft) => "added design {draft.add_design(title)}")
    :duplicate(target, design, title) => session.change(target, (_, edit draft) => {
      "added design {draft.copy_design(design.design_id(draft), title)}"
    })
    :rename(target, design, title) => session.change(target, (_, edit draft) => {
      id = design.design_id(draft)
      draft.rename_design(id, title)
      "renamed design {id}"
    })
    :remove(target, design) => session.change(target, (_, edit draft) => {
      id = design.design_id(draft)
      draft.remove_design(id)
      "removed design {id}"
    })
  }
}

fn edit_cabinet(edit session: Session, request: CabinetEdit) -> Text {
  match request {
    :add(target, design, code, price, options) => session.change(target, (_, edit draft) => {
      item = Item { code, price, quantity: options.quantity, note: options.note }
      "added cabinet {draft.add_cabinet(design.design_id(draft), item, options.line)}"
    })
    :set(target, cabinet, changes) => session.change(target, (_, edit draft) => {
      id = cabinet.cabinet_id(draft)
      draft.edit_cabinet(id, (edit item) => {
        if changes.code is some(code) { item.code = code }
        if changes.price is some(price) { item.price = price }
        if changes.quantity is some(quantity) { item.quantity = quantity }
        if changes.note is some(note) { item.note = note }
      })

      "changed cabinet {id}"
    })
    :move(target, cabinet, design, to) => session.change(target, (_, edit draft) => {
      id = cabinet.cabinet_id(draft)
      draft.move_cabinet(id, design.design_id(draft), to.line)
      "moved cabinet {id}"
    })
    :remove(target, cabinet) => session.change(target, (_, edit draft) => {
      id = cabinet.cabinet_id(draft)
      draft.remove_cabinet(id)
      "removed cabinet {id}"
    })
    :reprice(code, price, scope) =>
      report.repriced(session.reprice(code, price, session.first_in(scope)))
  }
}
