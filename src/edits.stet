// A session, which makes some edits in one commit.
import io
import ./grammar { CabinetEdit, DesignEdit, Edit, ProjectEdit, Ref, Scope }
import ./page { ProjectId }
import ./pager { Fault, Home, Snapshot }
import ./project { Item, Name, Price, Project, Refusal, RepricedDesign }
import ./report
import ./store { Move, PassedOver, Store }

// Projects are edited in memory and placed at the commit, so each is laid out once, however many
// edits it gets.
pub program_only type Session {
  store: Store,
  last_project: u32,
  // Later projects were added in this session.
  last_stored: u32,
  // The projects that have been edited, with none for a removed one. New ones are in number order.
  drafts: Map<ProjectId, Project?> = Map(),
}
  // No edit touches a page before the commit.
  claim every pub method { @store.has_only_read(old @store) }

pub fn begin(take home: Home) -> Session {
  var opened = Store(home.open(:writing))
  last_project = opened.last_project()
  Session { store: opened, last_project, last_stored: last_project }
}

fn Session.change<E>(
  edit self,
  target: Ref,
  f: fn(ProjectId, edit Project) -> Text fails E,
) -> Text {
  id = target.project_id(() => @last_project)
  if not @drafts.has(id) {
    @drafts[id] = @store.fetch(id, :to_edit) else fail Refusal.no_project(id)
  }

  edit draft = @drafts.get(id) else panic("it was just added")
  edit found = draft else fail Refusal.no_project(id)
  f(id, edit found)
}

// Says what was done, with no line break at the end.
pub fn Session.apply(edit self, request: Edit) -> Text {
  match request {
    :project(inner) => @edit_project(inner)
    :design(inner) => @edit_design(inner)
    :cabinet(inner) => @edit_cabinet(inner)
  }
}

fn Session.edit_project(edit self, request: ProjectEdit) -> Text {
  match request {
    :add(customer, options) => {
      id = ProjectId.of(Int(@last_project) + 1) else fail Fault.out_of_numbers
      @last_project = id
      @drafts[id] = Project(customer, options.note)
      "added project {id}"
    }
    :set(target, changes) => @change(target, (id, edit draft) => {
      if changes.customer is some(customer) { draft.set_customer(customer) }
      if changes.note is some(note) { draft.set_note(note) }
      "changed project {id}"
    })
    :remove(target) => {
      done = @change(target, (id, edit _) => "removed project {id}")
      @drafts[target.project_id(() => @last_project)] = none
      done
    }
  }
}

fn Session.edit_design(edit self, request: DesignEdit) -> Text {
  match request {
    :add(target, title) =>
      @change(target, (_, edit draft) => "added design {draft.add_design(title)}")
    :duplicate(target, design, title) => @change(target, (_, edit draft) => {
      "added design {draft.copy_design(design.design_id(draft), title)}"
    })
    :rename(target, design, title) => @change(target, (_, edit draft) => {
      id = design.design_id(draft)
      draft.rename_design(id, title)
      "renamed design {id}"
    })
    :remove(target, design) => @change(target, (_, edit draft) => {
      id = design.design_id(draft)
      draft.remove_design(id)
      "removed design {id}"
    })
  }
}

fn Session.edit_cabinet(edit self, request: CabinetEdit) -> Text {
  match request {
    :add(target, design, code, price, options) => @change(target, (_, edit draft) => {
      item = Item { code, price, quantity: options.quantity, note: options.note }
      "added cabinet {draft.add_cabinet(design.design_id(draft), item, options.line)}"
    })
    :set(target, cabinet, changes) => @change(target, (_, edit draft) => {
      id = cabinet.cabinet_id(draft)
      draft.edit_cabinet(id, (edit item) => {
        if changes.code is some(code) { item.code = code }
        if changes.price is some(price) { item.price = price }
        if changes.quantity is some(quantity) { item.quantity = quantity }
        if changes.note is some(note) { item.note = note }
      })

      "changed cabinet {id}"
    })
    :move(target, cabinet, design, to) => @change(target, (_, edit draft) => {
      id = cabinet.cabinet_id(draft)
      draft.move_cabinet(id, design.design_id(draft), to.line)
      "moved cabinet {id}"
    })
    :remove(target, cabinet) => @change(target, (_, edit draft) => {
      id = cabinet.cabinet_id(draft)
      draft.remove_cabinet(id)
      "removed cabinet {id}"
    })
    :reprice(code, price, scope) => report.repriced(@reprice(code, price, @first_in(scope)))
  }
}

// That project may have been removed, but its number has to have been given out.
fn Session.first_in(self, scope: Scope) -> ProjectId {
  spec wanted = if scope.from is some(given) { given.number else @last_project } else { 1 }
  claim succeeds == (scope.from is none or 1 <= wanted <= @last_project)
  claim if succeeds { result == wanted }

  from = scope.from else return 1
  id = from.project_id(() => @last_project)
  if id > @last_project { fail Refusal.no_project(id) }
  id
}

// A project in which some prices changed.
pub data Repriced { project: ProjectId, designs: List<RepricedDesign> }

// No page is contradicted, so a repricing has nothing to pass over.
spec fn Session.is_healthy(self) -> Bool {
  store.is_sound(@store.now()) and store.has_right_rooms(@store.now())
}

// This is the project as the session's edits have left it.
spec fn Session.has(self, id: ProjectId, current: Project?) -> Bool {
  if @drafts.get(id) is some(draft) {
    draft == current
  } else {
    store.holds(@store.now(), id, current)
  }
}

// The project was `was`, and now has the new prices. `reported` has the designs that changed.
spec fn Session.has_repriced(
  self,
  id: ProjectId,
  was: Project?,
  code: Name,
  price: Price,
  reported: [RepricedDesign],
) -> Bool {
  earlier = was else return @has(id, none) and reported.is_empty()
  @has(id, earlier.at_price(code, price))
    and project.is_reported(reported, earlier.designs, code, price)
}

spec fn designs_for(changed: [Repriced], id: ProjectId) -> List<RepricedDesign> {
  changed.first_where(entry => entry.project == id)?.designs else []
}

fn Session.reprice(edit self, code: Name, price: Price, first: ProjectId) -> List<Repriced> {
  spec before = old self
  claim @store.has_only_read(before.store)

  // Whatever is damaged, a project is only touched if it's reported, and isn't before `first`.
  claim every id: ProjectId { id >= first or @drafts.get(id) == before.drafts.get(id) }
  claim if succeeds {
    every id: ProjectId {
      if designs_for(result, id).is_empty() { @drafts.get(id) == before.drafts.get(id) }
    }
  }

  // Each project that's reported has a change, and they're in number order.
  claim if succeeds {
    every at, entry in result {
      first <= entry.project <= @last_project
        and not entry.designs.is_empty()
        and every earlier in 0..at { result[earlier].project < entry.project }
    }
  }

  // Every project from `first` on is repriced, as the earlier edits left it.
  claim if succeeds and before.is_healthy() and @store.pages.is_steady {
    every id: ProjectId {
      every was: Project? {
        if first <= id <= @last_project and before.has(id, was) {
          @has_repriced(id, was, code, price, designs_for(result, id))
        }
      }
    }
  }

  var changed = List<Repriced>()
  for id in first..=@last_project {
    designs = @reprice_project(id, code, price)
    if not designs.is_empty() { changed.push(Repriced { project: id, designs }) }
  }

  changed
}

fn Session.reprice_project(
  edit self,
  id: ProjectId,
  code: Name,
  price: Price,
) -> List<RepricedDesign> {
  spec before = old self
  claim @store.has_only_read(before.store) and @last_project == before.last_project
  claim every other: ProjectId {
    other == id or @drafts.get(other) == before.drafts.get(other)
  }

  claim if succeeds and result.is_empty() { @drafts.get(id) == before.drafts.get(id) }
  claim if succeeds and before.is_healthy() and @store.pages.is_steady {
    every was: Project? {
      if before.has(id, was) { @has_repriced(id, was, code, price, result) }
    }
  }

  if edit @drafts.get(id) is some(draft) {
    edit edited = draft else return []
    return edited.reprice(code, price)
  }

  var stored = @store.fetch_or_pass_over(id) else return []
  designs = stored.reprice(code, price)

  // Every draft is held in memory and saved again, so a project that's unchanged doesn't get one.
  if not designs.is_empty() { @drafts[id] = stored }
  designs
}

pub data Committed {
  moves: List<Move>,
  passed_over: PassedOver = PassedOver {},
  // Why the log couldn't be tidied after the edits were saved.
  warning: io.Error?,
}

// Joins each project's moves into one, and leaves out a project that ended up where it began.
fn joined(moves: [Move]) -> List<Move> {
  var by_project = Map<ProjectId, Move>()
  for move in moves { by_project.get_or_insert(move.project, move).to = move.to }
  by_project.values().filter(move => move.from != move.to)
}

// The store is sound, and has each draft that isn't still waiting. The others are as they were.
spec fn has_drafts(
  after: Snapshot,
  before: Snapshot,
  drafts: Map<ProjectId, Project?>,
  waiting: SpecMap<ProjectId, Project?>,
) -> Bool {
  store.is_sound(after) and every id: ProjectId {
    if drafts.get(id) is some(draft) and not waiting.has(id) {
      store.holds(after, id, draft)
    } else {
      store.pieces_of(after, id) == store.pieces_of(before, id)
    }
  }
}

pub fn Session.commit(take self) -> Committed {
  spec start = (old @store).now()

  // What's committed is every edited project as it was drafted, and every other as it was.
  claim if succeeds { Store.commit returned _ }
  claim before Store.commit(saved) {
    if saved.pages.is_steady and store.is_sound(start) {
      has_drafts(saved.now(), start, old @drafts, SpecMap())
    }
  }

  drafts = take @drafts
  var opened = take @store, moves = List<Move>()
  for id, draft in drafts {
    invariant if opened.pages.is_steady and store.is_sound(start) {
      has_drafts(opened.now(), start, drafts, _rest)
    }

    if draft is some(edited) { moves.append(opened.save(id, edited)) } else { opened.remove(id) }
  }

  if @last_project > @last_stored { opened.check_new_numbers_are_free(@last_stored) }

  // One save can push out a project that this session added, or that it goes on to move or remove.
  reported = joined(moves).filter(move => {
    move.project <= @last_stored and drafts.get(move.project) is not some(none)
  })

  Committed { moves: reported, passed_over: opened.findings.passed_over, warning: opened.commit() }
}
