// The edits that a user can ask for, on the command line or on a line of a batch. The comments on
// their cases and fields are the text of `--help`.
import cli
import ./page { ProjectId }
import ./project { Line, Name, Note, Price, Project, Quantity, Refusal }

// The number of a project, a design or a cabinet, or `last` for the newest one.
pub data Ref { number: Int? }

pub Ref is Shown, FromText {
  misfit = "must be a number, or last"

  fn text(self) -> Text {
    if @number is some(number) { "{number}" } else { "last" }
  }

  fn read(text: Str) -> Ref? {
    if text == "last" { Ref { number: none } } else { Ref { number: try text.parse_digits(10) } }
  }
}

pub type Edit = project(ProjectEdit) | design(DesignEdit) | cabinet(CabinetEdit)

pub type ProjectEdit =
  | add(customer: Name, NewProject)    // start a project
  | set(project: Ref, ProjectChanges)  // change its customer or its note
  | remove(project: Ref)               // remove it, with its designs and cabinets

pub type DesignEdit =
  | add(project: Ref, title: Name)                     // add an empty design
  | duplicate(project: Ref, design: Ref, title: Name)  // add a copy of a design and its cabinets
  | rename(project: Ref, design: Ref, title: Name)     // change its title
  | remove(project: Ref, design: Ref)                  // remove it, with its cabinets

pub type CabinetEdit =
  | add(project: Ref, design: Ref, code: Name, price: Price, NewCabinet)  // add a line to a design
  | set(project: Ref, cabinet: Ref, CabinetChanges)  // change a line
  | move(project: Ref, cabinet: Ref, design: Ref, Destination)  // move it within the project
  | remove(project: Ref, cabinet: Ref)  // remove a line
  | reprice(code: Name, price: Price, Scope)  // give a code this unit price in every project

pub data NewProject { note: Note = "" }
pub data ProjectChanges { customer: Name?, note: Note? }
pub data CabinetChanges { code: Name?, price: Price?, quantity: Quantity?, note: Note? }

pub data NewCabinet {
  quantity: Quantity = 1,
  note: Note = "",
  line: Line?,  // the line to put it on, if not the last
}

pub data Destination {
  line: Line?,  // the line to put it on, if not the last
}

pub data Scope {
  from: Ref?,  // leave the projects before this one alone
}

pub Edit is cli.Cli
pub ProjectEdit is cli.Cli
pub DesignEdit is cli.Cli
pub CabinetEdit is cli.Cli
pub NewCabinet is cli.Cli
pub Destination is cli.Cli
pub Scope is cli.Cli { from as "--from PROJECT" }

// `last` is only called if it's needed, since it may read a page.
pub fn Ref.project_id<E>(self, last: fn() -> u32 fails E) -> ProjectId {
  number = @number else Int(last())
  ProjectId.of(number) else fail Refusal.no_project(number)
}

pub fn Ref.design_id(self, within: Project) -> Int { @number else within.header.last_design }
pub fn Ref.cabinet_id(self, within: Project) -> Int { @number else within.header.last_cabinet }
