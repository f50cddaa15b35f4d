// The words that the commands print.
import ./audit { Totals }
import ./page { Page, PageNumber, ProjectId }
import ./pager { Pager }
import ./project { Project }
import ./redo { PageFile }
import ./salvage { Losses }
import ./session { Repriced }
import ./store { Move }

// Writes page numbers in their order, with runs shortened, as in 2-4,9.
fn page_runs(numbers: [PageNumber]) -> Text {
  var runs = List<Text>(), first = 0
  for at, number in numbers {
    if at + 1 < numbers.size and numbers[at + 1] - 1 == number { continue }
    runs.push(if first == at { "{number}" } else { "{numbers[first]}-{number}" })
    first = at + 1
  }

  runs.join(",")
}

pub fn pages(numbers: [PageNumber]) -> Text {
  "{if numbers.size == 1 { "page" } else { "pages" }} {page_runs(numbers)}"
}

fn amount(cents: i128) -> Text { "{cents / 100}.{Int(cents % 100).zero_pad(2)}" }

fn aside(note: Str) -> Text {
  if note.is_empty() { "" } else { " ({note})" }
}

pub fn quote(id: ProjectId, shown: Project) -> Text {
  var out = "project {id}: {shown.header.customer}{aside(shown.header.note)}\n"
  for design in shown.designs {
    out.add("  design {design.id}: {design.title}, total {amount(design.total())}\n")
    for at, cabinet in design.cabinets {
      item = cabinet.item
      out.add("    {at + 1}. cabinet {cabinet.id}: {item.quantity} x {item.code} at {item.price}")
      out.add("{aside(item.note)}\n")
    }
  }

  out
}

// Lists every page that the pager has been asked for. Reading the log to open it isn't counted.
pub fn reads(source: Pager) -> Text {
  addresses = source.reads.keys()
  var files = List<Text>()
  for file in [PageFile.directory, PageFile.space, PageFile.rows] {
    numbers = addresses.filter(address => address.file == file).map(address => address.number)
    if not numbers.is_empty() { files.push("{file.name} {page_runs(numbers)}") }
  }

  logged = addresses.count(address => source.is_in_log(address))
  "read {addresses.size.with_noun("page", "pages")}: {files.join(", ")} ({logged} from the log)\n"
}

pub fn summary(id: ProjectId, shown: Project, numbers: [PageNumber]) -> Text {
  cabinets = shown.designs.sum(design => design.cabinets.size)
  "project {id}: {shown.header.customer}, {shown.designs.size.with_noun("design", "designs")}, "
    + "{cabinets.with_noun("cabinet", "cabinets")}, {pages(numbers)}\n"
}

pub fn unreadable(id: ProjectId) -> Text { "project {id}: can't be read\n" }

pub fn page_use(number: PageNumber, contents: Page, space: Int) -> Text {
  if contents.segments.is_empty() { return "page {number}: empty\n" }

  tenants = contents.segments.map(segment => {
    part = if segment.is_whole() { "" } else { " part {Int(segment.part) + 1}" }
    "project {segment.project}{part} ({segment.size()})"
  })

  "page {number}: {contents.used()} of {space} bytes: {tenants.join(", ")}\n"
}

fn counts(totals: Totals) -> Text {
  [
    totals.projects.with_noun("project", "projects"),
    totals.designs.with_noun("design", "designs"),
    totals.cabinets.with_noun("cabinet", "cabinets"),
    totals.pages.with_noun("page", "pages"),
  ].join(", ")
}

pub fn checked(totals: Totals) -> Text { "ok: {counts(totals)}\n" }
pub fn copied(totals: Totals) -> Text { "copied: {counts(totals)}\n" }

pub fn losses(lost: Losses) -> Text {
  var out = ""
  for id in lost.projects { out.add("lost project {id}\n") }
  for id in lost.out_of_date { out.add("project {id} may be out of date\n") }
  if lost.may_have_others { out.add("other projects may be lost\n") }
  if lost.may_have_edits { out.add("recent edits may be lost\n") }
  out
}

pub fn repriced(projects: [Repriced]) -> Text {
  var out = "", cabinets = 0
  for changed in projects {
    for design in changed.designs {
      out.add("project {changed.project}, design {design.id}: ")
      out.add("total was {amount(design.was)}, now {amount(design.now)}\n")
      cabinets += design.cabinets
    }
  }

  out.add("repriced {cabinets.with_noun("cabinet", "cabinets")} ")
  out + "in {projects.size.with_noun("project", "projects")}"
}

pub fn move(made: Move) -> Text {
  "project {made.project} moved from {pages(made.from)} to {pages(made.to)}\n"
}

expect pages([7]) == "page 7"
expect pages([2, 3, 4, 9, 1, 5, 6]) == "pages 2-4,9,1,5-6"
