import cli
import system { FakeDisk }
import ./audit
import ./page { ProjectId }
import ./pager
import ./project { Name, Note, Price, Project, Quantity, Refusal }
import ./session { Committed, begin }
import ./store

with Fs, Disk, FileInfo, FileControl = FakeDisk.new()

// Makes the edit that this line asks for. It's split at every space, whatever its quotes.
pub fn run(edit session: Session, line: Str) -> Text {
  apply(edit session, cli.parse<Edit>("quotes", line.words().list()))
}

pub fn fetch(id: ProjectId) -> Project? {
  var opened = store.open("s", :reading)
  opened.fetch(id)
}

test "last means the newest, and a removed number isn't used again" {
  pager.create("s", 512)
  var session = begin(pager.find("s"))
  expect run(edit session, "project add Ada") == "added project 1"
  expect run(edit session, "project add Bo") == "added project 2"
  expect run(edit session, "project remove last") == "removed project 2"
  expect run(edit session, "design add last Oak") fails Refusal.no_project(2)
  expect run(edit session, "project add Cy") == "added project 3"
  expect run(edit session, "design add last Oak") == "added design 1"
  expect run(edit session, "cabinet add last last B600 189.50") == "added cabinet 1"
  expect run(edit session, "cabinet set 3 last --quantity 2") == "changed cabinet 1"
  expect session.commit() == Committed { moves: [], warning: none }

  expect fetch(1) == Project("Ada") and fetch(2) is none
  expect fetch(3) is some(saved)
    and saved.designs[0].cabinets[0].item == Item { code: "B600", price: 189.50, quantity: 2 }
}

test "a set changes just the fields that it names, and can blank a note" {
  pager.create("s", 512)
  var session = begin(pager.find("s"))
  for line in [
    "project add Ada --note=Mill",
    "design add 1 Oak",
    "cabinet add 1 1 B600 189.50 --quantity=2 --note=left",
    "cabinet set 1 1 --price=0",
    "project set 1 --note=",
  ] {
    _ = run(edit session, line)
  }

  expect session.commit().warning is none
  saved = fetch(1) else panic("it was added")
  expect saved.header.customer == "Ada" and saved.header.note == ""
  expect saved.designs[0].cabinets[0].item
    == Item { code: "B600", price: 0, quantity: 2, note: "left" }
}

// The model keeps three flat tables, as a plain database would, and deletes children by hand.
pub type Small = Int where 1 <= it <= 3
type Length = Int where 0 <= it <= 300
type Number = Int where 0 <= it <= 5

table Code | text: Str {
  base     | "B600"
  lower    | "b600"
  longer   | "B600-SHK"
}

type Step =
  | add_project
  | remove_project(Small)
  | add_design(Small)
  | duplicate_design(Small, Small)
  | remove_design(Small, Small)
  | add_cabinets(Small, Small, note: Length, count: Small, line: Small?)
  | set_note(Small, cabinet: Small, Length)
  | move_cabinet(Small, cabinet: Small, design: Small, line: Small?)
  | remove_cabinet(Small, cabinet: Small)
  | set_item(Small, cabinet: Small, Code, price: Small, quantity: Small)
  | reprice(Code, price: Small, from: Number?)
  | commit

data LineRow {
  project: Int,
  design: Int,
  id: Int,
  note: Int,
  code: Code = :base,
  price: Int = 1,
  quantity: Int = 1,
}

data Model {
  projects: List<Int> = [],
  designs: List<(Int, Int)> = [],
  lines: List<LineRow> = [],
  last_ids: Map<Text, Int> = Map(),
}

fn Model.next_id(edit self, kind: Str) -> Int {
  edit last = @last_ids.get_or_insert(kind, 0)
  last += 1
  last
}

fn Model.lines_of(self, project: Int, design: Int) -> List<LineRow> {
  @lines.filter(row => row.project == project and row.design == design)
}

fn Model.find_line(self, project: Int, id: Int) -> Int? {
  @lines.find_where(row => row.project == project and row.id == id)
}

// Returns false if there's no such design or line.
fn Model.insert(edit self, row: LineRow, line: Small?) -> Bool {
  others = @lines_of(row.project, row.design)
  index = (line else others.size + 1) - 1
  if not @designs.has((row.project, row.design)) or index > others.size { return false }
  at = if others.get(index) is some(next) { @lines.find(next) } else { @lines.size }
  @lines.insert(at else panic("that row came from the list"), row)
  true
}

fn line_option(line: Small?) -> Text {
  if line is some(number) { "--line={number}" } else { "" }
}

// Returns the step's command, and whether it should be accepted. If not, the model is spoiled.
fn Model.follow(edit self, step: Step) -> (Text, Bool) {
  match step {
    :add_project => {
      @projects.push(@next_id("project"))
      ("project add Ada", true)
    }
    :remove_project(p) => {
      exists = @projects.has(p)
      @projects.retain(id => id != p)
      @designs.retain(design => design.0 != p)
      @lines.retain(row => row.project != p)
      ("project remove {p}", exists)
    }
    :add_design(p) => {
      @designs.push((p, @next_id("design {p}")))
      ("design add {p} Oak", @projects.has(p))
    }
    :duplicate_design(p, d) => {
      exists = @designs.has((p, d))
      design = @next_id("design {p}")
      @designs.push((p, design))
      for row in @lines_of(p, d) {
        @lines.push(LineRow { ..row, design, id: @next_id("line {p}") })
      }

      ("design duplicate {p} {d} Oak", exists)
    }
    :remove_design(p, d) => {
      exists = @designs.has((p, d))
      @designs.retain(design => design != (p, d))
      @lines.retain(row => not (row.project == p and row.design == d))
      ("design remove {p} {d}", exists)
    }
    :add_cabinets(p, d, note, _, line) => {
      row = LineRow { project: p, design: d, id: @next_id("line {p}"), note }
      (
        "cabinet add {p} {d} B600 1 --note={"x".repeat(note)} {line_option(line)}",
        @insert(row, line),
      )
    }
    :set_note(p, c, note) => {
      at = @find_line(p, c)
      if at is some(index) { @lines[index].note = note }
      ("cabinet set {p} {c} --note={"x".repeat(note)}", at is not none)
    }
    :move_cabinet(p, c, d, line) => {
      command = "cabinet move {p} {c} {d} {line_option(line)}"
      at = @find_line(p, c) else return (command, false)
      row = @lines.remove(at)
      (command, @insert(LineRow { ..row, design: d }, line))
    }
    :remove_cabinet(p, c) => {
      at = @find_line(p, c)
      if at is some(index) { _ = @lines.remove(index) }
      ("cabinet remove {p} {c}", at is not none)
    }
    :set_item(p, c, code, price, quantity) => {
      command = "cabinet set {p} {c} --code={code.text} --price={price} --quantity={quantity}"
      at = @find_line(p, c) else return (command, false)
      @lines[at] = LineRow { ..@lines[at], code, price, quantity }
      (command, true)
    }
    :reprice(code, price, from) => {
      for edit row in @lines {
        if row.code == code and row.project >= (from else 0) { row.price = price }
      }

      command = "cabinet reprice {code.text} {price}"
      first = from else return (command, true)
      ("{command} --from={first}", 1 <= first <= @last_ids["project"])
    }
    :commit => panic("a commit isn't an edit")
  }
}

// What a repricing should print, going just by how the tables differ from `earlier`.
fn Model.price_changes(self, earlier: Model) -> Text {
  var out = ""
  for (p, d) in @designs.sorted() {
    (was, now) = (earlier.lines_of(p, d), @lines_of(p, d))
    if was == now { continue }
    out.add("project {p}, design {d}: total was {was.sum(row => row.price * row.quantity)}.00, ")
    out.add("now {now.sum(row => row.price * row.quantity)}.00\n")
  }

  rows = @lines.filter(row => not earlier.lines.has(row))
  projects = Set.of(rows.map(row => row.project))
  "{out}repriced {rows.size} cabinet{if rows.size == 1 { "" } else { "s" }} "
    + "in {projects.size} project{if projects.size == 1 { "" } else { "s" }}"
}

fn LineRow.cabinet(self) -> project.Cabinet {
  (code, price) = (Name(@code.text), Price(project.Money.units(@price * 100)))
  item = Item { code, price, quantity: Quantity(@quantity), note: Note("x".repeat(@note)) }
  project.Cabinet { id: @id, item }
}

fn Model.compare_with_store(self) {
  var opened = store.open("s", :reading)
  expect audit.check(edit opened).cabinets == @lines.size
  for id in 1..=opened.last_project() {
    found = opened.fetch(id)
    expect (found is not none) == @projects.has(id)
    shown = found else continue
    expect shown.designs.map(design => (Int(id), design.id))
      == @designs.filter(design => design.0 == id)
    for design in shown.designs {
      expect design.cabinets == @lines_of(id, design.id).map(row => row.cabinet())
    }
  }
}

test "edits agree with three plain tables" (steps: List<Step>) {
  // These give the generated steps something to edit, on a page that's nearly full.
  var start = List<Step>()
  for p in [Small(1), 2, 3] {
    start.extend([:add_project, :add_design(p), :add_design(p), :add_cabinets(p, 1, 0, 3, none)])
  }

  pager.create("s", 512)
  var model = Model {}, session = begin(pager.find("s"))
  for step in start + [Step.commit] + steps + [Step.commit] {
    if step is :commit {
      expect session.commit().warning is none
      model.compare_with_store()
      session = begin(pager.find("s"))
      continue
    }

    for _ in 0..if step is :add_cabinets(_, _, _, count, _) { count } else { 1 } {
      var next = copy model
      (command, is_valid) = next.follow(step)
      if is_valid {
        done = run(edit session, command)
        if step is :reprice(_, _, _) { expect done == next.price_changes(model) }
        model = next
      } else {
        expect run(edit session, command) fails Refusal(_)
      }
    }
  }
}
