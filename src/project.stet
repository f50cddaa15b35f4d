// A project as the sales staff see it, and the edits that they make to one. A cabinet is held
// inside its design, so there's no way to write down one that has none.

// Text that prints on one line.
pub type Note = Text
  where not it.chars.any(c => c.is_unsafe_to_print()), "can't have control characters"

pub type Name = Note where not it.is_blank(), "can't be blank"

pub type Money = Decimal(2)
pub type Price = Money where it >= 0, "can't be negative"
pub type Quantity = u32 where it >= 1, "must be at least 1"

// A cabinet's place in its design, counting from 1.
pub type Line = Int where it >= 1, "must be at least 1"

// What one line of a quote sells.
pub data Item { code: Name, price: Price, quantity: Quantity = 1, note: Note = "" }

pub data Cabinet { id: Int, item: Item }
pub data Design { id: Int, title: Name, cabinets: List<Cabinet> = [] }

// Designs and cabinets are numbered from 1 within their project, and no number is used twice.
pub data Header { customer: Name, note: Note = "", last_design: Int = 0, last_cabinet: Int = 0 }
pub data Project { header: Header, designs: List<Design> = [] }

// Why an edit wasn't made.
pub type Refusal =
  | no_project(Int)
  | no_design(Int)
  | no_cabinet(Int)
  | no_line(line: Int, highest: Int)

pub fn Refusal.message(self) -> Text {
  match self {
    :no_project(id) => "there's no project {id}"
    :no_design(id) => "the project has no design {id}"
    :no_cabinet(id) => "the project has no cabinet {id}"
    :no_line(line, highest) =>
      "line {line} is past the end: the highest that can be used is {highest}"
  }
}

pub fn Project.new(customer: Name, note: Note = "") -> Project {
  Project { header: Header { customer, note } }
}

fn Project.find_design(self, id: Int) -> Int {
  // The newest designs are edited most, above all by a batch that's building them.
  @designs.find_last_where(design => design.id == id) else fail Refusal.no_design(id)
}

// Returns the index of the cabinet's design, and its index there.
fn Project.find_cabinet(self, id: Int) -> (Int, Int) {
  for at, design in @designs {
    if design.cabinets.find_where(cabinet => cabinet.id == id) is some(index) { return (at, index) }
  }

  fail Refusal.no_cabinet(id)
}

// Returns the index at which a cabinet joins `others` other lines. With no line, it goes last.
fn insertion_index(line: Line?, others: Size) -> Int {
  wanted = line else return others
  if wanted > others + 1 { fail Refusal.no_line(wanted, others + 1) }
  wanted - 1
}

// Returns the new design's number.
pub fn Project.add_design(edit self, title: Name) -> Int {
  @header.last_design += 1
  @designs.push(Design { id: @header.last_design, title })
  @header.last_design
}

// Starts an alternative from an existing design. The copied cabinets get numbers of their own.
pub fn Project.copy_design(edit self, id: Int, title: Name) -> Int {
  var cabinets = copy @designs[@find_design(id)].cabinets
  for edit cabinet in cabinets {
    @header.last_cabinet += 1
    cabinet.id = @header.last_cabinet
  }

  @header.last_design += 1
  @designs.push(Design { id: @header.last_design, title, cabinets })
  @header.last_design
}

pub fn Project.rename_design(edit self, id: Int, title: Name) {
  at = @find_design(id)
  @designs[at].title = title
}

// Removes the design along with its cabinets.
pub fn Project.remove_design(edit self, id: Int) { _ = @designs.remove(@find_design(id)) }

// Returns the new cabinet's number.
pub fn Project.add_cabinet(edit self, design: Int, take item: Item, line: Line? = none) -> Int {
  at = @find_design(design)
  index = insertion_index(line, @designs[at].cabinets.size)
  @header.last_cabinet += 1
  @designs[at].cabinets.insert(index, Cabinet { id: @header.last_cabinet, item })
  @header.last_cabinet
}

pub fn Project.edit_cabinet(edit self, id: Int, change: fn(edit Item)) {
  (at, index) = @find_cabinet(id)
  change(edit @designs[at].cabinets[index].item)
}

spec fn Project.copies_of(self, cabinet: Cabinet) -> Int {
  @designs.sum(design => design.cabinets.count(other => other == cabinet))
}

// Moves a cabinet to a line of any design in the project, including the one that it's in.
pub fn Project.move_cabinet(edit self, id: Int, design: Int, line: Line? = none) {
  // It arrives only by leaving: the project has just the cabinets that it had.
  claim every cabinet: Cabinet { @copies_of(cabinet) == (old self).copies_of(cabinet) }
  claim if fails { self == old self }

  (source, from_index) = @find_cabinet(id)
  target = @find_design(design)
  to_index = insertion_index(line, @designs[target].cabinets.size - Int(source == target))
  cabinet = @designs[source].cabinets.remove(from_index)
  @designs[target].cabinets.insert(to_index, cabinet)
}

pub fn Project.remove_cabinet(edit self, id: Int) {
  (at, index) = @find_cabinet(id)
  _ = @designs[at].cabinets.remove(index)
}

// Whether each design and each cabinet appears once, under a number that the project has given out.
pub fn Project.has_distinct_ids(self) -> Bool {
  var designs = Set<Int>(), cabinets = Set<Int>()
  for design in @designs {
    if not (1 <= design.id <= @header.last_design and designs.add(design.id)) { return false }
    for cabinet in design.cabinets {
      if not (1 <= cabinet.id <= @header.last_cabinet and cabinets.add(cabinet.id)) { return false }
    }
  }

  true
}
