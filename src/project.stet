// A project as the sales staff see it, and the edits that they make to one. A cabinet is held
// inside its design, so there's no way to write down one that has none.
part proofs/project

// Text that prints on one line.
pub type Note = Text
  where not it.chars.any(c => c.is_unsafe_to_print()), "can't have control characters"

pub type Name = Note where not it.is_blank(), "can't be blank"

pub type Money = Decimal(2)
pub type Price = Money where it >= 0, "can't be negative"
pub type Quantity = u32 where it >= 1, "must be at least 1"

// A cabinet's place in its design, counting from 1.
pub type Line = Int where it >= 1, "must be at least 1"

// What one line of a quote sells.
pub data Item { code: Name, price: Price, quantity: Quantity = 1, note: Note = "" }

pub data Cabinet { id: Int, item: Item }
pub data Design { id: Int, title: Name, cabinets: List<Cabinet> = [] }

spec fn Design.exact_total(self) -> Int {
  @cabinets.sum(cabinet => cabinet.item.price.units * cabinet.item.quantity)
}

// In cents, since a total can be too large for Money, though each price fits.
pub fn Design.total(self) -> i128 {
  claim result == @exact_total()

  var cents = i128(0)
  for cabinet in @cabinets {
    cents += i128(cabinet.item.price.units) * i128(cabinet.item.quantity)
  }

  cents
}

// Designs and cabinets are numbered from 1 within their project, and no number is used twice.
pub data Header { customer: Name, note: Note = "", last_design: Int = 0, last_cabinet: Int = 0 }

pub type Project { pub readonly header: Header, pub readonly designs: List<Design> = [] }
  // No edit puts a design or a cabinet in two places.
  claim every method {
    if (old self).is_well_numbered() { @is_well_numbered() }
  }
  // No edit brings back a number that has been used.
  claim every method { @follows(old self) }
  // A refused edit changes nothing.
  claim every method {
    if fails { self == old self }
  }
  // An edit to a design or a cabinet leaves the customer's details alone.
  claim every method except [set_customer, set_note] {
    @header.customer == old @header.customer and @header.note == old @header.note
  }

spec fn Project.designs_numbered(self, id: Int) -> Int { @designs.count(design => design.id == id) }

spec fn Project.cabinets_numbered(self, id: Int) -> Int {
  @designs.sum(design => design.cabinets.count(cabinet => cabinet.id == id))
}

// Each design and each cabinet appears once, under a number that the project has given out.
pub spec fn Project.is_well_numbered(self) -> Bool {
  @header.last_design >= 0 and @header.last_cabinet >= 0 and every id: Int {
    @designs_numbered(id) <= Int(1 <= id <= @header.last_design)
      and @cabinets_numbered(id) <= Int(1 <= id <= @header.last_cabinet)
  }
}

// Whatever this has that `earlier` didn't is under a number that `earlier` hadn't given out.
spec fn Project.follows(self, earlier: Project) -> Bool {
  @header.last_design >= earlier.header.last_design
    and @header.last_cabinet >= earlier.header.last_cabinet
    and every id: Int {
      (id > earlier.header.last_design or @designs_numbered(id) <= earlier.designs_numbered(id))
        and (id > earlier.header.last_cabinet
          or @cabinets_numbered(id) <= earlier.cabinets_numbered(id))
    }
}

spec fn Project.has_design(self, id: Int) -> Bool {
  any design in @designs { design.id == id }
}

spec fn Project.has_cabinet(self, id: Int) -> Bool {
  any design in @designs {
    any cabinet in design.cabinets { cabinet.id == id }
  }
}

// The same designs are in the same order, whatever their cabinets are.
spec fn Project.has_designs_of(self, earlier: Project) -> Bool {
  @designs.size == earlier.designs.size and every at, design in @designs {
    design.id == earlier.designs[at].id and design.title == earlier.designs[at].title
  }
}

spec fn lines_except(lines: [Cabinet], id: Int) -> List<Cabinet> {
  lines.filter(cabinet => cabinet.id != id)
}

// The cabinet is on that line, or else last, and the others are in the order that they had.
spec fn is_inserted(lines: [Cabinet], cabinet: Cabinet, line: Line?, others: [Cabinet]) -> Bool {
  above = (line else others.size + 1) - 1
  above <= others.size and lines == others[..above] + [cabinet] + others[above..]
}

spec fn is_line_usable(line: Line?, others: [Cabinet]) -> Bool { (line else 1) <= others.size + 1 }

// Why an edit wasn't made.
pub type Refusal =
  | no_project(Int)
  | no_design(Int)
  | no_cabinet(Int)
  | no_line(line: Int, highest: Int)

pub fn Refusal.message(self) -> Text {
  match self {
    :no_project(id) => "there's no project {id}"
    :no_design(id) => "the project has no design {id}"
    :no_cabinet(id) => "the project has no cabinet {id}"
    :no_line(line, highest) =>
      "line {line} is past the end: the highest that can be used is {highest}"
  }
}

pub fn Project.new(customer: Name, note: Note = "") -> Project {
  claim result.is_well_numbered()

  Project { header: Header { customer, note } }
}

// Puts a project together from its stored rows.
pub fn Project.of(take header: Header, take designs: List<Design>) -> Project {
  Project { header, designs }
}

pub fn Project.set_customer(edit self, customer: Name) {
  claim @designs == old @designs and @header == Header { ..old @header, customer }

  @header.customer = customer
}

pub fn Project.set_note(edit self, note: Note) {
  claim @designs == old @designs and @header == Header { ..old @header, note }

  @header.note = note
}

fn Project.find_design(self, id: Int) -> Int {
  claim succeeds == @has_design(id)
  claim if succeeds { 0 <= result < @designs.size and @designs[result].id == id }
  claim if succeeds and @is_well_numbered() {
    every at, design in @designs { at == result or design.id != id }
  }

  proof if @is_well_numbered() { has_one_design(@designs, id) }

  // The newest designs are edited most, above all by a batch that's building them.
  @designs.find_last_where(design => design.id == id) else fail Refusal.no_design(id)
}

// Returns the index of the cabinet's design, and its index there.
fn Project.find_cabinet(self, id: Int) -> (Int, Int) {
  claim succeeds == @has_cabinet(id)
  claim if succeeds { @designs.get(result.0)?.cabinets.get(result.1)?.id == id }
  claim if succeeds and @is_well_numbered() {
    every at, design in @designs {
      lines_except(design.cabinets, id)
        == if at == result.0 { design.cabinets.without(result.1) } else { design.cabinets }
    }
  }

  for at, design in @designs {
    if design.cabinets.find_where(cabinet => cabinet.id == id) is some(index) {
      proof if @is_well_numbered() { is_only_line(@designs, at, index, id) }
      return (at, index)
    }
  }

  fail Refusal.no_cabinet(id)
}

// Returns the index at which a cabinet joins `others` other lines. With no line, it goes last.
fn insertion_index(line: Line?, others: Size) -> Int {
  wanted = line else return others
  if wanted > others + 1 { fail Refusal.no_line(wanted, others + 1) }
  wanted - 1
}

// Returns the new design's number.
pub fn Project.add_design(edit self, title: Name) -> Int {
  claim @designs == old @designs + [Design { id: result, title }]

  @header.last_design += 1
  @designs.push(Design { id: @header.last_design, title })
  @header.last_design
}

// Starts an alternative from an existing design. The copied cabinets get numbers of their own.
pub fn Project.copy_design(edit self, id: Int, title: Name) -> Int {
  claim succeeds == (old self).has_design(id)

  // The copy goes last, and has the same items in the same order.
  claim if succeeds and (old self).is_well_numbered() {
    @designs.last() is some(made)
      and @designs == old @designs + [made]
      and made.id == result
      and made.title == title
      and every original in old @designs {
        if original.id == id {
          made.cabinets.map(cabinet => cabinet.item)
            == original.cabinets.map(cabinet => cabinet.item)
        }
      }
  }

  var cabinets = copy @designs[@find_design(id)].cabinets
  for edit cabinet in cabinets {
    @header.last_cabinet += 1
    cabinet.id = @header.last_cabinet
  }

  prove every number: Int {
    cabinets.count(cabinet => cabinet.id == number)
      == Int(old @header.last_cabinet < number <= @header.last_cabinet)
  } by {
    counts_run(cabinets, old @header.last_cabinet, number)
  }

  @header.last_design += 1
  @designs.push(Design { id: @header.last_design, title, cabinets })
  @header.last_design
}

pub fn Project.rename_design(edit self, id: Int, title: Name) {
  claim succeeds == (old self).has_design(id)
  claim if (old self).is_well_numbered() {
    @designs == (old @designs).map(was => if was.id == id { Design { ..was, title } } else { was })
  }

  at = @find_design(id)
  @designs[at].title = title
}

// Removes the design along with its cabinets.
pub fn Project.remove_design(edit self, id: Int) {
  claim succeeds == (old self).has_design(id)
  claim if (old self).is_well_numbered() {
    @designs == (old @designs).filter(design => design.id != id)
  }

  // None of its cabinets outlives it.
  claim if (old self).is_well_numbered() {
    every design in old @designs {
      if design.id == id {
        every cabinet in design.cabinets { @cabinets_numbered(cabinet.id) == 0 }
      }
    }
  }

  _ = @designs.remove(@find_design(id))
}

// Returns the new cabinet's number.
pub fn Project.add_cabinet(edit self, design: Int, take item: Item, line: Line? = none) -> Int {
  claim @has_designs_of(old self)
  claim if (old self).is_well_numbered() {
    succeeds == any was in old @designs { was.id == design and is_line_usable(line, was.cabinets) }
  }

  claim if succeeds and (old self).is_well_numbered() {
    every at, was in old @designs {
      if was.id == design {
        is_inserted(
          @designs[at].cabinets,
          Cabinet { id: result, item: old item },
          line,
          was.cabinets,
        )
      } else {
        @designs[at] == was
      }
    }
  }

  at = @find_design(design)
  index = insertion_index(line, @designs[at].cabinets.size)
  @header.last_cabinet += 1
  @designs[at].cabinets.insert(index, Cabinet { id: @header.last_cabinet, item })
  @header.last_cabinet
}

pub fn Project.edit_cabinet(edit self, id: Int, change: fn(edit Item)) {
  claim succeeds == (old self).has_cabinet(id)

  // No line moves, and no other line changes.
  claim @has_designs_of(old self)
  claim every at, was in old @designs {
    lines = @designs[at].cabinets
    lines.size == was.cabinets.size and every index, cabinet in was.cabinets {
      if cabinet.id == id { lines[index].id == id } else { lines[index] == cabinet }
    }
  }

  (at, index) = @find_cabinet(id)
  change(edit @designs[at].cabinets[index].item)
}

// A design in which this many cabinets got a new price, with its totals in cents.
pub data RepricedDesign { id: Int, cabinets: Int, was: i128, now: i128 }

spec fn Cabinet.at_price(self, code: Name, price: Price) -> Cabinet {
  if @item.code == code { Cabinet { id: @id, item: Item { ..@item, price } } } else { self }
}

spec fn Design.at_price(self, code: Name, price: Price) -> Design {
  Design { ..self, cabinets: @cabinets.map(cabinet => cabinet.at_price(code, price)) }
}

spec fn Design.lines_to_reprice(self, code: Name, price: Price) -> Int {
  @cabinets.count(cabinet => cabinet.at_price(code, price) != cabinet)
}

// The same project, but that every cabinet with this code has this price.
pub spec fn Project.at_price(self, code: Name, price: Price) -> Project {
  Project { header: @header, designs: @designs.map(design => design.at_price(code, price)) }
}

// The report has just those designs that this price changes, in order and with the right numbers.
pub spec fn is_reported(
  reported: [RepricedDesign],
  designs: [Design],
  code: Name,
  price: Price,
) -> Bool {
  changed = designs.filter(was => was.at_price(code, price) != was)
  reported.size == changed.size and every at, was in changed {
    reported[at].id == was.id
      and reported[at].cabinets == was.lines_to_reprice(code, price)
      and reported[at].was == was.exact_total()
      and reported[at].now == was.at_price(code, price).exact_total()
  }
}

// Returns how many cabinets had that code and another price.
fn Design.reprice(edit self, code: Name, price: Price) -> Int {
  claim self == (old self).at_price(code, price)
  claim result == (old self).lines_to_reprice(code, price)
  claim (result == 0) == (self == old self)

  var changed = 0
  for edit cabinet in @cabinets {
    if cabinet.item.code == code and cabinet.item.price != price {
      cabinet.item.price = price
      changed += 1
    }
  }

  changed
}

// Gives this price to every cabinet that has this code. Returns the designs that changed, in order.
pub fn Project.reprice(edit self, code: Name, price: Price) -> List<RepricedDesign> {
  claim self == (old self).at_price(code, price)
  claim is_reported(result, old @designs, code, price)

  // No quote changes without a word, and no customer is charged a new price for anything else.
  claim result.is_empty() == (self == old self)
  claim @has_designs_of(old self)
  claim every at, was in old @designs {
    lines = @designs[at].cabinets
    lines.size == was.cabinets.size and every index, cabinet in was.cabinets {
      lines[index].id == cabinet.id
        and Item { ..lines[index].item, price: cabinet.item.price } == cabinet.item
        and (cabinet.item.code == code or lines[index] == cabinet)
    }
  }

  var changed = List<RepricedDesign>()
  for edit design in @designs {
    was = design.total()
    cabinets = design.reprice(code, price)
    if cabinets > 0 {
      changed.push(RepricedDesign { id: design.id, cabinets, was, now: design.total() })
    }
  }

  changed
}

spec fn Project.copies_of(self, cabinet: Cabinet) -> Int {
  @designs.sum(design => design.cabinets.count(other => other == cabinet))
}

// Moves a cabinet to a line of any design in the project, including the one that it's in.
pub fn Project.move_cabinet(edit self, id: Int, design: Int, line: Line? = none) {
  // It arrives only by leaving: the project has just the cabinets that it had.
  claim every cabinet: Cabinet { @copies_of(cabinet) == (old self).copies_of(cabinet) }

  claim @has_designs_of(old self)
  claim if (old self).is_well_numbered() {
    succeeds
      == ((old self).has_cabinet(id) and any was in old @designs {
        was.id == design and is_line_usable(line, lines_except(was.cabinets, id))
      })
  }

  // It's on the line that was asked for, and every other line keeps its design and its order.
  claim if succeeds and (old self).is_well_numbered() {
    every at, was in old @designs {
      (lines, others) = (@designs[at].cabinets, lines_except(was.cabinets, id))
      if was.id == design {
        any moved in lines { moved.id == id and is_inserted(lines, moved, line, others) }
      } else {
        lines == others
      }
    }
  }

  (source, from_index) = @find_cabinet(id)
  target = @find_design(design)
  to_index = insertion_index(line, @designs[target].cabinets.size - Int(source == target))
  cabinet = @designs[source].cabinets.remove(from_index)
  @designs[target].cabinets.insert(to_index, cabinet)
}

pub fn Project.remove_cabinet(edit self, id: Int) {
  claim succeeds == (old self).has_cabinet(id)
  claim @has_designs_of(old self)
  claim if (old self).is_well_numbered() {
    every at, was in old @designs { @designs[at].cabinets == lines_except(was.cabinets, id) }
  }

  (at, index) = @find_cabinet(id)
  _ = @designs[at].cabinets.remove(index)
}

// Tests a project that came from the disk, which the claims on its edits can't vouch for.
pub fn Project.has_distinct_ids(self) -> Bool {
  claim result == @is_well_numbered()

  if @header.last_design < 0 or @header.last_cabinet < 0 { return false }
  var designs = Set<Int>(), cabinets = Set<Int>()
  for at, design in @designs {
    invariant every id: Int {
      @designs[..at].count(done => done.id == id) == Int(designs.has(id))
        and @designs[..at].sum(done => done.cabinets.count(cabinet => cabinet.id == id))
          == Int(cabinets.has(id))
    }

    invariant every id in designs { 1 <= id <= @header.last_design }
    invariant every id in cabinets { 1 <= id <= @header.last_cabinet }

    prove @designs_numbered(design.id) > Int(designs.has(design.id))
    if not (1 <= design.id <= @header.last_design and designs.add(design.id)) { return false }
    spec earlier = cabinets
    for index, cabinet in design.cabinets {
      invariant every id: Int {
        Int(earlier.has(id)) + design.cabinets[..index].count(done => done.id == id)
          == Int(cabinets.has(id))
      }

      invariant every id in cabinets { 1 <= id <= @header.last_cabinet }

      prove @cabinets_numbered(cabinet.id) > Int(cabinets.has(cabinet.id))
      if not (1 <= cabinet.id <= @header.last_cabinet and cabinets.add(cabinet.id)) { return false }
    }
  }

  true
}
