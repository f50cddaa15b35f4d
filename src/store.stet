// Keeps each project's rows together, and relocates projects as they grow and shrink.
//
// The directory has each project's first page, or 0 once it's removed. The space map has each
// page's room. Both change in the same commit as the rows do.
part damage, layout, proofs/store

import io
import ./division
import ./first_fit { FirstFit }
import ./page { Page, PageNumber, ProjectId, Segment, Space }
import ./page_list
import ./pager { Fault, Pager, Snapshot }
import ./project { Project }
import ./redo { Address, PageFile, PageSize }
import ./rows

pub program_only type Store {
  pub readonly pages: Pager,
  // The space map, once something has needed to search it.
  search: FirstFit? = none,
  pub readonly findings: Findings = Findings {},
}

pub spec fn Store.now(self) -> Snapshot { @pages.snapshot() }

pub spec fn Store.has_only_read(self, earlier: Store) -> Bool {
  @pages.has_only_read(earlier.pages) and identical(@search, earlier.search)
}

// Whether the search for room will pass over this page.
spec fn Store.is_reserved(self, number: PageNumber) -> Bool {
  number <= @now().page_count(:rows) and @search is some(search) and search.room(number - 1) == 0
}

spec fn Store.keeps_reservations(self, earlier: Store, except_for: PageNumber?) -> Bool {
  every number: PageNumber {
    if earlier.is_reserved(number) { number == except_for or @is_reserved(number) }
  }
}

// A project that's no longer on just the pages that it was.
pub data Move { project: ProjectId, from: List<PageNumber>, to: List<PageNumber> }

pub data Placed { page: PageNumber, segment: Segment }

pub fn Store.new(take pages: Pager) -> Store { Store { pages } }

pub fn open(folder: Path, access: pager.Access) -> Store { Store(pager.open(folder, access)) }

// Works as `Pager.commit` does.
pub fn Store.commit(take self) -> io.Error? {
  claim if succeeds { Pager.commit returned _ }
  claim before Pager.commit(pages) { identical(pages.snapshot(), (old self).now()) }

  (take @pages).commit()
}

// Begins an empty store, as `pager.prepare` does.
pub fn prepare(folder: Path, page_size: PageSize) -> Store {
  claim if succeeds {
    is_sound(result.now()) and every id: ProjectId { holds(result.now(), id, none) }
  }

  Store { pages: pager.prepare(folder, page_size) }
}

// Works as `Pager.publish` does.
pub fn Store.publish(take self) {
  claim if succeeds { Pager.publish returned _ }
  claim before Pager.publish(pages) { identical(pages.snapshot(), (old self).now()) }

  (take @pages).publish()
}

// The most bytes of rows that a project can have on one page.
pub fn Store.capacity(self) -> Size { @pages.space() - page.segment_header_size }

// The number of the newest project, which may have been removed, or 0.
pub fn Store.last_project(edit self) -> u32 {
  claim @has_only_read(old self)

  // No project has a later number, so a new one can't take another's place.
  claim if succeeds and @pages.is_steady {
    every id: ProjectId { id <= result or holds(@now(), id, none) }
  }

  u32(page_list.size(edit @pages, :directory))
}

fn rows_page(number: PageNumber) -> Address { Address { file: :rows, number } }

fn decode_page(number: PageNumber, body: [u8]) -> Page {
  page.decode(body) else fail pager.damaged_page(rows_page(number), "can't be decoded")
}

pub fn Store.read_page(edit self, number: PageNumber) -> Page {
  claim @has_only_read(old self)
  claim if succeeds and @pages.is_steady { is_read_as(@now(), number, result) }
  claim if @pages.is_steady {
    every id: ProjectId {
      segment_on(@now(), number, id)
        == if succeeds { page.segment_of(result.segments, id) } else { none }
    }
  }

  decode_page(number, @pages.read(rows_page(number)))
}

fn Store.write_page(edit self, number: PageNumber, contents: Page) {
  spec before = (old self).now()
  claim @pages.follows(old @pages)
  claim @keeps_reservations(old self, number) and (@search is none) == (old @search is none)
  claim if succeeds { number <= @now().page_count(:rows) }
  claim if succeeds and @pages.is_steady {
    has_same_directory(@now(), before) and every other: PageNumber {
      every id: ProjectId {
        segment_on(@now(), other, id)
          == if other == number {
            page.segment_of(contents.segments, id)
          } else {
            segment_on(before, other, id)
          }
      }
    }
  }

  // A page that can't be read is never written over.
  claim before Pager.write(_, address, _) {
    address.file != :rows
      or address.number > before.page_count(:rows)
      or Pager.read(_, address) returned _
  }

  // Nor is one that hasn't been checked against the directory and the space map.
  claim before Pager.write(_, address, _) {
    address.file != :rows
      or address.number > before.page_count(:rows)
      or Store.check_page(_, address.number) returned _
  }

  if number <= @pages.page_count(:rows) {
    @check_page(number)
  } else {
    _ = @findings.trusted.add(number)
  }

  body = contents.encode()

  // An edit to a divided project often leaves most of its pages alone, and those aren't logged.
  if number <= @pages.page_count(:rows) and @pages.read(rows_page(number)) == body { return }
  @pages.write(rows_page(number), body)
  @set_room(number, u32(contents.room(@pages.space())))
}

// What the space map says of each page.
pub fn Store.rooms(edit self) -> List<page_list.Entry> { page_list.entries(edit @pages, :space) }

fn Store.set_room(edit self, number: PageNumber, room: u32) {
  spec before = (old self).now()
  claim @pages.follows(old @pages)
  claim @keeps_reservations(old self, number) and (@search is none) == (old @search is none)
  claim if succeeds and @search is some(search) { search.room(number - 1) == room }
  claim has_same_rows(@now(), before) and has_same_directory(@now(), before)

  page_list.set(edit @pages, :space, number, room)
  if edit @search is some(search) { search.set(number - 1, room) }
}

fn Store.set_first_page(edit self, id: ProjectId, first: PageNumber?) {
  spec before = (old self).now()
  claim @pages.follows(old @pages) and has_same_rows(@now(), before)
  claim if succeeds and @pages.is_steady { is_redirected(@now(), before, id, first) }

  page_list.set(edit @pages, :directory, id, first else 0)
}

// Returns the first page that has this much room and isn't damaged, with what's on it. It adds an
// empty one if there's none.
fn Store.find_room(edit self, needed: Int) -> (PageNumber, Page) {
  require 0 < needed <= @pages.space()
  spec before = (old self).now()
  claim @pages.follows(old @pages)
  claim if succeeds { has_room(result.1, needed, before.space) }
  claim if succeeds { result.0 <= @now().page_count(:rows) and @search is not none }
  claim if succeeds {
    not (old self).is_reserved(result.0) and @keeps_reservations(old self, none)
  }

  claim if succeeds and @pages.is_steady {
    has_same_rows(@now(), before)
      and has_same_directory(@now(), before)
      and is_on_page(@now(), result.0, result.1)
  }

  if @search is none {
    @search = FirstFit(@rooms().map(room => room.value() else 0))
  }

  while @search is some(search) and search.find(needed) is some(index) {
    invariant @search is not none and @keeps_reservations(old self, none)

    (number, room) = (PageNumber(index + 1), search.room(index))

    // Then it's the space map that's wrong.
    if number > @pages.page_count(:rows) {
      fail pager.damaged_page(rows_page(number), "is missing")
    }

    contents = @read_offered(number, room) catch Fault(fault) {
      // The stored map is left as it is, so the page is used again if it's mended.
      if edit @search is some(rooms) { rooms.set(index, 0) }
      @findings.passed_over.pages.push(fault)
      continue
    }

    return (number, contents)
  }

  added = PageNumber.of(Int(@pages.page_count(:rows)) + 1) else fail Fault.out_of_numbers
  @write_page(added, Page())
  (added, Page())
}

spec fn are_placed(pages: Snapshot, id: ProjectId, found: [Placed], chain: [PageNumber]) -> Bool {
  found.size == chain.size and every part, placed in found {
    placed.page == chain[part] and segment_on(pages, placed.page, id) == placed.segment
  }
}

// Returns the project's first page, or none if the directory has no such project.
inline fn Store.look_up(edit self, id: ProjectId) -> PageNumber? {
  claim @has_only_read(old self)
  claim if @pages.is_steady { succeeds and result == first_page((old self).now(), id) }

  PageNumber.of(try page_list.get(edit @pages, :directory, id))
}

// Returns the project's segments in order, or none of them if there's no such project.
pub fn Store.segments(edit self, id: ProjectId) -> List<Placed> {
  spec before = (old self).now()
  spec chain = chain_of(before, id)
  claim @has_only_read(old self)
  claim if @pages.is_steady and is_chain(before, id, chain) {
    succeeds and are_placed(before, id, result, chain)
  }

  @segments_from(id, @look_up(id))
}

fn Store.segments_from(edit self, id: ProjectId, first: PageNumber?) -> List<Placed> {
  spec before = (old self).now()
  spec chain = chain_of(before, id)
  claim @has_only_read(old self)
  claim if @pages.is_steady and is_chain(before, id, chain) and first == chain.first() {
    succeeds and are_placed(before, id, result, chain)
  }

  var found = List<Placed>(), next = first
  while next is some(number) {
    invariant if @pages.is_steady and is_chain(before, id, chain) and first == chain.first() {
      found.size <= chain.size
        and next == chain.get(found.size)
        and are_placed(before, id, found, chain[..found.size])
    }

    contents = @read_page(number)
    if contents.segment(id) is some(segment) and segment.part == found.size {
      next = segment.next
      found.push(Placed { page: number, segment })
    } else {
      fail pager.damaged_page(rows_page(number), "lacks its part of project {id}")
    }
  }

  found
}

pub fn Store.pages_of(edit self, id: ProjectId) -> List<PageNumber> {
  spec before = (old self).now()
  claim @has_only_read(old self)
  claim if @pages.is_steady and is_sound(before) { succeeds and result == chain_of(before, id) }

  @segments(id).map(placed => placed.page)
}

// A project that's on a contradicted page can be shown, but can't be edited.
pub type Purpose = to_show | to_edit

// No damage stands in the way of a fetch.
spec fn is_fit_for(pages: Snapshot, purpose: Purpose) -> Bool {
  is_sound(pages) and (purpose is :to_show or has_right_rooms(pages))
}

pub fn Store.fetch(edit self, id: ProjectId, purpose: Purpose = :to_show) -> Project? {
  spec before = (old self).now()
  claim @has_only_read(old self)

  // Whatever the files hold, nobody is given a project that has a design or a cabinet twice.
  claim if succeeds and result is some(found) { found.is_well_numbered() }

  // It finds what the last save or removal left.
  claim if @pages.is_steady and is_fit_for(before, purpose) {
    every expected: Project? {
      if holds(before, id, expected) { succeeds and result == expected }
    }
  }

  @fetch_from(id, @look_up(id), purpose)
}

// The part of a fetch that's about the pages of rows, and that fails if those are damaged.
inline fn Store.fetch_from(
  edit self,
  id: ProjectId,
  first: PageNumber?,
  purpose: Purpose,
) -> Project? {
  spec before = (old self).now()
  claim @has_only_read(old self)
  claim if succeeds and result is some(found) { found.is_well_numbered() }
  claim if @pages.is_steady and is_fit_for(before, purpose) and first == first_page(before, id) {
    every expected: Project? {
      if holds(before, id, expected) { succeeds and result == expected }
    }
  }

  proof if is_sound(before) { lives_on_its_chain(before, id) }

  segments = @segments_from(id, first)
  spec checking = self
  if purpose is :to_edit {
    for placed in segments {
      invariant @has_only_read(checking)

      @check_page(placed.page)
    }
  }

  put_together(id, segments)
}

fn put_together(id: ProjectId, segments: [Placed]) -> Project? {
  spec pieces = segments.map(placed => placed.segment.rows)
  claim if succeeds and result is some(found) { found.is_well_numbered() }
  claim if segments.is_empty() { succeeds and result is none }
  claim every expected: Project {
    if expected.is_well_numbered() and joined_end_to_end(pieces) == rows.encoding(expected) {
      succeeds and result == expected
    }
  }

  if segments.is_empty() { return none }

  var stored = List<u8>()
  for part, placed in segments {
    invariant stored == joined_end_to_end(pieces[..part])

    stored.extend(placed.segment.rows)
  }

  decode_project(id, stored)
}

pub fn decode_project(id: ProjectId, stored: [u8]) -> Project {
  found = rows.decode(stored) else fail Fault.damaged("the rows of project {id} can't be decoded")

  // An older copy of one of its pages would have a good checksum.
  if not found.has_distinct_ids() {
    fail Fault.damaged("project {id} has a design or a cabinet in two places")
  }

  found
}

fn Store.vacate(edit self, id: ProjectId, numbers: [PageNumber]) {
  spec before = (old self).now()
  claim @pages.follows(old @pages)
  claim if succeeds and @pages.is_steady { is_vacated(@now(), before, id, numbers) }

  for done, number in numbers {
    invariant if @pages.is_steady { is_vacated(@now(), before, id, numbers[..done]) }

    var contents = @read_page(number)
    contents.remove(id)
    @write_page(number, contents)
  }
}

// Puts a whole project that has no page on one where it has room to grow.
fn Store.lodge(edit self, take segment: Segment) -> PageNumber {
  claim @pages.follows(old @pages)
  claim if succeeds and @pages.is_steady {
    is_lodged(@now(), (old self).now(), old segment, result)
  }

  space = @pages.space()
  (number, found) = @find_room(min(segment.size() + page.headroom(space), space))
  var contents = found
  @set_first_page(segment.project, number)

  // allow(slow-guard): it only adds up the segments of one page
  if contents.put(segment, space) is not none { panic("the page had room") }
  @write_page(number, contents)
  number
}

// Saves a project that fits on one page. It stays on its first page, unless it's chosen to leave.
fn Store.save_whole(edit self, take segment: Segment, from: [PageNumber]) -> List<Move> {
  spec before = (old self).now()
  spec saved = old segment
  spec is_valid = is_found_on(before, saved.project, from) and saved.is_whole()
  claim @pages.follows(old @pages)
  claim if succeeds and @pages.is_steady and is_valid {
    is_replaced(@now(), before, saved.project, [saved.rows])
  }

  // Whether a page overflows is judged by all of its space.
  claim before Page.put(_, _, space) { space == before.space }

  id = segment.project
  proof if is_valid { lives_on_its_chain(before, id) }
  first = from.first() else {
    _lodging = @lodge(segment)
    proof if @pages.is_steady and is_valid { arrives(@now(), before, saved, _lodging) }
    return []
  }

  @vacate(id, from[1..])
  var contents = @read_page(first)

  // allow(slow-guard): it only adds up the segments of one page
  leaver = contents.put(segment, @pages.space())
  @write_page(first, contents)
  spec between = @now()
  prove if @pages.is_steady and is_valid { is_put(between, before, saved, first, leaver) }
  if take leaver is some(moved) {
    spec left = moved
    project = moved.project
    to = @lodge(moved)
    proof if @pages.is_steady and is_valid {
      evicts(@now(), between, before, saved, first, left, to)
    }

    return [Move { project, from: [first], to: [to] }]
  }

  proof if @pages.is_steady and is_valid { stays(@now(), before, saved, first) }
  if from.size > 1 { [Move { project: id, from, to: [first] }] } else { [] }
}

// Saves a project that needs several pages. It keeps those that it had to itself.
fn Store.save_divided(
  edit self,
  id: ProjectId,
  pieces: [List<u8>],
  from: [PageNumber],
) -> List<Move> {
  spec before = (old self).now()
  spec is_valid = is_found_on(before, id, from)
  claim @pages.follows(old @pages)
  claim if succeeds and @pages.is_steady and is_valid { is_replaced(@now(), before, id, pieces) }

  proof if is_valid { lives_on_its_chain(before, id) }
  is_sharing = from is [only] and @read_page(only).segments.size > 1
  var to = copy from.first_items(if is_sharing { 0 } else { pieces.size })
  @vacate(id, from[to.size..])
  while to.size < pieces.size {
    invariant @pages.follows(old @pages) and to.size <= pieces.size
    invariant if @pages.is_steady and is_valid {
      is_set_aside(@now(), id, to) and has_same_neighbors(@now(), before, id)
    }

    // So no page is taken twice: each is either not empty, or won't be found again.
    invariant if @pages.is_steady and is_valid {
      every taken in to {
        segment_on(@now(), taken, id) is not none or @is_reserved(taken)
      }
    }

    (number, _) = @find_room(@pages.space())
    @set_room(number, 0)
    to.push(number)
  }

  for part, piece in pieces {
    invariant if @pages.is_steady and is_valid {
      is_set_aside(@now(), id, to)
        and has_same_neighbors(@now(), before, id)
        and has_pieces(@now(), id, to, pieces, part)
    }

    @write_page(to[part], Page.of(Segment {
      project: id,
      part: u32(part),
      next: to.get(part + 1),
      rows: piece,
    }))
  }

  @set_first_page(id, to[0])
  proof if @pages.is_steady and is_valid { spreads(@now(), before, id, to, pieces) }
  if from.is_empty() or from == to { [] } else { [Move { project: id, from, to }] }
}

// Replaces a project, or adds the one after the last. Returns the moves that this caused.
pub fn Store.save(edit self, id: ProjectId, project: Project) -> List<Move> {
  spec before = (old self).now()
  claim @pages.follows(old @pages)

  // Its pages hold just this project, and every other project has the pieces that it had.
  claim if succeeds and @pages.is_steady and is_sound(before) {
    is_replaced(@now(), before, id, pieces_of(@now(), id))
      and holds(@now(), id, project)
      and is_laid_out(@now(), id, project)
  }

  if not project.has_distinct_ids() { panic("an edit put a design or a cabinet in two places") }

  from = @pages_of(id)
  pieces = division.divide(rows.encode(project), @capacity())
  prove is_divided_fairly(pieces, project, @capacity())
  if pieces is [whole] {
    @save_whole(Segment { project: id, rows: whole }, from)
  } else {
    @save_divided(id, pieces, from)
  }
}

// Removes a project's rows, if it has any. Its number isn't used again.
pub fn Store.remove(edit self, id: ProjectId) {
  spec before = (old self).now()
  claim @pages.follows(old @pages)
  claim if succeeds and @pages.is_steady and is_sound(before) {
    is_replaced(@now(), before, id, [])
  }

  @vacate(id, @pages_of(id))
  @set_first_page(id, none)
  proof if @pages.is_steady and is_sound(before) {
    lives_on_its_chain(before, id)
    replaces(@now(), before, id, [], [])
  }
}
