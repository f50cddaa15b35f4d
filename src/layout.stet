// What a store's pages hold, in the words that its claims use. None of this is compiled.
part of store

// The rows that a project has on a page.
spec fn segment_on(pages: Snapshot, number: PageNumber, id: ProjectId) -> Segment? {
  opaque
  body = try pages.body(Address { file: :rows, number })
  page.segment_of(try page.segments_in(body), id)
}

// The page has just these segments.
spec fn is_on_page(pages: Snapshot, number: PageNumber, contents: Page) -> Bool {
  every id: ProjectId {
    segment_on(pages, number, id) == page.segment_of(contents.segments, id)
  }
}

// The page's bytes decode to these contents.
spec fn is_read_as(pages: Snapshot, number: PageNumber, contents: Page) -> Bool {
  pages.body(rows_page(number)) is some(body) and page.segments_in(body) == contents.segments
}

// Another project could take this many bytes of the page.
spec fn has_room(contents: Page, needed: Int, space: Int) -> Bool {
  contents.segments.all(segment => segment.is_whole())
    and contents.segments.sum(segment => segment.size()) + needed <= space
}

spec fn first_page(pages: Snapshot, id: ProjectId) -> PageNumber? {
  PageNumber.of(page_list.entry(pages, :directory, id) else 0)
}

// The directory leads to the first of these pages, and each has its part and leads to the next.
spec fn is_chain(pages: Snapshot, id: ProjectId, chain: [PageNumber]) -> Bool {
  first_page(pages, id) == chain.first() and every part, number in chain {
    segment_on(pages, number, id) is some(segment)
      and segment.part == part
      and segment.next == chain.get(part + 1)
  }
}

spec fn chain_from(
  pages: Snapshot,
  id: ProjectId,
  next: PageNumber?,
  part: Int,
) -> List<PageNumber> {
  decreases (1 << 32) - part

  number = next else return []
  segment = segment_on(pages, number, id) else return []
  if segment.part != part { return [] }
  [number] + chain_from(pages, id, segment.next, part + 1)
}

// The pages that the directory leads to. A project that doesn't exist has none.
spec fn chain_of(pages: Snapshot, id: ProjectId) -> List<PageNumber> {
  opaque
  chain_from(pages, id, first_page(pages, id), 0)
}

// The project's bytes on each of those pages.
pub spec fn pieces_of(pages: Snapshot, id: ProjectId) -> List<List<u8>> {
  opaque
  chain_of(pages, id).map(number => segment_on(pages, number, id)?.rows else [])
}

// Those pieces are the bytes of this project, which has nothing twice. For none, there aren't any.
pub spec fn holds(pages: Snapshot, id: ProjectId, project: Project?) -> Bool {
  stored = project else return pieces_of(pages, id).is_empty()
  stored.is_well_numbered() and joined_end_to_end(pieces_of(pages, id)) == rows.encoding(stored)
}

// The project is on these pages, and no other page has a copy of any of it.
spec fn lives_on(pages: Snapshot, id: ProjectId, chain: [PageNumber]) -> Bool {
  is_chain(pages, id, chain)
    and every number: PageNumber { segment_on(pages, number, id) is none or chain.has(number) }
}

// A divided project has its pages to itself.
spec fn shares_only_whole(pages: Snapshot) -> Bool {
  every number: PageNumber {
    every id: ProjectId {
      every other: ProjectId {
        if segment_on(pages, number, id) is some(segment) and other != id {
          segment.is_whole() or segment_on(pages, number, other) is none
        }
      }
    }
  }
}

// Each project is just where the directory leads, with no part missing and none left elsewhere.
pub spec fn is_sound(pages: Snapshot) -> Bool {
  opaque
  shares_only_whole(pages) and every id: ProjectId { lives_on(pages, id, chain_of(pages, id)) }
}

// The space map has the room that this page really has.
spec fn has_right_room(pages: Snapshot, number: PageNumber) -> Bool {
  body = pages.body(Address { file: :rows, number }) else return true
  segments = page.segments_in(body) else return true
  used = segments.sum(segment => segment.size())
  page_list.entry(pages, :space, number) is some(room)
    and room == if segments.all(segment => segment.is_whole()) { pages.space - used } else { 0 }
}

pub spec fn has_right_rooms(pages: Snapshot) -> Bool {
  opaque
  every number: PageNumber { has_right_room(pages, number) }
}

// The space map is right about this page, and the directory leads to each project that starts on
// it.
spec fn is_confirmed(pages: Snapshot, number: PageNumber) -> Bool {
  has_right_room(pages, number) and every id: ProjectId {
    if segment_on(pages, number, id) is some(segment) and segment.part == 0 {
      first_page(pages, id) == number
    }
  }
}

// A store starts out sound, and each save and removal claims to keep it so.
pub proof fn empty_is_sound(pages: Snapshot) {
  require pages.page_count(:rows) == 0, pages.page_count(:directory) == 0
  claim is_sound(pages) and every id: ProjectId { holds(pages, id, none) }
}

spec fn has_same_rows(after: Snapshot, before: Snapshot) -> Bool {
  every number: PageNumber {
    every id: ProjectId {
      segment_on(after, number, id) == segment_on(before, number, id)
    }
  }
}

spec fn has_same_directory(after: Snapshot, before: Snapshot) -> Bool {
  every id: ProjectId { first_page(after, id) == first_page(before, id) }
}

// The directory leads to `first` for this project, and where it did for the others.
spec fn is_redirected(
  after: Snapshot,
  before: Snapshot,
  id: ProjectId,
  first: PageNumber?,
) -> Bool {
  every other: ProjectId {
    first_page(after, other) == if other == id { first } else { first_page(before, other) }
  }
}

// The project's rows are gone from these pages, and nothing else has changed.
spec fn is_vacated(
  after: Snapshot,
  before: Snapshot,
  id: ProjectId,
  numbers: [PageNumber],
) -> Bool {
  has_same_directory(after, before) and every number: PageNumber {
    every other: ProjectId {
      segment_on(after, number, other)
        == if other == id and numbers.has(number) {
          none
        } else {
          segment_on(before, number, other)
        }
    }
  }
}

// The segment has been put on this page, which had only whole projects, and the directory leads
// there.
spec fn is_lodged(after: Snapshot, before: Snapshot, segment: Segment, to: PageNumber) -> Bool {
  is_redirected(after, before, segment.project, to)
    and (every id: ProjectId {
      if segment_on(before, to, id) is some(other) { other.is_whole() }
    })
    and every number: PageNumber {
      every id: ProjectId {
        segment_on(after, number, id)
          == if id == segment.project and number == to {
            some(segment)
          } else {
            segment_on(before, number, id)
          }
      }
    }
}

// The store is sound, this project has these pieces, and every other has just those that it had.
pub spec fn is_replaced(
  after: Snapshot,
  before: Snapshot,
  id: ProjectId,
  pieces: [List<u8>],
) -> Bool {
  is_sound(after) and pieces_of(after, id) == pieces and every other: ProjectId {
    other == id or pieces_of(after, other) == pieces_of(before, other)
  }
}

// The store is sound, and these are the project's pages.
spec fn is_found_on(pages: Snapshot, id: ProjectId, chain: [PageNumber]) -> Bool {
  is_sound(pages) and chain == chain_of(pages, id)
}

// The project is divided between its pages by the rules.
pub spec fn is_laid_out(pages: Snapshot, id: ProjectId, project: Project) -> Bool {
  is_divided_fairly(pieces_of(pages, id), project, pages.space - page.segment_header_size)
}

spec fn is_divided_fairly(pieces: [List<u8>], project: Project, capacity: Int) -> Bool {
  opaque
  joined_end_to_end(pieces) == rows.encoding(project)
    // A project that's small enough for one page is on one page.
    and (pieces.size == 1) == (rows.encoding(project).size <= capacity)
    // No page ends inside a design that would fit on one.
    and every count in 0..=pieces.size {
      cut = joined_end_to_end(pieces[..count]).size
      every at in 0..project.designs.size {
        (start, end) = (rows.design_start(project, at), rows.design_start(project, at + 1))
        end - start > capacity or not (start < cut < end)
      }
    }
}
