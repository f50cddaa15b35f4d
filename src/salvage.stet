// Finds the projects in what remains of a damaged store, and says what's lost.
import ./page { Page, PageNumber, ProjectId, Space }
import ./page_list { Entry }
import ./pager { Remains }
import ./project { Project }
import ./store

pub data Losses {
  // Those that the directory or a page of rows has, but that can't be put together, in order.
  projects: List<ProjectId> = [],
  // Those that are rescued from a contradicted page, in order.
  out_of_date: List<ProjectId> = [],
  // A project may have been only on pages that are damaged.
  may_have_others: Bool = false,
  may_have_edits: Bool = false,
}

pub data Rescue {
  // One for each number that counts as used, from 1, with none for a removed or lost project.
  projects: List<Project?>,
  losses: Losses,
}

spec fn has_part(pages: [Page?], id: ProjectId) -> Bool {
  any slot in pages {
    slot is some(contents) and any segment in contents.segments { segment.project == id }
  }
}

// The pages that have a part of each project, whatever the directory says.
fn find_parts(pages: [Page?]) -> Map<ProjectId, List<PageNumber>> {
  claim every id: ProjectId { result.has(id) == has_part(pages, id) }

  var parts = Map<ProjectId, List<PageNumber>>()
  for at, slot in pages {
    contents = slot else continue
    for segment in contents.segments {
      parts.get_or_insert(segment.project, []).push(PageNumber(at + 1))
    }
  }

  parts
}

// Follows a project's parts as a fetch does. Returns it, and the pages that it came from.
fn follow(pages: [Page?], id: ProjectId, first: PageNumber) -> (Project, List<PageNumber>)? {
  var stored = List<u8>(), next = some(first), sources = List<PageNumber>()
  while next is some(number) {
    some(contents) = try pages.get(number - 1) else return none
    segment = try contents.segment(id)
    if segment.part != sources.size { return none }
    stored.extend(segment.rows)
    sources.push(number)
    next = segment.next
  }

  (store.decode_project(id, stored) catch _ { return none }, sources)
}

// Puts a project together without the directory. If any part is left over, some page is an old
// copy, and there's no telling which.
fn piece_together(
  pages: [Page?],
  id: ProjectId,
  numbers: [PageNumber],
) -> (Project, List<PageNumber>)? {
  first = try numbers.first_where(number => pages[number - 1]?.segment(id)?.part == 0)
  found = try follow(pages, id, first)
  if found.1.size == numbers.size { found } else { none }
}

// The pages that an edit would find to be contradicted.
fn find_contradicted(
  pages: [Page?],
  space: Space,
  directory: [Entry],
  space_map: [Entry],
) -> Set<PageNumber> {
  var contradicted = Set<PageNumber>()
  for at, slot in pages {
    contents = slot else continue
    number = PageNumber(at + 1)
    problem = store.contradiction(number, contents, space, (file, indexes, value) => {
      list = if file is :directory { directory } else { space_map }
      indexes.any(index => (list.get(Int(index) - 1) else :missing).denies(value))
    })

    if problem is not none { _ = contradicted.add(number) }
  }

  contradicted
}

fn sort_out(directory: [Entry], pages: [Page?], contradicted: Set<PageNumber>) -> Rescue {
  // A project that the directory or a page has keeps its number, and is rescued or said to be lost.
  claim every id: ProjectId {
    is_known = directory.get(id - 1) is some(:known(1..)) or has_part(pages, id)
    if is_known {
      id <= result.projects.size
        and result.losses.projects.has(id) == (result.projects[id - 1] is none)
    } else {
      not result.losses.projects.has(id)
    }
  }

  parts = find_parts(pages)

  // A project that's past the directory's end counts as removed.
  var first_pages = copy directory
  first_pages.grow_to(parts.keys().max() else 0, :missing)

  var projects = List<Project?>(), lost = List<ProjectId>(), out_of_date = List<ProjectId>()
  for at, entry in first_pages {
    invariant projects.size == at and every other: ProjectId {
      lost.has(other)
        == (other <= at
          and projects[other - 1] is none
          and (first_pages[other - 1] is :known(1..) or parts.has(other)))
    }

    id = ProjectId(at + 1)
    found: (Project, List<PageNumber>)? = if entry is :known(first) {
      if PageNumber.of(first) is some(number) { follow(pages, id, number) } else { none }
    } else if entry is :unreadable and parts.get(id) is some(numbers) {
      piece_together(pages, id, numbers)
    } else {
      none
    }

    if take found is some((rescued, sources)) {
      if sources.any(number => contradicted.has(number)) { out_of_date.push(id) }
      projects.push(rescued)
    } else {
      if entry is :known(1..) or parts.has(id) { lost.push(id) }
      projects.push(none)
    }
  }

  Rescue { projects, losses: Losses { projects: lost, out_of_date } }
}

pub fn rescue(remains: Remains) -> Rescue {
  pages = remains.rows.map(body => page.decode(try body))
  space = pager.space_in(remains.page_size)
  directory = page_list.entries_in(remains.directory, space)
  space_map = page_list.entries_in(remains.space_map, space)
  var rescued = sort_out(directory, pages, find_contradicted(pages, space, directory, space_map))
  rescued.losses.may_have_others =
    remains.directory.any(body => body is none) and pages.any(slot => slot is none)
  rescued.losses.may_have_edits = remains.is_log_damaged
  rescued
}
