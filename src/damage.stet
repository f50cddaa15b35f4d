// How an edit works around pages of rows that are damaged, or that other pages contradict.
//
// An edit checks each page before it builds on it, and each page that passes is *trusted* for the
// rest of the turn. What follows when one can't be read or is contradicted depends on why it was
// wanted:
// - If it has a project that the edit names, the edit stops.
// - If it only had room, or has a project that a repricing came to, it's *passed over*. The edit
//   goes on without it, and warns of that once it's saved.
//
// Passing over has one danger. If the directory is the old copy, the page may have a project whose
// number is about to be given out again. So the projects on contradicted pages are remembered as
// *doubted*, and a commit that adds projects looks among them first.
part of store

// What one turn has found out. None of it is saved, so a page that's mended is used again.
pub data Findings {
  // The pages of rows that it may write on: those that it has checked or added.
  trusted: Set<PageNumber> = Set(),
  // The projects that it has seen on contradicted pages, each with such a page.
  doubted: Map<ProjectId, PageNumber> = Map(),
  passed_over: PassedOver = PassedOver {},
}

// What an edit went on without, and what's wrong with each.
pub data PassedOver { pages: List<Fault> = [], projects: Map<ProjectId, Fault> = Map() }

const wrong_room = "doesn't have the room that the space map says"

// Says how the directory or the space map contradicts this page, if either does. Some page is then
// an old copy, which has a good checksum, and an edit that believed it could destroy a quote.
// `denies` answers as `page_list.denies` does, from whichever pages the caller has.
//
// A later part of a divided project isn't looked up. It's only reached by way of the part before
// it, or else because the space map has the wrong room for it.
pub fn contradiction<E>(
  number: PageNumber,
  contents: Page,
  space: Space,
  denies: fn(PageFile, [u32], Int) -> Bool fails E,
) -> Text? {
  if denies(:space, [number], contents.room(space)) {
    wrong_room
  } else if denies(:directory, contents.first_parts(), number) {
    "has rows that the directory doesn't lead to"
  } else if contents.is_wrongly_shared() {
    "is shared by a divided project"
  } else {
    none
  }
}

// The same, reading only the pages of the directory and the space map that it needs.
fn Store.contradiction(edit self, number: PageNumber, contents: Page) -> Text? {
  spec before = (old self).now()
  claim @has_only_read(old self)
  claim if @pages.is_steady and is_read_as(before, number, contents) {
    succeeds
      and (result is none) == (is_confirmed(before, number) and not contents.is_wrongly_shared())
  }

  proof if is_read_as(before, number, contents) { confirms(before, number, contents) }

  contradiction(number, contents, @pages.space(), (file, indexes, value) => {
    page_list.denies(edit @pages, file, indexes, value)
  })
}

// Fails if this page is contradicted.
fn Store.check_page(edit self, number: PageNumber) {
  spec before = (old self).now()
  claim @has_only_read(old self)

  // Whatever the files hold, a page is only trusted once the others have confirmed it.
  claim if succeeds and @pages.is_steady {
    (old @findings.trusted).has(number) or is_confirmed(before, number)
  }

  claim every other: PageNumber {
    @findings.trusted.has(other)
      == ((old @findings.trusted).has(other) or (succeeds and other == number))
  }

  // A healthy store's pages all pass.
  claim if @pages.is_steady and is_sound(before) and has_right_rooms(before) {
    every id: ProjectId {
      if segment_on(before, number, id) is not none { succeeds }
    }
  }

  if @findings.trusted.has(number) { return }
  contents = @read_page(number)
  proof if @pages.is_steady and is_sound(before) and has_right_rooms(before) {
    is_healthy_page(before, number, contents)
  }

  if @contradiction(number, contents) is some(problem) {
    for segment in contents.segments { @findings.doubted[segment.project] = number }
    fail pager.damaged_page(rows_page(number), problem)
  }

  _ = @findings.trusted.add(number)
}

// Reads a page that the search for room has offered, and fails if it should be passed over.
fn Store.read_offered(edit self, number: PageNumber, room: u32) -> Page {
  claim @has_only_read(old self)
  claim if succeeds and room > 0 { has_room(result, room, @now().space) }
  claim if succeeds and @pages.is_steady { is_on_page(@now(), number, result) }

  contents = decode_page(number, @pages.probe(rows_page(number)))
  @check_page(number)

  // `check_page` goes by the stored map, and skips a page that's trusted or whose entry can't be
  // read. The caller goes by the search's figure, so this is what shows that its rows will fit,
  // whatever the files hold.
  if contents.room(@pages.space()) != room {
    fail pager.damaged_page(rows_page(number), wrong_room)
  }

  contents
}

// Fetches a project to edit, or passes over it and returns none if its rows are at fault. A damaged
// page of the directory still stops the edit.
pub fn Store.fetch_or_pass_over(edit self, id: ProjectId) -> Project? {
  spec before = (old self).now()
  claim @has_only_read(old self)
  claim if succeeds and result is some(found) { found.is_well_numbered() }
  claim if @pages.is_steady and is_fit_for(before, :to_edit) {
    every expected: Project? {
      if holds(before, id, expected) { succeeds and result == expected }
    }
  }

  first = @look_up(id)
  @fetch_from(id, first, :to_edit) catch Fault(fault) {
    @findings.passed_over.projects[id] = fault
    none
  }
}

// Fails if a project that this turn has seen already has a number after `last_given`, the last one
// that the directory had when the turn began. New projects get those numbers.
pub fn Store.check_new_numbers_are_free(self, last_given: u32) {
  for id, number in @findings.doubted {
    if id > last_given {
      problem = "has project {id}, whose number the directory hasn't given out"
      fail pager.damaged_page(rows_page(number), problem)
    }
  }
}
