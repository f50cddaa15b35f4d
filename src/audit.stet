// Reads a whole store, and checks that its rows, its directory and its space map agree.
import ./division
import ./page { ProjectId }
import ./pager { Fault }
import ./rows
import ./store { Store }

pub data Totals { projects: Int = 0, designs: Int = 0, cabinets: Int = 0, pages: Int = 0 }

// Fails with the first fault that it finds.
pub fn check(edit opened: Store) -> Totals {
  claim opened.has_only_read(old opened)

  var totals = Totals { pages: opened.pages.page_count(:rows) }

  // How many segments the directory leads to on each page. A project can't reach one page twice, so
  // a page that has more holds rows that belong to nobody, or a second copy.
  var reached = List.filled(totals.pages, 0)
  for number in 1..=opened.last_project() {
    id = ProjectId(number)
    found = opened.fetch(id) else continue
    segments = opened.segments(id)
    pieces = division.divide(rows.encode(found), opened.capacity())
    if segments.map(placed => placed.segment.rows) != pieces {
      fail Fault.damaged("project {id} isn't divided where it should be")
    }

    for placed in segments { reached[placed.page - 1] += 1 }
    totals.projects += 1
    totals.designs += found.designs.size
    totals.cabinets += found.designs.sum(design => design.cabinets.size)
  }

  rooms = opened.rooms()
  if rooms.size != totals.pages or rooms.has(:missing) {
    fail Fault.damaged("the space map has the wrong number of pages")
  }

  for number in 1..=opened.pages.page_count(:rows) {
    contents = opened.read_page(number)
    if contents.segments.size != reached[number - 1] {
      fail Fault.damaged("page {number} has rows that the directory doesn't lead to")
    }

    if contents.is_wrongly_shared() { fail Fault.damaged("a divided project shares page {number}") }

    if rooms[number - 1].denies(contents.room(opened.pages.space())) {
      fail Fault.damaged("the space map is wrong about page {number}")
    }
  }

  totals
}
