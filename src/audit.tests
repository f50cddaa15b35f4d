import io
import system { FakeDisk }
import ./page { Page, PageNumber, Segment }
import ./page_list
import ./pager { Pager }
import ./project { Project }
import ./redo { Address }
import ./samples { kitchen }

with Fs, Disk, FileInfo, FileControl = FakeDisk.new()

// Project 1 is on page 1, and project 2 on pages 2 and 3. `spoil` then commits pages as a faulty
// engine might, with good checksums.
fn check_after(spoil: fn(edit Pager) fails Fault | io.Error) -> Totals {
  pager.create("s", 512)
  var writer = store.open("s", :writing)
  _ = writer.save(1, kitchen([2]))
  _ = writer.save(2, kitchen([10, 10]))
  expect writer.commit() is none

  var pages = pager.open("s", :writing)
  spoil(edit pages)
  expect pages.commit() is none
  var reader = store.open("s", :reading)
  check(edit reader)
}

fn Pager.put(edit self, number: PageNumber, segment: Segment) {
  @write(Address { file: :rows, number }, Page.of(segment).encode())
  page_list.set(edit self, :space, number, u32(Page.of(segment).room(@space())))
}

test "a sound store is counted" {
  expect check_after((edit _) => {}) == Totals { projects: 2, designs: 3, cabinets: 22, pages: 3 }
}

test "a second copy of a project is found" {
  expect check_after((edit pages) => {
    pages.put(4, Segment { project: 1, rows: rows.encode(kitchen([2])).bytes })
  }) fails Fault.damaged("page 4 has rows that the directory doesn't lead to")
}

test "cabinets that outlive their project are found" {
  expect check_after(
    (edit pages) => page_list.set(edit pages, :directory, 2, 0)
  ) fails Fault.damaged("page 2 has rows that the directory doesn't lead to")
}

test "a cabinet in two places is found" {
  sound = kitchen([2])
  var designs = copy sound.designs
  designs[0].cabinets[1].id = 1
  twice = Project.of(sound.header, designs)
  expect check_after((edit pages) => pages.put(1, Segment {
    project: 1,
    rows: rows.encode(twice).bytes,
  })) fails Fault.damaged("project 1 has a design or a cabinet in two places")
}

test "a small project on two pages is found" {
  stored = rows.encode(kitchen([2])).bytes
  expect check_after((edit pages) => {
    pages.put(1, Segment { project: 1, next: 4, rows: stored[..19] })
    pages.put(4, Segment { project: 1, part: 1, rows: stored[19..] })
  }) fails Fault.damaged("project 1 isn't divided where it should be")
}

test "a chain that loops is found" {
  expect check_after((edit pages) => pages.put(3, Segment {
    project: 2,
    part: 1,
    next: 2,
    rows: [],
  })) fails Fault.damaged("page 2 of rows lacks its part of project 2")
}

test "a project past the last page is found" {
  expect check_after(
    (edit pages) => page_list.set(edit pages, :directory, 1, 4)
  ) fails Fault.damaged("page 4 of rows is missing")
}

test "a wrong space map is found" {
  expect check_after((edit pages) => page_list.set(edit pages, :space, 2, 506)) fails Fault.damaged(
    "the space map is wrong about page 2"
  )
}

test "a space map that's too long is found" {
  expect check_after((edit pages) => page_list.set(edit pages, :space, 4, 506)) fails Fault.damaged(
    "the space map has the wrong number of pages"
  )
}

test "a divided project that shares a page is found" {
  expect check_after((edit pages) => {
    address = Address { file: :rows, number: 3 }
    guest = Page.of(Segment { project: 3, rows: rows.encode(kitchen([])).bytes })
    pages.write(address, pages.read(address) + guest.encode())
    page_list.set(edit pages, :directory, 3, 3)
  }) fails Fault.damaged("a divided project shares page 3")
}
