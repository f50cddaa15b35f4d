import system { FakeDisk }
import ./audit
import ./harms { Harm, put_back, spoil }
import ./project { Note }
import ./redo { PageFile, PageSize }
import ./samples { kitchen }
import ./stores { Count, Slot, Step, commit_and_checkpoint, save_or_remove }

with Fs, Disk, FileInfo, FileControl = FakeDisk.new()

fn new_store() -> Store {
  pager.create("s", 512)
  open("s", :writing)
}

test "small projects share a page, until one has to leave" {
  var store = new_store()
  for id in 1..=3 { expect store.save(ProjectId(id), kitchen([id - 1])) == [] }
  expect store.read_page(1).segments.size == 3

  expect store.save(1, kitchen([12])) == [Move { project: 3, from: [1], to: [2] }]
  expect store.fetch(3) == kitchen([2]) and store.fetch(1) == kitchen([12])
}

test "a project that outgrows a page gets its own, and gives them back as it shrinks" {
  var store = new_store()
  for id in 1..=2 { _ = store.save(ProjectId(id), kitchen([1])) }
  expect store.save(1, kitchen([10, 10, 10])) == [Move { project: 1, from: [1], to: [2, 3, 4] }]
  expect store.save(1, kitchen([10, 10])) == [Move { project: 1, from: [2, 3, 4], to: [2, 3] }]
  expect store.save(1, kitchen([2])) == [Move { project: 1, from: [2, 3], to: [2] }]

  _ = store.save(3, kitchen([10, 10]))
  expect store.pages_of(3) == [3, 4] and store.pages.page_count(:rows) == 4
}

test "a row that's larger than a page is kept" {
  var store = new_store(), project = kitchen([1, 1])
  project.edit_cabinet(1, (edit item) => item.note = "é".repeat(2000))
  _ = store.save(1, project)
  expect store.fetch(1) == project
}

test "a project that fills a page exactly stays on one, and a byte more divides it" {
  page_size = each(PageSize(512), 4096, 65_536)
  pager.create("s", page_size)

  // The headers of a page and a segment take 20 bytes.
  var full = Project("Ada", Note("x".repeat(page_size - 100)))
  shortfall = page_size - 20 - rows.encode(full).bytes.size
  full.set_note(Note(full.header.note + "x".repeat(shortfall)))
  expect rows.encode(full).bytes.size == page_size - 20
  larger = Project("Ada", Note(full.header.note + "x"))

  var writer = open("s", :writing)
  _ = writer.save(1, full)
  _ = writer.save(2, larger)
  commit_and_checkpoint(writer)

  var reader = open("s", :reading)
  expect reader.pages_of(1) == [1] and reader.pages_of(2) == [2, 3]
  expect reader.fetch(1) == full and reader.fetch(2) == larger
}

test "whatever moves, every project reads back from the pages that it should" (steps: List<Step>) {
  var store = new_store(), model = List<Project?>()
  for step in steps {
    var places = List.filled_by(model.size, at => store.pages_of(ProjectId(at + 1)))
    id = step.take_in(edit model) else {
      expect store.commit() is none
      store = open("s", :writing)
      continue
    }

    for move in save_or_remove(edit store, id, model[id - 1]) {
      expect places[move.project - 1] == move.from
      places[move.project - 1] = move.to
    }

    var segment_count = 0
    for at, expected in model {
      other = ProjectId(at + 1)
      pages = store.pages_of(other)
      segment_count += pages.size
      expect store.fetch(other) == expected
      if expected is none { continue }

      // Every move was reported.
      if places.get(at) is some(reported) and not reported.is_empty() { expect pages == reported }

      // 492 bytes are left after the headers of a page and a segment.
      if expected is some(kept) {
        expect (pages.size == 1) == (rows.encode(kept).bytes.size <= 492)
      }
    }

    // No page has a stale copy of anything.
    for number in 1..=store.pages.page_count(:rows) {
      segment_count -= store.read_page(number).segments.size
    }

    expect segment_count == 0
    expect audit.check(edit store).projects == model.count(kept => kept is not none)
  }
}

// Each change saves a project whose designs have these many cabinets, or with none, removes it.
fn change_and_checkpoint(changes: [(Slot, List<Count>)]) {
  var store = open("s", :writing)
  for (slot, counts) in changes {
    id = ProjectId(min(slot, Int(store.last_project())) + 1)
    if counts.is_empty() {
      store.remove(id)
    } else {
      _ = store.save(id, kitchen(counts.first_items(3)))
    }
  }

  commit_and_checkpoint(store)
}

test "whichever page is an old copy, the store works or reports damage, and never crashes" (
  earlier: List<(Slot, List<Count>)>,
  between: List<(Slot, List<Count>)>,
  later: List<(Slot, List<Count>)>,
  file: PageFile,
  page_index: Slot,
) {
  pager.create("s", 512)
  change_and_checkpoint([(Slot(0), [Count(1)])] + earlier)
  old_pages = io.read("s/{file.name}")
  change_and_checkpoint(between)

  put_back(file.name, old_pages, [page_index % (old_pages.size / 512) + 1])
  {
    change_and_checkpoint(later)
    var reader = open("s", :reading)
    _ = audit.check(edit reader)
  } catch Fault.damaged(_) {}
}

test "a damaged page of rows stops no save of a project that's elsewhere, and is given no rows" (
  earlier: List<(Slot, List<Count>)>,
  harm: Harm,
  page_index: Slot,
  later: List<(Slot, List<Count>)>,
) {
  // Pages 1 and 4 have a small project each, and those between are empty.
  pager.create("s", 512)
  change_and_checkpoint([(0, [8]), (1, [10, 10]), (2, [8]), (1, [])])
  change_and_checkpoint(earlier)

  var reader = open("s", :reading), model = List<Project?>(), places = List<List<PageNumber>>()
  for id in 1..=reader.last_project() {
    model.push(reader.fetch(id))
    places.push(reader.pages_of(id))
  }

  _ = take reader
  intact = io.read("s/rows")
  page_count = intact.size / 512
  first = page_index % page_count + 1
  spoil("rows", first, harm)
  damaged =
    List.filled_by(if harm is :cut_off { page_count - first + 1 } else { 1 }, at => first + at)

  var writer = open("s", :writing)
  for (slot, counts) in later {
    index = min(slot, model.size)
    (id, project) = (ProjectId(index + 1), kitchen(counts.first_items(3)))
    if places.get(index) is some(pages) and pages.any(number => damaged.has(number)) {
      expect writer.save(id, project) fails Fault.damaged(_)
      continue
    }

    _ = writer.save(id, project)
    expect writer.fetch(id) == project
    model.grow_to(index + 1, none)
    model[index] = project
  }

  // It names only damaged pages, each once.
  named = damaged.count(number => {
    writer.findings.passed_over.pages.any(
      fault => fault.message().contains("page {number} of rows")
    )
  })

  expect writer.findings.passed_over.pages.size == named
  commit_and_checkpoint(writer)

  // Nothing was written on those pages, so putting them back makes the whole store sound.
  reader = open("s", :reading)
  expect audit.check(edit reader) fails Fault.damaged(_)
  put_back("rows", intact, damaged)

  expect audit.check(edit reader).projects == model.count(kept => kept is not none)
  for at, expected in model { expect reader.fetch(ProjectId(at + 1)) == expected }
}

test "an old copy of a page is passed over, whether it has more room than it should or less" {
  pager.create("s", 512)
  change_and_checkpoint([(0, [4]), (1, [12]), (2, [10, 10]), (2, [])])
  earlier = io.read("s/rows")
  change_and_checkpoint([(0, [each(Count(1), 5)])])
  io.save("s/rows", earlier)

  // Page 2 is the next that has room, though pages 3 and 4 have more.
  var store = open("s", :writing)
  _ = store.save(4, kitchen([]))
  expect store.pages_of(4) == [2]
  expect store.findings.passed_over.pages
    == [Fault.damaged("page 1 of rows doesn't have the room that the space map says")]
}

test "rows that the directory doesn't lead to stop a save, though the page has the right room" {
  pager.create("s", 512)
  change_and_checkpoint([(0, [1]), (1, [2])])
  earlier = io.read("s/rows")
  change_and_checkpoint([(1, []), (2, [2])])
  io.save("s/rows", earlier)

  var store = open("s", :writing)
  fault = Fault.damaged("page 1 of rows has rows that the directory doesn't lead to")
  expect store.save(1, kitchen([3])) fails Fault(found) and found == fault
  expect store.remove(1) fails Fault(again) and again == fault
  _ = store.save(4, kitchen([]))
  expect store.pages_of(4) == [2] and store.findings.passed_over.pages == [fault]
}

test "a divided project isn't saved over a project that shares one of its pages" {
  pager.create("s", 512)
  change_and_checkpoint([(0, [10, 10])])
  var pages = pager.open("s", :writing)
  guest = Page.of(Segment { project: 2, rows: rows.encode(kitchen([])).bytes })
  pages.write(rows_page(2), pages.read(rows_page(2)) + guest.encode())
  page_list.set(edit pages, :directory, 2, 2)

  var store = Store(pages)
  expect store.save(1, kitchen([10, 11])) fails Fault.damaged(
    "page 2 of rows is shared by a divided project"
  )
}

// Projects 1 to 126 are on page 1 of the directory. Project 127 shares page 1 of rows with project
// 1, and each of the others fills a page.
fn make_wide_store() {
  pager.create("s", 512)
  var writer = open("s", :writing)
  for id in 1..=140 {
    _ = writer.save(ProjectId(id), kitchen([if id is 1 | 127 { 2 } else { 16 }]))
  }

  expect writer.pages_of(127) == [1]
  commit_and_checkpoint(writer)
}

test "a page is checked against just the pages of the directory and the space map that cover it" {
  make_wide_store()
  var store = open("s", :writing)
  _ = store.save(1, kitchen([3]))
  expect store.pages.reads.keys().map(address => "{address.file.name} {address.number}").sorted()
    == ["directory 1", "directory 2", "rows 1", "space 1"]
}

test "a page that can't be read contradicts nothing" {
  make_wide_store()
  spoil("directory", 1)
  var store = open("s", :writing)
  _ = store.save(127, kitchen([3]))
  expect store.fetch(127) == kitchen([3])

  spoil("space", 2)
  expect store.fetch(140, :to_edit) == kitchen([16])
}

test "a page of the space map that's too short doesn't get healthy pages passed over" {
  pager.create("s", 512)
  var earlier = List<u8>()
  for (first, last) in [(1, 120), (121, 140)] {
    earlier = io.read("s/space")
    var writer = open("s", :writing)
    for id in first..=last {
      _ = writer.save(ProjectId(id), kitchen([if id == 140 { 2 } else { 17 }]))
    }

    commit_and_checkpoint(writer)
  }

  put_back("space", earlier, [1])
  var store = open("s", :writing)
  expect audit.check(edit store) fails Fault.damaged("the space map has the wrong number of pages")
  _ = store.save(141, kitchen([]))
  expect store.findings.passed_over.pages == [] and store.pages_of(141) == [140]
}

test "a page that can't be decoded is passed over, and one that the store doesn't have isn't" {
  pager.create("s", 512)
  change_and_checkpoint([(0, [1])])
  var pages = pager.open("s", :writing)
  pages.write(rows_page(1), [1, 2, 3])
  page_list.set(edit pages, :space, 2, 506)

  var store = Store { pages }
  expect store.save(2, kitchen([])) fails Fault.damaged("page 2 of rows is missing")
  expect store.findings.passed_over.pages == [Fault.damaged("page 1 of rows can't be decoded")]
}
