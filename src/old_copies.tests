// Makes stores in which the disk has lost some writes, and says plainly what their pages show.
import io
import random { Rng }
import ./harms { put_back }
import ./page { Page, ProjectId, Segment }
import ./page_list
import ./pager
import ./project { Note }
import ./redo { PageFile }
import ./samples { kitchen }
import ./store
import ./stores { commit_and_checkpoint }

// On pages of 512 bytes, projects with the shorter notes share a page, and the longest are divided.
const note_sizes = [0, 0, 100, 100, 200, 380, 600, 1100]

pub fn draw_note(edit rng: Rng) -> Text { "x".repeat(note_sizes[rng.below(note_sizes.size)]) }

// Adds, resizes or removes this many projects, and empties the log.
fn change(edit rng: Rng, count: Int) {
  var opened = store.open("s", :writing)
  for _ in 0..count {
    id = ProjectId(min(rng.below(8), Int(opened.last_project())) + 1)
    var saved = kitchen([1])
    saved.set_note(Note(draw_note(edit rng)))
    if id <= opened.last_project() and rng.below(5) == 0 {
      opened.remove(id)
    } else {
      _ = opened.save(id, saved)
    }
  }

  commit_and_checkpoint(opened)
}

// Makes the store "s", in which each project has a B0, and some pages missed the last changes.
pub fn make_store(edit rng: Rng) {
  pager.create("s", 512)
  change(edit rng, 5)
  earlier = PageFile.all.map(file => io.read("s/{file.name}"))
  change(edit rng, 1 + rng.below(4))
  for index, file in PageFile.all {
    for number in 1..=earlier[index].size / 512 {
      if rng.below(3) == 0 { put_back(file.name, earlier[index], [number]) }
    }
  }
}

// All of a store's pages.
pub data Survey { rows: List<Page>, directory: List<u32?>, rooms: List<u32?> }

// This doesn't use `page_list.entries`, which shares its code with salvage.
fn look_up_each(file: PageFile) -> List<u32?> {
  var pages = pager.open("s", :reading), found = List<u32?>()
  for index in 1..=page_list.size(edit pages, file) {
    found.push(page_list.get(edit pages, file, u32(index)))
  }

  found
}

pub fn survey() -> Survey {
  var opened = store.open("s", :reading), rows = List<Page>()
  for number in 1..=opened.pages.page_count(:rows) { rows.push(opened.read_page(number)) }

  Survey { rows, directory: look_up_each(:directory), rooms: look_up_each(:space) }
}

// The pages on which the directory leads to this project's rows.
pub fn Survey.pages_of(self, id: Int) -> List<Int> {
  var found = List<Int>(), number = Int((@directory.get(id - 1) else none) else 0)
  while @rows.get(number - 1)?.segment(ProjectId(id)) is some(segment)
      and segment.part == found.size {
    found.push(number)
    number = Int(segment.next else 0)
  }

  found
}

// The pages that have any of its rows.
pub fn Survey.pages_with_rows_of(self, id: Int) -> List<Int> {
  List
    .filled_by(@rows.size, at => at + 1)
    .filter(number => @rows[number - 1].segment(ProjectId(id)) is not none)
}

pub fn Survey.has_stray_rows(self, number: Int) -> Bool {
  @rows[number - 1].segments.any(segment => not @pages_of(segment.project).has(number))
}

pub fn Survey.has_wrong_room(self, number: Int) -> Bool {
  (@rooms.get(number - 1) else none) != u32(@rows[number - 1].room(506))
}

pub fn Survey.is_contradicted(self, number: Int) -> Bool {
  @has_stray_rows(number) or @has_wrong_room(number)
}

// The first of this project's pages that's contradicted.
pub fn Survey.bad_page_of(self, id: Int) -> Int? {
  @pages_of(id).first_where(number => @is_contradicted(number))
}

// Every copy of this project's rows, on whichever page.
pub fn Survey.rows_of(self, id: Int) -> List<Segment> {
  @rows.filter_map(contents => copy contents.segment(ProjectId(id)))
}
