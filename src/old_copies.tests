// Makes stores in which the disk has lost some writes, and says plainly what their pages show.
import io
import ./page { Page, ProjectId, Segment }
import ./page_list
import ./pager
import ./project { Note }
import ./redo { PageFile }
import ./samples { kitchen }
import ./store

pub type Slot = Int where 0 <= it <= 5

// On pages of 512 bytes, the first three can share a page, and the last two are divided.
pub table Heft | note_size: Int {
  tiny         | 0
  small        | 100
  medium       | 200
  large        | 380
  huge         | 600
  vast         | 1100
}

pub data Mishap {
  // Each saves a project, or with none, removes it.
  earlier: [(Slot, Heft?); 4],
  later: [(Slot, Heft?); 4],
  // The pages that are left as they were before the later changes.
  old_rows: [Bool; 6],
  has_old_directory: Bool,
  has_old_space_map: Bool,
}

fn change(changes: [(Slot, Heft?)]) {
  var opened = store.open("s", :writing)
  for (slot, heft) in changes {
    id = ProjectId(min(slot, Int(opened.last_project())) + 1)
    var saved = kitchen([1])
    saved.set_note(Note("x".repeat(heft?.note_size else 0)))
    if heft is none { opened.remove(id) } else { _ = opened.save(id, saved) }
  }

  expect opened.commit() is none
  var tidier = pager.open("s", :writing)
  tidier.checkpoint()
}

// Makes the store "s", in which each project has a B0.
pub fn Mishap.make_store(self) {
  pager.create("s", 512)
  crowd: List<(Slot, Heft?)> = [(0, :small), (1, :small), (2, :tiny)]
  change(crowd + @earlier[..])
  [rows, directory, space] = PageFile.all.map(file => io.read("s/{file.name}")) else {
    panic("there are three files of pages")
  }

  change(@later)
  if @has_old_directory { io.save("s/directory", directory) }
  if @has_old_space_map { io.save("s/space", space) }
  for index, is_old in @old_rows {
    at = index * 512
    if is_old and at < rows.size { io.open_to_write("s/rows").write_at(at, rows[at..at + 512]) }
  }
}

// All of a store's pages.
pub data Survey { rows: List<Page>, directory: List<u32>, rooms: List<u32> }

pub fn survey() -> Survey {
  var opened = store.open("s", :reading), rows = List<Page>()
  for number in 1..=opened.pages.page_count(:rows) { rows.push(opened.read_page(number)) }

  var pages = pager.open("s", :reading)
  directory = page_list.entries(edit pages, :directory)
  Survey { rows, directory, rooms: page_list.entries(edit pages, :space) }
}

// The pages on which the directory leads to this project's rows.
pub fn Survey.pages_of(self, id: Int) -> List<Int> {
  var found = List<Int>(), number = Int(@directory.get(id - 1) else 0)
  while @rows.get(number - 1)?.segment(ProjectId(id)) is some(segment)
      and segment.part == found.size {
    found.push(number)
    number = Int(segment.next else 0)
  }

  found
}

pub fn Survey.is_contradicted(self, number: Int) -> Bool {
  contents = @rows[number - 1]
  contents.segments.any(segment => not @pages_of(segment.project).has(number))
    or @rooms.get(number - 1) != u32(contents.room(506))
}

// The first of this project's pages that's contradicted.
pub fn Survey.bad_page_of(self, id: Int) -> Int? {
  @pages_of(id).first_where(number => @is_contradicted(number))
}

// Every copy of this project's rows, on whichever page.
pub fn Survey.rows_of(self, id: Int) -> List<Segment> {
  @rows.filter_map(contents => copy contents.segment(ProjectId(id)))
}
