import file_details
import io
import system { FakeDisk }
import ./page { PageNumber }
import ./rows
import ./stores { Step, save_or_remove }

with Fs, Disk, FileInfo, FileControl = FakeDisk.new()

// Makes a store of small pages by these steps, and returns its projects.
fn make_original(steps: [Step]) -> List<Project?> {
  pager.create("s", 512)
  var opened = store.open("s", :writing), model = List<Project?>()
  for step in steps {
    if step.take_in(edit model) is some(id) {
      _ = save_or_remove(edit opened, id, model[id - 1])
    } else {
      expect opened.commit() is none
      opened = store.open("s", :writing)
    }
  }

  expect opened.commit() is none
  model
}

test "a copy has the same projects and numbers, each placed as a new one would be" (
  steps: List<Step>,
  has_larger_pages: Bool,
) {
  model = make_original(steps)
  page_size: PageSize = if has_larger_pages { 1024 } else { 512 }
  totals = write("t", page_size, read("s").projects)

  var made = store.open("t", :reading)
  expect made.last_project() == model.size and audit.check(edit made) == totals
  expect io.read("t/log").size < 100

  // The bytes that are free on each page, by README.md's rule for sharing.
  space = page_size - 6
  var rooms = List<Int>()
  for at, expected in model {
    expect made.fetch(ProjectId(at + 1)) == expected
    kept = expected else continue
    (size, pages) = (rows.encode(kept).bytes.size + 14, made.pages_of(ProjectId(at + 1)))
    if size > space {
      expect pages.map(number => Int(number)) == List.filled_by(pages.size, i => rooms.size + i + 1)
      rooms.grow_by(pages.size, 0)
    } else {
      chosen = rooms.find_where(room => room - size >= space / 8) else rooms.size
      rooms.grow_to(chosen + 1, space)
      rooms[chosen] -= size
      expect pages == [PageNumber(chosen + 1)]
    }
  }

  // So no page is empty.
  expect totals.pages == rooms.size
}

test "a store that can't be written can be copied" {
  model = make_original([:save_small(0, 4)])
  for name in io.list_names("s") { file_details.chmod("s/{name}", 0x124) }
  file_details.chmod("s", 0x16d)
  expect read("s").projects == model
}
