import system { Disk, FakeDisk }
import ./samples { kitchen }
import ./stores { commit_and_checkpoint }

with Fs, Disk, FileInfo, FileControl = FakeDisk.new()

// The directory has two pages. Project 130 is divided, and 1 and 129 share their pages with others.
// Then project 1 and the end of project 130 are changed, and those pages are left in the log.
fn make_showroom() {
  pager.create("s", 512)
  var writer = store.open("s", :writing)
  for id in 1..130 { _ = writer.save(ProjectId(id), kitchen([])) }
  _ = writer.save(130, kitchen([10, 10, 10]))
  commit_and_checkpoint(writer)

  writer = store.open("s", :writing)
  var edited = kitchen([10, 10, 10])
  edited.rename_design(3, "Ash")
  _ = writer.save(1, kitchen([0]))
  _ = writer.save(130, edited)
  expect writer.commit() is none
}

test "a fetch reports the pages that it read from the disk, and it reads only the log besides" {
  make_showroom()

  // Each page that comes from its file is given by its offset there.
  cases: List<(ProjectId, Text, List<Int>)> = [
    (1, "read 2 pages: directory 1, rows 1 (1 from the log)\n", [0]),
    (129, "read 2 pages: directory 2, rows 10 (0 from the log)\n", [512, 9 * 512]),
    (130, "read 4 pages: directory 2, rows 11-13 (1 from the log)\n", [512, 10 * 512, 11 * 512]),
  ]

  for (id, expected, offsets) in cases {
    (earlier_parts, earlier_wholes) = (Disk.read_at.calls.size, Fs.read.calls.size)
    var reader = store.open("s", :reading)
    expect reader.fetch(id) is not none
    expect reads(reader.pages) == expected

    expect Disk.read_at.calls[earlier_parts..].map(call => (call.args.at, call.result))
      == offsets.map(at => (at, some(Disk.read_at.ok(512))))
    expect Fs.read.calls[earlier_wholes..].map(call => call.result)
      == ["s/log", "s/receipt"].map(name => some(Fs.read.ok(Fs.files[name])))
  }
}

test "projects that may be out of date come straight after those that are lost" {
  all = Losses { projects: [4], out_of_date: [2, 7], may_have_others: true, may_have_edits: true }
  expect losses(all) == """
    lost project 4
    project 2 may be out of date
    project 7 may be out of date
    other projects may be lost
    recent edits may be lost

    """
}
