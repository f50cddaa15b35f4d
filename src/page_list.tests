import system { FakeDisk }

with Fs, Disk, FileInfo, FileControl = FakeDisk.new()

// A page of 512 bytes has 126 entries.
test "a list reads back, on either side of a page's end" {
  count = each(0, 1, 125, 126, 127, 300)
  pager.create("s", 512)
  var writer = pager.open("s", :writing)
  for index in 1..=count { set(edit writer, :directory, u32(index), 0) }
  for index in reverse 1..count + 1 { set(edit writer, :directory, u32(index), u32(index * 7)) }
  expect writer.commit() is none

  var reader = pager.open("s", :reading)
  expect get(edit reader, :directory, u32(count + 1)) is none
  expect reader.reads.size <= 1
  for index in 1..=count {
    expect get(edit reader, :directory, u32(index)) == u32(index * 7)
  }

  expect size(edit reader, :directory) == count and size(edit reader, :space) == 0
  expect entries(edit reader, :directory)
    == List.filled_by(count, at => Entry.known(u32(at * 7 + 7)))
}

test "an entry that would leave a gap is reported as damage" {
  pager.create("s", 512)
  var writer = pager.open("s", :writing)
  set(edit writer, :directory, 1, 7)
  expect set(edit writer, :directory, each(u32(3), 128, 253), 7) fails pager.Fault.damaged(_)
}

type EntryCount = Int where 0 <= it <= 126

test "however short its pages are, a whole list has each entry where a lookup finds it" (
  counts: [EntryCount; 3],
) {
  pager.create("s", 512)
  var pages = pager.open("s", :writing)
  for at, count in counts {
    var body = List<u8>()
    for offset in 0..count { body.put_le32(u32(at * 1000 + offset)) }
    pages.write(Address { file: :space, number: PageNumber(at + 1) }, body)
  }

  all = entries(edit pages, :space)
  expect all.size == size(edit pages, :space)
  for at, found in all { expect found.value() == get(edit pages, :space, u32(at + 1)) }
  expect not all.has(:unreadable)
}

test "a damaged page has an unreadable entry for each that it could hold, which denies nothing" {
  found = entries_in([[7, 0, 0, 0], none], 506)
  expect found
    == [Entry.known(7)] + List.filled(125, Entry.missing) + List.filled(126, Entry.unreadable)
  expect not found[0].denies(7) and found[0].denies(8)
  expect Entry.missing.denies(0) and not Entry.unreadable.denies(0)
}
