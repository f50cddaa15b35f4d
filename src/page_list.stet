// A list of numbers that's kept in a file of pages, and counted from 1. The directory is one, with
// each project's first page, and the space map is another, with each page's room.
import ./page { PageNumber, Space }
import ./pager { Fault, Pager, Snapshot }
import ./redo { Address, PageFile }

const entry_size = 4

fn per_page(pages: Pager) -> Int { pages.space() / entry_size }

// Returns the entry's page, and its offset there.
fn locate(pages: Pager, file: PageFile, index: u32) -> (Address, Int) {
  require index >= 1

  number = PageNumber((Int(index) - 1) / per_page(pages) + 1)
  (Address { file, number }, (Int(index) - 1) % per_page(pages) * entry_size)
}

// What the list has at this index.
pub spec fn entry(pages: Snapshot, file: PageFile, index: u32) -> u32? {
  opaque
  if index == 0 { return none }
  fit = pages.space / entry_size
  body = try pages.body(Address { file, number: PageNumber((index - 1) / fit + 1) })
  offset = (index - 1) % fit * entry_size
  if offset + entry_size > body.size {
    none
  } else {
    u32(little_endian(body[offset..offset + entry_size]))
  }
}

// Every page but the last is full.
pub fn size(edit pages: Pager, file: PageFile) -> Int {
  claim pages.has_only_read(old pages)
  claim if succeeds and pages.is_steady {
    every index: u32 {
      index <= result or entry(pages.snapshot(), file, index) is none
    }
  }

  number = PageNumber.of(pages.page_count(file)) else return 0
  (Int(number) - 1) * per_page(pages) + pages.read(Address { file, number }).size / entry_size
}

// Reads at most one page. Returns none past the end of the list.
pub fn get(edit pages: Pager, file: PageFile, index: u32) -> u32? {
  claim pages.has_only_read(old pages)
  claim if pages.is_steady { succeeds and result == entry(pages.snapshot(), file, index) }

  (address, offset) = locate(pages, file, index)
  if address.number > pages.page_count(file) { return none }
  pages.read(address).le32(offset)
}

// Whether a readable page shows that one of these entries is missing, or isn't `value`.
pub fn denies(edit pages: Pager, file: PageFile, indexes: [u32], value: Int) -> Bool {
  claim pages.has_only_read(old pages)
  claim if pages.is_steady {
    succeeds and result == any index in indexes { entry(pages.snapshot(), file, index) != value }
  }

  // A page of rows can have thousands of projects, so each page of the list is only read once.
  var bodies = Map<Address, List<u8>?>()
  for done, index in indexes {
    invariant pages.has_only_read(old pages)
    invariant if pages.is_steady {
      every address, body in bodies { body is not none and body == pages.snapshot().body(address) }
    }

    invariant if pages.is_steady {
      every earlier in indexes[..done] { entry(pages.snapshot(), file, earlier) == value }
    }

    (address, offset) = locate(pages, file, index)
    if address.number > pages.page_count(file) { return true }
    if not bodies.has(address) {
      bodies[address] = some(pages.read(address)) catch Fault(_) { none }
    }

    if bodies.get(address) is some(some(body)) and body.le32(offset) != value { return true }
  }

  false
}

// Changes an entry, or adds the one after the last.
pub fn set(edit pages: Pager, file: PageFile, index: u32, value: u32) {
  spec before = (old pages).snapshot()
  claim pages.follows(old pages)

  // The entry is set, and no other entry or file changes.
  claim if succeeds and pages.is_steady {
    every other: u32 {
      entry(pages.snapshot(), file, other)
        == if other == index { some(value) } else { entry(before, file, other) }
    }
  }

  claim every address: Address {
    address.file == file or pages.snapshot().body(address) == before.body(address)
  }

  (address, offset) = locate(pages, file, index)
  is_new = address.number - 1 == pages.page_count(file)
  var body = if is_new { List<u8>() } else { pages.read(address) }

  // The other files have led past the list's end, as they can if this page is an old copy.
  if offset > body.size { fail pager.damaged_page(address, "is too short") }
  if body.le32(offset) == value { return }
  if offset == body.size { body.put_le32(value) } else { body.store_le32(offset, value) }
  pages.write(address, body)
}

// Returns none for each entry that an earlier page is too short for, as an old copy can be.
pub fn entries(edit pages: Pager, file: PageFile) -> List<u32?> {
  claim pages.has_only_read(old pages)

  var found = List<u32?>()
  for number in 1..=pages.page_count(file) {
    found.grow_to((Int(number) - 1) * per_page(pages), none)
    body = pages.read(Address { file, number })
    for at in 0..body.size / entry_size { found.push(body.load_le32(at * entry_size)) }
  }

  found
}

// Returns the entries of the list that has these pages, where a damaged page is none. That gives a
// none for each entry that it could hold. An entry that an earlier page is too short for is 0.
pub fn remaining_entries(bodies: [List<u8>?], space: Space) -> List<u32?> {
  fit = space / entry_size
  var found = List<u32?>()
  for done, slot in bodies {
    found.grow_to(done * fit, some(0))
    if slot is some(body) {
      for at in 0..body.size / entry_size { found.push(body.load_le32(at * entry_size)) }
    } else {
      found.grow_by(fit, none)
    }
  }

  found
}

// Works as `denies` does, for one entry of the list that has these pages.
pub fn remains_deny(bodies: [List<u8>?], space: Space, index: u32, value: Int) -> Bool {
  require index >= 1

  (fit, at) = (space / entry_size, Int(index) - 1)
  slot = bodies.get(at / fit) else return true
  slot is some(body) and body.le32(at % fit * entry_size) != value
}
