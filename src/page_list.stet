// A list of numbers that's kept in a file of pages, and counted from 1. The directory is one, with
// each project's first page, and the space map is another, with each page's room.
import ./page { PageNumber, Space }
import ./pager { Fault, Pager, Snapshot }
import ./redo { Address, PageFile }

const entry_size = 4

// What a list's pages show at one index.
pub type Entry =
  | known(u32)
  | missing     // The list ends before it, or its page is too short for it, as an old copy can be.
  | unreadable  // Its page is damaged, and so shows nothing.

// Whether this shows that the list doesn't have that value here.
pub fn Entry.denies(self, value: Int) -> Bool {
  match self {
    :known(found) => found != value
    :missing => true
    :unreadable => false
  }
}

pub fn Entry.value(self) -> u32? {
  if self is :known(found) { found } else { none }
}

// `body` is none for a damaged page.
fn entry_at(body: List<u8>?, offset: Int) -> Entry {
  readable = body else return :unreadable
  :known(readable.le32(offset) else return :missing)
}

fn per_page(space: Space) -> Int { space / entry_size }

// Returns the entry's page, and its offset there.
fn locate(pages: Pager, file: PageFile, index: u32) -> (Address, Int) {
  require index >= 1

  (fit, at) = (per_page(pages.space()), Int(index) - 1)
  (Address { file, number: PageNumber(at / fit + 1) }, at % fit * entry_size)
}

// What the list has at this index.
pub spec fn entry(pages: Snapshot, file: PageFile, index: u32) -> u32? {
  opaque
  if index == 0 { return none }
  fit = pages.space / entry_size
  body = try pages.body(Address { file, number: PageNumber((index - 1) / fit + 1) })
  offset = (index - 1) % fit * entry_size
  if offset + entry_size > body.size {
    none
  } else {
    u32(little_endian(body[offset..offset + entry_size]))
  }
}

// Every page but the last is full.
pub fn size(edit pages: Pager, file: PageFile) -> Int {
  claim pages.has_only_read(old pages)
  claim if succeeds and pages.is_steady {
    every index: u32 {
      index <= result or entry(pages.snapshot(), file, index) is none
    }
  }

  number = PageNumber.of(pages.page_count(file)) else return 0
  on_last_page = pages.read(Address { file, number }).size / entry_size
  (Int(number) - 1) * per_page(pages.space()) + on_last_page
}

// Reads at most one page. Returns none past the end of the list.
pub fn get(edit pages: Pager, file: PageFile, index: u32) -> u32? {
  claim pages.has_only_read(old pages)
  claim if pages.is_steady { succeeds and result == entry(pages.snapshot(), file, index) }

  (address, offset) = locate(pages, file, index)
  if address.number > pages.page_count(file) { return none }
  pages.read(address).le32(offset)
}

// Whether any of these entries denies `value`. It reads only their pages, and goes on past damage.
pub fn denies(edit pages: Pager, file: PageFile, indexes: [u32], value: Int) -> Bool {
  claim pages.has_only_read(old pages)
  claim if pages.is_steady {
    succeeds and result == any index in indexes { entry(pages.snapshot(), file, index) != value }
  }

  // A page of rows can have thousands of projects, so each page of the list is only read once.
  var bodies = Map<Address, List<u8>?>()
  for done, index in indexes {
    invariant pages.has_only_read(old pages)
    invariant if pages.is_steady {
      every address, body in bodies { body is not none and body == pages.snapshot().body(address) }
    }

    invariant if pages.is_steady {
      every earlier in indexes[..done] { entry(pages.snapshot(), file, earlier) == value }
    }

    (address, offset) = locate(pages, file, index)
    if address.number > pages.page_count(file) { return true }
    if not bodies.has(address) {
      bodies[address] = some(pages.read(address)) catch Fault(_) { none }
    }

    if entry_at(bodies[address], offset).denies(value) { return true }
  }

  false
}

// Changes an entry, or adds the one after the last.
pub fn set(edit pages: Pager, file: PageFile, index: u32, value: u32) {
  spec before = (old pages).snapshot()
  claim pages.follows(old pages)

  // The entry is set, and no other entry or file changes.
  claim if succeeds and pages.is_steady {
    every other: u32 {
      entry(pages.snapshot(), file, other)
        == if other == index { some(value) } else { entry(before, file, other) }
    }
  }

  claim every address: Address {
    address.file == file or pages.snapshot().body(address) == before.body(address)
  }

  (address, offset) = locate(pages, file, index)
  is_new = address.number - 1 == pages.page_count(file)
  var body = if is_new { List<u8>() } else { pages.read(address) }

  // The other files have led past the list's end, as they can if this page is an old copy.
  if offset > body.size { fail pager.damaged_page(address, "is too short") }
  if body.le32(offset) == value { return }
  if offset == body.size { body.put_le32(value) } else { body.store_le32(offset, value) }
  pages.write(address, body)
}

// Returns the list that has these pages, where a damaged page is none. Such a page is taken to be
// full, even if it's the last.
pub fn entries_in(bodies: [List<u8>?], space: Space) -> List<Entry> {
  var found = List<Entry>()
  for done, body in bodies {
    found.grow_to(done * per_page(space), :missing)
    if body is some(readable) {
      for at in 0..readable.size / entry_size {
        found.push(:known(readable.load_le32(at * entry_size)))
      }
    } else {
      found.grow_by(per_page(space), :unreadable)
    }
  }

  found
}

// Reads the whole list, and fails if any of its pages is damaged.
pub fn entries(edit pages: Pager, file: PageFile) -> List<Entry> {
  claim pages.has_only_read(old pages)

  var bodies = List<List<u8>?>()
  for number in 1..=pages.page_count(file) { bodies.push(pages.read(Address { file, number })) }
  entries_in(bodies, pages.space())
}
