// Harms the files of the store in the folder "s", whose pages have 512 bytes. That's done in
// place, so a store that's open sees it too.
import io

const page_size = 512

pub type Harm =
  | overwrite  // The page's start, which has its checksum and its size.
  | flip_bit   // Doing this again mends the page.
  | zero
  | cut_off  // The later pages go too.

// Returns a file's bytes with this harm done to one page.
pub fn Harm.done_to(self, take stored: List<u8>, number: Int) -> List<u8> {
  at = (number - 1) * page_size
  match self {
    :overwrite => stored[at..at + 7].copy_from("spoiled")
    :flip_bit => stored[at + 30] ^= 1
    :zero => stored[at..at + page_size].fill(0)
    :cut_off => stored.truncate(at + 1)
  }

  stored
}

pub fn spoil(name: Str, number: Int, harm: Harm = :overwrite) {
  file = io.open_to_write("s/{name}")
  spoiled = harm.done_to(file.read_all(), number)
  file.write_at(0, spoiled)
  file.resize(spoiled.size)
}

// Puts these pages of a file back as they were in `earlier`.
pub fn put_back(name: Str, earlier: [u8], numbers: [Int]) {
  for number in numbers {
    at = (number - 1) * page_size
    io.open_to_write("s/{name}").write_at(at, earlier[at..at + page_size])
  }
}
