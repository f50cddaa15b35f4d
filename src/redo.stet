// The redo log's format. It has a header, and then a record and a seal for each commit.
//
// A record holds the new contents of every page that its commit changed. Its seal is only written
// once the record is synced. So a broken record with no seal after it is a write that a crash cut
// short, while one with a seal after it was whole once, and has been damaged.
//
// Damage to the log's end can take the last seal along with its record. So each commit also leaves
// a receipt outside the log, which says how far the log had been synced.
import bytes { Bytes }
import crc
import ./page { PageNumber }

pub type PageSize = Int
  where 512 <= it <= 65_536 and it.is_power_of_two(), "must be a power of two from 512 to 65536"

// The files that are made of pages.
pub type PageFile = rows | directory | space

pub data Address { file: PageFile, number: PageNumber }
pub data Image { address: Address, body: List<u8> }

pub data Header {
  page_size: PageSize,
  // Each log has its own, so that blocks of an older one can't pass for its records.
  salt: u64,
  // How many pages each PageFile had when this log was begun.
  page_counts: [u32; 3] = [0, 0, 0],
}

data Commit { images: List<Image> }

Header is Bytes { is_saved = true }
Commit is Bytes { is_saved = true }

pub type Ending =
  | clean
  | torn      // A writer stopped partway through a record, which doesn't count.
  | unsealed  // The last record is whole and counts, but it may not be on the disk yet.
  | damaged   // What follows the last whole record was whole once, and may have had more edits.

pub data Contents {
  header: Header,
  // Those of every whole record, oldest first.
  images: List<Image> = [],
  // Where the last whole record ends, or its seal if it has one.
  end: Size,
  ending: Ending = :clean,
}

// The log can't be read from this byte on.
pub data Damaged { at: Size }

const log_mark = "kitchen quotes 1"
const seal_mark: [u8] = [0xff, 's', 'e', 'a', 'l', 'e', 'd', 0xfe]
const frame_header_size = 12

fn checksum(salt: u64, at: Size, payload: [u8]) -> u32 {
  crc.crc32c(crc.crc32c(0, concat([salt.le_bytes(), u64(at).le_bytes()])), payload)
}

fn frame(salt: u64, at: Size, payload: [u8]) -> List<u8> {
  concat([u64(payload.size).le_bytes(), checksum(salt, at, payload).le_bytes(), payload])
}

// Returns the payload of the frame at `at`, if it's whole.
fn payload_at(log: [u8], salt: u64, at: Size) -> [u8]? {
  start = at + frame_header_size
  size = try Size.of(try log.le64(at))
  payload = try log.slice(start, start + size)
  if size > 0 and log.le32(at + 8) == checksum(salt, at, payload) { payload } else { none }
}

// Returns the bytes of an empty log.
pub fn begin(header: Header) -> List<u8> {
  concat([log_mark, frame(0, log_mark.size, bytes.encode(header))])
}

// Returns the bytes of a record that's to be written at `at`.
pub fn record(salt: u64, at: Size, take images: List<Image>) -> List<u8> {
  frame(salt, at, bytes.encode(Commit { images }))
}

// Returns the bytes that say that everything before `at` has been synced.
pub fn seal(salt: u64, at: Size) -> List<u8> {
  concat([seal_mark, salt.le_bytes(), u64(at).le_bytes()])
}

// Returns bytes that say the same as that seal, to be kept in a file of their own.
pub fn receipt(salt: u64, at: Size) -> List<u8> { frame(salt, 0, u64(at).le_bytes()) }

// Returns none for a receipt that's missing, torn or another log's.
fn synced_size(latest_receipt: [u8], salt: u64) -> u64? {
  payload_at(latest_receipt, salt, 0)?.le64(0)
}

fn has_seal_from(log: [u8], salt: u64, start: Size) -> Bool {
  var at = start
  while log[at..].find_bytes(seal_mark) is some(distance) {
    at += distance
    if log[at..].starts_with(seal(salt, at)) { return true }
    at += 1
  }

  false
}

fn read_header(log: [u8]) -> Contents? {
  if not log.starts_with(log_mark) { return none }
  payload = try payload_at(log, 0, log_mark.size)
  header = try bytes.try_decode<Header>(payload)
  Contents { header, end: log_mark.size + frame_header_size + payload.size }
}

// Reads as far as the last whole record before any damage. It only fails if the header is damaged.
pub fn parse_to_damage(log: [u8], latest_receipt: [u8] = []) -> Contents {
  var contents = read_header(log) else fail Damaged { at: 0 }
  salt = contents.header.salt
  while contents.end < log.size {
    contents.ending = :torn
    payload = payload_at(log, salt, contents.end) else break
    commit = bytes.try_decode<Commit>(payload) else return Contents { ..contents, ending: :damaged }
    contents.images.append(commit.images)
    contents.end += frame_header_size + payload.size

    contents.ending = :unsealed
    expected = seal(salt, contents.end)
    if not log[contents.end..].starts_with(expected) { break }
    contents.end += expected.size
    contents.ending = :clean
  }

  is_cut_short = synced_size(latest_receipt, salt) is some(size) and size > contents.end
  if is_cut_short or has_seal_from(log, salt, contents.end) { contents.ending = :damaged }
  contents
}

pub fn parse(log: [u8], latest_receipt: [u8] = []) -> Contents {
  contents = parse_to_damage(log, latest_receipt)
  if contents.ending is :damaged { fail Damaged { at: contents.end } }
  contents
}
