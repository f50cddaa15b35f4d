// Reads pages, and changes them all or nothing. This is the only module that touches the files.
//
// A commit appends the new pages to the redo log and syncs it, and a read prefers the log's copy of
// a page. The page files only change at a checkpoint, which can be repeated until it has finished.
part home, remains, turns

import clock { Timer }
import crc
import file_details
import io
import system { Disk }
import ./page { PageNumber, Space }
import ./redo { Address, Image, PageFile, PageSize }

// A page starts with its checksum and the size of its body, and is padded with zeros.
const page_header_size = 6

// Every command reads the whole log, so it's emptied once it's longer than this many pages.
const max_log_pages = 64

pub type Fault =
  | no_store
  | already_exists
  | in_the_way(name: Text)
  | out_of_numbers
  | taken_away
  | damaged(Text)

pub fn Fault.message(self) -> Text {
  match self {
    :no_store => "there's no store in that folder (init makes one)"
    :already_exists => "there's already a store in that folder"
    :in_the_way(name) => "that folder has a file named {name}, which a new store would write over"
    :out_of_numbers => "the store has used all of its project or page numbers"
    :taken_away => "the store's files were moved or removed meanwhile, so nothing was changed"
    :damaged(what) => "the store is damaged: {what}"
  }
}

// Writing a commit's record failed. All of that commit is saved or none of it, but we can't tell
// which.
pub data Unconfirmed { cause: io.Error }

// A new store is whole and durable, but its pages couldn't all be moved out of its log.
pub data Untidy { cause: io.Error }

pub type Access = reading | writing

// One turn at a store. Readers share their turns, and a writer has its own.
pub program_only type Pager {
  home: Home,
  _lock: io.Lock,
  // One for each PageFile.
  files: List<io.File>,
  header: redo.Header,
  // This is 0 until a new store is published.
  log_size: Size,
  // The pages that are newer in the log than in their files.
  logged: Map<Address, List<u8>> = Map(),
  // The pages that this turn has changed and not yet committed.
  staged: Map<Address, List<u8>> = Map(),
  page_counts: [u32; 3],
  // The pages that this turn has read, in order.
  pub readonly reads: Set<Address> = Set(),
  // A proof can't see the files, so this stands for the bodies of the pages in them. No claim
  // depends on the value that it starts with: each is proved for every value that it could have.
  on_disk: ProofOnly<SpecMap<Address, List<u8>>> = proof_only(SpecMap()),
  // Whether every read of a page file has succeeded, and found what `on_disk` has. Claims about
  // what a store holds suppose this, which is to say that the disk works and nobody else writes.
  pub readonly is_steady: ProofOnly<Bool> = proof_only(true),
}
  claim @files.size == 3
  claim every method except [read, probe] {
    identical(@reads, old @reads) and @is_steady == old @is_steady
  }

// For proofs: all that a turn's pages hold at one moment.
pub spec type Snapshot {
  pub readonly space: Space,
  page_counts: [u32; 3],
  on_disk: SpecMap<Address, List<u8>>,
  logged: SpecMap<Address, List<u8>>,
  staged: SpecMap<Address, List<u8>>,
}

pub spec fn Pager.snapshot(self) -> Snapshot {
  Snapshot {
    space: @header.page_size - page_header_size,
    page_counts: @page_counts,
    on_disk: @on_disk,
    logged: SpecMap.of(@logged),
    staged: SpecMap.of(@staged),
  }
}

pub spec fn Snapshot.page_count(self, file: PageFile) -> u32 { @page_counts[Int(file)] }

pub spec fn Snapshot.body(self, address: Address) -> List<u8>? {
  opaque

  claim if address.number > @page_count(address.file) { result is none }

  if address.number > @page_count(address.file) { return none }
  @staged.get(address) else @logged.get(address) else @on_disk.get(address)
}

// Pages may have been added or changed since `earlier`.
pub spec fn Pager.follows(self, earlier: Pager) -> Bool {
  (earlier.is_steady or not @is_steady)
    and @snapshot().space == earlier.snapshot().space
    and @snapshot().page_count(:rows) >= earlier.snapshot().page_count(:rows)
}

// Pages have only been read since `earlier`.
pub spec fn Pager.has_only_read(self, earlier: Pager) -> Bool {
  (earlier.is_steady or not @is_steady) and identical(@snapshot(), earlier.snapshot())
}

fn new_salt() -> u64 { Random.bytes(8).load_le64(0) }

// Begins the first turn at a new store. The folder only gets empty files, and isn't a store until
// `publish` ends that turn.
pub fn prepare(folder: Path, page_size: PageSize) -> Pager {
  claim if succeeds {
    every file: PageFile { result.snapshot().page_count(file) == 0 }
  }

  claim if succeeds { result.page_size() == page_size }

  // It only makes files in a folder that has been checked, and puts nothing in them.
  claim before io.Folder.open_to_write(opened, _, _, _, _) {
    any Home.check_vacant(checked) returned _ { checked.folder.name == opened.name }
  }

  claim never uses files except [
    files.read,
    io.make_folders,
    find,
    io.Folder.lock,
    io.Folder.open_to_write,
  ]

  io.make_folders(folder)
  home = find(folder)
  lock = home.folder.lock()
  home.check_vacant()

  var files = List<io.File>()
  for file in PageFile.all { files.push(home.folder.open_to_write(home.path(file.name))) }
  _ = home.open_receipt()
  header = redo.Header { page_size, salt: new_salt() }
  Pager { home, _lock: lock, files, header, log_size: 0, page_counts: header.page_counts }
}

// Makes a prepared folder a store, with all of this turn's pages or not at all. It's the log that
// makes a folder a store, so that's saved in one step with the pages in it, and then emptied.
pub fn Pager.publish(take self) {
  // Nothing else is written, and nothing is reported, until the log has been saved durably.
  claim if succeeds { has_saved_log(old @home) }
  claim before io.File.write_at(_, _, _) { has_saved_log(old @home) }
  claim before Pager.checkpoint(_) { has_saved_log(old @home) }

  // That log has a record of every page.
  claim before redo.record(salt, _, images) {
    salt == old @header.salt
      and every address, body in old @staged { images.has(Image { address, body }) }
  }

  claim before Pager.checkpoint(_) {
    any redo.begin returned begun {
      any redo.record(_, at, _) returned record {
        at == begun.size
          and any io.Folder.save(_, _, data, _, _) returned _ { data == begun + record }
      }
    }
  }

  // It only succeeds once that record has been moved to the page files.
  claim if succeeds and not (old @staged).is_empty() { Pager.checkpoint returned _ }

  if @log_size != 0 { panic("only a new store is published") }

  var log = redo.begin(@header)
  if not @staged.is_empty() { log.append(@record_at(log.size)) }
  @home.folder.save(@home.path("log"), log)
  if @staged.is_empty() { return }

  @log_size = log.size
  @logged = replace(edit @staged, Map())
  {
    @seal(@home.folder.open_to_write(@home.path("log"), create: false))
    @checkpoint()
  } catch cause {
    fail Untidy { cause }
  }
}

pub fn create(folder: Path, page_size: PageSize) { prepare(folder, page_size).publish() }

// Pages only reach their files from the log. So a longer file means that this log is an old one,
// and a checkpoint would cut that file's newer pages off.
fn check_log_knows(file: PageFile, size: Size, page_count: u32, page_size: PageSize) {
  if size > Int(page_count) * page_size {
    fail Fault.damaged("{file.name} has pages that the log doesn't know of")
  }
}

// Begins a turn with the pages as this log left them.
fn resume(
  take home: Home,
  take lock: io.Lock,
  take files: List<io.File>,
  take log: redo.Contents,
) -> Pager {
  proved require files.size == 3

  redo.Contents { header, images, end, .. } = take log
  Replayed { page_counts, logged } = replay(header, images)
  for file in PageFile.all {
    check_log_knows(file, files[Int(file)].size(), page_counts[Int(file)], header.page_size)
  }

  Pager { home, _lock: lock, files, header, log_size: end, logged, page_counts }
}

// Empties a log that didn't end cleanly. If the last writer's sync failed, its record reads back
// but may never reach the disk, however often it's synced. So the log is saved afresh first.
fn Pager.recover(edit self, whole_records: [u8]) {
  @home.folder.save(@home.path("log"), whole_records)
  @checkpoint()
}

pub fn Pager.page_size(self) -> PageSize { @header.page_size }

// The most bytes that a page's body can have.
pub fn space_in(page_size: PageSize) -> Space { page_size - page_header_size }

pub fn Pager.space(self) -> Space { space_in(@header.page_size) }

pub fn Pager.page_count(self, file: PageFile) -> u32 { @page_counts[Int(file)] }

pub fn Pager.is_in_log(self, address: Address) -> Bool { @logged.has(address) }

fn count_page(edit page_counts: [u32; 3], address: Address) {
  edit count = page_counts[Int(address.file)]
  count = max(count, address.number)
}

// What a log says of the store: how many pages each file has, and the latest body of each page
// that's newer in the log than in its file.
data Replayed { page_counts: [u32; 3], logged: Map<Address, List<u8>> }

fn replay(header: redo.Header, take images: List<Image>) -> Replayed {
  var replayed = Replayed { page_counts: header.page_counts, logged: Map() }
  for image in take images {
    count_page(edit replayed.page_counts, image.address)
    replayed.logged[image.address] = image.body
  }

  replayed
}

fn offset_of(address: Address, page_size: PageSize) -> Int { (Int(address.number) - 1) * page_size }

// This covers the address too, so that a good page in the wrong place is noticed.
fn checksum(address: Address, rest_of_page: [u8]) -> u32 {
  crc.crc32c(crc.crc32c(0, concat([address.file.name, address.number.le_bytes()])), rest_of_page)
}

fn to_disk(address: Address, body: [u8], page_size: PageSize) -> List<u8> {
  var stored = concat([u32(0).le_bytes(), u16(body.size).le_bytes(), body])
  stored.grow_to(page_size, 0)
  stored.store_le32(0, checksum(address, stored[4..]))
  stored
}

spec fn is_intact(address: Address, stored: [u8]) -> Bool {
  stored.size >= 4 and little_endian(stored[..4]) == checksum(address, stored[4..])
}

// A body reads back from the page that it's written as.
pub proof fn reads_back(address: Address, body: [u8], page_size: PageSize) {
  require body.size <= page_size - page_header_size
  claim if to_disk(address, body, page_size) returns stored {
    stored.size == page_size and from_disk(address, stored) == body
  }
}

fn from_disk(address: Address, stored: [u8]) -> [u8]? {
  if try stored.le32(0) != checksum(address, stored[4..]) { return none }
  stored.slice(page_header_size, page_header_size + Int(try stored.le16(4)))
}

pub fn damaged_page(address: Address, problem: Str) -> Fault {
  :damaged("page {address.number} of {address.file.name} {problem}")
}

inline fn read_from_file(file: io.File, address: Address, page_size: PageSize) -> List<u8> {
  stored = file.read_exact(offset_of(address, page_size), page_size)
    else fail damaged_page(address, "is missing")
  body = from_disk(address, stored) else fail damaged_page(address, "has a wrong checksum")
  copy body
}

// Returns the page's latest body.
pub fn Pager.read(edit self, address: Address) -> List<u8> {
  claim @has_only_read(old self)
  claim if @is_steady { succeeds == (address.number <= @page_count(address.file)) }
  claim if @is_steady and succeeds { @snapshot().body(address) == result }

  // Only a failure or a surprise ends that, or else every claim that supposes it would be empty.
  claim if old @is_steady and succeeds and @snapshot().body(address) == result { @is_steady }

  // What comes from a file has the checksum of a page at that address.
  claim if succeeds {
    every io.File.read_exact(_, _, _) returned found {
      found is some(stored) and is_intact(address, stored) and from_disk(address, stored) == result
    }
  }

  // The page is counted, and no other is.
  claim every other: Address {
    @reads.has(other) == (other == address or (old @reads).has(other))
  }

  // It's read from its file just if there's no newer copy, and nothing else is read.
  claim never uses files except [io.File.read_exact]
  claim if succeeds {
    io.File.read_exact.calls.size == Int(not (@staged.has(address) or @logged.has(address)))
  }

  claim before io.File.read_exact(file, at, size) {
    file.name == (old @files)[Int(address.file)].name
      and size == old @header.page_size
      and at == (address.number - 1) * size
  }

  _ = @reads.add(address)
  if address.number > @page_count(address.file) { fail damaged_page(address, "is missing") }
  if @staged.get(address) is some(body) { return body }
  if @logged.get(address) is some(body) { return body }

  // If this fails, `is_steady` is left false.
  was_steady = replace(edit @is_steady, proof_only(false))
  body = read_from_file(@files[Int(address.file)], address, @header.page_size)
  @is_steady = proof_only(was_steady and @on_disk.get(address) == body)
  body
}

// Works as `read` does, for a page that the caller can do without. Nothing is built on one that's
// damaged, so claims that suppose `is_steady` still cover what follows.
pub fn Pager.probe(edit self, address: Address) -> List<u8> {
  claim @has_only_read(old self)
  claim if @is_steady and succeeds { @snapshot().body(address) == result }
  claim if fails Fault(_) { @is_steady == old @is_steady }
  claim if old @is_steady and succeeds and @snapshot().body(address) == result { @is_steady }
  claim every other: Address {
    @reads.has(other) == (other == address or (old @reads).has(other))
  }

  was_steady = @is_steady
  @read(address) catch Fault(damage) {
    @is_steady = was_steady
    fail damage
  }
}

// Changes a page, or adds the one after the last. Nothing is saved until `commit`.
pub fn Pager.write(edit self, address: Address, take body: List<u8>) {
  require body.size <= @space(), address.number - 1 <= @page_count(address.file)
  claim @follows(old self)
  claim every other: Address {
    @snapshot().body(other)
      == if other == address { some(old body) } else { (old self).snapshot().body(other) }
  }

  count_page(edit @page_counts, address)
  @staged[address] = body
}

// Whether each file that has been written has been synced since.
spec fn are_writes_synced() -> Bool {
  after io.File.write_at(written, _, _) returned _ {
    any io.File.sync(synced) returned _ { synced.name == written.name }
  }
}

spec fn has_written(file: io.File, at: Int, data: [u8]) -> Bool {
  any io.File.write_at(to, offset, written) returned _ {
    to.name == file.name and offset == at and written == data
  }
}

fn write_durably(file: io.File, at: Size, data: [u8]) {
  claim if succeeds { has_written(file, at, data) and are_writes_synced() }

  file.write_at(at, data)
  file.sync()
}

fn Pager.record_at(self, at: Size) -> List<u8> {
  redo.record(@header.salt, at, @staged.map((address, body) => Image { address, body }))
}

// Notes that the whole log is durable.
fn Pager.seal(self, log: io.File) {
  log.write_at(@log_size, redo.seal(@header.salt, @log_size))
  @home.open_receipt().write_at(0, redo.receipt(@header.salt, @log_size))
}

// Ends a writer's turn, and makes its changes durable. If this fails, all or none of them are made.
// If it returns an error, they're safe in the log, and only the tidying after that failed.
pub fn Pager.commit(take self) -> io.Error? {
  // Changes aren't reported as saved, sealed or copied to the page files until they're durable.
  claim if succeeds and not (old @staged).is_empty() { write_durably returned _ }
  claim before redo.seal(_, _) { write_durably returned _ }
  claim before redo.receipt(_, _) { write_durably returned _ }
  claim before Pager.checkpoint(_) { write_durably returned _ }

  // What's made durable is a record of every changed page, at the end of the log.
  claim before write_durably(file, at, data) {
    file.name == (old @home).folder.name_of((old @home).path("log"))
      and at == old @log_size
      and last redo.record returned record
      and data == record
  }

  claim before redo.record(salt, at, images) {
    salt == old @header.salt
      and at == old @log_size
      and every address, body in old @staged { images.has(Image { address, body }) }
  }

  // Whatever else fails, a commit that makes the log too long tries to empty it.
  claim after write_durably(_, at, data) returned _ {
    at + data.size <= max_log_pages * old @header.page_size or Pager.checkpoint called
  }

  log = @home.folder.open_to_write(@home.path("log"), create: false)
  @home.check_still_has(@files[Int(PageFile.rows)])

  // The checkpoint that made the log may have been killed before it synced the log's name.
  @home.folder.with_parent(@home.path("log"), (parent, _) => parent.sync())
  if @staged.is_empty() { return none }

  record = @record_at(@log_size)
  write_durably(log, @log_size, record) catch cause { fail Unconfirmed { cause } }

  @log_size += record.size
  for address, body in replace(edit @staged, Map()) { @logged[address] = body }
  var warning: io.Error? = none
  @seal(log) catch e { warning = e }

  if @log_size > max_log_pages * @header.page_size {
    @checkpoint() catch e { return e }
  }

  warning
}

spec fn Pager.has_copied(self, address: Address, body: [u8]) -> Bool {
  at = (address.number - 1) * @header.page_size
  has_written(@files[Int(address.file)], at, to_disk(address, body, @header.page_size))
}

// Copies the log's pages to their files, and then begins an empty log.
pub fn Pager.checkpoint(edit self) {
  require @staged.is_empty()

  // The log is only replaced once all of its pages are in their files, and those have been synced.
  claim before io.Folder.save(_, _, _, _, _) { are_writes_synced() }
  claim before io.Folder.save(_, _, _, _, _) {
    every address, body in old @logged { (old self).has_copied(address, body) }
  }

  claim before io.Folder.save(_, _, _, _, durable) { durable }

  // No file loses a page that it had when the log began, or one that has just been copied to it.
  claim before io.File.resize(file, size) {
    io.File.write_at never called and any at in 0..3 {
      file.name == (old @files)[at].name
        and size >= (old @header).page_counts[at] * old @header.page_size
    }
  }

  // The new log knows of every page.
  claim before redo.begin(header) {
    header.page_counts == old @page_counts and header.page_size == old @header.page_size
  }

  claim before io.Folder.save(_, _, data, _, _) { last redo.begin returned begun and data == begun }
  claim never uses files except [
    io.File.size,
    io.File.resize,
    io.File.write_at,
    io.File.sync,
    io.Folder.save,
  ]

  // Blocks that a failed checkpoint added may never reach the disk, even if they're written again.
  // All of their pages are still in the log, so they're cut off first.
  for at, file in @files {
    settled_size = Int(@header.page_counts[at]) * @header.page_size
    if file.size() > settled_size { file.resize(settled_size) }
  }

  addresses = @logged.keys().sorted_by(address => (Int(address.file), address.number))
  for done, address in addresses {
    invariant every i in 0..done { @has_copied(addresses[i], @logged[addresses[i]]) }
    invariant every io.File.write_at(written, _, _) returned _ {
      any file in @files { file.name == written.name }
    }

    body = @logged.get(address) else panic("that's one of its keys")
    stored = to_disk(address, body, @header.page_size)
    @files[Int(address.file)].write_at(offset_of(address, @header.page_size), stored)
  }

  for done, file in @files {
    invariant after io.File.write_at(written, _, _) returned _ {
      (any i in done..@files.size { @files[i].name == written.name })
        or any io.File.sync(synced) returned _ { synced.name == written.name }
    }

    file.sync()
  }

  header = redo.Header { ..@header, salt: new_salt(), page_counts: @page_counts }
  empty_log = redo.begin(header)
  @home.folder.save(@home.path("log"), empty_log)
  (@header, @log_size) = (header, empty_log.size)
  @logged.clear()
}
