// Reads all that can still be read of a store that may be damaged.
part of pager

// A disk reads or fails a sector at a time.
const sector_size = 512

// The latest body of each page, in order, with none for one that's damaged.
pub data Remains {
  page_size: PageSize,
  directory: List<List<u8>?>,
  rows: List<List<u8>?>,
  space_map: List<List<u8>?>,
  // If so, the pages are as the last whole edit before the damage left them.
  is_log_damaged: Bool,
}

// Returns the file's bytes up to the first sector that can't be read, and whether that's all.
fn read_to_failure(file: io.File) -> (List<u8>, Bool) {
  size = file.size()
  var found = List<u8>()
  while found.size < size {
    sector = file.read_exact(found.size, min(sector_size, size - found.size)) catch _ { none }
    found.append(sector else return (found, false))
  }

  (found, true)
}

fn read_log_remains(home: Home) -> redo.Contents {
  file = home.folder.open(home.path("log")) catch io.Error { reason: :missing, .. } {
    fail home.no_log()
  }

  (log, is_whole) = read_to_failure(file)
  receipt = home.folder.read(home.path("receipt")) catch _ { List<u8>() }
  var contents = redo.parse_to_damage(log, receipt) catch e { fail damaged_log(e) }
  if not is_whole { contents.ending = :damaged }
  contents
}

// Returns the file and its size, or none if it can't be read at all.
fn open_remains(home: Home, file: PageFile) -> (io.File, Size)? {
  opened = home.folder.open(home.path(file.name)) catch _ { return none }
  stat = opened.stat() catch _ { return none }
  if stat.kind is :file { (opened, stat.size) } else { none }
}

fn read_pages(home: Home, file: PageFile, page_size: PageSize, log: Replayed) -> List<List<u8>?> {
  (count, opened) = (log.page_counts[Int(file)], open_remains(home, file))
  if opened is some((_, size)) { check_log_knows(file, size, count, page_size) }

  var bodies = List<List<u8>?>()
  for number in 1..=count {
    address = Address { file, number }
    bodies.push(
      if log.logged.get(address) is some(body) {
        some(copy body)
      } else if opened is some((source, _)) {
        some(read_from_file(source, address, page_size)) catch _ { none }
      } else {
        none
      }
    )
  }

  bodies
}

// Takes a turn as a read does. It only fails if the log can't say what the store's pages are.
pub fn read_remains(folder: Path) -> Remains {
  // It only writes to recover a log that isn't damaged.
  claim never uses files except [files.read, find, Home.wait_for_turn, Home.open]
  claim before Home.open(_, _) {
    last read_log_remains returned log and log.ending is :unsealed
  }

  home = find(folder)
  lock = home.wait_for_turn(:reading)
  redo.Contents { header, images, ending, .. } = read_log_remains(home)
  (page_size, replayed) = (header.page_size, replay(header, images))
  rows = read_pages(home, :rows, page_size, replayed)
  directory = read_pages(home, :directory, page_size, replayed)
  space_map = read_pages(home, :space, page_size, replayed)

  // The last commit is made durable, as for any read. A store that can't be written is still worth
  // rescuing, so that's allowed to fail.
  _ = take lock
  if ending is :unsealed {
    { _recovered = home.open(:writing) } catch _ {}
  }

  Remains { page_size, directory, rows, space_map, is_log_damaged: ending is :damaged }
}
