// Finds a store's folder, and opens the store that's in it.
//
// A command stays with the store that it began with. A restore gives the store's name to another
// one. So that name is only used once, to open the folder, and every file is then reached through
// the open folder, wherever that's moved.
part of pager

// The names of a store's files, other than its log.
const companions: List<Text> = PageFile.all.map(file => "{file.name}") + ["receipt"]

// A folder that has a store, or may be given one.
pub program_only type Home {
  folder: io.Folder,
  // An open folder follows no links. So this has the target of each that stays inside it.
  links: Map<Text, Text>,
  // The rows file that the folder had at first. A store never replaces that one.
  first_rows: io.File? = none,
}

pub fn find(folder: Path) -> Home {
  claim never uses files except [files.read, io.Folder.open_to_edit]

  opened = io.Folder.open_to_edit(folder) catch io.Error { reason: :missing, .. } {
    fail Fault.no_store
  }

  var home = Home { folder: opened, links: Map() }
  for name in companions + ["log"] {
    // What's wrong with a file or its link is left until it's used, so that salvage can go on.
    stat = home.folder.stat(name) catch _ { continue }
    if stat?.kind is not :link { continue }
    home.links[name] = file_details.resolve_inside_text(folder, name, :follow) catch _ { continue }
  }

  home.first_rows = home.open_rows()
  home
}

// Where the file that has this name is, in the folder.
fn Home.path(self, name: Str) -> Str { @links.get(name) else name }

// `Home.open` reports what's wrong with that file, once it knows that there's a store.
fn Home.open_rows(self) -> io.File? {
  some(@folder.open(@path("rows"))) catch _ { none }
}

// Fails if the store that has this rows file has been taken out of the folder, or removed.
fn Home.check_still_has(self, rows: io.File) {
  current = @folder.stat(@path("rows")) else fail Fault.taken_away
  if not current.is_same_file(rows.stat()) { fail Fault.taken_away }
}

// The receipt is never synced. An old one or none at all is safe, and only notices less.
fn Home.open_receipt(self) -> io.File { @folder.open_to_write(@path("receipt"), durable: false) }

// Names one of a store's files, other than its log, that has something in it. A killed init leaves
// only empty ones.
fn Home.used_file(self) -> Text? {
  for name in companions {
    if @folder.stat(@path(name)) is some(stat) and stat.size > 0 { return name }
  }

  none
}

// Fails unless a store can be made in this folder without writing over anything.
fn Home.check_vacant(self) {
  // The log is looked for last, since a store that's being made meanwhile gets that first.
  used = @used_file()
  if @folder.exists(@path("log")) { fail Fault.already_exists }
  if used is some(name) { fail Fault.in_the_way(name) }
}

// The same, for a folder that may not be there yet.
pub fn check_vacant(folder: Path) {
  if io.stat(folder)?.kind is :folder { find(folder).check_vacant() }
}

// What it means that this folder has no log.
fn Home.no_log(self) -> Fault {
  name = @used_file() else return :no_store
  :damaged("it has a {name} file, but no log")
}

fn damaged_log(damage: redo.Damaged) -> Fault {
  :damaged("the log can't be read from byte {damage.at}")
}

spec fn has_saved_log(home: Home) -> Bool {
  any io.Folder.save(folder, path, _, _, durable) returned _ {
    folder.name == home.folder.name and path == home.path("log") and durable
  }
}

fn Home.wait_for_turn(self, access: Access) -> io.Lock {
  queue = @open_rows()
  if queue is some(file) { wait_in(file, access) }
  @folder.lock(shared: access is :reading)
}

// Returns the log's bytes, and what they say. It has to be this command's turn.
fn Home.read_log(self, access: Access) -> (List<u8>, redo.Contents) {
  stored: List<u8>? = some(@folder.read(@path("log"))) catch io.Error { reason: :missing, .. } {
    none
  }

  // This comes after that read, so that a log which was found belongs with those rows.
  if access is :writing and @first_rows is some(rows) { @check_still_has(rows) }

  log = stored else fail @no_log()
  receipt = @folder.read(@path("receipt")) catch io.Error { reason: :missing, .. } { List<u8>() }
  contents = redo.parse(log, receipt) catch e { fail damaged_log(e) }
  (log, contents)
}

fn Home.open_page_files(self, access: Access) -> List<io.File> {
  claim if succeeds { result.size == PageFile.all.size }

  var files = List<io.File>()
  for file in PageFile.all {
    path = @path(file.name)
    files.push(
      if access is :reading {
        @folder.open(path)
      } else {
        @folder.open_to_write(path, create: false)
      }
    )
  }

  files
}

// Waits for a turn at the store, and finishes whatever a writer that stopped has left undone.
pub fn Home.open(take self, access: Access) -> Pager {
  // Recovery doesn't change a page file until the log that it's working from is durable.
  claim before Pager.checkpoint(_) { has_saved_log(old self) }

  // What's saved afresh is every whole record that was read.
  claim before Pager.checkpoint(_) {
    any redo.parse(log, _) returned found {
      any io.Folder.save(_, _, data, _, _) returned _ { log.slice(0, found.end) == data }
    }
  }

  lock = @wait_for_turn(access)
  (log, contents) = @read_log(access)
  (end, ending) = (contents.end, contents.ending)
  if access is :reading and ending is :unsealed {
    // A power cut could still undo that commit, so it's made durable before anybody sees it.
    _ = take lock
    return @open(:writing)
  }

  files = @open_page_files(access)
  var pager = resume(self, lock, files, contents)
  if access is :writing and ending is not :clean { pager.recover(log[..end]) }
  pager
}

pub fn open(folder: Path, access: Access) -> Pager { find(folder).open(access) }
