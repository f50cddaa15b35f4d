// Keeps a command with the store that it began with.
//
// A restore gives the store's name to another one. So that name is only used once, to open the
// folder, and every file is then reached through the open folder, wherever that's moved.
part of pager

// The names of a store's files, other than its log.
const companions: List<Text> = PageFile.all.map(file => "{file.name}") + ["receipt"]

// A folder that has a store, or may be given one.
pub program_only type Home {
  folder: io.Folder,
  // An open folder follows no links. So this has the target of each that stays inside it.
  links: Map<Text, Text>,
  // The rows file that the folder had at first. A store never replaces that one.
  first_rows: io.File? = none,
}

pub fn find(folder: Path) -> Home {
  claim never uses files except [files.read, io.Folder.open_to_edit]

  opened = io.Folder.open_to_edit(folder) catch io.Error { reason: :missing, .. } {
    fail Fault.no_store
  }

  var home = Home { folder: opened, links: Map() }
  for name in companions + ["log"] {
    // What's wrong with a file or its link is left until it's used, so that salvage can go on.
    stat = home.folder.stat(name) catch _ { continue }
    if stat?.kind is not :link { continue }
    home.links[name] = file_details.resolve_inside_text(folder, name, :follow) catch _ { continue }
  }

  home.first_rows = home.open_rows()
  home
}

// Where the file that has this name is, in the folder.
fn Home.path(self, name: Str) -> Str { @links.get(name) else name }

// `Home.open` reports what's wrong with that file, once it knows that there's a store.
fn Home.open_rows(self) -> io.File? {
  some(@folder.open(@path("rows"))) catch _ { none }
}

// Fails if the store that has this rows file has been taken out of the folder, or removed.
fn Home.check_still_has(self, rows: io.File) {
  current = @folder.stat(@path("rows")) else fail Fault.taken_away
  if not current.is_same_file(rows.stat()) { fail Fault.taken_away }
}
