// What the tests of whole commands share. They run the real main on a simulated machine, with a
// store in the folder "s".
import io
import server/scenarios { CommandResult, read_file_bytes, run_command, write_file }
import ../harms { Harm }
import ../main

// Runs a command that has to succeed, and returns what it printed.
pub fn quotes(command: Str, input: Str = "") -> Text {
  result = run_command("s {command}", input: input)
  expect result.exit_code == 0 and result.stderr == ""
  result.stdout
}

pub fn printed(output: Str) -> CommandResult { CommandResult { stdout: output } }

pub fn refused(message: Str) -> CommandResult {
  CommandResult { exit_code: 1, stderr: "quotes: {message}\n" }
}

pub const no_store = "there's no store in that folder (init makes one)"

pub fn damaged(what: Str) -> CommandResult {
  CommandResult { exit_code: 3, stderr: "quotes: the store is damaged: {what}\n" }
}

// The commands that show all that the store has.
pub const state: [Text] = ["s list", "s pages", "s check"]

pub const nothing_repriced = "repriced 0 cabinets in 0 projects\n"

pub fn not_repriced(id: Int, why: Str) -> Text {
  "quotes: project {id} wasn't repriced, because the store is damaged: {why}\n"
}

pub fn stored_bytes(name: Str) -> List<u8> {
  read_file_bytes("s/{name}") else panic("the store has that file")
}

// The name and the bytes of every file in the store's folder.
pub fn stored_files() -> List<(Text, List<u8>)> {
  io.list_names("s").map(name => (name, stored_bytes(name)))
}

// Flips a bit in one page of a file. Doing it again mends the page.
pub fn flip_bit(name: Str, number: Int) {
  write_file("s/{name}", Harm.flip_bit.done_to(stored_bytes(name), number))
}

pub fn with_no_store(scene: fn()) { scenarios.run(main.main, autostart: false, scene) }

// Runs a scene with a store of small pages, in which project 1 has one design of two cabinets.
pub fn with_store(scene: fn()) {
  with_no_store(() => {
    expect quotes("init --page-size 512") == "made a store with pages of 512 bytes\n"
    expect quotes("project add Ada --note 'Mill Lane'") == "added project 1\n"
    expect quotes("design add 1 Oak") == "added design 1\n"
    expect quotes("cabinet add 1 1 B600 189.50 --quantity 2") == "added cabinet 1\n"
    expect quotes("cabinet add 1 1 W300 75 --note 'left hinge' --line 1") == "added cabinet 2\n"
    scene()
  })
}

// Adds project 2, which shares page 1, and project 3, which has two designs on two pages. Some of
// the pages are left in their files, and some in the log.
pub fn with_showroom(scene: fn()) {
  with_store(() => {
    designs = "design add 3 Ash\n" + "cabinet add 3 last B600 1\n".repeat(10)
    _ = quotes("batch", "project add Bo\nproject add Cy\n{designs}{designs}")
    _ = quotes("checkpoint")
    _ = quotes("design add 2 Elm")
    scene()
  })
}

// Fills page 1 of the showroom. A larger price takes more bytes, so this one then overflows it.
pub const crowd_page_1 = "project set 2 --note {"x".repeat(346)}"
pub const reprice_steeply = "cabinet reprice B600 90000000000000000"

// The showroom's quotes, without the lines about pages.
pub fn all_quotes() -> List<Text> {
  var lines = List<Text>()
  for id in 1..=3 {
    for line in quotes("fetch {id}").lines() {
      if not line.starts_with("read ") { lines.push(line) }
    }
  }

  lines
}

// Runs a scene with a store of small pages, and a copy of it in `backup`. Projects 1 and 3 share
// page 1, and project 2 is divided. The newest project is removed, as is project 1's newest design.
pub fn with_backup(scene: fn()) {
  with_no_store(() => {
    _ = quotes("init --page-size 512")
    _ = quotes(
      "batch",
      """
        project add "Mill Lane"
        design add 1 Oak
        cabinet add 1 1 B600 189.50 --quantity 2
        cabinet add 1 1 W300 75 --line 1
        design duplicate 1 1 Ash
        design remove 1 2
        project add "Hill House"
        design add 2 Gloss
        cabinet add 2 1 T600 1249.00 --note {"x".repeat(400)}
        design duplicate 2 1 Matt
        project add "The Forge"
        project add Gone
        project remove 4

        """,
    )
    expect quotes("copy backup") == "copied: 3 projects, 3 designs, 4 cabinets, 3 pages\n"
    scene()
  })
}
