import file_details
import sim
import system { FakeDisk }
import tasks
import ./harms { spoil }
import ./stores { checkpoint }

with Fs, Disk, FileInfo, FileControl = FakeDisk.new()

fn at(number: Int) -> Address { Address { file: :rows, number: PageNumber(number) } }

// Sets pages 1 to `count` in one commit.
fn fill(count: Int, body: Str) {
  var pager = open("s", :writing)
  for number in 1..=count { pager.write(at(number), body.bytes) }
  if pager.commit() is some(e) { fail e }
}

fn bodies() -> List<Text> {
  var pager = open("s", :reading), found = List<Text>()
  for number in 1..=pager.page_count(:rows) { found.push(pager.read(at(number)).utf8_lossy()) }
  found
}

test "a commit is read from the log until a checkpoint" {
  create("s", 512)
  fill(2, "old")
  expect bodies() == ["old", "old"] and io.read("s/rows").is_empty()
  checkpoint()
  fill(1, "new")
  expect bodies() == ["new", "old"] and io.read("s/rows").size == 1024
  pager = open("s", :reading)
  expect pager.is_in_log(at(1)) and not pager.is_in_log(at(2))
}

test "a checkpoint keeps the pages that earlier ones copied, whatever their size" {
  create("s", each(PageSize(512), 4096, 65_536))
  fill(3, "old")
  checkpoint()
  fill(1, "new")
  checkpoint()
  expect bodies() == ["new", "old", "old"]
}

test "a long log is emptied" {
  create("s", 512)
  fill(70, "x".repeat(506))
  expect io.read("s/log").size < 100 and bodies() == List.filled(70, "x".repeat(506))
}

test "small commits never leave a log of more than 64 pages for a fetch to read" {
  create("s", 512)
  for _ in 0..150 {
    fill(1, "x".repeat(506))
    expect io.read("s/log").size <= 64 * 512
  }
}

test "a long log is emptied even if the receipt can't be written" {
  create("s", 512)
  file_details.chmod("s/receipt", 0x124)  // Read only, as a colleague's file can be.
  expect fill(70, "x".repeat(506)) fails io.Error { reason: :denied, .. }
  expect io.read("s/log").size < 100 and bodies() == List.filled(70, "x".repeat(506))
}

test "a store isn't made over another, even one that has lost its log" {
  expect bodies() fails Fault.no_store
  create("s", 512)
  expect create("s", 512) fails Fault.already_exists
  fill(1, "kept")
  checkpoint()
  io.remove("s/log")
  expect create("s", 512) fails Fault.in_the_way("rows")
}

// Has a commit in its log, and if `is_checkpointed`, an earlier one in its page files.
fn make_used_store(is_checkpointed: Bool) {
  create("s", 512)
  if is_checkpointed {
    fill(2, "old")
    checkpoint()
  }

  fill(1, "new")
}

test "a store isn't made where it would write over any file" (contents: List<u8>, last: u8) {
  // The names come from a real store, so that this covers any file that one is given later.
  make_used_store(true)
  for name in io.list_names("s") {
    folder: Path = "./has {name}"
    io.make_folders(folder)
    io.save("{folder}/{name}", contents + [last])
    expect create(folder, 512) fails Fault(_)
    expect io.list_names(folder) == [name] and io.read("{folder}/{name}") == contents + [last]
  }
}

test "a store that has lost a file is never taken for no store, or for another" {
  make_used_store(each(false, true))
  (names, before) = (io.list_names("s"), bodies())
  path: Path = "s/{names[each(0..names.size)]}"
  if each(true, false) { io.remove(path) } else { io.save(path, []) }

  expect create("s", 512) fails Fault(_)
  found = bodies() catch e {
    expect e is Fault.damaged(_) | io.Error { reason: :missing, .. }
    return
  }

  expect found == before
}

type Count = Int where 1 <= it <= 4

test "whichever log a store is left with, a checkpoint never costs a file any pages" (
  commits: List<(PageFile, Count, Bool)>,
  chosen: Size,
) {
  create("s", 512)
  var logs: List<List<u8>> = [io.read("s/log")]
  for (file, count, is_checkpointed) in commits {
    var pager = open("s", :writing)
    for number in 1..=count {
      pager.write(Address { file, number: PageNumber(number) }, [1])
    }

    expect pager.commit() is none
    logs.push(io.read("s/log"))
    if is_checkpointed { checkpoint() }
  }

  sizes = PageFile.all.map(file => io.read("s/{file.name}").size)
  io.save("s/log", logs[chosen % logs.size])
  checkpoint() catch Fault.damaged(_) {}
  for file in PageFile.all { expect io.read("s/{file.name}").size >= sizes[Int(file)] }
}

test "a store that has no receipt is read, and gets one from its next commit" {
  create("s", 512)
  fill(1, "old")
  io.remove("s/receipt")
  expect bodies() == ["old"]

  before = io.read("s/log")
  fill(1, "new")
  io.save("s/log", before)
  expect bodies() fails Fault.damaged(_)
}

test "a page that's changed, misplaced or cut off is reported" {
  create("s", 512)
  fill(2, "same")
  checkpoint()
  good = io.read("s/rows")
  for index in 0..good.size {
    var changed = copy good
    changed[index] ^= 1
    io.save("s/rows", changed)
    expect bodies() fails Fault.damaged(_)
  }

  io.save("s/rows", each(good[512..] + good[..512], copy good[..1000]))
  expect bodies() fails Fault.damaged(_)
}

test "a good page from another file is reported" {
  create("s", 512)
  var pager = open("s", :writing)
  for file in PageFile.all { pager.write(Address { file, number: 1 }, file.name.bytes) }
  expect pager.commit() is none
  checkpoint()
  io.save("s/rows", io.read("s/{each("directory", "space")}"))
  expect bodies() fails Fault.damaged("page 1 of rows has a wrong checksum")
}

test "a power cut during a commit or a checkpoint leaves all of the commit or none" {
  create("s", 512)
  fill(2, "old")
  checkpoint()
  fill(3, "old")

  Disk.power_loss_after = each(0..25)
  var is_acknowledged = false
  {
    fill(12, "new")
    is_acknowledged = true
    checkpoint()
  } catch _ {}

  Disk.restart(each(0..10))

  found = bodies()
  expect found == List.filled(12, "new") or (not is_acknowledged and found == ["old", "old", "old"])
  fill(1, "next")
  expect bodies() == ["next"] + found[1..]
}

test "work after a failed write or sync survives a power cut" {
  create("s", 512)
  fill(2, "old")
  Disk.failing_changes = [each(0..40)]
  {
    fill(20, "x".repeat(500))
    checkpoint()
  } catch _ {}

  Disk.failing_changes = []

  fill(1, "next")
  if each(true, false) { checkpoint() }
  found = bodies()
  Disk.restart(each(0..4))
  expect bodies() == found
}

test "a power cut while recovering from a failed sync leaves all of the commit or none" {
  create("s", 512)
  fill(2, "old")
  checkpoint()

  // The record reads back, though it never reached the disk.
  Disk.syncs_before_failure = 1
  expect fill(2, "new") fails Unconfirmed { .. }
  Disk.syncs_before_failure = none

  Disk.power_loss_after = each(0..20)
  checkpoint() catch _ {}
  Disk.restart(each(0..10))
  expect bodies() == ["old", "old"] or bodies() == ["new", "new"]
}

fn publish_pages(count: Int, body: Str) {
  var pager = prepare("s", 512)
  for number in 1..=count { pager.write(at(number), body.bytes) }
  pager.publish()
}

test "a new store can begin with pages, which are in their files" {
  publish_pages(3, "first")
  expect bodies() == ["first", "first", "first"]
  expect io.read("s/rows").size == 3 * 512 and io.read("s/log").size < 100
}

test "a new store has all of its first pages or isn't one, through a failure and a power cut" {
  body = "x".repeat(500)
  step = each(0..45)
  if each(true, false) { Disk.power_loss_after = step } else { Disk.failing_changes = [step] }
  var is_acknowledged = false
  {
    publish_pages(12, body)
    is_acknowledged = true
  } catch _ {}

  if step == 44 { expect is_acknowledged }  // So no step was left out.
  Disk.failing_changes = []
  Disk.restart(each(0..6))
  _ = bodies() catch Fault.no_store {
    expect not is_acknowledged
    publish_pages(12, body)
    []
  }

  expect bodies() == List.filled(12, body)
  checkpoint()
  expect bodies() == List.filled(12, body)
}

// A command that asks for its turn at `asked`, and keeps it for `length`.
data Visit { access: Access, asked: Duration, length: Duration }
data Turn { began: Duration, ended: Duration }

fn take_turns(visits: [Visit]) -> List<Turn> {
  sim.set_max_delay(0ms)  // So a command takes no time but its own length.
  create("s", 512)
  start = Clock.monotonic()
  tasks.map(visits, visit => {
    _ = tasks.sleep(visit.asked)
    _pager = open("s", visit.access)
    began = Clock.monotonic() - start
    _ = tasks.sleep(visit.length)
    Turn { began, ended: Clock.monotonic() - start }
  })
}

// For six seconds, another starts every 50 ms.
fn stream_of(access: Access, length: Duration) -> List<Visit> {
  List.filled_by(120, at => Visit { access, asked: at * 50ms, length })
}

test "reads that keep coming hold an edit up only until those already running have ended" {
  writer = Visit { access: :writing, asked: 75ms, length: 1ms }
  turns = take_turns([writer] + stream_of(:reading, 100ms))
  expect 150ms <= turns[0].began <= 155ms
}

type Ticks = Int where 0 <= it <= 9

test "an edit overlaps nobody, nobody overtakes it or is overtaken by it, and reads share" (
  drawn: [(Access, Ticks, Ticks); 6],
) {
  visits = drawn.map(((access, asked, length)) => {
    Visit { access, asked: asked * 10ms, length: (length + 1) * 10ms }
  })

  turns = take_turns(visits)
  for at, visit in visits {
    var is_behind_an_edit = false
    for other, writer in visits {
      if other == at or writer.access is :reading { continue }
      is_after = turns[at].began >= turns[other].ended
      expect is_after or turns[at].ended <= turns[other].began
      if writer.asked < visit.asked { expect is_after }
      if writer.asked > visit.asked { expect not is_after }
      if writer.asked <= visit.asked <= turns[other].ended { is_behind_an_edit = true }
    }

    if visit.access is :reading and not is_behind_an_edit { expect turns[at].began == visit.asked }
  }
}

test "edits that keep coming don't shut a read out until they stop" {
  reader = Visit { access: :reading, asked: 175ms, length: 1ms }
  edits = List.filled_by(2, at => Visit { access: :writing, asked: at * 1ms, length: 50ms })
  turns = take_turns([reader] + edits + stream_of(:writing, 49ms))

  // It's behind six edits, which take 296 ms.
  expect 296ms <= turns[0].began <= 310ms
}

test "a store's file can be a link to a place inside its folder" {
  make_used_store(true)
  name = each("rows", "directory", "space", "log", "receipt")
  io.make_folders("s/fast")
  io.rename("s/{name}", "s/fast/{name}")
  file_details.make_symlink_below(io.Folder.open_to_edit("s"), name, "fast/{name}")

  fill(3, "next")
  checkpoint()
  expect bodies() == ["next", "next", "next"] and remaining() == (bodies(), false)
  expect io.is_same_file("s/{name}", "s/fast/{name}")
}

test "an edit that's waiting doesn't take a store that's made in its emptied folder for its own" {
  create("s", 512)
  home = find("s")
  for name in io.list_names("s") { io.remove("s/{name}") }
  create("s", 512)
  expect home.open(:writing) fails Fault.taken_away
}

test "a store works on a disk that can't sync a folder" {
  Disk.can_sync_folders = false
  make_used_store(true)
  expect bodies() == ["new", "old"]
}

test "a store that can't be written can be read" {
  make_used_store(true)
  for name in io.list_names("s") { file_details.chmod("s/{name}", 0x124) }
  file_details.chmod("s", 0x16d)
  expect bodies() == ["new", "old"]
}

// The pages of rows that remain, with "?" for a damaged one, and whether the log is damaged.
fn remaining() -> (List<Text>, Bool) {
  remains = read_remains("s")
  (remains.rows.map(body => body?.utf8_lossy() else "?"), remains.is_log_damaged)
}

test "the remains have each page that's intact, or that's in the log" {
  create("s", 512)
  fill(4, "old")
  checkpoint()
  fill(1, "new")
  expect remaining() == (["new", "old", "old", "old"], false)

  for number in [1, 2] { spoil("rows", number, :flip_bit) }
  io.save("s/rows", io.read("s/rows")[..2000])
  expect remaining() == (["new", "?", "old", "?"], false)

  for name in ["rows", "directory", "space", "receipt"] {
    io.remove("s/{name}")
    if each(true, false) { io.make_folders("s/{name}") }
  }

  expect remaining() == (["new", "?", "?", "?"], false)
}

test "a read that the disk fails only costs the remains that page, or the rest of the log" {
  create("s", 512)
  fill(3, "old")
  checkpoint()
  fill(1, "new")
  long = "x".repeat(500)
  fill(1, long)

  // The log has two sectors, and the first commit is in the first.
  var outcomes = Set<(List<Text>, Bool)>()
  for call in 0..40 {
    Disk.failing_calls = [call]
    _ = outcomes.add(remaining() catch _ { continue })
  }

  expect outcomes == Set.of<(List<Text>, Bool)>([
    ([long, "old", "old"], false),
    (["new", "old", "old"], true),
    ([long, "?", "?"], false),
    ([long, "?", "old"], false),
    ([long, "old", "?"], false),
  ])
}

test "the remains of a damaged log are read without a change to any file" {
  make_used_store(true)
  seal_end = io.read("s/log").size
  fill(2, "newest")

  // With a damaged seal, the record before it looks like one that needs a recovery.
  var log = io.read("s/log")
  log[each(seal_end - 1, seal_end + 1)] ^= 1
  io.save("s/log", log)
  changes = Disk.changes_tried
  expect remaining() == (["new", "old"], true) and Disk.changes_tried == changes
}

test "there are no remains without a log that has a header and knows of every page" {
  expect remaining() fails Fault.no_store
  make_used_store(true)
  log = io.read("s/log")
  io.remove("s/log")
  expect remaining() fails Fault.damaged("it has a rows file, but no log")
  io.save("s/log", log[..20])
  expect remaining() fails Fault.damaged("the log can't be read from byte 0")

  io.save("s/log", log)
  file = each(PageFile.all)
  io.save("s/{file.name}", List.filled(3 * 512, u8(0)))
  expect remaining() fails Fault.damaged("{file.name} has pages that the log doesn't know of")
}

test "a commit that isn't sealed is in the remains, and is made durable if that's possible" {
  make_used_store(true)
  Disk.syncs_before_failure = 1
  expect fill(2, "last") fails Unconfirmed { .. }
  expect remaining() == (["last", "last"], false)

  Disk.syncs_before_failure = none
  expect remaining() == (["last", "last"], false)
  Disk.restart(each(0..4))
  expect bodies() == ["last", "last"]
}

test "the remains are read though the disk won't say whether a file is a link" {
  make_used_store(true)

  // The first call opens the folder, and the next five ask that of its files.
  Disk.failing_calls = [each(1..6)]
  expect remaining() == (["new", "old"], false)
}
