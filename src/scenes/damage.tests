// What the commands do when a page or the log is spoiled, cut off or missing.
import server/scenarios { CommandResult, remove_file, run_command, write_file }
import ./shop {
  damaged, flip_bit, no_store, not_repriced, nothing_repriced, quotes, refused, stored_bytes,
  with_showroom, with_store,
}

fn passed_over(number: Int) -> Text {
  "quotes: the edit is saved, but passed over a page because the store is damaged: "
    + "page {number} of rows has a wrong checksum\n"
}

test "after a checkpoint, pages come from their files, and damage there is reported"
    with scenarios {
  with_store(() => {
    expect quotes("checkpoint") == "the log is empty\n"
    expect quotes("fetch 1").ends_with("read 2 pages: directory 1, rows 1 (0 from the log)\n")

    flip_bit("rows", 1)
    for command in ["fetch 1", "check", "design add 1 Ash"] {
      expect run_command("s {command}") == damaged("page 1 of rows has a wrong checksum")
    }
  })
}

test "damage to the log's end is reported, and the old price isn't shown" with scenarios {
  with_store(() => {
    _ = quotes("checkpoint")
    empty_size = stored_bytes("log").size
    _ = quotes("cabinet set 1 1 --price 150")
    log = stored_bytes("log")

    // The end is zeroed or cut off, from inside the record or from its start.
    kept = each(log.size - 32, empty_size)
    spoiled = log[..kept] + List.filled(each(0, log.size - kept), u8(0))
    write_file("s/log", spoiled)
    for command in ["fetch 1", "check", "design add 1 Ash", "checkpoint"] {
      expect run_command("s {command}") == damaged("the log can't be read from byte {empty_size}")
    }

    expect stored_bytes("log") == spoiled
  })
}

test "a store that has lost its log is damaged, and isn't made again" with scenarios {
  with_store(() => {
    remove_file("s/log")
    expect run_command("s fetch 1") == damaged("it has a receipt file, but no log")

    expect run_command("s init")
      == refused("that folder has a file named receipt, which a new store would write over")
  })
}

test "list goes on past damaged projects, and gives the first reason" with scenarios {
  with_showroom(() => {
    _ = quotes("project add Di --note {"x".repeat(400)}")
    _ = quotes("project remove 2")
    _ = quotes("checkpoint")
    for number in [1, 3] { flip_bit("rows", number) }
    expect run_command("s list") == CommandResult {
      ..damaged("page 1 of rows has a wrong checksum"),
      stdout: "project 1: can't be read\nproject 3: can't be read\n"
        + "project 4: Di, 0 designs, 0 cabinets, page 4\n",
    }

    // Now it can't tell how many projects there are.
    flip_bit("directory", 1)
    expect run_command("s list") == damaged("page 1 of directory has a wrong checksum")
  })
}

// Page 1 of the directory has projects 1 to 126, and page 2 has the rest. Project 2 is removed, and
// project 4 is divided.
test "whichever pages are damaged, list has each project that can be fetched" (
  flips: [(Bool, u8); 3],
) with scenarios {
  set_time_limit(120s)
  with_showroom(() => {
    removed = "project add Gone\nproject remove last\n".repeat(122)
    large = "project add Di --note {"x".repeat(900)}\n"
    _ = quotes("batch", "project remove 2\n{large}{removed}project add Ed\nproject add Flo\n")
    _ = quotes("checkpoint")
    healthy = quotes("list").lines()
    for (is_directory, number) in flips {
      if is_directory and number % 4 == 0 {
        flip_bit("directory", 1)
      } else {
        flip_bit("rows", Int(number) % (stored_bytes("rows").size / 512) + 1)
      }
    }

    // Projects 5 to 126 were all removed, so the first of them speaks for the rest.
    var expected = CommandResult { exit_code: 0 }, fetched = expected
    for id in 1..=128 {
      if id is not 6..=126 { fetched = run_command("s fetch {id}") }
      if fetched.exit_code == 3 {
        expected.stdout.add("project {id}: can't be read\n")
        if expected.exit_code == 0 { (expected.exit_code, expected.stderr) = (3, fetched.stderr) }
      } else if healthy.first_where(line => line.starts_with("project {id}:")) is some(line) {
        expected.stdout.add("{line}\n")
      }
    }

    expect run_command("s list") == expected
  })
}

test "if the disk fails, list leaves no project out without saying so" with scenarios {
  with_showroom(() => {
    healthy = quotes("list").lines()
    result = simulate(only: [:error], () => run_command("s list"))
    lines = result.stdout.lines()
    is_only_lost = result.stderr.lines() is [only] and only.contains("its output was lost")
    expect result.exit_code == if lines == healthy { 0 } else if is_only_lost { 4 } else { 3 }

    // It prints nothing if it couldn't open the store, or count the projects.
    expect lines.is_empty() or lines.size == healthy.size
    for at, line in lines {
      expect line == healthy[at] or line == "project {at + 1}: can't be read"
    }
  })
}

test "a project is added though the page that has room is damaged" with scenarios {
  with_store(() => {
    _ = quotes("checkpoint")
    write_file("s/rows", "x".repeat(512))
    expect run_command("s project add 'Hill House'")
      == CommandResult { exit_code: 0, stdout: "added project 2\n", stderr: passed_over(1) }
    expect run_command("s list").stdout
      == "project 1: can't be read\nproject 2: Hill House, 0 designs, 0 cabinets, page 2\n"

    _ = quotes("checkpoint")
    expect stored_bytes("rows")[..512] == "x".repeat(512).bytes
    for command in ["fetch 1", "project set 1 --note x", "project remove 1", "check"] {
      expect run_command("s {command}") == damaged("page 1 of rows has a wrong checksum")
    }
  })
}

test "a batch that moves and divides projects names each damaged page once" with scenarios {
  with_showroom(() => {
    _ = quotes("project remove 3")
    _ = quotes("checkpoint")
    for number in [2, 3] { flip_bit("rows", number) }
    script = "project set 2 --note {"x".repeat(400)}\nproject set 1 --note {"x".repeat(600)}\n"
    expect run_command("s batch", input: script) == CommandResult {
      exit_code: 0,
      stdout: "changed project 2\nchanged project 1\nproject 1 moved from page 1 to pages 4-5\n",
      stderr: passed_over(2) + passed_over(3),
    }

    // Nothing is remembered of the damage, so pages that are mended are used again.
    for number in [2, 3] { flip_bit("rows", number) }
    expect quotes("check") == "ok: 2 projects, 2 designs, 2 cabinets, 5 pages\n"
    _ = quotes("project add Di")
    expect quotes("list").ends_with("project 4: Di, 0 designs, 0 cabinets, page 2\n")
  })
}

test "a damaged directory or space map still stops a project being added" with scenarios {
  with_store(() => {
    _ = quotes("checkpoint")
    name = each("directory", "space")
    flip_bit(name, 1)
    expect run_command("s project add Bo") == damaged("page 1 of {name} has a wrong checksum")
  })
}

test "a damaged page of rows doesn't stop the projects on other pages being repriced"
    with scenarios {
  with_showroom(() => {
    _ = quotes("checkpoint")
    flip_bit("rows", 1)
    damaged_page = stored_bytes("rows")[..512]
    why = "page 1 of rows has a wrong checksum"
    expect run_command("s batch", input: "cabinet reprice B600 2\ncabinet reprice W300 2\n")
      == CommandResult {
        stdout: "project 3, design 1: total was 10.00, now 20.00\n"
          + "project 3, design 2: total was 10.00, now 20.00\n"
          + "repriced 20 cabinets in 1 project\n{nothing_repriced}",
        stderr: not_repriced(1, why) + not_repriced(2, why),
      }

    // The projects before --from aren't read, so there's nothing to warn of.
    expect quotes("cabinet reprice B600 2 --from 3") == nothing_repriced

    // A damaged project still stops a batch that names it.
    expect run_command("s batch", input: "cabinet reprice B600 3\ndesign add 1 Ash\n")
      == damaged(why)

    // Once the page is mended, the same command finishes the job.
    _ = quotes("checkpoint")
    expect stored_bytes("rows")[..512] == damaged_page
    flip_bit("rows", 1)
    expect quotes("cabinet reprice B600 2")
      == "project 1, design 1: total was 454.00, now 79.00\nrepriced 1 cabinet in 1 project\n"
  })
}

test "no part of a divided project is repriced if another part is damaged" with scenarios {
  with_showroom(() => {
    before = quotes("fetch 3")
    flip_bit("rows", 3)
    expect run_command("s cabinet reprice B600 2") == CommandResult {
      stdout: "project 1, design 1: total was 454.00, now 79.00\nrepriced 1 cabinet in 1 project\n",
      stderr: not_repriced(3, "page 3 of rows has a wrong checksum"),
    }

    flip_bit("rows", 3)
    expect quotes("fetch 3") == before
  })
}

test "a damaged page of the directory stops a repricing that needs it" with scenarios {
  with_store(() => {
    // Page 2 of the directory begins with project 127.
    script = "project add Bo\n".repeat(126) + "design add 127 Oak\ncabinet add 127 1 B600 1\n"
    _ = quotes("batch", script)
    _ = quotes("checkpoint")
    flip_bit("directory", 1)
    expect run_command("s cabinet reprice B600 2 --from 126")
      == damaged("page 1 of directory has a wrong checksum")

    expect quotes("cabinet reprice B600 2 --from 127")
      == "project 127, design 1: total was 1.00, now 2.00\nrepriced 1 cabinet in 1 project\n"
  })
}

test "a store that check fails on isn't copied" with scenarios {
  with_showroom(() => {
    _ = quotes("checkpoint")
    name = each("rows", "directory", "space", "log")
    if each(true, false) { flip_bit(name, 1) } else { remove_file("s/{name}") }
    result = run_command("s copy t")
    expect result.exit_code == 3 and result.stdout == "" and result == run_command("s check")
    expect run_command("t check") == refused(no_store)
  })
}
