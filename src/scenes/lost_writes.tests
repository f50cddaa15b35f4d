// What the commands do when a page or the log is an old copy, as when the disk loses a write.
import server/scenarios { CommandResult, run_command, write_file }
import ./shop {
  damaged, not_repriced, nothing_repriced, quotes, stored_bytes, stored_files, with_no_store,
  with_showroom, with_store,
}

const wrong_room = "of rows doesn't have the room that the space map says"

// Runs these commands and empties the log. Returns one of the store's files as it is then.
fn keep_after(script: Str, name: Str) -> List<u8> {
  _ = quotes("batch", script)
  _ = quotes("checkpoint")
  stored_bytes(name)
}

// Makes a store whose page 1 is an old copy, from before Ann's cabinet.
fn with_lost_cabinet(scene: fn()) {
  with_no_store(() => {
    _ = quotes("init")
    old_rows = keep_after("project add Ann\ndesign add 1 Oak\n", "rows")
    _ = keep_after("cabinet add 1 1 B600 100\n", "rows")
    write_file("s/rows", old_rows)
    scene()
  })
}

// Makes a showroom in which project 3 has a cabinet on both of its pages.
fn with_cabinet_twice(scene: fn()) {
  with_showroom(() => {
    // Project 3's first design is on page 2, and keeps cabinet 1 there.
    earlier = stored_bytes("rows")
    _ = quotes("cabinet move 3 1 2")
    _ = quotes("checkpoint")
    write_file("s/rows", earlier[..1024] + stored_bytes("rows")[1024..])
    scene()
  })
}

test "a log that's older than the pages is reported, and doesn't cut them off" with scenarios {
  with_store(() => {
    old_log = stored_bytes("log")
    _ = quotes("checkpoint")
    _ = quotes("project add Bo --note {"x".repeat(400)}")
    _ = quotes("checkpoint")
    (log, listing) = (stored_bytes("log"), quotes("list"))

    write_file("s/log", old_log)
    results = ["check", "checkpoint"].map(command => run_command("s {command}"))
    write_file("s/log", log)
    expect quotes("list") == listing
    for result in results {
      expect result == damaged("rows has pages that the log doesn't know of")
    }
  })
}

test "a cabinet that an old page puts in two places is reported, and isn't shown" with scenarios {
  with_cabinet_twice(() => {
    stopped = damaged("project 3 has a design or a cabinet in two places")
    expect run_command("s {each("fetch 3", "design add 3 Yew")}") == stopped

    // Page 1 is an old copy too, from before Bo's design. Nothing contradicts that one.
    expect run_command("s list") == CommandResult {
      ..stopped,
      stdout: "project 1: Ada, 1 design, 2 cabinets, page 1\n"
        + "project 2: Bo, 0 designs, 0 cabinets, page 1\nproject 3: can't be read\n",
    }
  })
}

test "a project that an old page makes contradict itself isn't repriced" with scenarios {
  with_cabinet_twice(() => {
    expect run_command("s cabinet reprice B600 2 --from 3") == CommandResult {
      stdout: nothing_repriced,
      stderr: not_repriced(3, "project 3 has a design or a cabinet in two places"),
    }
  })
}

test "a space map that's an old copy is reported, and doesn't crash an edit" with scenarios {
  with_store(() => {
    _ = quotes("checkpoint")
    earlier = stored_bytes("space")
    large = "project add Bo --note {"x".repeat(900)}"
    _ = quotes(large)
    _ = quotes("checkpoint")
    write_file("s/space", earlier)
    expect run_command("s {large}") == damaged("page 1 of space is too short")
  })
}

test "an edit on an old copy of a page doesn't destroy a project that has left it" with scenarios {
  with_no_store(() => {
    _ = quotes("init --page-size 512")
    crowd = "project add Ann --note {"0".repeat(150)}\nproject add Bob --note {"0".repeat(100)}\n"
    old_rows = keep_after("{crowd}design add 2 Oak\n", "rows")
    grow = "project set 1 --note {"0".repeat(350)}"
    _ = quotes(grow)
    new_rows = keep_after("cabinet add 2 1 B600 100\n", "rows")
    write_file("s/rows", old_rows + new_rows[512..])

    before = stored_files()
    for command in [grow, "project remove 1", "design remove 1 7"] {
      expect run_command("s {command}") == damaged("page 1 {wrong_room}")
    }

    expect stored_files() == before and quotes("fetch 2").contains("total 100.00\n")

    // Bob's rows are on a healthy page, and Ann's can still be read.
    expect quotes("design add 2 Ash") == "added design 2\n"
    expect quotes("list").lines().size == 2
  })
}

test "a batch doesn't write on a page that it passed over" with scenarios {
  with_lost_cabinet(() => {
    before = stored_files()
    expect run_command("s batch", input: "project add Bob\ndesign add 1 Ash\nproject add Cy\n")
      == damaged("page 1 {wrong_room}")
    expect stored_files() == before
  })
}

test "a repricing warns of a project on an old page, which may have lost that code" with scenarios {
  with_lost_cabinet(() => {
    expect run_command("s cabinet reprice B600 120")
      == CommandResult { stdout: nothing_repriced, stderr: not_repriced(1, "page 1 {wrong_room}") }
  })
}

test "a new customer doesn't take the number of one that an old directory lacks" with scenarios {
  with_no_store(() => {
    _ = quotes("init")
    old_directory = keep_after("project add Ann\n", "directory")
    directory = keep_after("project add Bob\n", "directory")
    write_file("s/directory", old_directory)

    before = stored_files()
    expect run_command("s project add Cy")
      == damaged("page 1 of rows has project 2, whose number the directory hasn't given out")
    expect stored_files() == before

    write_file("s/directory", directory)
    expect quotes("fetch 2").starts_with("project 2: Bob\n")
  })
}

test "salvage names a project that it copies from an old page" with scenarios {
  with_lost_cabinet(() => {
    expect run_command("s check").exit_code == 3
    expect quotes("copy t --salvage")
      == "project 1 may be out of date\ncopied: 1 project, 1 design, 0 cabinets, 1 page\n"
  })
}

test "an old space map, and then an old directory, put a page's projects in doubt" with scenarios {
  with_no_store(() => {
    // Ann and Bob are on page 1, and the others on page 2.
    _ = quotes("init --page-size 1024")
    var script = ""
    for (name, size) in [("Ann", 374), ("Bob", 375), ("Cy", 10), ("Di", 0)] {
      script.add("project add {name} --note={"x".repeat(size)}\n")
      script.add("design add last Oak\ncabinet add last 1 B600 100\n")
    }

    old_directory = keep_after(script, "directory")
    old_space = keep_after("project add Eve\ndesign add last Oak\n", "space")
    space = keep_after("cabinet add last 1 B600 100 --note xxx\n", "space")

    write_file("s/space", old_space)
    expect quotes("copy rescued --salvage") == """
      project 3 may be out of date
      project 4 may be out of date
      project 5 may be out of date
      copied: 5 projects, 5 designs, 5 cabinets, 2 pages

      """
    expect run_command("s batch", input: "project add Fay\ndesign add 3 Ash\nproject add Gil\n")
      == damaged("page 2 {wrong_room}")

    write_file("s/space", space)
    write_file("s/directory", old_directory)
    expect run_command("s project add Fay")
      == damaged("page 2 of rows has project 5, whose number the directory hasn't given out")
    expect quotes("copy rest --salvage") == """
      lost project 5
      project 3 may be out of date
      project 4 may be out of date
      copied: 4 projects, 4 designs, 4 cabinets, 2 pages

      """
    why = "page 2 of rows has rows that the directory doesn't lead to"
    expect run_command("s cabinet reprice B600 120") == CommandResult {
      stdout: "project 1, design 1: total was 100.00, now 120.00\n"
        + "project 2, design 1: total was 100.00, now 120.00\nrepriced 2 cabinets in 2 projects\n",
      stderr: not_repriced(3, why) + not_repriced(4, why),
    }
  })
}
