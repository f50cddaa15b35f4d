// Copying a sound store, and rescuing a damaged one with --salvage.
import server/scenarios {
  read_file, read_file_bytes, remove_file, run_command, start_command, write_file,
}
import ./shop {
  damaged, flip_bit, no_store, printed, quotes, refused, stored_bytes, stored_files, with_backup,
  with_showroom, with_store,
}

test "a copy gives out the numbers that its original would, and has an empty log" with scenarios {
  with_backup(() => {
    expect run_command("backup fetch last") == refused("there's no project 4")
    expect run_command("backup fetch 2").stdout
      .ends_with("read 3 pages: directory 1, rows 2-3 (0 from the log)\n")
    script = "project add Barn\ndesign add 1 Elm\ncabinet add 1 last B400 120\n"
    expect run_command("backup batch", input: script)
      == printed("added project 5\nadded design 3\nadded cabinet 5\n")
  })
}

test "a folder's name can end in /." with scenarios {
  with_backup(() => {
    expect run_command("s/. checkpoint") == printed("the log is empty\n")
    write_file("t/letter", "mine")
    expect quotes("copy t/.") == "copied: 3 projects, 3 designs, 4 cabinets, 3 pages\n"
  })
}

test "a copy has its original's page size, unless it's given another" with scenarios {
  with_backup(() => {
    expect quotes("copy large --page-size 1024")
      == "copied: 3 projects, 3 designs, 4 cabinets, 2 pages\n"
    expect run_command("large copy again").exit_code == 0
    expect read_file_bytes("again/rows")?.size == 2 * 1024
    expect run_command("s copy odd --page-size 1000").exit_code == 2
  })
}

test "copy refuses the folders that init does, and changes nothing" with scenarios {
  with_backup(() => {
    option = each("", "--salvage")
    for name in ["receipt", "rows"] { write_file("has_{name}/{name}", "mine") }
    before = stored_files()
    for folder in ["s", "./s/", "backup", "has_receipt", "has_rows", "has_rows/rows"] {
      result = run_command("s copy {folder} {option}")
      expect result.exit_code != 0 and result == run_command("{folder} init")
    }

    expect stored_files() == before and read_file("has_rows/rows") == "mine"
    expect run_command("nowhere copy t {option}") == refused(no_store)

    write_file("t/letter", "mine")
    _ = quotes("copy t {option}")
    expect read_file("t/letter") == "mine" and stored_files() == before
  })
}

test "salvage makes no difference to the copy of a sound store" with scenarios {
  with_backup(() => {
    expect quotes("copy t --salvage") == "copied: 3 projects, 3 designs, 4 cabinets, 3 pages\n"
    for name in ["rows", "directory", "space"] {
      expect read_file_bytes("t/{name}") == read_file_bytes("backup/{name}")
    }
  })
}

test "a store is rescued from a damaged directory, and then from damaged rows" with scenarios {
  with_backup(() => {
    write_file("backup/directory", "x".repeat(512))
    expect run_command("backup copy rescued --page-size 1024")
      == damaged("page 1 of directory has a wrong checksum")

    expect run_command("backup copy rescued --page-size 1024 --salvage")
      == printed("copied: 3 projects, 3 designs, 4 cabinets, 2 pages\n")
    script = "project add \"New Barn\"\ndesign add 1 Elm\ncabinet add 1 last B400 120\n"
    expect run_command("rescued batch", input: script)
      == printed("added project 127\nadded design 3\nadded cabinet 5\n")

    write_file("rescued/rows", "x")
    expect run_command("rescued copy rest --salvage")
      == printed("lost project 2\ncopied: 3 projects, 2 designs, 3 cabinets, 1 page\n")
    expect run_command("rest fetch 1").stdout == """
      project 1: Mill Lane
        design 1: Oak, total 454.00
          1. cabinet 2: 1 x W300 at 75.00
          2. cabinet 1: 2 x B600 at 189.50
        design 3: Elm, total 120.00
          1. cabinet 5: 1 x B400 at 120.00
      read 2 pages: directory 1, rows 1 (0 from the log)

      """
  })
}

test "salvage says each kind of loss in order, and leaves a damaged log alone" with scenarios {
  with_showroom(() => {
    _ = quotes("project add Di")
    log = stored_bytes("log")
    write_file("s/log", log[..log.size - 40])
    flip_bit("directory", 1)
    flip_bit("rows", 2)

    before = stored_files()
    expect quotes("copy t --salvage") == """
      lost project 3
      other projects may be lost
      recent edits may be lost
      copied: 2 projects, 2 designs, 2 cabinets, 1 page

      """
    expect stored_files() == before
    expect run_command("t fetch 3") == refused("there's no project 3")
  })
}

test "salvage stops without a log that it can use" with scenarios {
  with_store(() => {
    old_log = stored_bytes("log")
    _ = quotes("project add Bo --note {"x".repeat(400)}")
    _ = quotes("checkpoint")
    cases: List<(List<u8>?, Text)> = [
      (none, "it has a rows file, but no log"),
      (copy old_log[..9], "the log can't be read from byte 0"),
      (old_log, "rows has pages that the log doesn't know of"),
    ]

    for (log, reason) in cases {
      if log is some(stored) { write_file("s/log", stored) } else { remove_file("s/log") }
      expect run_command("s copy t --salvage") == damaged(reason)
    }

    expect run_command("t check") == refused(no_store)
  })
}

test "salvage gives its losses on standard error if its output is lost" with scenarios {
  with_showroom(() => {
    flip_bit("rows", 2)
    process = start_command("s copy t --salvage")
    process.close_output()
    expect process.wait_for_exit(1m) == 4 and process.stderr().starts_with("lost project 3\n")
    expect run_command("t check") == printed("ok: 2 projects, 2 designs, 2 cabinets, 1 page\n")
  })
}
