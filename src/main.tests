// The everyday commands, run by the real main on a simulated machine. The other tests of whole
// commands are in scenes/, by subject.
import server/scenarios { run_command, start_command, write_file }
import ./scenes/shop { quotes, refused, stored_bytes, with_no_store, with_store }

test "a project is edited and fetched" with scenarios {
  with_store(() => {
    expect quotes("design duplicate 1 1 Gloss") == "added design 2\n"
    expect quotes("design rename 1 2 'White gloss'") == "renamed design 2\n"
    expect quotes("cabinet set 1 3 --code W400 --price 80.05 --note ''") == "changed cabinet 3\n"
    expect quotes("cabinet move 1 2 2 --line 2") == "moved cabinet 2\n"
    expect quotes("cabinet remove 1 4") == "removed cabinet 4\n"
    expect quotes("project set 1 --customer 'Ada King'") == "changed project 1\n"
    expect quotes("fetch 1") == """
      project 1: Ada King (Mill Lane)
        design 1: Oak, total 379.00
          1. cabinet 1: 2 x B600 at 189.50
        design 2: White gloss, total 155.05
          1. cabinet 3: 1 x W400 at 80.05
          2. cabinet 2: 1 x W300 at 75.00 (left hinge)
      read 2 pages: directory 1, rows 1 (2 from the log)

      """
  })
}

test "an edit says which project it moved, and a fetch which pages it took" with scenarios {
  with_store(() => {
    _ = quotes("project add Bo")
    expect quotes("project set 2 --note {"x".repeat(400)}")
      == "changed project 2\nproject 1 moved from page 1 to page 2\n"
    expect quotes("fetch 1").ends_with("read 2 pages: directory 1, rows 2 (2 from the log)\n")
    expect quotes("design add 2 {"y".repeat(100)}")
      == "added design 1\nproject 2 moved from page 1 to pages 1,3\n"
    expect quotes("fetch last").ends_with("read 3 pages: directory 1, rows 1,3 (3 from the log)\n")
  })
}

test "a project moves, divides and shrinks as its neighbor and its cabinets change" with scenarios {
  with_no_store(() => {
    expect quotes("init --page-size 512") == "made a store with pages of 512 bytes\n"
    script = """
      project add "Mill Lane"
      design add 1 Oak
      cabinet add 1 1 B600 189.50 --quantity 2
      cabinet add 1 1 W300 75 --note "left hinge"
      cabinet add 1 1 T600 1249
      design duplicate 1 1 Gloss
      design rename 1 2 "White gloss"
      cabinet set 1 5 --code W400 --price 80.05 --quantity 3 --note ""
      cabinet move 1 3 2 --line 1
      cabinet remove 1 6
      project add Forge
      project set 2 --customer "The Forge"

      """
    expect quotes("batch", script) == """
      added project 1
      added design 1
      added cabinet 1
      added cabinet 2
      added cabinet 3
      added design 2
      renamed design 2
      changed cabinet 5
      moved cabinet 3
      removed cabinet 6
      added project 2
      changed project 2

      """

    note = "x".repeat(300)
    expect quotes("project set 2 --note {note}")
      == "changed project 2\nproject 1 moved from page 1 to page 2\n"
    expect quotes("cabinet set 1 3 --note {note}")
      == "changed cabinet 3\nproject 1 moved from page 2 to pages 2-3\n"
    expect quotes("fetch 1") == """
      project 1: Mill Lane
        design 1: Oak, total 454.00
          1. cabinet 1: 2 x B600 at 189.50
          2. cabinet 2: 1 x W300 at 75.00 (left hinge)
        design 2: White gloss, total 1868.15
          1. cabinet 3: 1 x T600 at 1249.00 ({note})
          2. cabinet 4: 2 x B600 at 189.50
          3. cabinet 5: 3 x W400 at 80.05
      read 3 pages: directory 1, rows 2-3 (3 from the log)

      """

    expect quotes("design remove 1 last")
      == "removed design 2\nproject 1 moved from pages 2-3 to page 2\n"
    expect quotes("pages") == """
      page 1: 341 of 506 bytes: project 2 (341)
      page 2: 113 of 506 bytes: project 1 (113)
      page 3: empty

      """
    expect quotes("check") == "ok: 2 projects, 1 design, 2 cabinets, 3 pages\n"
  })
}

test "the projects and the pages are listed" with scenarios {
  with_store(() => {
    _ = quotes("project add Bo")
    _ = quotes("project add Cy --note {"x".repeat(500)}")
    _ = quotes("project add Di --note {"x".repeat(450)}")
    _ = quotes("project remove 4")
    expect quotes("list") == """
      project 1: Ada, 1 design, 2 cabinets, page 1
      project 2: Bo, 0 designs, 0 cabinets, page 1
      project 3: Cy, 0 designs, 0 cabinets, pages 2-3

      """
    expect quotes("pages") == """
      page 1: 148 of 506 bytes: project 1 (116), project 2 (32)
      page 2: 506 of 506 bytes: project 3 part 1 (506)
      page 3: 42 of 506 bytes: project 3 part 2 (42)
      page 4: empty

      """
    expect quotes("check") == "ok: 3 projects, 1 design, 2 cabinets, 4 pages\n"
  })
}

// The first release wrote these, with pages in its files and a record in its log. The proofs would
// still pass if a writer and its reader changed together, but then nobody's store would open.
const old_store = embed "golden/"

test "a store from the first release can be read and edited" with scenarios {
  with_no_store(() => {
    for (name, contents) in old_store { write_file("s/{name}", contents) }
    expect quotes("fetch 1") == """
      project 1: Zoë King (Mill Lane)
        design 1: Oak, total 375.00
          1. cabinet 2: 1 x W300 at 75.00 (left hinge)
          2. cabinet 1: 2 x B600 at 150.00
      read 2 pages: directory 1, rows 1 (1 from the log)

      """
    expect quotes("fetch 3").starts_with("project 3: Cy ({"x".repeat(500)})\n")
    expect quotes("project add Ed") == "added project 5\n"
    expect quotes("check") == "ok: 4 projects, 1 design, 2 cabinets, 3 pages\n"
  })
}

test "the largest prices add up exactly" with scenarios {
  with_store(() => {
    _ = quotes("cabinet set 1 1 --price 92233720368547758.07 --quantity 4294967295")
    expect quotes("fetch 1").contains("total 396140812479087967556222395.65\n")
  })
}

test "what isn't there is refused" with scenarios {
  with_store(() => {
    expect run_command("s init") == refused("there's already a store in that folder")
    expect run_command("t fetch 1") == refused("there's no store in that folder (init makes one)")
    for id in [0, 2, 4_294_967_295, 4_294_967_296] {
      expect run_command("s fetch {id}") == refused("there's no project {id}")
      expect run_command("s project remove {id}") == refused("there's no project {id}")
    }

    expect run_command("s cabinet add 1 2 B600 1") == refused("the project has no design 2")
    expect run_command("s cabinet move 1 1 1 --line 3")
      == refused("line 3 is past the end: the highest that can be used is 2")
    expect quotes("design remove 1 1") == "removed design 1\n"
    expect run_command("s cabinet remove 1 1") == refused("the project has no cabinet 1")
  })
}

test "init doesn't take somebody's file named receipt for its own" with scenarios {
  with_no_store(() => {
    write_file("s/receipt", "Paid 4,500.00 by Ada King on 3 January")
    codes = ["init", "project add Bo"].map(command => run_command("s {command}").exit_code)
    expect stored_bytes("receipt") == "Paid 4,500.00 by Ada King on 3 January".bytes
    expect codes[0] == 1
  })
}

test "a value that's out of range is a usage error" with scenarios {
  with_store(() => {
    for command in [
      "init --page-size 1000",
      "project add ' '",
      "fetch first",
      "cabinet add 1 1 B600 -1",
      "cabinet add 1 1 B600 1.005",
      "cabinet add 1 1 B600 1 --quantity 0",
      "cabinet add 1 1 B600 1 --line 0",
      "cabinet reprice ' ' 1",
      "cabinet reprice B600 -1",
      "cabinet reprice B600 1 --from first",
    ] {
      expect run_command("s {command}").exit_code == 2
    }
  })
}

test "an edit whose output is lost says that it was done" with scenarios {
  with_store(() => {
    process = start_command("s project add Bo")
    process.close_output()
    expect process.wait_for_exit(1m) == 4
    expect quotes("fetch 2").starts_with("project 2: Bo\n")
  })
}
