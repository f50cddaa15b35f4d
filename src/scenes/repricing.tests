// Repricing a code in a sound store.
import server/scenarios { run_command }
import ./shop {
  crowd_page_1, nothing_repriced, quotes, refused, reprice_steeply, stored_files, with_no_store,
  with_showroom, with_store,
}

// Makes a store in which projects 1 and 3 have B600s at several prices, and project 2 is removed.
fn with_price_list(scene: fn()) {
  with_no_store(() => {
    _ = quotes("init")
    _ = quotes(
      "batch",
      """
        project add "Ada King"
        design add 1 "Oak shaker"
        cabinet add 1 1 B600 189.50 --quantity 2
        cabinet add 1 1 W300 75 --note "left hinge"
        cabinet add 1 1 B600 170 --note "ex display"
        design add 1 "White gloss"
        cabinet add 1 2 b600 150
        cabinet add 1 2 B600-SHK 210
        project add "Ben Cole"
        project add "Cy Dunn"
        design add 3 Walnut
        cabinet add 3 1 B600 199
        cabinet add 3 1 W300 75 --quantity 4
        design add 3 Ash
        cabinet add 3 2 B600 189.50
        project remove 2

        """,
    )
    scene()
  })
}

test "a code is repriced across the quotes, by itself and in a batch" with scenarios {
  with_price_list(() => {
    expect quotes("cabinet reprice B600 199") == """
      project 1, design 1: total was 624.00, now 672.00
      project 3, design 2: total was 189.50, now 199.00
      repriced 3 cabinets in 2 projects

      """
    expect quotes("cabinet reprice W300 80.25 --from 2")
      == "project 3, design 1: total was 499.00, now 520.00\nrepriced 1 cabinet in 1 project\n"

    refused_script = "cabinet reprice B600 1\ncabinet reprice W300 1 --from 4\n"
    expect run_command("s batch", input: refused_script) == refused("line 2: there's no project 4")

    script = """
      project add "Di Eve"
      design add last Oak
      cabinet add last last B600 100 --quantity 3
      cabinet reprice B600 205 --from 3
      cabinet reprice T900 500
      cabinet add last last B600 100
      cabinet reprice B600 210 --from last

      """
    expect quotes("batch", script) == """
      added project 4
      added design 1
      added cabinet 1
      project 3, design 1: total was 520.00, now 526.00
      project 3, design 2: total was 199.00, now 205.00
      project 4, design 1: total was 300.00, now 615.00
      repriced 3 cabinets in 2 projects
      repriced 0 cabinets in 0 projects
      added cabinet 2
      project 4, design 1: total was 715.00, now 840.00
      repriced 2 cabinets in 1 project

      """

    misread = run_command("s cabinet reprice B600 199.999")
    expect misread.exit_code == 2 and misread.stdout == "" and misread.stderr.contains("PRICE")
    expect quotes("fetch 1") == """
      project 1: Ada King
        design 1: Oak shaker, total 672.00
          1. cabinet 1: 2 x B600 at 199.00
          2. cabinet 2: 1 x W300 at 75.00 (left hinge)
          3. cabinet 3: 1 x B600 at 199.00 (ex display)
        design 2: White gloss, total 360.00
          1. cabinet 4: 1 x b600 at 150.00
          2. cabinet 5: 1 x B600-SHK at 210.00
      read 2 pages: directory 1, rows 1 (2 from the log)

      """
  })
}

test "--from takes any number that has been given out, and no other" with scenarios {
  with_no_store(() => {
    _ = quotes("init")
    expect quotes("cabinet reprice B600 1") == nothing_repriced
    expect run_command("s cabinet reprice B600 1 --from last") == refused("there's no project 0")

    _ = quotes("batch", "project add Ada\ndesign add 1 Oak\ncabinet add 1 1 B600 5\n")
    _ = quotes("batch", "project add Bo\nproject remove 2\n")
    expect quotes("cabinet reprice B600 1 --from {each("2", "last")}") == nothing_repriced
    for id in [0, 3, 4_294_967_295, 4_294_967_296] {
      expect run_command("s cabinet reprice B600 1 --from {id}")
        == refused("there's no project {id}")
    }
  })
}

test "a repricing that changes no price writes nothing" with scenarios {
  with_price_list(() => {
    before = stored_files()
    expect quotes("cabinet reprice {each("W300 75", "T900 1")}") == nothing_repriced
    expect stored_files() == before
  })
}

test "a repricing's largest totals are exact" with scenarios {
  with_store(() => {
    _ = quotes("cabinet set 1 1 --quantity 4294967295")
    expect quotes("cabinet reprice B600 92233720368547758.07")
      .contains("total was 813896302477.50, now 396140812479087967556222395.65\n")
    expect quotes("cabinet reprice B600 0")
      .contains("total was 396140812479087967556222395.65, now 75.00\n")
  })
}

test "a repricing prints its moves after its count" with scenarios {
  with_showroom(() => {
    expect quotes(crowd_page_1) == "changed project 2\n"
    expect quotes(reprice_steeply)
      .ends_with("repriced 21 cabinets in 2 projects\nproject 1 moved from page 1 to page 4\n")
  })
}
