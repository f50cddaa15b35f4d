// Making several edits as one.
import server/scenarios { CommandResult, run_command }
import ./shop { quotes, refused, with_store }

test "a batch makes its edits in order" with scenarios {
  with_store(() => {
    script = "# A new customer\r\nproject add \"Bo O'Neil\"\r\n\n  design add last Ash\n"
      + "cabinet add last last B#1 5\ncabinet remove 1 2\n"
    expect quotes("batch", script)
      == "added project 2\nadded design 1\nadded cabinet 1\nremoved cabinet 2\n"
    expect quotes("fetch 2")
      .contains("Bo O'Neil\n  design 1: Ash, total 5.00\n    1. cabinet 1: 1 x B#1")
    expect quotes("batch") == ""
  })
}

test "a batch doesn't say that it moved a project that it removed or added" with scenarios {
  with_store(() => {
    _ = quotes("project add Bo --note {"x".repeat(150)}")
    expect quotes("batch", "project set 2 --note {"x".repeat(400)}\nproject remove 1\n")
      == "changed project 2\nremoved project 1\n"
    _ = quotes("project set 2 --note ''")
    script = "project add Cy --note {"x".repeat(100)}\nproject set 2 --note {"x".repeat(400)}\n"
    expect quotes("batch", script) == "added project 3\nchanged project 2\n"
    expect quotes("list").ends_with("project 3: Cy, 0 designs, 0 cabinets, page 2\n")
  })
}

test "a batch with a bad line makes none of its edits" with scenarios {
  with_store(() => {
    before = quotes("list")
    expect run_command("s batch", input: "project add Bo\ndesign remove 1 7\n")
      == refused("line 2: the project has no design 7")
    expect run_command("s batch", input: "project add Bo\nproject add 'Cy\n")
      == CommandResult { exit_code: 2, stderr: "quotes: line 2: a quote isn't closed\n" }
    for line in ["fetch 1", "project add", "project add --help", "project add 'a\tb'"] {
      result = run_command("s batch", input: "project add Bo\n{line}\n")
      expect result.exit_code == 2 and result.stdout == ""
      expect result.stderr.starts_with("quotes: line 2: ")
    }

    expect quotes("list") == before
  })
}

test "a batch that's cut off within a line changes nothing" with scenarios {
  with_store(() => {
    before = quotes("fetch 1")
    cases: List<(Text, Int)> = [
      ("cabinet add 1 1 W300 75\ncabinet add 1 1 T600 12", 2),
      ("project remove 1", 1),
      ("design remove 1 1\nno such command\n# then the new des", 3),
      ("design remove 1 1\n\n  ", 3),
      ("design remove 1 1\r", 1),
    ]

    for (input, line) in cases {
      for folder in ["s", "nowhere"] {
        expect run_command("{folder} batch", input: input) == CommandResult {
          exit_code: 2,
          stderr: "quotes: line {line}: it may be cut off, since no line break ends it\n",
        }
      }
    }

    expect quotes("fetch 1") == before
  })
}
