// Commands that are killed, or whose power or disk fails, at each of their file operations.
import server/scenarios { check_all_or_nothing, power_loss, run_command }
import ./shop {
  all_quotes, crowd_page_1, flip_bit, no_store, printed, quotes, refused, reprice_steeply, state,
  with_no_store, with_showroom,
}

// The bytes of the log and its receipt aren't compared, since each log has a random salt.
fn check_atomic(command: Str, input: Str = "") {
  check_all_or_nothing("s {command}", input: input, reads: state, ignored_files: [
    "s/log", "s/receipt",
  ])
}

// Edits that move rows between pages.
type Upheaval = evict | divide | join | move_cabinet | remove_project | fill_the_log

fn Upheaval.script(self) -> Text {
  match self {
    :evict => "project set 2 --note {"x".repeat(400)}"
    :divide => "project set 1 --note {"x".repeat(900)}"
    :join => "design remove 3 1"
    :move_cabinet => "cabinet move 3 1 2 --line 1"
    :remove_project => "project remove 3"
    :fill_the_log => "project set 1 --note {"x".repeat(33_000)}"
  }
}

test "whatever fails, init makes a whole store or none" with scenarios {
  with_no_store(() => check_atomic("init"))
}

test "whatever fails, an edit happens whole or not at all" with scenarios {
  set_time_limit(300s)
  script = each(Upheaval.all).script()
  with_showroom(() => check_atomic("batch", "{script}\n"))
}

test "whatever fails, a cabinet is in one place, and stays there through a power cut"
    with scenarios {
  with_showroom(() => {
    before = all_quotes()
    _ = quotes("cabinet move 3 1 2")
    after = all_quotes()
    _ = quotes("cabinet move 3 1 1 --line 1")

    result = simulate(() => run_command("s cabinet move 3 1 2"))
    found = all_quotes()
    expect found == after or (found == before and result.exit_code != 0)

    // A later edit is built on whatever the failure left.
    _ = quotes("design rename 2 1 Yew")
    power_loss()
    expect all_quotes() == found.map(line => line.replace("Elm", "Yew"))
    expect quotes("check") == "ok: 3 projects, 4 designs, 22 cabinets, 3 pages\n"
  })
}

// Each page's size shows whether it has the new prices.
test "whatever fails, every project is repriced or none is" with scenarios {
  set_time_limit(300s)
  with_showroom(() => {
    _ = quotes(crowd_page_1)
    check_atomic(reprice_steeply)
  })
}

test "whatever fails, a checkpoint changes nothing" with scenarios {
  with_showroom(() => check_atomic("checkpoint"))
}

test "whatever fails, a copy is whole or isn't a store, and can then be made again" with scenarios {
  set_time_limit(300s)
  with_showroom(() => {
    (listing, before) = (quotes("list"), all_quotes())
    result = simulate(() => run_command("s copy t"))
    if each(true, false) { power_loss() }
    if result.exit_code == 0 {
      expect run_command("t fetch 1").stdout.ends_with("(0 from the log)\n")
    } else if run_command("t check") == refused(no_store) {
      _ = quotes("copy t")
    }

    // What has been shown is durable.
    expect run_command("t list") == printed(listing)
    power_loss()
    expect run_command("t checkpoint").exit_code == 0
    expect run_command("t list") == printed(listing)
    expect run_command("t check") == printed("ok: 3 projects, 4 designs, 22 cabinets, 3 pages\n")
    expect all_quotes() == before
  })
}

test "whatever fails, salvage leaves no copy that lacks anything without saying so" with scenarios {
  set_time_limit(300s)
  with_showroom(() => {
    healthy = quotes("list").lines().map(line => line.cut_last(',').0)
    flip_bit("rows", 3)
    result = simulate(() => run_command("s copy t --salvage"))
    if run_command("t check") == refused(no_store) {
      expect result.exit_code != 0
      return
    }

    said = result.stdout + result.stderr
    listing = run_command("t list")
    expect listing.exit_code == 0
    for at, summary in healthy {
      expect listing.stdout.contains(summary)
        or said.contains("lost project {at + 1}\n")
        or said.contains("recent edits may be lost\n")
        or said.contains("other projects may be lost\n")
    }
  })
}
