// Commands that run at the same time.
import sim
import server/scenarios { check_concurrent, read_file, run_command, start_command, wait }
import ./shop { state, with_showroom, with_store }

table Concurrent | arguments: Str {
  add_project    | "s project add Di"
  add_cabinet    | "s cabinet add 3 1 W300 75"
  remove_design  | "s design remove 3 1"
  checkpoint     | "s checkpoint"
  fetch          | "s fetch 3"
}

const copy_state: [Text] = ["s list", "t list", "t fetch 1", "t check"]

const priced_state: [Text] = ["s fetch 1", "s fetch 3", "s check"]

// A command that's paused before its turn, or after it, keeps nobody waiting. So a test that pauses
// one at each file operation would pass if none ever waited, and these rule that out. Each is an
// operation at which that command is reading the store, and any other such would do.
const during_a_list = 17
const during_a_copy = 20

test "two commands at once act as if one ran after the other" (
  first: Concurrent,
  second: Concurrent,
) with scenarios {
  set_time_limit(120s)
  with_showroom(() => check_concurrent(first.arguments, second.arguments, reads: state))
}

test "a copy and another command at once act as if one ran after the other" with scenarios {
  set_time_limit(300s)
  other = each("s cabinet move 3 1 2", "s checkpoint", "s copy t", "t init", "t project add Di")
  with_showroom(() => {
    if each(true, false) {
      check_concurrent("s copy t", other, reads: copy_state)
    } else {
      check_concurrent(other, "s copy t", reads: copy_state)
    }
  })
}

test "a repricing and another command at once act as if one ran after the other" with scenarios {
  set_time_limit(120s)
  other = each("s cabinet add 3 1 B600 75", "s cabinet reprice B600 3 --from 2", "s fetch 3")
  with_showroom(() => {
    if each(true, false) {
      check_concurrent("s cabinet reprice B600 2", other, reads: priced_state)
    } else {
      check_concurrent(other, "s cabinet reprice B600 2", reads: priced_state)
    }
  })
}

test "a read waits behind a waiting edit, but not once that's killed" with scenarios {
  with_store(() => {
    operation = each(1..=45)
    (slow_read, was_waiting) = sim.pause_at_file_operation(
      operation,
      1m,
      () => run_command("s list"),
      _ => {
        writer = start_command("s project set 1 --customer Bo")
        wait(100ms)
        reader = start_command("s fetch 1")
        wait(100ms)
        is_waiting = writer.exit_code() is none
        expect (reader.exit_code() is none) == is_waiting

        writer.signal(:kill)
        expect reader.wait_for_exit(100ms) == 0
        expect reader.stdout().starts_with("project 1: {if is_waiting { "Ada" } else { "Bo" }} ")
        is_waiting
      },
    )

    expect slow_read.exit_code == 0
    if operation == during_a_list { expect was_waiting == true }
    if operation == 45 { expect was_waiting is none }  // So no operation was left out.
  })
}

test "edits wait while a copy reads, but not while it writes, and reads never do" with scenarios {
  with_showroom(() => {
    (option, operation) = (each("", "--salvage"), each(1..=120))
    (copied, was_waiting) = sim.pause_at_file_operation(
      operation,
      1m,
      () => run_command("s copy t {option}"),
      _ => {
        expect start_command("s list").wait_for_exit(100ms) == 0
        is_writing = read_file("t/rows") is not none
        writer = start_command("s project set 1 --customer Bo")
        wait(100ms)
        is_waiting = writer.exit_code() is none
        expect not (is_writing and is_waiting)
        is_waiting
      },
    )

    expect copied.exit_code == 0
    if was_waiting == true {
      expect run_command("t list").stdout.starts_with("project 1: Ada")
    }

    if operation == during_a_copy { expect was_waiting == true }
    if operation == 120 { expect was_waiting is none }  // So no operation was left out.
  })
}
