// Restoring a backup while an edit is under way.
import io
import sim
import server/scenarios { read_file_bytes, run_command, start_command, wait, write_file }
import ./shop { quotes, stored_bytes, stored_files, with_backup }

// Moves the store to `aside`, and puts its backup in its place, as README.md says to.
fn restore() {
  io.rename("s", "aside")
  expect run_command("backup copy s").exit_code == 0
}

// The ways to clear the store's name for a restore.
type Clearing = move_folder | remove_folder | move_files

fn Clearing.run(self) {
  match self {
    :move_folder => io.rename("s", "aside")
    :remove_folder => io.remove_tree("s")
    :move_files => {
      io.make_folders("aside")
      for name in io.list_names("s") { io.rename("s/{name}", "aside/{name}") }
    }
  }
}

// The edit only writes to the log, or ends with a checkpoint, or has to begin with a recovery.
type Writing = commit | checkpoint | recovery

// A batch's file operations are counted from 1, which opens the store's folder. This one opens its
// rows file. Before that it has only found a folder, and can't tell that the store has been changed
// for another. If `pager.find` gains or loses an operation, this has to follow.
const opening_the_rows = 9

// No batch here has this many.
const past_the_end = 170

test "whenever a backup is restored, an edit is whole in its own store and leaves the new one alone"
    with scenarios {
  set_time_limit(300s)
  with_backup(() => {
    (clearing, writing, operation) = (each(Clearing.all), each(Writing.all), each(2..=past_the_end))

    if clearing is not :move_folder and operation <= opening_the_rows { return }
    if writing is :recovery { write_file("s/log", stored_bytes("log") + [1]) }
    note = "x".repeat(if writing is :checkpoint { 33_000 } else { 1 })
    script = "project set 1 --customer Bo\nproject add Late --note {note}\n"
    (result, restoring) = sim.pause_at_file_operation(
      operation,
      1m,
      () => run_command("s batch", input: script),
      _ => {
        clearing.run()
        start_command("backup copy s")
      },
    )

    // If the batch ended first, no operation was left out.
    copier = restoring else return
    expect operation < past_the_end

    // A batch that's tidying can leave a file in a folder that was emptied. That stops the restore.
    if copier.wait_for_exit(1m) == 0 {
      expect quotes("list") == run_command("backup list").stdout and stored_bytes("log").size < 100
      for name in ["rows", "directory", "space"] {
        expect read_file_bytes("s/{name}") == read_file_bytes("backup/{name}")
      }
    } else {
      expect clearing is :move_files and copier.exit_code() == 1
    }

    // A folder that's moved whole is still the store that the batch began with.
    expect result.exit_code == 0 or (result.exit_code == 3 and clearing is not :move_folder)
    if clearing is :remove_folder { return }
    listing = run_command("aside list").stdout
    expect listing.contains("project 1: Bo,") == (result.exit_code == 0)
    expect listing.contains("project 5: Late,") == (result.exit_code == 0)
    expect run_command("aside check").exit_code == 0
  })
}

test "an edit that's waiting for its turn or its input goes with its store too" with scenarios {
  with_backup(() => {
    turn = io.lock("s/")
    single = start_command("s project add Late")
    typed = start_command("s batch", piped_input: "project add Later\n")
    wait(100ms)
    restore()
    restored = stored_files()

    _ = take turn
    expect single.wait_for_exit(1m) == 0
    typed.close_input()
    expect typed.wait_for_exit(1m) == 0
    expect run_command("aside fetch 5").stdout.starts_with("project 5: Late\n")
    expect run_command("aside fetch 6").stdout.starts_with("project 6: Later\n")
    expect restored == stored_files()
  })
}
