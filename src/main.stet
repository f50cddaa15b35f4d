// quotes STORE COMMAND
//
// Each command returns its output, which is printed once it has let go of the store. So a slow
// reader of that output keeps nobody waiting.
import cli
import io
import system
import ./audit
import ./batch
import ./copying
import ./edits
import ./grammar { CabinetEdit, DesignEdit, Edit, ProjectEdit, Ref }
import ./page { ProjectId }
import ./pager
import ./project { Refusal }
import ./redo { PageSize }
import ./report
import ./salvage
import ./session { Session }
import ./store

// Keeps each kitchen project's customer, designs and cabinets together on the same few pages.
data Options { store: cli.File, command: Command }

type Command =
  | init(Init)  // make an empty store
  | project(ProjectEdit)  // add, change or remove a project
  | design(DesignEdit)  // add, duplicate, rename or remove a design
  | cabinet(CabinetEdit)  // add, change, move or remove a cabinet, or reprice a code
  | batch  // make all the edits on standard input, or none of them
  | fetch(project: Ref)  // print a whole project, and the pages that it took
  | list  // print a line for each project
  | pages  // print which projects are on each page
  | check  // read the whole store, and report any damage
  | checkpoint  // copy the redo log's pages to their files, and empty it
  | copy_to(folder: cli.File, CopyOptions)  // make a new, packed store that has the same projects

data Init {
  page_size: PageSize = 4096,  // in bytes
}

data CopyOptions {
  page_size: PageSize?,  // in bytes, if not the original's
  salvage: Bool,         // go on past damage, and say what's lost
}

Command is cli.Cli { copy_to as "copy" }
Options is cli.Cli { store as "STORE", command as "COMMAND" }

const exit_refused: u8 = 1
const exit_usage: u8 = 2
const exit_store_failed: u8 = 3
const exit_output_lost: u8 = 4

fn fetch(folder: Path, target: Ref) -> Text {
  // Once the store is open, there's no way to read it that the report doesn't count.
  claim never uses files except [pager.open, pager.Pager.read]

  var opened = store.open(folder, :reading)
  id = target.project_id(() => opened.last_project())
  found = opened.fetch(id) else fail Refusal.no_project(id)
  report.quote(id, found) + report.reads(opened.pages)
}

// Some projects can't be read. `output` has a line for every project, and `reason` is the first's.
data Incomplete { output: Text, reason: Text }

fn summary(edit opened: store.Store, id: ProjectId) -> Text {
  found = opened.fetch(id) else return ""
  report.summary(id, found, opened.pages_of(id))
}

fn list(folder: Path) -> Text {
  var opened = store.open(folder, :reading), output = ""
  var first_reason: Text? = none
  for id in 1..=opened.last_project() {
    line = summary(edit opened, id) catch e {
      first_reason = first_reason else match e {
        pager.Fault(fault) => fault.message()
        io.Error(error) => "{error}"
      }

      report.unreadable(id)
    }

    output.add(line)
  }

  if first_reason is some(reason) { fail Incomplete { output, reason } }
  output
}

fn list_pages(folder: Path) -> Text {
  var opened = store.open(folder, :reading), output = ""
  for number in 1..=opened.pages.page_count(:rows) {
    output.add(report.page_use(number, opened.read_page(number), opened.pages.space()))
  }

  output
}

fn check(folder: Path) -> Text {
  var opened = store.open(folder, :reading)
  report.checked(audit.check(edit opened))
}

fn checkpoint(folder: Path) -> Text {
  var pages = pager.open(folder, :writing)
  pages.checkpoint()
  "the log is empty\n"
}

// Prints these lines, or else gives them on standard error and returns them to be tried again.
fn announce(lines: Str) -> Text {
  claim lines.is_empty() or io.write_stdout(lines) returned _ or io.print_error called

  if lines.is_empty() { return "" }
  io.write_stdout(lines) catch _ {
    io.print_error(lines.trim_end())
    return lines
  }

  ""
}

fn copy_store(original: Path, folder: Path, options: CopyOptions) -> Text {
  contents = copying.read(original)
  report.copied(copying.write(folder, options.page_size else contents.page_size, contents.projects))
}

fn salvage_store(original: Path, folder: Path, options: CopyOptions) -> Text {
  // The losses are said first, since a command that's killed or fails can still leave a whole copy.
  claim before copying.write(_, _, _) {
    last report.losses returned lines and announce(lines) returned _
  }

  remains = pager.read_remains(original)
  rescued = salvage.rescue(remains)
  unprinted = announce(report.losses(rescued.losses))
  totals = copying.write(folder, options.page_size else remains.page_size, rescued.projects)
  unprinted + report.copied(totals)
}

fn finish(take turn: Session, take output: Text) -> Text {
  committed = turn.commit()
  for move in committed.moves { output.add(report.move(move)) }
  for damage in committed.passed_over.pages {
    io.print_error("quotes: the edit is saved, but passed over a page because {damage.message()}")
  }

  for id, damage in committed.passed_over.projects {
    io.print_error("quotes: project {id} wasn't repriced, because {damage.message()}")
  }

  if committed.warning is some(e) {
    io.print_error("quotes: the edit is saved, but the log couldn't be tidied: {e}")
  }

  output
}

fn edit_once(folder: Path, request: Edit) -> Text {
  var turn = session.begin(pager.find(folder))
  done = edits.apply(edit turn, request)
  finish(turn, "{done}\n")
}

fn edit_batch(folder: Path) -> Text {
  // Input that stops within a line never reaches the store.
  claim before session.begin(_) {
    last io.read_stdin returned input and (input.is_empty() or input.last() == '\n')
  }

  // The store is found now, in case it's moved while somebody types, but it's only locked after.
  // What's wrong with the input is reported ahead of anything else.
  found: pager.Home? = some(pager.find(folder)) catch _ { none }
  requests = batch.parse(io.read_stdin())
  var turn = session.begin(found else pager.find(folder))
  done = batch.apply(edit turn, requests)
  finish(turn, done)
}

fn run(folder: Path, command: Command) -> Text {
  match command {
    :init(options) => {
      pager.create(folder, options.page_size)
      "made a store with pages of {options.page_size} bytes\n"
    }
    :project(request) => edit_once(folder, :project(request))
    :design(request) => edit_once(folder, :design(request))
    :cabinet(request) => edit_once(folder, :cabinet(request))
    :batch => edit_batch(folder)
    :fetch(target) => fetch(folder, target)
    :list => list(folder)
    :pages => list_pages(folder)
    :check => check(folder)
    :checkpoint => checkpoint(folder)
    :copy_to(target, options) => {
      pager.check_vacant(target.path())
      if options.salvage {
        salvage_store(folder, target.path(), options)
      } else {
        copy_store(folder, target.path(), options)
      }
    }
  }
}

fn report_error(exit_code: u8, message: Str) -> u8 {
  io.report(exit_code, "quotes: {system.unquoted_line(message)}")
}

// Returns the exit code.
fn print(output: Str) -> u8 {
  io.write_stdout(output) catch e {
    return report_error(exit_output_lost, "the command was done, but its output was lost: {e}")
  }

  0
}

fn main() -> u8 {
  options = cli.read<Options>("quotes") catch e { return cli.report(e) }
  output = run(options.store.path(), options.command) catch e {
    return match e {
      Refusal(refusal) => report_error(exit_refused, refusal.message())
      batch.Problem(problem) => report_error(
        if problem is :refused(_, _) { exit_refused } else { exit_usage },
        problem.message(),
      )
      pager.Fault(fault) => report_error(
        if fault is :damaged(_) | :taken_away { exit_store_failed } else { exit_refused },
        fault.message(),
      )
      pager.Unconfirmed(failed) => report_error(
        exit_store_failed,
        "the edit may or may not be saved, so look before you repeat it: {failed.cause}",
      )
      pager.Untidy(failed) => report_error(
        exit_store_failed,
        "the new store is whole, but needs a checkpoint to empty its log: {failed.cause}",
      )
      io.Error(error) => report_error(exit_store_failed, "{error}")
      Incomplete(listing) => {
        _ = print(listing.output)
        report_error(exit_store_failed, listing.reason)
      }
    }
  }

  print(output)
}
