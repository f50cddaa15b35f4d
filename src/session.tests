import random
import system { FakeDisk }
import ./edits { Small, fetch, run }
import ./old_copies { draw_note, survey }

with Fs, Disk, FileInfo, FileControl = FakeDisk.new()

test "nothing is saved before the commit" {
  pager.create("s", 512)
  var session = begin(pager.find("s"))
  _ = run(edit session, "project add Ada")
  _ = take session
  expect fetch(1) is none
}

test "a refused edit leaves no trace in the session" {
  pager.create("s", 512)
  var session = begin(pager.find("s"))
  expect run(edit session, "design add 2 Oak") fails Refusal.no_project(2)
  _ = run(edit session, "project add Ada")
  expect session.commit().warning is none
  expect begin(pager.find("s")).last_project == 1
}

fn places() -> List<List<page.PageNumber>> {
  var opened = store.open("s", :reading), found = List<List<page.PageNumber>>()
  for id in 1..=opened.last_project() { found.push(opened.pages_of(id)) }
  found
}

// On pages of 512 bytes, a huge project is divided.
table Bulk | note_size: Int {
  tiny     | 0
  small    | 130
  medium   | 190
  large    | 400
  huge     | 600
}

type Resize = add(Bulk) | set(Small, Bulk) | remove(Small)

test "a commit reports just the projects that it left on other pages, each once" (
  first: [Resize; 4],
  second: [Resize; 8],
) {
  pager.create("s", 512)
  crowd: List<Resize> = [:add(:small), :add(:small), :add(:small)]
  for batch in [crowd[..], first[..], second[..]] {
    before = places()
    var session = begin(pager.find("s"))
    for step in batch {
      _ = run(edit session, match step {
        :add(bulk) => "project add Ada --note={"x".repeat(bulk.note_size)}"
        :set(id, bulk) => "project set {id} --note={"x".repeat(bulk.note_size)}"
        :remove(id) => "project remove {id}"
      }) catch Refusal(_) {
        continue
      }
    }

    moves = session.commit().moves
    after = places()
    var expected = List<Move>()
    for at, from in before {
      if after[at].is_empty() or after[at] == from { continue }
      expected.push(Move { project: ProjectId(at + 1), from, to: after[at] })
    }

    expect moves.sorted_by(move => move.project) == expected
  }
}

type Request = add | set | remove | reprice

// What a fetch finds of each of the first `count` projects, with none for one that it can't read.
fn fetch_each(count: Int) -> List<(Bool, Project?)> {
  var found = List<(Bool, Project?)>()
  for id in 1..=count {
    found.push((true, fetch(ProjectId(id))) catch Fault(_) { (false, none) })
  }

  found
}

fn names_page(fault: Fault, number: Int) -> Bool {
  fault is :damaged(what) and what.starts_with("page {number} of rows ")
}

test "whichever writes were lost, a batch leaves contradicted pages and other projects alone" {
  set_time_limit(120s)
  var rng = random.new(u64(each(0..2000)))
  old_copies.make_store(edit rng)
  before = survey()
  fetched = fetch_each(before.directory.size)

  var session = begin(pager.find("s")), last = fetched.size, edited = Set<Int>()
  for _ in 0..=rng.below(4) {
    (target, note) = (1 + rng.below(last), draw_note(edit rng))
    (id, line) = match Request.all[rng.below(4)] {
      :add => {
        last += 1
        (last, "project add Cy --note={note}")
      }
      :set => (target, "project set {target} --note={note}")
      :remove => (target, "project remove {target}")
      :reprice => {
        _ = run(edit session, "cabinet reprice B0 2")
        for at, (is_readable, found) in fetched {
          is_damaged = not is_readable or before.bad_page_of(at + 1) is not none
          expect session.store.findings.passed_over.projects.has(ProjectId(at + 1)) == is_damaged
          if found is not none and not is_damaged { _ = edited.add(at + 1) }
        }

        continue
      }
    }

    if fetched.get(id - 1) is some((false, _)) {
      expect run(edit session, line) fails Fault.damaged(_)
    } else if before.bad_page_of(id) is some(number) {
      expect run(edit session, line) fails Fault.damaged(what)
        and what.starts_with("page {number} ")
    } else {
      _ = run(edit session, line) catch Refusal(_) { continue }
      _ = edited.add(id)
    }
  }

  // A number that's on one of these pages would be given out twice, now or later.
  var unlisted = List<Int>()
  for at, contents in before.rows {
    if contents.segments.any(segment => segment.project > fetched.size) { unlisted.push(at + 1) }
  }

  (drafts, is_adding) = (copy session.drafts, last > fetched.size)
  committed = session.commit() catch Fault(fault) {
    if fault == Fault.damaged("page 1 of space is too short") {
      // A page can't be added while the space map lacks those before it.
      expect before.rooms.size < before.rows.size
    } else {
      expect is_adding and unlisted.any(number => names_page(fault, number))
    }

    return
  }

  // A batch that adds a project hasn't passed over such a page, for room or in a repricing.
  skipped = committed.passed_over.projects.filter((id, _) => fetched[id - 1].0).values()
  for warning in committed.passed_over.pages + skipped {
    expect not (is_adding and unlisted.any(number => names_page(warning, number)))
  }

  after = survey()
  for at, contents in before.rows {
    is_passed_over = committed.passed_over.pages.any(fault => names_page(fault, at + 1))
    if is_passed_over { expect before.is_contradicted(at + 1) }
    if before.is_contradicted(at + 1) {
      expect after.rows[at] == contents and after.is_contradicted(at + 1)
    }
  }

  for at, found in fetch_each(last) {
    if edited.has(at + 1) {
      expect found == (true, drafts[ProjectId(at + 1)])
    } else {
      expect found == fetched[at]
    }
  }

  // That takes in the rows that the directory doesn't lead to, which may be the only ones.
  for id in 1..=12 {
    if edited.has(id) { continue }
    expect Set.of(after.rows_of(id).map(segment => segment.rows))
      == Set.of(before.rows_of(id).map(segment => segment.rows))
    expect after.rows_of(id).size == before.rows_of(id).size
  }
}
