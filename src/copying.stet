// Copies a store by reading all of its projects, and then saving them in a new one. Those are
// separate turns, so nobody waits for the copy to be written.
import ./audit { Totals }
import ./page { ProjectId }
import ./pager { Snapshot }
import ./project { Project }
import ./redo { PageSize }
import ./store { Store }

// All that a copy takes from its original.
pub data Contents {
  page_size: PageSize,
  // One for each number that has been given out, from 1, with none for a removed project.
  projects: List<Project?>,
}

spec fn numbered(projects: [Project?], id: ProjectId) -> Project? {
  if id <= projects.size { projects[id - 1] } else { none }
}

fn fetch_all(edit opened: Store) -> List<Project?> {
  spec before = (old opened).now()

  // Each project is found under its own number, and no other number has one.
  claim if succeeds and opened.pages.is_steady and store.is_sound(before) {
    every id: ProjectId {
      every expected: Project? {
        if store.holds(before, id, expected) { numbered(result, id) == expected }
      }
    }
  }

  var projects = List<Project?>()
  for id in 1..=opened.last_project() { projects.push(opened.fetch(id)) }

  projects
}

// Fails as `check` does.
pub fn read(folder: Path) -> Contents {
  claim if succeeds { audit.check returned _ }
  claim before store.open(_, access) { access is :reading }
  claim never uses files except [store.open, pager.Pager.read]

  var opened = store.open(folder, :reading)
  _ = audit.check(edit opened)
  Contents { page_size: opened.pages.page_size(), projects: fetch_all(edit opened) }
}

// The store is sound, and has just these projects, each divided between pages by the rules.
spec fn has_just(pages: Snapshot, projects: [Project?]) -> Bool {
  store.is_sound(pages) and every id: ProjectId {
    store.holds(pages, id, numbered(projects, id))
      and if numbered(projects, id) is some(kept) { store.is_laid_out(pages, id, kept) }
  }
}

// Makes a new store that has these projects, and returns what `check` finds in it.
pub fn write(folder: Path, page_size: PageSize, projects: [Project?]) -> Totals {
  claim if succeeds { Store.publish returned _ }
  claim before Store.publish(_) { audit.check returned _ }
  claim before Store.publish(made) {
    if made.pages.is_steady { has_just(made.now(), projects) }
  }

  var made = store.prepare(folder, page_size)
  for at, slot in projects {
    invariant if made.pages.is_steady { has_just(made.now(), projects[..at]) }

    id = ProjectId(at + 1)
    if slot is some(kept) { _ = made.save(id, kept) } else { made.remove(id) }
  }

  totals = audit.check(edit made)
  made.publish()
  totals
}
