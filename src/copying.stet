// Copies a store by reading all of its projects, and then saving them in a new one. Those are
// separate turns, so nobody waits for the copy to be written.
import ./audit { Totals }
import ./page { ProjectId }
import ./pager
import ./project { Project }
import ./redo { PageSize }
import ./store { Store }

// All that a copy takes from its original.
pub data Contents {
  page_size: PageSize,
  // One for each number that has been given out, from 1, with none for a removed project.
  projects: List<Project?>,
}

fn fetch_all(edit opened: Store) -> List<Project?> {
  var projects = List<Project?>()
  for id in 1..=opened.last_project() { projects.push(opened.fetch(id)) }
  projects
}

// Fails as `check` does.
pub fn read(folder: Path) -> Contents {
  var opened = store.open(folder, :reading)
  _ = audit.check(edit opened)
  Contents { page_size: opened.pages.page_size(), projects: fetch_all(edit opened) }
}

// Makes a new store that has these projects, and returns what `check` finds in it.
pub fn write(folder: Path, page_size: PageSize, projects: [Project?]) -> Totals {
  var made = store.prepare(folder, page_size)
  for at, slot in projects {
    id = ProjectId(at + 1)
    if slot is some(kept) { _ = made.save(id, kept) } else { made.remove(id) }
  }

  totals = audit.check(edit made)
  made.publish()
  totals
}
