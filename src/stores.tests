// Helps tests to change the store in the folder "s".
import ./page { ProjectId }
import ./pager
import ./project { Project }
import ./samples { kitchen }
import ./store { Move, Store }

pub fn checkpoint() {
  var pages = pager.open("s", :writing)
  pages.checkpoint()
}

// Leaves every page in its file.
pub fn commit_and_checkpoint(take opened: Store) {
  expect opened.commit() is none
  checkpoint()
}

pub fn save_or_remove(edit opened: Store, id: ProjectId, slot: Project?) -> List<Move> {
  if slot is some(kept) { return opened.save(id, kept) }
  opened.remove(id)
  []
}

// A place in the list of projects, from 0. One that's past the end stands for a new project.
pub type Slot = Int where 0 <= it <= 7

// How many cabinets a design has.
pub type Count = Int where 0 <= it <= 24

pub type Step = save(Slot, List<Count>) | save_small(Slot, Count) | remove(Slot) | reopen

// Takes this step in a plain list of projects. Returns the one that it changed, or none to reopen.
pub fn Step.take_in(self, edit model: List<Project?>) -> ProjectId? {
  change: (Slot, Project?) = match self {
    :save(slot, counts) => (slot, some(kitchen(counts.first_items(4))))
    :save_small(slot, count) => (slot, some(kitchen([count / 2])))
    :remove(slot) => (slot, none)
    :reopen => return none
  }

  index = min(change.0, model.size)
  model.grow_to(index + 1, none)
  model[index] = change.1
  ProjectId(index + 1)
}
