// A writer's turn at a store, in which it makes any number of edits and then one commit.
part commit, repricing

import io
import ./grammar { Ref, Scope }
import ./page { ProjectId }
import ./pager { Fault, Home, Snapshot }
import ./project { Name, Note, Price, Project, Refusal, RepricedDesign }
import ./store { Move, PassedOver, Store }

// Projects are edited in memory and placed at the commit, so each is laid out once, however many
// edits it gets.
pub program_only type Session {
  store: Store,
  last_project: u32,
  // Later projects were added in this session.
  last_stored: u32,
  // The projects that have been edited, with none for a removed one. New ones are in number order.
  drafts: Map<ProjectId, Project?> = Map(),
}
  // No edit touches a page before the commit.
  claim every pub method { @store.has_only_read(old @store) }

pub fn begin(take home: Home) -> Session {
  var opened = Store(home.open(:writing))
  last_project = opened.last_project()
  Session { store: opened, last_project, last_stored: last_project }
}

pub fn Session.add_project(edit self, customer: Name, note: Note) -> ProjectId {
  id = ProjectId.of(Int(@last_project) + 1) else fail Fault.out_of_numbers
  @last_project = id
  @drafts[id] = Project(customer, note)
  id
}

// Gives this project a draft if it has none yet. It fails unless the project can be edited.
fn Session.draft(edit self, target: Ref) -> ProjectId {
  id = target.project_id(() => @last_project)
  if not @drafts.has(id) {
    @drafts[id] = @store.fetch(id, :to_edit) else fail Refusal.no_project(id)
  }

  if @drafts[id] is none { fail Refusal.no_project(id) }
  id
}

pub fn Session.change<E>(
  edit self,
  target: Ref,
  f: fn(ProjectId, edit Project) -> Text fails E,
) -> Text {
  id = @draft(target)
  edit found = @drafts[id] else panic("it has a draft, and isn't removed")
  f(id, edit found)
}

pub fn Session.remove_project(edit self, target: Ref) -> ProjectId {
  // It's fetched first, so that a missing or damaged project stops this edit as it would any other.
  id = @draft(target)
  @drafts[id] = none
  id
}
