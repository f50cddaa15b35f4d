// Gives a code a new price in every project, and says in claims just what that does.
part of session

// A project in which some prices changed.
pub data Repriced { project: ProjectId, designs: List<RepricedDesign> }

// No page is contradicted, so a repricing has nothing to pass over.
spec fn Session.is_healthy(self) -> Bool {
  store.is_sound(@store.now()) and store.has_right_rooms(@store.now())
}

// This is the project as the session's edits have left it.
spec fn Session.has(self, id: ProjectId, current: Project?) -> Bool {
  if @drafts.get(id) is some(draft) {
    draft == current
  } else {
    store.holds(@store.now(), id, current)
  }
}

// The project was `was`, and now has the new prices. `reported` has the designs that changed.
spec fn Session.has_repriced(
  self,
  id: ProjectId,
  was: Project?,
  code: Name,
  price: Price,
  reported: [RepricedDesign],
) -> Bool {
  earlier = was else return @has(id, none) and reported.is_empty()
  @has(id, earlier.at_price(code, price))
    and project.is_reported(reported, earlier.designs, code, price)
}

spec fn designs_for(changed: [Repriced], id: ProjectId) -> List<RepricedDesign> {
  changed.first_where(entry => entry.project == id)?.designs else []
}

// That project may have been removed, but its number has to have been given out.
pub fn Session.first_in(self, scope: Scope) -> ProjectId {
  spec wanted = if scope.from is some(given) { given.number else @last_project } else { 1 }
  claim succeeds == (scope.from is none or 1 <= wanted <= @last_project)
  claim if succeeds { result == wanted }

  from = scope.from else return 1
  id = from.project_id(() => @last_project)
  if id > @last_project { fail Refusal.no_project(id) }
  id
}

pub fn Session.reprice(edit self, code: Name, price: Price, first: ProjectId) -> List<Repriced> {
  spec before = old self
  claim @store.has_only_read(before.store)

  // Whatever is damaged, a project is only touched if it's reported, and isn't before `first`.
  claim every id: ProjectId { id >= first or @drafts.get(id) == before.drafts.get(id) }
  claim if succeeds {
    every id: ProjectId {
      if designs_for(result, id).is_empty() { @drafts.get(id) == before.drafts.get(id) }
    }
  }

  // Each project that's reported has a change, and they're in number order.
  claim if succeeds {
    every at, entry in result {
      first <= entry.project <= @last_project
        and not entry.designs.is_empty()
        and every earlier in 0..at { result[earlier].project < entry.project }
    }
  }

  // Every project from `first` on is repriced, as the earlier edits left it.
  claim if succeeds and before.is_healthy() and @store.pages.is_steady {
    every id: ProjectId {
      every was: Project? {
        if first <= id <= @last_project and before.has(id, was) {
          @has_repriced(id, was, code, price, designs_for(result, id))
        }
      }
    }
  }

  var changed = List<Repriced>()
  for id in first..=@last_project {
    designs = @reprice_project(id, code, price)
    if not designs.is_empty() { changed.push(Repriced { project: id, designs }) }
  }

  changed
}

fn Session.reprice_project(
  edit self,
  id: ProjectId,
  code: Name,
  price: Price,
) -> List<RepricedDesign> {
  spec before = old self
  claim @store.has_only_read(before.store) and @last_project == before.last_project
  claim every other: ProjectId {
    other == id or @drafts.get(other) == before.drafts.get(other)
  }

  claim if succeeds and result.is_empty() { @drafts.get(id) == before.drafts.get(id) }
  claim if succeeds and before.is_healthy() and @store.pages.is_steady {
    every was: Project? {
      if before.has(id, was) { @has_repriced(id, was, code, price, result) }
    }
  }

  if edit @drafts.get(id) is some(draft) {
    edit edited = draft else return []
    return edited.reprice(code, price)
  }

  var stored = @store.fetch_or_pass_over(id) else return []
  designs = stored.reprice(code, price)

  // Every draft is held in memory and saved again, so a project that's unchanged doesn't get one.
  if not designs.is_empty() { @drafts[id] = stored }
  designs
}
