// Saves a session's drafts, and commits them together.
part of session

pub data Committed {
  moves: List<Move>,
  passed_over: PassedOver = PassedOver {},
  // Why the log couldn't be tidied after the edits were saved.
  warning: io.Error?,
}

// Joins each project's moves into one, and leaves out a project that ended up where it began.
fn joined(moves: [Move]) -> List<Move> {
  var by_project = Map<ProjectId, Move>()
  for move in moves { by_project.get_or_insert(move.project, move).to = move.to }
  by_project.values().filter(move => move.from != move.to)
}

// The store is sound, and has each draft that isn't still waiting. The others are as they were.
spec fn has_drafts(
  after: Snapshot,
  before: Snapshot,
  drafts: Map<ProjectId, Project?>,
  waiting: SpecMap<ProjectId, Project?>,
) -> Bool {
  store.is_sound(after) and every id: ProjectId {
    if drafts.get(id) is some(draft) and not waiting.has(id) {
      store.holds(after, id, draft)
    } else {
      store.pieces_of(after, id) == store.pieces_of(before, id)
    }
  }
}

pub fn Session.commit(take self) -> Committed {
  spec start = (old @store).now()

  // What's committed is every edited project as it was drafted, and every other as it was.
  claim if succeeds { Store.commit returned _ }
  claim before Store.commit(saved) {
    if saved.pages.is_steady and store.is_sound(start) {
      has_drafts(saved.now(), start, old @drafts, SpecMap())
    }
  }

  drafts = take @drafts
  var opened = take @store, moves = List<Move>()
  for id, draft in drafts {
    invariant if opened.pages.is_steady and store.is_sound(start) {
      has_drafts(opened.now(), start, drafts, _rest)
    }

    if draft is some(edited) { moves.append(opened.save(id, edited)) } else { opened.remove(id) }
  }

  if @last_project > @last_stored { opened.check_new_numbers_are_free(@last_stored) }

  // One save can push out a project that this session added, or that it goes on to move or remove.
  reported = joined(moves).filter(move => {
    move.project <= @last_stored and drafts.get(move.project) is not some(none)
  })

  Committed { moves: reported, passed_over: opened.findings.passed_over, warning: opened.commit() }
}
