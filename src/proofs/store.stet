part of store

proof fn follows_chain(pages: Snapshot, id: ProjectId, chain: [PageNumber], part: Int) {
  require is_chain(pages, id, chain), 0 <= part <= chain.size
  claim chain_from(pages, id, chain.get(part), part) == chain[part..]
  decreases chain.size - part

  if part < chain.size { follows_chain(pages, id, chain, part + 1) }
}

// A project has only one chain.
proof fn is_the_chain(pages: Snapshot, id: ProjectId, chain: [PageNumber]) {
  require is_chain(pages, id, chain)
  claim chain_of(pages, id) == chain
  claim pieces_of(pages, id).size == chain.size
  claim every part, number in chain {
    segment_on(pages, number, id)?.rows == pieces_of(pages, id)[part]
  }

  follows_chain(pages, id, chain, 0)
}

proof fn lives_on_its_chain(pages: Snapshot, id: ProjectId) {
  require is_sound(pages)
  claim lives_on(pages, id, chain_of(pages, id)) and shares_only_whole(pages)
}

// In a healthy store, the other pages confirm every page, and only whole projects share one.
proof fn is_healthy_page(pages: Snapshot, number: PageNumber, contents: Page) {
  require is_sound(pages), has_right_rooms(pages), is_on_page(pages, number, contents)
  claim is_confirmed(pages, number) and not contents.is_wrongly_shared()

  prove every id: ProjectId { lives_on(pages, id, chain_of(pages, id)) }
  prove every segment in contents.segments { segment_on(pages, number, segment.project) == segment }
  prove shares_only_whole(pages)
}

// What `contradiction` asks of the two lists is just what it takes to confirm a page.
proof fn confirms(pages: Snapshot, number: PageNumber, contents: Page) {
  require is_read_as(pages, number, contents)
  claim is_confirmed(pages, number)
    == (page_list.entry(pages, :space, number) == contents.room(pages.space)
      and every id in contents.first_parts() { page_list.entry(pages, :directory, id) == number })
}

spec fn is_untouched(after: Snapshot, before: Snapshot, id: ProjectId) -> Bool {
  first_page(after, id) == first_page(before, id) and every number: PageNumber {
    segment_on(after, number, id) == segment_on(before, number, id)
  }
}

// The project has the pieces that it had, though they may have moved.
spec fn is_kept(after: Snapshot, before: Snapshot, id: ProjectId) -> Bool {
  opaque
  lives_on(after, id, chain_of(after, id)) and pieces_of(after, id) == pieces_of(before, id)
}

proof fn untouched_is_kept(after: Snapshot, before: Snapshot, id: ProjectId) {
  require is_sound(before), is_untouched(after, before, id)
  claim is_kept(after, before, id)

  is_the_chain(before, id, chain_of(before, id))
  is_the_chain(after, id, chain_of(before, id))
}

// A whole project's page is its only one.
proof fn whole_has_one_page(pages: Snapshot, id: ProjectId, number: PageNumber) {
  require is_sound(pages), segment_on(pages, number, id) is some(segment) and segment.is_whole()
  claim lives_on(pages, id, [number])
}

proof fn moved_is_kept(
  after: Snapshot,
  before: Snapshot,
  id: ProjectId,
  from: PageNumber,
  to: PageNumber,
) {
  require lives_on(before, id, [from]), lives_on(after, id, [to])
  require segment_on(after, to, id) == segment_on(before, from, id)
  claim is_kept(after, before, id)

  is_the_chain(before, id, [from])
}

// What a save has to show of its own project and of the others.
proof fn replaces(
  after: Snapshot,
  before: Snapshot,
  id: ProjectId,
  chain: [PageNumber],
  pieces: [List<u8>],
) {
  require is_sound(before),
    shares_only_whole(after),
    lives_on(after, id, chain),
    chain.size == pieces.size
  require every part, number in chain { segment_on(after, number, id)?.rows == pieces[part] }
  require every other: ProjectId {
    other == id or is_untouched(after, before, other) or is_kept(after, before, other)
  }

  claim is_replaced(after, before, id, pieces)

  is_the_chain(after, id, chain)
  prove every other: ProjectId { other == id or is_kept(after, before, other) } by {
    untouched_is_kept(after, before, other)
  }
}

// The segment has taken the place of all of its project's rows, and then `leaver` has left the
// page.
spec fn is_put(
  after: Snapshot,
  before: Snapshot,
  segment: Segment,
  first: PageNumber,
  leaver: Segment?,
) -> Bool {
  has_same_directory(after, before) and every number: PageNumber {
    every id: ProjectId {
      segment_on(after, number, id)
        == if number == first and id == leaver?.project {
          none
        } else if id != segment.project {
          segment_on(before, number, id)
        } else if number == first {
          some(segment)
        } else {
          none
        }
    }
  }
}

proof fn arrives(after: Snapshot, before: Snapshot, segment: Segment, first: PageNumber) {
  require is_found_on(before, segment.project, []),
    segment.is_whole(),
    is_lodged(after, before, segment, first)
  claim is_replaced(after, before, segment.project, [segment.rows])

  replaces(after, before, segment.project, [first], [segment.rows])
}

proof fn stays(after: Snapshot, before: Snapshot, segment: Segment, first: PageNumber) {
  require is_sound(before), chain_of(before, segment.project).first() == first, segment.is_whole()
  require is_put(after, before, segment, first, none)
  claim is_replaced(after, before, segment.project, [segment.rows])

  replaces(after, before, segment.project, [first], [segment.rows])
}

proof fn evicts(
  after: Snapshot,
  between: Snapshot,
  before: Snapshot,
  segment: Segment,
  first: PageNumber,
  leaver: Segment,
  to: PageNumber,
) {
  require is_sound(before), chain_of(before, segment.project).first() == first, segment.is_whole()
  require leaver
    == if leaver.project == segment.project {
      some(segment)
    } else {
      segment_on(before, first, leaver.project)
    }

  require is_put(between, before, segment, first, leaver), is_lodged(after, between, leaver, to)
  claim is_replaced(after, before, segment.project, [segment.rows])

  lives_on_its_chain(before, segment.project)
  prove shares_only_whole(between)
  prove shares_only_whole(after)
  if leaver.project == segment.project {
    replaces(after, before, segment.project, [to], [segment.rows])
  } else {
    whole_has_one_page(before, leaver.project, first)
    moved_is_kept(after, before, leaver.project, first, to)
    replaces(after, before, segment.project, [first], [segment.rows])
  }
}

// These are all of the project's pages, each once, and no other project is on any of them.
spec fn is_set_aside(pages: Snapshot, id: ProjectId, numbers: [PageNumber]) -> Bool {
  (every j in 0..numbers.size {
    every i in 0..j { numbers[i] != numbers[j] }
  })
    and (every number in numbers {
      every other: ProjectId { other == id or segment_on(pages, number, other) is none }
    })
    and every number: PageNumber { segment_on(pages, number, id) is none or numbers.has(number) }
}

spec fn has_same_neighbors(after: Snapshot, before: Snapshot, id: ProjectId) -> Bool {
  every other: ProjectId { other == id or is_untouched(after, before, other) }
}

// The first `count` of these pages have their pieces, and each leads to the next.
spec fn has_pieces(
  pages: Snapshot,
  id: ProjectId,
  numbers: [PageNumber],
  pieces: [List<u8>],
  count: Int,
) -> Bool {
  count <= numbers.size and count <= pieces.size and every part in 0..count {
    segment_on(pages, numbers[part], id) is some(segment)
      and segment.part == part
      and segment.next == numbers.get(part + 1)
      and segment.rows == pieces[part]
  }
}

proof fn spreads(
  after: Snapshot,
  before: Snapshot,
  id: ProjectId,
  to: [PageNumber],
  pieces: [List<u8>],
) {
  require is_sound(before), has_same_neighbors(after, before, id), is_set_aside(after, id, to)
  require to.size == pieces.size,
    has_pieces(after, id, to, pieces, to.size),
    first_page(after, id) == to.first()
  claim is_replaced(after, before, id, pieces)

  replaces(after, before, id, to, pieces)
}
