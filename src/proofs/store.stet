part of store

proof fn follows_chain(pages: Snapshot, id: ProjectId, chain: [PageNumber], part: Int) {
  require is_chain(pages, id, chain), 0 <= part <= chain.size
  claim chain_from(pages, id, chain.get(part), part) == chain[part..]
  decreases chain.size - part

  if part < chain.size { follows_chain(pages, id, chain, part + 1) }
}

// A project has only one chain.
proof fn is_the_chain(pages: Snapshot, id: ProjectId, chain: [PageNumber]) {
  require is_chain(pages, id, chain)
  claim chain_of(pages, id) == chain
  claim pieces_of(pages, id).size == chain.size
  claim every part, number in chain {
    segment_on(pages, number, id)?.rows == pieces_of(pages, id)[part]
  }

  follows_chain(pages, id, chain, 0)
  unfold chain_of(pages, id)
  unfold pieces_of(pages, id)
}

proof fn has_a_home(pages: Snapshot, id: ProjectId) {
  require is_sound(pages)
  claim lives_on(pages, id, chain_of(pages, id)) and shares_only_whole(pages)

  unfold is_sound(pages)
}
