part of page

proof fn parses_joined(front: [u8], back: [u8]) {
  require parsed(front) is not none,
    parsed(back) is not none,
    front.size + back.size <= Size.max_items()
  claim parsed(front + back) == (parsed(front) else []) + (parsed(back) else [])
  decreases front.size

  if first_segment(front) is some(first) {
    end = segment_header_size + first.rows.size
    prove first_segment(front + back) == first
    parses_joined(front[end..], back)
  }
}
