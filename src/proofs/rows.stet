part of rows

// Whether `found` is what the first rows of `whole` make. Its last design may lack some cabinets.
spec fn is_begun(found: [Design], whole: [Design]) -> Bool {
  if found.size > whole.size { return false }
  begun = found.last() else return true
  last = found.size - 1
  found[..last] == whole[..last]
    and begun.id == whole[last].id
    and begun.title == whole[last].title
    and begun.cabinets.is_prefix_of(whole[last].cabinets)
}

// The cabinets that the last design lacks.
spec fn lacking(found: [Design], whole: [Design]) -> List<Cabinet> {
  require is_begun(found, whole)

  begun = found.last() else return []
  whole[found.size - 1].cabinets[begun.cabinets.size..]
}

spec fn unread(found: [Design], whole: [Design]) -> List<u8> {
  require is_begun(found, whole)

  lacking(found, whole).flat_map(cabinet_bytes) + whole[found.size..].flat_map(design_bytes)
}

// The rows of `whole` end the stored bytes, and those before `at` have made `found`.
spec fn has_read(stored: [u8], at: Int, found: [Design], whole: [Design]) -> Bool {
  opaque
  0 <= at <= stored.size and is_begun(found, whole) and stored[at..] == unread(found, whole)
}

// The row is at `at`, and reading it makes `found`.
spec fn is_next(stored: [u8], at: Int, row: Row, found: [Design], whole: [Design]) -> Bool {
  end = at + bytes.written(row).size
  0 <= at <= end <= stored.size
    and stored[at..end] == bytes.written(row)
    and has_read(stored, end, found, whole)
}

spec fn with_cabinet(found: [Design], cabinet: Cabinet) -> List<Design> {
  require found.size > 0, found[found.size - 1].cabinets.size < 1 << 48

  last = found[found.size - 1]
  found.with_item_at(found.size - 1, Design { ..last, cabinets: last.cabinets + [cabinet] })
}

// The row at `at` is the cabinet or the design that has to come next.
spec fn can_go_on(stored: [u8], at: Int, found: [Design], whole: [Design]) -> Bool {
  if not is_begun(found, whole) { return false }
  if lacking(found, whole).first() is some(cabinet) {
    return is_next(stored, at, :cabinet(cabinet), with_cabinet(found, cabinet), whole)
  }

  Design { id, title, .. } = whole.get(found.size) else return false
  is_next(stored, at, :design(id, title), found + [Design { id, title }], whole)
}

proof fn reading_starts(stored: [u8], project: Project) {
  require stored == encoding(project)
  claim is_next(stored, 0, :project(project.header), [], project.designs)
}

proof fn reading_goes_on(stored: [u8], at: Int, found: [Design], whole: [Design]) {
  require has_read(stored, at, found, whole), at < stored.size
  claim can_go_on(stored, at, found, whole)

  if lacking(found, whole).first() is some(cabinet) {
    next = with_cabinet(found, cabinet)
    prove lacking(found, whole) == [cabinet] + lacking(next, whole)
  }
}

proof fn reading_ends(stored: [u8], at: Int, found: [Design], whole: [Design]) {
  require has_read(stored, at, found, whole), at >= stored.size
  claim found == whole
}
