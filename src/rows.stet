// A project as it's stored: its own row, and then each design's row followed by that design's
// cabinets, in line order. A row's position is all that says whose child it is, so a cabinet has no
// reference that could dangle.
part proofs/rows

import bytes { Bytes }
import ./project { Cabinet, Design, Header, Name, Project }

type Row = project(Header) | design(id: Int, title: Name) | cabinet(Cabinet)
Row is Bytes { is_saved = true }

// A project's rows end to end. Each list of bounds rises from 0 to the size of `bytes`. The
// project's own row counts as a design in `design_bounds`.
pub data Encoded { bytes: List<u8>, design_bounds: List<Size>, row_bounds: List<Size> }

spec fn rises_to(bounds: [Size], end: Int) -> Bool {
  bounds.size > 0
    and bounds[0] == 0
    and bounds[bounds.size - 1] == end
    and every i in 0..bounds.size {
      every j in i..bounds.size { bounds[i] <= bounds[j] }
    }
}

// The bounds are in order, and each design is made of whole rows.
pub spec fn Encoded.has_nested_bounds(self) -> Bool {
  rises_to(@design_bounds, @bytes.size)
    and rises_to(@row_bounds, @bytes.size)
    and every bound in @design_bounds { @row_bounds.has(bound) }
}

spec fn cabinet_bytes(cabinet: Cabinet) -> List<u8> { bytes.written(Row.cabinet(cabinet)) }

spec fn design_bytes(design: Design) -> List<u8> {
  bytes.written(Row.design(design.id, design.title)) + design.cabinets.flat_map(cabinet_bytes)
}

// The project's own row, and then the rows of these designs.
spec fn bytes_of(header: Header, designs: [Design]) -> List<u8> {
  bytes.written(Row.project(header)) + designs.flat_map(design_bytes)
}

// The bytes that a project is stored as.
pub spec fn encoding(project: Project) -> List<u8> {
  opaque

  claim result.size > 0

  bytes_of(project.header, project.designs)
}

// Where the design at this index begins in those bytes, or past the last one, where they end.
pub spec fn design_start(project: Project, at: Int) -> Int {
  require 0 <= at <= project.designs.size

  bytes_of(project.header, project.designs[..at]).size
}

fn Encoded.add(edit self, row: Row) {
  bytes.encode_to(row, edit @bytes)
  @row_bounds.push(@bytes.size)
}

pub fn encode(project: Project) -> Encoded {
  claim result.bytes == encoding(project)
  claim result.has_nested_bounds()

  // The design bounds are just where the designs begin and end.
  claim result.design_bounds.size == project.designs.size + 2
  claim every at in 0..=project.designs.size {
    result.design_bounds[at + 1] == design_start(project, at)
  }

  var encoded = Encoded { bytes: [], design_bounds: [0], row_bounds: [0] }
  encoded.add(:project(project.header))
  encoded.design_bounds.push(encoded.bytes.size)
  for done, design in project.designs {
    invariant encoded.bytes == bytes_of(project.header, project.designs[..done])
    invariant encoded.has_nested_bounds() and encoded.design_bounds.size == done + 2
    invariant every at in 0..=done { encoded.design_bounds[at + 1] == design_start(project, at) }

    encoded.add(:design(design.id, design.title))
    spec before = encoded
    for line, cabinet in design.cabinets {
      invariant encoded.bytes == before.bytes + design.cabinets[..line].flat_map(cabinet_bytes)

      encoded.add(:cabinet(cabinet))
    }

    encoded.design_bounds.push(encoded.bytes.size)
  }

  encoded
}

// Returns none unless these are the rows of exactly one project.
pub fn decode(stored: [u8]) -> Project? {
  // A project reads back as it was written.
  claim every project: Project {
    if stored == encoding(project) { result == project }
  }

  prove every project: Project {
    if stored == encoding(project) {
      is_next(stored, 0, :project(project.header), [], project.designs)
    }
  } by {
    reading_starts(stored, project)
  }

  var at = 0
  :project(header) = try bytes.try_decode_at<Row>(stored, edit at) else return none
  var designs = List<Design>()
  while at < stored.size {
    invariant every project: Project {
      if stored == encoding(project) {
        header == project.header and has_read(stored, at, designs, project.designs)
      }
    }

    prove every project: Project {
      if stored == encoding(project) { can_go_on(stored, at, designs, project.designs) }
    } by {
      reading_goes_on(stored, at, designs, project.designs)
    }

    match try bytes.try_decode_at<Row>(stored, edit at) {
      :project(_) => return none
      :design(id, title) => designs.push(Design { id, title })
      :cabinet(cabinet) => {
        edit design = designs.last() else return none
        design.cabinets.push(cabinet)
      }
    }
  }

  prove every project: Project {
    if stored == encoding(project) { designs == project.designs }
  } by {
    reading_ends(stored, at, designs, project.designs)
  }

  Project.of(header, designs)
}
