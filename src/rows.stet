// A project as it's stored: its own row, and then each design's row followed by that design's
// cabinets, in line order. A row's position is all that says whose child it is, so a cabinet has no
// reference that could dangle.
import bytes { Bytes }
import ./project { Cabinet, Design, Header, Name, Project }

type Row = project(Header) | design(id: Int, title: Name) | cabinet(Cabinet)
Row is Bytes { is_saved = true }

// A project's rows end to end. Each list of bounds rises from 0 to the size of `bytes`. The
// project's own row counts as a design in `design_bounds`.
pub data Encoded { bytes: List<u8>, design_bounds: List<Size>, row_bounds: List<Size> }

spec fn rises_to(bounds: [Size], end: Int) -> Bool {
  bounds.size > 0
    and bounds[0] == 0
    and bounds[bounds.size - 1] == end
    and every i in 0..bounds.size {
      every j in i..bounds.size { bounds[i] <= bounds[j] }
    }
}

// The bounds are in order, and each design is made of whole rows.
pub spec fn Encoded.has_nested_bounds(self) -> Bool {
  rises_to(@design_bounds, @bytes.size)
    and rises_to(@row_bounds, @bytes.size)
    and every bound in @design_bounds { @row_bounds.has(bound) }
}

fn Encoded.add(edit self, row: Row) {
  bytes.encode_to(row, edit @bytes)
  @row_bounds.push(@bytes.size)
}

pub fn encode(project: Project) -> Encoded {
  claim result.has_nested_bounds()

  var encoded = Encoded { bytes: [], design_bounds: [0], row_bounds: [0] }
  encoded.add(:project(project.header))
  encoded.design_bounds.push(encoded.bytes.size)
  for design in project.designs {
    encoded.add(:design(design.id, design.title))
    for cabinet in design.cabinets { encoded.add(:cabinet(cabinet)) }
    encoded.design_bounds.push(encoded.bytes.size)
  }

  encoded
}

// Returns none unless these are the rows of exactly one project.
pub fn decode(stored: [u8]) -> Project? {
  var at = 0
  :project(header) = try bytes.try_decode_at<Row>(stored, edit at) else return none
  var designs = List<Design>()
  while at < stored.size {
    match try bytes.try_decode_at<Row>(stored, edit at) {
      :project(_) => return none
      :design(id, title) => designs.push(Design { id, title })
      :cabinet(cabinet) => {
        edit design = designs.last() else return none
        design.cabinets.push(cabinet)
      }
    }
  }

  Project.of(header, designs)
}
