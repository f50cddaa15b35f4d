// A project whose designs have rows of these sizes.
fn shaped(designs: [List<Int>]) -> Encoded {
  var project = Encoded { bytes: [], design_bounds: [0], row_bounds: [0] }
  for design in designs {
    for size in design {
      project.bytes.grow_by(size, u8.wrap(project.row_bounds.size))
      project.row_bounds.push(project.bytes.size)
    }

    project.design_bounds.push(project.bytes.size)
  }

  project
}

fn piece_sizes(designs: [List<Int>]) -> List<Int> {
  divide(shaped(designs), 10).map(piece => piece.size)
}

// A project that fills a page exactly, and one that's a byte larger.
expect piece_sizes([[2], [2, 2], [2, 2]]) == [10]
expect piece_sizes([[2], [2, 2], [2, 3]]) == [6, 5]

// A design that fills a page exactly, one that's larger, and a row that's larger.
expect piece_sizes([[2], [5, 5], [1]]) == [2, 10, 1]
expect piece_sizes([[2], [5, 5, 1], [1]]) == [7, 7]
expect piece_sizes([[2], [1, 25], [3]]) == [10, 10, 8, 3]

type RowSize = Int where 1 <= it <= 12

test "matches filling pages with whole designs, or else whole rows" (designs: List<List<RowSize>>) {
  var blocks = List<Int>()
  for design in designs {
    if design.sum() <= 10 {
      if not design.is_empty() { blocks.push(design.sum()) }
      continue
    }

    for size in design {
      if size <= 10 { blocks.push(size) } else { blocks.grow_by(size, 1) }
    }
  }

  var pages = List<Int>()
  for block in blocks {
    if edit pages.last() is some(used) and used + block <= 10 {
      used += block
    } else {
      pages.push(block)
    }
  }

  expect piece_sizes(designs.map(design => design.map(size => Int(size)))) == pages
}
