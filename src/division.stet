// Decides where a project's rows are divided between pages.
import ./rows { Encoded }

// Whether `at` is in the middle of a span that would have fitted on one page. The spans lie between
// neighboring bounds.
spec fn cuts_needlessly(at: Int, bounds: [Size], capacity: Int) -> Bool {
  any i in 1..bounds.size {
    bounds[i - 1] < at < bounds[i] and bounds[i] - bounds[i - 1] <= capacity
  }
}

// Returns the start of the span that holds the byte at `at`, if all of that span fits on a page.
fn start_if_fits(bounds: [Size], at: Int, capacity: Size) -> Size? {
  next = bounds.partition_point(bound => bound <= at)
  if not (0 < next < bounds.size) or bounds[next] - bounds[next - 1] > capacity { return none }
  bounds[next - 1]
}

// Returns where the piece that begins at `start` ends. It takes all that it can without cutting a
// design that fits on a page, or, inside a larger design, a row that does.
fn piece_end(project: Encoded, start: Size, capacity: Size) -> Size {
  require capacity > 0, start < project.bytes.size
  claim start < result <= min(start + capacity, project.bytes.size)
  claim if project.bytes.size - start <= capacity { result == project.bytes.size }
  claim if project.has_nested_bounds() {
    not cuts_needlessly(result, project.design_bounds, capacity)
  }

  limit = start + capacity
  if limit >= project.bytes.size { return project.bytes.size }
  start_if_fits(project.design_bounds, limit, capacity)
    else start_if_fits(project.row_bounds, limit, capacity)
    else limit
}

// Returns the bytes for each of the project's pages, in order.
pub fn divide(project: Encoded, capacity: Size) -> List<List<u8>> {
  require capacity > 0

  // Nothing is lost, repeated or reordered.
  claim joined_end_to_end(result) == project.bytes
  claim every piece in result { 0 < piece.size <= capacity }

  // A project that's small enough for one page gets one page.
  claim if 0 < project.bytes.size <= capacity { result.size == 1 }

  // No page ends in the middle of a design that would fit on one.
  claim if project.has_nested_bounds() {
    every count in 0..=result.size {
      not cuts_needlessly(joined_end_to_end(result[..count]).size, project.design_bounds, capacity)
    }
  }

  var pieces = List<List<u8>>(), start: Size = 0
  while start < project.bytes.size {
    end = piece_end(project, start, capacity)
    pieces.push(copy project.bytes[start..end])
    start = end
  }

  pieces
}
