part of project

// A number that's counted once is at one index.
proof fn has_one_design(designs: [Design], id: Int) {
  require designs.count(design => design.id == id) <= 1
  claim every j in 0..designs.size {
    every i in 0..j { designs[i].id != id or designs[j].id != id }
  }
}

// Filtering out a number that's counted once takes out just that line.
proof fn is_only_line(designs: [Design], at: Int, index: Int, id: Int) {
  require 0 <= at < designs.size, 0 <= index < designs[at].cabinets.size
  require designs[at].cabinets[index].id == id
  require designs.sum(design => design.cabinets.count(cabinet => cabinet.id == id)) <= 1
  claim lines_except(designs[at].cabinets, id) == designs[at].cabinets.without(index)
  claim every other, design in designs {
    other == at or lines_except(design.cabinets, id) == design.cabinets
  }
}

// Cabinets that are numbered in a run have each of its numbers once.
proof fn counts_run(cabinets: [Cabinet], last: Int, id: Int) {
  require every at, cabinet in cabinets { cabinet.id == last + at + 1 }
  claim cabinets.count(cabinet => cabinet.id == id) == Int(last < id <= last + cabinets.size)
}
