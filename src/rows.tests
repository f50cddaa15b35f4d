import ./project { Item }

test "a project reads back as it was written" (project: Project) {
  expect decode(encode(project).bytes) == project
}

test "the bounds mark off each design and each row" (project: Project) {
  encoded = encode(project)
  var rows: List<Row> = [:project(project.header)], firsts: List<Int> = [0]
  for design in project.designs {
    firsts.push(rows.size)
    rows.push(:design(design.id, design.title))
    for cabinet in design.cabinets { rows.push(:cabinet(cabinet)) }
  }

  bounds = encoded.row_bounds
  expect bounds.size == rows.size + 1 and bounds.last() == encoded.bytes.size
  for at, row in rows {
    expect encoded.bytes[bounds[at]..bounds[at + 1]] == bytes.encode(row)
  }

  expect encoded.design_bounds == (firsts + [rows.size]).map(at => bounds[at])
}

test "rows that have no parent are refused" {
  header = bytes.encode(Row.project(Header { customer: "Ada" }))
  design = bytes.encode(Row.design(1, "Oak"))
  cabinet = bytes.encode(Row.cabinet(Cabinet { id: 1, item: Item { code: "B600", price: 189 } }))
  expect decode(header + design + cabinet) is not none
  expect decode(header + cabinet) is none
  expect decode(design + cabinet) is none
  expect decode(header + design + header) is none
  expect decode(header + design + cabinet[..cabinet.size - 1]) is none
  expect decode([]) is none
}
