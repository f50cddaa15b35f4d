// Design 1 has cabinets 1, 2 and 3, and design 2 has cabinet 4.
fn oak_and_gloss() -> Project {
  var project = Project("Ada")
  _ = project.add_design("Oak")
  _ = project.add_design("Gloss")
  for design in [1, 1, 1, 2] {
    _ = project.add_cabinet(design, Item { code: "B600", price: 189 })
  }

  project
}

fn Project.ids(self) -> Text {
  "{@designs.map(design => (design.id, design.cabinets.map(cabinet => cabinet.id)))}"
}

test "a cabinet is added at the line that's asked for" {
  var project = oak_and_gloss()
  expect project.add_cabinet(1, Item { code: "W300", price: 75 }, 1) == 5
  expect project.add_cabinet(1, Item { code: "W300", price: 75 }, 5) == 6
  expect project.ids() == "[(1, [5, 1, 2, 3, 6]), (2, [4])]"
}

test "a moved cabinet leaves its old place" {
  var project = oak_and_gloss()
  project.move_cabinet(1, 1, 3)
  expect project.ids() == "[(1, [2, 3, 1]), (2, [4])]"
  project.move_cabinet(3, 2, 1)
  project.move_cabinet(2, 2)
  expect project.ids() == "[(1, [1]), (2, [3, 4, 2])]"
}

test "a refused edit changes nothing" {
  var project = oak_and_gloss()
  expect project.move_cabinet(1, 1, 4) fails :no_line(4, 3)
  expect project.move_cabinet(1, 3) fails :no_design(3)
  expect project.move_cabinet(5, 1) fails :no_cabinet(5)
  expect project.add_cabinet(2, Item { code: "W300", price: 75 }, 3) fails :no_line(3, 2)
  expect project.copy_design(0, "Ash") fails :no_design(0)
  expect project == oak_and_gloss()
}

test "a design takes its cabinets with it, and their numbers aren't used again" {
  var project = oak_and_gloss()
  project.remove_design(2)
  expect project.remove_cabinet(4) fails :no_cabinet(4)
  expect project.copy_design(1, "Ash") == 3
  expect project.ids() == "[(1, [1, 2, 3]), (3, [5, 6, 7])]"
}

test "repricing takes just that code, and counts just the lines that change" {
  var project = oak_and_gloss()
  project.edit_cabinet(1, (edit item) => { item.quantity = 3 })
  project.edit_cabinet(2, (edit item) => { item.code = each("b600", "B60", "B600-SHK", "B600 ") })
  for id in [3, 4] {
    project.edit_cabinet(id, (edit item) => { item.price = 200 })
  }

  var expected = copy project
  expected.edit_cabinet(1, (edit item) => { item.price = 200 })
  expect project.reprice("B600", 200)
    == [RepricedDesign { id: 1, cabinets: 1, was: 95_600, now: 98_900 }]
  expect project.reprice("B600", 200).is_empty() and project == expected
}

test "a design whose prices changed is reported, though its total didn't" {
  var project = oak_and_gloss()
  project.edit_cabinet(1, (edit item) => { item.price = 188 })
  project.edit_cabinet(2, (edit item) => { item.price = 190 })
  expect project.reprice("B600", 189)
    == [RepricedDesign { id: 1, cabinets: 2, was: 56_700, now: 56_700 }]
}

test "a cabinet in two places is noticed" {
  var project = oak_and_gloss()
  expect project.has_distinct_ids()
  project.designs[1].cabinets[0].id = each(0, 2, 5)
  expect not project.has_distinct_ids()
}

test "a name is one line, and isn't blank" {
  expect Name.of("Zoë O'Neil") is not none
  expect Name.of(each("", "  ", "a\nb", "a\tb")) is none
}
