import ./project { Item, Name, Project }

// A project whose designs have this many cabinets. On pages of 512 bytes, 17 fit on one.
pub fn kitchen(cabinet_counts: [Int]) -> Project {
  var made = Project("Ada")
  for count in cabinet_counts {
    design = made.add_design("Oak")
    for line in 0..count {
      _ = made.add_cabinet(design, Item { code: Name("B{line}"), price: 189 }) catch _ {
        panic("the design was just added")
      }
    }
  }

  made
}
