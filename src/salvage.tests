import io
import random
import system { FakeDisk }
import ./harms { put_back, spoil }
import ./old_copies
import ./report
import ./samples { kitchen }
import ./stores { Count, commit_and_checkpoint, save_or_remove }

with Fs, Disk, FileInfo, FileControl = FakeDisk.new()

// Saves or removes each of these projects, and empties the log.
fn change(changes: [(Int, Project?)]) {
  var opened = store.open("s", :writing)
  for (number, slot) in changes { _ = save_or_remove(edit opened, ProjectId(number), slot) }
  commit_and_checkpoint(opened)
}

fn make_store(projects: [Project?]) {
  pager.create("s", 512)
  change(List.filled_by(projects.size, at => (at + 1, projects[at])))
}

fn rescued() -> Rescue { rescue(pager.read_remains("s")) }

test "whichever pages are damaged, each project is rescued whole or its loss is said" (
  early: [(Bool, Count, Count); 4],
  late: [(Bool, Count, Count); 3],
  damaged_rows: List<u8>,
  is_directory_damaged: [Bool; 2],
) {
  // The early ones are on page 1 of the directory, and the late ones on page 2.
  var model = List<Project?>()
  for (is_kept, first, second) in early[..] + late[..] {
    if model.size == early.size { model.grow_to(126, none) }
    model.push(if is_kept { kitchen([first, second / 2]) } else { none })
  }

  model.push(kitchen([]))
  make_store(model)
  var reader = store.open("s", :reading), places = List<List<PageNumber>>()
  for id in 1..=reader.last_project() { places.push(reader.pages_of(id)) }
  page_count = Int(reader.pages.page_count(:rows))
  _ = take reader

  damaged = damaged_rows.first_items(3).map(number => Int(number) % page_count + 1)
  for number in damaged { spoil("rows", number) }
  for at, is_damaged in is_directory_damaged {
    if is_damaged { spoil("directory", at + 1) }
  }

  io.remove("s/space")

  var expected = Rescue { projects: model, losses: Losses {} }
  for at, pages in places {
    harmed = pages.count(number => damaged.has(number))
    if harmed == 0 { continue }
    expected.projects[at] = none
    is_traceless = harmed == pages.size and is_directory_damaged[at / 126]
    if not is_traceless { expected.losses.projects.push(ProjectId(at + 1)) }
  }

  expected.losses.may_have_others = is_directory_damaged.has(true) and not damaged.is_empty()
  if is_directory_damaged[1] { expected.projects.grow_to(252, none) }
  expect rescued() == expected
}

test "a project that's on two pages is only rescued if the directory says which is right" {
  make_store([kitchen([1]), kitchen([8])])
  earlier = io.read("s/rows")
  change([(2, kitchen([16]))])
  put_back("rows", earlier, [1])

  // Page 1 has both old projects, and page 2 has the new project 2.
  expect rescued()
    == Rescue { projects: [kitchen([1]), kitchen([16])], losses: Losses { out_of_date: [1] } }
  spoil("directory", 1)
  expect rescued().projects[..2] == [kitchen([1]), none]
  expect rescued().losses == Losses { projects: [2], out_of_date: [1] }
}

test "a project that has a part left over isn't rescued without the directory" {
  make_store([kitchen([10, 10])])
  earlier = io.read("s/rows")
  change([(1, kitchen([10, 10, 10]))])
  put_back("rows", earlier, [1, 2])
  spoil("directory", 1)
  expect rescued() == Rescue { projects: List.filled(126, none), losses: Losses { projects: [1] } }
}

test "a project that has a cabinet in two places is lost" {
  var moved = kitchen([10, 10])
  make_store([moved])
  earlier = io.read("s/rows")
  moved.move_cabinet(1, 2, none)
  change([(1, moved)])
  put_back("rows", earlier, [1])
  if each(true, false) { spoil("directory", 1) }
  expect rescued().projects[0] is none and rescued().losses == Losses { projects: [1] }
}

test "a project that an old directory lacks is lost, and its number isn't used again" {
  make_store([kitchen([1])])
  earlier = io.read("s/directory")
  change([(2, none), (3, kitchen([2]))])
  io.save("s/directory", earlier)
  expect rescued() == Rescue {
    projects: [kitchen([1]), none, none],
    losses: Losses { projects: [3], out_of_date: [1] },
  }
}

test "a page of the directory that's too short doesn't renumber the projects after it" {
  make_store([kitchen([1])])
  earlier = io.read("s/directory")
  change(List.filled_by(125, at => (at + 2, none)) + [(127, kitchen([2]))])
  put_back("directory", earlier, [1])
  found = rescued()
  expect found.projects.size == 127 and found.projects[126] == kitchen([2])
  expect found.losses == Losses {}
}

test "a page that can't be decoded is damaged" {
  remains = Remains {
    page_size: 512,
    directory: [none],
    rows: [[1, 2, 3]],
    space_map: [none],
    is_log_damaged: true,
  }

  expect rescue(remains).losses == Losses { may_have_others: true, may_have_edits: true }
}

test "whichever writes were lost, just the projects that come from contradicted pages are named" {
  set_time_limit(120s)
  var rng = random.new(u64(each(0..2000)))
  old_copies.make_store(edit rng)
  survey = old_copies.survey()

  // A page that can't be read shows nothing.
  spoiled = ["rows", "directory", "space"].get(rng.below(6))
  if spoiled is some(name) { spoil(name, 1) }

  found = rescued()
  var expected = ""
  for id in found.losses.projects { expected.add("lost project {id}\n") }
  for at, copied in found.projects {
    if copied is none { continue }
    is_doubtful = match spoiled {
      some("directory") =>
        survey.pages_with_rows_of(at + 1).any(number => survey.has_wrong_room(number))
      some("space") => survey.pages_of(at + 1).any(number => survey.has_stray_rows(number))
      else => survey.bad_page_of(at + 1) is not none
    }

    if is_doubtful { expected.add("project {at + 1} may be out of date\n") }
  }

  expect report.losses(found.losses) == expected
}
