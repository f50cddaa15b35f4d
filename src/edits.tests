import system { FakeDisk }

with Fs, Disk, FileInfo, FileControl = FakeDisk.new()

fn Session.run(edit self, line: Str) -> Text {
  @apply(cli.parse<Edit>("quotes", line.words().list()))
}

fn fetch(id: ProjectId) -> Project? {
  var opened = store.open("s", :reading)
  opened.fetch(id)
}

test "last means the newest, and a removed number isn't used again" {
  pager.create("s", 512)
  var session = begin("s")
  expect session.run("project add Ada") == "added project 1"
  expect session.run("project add Bo") == "added project 2"
  expect session.run("project remove last") == "removed project 2"
  expect session.run("design add last Oak") fails Refusal.no_project(2)
  expect session.run("project add Cy") == "added project 3"
  expect session.run("design add last Oak") == "added design 1"
  expect session.run("cabinet add last last B600 189.50") == "added cabinet 1"
  expect session.run("cabinet set 3 last --quantity 2") == "changed cabinet 1"
  expect session.commit() == Committed { moves: [], warning: none }

  expect fetch(1) == Project("Ada") and fetch(2) is none
  expect fetch(3) is some(saved)
    and saved.designs[0].cabinets[0].item == Item { code: "B600", price: 189.50, quantity: 2 }
}

test "nothing is saved before the commit" {
  pager.create("s", 512)
  var session = begin("s")
  _ = session.run("project add Ada")
  _ = take session
  expect fetch(1) is none
}
