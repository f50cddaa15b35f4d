fn sized(project: ProjectId, size: Int) -> Segment {
  Segment { project, rows: List.filled(size - segment_header_size, u8.wrap(project)) }
}

// Fills a page of 400 bytes with projects 1, 2 and so on, resizes one, and returns who leaves.
fn leaver(sizes: [Int], project: ProjectId, new_size: Int) -> Int? {
  var page = Page()
  for at, size in sizes { expect page.put(sized(ProjectId(at + 1), size), 400) is none }
  Int(try page.put(sized(project, new_size), 400)?.project)
}

test "nobody leaves a page that's exactly full" { expect leaver([100, 200], 1, 200) is none }

test "the smallest project that leaves headroom goes" {
  // The page is 10 bytes too full, and its headroom is 50.
  expect leaver([20, 59, 60, 100, 150], 5, 171) == 3
  expect leaver([20, 50, 250], 2, 140) == 2
}

test "the largest project goes if none would leave headroom" {
  expect leaver([45, 45, 50, 45, 45, 45, 45, 40, 40], 9, 45) == 3
}

test "a divided project's page has no room for others" {
  expect Page.of(sized(1, 100)).room(400) == 300
  expect Page.of(Segment { ..sized(1, 100), next: 2 }).room(400) == 0
  expect Page.of(Segment { ..sized(1, 100), part: 1 }).room(400) == 0
}

test "a page reads back as it was written" (segments: List<Segment>) {
  var page = Page()
  for segment in segments { _ = page.put(segment, 65_535) }
  expect page.encode().size == page.used()
  expect decode(page.encode()) == page
}

test "bytes that aren't a page are refused" {
  body = Page.of(sized(1, 20)).encode()
  expect decode(body[..each(1..20)]) is none
  expect decode(body + body) is none
}
