// What a page of rows holds, and which project leaves when it's full.
part proofs/page

import cursor

// Projects and pages are numbered from 1.
pub type ProjectId = u32 where it >= 1
pub type PageNumber = u32 where it >= 1

// The bytes that a page has for its segments.
pub type Space = Int where segment_header_size < it <= 65_535

pub const segment_header_size = 14

// The rows that one project has on one page. A divided project's segments are numbered by `part`,
// from 0, and each names the page of the next.
pub data Segment { project: ProjectId, part: u32 = 0, next: PageNumber? = none, rows: List<u8> }

pub fn Segment.size(self) -> Int { segment_header_size + @rows.size }

// Whether this is all of its project.
pub fn Segment.is_whole(self) -> Bool { @part == 0 and @next is none }

pub type Page { pub readonly segments: List<Segment> = [] }
  // No project is on a page twice.
  claim every i in 0..@segments.size {
    every j in 0..i { @segments[i].project != @segments[j].project }
  }

pub fn Page.new() -> Page { Page {} }

pub fn Page.of(take segment: Segment) -> Page { Page { segments: [segment] } }

pub fn Page.used(self) -> Int { @segments.sum(segment => segment.size()) }

// The bytes that another project could take. A divided project doesn't share its pages.
pub fn Page.room(self, space: Space) -> Int {
  if @segments.all(segment => segment.is_whole()) { space - @used() } else { 0 }
}

// Whether a divided project shares this page, as no edit lets one do.
pub fn Page.is_wrongly_shared(self) -> Bool {
  @segments.size > 1 and @segments.any(segment => not segment.is_whole())
}

// The projects that the directory should give this as the first page of.
pub fn Page.first_parts(self) -> List<u32> {
  claim every id: ProjectId { result.has(id) == (segment_of(@segments, id)?.part == 0) }
  claim not result.has(0)

  @segments.filter_map(segment => if segment.part == 0 { some(u32(segment.project)) } else { none })
}

pub spec fn segment_of(segments: [Segment], project: ProjectId) -> Segment? {
  claim if result is some(found) { found.project == project and segments.has(found) }
  claim (result is none) == every segment in segments { segment.project != project }

  segments.first_where(segment => segment.project == project)
}

pub fn Page.segment(self, project: ProjectId) -> read Segment? {
  claim result == segment_of(@segments, project)

  @segments.first_where(segment => segment.project == project)
}

pub fn Page.remove(edit self, project: ProjectId) {
  claim @segments == (old @segments).filter(segment => segment.project != project)
  claim every other: ProjectId {
    segment_of(@segments, other)
      == if other == project { none } else { segment_of(old @segments, other) }
  }

  @segments.retain(segment => segment.project != project)
}

// The room that a move tries to leave on both pages, so that the next cabinet doesn't cause
// another.
pub fn headroom(space: Space) -> Int { space / 8 }

// Chooses who leaves a page that's `excess` bytes too full: the smallest project whose leaving also
// gives the others their headroom, or else the largest.
fn choose_leaver(segments: [Segment], excess: Int, space: Space) -> Int {
  require segments.size > 0
  claim 0 <= result < segments.size

  // If any project's leaving would be enough, this one's is.
  claim every other in segments {
    if other.size() >= excess { segments[result].size() >= excess }
  }

  wanted = excess + headroom(space)
  segments.find_min_by(segment => {
    size = segment.size()
    if size >= wanted { (0, size) } else { (1, -size) }
  }) else panic("the page has segments")
}

// Puts a segment on the page, in place of its project's old one. If the page then overflows, one
// project is taken off and returned, which may be this one.
pub fn Page.put(edit self, take segment: Segment, space: Space) -> Segment? {
  require @used() <= space, segment.size() <= space
  spec wanted =
    (old @segments).filter(other => other.project != old segment.project) + [old segment]

  // One move is always enough, and nobody moves while there's room.
  claim @used() <= space
  claim (result is none) == (wanted.sum(other => other.size()) <= space)

  // Every project either stays or leaves, with all its rows.
  claim is_permutation(
    wanted,
    if result is some(leaver) { @segments + [leaver] } else { @segments },
  )

  // The same, by project.
  claim every id: ProjectId {
    due = if id == old segment.project { some(old segment) } else { segment_of(old @segments, id) }
    if result is some(leaver) and leaver.project == id {
      due == leaver and segment_of(@segments, id) is none
    } else {
      segment_of(@segments, id) == due
    }
  }

  @remove(segment.project)
  @segments.push(segment)
  excess = @used() - space
  if excess <= 0 { return none }
  @segments.remove(choose_leaver(@segments, excess, space))
}

// A segment's header has its project, its part, its next page or 0, and the size of its rows.
spec fn first_segment(body: [u8]) -> Segment? {
  claim if result is some(segment) { segment_header_size + segment.rows.size <= body.size }

  if body.size < segment_header_size { return none }
  (project, part) = (little_endian(body[..4]), little_endian(body[4..8]))
  (next, end) = (little_endian(body[8..12]), segment_header_size + little_endian(body[12..14]))
  if project == 0 or end > body.size { return none }
  Segment {
    project: ProjectId(project),
    part: u32(part),
    next: PageNumber.of(next),
    rows: body[segment_header_size..end],
  }
}

spec fn parsed(body: [u8]) -> List<Segment>? {
  decreases body.size

  if body.is_empty() { return [] }
  first = try first_segment(body)
  [first] + try parsed(body[segment_header_size + first.rows.size..])
}

// The segments of the page that's stored as these bytes, or none if they aren't a page.
pub spec fn segments_in(body: [u8]) -> List<Segment>? {
  opaque
  segments = try parsed(body)
  is_distinct = every i in 0..segments.size {
    every j in 0..i { segments[i].project != segments[j].project }
  }

  if is_distinct { segments } else { none }
}

pub fn Page.encode(self) -> List<u8> {
  require @used() <= 65_535

  // What `put` counts is what a page really takes.
  claim result.size == @used()
  claim segments_in(result) == @segments

  var body = List<u8>()
  for at, segment in @segments {
    invariant body.size == @segments[..at].sum(done => done.size())
    invariant parsed(body) == @segments[..at]

    spec earlier = body
    body.put_le32(segment.project)
    body.put_le32(segment.part)
    body.put_le32(segment.next else 0)
    body.put_le16(u16(segment.rows.size))
    body.extend(segment.rows)
    spec added = body[earlier.size..]
    prove first_segment(added) == segment
    prove parsed(added) == [segment]
    proof parses_joined(earlier, added)
  }

  body
}

// Returns none if these aren't the bytes of a page.
pub fn decode(body: [u8]) -> Page? {
  claim result?.segments == segments_in(body)

  var page = Page {}, input = cursor.new(body), highest: u32 = 0
  while not input.is_at_end() {
    invariant parsed(body)
      == if parsed(input.rest) is some(rest) { some(page.segments + rest) } else { none }
    invariant every earlier in page.segments { earlier.project <= highest }

    segment = try (read_segment(edit input) catch _ { return none })

    // A large page can have thousands of projects. They're mostly in order, which saves a search.
    if segment.project <= highest and page.segment(segment.project) is not none { return none }
    highest = max(highest, segment.project)
    page.segments.push(segment)
  }

  page
}

fn read_segment(edit input: cursor.Cursor) -> Segment? {
  claim if fails { first_segment(old input.rest) is none }
  claim if succeeds { result == first_segment(old input.rest) }
  claim if succeeds and result is some(segment) {
    input.rest == (old input.rest)[segment_header_size + segment.rows.size..]
  }

  project = try ProjectId.of(input.le32())
  part = input.le32()
  next = PageNumber.of(input.le32())
  size = input.le16()
  Segment { project, part, next, rows: copy input.bytes(size) }
}

// A page reads back as it was written.
pub proof fn reads_back(page: Page) {
  require page.used() <= 65_535
  claim decode(page.encode()) == page
}
