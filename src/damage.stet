// Finds the pages of rows that other pages contradict.
import ./page { Page, PageNumber, Space }
import ./redo { PageFile }

pub const wrong_room = "doesn't have the room that the space map says"

// Says how the directory or the space map contradicts this page, if either does. Some page is then
// an old copy, which has a good checksum, and an edit that believed it could destroy a quote.
// `denies` answers as `page_list.denies` does, from whichever pages the caller has.
//
// A later part of a divided project isn't looked up. It's only reached by way of the part before
// it, or else because the space map has the wrong room for it.
pub fn contradiction<E>(
  number: PageNumber,
  contents: Page,
  space: Space,
  denies: fn(PageFile, [u32], Int) -> Bool fails E,
) -> Text? {
  if denies(:space, [number], contents.room(space)) {
    wrong_room
  } else if denies(:directory, contents.first_parts(), number) {
    "has rows that the directory doesn't lead to"
  } else if contents.is_wrongly_shared() {
    "is shared by a divided project"
  } else {
    none
  }
}
