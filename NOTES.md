# Notes

## Rules that must always hold
1. A project that's small enough for one page is kept on one page, in a store or in a copy.
2. A larger project is divided between designs. Only a design that's larger than a page is cut.
3. Moving a project keeps every row, and the order of its lines.
4. No cabinet outlives its design or appears in two places, even after a kill.
5. An edit happens whole or not at all, and once it's reported as done, it survives a kill or a
   power cut.
6. An edit that exits with 0 is in the store that it began with, and never touches one that took
   its place.
7. A batch that's cut off within a line changes nothing.
8. A fetch reports just the pages of the directory and of rows that it used, each once, and how many
   of those came from the log. It reads no others from the page files.
9. Reads that keep coming never keep an edit waiting for good, and no read sees half an edit.
10. A damaged page is reported, and is never shown as somebody's quote. Damage to the log that loses
    a reported edit is reported too. Both are within the limits that README.md gives.
11. No edit writes on a page of rows that's damaged or contradicted, or loses rows of a project that
    it wasn't asked to change. A page is contradicted if readable pages show that the directory
    doesn't lead to some of its rows, or that the space map has the wrong room for it or ends before
    it. So is a page that a divided project shares.
12. Such a page never stops a project on other pages being listed, fetched or edited. Nor does it
    stop a new project being added, unless it has a project whose number hasn't been given out.
13. Repricing changes nothing but the unit prices of cabinets that have that code, and none in a
    project before `--from`. Every design in which it changes a price is printed, with the right
    totals.
14. A copy passes `check` and has every quote just as it was at one moment, or isn't a store at all.
    Only `--salvage` leaves anything out or copies from a contradicted page, and never without
    saying so, within README.md's limits on noticing damage.
15. Copying never changes a quote in the original, or writes to a store whose log is damaged.

## Other rules

### Quotes
- A project has a customer and a note, a design has a title, and a cabinet has a code, a unit price,
  a quantity and a note.
- Texts can be any length, but have no control characters. Only a note can be blank.
- A price has at most two decimal places and isn't negative, and a quantity is at least 1.
- Designs stay in the order in which they were added, and the user orders each one's cabinets.
- Projects are numbered from 1, and designs and cabinets from 1 within their project. No number is
  used again, so `last` is refused if the newest one has been removed, except after `--from`.
- Removing a design or a project removes everything in it. A cabinet can't move to another project.

### Edits
- An edit begins when its command starts, so a batch does before its input ends. If there's no
  folder then, a batch looks again once it has its input.
- A batch skips blank lines, and lines that start with `#`. Its projects are held in memory until
  its end, and then placed in the order that it first edited them. So a project that grows can push
  a neighbor out, though a later line would have made room.
- An edit or a batch reports one move for each project that was there before, and is on other pages
  afterward. No command asks for a move.
- `cabinet reprice` refuses `--from 0`, and `--from last` in a store that has never had a project.
  It doesn't read the projects before `--from`, and only edits those in which it changes a price.
- An edit that's killed, or says that it may or may not be saved, may have been made. Repeating an
  `add` that was made adds a second row, so fetch the project first.
- If the disk fails after an edit is safe in the log, the command warns and still exits with 0.

### Turns and recovery
- Whatever a command shows is durable. So after a crash, even a fetch may have to finish the
  recovery, which needs some free space. `--salvage` tries to as well, but goes on if it can't.
- `checkpoint` takes its turn as an edit does, and so does a read that has to finish a recovery.
- A command that's suspended while it waits keeps its place, and holds up those that wait for it.
  One that has waited for ten seconds says so on standard error.
- The disk is trusted not to spoil bytes beside those that were being written when the power failed.

### Damage
- A page is damaged if it's cut off, has a wrong checksum or can't be decoded. For `--salvage`, so
  is one that can't be read for any reason, but a page that's in the log doesn't need its file.
- A damaged project can't be fetched, edited or removed. An edit that names a project on a
  contradicted page exits with 3, even if it would otherwise have been refused, or changed nothing.
  An old copy of a project's rows there doesn't stop edits to the rows that the directory leads to.
- Only rows are passed over: a damaged or contradicted page in a search for room, and in a repricing
  each project that can't be edited, whether or not it has the code. A command names each just once
  and saves nothing about it, so the next one warns again, and a page that's mended is used again.
  A read that the disk itself fails stops an edit, as does a damaged page of the directory or the
  space map that the edit needs.
- A batch that adds a project stops with 3 if any of its lines passes over a contradicted page that
  has a number which the directory hadn't given out when the batch began.
- `list` also says that a project can't be read if the disk fails, or if the project was removed and
  its page of the directory is damaged. It then exits with 3 even if its output was lost too, and
  gives both reasons.
- A damaged log stops every command but `copy --salvage`.
- A store with no `receipt` file is valid, and gets one from its next edit. So removing that file
  accepts the loss of a damaged log's end.

### New stores and copies
- `init` can use a folder that has other files. It's refused, and changes nothing, if there's a
  `log`, or if a file that has one of a store's other names isn't empty.
- `copy` refuses its FOLDER before it looks at the original, and makes no folder until it has read
  the original. With no store to copy, it exits with 1 as `check` does.
- If the disk fails once a copy is whole, but before its log is empty, `copy` says that the copy is
  whole and exits with 3.
- `--salvage` prints what's lost before it makes the copy. If that output is lost, it gives those
  lines on standard error and goes on.
- For `--salvage`, a log that the disk won't read to its end is damaged from there, and a receipt
  that it won't read counts as none.
- `--salvage` loses a project whose page of the directory is damaged if the pages of rows have any
  part of it twice, or one too many, since either could be an old copy. It also loses one that a
  readable page of the directory doesn't have, and that number counts as used.
