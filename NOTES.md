# Notes

## Open questions
- Is a page of rows contradicted if the space map is readable, but ends before it? The map has no
  room for it at all, and `check` fails, so it counts as contradicted.

## Rules that must always hold
1. A project that's small enough for one page is kept on one page.
2. A larger project is divided between designs. Only a design that's larger than a page is cut.
3. Moving a project keeps every row, and the order of its lines.
4. No cabinet outlives its design or appears in two places, even after a kill.
5. An edit happens whole or not at all, and once it's reported as done, it survives a kill or a
   power cut.
6. A fetch reports just the pages that it used, each once, and how many of those came from the log.
   It reads no others from the page files. Reading the whole log and its receipt, as every command
   does first, isn't counted.
7. A damaged page is reported, and is never shown as somebody's quote. Damage to the log that loses
   a reported edit is reported too. Both are within the limits that README.md gives.
8. A batch that's cut off within a line changes nothing.
9. A damaged page of rows never stops a new project being added, or one that's on other pages being
   listed, fetched or edited. No edit puts rows on that page. A contradicted page counts as
   damaged, but any other old copy of a page only counts if it's noticed. The exception is that
   `project add` stops if it comes upon a project whose number the directory hasn't given out.
10. Reads that keep coming never keep an edit waiting for good, and no read sees half an edit.
11. A copy has every quote just as it was at one moment, or isn't a store at all. Only `--salvage`
    leaves anything out, and never without saying so, within README.md's limits on noticing damage.
12. Every copy passes `check`, and keeps each project that fits one of its pages on one page.
13. Copying never changes a quote in the original, or writes to a store whose log is damaged.
14. Repricing changes nothing but the unit prices of cabinets that have that code, and none in a
    project before `--from`.
15. Every design in which repricing changes a price is printed, with the right totals.
16. An edit that exits with 0 is in the store that it began with, and never touches one that took
    its place.
17. No edit writes on a contradicted page, or loses rows of a project that it wasn't asked to change.
    A page of rows is contradicted if readable pages show that the directory doesn't lead to some of
    its rows, or that the space map has the wrong room for it.
18. `--salvage` names every project that it copies from a contradicted page.

## Other rules
- A project has a customer and a note, a design has a title, and a cabinet has a code, a unit price,
  a quantity and a note.
- Moving a project is the engine moving it between pages. No command asks for a move.
- The order of a project's lines is the order of the cabinets in each design, which the user sets,
  and the order of the designs, which is the order in which they were added.
- The pages that a fetch took are those of the directory and of rows that it used (rule 6).
- Only small projects share pages. A project that needs several pages has them to itself, so the
  room that's left on them waits for that project to grow.
- Projects are numbered from 1, and designs and cabinets from 1 within their project. No number is
  used again, so `last` is refused if the newest one has been removed, except after `--from`.
- Removing a design or a project removes everything in it. A cabinet can't move to another project.
- Texts can be any length, but have no control characters. Only a note can be blank.
- A price has at most two decimal places and isn't negative, and a quantity is at least 1.
- A batch skips blank lines, and lines that start with `#`. Its projects are held in memory until
  its end, and then placed in the order that it first edited them. So a project that grows can push
  a neighbor out, though a later line would have made room.
- `cabinet reprice` refuses `--from 0`, and `--from last` in a store that has never had a project.
- A repricing only counts as editing a project if it changes a price there.
- A repricing passes over each project whose rows are damaged, contradict themselves or are on a
  contradicted page, whether or not it has the code. A batch names each just once. Projects before
  `--from` aren't read.
- An edit or a batch reports one move for each project that was there before, and is on other pages
  afterward.
- `checkpoint` takes its turn as an edit does, and so does a read that has to finish a recovery.
- A command that's suspended while it waits keeps its place, and holds up those that wait for it.
  One that has waited for ten seconds says so on standard error.
- An edit that's killed, or says that it may or may not be saved, is made whole or not at all.
  Repeating an `add` that was made adds a second row, so fetch the project first.
- Whatever a command shows is durable. So after a crash, even a fetch may have to finish the
  recovery, which needs permission to write and some free space.
- An edit begins when its command starts, so a batch does before its input ends. If there's no
  folder then, a batch looks again once it has its input.
- If the disk fails after an edit is safe in the log, the command warns and still exits with 0.
- A damaged project can't be fetched, edited or removed.
- An edit that names a project on a contradicted page exits with 3, even if it would otherwise have
  been refused, or changed nothing. An old copy of a project's rows there doesn't stop edits to the
  rows that the directory leads to.
- A page of rows is passed over if it has a wrong checksum, is cut off, can't be decoded or is
  contradicted. Nothing is saved about that, so each edit that would have used the page warns again,
  and a page that's mended is used again. A page that a divided project shares counts as
  contradicted.
- A batch that adds a project stops with 3 if any of its lines passes over a contradicted page that
  has a number which the directory hadn't given out when the batch began.
- A read that the disk itself fails still stops an edit, as does a damaged page of the directory or
  the space map that the edit needs.
- `list` says that a project can't be read whenever its fetch would exit with 3. That takes in a
  failing disk, and a removed project whose page of the directory is damaged. It then exits with 3
  even if its output was lost too, and gives both reasons.
- A damaged log stops every command but `copy --salvage`, and a missing one stops that too.
- The receipt isn't synced, and an old copy of a page or a log isn't always noticed. README.md gives
  both limits.
- A store with no `receipt` file is valid, and gets one from its next edit. So removing that file
  accepts the loss of a damaged log's end.
- `init` can use a folder that has other files. It's refused, and changes nothing, if there's a
  `log`, or if a file that has one of a store's other names isn't empty.
- Empty pages are used again, but the files never shrink. A copy has no empty pages.
- `copy` refuses a FOLDER that `init` would before it looks at the original, and makes no folder
  until it has read the original. With no store to copy, it exits with 1 as `check` does.
- A copy that's killed, or whose disk fails, leaves only files that `init` and `copy` accept, or else
  the whole copy. That may still be in its log, until a checkpoint.
- If the disk fails once a copy is whole, but before its log is empty, `copy` says that the copy is
  whole and exits with 3.
- `--salvage` prints what's lost before it makes the copy, so no failure leaves a copy whose losses
  weren't said (rule 11). If that output is lost, it gives those lines on standard error and goes on.
- For `--salvage`, a page is damaged if it's cut off, has a wrong checksum, can't be decoded or can't
  be read for any reason, even a lack of permission. A page that's in the log doesn't need its file.
  A log that the disk won't read to its end is damaged from there, and a receipt that it won't read
  counts as none.
- A project whose page of the directory is damaged is lost if the pages of rows have any part of it
  twice, or one too many, since either could be an old copy.
- A project that's on a page of rows, but that a readable page of the directory doesn't have, is
  lost. Its number counts as used.
- `--salvage` finishes the recovery of a sound log as any read does, but goes on if it can't.
- The disk is trusted not to spoil bytes beside those that were being written when the power failed.
