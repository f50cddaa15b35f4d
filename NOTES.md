# Notes

## Open questions
- If a page of rows doesn't have the room that the space map says, either could be an old copy, and
  an edit can't tell which. Is that a damaged page, or other damage? It's taken as a damaged page and
  passed over, since that keeps rule 9 and loses nothing. `check` still reports it.

## Rules that must always hold
1. A project that's small enough for one page is kept on one page.
2. A larger project is divided between designs. Only a design that's larger than a page is cut.
3. Moving a project keeps every row, and the order of its lines.
4. No cabinet outlives its design or appears in two places, even after a kill.
5. An edit happens whole or not at all, and once it's reported as done, it survives a kill or a
   power cut.
6. A fetch reports just the pages that it used, each once, and how many of those came from the log.
   It reads no others from the page files. Reading the whole log and its receipt, as every command
   does first, isn't counted.
7. A damaged page is reported, and is never shown as somebody's quote. Damage to the log that loses
   a reported edit is reported too. Both are within the limits that README.md gives.
8. A batch that's cut off within a line changes nothing.
9. A damaged page of rows never stops a new project being added, or one that's on other pages being
   listed, fetched or edited. No edit puts rows on that page. An old copy of a page only counts if
   it's noticed.
10. Reads that keep coming never keep an edit waiting for good, and no read sees half an edit.

## Other rules
- A project has a customer and a note, a design has a title, and a cabinet has a code, a unit price,
  a quantity and a note.
- Moving a project is the engine moving it between pages. No command asks for a move.
- The order of a project's lines is the order of the cabinets in each design, which the user sets,
  and the order of the designs, which is the order in which they were added.
- The pages that a fetch took are those of the directory and of rows that it used (rule 6).
- Only small projects share pages. A project that needs several pages has them to itself, so the
  room that's left on them waits for that project to grow.
- Projects are numbered from 1, and designs and cabinets from 1 within their project. No number is
  used again, so `last` is refused if the newest one has been removed.
- Removing a design or a project removes everything in it. A cabinet can't move to another project.
- Texts can be any length, but have no control characters. Only a note can be blank.
- A price has at most two decimal places and isn't negative, and a quantity is at least 1.
- A batch skips blank lines, and lines that start with `#`. Its projects are held in memory until
  its end, and then placed in the order that it first edited them. So a project that grows can push
  a neighbor out, though a later line would have made room.
- An edit or a batch reports one move for each project that was there before, and is on other pages
  afterward.
- `checkpoint` takes its turn as an edit does, and so does a read that has to finish a recovery.
- A command that's suspended while it waits keeps its place, and holds up those that wait for it.
  One that has waited for ten seconds says so on standard error.
- An edit that's killed, or says that it may or may not be saved, is made whole or not at all.
  Repeating an `add` that was made adds a second row, so fetch the project first.
- Whatever a command shows is durable. So after a crash, even a fetch may have to finish the
  recovery, which needs permission to write and some free space.
- If the disk fails after an edit is safe in the log, the command warns and still exits with 0.
- A damaged project can't be fetched, edited or removed.
- A page of rows is passed over if it has a wrong checksum, is cut off, can't be decoded or doesn't
  have the room that the space map says. Nothing is saved about that, so each edit that would have
  used the page warns again, and a page that's mended is used again.
- A read that the disk itself fails still stops an edit, as does a damaged page of the directory or
  the space map that the edit needs.
- `list` says that a project can't be read whenever its fetch would exit with 3. That takes in a
  failing disk, and a removed project whose page of the directory is damaged. It then exits with 3
  even if its output was lost too, and gives both reasons.
- A damaged or missing log stops every command. There's no command to salvage a store.
- The receipt isn't synced, and an old copy of a page or a log isn't always noticed. README.md gives
  both limits.
- A store with no `receipt` file is valid, and gets one from its next edit. So removing that file
  accepts the loss of a damaged log's end.
- `init` can use a folder that has other files. It's refused, and changes nothing, if there's a
  `log`, or if a file that has one of a store's other names isn't empty.
- Empty pages are used again, but the files never shrink.
- The disk is trusted not to spoil bytes beside those that were being written when the power failed.
