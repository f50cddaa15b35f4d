# Reviews

Bugs 1 to 4 below have since been fixed. So have restoring during an edit, and `--salvage` hiding an
old page. The owner has decided that repricing past damage goes on exiting with 0.

## 2027-01-07, at 7a27156
Tried on the built program:
- About 400,000 generated edits and repricings, alone and in batches, against a separate model. Some
  4,400 commands were killed or failed at a system call. Quotes, totals and moves all matched.
- Flipped bits and cut files in 3,300 stores, followed by `fetch`, `copy --salvage` and repricing.
  No wrong quote was shown, and no loss went unsaid.
- Odd prices, quantities, texts and batch lines, closed and full outputs, signals, links, a store
  inside a store, `list` piped into `batch`, 300 edits at once among copies and checkpoints, five
  copies to one folder, a project of 100,000 cabinets, old copies of files, and a store replaced
  while in use.

Real power cuts, and users without permission to write, weren't tried.

### Bugs
**1. After one page is put back to an old copy, editing a project there destroys a cabinet of
another project, on a healthy page.**

    quotes s init --page-size 512
    quotes s project add Ann --note $(printf %0150d 0)
    quotes s project add Bob --note $(printf %0100d 0)
    quotes s design add 2 Oak
    quotes s checkpoint; cp s/rows old
    quotes s project set 1 --note $(printf %0350d 0)   # project 2 moves to page 2
    quotes s cabinet add 2 1 B600 100
    quotes s checkpoint; dd if=old of=s/rows conv=notrunc   # as if the disk lost a write to page 1
    quotes s fetch 2                                   # right: it has the cabinet, total 100.00
    quotes s check                                     # 3: page 1 has rows that the directory doesn't lead to
    quotes s project set 1 --note $(printf %0350d 0)
    quotes s fetch 2

The last edit should stop with 3, or else leave project 2 as it was. Moving a project keeps every
row (SPEC.md, rule 3). README.md only allows for an old copy that nothing contradicts, and for a
fetch that shows an old quote. Here the store does contradict itself, and project 2's page was sound.

The edit exits with 0 and prints `project 2 moved from page 1 to page 2`, though it was already on
page 2. Project 2 then has no cabinet and a total of 0.00, and `check` says `ok`. Before that edit,
`copy --salvage` still rescued the cabinet.

**2. After the directory is put back to an old copy, `project add` writes over a customer's project.**

    quotes s init
    quotes s project add Ann
    quotes s checkpoint; cp s/directory old
    quotes s project add Bob; quotes s design add 2 Oak; quotes s cabinet add 2 1 B600 100
    quotes s checkpoint; cp old s/directory
    quotes s check            # 3: page 1 has rows that the directory doesn't lead to
    quotes s project add Cy

It should stop with 3, or at least keep Bob's rows, since no number is used again (NOTES.md) and the
page that it writes to contradicts the directory.

It prints `added project 2` with no warning, and exits with 0. Bob's rows are gone, so even the right
directory can't bring them back, and `check` says `ok`. Before that edit, the right directory did.

**3. A folder whose name ends in `/.` can't be used.** `quotes shop/. checkpoint` and
`quotes shop copy empty/.` should work as they do with `shop`, `shop/`, `shop/./` or `.`. They exit
with 3, which means damage or a failing disk, and say `"(an invalid path, such as one with a name
that's empty, . or .., or contains a slash)": the path or the operation is invalid`. Nothing is lost.

### For the owner to decide
README.md or NOTES.md names each of the first six, but they could still hurt.
- **Restoring while an edit is still running.** README.md says to stop using the store first, and
  nothing enforces that. I ran `mv shop shop.old` and `quotes monday copy shop` during a batch of
  repricings. A small batch exited with 0, its edits were in neither store, and both passed `check`.
  A large one exited with 0 and ruined the restored store (`page 3 of directory is missing`).
- **Repricing past damage** exits with 0, so a script won't hear that some quotes kept the old price.
- **An old log** that knows of every page hid two newer projects, and `check` said `ok`. So did a log
  that was cut short by one edit, once its receipt was gone too.
- **A lost log** stops even `--salvage`, though it was empty and every quote is whole in `rows`.
- **A page that the disk won't read** stops any `project add` that would use it, though one with a
  wrong checksum is passed over.
- **A supplier's list of 2,000 codes** takes 24 s on 3,000 projects when no price changes, and every
  other command waits meanwhile.
- **A repricing whose output is lost** exits with 4, and its old totals can't be printed again.
- **A copy of a private store** (modes 700 and 600) can be read by everybody, under the usual umask.
- **Pages of 65536 bytes** get slow once their projects have been edited out of order. On 20,000 tiny
  projects, `list` went from 0.6 s to 12 s.
- **A link that leads out of the store** is denied with 3, as when `log` is a link to another disk,
  or a copy goes to `shop/backups/monday` and `backups` is a link. A link to the store itself works.

## 2027-01-07, second review, at 82d4c94
The code is the same as above, so those three bugs still stand. Tried on the built program:
- About 42,000 power cuts, by replaying its real system calls on a model disk that drops unsynced
  sectors and renames, with 800 kills among the commands. Every store passed `check`, with each edit
  whole or absent, and none lost that had been reported or shown. No real disk was unplugged.
- 23,500 edits, reads, checkpoints and copies, eight at a time, of which 3,400 were killed and others
  suspended. No reported edit was lost, and no copy had half of one.
- 63,000 edits and batches on 1,570 stores with flipped bits or a cut file, beside a healthy twin.
  Then each was salvaged, mended and compared. Only the damaged projects were ever refused or lost.
- Files and folders that can't be read or written (as root without its capabilities), a colleague's
  files, a low limit on open files, odd folder names, options and shell quoting, non-blocking pipes,
  a terminal that hangs up, recovery of a 100 MB log, and a copy of 1,200,000 cabinets.

### Bugs
**4. A batch says that it passed over a damaged page, but puts rows on it, even a new project's.**

    quotes s init
    quotes s project add Ann; quotes s design add 1 Oak
    quotes s checkpoint; cp s/rows old
    quotes s cabinet add 1 1 B600 100
    quotes s checkpoint; cp s/rows good; cp old s/rows   # as if the disk lost a write to page 1
    quotes s check                                       # 3: the space map is wrong about page 1
    printf 'project add Bob\ndesign add 1 Ash\nproject add Cy\n' | quotes s batch
    quotes s pages

Once the batch has noticed that page 1 is damaged, it should put no rows there (NOTES.md, rule 9).
So it should stop with 3, since it edits Ann's project, or at least keep Cy's off that page. Unlike
in bugs 1 and 2, this command does notice the damage, and says so.

It exits with 0, and warns that it `passed over a page because the store is damaged: page 1 of rows
doesn't have the room that the space map says`. Yet page 1 then has the new design and Cy's project,
and `check` says `ok`, though Ann's cabinet is still missing. If the owner acts on that warning and
mends the page (`quotes s checkpoint; dd if=good of=s/rows conv=notrunc`), both are lost: `fetch 3`
exits with 3, and `--salvage` prints `lost project 3`.

### For the owner to decide
README.md or NOTES.md allows for each of these, but they could still hurt.
- **`--salvage` can hide a loss that `check` found.** On the store above, before the batch, `check`
  and `copy` exit with 3. `copy --salvage` names no loss and exits with 0, but its copy has Ann's
  old total of 0.00. Any single edit to her project also turns `check` to `ok`, with no warning.
- **One stray byte at the end of `rows`, `directory` or `space`**, as from `echo >> s/space`, stops
  even `--salvage`, as if the log were old. Every quote is whole, but README.md says to restore a
  backup. With `space` deleted altogether, `--salvage` rescues everything.
- **`--salvage` without permission to read `rows`** calls the projects lost, makes an empty store and
  exits with 0. Nothing says that the original is sound, and that only permission was lacking.
- **After an edit is killed, those who may only read are shut out.** `fetch`, `list` and `copy` exit
  with 3 and say just `"s/rows": access is denied`, until somebody who may write runs a command. So
  backups from a read-only account can stop.
- **One damaged page stops every backup, even if it's empty.** Edits pass over it and no command
  mends it, so `copy` fails until the store is salvaged and restored.
- **A batch whose writer dies between two lines** is saved as far as it got, and exits with 0. So a
  script that removes a design and then rebuilds it can leave just the removal.
- **Salvaging a damaged log gives numbers out again.** Bob's project 2 was lost with the log, and the
  next customer became project 2. The only sign was `recent edits may be lost`.
