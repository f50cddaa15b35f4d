# Reviews

## 2027-01-07, at 7a27156
Tried on the built program:
- About 400,000 generated edits and repricings, alone and in batches, against a separate model. Some
  4,400 commands were killed or failed at a system call. Quotes, totals and moves all matched.
- Flipped bits and cut files in 3,300 stores, followed by `fetch`, `copy --salvage` and repricing.
  No wrong quote was shown, and no loss went unsaid.
- Odd prices, quantities, texts and batch lines, closed and full outputs, signals, links, a store
  inside a store, `list` piped into `batch`, 300 edits at once among copies and checkpoints, five
  copies to one folder, a project of 100,000 cabinets, old copies of files, and a store replaced
  while in use.

Real power cuts, and users without permission to write, weren't tried.

### Bugs
**1. After one page is put back to an old copy, editing a project there destroys a cabinet of
another project, on a healthy page.**

    quotes s init --page-size 512
    quotes s project add Ann --note $(printf %0150d 0)
    quotes s project add Bob --note $(printf %0100d 0)
    quotes s design add 2 Oak
    quotes s checkpoint; cp s/rows old
    quotes s project set 1 --note $(printf %0350d 0)   # project 2 moves to page 2
    quotes s cabinet add 2 1 B600 100
    quotes s checkpoint; dd if=old of=s/rows conv=notrunc   # as if the disk lost a write to page 1
    quotes s fetch 2                                   # right: it has the cabinet, total 100.00
    quotes s check                                     # 3: page 1 has rows that the directory doesn't lead to
    quotes s project set 1 --note $(printf %0350d 0)
    quotes s fetch 2

The last edit should stop with 3, or else leave project 2 as it was. Moving a project keeps every
row (SPEC.md, rule 3). README.md only allows for an old copy that nothing contradicts, and for a
fetch that shows an old quote. Here the store does contradict itself, and project 2's page was sound.

The edit exits with 0 and prints `project 2 moved from page 1 to page 2`, though it was already on
page 2. Project 2 then has no cabinet and a total of 0.00, and `check` says `ok`. Before that edit,
`copy --salvage` still rescued the cabinet.

**2. After the directory is put back to an old copy, `project add` writes over a customer's project.**

    quotes s init
    quotes s project add Ann
    quotes s checkpoint; cp s/directory old
    quotes s project add Bob; quotes s design add 2 Oak; quotes s cabinet add 2 1 B600 100
    quotes s checkpoint; cp old s/directory
    quotes s check            # 3: page 1 has rows that the directory doesn't lead to
    quotes s project add Cy

It should stop with 3, or at least keep Bob's rows, since no number is used again (NOTES.md) and the
page that it writes to contradicts the directory.

It prints `added project 2` with no warning, and exits with 0. Bob's rows are gone, so even the right
directory can't bring them back, and `check` says `ok`. Before that edit, the right directory did.

**3. A folder whose name ends in `/.` can't be used.** `quotes shop/. checkpoint` and
`quotes shop copy empty/.` should work as they do with `shop`, `shop/`, `shop/./` or `.`. They exit
with 3, which means damage or a failing disk, and say `"(an invalid path, such as one with a name
that's empty, . or .., or contains a slash)": the path or the operation is invalid`. Nothing is lost.

### For the owner to decide
README.md or NOTES.md names each of the first six, but they could still hurt.
- **Restoring while an edit is still running.** README.md says to stop using the store first, and
  nothing enforces that. I ran `mv shop shop.old` and `quotes monday copy shop` during a batch of
  repricings. A small batch exited with 0, its edits were in neither store, and both passed `check`.
  A large one exited with 0 and ruined the restored store (`page 3 of directory is missing`).
- **Repricing past damage** exits with 0, so a script won't hear that some quotes kept the old price.
- **An old log** that knows of every page hid two newer projects, and `check` said `ok`. So did a log
  that was cut short by one edit, once its receipt was gone too.
- **A lost log** stops even `--salvage`, though it was empty and every quote is whole in `rows`.
- **A page that the disk won't read** stops any `project add` that would use it, though one with a
  wrong checksum is passed over.
- **A supplier's list of 2,000 codes** takes 24 s on 3,000 projects when no price changes, and every
  other command waits meanwhile.
- **A repricing whose output is lost** exits with 4, and its old totals can't be printed again.
- **A copy of a private store** (modes 700 and 600) can be read by everybody, under the usual umask.
- **Pages of 65536 bytes** get slow once their projects have been edited out of order. On 20,000 tiny
  projects, `list` went from 0.6 s to 12 s.
- **A link that leads out of the store** is denied with 3, as when `log` is a link to another disk,
  or a copy goes to `shop/backups/monday` and `backups` is a link. A link to the store itself works.
