# Notes

## Open questions
- The spec doesn't say what a row holds. A project has a customer and a note, a design has a title,
  and a cabinet has a code, a unit price, a quantity and a note.
- "Moving a project" is read as the engine moving it between pages. No command asks for a move.
- "The order of its lines" is read as the order of the cabinets in each design, which the user sets,
  and the order of the designs, which is the order in which they were added.
- Only small projects share pages. A project that needs several pages has them to itself, so the
  room that's left on them waits for that project to grow.

## Rules that must always hold
1. A project that's small enough for one page is kept on one page.
2. A larger project is divided between designs. Only a design that's larger than a page is cut.
3. Moving a project keeps every row, and the order of its lines.
4. No cabinet outlives its design or appears in two places, even after a kill.
5. An edit happens whole or not at all, and once it's reported as done, it survives a kill or a
   power cut.
6. A fetch reports the pages that it really read.
7. A damaged page is reported, and is never shown as somebody's quote.
