# Notes

## Open questions about the spec
None.

## Rules that must always hold
1. If I follow the moves in order, the books with readable labels end up sorted, and none is lost.
2. Nobody could sort the shelf in fewer moves. So I never swap copies with identical labels.
3. Labels compare part by part: class and work letters alphabetically, the class number, year and copy
   number as numbers, cutters as decimal fractions, marks in turn as they're written, and a label
   before any that extends it with more parts.
4. A label that can't be read is reported, and never guessed at.
5. No move takes a book with an unreadable label, or uses it as a landmark.
6. Each move tells me exactly which book to take and where to put it, even among identical copies.
7. The report has each unreadable book once, at its own position and line, and just the planned moves.
8. A label with more than three class letters, four digits in its class number's whole part or three
   cutters is unreadable, in the library too. So it's reported, and never moved or used as a landmark.
9. Every well-formed label within those limits is read.
10. A scan gives the same report and exit code whether all its lines end in LF, in CR LF or in CR.
11. A label with no work letter or copy number, and no mark but a plain `v.`, is read and sorts among
    its like just as it did before those were added.
12. With `--ignore-copy-numbers`, labels that differ only in a copy number are copies, so I never move
    a book because of one. The moves have the same positions as for the scan with its copy numbers left
    off, and the same labels are unreadable. The other rules hold with the option too.
13. When I make the moves in order, each book is just where its move tells me to find it.
14. Saying where to find the books changes none of the moves, their order or their positions.
15. One `stet add` gives another project all that README.md offers of the library, and it needs no
    grants. The command uses that same code.
16. Once I've made all the moves, each unreadable book is just where the report says that it ends up.
17. Each `just after` in the report fits exactly one place on the shelf as it then stands, and that's
    the right place, without my counting positions.

## Other rules
- A missing part goes first, so the order is `QA76 c.2`, `QA76 v.2`, `QA76 2004`, `QA76 .B35`.
- A label with several faults may be given any reason that's true of it. A repeated mark and a range
  that doesn't rise each have a reason of their own.
- Numbers that are equal tie, however they're written: `QA076.50 .B350` is a copy of `QA76.5 .B35`.
- A number above 9,223,372,036,854,775,807 in a mark or a copy number makes a label unreadable.
- Moves come in the order of their labels, so the book to land after is always in place already.
- A move ends with `Find it just after LABEL.`, naming the book on its left once the earlier moves are
  made, or with `Find it at the left end.` It has neither if the book on its left is unreadable.
- The three totals have thousands commas. Positions, line and move numbers and counts of copies don't.
- A line is blank if it has only white space of any kind, such as a no-break space or a form feed.
  It isn't a book, and takes no position.
- A label is printed as it was scanned, but with single spaces, and with U+FFFD in place of invalid
  bytes and of each character that isn't visible ASCII, such as a no-break space or a Cyrillic letter.
