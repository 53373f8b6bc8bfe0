# Notes

## Rules that must always hold
1. If I follow the moves in order, the books with readable labels end up sorted, and none is lost.
2. Nobody could sort the shelf in fewer moves. So I never swap copies, which are books whose labels tie.
3. Labels compare part by part: class and work letters alphabetically, the class number, year and copy
   number as numbers, cutters as decimal fractions, marks in turn as they're written, and a label
   before any that extends it with more parts.
4. Every well-formed label is read, if it has at most three class letters, four digits in its class
   number's whole part and three cutters. Any other is unreadable, in the library too: it's reported
   and never guessed at, and its book is never moved or used as a landmark.
5. When I make the moves in order, each tells me exactly which book to take and where to put it, and
   the book is just where it says. Each `just after` in the report fits exactly one place on the shelf
   as it then stands, and that's the right place, without my counting positions.
6. The report has just the planned moves, and each unreadable book once, at its own position and line.
   Once I've made all the moves, that book is just where the report says that it ends up.
7. A scan gives the same report and exit code whether all its lines end in LF, in CR LF or in CR.
8. With `--ignore-copy-numbers`, labels that differ only in a copy number tie, so I never move a book
   because of one. The moves have the same positions as for the scan with its copy numbers left off,
   and the same labels are unreadable. The other rules hold with the option too.
9. One `stet add` gives another project all that README.md offers of the library, and it needs no
   grants. The command uses that same code.

## Other rules
- A missing part goes first, so the order is `QA76 c.2`, `QA76 v.2`, `QA76 2004`, `QA76 .B35`.
- A label with several faults may be given any reason that's true of it. A repeated mark and a range
  that doesn't rise each have a reason of their own.
- Numbers that are equal tie, however they're written: `QA076.50 .B350` is a copy of `QA76.5 .B35`.
- A number above 9,223,372,036,854,775,807 in a mark or a copy number makes a label unreadable.
- Moves come in the order of their labels, so the book to land after is always in place already.
- The three totals have thousands commas. No other number that the report works out has them.
- A label is printed as it was scanned, but with single spaces, and with U+FFFD in place of invalid
  bytes and of each character that isn't visible ASCII, such as a no-break space or a Cyrillic letter.
