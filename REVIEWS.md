# Reviews

## 2027-01-06, at e0020e2

**No bug found.**

### What was tried
- 4,000 scans built from known values, with every kind of part, sloppy spacing, many copies,
  unreadable labels, blank lines and each line ending, half with `--ignore-copy-numbers`. A separate
  model followed all 36,432 moves, and agreed on their wording, their count and the final order.
- The edges of the label rules, work letters that run into marks, 64-bit numbers, and lines of 10 MB.
- Byte order marks, UTF-16, invalid bytes, control characters, a scan cut short, two scans joined, and
  the report piped back in.
- Links, folders, odd file names, slow and non-blocking pipes, closed or full output, and bad options.
- Sorted, reversed, shuffled and tied scans, of 10,000 to a million books. Both examples in README.md.

### For the owner to decide
README.md or NOTES.md allows each of these, but each could hurt a user. A comma divides a scan's lines.

1. **A slip that leaves a well-formed label can give a wrong move, with exit code 0.**
   - `QA76 .B35 V2`, `QA76 .B35 V10` moves volume 10 in front of volume 2, since both are cutters.
   - `QA76 .B35 2004`, `QA76 .B352004`, `QA76 .B35 2005` moves 2005 in front of the second 2004.
   - `QA76 .B305`, `QA76 .B3l` (for `.B31`) are taken to be the wrong way round.
   - `QA9`, `QA76`, `BAY 3`, `QA100` moves the bay's marker to the left end.
   - `E184 .A1`, a tab and `E99 .C5`, on one line, count as one book, and get no move.

   Should any of these be reported, such as a cutter `V` after another, or a tab inside a label?
2. **A book just after an unreadable one gets no `Find it` sentence,** though the ticket asks for one
   on every move. `QA9`, `QA76`, `???`, `P35`, `QA100` gives only `Move P35 from position 4 to 1, at the
   left end.`, so the librarian has to count. This is the open question in NOTES.md.
3. **Among copies, a move's labels can fit more than one place, and it doesn't say so.** `QA1`, `QA2`,
   `QA1`, `QA1`, `QA2` gives `Move QA2 from position 2 to 4, just after QA1. Find it just after QA1.`
   Both copies of QA2 are just after a QA1, and there are three of those to put it after. The positions
   are right, but the ticket says that nobody counts. Should a move say which copy it means?
4. **A blank line is skipped without a word.** `QA9`, an empty line, `QA76`, `P35` gives `Move P35 from
   position 3`, with exit code 0. If a scanner sent that line for a book that it couldn't read, every
   later position is one too low.
5. **A very long, disordered scan is slow.** 300,000 books took 61 s shuffled and 51 s reversed, and
   100,000 took 4 s either way. A million with 1% misplaced took 10 s, and a sorted million 0.9 s. That
   only matters if a whole library is given as one scan.

Two trifles: the totals have a thousands comma for books and moves but not for unreadable ones
(`500,000 books, 500000 unreadable`), and `--help` into a full disk exits with 101, which README.md
doesn't list.

## 2027-01-06, a second review, at 5d30366

**No bug found.**

### What was tried
- The library, from a caller of its own. Every shelf of one to seven books made from `QA9`, `QA76`,
  `QA76 c.2`, `QA100` and an unreadable label, which is 97,655 shelves, with copy numbers and ignoring
  them. Every field of every move was right, and a search of all possible moves found no shorter plan.
- 50,000 pairs of close or tied labels, with all six comparisons and as members of a `Set`, against
  exact fractions. Each label was printed and read back too.
- Older builds. On 400 scans, the report less its `Find it` sentences was that of 1f216af, and on 200
  with only the older kinds of label, that of 1c35326. Seven arrangements of 50,000 books took at most
  0.07 s longer than at 1f216af.
- Every Unicode character but CR and LF, alone on a line and at five places in a label. No odd one was
  forgiven in a label, and only spaces and zero-width characters made a blank line.
- About 60 everyday or mistyped spines. Those outside the rules, such as `PZ7.R79835 Har 1998`,
  `REF QA76 .B35` and `DS557.7 .A1 v.1990-91`, were reported.
- A scan typed at a terminal, sent by a socket or a named pipe, replaced while in use, or with the
  report appended to it. A hang-up, a reset, a signal or a closed input never gave a report or exit 0.

### For the owner to decide
The five above still stand. A comma divides a scan's lines.

6. **An unreadable book's position can be out of date by the time the librarian needs it.** README.md
   says to leave such books until the moves are made, but the position is from before them, and neither
   README.md nor the report says so. `QA9`, `QA76`, `???`, `QA100`, `P35`, `P36` gives `Can't read "???"
   at position 3`. After the two moves, that book is at position 5, and QA9 is at 3. No neighbor is
   named either. Should the report say where each unreadable book ends up?
7. **Another project can't add the library.** `stet add DIR town/shelf` fails with "The source has no
   `shelf.stet`", and an import by path is refused as outside the project. README.md only offers the
   library to "a file in src/". Copying nine source files, proofs included, does work. SPEC.md asks for
   a library, but leaves its interface to the builder. Should it be a package?

Gap 1 also covers these, which README.md doesn't warn of by name. Each exits with 0.
- A letter for a digit, or the reverse. `QA9`, `QA76`, `QA1O0`, `QA200` moves the third book to the left
  end, as class QA1 with the cutter O0. `QA76.H3`, `QA76.158` (for `.I58`), `QA76.J3`, `QA76.K3` moves
  the second to the right end.
- A spine that's scanned a row to a line, with no dot before its cutter. `QA76`, `B35`, `QA77`, `C4` is
  two books in order, but gives four books and two moves.
