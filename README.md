# Shelf order checker

This program helps a librarian put a shelf in order. You scan the call numbers on the spines from left
to right, and it tells you the fewest books to move, where to find each one and where to put it. It's a
small command, built on a [library](#the-library) that other Stet programs can use too.

## Put a shelf in order

Build the command once, in this folder, with `stet release -o out/shelf-order`. Then save a scan with
one label on each line, and give the command that file, or send it the scan on standard input.

```console
$ printf '%s\n' 'QA76.5 .B4' 'QA9' 'QA76.5 .B3?' 'QA76.5.B35 2004 v.2' 'QA100' 'P35' > out/scan.txt
$ out/shelf-order out/scan.txt
Can't read "QA76.5 .B3?" at position 3 (line 3): a part is unknown or out of place. It ends up at position 3, just after QA9.
1. Move P35 from position 6 to 1, at the left end. Find it just after QA100.
2. Move QA76.5 .B4 from position 2 to 5, just after QA76.5.B35 2004 v.2. Find it just after P35.
6 books, 1 unreadable, 2 moves.
```

Make the moves in order. Positions count from 1, on the shelf as it stands at that move, and the
second one is where the book ends up.

A label that can't be read is reported, and its book is left out of the moves. Leave that book on the
shelf until you've finished, since positions count it too. Its line then tells you where to find it.

Books whose labels tie are copies, and may stand in any order. If you don't mind whether `c.2` stands
before `c.1`, add `--ignore-copy-numbers`. Labels that differ only in their copy numbers, or in having
one, then count as copies. They're still printed as they were scanned, and the same ones are unreadable.

## The fine points

### The report

Each move ends by saying where to find its book, once the earlier moves are made: just after the book
on its left, or at the left end. An unreadable book is never a landmark, so if that's what is on its
left, the sentence is left off, and you have only the position.

An unreadable book's line gives its position in the scan, and then where it ends up once all the moves
are made. That's its position then, and either the left end or the book on its left. If that book is
unreadable too, you have only the position.

If several books are printed with the label that follows `just after`, the report says which one it
means, as in `just after QA1 (2 of 3 from the left)`. Count along the whole shelf as it then stands. The
book that you're moving counts when you go to find it, but not once it's in your hand. Only the printed
label matters, so `QA76` and `QA076` are always counted apart, as are `QA76 c.1` and `QA76 c.2`.

### The scan

A line ends at LF, at CR LF, which is one ending, or at any other CR. The endings may be mixed in one
scan, and line numbers count them all.

A line is blank if it has only white space of any kind, such as a no-break space, a form feed or a
zero-width space. A blank line isn't reported and takes no position, even if the scanner sent it for a
book. In that case the report counts one book too few, and its positions to the right of that book are
one too low.

### Labels

A label has these parts, in this order.

| Part | Example | Order |
|-|-|-|
| One to three class letters, in capitals | `QA` | alphabetical |
| Class number, with up to four digits before any point, counting leading zeros | `76.5` | numerical |
| Up to three cutters, with or without a dot | `.B35 C4` | by letter, then as a decimal fraction |
| An optional year, of four digits | `2004` | numerical |
| Optional marks, each kind at most once, in any order | `v.2 pt.1` | in turn, from left to right |
| An optional copy number | `c.2` | numerical |

**Work letters.** One or two lower-case letters may directly follow the digits of a cutter or a year,
as in `.A5x` or `1990b`. A space, a tab or the label's end has to follow them, so `1990c` has a work
letter, and `1990c.2` is copy 2. They're compared after their own part's digits and before any later
part, alphabetically, with none first.

**Marks.** The kinds, in their order, are `v.` or `vol.`, `no.`, `pt.` and `suppl.`. Each needs a
number, except that `suppl.` may go without, and then goes before any numbered one. A number may be
plain, have one capital letter, or be a range that rises. The first whole number decides, and then
the order is `v.4`, `v.4A`, `v.4B`, `v.4-5`, `v.4-10`. A label that runs out of marks goes first.
Digits after a mark are its number, so `QA76 suppl. 1990` is supplement number 1990, and has no year.

A label goes before any that extends it. Spaces and tabs between parts may be added or left out, and
so may those after the dot of a cutter, a mark or `c.`, but a year needs one before it, and so does
any part after work letters. A space inside a number, or between a cutter's letter and digits, isn't
forgiven. Nor is anything else, such as a letter in the wrong case, a part that's out of place, or a
CR in a label that's given to the library.

A shelf marker such as `SHELF 3`, or a barcode such as `B000123456`, is reported as unreadable. Like
any unreadable book, it takes a position.

### Slips that it can't notice

A slip that leaves a well-formed label is read as it's written, whatever was meant. Nothing is reported,
and the moves may be wrong for the real books. These are some ways that it can happen.

- A letter stands in for a digit. `QA1O0`, with a capital O, is class `QA1` with the cutter `O0`, and
  `.B3l`, mistyped for `.B31`, has a work letter.
- A space is lost, so that `QA76 .B352004` has one long cutter and no year.
- A volume is written like a cutter, so that `QA76 .B35 V10` has two cutters and no volume.
- A spine is scanned a row to a line, so that `QA76` and then `B35` count as two books.
- Several labels share a line, as from a scanner that sends Tab after each. The line is reported if
  that makes more than three cutters, but `E184 .A1 E99 .C5` makes just three, and counts as one book.
- A short shelf marker, such as `BAY 3`, counts as a book with that label.

### Exit codes

The command exits with 0 if every label was read, 1 if some weren't, 2 for a bad argument or a scan
that can't be read, and 3 if the report couldn't be written. If whatever reads its output stops early,
as `head` does, it exits quietly with 141. `--help` exits with 101 if its text can't be written.

## The library

The library reads and compares call numbers, and plans the moves. It's the package in the folder
shelf/, which the command uses too. It does no input or output, so it needs no grants. If this project
is in a folder named shelf-order, these steps make a new one beside it, and add the library. For a
project that you already have, the last is enough.

```sh
stet new catalog tool empty
cd catalog
stet add ../shelf-order/shelf town/shelf
```

Put this in that project's src/main.stet:

```stet
import town/shelf
import town/shelf/call_number { CallNumber }

fn main() {
  Console.print("{call_number.parse("QA76 .B35") < call_number.parse("QA76 .B4")}")

  var labels = List<CallNumber?>()
  for text in ["QA100", "QA9", "smudge", "QA76"] {
    number = call_number.parse(text) catch reason {
      Console.print("{text}: {reason.message}")
      labels.push(none)  // The book still takes up a position.
      continue
    }

    labels.push(number)
  }

  // The library counts from 0.
  for move in shelf.plan(labels) { Console.print("{move.from} to {move.to}") }
}
```

Then `stet run src/main.stet` prints:

```text
true
smudge: it doesn't start with capital letters
0 to 3
```

`move.found` says where the book stands before its move: `:at_left_end`, `:just_after(book)`, where
`book` is an index in `labels`, or `:after_unreadable`. `move.make(edit books)` makes the move in a
list that has an Int for each book.

`shelf.plan_ignoring_copy_numbers(labels)` plans as `--ignore-copy-numbers` does, and
`number.without_copy_number()` gives the label that it goes by.

Planning takes time in proportion to the books times the moves. A fully shuffled scan of 10,000 books
takes under a tenth of a second, one of 100,000 takes 2 to 5 seconds, and one of 300,000 can take a
minute.

## What's proved, and what's tested

What's proved holds for every input, and `stet prove` checks it. What's only tested has been tried on
some inputs, by `stet test --scripts`.

**Labels.** shelf/spelling.stet says, apart from the parser, what a well-formed label is and how two of
them sort. For any text, it's proved that:

- `call_number.parse` reads it if it's well formed, and otherwise refuses it. So it refuses a label
  that's over the limit on class letters, whole digits or cutters, repeats a kind of mark, or has a
  range that doesn't rise.
- What's read is the value of each part as it's written, and there's no other way to cut the text into
  well-formed parts.
- `<`, `<=` and `==` on labels that were read give the order in shelf/spelling.stet.
- A label goes before any readable one that extends it with more parts, or may tie with it if copy
  numbers are ignored. This rule leaves out more digits for its last number, and text that's joined
  straight onto a work letter, as when `1990c` becomes `1990c.2`.
- `without_copy_number` gives just what's read from the same label with its copy number left off.

**Moves.** For any labels that `shelf.plan` is given, it's proved of the moves that it returns that:

- Following them in order leaves the readable labels sorted, and copies in the order that they had.
- No shorter list of moves sorts them, where a move takes one book out and puts it back anywhere.
- Each move can be made when its turn comes, and names the book at its position and the one that it
  lands after.
- When its turn comes, each book is just where its move says to find it. The book on its left goes
  unnamed only if that one's label is unreadable.
- No move takes a book with an unreadable label, or names one as the book to find it or land it after.

`shelf.plan_ignoring_copy_numbers` is proved to return the moves that `shelf.plan` does for the same
labels without their copy numbers. So the same rules hold for it, with labels that differ only in a
copy number counted as copies, and no book is moved because of a copy number.

**The command.** For any bytes that it reads, it's proved that:

- Lines end at LF, CR LF or any other CR, and nowhere else.
- Each line that isn't blank is one book, in the order of the lines, and is read by `parse`. A blank
  line takes no position, and isn't reported.
- It prints a line for each unreadable book, with its own position, line number and reason, then each
  planned move in turn, then the totals, and nothing else.
- Once all the moves are made, each unreadable book is at the position where its line says that it ends
  up, and just after any book that the line names.
- Each `just after` gives the label of the book on the left of the right place, as the shelf then stands.
  If several readable books there are printed with that label, and only then, it says how many, and
  which one this is. No other place has the same label and count.
- The moves ignore copy numbers if the option is set, and only then. It changes the rest of the report
  only by changing the moves.
- A printed label has only visible ASCII, spaces and the mark U+FFFD. So it can't break its line, or
  hold an invisible character.
- It exits with 1 if a label is unreadable and 0 if none is, unless the report couldn't be written.

The command sets no limit on a scan's size, and can't panic. Parsing, planning and wording the report
always finish. All of this supposes that memory doesn't run out, and relies on Stet's own libraries.

**Only tested.** These things are tested, but aren't proved:

- That shelf/spelling.stet says what this page does. A script compares the command with a regular
  expression and exact fractions, on labels with stray or missing spaces, dots, zeros and hyphens,
  with the option and without.
- That the right reason is given for an unreadable label.
- That a printed label is the scanned one, with its spacing tidied and its odd characters marked, and
  that `parse` reads a printed `CallNumber` back.
- That the report's words can be followed. A test follows them on generated scans, and a script on
  shelves of 50,000 books.
- That an unreadable label is never printed just like a readable one, so it can't be taken for a
  landmark.
- That the same plan is always chosen when several are equally short. The script with 50,000 books
  checks the order and positions of its moves.
- That changing a scan's line endings changes none of its books, even beside invalid bytes.
- That the right file is read, from its first line.
- That `--ignore-copy-numbers` on the command line sets the option.
- That the command's example runs as shown, and that another project can add the library. Scripts
  follow the steps above, and run both examples.
- That `--help` works, and that the exit code is right for a bad argument, a scan that can't be opened
  and output that's lost.
