# Shelf order checker

A library and a command that compare call numbers, and find the fewest books to move to put a
scanned shelf in order.

## The command

Build it with `stet release -o out/shelf-order`. Give it a file, or standard input, with one label on
each line, from left to right.

    $ printf 'QA76.5 .B4\nQA9\nQA76.5 .B3?\nQA76.5.B35 2004 v.2\nQA100\nP35\n' | out/shelf-order
    Can't read "QA76.5 .B3?" at position 3 (line 3): a part is unknown or out of place.
    1. Move P35 from position 6 to 1, at the left end.
    2. Move QA76.5 .B4 from position 2 to 5, just after QA76.5.B35 2004 v.2.
    6 books, 1 unreadable, 2 moves.

Make the moves in order. Positions count from 1, on the shelf as it stands at that move, and the
second one is where the book ends up. They tell identical copies apart. Leave unreadable books on the
shelf until you've finished, since positions count them too.

It exits with 0 if every label was read, 1 if some weren't, 2 for a bad argument or a scan that can't
be opened, and 3 if the output couldn't be written.

## Labels

| Part | Example | Order |
|-|-|-|
| Class letters, in capitals | `QA` | alphabetical |
| Class number | `76.5` | numerical |
| Any number of cutters, with or without a dot | `.B35 C4` | by letter, then as a decimal fraction |
| An optional year, of four digits | `2004` | numerical |
| An optional volume | `v.2` | numerical |

A label goes before any that extends it. Spaces and tabs between parts may be added or left out, and
so may those after a cutter's dot or `v.`, but a year needs one before it. A space inside a number, or
between a cutter's letter and digits, isn't forgiven. Nor is anything else, such as lower case.

## The library

It's src/call_number.stet and src/shelf.stet, and it does no input or output. From a file in src/:

```stet
import ./call_number { CallNumber }
import ./shelf

fn main() {
  Console.print("{call_number.parse("QA76 .B35") < call_number.parse("QA76 .B4")}")  // true

  var labels = List<CallNumber?>()
  for text in ["QA100", "QA9", "smudge", "QA76"] {
    number = call_number.parse(text) catch reason {
      Console.print("{text}: {reason.message}")
      labels.push(none)  // The book still takes up a position.
      continue
    }

    labels.push(number)
  }

  // The library counts from 0, so this prints "0 to 3".
  for move in shelf.plan(labels) { Console.print("{move.from} to {move.to}") }
}
```

Planning takes time in proportion to the books times the moves. A fully shuffled scan of 100,000
books takes about 2 seconds, and one of 300,000 about 20.

## What's proved, and what's tested

For any labels that `shelf.plan` is given, it's proved of the moves that it returns that:

- Following them in order leaves the readable labels sorted, by the library's `<`.
- No shorter list of moves does that, where a move takes one book out and puts it back anywhere.
- Each move can be made when its turn comes, and names the book at its position and the one that it
  lands after.
- No move takes a book with an unreadable label, or names one as the book to land after.

It's also proved that `shelf.plan` and `call_number.parse` always finish, and never panic.

These are only tested:

- Reading labels, and refusing the ones that would need a guess, with examples and damaged labels.
- That `<` is the order above, with examples and a model.
- The command: reading the scan, and wording the moves. A script follows its printed moves on a shelf
  of 50,000 books.
