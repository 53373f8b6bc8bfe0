// What the report has to say, for claims. Nothing here is built, and it shares nothing with the
// code in report.stet, where each part of the report is worded by a function of the same name.

import shelf { Move }
import shelf/call_number { CallNumber }
import ./scan { Book }

pub spec fn call_numbers(books: [Book]) -> [CallNumber?] {
  books.map(book => if book.reading is :readable(number) { some(number) } else { none })
}

// The lines for the first `count` books of the scan. `finished` has the books from left to right,
// once all the moves are made.
pub spec fn complaints(books: [Book], finished: [Int], count: Int) -> [u8] {
  decreases count

  book = books.get(count - 1) else return []
  earlier = complaints(books, finished, count - 1)
  :unreadable(reason) = book.reading else return earlier
  earlier
    + "Can't read \"{book.label}\" at position {count} (line {book.line_number}): {reason.message}. "
    + ending(books, finished, finished.find(count - 1) else -1)
    + "\n"
}

pub spec fn ending(books: [Book], finished: [Int], position: Int) -> [u8] {
  neighbor = finished.get(position - 1) else return "It ends up at position 1, at the left end."
  if not is_readable(books, neighbor) { return "It ends up at position {position + 1}." }
  "It ends up at position {position + 1}, " + just_after(books, finished, position - 1) + "."
}

pub spec fn is_readable(books: [Book], book: Int) -> Bool {
  0 <= book < books.size and books[book].reading is :readable(_)
}

pub spec fn instructions(books: [Book], moves: [Move]) -> [u8] {
  move = moves.last() else return []
  earlier = moves[..moves.size - 1]
  instructions(books, earlier)
    + "{moves.size}. "
    + instruction(books, shelf.after_moves(books.size, earlier), move)
    + "\n"
}

// `standing` has the books from left to right, when this move's turn comes.
pub spec fn instruction(books: [Book], standing: [Int], move: Move) -> [u8] {
  "Move "
    + printed_label(books, move.book)
    + " from position {move.from + 1} to {move.to + 1}, "
    + destination(books, standing, move)
    + "."
    + directions(books, standing, move)
}

// The book is in the librarian's hand by now.
pub spec fn destination(books: [Book], standing: [Int], move: Move) -> [u8] {
  if not (0 <= move.from < standing.size) { return [] }  // `plan` has no such move.
  if move.to == 0 { return "at the left end" }
  just_after(books, standing.without(move.from), move.to - 1)
}

pub spec fn directions(books: [Book], standing: [Int], move: Move) -> [u8] {
  match move.found {
    :at_left_end => " Find it at the left end."
    :just_after(_) => " Find it " + just_after(books, standing, move.from - 1) + "."
    :after_unreadable => []
  }
}

// The only way that the report names the book at a position.
pub spec fn just_after(books: [Book], standing: [Int], position: Int) -> [u8] {
  Landmark { label, nth, total } = landmark(books, standing, position)
  "just after " + label + if total > 1 { " ({nth} of {total} from the left)" } else { "" }
}

pub spec data Landmark { label: [u8], nth: Int, total: Int }

pub spec fn landmark(books: [Book], standing: [Int], position: Int) -> Landmark {
  book = standing.get(position) else return Landmark { label: [], nth: 0, total: 0 }
  Landmark {
    label: printed_label(books, book),
    nth: standing[..position + 1].count(other => look_alike(books, book, other)),
    total: standing.count(other => look_alike(books, book, other)),
  }
}

pub spec fn look_alike(books: [Book], a: Int, b: Int) -> Bool {
  is_readable(books, a)
    and is_readable(books, b)
    and printed_label(books, a) == printed_label(books, b)
}

// However the books stand, no landmark fits two places. If two have the same label, both say which
// one they mean, and it isn't the same.
pub proof fn landmark_fits_one_place(books: [Book], standing: [Int], left: Int, right: Int) {
  require 0 <= left < right < standing.size
  require is_readable(books, standing[left]), is_readable(books, standing[right])

  spec a = landmark(books, standing, left)
  spec b = landmark(books, standing, right)
  claim a.label != b.label or (1 <= a.nth < b.nth <= b.total and a.total == b.total)
}

// `plan` only names books that are on the shelf.
spec fn printed_label(books: [Book], book: Int) -> [u8] {
  if 0 <= book < books.size { books[book].label } else { [] }
}

pub spec fn totals(books: [Book], moves: [Move]) -> [u8] {
  unreadable = books.count(book => book.reading is :unreadable(_))
  counted(books.size, "book", "books")
    + ", "
    + counted(unreadable, "unreadable", "unreadable")
    + ", "
    + counted(moves.size, "move", "moves")
    + ".\n"
}

// Every total is written in this one way.
spec fn counted(count: Int, singular: [u8], plural: [u8]) -> [u8] {
  decimal_with_commas(count) + " " + if count == 1 { singular } else { plural }
}
