// Words the report for a librarian, who counts from 1.
//
// Each part of it is proved to be what the function of the same name in report_spec.stet gives.

import shelf { Move }
import ./report_spec { is_readable }
import ./row { FinishedRow, Landmark, Row }
import ./scan { Book, Scan }

// Lists the unreadable labels first, each with its position before the moves and after them.
// `simd` makes it quicker to copy every book's call number for the planner.
pub simd fn text(scan: Scan, ignore_copy_numbers: Bool = false) -> Text {
  spec planned = if ignore_copy_numbers {
    shelf.plan_ignoring_copy_numbers(report_spec.call_numbers(scan.books))
  } else {
    shelf.plan(report_spec.call_numbers(scan.books))
  }

  spec finished = shelf.after_moves(scan.books.size, planned)

  // It has a line for each unreadable book, one for each planned move, the totals, and no more.
  claim result
    == report_spec.complaints(scan.books, finished, scan.books.size)
      + report_spec.instructions(scan.books, planned)
      + report_spec.totals(scan.books, planned)

  claim never panics
  claim terminates

  call_numbers = scan.books.map(book => book.call_number())
  moves = if ignore_copy_numbers {
    shelf.plan_ignoring_copy_numbers(call_numbers)
  } else {
    shelf.plan(call_numbers)
  }

  var row = Row.of(scan.books)
  steps = instructions(edit row, moves)
  complaints(FinishedRow.of(row)) + steps + totals(scan, moves)
}

fn complaints(finished: FinishedRow) -> Text {
  proved require finished.row.standing.all_distinct(book => book)
  proved require every book in 0..finished.row.books.size { finished.row.standing.has(book) }

  spec books = finished.row.books
  claim result == report_spec.complaints(books, finished.row.standing, books.size)

  var lines = ""
  for at, book in finished.row.books {
    :unreadable(reason) = book.reading else continue
    lines.add("Can't read \"{book.label}\" at position {at + 1} (line {book.line_number}): ")
    lines.add("{reason.message}. {ending(finished, finished.position_of_unreadable(at))}\n")
  }

  lines
}

fn ending(finished: FinishedRow, position: Int) -> Text {
  proved require 0 <= position < finished.row.books.size

  claim result == report_spec.ending(finished.row.books, finished.row.standing, position)

  if position == 0 { return "It ends up at position 1, at the left end." }
  neighbor = finished.landmark(position - 1) else return "It ends up at position {position + 1}."
  "It ends up at position {position + 1}, {just_after(neighbor)}."
}

// Leaves `row` as it stands once all the moves are made.
fn instructions(edit row: Row, moves: [Move]) -> Text {
  proved require row.standing == range_list(0, row.books.size)
  proved require every turn, move in moves {
    is_next(row.books, shelf.after_moves(row.books.size, moves[..turn]), move)
  }

  spec books = old row.books
  claim result == report_spec.instructions(books, moves)
  claim row.books == books and row.standing == shelf.after_moves(books.size, moves)

  var lines = ""
  for turn, move in moves {
    invariant row.books == books and row.standing == shelf.after_moves(books.size, moves[..turn])

    step = instruction(row, move)
    lines.add("{turn + 1}. {step}\n")
    row.follow(move)
  }

  lines
}

// `row` is the shelf before the move.
fn instruction(row: Row, move: Move) -> Text {
  proved require is_next(row.books, row.standing, move)

  claim result == report_spec.instruction(row.books, row.standing, move)

  "Move {row.books[move.book].label} from position {move.from + 1} to {move.to + 1}, "
    + "{destination(row, move)}.{directions(row, move)}"
}

fn destination(row: Row, move: Move) -> Text {
  proved require is_next(row.books, row.standing, move)

  claim result == report_spec.destination(row.books, row.standing, move)

  if move.after is none { "at the left end" } else { just_after(row.landing(move)) }
}

fn directions(row: Row, move: Move) -> Text {
  proved require is_next(row.books, row.standing, move)

  claim result == report_spec.directions(row.books, row.standing, move)

  match move.found {
    :at_left_end => " Find it at the left end."
    :just_after(_) => " Find it {just_after(row.landmark(move.from - 1))}."
    :after_unreadable => ""
  }
}

fn just_after(landmark: Landmark) -> Text {
  if landmark.total <= 1 { return "just after {landmark.label}" }
  "just after {landmark.label} ({landmark.nth} of {landmark.total} from the left)"
}

fn totals(scan: Scan, moves: [Move]) -> Text {
  claim result == report_spec.totals(scan.books, moves)

  "{scan.books.size.with_noun("book", "books")}, "
    + "{scan.unreadable_count().with_commas()} unreadable, "
    + "{moves.size.with_noun("move", "moves")}.\n"
}

// What `shelf.plan` promises of a move, if the books stand like this when its turn comes.
spec fn is_next(books: [Book], standing: [Int], move: Move) -> Bool {
  shelf.is_accurate(move, standing)
    and (move.after is not some(book) or is_readable(books, book))
    and (move.found is not :just_after(neighbor)
      or (is_readable(books, neighbor) and standing.get(move.from - 1) == neighbor))
}
