// Words the moves for a librarian, who counts from 1.
part proofs/spines

import shelf { Move }
import ./report_spec
import ./row { Row }
import ./scan { Book, Scan }

// Lists the unreadable labels first, each with its position before the moves and after them.
pub fn text(scan: Scan, ignore_copy_numbers: Bool = false) -> Text {
  spec planned = if ignore_copy_numbers {
    shelf.plan_ignoring_copy_numbers(report_spec.call_numbers(scan.books))
  } else {
    shelf.plan(report_spec.call_numbers(scan.books))
  }

  spec finished = shelf.after_moves(scan.books.size, planned)

  // It has a line for each unreadable book, one for each planned move, the totals, and no more.
  claim result
    == report_spec.complaints(scan.books, finished, scan.books.size)
      + report_spec.instructions(scan.books, planned)
      + report_spec.totals(scan.books, planned)

  claim never panics
  claim terminates

  labels = scan.books.map(book => book.call_number())
  moves = if ignore_copy_numbers {
    shelf.plan_ignoring_copy_numbers(labels)
  } else {
    shelf.plan(labels)
  }

  var row = Row.of(spines_of(scan)), steps = ""
  for turn, move in moves {
    invariant shows(scan.books, shelf.after_moves(scan.books.size, moves[..turn]), row.spines)
    invariant steps == report_spec.instructions(scan.books, moves[..turn])

    step =
      instruction(scan, move, row, proof_only(shelf.after_moves(scan.books.size, moves[..turn])))
    steps.add("{turn + 1}. {step}\n")
    row.follow(move)
  }

  var report = complaints(scan, row, proof_only(finished)) + steps
  report.add("{scan.books.size.with_noun("book", "books")}, ")
  report.add("{scan.unreadable_count().with_commas()} unreadable, ")
  report.add("{moves.size.with_noun("move", "moves")}.\n")
  report
}

// A book's spine is the index of the first one that looks like it. An unreadable book is never a
// landmark, so it keeps its own index, by which it can be found after the moves.
fn spines_of(scan: Scan) -> List<Int> {
  claim result.size == scan.books.size
  claim every book in 0..scan.books.size { result[book] == spine_of(scan.books, book) }

  var first = Map<Str, Int>(), spines = List<Int>()
  for at, book in scan.books {
    invariant spines.size == at
      and every done in 0..at { spines[done] == spine_of(scan.books, done) }
    invariant every label, spine in first { first_with(scan.books, label) == spine }
    invariant every done in 0..at {
      if report_spec.is_readable(scan.books, done) { first.has(scan.books[done].label) }
    }

    spines.push(if book.reading is :readable(_) { first.get_or_insert(book.label, at) } else { at })
  }

  spines
}

// `row` is the shelf once all the moves are made, and `finished` says which book is which in it.
fn complaints(scan: Scan, row: Row, finished: ProofOnly<List<Int>>) -> Text {
  proved require shows(scan.books, finished, row.spines), finished.size == scan.books.size
  proved require finished.all_distinct(book => book)
  proved require every book in 0..scan.books.size { finished.has(book) }

  claim result == report_spec.complaints(scan.books, finished, scan.books.size)

  nths = row.every_nth()
  positions = row.positions()
  var lines = ""
  for at, book in scan.books {
    invariant lines == report_spec.complaints(scan.books, finished, at)

    :unreadable(reason) = book.reading else continue
    prove positions[at] == (finished.find(at) else -1)
    lines.add("Can't read \"{book.label}\" at position {at + 1} (line {book.line_number}): ")
    lines.add("{reason.message}. {ending(scan, positions[at], row, nths, finished)}\n")
  }

  lines
}

fn ending(
  scan: Scan,
  position: Int,
  row: Row,
  nths: [Int],
  finished: ProofOnly<List<Int>>,
) -> Text {
  proved require shows(scan.books, finished, row.spines), 0 <= position < finished.size
  proved require nths.size == finished.size
  proved require every at, nth in nths { nth == row.spines[..at + 1].count_of(row.spines[at]) }

  claim result == report_spec.ending(scan.books, finished, position)

  if position == 0 { return "It ends up at position 1, at the left end." }
  neighbor = scan.books[row.spines[position - 1]]
  if neighbor.reading is :unreadable(_) { return "It ends up at position {position + 1}." }
  proof landmark_by_spines(scan.books, finished, row.spines, position - 1)
  place = just_after(neighbor.label, nths[position - 1], row.copies(position - 1))
  "It ends up at position {position + 1}, {place}."
}

// `row` is the shelf before the move, and `standing` says which book is which in it.
fn instruction(scan: Scan, move: Move, row: Row, standing: ProofOnly<List<Int>>) -> Text {
  proved require shows(scan.books, standing, row.spines), is_next(scan.books, standing, move)

  claim result == report_spec.instruction(scan.books, standing, move)

  "Move {scan.books[move.book].label} from position {move.from + 1} to {move.to + 1}, "
    + "{destination(scan, move, row, standing)}.{directions(scan, move, row, standing)}"
}

fn destination(scan: Scan, move: Move, row: Row, standing: ProofOnly<List<Int>>) -> Text {
  proved require shows(scan.books, standing, row.spines), is_next(scan.books, standing, move)

  claim result == report_spec.destination(scan.books, standing, move)

  neighbor = move.after else return "at the left end"

  // The row still has the book that will be in the librarian's hand, and that one isn't counted.
  goes_right = move.to > move.from
  position = if goes_right { move.to } else { move.to - 1 }
  is_copy = row.spines[move.from] == row.spines[position]
  nth = row.nth(position) - Int(is_copy and goes_right)
  proof landmark_by_spines(
    scan.books,
    standing.without(move.from),
    row.spines.without(move.from),
    move.to - 1,
  )
  proof counts_after_taking(row.spines, move.from, position)
  just_after(scan.books[neighbor].label, nth, row.copies(position) - Int(is_copy))
}

fn directions(scan: Scan, move: Move, row: Row, standing: ProofOnly<List<Int>>) -> Text {
  proved require shows(scan.books, standing, row.spines), is_next(scan.books, standing, move)

  claim result == report_spec.directions(scan.books, standing, move)

  match move.found {
    :at_left_end => " Find it at the left end."
    :just_after(neighbor) => {
      position = move.from - 1
      proof landmark_by_spines(scan.books, standing, row.spines, position)
      " Find it {just_after(scan.books[neighbor].label, row.nth(position), row.copies(position))}."
    }
    :after_unreadable => ""
  }
}

fn just_after(label: Str, nth: Int, copies: Int) -> Text {
  if copies > 1 {
    "just after {label} ({nth} of {copies} from the left)"
  } else {
    "just after {label}"
  }
}
