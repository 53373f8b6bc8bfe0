// Words the moves for a librarian, who counts from 1.
part proofs/spines

import shelf { Move }
import shelf/call_number { CallNumber }
import ./row { Row }
import ./scan { Book, Scan }

// Lists the unreadable labels first, each with its position before the moves and after them.
pub fn text(scan: Scan, ignore_copy_numbers: Bool = false) -> Text {
  spec planned = if ignore_copy_numbers {
    shelf.plan_ignoring_copy_numbers(labels_of(scan.books))
  } else {
    shelf.plan(labels_of(scan.books))
  }

  spec finished = shelf.after_moves(scan.books.size, planned)

  // It has a line for each unreadable book, one for each planned move, the totals, and no more.
  claim result
    == complaints(scan.books, finished, scan.books.size)
      + instructions(scan.books, planned)
      + totals(scan.books, planned)

  claim never panics
  claim terminates

  labels = scan.books.map(book => book.call_number())
  moves = if ignore_copy_numbers {
    shelf.plan_ignoring_copy_numbers(labels)
  } else {
    shelf.plan(labels)
  }

  var row = Row.of(spines_of(scan)), steps = ""
  for turn, move in moves {
    invariant shows(scan.books, shelf.after_moves(scan.books.size, moves[..turn]), row.spines)
    invariant steps == instructions(scan.books, moves[..turn])

    step = describe(scan, move, row, proof_only(shelf.after_moves(scan.books.size, moves[..turn])))
    steps.add("{turn + 1}. {step}\n")
    row.follow(move)
  }

  var report = list_unreadable(scan, row, proof_only(finished)) + steps
  report.add("{scan.books.size.with_noun("book", "books")}, ")
  report.add("{scan.unreadable_count().with_commas()} unreadable, ")
  report.add("{moves.size.with_noun("move", "moves")}.\n")
  report
}

// A book's spine is the index of the first one that looks like it. An unreadable book is never a
// landmark, so it keeps its own index, by which it can be found after the moves.
fn spines_of(scan: Scan) -> List<Int> {
  claim result.size == scan.books.size
  claim every book in 0..scan.books.size { result[book] == spine_of(scan.books, book) }

  var first = Map<Str, Int>(), spines = List<Int>()
  for at, book in scan.books {
    invariant spines.size == at
      and every done in 0..at { spines[done] == spine_of(scan.books, done) }
    invariant every label, spine in first { first_with(scan.books, label) == spine }
    invariant every done in 0..at {
      if is_readable(scan.books, done) { first.has(scan.books[done].label) }
    }

    spines.push(if book.reading is :readable(_) { first.get_or_insert(book.label, at) } else { at })
  }

  spines
}

// `row` is the shelf once all the moves are made, and `finished` says which book is which in it.
fn list_unreadable(scan: Scan, row: Row, finished: ProofOnly<List<Int>>) -> Text {
  proved require shows(scan.books, finished, row.spines), finished.size == scan.books.size
  proved require finished.all_distinct(book => book)
  proved require every book in 0..scan.books.size { finished.has(book) }

  claim result == complaints(scan.books, finished, scan.books.size)

  nths = row.every_nth()
  positions = row.positions()
  var lines = ""
  for at, book in scan.books {
    invariant lines == complaints(scan.books, finished, at)

    :unreadable(reason) = book.reading else continue
    prove positions[at] == (finished.find(at) else -1)
    lines.add("Can't read \"{book.label}\" at position {at + 1} (line {book.line_number}): ")
    lines.add("{reason.message}. {describe_ending(scan, positions[at], row, nths, finished)}\n")
  }

  lines
}

fn describe_ending(
  scan: Scan,
  position: Int,
  row: Row,
  nths: [Int],
  finished: ProofOnly<List<Int>>,
) -> Text {
  proved require shows(scan.books, finished, row.spines), 0 <= position < finished.size
  proved require nths.size == finished.size
  proved require every at, nth in nths { nth == row.spines[..at + 1].count_of(row.spines[at]) }

  claim result == ending(scan.books, finished, position)

  if position == 0 { return "It ends up at position 1, at the left end." }
  neighbor = scan.books[row.spines[position - 1]]
  if neighbor.reading is :unreadable(_) { return "It ends up at position {position + 1}." }
  proof landmark_by_spines(scan.books, finished, row.spines, position - 1)
  place = place_after(neighbor.label, nths[position - 1], row.copies(position - 1))
  "It ends up at position {position + 1}, {place}."
}

// `row` is the shelf before the move, and `standing` says which book is which in it.
fn describe(scan: Scan, move: Move, row: Row, standing: ProofOnly<List<Int>>) -> Text {
  proved require shows(scan.books, standing, row.spines), is_next(scan.books, standing, move)

  claim result == instruction(scan.books, standing, move)

  "Move {scan.books[move.book].label} from position {move.from + 1} to {move.to + 1}, "
    + "{where_to_put(scan, move, row, standing)}.{where_to_look(scan, move, row, standing)}"
}

fn where_to_put(scan: Scan, move: Move, row: Row, standing: ProofOnly<List<Int>>) -> Text {
  proved require shows(scan.books, standing, row.spines), is_next(scan.books, standing, move)

  claim result == destination(scan.books, standing, move)

  neighbor = move.after else return "at the left end"

  // The row still has the book that will be in the librarian's hand, and that one isn't counted.
  goes_right = move.to > move.from
  position = if goes_right { move.to } else { move.to - 1 }
  is_copy = row.spines[move.from] == row.spines[position]
  nth = row.nth(position) - Int(is_copy and goes_right)
  proof landmark_by_spines(
    scan.books,
    standing.without(move.from),
    row.spines.without(move.from),
    move.to - 1,
  )
  proof counts_after_taking(row.spines, move.from, position)
  place_after(scan.books[neighbor].label, nth, row.copies(position) - Int(is_copy))
}

fn where_to_look(scan: Scan, move: Move, row: Row, standing: ProofOnly<List<Int>>) -> Text {
  proved require shows(scan.books, standing, row.spines), is_next(scan.books, standing, move)

  claim result == directions(scan.books, standing, move)

  match move.found {
    :at_left_end => " Find it at the left end."
    :just_after(neighbor) => {
      position = move.from - 1
      proof landmark_by_spines(scan.books, standing, row.spines, position)
      " Find it {place_after(scan.books[neighbor].label, row.nth(position), row.copies(position))}."
    }
    :after_unreadable => ""
  }
}

fn place_after(label: Str, nth: Int, copies: Int) -> Text {
  if copies > 1 {
    "just after {label} ({nth} of {copies} from the left)"
  } else {
    "just after {label}"
  }
}

// The rest of this file says what the report has to be, without the code above.

spec fn labels_of(books: [Book]) -> [CallNumber?] {
  books.map(book => if book.reading is :readable(number) { some(number) } else { none })
}

// The lines for the first `count` books of the scan. `finished` has the books from left to right,
// once all the moves are made.
spec fn complaints(books: [Book], finished: [Int], count: Int) -> [u8] {
  decreases count

  book = books.get(count - 1) else return []
  earlier = complaints(books, finished, count - 1)
  :unreadable(reason) = book.reading else return earlier
  earlier
    + "Can't read \"{book.label}\" at position {count} (line {book.line_number}): {reason.message}. "
    + ending(books, finished, finished.find(count - 1) else -1)
    + "\n"
}

spec fn ending(books: [Book], finished: [Int], position: Int) -> [u8] {
  neighbor = finished.get(position - 1) else return "It ends up at position 1, at the left end."
  if not is_readable(books, neighbor) { return "It ends up at position {position + 1}." }
  "It ends up at position {position + 1}, " + just_after(books, finished, position - 1) + "."
}

spec fn is_readable(books: [Book], book: Int) -> Bool {
  0 <= book < books.size and books[book].reading is :readable(_)
}

spec fn instructions(books: [Book], moves: [Move]) -> [u8] {
  move = moves.last() else return []
  earlier = moves[..moves.size - 1]
  instructions(books, earlier)
    + "{moves.size}. "
    + instruction(books, shelf.after_moves(books.size, earlier), move)
    + "\n"
}

// `standing` has the books from left to right, when this move's turn comes.
spec fn instruction(books: [Book], standing: [Int], move: Move) -> [u8] {
  "Move "
    + label_of(books, move.book)
    + " from position {move.from + 1} to {move.to + 1}, "
    + destination(books, standing, move)
    + "."
    + directions(books, standing, move)
}

// The book is in the librarian's hand by now.
spec fn destination(books: [Book], standing: [Int], move: Move) -> [u8] {
  if not (0 <= move.from < standing.size) { return [] }  // `plan` has no such move.
  if move.to == 0 { return "at the left end" }
  just_after(books, standing.without(move.from), move.to - 1)
}

spec fn directions(books: [Book], standing: [Int], move: Move) -> [u8] {
  match move.found {
    :at_left_end => " Find it at the left end."
    :just_after(_) => " Find it " + just_after(books, standing, move.from - 1) + "."
    :after_unreadable => []
  }
}

// The only way that the report names the book at a position.
spec fn just_after(books: [Book], standing: [Int], position: Int) -> [u8] {
  Landmark { label, nth, copies } = landmark(books, standing, position)
  "just after " + label + if copies > 1 { " ({nth} of {copies} from the left)" } else { "" }
}

spec data Landmark { label: [u8], nth: Int, copies: Int }

spec fn landmark(books: [Book], standing: [Int], position: Int) -> Landmark {
  book = standing.get(position) else return Landmark { label: [], nth: 0, copies: 0 }
  Landmark {
    label: label_of(books, book),
    nth: standing[..position + 1].count(other => look_alike(books, book, other)),
    copies: standing.count(other => look_alike(books, book, other)),
  }
}

spec fn look_alike(books: [Book], a: Int, b: Int) -> Bool {
  is_readable(books, a) and is_readable(books, b) and label_of(books, a) == label_of(books, b)
}

// However the books stand, no landmark fits two places. If two have the same label, both say which
// copy they mean, and it isn't the same one.
pub proof fn landmark_fits_one_place(books: [Book], standing: [Int], left: Int, right: Int) {
  require 0 <= left < right < standing.size
  require is_readable(books, standing[left]), is_readable(books, standing[right])

  spec a = landmark(books, standing, left)
  spec b = landmark(books, standing, right)
  claim a.label != b.label or (1 <= a.nth < b.nth <= b.copies and a.copies == b.copies)
}

// `plan` only names books that are on the shelf.
spec fn label_of(books: [Book], book: Int) -> [u8] {
  if 0 <= book < books.size { books[book].label } else { [] }
}

spec fn totals(books: [Book], moves: [Move]) -> [u8] {
  unreadable = books.count(book => book.reading is :unreadable(_))
  counted(books.size, "book", "books")
    + ", "
    + counted(unreadable, "unreadable", "unreadable")
    + ", "
    + counted(moves.size, "move", "moves")
    + ".\n"
}

// Every total is written in this one way.
spec fn counted(count: Int, singular: [u8], plural: [u8]) -> [u8] {
  decimal_with_commas(count) + " " + if count == 1 { singular } else { plural }
}
