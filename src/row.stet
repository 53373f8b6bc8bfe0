// Follows a shelf through its moves, and says which of its look-alikes a book is.
//
// Look-alikes are readable books whose labels are printed the same. Copies only have to tie, so
// "QA76" and "QA076" are copies, but not look-alikes.
//
// A book's leader is the first book in the scan that looks like it, and an unreadable book is its
// own. Like any book, a leader is known by its index, which is much quicker to count than a label.
part proofs/row

import shelf { Move }
import ./report_spec { is_readable, look_alike }
import ./scan { Book }

// Names the `nth` from the left of the `total` books that are printed with `label`.
pub data Landmark { label: Str, nth: Int, total: Int }

// The shelf as it stands. `standing` has the books from left to right, for proofs, and the code
// keeps just their `leaders`. `totals[leader]` is how many books have that leader.
pub type Row {
  pub readonly books: [Book],
  pub readonly standing: ProofOnly<List<Int>>,
  leaders: List<Int>,
  totals: List<Int>,
}
  claim @standing.size == @books.size and @totals.size == @books.size
  claim are_leaders(@books, @standing, @leaders)
  claim every leader in @leaders { 0 <= leader < @totals.size }
  claim every leader in 0..@totals.size { @totals[leader] == @leaders.count_of(leader) }

// The books stand as they were scanned.
pub fn Row.of(books: [Book]) -> Row {
  claim result.books == books and result.standing == range_list(0, books.size)

  leaders = find_leaders(books)
  var totals = List.filled(books.size, 0)
  for leader in leaders { totals[leader] += 1 }

  Row { books, standing: proof_only(range_list(0, books.size)), leaders, totals }
}

fn find_leaders(books: [Book]) -> List<Int> {
  claim result.size == books.size
  claim every book in 0..books.size { result[book] == leader_of(books, book) }

  var first = Map<Str, Int>(), leaders = List<Int>()
  for at, book in books {
    invariant leaders.size == at and every done in 0..at { leaders[done] == leader_of(books, done) }
    invariant every label, leader in first { first_with(books, label) == leader }
    invariant every done in 0..at {
      if is_readable(books, done) { first.has(books[done].label) }
    }

    leader = if book.reading is :readable(_) { first.get_or_insert(book.label, at) } else { at }
    leaders.push(leader)
  }

  leaders
}

pub fn Row.follow(edit self, move: Move) {
  require 0 <= move.from < @books.size, 0 <= move.to < @books.size

  spec others = (old @standing).without(move.from)
  claim @standing == others[..move.to] + [(old @standing)[move.from]] + others[move.to..]
  claim @books == old @books

  move.make(edit @leaders)
  @standing = proof_only(others[..move.to] + [@standing[move.from]] + others[move.to..])
}

// Names the book at `position`.
pub fn Row.landmark(self, position: Int) -> Landmark {
  proved require 0 <= position < @books.size, is_readable(@books, @standing[position])

  claim result.names(@books, @standing, position)

  proof landmark_by_leaders(@books, @standing, @leaders, position)
  leader = @leaders[position]
  Landmark { label: @books[leader].label, nth: @nth(position), total: @totals[leader] }
}

// Names the book that `move` lands just after. The book that it moves is in the librarian's hand by
// then, so that one isn't counted.
pub fn Row.landing(self, move: Move) -> Landmark {
  proved require 0 <= move.from < @books.size, 0 < move.to < @books.size
  proved require is_readable(@books, @standing.without(move.from)[move.to - 1])

  claim result.names(@books, @standing.without(move.from), move.to - 1)

  goes_right = move.to > move.from
  position = if goes_right { move.to } else { move.to - 1 }
  leader = @leaders[position]
  holds_look_alike = @leaders[move.from] == leader
  proof landmark_by_leaders(
    @books,
    @standing.without(move.from),
    @leaders.without(move.from),
    move.to - 1,
  )
  proof counts_after_taking(@leaders, move.from, position)
  Landmark {
    label: @books[leader].label,
    nth: @nth(position) - Int(holds_look_alike and goes_right),
    total: @totals[leader] - Int(holds_look_alike),
  }
}

// Which of its look-alikes the book at `position` is. A move can change that for every book that it
// passes, so it's counted when it's wanted, and not kept.
fn Row.nth(self, position: Int) -> Int {
  require 0 <= position < @leaders.size

  claim result == @leaders[..position + 1].count_of(@leaders[position])

  leader = @leaders[position]
  if @totals[leader] == 1 { return 1 }

  // Count from the nearer end.
  if position < @leaders.size / 2 {
    @leaders[..position + 1].count(other => other == leader)
  } else {
    @totals[leader] - @leaders[position + 1..].count(other => other == leader)
  }
}

// The shelf once all the moves are made. Searching and counting along it for each unreadable book
// would be slow, and nothing moves any more, so one pass works out the answers for them all.
pub type FinishedRow {
  pub readonly row: Row,
  nths: List<Int>,            // `row.nth` for each position.
  last_positions: List<Int>,  // For each leader, where the last of the books that it leads stands.
}
  claim @nths.size == @row.books.size and @last_positions.size == @row.books.size
  claim every at, nth in @nths { nth == @row.leaders[..at + 1].count_of(@row.leaders[at]) }
  claim every leader in @row.leaders { @row.leaders.get(@last_positions[leader]) == leader }

pub fn FinishedRow.of(take row: Row) -> FinishedRow {
  claim result.row.books == old row.books and result.row.standing == old row.standing

  var seen = List.filled(row.books.size, 0), nths = List<Int>()
  var last_positions = List.filled(row.books.size, 0)
  for position, leader in row.leaders {
    invariant every other in 0..seen.size { seen[other] == row.leaders[..position].count_of(other) }

    seen[leader] += 1
    nths.push(seen[leader])
    last_positions[leader] = position
  }

  FinishedRow { row, nths, last_positions }
}

// This only works for an unreadable book, which never shares its leader with another.
pub fn FinishedRow.position_of_unreadable(self, book: Int) -> Int {
  proved require @row.standing.has(book), @row.standing.all_distinct(other => other)
  proved require not is_readable(@row.books, book)

  claim @row.standing.find(book) == result

  @last_positions[book]
}

// Names the book at `position`, unless it's unreadable.
pub fn FinishedRow.landmark(self, position: Int) -> Landmark? {
  proved require 0 <= position < @row.books.size

  claim (result is not none) == is_readable(@row.books, @row.standing[position])
  claim if result is some(landmark) { landmark.names(@row.books, @row.standing, position) }

  leader = @row.leaders[position]
  if @row.books[leader].reading is :unreadable(_) { return none }
  proof landmark_by_leaders(@row.books, @row.standing, @row.leaders, position)
  Landmark { label: @row.books[leader].label, nth: @nths[position], total: @row.totals[leader] }
}

// True if this is how the report has to name the book at `position`.
pub spec fn Landmark.names(self, books: [Book], standing: [Int], position: Int) -> Bool {
  expected = report_spec.landmark(books, standing, position)
  @label == expected.label and @nth == expected.nth and @total == expected.total
}
