// Plans the fewest moves that put a shelf in order.
//
// A shelf is given as its labels from left to right, with none for a label that can't be read. A
// book is known by its index in that list, and a position is an index in the shelf as it stands.
// shelf_spec.stet has the terms that the claims here use.
pub module

part shelf_spec, proofs/shelf

import ./call_number { CallNumber }
import ./rising

// Take `book` out from position `from`, close the gap, and put it back so that it's at position
// `to`. That's just to the right of the book `after`, or at the left end if `after` is none.
pub data Move { book: Int, from: Int, to: Int, after: Int?, found: Whereabouts }

// Where a book stands when its move's turn comes. The book on its left isn't named if that one's
// label is unreadable, since such a book is never a landmark.
pub type Whereabouts = at_left_end | just_after(Int) | after_unreadable

// Makes this move in a list that has a number for each book on the shelf, from left to right. Only
// the books that it passes are shifted, which is quicker than removing it and inserting it again.
pub fn Move.make(self, edit books: [Int]) {
  require 0 <= @from < books.size, 0 <= @to < books.size

  spec others = (old books).without(@from)
  claim books == others[..@to] + [(old books)[@from]] + others[@to..]

  book = books[@from]
  for at in @from..@to { books[at] = books[at + 1] }
  for at in reverse @to..@from { books[at + 1] = books[at] }
  books[@to] = book
}

// Returns the moves in the order to make them. Books with unreadable labels are never moved, but
// they're still on the shelf, so positions count them.
pub fn plan(labels: [CallNumber?]) -> List<Move> {
  // The moves sort the shelf.
  claim is_sorted(labels, after_moves(labels.size, result))

  // No other moves sort it sooner.
  claim every rival: List<Move> {
    if is_sorted(labels, after_moves(labels.size, rival)) { result.size <= rival.size }
  }

  // Copies aren't swapped.
  claim keeps_order_of_copies(labels, after_moves(labels.size, result))

  // Each move can be made when its turn comes, and names the right books.
  claim every turn, move in result { is_accurate(move, after_moves(labels.size, result[..turn])) }

  // Each book is then just where its move says to find it.
  claim every turn, move in result {
    is_found_there(labels, move, after_moves(labels.size, result[..turn]))
  }

  // A book with an unreadable label is never moved, and is never a landmark.
  claim every move in result { names_only_readable_books(labels, move) }

  claim never panics
  claim terminates

  order = shelving_order(labels)

  // Books that are never moved keep their order, so the most that can stay is the longest
  // subsequence that's in order already.
  stays = rising.longest(order)
  prove every rival: List<Move> {
    if is_sorted(labels, after_moves(labels.size, rival)) {
      order.size - stays.count_of(true) <= rival.size
    }
  } by {
    untouched_books_rise(labels, order, rival)
  }

  moves_around(labels, order, stays)
}

// Plans for a library that doesn't care which copy stands first. Labels that differ only in their
// copy numbers, or in having one, are copies.
pub fn plan_ignoring_copy_numbers(labels: [CallNumber?]) -> List<Move> {
  spec unnumbered = labels.map(label => label?.without_copy_number())

  // So all that's claimed of `plan` holds here too, of the labels without their copy numbers.
  claim result == plan(unnumbered)

  // If only copy numbers are out of order, nothing is moved.
  claim if is_sorted(unnumbered, after_moves(labels.size, [])) { result.is_empty() }

  // A book with an unreadable label is never moved, and is never a landmark.
  claim every move in result { names_only_readable_books(labels, move) }

  claim never panics
  claim terminates

  plan(labels.map(label => label?.without_copy_number()))
}

// Returns the books with readable labels, sorted. Copies keep the order that they have, so that
// none is moved just to pass another.
fn shelving_order(labels: [CallNumber?]) -> List<Int> {
  claim is_shelving_order(labels, result)

  var readable = List<(read CallNumber, Int)>()
  for book, label in labels {
    invariant every entry in readable { 0 <= entry.1 < book and labels[entry.1] == entry.0 }
    invariant every b in 0..book {
      if labels[b] is some(n) { readable.has((n, b)) }
    }

    if label is some(number) { readable.push((number, book)) }
  }

  proof entries_are_ordered(readable)
  readable.sort()

  // The claim needs a strict order, and a sort allows ties. But each book still has just one entry.
  prove every j in 0..readable.size {
    every i in 0..j { readable[i].1 != readable[j].1 }
  }

  // Any two entries are in order, and not just those that are next to each other.
  prove every j in 0..readable.size {
    every i in 0..j { readable[i] <= readable[j] }
  }

  // So they rise strictly. This says so by label and then by book, as `is_shelving_order` does.
  prove every j in 0..readable.size {
    every i in 0..j {
      readable[i].0 < readable[j].0
        or (readable[i].0 == readable[j].0 and readable[i].1 < readable[j].1)
    }
  }

  readable.map(((_, book)) => book)
}

// Moves every book that doesn't stay. Each goes just after the book before it in `order`, which by
// then is in place.
fn moves_around(labels: [CallNumber?], order: [Int], stays: [Bool]) -> List<Move> {
  proved require rising.rises(order, stays)
  proved require every book in order { 0 <= book < labels.size }
  proved require order.all_distinct(book => book)

  claim result.size == order.size - stays.count_of(true)
  claim is_settled(order, stays, order.size, after_moves(labels.size, result))
  claim every turn, move in result { is_accurate(move, after_moves(labels.size, result[..turn])) }
  claim every turn, move in result {
    is_found_there(labels, move, after_moves(labels.size, result[..turn]))
  }

  claim every move in result {
    order.has(move.book) and (move.after is not some(book) or order.has(book))
  }

  claim every move in result {
    move.found is not :just_after(neighbor) or is_readable(labels, neighbor)
  }

  var books = List.filled_by(labels.size, book => book)
  var moves = List<Move>()
  prove every book in 0..labels.size { place(books, book) == book }

  // Each search starts from the last move, since copies are taken from left to right, and all the
  // books are put back from left to right.
  var from = 0, to = 0
  for rank, book in order {
    invariant moves.size == rank - stays[..rank].count_of(true)
    invariant books == after_moves(labels.size, moves)
    invariant is_settled(order, stays, rank, books)

    if stays[rank] { continue }

    spec before = books
    from = position_of(books, book, start: from)
    after = order.get(rank - 1)
    gap = if after is some(neighbor) { position_of(books, neighbor, start: to) + 1 } else { 0 }
    to = if gap > from { gap - 1 } else { gap }  // Taking the book out shifts those on its right.
    move = Move { book, from, to, after, found: whereabouts(labels, books, from) }
    move.make(edit books)
    proof move_settles(order, stays, rank, before, from, to, books)
    moves.push(move)
  }

  moves
}

fn whereabouts(labels: [CallNumber?], books: [Int], position: Int) -> Whereabouts {
  if position == 0 { return :at_left_end }
  neighbor = books[position - 1]
  if labels[neighbor] is none { :after_unreadable } else { :just_after(neighbor) }
}

// Looks from `start` to the right end, and then through the rest.
fn position_of(books: [Int], book: Int, start: Int) -> Int {
  proved require 0 <= start <= books.size, books.has(book), books.all_distinct(other => other)

  claim result == place(books, book)

  if books[start..].find(book) is some(offset) { return start + offset }
  books[..start].find(book) else panic("every book is on the shelf")
}
