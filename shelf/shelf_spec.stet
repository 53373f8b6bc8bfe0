// What it means for moves to sort a shelf and to be accurate, for the claims in shelf.stet. Nothing
// here is built, and it shares no function with the planner.
part of shelf

// The books from left to right, once the moves are made. An impossible move does nothing.
pub spec fn after_moves(size: Int, moves: [Move]) -> [Int] {
  // No book is lost or doubled.
  claim is_permutation(result, range_list(0, size))
  claim result.all_distinct(book => book)
  claim every book in 0..size { result.has(book) }

  last = moves.last() else return range_list(0, size)
  books = after_moves(size, moves[..moves.size - 1])
  if not (0 <= last.from < books.size and 0 <= last.to < books.size) { return books }
  others = books.without(last.from)
  others[..last.to] + [books[last.from]] + others[last.to..]
}

// No readable label is to the left of one that goes before it.
pub spec fn is_sorted(labels: [CallNumber?], books: [Int]) -> Bool {
  every right in 0..books.size {
    every left in 0..right { may_precede(labels, books[left], books[right]) }
  }
}

pub spec fn may_precede(labels: [CallNumber?], left: Int, right: Int) -> Bool {
  if is_readable(labels, left)
      and is_readable(labels, right)
      and labels[left] is some(a)
      and labels[right] is some(b) {
    a <= b
  } else {
    true
  }
}

pub spec fn keeps_order_of_copies(labels: [CallNumber?], books: [Int]) -> Bool {
  every right in 0..books.size {
    every left in 0..right {
      if is_readable(labels, books[left])
          and is_readable(labels, books[right])
          and labels[books[left]] == labels[books[right]] {
        books[left] < books[right]
      }
    }
  }
}

pub spec fn is_readable(labels: [CallNumber?], book: Int) -> Bool {
  0 <= book < labels.size and labels[book] is not none
}

pub spec fn is_accurate(move: Move, books: [Int]) -> Bool {
  0 <= move.from < books.size
    and 0 <= move.to < books.size
    and move.book == books[move.from]
    and move.after == books.without(move.from).get(move.to - 1)
}

// A librarian who looks where `move.found` says comes to the move's book. It only leaves the book
// on the left unnamed if there is one, and its label can't be read.
pub spec fn is_found_there(labels: [CallNumber?], move: Move, books: [Int]) -> Bool {
  match move.found {
    :at_left_end => books.first() == move.book
    :just_after(neighbor) =>
      books.has(neighbor) and books.get(place(books, neighbor) + 1) == move.book
    :after_unreadable =>
      books.get(place(books, move.book) - 1) is some(neighbor) and not is_readable(labels, neighbor)
  }
}

// The position of `book` among `books`, or -1 if it isn't there.
pub spec fn place(books: [Int], book: Int) -> Int { books.find(book) else -1 }

pub spec fn names_only_readable_books(labels: [CallNumber?], move: Move) -> Bool {
  is_readable(labels, move.book)
    and (move.after is not some(book) or is_readable(labels, book))
    and (move.found is not :just_after(neighbor) or is_readable(labels, neighbor))
}
