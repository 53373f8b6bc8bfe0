// Why the moves of `plan` sort the shelf, and why no fewer could.
part of shelf

// `order` has just the readable books, by label, and copies from left to right.
spec fn is_shelving_order(labels: [CallNumber?], order: [Int]) -> Bool {
  (every book in order { is_readable(labels, book) })
    and (every book in 0..labels.size {
      if is_readable(labels, book) { order.has(book) }
    })
    and every j in 0..order.size {
      every i in 0..j {
        labels[order[i]] is some(a)
          and labels[order[j]] is some(b)
          and (a < b or (a == b and order[i] < order[j]))
      }
    }
}

// The books that stay, and the first `done` books of `order`, stand as they do in `order`.
spec fn is_settled(order: [Int], stays: [Bool], done: Int, books: [Int]) -> Bool {
  stays.size == order.size and every j in 0..order.size {
    every i in 0..j {
      if (i < done or stays[i]) and (j < done or stays[j]) {
        place(books, order[i]) < place(books, order[j])
      }
    }
  }
}

// Putting the next book just after the one before it settles that book, and unsettles no other.
proof fn move_settles(
  order: [Int],
  stays: [Bool],
  rank: Int,
  before: [Int],
  from: Int,
  to: Int,
  books: [Int],
) {
  require is_settled(order, stays, rank, before), 0 <= rank < order.size, not stays[rank]
  require order.all_distinct(book => book), before.all_distinct(book => book)
  require every book in order { before.has(book) }
  require 0 <= from < before.size, before[from] == order[rank], 0 <= to < before.size
  require to == if rank == 0 { 0 } else { place(before.without(from), order[rank - 1]) + 1 }
  require books == before.without(from)[..to] + [before[from]] + before.without(from)[to..]
  claim is_settled(order, stays, rank + 1, books)

  move_shifts_others(before, from, to)
}

// Taking a book out shifts those on its right to the left, and putting it back shifts those on the
// right of its new position the other way. So none of them passes another.
proof fn move_shifts_others(books: [Int], from: Int, to: Int) {
  require 0 <= from < books.size, 0 <= to < books.size

  spec others = books.without(from)
  spec moved = others[..to] + [books[from]] + others[to..]
  claim every book in books {
    if book != books[from] {
      others.has(book)
        and place(others, book) == place(books, book) - Int(place(books, book) > from)
    }
  }

  claim every book in books {
    if book != books[from] {
      place(moved, book) == place(others, book) + Int(place(others, book) >= to)
    }
  }
}

// The books that `moves` take out, in turn.
spec fn taken(size: Int, moves: [Move]) -> [Int] {
  claim result.size <= moves.size

  last = moves.last() else return []
  earlier = moves[..moves.size - 1]
  book = after_moves(size, earlier).get(last.from) else return taken(size, earlier)
  taken(size, earlier) + [book]
}

// Marks the books of `order` that `moves` never take out.
spec fn untouched(size: Int, order: [Int], moves: [Move]) -> [Bool] {
  order.map(book => not taken(size, moves).has(book))
}

// Two books can only pass each other if one of them is taken out.
proof fn untouched_books_keep_order(size: Int, moves: [Move], left: Int, right: Int) {
  require 0 <= left < right < size
  require not taken(size, moves).has(left), not taken(size, moves).has(right)
  claim place(after_moves(size, moves), left) < place(after_moves(size, moves), right)

  if moves.last() is some(last) {
    earlier = moves[..moves.size - 1]
    books = after_moves(size, earlier)
    untouched_books_keep_order(size, earlier, left, right)
    if 0 <= last.from < books.size and 0 <= last.to < books.size {
      move_shifts_others(books, last.from, last.to)
    }
  }
}

// Whatever moves sort the shelf, the books that they don't touch were in order from the start, and
// each of the others took a move.
proof fn untouched_books_rise(labels: [CallNumber?], order: [Int], moves: [Move]) {
  require is_shelving_order(labels, order), is_sorted(labels, after_moves(labels.size, moves))
  claim rising.rises(order, untouched(labels.size, order, moves))
  claim order.size - untouched(labels.size, order, moves).count_of(true) <= moves.size

  moved = taken(labels.size, moves)
  books = after_moves(labels.size, moves)
  prove every j in 0..order.size {
    every i in 0..j {
      if not moved.has(order[i]) and not moved.has(order[j]) { order[i] < order[j] }
    }
  } by {
    prove order[i] != order[j]
    if order[j] < order[i] {
      untouched_books_keep_order(labels.size, moves, order[j], order[i])
      sorted_by_place(labels, books, order[j], order[i])
    }
  }

  prove order.all_distinct(book => book)
  pigeonhole(order.filter(book => moved.has(book)), book => book, moved)
}

proof fn sorted_by_place(labels: [CallNumber?], books: [Int], left: Int, right: Int) {
  require is_sorted(labels, books), books.has(left), books.has(right)
  claim if place(books, left) < place(books, right) { may_precede(labels, left, right) }
}

// A label has too many fields for the prover to see by itself that a sort can rely on its order.
proof fn entries_are_ordered(entries: [(read CallNumber, Int)]) {
  claim is_strict_weak_order(entries, (a, b) => a < b)

  prove every a in entries {
    every b in entries {
      every c in entries { not (a < c) or a < b or b < c }
    }
  } by {
    labels_are_ordered(a.0, b.0, c.0)
  }
}

proof fn labels_are_ordered(a: CallNumber, b: CallNumber, c: CallNumber) {
  claim not (a < b and b < a)
  claim a < b or b < a or a == b
  claim not (a < c) or a < b or b < c
}
