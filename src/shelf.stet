// Plans the fewest moves that put a shelf in order.
//
// A shelf is given as its labels from left to right, with none for a label that can't be read. A
// book is known by its index in that list, and a position is an index in the shelf as it stands.
import ./call_number { CallNumber }
import ./rising

// Take `book` out from position `from`, close the gap, and put it back so that it's at position
// `to`. That's just to the right of the book `after`, or at the left end if `after` is none.
pub data Move { book: Int, from: Int, to: Int, after: Int? }

// Returns the moves in the order to make them. Books with unreadable labels are never moved, but
// they're still on the shelf, so positions count them.
pub fn plan(labels: [CallNumber?]) -> List<Move> {
  order = shelving_order(labels)

  // Books that are never moved keep their order, so the most that can stay is the longest
  // subsequence that's in order already.
  moves_around(labels.size, order, rising.longest(order))
}

// Returns the books with readable labels, sorted. Copies keep the order that they have, so that
// none is moved just to pass another.
fn shelving_order(labels: [CallNumber?]) -> List<Int> {
  var readable = List<(CallNumber, Int)>()
  for book, label in labels {
    if label is some(number) { readable.push((number, book)) }
  }

  readable.sort()
  readable.map(((_, book)) => book)
}

// Puts each book in `order` that doesn't stay next to the one before it, which by then is in place.
fn moves_around(size: Size, order: [Int], stays: [Bool]) -> List<Move> {
  var books = List.filled_by(size, book => book)
  var moves = List<Move>()
  for rank, book in order {
    if stays[rank] { continue }

    from = position_of(books, book)
    books.remove(from)
    after = order.get(rank - 1)
    to = if after is some(neighbor) { position_of(books, neighbor) + 1 } else { 0 }
    books.insert(to, book)
    moves.push(Move { book, from, to, after })
  }

  moves
}

fn position_of(books: [Int], book: Int) -> Int {
  books.find(book) else panic("every book is on the shelf")
}
