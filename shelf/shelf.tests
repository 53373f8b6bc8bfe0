import ./call_number

// Reads a shelf such as "B1 ? A1", where ? is an unreadable label.
fn labels_of(shelf: Str) -> List<CallNumber?> { shelf.words().map(word => label_of(word)) }

fn label_of(word: Str) -> CallNumber? {
  if word == "?" { none } else { call_number.parse(word) }
}

test "a shelf that's in order needs no moves" {
  shelf = each("", "?", "A1", "A1 A2 A10", "A1 A1 A01 A1.0", "? A1 ? B1 ?")
  expect plan(labels_of(shelf)).is_empty()
}

test "one stray book takes one move, whichever way it has to go" {
  expect plan(labels_of("D1 A1 B1 C1"))
    == [Move { book: 0, from: 0, to: 3, after: 3, found: :at_left_end }]
  expect plan(labels_of("B1 C1 D1 A1"))
    == [Move { book: 3, from: 3, to: 0, after: none, found: :just_after(2) }]
}

test "positions count unreadable books, and allow for earlier moves" {
  expect plan(labels_of("E1 B1 ? C1 D1 ? A1")) == [
    Move { book: 6, from: 6, to: 0, after: none, found: :after_unreadable },
    Move { book: 0, from: 1, to: 5, after: 4, found: :just_after(6) },
  ]
}

test "making a move is taking its book out and putting it back" {
  (from, to) = (each(0..5), each(0..5))
  var books = List.filled_by(5, book => book), expected = copy books
  Move { book: from, from, to, after: none, found: :at_left_end }.make(edit books)
  expected.remove(from)
  expected.insert(to, from)
  expect books == expected
}

// In the model, a book is just a number that sorts as its label does, or 0 if that's unreadable.
fn is_in_order(shelf: [Int]) -> Bool { shelf.filter(value => value != 0).is_sorted() }

// Tries every single move, then every two moves, and so on. It may even move unreadable books.
fn fewest_moves_by_search(shelf: List<Int>) -> Int {
  var reached = Set.of([shelf]), count = 0
  while not reached.any(arrangement => is_in_order(arrangement)) {
    for arrangement in reached.keys() {
      for from in 0..shelf.size {
        for to in 0..shelf.size {
          var next = copy arrangement
          value = next.remove(from)
          next.insert(to, value)
          reached.add(next)
        }
      }
    }

    count += 1
  }

  count
}

// Makes the planned moves, checks all that each one says, and returns how many there were.
fn follow_plan(shelf: [Int]) -> Int {
  moves = plan(shelf.map(value => label_of(if value == 0 { "?" } else { "QA{value}" })))
  var books = List.filled_by(shelf.size, book => book)
  for move in moves {
    match move.found {
      :at_left_end => expect move.from == 0
      :just_after(neighbor) => expect books[move.from - 1] == neighbor and shelf[neighbor] != 0
      :after_unreadable => expect shelf[books[move.from - 1]] == 0
    }

    expect books.remove(move.from) == move.book and shelf[move.book] != 0
    books.insert(move.to, move.book)
    expect books.get(move.to - 1) == move.after
    if move.after is some(neighbor) { expect shelf[neighbor] != 0 }
  }

  expect is_in_order(books.map(book => shelf[book]))
  moves.size
}

test "on every shelf of up to five books, a search of all moves finds no shorter way" {
  size = each(0..=5)
  values = size + 1
  for code in 0..values.pow(size) {
    shelf = List.filled_by(size, at => code / values.pow(at) % values)
    expect follow_plan(shelf) == fewest_moves_by_search(shelf)
  }
}

type FewValues = Int where 0 <= it <= 12

test "the moves sort a longer shelf, with copies and unreadable labels" (shelf: List<FewValues>) {
  _ = follow_plan(shelf.map(value => Int(value)))
}

test "copy numbers only count if they aren't ignored" {
  labels = labels_of("A1c.3 A1 ? A1c.2 A1v.1c.1")
  expect plan(labels) == [Move { book: 0, from: 0, to: 3, after: 3, found: :at_left_end }]
  expect plan_ignoring_copy_numbers(labels).is_empty()
}

test "ignoring copy numbers gives the moves for the shelf with them left off" (
  books: List<(FewValues, FewValues?)>,
) {
  var numbered = List<CallNumber?>(), plain = List<CallNumber?>()
  for (value, copy_number) in books {
    label = if value == 0 {
      "?"
    } else {
      "QA{value / 4}{["", " v.1", " suppl.", " 1990"][value % 4]}"
    }

    plain.push(label_of(label))
    numbered.push(
      label_of(if value > 0 and copy_number is some(number) { "{label}c.{number}" } else { label })
    )
  }

  expect plan_ignoring_copy_numbers(numbered) == plan(plain)
}
