// Why counting leaders in a Row is the same as counting look-alikes.
part of row

spec fn leader_of(books: [Book], book: Int) -> Int {
  opaque

  claim result == book or look_alike(books, book, result)

  if not is_readable(books, book) { return book }
  first_with(books, books[book].label) else book
}

spec fn first_with(books: [Book], label: [u8]) -> Int? {
  books.find_where(book => book.reading is :readable(_) and book.label == label)
}

// `leaders` are those of the books in `standing`.
spec fn are_leaders(books: [Book], standing: [Int], leaders: [Int]) -> Bool {
  leaders.size == standing.size and every at in 0..standing.size {
    0 <= standing[at] < books.size and leaders[at] == leader_of(books, standing[at])
  }
}

proof fn counts_agree(books: [Book], standing: [Int], leaders: [Int], book: Int, end: Int) {
  require are_leaders(books, standing, leaders), is_readable(books, book), 0 <= end <= standing.size
  claim leaders[..end].count_of(leader_of(books, book))
    == standing[..end].count(other => look_alike(books, book, other))
  decreases end

  if end > 0 { counts_agree(books, standing, leaders, book, end - 1) }
}

proof fn landmark_by_leaders(books: [Book], standing: [Int], leaders: [Int], position: Int) {
  require are_leaders(books, standing, leaders), 0 <= position < standing.size
  require is_readable(books, standing[position])

  spec named = report_spec.landmark(books, standing, position)
  claim named.label == books[standing[position]].label
  claim named.nth == leaders[..position + 1].count_of(leaders[position])
  claim named.total == leaders.count_of(leaders[position])

  // `nth` counts as far as this book, and `total` counts the whole shelf.
  counts_agree(books, standing, leaders, standing[position], position + 1)
  counts_agree(books, standing, leaders, standing[position], standing.size)
}

// How the counts for the book at `position` change when the one at `from` is taken out.
proof fn counts_after_taking(leaders: [Int], from: Int, position: Int) {
  require 0 <= from < leaders.size, 0 <= position < leaders.size, position != from

  spec leader = leaders[position]
  spec others = leaders.without(from)
  claim others.count_of(leader) == leaders.count_of(leader) - Int(leaders[from] == leader)
  claim if from < position {
    others[..position].count_of(leader)
      == leaders[..position + 1].count_of(leader) - Int(leaders[from] == leader)
  } else {
    others[..position + 1].count_of(leader) == leaders[..position + 1].count_of(leader)
  }
}
