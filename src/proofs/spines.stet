// Why counting spines in a Row is the same as counting the books that look alike.
part of report

spec fn spine_of(books: [Book], book: Int) -> Int {
  opaque

  claim result == book or report_spec.look_alike(books, book, result)

  if not report_spec.is_readable(books, book) { return book }
  first_with(books, books[book].label) else book
}

spec fn first_with(books: [Book], label: [u8]) -> Int? {
  books.find_where(book => book.reading is :readable(_) and book.label == label)
}

// `spines` are those of the books in `standing`.
spec fn shows(books: [Book], standing: [Int], spines: [Int]) -> Bool {
  spines.size == standing.size and every at in 0..standing.size {
    0 <= standing[at] < books.size and spines[at] == spine_of(books, standing[at])
  }
}

// What `shelf.plan` promises of a move, if the books stand like this when its turn comes.
spec fn is_next(books: [Book], standing: [Int], move: Move) -> Bool {
  shelf.is_accurate(move, standing)
    and (move.after is not some(book) or report_spec.is_readable(books, book))
    and (move.found is not :just_after(neighbor)
      or (report_spec.is_readable(books, neighbor) and standing.get(move.from - 1) == neighbor))
}

proof fn counts_agree(books: [Book], standing: [Int], spines: [Int], book: Int, end: Int) {
  require shows(books, standing, spines),
    report_spec.is_readable(books, book),
    0 <= end <= standing.size
  claim spines[..end].count_of(spine_of(books, book))
    == standing[..end].count(other => report_spec.look_alike(books, book, other))
  decreases end

  if end > 0 { counts_agree(books, standing, spines, book, end - 1) }
}

proof fn landmark_by_spines(books: [Book], standing: [Int], spines: [Int], position: Int) {
  require shows(books, standing, spines), 0 <= position < standing.size
  require report_spec.is_readable(books, standing[position])

  spec named = report_spec.landmark(books, standing, position)
  claim named.label == books[standing[position]].label
  claim named.nth == spines[..position + 1].count_of(spines[position])
  claim named.copies == spines.count_of(spines[position])

  counts_agree(books, standing, spines, standing[position], position + 1)   // For `nth`.
  counts_agree(books, standing, spines, standing[position], standing.size)  // For `copies`.
}

// How the counts for the book at `position` change when the one at `from` is taken out.
proof fn counts_after_taking(spines: [Int], from: Int, position: Int) {
  require 0 <= from < spines.size, 0 <= position < spines.size, position != from

  spec spine = spines[position]
  spec others = spines.without(from)
  claim others.count_of(spine) == spines.count_of(spine) - Int(spines[from] == spine)
  claim if from < position {
    others[..position].count_of(spine)
      == spines[..position + 1].count_of(spine) - Int(spines[from] == spine)
  } else {
    others[..position + 1].count_of(spine) == spines[..position + 1].count_of(spine)
  }
}
