import ./sample_lines { Line }

// Returns the number that comes just after `words`.
fn number_after(line: Str, words: Str) -> Int {
  (_, some(rest)) = line.cut_text(words) else panic("no '{words}' in {line}")
  rest[..rest.skip(0, ascii_set("0123456789"))].to_int() else panic("no number in {line}")
}

// Checks that `words`, such as "just after QA9 (2 of 3 from the left)", fit just one place among
// `books`, and returns how many of those are to its left.
fn only_place(books: [Line], words: Str) -> Int {
  if words == "at the left end" { return 0 }
  (landmark, which) = words.cut_text(" (")
  var places = List<Int>()
  for at, book in books {
    if landmark == "just after {book.printed}" { places.push(at + 1) }
  }

  if which is none {
    expect places.size == 1
    return places[0]
  }

  nth = number_after(words, " (")
  expect places.size > 1 and which == "{nth} of {places.size} from the left)"
  places[nth - 1]
}

// Returns the rest of a sentence that has to begin with `start`.
fn rest_of(sentence: Str, start: Str) -> Text {
  expect sentence.starts_with(start) and sentence.ends_with(".")
  sentence[start.size..sentence.size - 1]
}

test "a librarian who has only the report finds each book, and sorts the shelf" (
  lines: List<Line>,
) {
  report = text(Scan.of(lines.map(line => "{line.scanned}\n").join("")))
  printed = report.lines()

  var books = List<Line>(), unreadable = 0
  for at, line in lines {
    if line is :empty | :spaces { continue }
    books.push(line)
    if line.rank > 0 { continue }
    expect printed[unreadable].starts_with(
      "Can't read \"{line.printed}\" at position {books.size} (line {at + 1}): "
    )
    unreadable += 1
  }

  moves = printed[unreadable..printed.size - 1]
  for turn, move in moves {
    (from, to) = (number_after(move, "from position "), number_after(move, " to "))
    (order, where_to_look) = move.cut_text(" Find it")
    expect (where_to_look is none) == (from > 1 and books[from - 2].rank == 0)
    if where_to_look is some(words) { expect only_place(books, rest_of(words, " ")) == from - 1 }

    book = books.remove(from - 1)
    start = "{turn + 1}. Move {book.printed} from position {from} to {to}, "
    expect only_place(books, rest_of(order, start)) == to - 1
    books.insert(to - 1, book)
    expect book.rank > 0 and (to == 1 or books[to - 2].rank > 0)
  }

  // No move takes an unreadable book, so they're still in the order of their lines.
  var found = 0
  for at, book in books {
    if book.rank > 0 { continue }
    (_, some(ending)) = printed[found].cut_text(". It ends up ") else panic("it doesn't end up")
    if at > 0 and books[at - 1].rank == 0 {
      expect ending == "at position {at + 1}."
    } else {
      expect only_place(books, rest_of(ending, "at position {at + 1}, ")) == at
    }

    found += 1
  }

  expect books.map(book => book.rank).filter(rank => rank > 0).is_sorted()
  expect printed[printed.size - 1]
    == "{books.size.with_noun("book")}, {unreadable.with_commas()} unreadable, {moves.size.with_noun("move")}."
}

// Returns the label as the report quotes it, from a scan whose only book has an unreadable one.
fn quoted_in_report(label: Str) -> Text {
  report = text(Scan.of("\n{label}\n"))
  (quoted, _) = report.trim_prefix("Can't read \"").cut_text("\" at position 1 (line 2): ")
  quoted
}

test "each character of a refused label is shown, as itself if it's visible ASCII, or as a mark" (
  chars: List<Char>,
) {
  var scanned = "?", expected = "?"
  for c in chars {
    if c is ' ' | '\t' | '\n' | '\r' { continue }  // These divide words and books.
    scanned.add("{c}B35 ")
    expected.add(if c is '!'..='~' { "{c}B35 " } else { "\u{fffd}B35 " })
  }

  expect quoted_in_report("{scanned}?") == "{expected}?"
}

test "any bytes get a report, with no panic" (lines: List<List<u8>>) {
  scan = Scan.of(lines.join("\n"))
  expect text(scan).count("Can't read \"") >= scan.unreadable_count()
}
