// Turns the lines of a scan into books.

import shelf/call_number { CallNumber, Unreadable }
import ./line_endings { scan_lines, with_lf_endings }

pub type Reading = readable(CallNumber) | unreadable(Unreadable)

// `label` is the text that was scanned, made safe to print.
pub data Book { line_number: Int, label: Text, reading: Reading }

// The books go from left to right, and each is known by its index here.
pub type Scan { pub readonly books: List<Book> }

// Each line that isn't blank is a book.
pub fn Scan.of(contents: [u8]) -> Scan {
  spec lines = scan_lines(contents)

  // No book is lost, doubled or out of turn, and each has its own line's number, counted from 1.
  claim result.books.map(book => book.line_number - 1) == filled_lines(lines)

  // Each book's label and reading come from that line.
  claim every book in result.books {
    book == Book.of(book.line_number, lines[book.line_number - 1])
  }

  text = with_lf_endings(contents)
  var books = List<Book>()
  for at, line in text.lines() {
    invariant books.map(book => book.line_number - 1) == filled_lines(lines[..at])
    invariant every book in books {
      1 <= book.line_number <= at and book == Book.of(book.line_number, lines[book.line_number - 1])
    }

    if not line.is_blank() { books.push(Book.of(at + 1, line)) }
  }

  Scan { books }
}

fn Book.of(line_number: Int, line: Str) -> Book {
  claim result.line_number == line_number and result.label == printable(line)
  claim match result.reading {
    :readable(number) => call_number.parse(line) returns parsed and parsed == number
    :unreadable(reason) => call_number.parse(line) fails problem and problem == reason
  }

  reading = Reading.readable(call_number.parse(line)) catch reason { Reading.unreadable(reason) }
  Book { line_number, label: printable(line), reading }
}

// Only the spacing that `parse` forgives is tidied, and whatever isn't visible ASCII becomes
// U+FFFD, so that a label which it refuses looks wrong.
fn printable(label: Str) -> Text {
  // A label can't break its line of the report, or forge another.
  claim every byte in result.bytes { byte >= ' ' }

  // Nothing in it is invisible, or can pass for a character that labels have.
  claim every c in result.chars { c is ' '..='~' | '\u{fffd}' }

  words = label.split_in(call_number.blanks).filter(word => not word.is_empty())
  Text.from_chars(words.join(" ").char_list().map(c => if c is ' '..='~' { c } else { '\u{fffd}' }))
}

pub fn Book.call_number(self) -> CallNumber? {
  if @reading is :readable(number) { number } else { none }
}

pub fn Scan.unreadable_count(self) -> Int {
  claim (result == 0) == every book in @books { book.reading is :readable(_) }

  @books.count(book => book.reading is :unreadable(_))
}

// The indexes of the lines that aren't blank.
spec fn filled_lines(lines: [Str]) -> [Int] {
  last = lines.last() else return []
  earlier = filled_lines(lines[..lines.size - 1])
  is_blank = every c in utf8_chars(last) { is_blank_char(c) }
  if is_blank { earlier } else { earlier + [lines.size - 1] }
}
