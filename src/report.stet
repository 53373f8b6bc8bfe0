// Collects the lines of a scan, and words the moves for a librarian, who counts from 1.
import printf
import ./call_number { CallNumber, Unreadable }
import ./shelf { Move }

type Reading = readable(CallNumber) | unreadable(Unreadable)

// `label` is the text that was scanned, made safe to print.
type Book { line_number: Int, label: Text, reading: Reading }

pub type Scan { books: List<Book> = [], line_count: Int = 0 }

pub fn Scan.new() -> Scan { Scan {} }

// Adds the next book to the right, unless the line is blank.
pub fn Scan.add_line(edit self, line: [u8]) {
  @line_count += 1

  // Invalid bytes become U+FFFD, which no readable label has.
  text = line.utf8_lossy()
  if text.is_blank() { return }

  reading = Reading.readable(call_number.parse(text)) catch reason { Reading.unreadable(reason) }
  @books.push(Book { line_number: @line_count, label: printable(text), reading })
}

// Only the spacing that `parse` forgives is tidied, so that a label which it refuses looks wrong.
fn printable(label: Str) -> Text {
  words = label.split_in(call_number.blanks).filter(word => not word.is_empty())
  printf.replace_control_chars(words.join(" "))
}

pub fn Scan.unreadable_count(self) -> Int { @books.count(book => book.reading is :unreadable(_)) }

// Lists the unreadable labels first, since their positions are the ones before any move.
pub fn Scan.report(self) -> Text {
  var report = ""
  for at, book in @books {
    :unreadable(reason) = book.reading else continue
    report.add("Can't read \"{book.label}\" at position {at + 1} (line {book.line_number}): ")
    report.add("{reason.message}.\n")
  }

  moves = shelf.plan(@books.map(book => book.call_number()))
  for at, move in moves { report.add("{at + 1}. {@describe(move)}\n") }

  report.add("{@books.size.with_noun("book", "books")}, {@unreadable_count()} unreadable, ")
  report.add("{moves.size.with_noun("move", "moves")}.\n")
  report
}

fn Book.call_number(self) -> CallNumber? {
  if @reading is :readable(number) { number } else { none }
}

fn Scan.describe(self, move: Move) -> Text {
  landmark = match move.after {
    some(neighbor) => "just after {@books[neighbor].label}"
    none => "at the left end"
  }

  "Move {@books[move.book].label} from position {move.from + 1} to {move.to + 1}, {landmark}."
}
