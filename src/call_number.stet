// Reads and compares call numbers, the shelving labels on spines, such as "QA76.5 .B35 2004 v.2".
import scan { Scanner }

// The only spacing that's forgiven. A carriage return may be all that divides two books' labels.
pub const blanks = ascii_set(" \t")

const capitals = ascii_set_where(c => c is 'A'..='Z')
const digits = ascii_set_where(c => c is '0'..='9')
const year_digits = 4
const absent = -1

// A year or a volume, or else `absent`, which goes before any of them.
type OptionalNumber = Int where it >= absent

// The digits after a decimal point. Without trailing zeros, they compare as text just as they do
// as numbers: "35" goes before "4".
type Fraction = Text where not it.ends_with("0")

type Cutter { letter: Char, fraction: Fraction }

Cutter is Ordered

// `a < b` means that a stands to the left of b. It compares these fields from first to last, so
// their order here is the shelving rule.
pub type CallNumber {
  class_letters: Text,
  class_whole: Int,
  class_fraction: Fraction,
  cutters: List<Cutter>,
  year: OptionalNumber,
  volume: OptionalNumber,
}

CallNumber is Ordered

// Why a label can't be read.
pub table Unreadable | message: Str {
  no_class_letters   | "it doesn't start with capital letters"
  no_class_number    | "the class letters have no number"
  bad_cutter         | "a cutter needs one capital letter and then digits"
  bad_year           | "a year needs four digits"
  bad_volume         | "the volume mark has no number"
  number_too_large   | "a number is too large"
  extra_text         | "a part is unknown or out of place"
}

// Reads a label. Spacing between its parts is forgiven, but not inside a number or a cutter, where
// a space could be the start of another part.
pub fn parse(label: Str) -> CallNumber fails Unreadable {
  claim never panics
  claim terminates

  var scanner = scan.new(label)
  class_letters: Text = read_run(edit scanner, capitals)
  if class_letters.is_empty() { fail Unreadable.no_class_letters }
  class_whole = read_whole_number(edit scanner) else fail Unreadable.no_class_number

  var class_fraction: Fraction = ""
  if label[scanner.offset()..].bytes is ['.', '0'..='9', ..] {
    _ = scanner.eat(".")
    class_fraction = fraction_of(scanner.eat_while(digits))
  }

  var cutters = List<Cutter>()
  while skip_blanks(edit scanner) is some('.' | 'A'..='Z') {
    cutters.push(read_cutter(edit scanner))
  }

  year = read_year(edit scanner)
  volume = read_volume(edit scanner)
  if skip_blanks(edit scanner) is not none { fail Unreadable.extra_text }

  CallNumber { class_letters, class_whole, class_fraction, cutters, year, volume }
}

// The dot is optional, since spines usually have one only before their first cutter.
fn read_cutter(edit scanner: Scanner) -> Cutter {
  _ = scanner.eat(".")
  [letter] = read_run(edit scanner, capitals).bytes else fail Unreadable.bad_cutter
  written = scanner.eat_while(digits)
  if written.is_empty() { fail Unreadable.bad_cutter }
  Cutter { letter: Char(letter), fraction: fraction_of(written) }
}

fn read_year(edit scanner: Scanner) -> OptionalNumber {
  written = read_run(edit scanner, digits)
  if written.is_empty() { return absent }
  if written.size != year_digits { fail Unreadable.bad_year }
  whole_number_of(written)
}

fn read_volume(edit scanner: Scanner) -> OptionalNumber {
  scanner.skip_while(blanks)
  if not scanner.eat("v.") { return absent }
  read_whole_number(edit scanner) else fail Unreadable.bad_volume
}

// Returns none if no digit comes next.
fn read_whole_number(edit scanner: Scanner) -> Int? {
  written = read_run(edit scanner, digits)
  if written.is_empty() { none } else { whole_number_of(written) }
}

// Returns the next byte without reading it. The Scanner's own `skip_to_token` and `eat_word` would
// skip line breaks too.
fn skip_blanks(edit scanner: Scanner) -> u8? {
  scanner.skip_while(blanks)
  scanner.peek_byte()
}

fn read_run(edit scanner: Scanner, set: AsciiSet) -> Str {
  scanner.skip_while(blanks)
  scanner.eat_while(set)
}

fn whole_number_of(written: Str) -> Int {
  written.parse_digits(10) else fail Unreadable.number_too_large
}

fn fraction_of(written: Str) -> Fraction { written.trim_end_chars("0") }

// The label in its usual spelling, which `parse` reads back as the same call number.
CallNumber is Shown {
  fn text(self) -> Text {
    var label = "{@class_letters}{@class_whole}"
    if not @class_fraction.is_empty() { label.add(".{@class_fraction}") }
    for cutter in @cutters {
      label.add(" .{cutter.letter}{cutter.fraction.pad_end(1, '0')}")
    }

    if @year != absent { label.add(" {@year.zero_pad(year_digits)}") }
    if @volume != absent { label.add(" v.{@volume}") }
    label
  }
}
