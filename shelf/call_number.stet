// Reads and compares call numbers, the shelving labels on spines, such as "QA76.5 .B35 2004 v.2".
//
// meaning.stet has `means`, which the claims here use, and the theorems about how labels compare.
pub module

part meaning, proofs/parsing, proofs/one_reading, proofs/order, proofs/extending

import scan { Scanner }
import ./spelling { Spelling }

// The only spacing that's forgiven. A carriage return may be all that divides two books' labels.
pub const blanks: AsciiSet = ascii_set(" \t")

const capitals = ascii_set_where(c => c is 'A'..='Z')
const lower_case = ascii_set_where(c => c is 'a'..='z')
const digits = ascii_set_where(c => c is '0'..='9')
const max_class_letters = 3
const max_class_digits = 4  // In the whole part, as it's written, so leading zeros count.
const max_cutters = 3
const max_work_letters = 2
const year_digits = 4
const absent = -1
const no_letter: u8 = 0

// A whole number that a label may have, or else `absent`, which goes before any of them.
type OptionalNumber = Int where it >= absent

// The digits after a decimal point. Without trailing zeros, they compare as text just as they do
// as numbers: "35" goes before "4".
type Fraction = Text where not it.ends_with("0")

type Cutter { letter: Char, fraction: Fraction, work_letters: Text }

Cutter is Ordered

// The kinds of mark, in their shelving order. Either word is read, and the first is printed.
// `if_unnumbered` is why a mark with no number is refused, if it is.
table Kind   | word: Str | other_word: Str? | if_unnumbered: Unreadable? {
  volume     | "v"       | "vol"            | :bad_volume
  number     | "no"      | none             | :bad_mark
  part       | "pt"      | none             | :bad_mark
  supplement | "suppl"   | none             | none
}

fn Kind.of(word: Str) -> Kind? {
  for kind in Kind.all {
    if kind.word == word or kind.other_word == word { return kind }
  }

  none
}

// A variant can't be compared with `<`, so a mark holds its kind's position in `Kind.all`.
type KindIndex = Int where 0 <= it < Kind.all.size

// `range_end` is compared before `letter`, so the order is "v.4", "v.4A" and then "v.4-6".
type Mark {
  kind: KindIndex,
  number: OptionalNumber = absent,
  range_end: OptionalNumber = absent,
  letter: u8 = no_letter,
}

Mark is Ordered

// `a < b` means that a stands to the left of b. It compares these fields from first to last, so
// their order here is the shelving rule.
pub type CallNumber {
  class_letters: Text,
  class_whole: Int,
  class_fraction: Fraction,
  cutters: List<Cutter>,
  year: OptionalNumber,
  year_letters: Text,  // The year's work letters.
  marks: List<Mark>,
  copy_number: OptionalNumber,
}

pub CallNumber is Ordered

// Labels that differ only in their copy numbers, or in having one, are equal after this.
pub fn CallNumber.without_copy_number(take self) -> CallNumber {
  CallNumber { ..self, copy_number: absent }
}

// Why a label can't be read.
pub table Unreadable | message: Str {
  no_class_letters   | "it doesn't start with capital letters"
  too_many_letters   | "it has more than three class letters"
  no_class_number    | "the class letters have no number"
  too_many_digits    | "the class number's whole part has more than four digits"
  bad_cutter         | "a cutter needs one capital letter and then digits"
  too_many_cutters   | "it has more than three cutters"
  bad_year           | "a year needs four digits"
  bad_volume         | "the volume mark has no number"
  bad_mark           | "a mark that needs a number has none"
  repeated_mark      | "a kind of mark is repeated"
  bad_range          | "a range doesn't rise from its first number to its second"
  bad_copy_number    | "the copy number is missing"
  number_too_large   | "a number is too large"
  extra_text         | "a part is unknown or out of place"
}

// Reads a label. Spacing between its parts is forgiven, but not inside a number or a cutter, where
// a space could be the start of another part.
pub fn parse(label: Str) -> CallNumber fails Unreadable {
  // Nothing is guessed: a label that's read is well formed, and means just what's written.
  claim if succeeds {
    any parts: Spelling { spelling.spells(parts, label) and means(parts, result) }
  }

  // Every well-formed label is read, and there's no other way to read it.
  claim every parts: Spelling {
    if spelling.spells(parts, label) { succeeds and means(parts, result) }
  }

  claim never panics
  claim terminates

  proof split_is_the_only_way(label)

  var scanner = scan.new(label)
  class_letters: Text = read_run(edit scanner, capitals)
  if class_letters.is_empty() { fail Unreadable.no_class_letters }
  if class_letters.size > max_class_letters { fail Unreadable.too_many_letters }
  class_whole = read_class_whole(edit scanner)
  class_fraction = read_decimals(edit scanner)
  cutters = read_cutters(edit scanner)
  if cutters.size > max_cutters { fail Unreadable.too_many_cutters }
  (year, year_letters) = read_year(edit scanner)
  marks = read_marks(edit scanner)
  copy_number = read_copy_number(edit scanner)
  if next_part(scanner) is not none { fail Unreadable.extra_text }

  number = CallNumber {
    class_letters,
    class_whole,
    class_fraction,
    cutters,
    year,
    year_letters,
    marks,
    copy_number,
  }

  proof split_loses_nothing(label)
  number
}

fn read_class_whole(edit scanner: Scanner) -> Int {
  spec whole = first_number(old scanner.rest)
  claim succeeds == (spelling.is_number(whole) and whole.digits.size <= max_class_digits)
  claim if succeeds {
    result == spelling.value(whole) and scanner.rest == after_number(old scanner.rest)
  }

  written = read_run(edit scanner, digits)
  if written.is_empty() { fail Unreadable.no_class_number }
  if written.size > max_class_digits { fail Unreadable.too_many_digits }
  whole_number_of(written)
}

fn read_decimals(edit scanner: Scanner) -> Fraction {
  claim result == first_decimals(old scanner.rest).trim_end_chars("0")
  claim scanner.rest == after_decimals(old scanner.rest)

  if scanner.rest.bytes is not ['.', '0'..='9', ..] { return "" }
  _ = scanner.eat(".")
  fraction_of(scanner.eat_while(digits))
}

fn read_cutters(edit scanner: Scanner) -> List<Cutter> {
  spec written = first_cutters(old scanner.rest)
  claim succeeds == every cutter in written { spelling.is_cutter(cutter) }
  claim if succeeds {
    means_cutters(written, result) and scanner.rest == after_cutters(old scanner.rest)
  }

  var cutters = List<Cutter>()
  spec var done: [spelling.Cutter] = []
  while next_part(scanner) is some('.' | 'A'..='Z') {
    invariant written == done + first_cutters(scanner.rest)
    invariant after_cutters(scanner.rest) == after_cutters(old scanner.rest)
    invariant every cutter in done { spelling.is_cutter(cutter) }
    invariant means_cutters(done, cutters)

    spec done = done + [first_cutter(scanner.rest)]
    cutters.push(read_cutter(edit scanner))
  }

  cutters
}

// The dot is optional, since spines usually have one only before their first cutter.
fn read_cutter(edit scanner: Scanner) -> Cutter {
  spec cutter = first_cutter(old scanner.rest)
  claim succeeds == spelling.is_cutter(cutter)
  claim if succeeds {
    means_cutter(cutter, result) and scanner.rest == after_cutter(old scanner.rest)
  }

  scanner.skip_while(blanks)
  _ = scanner.eat(".")
  prove past(scanner.rest, blanks) == from_letter(old scanner.rest)
  proof one_capital(from_letter(old scanner.rest))
  [letter] = read_run(edit scanner, capitals).bytes else fail Unreadable.bad_cutter
  prove letter == cutter.letter and scanner.rest == from_letter(old scanner.rest)[1..]
  written = scanner.eat_while(digits)
  if written.is_empty() { fail Unreadable.bad_cutter }
  Cutter {
    letter: Char(letter),
    fraction: fraction_of(written),
    work_letters: read_work_letters(edit scanner),
  }
}

// Returns the year and its work letters.
fn read_year(edit scanner: Scanner) -> (OptionalNumber, Text) {
  proved require not starts_in(scanner.rest, digits)
  spec year = first_year(old scanner.rest)
  claim succeeds == spelling.is_year(year)
  claim if succeeds {
    means_year(year, result.0, result.1) and scanner.rest == after_year(old scanner.rest)
  }

  if next_part(scanner) is not some('0'..='9') { return (absent, "") }
  written = read_run(edit scanner, digits)
  if written.size != year_digits { fail Unreadable.bad_year }
  (whole_number_of(written), read_work_letters(edit scanner))
}

// Letters that spacing or the label's end doesn't follow are left unread, since they may start the
// next part, as in "1990c.2".
fn read_work_letters(edit scanner: Scanner) -> Text {
  claim result == first_work_letters(old scanner.rest)
  claim scanner.rest == after_work_letters(old scanner.rest)

  size = scanner.rest.skip(0, lower_case)
  if size > max_work_letters { return "" }
  if scanner.rest.get(size) is some(next) and not blanks.has(next) { return "" }
  scanner.eat_while(lower_case)
}

fn read_marks(edit scanner: Scanner) -> List<Mark> {
  spec written = first_marks(old scanner.rest)
  claim succeeds == spelling.are_marks(written)
  claim if succeeds {
    means_marks(written, result) and scanner.rest == after_marks(old scanner.rest)
  }

  var marks = List<Mark>()
  spec var done: [spelling.Mark] = []
  while Kind.of(next_abbreviation(scanner)) is some(kind) {
    invariant written == done + first_marks(scanner.rest)
    invariant after_marks(scanner.rest) == after_marks(old scanner.rest)
    invariant spelling.are_marks(done) and means_marks(done, marks)
    decreases scanner.rest.size

    prove written[done.size] == first_mark(scanner.rest)
    spec done = done + [first_mark(scanner.rest)]
    if marks.any(mark => mark.kind == Int(kind)) { fail Unreadable.repeated_mark }
    marks.push(read_mark(edit scanner, kind))
  }

  marks
}

fn read_mark(edit scanner: Scanner, kind: Kind) -> Mark {
  proved require has_mark(scanner.rest), Int(kind) == spelling.kind(first_mark(scanner.rest))
  spec mark = first_mark(old scanner.rest)
  claim succeeds == spelling.is_mark(mark)
  claim if succeeds {
    means_mark(mark, result) and scanner.rest == after_mark(old scanner.rest)
  }

  _ = read_abbreviation(edit scanner)
  if next_part(scanner) is not some('0'..='9') {
    if kind.if_unnumbered is some(reason) { fail reason }
    return Mark { kind: Int(kind) }
  }

  number = whole_number_of(read_run(edit scanner, digits))
  (range_end, letter) = read_suffix(edit scanner, number)
  Mark { kind: Int(kind), number, range_end, letter }
}

// Returns the end of the range that a mark's `number` starts, and the letter that follows it. At
// most one of them is there.
fn read_suffix(edit scanner: Scanner, number: Int) -> (OptionalNumber, u8) {
  spec suffix = first_suffix(old scanner.rest)
  claim succeeds == spelling.is_suffix(suffix, number)
  claim if succeeds {
    means_suffix(suffix, result.0, result.1) and scanner.rest == after_suffix(old scanner.rest)
  }

  if scanner.rest.get(0) is some(letter) and capitals.has(letter) {
    _ = scanner.next()
    return (absent, letter)
  }

  if scanner.rest.bytes is not ['-', '0'..='9', ..] { return (absent, no_letter) }
  _ = scanner.eat("-")
  range_end = whole_number_of(scanner.eat_while(digits))
  if range_end <= number { fail Unreadable.bad_range }
  (range_end, no_letter)
}

fn read_copy_number(edit scanner: Scanner) -> OptionalNumber {
  spec copy_number = first_copy_number(old scanner.rest)
  claim succeeds == spelling.is_copy_number(copy_number)
  claim if succeeds {
    means_number(copy_number?.number, result)
      and scanner.rest == after_copy_number(old scanner.rest)
  }

  if next_abbreviation(scanner) != "c" { return absent }
  _ = read_abbreviation(edit scanner)
  written = read_run(edit scanner, digits)
  if written.is_empty() { fail Unreadable.bad_copy_number }
  whole_number_of(written)
}

// Reads a lower-case word and its dot, and returns the word, or "" if there's no dot.
fn read_abbreviation(edit scanner: Scanner) -> Str {
  claim result == first_abbreviation(old scanner.rest).word
  claim scanner.rest == after_abbreviation(old scanner.rest)

  word = read_run(edit scanner, lower_case)
  if scanner.eat(".") { word } else { "" }
}

fn next_abbreviation(scanner: Scanner) -> Str {
  var ahead = scanner
  read_abbreviation(edit ahead)
}

// Returns the first byte of the next part. The Scanner's own `skip_to_token` and `eat_word` would
// skip line breaks too.
fn next_part(scanner: Scanner) -> u8? { scanner.rest.trim_start_chars(blanks).get(0) }

fn read_run(edit scanner: Scanner, set: AsciiSet) -> Str {
  claim result == run(past(old scanner.rest, blanks), set)
  claim scanner.rest == past(past(old scanner.rest, blanks), set)

  scanner.skip_while(blanks)
  scanner.eat_while(set)
}

fn whole_number_of(written: Str) -> Int {
  written.parse_digits(10) else fail Unreadable.number_too_large
}

fn fraction_of(written: Str) -> Fraction { written.trim_end_chars("0") }

// The label in its usual spelling, which `parse` reads back as the same call number.
pub CallNumber is Shown {
  fn text(self) -> Text {
    var label = "{@class_letters}{@class_whole}"
    if not @class_fraction.is_empty() { label.add(".{@class_fraction}") }
    for cutter in @cutters {
      label.add(" .{cutter.letter}{cutter.fraction.pad_end(1, '0')}{cutter.work_letters}")
    }

    if @year != absent { label.add(" {@year.zero_pad(year_digits)}{@year_letters}") }
    for mark in @marks {
      label.add(" {Kind.all[mark.kind].word}.")
      if mark.number != absent { label.add("{mark.number}") }
      if mark.range_end != absent { label.add("-{mark.range_end}") }
      if mark.letter != no_letter { label.add("{Char(mark.letter)}") }
    }

    if @copy_number != absent { label.add(" c.{@copy_number}") }
    label
  }
}
