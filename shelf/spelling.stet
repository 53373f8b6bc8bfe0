// What a label looks like and how labels sort, for claims. Nothing here is built, and it shares
// nothing with the parser. It's public because the claims in call_number.stet are stated with it.
pub module

// A label as it's written, cut into its parts. Each `gap` is the spacing before a part.
pub spec data Spelling {
  gap: [u8],
  letters: [u8],
  whole: Number,
  decimals: [u8],  // The digits after the class number's point. Without any, there's no point.
  cutters: [Cutter],
  year: Year?,
  marks: [Mark],
  copy_number: CopyNumber?,
  last_gap: [u8],
}

pub spec data Number { gap: [u8], digits: [u8] }

pub spec data Cutter {
  gap: [u8],
  gap_after_dot: [u8]?,
  letter: u8,
  digits: [u8],
  work_letters: [u8],
}

pub spec data Year { number: Number, work_letters: [u8] }
pub spec data Mark { name: Abbreviation, number: Number?, suffix: Suffix }
pub spec data CopyNumber { name: Abbreviation, number: Number }

// What directly follows a mark's whole number. A range has the digits after its hyphen.
pub spec type Suffix = plain | letter(u8) | range([u8])

// A word that's followed by a dot.
pub spec data Abbreviation { gap: [u8], word: [u8] }

// True if these are the label's parts, with nothing added or left over, and each is well formed.
pub spec fn spells(parts: Spelling, label: [u8]) -> Bool {
  is_valid(parts) and text(parts) == label
}

pub spec fn text(parts: Spelling) -> [u8] {
  parts.gap
    + parts.letters
    + number_text(parts.whole)
    + decimals_text(parts.decimals)
    + cutters_text(parts.cutters)
    + text_after_cutters(parts)
}

pub spec fn text_after_cutters(parts: Spelling) -> [u8] {
  year_text(parts.year) + text_after_year(parts)
}

pub spec fn text_after_year(parts: Spelling) -> [u8] {
  marks_text(parts.marks) + copy_number_text(parts.copy_number) + parts.last_gap
}

pub spec fn number_text(number: Number) -> [u8] { number.gap + number.digits }

pub spec fn decimals_text(digits: [u8]) -> [u8] {
  if digits.is_empty() { [] } else { ['.'] + digits }
}

pub spec fn cutters_text(cutters: [Cutter]) -> [u8] {
  cutters.flat_map(cutter => cutter_text(cutter))
}

pub spec fn cutter_text(cutter: Cutter) -> [u8] {
  dot: [u8] = if cutter.gap_after_dot is some(gap) { ['.'] + gap } else { [] }
  cutter.gap + dot + [cutter.letter] + cutter.digits + cutter.work_letters
}

pub spec fn year_text(year: Year?) -> [u8] {
  if year is some(part) { number_text(part.number) + part.work_letters } else { [] }
}

pub spec fn marks_text(marks: [Mark]) -> [u8] { marks.flat_map(mark => mark_text(mark)) }

pub spec fn mark_text(mark: Mark) -> [u8] {
  number = mark.number else return abbreviation_text(mark.name)
  abbreviation_text(mark.name) + number_text(number) + suffix_text(mark.suffix)
}

pub spec fn suffix_text(suffix: Suffix) -> [u8] {
  match suffix {
    :plain => []
    :letter(letter) => [letter]
    :range(end) => ['-'] + end
  }
}

pub spec fn copy_number_text(copy_number: CopyNumber?) -> [u8] {
  if copy_number is some(part) {
    abbreviation_text(part.name) + number_text(part.number)
  } else {
    []
  }
}

pub spec fn abbreviation_text(name: Abbreviation) -> [u8] { name.gap + name.word + ['.'] }

pub spec fn is_valid(parts: Spelling) -> Bool {
  is_each_part_valid(parts)
    and are_cutters_set_off(parts.cutters, text_after_cutters(parts))
    and is_set_off(parts.year?.work_letters else [], text_after_year(parts))
}

// Spacing or the label's end has to follow any work letters.
pub spec fn is_set_off(work_letters: [u8], following: [u8]) -> Bool {
  work_letters.is_empty() or following.is_empty() or following[0] is ' ' | '\t'
}

pub spec fn are_cutters_set_off(cutters: [Cutter], following: [u8]) -> Bool {
  if cutters.is_empty() { return true }
  is_set_off(cutters[0].work_letters, cutters_text(cutters[1..]) + following)
    and are_cutters_set_off(cutters[1..], following)
}

pub spec fn is_each_part_valid(parts: Spelling) -> Bool {
  is_gap(parts.gap)
    and 1 <= parts.letters.size <= 3
    and (every c in parts.letters { 'A' <= c <= 'Z' })
    and is_number(parts.whole)
    and parts.whole.digits.size <= 4
    and are_digits(parts.decimals)
    and parts.cutters.size <= 3
    and (every cutter in parts.cutters { is_cutter(cutter) })
    and is_year(parts.year)
    and are_marks(parts.marks)
    and is_copy_number(parts.copy_number)
    and is_gap(parts.last_gap)
}

pub spec fn is_number(number: Number) -> Bool {
  is_gap(number.gap)
    and number.digits.size > 0
    and are_digits(number.digits)
    and value(number) <= 9_223_372_036_854_775_807
}

pub spec fn is_cutter(cutter: Cutter) -> Bool {
  is_gap(cutter.gap)
    and (cutter.gap_after_dot is not some(gap) or is_gap(gap))
    and 'A' <= cutter.letter <= 'Z'
    and cutter.digits.size > 0
    and are_digits(cutter.digits)
    and are_work_letters(cutter.work_letters)
}

// Without a gap, a year's digits would belong to the part before it.
pub spec fn is_year(year: Year?) -> Bool {
  part = year else return true
  is_number(part.number)
    and part.number.gap.size > 0
    and part.number.digits.size == 4
    and are_work_letters(part.work_letters)
}

pub spec fn are_work_letters(letters: [u8]) -> Bool {
  letters.size <= 2 and every c in letters { 'a' <= c <= 'z' }
}

// No kind is repeated.
pub spec fn are_marks(marks: [Mark]) -> Bool {
  (every mark in marks { is_mark(mark) }) and every later in 0..marks.size {
    every at in 0..later { kind(marks[at]) != kind(marks[later]) }
  }
}

pub spec fn is_mark(mark: Mark) -> Bool {
  is_gap(mark.name.gap)
    and kind(mark) >= 0
    and if mark.number is some(number) {
      is_number(number) and is_suffix(mark.suffix, value(number))
    } else {
      mark.name.word == "suppl" and mark.suffix is :plain
    }
}

pub spec fn is_suffix(suffix: Suffix, first: Int) -> Bool {
  match suffix {
    :plain => true
    :letter(letter) => 'A' <= letter <= 'Z'
    :range(end) => is_number(Number { gap: [], digits: end }) and value_of_digits(end, 10) > first
  }
}

// The place of a mark's kind in the shelving order, or -1 if its word isn't a mark's.
pub spec fn kind(mark: Mark) -> Int {
  word = mark.name.word
  if word == "v" or word == "vol" { return 0 }
  if word == "no" { return 1 }
  if word == "pt" { return 2 }
  if word == "suppl" { 3 } else { -1 }
}

pub spec fn is_copy_number(copy_number: CopyNumber?) -> Bool {
  copy_number is not some(part)
    or (is_gap(part.name.gap) and part.name.word == "c" and is_number(part.number))
}

pub spec fn is_gap(bytes: [u8]) -> Bool {
  every c in bytes { c == ' ' or c == '\t' }
}

pub spec fn are_digits(bytes: [u8]) -> Bool {
  every c in bytes { '0' <= c <= '9' }
}

pub spec fn value(number: Number) -> Int { value_of_digits(number.digits, 10) }

// The order of SPEC.md. It's negative if `a` goes before `b`, and 0 if they're copies. Like each
// `compare_` function, only its sign matters.
pub spec fn compare(a: Spelling, b: Spelling) -> Int {
  if a.letters != b.letters { return compare_letters(a.letters, b.letters) }
  if value(a.whole) != value(b.whole) { return value(a.whole) - value(b.whole) }
  by_decimals = compare_fractions(a.decimals, b.decimals)
  if by_decimals != 0 { return by_decimals }
  by_cutters = compare_cutters(a.cutters, b.cutters)
  if by_cutters != 0 { return by_cutters }
  by_year = compare_years(a.year, b.year)
  if by_year != 0 { return by_year }
  by_marks = compare_marks(a.marks, b.marks)
  if by_marks != 0 { return by_marks }
  compare_if_present(a.copy_number?.number, b.copy_number?.number)
}

// Alphabetical order, in which no letters at all go first.
pub spec fn compare_letters(a: [u8], b: [u8]) -> Int {
  if a == b { 0 } else if a.less(b) { -1 } else { 1 }
}

// Compares the fractions 0.a and 0.b, over a common denominator.
pub spec fn compare_fractions(a: [u8], b: [u8]) -> Int {
  value_of_digits(a, 10) * 10.power(b.size) - value_of_digits(b, 10) * 10.power(a.size)
}

pub spec fn compare_cutters(a: [Cutter], b: [Cutter]) -> Int {
  if a.is_empty() or b.is_empty() { return a.size - b.size }
  by_first = compare_cutter(a[0], b[0])
  if by_first != 0 { by_first } else { compare_cutters(a[1..], b[1..]) }
}

pub spec fn compare_cutter(a: Cutter, b: Cutter) -> Int {
  if a.letter != b.letter { return Int(a.letter) - Int(b.letter) }
  by_digits = compare_fractions(a.digits, b.digits)
  if by_digits != 0 { by_digits } else { compare_letters(a.work_letters, b.work_letters) }
}

pub spec fn compare_years(a: Year?, b: Year?) -> Int {
  by_number = compare_if_present(a?.number, b?.number)
  if by_number != 0 { return by_number }
  compare_letters(a?.work_letters else [], b?.work_letters else [])
}

pub spec fn compare_marks(a: [Mark], b: [Mark]) -> Int {
  if a.is_empty() or b.is_empty() { return a.size - b.size }
  by_first = compare_mark(a[0], b[0])
  if by_first != 0 { by_first } else { compare_marks(a[1..], b[1..]) }
}

pub spec fn compare_mark(a: Mark, b: Mark) -> Int {
  if kind(a) != kind(b) { return kind(a) - kind(b) }
  by_number = compare_if_present(a.number, b.number)
  if by_number != 0 { by_number } else { compare_suffixes(a.suffix, b.suffix) }
}

// The plain number goes first, then lettered ones, and then ranges.
pub spec fn compare_suffixes(a: Suffix, b: Suffix) -> Int {
  match (a, b) {
    (:plain, :plain) => 0
    (:letter(left), :letter(right)) => Int(left) - Int(right)
    (:range(left), :range(right)) => value_of_digits(left, 10) - value_of_digits(right, 10)
    (:plain, _) | (_, :range(_)) => -1
    else => 1
  }
}

// A missing part goes first.
pub spec fn compare_if_present(a: Number?, b: Number?) -> Int {
  left = a else return if b is none { 0 } else { -1 }
  right = b else return 1
  value(left) - value(right)
}
