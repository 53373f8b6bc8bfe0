// Why `parse` reads just the labels that spelling.stet describes.
//
// Each `first_` function cuts a part from the front of some text as the parser does, taking all
// that it can, whether or not the part is well formed. Each `after_` function is what that leaves.
part of call_number

spec fn run(text: [u8], set: AsciiSet) -> [u8] { text[..text.skip(0, set)] }
spec fn past(text: [u8], set: AsciiSet) -> [u8] { text[text.skip(0, set)..] }

spec fn starts_in(text: [u8], set: AsciiSet) -> Bool { text.size > 0 and set.has(text[0]) }

spec fn has_number(text: [u8]) -> Bool { past(text, blanks).first() is some('0'..='9') }

spec fn first_number(text: [u8]) -> spelling.Number {
  spelling.Number { gap: run(text, blanks), digits: run(past(text, blanks), digits) }
}

spec fn after_number(text: [u8]) -> [u8] { past(past(text, blanks), digits) }

spec fn has_decimals(text: [u8]) -> Bool {
  text.size >= 2 and text[0] == '.' and '0' <= text[1] <= '9'
}

spec fn first_decimals(text: [u8]) -> [u8] {
  if has_decimals(text) { run(text[1..], digits) } else { [] }
}

spec fn after_decimals(text: [u8]) -> [u8] {
  if has_decimals(text) { past(text[1..], digits) } else { text }
}

spec fn first_work_letters(text: [u8]) -> [u8] {
  letters = run(text, lower_case)
  if letters.size <= 2 and spelling.is_set_off(letters, past(text, lower_case)) {
    letters
  } else {
    []
  }
}

spec fn after_work_letters(text: [u8]) -> [u8] { text[first_work_letters(text).size..] }

spec fn has_cutter(text: [u8]) -> Bool { past(text, blanks).first() is some('.' | 'A'..='Z') }
spec fn has_dot(text: [u8]) -> Bool { past(text, blanks).first() is some('.') }

spec fn from_letter(text: [u8]) -> [u8] {
  if has_dot(text) { past(past(text, blanks)[1..], blanks) } else { past(text, blanks) }
}

spec fn first_cutter(text: [u8]) -> spelling.Cutter {
  rest = from_letter(text)
  spelling.Cutter {
    gap: run(text, blanks),
    gap_after_dot: if has_dot(text) { run(past(text, blanks)[1..], blanks) } else { none },
    letter: rest.first() else 0,
    digits: if rest.is_empty() { [] } else { run(rest[1..], digits) },
    work_letters: if rest.is_empty() { [] } else { first_work_letters(past(rest[1..], digits)) },
  }
}

spec fn after_cutter(text: [u8]) -> [u8] {
  claim if text.size > 0 { result.size < text.size }
  claim not starts_in(result, digits)

  rest = from_letter(text)
  if rest.is_empty() { [] } else { after_work_letters(past(rest[1..], digits)) }
}

spec fn first_cutters(text: [u8]) -> [spelling.Cutter] {
  decreases text.size

  if has_cutter(text) { [first_cutter(text)] + first_cutters(after_cutter(text)) } else { [] }
}

spec fn after_cutters(text: [u8]) -> [u8] {
  claim starts_in(text, digits) or not starts_in(result, digits)
  decreases text.size

  if has_cutter(text) { after_cutters(after_cutter(text)) } else { text }
}

spec fn first_year(text: [u8]) -> spelling.Year? {
  if not has_number(text) { return none }
  spelling.Year { number: first_number(text), work_letters: first_work_letters(after_number(text)) }
}

spec fn after_year(text: [u8]) -> [u8] {
  if has_number(text) { after_work_letters(after_number(text)) } else { text }
}

spec fn from_dot(text: [u8]) -> [u8] { past(past(text, blanks), lower_case) }

// Without a dot, the word is empty.
spec fn first_abbreviation(text: [u8]) -> spelling.Abbreviation {
  spelling.Abbreviation {
    gap: run(text, blanks),
    word: if from_dot(text).first() is some('.') {
      run(past(text, blanks), lower_case)
    } else {
      []
    },
  }
}

spec fn after_abbreviation(text: [u8]) -> [u8] {
  if from_dot(text).first() is some('.') { from_dot(text)[1..] } else { from_dot(text) }
}

spec fn has_range(text: [u8]) -> Bool {
  text.size >= 2 and text[0] == '-' and '0' <= text[1] <= '9'
}

spec fn first_suffix(text: [u8]) -> spelling.Suffix {
  if starts_in(text, capitals) { return :letter(text[0]) }
  if has_range(text) { :range(run(text[1..], digits)) } else { :plain }
}

spec fn after_suffix(text: [u8]) -> [u8] {
  if starts_in(text, capitals) { return text[1..] }
  if has_range(text) { past(text[1..], digits) } else { text }
}

spec fn has_mark(text: [u8]) -> Bool { spelling.kind(first_mark(text)) >= 0 }

spec fn first_mark(text: [u8]) -> spelling.Mark {
  rest = after_abbreviation(text)
  spelling.Mark {
    name: first_abbreviation(text),
    number: if has_number(rest) { first_number(rest) } else { none },
    suffix: if has_number(rest) { first_suffix(after_number(rest)) } else { :plain },
  }
}

spec fn after_mark(text: [u8]) -> [u8] {
  claim if has_mark(text) { result.size < text.size }

  rest = after_abbreviation(text)
  if has_number(rest) { after_suffix(after_number(rest)) } else { rest }
}

spec fn first_marks(text: [u8]) -> [spelling.Mark] {
  decreases text.size

  if has_mark(text) { [first_mark(text)] + first_marks(after_mark(text)) } else { [] }
}

spec fn after_marks(text: [u8]) -> [u8] {
  decreases text.size

  if has_mark(text) { after_marks(after_mark(text)) } else { text }
}

spec fn has_copy_number(text: [u8]) -> Bool { first_abbreviation(text).word == "c" }

spec fn first_copy_number(text: [u8]) -> spelling.CopyNumber? {
  if not has_copy_number(text) { return none }
  spelling.CopyNumber {
    name: first_abbreviation(text),
    number: first_number(after_abbreviation(text)),
  }
}

spec fn after_copy_number(text: [u8]) -> [u8] {
  if has_copy_number(text) { after_number(after_abbreviation(text)) } else { text }
}

spec fn split(label: [u8]) -> Spelling {
  from_whole = past(past(label, blanks), capitals)
  from_decimals = after_number(from_whole)
  from_cutters = after_decimals(from_decimals)
  from_year = after_cutters(from_cutters)
  from_marks = after_year(from_year)
  from_copy_number = after_marks(from_marks)
  Spelling {
    gap: run(label, blanks),
    letters: run(past(label, blanks), capitals),
    whole: first_number(from_whole),
    decimals: first_decimals(from_decimals),
    cutters: first_cutters(from_cutters),
    year: first_year(from_year),
    marks: first_marks(from_marks),
    copy_number: first_copy_number(from_copy_number),
    last_gap: after_copy_number(from_copy_number),
  }
}

// A digit ends a run of capitals.
proof fn one_capital(text: [u8]) {
  claim if starts_in(text, capitals) and starts_in(text[1..], digits) {
    text.skip(0, capitals) == 1
  }
}

proof fn split_loses_nothing(label: [u8]) {
  require spelling.is_each_part_valid(split(label))
  claim spelling.spells(split(label), label)

  from_whole = past(past(label, blanks), capitals)
  from_decimals = after_number(from_whole)
  from_cutters = after_decimals(from_decimals)
  from_year = after_cutters(from_cutters)
  from_marks = after_year(from_year)
  from_copy_number = after_marks(from_marks)
  prove label == run(label, blanks) + run(past(label, blanks), capitals) + from_whole
  number_loses_nothing(from_whole)
  prove from_decimals == spelling.decimals_text(first_decimals(from_decimals)) + from_cutters
  cutters_lose_nothing(from_cutters)
  year_loses_nothing(from_year)
  marks_lose_nothing(from_marks)
  copy_number_loses_nothing(from_copy_number)
  prove spelling.text_after_year(split(label)) == from_marks
  prove spelling.text_after_cutters(split(label)) == from_year
}

proof fn number_loses_nothing(text: [u8]) {
  claim text == spelling.number_text(first_number(text)) + after_number(text)
}

proof fn cutter_loses_nothing(text: [u8]) {
  require spelling.is_cutter(first_cutter(text))
  claim text == spelling.cutter_text(first_cutter(text)) + after_cutter(text)
  claim spelling.is_set_off(first_cutter(text).work_letters, after_cutter(text))
}

proof fn cutters_lose_nothing(text: [u8]) {
  require every cutter in first_cutters(text) { spelling.is_cutter(cutter) }
  claim text == spelling.cutters_text(first_cutters(text)) + after_cutters(text)
  claim spelling.are_cutters_set_off(first_cutters(text), after_cutters(text))
  decreases text.size

  if has_cutter(text) {
    cutter_loses_nothing(text)
    cutters_lose_nothing(after_cutter(text))
  }
}

proof fn year_loses_nothing(text: [u8]) {
  claim text == spelling.year_text(first_year(text)) + after_year(text)
  claim spelling.is_set_off(first_year(text)?.work_letters else [], after_year(text))
}

proof fn mark_loses_nothing(text: [u8]) {
  require has_mark(text)
  claim text == spelling.mark_text(first_mark(text)) + after_mark(text)
}

proof fn marks_lose_nothing(text: [u8]) {
  claim text == spelling.marks_text(first_marks(text)) + after_marks(text)
  decreases text.size

  if has_mark(text) {
    mark_loses_nothing(text)
    marks_lose_nothing(after_mark(text))
  }
}

proof fn copy_number_loses_nothing(text: [u8]) {
  claim text == spelling.copy_number_text(first_copy_number(text)) + after_copy_number(text)
}
