// What callers can rely on when they compare labels, and which CallNumber a Spelling stands for.
// Nothing here is built.
part of call_number

// Labels that are read compare just as the spec orders what's written on them.
pub proof fn order_is_the_specs(a: Spelling, a_label: Str, b: Spelling, b_label: Str) {
  require spelling.spells(a, a_label), spelling.spells(b, b_label)
  claim (parse(a_label) < parse(b_label)) == (spelling.compare(a, b) < 0)
  claim (parse(a_label) == parse(b_label)) == (spelling.compare(a, b) == 0)
  claim (parse(a_label) <= parse(b_label)) == (spelling.compare(a, b) <= 0)

  fields_compare_as_written(a, b, parse(a_label), parse(b_label))
}

// Dropping a copy number gives just what's read from the label with that part left off.
pub proof fn copy_number_is_left_off(parts: Spelling, label: Str, shorter: Str) {
  require spelling.spells(parts, label),
    shorter == spelling.text(Spelling { ..parts, copy_number: none })
  claim parse(label).without_copy_number() == parse(shorter)

  copy_number_is_optional(parts)
  fields_compare_as_written(
    Spelling { ..parts, copy_number: none },
    Spelling { ..parts, copy_number: none },
    parse(label).without_copy_number(),
    parse(shorter),
  )
}

// A label goes before any that extends it. This is about the text alone, so a slip in
// `spelling.compare` can't hide one here.
pub proof fn extension_goes_after(label: Str, more: [u8], longer: Str) {
  require longer == label + more, not spelling.is_gap(more)

  // What's added is more parts, and not more of the last number or the last word. Otherwise the
  // work letter of "1990c" could become the start of "c. 2".
  require more is not ['0'..='9', ..], more is not ['.', '0'..='9', ..]
  require label.bytes is not [.., 'a'..='z'] or more is [' ' | '\t', ..]

  claim if parse(label) returns first and parse(longer) returns second { first < second }

  // If copy numbers are ignored, the two may tie, but the longer still never goes first.
  claim if parse(label) returns first and parse(longer) returns second {
    first.without_copy_number() <= second.without_copy_number()
  }

  split_is_the_only_way(label)
  split_is_the_only_way(longer)
  if parse(label) returns first and parse(longer) returns second {
    more_parts_go_after(split(label), more)
    fields_compare_as_written(split(label), split(longer), first, second)
  }
}

// True if `number` has the value of each part, and nothing else.
pub spec fn means(parts: Spelling, number: CallNumber) -> Bool {
  number.class_letters == parts.letters
    and number.class_whole == spelling.value(parts.whole)
    and number.class_fraction == parts.decimals.trim_end_chars("0")
    and means_cutters(parts.cutters, number.cutters)
    and means_year(parts.year, number.year, number.year_letters)
    and means_marks(parts.marks, number.marks)
    and means_number(parts.copy_number?.number, number.copy_number)
}

spec fn means_number(written: spelling.Number?, value: Int) -> Bool {
  value == if written is some(number) { spelling.value(number) } else { absent }
}

spec fn means_year(written: spelling.Year?, year: Int, work_letters: [u8]) -> Bool {
  means_number(written?.number, year) and work_letters == (written?.work_letters else [])
}

spec fn means_marks(written: [spelling.Mark], marks: [Mark]) -> Bool {
  written.size == marks.size and every at in 0..marks.size { means_mark(written[at], marks[at]) }
}

spec fn means_mark(written: spelling.Mark, mark: Mark) -> Bool {
  mark.kind == spelling.kind(written)
    and means_number(written.number, mark.number)
    and means_suffix(written.suffix, mark.range_end, mark.letter)
}

spec fn means_suffix(written: spelling.Suffix, range_end: Int, letter: u8) -> Bool {
  match written {
    :plain => range_end == absent and letter == no_letter
    :letter(capital) => range_end == absent and letter == capital
    :range(end) => range_end == value_of_digits(end, 10) and letter == no_letter
  }
}

spec fn means_cutters(written: [spelling.Cutter], cutters: [Cutter]) -> Bool {
  written.size == cutters.size
    and every at in 0..cutters.size { means_cutter(written[at], cutters[at]) }
}

spec fn means_cutter(written: spelling.Cutter, cutter: Cutter) -> Bool {
  Int(cutter.letter) == written.letter
    and cutter.fraction == written.digits.trim_end_chars("0")
    and cutter.work_letters == written.work_letters
}
