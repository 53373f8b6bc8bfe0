// Why a label can be cut into well-formed parts in only one way, which is the parser's.
part of call_number

proof fn split_is_the_only_way(label: [u8]) {
  claim every parts: Spelling {
    if spelling.spells(parts, label) { parts == split(label) }
  } by {
    split_undoes_text(parts)
  }
}

proof fn split_undoes_text(parts: Spelling) {
  require spelling.is_valid(parts)
  claim split(spelling.text(parts)) == parts

  gap_starts_nothing(parts.last_gap)
  parts_read_back(parts, [])
}

// Follows `split` along a label's parts, when `more` has been added to its text. With nothing
// added, it finds the same parts. Otherwise they're the same as far as the first that's new or has
// grown, and that one makes the label go later, unless all of `more` is left over.
proof fn parts_read_back(parts: Spelling, more: [u8]) {
  require spelling.is_each_part_valid(parts), ends_number(parts.last_gap + more)
  require spelling.are_cutters_set_off(parts.cutters, spelling.text_after_cutters(parts) + more)
  require spelling.is_set_off(
    parts.year?.work_letters else [],
    spelling.text_after_year(parts) + more,
  )

  spec rest = parts.last_gap + more
  spec found = split(spelling.text(parts) + more)
  claim if starts_no_part(rest) { found == Spelling { ..parts, last_gap: rest } }
  claim found.last_gap == rest or spelling.compare(parts, found) < 0

  copy_number_on = spelling.copy_number_text(parts.copy_number) + rest
  marks_on = spelling.marks_text(parts.marks) + copy_number_on
  year_on = spelling.year_text(parts.year) + marks_on
  cutters_on = spelling.cutters_text(parts.cutters) + year_on
  prove marks_on == spelling.text_after_year(parts) + more
  prove year_on == spelling.text_after_cutters(parts) + more
  prove spelling.text(parts) + more == class_text(parts) + cutters_on

  if parts.copy_number is some(part) {
    copy_number_reads_back(part, rest)
  } else {
    prove copy_number_on == rest
  }

  marks_read_back(parts.marks, copy_number_on)
  if parts.year is some(year) { year_reads_back(year, marks_on) } else { prove year_on == marks_on }
  cutters_read_back(parts.cutters, year_on)
  class_reads_back(parts, cutters_on)
  cutters_equal_themselves(parts.cutters)
  marks_equal_themselves(parts.marks)
}

spec fn class_text(parts: Spelling) -> [u8] {
  parts.gap
    + parts.letters
    + spelling.number_text(parts.whole)
    + spelling.decimals_text(parts.decimals)
}

proof fn class_reads_back(parts: Spelling, rest: [u8]) {
  require spelling.is_each_part_valid(parts), ends_number(rest)

  spec from_year = after_cutters(rest)
  spec from_marks = after_year(from_year)
  spec from_copy_number = after_marks(from_marks)
  claim split(class_text(parts) + rest) == Spelling {
    ..parts,
    cutters: first_cutters(rest),
    year: first_year(from_year),
    marks: first_marks(from_marks),
    copy_number: first_copy_number(from_copy_number),
    last_gap: after_copy_number(from_copy_number),
  }

  decimals_on = spelling.decimals_text(parts.decimals) + rest
  whole_on = spelling.number_text(parts.whole) + decimals_on
  prove class_text(parts) + rest == parts.gap + (parts.letters + whole_on)
  decimals_read_back(parts.decimals, rest)
  number_reads_back_before(parts.whole, decimals_on)
  run_reads_back(parts.letters, whole_on, capitals)
  run_reads_back(parts.gap, parts.letters + whole_on, blanks)
}

// True if this text can't be taken for more of a number that's before it.
spec fn ends_number(text: [u8]) -> Bool { not starts_in(text, digits) and not has_decimals(text) }

proof fn run_reads_back(written: [u8], rest: [u8], set: AsciiSet) {
  require (every c in written { set.has(c) }), not starts_in(rest, set)
  claim run(written + rest, set) == written and past(written + rest, set) == rest
}

proof fn number_reads_back_before(number: spelling.Number, rest: [u8]) {
  require spelling.is_number(number), not starts_in(rest, digits)

  spec text = spelling.number_text(number) + rest
  claim first_number(text) == number and after_number(text) == rest
  claim has_number(text) and not starts_in(text, capitals)

  run_reads_back(number.gap, number.digits + rest, blanks)
}

// True if this text adds nothing to a cutter or a year that's before it.
spec fn ends_part(text: [u8]) -> Bool { ends_number(text) and first_work_letters(text).is_empty() }

// True if this text adds nothing to any part that's before it, and starts no cutter or year.
spec fn is_past_year(text: [u8]) -> Bool {
  ends_part(text) and first_suffix(text) is :plain and not has_cutter(text) and not has_number(text)
}

// True if this text adds nothing to any part that's before it, and starts no other.
spec fn starts_no_part(text: [u8]) -> Bool {
  is_past_year(text) and not has_mark(text) and not has_copy_number(text)
}

proof fn gap_starts_nothing(gap: [u8]) {
  require spelling.is_gap(gap)
  claim starts_no_part(gap)
}

proof fn abbreviation_reads_back(name: spelling.Abbreviation, rest: [u8]) {
  require spelling.is_gap(name.gap), name.word.size > 0, every c in name.word { lower_case.has(c) }

  spec text = spelling.abbreviation_text(name) + rest
  claim first_abbreviation(text) == name and after_abbreviation(text) == rest
  claim is_past_year(text)

  dotted = ['.'] + rest
  prove text == name.gap + (name.word + dotted)
  run_reads_back(name.gap, name.word + dotted, blanks)
  run_reads_back(name.word, dotted, lower_case)
  if name.gap.is_empty() { prove text == name.word + dotted }
}

proof fn copy_number_reads_back(part: spelling.CopyNumber, rest: [u8]) {
  require spelling.is_copy_number(part), not starts_in(rest, digits)

  spec text = spelling.copy_number_text(part) + rest
  claim first_copy_number(text) == part and after_copy_number(text) == rest
  claim is_past_year(text) and not has_mark(text)

  number_on = spelling.number_text(part.number) + rest
  abbreviation_reads_back(part.name, number_on)
  number_reads_back_before(part.number, rest)
}

proof fn suffix_reads_back(suffix: spelling.Suffix, first: Int, rest: [u8]) {
  require spelling.is_suffix(suffix, first), suffix is not :plain, not starts_in(rest, digits)

  spec text = spelling.suffix_text(suffix) + rest
  claim first_suffix(text) == suffix and after_suffix(text) == rest and not starts_in(text, digits)
}

// What follows a mark may give it a number or a suffix that it lacks, and then it goes later.
proof fn mark_reads_back(mark: spelling.Mark, rest: [u8]) {
  require spelling.is_mark(mark), not starts_in(rest, digits)

  spec text = spelling.mark_text(mark) + rest
  claim has_mark(text) and is_past_year(text)
  claim (first_mark(text) == mark and after_mark(text) == rest)
    or (not is_past_year(rest) and spelling.compare_mark(mark, first_mark(text)) < 0)

  if mark.number is some(number) {
    suffix_on = spelling.suffix_text(mark.suffix) + rest
    number_on = spelling.number_text(number) + suffix_on
    if mark.suffix is not :plain { suffix_reads_back(mark.suffix, spelling.value(number), rest) }

    number_reads_back_before(number, suffix_on)
    abbreviation_reads_back(mark.name, number_on)
  } else {
    abbreviation_reads_back(mark.name, rest)
  }
}

proof fn marks_read_back(marks: [spelling.Mark], rest: [u8]) {
  require (every mark in marks { spelling.is_mark(mark) }), ends_number(rest)

  spec text = spelling.marks_text(marks) + rest
  spec is_last = is_past_year(rest) and not has_mark(rest)
  claim ends_number(text) and if is_last { is_past_year(text) }
  claim (first_marks(text) == marks and after_marks(text) == rest)
    or (not is_last and spelling.compare_marks(marks, first_marks(text)) < 0)

  decreases marks.size

  if marks.first() is some(mark) {
    later = spelling.marks_text(marks[1..]) + rest
    prove text == spelling.mark_text(mark) + later
    marks_read_back(marks[1..], rest)
    mark_reads_back(mark, later)
    prove spelling.compare_mark(mark, mark) == 0
  }
}

// What follows a part may give it work letters, if it has none.
proof fn work_letters_read_back(letters: [u8], rest: [u8]) {
  require spelling.are_work_letters(letters), spelling.is_set_off(letters, rest)
  require not starts_in(rest, digits)

  spec text = letters + rest
  claim not starts_in(text, digits)
  claim (first_work_letters(text) == letters and after_work_letters(text) == rest)
    or (not ends_part(rest) and spelling.compare_letters(letters, first_work_letters(text)) < 0)
}

proof fn year_reads_back(year: spelling.Year, rest: [u8]) {
  require spelling.is_year(year), spelling.is_set_off(year.work_letters, rest), ends_number(rest)

  spec text = spelling.year_text(year) + rest
  claim ends_part(text) and not has_cutter(text)
  claim (first_year(text) == year and after_year(text) == rest)
    or (not ends_part(rest) and spelling.compare_years(year, first_year(text)) < 0)

  work_letters_read_back(year.work_letters, rest)
  number_reads_back_before(year.number, year.work_letters + rest)
}

proof fn cutter_reads_back(cutter: spelling.Cutter, rest: [u8]) {
  require spelling.is_cutter(cutter), spelling.is_set_off(cutter.work_letters, rest)
  require not starts_in(rest, digits)

  spec text = spelling.cutter_text(cutter) + rest
  claim has_cutter(text) and ends_part(text)
  claim (first_cutter(text) == cutter and after_cutter(text) == rest)
    or (not ends_part(rest) and spelling.compare_cutter(cutter, first_cutter(text)) < 0)

  work_on = cutter.work_letters + rest
  lettered = [cutter.letter] + (cutter.digits + work_on)
  work_letters_read_back(cutter.work_letters, rest)
  run_reads_back(cutter.digits, work_on, digits)
  if cutter.gap_after_dot is some(gap) {
    dotted = ['.'] + (gap + lettered)
    prove text == cutter.gap + dotted
    run_reads_back(cutter.gap, dotted, blanks)
    prove dotted[1..] == gap + lettered
    run_reads_back(gap, lettered, blanks)
  } else {
    prove text == cutter.gap + lettered
    run_reads_back(cutter.gap, lettered, blanks)
  }

  prove from_letter(text) == lettered
  prove lettered[1..] == cutter.digits + work_on
  prove first_cutter(text)
    == spelling.Cutter { ..cutter, work_letters: first_work_letters(work_on) }
  prove after_cutter(text) == after_work_letters(work_on)
}

proof fn cutters_read_back(cutters: [spelling.Cutter], rest: [u8]) {
  require every cutter in cutters { spelling.is_cutter(cutter) }
  require spelling.are_cutters_set_off(cutters, rest), ends_number(rest)

  spec text = spelling.cutters_text(cutters) + rest
  spec is_last = ends_part(rest) and not has_cutter(rest)
  claim ends_number(text) and if is_last { ends_part(text) }
  claim (first_cutters(text) == cutters and after_cutters(text) == rest)
    or (not is_last and spelling.compare_cutters(cutters, first_cutters(text)) < 0)

  decreases cutters.size

  if cutters.first() is some(cutter) {
    later = spelling.cutters_text(cutters[1..]) + rest
    prove text == spelling.cutter_text(cutter) + later
    cutters_read_back(cutters[1..], rest)
    cutter_reads_back(cutter, later)
    prove spelling.compare_cutter(cutter, cutter) == 0
  }
}

proof fn decimals_read_back(decimals: [u8], rest: [u8]) {
  require spelling.are_digits(decimals), ends_number(rest)

  spec text = spelling.decimals_text(decimals) + rest
  claim first_decimals(text) == decimals and after_decimals(text) == rest
  claim not starts_in(text, digits)
}
