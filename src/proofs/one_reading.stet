// Why a label can be cut into well-formed parts in only one way, which is the parser's.
part of call_number

proof fn split_is_the_only_way(label: [u8]) {
  claim every parts: Spelling {
    if spelling.spells(parts, label) { parts == split(label) }
  } by {
    split_undoes_text(parts)
  }
}

proof fn split_undoes_text(parts: Spelling) {
  require spelling.is_valid(parts)
  claim split(spelling.text(parts)) == parts

  run_reads_back(parts.last_gap, [], blanks)
  split_keeps_parts(parts, [])
}

// Text that follows a label leaves its parts as they are, or else makes one that goes after it.
proof fn split_keeps_parts(parts: Spelling, more: [u8]) {
  require spelling.is_valid(parts), ends_number(more)

  spec cut = split(spelling.text(parts) + more)
  spec rest = parts.last_gap + more
  claim cut == Spelling { ..parts, last_gap: rest }
    or (not more.is_empty() and spelling.compare(parts, cut) < 0)

  marks_on = spelling.text_after_year(parts) + more
  year_on = spelling.year_text(parts.year) + marks_on
  cutters_on = spelling.cutters_text(parts.cutters) + year_on
  decimals_on = spelling.decimals_text(parts.decimals) + cutters_on
  whole_on = spelling.number_text(parts.whole) + decimals_on
  prove spelling.text(parts) + more == parts.gap + (parts.letters + whole_on)

  if parts.year is some(year) { year_reads_back(year, marks_on) } else { prove year_on == marks_on }

  cutters_read_back(parts.cutters, year_on)
  decimals_read_back(parts.decimals, cutters_on)
  number_reads_back_before(parts.whole, decimals_on)
  run_reads_back(parts.letters, whole_on, capitals)
  run_reads_back(parts.gap, parts.letters + whole_on, blanks)
}

// True if this text can't be taken for more of a number that's before it.
spec fn ends_number(text: [u8]) -> Bool { not starts_in(text, digits) and not has_decimals(text) }

proof fn run_reads_back(written: [u8], rest: [u8], set: AsciiSet) {
  require (every c in written { set.has(c) }), not starts_in(rest, set)
  claim run(written + rest, set) == written and past(written + rest, set) == rest
}

proof fn number_reads_back_before(number: spelling.Number, rest: [u8]) {
  require spelling.is_number(number), not starts_in(rest, digits)

  spec text = spelling.number_text(number) + rest
  claim first_number(text) == number and after_number(text) == rest
  claim has_number(text) and not starts_in(text, capitals)

  run_reads_back(number.gap, number.digits + rest, blanks)
}

proof fn year_reads_back(year: spelling.Year, rest: [u8]) {
  require spelling.is_year(year), ends_number(rest)

  spec text = spelling.year_text(year) + rest
  claim first_year(text) == year and after_year(text) == rest
  claim ends_number(text) and not has_cutter(text)

  number_reads_back_before(year.number, year.work_letters + rest)
}

proof fn cutter_reads_back(cutter: spelling.Cutter, rest: [u8]) {
  require spelling.is_cutter(cutter), not starts_in(rest, digits)

  spec text = spelling.cutter_text(cutter) + rest
  claim has_cutter(text) and first_cutter(text) == cutter and after_cutter(text) == rest
  claim ends_number(text)

  lettered = [cutter.letter] + (cutter.digits + rest)
  if cutter.gap_after_dot is some(gap) {
    dotted = ['.'] + (gap + lettered)
    prove text == cutter.gap + dotted
    run_reads_back(cutter.gap, dotted, blanks)
    run_reads_back(gap, lettered, blanks)
  }
}

proof fn cutters_read_back(cutters: [spelling.Cutter], rest: [u8]) {
  require every cutter in cutters { spelling.is_cutter(cutter) }
  require ends_number(rest)

  spec text = spelling.cutters_text(cutters) + rest
  claim first_cutters(text) == cutters + first_cutters(rest)
  claim after_cutters(text) == after_cutters(rest) and ends_number(text)

  decreases cutters.size

  if cutters.first() is some(cutter) {
    later = spelling.cutters_text(cutters[1..]) + rest
    prove text == spelling.cutter_text(cutter) + later
    cutters_read_back(cutters[1..], rest)
    cutter_reads_back(cutter, later)
  }
}

proof fn decimals_read_back(decimals: [u8], rest: [u8]) {
  require spelling.are_digits(decimals), ends_number(rest)

  spec text = spelling.decimals_text(decimals) + rest
  claim first_decimals(text) == decimals and after_decimals(text) == rest
  claim not starts_in(text, digits)
}
