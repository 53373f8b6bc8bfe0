// Why a label can be cut into well-formed parts in only one way, which is the parser's.
part of call_number

proof fn split_undoes_text(parts: Spelling) {
  require spelling.is_valid(parts)
  claim split(spelling.text(parts)) == parts

  from_volume = spelling.volume_text(parts.volume) + parts.last_gap
  from_year = spelling.year_text(parts.year) + from_volume
  from_cutters = spelling.cutters_text(parts.cutters) + from_year
  from_decimals = spelling.decimals_text(parts.decimals) + from_cutters
  from_whole = spelling.number_text(parts.whole) + from_decimals
  prove spelling.text(parts) == parts.gap + (parts.letters + from_whole)

  volume_reads_back(parts.volume, parts.last_gap)
  year_reads_back(parts.year, from_volume)
  cutters_read_back(parts.cutters, from_year)
  decimals_read_back(parts.decimals, from_cutters)
  number_reads_back_before(parts.whole, from_decimals)
  run_reads_back(parts.letters, from_whole, capitals)
  run_reads_back(parts.gap, parts.letters + from_whole, blanks)
}

// True if this text can't be taken for more of a number that's before it.
spec fn ends_number(text: [u8]) -> Bool { not starts_in(text, digits) and not has_decimals(text) }

proof fn run_reads_back(written: [u8], rest: [u8], set: AsciiSet) {
  require (every c in written { set.has(c) }), not starts_in(rest, set)
  claim run(written + rest, set) == written and past(written + rest, set) == rest

  prove (written + rest).skip(0, set) == written.size
}

proof fn number_reads_back_before(number: spelling.Number, rest: [u8]) {
  require spelling.is_number(number), not starts_in(rest, digits)

  spec text = spelling.number_text(number) + rest
  claim first_number(text) == number and after_number(text) == rest
  claim has_year(text) and not starts_in(text, capitals)

  prove text == number.gap + (number.digits + rest)
  run_reads_back(number.gap, number.digits + rest, blanks)
  run_reads_back(number.digits, rest, digits)
}

proof fn volume_reads_back(volume: spelling.Volume?, last_gap: [u8]) {
  require spelling.is_volume(volume), spelling.is_gap(last_gap)

  spec text = spelling.volume_text(volume) + last_gap
  claim first_volume(text) == volume and after_volume(text) == last_gap
  claim ends_number(text) and not has_year(text) and not has_cutter(text)

  if volume is some(mark) {
    from_mark = ['v', '.'] + (spelling.number_text(mark.number) + last_gap)
    prove text == mark.gap + from_mark
    run_reads_back(mark.gap, from_mark, blanks)
    prove from_mark[2..] == spelling.number_text(mark.number) + last_gap
    number_reads_back_before(mark.number, last_gap)
  } else {
    run_reads_back(last_gap, [], blanks)
  }
}

proof fn year_reads_back(year: spelling.Number?, rest: [u8]) {
  require spelling.is_year(year), ends_number(rest), not has_year(rest), not has_cutter(rest)

  spec text = spelling.year_text(year) + rest
  claim first_year(text) == year and after_year(text) == rest
  claim ends_number(text) and not has_cutter(text)

  if year is some(number) { number_reads_back_before(number, rest) }
}

proof fn cutter_reads_back(cutter: spelling.Cutter, rest: [u8]) {
  require spelling.is_cutter(cutter), not starts_in(rest, digits)

  spec text = spelling.cutter_text(cutter) + rest
  claim has_cutter(text) and first_cutter(text) == cutter and after_cutter(text) == rest
  claim ends_number(text)

  lettered = [cutter.letter] + (cutter.digits + rest)
  if cutter.gap_after_dot is some(gap) {
    dotted = ['.'] + (gap + lettered)
    prove text == cutter.gap + dotted
    run_reads_back(cutter.gap, dotted, blanks)
    prove dotted[1..] == gap + lettered
    run_reads_back(gap, lettered, blanks)
  } else {
    prove text == cutter.gap + lettered
    run_reads_back(cutter.gap, lettered, blanks)
  }

  prove from_letter(text) == lettered
  prove lettered[1..] == cutter.digits + rest
  run_reads_back(cutter.digits, rest, digits)
}

proof fn cutters_read_back(cutters: [spelling.Cutter], rest: [u8]) {
  require every cutter in cutters { spelling.is_cutter(cutter) }
  require ends_number(rest), not has_cutter(rest)

  spec text = spelling.cutters_text(cutters) + rest
  claim first_cutters(text) == cutters and after_cutters(text) == rest and ends_number(text)

  decreases cutters.size

  if cutters.first() is some(cutter) {
    later = spelling.cutters_text(cutters[1..]) + rest
    prove cutters == [cutter] + cutters[1..]
    prove text == spelling.cutter_text(cutter) + later
    cutters_read_back(cutters[1..], rest)
    cutter_reads_back(cutter, later)
  }
}

proof fn decimals_read_back(decimals: [u8], rest: [u8]) {
  require spelling.are_digits(decimals), ends_number(rest)

  spec text = spelling.decimals_text(decimals) + rest
  claim first_decimals(text) == decimals and after_decimals(text) == rest
  claim not starts_in(text, digits)

  if decimals.size > 0 {
    prove text[1..] == decimals + rest
    run_reads_back(decimals, rest, digits)
  }
}
