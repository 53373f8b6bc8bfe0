// What adding text to the end of a label does, and what leaving its copy number off does.
part of call_number

// The longer label's parts are the shorter one's, as far as the first that's been added or has
// grown, and that one makes it go later.
proof fn more_parts_go_after(parts: Spelling, more: [u8]) {
  require spelling.is_valid(parts), ends_number(more), not spelling.is_gap(more)
  require not ends_in_word(spelling.text(parts)) or starts_in(more, blanks)
  require spelling.is_gap(split(spelling.text(parts) + more).last_gap)
  claim spelling.compare(parts, split(spelling.text(parts) + more)) < 0

  rest = parts.last_gap + more
  copy_number_on = spelling.copy_number_text(parts.copy_number) + rest
  marks_on = spelling.marks_text(parts.marks) + copy_number_on
  year_on = spelling.year_text(parts.year) + marks_on
  cutters_on = spelling.cutters_text(parts.cutters) + year_on
  prove spelling.text(parts) + more == class_text(parts) + cutters_on
  prove not spelling.is_gap(rest) and ends_number(rest)

  more_leaves_letters_set_off(parts, more)
  if parts.copy_number is some(part) {
    copy_number_reads_back(part, rest)
  } else {
    prove copy_number_on == rest
  }

  marks_read_back(parts.marks, copy_number_on)
  if parts.year is some(year) { year_reads_back(year, marks_on) } else { prove year_on == marks_on }
  cutters_read_back(parts.cutters, year_on)
  class_reads_back(parts, cutters_on)
  cutters_equal_themselves(parts.cutters)
  marks_equal_themselves(parts.marks)
}

spec fn ends_in_word(text: [u8]) -> Bool { text.size > 0 and lower_case.has(text[text.size - 1]) }

proof fn more_leaves_letters_set_off(parts: Spelling, more: [u8]) {
  require spelling.is_valid(parts),
    not ends_in_word(spelling.text(parts)) or starts_in(more, blanks)
  claim spelling.are_cutters_set_off(parts.cutters, spelling.text_after_cutters(parts) + more)
  claim spelling.is_set_off(
    parts.year?.work_letters else [],
    spelling.text_after_year(parts) + more,
  )

  following = spelling.text_after_cutters(parts)
  cutters_stay_set_off(parts.cutters, following, more)
}

proof fn cutters_stay_set_off(cutters: [spelling.Cutter], following: [u8], more: [u8]) {
  require every cutter in cutters { spelling.is_cutter(cutter) }
  require spelling.are_cutters_set_off(cutters, following)
  require not ends_in_word(spelling.cutters_text(cutters) + following) or starts_in(more, blanks)
  claim spelling.are_cutters_set_off(cutters, following + more)
  decreases cutters.size

  if cutters.size > 0 { cutters_stay_set_off(cutters[1..], following, more) }
}

proof fn cutters_equal_themselves(cutters: [spelling.Cutter]) {
  claim spelling.compare_cutters(cutters, cutters) == 0
  decreases cutters.size

  if cutters.size > 0 { cutters_equal_themselves(cutters[1..]) }
}

proof fn marks_equal_themselves(marks: [spelling.Mark]) {
  claim spelling.compare_marks(marks, marks) == 0
  decreases marks.size

  if marks.size > 0 { marks_equal_themselves(marks[1..]) }
}

proof fn copy_number_is_optional(parts: Spelling) {
  require spelling.is_valid(parts)

  spec shorter = Spelling { ..parts, copy_number: none }
  claim spelling.is_valid(shorter) and spelling.compare(shorter, shorter) == 0

  cutters_equal_themselves(parts.cutters)
  marks_equal_themselves(parts.marks)
  cutters_set_off_alike(
    parts.cutters,
    spelling.text_after_cutters(parts),
    spelling.text_after_cutters(shorter),
  )
}

proof fn cutters_set_off_alike(cutters: [spelling.Cutter], following: [u8], other: [u8]) {
  require spelling.are_cutters_set_off(cutters, following)
  require other.is_empty()
    or starts_in(other, blanks)
    or (following.size > 0 and other[0] == following[0])
  claim spelling.are_cutters_set_off(cutters, other)
  decreases cutters.size

  if cutters.size > 0 { cutters_set_off_alike(cutters[1..], following, other) }
}
