// What adding text to the end of a label does, and what leaving its copy number off does.
part of call_number

// The longer label leaves nothing over but a gap, so `more` has to add a part or make one grow.
proof fn more_parts_go_after(parts: Spelling, more: [u8]) {
  require spelling.is_valid(parts), ends_number(more), not spelling.is_gap(more)
  require not ends_in_word(spelling.text(parts)) or starts_in(more, blanks)
  require spelling.is_gap(split(spelling.text(parts) + more).last_gap)
  claim spelling.compare(parts, split(spelling.text(parts) + more)) < 0

  rest = parts.last_gap + more
  prove not spelling.is_gap(rest) and ends_number(rest)
  more_leaves_letters_set_off(parts, more)
  parts_read_back(parts, more)
}

spec fn ends_in_word(text: [u8]) -> Bool { text.size > 0 and lower_case.has(text[text.size - 1]) }

proof fn more_leaves_letters_set_off(parts: Spelling, more: [u8]) {
  require spelling.is_valid(parts),
    not ends_in_word(spelling.text(parts)) or starts_in(more, blanks)
  claim spelling.are_cutters_set_off(parts.cutters, spelling.text_after_cutters(parts) + more)
  claim spelling.is_set_off(
    parts.year?.work_letters else [],
    spelling.text_after_year(parts) + more,
  )

  following = spelling.text_after_cutters(parts)
  cutters_stay_set_off(parts.cutters, following, following + more)
}

proof fn copy_number_is_optional(parts: Spelling) {
  require spelling.is_valid(parts)

  spec shorter = Spelling { ..parts, copy_number: none }
  claim spelling.is_valid(shorter) and spelling.compare(shorter, shorter) == 0

  cutters_equal_themselves(parts.cutters)
  marks_equal_themselves(parts.marks)
  cutters_stay_set_off(
    parts.cutters,
    spelling.text_after_cutters(parts),
    spelling.text_after_cutters(shorter),
  )
}

// What follows the cutters only matters if they end in work letters, and then only its first byte.
proof fn cutters_stay_set_off(cutters: [spelling.Cutter], following: [u8], other: [u8]) {
  require every cutter in cutters { spelling.is_cutter(cutter) }
  require spelling.are_cutters_set_off(cutters, following)
  require not ends_in_word(spelling.cutters_text(cutters))
    or other.is_empty()
    or starts_in(other, blanks)
    or other.first() == following.first()
  claim spelling.are_cutters_set_off(cutters, other)
  decreases cutters.size

  if cutters.size > 0 { cutters_stay_set_off(cutters[1..], following, other) }
}
