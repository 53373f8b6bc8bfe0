// Why comparing a CallNumber's fields from first to last gives the order of spelling.stet.
part of call_number

proof fn fields_compare_as_written(a: Spelling, b: Spelling, left: CallNumber, right: CallNumber) {
  require spelling.is_valid(a), spelling.is_valid(b), means(a, left), means(b, right)
  claim (left < right) == (spelling.compare(a, b) < 0)
  claim (left == right) == (spelling.compare(a, b) == 0)

  fractions_compare_as_text(a.decimals, b.decimals)
  cutters_compare_as_written(a.cutters, b.cutters, left.cutters, right.cutters)
  marks_compare_as_written(a.marks, b.marks, left.marks, right.marks)
}

proof fn cutters_compare_as_written(
  a: [spelling.Cutter],
  b: [spelling.Cutter],
  left: [Cutter],
  right: [Cutter],
) {
  require (every cutter in a { spelling.is_cutter(cutter) }), means_cutters(a, left)
  require (every cutter in b { spelling.is_cutter(cutter) }), means_cutters(b, right)
  claim (left < right) == (spelling.compare_cutters(a, b) < 0)
  claim (left == right) == (spelling.compare_cutters(a, b) == 0)
  decreases a.size

  if a.size > 0 and b.size > 0 {
    fractions_compare_as_text(a[0].digits, b[0].digits)
    cutters_compare_as_written(a[1..], b[1..], left[1..], right[1..])
  }
}

proof fn marks_compare_as_written(
  a: [spelling.Mark],
  b: [spelling.Mark],
  left: [Mark],
  right: [Mark],
) {
  require (every mark in a { spelling.is_mark(mark) }), means_marks(a, left)
  require (every mark in b { spelling.is_mark(mark) }), means_marks(b, right)
  claim (left < right) == (spelling.compare_marks(a, b) < 0)
  claim (left == right) == (spelling.compare_marks(a, b) == 0)
  decreases a.size

  if a.size > 0 and b.size > 0 {
    marks_compare_as_written(a[1..], b[1..], left[1..], right[1..])
  }
}

proof fn cutters_equal_themselves(cutters: [spelling.Cutter]) {
  claim spelling.compare_cutters(cutters, cutters) == 0
  decreases cutters.size

  if cutters.size > 0 { cutters_equal_themselves(cutters[1..]) }
}

proof fn marks_equal_themselves(marks: [spelling.Mark]) {
  claim spelling.compare_marks(marks, marks) == 0
  decreases marks.size

  if marks.size > 0 { marks_equal_themselves(marks[1..]) }
}

spec fn significant(written: [u8]) -> [u8] { written.trim_end_chars("0") }

// Without their trailing zeros, fractions compare as text just as they do as numbers.
proof fn fractions_compare_as_text(a: [u8], b: [u8]) {
  require spelling.are_digits(a), spelling.are_digits(b)
  claim significant(a).less(significant(b)) == (spelling.compare_fractions(a, b) < 0)
  claim (significant(a) == significant(b)) == (spelling.compare_fractions(a, b) == 0)
  decreases a.size

  zero_is_empty(a)
  zero_is_empty(b)
  if a.size > 0 and b.size > 0 {
    fractions_compare_as_text(a[1..], b[1..])
    first_digits_decide(a, b)
    significant_by_first(a)
    significant_by_first(b)
  }
}

proof fn zero_is_empty(written: [u8]) {
  require spelling.are_digits(written)
  claim significant(written).is_empty() == (value_of_digits(written, 10) == 0)
  decreases written.size

  if written.size > 0 { zero_is_empty(written[..written.size - 1]) }
}

proof fn significant_by_first(written: [u8]) {
  require written.size > 0

  spec rest = significant(written[1..])
  claim significant(written)
    == if written[0] == '0' and rest.is_empty() { [] } else { [written[0]] + rest }
}

proof fn first_digits_decide(a: [u8], b: [u8]) {
  require spelling.are_digits(a), spelling.are_digits(b), a.size > 0, b.size > 0
  claim if a[0] < b[0] { spelling.compare_fractions(a, b) < 0 }
  claim if a[0] > b[0] { spelling.compare_fractions(a, b) > 0 }
  claim if a[0] == b[0] {
    spelling.compare_fractions(a, b) == 10 * spelling.compare_fractions(a[1..], b[1..])
  }

  value_by_first(a)
  value_by_first(b)
  cross_multiply(
    a[0] - '0',
    value_of_digits(a[1..], 10),
    10.power(a.size - 1),
    b[0] - '0',
    value_of_digits(b[1..], 10),
    10.power(b.size - 1),
  )
}

// Each fraction is a first digit, and then a `rest` out of `unit`.
proof fn cross_multiply(a: Int, a_rest: Int, a_unit: Int, b: Int, b_rest: Int, b_unit: Int) {
  require 0 <= a_rest < a_unit, 0 <= b_rest < b_unit

  spec difference = (a * a_unit + a_rest) * (10 * b_unit) - (b * b_unit + b_rest) * (10 * a_unit)
  claim if a < b { difference < 0 }
  claim if a > b { difference > 0 }
  claim if a == b { difference == 10 * (a_rest * b_unit - b_rest * a_unit) }
}

proof fn value_by_first(written: [u8]) {
  require spelling.are_digits(written), written.size > 0

  spec unit = 10.power(written.size - 1)
  claim value_of_digits(written, 10)
    == (written[0] - '0') * unit + value_of_digits(written[1..], 10)
  claim value_of_digits(written[1..], 10) < unit

  decreases written.size

  if written.size > 1 { value_by_first(written[..written.size - 1]) }
}
