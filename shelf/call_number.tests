fn tidied(label: Str) -> Text { "{parse(label)}" }

test "every part of a label is read" {
  expect parse("QA76.5 .B35x 2004ab v.2-5 no.4A suppl. c.3") == CallNumber {
    class_letters: "QA",
    class_whole: 76,
    class_fraction: "5",
    cutters: [Cutter { letter: 'B', fraction: "35", work_letters: "x" }],
    year: 2004,
    year_letters: "ab",
    marks: [
      Mark { kind: 0, number: 2, range_end: 5 },
      Mark { kind: 1, number: 4, letter: 'A' },
      Mark { kind: 3 },
    ],
    copy_number: 3,
  }
}

test "the parts after the class number are optional" {
  label = each("Q1", "QA76.05", "QA76 .B35 .C4 .D0", "QA76 2004", "QA76 v.0", "QA76 .V2 v.2")
  expect tidied(label) == label
}

test "spacing between parts is forgiven, and so is a cutter without its dot" {
  label = each("QA76.5.B35C4 2004v.2", "  QA 76.5\t. B35   C4 2004 v. 2 ", "QA76.5B35.C4 2004 v.2")

  expect tidied(label) == "QA76.5 .B35 .C4 2004 v.2"
}

test "only a space or a tab is forgiven, in each place that may have one" {
  pieces = ["", "QA", "76.5", ".", "B35", "C4", " 2004", "v.", "2", ""]
  at = each(1..pieces.size)
  for code in List.filled_by(256, code => code) + [0x2003, 0x200b, 0x2028, 0x3000, 0xfeff] {
    gap = Char.of(u32(code)) else panic("these are all characters")
    if gap is 'A'..='Z' | '0'..='9' | '.' { continue }
    label = "{pieces[..at].join("")}{gap}{pieces[at..].join("")}"
    outcome = tidied(label) catch _ { "unreadable" }
    expected = match gap {
      ' ' | '\t' => "QA76.5 .B35 .C4 2004 v.2"
      'a'..='z' if pieces[at] == " 2004" => "QA76.5 .B35 .C4{gap} 2004 v.2"  // It's a work letter.
      else => "unreadable"
    }

    expect (label, outcome[..]) == (label, expected)
  }
}

expect parse("QA9\rQA76") fails :extra_text
expect parse("E184 .A1\rE99 .C5\rD21 .B3\r") fails :extra_text

expect tidied("QA076.50 .B350 v.02") == "QA76.5 .B35 v.2"
expect tidied("QA70.0 .B035 2000 v.10") == "QA70 .B035 2000 v.10"

fn expect_unreadable(expected: Unreadable, labels: [Str]) {
  for label in labels {
    outcome = tidied(label) catch reason { reason.name }
    expect (label, outcome[..]) == (label, expected.name)
  }
}

test "a label that would need a guess is unreadable" {
  expect_unreadable(:no_class_letters, ["", " ", "76.5", "qa76", "?A76", "ÄB76"])
  expect_unreadable(:no_class_number, ["QA", "Q A76", "Qa76", "QA.5", "QA .B35", "QA-76"])
  expect_unreadable(:bad_cutter, ["QA76.", "QA76 .5", "QA76. 5", "QA76.5.5", "QA76..B3"])
  expect_unreadable(:bad_cutter, ["QA76 .B", "QA76 .B 2004", "QA76 .BC3", "QA76 .b3", "QA76 V.2"])
  expect_unreadable(:bad_year, ["QA7 6", "QA76 .B3 5", "QA76 204", "QA76 20 04", "QA76 20044"])
  expect_unreadable(:bad_volume, ["QA76 v.", "QA76 v.II", "QA76 v.-1"])
  expect_unreadable(:extra_text, ["QA76 2004B", "QA76 c2", "QA76 v2", "QA76 .B3?", "QA76,5"])
}

test "parts that are repeated or out of place are unreadable" {
  label = each("QA76 2004 .B35", "QA76 v.2 2004", "QA76 2004 2005", "QA76 no.1 .B3", "QA76 v.1 2")
  expect parse(label) fails :extra_text
}

test "one or two work letters may follow a cutter or a year" {
  label = each("QA76 .A5x", "QA76 1990c", "QA76 1990no", "QA76 .A0v .B3ab .C4 1990z v.2 c.1")
  expect tidied(label) == label
}

expect tidied("QA76.B30x\tC4 1990c c.2 ") == "QA76 .B3x .C4 1990c c.2"
expect parse("QA76 .B30x") == parse("QA76 .B3x")
expect parse("QA76 1990c.2") == parse("QA76 1990 c.2")

test "work letters follow their digits directly, and spacing or the end follows them" {
  expect_unreadable(:extra_text, ["QA76b", "QA76.5b", "QA76 1990 b", "QA76 .B3 x", "QA76 1990abc"])
  expect_unreadable(:extra_text, ["QA76 .B3x.C4", "QA76 .B3xC4", "QA76 .B3x1990", "QA76 .B3xyz"])
  expect_unreadable(:extra_text, ["QA76 1990bv.2", "QA76 1990bc.2", "QA76 1990b\r", "QA76 1990é"])
}

test "a label may have each kind of mark, in any order" {
  label =
    each("QA1 no.14", "QA1 suppl.", "QA1 suppl.0", "QA1 v.2 pt.1", "QA1 suppl. pt.1 no.3 v.2 c.4")
  expect tidied(label) == label
}

expect parse("QA76.B35v.2") == parse("QA76 .B35 vol. 02")
expect parse("QA76v.2pt.1suppl.c.3") == parse("QA76 v.2 pt.1 suppl. c.3")
expect tidied("QA76 1990no.\t02\tsuppl.  003 ") == "QA76 1990 no.2 suppl.3"

// What follows a supplement's dot is its number, even if it looks like a year.
expect tidied("QA76 suppl. 1990") == "QA76 suppl.1990"

test "a mark is spelled exactly, is given once, and has a number unless it's a supplement" {
  expect_unreadable(:extra_text, ["QA76 no2", "QA76 suppl", "QA76 supp.", "QA76 pt .1", "QA76 n.1"])
  expect_unreadable(:extra_text, ["QA76 v.2 1990", "GV722 1996 .A5", "QA76 suppl.1 1990"])
  expect_unreadable(:bad_volume, ["QA76 vol.", "QA76 v. no.1"])
  expect_unreadable(:bad_mark, ["QA76 no.", "QA76 pt. c.1", "QA76 suppl. pt."])
  expect_unreadable(:repeated_mark, ["QA76 v.1 v.2", "QA76 v.2 vol.3", "QA76 no.1 pt.1 no.1"])
  expect_unreadable(:repeated_mark, ["QA76 suppl. suppl.1", "QA76 pt.1 v.1 no.1 suppl. pt.2"])
  expect_unreadable(:number_too_large, ["QA76 no.9223372036854775808"])
}

test "a mark's number may have a capital letter, or be a range that rises" {
  label = each("QA76 v.4A", "QA76 v.4-6", "QA76 no.9-10 pt.0Z suppl.0-9223372036854775807 c.1")
  expect tidied(label) == label
}

expect tidied("QA76v. 04Ano.009-010c.2") == "QA76 v.4A no.9-10 c.2"

test "a mark's number has no space inside, and no other form" {
  expect_unreadable(:extra_text, [
    "QA76 v.4 A", "QA76 v.4a", "QA76 v.4AB", "QA76 v.4A5", "QA76 suppl.A",
  ])
  expect_unreadable(:extra_text, ["QA76 v.1 - 2", "QA76 v.1- 2", "QA76 v.1 -2", "QA76 v.1-"])
  expect_unreadable(:extra_text, ["QA76 v.1A-2", "QA76 v.1-2A", "QA76 v.1-2-3", "QA76 suppl.-2"])
  expect_unreadable(:bad_range, ["QA76 v.3-3", "QA76 v.3-03", "QA76 no.10-9", "QA76 suppl.0-0"])
  expect_unreadable(:number_too_large, ["QA76 v.1-9223372036854775808"])
}

test "a copy number is a plain whole number that ends the label" {
  for label in ["QA76 1990c.2", "QA76 1990 c.2", "QA76 1990\tc. \t02 "] {
    expect tidied(label) == "QA76 1990 c.2"
  }

  expect tidied("QA76v.1c.9223372036854775807") == "QA76 v.1 c.9223372036854775807"
  expect_unreadable(:number_too_large, ["QA76 c.9223372036854775808"])
  expect_unreadable(:bad_copy_number, ["QA76 c.", "QA76 c.A", "QA76 c.-1"])
  expect_unreadable(:extra_text, ["QA76 c.2A", "QA76 c.1-2", "QA76 c.1 c.2", "QA76 c .2"])
  expect_unreadable(:extra_text, ["QA76 c.2 v.1", "QA76 c.2 1990", "QA76 cop.2", "QA76 v.1 C.2"])
}

test "a label has at most three cutters, however they're written" {
  count = each(0..=6)
  cutters = each(" .B35", "B35", "\tB35", ". B35").repeat(count)
  ending = each("", " 2004", " v.2")
  outcome = tidied("QA76{cutters}{ending}") catch reason { reason.name }
  expect outcome
    == if count <= 3 { "QA76{" .B35".repeat(count)}{ending}" } else { "too_many_cutters" }
}

// Two short labels on one line can't be told from one label.
expect tidied("E184 .A1 E99 .C5") == "E184 .A1 .E99 .C5"
expect parse("E184 .A1 E99 .C5 F3") fails :too_many_cutters

test "a class has at most three letters, and four digits before its point" {
  expect_unreadable(:too_many_letters, ["KFNA1", "SHELF 3", " KFNA 76.5 .B35"])
  expect_unreadable(:too_many_digits, ["KFN10000", "QA00076", "QA 00000.5", "B000123456"])
  expect_unreadable(:too_many_digits, ["Q9223372036854775807", "Q9223372036854775808"])
  expect parse("QA0076.50") == parse("QA76.5")
}

test "a volume has to fit in 64 bits, and a fraction can be any length" {
  label = "KFN9999.{"1".repeat(40)} .B{"2".repeat(40)} v.9223372036854775807"
  expect tidied(label) == label
  expect parse("Q1 v.9223372036854775808") fails :number_too_large
}

// Returns what a label says, leaving out the spaces, dots and zeros that can be spelled two ways.
fn significant_bytes(label: Str) -> List<u8> {
  label.bytes.filter(byte => not byte.is_space() and byte is not '.' | '0')
}

test "a damaged label is either unreadable, or read with nothing added or dropped" {
  var damaged = copy each("QA76.5 .B35 C4 2004 v.2", "Q1 .B3x 1990ab no.4A pt.2-5 suppl. c.3").bytes
  at = each(0..damaged.size)
  for byte in 0..128 {
    damaged[at] = u8(byte)
    label = damaged.utf8_lossy()
    number = parse(label) catch _ { continue }
    expect significant_bytes("{number}") == significant_bytes(label)
    expect parse("{number}") == number
  }
}

// These are sorted by hand, and no two tie.
const sorted_labels: List<Text> = [
  "P999", "Q9", "Q76", "QA1", "QA1 c.2", "QA1 v.1", "QA1 v.1 c.2", "QA1 v.1 no.2", "QA1 v.1 pt.1",
  "QA1 v.1 suppl.", "QA1 v.1A", "QA1 v.1B", "QA1 v.1-2", "QA1 v.1-10", "QA1 v.2", "QA1 no.1",
  "QA1 pt.1", "QA1 pt.1 v.2", "QA1 suppl.", "QA1 suppl.1", "QA1 1990", "QA1 1990 c.2", "QA1 1990a",
  "QA1 1990ab", "QA1 1990c", "QA9", "QA76", "QA76 c.0", "QA76 c.2", "QA76 c.10", "QA76 v.0",
  "QA76 v.2", "QA76 v.2 c.1", "QA76 v.10", "QA76 0000", "QA76 1999", "QA76 1999 v.9", "QA76 1999a",
  "QA76 1999a v.1", "QA76 1999ab", "QA76 1999b", "QA76 2004", "QA76 .A9", "QA76 .B0", "QA76 .B05",
  "QA76 .B3", "QA76 .B35", "QA76 .B35 v.3", "QA76 .B35 2004", "QA76 .B35 2004 v.2", "QA76 .B35 .A1",
  "QA76 .B35x", "QA76 .B35x 1999", "QA76 .B35xa", "QA76 .B35y", "QA76 .B351", "QA76 .B4", "QA76.05",
  "QA76.45", "QA76.5", "QA76.5 .A1", "QA100", "QAA1", "QB1",
]

test "labels compare in shelving order" {
  for i, left in sorted_labels {
    for j, right in sorted_labels {
      expect (parse(left) < parse(right)) == (i < j)
      expect (parse(left) == parse(right)) == (i == j)
    }
  }
}

expect parse("QA076.50 .B350 v.02") == parse("QA76.5.B35 v.2")

// A label as plain numbers, for a model of the spec. Few values are used, so that labels often
// agree in their first parts.
table Letters | text: Str | place: Int {
  q           | "Q"       | 1
  qa          | "QA"      | 2
  r           | "R"       | 3
}

table Decimals | text: Str | thousandths: Int {
  zero         | "0"       | 0
  small        | "05"      | 50
  longer       | "35"      | 350
  padded       | "350"     | 350
  larger       | "4"       | 400
}

table Whole | value: Int {
  zero      | 0
  nine      | 9
  ten       | 10
}

table WorkLetters | text: Str | place: Int {
  without         | ""        | 0
  c               | "c"       | 1
  cv              | "cv"      | 2
  v               | "v"       | 3
}

table MarkWord | text: Str | place: Int {
  v            | "v."      | 1
  vol          | "vol."    | 1
  no           | "no."     | 2
  pt           | "pt."     | 3
  suppl        | "suppl."  | 4
}

table MarkSuffix | text: Str | place: Int {
  plain          | ""        | 0
  a              | "A"       | 1
  z              | "Z"       | 2
  short_range    | "-20"     | 3
  padded_range   | "-020"    | 3
  long_range     | "-100"    | 4
}

type SampleCutters = List<(Bool, Decimals, WorkLetters)> where it.size <= 3

data Sample {
  letters: Letters,
  whole: Whole,
  decimals: Decimals?,
  cutters: SampleCutters,
  year: (Whole, WorkLetters)?,
  marks: List<(MarkWord, (Whole, MarkSuffix)?)>,
  copy_number: Whole?,
}

// A part as it's written, and as its kind and value. The kinds are in the order of NOTES.md.
type Part = (Text, [Int; 4])

fn Sample.parts(self) -> List<Part> {
  point = if @decimals is some(decimals) { ".{decimals.text}" } else { "" }
  class = [@letters.place, @whole.value, @decimals?.thousandths else 0, 0]
  var parts: List<Part> = [("{@letters.text}{@whole.value}{point}", class)]
  for (is_b, decimals, work) in @cutters {
    (letter, place) = if is_b { ("B", 2) } else { ("A", 1) }
    parts.push(
      (".{letter}{decimals.text}{work.text}", [3, place, decimals.thousandths, work.place])
    )
  }

  if @year is some((year, work)) {
    parts.push(("{1990 + year.value}{work.text}", [2, year.value, work.place, 0]))
  }

  var places = Set<Int>()
  for (word, number) in @marks {
    if places.has(word.place) or (number is none and word is not :suppl) { continue }
    places.add(word.place)
    parts.push(match number {
      some((whole, suffix)) =>
        ("{word.text}{whole.value}{suffix.text}", [1, word.place, whole.value, suffix.place])
      none => (word.text, [1, word.place, -1, 0])
    })
  }

  if @copy_number is some(number) { parts.push(("c.{number.value}", [0, number.value, 0, 0])) }
  parts
}

fn expect_order_of_model(a: [Part], b: [Part]) {
  left = parse(a.map(part => part.0).join(" "))
  right = parse(b.map(part => part.0).join(" "))
  expect (left < right) == (a.map(part => part.1) < b.map(part => part.1))
  expect (left == right) == (a.map(part => part.1) == b.map(part => part.1))
}

test "labels compare as their parts' values do" (a: Sample, b: Sample) {
  same_class = Sample { ..b, letters: a.letters, whole: a.whole, decimals: a.decimals }
  same_cutters = Sample { ..same_class, cutters: a.cutters }
  same_marks = Sample { ..a, copy_number: b.copy_number }
  same_year = Sample { ..same_marks, marks: b.marks }
  same_first_mark = Sample { ..same_marks, marks: a.marks.first_items(1) + b.marks }
  for other in [b, same_class, same_cutters, same_year, same_first_mark, same_marks] {
    expect_order_of_model(a.parts(), other.parts())
  }
}

test "a printed label reads back as equal" (sample: Sample) {
  number = parse(sample.parts().map(part => part.0).join(" "))
  expect parse("{number}") == number
}

test "a label goes before any that extends it" (sample: Sample) {
  parts = sample.parts().map(part => part.0)
  for count in 1..parts.size {
    expect parse(parts[..count].join(" ")) < parse(parts.join(" "))
  }
}
