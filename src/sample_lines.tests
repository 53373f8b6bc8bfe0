// A line of a scan, and how it's printed. Readable labels sort by `rank`, and the others have 0.
pub table Line | scanned: Str   | printed: Str      | rank: Int {
  empty        | ""             | ""                | 0
  spaces       | " \t"          | ""                | 0
  smudged      | " QA9  .B?"    | "QA9 .B?"         | 0
  two_labels   | "QA9\u{c}QA76" | "QA9\u{fffd}QA76" | 0
  first        | "QA9"          | "QA9"             | 1
  second       | "QA76\t.B35 "  | "QA76 .B35"       | 2
  second_copy  | "QA76.B350"    | "QA76.B350"       | 2
  third        | "QA76 .B4\r"   | "QA76 .B4"        | 3
  fourth       | "QA100"        | "QA100"           | 4
}
