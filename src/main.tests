// These tests run the real main on a simulated machine.
import server/scenarios { CommandResult, run_command, start_command }

with scenarios

// Runs the command once, on a new machine that has just these files.
fn run_tool(arguments: Str, input: [u8] = [], files: [(Str, [u8])] = []) -> CommandResult {
  var outcome = CommandResult {}
  scenarios.run(main, autostart: false, files: files, () => {
    outcome = run_command(arguments, input: input)
  })

  outcome
}

// Checks all that the command does with a scan on its standard input.
fn expect_report(scan: [u8], report: Str, exit_code: Int = 0, arguments: Str = "") {
  expect run_tool(arguments, input: scan) == CommandResult { exit_code, stdout: "{report}\n" }
}

// Arguments, input and output

test "a scan is read from a file or from standard input" {
  scan = "QA76 .B4\nQA76 .B35\nQA100\nQA9"
  report = """
    1. Move QA9 from position 4 to 1, at the left end. Find it just after QA100.
    2. Move QA76 .B35 from position 3 to 2, just after QA9. Find it just after QA76 .B4.
    4 books, 0 unreadable, 2 moves.
    """

  expect run_tool("scan", files: [("scan", "{scan}\n")]) == CommandResult { stdout: "{report}\n" }
  for arguments in ["", "-"] { expect_report(scan, report, arguments: arguments) }
}

test "a scan that can't be opened, and --help" {
  expect run_tool("x")
    == CommandResult { exit_code: 2, stderr: "shelf-order: \"x\": no such file or folder\n" }
  expect run_tool("--help").stdout.contains("usage")
}

test "an unknown option or a second file is refused" {
  (arguments, problem) = each(("--bogus", "unknown option"), ("one two", "too many arguments"))
  run = run_tool(arguments)
  expect run.exit_code == 2 and run.stdout == "" and run.stderr.contains(problem)
}

test "a reader that goes away ends the tool with 141" {
  scan = "QA76 .B4\nQA76 .B35\nQA100\nQA9\n"
  scenarios.run(main, autostart: false, files: [("scan", scan)], () => {
    process = start_command("scan")
    process.close_output()
    expect process.wait_for_exit(1m) == 141
  })
}

// Line endings and blank lines

test "a carriage return alone ends a line" {
  report = """
    1. Move QA100 from position 1 to 3, just after QA76. Find it at the left end.
    3 books, 0 unreadable, 1 move.
    """

  expect_report("QA100\rQA9\rQA76\r", report)
}

test "line endings may be mixed, and line numbers count them all" {
  report = """
    Can't read "QA?" at position 3 (line 4): the class letters have no number. It ends up at position 3, just after QA76.
    3 books, 1 unreadable, 0 moves.
    """

  expect_report("QA9\r\nQA76\r\r\nQA?\n", report, exit_code: 1)
}

test "a line that looks empty isn't a book, and a broken character ends with its line" {
  scan = concat(["\u{feff}\n \t\r\n\u{a0}\u{c}\nA1", [u8(0xe2)], "\nA2\n\u{0}"])
  stdout = """
    Can't read "A1\u{fffd}" at position 1 (line 4): a part is unknown or out of place. It ends up at position 1, at the left end.
    Can't read "\u{fffd}" at position 3 (line 6): it doesn't start with capital letters. It ends up at position 3, just after A2.
    3 books, 2 unreadable, 0 moves.

    """

  expect run_tool("scan", files: [("scan", scan)]) == CommandResult { exit_code: 1, stdout }
}

test "a line with only a zero-width space is blank" {
  report = """
    1. Move P35 from position 3 to 1, at the left end. Find it just after QA76.
    3 books, 0 unreadable, 1 move.
    """

  expect_report("QA9\n\u{200b}\nQA76\nP35\n", report)
}

// Shelving order

test "an empty or sorted shelf needs no moves" {
  expect_report("", "0 books, 0 unreadable, 0 moves.")
  expect_report(
    "\u{feff}QA76 .B35\r\n\r\n QA76.B35\r\nQA76 .B35 2004\r\n",
    "3 books, 0 unreadable, 0 moves.",
  )
}

test "work letters count after their own digits, and before any later part" {
  scan = """
    PS3545 .I5 1990b
    PS3545 .I5 1990
    PS3545 .I5 1990 v.2
    PS3545 .I5 1990a
    PS3545 .I5 1991
    PS3545 .I5x
    PS3545 .I51
    PS3545 .I5 Z5

    """

  report = """
    1. Move PS3545 .I5 1990b from position 1 to 4, just after PS3545 .I5 1990a. Find it at the left end.
    2. Move PS3545 .I5 Z5 from position 8 to 6, just after PS3545 .I5 1991. Find it just after PS3545 .I51.
    8 books, 0 unreadable, 2 moves.
    """

  expect_report(scan, report)
}

test "a journal's volumes, issues and supplement are sorted" {
  scan = """
    QA1 .A5 suppl.
    QA1 .A5 v.2 no.9
    QA1 .A5 v.2 no.10
    QA1 .A5 vol.3
    QA1 .A5 v.10
    QA1 .A5 v.1-2

    """

  report = """
    1. Move QA1 .A5 v.1-2 from position 6 to 1, at the left end. Find it just after QA1 .A5 v.10.
    2. Move QA1 .A5 suppl. from position 2 to 6, just after QA1 .A5 v.10. Find it just after QA1 .A5 v.1-2.
    6 books, 0 unreadable, 2 moves.
    """

  expect_report(scan, report)
}

test "four digits after suppl. are its number, and not a year" {
  expect_report("QA76 suppl.2\nQA76 suppl. 1990\nQA76 1990\n", "3 books, 0 unreadable, 0 moves.")
}

test "a letter for a digit is read as written, if the label is still well formed" {
  report = """
    1. Move QA1O0 from position 3 to 1, at the left end. Find it just after QA76.
    4 books, 0 unreadable, 1 move.
    """

  expect_report("QA9\nQA76\nQA1O0\nQA200\n", report)
}

// Copy numbers

const numbered_copies = "QA76 c.10\nQA76\nQA76 c.2\nQA76 c.3\nQA76 v.1\nQA100\nQA9 c.2\n"

test "copies are put in the order of their numbers" {
  report = """
    1. Move QA9 c.2 from position 7 to 1, at the left end. Find it just after QA100.
    2. Move QA76 c.10 from position 2 to 5, just after QA76 c.3. Find it just after QA9 c.2.
    7 books, 0 unreadable, 2 moves.
    """

  expect_report(numbered_copies, report)
}

test "--ignore-copy-numbers lets copies stand in any order, and prints them as scanned" {
  report = """
    1. Move QA9 c.2 from position 7 to 1, at the left end. Find it just after QA100.
    7 books, 0 unreadable, 1 move.
    """

  expect_report(numbered_copies, report, arguments: "--ignore-copy-numbers")
  for arguments in ["--ignore-copy-numbers copies", "copies --ignore-copy-numbers"] {
    expect run_tool(arguments, files: [("copies", numbered_copies)])
      == CommandResult { stdout: "{report}\n" }
  }

  expect run_tool("--help").stdout.contains("--ignore-copy-numbers")
}

// Where to find each book

test "a move names the book that its own stands just after" {
  report = """
    1. Move P35 from position 3 to 1, at the left end. Find it just after QA76.
    5 books, 0 unreadable, 1 move.
    """

  expect_report("QA9\nQA76\nP35\nQA100\nQA200\n", report)
}

test "the first book is found at the left end" {
  report = """
    1. Move Z5 from position 1 to 4, just after QA100. Find it at the left end.
    4 books, 0 unreadable, 1 move.
    """

  expect_report("Z5\nQA9\nQA76\nQA100\n", report)
}

test "a book is found after its new neighbor, once the old one has been moved away" {
  report = """
    1. Move P35 from position 3 to 1, at the left end. Find it just after QA76.
    2. Move Z5 from position 4 to 6, just after QA200. Find it just after QA76.
    6 books, 0 unreadable, 2 moves.
    """

  expect_report("QA9\nQA76\nP35\nZ5\nQA100\nQA200\n", report)
}

test "a book may be found after one that has been moved already" {
  report = """
    1. Move B7 from position 6 to 1, at the left end. Find it just after QA100.
    2. Move Z5 from position 2 to 6, just after QA100. Find it just after B7.
    6 books, 0 unreadable, 2 moves.
    """

  expect_report("Z5\nP35\nQA9\nQA76\nQA100\nB7\n", report)
}

test "a book may be found after one that will be moved later" {
  report = """
    1. Move P35 from position 4 to 1, at the left end. Find it just after Z5.
    2. Move Z5 from position 4 to 6, just after QA200. Find it just after QA76.
    6 books, 0 unreadable, 2 moves.
    """

  expect_report("QA9\nQA76\nZ5\nP35\nQA100\nQA200\n", report)
}

test "the neighbor is printed as scanned, even if copy numbers are ignored" {
  report = """
    1. Move QA9 from position 3 to 1, at the left end. Find it just after QA076 c.1.
    4 books, 0 unreadable, 1 move.
    """

  expect_report("QA76 c.2\nQA076   c.1\n\nQA9\nQA100\n", report, arguments: "--ignore-copy-numbers")
}

// Look-alikes

test "a move says which of several look-alikes it means" {
  report = """
    1. Move QA2 from position 2 to 4, just after QA1 (3 of 3 from the left). Find it just after QA1 (1 of 3 from the left).
    5 books, 0 unreadable, 1 move.
    """

  expect_report("QA1\nQA2\nQA1\nQA1\nQA2\n", report)
}

test "the book in my hand isn't counted among the look-alikes" {
  report = """
    1. Move QA1 from position 5 to 2, just after QA1 (1 of 2 from the left). Find it just after QA9.
    2. Move QA1 from position 6 to 3, just after QA1 (2 of 2 from the left). Find it just after QA9.
    6 books, 0 unreadable, 2 moves.
    """

  expect_report("QA1\nQA5\nQA7\nQA9\nQA1\nQA1\n", report)
}

test "with one of two look-alikes in my hand, the other needs no count" {
  report = """
    1. Move QA5 from position 2 to 6, just after QA4. Find it just after QA1.
    2. Move QA5 from position 2 to 6, just after QA5. Find it just after QA1.
    6 books, 0 unreadable, 2 moves.
    """

  expect_report("QA1\nQA5\nQA5\nQA2\nQA3\nQA4\n", report)
}

test "labels that tie but print differently are counted apart" {
  report = """
    1. Move Z5 from position 1 to 5, just after QA076 (2 of 2 from the left). Find it at the left end.
    5 books, 0 unreadable, 1 move.
    """

  expect_report("Z5\nQA76\nQA076\nQA76\nQA076\n", report)
}

test "look-alikes go by their printed labels, even if copy numbers are ignored" {
  scan = "QA76 c.2\nQA76 c.1\nZ5\nQA76   c.2\n???\nQA100\n"
  report = """
    Can't read "???" at position 5 (line 5): it doesn't start with capital letters. It ends up at position 4, just after QA76 c.2 (2 of 2 from the left).
    1. Move Z5 from position 3 to 6, just after QA100. Find it just after QA76 c.1.
    6 books, 1 unreadable, 1 move.
    """

  expect_report(scan, report, exit_code: 1, arguments: "--ignore-copy-numbers")
}

// Unreadable labels

test "unreadable labels are reported, and the other books are still sorted" {
  report = """
    Can't read "QA76 .B3 5" at position 2 (line 3): a year needs four digits. It ends up at position 1, at the left end.
    Can't read "???" at position 5 (line 6): it doesn't start with capital letters. It ends up at position 5, just after Z 1.
    1. Move Z 1 from position 1 to 4, just after QA77. Find it at the left end.
    5 books, 2 unreadable, 1 move.
    """

  expect_report(" Z \t1\n\nQA76 .B3 5\nQA76\nQA77\n???\n", report, exit_code: 1)
}

test "an unreadable book is reported with where it stands after the moves" {
  report = """
    Can't read "???" at position 3 (line 3): it doesn't start with capital letters. It ends up at position 5, just after QA76.
    1. Move P35 from position 5 to 1, at the left end. Find it just after QA100.
    2. Move P36 from position 6 to 2, just after P35. Find it just after QA100.
    6 books, 1 unreadable, 2 moves.
    """

  expect_report("QA9\nQA76\n???\nQA100\nP35\nP36\n", report, exit_code: 1)
}

test "an unreadable book may end up at the left end, or after another" {
  report = """
    Can't read "???" at position 1 (line 1): it doesn't start with capital letters. It ends up at position 1, at the left end.
    Can't read "!!!" at position 2 (line 3): it doesn't start with capital letters. It ends up at position 2.
    3 books, 2 unreadable, 0 moves.
    """

  expect_report("???\n\n!!!\nQA9\n", report, exit_code: 1)
}

test "an unreadable neighbor isn't named, whether it was there at first or only later" {
  scan = "QA9\nQA76\nQA?\nP35\nZ5\nQA100\nQA200\n"
  report = """
    Can't read "QA?" at position 3 (line 3): the class letters have no number. It ends up at position 4, just after QA76.
    1. Move P35 from position 4 to 1, at the left end.
    2. Move Z5 from position 5 to 7, just after QA200.
    7 books, 1 unreadable, 2 moves.
    """

  for arguments in ["", "--ignore-copy-numbers"] {
    expect_report(scan, report, exit_code: 1, arguments: arguments)
  }
}

test "a shelf that's scanned onto one line is reported" {
  report = """
    Can't read "E184 .A1 E99 .C5 F3 .B2 D1 .A5" at position 1 (line 1): it has more than three cutters. It ends up at position 1, at the left end.
    1 book, 1 unreadable, 0 moves.
    """

  for gap in ["\t", " "] {
    expect_report("E184 .A1{gap}E99 .C5{gap}F3 .B2{gap}D1 .A5\n", report, exit_code: 1)
  }
}

test "a label with three cutters is sorted, and one with four is reported" {
  scan = "G3804 .N4 P2 S7 1999 v.12345\nG3804 .N4 P2 S7 T1\nG3804 .N4 P2 S81234\nG3804 .N4 P2\n"
  report = """
    Can't read "G3804 .N4 P2 S7 T1" at position 2 (line 2): it has more than three cutters. It ends up at position 3, just after G3804 .N4 P2 S7 1999 v.12345.
    1. Move G3804 .N4 P2 from position 4 to 1, at the left end. Find it just after G3804 .N4 P2 S81234.
    4 books, 1 unreadable, 1 move.
    """

  expect_report(scan, report, exit_code: 1)
}

test "a shelf marker and a barcode are reported, and aren't moved" {
  report = """
    Can't read "SHELF 3" at position 1 (line 1): it has more than three class letters. It ends up at position 1, at the left end.
    Can't read "B000123456" at position 4 (line 4): the class number's whole part has more than four digits. It ends up at position 4, just after QA76.
    5 books, 2 unreadable, 0 moves.
    """

  expect_report("SHELF 3\nQA9\nQA76\nB000123456\nQA100\n", report, exit_code: 1)
}

test "a class has up to three letters and four whole digits, counting zeros" {
  scan = "KFN5999.12345\nKFN9999\nKFNA1\nKFN10000\nKFN00076\nKFN0076\n"
  report = """
    Can't read "KFNA1" at position 3 (line 3): it has more than three class letters. It ends up at position 4, just after KFN9999.
    Can't read "KFN10000" at position 4 (line 4): the class number's whole part has more than four digits. It ends up at position 5.
    Can't read "KFN00076" at position 5 (line 5): the class number's whole part has more than four digits. It ends up at position 6.
    1. Move KFN0076 from position 6 to 1, at the left end.
    6 books, 3 unreadable, 1 move.
    """

  expect_report(scan, report, exit_code: 1)
}

test "malformed marks, work letters and copy numbers are reported" {
  scan = """
    QA9
    QA76 v.2 vol.3
    QA76 c.2 v.1
    QA76 v.3-3
    QA76 no.
    QA76 1990bv.2
    QA76 c.2A
    QA100
    QA1 pt.1

    """

  report = """
    Can't read "QA76 v.2 vol.3" at position 2 (line 2): a kind of mark is repeated. It ends up at position 3, just after QA9.
    Can't read "QA76 c.2 v.1" at position 3 (line 3): a part is unknown or out of place. It ends up at position 4.
    Can't read "QA76 v.3-3" at position 4 (line 4): a range doesn't rise from its first number to its second. It ends up at position 5.
    Can't read "QA76 no." at position 5 (line 5): a mark that needs a number has none. It ends up at position 6.
    Can't read "QA76 1990bv.2" at position 6 (line 6): a part is unknown or out of place. It ends up at position 7.
    Can't read "QA76 c.2A" at position 7 (line 7): a part is unknown or out of place. It ends up at position 8.
    1. Move QA1 pt.1 from position 9 to 1, at the left end. Find it just after QA100.
    9 books, 6 unreadable, 1 move.
    """

  for arguments in ["", "--ignore-copy-numbers"] {
    expect_report(scan, report, exit_code: 1, arguments: arguments)
  }
}

test "a number that's missing or too large is reported with its own reason" {
  report = """
    Can't read "QA76 v." at position 1 (line 1): the volume mark has no number. It ends up at position 1, at the left end.
    Can't read "QA76 c." at position 2 (line 2): the copy number is missing. It ends up at position 2.
    Can't read "QA76 v.9223372036854775808" at position 3 (line 3): a number is too large. It ends up at position 3.
    3 books, 3 unreadable, 0 moves.
    """

  expect_report("QA76 v.\nQA76 c.\nQA76 v.9223372036854775808\n", report, exit_code: 1)
}

test "invalid bytes and control characters are unreadable, and aren't printed" {
  scan = concat(["A1", [u8(0xff)], "\nA2\u{1b}[2J\n"])
  stdout = """
    Can't read "A1\u{fffd}" at position 1 (line 1): a part is unknown or out of place. It ends up at position 1, at the left end.
    Can't read "A2\u{fffd}[2J" at position 2 (line 2): a part is unknown or out of place. It ends up at position 2.
    2 books, 2 unreadable, 0 moves.

    """

  expect run_tool("scan", files: [("scan", scan)]) == CommandResult { exit_code: 1, stdout }
}

test "a character that's invisible, or looks like an allowed one, is marked" {
  report = """
    Can't read "QA76\u{fffd}.B35" at position 1 (line 1): a part is unknown or out of place. It ends up at position 1, at the left end.
    Can't read "\u{fffd}QA77" at position 2 (line 2): it doesn't start with capital letters. It ends up at position 2.
    Can't read "\u{fffd}35" at position 3 (line 3): it doesn't start with capital letters. It ends up at position 3.
    3 books, 3 unreadable, 0 moves.
    """

  // A no-break space, the byte order mark of a second scan, and a Cyrillic letter like P.
  expect_report("QA76\u{a0}.B35\n\u{feff}QA77\n\u{420}35\n", report, exit_code: 1)
}

// Totals

test "the totals have a comma in a count of unreadable books too" {
  run = run_tool("", input: "QA9\n" + "???\n".repeat(1200))
  expect run.exit_code == 1
  expect run.stdout.lines()[1199..] == [
    "Can't read \"???\" at position 1201 (line 1201): it doesn't start with capital letters. It ends up at position 1201.",
    "1,201 books, 1,200 unreadable, 0 moves.",
  ]
}

test "only the totals have commas" {
  report = """
    1. Move Z5 from position 1201 to 1203, just after QA2. Find it just after QA1 (1200 of 1201 from the left).
    1,203 books, 0 unreadable, 1 move.
    """

  expect_report("QA1\n".repeat(1200) + "Z5\nQA1\nQA2\n", report)
}
