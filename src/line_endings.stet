// Says where the lines of a scan end.
part proofs/line_endings

// Returns the scan as text whose lines all end in LF, since `Str.lines` doesn't end a line at a CR
// alone. Invalid bytes become U+FFFD.
pub fn with_lf_endings(contents: [u8]) -> Text {
  claim result.lines() == scan_lines(contents)

  text = contents.utf8_lossy().replace("\r\n", "\n").replace("\r", "\n")
  proof lf_keeps_scan_lines(contents, text)
  text
}

// A byte order mark at the start of a scan isn't part of its first line.
pub spec fn scan_lines(contents: [u8]) -> [Str] {
  text = contents.utf8_lossy()
  lines_of(text.strip_prefix("\u{feff}") else text)
}

// A line ends at LF, at CR LF, which is one ending, or at any other CR. The last needs no ending.
spec fn lines_of(text: Str) -> [Str] {
  decreases text.size

  if text.is_empty() { return [] }
  end = text.bytes.find_where(c => c is '\n' | '\r') else return [text]
  ending_size = if text[end..].starts_with("\r\n") { 2 } else { 1 }
  [text[..end]] + lines_of(text[end + ending_size..])
}
