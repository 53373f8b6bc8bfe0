// Why making every line ending an LF, and then calling `Str.lines`, gives the lines of `lines_of`.
part of line_endings

spec fn with_lf(text: [u8]) -> [u8] { text.replace("\r\n", "\n").replace("\r", "\n") }

spec fn past_mark(text: [u8]) -> [u8] { text.strip_prefix("\u{feff}") else text }

proof fn lf_keeps_scan_lines(contents: [u8], text: Str) {
  require text == with_lf(contents.utf8_lossy())
  claim text.lines() == scan_lines(contents)

  decoded = contents.utf8_lossy()
  lf_keeps_byte_order_mark(decoded)
  lf_keeps_lines(past_mark(decoded))
  lines_drop_byte_order_mark(text)
}

proof fn lines_drop_byte_order_mark(text: Str) { claim text.lines() == past_mark(text).line_list() }

proof fn lf_keeps_byte_order_mark(text: [u8]) {
  claim past_mark(with_lf(text)) == with_lf(past_mark(text))

  // The mark has three bytes, and `with_lf` is only known a byte at a time.
  if text.size > 0 {
    with_lf_by_first(text)
    if text.size > 1 { with_lf_by_first(text[1..]) }
    if text.size > 2 { with_lf_by_first(text[2..]) }
  }
}

proof fn lf_keeps_lines(text: Str) {
  claim with_lf(text).line_list() == lines_of(text)
  decreases text.size

  end = text.bytes.find_where(c => c is '\n' | '\r') else text.size
  lf_keeps_first_line(text, end)
  if end < text.size {
    ending_size = if text[end..].starts_with("\r\n") { 2 } else { 1 }
    rest = text[end + ending_size..]
    with_lf_by_first(text[end..])
    lf_keeps_lines(rest)
    prove with_lf(text).find_or_end('\n') == end
  }
}

proof fn lf_keeps_first_line(text: [u8], end: Int) {
  require 0 <= end <= text.size, every c in text[..end] { c is not '\n' | '\r' }
  claim with_lf(text) == text[..end] + with_lf(text[end..])
  decreases end

  if end > 0 {
    with_lf_by_first(text)
    lf_keeps_first_line(text[1..], end - 1)
  }
}

proof fn with_lf_by_first(text: [u8]) {
  require text.size > 0

  spec first = if text[0] != '\r' { text[0] } else { '\n' }
  spec rest = if text.starts_with("\r\n") { text[2..] } else { text[1..] }
  claim with_lf(text) == [first] + with_lf(rest)

  replace_by_first(text, "\r\n", "\n")
}

proof fn replace_by_first(text: [u8], part: [u8], by: [u8]) {
  require text.size > 0, part.size > 0
  claim text.replace(part, by)
    == if text.starts_with(part) {
      by + text[part.size..].replace(part, by)
    } else {
      [text[0]] + text[1..].replace(part, by)
    }
}
