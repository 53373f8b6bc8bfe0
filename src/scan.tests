import ./sample_lines { Line }

table Ending | text: Str {
  lf         | "\n"
  cr_lf      | "\r\n"
  cr         | "\r"
}

// A line of a scan with any bytes after its label, apart from those that would end it.
data DamagedLine { line: Line, damage: List<u8>?, ending: Ending }

fn DamagedLine.ended_by(self, ending: Ending) -> List<u8> {
  content = concat([@line.scanned, @damage else []]).filter(byte => byte is not '\n' | '\r')
  concat([content, ending.text])
}

test "a scan is the same however its lines end" (lines: List<DamagedLine>) {
  expected = Scan.of(lines.flat_map(line => line.ended_by(:lf)))
  for ending in Ending.all {
    expect Scan.of(lines.flat_map(line => line.ended_by(ending))) == expected
  }

  var mixed = List<u8>()
  for line in lines {
    written = line.ended_by(line.ending)

    // An empty line can't end in LF just after a CR, since the two would be one ending.
    if mixed.ends_with("\r") and written == "\n" { mixed.push('\r') }
    mixed.extend(written)
  }

  expect Scan.of(mixed) == expected
}
