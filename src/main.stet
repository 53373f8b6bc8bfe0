// shelf-order [--ignore-copy-numbers] [FILE]
//
// Reads a scan of a shelf, and prints the fewest moves that put it in order.
must not panic

import cli
import io
import system
import ./report
import ./scan { Scan }

// Prints the fewest moves that put a shelf in order. The scan has one call number on each line,
// from left to right. Positions count from 1, on the shelf as it stands at each move.
data Options {
  file: cli.FileOrDash?,      // the scan, or standard input if it's left out
  ignore_copy_numbers: Bool,  // let labels that differ only in a copy number stand in any order
}

Options is cli.Cli { file as "FILE" }

fn read_scan(file: cli.FileOrDash?) -> Scan { Scan.of(io.reader_or_stdin(file?.path()).read_all()) }

fn main() -> u8 {
  // Once it has read a scan, it prints that scan's report, with the option as it was given, and
  // nothing else, or exits with 3. It exits with 1 just when some label is unreadable.
  claim before io.Reader.read_all(_, _) { cli.read<Options> returned _ }
  claim every cli.read<Options> returned options {
    every io.Reader.read_all(_, _) returned contents {
      result == 3
        or (io.printed() == report.text(Scan.of(contents), options.ignore_copy_numbers).bytes
          and result == if Scan.of(contents).unreadable_count() > 0 { 1 } else { 0 })
    }
  }

  // It only gives up when something has failed.
  claim cli.read failed or read_scan failed or io.Reader.read_all returned _
  claim if result == 3 { cli.read failed or io.with_stdout failed }

  // No scan is refused for its size.
  claim before io.Reader.read_all(_, max_bytes) { max_bytes == system.no_limit }

  claim never uses files except [files.read]
  claim never uses programs

  options = cli.read<Options>("shelf-order") catch e { return cli.report(e) }
  scan = read_scan(options.file) catch e { return io.report(2, "shelf-order: {e}") }
  io.with_stdout(add => add(report.text(scan, options.ignore_copy_numbers))) catch e {
    return io.report(3, "shelf-order: the output is incomplete: {e}")
  }

  if scan.unreadable_count() > 0 { 1 } else { 0 }
}
