// The dots command: reads a drawing, and prints its matrix and its rules at the size that's asked
// for.
import cli
import io
import system
import ./expander
import ./expansion { Expansion }
import ./report
import ./request { Count, Dimensions, Request }

// Expands a matrix that's drawn with dots. It reads FILE, or else standard input.
// SIZE is the value of n, such as 5, or rows and columns, such as 3x5.
// A drawing has numbers, entries such as n-1 or a_n, dots (... : \ /) and large zeros (O).
data Options {
  size: Dimensions,
  file: cli.FileOrDash?,
  lengths: List<(Text, Count)>,  // the length of a run that the size doesn't settle, as in p=3
  matrix_only: Bool,             // leave out the rules
}

Options is cli.Cli {
  size as "SIZE", file as "FILE", lengths as "-l --length NAME=N", matrix_only as "-m --matrix-only"
}

const refused: u8 = 1
const unreadable: u8 = 2
const output_lost: u8 = 3

fn print(expanded: Expansion, matrix_only: Bool) {
  io.with_stdout(add => {
    for row in 1..=expanded.matrix.spans.size { add(expanded.line(row)) }
    if not matrix_only { add("\n{report.text(expanded)}") }
  })
}

// Prints the message on standard error, with any control characters escaped, and returns the code.
fn exit_with(exit_code: u8, message: Str) -> u8 {
  io.report(exit_code, "dots: {system.unquoted_line(message)}")
}

fn main() -> u8 {
  options = cli.read<Options>("dots") catch e { return cli.report(e) }
  input = io.reader_or_stdin(options.file?.path()).read_all() catch e {
    return exit_with(unreadable, "{e}")
  }

  text = input.utf8() else return exit_with(unreadable, "the drawing isn't UTF-8 text")
  request = Request { size: options.size, lengths: options.lengths }
  expanded = expander.expand(text, request) catch refusal {
    return exit_with(refused, refusal.reason)
  }

  print(expanded, options.matrix_only) catch e {
    return exit_with(output_lost, "the output is incomplete: {e}")
  }

  for note in report.notes(expanded.placed) { io.print_error("dots: note: {note}") }
  0
}
