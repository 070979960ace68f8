// Writes a matrix's rows as lines, with the columns aligned on the right.
import ./placed { Placed }
import ./sum { Value }

pub type Columns { widths: List<Size> }

pub fn Columns.new(count: Int) -> Columns { Columns { widths: List.filled(count, 0) } }

// Every row has to be measured before the first is written.
pub fn Columns.measure(edit self, row: [Value], placed: Placed) {
  for column, value in row {
    @widths[column] = max(@widths[column], placed.text_of(value).char_count())
  }
}

// One row, with its line break.
pub fn Columns.line(self, row: [Value], placed: Placed) -> Text {
  var line = ""
  for column, value in row {
    if column > 0 { line.add("  ") }
    text = placed.text_of(value)
    for _ in text.char_count()..@widths[column] { line.push(' ') }
    line.add(text)
  }

  line + "\n"
}
