// The full matrix. It's kept as spans and rules, and its values are worked out a row at a time.
import ./cell { Cell }
import ./expression { Expression }
import ./filling { Filling }
import ./formula { Pattern }
import ./fraction { Fraction }
import ./placed { Placed }
import ./refusal { Refusal }
import ./region { Gap }
import ./span { Piece, Span }
import ./sum { Value }

pub type Matrix {
  pub readonly width: Int,
  pub readonly spans: List<List<Span>>,  // A list for each row.
  entries: List<Expression<Fraction>>,
  runs: List<Pattern>,
  regions: List<Pattern>,
}

// Two pieces that want different values in one cell.
pub data Clash { cell: Cell, earlier: Piece, later: Piece }

// A value with a subscript or a power that isn't whole.
pub data NotWhole { cell: Cell, value: Value }

// Each entry and each run has spans for just its own cells, and the right values to give them.
pub spec fn Matrix.has_entries_and_runs(self, placed: Placed) -> Bool {
  @width == placed.layout.width
    and @spans.size == placed.layout.height
    and span.has_entries(@spans, placed.layout.cells)
    and span.has_runs(@spans, placed.drawing, placed.layout, placed.stops, placed.drawing.runs.size)
    and span.has_no_strays(@spans, placed.drawing, placed.layout, placed.stops)
    and @entries == placed.entries
    and @runs.size == placed.drawing.runs.size
    and every index, pattern in @runs { placed.is_pattern_of(index, pattern) }
}

// Each region has a span for each of its gaps, and its filling's values to give them.
pub spec fn Matrix.has_regions(self, fillings: [Filling]) -> Bool {
  @regions.size == fillings.size and every index, filling in fillings {
    @regions[index] == filling.pattern and has_gaps(@spans, filling.region.gaps, index)
  }
}

spec fn has_gaps(rows: [List<Span>], gaps: [Gap], index: Int) -> Bool {
  every gap in gaps {
    1 <= gap.row <= rows.size and any span in rows[gap.row - 1] {
      span.first == gap.first
        and span.last == gap.last
        and span.piece is :region(region)
        and region == index
    }
  }
}

pub fn assemble(placed: Placed, fillings: [Filling]) -> Matrix {
  claim result.has_entries_and_runs(placed) and result.has_regions(fillings)

  var spans = span.of_entries_and_runs(placed.drawing, placed.layout, placed.stops)
  for index, filling in fillings {
    for gap in filling.region.gaps {
      spans[gap.row - 1].push(Span { first: gap.first, last: gap.last, piece: :region(index) })
    }
  }

  Matrix {
    width: placed.layout.width,
    spans,
    entries: placed.entries,
    runs: List.filled_by(placed.drawing.runs.size, index => placed.run_pattern(index)),
    regions: fillings.map(filling => filling.pattern),
  }
}

// Says what `value` has to return, in exact arithmetic that shares no code with it.
pub spec fn Matrix.gives(self, piece: Piece, row: Int, column: Int, value: Value) -> Bool {
  opaque

  match piece {
    :entry(index) => index < @entries.size and expression.is_value_of(value, @entries[index])
    :run(index) => index < @runs.size and @runs[index].gives_value(row, column, value)
    :region(index) => index < @regions.size and @regions[index].gives_value(row, column, value)
  }
}

// The value that one piece gives to one of its cells.
pub fn Matrix.value(self, piece: Piece, row: Int, column: Int) -> Value {
  claim @gives(piece, row, column, result)

  match piece {
    :entry(index) => expression.value_of(@entries[index])
    :run(index) => @runs[index].value(Cell { row, column })
    :region(index) => @regions[index].value(Cell { row, column })
  }
}

pub fn Matrix.row(self, row: Int) -> List<Value> {
  require 1 <= row <= @spans.size

  // Every cell gets one value, which some piece gave it, and which every piece there agrees with.
  claim if succeeds { result.size == @width }
  claim if succeeds {
    every column in 1..=@width {
      any span in @spans[row - 1] { span.has(column) }
    }
  }

  claim if succeeds {
    every span in @spans[row - 1] {
      every column in span.first..=span.last {
        result[column - 1] == @value(span.piece, row, column)
      }
    }
  }

  claim if succeeds {
    every span in @spans[row - 1] {
      every column in span.first..=span.last { @gives(span.piece, row, column, result[column - 1]) }
    }
  }

  claim if succeeds {
    every value in result { sum.is_whole_in_scripts(value) }
  }

  // A row is refused only where two pieces do disagree, or a subscript or a power isn't whole.
  claim if fails {
    any span in @spans[row - 1] {
      any column in span.first..=span.last {
        not sum.has_whole_scripts(@value(span.piece, row, column)) or any other in @spans[row - 1] {
          other.has(column) and @value(other.piece, row, column) != @value(span.piece, row, column)
        }
      }
    }
  }

  spans = @spans[row - 1]
  var painted = List<Painted?>.filled(@width, none)
  for index, span in spans {
    // No value is made up, and the spans that are done agree with what's painted.
    invariant painted.size == @width and @is_faithful(row, painted)
    invariant @agrees(row, painted, spans[..index])
    invariant @agrees_exactly(row, painted, spans[..index])

    for column in span.first..span.last + 1 {
      invariant painted.size == @width and @is_faithful(row, painted)

      // A cell is never painted twice, so the earlier spans keep their values.
      invariant @agrees(row, painted, spans[..index])
      invariant every done in span.first..column {
        holds(painted, done, @value(span.piece, row, done))
      }

      invariant every done in span.first..column { @is_exact(row, painted, span.piece, done) }

      value = @value(span.piece, row, column)
      if painted[column - 1] is some(earlier) {
        if earlier.value != value {
          fail Clash {
            cell: Cell { row, column },
            earlier: spans[earlier.span].piece,
            later: span.piece,
          }
        }
      } else {
        painted[column - 1] = Painted { value, span: index }
      }
    }
  }

  spec all = painted
  var values = List<Value>()
  values.reserve(@width)
  for index, cell in take painted {
    invariant values.size == index
    invariant every done in 0..index { all[done] is some(found) and values[done] == found.value }

    found = cell else panic("the regions cover what the entries and runs leave")
    if not sum.has_whole_scripts(found.value) {
      fail NotWhole { cell: Cell { row, column: index + 1 }, value: found.value }
    }

    values.push(found.value)
  }

  prove every column in 1..=@width {
    all[column - 1] is some(found) and found.span < spans.size and spans[found.span].has(column)
  }

  values
}

// The same as `row`, with the failure put in words.
pub fn Matrix.checked_row(self, row: Int, placed: Placed) -> List<Value> {
  require 1 <= row <= @spans.size
  claim if succeeds { @row(row) returns _ }

  @row(row) catch e {
    fail Refusal(match e {
      Clash(clash) => clash.describe(self, placed)
      NotWhole(found) => found.describe(placed)
    })
  }
}

fn Clash.describe(self, matrix: Matrix, placed: Placed) -> Text {
  sides = [@earlier, @later].map(piece => {
    value = matrix.value(piece, @cell.row, @cell.column)
    "{describe_piece(piece, placed)} gives {placed.text_of(value)}"
  })

  "the drawing disagrees with itself at {@cell} in the matrix: {sides.join(", but ")}"
}

fn describe_piece(piece: Piece, placed: Placed) -> Text {
  match piece {
    :entry(index) => placed.drawing.describe_entry(index)
    :run(index) => placed.drawing.describe_run(placed.drawing.runs[index])
    :region(_) => panic("a region shares no cell")
  }
}

pub fn NotWhole.describe(self, placed: Placed) -> Text {
  "the cell {@cell} in the matrix would be {placed.text_of(@value)}, but subscripts and powers have to be whole"
}

// A cell's value, and the index of the first span that gave it.
data Painted { value: Value, span: Size }

spec fn holds(painted: [Painted?], column: Int, value: Value) -> Bool {
  1 <= column <= painted.size and painted[column - 1] is some(cell) and cell.value == value
}

// Each cell that has a value got it from the span that it names.
spec fn Matrix.is_faithful(self, row: Int, painted: [Painted?]) -> Bool {
  every at in 0..painted.size {
    if painted[at] is some(cell) {
      cell.span < @spans[row - 1].size
        and @spans[row - 1][cell.span].has(at + 1)
        and cell.value == @value(@spans[row - 1][cell.span].piece, row, at + 1)
    }
  }
}

// Every cell of these spans has the value that its span gives it.
spec fn Matrix.agrees(self, row: Int, painted: [Painted?], spans: [Span]) -> Bool {
  every span in spans {
    every column in span.first..=span.last {
      holds(painted, column, @value(span.piece, row, column))
    }
  }
}

spec fn Matrix.is_exact(self, row: Int, painted: [Painted?], piece: Piece, column: Int) -> Bool {
  1 <= column <= painted.size
    and painted[column - 1] is some(cell)
    and @gives(piece, row, column, cell.value)
}

// The same as `agrees`, without relying on `value`.
spec fn Matrix.agrees_exactly(self, row: Int, painted: [Painted?], spans: [Span]) -> Bool {
  every span in spans {
    every column in span.first..=span.last { @is_exact(row, painted, span.piece, column) }
  }
}

pub proof fn run_value(
  matrix: Matrix,
  at_size: Placed,
  index: Size,
  row: Int,
  column: Int,
  value: Value,
) {
  require matrix.has_entries_and_runs(at_size), matrix.gives(:run(index), row, column, value)
  require span.is_in_run(at_size.drawing, at_size.layout, at_size.stops, index, row, column)
  claim at_size.is_run_value(index, row, column, value)

  prove every exact: Expression<Fraction> {
    if matrix.runs[index].gives(row, column, exact) {
      at_size.is_run_term(index, row, column, exact)
    }
  } by {
    placed.pattern_gives_run_term(at_size, index, matrix.runs[index], row, column, exact)
  }
}

pub proof fn region_value(
  matrix: Matrix,
  fillings: [Filling],
  index: Size,
  row: Int,
  column: Int,
  value: Value,
) {
  require matrix.has_regions(fillings),
    index < fillings.size,
    matrix.gives(:region(index), row, column, value)
  claim fillings[index].pattern.gives_value(row, column, value)
  claim if fillings[index].pattern.is_zero() { sum.is_zero(value) }

  pattern = fillings[index].pattern
  if pattern.is_zero() { formula.stays_zero(pattern, row, column, value) }
}
