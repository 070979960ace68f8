// The full matrix. It's kept as spans and rules, and its values are worked out a row at a time.
import ./cell { Cell }
import ./filling { Filling }
import ./fraction { Fraction }
import ./placed { Placed }
import ./rule { Plane }
import ./span { Piece, Span }

pub type Matrix {
  pub readonly width: Int,
  pub readonly spans: List<List<Span>>,  // A list for each row.
  entries: List<Fraction>,
  runs: List<Plane>,
  regions: List<Plane>,
}

// Two pieces that want different values in one cell.
pub data Clash { cell: Cell, earlier: Piece, later: Piece }

pub fn assemble(placed: Placed, fillings: [Filling]) -> Matrix {
  var spans = span.of_entries_and_runs(placed.drawing, placed.layout)
  for index, filling in fillings {
    for gap in filling.region.gaps {
      spans[gap.row - 1].push(Span { first: gap.first, last: gap.last, piece: :region(index) })
    }
  }

  Matrix {
    width: placed.layout.width,
    spans,
    entries: placed.shape.values.map(value => placed.letters.evaluate(value)),
    runs: List.filled_by(
      placed.drawing.runs.size,
      index => placed.run_rule(index).plane(placed.letters),
    ),
    regions: fillings.map(filling => filling.rule.plane(placed.letters)),
  }
}

// The value that one piece gives to one of its cells.
pub fn Matrix.value(self, piece: Piece, row: Int, column: Int) -> Fraction {
  match piece {
    :entry(index) => @entries[index]
    :run(index) => @runs[index].at(Cell { row, column })
    :region(index) => @regions[index].at(Cell { row, column })
  }
}

pub fn Matrix.row(self, row: Int) -> List<Fraction> {
  require 1 <= row <= @spans.size

  // Every cell gets one value, which some piece gave it, and which every piece there agrees with.
  claim if succeeds { result.size == @width }
  claim if succeeds {
    every column in 1..=@width {
      any span in @spans[row - 1] { span.has(column) }
    }
  }

  claim if succeeds {
    every span in @spans[row - 1] {
      every column in span.first..=span.last {
        result[column - 1] == @value(span.piece, row, column)
      }
    }
  }

  spans = @spans[row - 1]
  var values = List<Fraction?>.filled(@width, none)
  for span in spans {
    for column in span.first..=span.last {
      value = @value(span.piece, row, column)
      if values[column - 1] is none {
        values[column - 1] = value
      } else if values[column - 1] != value {
        earlier = spans.first_where(other => other.has(column)) else panic("this span has it")
        fail Clash { cell: Cell { row, column }, earlier: earlier.piece, later: span.piece }
      }
    }
  }

  var filled = List<Fraction>()
  for value in take values {
    filled.push(value else panic("the regions cover what's left"))
  }

  filled
}
