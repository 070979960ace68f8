// Expands a drawing to a matrix that's known to have a value in every cell.
import ./band
import ./expression
import ./filling { Filling }
import ./matrix { Matrix }
import ./placed { Placed }
import ./request { Request }
import ./shape
import ./sketch { Sketch }
import ./span
import ./stop
import ./sum { Value }
import ./terms

pub type Expansion {
  pub readonly placed: Placed,
  pub readonly fillings: List<Filling>,
  pub readonly matrix: Matrix,
  column_widths: List<Size>,
}
  claim @matrix.has_entries_and_runs(@placed) and @matrix.has_regions(@fillings)
  claim every filling in @fillings { filling.is_justified(@placed) }

// Every row is worked out here, so that a refusal comes before anything is printed.
pub fn of_sketch(sketch: Sketch, request: Request) -> Expansion {
  spec drawn = sketch.drawing

  // There's no matrix unless the terms beside each run carry on its step.
  claim if succeeds {
    every index, run in result.placed.drawing.runs {
      result.placed.has_fixed_steps(index)
        or result.placed.stops.has(index)
        or terms.all_carry_on(result.placed, run)
    }
  }

  claim if succeeds {
    identical(result.placed.drawing, drawn)
      and identical(result.placed.stops, stop.find(drawn, shape.solve(drawn)))
      and result.placed.layout.has_size(request.size)
  }

  // The claims on these two steps hold of the result.
  claim if succeeds {
    placed.of_drawing(drawn, request) returns given and identical(result.placed, given)
  }

  claim if succeeds {
    filling.of_regions(result.placed, sketch) returns found and identical(result.fillings, found)
  }

  // No row is left to be refused after others have been printed.
  claim if succeeds {
    every row in 1..=result.matrix.spans.size { result.matrix.row(row) returns _ }
  }

  at_size = placed.of_drawing(sketch.drawing, request)
  terms.check(at_size)
  fillings = filling.of_regions(at_size, sketch)
  band.check(at_size, fillings)
  full = matrix.assemble(at_size, fillings)
  var column_widths = List<Size>.filled(full.width, 0)
  for row in 1..=full.spans.size {
    values = full.checked_row(row, at_size)
    for column, value in values {
      column_widths[column] = max(column_widths[column], at_size.text_of(value).char_count())
    }
  }

  Expansion { placed: at_size, fillings, matrix: full, column_widths }
}

// The values in one row of the matrix, which are what's printed.
pub fn Expansion.values(self, row: Int) -> List<Value> {
  require 1 <= row <= @matrix.spans.size
  claim result.size == @placed.layout.width

  claim every value in result { sum.is_whole_in_scripts(value) }

  // A written entry is never changed.
  claim every index, cell in @placed.layout.cells {
    if cell.row == row {
      expression.is_value_of(result[cell.column - 1], @placed.entries[index])
    }
  }

  // Each run steps evenly from end to end, or has its one value if it stops short. That goes for
  // every run through a cell, so runs that meet agree.
  claim every index, run in @placed.drawing.runs {
    every column in 1..=result.size {
      if @placed.layout.is_on(run, row, column) {
        @placed.is_run_value(index, row, column, result[column - 1])
      }
    }
  }

  // Dots never turn one name into another. Both ends of a run have every name that it steps
  // through.
  claim every index, run in @placed.drawing.runs {
    every column in 1..=result.size {
      if @placed.layout.is_on(run, row, column) and not @placed.stops.has(index) {
        every term in result[column - 1].terms {
          @placed.entries[run.start].form.has(term.names)
            and @placed.entries[run.end].form.has(term.names)
        }
      }
    }
  }

  // Each region has the values that were found for it, which are zeros for a large zero.
  claim every filling in @fillings {
    every gap in filling.region.gaps {
      every column in 1..=result.size {
        if gap.row == row and gap.first <= column <= gap.last {
          filling.pattern.gives_value(row, column, result[column - 1])
            and (not filling.is_large_zero or sum.is_zero(result[column - 1]))
        }
      }
    }
  }

  values = @matrix.row(row) catch _ { panic("expand has checked every row") }
  prove every index in 0..@placed.drawing.runs.size {
    every column in 1..=values.size {
      if span.is_in_run(@placed.drawing, @placed.layout, @placed.stops, index, row, column) {
        @placed.is_run_value(index, row, column, values[column - 1])
      }
    }
  } by {
    matrix.run_value(@matrix, @placed, index, row, column, values[column - 1])
  }

  prove every index, filling in @fillings {
    every gap in filling.region.gaps {
      every column in 1..=values.size {
        if gap.row == row and gap.first <= column <= gap.last {
          filling.pattern.gives_value(row, column, values[column - 1])
            and (not filling.is_large_zero or sum.is_zero(values[column - 1]))
        }
      }
    }
  } by {
    matrix.region_value(@matrix, @fillings, index, row, column, values[column - 1])
  }

  values
}

// One row of the matrix, with its line break. The columns are aligned on the right.
pub fn Expansion.line(self, row: Int) -> Text {
  var line = ""
  for column, value in @values(row) {
    if column > 0 { line.add("  ") }
    text = @placed.text_of(value)
    for _ in text.char_count()..@column_widths[column] { line.push(' ') }
    line.add(text)
  }

  line + "\n"
}
