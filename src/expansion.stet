// A matrix that's known to have a value in every cell, and the main claims about those values.
import ./columns { Columns }
import ./expression
import ./filling { Filling }
import ./matrix { Matrix }
import ./placed { Placed }
import ./span
import ./sum { Value }

pub type Expansion {
  pub readonly placed: Placed,
  pub readonly fillings: List<Filling>,
  pub readonly matrix: Matrix,
  columns: Columns,
}
  claim @matrix.has_entries_and_runs(@placed) and @matrix.has_regions(@fillings)
  claim every filling in @fillings { filling.is_justified(@placed) }

// Every row is worked out here, so that a refusal comes before anything is printed.
pub fn Expansion.new(take placed: Placed, take fillings: List<Filling>) -> Expansion {
  proved require every filling in fillings { filling.is_justified(placed) }
  claim if succeeds {
    identical(result.placed, old placed) and identical(result.fillings, old fillings)
  }

  claim if succeeds {
    every row in 1..=result.matrix.spans.size { result.matrix.row(row) returns _ }
  }

  full = matrix.assemble(placed, fillings)
  var columns = Columns(full.width)
  for row in 1..=full.spans.size { columns.measure(full.checked_row(row, placed), placed) }
  Expansion { placed, fillings, matrix: full, columns }
}

// The values in one row of the matrix, which are what's printed.
pub fn Expansion.values(self, row: Int) -> List<Value> {
  require 1 <= row <= @matrix.spans.size
  claim result.size == @placed.layout.width

  claim every value in result { sum.is_whole_in_scripts(value) }

  // A written entry is never changed.
  claim every index, cell in @placed.layout.cells {
    if cell.row == row {
      expression.is_value_of(result[cell.column - 1], @placed.entries[index])
    }
  }

  // Each run steps evenly from end to end, or has its one value if it stops short. That goes for
  // every run through a cell, so runs that meet agree.
  claim every index, run in @placed.drawing.runs {
    every column in 1..=result.size {
      if @placed.layout.is_on(run, row, column) {
        @placed.is_run_value(index, row, column, result[column - 1])
      }
    }
  }

  // Dots never turn one name into another. Both ends of a run have every name that it steps
  // through.
  claim every index, run in @placed.drawing.runs {
    every column in 1..=result.size {
      if @placed.layout.is_on(run, row, column) and not @placed.stops.has(index) {
        every term in result[column - 1].terms {
          @placed.entries[run.start].form.has(term.names)
            and @placed.entries[run.end].form.has(term.names)
        }
      }
    }
  }

  // Each region has the values that were found for it, which are zeros for a large zero.
  claim every filling in @fillings {
    every gap in filling.region.gaps {
      every column in 1..=result.size {
        if gap.row == row and gap.first <= column <= gap.last {
          filling.pattern.gives_value(row, column, result[column - 1])
            and (not filling.is_large_zero or sum.is_zero(result[column - 1]))
        }
      }
    }
  }

  values = @matrix.row(row) catch _ { panic("expand has checked every row") }
  prove every index in 0..@placed.drawing.runs.size {
    every column in 1..=values.size {
      if span.is_in_run(@placed.drawing, @placed.layout, @placed.stops, index, row, column) {
        @placed.is_run_value(index, row, column, values[column - 1])
      }
    }
  } by {
    matrix.run_value(@matrix, @placed, index, row, column, values[column - 1])
  }

  prove every index, filling in @fillings {
    every gap in filling.region.gaps {
      every column in 1..=values.size {
        if gap.row == row and gap.first <= column <= gap.last {
          filling.pattern.gives_value(row, column, values[column - 1])
            and (not filling.is_large_zero or sum.is_zero(values[column - 1]))
        }
      }
    }
  } by {
    matrix.region_value(@matrix, @fillings, index, row, column, values[column - 1])
  }

  values
}

// One row of the matrix as it's printed.
pub fn Expansion.line(self, row: Int) -> Text { @columns.line(@values(row), @placed) }
