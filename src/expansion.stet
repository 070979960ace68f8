// Expands a drawing to a matrix that's known to have a value in every cell.
import ./band
import ./expression
import ./filling { Filling }
import ./matrix { Clash, Matrix, NotWhole }
import ./placed { Placed }
import ./refusal { Refusal }
import ./request { Request }
import ./shape
import ./sketch { Sketch }
import ./span { Piece }
import ./stop
import ./sum { Value }
import ./terms { Mismatch }

pub type Expansion {
  pub readonly placed: Placed,
  pub readonly fillings: List<Filling>,
  pub readonly matrix: Matrix,
  column_widths: List<Size>,
}
  claim @matrix.has_entries_and_runs(@placed) and @matrix.has_regions(@fillings)
  claim every filling in @fillings { filling.is_justified(@placed) }

// Every row is worked out here, so that a refusal comes before anything is printed.
pub fn of_sketch(sketch: Sketch, request: Request) -> Expansion {
  spec drawn = sketch.drawing

  // There's no matrix unless the terms beside each run carry on its step.
  claim if succeeds {
    every index, run in result.placed.drawing.runs {
      result.placed.has_fixed_steps(index)
        or result.placed.stops.has(index)
        or terms.all_carry_on(result.placed, run)
    }
  }

  claim if succeeds {
    identical(result.placed.drawing, drawn)
      and identical(result.placed.stops, stop.find(drawn, shape.solve(drawn)))
      and result.placed.layout.has_size(request.size)
  }

  // The claims on these two steps hold of the result.
  claim if succeeds {
    placed.of_drawing(drawn, request) returns given and identical(result.placed, given)
  }

  claim if succeeds {
    filling.of_regions(result.placed, sketch) returns found and identical(result.fillings, found)
  }

  // No row is left to be refused after others have been printed.
  claim if succeeds {
    every row in 1..=result.matrix.spans.size { result.matrix.row(row) returns _ }
  }

  at_size = placed.of_drawing(sketch.drawing, request)
  if terms.first_mismatch(at_size) is some(mismatch) { fail explain_mismatch(mismatch, at_size) }
  fillings = filling.of_regions(at_size, sketch)
  band.check(at_size, fillings)
  full = matrix.assemble(at_size, fillings)
  var column_widths = List<Size>.filled(full.width, 0)
  for row in 1..=full.spans.size {
    values = full.row(row) catch e {
      fail match e {
        Clash(clash) => explain(clash, at_size, full)
        NotWhole(found) => Refusal(describe_not_whole(found, at_size))
      }
    }

    for column, value in values {
      column_widths[column] = max(column_widths[column], written(value, at_size).char_count())
    }
  }

  Expansion { placed: at_size, fillings, matrix: full, column_widths }
}

// The values in one row of the matrix, which are what's printed.
pub fn Expansion.values(self, row: Int) -> List<Value> {
  require 1 <= row <= @matrix.spans.size
  claim result.size == @placed.layout.width

  claim every value in result { sum.is_whole_in_scripts(value) }

  // A written entry is never changed.
  claim every index, cell in @placed.layout.cells {
    if cell.row == row {
      expression.is_value_of(result[cell.column - 1], @placed.entries[index])
    }
  }

  // Each run steps evenly from end to end, or has its one value if it stops short. That goes for
  // every run through a cell, so runs that meet agree.
  claim every index, run in @placed.drawing.runs {
    every column in 1..=result.size {
      if @placed.layout.is_on(run, row, column) {
        @placed.is_run_value(index, row, column, result[column - 1])
      }
    }
  }

  // Dots never turn one name into another. Both ends of a run have every name that it steps
  // through.
  claim every index, run in @placed.drawing.runs {
    every column in 1..=result.size {
      if @placed.layout.is_on(run, row, column) and not @placed.stops.has(index) {
        every term in result[column - 1].terms {
          @placed.entries[run.start].form.has(term.names)
            and @placed.entries[run.end].form.has(term.names)
        }
      }
    }
  }

  // Each region has the values that were found for it, which are zeros for a large zero.
  claim every filling in @fillings {
    every gap in filling.region.gaps {
      every column in 1..=result.size {
        if gap.row == row and gap.first <= column <= gap.last {
          filling.pattern.gives_value(row, column, result[column - 1])
            and (not filling.is_large_zero or sum.is_zero(result[column - 1]))
        }
      }
    }
  }

  values = @matrix.row(row) catch _ { panic("expand has checked every row") }
  prove every index in 0..@placed.drawing.runs.size {
    every column in 1..=values.size {
      if span.is_in_run(@placed.drawing, @placed.layout, @placed.stops, index, row, column) {
        @placed.is_run_value(index, row, column, values[column - 1])
      }
    }
  } by {
    matrix.run_value(@matrix, @placed, index, row, column, values[column - 1])
  }

  prove every index, filling in @fillings {
    every gap in filling.region.gaps {
      every column in 1..=values.size {
        if gap.row == row and gap.first <= column <= gap.last {
          filling.pattern.gives_value(row, column, values[column - 1])
            and (not filling.is_large_zero or sum.is_zero(values[column - 1]))
        }
      }
    }
  } by {
    matrix.region_value(@matrix, @fillings, index, row, column, values[column - 1])
  }

  values
}

// One row of the matrix, with its line break. The columns are aligned on the right.
pub fn Expansion.line(self, row: Int) -> Text {
  var line = ""
  for column, value in @values(row) {
    if column > 0 { line.add("  ") }
    text = written(value, @placed)
    for _ in text.char_count()..@column_widths[column] { line.push(' ') }
    line.add(text)
  }

  line + "\n"
}

fn written(value: Value, at_size: Placed) -> Text {
  sum.cell_text(value, at_size.drawing.has_decimals)
}

fn explain(clash: Clash, at_size: Placed, full: Matrix) -> Refusal {
  sides = [clash.earlier, clash.later].map(piece => {
    value = full.value(piece, clash.cell.row, clash.cell.column)
    "{describe(piece, at_size)} gives {written(value, at_size)}"
  })

  Refusal("the drawing disagrees with itself at {clash.cell} in the matrix: {sides.join(", but ")}")
}

fn explain_mismatch(mismatch: Mismatch, at_size: Placed) -> Refusal {
  entry = describe(:entry(mismatch.entry), at_size)
  run = describe(:run(mismatch.run), at_size)
  step = at_size.describe_steps(mismatch.run)
  fit = written(mismatch.fit.to_sum(), at_size)
  value = written(at_size.entries[mismatch.entry].to_sum(), at_size)
  var reason = "{entry} doesn't carry on {run}: at this size the run's step is {step}, so the entry would have to be {fit}, and not {value}"

  // The value that would fit is no cure if the run can't take its first step, as in a_0 a_1 ...
  // a_n.
  dots = at_size.drawing.runs[mismatch.run]
  next = NotWhole {
    cell: at_size.layout.cells[dots.start].moved(dots.direction.down, dots.direction.right),
    value: expression.value_of(at_size.term(mismatch.run, 1)),
  }

  if not sum.has_whole_scripts(next.value) {
    reason.add(". Besides, {describe_not_whole(next, at_size)}")
  }

  Refusal(reason)
}

fn describe_not_whole(found: NotWhole, at_size: Placed) -> Text {
  "the cell {found.cell} in the matrix would be {written(found.value, at_size)}, but subscripts and powers have to be whole"
}

fn describe(piece: Piece, at_size: Placed) -> Text {
  match piece {
    :entry(index) => "the entry drawn at {at_size.drawing.entries[index].cell}"
    :run(index) => at_size.drawing.describe_run(index)
    :region(_) => panic("a region shares no cell")
  }
}
