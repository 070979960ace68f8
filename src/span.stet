// Says which cells of each row belong to which entry, run or region.
import ./cell { Cell }
import ./drawing { Drawing }
import ./layout { Layout }
import ./stop { Stop }

pub type Piece = entry(Size) | run(Size) | region(Size)

// Some neighboring cells of one row. It includes the columns `first` and `last`.
pub data Span { first: Int, last: Int, piece: Piece }

pub fn Span.has(self, column: Int) -> Bool { @first <= column <= @last }

// Each of these cells has a span for the entry with its index.
pub spec fn has_entries(rows: [List<Span>], cells: [Cell]) -> Bool {
  every index in 0..cells.size {
    1 <= cells[index].row <= rows.size and any span in rows[cells[index].row - 1] {
      span.has(cells[index].column) and span.piece is :entry(entry) and entry == index
    }
  }
}

// A run has every cell from its start to its end, but for the one that it spares if it stops short.
pub spec fn is_in_run(
  drawing: Drawing,
  layout: Layout,
  stops: Map<Size, Stop>,
  index: Size,
  row: Int,
  column: Int,
) -> Bool {
  index < drawing.runs.size
    and layout.is_on(drawing.runs[index], row, column)
    and not (stops.get(index) is some(short) and layout.is_at(short.spared, row, column))
}

// Whether these spans give a cell of their row to this run.
pub spec fn gives_to_run(spans: [Span], column: Int, index: Int) -> Bool {
  any span in spans {
    span.has(column) and span.piece is :run(run) and run == index
  }
}

// Each of the first `count` runs has a span for each of its cells.
pub spec fn has_runs(
  rows: [List<Span>],
  drawing: Drawing,
  layout: Layout,
  stops: Map<Size, Stop>,
  count: Size,
) -> Bool {
  every index in 0..count {
    every at in 0..rows.size {
      every column: Int {
        if is_in_run(drawing, layout, stops, index, at + 1, column) {
          gives_to_run(rows[at], column, index)
        }
      }
    }
  }
}

// No entry or run has a span in a cell that isn't its own.
pub spec fn has_no_strays(
  rows: [List<Span>],
  drawing: Drawing,
  layout: Layout,
  stops: Map<Size, Stop>,
) -> Bool {
  every at in 0..rows.size {
    every span in rows[at] {
      every column in span.first..=span.last {
        match span.piece {
          :entry(index) => layout.is_at(index, at + 1, column)
          :run(index) => is_in_run(drawing, layout, stops, index, at + 1, column)
          :region(_) => true
        }
      }
    }
  }
}

// Returns the spans of the entries and the runs, with a list for each row from the top. A run in
// `stops` leaves one of its ends to the entry that's there.
pub fn of_entries_and_runs(
  drawing: Drawing,
  layout: Layout,
  stops: Map<Size, Stop>,
) -> List<List<Span>> {
  spec is_sound = (every run in drawing.runs { layout.is_straight(run) })
    and (every index, short in stops {
      index < drawing.runs.size and short.is_for(drawing.runs[index])
    })

  claim has_entries(result, layout.cells) and result.size == layout.height
  claim if is_sound { has_runs(result, drawing, layout, stops, drawing.runs.size) }
  claim if is_sound { has_no_strays(result, drawing, layout, stops) }

  var rows = List.filled(layout.height, List<Span>())
  for index, cell in layout.cells {
    rows[cell.row - 1].push(Span { first: cell.column, last: cell.column, piece: :entry(index) })
  }

  for index, run in drawing.runs {
    var start = layout.cells[run.start], end = layout.cells[run.end]
    spared = stops.get(index)?.spared
    if spared == run.start { start = start.moved(run.direction.down, run.direction.right) }
    if spared == run.end { end = end.moved(-run.direction.down, -run.direction.right) }
    if run.direction is :horizontal {
      rows[start.row - 1].push(Span { first: start.column, last: end.column, piece: :run(index) })
    } else {
      for row in start.row..end.row + 1 {
        invariant if is_sound { has_runs(rows, drawing, layout, stops, index) }
        invariant if is_sound {
          every at in 0..rows.size {
            every column: Int {
              if at + 1 < row and is_in_run(drawing, layout, stops, index, at + 1, column) {
                gives_to_run(rows[at], column, index)
              }
            }
          }
        }

        column = start.column + (row - start.row) * run.direction.right
        rows[row - 1].push(Span { first: column, last: column, piece: :run(index) })
      }
    }
  }

  rows
}
