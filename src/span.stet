// Says which cells of each row belong to which entry, run or region.
import ./cell { Cell }
import ./drawing { Drawing }
import ./layout { Layout }
import ./stop { Stop }

pub type Piece = entry(Size) | run(Size) | region(Size)

// Some neighboring cells of one row. It includes the columns `first` and `last`.
pub data Span { first: Int, last: Int, piece: Piece }

pub fn Span.has(self, column: Int) -> Bool { @first <= column <= @last }

// Each of these cells has a span for the entry with its index.
pub spec fn has_entries(rows: [List<Span>], cells: [Cell]) -> Bool {
  every index in 0..cells.size {
    1 <= cells[index].row <= rows.size and any span in rows[cells[index].row - 1] {
      span.has(cells[index].column) and span.piece is :entry(entry) and entry == index
    }
  }
}

// Returns the spans of the entries and the runs, with a list for each row from the top. A run in
// `stops` leaves one of its ends to the entry that's there.
pub fn of_entries_and_runs(
  drawing: Drawing,
  layout: Layout,
  stops: Map<Size, Stop>,
) -> List<List<Span>> {
  claim has_entries(result, layout.cells)

  var rows = List.filled(layout.height, List<Span>())
  for index, cell in layout.cells {
    rows[cell.row - 1].push(Span { first: cell.column, last: cell.column, piece: :entry(index) })
  }

  for index, run in drawing.runs {
    var start = layout.cells[run.start], end = layout.cells[run.end]
    spared = stops.get(index)?.spared
    if spared == run.start { start = start.moved(run.direction.down, run.direction.right) }
    if spared == run.end { end = end.moved(-run.direction.down, -run.direction.right) }
    if run.direction is :horizontal {
      rows[start.row - 1].push(Span { first: start.column, last: end.column, piece: :run(index) })
    } else {
      for row in start.row..end.row + 1 {
        column = start.column + (row - start.row) * run.direction.right
        rows[row - 1].push(Span { first: column, last: column, piece: :run(index) })
      }
    }
  }

  rows
}
