// Says which cells of each row belong to which entry, run or region.
import ./drawing { Drawing }
import ./layout { Layout }

pub type Piece = entry(Size) | run(Size) | region(Size)

// Some neighboring cells of one row. It includes the columns `first` and `last`.
pub data Span { first: Int, last: Int, piece: Piece }

pub fn Span.has(self, column: Int) -> Bool { @first <= column <= @last }

// Returns the spans of the entries and the runs, with a list for each row from the top.
pub fn of_entries_and_runs(drawing: Drawing, layout: Layout) -> List<List<Span>> {
  var rows = List.filled(layout.height, List<Span>())
  for index, cell in layout.cells {
    rows[cell.row - 1].push(Span { first: cell.column, last: cell.column, piece: :entry(index) })
  }

  for index, run in drawing.runs {
    start = layout.cells[run.start]
    end = layout.cells[run.end]
    if run.direction is :horizontal {
      rows[start.row - 1].push(Span { first: start.column, last: end.column, piece: :run(index) })
    } else {
      for row in start.row..=end.row {
        column = start.column + (row - start.row) * run.direction.right
        rows[row - 1].push(Span { first: column, last: column, piece: :run(index) })
      }
    }
  }

  rows
}
