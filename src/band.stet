// Notices a band that's written at both ends of a slanting run, but has no dots of its own. Books
// let one line of dots stand for the whole band, and a large zero mustn't take the rest of it.
import ./drawing { Drawing }
import ./expression
import ./filling { Filling }
import ./mark { Direction }
import ./placed { Placed }
import ./refusal { Refusal }

// Two entries on one diagonal. They're indexes, so a lower one is earlier in reading order.
data Band { first: Size, last: Size, direction: Direction }

pub fn check(placed: Placed, fillings: [Filling]) {
  lost = written_bands(placed).filter(band => has_large_zero(band, placed, fillings))
  if lost.min_by(band => (band.first, band.last)) is some(band) {
    (first, last) = (placed.drawing.entries[band.first], placed.drawing.entries[band.last])
    fail Refusal(
      "a large zero would fill the band between the entries drawn at {first.cell} and {last.cell}. To carry it on, draw dots along that diagonal"
    )
  }
}

fn written_bands(placed: Placed) -> List<Band> {
  ends = placed.drawing.run_ends()
  var bands = List<Band>()
  for run in placed.drawing.runs {
    if not run.direction.is_slanting() { continue }
    for side in [-1, 1] {
      for first in entries_beside(placed.drawing, run.start, run.direction, side) {
        for last in entries_beside(placed.drawing, run.end, run.direction, side) {
          if [first, last].any(at => ends.has(at) or expression.is_zero(placed.shape.values[at])) {
            continue
          }

          bands.push(Band { first, last, direction: run.direction })
        }
      }
    }
  }

  bands
}

// The entries that touch a slanting run's end, on the next diagonal above it (-1) or below it (1).
fn entries_beside(drawing: Drawing, end: Size, direction: Direction, side: Int) -> List<Size> {
  cell = drawing.entries[end].cell
  [cell.moved(side, 0), cell.moved(0, -side * direction.right)].filter_map(
    next => drawing.entry_at(next)
  )
}

// Entries that are side by side stay so, which keeps the two on one diagonal at every size.
fn has_large_zero(band: Band, placed: Placed, fillings: [Filling]) -> Bool {
  (first, last) = (placed.layout.cells[band.first], placed.layout.cells[band.last])
  fillings.any(
    filling => filling.is_large_zero and filling.region.gaps.any(gap => {
      column = first.column + (gap.row - first.row) * band.direction.right
      first.row < gap.row < last.row and gap.first <= column <= gap.last
    })
  )
}
