// Checks the terms that are written beside a run, like the 4 in 1 4 9 ... n^2. A run takes its step
// from its two ends alone, so these are what shows that the sequence was meant to be another one.
import ./fraction { Fraction, whole }
import ./mark { Direction }
import ./placed { Placed }

// An entry that doesn't carry on a run's step. `fit` is the value that would.
pub data Mismatch { run: Size, entry: Size, fit: Fraction }

pub fn first_mismatch(placed: Placed) -> Mismatch? {
  for index, run in placed.drawing.runs {
    // A step that's the same at every size was chosen, so n 1 ... n-1 may start with anything.
    has_fixed_step = placed.shape.step(placed.drawing, index)?.to_constant() is not none
    if has_fixed_step or placed.stops.has(index) { continue }
    for (end, sign) in [(run.start, -1), (run.end, 1)] {
      entry = term_beyond(placed, end, run.direction, sign) else continue
      fit = placed.value(end).plus(placed.step(index).times(whole(sign)))
      if placed.value(entry) != fit { return Mismatch { run: index, entry, fit } }
    }
  }

  none
}

// The entry that's next in line to a run's end, both in the drawing and in the matrix, unless it
// ends another run in that line. `sign` is -1 to look before the run, and 1 to look after it.
fn term_beyond(placed: Placed, end: Size, direction: Direction, sign: Int) -> Size? {
  (down, right) = (sign * direction.down, sign * direction.right)
  entry = try placed.drawing.entry_at(placed.drawing.entries[end].cell.moved(down, right))
  is_still_there = placed.layout.cells[entry] == placed.layout.cells[end].moved(down, right)
  ends_another = placed.drawing.runs.any(
    other => other.direction == direction and (other.start == entry or other.end == entry)
  )
  if is_still_there and not ends_another { entry } else { none }
}
