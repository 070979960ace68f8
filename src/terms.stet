// Checks the terms that are written beside a run, like the 4 in 1 4 9 ... n^2. A run takes its step
// from its two ends alone, so these are what shows that the sequence was meant to be another one.
import ./cell { Cell }
import ./drawing { Run }
import ./expression { Expression }
import ./fraction { Fraction }
import ./mark { Direction }
import ./matrix { NotWhole }
import ./placed { Placed }
import ./refusal { Refusal }
import ./sum

// An entry that doesn't carry on a run's step. `fit` is the value that would.
data Mismatch { run: Size, entry: Size, fit: Expression<Fraction> }

// Whether an entry is a written term of a run, `taken` steps from its start. It has to be like
// the run's ends, be just before or just after the run, both in the drawing and in the matrix, and
// end no run in that line.
pub spec fn is_written_term(placed: Placed, run: Run, entry: Int, taken: Int) -> Bool {
  placed.layout.is_straight(run)
    and 0 <= entry < placed.drawing.entries.size
    and placed.entries[entry].is_like(placed.entries[run.start])
    and ((taken == -1 and is_next(placed, entry, run.start, run.direction))
      or (taken == placed.layout.distance(run) + 1
        and is_next(placed, run.end, entry, run.direction)))
    and every other in placed.drawing.runs {
      other.direction != run.direction or (other.start != entry and other.end != entry)
    }
}

spec fn is_next(placed: Placed, earlier: Int, later: Int, direction: Direction) -> Bool {
  follows(placed.drawing.entries[earlier].cell, placed.drawing.entries[later].cell, direction)
    and follows(placed.layout.cells[earlier], placed.layout.cells[later], direction)
}

spec fn follows(earlier: Cell, later: Cell, direction: Direction) -> Bool {
  later.row == earlier.row + direction.down and later.column == earlier.column + direction.right
}

spec fn carries_on(placed: Placed, run: Run, taken: Int) -> Bool {
  every entry, value in placed.entries {
    if is_written_term(placed, run, entry, taken) { placed.is_term(run, taken, value) }
  }
}

// The terms that are written before and after a run carry on its step.
pub spec fn all_carry_on(placed: Placed, run: Run) -> Bool {
  placed.layout.is_straight(run)
    and carries_on(placed, run, -1)
    and carries_on(placed, run, placed.layout.distance(run) + 1)
}

pub fn check(placed: Placed) {
  if first_mismatch(placed) is some(mismatch) { fail Refusal(mismatch.describe(placed)) }
}

fn Mismatch.describe(self, placed: Placed) -> Text {
  dots = placed.drawing.runs[@run]
  entry = placed.drawing.describe_entry(@entry)
  run = placed.drawing.describe_run(dots)
  step = placed.describe_steps(@run)
  fit = placed.text_of(@fit.to_sum())
  value = placed.text_of(placed.entries[@entry].to_sum())
  reason = "{entry} doesn't carry on {run}: at this size the run's step is {step}, so the entry would have to be {fit}, and not {value}"

  // The value that would fit is no cure if the run can't take its first step, as in a_0 a_1 ...
  // a_n.
  next = NotWhole {
    cell: placed.layout.cells[dots.start].moved(dots.direction.down, dots.direction.right),
    value: expression.value_of(placed.term(@run, 1)),
  }

  if sum.has_whole_scripts(next.value) {
    reason
  } else {
    "{reason}. Besides, {next.describe(placed)}"
  }
}

fn first_mismatch(placed: Placed) -> Mismatch? {
  claim if result is none {
    every index, run in placed.drawing.runs {
      placed.has_fixed_steps(index) or placed.stops.has(index) or all_carry_on(placed, run)
    }
  }

  // Only a term that's wrong is named, and the value that's offered in its place is right.
  claim if result is some(found) {
    found.run < placed.drawing.runs.size
      and not (placed.has_fixed_steps(found.run) or placed.stops.has(found.run))
      and any taken in [-1, placed.layout.distance(placed.drawing.runs[found.run]) + 1] {
        is_written_term(placed, placed.drawing.runs[found.run], found.entry, taken)
          and placed.is_term(placed.drawing.runs[found.run], taken, found.fit)
          and placed.entries[found.entry] != found.fit
      }
  }

  for index, run in placed.drawing.runs {
    // A step that's the same at every size was chosen, so n 1 ... n-1 may start with anything.
    if placed.has_fixed_steps(index) or placed.stops.has(index) { continue }
    found = mismatch_at(placed, index, -1)
      else mismatch_at(placed, index, placed.layout.step_count(run) + 1)
    if found is not none { return found }
  }

  none
}

fn mismatch_at(placed: Placed, index: Size, taken: Int) -> Mismatch? {
  require index < placed.drawing.runs.size
  spec run = placed.drawing.runs[index]
  proved require taken == -1 or taken == placed.layout.distance(run) + 1
  claim if result is some(found) {
    found.run == index
      and is_written_term(placed, run, found.entry, taken)
      and placed.is_term(run, taken, found.fit)
      and placed.entries[found.entry] != found.fit
  } else {
    carries_on(placed, run, taken)
  }

  entry = try written_term(placed, placed.drawing.runs[index], taken)
  fit = placed.term(index, taken)
  if placed.entries[entry] != fit { Mismatch { run: index, entry, fit } } else { none }
}

fn written_term(placed: Placed, run: Run, taken: Int) -> Size? {
  proved require placed.layout.is_straight(run)
  proved require taken == -1 or taken == placed.layout.distance(run) + 1
  claim if result is some(entry) { is_written_term(placed, run, entry, taken) }
  claim every entry in 0..placed.entries.size {
    if is_written_term(placed, run, entry, taken) { result == entry }
  }

  (end, sign) = if taken < 0 { (run.start, -1) } else { (run.end, 1) }
  (down, right) = (sign * run.direction.down, sign * run.direction.right)
  entry = try placed.drawing.entry_at(placed.drawing.entries[end].cell.moved(down, right))
  is_still_there = placed.layout.cells[entry] == placed.layout.cells[end].moved(down, right)
  ends_another = placed.drawing.runs.any(
    other => other.direction == run.direction and (other.start == entry or other.end == entry)
  )
  is_alike = placed.entries[entry].is_like(placed.entries[run.start])
  if is_alike and is_still_there and not ends_another { entry } else { none }
}
