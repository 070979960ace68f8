// A drawing at one size, both in letters and in numbers.
import ./drawing { Drawing, Run }
import ./fraction { Fraction }
import ./layout { Layout }
import ./request { Letters, Request }
import ./rule { Plane, Point, Rule }
import ./shape { Shape }
import ./span
import ./stop { Stop }

pub type Placed {
  pub readonly drawing: Drawing,
  pub readonly shape: Shape,
  pub readonly stops: Map<Size, Stop>,  // The runs that stop short.
  pub readonly letters: Letters,
  pub readonly layout: Layout,
  pub readonly values: List<Fraction>,  // Each entry's value at this size.
}
  claim @layout.cells.size == @drawing.entries.size and @values.size == @drawing.entries.size
  claim layout.has_room_for_each(@layout)

  // Memory is taken for each row and each column. This repeats the owner's number on purpose.
  claim @layout.height <= 1_000_000 and @layout.width <= 1_000_000
  claim every run in @drawing.runs {
    @layout.is_straight(run) and @layout.distance(run) + 1 <= 1_000_000
  }
  claim every run in @drawing.runs { @layout.is_straight(run) }
  claim every index, short in @stops {
    index < @drawing.runs.size and short.is_for(@drawing.runs[index])
  }

pub fn read(text: Str, request: Request) -> Placed {
  claim if succeeds {
    every index, value in result.values {
      value == result.letters.evaluate(result.shape.values[index])
    }
  }

  // The size plays no part in which runs stop short.
  claim if succeeds { result.stops == stop.find(result.drawing, result.shape) }

  drawn = drawing.read(text)
  inferred = shape.infer(drawn)
  letters = request.letters(drawn, inferred)
  Placed {
    layout: layout.place(drawn, inferred, request),
    stops: stop.find(drawn, inferred),
    values: inferred.values.map(value => letters.evaluate(value)),
    letters,
    drawing: drawn,
    shape: inferred,
  }
}

pub fn Placed.point(self, entry: Size) -> Point {
  Point { at: @shape.positions[entry], value: @shape.values[entry] }
}

pub fn Placed.value(self, entry: Size) -> Fraction { @values[entry] }

// The even step from a run's start to its end, at this size.
pub fn Placed.step(self, index: Size) -> Fraction {
  require index < @drawing.runs.size
  spec ends = @drawing.runs[index]
  claim result.is_step(@values[ends.start], @values[ends.end], @layout.distance(ends))

  run = @drawing.runs[index]
  fraction.step_between(@value(run.start), @value(run.end), @layout.steps(run))
}

// Whether a run's step is the same number at every size.
pub fn Placed.has_fixed_step(self, index: Size) -> Bool {
  @shape.step(@drawing, index)?.to_constant() is not none
}

// The value that's reached by `taken` of a run's steps from its start.
pub fn Placed.term(self, index: Size, taken: Int) -> Fraction {
  require index < @drawing.runs.size
  claim @is_term(@drawing.runs[index], taken, result)

  run = @drawing.runs[index]
  step = @step(index)
  term = @value(run.start).stepped(step, taken)
  proof fraction.steps_from_first(
    @values[run.start],
    @values[run.end],
    step,
    term,
    taken,
    @layout.distance(run),
  )
  term
}

pub fn Placed.run_rule(self, index: Size) -> Rule {
  if @stops.get(index) is some(short) { return rule.constant(@shape.values[short.source]) }
  run = @drawing.runs[index]
  rule.between(@point(run.start), @point(run.end), run.direction)
}

pub spec fn Placed.is_on_plane(self, entry: Size, plane: Plane) -> Bool {
  entry < @values.size
    and plane.gives(@layout.cells[entry].row, @layout.cells[entry].column, @values[entry])
}

// A run's plane passes through both of its ends, or is level with one if the run stops short.
pub spec fn Placed.is_plane_of(self, index: Size, plane: Plane) -> Bool {
  if index >= @drawing.runs.size { return false }
  if @stops.get(index) is some(short) { return plane.is_level(@values[short.source]) }
  @is_on_plane(@drawing.runs[index].start, plane) and @is_on_plane(@drawing.runs[index].end, plane)
}

pub fn Placed.fits(self, entry: Size, plane: Plane) -> Bool {
  claim if result { @is_on_plane(entry, plane) }

  plane.at(@layout.cells[entry]) == @value(entry)
}

// The algebra behind a rule isn't proved, so this checks the rule against the run's ends.
pub fn Placed.run_plane(self, index: Size) -> Plane {
  require index < @drawing.runs.size
  claim @is_plane_of(index, result)

  if @stops.get(index) is some(short) { return rule.level(@value(short.source)) }
  run = @drawing.runs[index]
  plane = @run_rule(index).plane(@letters)
  if not (@fits(run.start, plane) and @fits(run.end, plane)) { panic("a run's rule fits its ends") }
  plane
}

// Whether a run has this value at both ends, or stops short with it.
pub spec fn Placed.is_level_run(self, index: Size, value: Fraction) -> Bool {
  if index >= @drawing.runs.size { return false }
  if @stops.get(index) is some(short) { return @values[short.source] == value }
  run = @drawing.runs[index]
  @values[run.start].is_ratio(value.top(), value.bottom())
    and @values[run.end].is_ratio(value.top(), value.bottom())
}

// Whether a run gives this value to all of its cells.
pub fn Placed.has_only(self, index: Size, value: Fraction) -> Bool {
  require index < @drawing.runs.size
  claim if result { @is_level_run(index, value) }

  @run_plane(index).is_constant(value)
}

// The value that belongs `taken` steps along a run. Before its start, `taken` is negative.
pub spec fn Placed.is_term(self, run: Run, taken: Int, value: Fraction) -> Bool {
  opaque

  @layout.is_straight(run)
    and value.is_in_step(@values[run.start], @values[run.end], taken, @layout.distance(run))
}

// The value that belongs in one of a run's cells.
pub spec fn Placed.is_run_value(self, index: Size, row: Int, column: Int, value: Fraction) -> Bool {
  if index >= @drawing.runs.size { return false }
  run = @drawing.runs[index]
  if @stops.get(index) is some(short) {
    kept =
      @values[if @layout.is_at(short.spared, row, column) { short.spared } else { short.source }]
    return value.is_ratio(kept.top(), kept.bottom())
  }

  start = @layout.cells[run.start]
  @is_term(run, max(row - start.row, column - start.column), value)
}

pub proof fn plane_gives_run_value(
  placed: Placed,
  index: Size,
  plane: Plane,
  row: Int,
  column: Int,
  value: Fraction,
) {
  require placed.is_plane_of(index, plane), plane.gives(row, column, value)
  require span.is_in_run(placed.drawing, placed.layout, placed.stops, index, row, column)
  claim placed.is_run_value(index, row, column, value)

  run = placed.drawing.runs[index]
  if placed.stops.get(index) is some(short) {
    rule.stays_level(plane, row, column, placed.values[short.source], value)
  } else {
    start = placed.layout.cells[run.start]
    taken = max(row - start.row, column - start.column)
    (down, right, steps) = (run.direction.down, run.direction.right, placed.layout.distance(run))

    prove start.row + down * taken == row and start.column + right * taken == column
    rule.steps_evenly(
      plane,
      start,
      down,
      right,
      taken,
      steps,
      placed.values[run.start],
      placed.values[run.end],
      value,
    )
  }
}
