// A drawing at one size, both in letters and in numbers.
import ./drawing { Drawing, Run }
import ./expression { Expression }
import ./formula { Anchor, Formula, Pattern }
import ./fraction { Fraction }
import ./layout { Layout }
import ./refusal { Refusal }
import ./request { Letters, Request }
import ./shape { Shape }
import ./span
import ./stop { Stop }
import ./sum { Sum, Value }

pub type Placed {
  pub readonly drawing: Drawing,
  pub readonly shape: Shape,
  pub readonly stops: Map<Size, Stop>,  // The runs that stop short.
  pub readonly letters: Letters,
  pub readonly layout: Layout,
  pub readonly entries: List<Expression<Fraction>>,  // Their names and numbers at this size.
}
  claim @layout.cells.size == @drawing.entries.size and @entries.size == @drawing.entries.size
  claim layout.has_room_for_each(@layout)

  // Memory is taken for each row and each column. This repeats the owner's number on purpose.
  claim @layout.height <= 1_000_000 and @layout.width <= 1_000_000
  claim every run in @drawing.runs {
    @layout.is_straight(run) and @layout.distance(run) + 1 <= 1_000_000
  }
  claim every index, short in @stops {
    index < @drawing.runs.size and short.is_for(@drawing.runs[index])
  }

  // Dots never turn one name into another.
  claim every index, run in @drawing.runs {
    @stops.has(index) or @entries[run.start].is_like(@entries[run.end])
  }

pub fn of_drawing(drawn: Drawing, request: Request) -> Placed {
  claim if succeeds {
    every index, entry in result.entries {
      entry.is_like(result.shape.values[index]) and every k, number in entry.numbers {
        number == result.letters.evaluate(result.shape.values[index].numbers[k])
      }
    }
  }

  // The size plays no part in which runs stop short.
  claim if succeeds {
    identical(result.stops, stop.find(result.drawing, result.shape))
  }

  claim if succeeds { identical(result.shape, shape.solve(drawn)) }
  claim if succeeds {
    identical(result.drawing, drawn) and result.layout.has_size(request.size)
  }

  inferred = shape.infer(drawn)
  stops = stop.find(drawn, inferred)
  for index, run in drawn.runs {
    (first, last) = (inferred.values[run.start], inferred.values[run.end])
    if not (stops.has(index) or first.is_like(last)) {
      fail Refusal(
        "{drawn.describe_run(run)} can't step from {expression.text(first)} to {expression.text(last)}. Its ends need the same names, with as many subscripts, in the same order"
      )
    }
  }

  letters = request.letters(drawn, inferred)
  Placed {
    layout: layout.place(drawn, inferred, request),
    stops,
    entries: inferred.values.map(value => letters.evaluate_each(value)),
    letters,
    drawing: drawn,
    shape: inferred,
  }
}

pub fn Placed.anchor(self, entry: Size) -> Anchor {
  Anchor { at: @shape.positions[entry], value: @shape.values[entry] }
}

pub fn Placed.value(self, entry: Size) -> Value { expression.value_of(@entries[entry]) }

// Writes a value as it's printed, in a cell or a message. It's in decimals if the drawing has any.
pub fn Placed.text_of(self, value: Value) -> Text { sum.cell_text(value, @drawing.has_decimals) }

// The even step of each number from a run's start to its end, at this size.
pub fn Placed.steps(self, index: Size) -> List<Fraction> {
  require index < @drawing.runs.size
  spec ends = @drawing.runs[index]
  require @entries[@drawing.runs[index].start].is_like(@entries[@drawing.runs[index].end])
  claim result.size == @entries[ends.start].numbers.size
  claim every k, step in result {
    step.is_step(
      @entries[ends.start].numbers[k],
      @entries[ends.end].numbers[k],
      @layout.distance(ends),
    )
  }

  run = @drawing.runs[index]
  (first, last) = (@entries[run.start].numbers, @entries[run.end].numbers)
  List.filled_by(first.size, k => fraction.step_between(first[k], last[k], @layout.step_count(run)))
}

// Gives a run's steps for a message. With names, it says which of the numbers change.
pub fn Placed.describe_steps(self, index: Size) -> Text {
  start = @entries[@drawing.runs[index].start]
  roles = start.roles()
  var phrases = List<Text>()
  for k, step in @steps(index) {
    if step.is_zero() { continue }
    amount = @text_of(Sum { terms: [], plain: step })
    phrases.push(if start.form.is_empty() { amount } else { "{amount} in {roles[k]}" })
  }

  if phrases.is_empty() { "0" } else { phrases.join(" and ") }
}

// Whether each of a run's steps is the same number at every size.
pub fn Placed.has_fixed_steps(self, index: Size) -> Bool {
  @shape.steps(@drawing, index) is some(steps) and steps.all(step => step.to_constant() is not none)
}

// What's reached by `taken` of a run's steps from its start.
pub fn Placed.term(self, index: Size, taken: Int) -> Expression<Fraction> {
  require index < @drawing.runs.size
  claim @is_term(@drawing.runs[index], taken, result)

  run = @drawing.runs[index]
  (first, last) = (@entries[run.start], @entries[run.end])
  var numbers = List<Fraction>()
  for k, step in @steps(index) {
    number = first.numbers[k].stepped(step, taken)
    proof fraction.steps_from_first(
      first.numbers[k],
      last.numbers[k],
      step,
      number,
      taken,
      @layout.distance(run),
    )
    numbers.push(number)
  }

  Expression { form: first.form, numbers }
}

pub fn Placed.run_rule(self, index: Size) -> Formula {
  if @stops.get(index) is some(short) { return formula.constant(@shape.values[short.source]) }
  run = @drawing.runs[index]
  formula.between(@anchor(run.start), @anchor(run.end), run.direction)
}

pub spec fn Placed.is_in_pattern(self, entry: Size, pattern: Pattern) -> Bool {
  entry < @entries.size
    and pattern.gives(@layout.cells[entry].row, @layout.cells[entry].column, @entries[entry])
}

// A run's pattern passes through both of its ends, or is level with one if the run stops short.
pub spec fn Placed.is_pattern_of(self, index: Size, pattern: Pattern) -> Bool {
  if index >= @drawing.runs.size { return false }
  if @stops.get(index) is some(short) { return pattern.is_level(@entries[short.source]) }
  @is_in_pattern(@drawing.runs[index].start, pattern)
    and @is_in_pattern(@drawing.runs[index].end, pattern)
}

pub fn Placed.fits(self, entry: Size, pattern: Pattern) -> Bool {
  claim if result { @is_in_pattern(entry, pattern) }

  pattern.at(@layout.cells[entry]) == @entries[entry]
}

// The algebra behind a rule isn't proved, so this checks the rule against the run's ends.
pub fn Placed.run_pattern(self, index: Size) -> Pattern {
  require index < @drawing.runs.size
  claim @is_pattern_of(index, result)

  if @stops.get(index) is some(short) { return formula.level(@entries[short.source]) }
  run = @drawing.runs[index]
  pattern = @run_rule(index).pattern(@letters)
  if not (@fits(run.start, pattern) and @fits(run.end, pattern)) {
    panic("a run's rule fits its ends")
  }

  pattern
}

// Whether a run has this value from end to end, or stops short with it.
pub spec fn Placed.is_level_run(self, index: Size, value: Value) -> Bool {
  if index >= @drawing.runs.size { return false }
  if @stops.get(index) is some(short) { return @value(short.source) == value }
  run = @drawing.runs[index]
  if @entries[run.start] == @entries[run.end] { return @value(run.start) == value }
  every taken in 0..=@layout.distance(run) {
    any exact: Expression<Fraction> {
      @is_term(run, taken, exact) and expression.is_value_of(value, exact)
    }
  }
}

// Whether a run gives this value to all of its cells.
pub fn Placed.has_only(self, index: Size, value: Value) -> Bool {
  require index < @drawing.runs.size
  claim if result { @is_level_run(index, value) }

  if @stops.get(index) is some(short) { return @value(short.source) == value }
  run = @drawing.runs[index]
  if @entries[run.start] == @entries[run.end] { return @value(run.start) == value }

  // Terms that cancel can hide a step, in some cells or in all of them.
  every taken in 0..=@layout.step_count(run) { expression.value_of(@term(index, taken)) == value }
}

// What belongs `taken` steps along a run. Before its start, `taken` is negative.
pub spec fn Placed.is_term(self, run: Run, taken: Int, exact: Expression<Fraction>) -> Bool {
  opaque

  @layout.is_straight(run)
    and expression.is_in_step(
      exact,
      @entries[run.start],
      @entries[run.end],
      taken,
      @layout.distance(run),
    )
}

// The names and numbers that belong in one of a run's cells.
pub spec fn Placed.is_run_term(
  self,
  index: Size,
  row: Int,
  column: Int,
  exact: Expression<Fraction>,
) -> Bool {
  if index >= @drawing.runs.size { return false }
  run = @drawing.runs[index]
  if @stops.get(index) is some(short) {
    kept =
      @entries[if @layout.is_at(short.spared, row, column) { short.spared } else { short.source }]
    return expression.is_same(exact, kept)
  }

  start = @layout.cells[run.start]
  @is_term(run, max(row - start.row, column - start.column), exact)
}

// The value that belongs in one of a run's cells.
pub spec fn Placed.is_run_value(self, index: Size, row: Int, column: Int, value: Value) -> Bool {
  any exact: Expression<Fraction> {
    @is_run_term(index, row, column, exact) and expression.is_value_of(value, exact)
  }
}

pub proof fn pattern_gives_run_term(
  placed: Placed,
  index: Size,
  pattern: Pattern,
  row: Int,
  column: Int,
  exact: Expression<Fraction>,
) {
  require placed.is_pattern_of(index, pattern), pattern.gives(row, column, exact)
  require span.is_in_run(placed.drawing, placed.layout, placed.stops, index, row, column)
  claim placed.is_run_term(index, row, column, exact)

  run = placed.drawing.runs[index]
  if placed.stops.get(index) is some(short) {
    formula.stays_level(pattern, row, column, placed.entries[short.source], exact)
  } else {
    start = placed.layout.cells[run.start]
    taken = max(row - start.row, column - start.column)
    (down, right, step_count) =
      (run.direction.down, run.direction.right, placed.layout.distance(run))

    formula.steps_evenly(
      pattern,
      start,
      down,
      right,
      taken,
      step_count,
      placed.entries[run.start],
      placed.entries[run.end],
      exact,
    )
  }
}
