// Formulas for the value at row i and column j, which step evenly along any straight line.
import ./cell { Cell }
import ./fraction { Fraction, whole }
import ./mark { Direction }
import ./polynomial { Polynomial, Symbol, number, variable }
import ./request { Letters }
import ./shape { Position }

// A written entry, in terms of the size.
pub data Point { at: Position, value: Polynomial }

// The numerator is linear in i and j, and the denominator mentions neither.
pub type Rule { numerator: Polynomial, denominator: Polynomial }

// Writes this times some names, which go before the divisor.
pub fn Rule.text_times(self, names: Str) -> Text {
  if @denominator == number(1) { return @numerator.text_times(names) }
  "{grouped(@numerator)}{names}/{grouped(@denominator)}"
}

pub Rule is Shown {
  fn text(self) -> Text { @text_times("") }
}

// A rule at one size.
pub data Plane { base: Fraction, per_row: Fraction, per_column: Fraction }

// The exact value in a cell is `top` over `bottom`, which is base + per_row * i + per_column * j.
pub spec fn Plane.top(self, row: Int, column: Int) -> Int {
  @base.top() * @per_row.bottom() * @per_column.bottom()
    + @per_row.top() * row * @base.bottom() * @per_column.bottom()
    + @per_column.top() * column * @base.bottom() * @per_row.bottom()
}

pub spec fn Plane.bottom(self) -> Int { @base.bottom() * @per_row.bottom() * @per_column.bottom() }

pub spec fn Plane.gives(self, row: Int, column: Int, value: Fraction) -> Bool {
  opaque

  value.is_ratio(@top(row, column), @bottom())
}

// Whether it gives this value to every cell.
pub spec fn Plane.is_level(self, value: Fraction) -> Bool {
  @base == value and @per_row.top() == 0 and @per_column.top() == 0
}

pub fn level(take value: Fraction) -> Plane {
  claim result.is_level(value)

  Plane { base: value, per_row: whole(0), per_column: whole(0) }
}

pub fn Plane.at(self, cell: Cell) -> Fraction {
  claim @gives(cell.row, cell.column, result)

  in_row = @base.stepped(@per_row, cell.row)
  spec before = in_row
  value = in_row.stepped(@per_column, cell.column)
  proof fraction.step_ratio(
    before,
    @per_column,
    cell.column,
    value,
    @base.top() * @per_row.bottom() + @per_row.top() * cell.row * @base.bottom(),
    @base.bottom() * @per_row.bottom(),
  )
  value
}

// The value mustn't mention i or j.
pub fn constant(take value: Polynomial) -> Rule {
  Rule { numerator: value, denominator: number(1) }
}

// The rule for a run. It's written in j if the run is horizontal, and otherwise in i.
pub fn between(start: Point, end: Point, direction: Direction) -> Rule {
  (step_count, taken) = if direction is :horizontal {
    (end.at.column.minus(start.at.column), variable(:j).minus(start.at.column))
  } else {
    (end.at.row.minus(start.at.row), variable(:i).minus(start.at.row))
  }

  rise = end.value.minus(start.value)
  simplified(start.value.times(step_count).plus(rise.times(taken)), step_count, [])
}

// The rule that passes through three points, or none if they're in line at this size. Any of
// `likely_factors` that the two halves of the rule share is canceled.
pub fn through(
  a: Point,
  b: Point,
  c: Point,
  letters: Letters,
  likely_factors: [Polynomial],
) -> Rule? {
  whole_area = area(a.at, b.at, c.at)
  if letters.evaluate(whole_area).is_zero() { return none }

  // Each point counts in proportion to the triangle that (i, j) makes with the other two.
  here = Position { row: variable(:i), column: variable(:j) }
  weighted = a.value.times(area(here, b.at, c.at))
    .plus(b.value.times(area(a.at, here, c.at)))
    .plus(c.value.times(area(a.at, b.at, here)))
  simplified(weighted, whole_area, likely_factors)
}

pub fn Rule.plane(self, letters: Letters) -> Plane {
  numerator = @numerator.substituted(letters.values)
  denominator = letters.evaluate(@denominator)
  Plane {
    base: numerator.coefficient([]).over(denominator),
    per_row: numerator.coefficient([:i]).over(denominator),
    per_column: numerator.coefficient([:j]).over(denominator),
  }
}

// Twice the signed area of a triangle.
fn area(a: Position, b: Position, c: Position) -> Polynomial {
  b.row.minus(a.row)
    .times(c.column.minus(a.column))
    .minus(c.row.minus(a.row).times(b.column.minus(a.column)))
}

fn simplified(
  take numerator: Polynomial,
  take denominator: Polynomial,
  likely_factors: [Polynomial],
) -> Rule {
  if numerator.divided_by(denominator) is some(exact) {
    return Rule { numerator: exact, denominator: number(1) }
  }

  for factor in likely_factors {
    if factor.to_constant() is none
        and denominator.divided_by(factor) is some(bottom)
        and numerator.divided_by(factor) is some(top) {
      return simplified(top, bottom, likely_factors)
    }
  }

  scale = denominator.terms[0].coefficient
  Rule { numerator: numerator.over(scale), denominator: denominator.over(scale) }
}

fn grouped(value: Polynomial) -> Text {
  is_simple = value.terms is [only] and only.factors.size == 1 and only.coefficient.is_whole()
  if is_simple { value.text() } else { "({value})" }
}

// A plane steps evenly along a line, which starts at a cell and moves `down` and `right` each step.
pub proof fn steps_evenly(
  plane: Plane,
  start: Cell,
  down: Int,
  right: Int,
  taken: Int,
  step_count: Int,
  first: Fraction,
  last: Fraction,
  value: Fraction,
) {
  require step_count > 0, plane.gives(start.row, start.column, first)
  require plane.gives(start.row + down * step_count, start.column + right * step_count, last)
  require plane.gives(start.row + down * taken, start.column + right * taken, value)
  claim value.is_in_step(first, last, taken, step_count)

  top = plane.top(start.row, start.column)
  rise = plane.top(down, right) - plane.top(0, 0)
  fraction.numerators_in_step(first, last, value, top, rise, plane.bottom(), taken, step_count)
}

// A level plane gives no value but its own.
pub proof fn stays_level(plane: Plane, row: Int, column: Int, base: Fraction, value: Fraction) {
  require plane.is_level(base), plane.gives(row, column, value)
  claim value.is_ratio(base.top(), base.bottom())

  fraction.change_terms(value, plane.top(row, column), plane.bottom(), base.top(), base.bottom())
}
