// Gives a run or a region its names, and a rule for each of its numbers.
import ./cell { Cell }
import ./expression { Expression, Form }
import ./fraction { Fraction }
import ./mark { Direction }
import ./polynomial { Polynomial }
import ./request { Letters }
import ./rule { Plane, Point, Rule }
import ./shape { Position }
import ./sum { Sum, Value }

// A written entry that a formula has to pass through, in terms of the size.
pub data Anchor { at: Position, value: Expression<Polynomial> }

fn Anchor.point(self, number: Size) -> Point { Point { at: @at, value: @value.numbers[number] } }

pub data Formula { form: Form, rules: List<Rule> }

pub Formula is Shown {
  fn text(self) -> Text {
    Expression { form: @form, numbers: @rules }.to_sum()
      .written(" ", (number, names) => number.text_times(names))
  }
}

pub fn constant(value: Expression<Polynomial>) -> Formula {
  Formula { form: value.form, rules: value.numbers.map(number => rule.constant(number)) }
}

pub fn zero() -> Formula { constant(expression.plain(polynomial.number(0))) }

pub fn between(start: Anchor, end: Anchor, direction: Direction) -> Formula {
  require start.value.is_like(end.value)

  rules = List.filled_by(
    start.value.numbers.size,
    k => rule.between(start.point(k), end.point(k), direction),
  )
  Formula { form: start.value.form, rules }
}

// Returns none if the three are in line at this size.
pub fn through(
  a: Anchor,
  b: Anchor,
  c: Anchor,
  letters: Letters,
  likely_factors: [Polynomial],
) -> Formula? {
  require a.value.is_like(b.value), a.value.is_like(c.value)

  var rules = List<Rule>()
  for k in 0..a.value.numbers.size {
    rules.push(try rule.through(a.point(k), b.point(k), c.point(k), letters, likely_factors))
  }

  Formula { form: a.value.form, rules }
}

// A formula at one size.
pub data Pattern { form: Form, planes: List<Plane> }

pub fn Formula.pattern(self, letters: Letters) -> Pattern {
  Pattern { form: @form, planes: @rules.map(each_one => each_one.plane(letters)) }
}

pub spec fn Pattern.gives(self, row: Int, column: Int, exact: Expression<Fraction>) -> Bool {
  @form == exact.form
    and @planes.size == exact.numbers.size
    and every k, plane in @planes { plane.gives(row, column, exact.numbers[k]) }
}

// Whether it gives these names and numbers to every cell.
pub spec fn Pattern.is_level(self, exact: Expression<Fraction>) -> Bool {
  @form == exact.form
    and @planes.size == exact.numbers.size
    and every k, plane in @planes { plane.is_level(exact.numbers[k]) }
}

pub spec fn Pattern.is_zero(self) -> Bool {
  @form.size == 0 and @planes is [plane] and plane.is_level(plane.base) and plane.base.top() == 0
}

// Whether this is a cell's value, once the terms that the pattern gives it are added up.
pub spec fn Pattern.gives_value(self, row: Int, column: Int, value: Value) -> Bool {
  any exact: Expression<Fraction> {
    @gives(row, column, exact) and expression.is_value_of(value, exact)
  }
}

pub fn level(exact: Expression<Fraction>) -> Pattern {
  claim result.is_level(exact)

  Pattern { form: exact.form, planes: exact.numbers.map(number => rule.level(number)) }
}

pub fn Pattern.at(self, cell: Cell) -> Expression<Fraction> {
  claim @gives(cell.row, cell.column, result)

  Expression { form: @form, numbers: @planes.map(plane => plane.at(cell)) }
}

pub fn Pattern.value(self, cell: Cell) -> Value {
  claim @gives_value(cell.row, cell.column, result)

  // This saves making a list for each cell of a matrix without names.
  if @form.is_empty() and @planes is [only] {
    value = Sum { terms: [], plain: only.at(cell) }
    spec exact = Expression { form: @form, numbers: [value.plain] }
    prove @gives(cell.row, cell.column, exact) and expression.is_value_of(value, exact)
    return value
  }

  expression.value_of(@at(cell))
}

// Each of a pattern's numbers steps evenly along a line, and its names stay as they are.
pub proof fn steps_evenly(
  pattern: Pattern,
  start: Cell,
  down: Int,
  right: Int,
  taken: Int,
  step_count: Int,
  first: Expression<Fraction>,
  last: Expression<Fraction>,
  exact: Expression<Fraction>,
) {
  require step_count > 0, pattern.gives(start.row, start.column, first)
  require pattern.gives(start.row + down * step_count, start.column + right * step_count, last)
  require pattern.gives(start.row + down * taken, start.column + right * taken, exact)
  claim expression.is_in_step(exact, first, last, taken, step_count)

  prove every k, number in exact.numbers {
    number.is_in_step(first.numbers[k], last.numbers[k], taken, step_count)
  } by {
    rule.steps_evenly(
      pattern.planes[k],
      start,
      down,
      right,
      taken,
      step_count,
      first.numbers[k],
      last.numbers[k],
      number,
    )
  }
}

// A level pattern gives nothing but what it's level with.
pub proof fn stays_level(
  pattern: Pattern,
  row: Int,
  column: Int,
  base: Expression<Fraction>,
  exact: Expression<Fraction>,
) {
  require pattern.is_level(base), pattern.gives(row, column, exact)
  claim expression.is_same(exact, base)

  prove every k, number in exact.numbers {
    number.is_ratio(base.numbers[k].top(), base.numbers[k].bottom())
  } by {
    rule.stays_level(pattern.planes[k], row, column, base.numbers[k], number)
  }
}

pub proof fn stays_zero(pattern: Pattern, row: Int, column: Int, value: Value) {
  require pattern.is_zero(), pattern.gives_value(row, column, value)
  claim sum.is_zero(value)

  plane = pattern.planes[0]
  prove every number: Fraction {
    if plane.gives(row, column, number) { number.top() == 0 }
  } by {
    // The one plane is level, and its base is 0.
    rule.stays_level(plane, row, column, plane.base, number)
  }
}
