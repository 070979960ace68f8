// Exact fractions of any size, so that a run never rounds and no entry overflows.
import big { Integer }

// Always in lowest terms with a positive denominator, so `==` compares values.
pub type Fraction { pub readonly numerator: Integer, pub readonly denominator: Integer }
  claim @denominator.value() > 0

pub spec fn Fraction.top(self) -> Int { @numerator.value() }
pub spec fn Fraction.bottom(self) -> Int { @denominator.value() }

// Whether this is exactly top/bottom, in any terms.
pub spec fn Fraction.is_ratio(self, top: Int, bottom: Int) -> Bool {
  bottom != 0 and @top() * bottom == top * @bottom()
}

pub Fraction is Shown {
  fn text(self) -> Text {
    if @is_whole() { @numerator.decimal() } else { "{@numerator}/{@denominator}" }
  }
}

// Whether this is reached by `taken` steps from `first`, where `step_count` equal ones reach
// `last`.
pub spec fn Fraction.is_in_step(
  self,
  first: Fraction,
  last: Fraction,
  taken: Int,
  step_count: Int,
) -> Bool {
  @is_ratio(
    first.top() * last.bottom() * (step_count - taken) + last.top() * first.bottom() * taken,
    first.bottom() * last.bottom() * step_count,
  )
}

// Whether `step_count` of this lead from `first` to `last`.
pub spec fn Fraction.is_step(self, first: Fraction, last: Fraction, step_count: Int) -> Bool {
  @is_ratio(
    last.top() * first.bottom() - first.top() * last.bottom(),
    first.bottom() * last.bottom() * step_count,
  )
}

pub fn whole(n: Int) -> Fraction {
  claim result.top() == n and result.bottom() == 1

  Fraction { numerator: Integer.from_int(n), denominator: Integer.from_int(1) }
}

fn is_one(n: Integer) -> Bool {
  claim if result { n.value() == 1 }

  not n.negative and n.magnitude.limbs.size == 1 and n.magnitude.limbs[0] == 1
}

// The library doesn't prove its `gcd`, so this checks that nothing is left over.
fn quotient(dividend: Integer, divisor: Integer) -> Integer {
  claim result.value() * divisor.value() == dividend.value() and divisor.value() != 0

  division = dividend.div_rem_truncated(divisor) else panic("a fraction has no zero denominator")
  if not division.remainder.is_zero() { panic("a common factor divides both halves") }
  division.quotient
}

fn reduced(take numerator: Integer, take denominator: Integer) -> Fraction {
  require not denominator.is_zero()
  claim result.is_ratio(numerator.value(), denominator.value())

  if is_one(denominator) { return Fraction { numerator, denominator } }
  common = numerator.magnitude.gcd(denominator.magnitude)
  divisor = Integer.from_sign_and_magnitude(denominator.negative, common)
  Fraction { numerator: quotient(numerator, divisor), denominator: quotient(denominator, divisor) }
}

// Reads a number with no sign, such as 12 or 0.25.
pub fn parse(text: Str) -> Fraction? {
  (units, after_point) = text.cut('.')
  if units.is_empty() or after_point is some("") { return none }
  places = after_point else ""
  digits = "{units}{places}"
  numerator = try big.Nat.parse_decimal(digits, digits.size)
  reduced(numerator.to_integer(), Integer.from_int(10).pow(places.size))
}

pub fn Fraction.is_whole(self) -> Bool { is_one(@denominator) }
pub fn Fraction.is_zero(self) -> Bool { @numerator.is_zero() }
pub fn Fraction.is_negative(self) -> Bool { @numerator.negative }

// Returns none unless this is a whole number that fits in an Int.
pub fn Fraction.to_int(self) -> Int? {
  if @is_whole() { @numerator.to_int() } else { none }
}

pub fn Fraction.negated(take self) -> Fraction {
  claim result.top() == -@top() and result.bottom() == @bottom()

  Fraction { ..self, numerator: @numerator.neg() }
}

pub fn Fraction.abs(self) -> Fraction { Fraction { ..self, numerator: @numerator.abs() } }

pub fn Fraction.plus(self, other: Fraction) -> Fraction {
  claim result.is_ratio(
    @top() * other.bottom() + other.top() * @bottom(),
    @bottom() * other.bottom(),
  )

  if @denominator == other.denominator {
    return reduced(@numerator.add(other.numerator), copy @denominator)
  }

  numerator = @numerator.mul(other.denominator).add(other.numerator.mul(@denominator))
  reduced(numerator, @denominator.mul(other.denominator))
}

pub fn Fraction.minus(self, other: Fraction) -> Fraction {
  claim result.is_ratio(
    @top() * other.bottom() - other.top() * @bottom(),
    @bottom() * other.bottom(),
  )

  @plus(other.negated())
}

pub fn Fraction.is_below(self, other: Fraction) -> Bool { @minus(other).is_negative() }

pub fn Fraction.times(self, other: Fraction) -> Fraction {
  claim result.is_ratio(@top() * other.top(), @bottom() * other.bottom())

  reduced(@numerator.mul(other.numerator), @denominator.mul(other.denominator))
}

// Adds `count` times `step`.
pub fn Fraction.stepped(take self, step: Fraction, count: Int) -> Fraction {
  claim result.is_ratio(
    @top() * step.bottom() + step.top() * count * @bottom(),
    @bottom() * step.bottom(),
  )

  if step.is_zero() { return self }
  rise = step.times(whole(count))
  sum = @plus(rise)
  proof add_ratios(self, rise, sum, @top(), @bottom(), step.top() * count, step.bottom())
  sum
}

pub fn Fraction.over(self, divisor: Fraction) -> Fraction {
  require not divisor.is_zero()
  claim result.is_ratio(@top() * divisor.bottom(), @bottom() * divisor.top())

  reduced(@numerator.mul(divisor.denominator), @denominator.mul(divisor.numerator))
}

pub fn step_between(first: Fraction, last: Fraction, step_count: Int) -> Fraction {
  require step_count > 0
  claim result.is_step(first, last, step_count)

  rise = last.minus(first)
  step = rise.over(whole(step_count))
  spec top = last.top() * first.bottom() - first.top() * last.bottom()
  proof change_terms(
    step,
    rise.top(),
    rise.bottom() * step_count,
    top,
    first.bottom() * last.bottom() * step_count,
  )
  step
}

// Writes 1/4 as 0.25. A number such as 1/3, whose decimals never end, stays a fraction.
pub fn Fraction.decimal_text(self) -> Text {
  if @is_whole() { return @text() }

  // A denominator with no factors but 2 and 5 has fewer of each than it has bits.
  places = @denominator.magnitude.bit_length()
  scaled = reduced(@numerator.abs().mul(Integer.from_int(10).pow(places)), @denominator)
  if not scaled.is_whole() { return @text() }
  digits = scaled.text().pad_start(places + 1, '0')
  point = digits.size - places
  last = digits.bytes.find_last_where(digit => digit != '0') else panic("it isn't whole")
  sign = if @is_negative() { "-" } else { "" }
  "{sign}{digits[..point]}.{digits[point..last + 1]}"
}

// Any terms may stand for the two parts of a sum.
proof fn add_ratios(a: Fraction, b: Fraction, sum: Fraction, p: Int, q: Int, r: Int, s: Int) {
  require a.is_ratio(p, q), b.is_ratio(r, s)
  require sum.is_ratio(a.top() * b.bottom() + b.top() * a.bottom(), a.bottom() * b.bottom())
  claim sum.is_ratio(p * s + r * q, q * s)

  change_terms(
    sum,
    a.top() * b.bottom() + b.top() * a.bottom(),
    a.bottom() * b.bottom(),
    p * s + r * q,
    q * s,
  )
}

// Any terms may stand for the fraction that was stepped from.
pub proof fn step_ratio(
  start: Fraction,
  step: Fraction,
  count: Int,
  end: Fraction,
  p: Int,
  q: Int,
) {
  require start.is_ratio(p, q)
  require end.is_ratio(
    start.top() * step.bottom() + step.top() * count * start.bottom(),
    start.bottom() * step.bottom(),
  )
  claim end.is_ratio(p * step.bottom() + step.top() * count * q, q * step.bottom())
}

pub proof fn steps_from_first(
  first: Fraction,
  last: Fraction,
  step: Fraction,
  term: Fraction,
  taken: Int,
  step_count: Int,
) {
  require step.is_step(first, last, step_count)
  require term.is_ratio(
    first.top() * step.bottom() + step.top() * taken * first.bottom(),
    first.bottom() * step.bottom(),
  )
  claim term.is_in_step(first, last, taken, step_count)

  bottom = first.bottom() * last.bottom() * step_count
  change_terms(
    term,
    first.top() * step.bottom() + step.top() * taken * first.bottom(),
    first.bottom() * step.bottom(),
    first.top() * last.bottom() * (step_count - taken) + last.top() * first.bottom() * taken,
    bottom,
  )
}

// Fractions over one denominator step evenly if their numerators do.
pub proof fn numerators_in_step(
  first: Fraction,
  last: Fraction,
  value: Fraction,
  top: Int,
  rise: Int,
  bottom: Int,
  taken: Int,
  step_count: Int,
) {
  require step_count > 0,
    first.is_ratio(top, bottom),
    last.is_ratio(top + rise * step_count, bottom)
  require value.is_ratio(top + rise * taken, bottom)
  claim value.is_in_step(first, last, taken, step_count)
}

// If a fraction is p/q, and p/q = r/s, then it's r/s.
pub proof fn change_terms(value: Fraction, p: Int, q: Int, r: Int, s: Int) {
  require value.is_ratio(p, q), s != 0, p * s == r * q
  claim value.is_ratio(r, s)
}
