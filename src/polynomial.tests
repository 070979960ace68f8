// A term's coefficient, and its powers of m and n.
type Power = Int where 0 <= it <= 2
data Sample { coefficient: i8, m: Power, n: Power }
type Samples = List<Sample> where it.size <= 5

fn build(samples: [Sample]) -> Polynomial {
  sum_of(samples.map(sample => Term {
    coefficient: whole(sample.coefficient),
    factors: List.filled(sample.n, Symbol.n) + List.filled(sample.m, Symbol.m),
  }))
}

fn plain_value(samples: [Sample], m: Int, n: Int) -> Int {
  samples.sum(sample => Int(sample.coefficient) * m.pow(sample.m) * n.pow(sample.n))
}

test "arithmetic commutes with putting in numbers" (a: Samples, b: Samples) {
  values = Map.of_pairs([(Symbol.m, number(7)), (Symbol.n, number(-3))])
  x = plain_value(a, 7, -3)
  y = plain_value(b, 7, -3)
  expect build(a).plus(build(b)).substituted(values) == number(x + y)
  expect build(a).minus(build(b)).substituted(values) == number(x - y)
  expect build(a).times(build(b)).substituted(values) == number(x * y)
}

test "division undoes multiplication, and notices a remainder" (a: Samples, b: Samples) {
  divisor = build(b)
  product = build(a).times(divisor)
  if not divisor.is_zero() { expect product.divided_by(divisor) == build(a) }
  if divisor.to_constant() is none { expect product.plus_int(1).divided_by(divisor) is none }
}

type HighPower = Int where 0 <= it <= 9
type Choices = Int where 1 <= it <= 30

// These are the divisions that give a run's step and its rule. A slow one runs out of time.
test "division is quick however many lengths were chosen" (
  powers: [HighPower; 2],
  choices: Choices,
) {
  factors = List.filled(powers[0], Symbol.m) + List.filled(powers[1], Symbol.n)
  rise = sum_of([Term { coefficient: whole(1), factors }])
  start =
    sum_of(List.filled_by(choices, k => Term { coefficient: whole(1), factors: [:choice(k)] }))
  step_count = variable(:n).minus(start)
  expect rise.divided_by(step_count) is none
  expect rise.times(variable(:j).minus(start)).divided_by(step_count) is none
  expect rise.times(step_count).divided_by(step_count) == rise
}

test "a polynomial is written as people write it" {
  n = variable(:n)
  expect variable(:j).minus(variable(:i)).plus_int(1).text() == "j - i + 1"
  expect n.times(n).times(variable(:m)).times_int(3).over(whole(2)).text() == "3mn^2/2"
  expect n.times_int(-1).plus_int(-1).text() == "-n - 1"
  expect n.minus(n).text() == "0"
  expect variable(:choice(0)).plus(variable(:choice(8))).text() == "p + p9"
}
