// A term with one name. The last of the scripts is its power.
fn term(coefficient: Int, letter: Char, scripts: [Int] = [1]) -> Term<Fraction> {
  Term {
    coefficient: whole(coefficient),
    names: [Name { letter, subscript_count: scripts.size - 1 }],
    scripts: scripts.map(script => whole(script)),
  }
}

fn value_of(take terms: List<Term<Fraction>>, plain: Int = 0) -> Value {
  Sum {
    terms: added_up(terms, (a, b) => a.plus(b), number => number.is_zero()),
    plain: whole(plain),
  }
}

fn printed(take terms: List<Term<Fraction>>, plain: Int = 0) -> Text {
  cell_text(value_of(terms, plain), in_decimals: false)
}

test "coefficients and powers of 1 aren't printed, but a power of 0 is" {
  expect printed([term(1, 'x'), term(-1, 'λ', [2]), term(11, 'y', [0])]) == "x-λ^2+11y^0"
}

test "a subscript or a power is in braces if it's longer than one character" {
  expect printed([term(1, 'a', [9, 9])]) == "a_9^9"
  expect printed([term(1, 'a', [10, -1])]) == `a_{10}^{-1}`
  expect printed([term(1, 'a', [1, 2, 1])]) == `a_{1,2}`
}

test "the plain part comes last, or first if that avoids a leading minus" {
  expect printed([term(1, 'x'), term(-1, 'y')], 2) == "x-y+2"
  expect printed([term(-1, 'x'), term(1, 'y')], 2) == "2-x+y"
  expect printed([term(-1, 'x')], -2) == "-x-2"
  expect printed([term(-1, 'x')]) == "-x"
  expect printed([], -2) == "-2"
}

test "names come before a divisor, unless the coefficient is a decimal" {
  fractions = [(3, 2, 'a'), (-1, 4, 'b'), (1, 3, 'c')].map(((top, bottom, letter)) => Term {
    ..term(1, letter),
    coefficient: whole(top).over(whole(bottom)),
  })

  expect cell_text(value_of(fractions), in_decimals: false) == "3a/2-b/4+c/3"
  expect cell_text(value_of(fractions), in_decimals: true) == "1.5a-0.25b+c/3"
}

test "terms that differ only in their coefficients are added up where the first one stood" {
  expect printed([term(0, 'a'), term(1, 'b'), term(2, 'a')]) == "2a+b"
  expect printed([term(1, 'a'), term(-1, 'a')]) == "0"
  expect printed([term(1, 'a'), term(1, 'a', [2]), term(1, 'a', [1, 1])]) == "a+a^2+a_1"
}

type Tiny = Int where -1 <= it <= 1
data Sample { coefficient: Tiny, is_greek: Bool, subscript: Tiny?, power: Tiny }
type Samples = List<Sample> where it.size <= 4

fn Sample.term(self) -> Term<Fraction> {
  letter = if @is_greek { 'α' } else { 'a' }
  if @subscript is some(subscript) {
    term(@coefficient, letter, [subscript, @power])
  } else {
    term(@coefficient, letter, [@power])
  }
}

test "adding up keeps each term's total, in one term unless it's 0" (samples: Samples) {
  added = value_of(samples.map(sample => sample.term())).terms
  for sample in samples {
    same = samples.filter(other => Sample { ..other, coefficient: sample.coefficient } == sample)
    total = same.sum(other => Int(other.coefficient))
    expected = Term { ..sample.term(), coefficient: whole(total) }
    found =
      added.filter(other => other.names == expected.names and other.scripts == expected.scripts)
    if total == 0 { expect found == [] } else { expect found == [expected] }
  }
}

test "values are equal just when they print the same" (a: Samples, b: Samples, plain: Tiny) {
  first = value_of(a.map(sample => sample.term()))
  second =
    value_of(a.reversed().map(sample => sample.term()) + b.map(sample => sample.term()), plain)
  expect (first == second)
    == (cell_text(first, in_decimals: false) == cell_text(second, in_decimals: false))
}
