import ./fraction { whole }
import ./polynomial { number, variable }
import ./request { with_n }
import ./sum { Name }

// The numbers are the plain part, and then the coefficient, subscript and power of x.
fn anchor(row: Polynomial, column: Polynomial, numbers: [Polynomial]) -> Anchor {
  Anchor {
    at: Position { row, column },
    value: Expression { form: [[Name { letter: 'x', subscript_count: 1 }]], numbers },
  }
}

test "each number has a rule of its own" {
  (zero, one, n) = (number(0), number(1), variable(:n))
  corner = anchor(one, one, [zero, one, one, zero])
  right = anchor(one, n, [zero, one, one, n.plus_int(-1)])
  below = anchor(n, one, [zero, one, n, zero])
  expect between(corner, below, :vertical).text() == "x_i^0"
  expect through(corner, right, corner, with_n(5), []) is none

  powers = through(corner, right, below, with_n(5), []) else panic("they aren't in line")
  expect powers.text() == `x_i^{j-1}`
  expect powers.pattern(with_n(5)).at(Cell { row: 2, column: 4 })
    == Expression { form: corner.value.form, numbers: [0, 1, 2, 3].map(k => whole(k)) }
}

test "names come before a divisor that has a letter in it" {
  (zero, one, n) = (number(0), number(1), variable(:n))
  first = anchor(one, one, [zero, one, one, one])
  expect between(first, anchor(one, n, [one, number(2), number(2), one]), :horizontal).text()
    == `(n + j - 2)x_{(n+j-2)/(n-1)}/(n - 1) + (j - 1)/(n - 1)`
}
