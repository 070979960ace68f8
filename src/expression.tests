import ./polynomial { number, variable }

// A coefficient times a with one subscript.
fn term(coefficient: Polynomial, subscript: Polynomial) -> Term<Polynomial> {
  Term {
    coefficient,
    names: [Name { letter: 'a', subscript_count: 1 }],
    scripts: [subscript, number(1)],
  }
}

fn entry(take terms: List<Term<Polynomial>>, plain_part: Int = 0) -> Expression<Polynomial> {
  of_sum(Sum { terms, plain: number(plain_part) })
}

test "an entry's numbers are its plain part, coefficients, subscripts and powers" {
  expect entry([term(number(2), number(3)), term(number(4), number(5))], 7).numbers
    == [7, 2, 3, 1, 4, 5, 1].map(each_one => number(each_one))
}

test "entries are alike if they have the same names, whatever their numbers" {
  first = entry([term(number(1), number(1))])
  expect first.is_like(entry([term(variable(:n), variable(:m))], 7))
  expect not first.is_like(plain(number(1)))
  expect not first.is_like(entry([term(number(1), number(1)), term(number(1), number(2))]))
}

test "terms are added up when they're read, and again once letters are put in" {
  (m, n) = (variable(:m), variable(:n))
  expect entry([term(n, m), term(number(-1), m)]).form.size == 1

  difference = entry([term(number(1), m), term(number(-1), n)])
  expect not is_zero(difference)
  expect is_zero(substituted(difference, Map.of_pairs([(Symbol.m, n)])))

  at_size = difference.map(each_one => each_one.to_constant() else fraction.whole(4))
  expect value_of(at_size) == value_of(plain(fraction.whole(0)))
}

test "in a rule, a coefficient is multiplied out, and braces hold no spaces" {
  n = variable(:n)
  expect text(entry([term(n.over(fraction.whole(2)).plus_int(-1), n.plus_int(1))], -3))
    == `na_{n+1}/2 - a_{n+1} - 3`
  expect text(entry([term(number(-1), n)], 1)) == "1 - a_n"
  expect text(plain(n.plus_int(-1))) == "n - 1"
}
