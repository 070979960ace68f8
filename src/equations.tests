import ./polynomial { number }

type Index = Int where 0 <= it < 5
data Row { a: i8, x: Index, b: i8, y: Index }

test "every equation holds once it has been added" (rows: List<Row>) {
  // The right sides are chosen so that there's a solution, in which each unknown is its own index.
  sides = rows.map(
    row => (
      variable(:unknown(row.x)).times_int(row.a).plus(variable(:unknown(row.y)).times_int(row.b)),
      number(row.x * row.a + row.y * row.b),
    )
  )
  var equations = Equations.new()
  for (left, right) in sides { equations.equate(left, right) }
  for (left, right) in sides { expect equations.reduce(left) == right }
}

test "unknowns are written in terms of the size" {
  x = variable(:unknown(0))
  y = variable(:unknown(1))
  var equations = Equations.new()
  equations.equate(x.plus(y), variable(:n).plus_int(1))
  step = equations.step_for(x, y) else panic("it's new")
  equations.apply(step)
  expect equations.is_fixed(x.minus(y)) and not equations.is_fixed(x)
  expect equations.reduce(y).text() == "n/2 + 1/2"
  expect equations.step_for(y, x) is none
}
