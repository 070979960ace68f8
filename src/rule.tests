import ./request { with_n }

fn parsed(text: Str) -> Polynomial {
  some(:entry(value)) = mark.parse(text) else panic("it's an entry")
  value.numbers[0]
}

fn point(row: Str, column: Str, value: Str) -> Point {
  Point { at: Position { row: parsed(row), column: parsed(column) }, value: parsed(value) }
}

test "a run's rule is as simple as its ends allow" {
  expect between(point("1", "1", "7"), point("n", "n", "7"), :diagonal).text() == "7"
  expect between(point("1", "n", "n"), point("n", "n", "1"), :vertical).text() == "n - i + 1"
  expect between(point("1", "1", "0"), point("1", "n", "1"), :horizontal).text()
    == "(j - 1)/(n - 1)"
}

test "a run steps evenly from one end to the other" (first: i16, last: i16, extra: u8) {
  n = Int(extra) + 2
  plane =
    between(point("1", "n", "{first}"), point("n", "1", "{last}"), :antidiagonal).plane(with_n(n))
  for k in 0..n {
    value = plane.at(Cell { row: 1 + k, column: n - k })
    expect value.times(whole(n - 1)) == whole(first * (n - 1 - k) + last * k)
  }
}

test "three points give a rule, unless they're in line" {
  corner = point("1", "1", "1")
  far = point("n", "n", "1")
  step_counts = [parsed("n-1")]
  expect through(corner, point("1", "n", "n"), far, with_n(5), step_counts)?.text() == "j - i + 1"
  expect through(corner, point("1", "n", "0"), far, with_n(5), step_counts)?.text()
    == "(n + i - j - 1)/(n - 1)"
  expect through(corner, point("2", "2", "5"), far, with_n(5), step_counts) is none
}

test "each half of a rule is in parentheses unless it's one letter or a multiple of one" {
  expect Rule { numerator: parsed("2n"), denominator: parsed("m") }.text() == "2n/m"
  expect Rule { numerator: parsed("n/2"), denominator: parsed("mn") }.text() == "(n/2)/(mn)"
}
