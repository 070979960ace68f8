type Denominator = i16 where it != 0

fn ratio(numerator: Int, denominator: Int) -> Fraction { whole(numerator).over(whole(denominator)) }

test "a fraction is written in lowest terms, with its sign in front" {
  expect ratio(6, -4).text() == "-3/2"
  expect ratio(-6, -3).text() == "2"
  expect ratio(0, -7) == whole(0)
}

test "arithmetic follows the school rules" (a: i16, b: Denominator, c: i16, d: Denominator) {
  x = ratio(a, b)
  y = ratio(c, d)
  expect x.plus(y) == ratio(Int(a) * d + Int(c) * b, Int(b) * d)
  expect x.minus(y) == ratio(Int(a) * d - Int(c) * b, Int(b) * d)
  expect x.times(y) == ratio(Int(a) * c, Int(b) * d)
  if c != 0 { expect x.over(y).times(y) == x }
}

test "numbers are read exactly, however long" {
  expect parse("0.250") == ratio(1, 4)
  huge = parse("100000000000000000000000") else panic("it's a number")
  expect huge.plus(whole(1)).text() == "100000000000000000000001"
  expect huge.to_int() is none
  expect parse(each("", ".", "1.", ".5", "1.2.3", "-1", "+1", "1e3")) is none
}

test "decimals are written only where they're exact" {
  expect ratio(-1, 40).decimal_text() == "-0.025"
  expect ratio(201, 2).decimal_text() == "100.5"
  expect ratio(1, 6).decimal_text() == "1/6"
  expect whole(100).decimal_text() == "100"
}
