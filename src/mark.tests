fn entry_text(word: Str) -> Text? {
  if parse(word) is some(:entry(value)) { expression.text(value) } else { none }
}

test "each kind of dots has a plain spelling and a typeset one" {
  expect parse(each("...", "…", "⋯", "···")) == :dots(:horizontal)
  expect parse(each(":", "⋮")) == :dots(:vertical)
  expect parse(each("\\", "⋱")) == :dots(:diagonal)
  expect parse(each("/", "⋰")) == :dots(:antidiagonal)
}

test "an entry is a number, or a sum of terms in m and n" {
  expect entry_text("-12") == "-12"
  expect entry_text("−3/6") == "-1/2"
  expect entry_text("0.25") == "1/4"
  expect entry_text("1-n+n^2") == "n^2 - n + 1"
  expect entry_text("nm - 3n/2") == "mn - 3n/2"
}

test "anything else isn't a mark" {
  expect parse(each("x", "-", "1+", "1 2", "1/0", "1/n", "1/2n", "n2", "n^", "n^10", "..", "--1"))
    is none
}

test "an entry reads back as it's printed" (a: i16, b: i16, c: i16, divisor: u8) {
  value = polynomial.sum_of([
    Term { coefficient: whole(a), factors: [:n, :n, :m] },
    Term { coefficient: whole(b), factors: [:n] },
    Term { coefficient: whole(c), factors: [] },
  ]).over(whole(Int(divisor) + 1))
  expect parse(value.text()) == :entry(expression.plain(value))
}
