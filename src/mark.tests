fn entry_text(word: Str) -> Text? {
  if parse(word) is some(:entry(value)) { expression.text(value) } else { none }
}

test "each kind of dots has a plain spelling and a typeset one" {
  expect parse(each("...", "…", "⋯", "···")) == :dots(:horizontal)
  expect parse(each(":", "⋮")) == :dots(:vertical)
  expect parse(each("\\", "⋱")) == :dots(:diagonal)
  expect parse(each("/", "⋰")) == :dots(:antidiagonal)
}

test "an entry is a number, or a sum of terms in m and n" {
  expect entry_text("-12") == "-12"
  expect entry_text("−3/6") == "-1/2"
  expect entry_text("0.25") == "1/4"
  expect entry_text("1-n+n^2") == "n^2 - n + 1"
  expect entry_text("nm - 3n/2") == "mn - 3n/2"
}

test "names follow a term's coefficient, and come before any divisor" {
  for entry in ["λ", "-c_0", "nx_1y_1", "3a/2", "n^2Ω", "1 - λ", "k_1 + k_2", "xx + yx + xy"] {
    expect entry_text(entry) == entry
  }

  expect entry_text("0.5x") == "x/2"
  expect entry_text("1+p") == "p + 1"
}

test "a name may have one or two subscripts, and then a power" {
  for entry in ["a_n", `a_{n,n-1}`, `x_2^{n-1}`, `a_{-1}^{10}`, "x^0", "x^ny_m", `a_{n^2/2}`] {
    expect entry_text(entry) == entry
  }

  expect entry_text(`a_{ 1, n − 1 }^{1}`) == `a_{1,n-1}`
}

test "terms that differ only in their coefficients are added up" {
  expect entry_text("a+b-a+2a^1+0c") == "2a + b"
  expect parse(each("a-a", `a_{n+1}-a_{1+n}`)) == parse("0")
  expect parse("nw-w") is some(:entry(value)) and value.form.size == 1
}

test "a name is a Latin or Greek letter, other than m, n, i, j and O" {
  expect parse(each("o", "M", "J", "ϕ", "â")) is some(:entry(value)) and value.form.size == 1
  expect parse(each("i", "2j", "2O", "O_1", "n_1", "ж", "xⁿ", "aₙ", "∞")) is none
}

test "a name that's written any other way isn't read" {
  expect parse(each("x2", "xn", "1/2x", "x/2y", "1/x", "x y", "x^2_1", "x_1_2", "x^2^3")) is none
  expect parse(each("a_", "a_12", "a_1n", "x^10", "x^-1", "a_k", "a_i", "a_,", "a_ ")) is none
  expect parse(each(`a_{}`, `a_{1`, `a_{1,}`, `a_{1,2,3}`, `x^{1,2}`, `a_{b_{1}}`, `x^{k-k}`))
    is none
  expect parse(`n^{2}`) is none
}

test "a number with an exponent isn't taken for a sum with e in it" {
  expect parse(each("1e-5", "1e5", "2.5E+3", "x+1e−5", "1e-5x", `a_{1e-5}`)) is none
  for entry in ["e - 5", "2e - 5", "2e - n", "2e_1 - 5"] { expect entry_text(entry) == entry }
  expect parse(each("e-5", "ne-5", "2e-n", "2f+3e")) is some(:entry(_))
}

test "anything else isn't a mark" {
  expect parse(each("i", "-", "1+", "1 2", "1/0", "1/n", "1/2n", "n2", "n^", "n^10", "..", "--1"))
    is none
}

test "an entry reads back as it's printed" (a: i16, b: i16, c: i16, divisor: u8) {
  value = polynomial.sum_of([
    Term { coefficient: whole(a), factors: [:n, :n, :m] },
    Term { coefficient: whole(b), factors: [:n] },
    Term { coefficient: whole(c), factors: [] },
  ]).over(whole(Int(divisor) + 1))
  expect parse(value.text()) == :entry(expression.plain(value))
}
