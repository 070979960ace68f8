// Polynomials with exact coefficients. Entries, positions, run lengths and rules are all written in
// them, so that they can be worked out once for every size.
import ./fraction { Fraction, whole }

pub type Symbol =
  | m
  | n
  | choice(Size)  // A run length that the size doesn't settle.
  | i
  | j
  | unknown(Size)  // Something that's still to be solved for.

// Letters are printed in this order. An equation is solved for its last symbol, and a division is
// led by it.
table rank(symbol: Symbol) -> (Int, Int) {
  :m              => (0, 0)
  :n              => (1, 0)
  :choice(index)  => (2, index)
  :i              => (3, 0)
  :j              => (4, 0)
  :unknown(index) => (5, index)
}

pub Symbol is Shown {
  fn text(self) -> Text {
    match self {
      :m => "m"
      :n => "n"
      :choice(index) if index < 8 => "pqrstuvw"[index..index + 1]
      :choice(index) => "p{index + 1}"
      :i => "i"
      :j => "j"
      :unknown(index) => "x{index}"
    }
  }
}

// The factors are sorted, and a power repeats its symbol.
pub data Term { coefficient: Fraction, factors: List<Symbol> }

// Like terms are combined, none is zero, and the highest powers come first. So `==` compares
// values.
pub type Polynomial { pub readonly terms: List<Term> }

pub fn sum_of(take terms: List<Term>) -> Polynomial {
  for edit term in terms { term.factors.sort_by(rank) }
  terms.sort_by(term => (-term.factors.size, term.factors.map(rank)))
  var combined = List<Term>()
  for term in take terms {
    if edit combined.last() is some(last) and last.factors == term.factors {
      last.coefficient = last.coefficient.plus(term.coefficient)
    } else {
      combined.push(term)
    }
  }

  combined.retain(term => not term.coefficient.is_zero())
  Polynomial { terms: combined }
}

pub fn constant(value: Fraction) -> Polynomial {
  sum_of([Term { coefficient: value, factors: [] }])
}

pub fn number(value: Int) -> Polynomial { constant(whole(value)) }

pub fn variable(symbol: Symbol) -> Polynomial {
  sum_of([Term { coefficient: whole(1), factors: [symbol] }])
}

pub fn Polynomial.is_zero(self) -> Bool { @terms.is_empty() }

// Returns none if it depends on any symbol.
pub fn Polynomial.to_constant(self) -> Fraction? {
  match @terms {
    [] => whole(0)
    [only] if only.factors.is_empty() => only.coefficient
    else => none
  }
}

pub fn Polynomial.mentions(self, symbol: Symbol) -> Bool {
  @terms.any(term => term.factors.has(symbol))
}

// Returns the symbols that it depends on, in order.
pub fn Polynomial.symbols(self) -> List<Symbol> {
  var symbols = @terms.flat_map(term => term.factors).sorted_by(rank)
  symbols.dedup()
  symbols
}

// Returns the coefficient of the term that has just these factors.
pub fn Polynomial.coefficient(self, factors: [Symbol]) -> Fraction {
  term = @terms.first_where(term => term.factors == factors) else return whole(0)
  term.coefficient
}

pub fn Polynomial.plus(take self, other: Polynomial) -> Polynomial { sum_of(@terms + other.terms) }

pub fn Polynomial.plus_int(take self, amount: Int) -> Polynomial { @plus(number(amount)) }
pub fn Polynomial.minus(take self, other: Polynomial) -> Polynomial { @plus(other.times_int(-1)) }
pub fn Polynomial.times_int(self, factor: Int) -> Polynomial { @times(number(factor)) }

pub fn Polynomial.times(self, other: Polynomial) -> Polynomial {
  sum_of(@terms.flat_map(a => other.terms.map(b => Term {
    coefficient: a.coefficient.times(b.coefficient),
    factors: a.factors + b.factors,
  })))
}

pub fn Polynomial.over(self, divisor: Fraction) -> Polynomial {
  require not divisor.is_zero()

  @times(constant(whole(1).over(divisor)))
}

// Returns none if the division leaves a remainder.
pub fn Polynomial.divided_by(self, divisor: Polynomial) -> Polynomial? {
  leading = try divisor.leading_term()
  var rest = self, quotient = List<Term>()
  while rest.leading_term() is some(term) {
    var factors = term.factors
    for symbol in leading.factors { _ = factors.remove(try factors.find(symbol)) }
    part = Term { coefficient: term.coefficient.over(leading.coefficient), factors }
    rest = rest.minus(sum_of([part]).times(divisor))
    quotient.push(part)
  }

  sum_of(quotient)
}

// The term with the highest powers of the last symbols. Those never have high powers, as m and n
// may, so a division that's led by them takes few steps.
fn Polynomial.leading_term(self) -> Term? {
  try @terms.max_by(term => term.factors.reversed().map(rank))
}

// Replaces every symbol that has a value, all at once.
pub fn Polynomial.substituted(self, values: Map<Symbol, Polynomial>) -> Polynomial {
  sum_of(@terms.flat_map(term => {
    var product = constant(term.coefficient)
    for symbol in term.factors {
      product = product.times(values.get(symbol) else variable(symbol))
    }

    product.terms
  }))
}

// Writes a term without its sign, as in 3mn^2/2. Any names go before the divisor.
fn Term.unsigned_text(self, names: Str) -> Text {
  amount = @coefficient.abs()
  var text = amount.numerator.decimal()
  if text == "1" and not (@factors.is_empty() and names.is_empty()) { text = "" }
  for power in @factors.chunks_by(symbol => symbol) {
    text.add(if power.size == 1 { "{power[0]}" } else { "{power[0]}^{power.size}" })
  }

  text.add(names)
  if amount.is_whole() { text } else { "{text}/{amount.denominator}" }
}

// Writes this times some names, multiplied out, as in nx - x.
pub fn Polynomial.text_times(self, names: Str) -> Text {
  if @is_zero() { return "0" }

  // People write j - i, and not -i + j.
  first = @terms.find_where(term => not term.coefficient.is_negative()) else 0
  sign = if @terms[first].coefficient.is_negative() { "-" } else { "" }
  var text = "{sign}{@terms[first].unsigned_text(names)}"
  for index, term in @terms {
    if index == first { continue }
    text.add(if term.coefficient.is_negative() { " - " } else { " + " })
    text.add(term.unsigned_text(names))
  }

  text
}

pub Polynomial is Shown {
  fn text(self) -> Text { @text_times("") }
}
