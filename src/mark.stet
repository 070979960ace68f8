// What one cell of a drawing can hold, and how each thing is spelled.
import scan
import ./expression { Expression }
import ./fraction { Fraction, whole }
import ./polynomial { Polynomial, Symbol, Term }

// Runs are followed in reading order, so `down` and `right` lead from a run's start to its end.
pub table Direction | down: Int | right: Int {
  horizontal        | 0         | 1
  vertical          | 1         | 0
  diagonal          | 1         | 1
  antidiagonal      | 1         | -1
}

pub fn Direction.is_slanting(self) -> Bool { self is :diagonal | :antidiagonal }

pub type Mark = blank | entry(Expression<Polynomial>) | dots(Direction) | large_zero

pub fn parse(word: Str) -> Mark? {
  match word {
    "" => :blank
    "O" => :large_zero
    "..." | "…" | "⋯" | "···" => :dots(:horizontal)
    ":" | "⋮" => :dots(:vertical)
    "\\" | "⋱" => :dots(:diagonal)
    "/" | "⋰" => :dots(:antidiagonal)
    else => :entry(expression.plain(try parse_entry(word.replace("−", "-"))))
  }
}

const digits = ascii_set("0123456789")
const number_chars = ascii_set("0123456789.")

// Reads a sum of terms, such as n^2 - 3n/2 + 0.5.
fn parse_entry(text: Str) -> Polynomial? {
  var scanner = scan.new(text), terms = List<Term>()
  while not scanner.is_at_end() {
    scanner.skip_while(" ")
    is_negative = scanner.eat("-")
    if not is_negative and not scanner.eat("+") and not terms.is_empty() { return none }
    scanner.skip_while(" ")
    var term = try parse_term(edit scanner)
    if is_negative { term.coefficient = term.coefficient.negated() }
    terms.push(term)
  }

  polynomial.sum_of(terms)
}

fn parse_term(edit scanner: scan.Scanner) -> Term? {
  amount = scanner.eat_while(number_chars)
  var coefficient = if amount.is_empty() { whole(1) } else { try fraction.parse(amount) }
  var factors = List<Symbol>()
  while parse_letter(edit scanner) is some(letter) {
    power = if scanner.eat("^") { try parse_power(edit scanner) } else { 1 }
    factors.grow_by(power, letter)
  }

  if amount.is_empty() and factors.is_empty() { return none }
  if scanner.eat("/") {
    divisor = try fraction.parse(scanner.eat_while(number_chars))
    if divisor.is_zero() { return none }
    coefficient = coefficient.over(divisor)
  }

  Term { coefficient, factors }
}

fn parse_letter(edit scanner: scan.Scanner) -> Symbol? {
  if scanner.eat("m") { :m } else if scanner.eat("n") { :n } else { none }
}

// A power is one digit, so that a few characters can't ask for a number that fills the memory.
fn parse_power(edit scanner: scan.Scanner) -> Int? {
  power = try scanner.eat_while(digits).to_int()
  if 1 <= power <= 9 { power } else { none }
}
