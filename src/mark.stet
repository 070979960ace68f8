// What one cell of a drawing can hold, and how each thing is spelled.
import scan
import unicode
import ./expression { Expression }
import ./fraction { Fraction, whole }
import ./polynomial { Polynomial, Symbol, Term, number }
import ./sum { Name, Sum }

// Runs are followed in reading order, so `down` and `right` lead from a run's start to its end.
pub table Direction | down: Int | right: Int {
  horizontal        | 0         | 1
  vertical          | 1         | 0
  diagonal          | 1         | 1
  antidiagonal      | 1         | -1
}

pub fn Direction.is_slanting(self) -> Bool { self is :diagonal | :antidiagonal }

pub type Mark = blank | entry(Expression<Polynomial>) | dots(Direction) | large_zero

// The names that have a plainly single subscript somewhere in a drawing. Any other name's subscript
// of two characters, as in a_{1n}, is two subscripts.
pub fn singly_subscripted(text: Str) -> Set<Char> {
  var scanner = scan.new(text), letters = Set<Char>()
  while scanner.next() is some(letter) {
    if scanner.eat("_") and read_script(edit scanner) is some(script) {
      if not script.has(',') and not may_be_pair(script) { letters.add(letter) }
    }
  }

  letters
}

fn may_be_pair(script: Str) -> Bool {
  script.size == 2 and script.bytes.all(byte => byte is '0'..='9' | 'm' | 'n')
}

// `singles` is what `singly_subscripted` returns for the word's drawing.
pub fn parse(word: Str, singles: Set<Char> = Set()) -> Mark? {
  match word {
    "" => :blank
    "O" => :large_zero
    "..." | "…" | "⋯" | "···" => :dots(:horizontal)
    ":" | "⋮" => :dots(:vertical)
    "\\" | "⋱" => :dots(:diagonal)
    "/" | "⋰" => :dots(:antidiagonal)
    else => :entry(expression.of_sum(try parse_entry(word.replace("−", "-"), singles)))
  }
}

const digits = ascii_set("0123456789")
const number_chars = ascii_set("0123456789.")

// Reads a sum of terms, such as n^2 - 3nx_1/2 + 0.5.
fn parse_entry(text: Str, singles: Set<Char>) -> Sum<Polynomial>? {
  var scanner = scan.new(text), named = List<sum.Term<Polynomial>>(), plain = List<Term>()
  while not scanner.is_at_end() {
    is_first = scanner.offset() == 0
    scanner.skip_while(" ")
    is_negative = scanner.eat("-")
    if not is_negative and not scanner.eat("+") and not is_first { return none }
    scanner.skip_while(" ")
    var term = try parse_term(edit scanner, singles)
    if is_negative { term.coefficient = term.coefficient.times_int(-1) }
    if term.names.is_empty() { plain.extend(term.coefficient.terms) } else { named.push(term) }
  }

  Sum { terms: named, plain: polynomial.sum_of(plain) }
}

fn parse_term(edit scanner: scan.Scanner, singles: Set<Char>) -> sum.Term<Polynomial>? {
  amount = scanner.eat_while(number_chars)
  if not amount.is_empty() and is_at_exponent(scanner) { return none }
  var coefficient = if amount.is_empty() { whole(1) } else { try fraction.parse(amount) }
  var factors = List<Symbol>()
  while parse_letter(edit scanner) is some(letter) {
    power = if scanner.eat("^") { try parse_power(edit scanner) } else { 1 }
    factors.grow_by(power, letter)
  }

  var names = List<Name>(), scripts = List<Polynomial>()
  while scanner.peek() is some(letter) and is_name(letter) {
    _ = scanner.next()
    subscripts = if scanner.eat("_") {
      try parse_subscripts(try read_script(edit scanner), singles.has(letter))
    } else {
      []
    }

    names.push(Name { letter, subscript_count: subscripts.size })
    scripts.extend(subscripts)
    scripts.push(
      if scanner.eat("^") { try parse_script(try read_script(edit scanner)) } else { number(1) }
    )
  }

  if amount.is_empty() and factors.is_empty() and names.is_empty() { return none }
  if scanner.eat("/") {
    divisor = try fraction.parse(scanner.eat_while(number_chars))
    if divisor.is_zero() { return none }
    coefficient = coefficient.over(divisor)
  }

  sum.Term { coefficient: polynomial.sum_of([Term { coefficient, factors }]), names, scripts }
}

// 1e-5 is meant as a number, so it mustn't be read as e minus 5.
fn is_at_exponent(scanner: scan.Scanner) -> Bool {
  var ahead = scanner
  (ahead.eat("e") or ahead.eat("E"))
    and (ahead.eat("-") or ahead.eat("+"))
    and not ahead.eat_while(digits).is_empty()
}

// Raised and lowered letters, such as ⁿ, are Latin too, but are neither capital nor small.
pub fn is_name(letter: Char) -> Bool {
  letter is not 'm' | 'n' | 'i' | 'j' | 'O'
    and unicode.script(letter) is :latin | :greek
    and unicode.category(letter) is :uppercase_letter | :lowercase_letter
}

// Returns what follows a _ or a ^, which is one character, or else what's in the braces.
fn read_script(edit scanner: scan.Scanner) -> Text? {
  if not scanner.eat("\{") { return "{try scanner.next()}" }
  script = scanner.eat_until('}')
  if scanner.eat("}") { script.trim() } else { none }
}

fn parse_subscripts(script: Str, is_single: Bool) -> List<Polynomial>? {
  if may_be_pair(script) and not is_single {
    return [try parse_script(script[..1]), try parse_script(script[1..])]
  }

  (first, some(second)) = script.cut(',') else return [try parse_script(script)]
  [try parse_script(first.trim()), try parse_script(second.trim())]
}

// A subscript or a power is an entry without names. So it has no braces, and can't nest.
fn parse_script(text: Str) -> Polynomial? {
  if text.is_empty() or text.chars.any(letter => is_name(letter)) { return none }
  (try parse_entry(text, Set())).plain
}

fn parse_letter(edit scanner: scan.Scanner) -> Symbol? {
  if scanner.eat("m") { :m } else if scanner.eat("n") { :n } else { none }
}

// A power of m or n is one digit, so that a few characters can't ask for a number that fills the
// memory.
fn parse_power(edit scanner: scan.Scanner) -> Int? {
  power = try scanner.eat_while(digits).to_int()
  if 1 <= power <= 9 { power } else { none }
}
