// Sums of named terms, such as 3a_{1,2}x^4/2 + 1, as they're read and printed. T is the type of
// their numbers.
import ./fraction { Fraction, whole }

pub data Name { letter: Char, subscript_count: Size }

// `scripts` has the first name's subscripts and then its power, then the second's, and so on.
pub data Term<T> { coefficient: T, names: List<Name>, scripts: List<T> }

pub data Sum<T> { terms: List<Term<T>>, plain: T }

// What a cell of the matrix holds. Its terms are added up, so `==` says if two print the same.
pub type Value = Sum<Fraction>

pub spec fn is_zero(value: Value) -> Bool { value.terms.size == 0 and value.plain.top() == 0 }

pub spec fn is_whole_in_scripts(value: Value) -> Bool {
  every term in value.terms {
    every script in term.scripts { script.bottom() == 1 }
  }
}

// Whether every subscript and power is a whole number.
pub fn has_whole_scripts(value: Value) -> Bool {
  claim if result { is_whole_in_scripts(value) }

  value.terms.all(term => term.scripts.all(script => script.is_whole()))
}

// Adds each term to the first that differs from it only in its coefficient, and drops any that
// comes to zero.
pub fn added_up<T: Equal + Copy + Owned>(
  take terms: List<Term<T>>,
  add: fn(T, T) -> T,
  is_dropped: fn(T) -> Bool,
) -> List<Term<T>> {
  claim every term in result {
    any given in old terms { given.names == term.names }
  }

  var added = List<Term<T>>()
  added.reserve(terms.size)
  for term in take terms {
    if added.find_where(other => other.names == term.names and other.scripts == term.scripts)
        is some(at) {
      added[at].coefficient = add(added[at].coefficient, term.coefficient)
    } else {
      added.push(term)
    }
  }

  added.retain(term => not is_dropped(term.coefficient))
  added
}

// `write` writes a number times some names, of which there may be none. `gap` goes on each side of
// the signs between terms.
pub fn Sum.written(self, gap: Str, write: fn(T, Str) -> Text) -> Text {
  plain = write(@plain, "")
  if @terms.is_empty() { return plain }
  var parts = @terms.map(term => write(term.coefficient, term.names_text(write)))
  if plain != "0" {
    avoids_minus = parts[0].starts_with("-") and not plain.starts_with("-")
    parts.insert(if avoids_minus { 0 } else { parts.size }, plain)
  }

  var text = copy parts[0]
  for part in parts[1..] {
    sign = if part.starts_with("-") { "-" } else { "+" }
    text.add("{gap}{sign}{gap}{part.trim_prefix("-")}")
  }

  text
}

fn Term.names_text(self, write: fn(T, Str) -> Text) -> Text {
  scripts = @scripts.map(script => write(script, "").replace(" ", ""))
  var text = "", first = 0
  for name in @names {
    power = first + name.subscript_count
    text.push_char(name.letter)
    if name.subscript_count > 0 { text.add("_{braced(scripts[first..power].join(","))}") }
    if scripts[power] != "1" { text.add("^{braced(scripts[power])}") }
    first = power + 1
  }

  text
}

fn braced(script: Str) -> Text {
  if script.size == 1 { script } else { "\{{script}}" }
}

// Writes a value as it's printed in a cell, with no spaces.
pub fn cell_text(value: Value, in_decimals: Bool) -> Text {
  value.written("", (number, names) => {
    amount = if in_decimals { number.decimal_text() } else { number.text() }
    if names.is_empty() { return amount }
    (top, bottom) = amount.cut('/')
    coefficient = if top is "1" | "-1" { top[..top.size - 1] } else { top }
    if bottom is some(divisor) { "{coefficient}{names}/{divisor}" } else { "{coefficient}{names}" }
  })
}
