// An entry taken apart into its names and its numbers, so that each number can step on its own.
import ./fraction { Fraction }
import ./polynomial { Polynomial, Symbol }
import ./sum { Name, Sum, Term, Value }

// The names in each named term.
pub type Form = List<List<Name>>

// The numbers are the plain part, and then each term's coefficient, subscripts and powers.
pub data Expression<T> { form: Form, numbers: List<T> }

pub fn plain<T>(take number: T) -> Expression<T> { Expression { form: [], numbers: [number] } }

pub fn of_sum(take written: Sum<Polynomial>) -> Expression<Polynomial> {
  var result = plain(written.plain)
  for term in sum.added_up(written.terms, (a, b) => a.plus(b), number => number.is_zero()) {
    result.form.push(term.names)
    result.numbers.push(term.coefficient)
    result.numbers.extend(term.scripts)
  }

  result
}

// The form settles how many numbers there are. Comparing that too tells the prover so.
pub fn Expression.is_like<T, U>(self, other: Expression<U>) -> Bool {
  @form == other.form and @numbers.size == other.numbers.size
}

pub fn Expression.map<T, U>(self, change: fn(T) -> U) -> Expression<U> {
  Expression { form: @form, numbers: @numbers.map(change) }
}

// Puts the numbers back among the names, without adding up any terms.
pub fn Expression.to_sum<T: Copy>(take self) -> Sum<T> {
  claim every term in result.terms { (old @form).has(term.names) }
  claim identical(result.plain, (old @numbers)[0])

  var terms = List<Term<T>>(), first = 1
  terms.reserve(@form.size)
  for names in @form {
    end = first + 1 + names.sum(name => name.subscript_count + 1)
    terms.push(Term { coefficient: @numbers[first], names, scripts: copy @numbers[first + 1..end] })
    first = end
  }

  Sum { terms, plain: @numbers.swap_remove(0) }
}

// Says what each of the numbers is, for a message.
pub fn Expression.roles(self) -> List<Text> {
  var roles: List<Text> = ["the plain part"]
  for names in @form {
    roles.push("the coefficient of {names.map(name => "{name.letter}").join("")}")
    for name in names {
      roles.grow_by(name.subscript_count, "a subscript of {name.letter}")
      roles.push("the power of {name.letter}")
    }
  }

  roles
}

pub fn value_of(take exact: Expression<Fraction>) -> Value {
  // Adding up makes no new names, and leaves the plain part alone.
  claim every term in result.terms { (old exact).form.has(term.names) }
  claim result.plain == (old exact).numbers[0]

  Sum { terms, plain } = take exact.to_sum()
  Sum { terms: sum.added_up(terms, (a, b) => a.plus(b), number => number.is_zero()), plain }
}

// Whether a value is what some names and numbers add up to. Without names, it's just the number.
pub spec fn is_value_of(value: Value, exact: Expression<Fraction>) -> Bool {
  exact.numbers.size > 0
    and value.plain == exact.numbers[0]
    and (every term in value.terms { exact.form.has(term.names) })
    and (exact.form.size == 0 or (value_of(exact) returns _ and value_of(exact) == value))
}

// Whether this is reached by `taken` steps from `first`, where `step_count` equal ones reach
// `last`.
pub spec fn is_in_step(
  exact: Expression<Fraction>,
  first: Expression<Fraction>,
  last: Expression<Fraction>,
  taken: Int,
  step_count: Int,
) -> Bool {
  exact.is_like(first) and exact.is_like(last) and every k, number in exact.numbers {
    number.is_in_step(first.numbers[k], last.numbers[k], taken, step_count)
  }
}

// Whether these have the same names, and the same numbers in any terms.
pub spec fn is_same(exact: Expression<Fraction>, other: Expression<Fraction>) -> Bool {
  exact.is_like(other) and every k, number in exact.numbers {
    number.is_ratio(other.numbers[k].top(), other.numbers[k].bottom())
  }
}

pub fn is_zero(entry: Expression<Polynomial>) -> Bool {
  entry.form.is_empty() and entry.numbers.all(number => number.is_zero())
}

// Replaces the symbols in every number, and adds up the terms again.
pub fn substituted(
  entry: Expression<Polynomial>,
  values: Map<Symbol, Polynomial>,
) -> Expression<Polynomial> {
  of_sum(entry.map(number => number.substituted(values)).to_sum())
}

// Writes an entry as it's printed in a rule.
pub fn text(entry: Expression<Polynomial>) -> Text {
  entry.to_sum().written(" ", (number, names) => number.text_times(names))
}
