// The size that the user asks for, and what it makes of the letters in a shape.
import ./drawing { Drawing }
import ./expression { Expression }
import ./fraction { Fraction }
import ./polynomial { Polynomial, Symbol, number }
import ./refusal { Refusal }
import ./shape { Shape }

// The owner's limit on a side or a length, since each row and each column takes memory.
pub const max_count = 1_000_000
pub type Count = Int where 1 <= it <= max_count

// One number gives both m and n, and the drawing decides the rest.
pub type Dimensions = letters(Count) | exactly(rows: Count, columns: Count)

pub Dimensions is Shown {
  fn text(self) -> Text {
    match self {
      :letters(n) => "{n}"
      :exactly(rows, columns) => "{rows}x{columns}"
    }
  }
}

pub Dimensions is FromText {
  misfit = "must be a number from 1 to 1000000, or two of them as in 3x5"

  fn read(text: Str) -> Dimensions? {
    (first, second) = text.cut('x')
    rows = try Count.of(try first.parse_digits(10))
    columns = second else return :letters(rows)
    :exactly(rows, try Count.of(try columns.parse_digits(10)))
  }
}

// `lengths` gives the choices by name.
pub data Request { size: Dimensions, lengths: List<(Text, Count)> = [] }

// A number for each letter that a shape uses.
pub type Letters { pub readonly values: Map<Symbol, Polynomial> }

// The value mustn't mention i or j.
pub fn Letters.evaluate(self, value: Polynomial) -> Fraction {
  value.substituted(@values).to_constant() else panic("every letter has a number")
}

pub fn Letters.evaluate_each(self, entry: Expression<Polynomial>) -> Expression<Fraction> {
  claim result.is_like(entry)
  claim every k, exact in result.numbers { exact == @evaluate(entry.numbers[k]) }

  Expression { form: entry.form, numbers: entry.numbers.map(value => @evaluate(value)) }
}

// Just m and n, which are all that a shape's sides are written in.
pub fn Dimensions.side_letters(self, shape: Shape) -> Letters {
  (m, n) = match self {
    :letters(n) => (n, n)
    :exactly(rows, columns) => (rows, if shape.width.mentions(:n) { columns } else { rows })
  }

  var values = Map<Symbol, Polynomial>()
  if shape.height.mentions(:m) { values[:m] = number(m) }
  if shape.can_stretch() { values[:n] = number(n) }
  Letters { values }
}

pub fn Request.letters(self, drawing: Drawing, shape: Shape) -> Letters {
  var values = @size.side_letters(shape).values
  choices = shape.chosen_runs.keys()
  for (name, length) in @lengths {
    choice = choices.first_where(symbol => symbol.text() == name)
      else fail Refusal("the drawing has no length named {name} to choose")
    if values.has(choice) { fail Refusal("the length {name} is given twice") }
    values[choice] = number(length)
  }

  var missing = List<Text>()
  for name, index in shape.chosen_runs {
    if not values.has(name) {
      missing.push("--length {name}=N for {drawing.describe_run(drawing.runs[index])}")
    }
  }

  if not missing.is_empty() {
    fail Refusal("the size doesn't settle the length of every run. Give {missing.join(", and ")}")
  }

  Letters { values }
}
