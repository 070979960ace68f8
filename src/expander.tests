// Compares whole matrices with plain models, which are written from what each drawing means.
import ./mark { Direction }
import ./refusal { Refusal }
import ./report
import ./request { Count }
import ./samples { sample }

type Small = Int where -9 <= it <= 9
type Growth = Int where 0 <= it <= 9
type Margin = Int where 0 <= it <= 2

// Types a drawing whose cell (row, column) is given by a function.
fn draw(height: Int, width: Int, cell: fn(Int, Int) -> Text) -> Text {
  List
    .filled_by(
      height,
      row => List.filled_by(width, column => cell(row + 1, column + 1).pad_start(8)).join(""),
    )
    .join("\n")
}

fn draw_with_ampersands(height: Int, width: Int, cell: fn(Int, Int) -> Text) -> Text {
  List
    .filled_by(height, row => List.filled_by(width, column => cell(row + 1, column + 1)).join("&"))
    .join("\n")
}

fn printed(typed: Str, request: Request) -> List<List<Text>> {
  expanded = expand(typed, request)
  List.filled_by(
    expanded.matrix.spans.size,
    row => expanded.line(row + 1).words().map(word => "{word}"),
  )
}

fn model(height: Int, width: Int, cell: fn(Int, Int) -> Int) -> List<List<Text>> {
  List.filled_by(height, row => List.filled_by(width, column => "{cell(row + 1, column + 1)}"))
}

test "a rectangle that steps both ways" (
  base: Small,
  down: Small,
  right: Small,
  taller: Growth,
  wider: Growth,
) {
  m = 2 + taller
  n = 2 + wider
  corners = model(m, n, (i, j) => base + down * i + right * j)
  typed = "{corners[0][0]} & ... & {corners[0][n - 1]}\n: & & :\n{corners[m - 1][0]} & ... & {corners[m - 1][n - 1]}"
  expect printed(typed, Request { size: :exactly(m, n) }) == corners
}

type Slope = Int where -2 <= it <= 2

// The entries are c λ_{s,t}^u x + p. Each of those five numbers is a + bi + cj, for its own a, b
// and c.
test "a rectangle with names, whose numbers each step both ways" (
  slopes: [[Slope; 3]; 5],
  taller: Growth,
  wider: Growth,
) {
  (m, n) = (2 + taller, 2 + wider)
  [c, s, t, u, p] = slopes
  corners = [("1", "1"), ("1", "n"), ("m", "1"), ("m", "n")].map(((i, j)) => {
    names = "λ_\{{typed_sum(s, i, j)},{typed_sum(t, i, j)}}^\{{typed_sum(u, i, j)}}x"
    "{typed_sum(c, i, j, names)}{typed_sum(p, i, j)}"
  })

  typed = "{corners[0]} & ... & {corners[1]}\n: & & :\n{corners[2]} & ... & {corners[3]}"
  request = Request { size: :exactly(m, n) }

  // A corner whose coefficient is 0 in letters has no names, so it's unlike any that has them.
  nameless = [
    c[0] + c[1] + c[2] == 0,
    c[0] + c[1] == 0 and c[2] == 0,
    c[0] + c[2] == 0 and c[1] == 0,
  ]
  if nameless.has(true) and c != [0, 0, 0] {
    expect expand(typed, request) fails Refusal(refused) and refused.reason.contains("can't step")
    return
  }

  expect printed(typed, request) == List.filled_by(m, row => List.filled_by(n, column => {
    numbers = slopes.map(slope => Int(slope[0]) + slope[1] * (row + 1) + slope[2] * (column + 1))
    (amount, power, plain) = (numbers[0], numbers[3], numbers[4])
    if amount == 0 { return "{plain}" }
    var term = if amount == 1 { "" } else if amount == -1 { "-" } else { "{amount}" }
    term.add("λ_\{{numbers[1]},{numbers[2]}}")
    if power != 1 {
      term.add(if 0 <= power <= 9 { "^{power}" } else { "^\{{power}}" })
    }

    term.add("x")
    if plain == 0 { return term }
    if plain < 0 {
      "{term}{plain}"
    } else if amount < 0 {
      "{plain}{term}"
    } else {
      "{term}+{plain}"
    }
  }))
}

// Types a + bi + cj, times some names, with a sign before each term. i and j are 1, m or n.
fn typed_sum(slope: [Slope; 3], i: Str, j: Str, names: Str = "") -> Text {
  [(slope[0], "1"), (slope[1], i), (slope[2], j)]
    .map(((amount, letter)) => "+{amount}{letter.trim_prefix("1")}{names}".replace("+-", "-"))
    .join("")
}

// Books draw one row and one column of dots, and write out the rows and columns around them. Uneven
// margins move the diagonal off the center, as in a companion matrix.
test "a diagonal between two constants, drawn as books print it" (
  margins: [Margin; 4],
  fills: [Small; 2],
  step: Small,
  is_mirrored: Bool,
  growth: Growth,
) {
  [top, bottom, left, right] = margins

  // With no margin to show that a value is constant, it takes a 0.
  upper = if top + right > 0 { fills[0] } else { 0 }
  lower = if bottom + left > 0 { fills[1] } else { 0 }
  width = left + 3 + right
  typed = draw(top + 3 + bottom, width, (i, j) => {
    down = i - top
    across = (if is_mirrored { width + 1 - j } else { j }) - left
    if down == 2 and across == 2 {
      return if is_mirrored { "/" } else { "\\" }
    }

    if down == 2 { return ":" }
    if across == 2 { return "..." }
    if across != down { return "{if across > down { upper } else { lower }}" }
    if down < 2 { "{50 + step * down}" } else { "{step}n+{50 + step * (down - width)}" }
  })

  length = 2 + growth
  m = top + length + bottom
  n = left + length + right
  expect printed(typed, Request { size: :exactly(m, n) }) == model(m, n, (i, j) => {
    down = i - top
    across = (if is_mirrored { n + 1 - j } else { j }) - left
    if across > down { upper } else if across < down { lower } else { 50 + step * down }
  })
}

// The terms are a + bk + ck^2. The first two or three are written out, and so is the last, in n.
test "a sequence comes out as it was meant, or is refused if it doesn't step evenly" (
  coefficients: [Small; 3],
  direction: Direction,
  is_reversed: Bool,
  has_third_term: Bool,
  growth: Growth,
) {
  [a, b, c] = coefficients
  written = if has_third_term { 3 } else { 2 }
  drawn = written + 2
  dots = ["...", ":", "\\", "/"][Int(direction)]
  last = "{c}n^2+{b}n+{a}".replace("+-", "-")
  (height, width) = sides(direction, drawn)
  typed = List
    .filled_by(
      height,
      row => List
        .filled_by(width, column => {
          k = term_at(direction, is_reversed, drawn, row + 1, column + 1) else return "O"
          if k <= written { "{a + b * k + c * k * k}" } else if k < drawn { dots } else { last }
        })
        .join(" "),
    )
    .join("\n")

  n = written + 1 + growth
  (rows, columns) = sides(direction, n)
  if c == 0 {
    expect printed(typed, Request { size: :letters(n) }) == model(rows, columns, (i, j) => {
      k = term_at(direction, is_reversed, n, i, j) else return 0
      a + b * k
    })
  } else {
    expect expand(typed, Request { size: :letters(n) }) fails Refusal(refused)
      and refused.reason.contains("doesn't carry on")
  }
}

// The rows and columns that a line of this length takes.
fn sides(direction: Direction, length: Int) -> (Int, Int) {
  (if direction.down == 0 { 1 } else { length }, if direction.right == 0 { 1 } else { length })
}

// Which term of a line is in a cell, counting from 1.
fn term_at(direction: Direction, is_reversed: Bool, length: Int, i: Int, j: Int) -> Int? {
  k = if direction is :horizontal { j } else { i }
  is_off_line =
    (direction is :diagonal and j != i) or (direction is :antidiagonal and i + j != length + 1)
  if is_off_line { none } else if is_reversed { length + 1 - k } else { k }
}

type Diagonals = List<Small> where it.size <= 3

// A band matrix. `margin` more rows than the first and the last are written out, and the rest of
// each diagonal has dots, unless its offset from the main one is in `undotted`.
data BandMatrix {
  main: Small = 1,
  above: Diagonals,
  below: Diagonals,
  margin: Margin = 0,
  is_mirrored: Bool = false,
  undotted: List<Int> = [],
}

// The value on the diagonal that's `offset` above the main one, or none outside the band.
fn BandMatrix.diagonal(self, offset: Int) -> Small? {
  try (@below.reversed() + [@main] + @above).get(offset + @below.size)
}

fn BandMatrix.reach(self) -> Int { max(@above.size, @below.size) }
fn BandMatrix.drawn_size(self) -> Int { @reach() + 2 * @margin + 4 }

// `corner` goes in the two corners outside the band.
fn BandMatrix.typed(self, corner: Str) -> Text {
  drawn = @drawn_size()
  draw(drawn, drawn, (i, column) => {
    j = if @is_mirrored { drawn + 1 - column } else { column }
    value = @diagonal(j - i) else return if (i - j).abs() == drawn - 1 { corner } else { "" }
    if min(i, j) <= @margin + 1 or max(i, j) >= drawn - @margin { return "{value}" }
    if @undotted.has(j - i) { "" } else if @is_mirrored { "/" } else { "\\" }
  })
}

fn BandMatrix.at_size(self, n: Int) -> List<List<Text>> {
  model(n, n, (i, column) => {
    j = if @is_mirrored { n + 1 - column } else { column }
    @diagonal(j - i) else 0
  })
}

test "a band matrix" (main: Small, above: Diagonals, below: Diagonals, growth: Growth) {
  band = BandMatrix { main, above, below }
  n = band.reach() + 2 + growth
  expect printed(band.typed("O"), Request { size: :letters(n) }) == band.at_size(n)
  expect expand(band.typed("O"), Request { size: :letters(band.reach() + 1) }) fails Refusal(
    refused
  ) and refused.reason.contains("too small")
}

// The outermost diagonal on each side is written at both ends, but has no dots.
test "a band matrix comes out whole, or else is refused" (
  above: Diagonals,
  below: Diagonals,
  margin: Margin,
  is_mirrored: Bool,
  growth: Growth,
) {
  undotted = [-below.size, above.size].filter(offset => offset != 0)
  band = BandMatrix { above, below, margin, is_mirrored, undotted }
  n = band.drawn_size() - 2 + growth
  request = Request { size: :letters(n) }
  if undotted.any(offset => band.diagonal(offset) != 0 and n - offset.abs() > 2 * margin + 2) {
    expect expand(band.typed("O"), request) fails Refusal(refused)
      and refused.reason.contains("draw dots")
  } else {
    expect printed(band.typed("O"), request) == band.at_size(n)
  }
}

type Place = Int where 0 <= it <= 99

// The band's first and last rows are written out, so its entries are side by side or touch.
test "a large zero may be typed anywhere in its region's part of a line" (
  above: Diagonals,
  below: Diagonals,
  margin: Margin,
  places: [Place; 2],
  growth: Growth,
) {
  band = BandMatrix { above, below, margin }
  drawn = band.drawn_size()
  var lines = band.typed("").lines().map(line => "{line}")

  // The first line is blank after its words, and the last is blank before them.
  blanks = [
    (lines[0].trim_end().size + 1, 8 * drawn),
    (7, 8 * drawn - lines[drawn - 1].trim_start().size - 1),
  ]
  for k, (first, end) in blanks {
    at = first + places[k] % (end - first)
    edit line = lines[k * (drawn - 1)]
    line = "{line[..at]}O{line[at + 1..]}"
  }

  n = drawn - 2 + growth
  expect printed(lines.join("\n"), Request { size: :letters(n) }) == band.at_size(n)
}

// Which of eight slices a cell is in, going round from the right. The even numbers are the spokes.
fn bearing(down: Int, right: Int) -> Int {
  if down < 0 or (down == 0 and right < 0) { return 8 + bearing(-down, -right) }
  if down == 0 { return 0 }
  if right > 0 { return 2 + (down - right).sign() }
  if right == 0 { 4 } else { 6 + (-right - down).sign() }
}

// A frame of ones has any of eight spokes, and a large zero in any of the slices between them.
test "a large zero fills its region and no other" (
  has_spoke: [Bool; 8],
  has_zero: [Bool; 8],
  growth: Growth,
) {
  typed = draw(9, 9, (i, j) => {
    down = i - 5
    right = j - 5
    if down % 4 == 0 and right % 4 == 0 { return "1" }
    if down.abs() == 4 { return "..." }
    if right.abs() == 4 { return ":" }
    at = bearing(down, right)
    if at % 2 == 0 {
      return if has_spoke[at / 2] { ["...", "\\", ":", "/"][at / 2 % 4] } else { "" }
    }

    if has_zero[at / 2] and (down * right).abs() == 2 { "O" } else { "" }
  })

  half = 1 + growth
  n = 2 * half + 1
  choices = shape.infer(drawing.read(typed)).chosen_runs.size
  lengths =
    List<(Text, Count)>.filled_by(choices, index => ("pqrstuvw"[index..index + 1], half + 1))
  expect printed(typed, Request { size: :letters(n), lengths }) == model(n, n, (i, j) => {
    down = i - half - 1
    right = j - half - 1
    if max(down.abs(), right.abs()) == half or (down == 0 and right == 0) { return 1 }

    // Walk round the center both ways, until a spoke or a large zero is reached.
    for turn in [1, 15] {
      for step in 0..16 {
        at = (bearing(down, right) + turn * step) % 16
        if at % 2 == 0 and has_spoke[at / 2] { break }
        if at % 2 == 1 and has_zero[at / 2] { return 0 }
      }
    }

    1
  })
}

type Jog = Int where -1 <= it <= 1
type Jogs = List<Jog> where it.size <= 3

// Ones close in the top right of the matrix. Below them is a staircase of diagonals, each of which
// starts at a corner of the last one's end: to its left, in its line or to its right.
test "a large zero stays below a staircase of diagonals" (
  jogs: Jogs,
  is_mirrored: Bool,
  growth: Growth,
) {
  drawn = staircase(jogs, 3)
  (height, foot) = drawn[drawn.size - 1]
  width = foot + 2
  typed = draw(height, width, (i, column) => {
    j = if is_mirrored { width + 1 - column } else { column }
    if drawn.find((i, j)) is some(at) {
      return if at % 3 != 1 { "1" } else if is_mirrored { "/" } else { "\\" }
    }

    if j == width {
      return if i == 1 or i == height { "1" } else { ":" }
    }

    if i == 1 or (i == height and j > foot) { return "..." }
    if (i, j) == (height, 1) { "O" } else { "" }
  })

  length: Count = 3 + growth
  stairs = staircase(jogs, length)
  (m, last) = stairs[stairs.size - 1]
  n = last + 2
  lengths = List<(Text, Count)>.filled_by(jogs.size, index => ("pqr"[index..index + 1], length))
  expect printed(typed, Request { size: :exactly(m, n), lengths }) == model(m, n, (i, column) => {
    j = if is_mirrored { n + 1 - column } else { column }

    // A line from here at right angles to the stairs crosses them at these cells, or just after.
    across = stairs.filter(
      ((row, at)) => row + at == i + j or (row + at + 1 == i + j and stairs.has((row + 1, at + 1)))
    )
    is_below = not across.is_empty() and across.all(((row, at)) => j - i < at - row)
    if is_below { 0 } else { 1 }
  })
}

// The rows and columns of a staircase's cells, from its top.
fn staircase(jogs: Jogs, length: Int) -> List<(Int, Int)> {
  var cells = List.filled_by(length, k => (k + 1, k + 1))
  for jog in jogs {
    (row, column) = cells[cells.size - 1]
    (down, right) = if jog == 0 { (1, 1) } else { (-jog, jog) }
    cells.append(List.filled_by(length, k => (row + down + k, column + right + k)))
  }

  cells
}

type Offset = Int where -1 <= it <= 1

// The frame is a + bi + cj, but the two corners that the dots join may be off by one. Then they're
// the ends of a diagonal with values of its own, which a matrix that isn't square has no place for.
test "filler gives the matrix that the dots belong to, or else is refused" (
  slopes: [Small; 3],
  offsets: [Offset; 2],
  has_zero: Bool,
  is_mirrored: Bool,
  taller: Growth,
  wider: Growth,
) {
  [base, down, right] = slopes
  typed = draw_with_ampersands(4, 4, (i, column) => {
    j = if is_mirrored { 5 - column } else { column }
    if (i, j) is (2, 2) | (3, 3) {
      return if is_mirrored { "/" } else { "\\" }
    }

    if (i, j) is (2, 3) | (3, 2) {
      return if has_zero and i == 2 { "O" } else { "" }
    }

    if (i, j) is (1, 3) | (4, 2) { return "..." }
    if (i, j) is (3, 1) | (2, 4) { return ":" }

    // The last two rows and columns count from m and n.
    (ms, ns) = ((i - 1) / 2, (column - 1) / 2)
    offset = if i == j { offsets[ms] } else { 0 }
    plain = base + down * (i - 4 * ms) + right * (column - 4 * ns) + offset
    "{down * ms}m+{right * ns}n+{plain}".replace("+-", "-")
  })

  (m, n) = (3 + taller, if wider < taller { 3 + wider } else { 4 + wider })
  request = Request { size: :exactly(m, n) }
  if has_zero or offsets != [0, 0] {
    expect expand(typed, request) fails Refusal(refused) and refused.reason.contains("place")
  } else {
    expect printed(typed, request) == model(m, n, (i, j) => base + down * i + right * j)
  }
}

table Stray  | text: Str {
  nothing    | ""
  space      | " "
  tab        | "\t"
  line_break | "\n"
  ampersand  | "&"
  zero       | "0"
  letter     | "n"
  name       | "λ"
  subscript  | "_"
  power      | "^"
  brace      | "\{"
  comma      | ","
  large_zero | "O"
  across     | "⋯"
  down       | ":"
  slash      | "/"
  backslash  | "\\"
}

test "a damaged drawing is expanded or refused, and never crashes" (
  example: u8,
  edits: List<(u8, Stray)>,
  growth: Growth,
) {
  names = ["triangle", "tridiagonal", "circulant", "companion", "counting", "cross", "vandermonde"]
  var chars = sample(names[Int(example) % names.size]).char_list().map(char => "{char}")
  for (at, stray) in edits.first_items(3) { chars[Int(at) % chars.size] = stray.text }
  expanded = expand(chars.join(""), Request { size: :letters(1 + growth) }) catch _ { return }
  expect report.text(expanded).starts_with("Size: ")
}
