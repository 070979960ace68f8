// Writes the grid on one line, with _ for a blank and ; between rows.
fn cells(text: Str) -> Text {
  read(text)
    .map(
      row => row
        .map(cell => match cell {
          :blank => "_"
          :entry(value) => expression.text(value)
          :dots(direction) => direction.name[..1]
          :large_zero => "O"
        })
        .join(" ")
    )
    .join("; ")
}

test "words that overlap on the screen share a column" {
  expect cells("10  ...  n-1\n     ⋱    ⋮\n\n O        1\r\n") == "10 h n - 1; _ d v; O _ 1"
  expect cells("1\n\t2\n\t\t3") == "1 _ _; _ 2 _; _ _ 3"
  expect cells("1 2\n  3 4") == "1 2 _; _ 3 4"
}

test "full rows needn't line up" {
  expect cells("10 2\n3 4") == "10 2; 3 4"
  expect cells(" 1 ... 1\n : \\ :\n 1 ... 1") == "1 h 1; v d v; 1 h 1"
  expect cells("1  ...  1\n:  \\ :\n1  ...  1") == "1 h 1; v d v; 1 h 1"
}

test "ampersands separate cells, and short rows end in blanks" {
  expect cells("\u{feff}n - 1\n & \\\nO && 1") == "n - 1 _ _; _ d _; O _ 1"
}

test "a large zero between columns doesn't cut a run" {
  expect cells("1\n   \\ O\n O     1") == "1 _ _; _ d O; _ O 1"
  expect cells("1   2\n  O\n3   4") == "1 _ 2; _ O _; 3 _ 4"
  expect cells("1\n  \\   O\n    1") == "1 _ _; _ d O; _ _ 1"
  expect cells("1\n  \\    O\n    1") == "1 _ _ _; _ d _ O; _ _ 1 _"
}

test "a large zero gets a column of its own only where there's room for one, or no blank" {
  expect cells("1   2   3\n  O     4") == "1 2 3; _ O 4"
  expect cells("1    2   3\n  O      4") == "1 2 3; _ O 4"
  expect cells("1     2   3\n   O      4") == "1 _ 2 3; _ O _ 4"
  expect cells("1  2\n O\n3  4") == "1 2; _ O; 3 4"
  expect cells("1   2   3\n4 O 5   6") == "1 _ 2 3; 4 O 5 6"
}

test "a drawing's only column takes the large zero on its left first" {
  expect cells("  1\nO   O") == "1 _; O O"
}

test "a large zero that moves in can complete rows that are typed with single spaces" {
  expect cells(each(" 1 2 3\nO  10 20", " 1 2 3\n O 10 20")) == "1 2 3; O 10 20"
}

test "whether a 0 stands alone is judged while every 0 has its column" {
  expect cells("1   2   3\n      0\n4   5   6") == "1 2 _ 3; _ _ 0 _; 4 5 _ 6"
  expect cells("1\n  0\n    0\n      1") == "1 _ _ _; _ 0 _ _; _ _ 0 _; _ _ _ 1"

  // The lower 0 touches the 1 only once the upper one has given up its column.
  expect cells("  0\n:   :   :\n1\n    0") == "_ O _; v v v; 1 _ _; _ O _"
}

test "a 0 that stands alone doesn't leave an O with nowhere to go" {
  expect cells("{each("O", "0")} O \\\n    :\n1") == "O d; _ v; 1 _"
}

test "full rows are read in order if a 0 that stands alone has nowhere to go, as with an O" {
  expect cells("1 0 /   ⋯\n  0 / {each("O", "0")} :") == "1 0 a h; 0 a O v"

  // The last 0 in the top row touches the one below it on the screen, so it stays an entry.
  expect cells("\\ 0 / 0\n:   : 0 ⋯") == "d O a 0; v v 0 h"
}

test "a longer zero that stands alone is large, but keeps its column" {
  expect cells("1   :\n      0") == "1 v; _ O"
  expect cells("1   :\n      0.0") == "1 v _; _ _ O"
}

test "a subscript of two digits, m or n is two subscripts" {
  expect cells(`a_{1n} a_{mn} a_{10} b_2 a_{1,2} a^2 a`)
    == `a_{1,n} a_{m,n} a_{1,0} b_2 a_{1,2} a^2 a`
  expect cells(`a_{-1}^{12} b_{123} c_{10,11}`) == `a_{-1}^{12} b_{123} c_{10,11}`
}

test "it's one subscript if its name has a plainly single one anywhere in the drawing" {
  single = each("a_2", `a_{2}`, `a_{n+1}`, `a_{-1}`, `a_{100}`, "1+b_1a_n", "0a_1+1")
  expect cells("a_\{2n} b_\{2,n}\n1 {single}").starts_with(`a_{2n} b_{2,n};`)
  expect cells("{single} & a_\{10}").ends_with(` a_{10}`)
}

test "subscripts are settled before terms are added up, and a lone entry is judged" {
  expect cells(`a_{12}-a_{1,2}`) == "O"
  expect cells(`a_{12}-a_{1,2}+a_1-a_1`) == `a_{12} - a_{1,2}`
}

test "what can't be read is refused" {
  expect read(" \n\n") fails Refusal { reason: "the drawing is empty" }
  expect read("1\n\ni") fails Refusal(refused)
    and refused.reason.starts_with("line 3: can't read \"i\"")
  expect read("1000\n1 2") fails Refusal(ragged)
    and ragged.reason.starts_with("the columns don't line up")
}

type Few = Int where 1 <= it <= 4
type Indent = Int where 0 <= it <= 9

test "full rows that are typed with single spaces are read in order, at any indent" (
  choices: [u8; 16],
  height: Few,
  width: Few,
  indent: Indent,
) {
  words = ["1", "-1", "100", "O", "...", ":", "\\"]
  rows = List.filled_by(
    height,
    i => List<Text>.filled_by(width, j => words[Int(choices[4 * i + j]) % words.size]),
  )
  expect read(rows.map(row => " ".repeat(indent) + row.join(" ")).join("\n"))
    == rows.map(row => row.map(word => mark.parse(word) else panic("it's a mark")))
}

// The tests below draw up to three columns, which are three characters wide and three apart.
table Content | typed: Str {
  blank       | "   "
  at_left     | "1  "
  at_right    | " -1"
  dots        | " : "
  slant       | "\\  "
  large_zero  | " O "
  full        | "100"
}

type Spaces = Int where 0 <= it <= 2
type Side = Int where 1 <= it <= 3

// `outside` has the spaces between a large zero and the first column, and likewise for the last.
data Row { contents: [Content; 3], outside: [Spaces?; 2], has_zeros_between: Bool = false }

fn typed(rows: [Row], width: Side) -> Text {
  rows
    .map(row => {
      [left, right] = row.outside.map(spaces => spaces.map(count => " ".repeat(count)))
        else panic("there are two sides")
      middle = row.contents[..width]
        .map(content => content.typed)
        .join(if row.has_zeros_between { " O " } else { "   " })
      (left.map(gap => "O{gap}") else "").pad_start(3)
        + middle
        + (right.map(gap => "{gap}O") else "")
    })
    .join("\n")
}

// Adds a row that reaches each column's edges, and keeps a zero from being typed against a word.
fn with_edges(rows: [Row], width: Side, is_full_row_last: Bool) -> List<Row> {
  var all = copy rows
  for edit row in all {
    for side, column in [0, width - 1] {
      if row.outside[side] == 0 and row.contents[column] is not :blank { row.outside[side] = 1 }
    }
  }

  all.insert(if is_full_row_last { all.size } else { 0 }, Row {
    contents: [:full; 3],
    outside: [none; 2],
  })

  all
}

// Types the zeros that should move in the columns that they should move to.
fn moved_in(rows: [Row], width: Side) -> List<Row> {
  var moved = copy rows
  for side, column in [0, width - 1] {
    is_stuck = moved.any(
      row => row.outside[side] is some(spaces)
        and (spaces > 1 or row.contents[column] is not :blank)
    )
    if is_stuck { continue }
    for edit row in moved {
      if row.outside[side].take() is not none { row.contents[column] = :large_zero }
    }
  }

  moved
}

fn mark_of(word: Str) -> Mark { mark.parse(word.trim()) else panic("it's a mark") }

fn cells_or_refusal(text: Str) -> Text {
  cells(text) catch refused { refused.reason }
}

test "large zeros beyond an outer column all move into it, or all keep a column of their own" (
  drawn: [Row; 3],
  height: Side,
  width: Side,
  is_full_row_last: Bool,
) {
  plain = drawn[..height].map(row => Row { ..row, has_zeros_between: false })
  rows = with_edges(plain, width, is_full_row_last)
  moved = moved_in(rows, width)
  expected = moved.map(row => {
    var marks = row.contents[..width].map(content => mark_of(content.typed))
    for side in 0..2 {
      if moved.any(other => other.outside[side] is not none) {
        marks.insert(
          side * marks.size,
          if row.outside[side] is none { :blank } else { :large_zero },
        )
      }
    }

    marks
  })

  expect read(typed(rows, width)) == expected.filter(row => row.any(cell => cell is not :blank))
}

test "a large zero that moves into an outer column is read as if it were typed there" (
  drawn: [Row; 3],
  height: Side,
  width: Side,
  is_full_row_last: Bool,
) {
  rows = with_edges(drawn[..height], width, is_full_row_last)
  expect cells_or_refusal(typed(rows, width))
    == cells_or_refusal(typed(moved_in(rows, width), width))
}

// The next test draws words of one character, at six places along a line that are unevenly apart.
table Stroke | word: Str {
  blank      | ""
  zero       | "0"
  one        | "1"
  across     | "⋯"
  down       | ":"
  slant      | "\\"
  antislant  | "/"
}

type Words = List<List<Text>>

fn spread(words: Words, steps: [Few]) -> Text {
  words.map(row => List.filled_by(6, j => row[j].pad_start(steps[j])).join("")).join("\n")
}

fn without_empty_columns(words: Words) -> Words {
  used = List.filled_by(words[0].size, j => j).filter(j => words.any(row => row[j] != ""))
  words.map(row => used.map(j => row[j]))
}

// Follows NOTES.md's words, for a grid in which every 0 has its column.
fn stands_alone(words: Words, i: Int, j: Int) -> Bool {
  var around = List<Text>()
  for down in -1..=1 {
    for right in -1..=1 { around.push(words.get(i + down)?.get(j + right) else "") }
  }

  for at, leading in ["\\", ":", "/", "⋯", "", "⋯", "/", ":", "\\"] {
    if at == 4 { continue }
    is_fenced_off =
      [around[at / 3 * 3 + 1], around[3 + at % 3]].all(word => word is "⋯" | ":" | "\\" | "/")
    if around[at] == leading or (around[at] is "0" | "1" and not is_fenced_off) { return false }
  }

  true
}

test "a 0 that stands alone is read as an O, and every other entry keeps its place" (
  strokes: [[Stroke?; 6]; 4],
  steps: [Few; 6],
) {
  var words: Words = strokes.map(row => row.map(stroke => "{stroke?.word else ""}"))
  for edit row in words {
    for j in 1..6 {
      if steps[j] == 1 and row[j - 1] != "" { row[j] = "" }
    }
  }

  words.retain(row => row.join("") != "")
  if words.is_empty() { return }

  var with_letters = copy words
  columns = without_empty_columns(words)
  for i, row in words {
    for j, word in row {
      column = List.filled_by(j, k => k).count(k => words.any(other => other[k] != ""))
      if word == "0" and stands_alone(columns, i, column) { with_letters[i][j] = "O" }
    }
  }

  text = spread(words, steps)
  (answer, with_os) = (cells_or_refusal(text), cells_or_refusal(spread(with_letters, steps)))
  grid = read(text) catch _ { List<List<Mark>>() }

  // Full rows are read in order if an O can't be lined up. Then the screen sets no columns, and
  // another 0 may stand alone just where the O is typed, as NOTES.md says.
  in_order = with_letters.map(row => row.filter(word => word != "").map(word => mark_of(word)))
  if with_letters != words and grid == in_order {
    expect answer.replace("O", "0") == with_os.replace("O", "0")
    return
  }

  expect answer == with_os
  if grid.is_empty() { return }  // Both are refused.
  kept: Words = grid.map(row => row.map(cell => if cell is :entry(value) {
    expression.text(value)
  } else {
    ""
  }))

  written: Words =
    with_letters.map(row => row.map(word => if word is "0" | "1" { word } else { "" }))
  expect without_empty_columns(kept) == without_empty_columns(written)
}

type Gap = Int where 3 <= it <= 8

test "a large zero that moves aside from a gap is read as if it were typed where it went" (
  gaps: [Gap; 4],
  has_zero: [[Bool; 4]; 2],
  slant_at: Few?,
) {
  var starts: List<Int> = [0]
  for gap in gaps { starts.push(starts[starts.size - 1] + 1 + gap) }
  top = line_of(
    starts.map(at => (at, if slant_at is some(k) and starts[k] == at { "\\" } else { "1" }))
  )
  places =
    has_zero.map(row => List.filled_by(4, k => k).filter(k => row[k]).map(k => starts[k] + 2))
  if places.any(row => row.is_empty()) { return }

  grid = read(with_zeros_at(top, places))
  for i, row in places {
    columns = List.filled_by(grid[0].size, j => j).filter(j => grid[i + 1][j] is :large_zero)
    for k in 0..row.size {
      if grid[0][columns[k]] is :blank { continue }
      var retyped = copy places
      retyped[i][k] = starts[grid[0][..columns[k]].count(cell => cell is not :blank)]
      expect read(with_zeros_at(top, retyped)) == grid
    }
  }
}

fn line_of(words: [(Int, Str)]) -> Text {
  var line = ""
  for (at, word) in words { line = line.pad_end(at) + word }
  line
}

fn with_zeros_at(top: Str, places: [List<Int>]) -> Text {
  "{top}\n{places.map(row => line_of(row.map(at => (at, "O")))).join("\n")}"
}
