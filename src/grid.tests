// Writes the grid on one line, with _ for a blank and ; between rows.
fn cells(text: Str) -> Text {
  read(text)
    .map(
      row => row
        .map(cell => match cell {
          :blank => "_"
          :entry(value) => value.text()
          :dots(direction) => direction.name[..1]
          :large_zero => "O"
        })
        .join(" ")
    )
    .join("; ")
}

test "words that overlap on the screen share a column" {
  expect cells("10  ...  n-1\n     ⋱    ⋮\n\n O        1\r\n") == "10 h n - 1; _ d v; O _ 1"
  expect cells("1\n\t2\n\t\t3") == "1 _ _; _ 2 _; _ _ 3"
  expect cells("1 2\n  3 4") == "1 2 _; _ 3 4"
}

test "full rows needn't line up" {
  expect cells("10 2\n3 4") == "10 2; 3 4"
  expect cells(" 1 ... 1\n : \\ :\n 1 ... 1") == "1 h 1; v d v; 1 h 1"
  expect cells("1  ...  1\n:  \\ :\n1  ...  1") == "1 h 1; v d v; 1 h 1"
}

test "ampersands separate cells, and short rows end in blanks" {
  expect cells("\u{feff}n - 1\n & \\\nO && 1") == "n - 1 _ _; _ d _; O _ 1"
}

test "a large zero between columns doesn't cut a run" {
  expect cells("1\n   \\ O\n O     1") == "1 _ _; _ d O; _ O 1"
  expect cells("1   2\n  O\n3   4") == "1 _ 2; _ O _; 3 _ 4"
  expect cells("1\n  \\   O\n    1") == "1 _ _ _; _ d _ O; _ _ 1 _"
}

test "a large zero gets a column of its own only where there's room for one, or no blank" {
  expect cells("1   2   3\n  O     4") == "1 2 3; _ O 4"
  expect cells("1    2   3\n  O      4") == "1 2 3; _ O 4"
  expect cells("1     2   3\n   O      4") == "1 _ 2 3; _ O _ 4"
  expect cells("1  2\n O\n3  4") == "1 2; _ O; 3 4"
  expect cells("1   2   3\n4 O 5   6") == "1 _ 2 3; 4 O 5 6"
}

test "what can't be read is refused" {
  expect read(" \n\n") fails Refusal { reason: "the drawing is empty" }
  expect read("1\n\nx") fails Refusal(refused)
    and refused.reason.starts_with("line 3: can't read \"x\"")
  expect read("1000\n1 2") fails Refusal(ragged)
    and ragged.reason.starts_with("the columns don't line up")
}

type Few = Int where 1 <= it <= 4
type Indent = Int where 0 <= it <= 9

test "full rows that are typed with single spaces are read in order, at any indent" (
  choices: [u8; 16],
  height: Few,
  width: Few,
  indent: Indent,
) {
  words = ["1", "-1", "100", "O", "...", ":", "\\"]
  rows = List.filled_by(
    height,
    i => List<Text>.filled_by(width, j => words[Int(choices[4 * i + j]) % words.size]),
  )
  expect read(rows.map(row => " ".repeat(indent) + row.join(" ")).join("\n"))
    == rows.map(row => row.map(word => mark.parse(word) else panic("it's a mark")))
}
