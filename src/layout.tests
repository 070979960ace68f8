import ./samples { sample }

// Returns the entries' cells, or the reason for refusing.
fn placed(text: Str, size: request.Dimensions, lengths: List<(Text, Count)> = []) -> Text {
  {
    drawn = drawing.read(text)
    layout = place(drawn, shape.infer(drawn), Request { size, lengths })
    "{layout.height}x{layout.width}: {layout.cells.map(cell => cell.text()).join(" ")}"
  } catch refused {
    refused.reason
  }
}

test "entries move apart as the size grows, and together as it shrinks" {
  expect placed(sample("tridiagonal"), :letters(9))
    == "9x9: (1, 1) (1, 2) (2, 1) (8, 9) (9, 8) (9, 9)"
  expect placed(sample("identity"), :letters(2)) == "2x2: (1, 1) (2, 2)"
  expect placed(sample("counting"), :exactly(2, 5)) == "2x5: (1, 1) (1, 5) (2, 1) (2, 5)"
  expect placed("1 ⋯ n", :letters(max_count)) == "1x1000000: (1, 1) (1, 1000000)"
  expect placed("1 2", each(request.Dimensions.letters(2), :exactly(1, 2))) == "1x2: (1, 1) (1, 2)"
}

test "a run needs a cell for each of its ends" {
  expect placed(sample("tridiagonal"), :letters(2))
    == "size 2 is too small for the drawing: the length of the run drawn from (1, 2) to (3, 4) is n - 1, which comes to 1, and it has to be at least 2. The next size that fits is 3"
}

test "a side or a length that's worked out may reach the limit, but not pass it" {
  tall = "1 &\n⋮ & ⋱\n⋮ & & 1\n1 & & 1"
  expect placed(tall, :letters(999_999)).starts_with("1000000x999999: ")
  expect placed(tall, :letters(1_000_000))
    == "size 1000000 doesn't suit the drawing: the length of the run drawn from (1, 1) to (4, 1) is n + 1, which comes to 1000001, and it can't be over 1000000"
}

test "a run has a whole number of cells" {
  expect placed(sample("cross"), :letters(4))
    == "size 4 doesn't suit the drawing: the length of the run drawn from (1, 1) to (3, 3) is n/2 + 1/2, which comes to 5/2, and it has to be a whole number. The next size that fits is 5"
}

test "entries can't leave the matrix, share a cell or pass each other" {
  expect placed("1 2 3 O", :letters(2))
    == "size 2 is too small for the drawing: the entry drawn at (1, 3) would be at (1, 3), which is outside. The next size that fits is 3"
  expect placed("1 2 O 3 4", :exactly(1, 3))
    == "size 1x3 is too small for the drawing: the entries drawn at (1, 2) and (1, 4) would share the cell (1, 2)"
  expect placed("1 ⋯ 1 O 1 ⋯ 1", :exactly(1, 6), [("p", 4), ("q", 4)])
    == "size 1x6 is too small for the drawing: the entries drawn at (1, 3) and (1, 5) would pass each other"
}

test "the sides keep the relation that the drawing gives them" {
  expect placed(sample("identity"), :exactly(3, 4))
    == "size 3x4 doesn't suit the drawing: its rows and columns are always n by n"
  expect placed("1 2\n3 4", :letters(3))
    == "size 3 doesn't suit the drawing: its rows and columns are always 2 by 2"
}

test "the sides can be checked before lengths are chosen, or every entry is placed" {
  two_runs = "1\n  ⋱\n    1\n      ⋱\n        1"
  loose = "1\n  ⋱   5\n    ⋱\n      ⋱\n        1"
  solved = shape.solve(drawing.read(each(two_runs, loose)))
  expect why_unsuited(solved, :exactly(each(3, 6), 4))?.ends_with("are always n by n") == true
  expect why_unsuited(solved, each(Dimensions.exactly(1, 1), :exactly(9, 9))) is none
}

test "a run that can't stretch is pointed out" {
  expect placed("1 2 3\n4 ⋯ 6", :exactly(2, 5))
    == "size 2x5 doesn't suit the drawing: its rows and columns are always 2 by 3, since entries that are drawn side by side keep a run from stretching"
}

test "a column is held to the same rules as a row" {
  expect placed("1\n⋮\n1\nO\n1\n⋮\n1", :exactly(6, 1), [("p", 4), ("q", 4)])
    == "size 6x1 is too small for the drawing: the entries drawn at (3, 1) and (5, 1) would pass each other"
  expect placed("1\n2", :letters(2)) == "2x1: (1, 1) (2, 1)"
  expect placed("1\n2", :letters(1))
    == "size 1 doesn't suit the drawing: its rows and columns are always 2 by 1"
}

test "two runs along one diagonal can't overlap" {
  expect placed("1\n  ⋱\n    1\n      O\n        1\n          ⋱\n            1", :letters(6), [
    ("p", 4),
    ("q", 4),
  ])
    == "size 6 is too small for the drawing: the entries drawn at (3, 3) and (5, 5) would pass each other. The next size that fits is 8"
}

type Length = Int where 2 <= it <= 6

test "two runs in one line fit just when it has room for both" (
  direction: Direction,
  p: Length,
  q: Length,
  spare: Length,
) {
  dots = ["⋯", "⋮", "⋱", "⋰"][Int(direction)]
  var rows =
    List.filled(1 + 6 * direction.down, List<Text>.filled(1 + 6 * direction.right.abs(), ""))
  for k, word in ["1", dots, "1", "O", "1", dots, "1"] {
    rows[k * direction.down][if direction.right < 0 { 6 - k } else { k * direction.right }] = word
  }

  size = max(p, q) + spare - 2
  answer = placed(rows.map(row => row.join("&")).join("\n"), :letters(size), [("p", p), ("q", q)])
  expect answer.starts_with("size {size} is too small") == (size < p + q)
}
