test "dots join the entries at their ends, however many cells they take" {
  drawing = read("""
    1 ... ... 2
       ⋱   ⋰
       ⋰   ⋱
    3         4
    """)
  expect drawing.runs == [
    Run { start: 0, end: 1, direction: :horizontal },
    Run { start: 0, end: 3, direction: :diagonal },
    Run { start: 1, end: 2, direction: :antidiagonal },
  ]
  expect drawing.describe_run(drawing.runs[2]) == "the run drawn from (1, 4) to (4, 1)"
}

test "dots that don't join two entries are refused" {
  reason = "the horizontal dots at (1, 2) in the drawing need a written entry at each end"
  expect read(each("1 ...", "O ... 1", "1 ... : 2", "1 & ... & & 2")) fails Refusal(refused)
    and refused.reason == reason
}

test "a lone 0 is a large zero" {
  expect read("1   0\n  ⋱\nO   1").large_zeros
    == [Cell { row: 1, column: 3 }, Cell { row: 3, column: 1 }]
  expect read("1 ⋯ 1\n⋮ 0 ⋮\n1 ⋯ 1").large_zeros == [Cell { row: 2, column: 2 }]
}

test "a 0 that ends a run or touches an entry is an entry" {
  expect read(each("0 ⋯ 0", "1 0", "1\n0", "1\n  0")).large_zeros == []
}

test "dots on just one side don't fence a 0 off from the entry at its corner" {
  expect read(each("1 & ⋯ & 1\n & 0 &", "1 &\n⋮ & 0\n1 &")).large_zeros == []
}

test "slanting dots can be read as blanks, and are remembered in reading order" {
  // The run that starts first has its dots second.
  left = read("& & 1 & 2 &\n& & ⋰ & ⋱ &\n& 3 & ⋯ & ⋯ & 4").without_slanting_dots()
    else panic("there are slanting dots")
  expect left.filler_cells() == [Cell { row: 2, column: 3 }, Cell { row: 2, column: 4 }]
  expect left.runs == [Run { start: 2, end: 3, direction: :horizontal }]
  expect left.is_blank(Cell { row: 2, column: each(3, 4) })
  expect not left.is_blank(Cell { row: 3, column: 3 })
  expect read("1 ⋯ 2\n⋮\n3").without_slanting_dots() is none
}

test "what's left without slanting dots keeps its rows, its columns and a 0 that they led to" {
  left = read("1\n  ⋱\n    0").without_slanting_dots() else panic("there are slanting dots")
  expect (left.height, left.width) == (3, 3)
  expect left.entry_at(Cell { row: 3, column: 3 }) == 1 and left.large_zeros == []
}
