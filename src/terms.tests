import ./request { Count }

// Returns where the first entry that doesn't fit is drawn, and the value that would fit there.
fn mismatch(text: Str, n: Count, lengths: List<(Text, Count)> = []) -> Text {
  at_size = placed.of_text(text, :letters(n), lengths)
  found = first_mismatch(at_size) else return ""
  "{at_size.drawing.entries[found.entry].cell} should be {sum.cell_text(found.fit.to_sum(), in_decimals: false)}"
}

test "the term before or after a run has to carry on its step at the size that's asked for" {
  expect mismatch("1 2 ... 9", 9) == ""
  expect mismatch("1 2 ... 9", 5) == "(1, 1) should be -1/3"
  expect mismatch("9 ... 2 1", 5) == "(1, 4) should be -1/3"
  expect mismatch("n 2n ... n^2", each(3, 4, 40)) == ""
  expect mismatch("1 2n ... n^2", 4) == "(1, 1) should be 4"
}

test "only the nearest term is checked" { expect mismatch("7 1 2 ... 9", 10) == "" }

test "any term may stand beside a run whose step is the same at every size" {
  expect mismatch(each("n 1 ... n-1", "1 0 ... 0", "0 ... 0 1"), each(3, 4, 40)) == ""
}

test "any term may stand beside a run that stops short" {
  expect mismatch("7 1 ⋯ 0\n    ⋱ ⋮\nO     1", each(3, 4, 40)) == ""
}

test "an entry that ends another run is exempt, if that run is in the same line" {
  expect mismatch("1 ... 5 7 ... 9", 8, [("p", 4)]) == ""
  expect mismatch("7 1 ⋯ 2\n⋮     ⋮\n7 O O 2", 4) == "(1, 1) should be 1/2"
}

test "an entry is only checked while it's still next to the run in the matrix" {
  touching = """
    7 ⋯ 7     O
    9 O   5
    9 9 9 9 ⋱
    O         6
    """
  expect mismatch(touching, 6, [("p", 3)]) == "(1, 3) should be 9/2"
  expect mismatch(touching, 6, [("p", each(2, 5))]) == ""
}

test "all of a term's numbers have to carry on, if the step of any changes with the size" {
  expect mismatch("a_1 a_2 ... a_9", 9) == ""
  expect mismatch("a_1 a_3 ... a_9", 5) == ""
  expect mismatch("a_2 a_3 ... a_9", 5) == "(1, 1) should be a_1"
  expect mismatch("{each("2a_1", "a_1^2", "a_1+1")} a_2 ... a_9", 9) == "(1, 1) should be a_1"
  expect mismatch("5a_7 a_2 ... a_n", each(3, 9)) == ""
}

test "a term that's unlike a run's ends isn't checked" {
  expect mismatch("{each("1", "b_7", "a", `a_{7,7}`, "a_7+a_8")} a_2 ... a_9", 9) == ""
  expect mismatch("x 2 ... 9", 5) == ""
}
