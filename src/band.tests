import ./request { Count }

// Returns the places of the two entries that the refusal names, or "" if there's none.
fn lost(text: Str, n: Count) -> Text {
  at_size = placed.of_text(text, :letters(n))
  fillings = filling.fillings_of(at_size)
  check(at_size, fillings) catch refused {
    return refused.reason.cut('.').0
      .trim_prefix("a large zero would fill the band between the entries drawn at ")
  }

  ""
}

test "a band is lost only at a size where a large zero comes between its entries" {
  expect lost("2 1 O\n1 ⋱ 1\nO 1 2", 3) == ""
  expect lost("2 1 O\n1 ⋱ 1\nO 1 2", each(4, 1000)) == "(1, 2) and (2, 3)"
  expect lost("O 1 2\n1 ⋰ 1\n2 1 O", 4) == "(1, 2) and (2, 1)"
}

test "a band that's written at one end, or on two diagonals, isn't noticed" {
  expect lost(each("2 1 O\nO ⋱ O\nO O 2", "2 1 O\nO ⋱ O\nO 1 2"), 6) == ""
}

test "an entry that's 0 in letters makes no band" {
  expect lost("2 {each("0", "0.0", "a-a", "m-n")} O\n1 ⋱ 1\nO 1 2", 6) == "(2, 1) and (3, 2)"
  expect lost("2 1 O\nO ⋱ 0\nO O 2", 6) == ""
  expect lost("2 n-6 O\nO ⋱ 1\nO O 2", 6) == "(1, 2) and (2, 3)"
}

test "a band in a region that follows its border isn't lost" {
  triangle = """
    1 1 1 ⋯ 1
      ⋱     ⋮
        ⋱   1
          ⋱ 1
    O       1
    """
  expect lost(triangle, 9) == ""
  expect lost(triangle.replace("⋱     ⋮", "⋱ O   ⋮"), 9) == "(1, 2) and (4, 5)"
}
