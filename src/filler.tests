import ./samples { sample }

// Returns the place of the dots that a large zero would cross, or "" if it keeps to its region.
fn crossing(text: Str) -> Text {
  drawn = drawing.read(text)
  left = drawn.without_slanting_dots() else panic("there are slanting dots")
  check_zeros(drawn, left) catch refused {
    return refused.reason.trim_prefix(
      "a large zero would spread beyond its own region, across the dots at "
    ).trim_suffix(" in the drawing")
  }

  ""
}

test "a large zero can't cross filler into a region that's closed, open or not yet drawn" {
  expect crossing("1 ⋯ ⋯ 1\n⋮ ⋱   ⋮\n⋮ O ⋱ ⋮\n1 ⋯ ⋯ 1") == "(2, 2)"
  expect crossing(each("1\n  ⋱\nO   1", "O   1\n  ⋰\n1", "    1\n  ⋰\n1   O")) == "(2, 2)"
  expect crossing(each(sample("triangle"), "1 ⋯ 1\n⋮ ⋰\n1   O")) == "(2, 2)"
}

test "a large zero can't cross a band of filler" {
  expect crossing(sample("companion")) == "(2, 2)"
}

test "each of the regions between crossing dots needs a large zero of its own" {
  expect crossing(sample("cross")) == ""
  expect crossing("1 O     1\n  ⋱   ⋰\n    1\n  ⋰   ⋱\n1 O     1") == "(2, 2)"
}

test "filler may have large zeros on both sides" {
  expect crossing(sample(each("identity", "tridiagonal"))) == ""
  expect crossing("1 ⋯ ⋯ 1\n⋮ ⋱ O ⋮\n⋮ O ⋱ ⋮\n1 ⋯ ⋯ 1") == ""
}

test "a large zero that's walled off from the filler doesn't matter" {
  expect crossing("1 ⋯ 1\n⋮ ⋱ ⋮ O\n1 ⋯ 1") == ""
}
