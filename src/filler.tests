import ./drawing
import ./expander
import ./request { Count }
import ./samples { sample }

// Returns the first dots whose place a large zero would take, or "" if there are none.
fn crossing(text: Str) -> Text {
  left = drawing.read(text).without_slanting_dots() else panic("there are slanting dots")
  check_zeros(Sketch(left)) catch refused {
    return refused.reason.trim_prefix("a large zero would take the place of the dots at ")
      .trim_suffix(" in the drawing")
  }

  ""
}

test "a large zero can't cross filler into a region that's closed, open or not yet drawn" {
  expect crossing("1 ⋯ ⋯ 1\n⋮ ⋱   ⋮\n⋮ O ⋱ ⋮\n1 ⋯ ⋯ 1") == "(2, 2)"
  expect crossing(each("1\n  ⋱\nO   1", "O   1\n  ⋰\n1", "    1\n  ⋰\n1   O")) == "(2, 2)"
  expect crossing(each(sample("triangle"), "1 ⋯ 1\n⋮ ⋰\n1   O")) == "(2, 2)"
}

test "a large zero can't cross a band of filler" {
  expect crossing(sample("companion")) == "(2, 2)"
}

test "a large zero can't take the place of crossing dots" {
  expect crossing(sample("cross")) == "(2, 2)"
  expect crossing("1 O     1\n  ⋱   ⋰\n    1\n  ⋰   ⋱\n1 O     1") == "(2, 2)"
}

test "filler can't have large zeros on both sides" {
  expect crossing(sample(each("identity", "tridiagonal"))) == "(2, 2)"
  expect crossing("1 ⋯ ⋯ 1\n⋮ ⋱ O ⋮\n⋮ O ⋱ ⋮\n1 ⋯ ⋯ 1") == "(2, 2)"
}

test "a large zero that's walled off from the filler doesn't matter" {
  expect crossing("1 ⋯ 1\n⋮ ⋱ ⋮ O\n1 ⋯ 1") == ""
}

// Returns why filler doesn't help, or "" if it does.
fn objection(text: Str, rows: Count, columns: Count) -> Text {
  expanded = expander.expand(text, Request { size: :exactly(rows, columns) }) catch refused {
    return refused.reason.cut_text("doesn't help: ").1 else panic("filler was tried")
  }

  expect not expanded.placed.drawing.filler.is_empty()
  ""
}

test "a region that shrinks to nothing is only checked if it has a large zero" {
  ends_differ = "2 1 ⋯ 1\n⋮ ⋱   ⋮\n⋮   ⋱ ⋮\n2 1 ⋯ 1"
  expect objection(ends_differ, 2, 5) == ""
  expect objection(ends_differ, 3, 5) != ""
  expect objection(ends_differ.replace("⋱   ⋮", "⋱ O ⋮"), 2, 5)
    == "a large zero would take the place of the dots at (2, 2) in the drawing"
}

test "a large zero can't take the place of filler in a region that has merged with its own" {
  merging = "1 1 O\n1 ⋱ 1\n1 ⋯ 1"
  expect crossing(merging) == ""
  expect objection(merging, 3, 5)
    == "a large zero would take the place of the dots at (2, 2) in the drawing"
}

test "a rule gives an entry if they print the same" {
  sums = """
    0    & x & ⋯       & nx-x
    x    & ⋱ &         & ⋮
    ⋮    &   & ⋱       & ⋮
    mx-x & ⋯ & ⋯       & mx+nx-2x
    """
  expect objection(sums, 4, 6) == ""
  expect objection(sums.replace("0 ", "0.5"), 4, 6)
    == "the run drawn from (1, 1) to (4, 4) ends in 0.5 at (1, 1) in the matrix, but the rule of the region that would take its place gives 0 there"
}

test "a region knows which filler it takes the place of, even if another has shrunk to nothing" {
  left = drawing.read("1 ⋯ 1 ⋯ 1 ⋯ 1\n⋮ ⋱ ⋮   ⋮ ⋰ ⋮\n1 ⋯ 1 ⋯ 1 ⋯ 1").without_slanting_dots()
    else panic("there are slanting dots")
  (p, expected) = each((3, "diagonal; ; antidiagonal"), (2, "; antidiagonal"))
  sketch = Sketch(left)
  expanded = pipeline.run(left, Request { size: :exactly(5, 9), lengths: [("p", p), ("q", 3)] })
  replaced = expanded.fillings.map(
    filling => filling.origins.flat_map(
      origin => left.filler.filter(run => was_drawn_in(sketch, run, origin))
    )
  )
  expect replaced.map(runs => runs.map(run => run.direction.name).join(" ")).join("; ") == expected
}
