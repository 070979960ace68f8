import ./request { Count }
import ./samples { sample }

fn whereabouts(text: Str, n: Count) -> Text {
  at_size = placed.of_text(text, :letters(n))
  region.find(at_size.drawing, at_size.layout)
    .map(found => of_region(found, at_size).conditions().join(", "))
    .join("; ")
}

test "a region is on one side of each run around it" {
  expect whereabouts(sample("identity"), each(2, 3, 50)) == "j > i; j < i"
  expect whereabouts(sample("tridiagonal"), each(4, 50)) == "j > i + 1; j < i - 1"
  expect whereabouts(sample("triangle"), 5) == "j < i; i > 1, j < n, j > i"
  expect whereabouts(sample("counting"), 5) == "1 < i < m, 1 < j < n"
  expect whereabouts(sample("cross"), 5).starts_with("j > i, i + j < n + 1; j < i, i + j < n + 1; ")
}

type Place = Int where 1 <= it <= 8

test "bounds include a gap if they include one of its cells" (row: Place, a: Place, b: Place) {
  at_size = placed.of_text(sample("circulant"), :letters(8))
  upper = of_region(region.find(at_size.drawing, at_size.layout)[0], at_size)
  expect upper.conditions() == ["i > 1", "j < n", "j > i + 1"]
  gap = Gap { row, first: min(a, b), last: max(a, b) }
  expect upper.include_any(gap)
    == any j in gap.first..=gap.last { row > 1 and j < 8 and j > row + 1 }
}
