import ./request { Count, Request }
import ./samples { sample }
import ./shape

fn regions_at(text: Str, n: Count, lengths: List<(Text, Count)> = []) -> List<Region> {
  drawn = drawing.read(text)
  find(drawn, layout.place(drawn, shape.infer(drawn), Request { size: :letters(n), lengths }))
}

// Draws each region with a letter of its own, and everything else with #.
fn map_of(text: Str, n: Count, lengths: List<(Text, Count)> = []) -> Text {
  regions = regions_at(text, n, lengths)
  List
    .filled_by(
      n,
      row => List
        .filled_by(n, column => {
          index =
            regions.find_where(region => region.has(Cell { row: row + 1, column: column + 1 }))
          if index is some(at) { "abcdefgh"[at..at + 1] } else { "#" }
        })
        .join(""),
    )
    .join(" ")
}

test "runs divide the matrix" {
  expect map_of(sample("identity"), 3) == "#aa b#a bb#"
  expect map_of(sample("triangle"), 4) == "#### a#b# aa## aaa#"
  expect map_of(sample("cross"), 5) == "#aaa# b#a#c bb#cc b#d#c #ddd#"
}

test "entries that touch at their corners divide it too" {
  expect map_of("1     O\n  2\n    ⋱\nO     n", 4) == "#aaa b#aa bb#a bbb#"
}

test "a strip between two slanting runs is one region" {
  expect map_of("1   1   O\n  ⋱   ⋱\n    ⋱   1\n      ⋱\nO       1", 5, [("p", 3)])
    == "#a#bb c#a#b cc#a# ccc#a cccc#"
  expect map_of("O   1   1\n  ⋰   ⋰\n1   ⋰\n  ⋰\n1       O", 5, [("p", 3)])
    == "aa#b# a#b#c #b#cc b#ccc #cccc"
}

test "a region knows its border" {
  [lower, upper] = regions_at(sample("triangle"), 4) else panic("there are two")
  expect lower.reaches_edge and not upper.reaches_edge
  expect lower.border == Set.of([Contact.entry(0, 1, 0), :entry(2, 0, -1), :run(1, -1)])
  expect upper.border == Set.of([Contact.run(0, -1), :run(1, 1), :run(2, -1)])
}

test "a run that joins the two sides of a strip cuts it, and one that only touches a side doesn't" {
  capped = """
    O     1 O
    1       ⋱
      ⋱       1
        ⋱   ⋰
    O     1   O
    """
  expect map_of(capped, 6, [("p", 5)]) == "a#bbbb #a#bbb c#a#bb cc#a#b ccc#a# cccc#d"

  touched = """
    1 ⋯ 1 ⋯ 1
    ⋮ ⋰   ⋱ ⋮
    1 ⋯ 1   1
    ⋮ ⋰ ⋮ ⋱ ⋮
    1 ⋯ 1 ⋯ 1
    """
  expect map_of(touched, 5) == "##### ##a## ###a# ##### #####"
}

test "a strip goes on past entries where its sides are cut into shorter runs" {
  cut = """
    1 O 1 O O O O
    O ⋱ O ⋱ O O O
    O O ⋱ O 1 O O
    O O O 1 O ⋱ O
    O O O O ⋱ O 1
    O O O O O ⋱ O
    O O O O O O 1
    """
  drawn = drawing.read(cut)
  expect find(drawn, layout.as_drawn(drawn)).size == 3
}
