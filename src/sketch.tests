import ./request { Count, Request }
import ./shape

// The picture is a drawing with a letter in each blank. Each letter in turn stands for a large
// zero. Returns the matrix with each region marked by the letter that fills it: + for several, and
// . for none.
fn filled(picture: Str, rows: Count, columns: Count, lengths: [Count] = []) -> Text {
  request = Request {
    size: :exactly(rows, columns),
    lengths: List.filled_by(lengths.size, at => ("pqrs"[at..at + 1], lengths[at])),
  }

  var labels = List.filled(rows, List.filled(columns, "#"))
  for letter in "a b c d e f g".words() {
    typed = picture.lines()
      .map(
        line => line.words()
          .map(word => {
            if word == letter { "O" } else if word[0].is_letter() { "" } else { "{word}" }
          })
          .join("&")
      )
      .join("\n")

    drawn = drawing.read(typed)
    at_size = layout.place(drawn, shape.infer(drawn), request)
    found = region.find(drawn, at_size)
    for index, origins in Sketch(drawn).follow(at_size, found) {
      is_filled = origins.any(origin => origin.has_large_zero)
      for gap in found[index].gaps {
        for edit label in labels[gap.row - 1][gap.first - 1..gap.last] {
          if label == "#" { label = "." }
          if is_filled {
            label = if label == "." { letter } else { "+" }
          }
        }
      }
    }
  }

  labels.map(row => row.join("")).join(" ")
}

test "a zero doesn't follow an entry across a run" {
  passing = """
    1 a a a
    ⋮ ⋱ 1 a
    ⋮ ⋰ ⋱ a
    1 b b 1
    """
  expect filled(passing, 8, 8, [3])
    == "#aaaaaaa ##aaaaaa #b#aaaaa #bb#aaaa #bbb#aaa #b#bb#aa ##bbbb#a #bbbbbb#"

  rising = """
    a a 1 1 b
    a a ⋰ ⋱ b
    a ⋰ 1 ⋯ 1
    1 c c c c
    c c c c c
    """
  expect filled(rising, 5, 5, [4, 5]) == "a##bb a##bb #..#b ##### ccccc"
}

test "a zero stays out of a region that's closed in by runs that its own region also touches" {
  wrapped = """
    1 a a a 1 b b 1
    c ⋱ a a a ⋱ ⋰ d
    c c ⋱ a a ⋰ ⋱ 1
    c c c ⋱ ⋰ e ⋰ 1
    c c c ⋰ ⋱ ⋰ f f
    c c ⋰ c ⋰ ⋱ f f
    c 1 c ⋰ g g ⋱ f
    c c 1 g g g g 1
    """
  expect filled(wrapped, 8, 8, [4, 7])
    == "#aaa#bb# c#aaa##d cc#aa### ccc##e## ccc###ff cc#c##ff c#c#gg#f cc#gggg#"
  expect filled(wrapped, 8, 8, [4, 3])
    == "#aaa#bb# c#aaa##d cc#aa### ccc#aa## cccc##ff cccc##ff ccc#gg#f cc#gggg#"
}

test "a zero fills its region when one run has taken another's place on its border" {
  crossed = """
    1 a a a a 1
    b ⋱ a a ⋰ c
    b b ⋱ ⋰ c c
    b b ⋰ ⋱ c c
    b ⋰ d d ⋱ c
    1 d d 1 ⋯ 1
    """
  expect filled(crossed, 5, 5, [4]) == "#aaa# b#a#c bb#cc b#d#c #####"
}

test "a zero fills each part of a region that has split" {
  short = """
    1 a a a a
    a ⋱ a a a
    a a 1 a a
    a a a a a
    """
  expect filled(short, 2, 3, [2]) == "#aa a#a"

  bay = """
    1 a a a a a a
    ⋮ ⋱ a a a a 1
    ⋮ a ⋱ a a a ⋮
    ⋮ a a 1 a a ⋮
    ⋮ a a a a a ⋮
    1 ⋯ ⋯ ⋯ ⋯ ⋯ 1
    """
  expect filled(bay, 4, 5, [4, 4]) == "#aaa# ##aa# #a#a# #####"
}

test "either zero fills two regions that have merged" {
  pinched = """
    a a 1 b b b
    a ⋰ c ⋱ b b
    1 ⋯ 1 d 1 b
    """
  expect filled(pinched, 3, 6, [2]) == "aa#bbb a#+#bb ##++#b"
}

test "a zero whose region has vanished fills no other" {
  crossed = """
    1 ⋯ ⋯ ⋯ 1
    1 a a ⋰ b
    c ⋱ ⋰ b b
    c ⋰ ⋱ b b
    1 d d 1 b
    """
  expect filled(crossed, 3, 3) == "### ##b ##b"

  pocket = """
    1 a a a a a
    ⋮ ⋱ a a 1 a
    ⋮ b ⋱ ⋰ a a
    ⋮ b ⋰ ⋱ a a
    ⋮ ⋰ a a 1 a
    1 a a a a a
    """
  expect filled(pocket, 7, 7, [6, 3]) == "#aaaaaa ##aaaaa #a#aaaa #aa#aaa #a#a#aa ##aaa#a #aaaaaa"
}

test "no zero fills a region that was too small to be drawn" {
  tight = """
    1 ⋯ ⋯ 1
    ⋮ ⋱ ⋰ ⋮
    ⋮ ⋰ 1 ⋮
    1 a a 1
    """
  expect filled(tight, 5, 5) == "##### ##.## #.#.# ##a## #aaa#"
}

test "a region goes by the one whose border it's most like" {
  uneven = """
    a a a a a 1
    a a a a ⋰ b
    a a 1 ⋰ b b
    a a ⋰ ⋱ b b
    a ⋰ c c ⋱ b
    1 ⋯ 1 c c 1
    """
  expect filled(uneven, 5, 5, [2, 4]) == "aaaa# aaa#b aa#bb a#.#b #####"

  blocks = """
    1 ⋯ 1 1 ⋯ 1
    1 a 1 1 ⋯ 1
    ⋮ ⋱ b b ⋱ ⋮
    1 c 1 1 d 1
    1 ⋯ 1 1 ⋯ 1
    """
  expect filled(blocks, 4, 5) == "##### #a### ###+# #####"
}
