import ./request { Count, Dimensions }
import ./samples { sample }

pub fn fillings_of(at_size: Placed) -> List<Filling> {
  of_regions(at_size, Sketch(at_size.drawing))
}

// Returns each region's rule, or the reason for refusing, without its advice.
fn rules(text: Str, n: Count) -> Text {
  fillings = fillings_of(placed.of_text(text, :letters(n))) catch refused {
    return refused.reason.cut('.').0
  }

  fillings.map(filling => if filling.is_large_zero { "O" } else { filling.rule.text() }).join("; ")
}

test "a large zero fills its region, and a closed region follows its border" {
  expect rules(sample("triangle"), each(4, 5, 40)) == "O; j - i + 1"
  expect rules(sample("circulant"), each(5, 6, 40)) == "j - i + 1; n - i + j + 1"
  expect rules(sample("counting"), each(3, 40)) == "ni - n + j"
  expect rules("O", 3) == "O"
}

test "a large zero overrules the border" { expect rules("1 ⋯ 1\n⋮ O ⋮\n1 ⋯ 1", each(3, 9)) == "O" }

test "a large zero stops at a run that crosses its border" {
  crossed = """
    1 ⋯ ⋯ ⋯ ⋯ 1
    ⋮ ⋱ O   ⋰ ⋮
    ⋮   ⋱ ⋰   ⋮
    ⋮   ⋰ ⋱   ⋮
    ⋮ ⋰     ⋱ ⋮
    1 ⋯ ⋯ ⋯ ⋯ 1
    """
  expect rules(crossed, each(5, 6, 7, 30)) == "O; 1; 1; 1"
}

test "a region between runs that have shrunk to their ends still follows them" {
  expect rules("1 1 ⋯ 1\n1     1\n⋮     ⋮\n1 1 ⋯ 1", each(3, 4)) == "1"
}

test "a region with no determined value is refused" {
  expect rules("1   O\n  ⋱\n    1", 3)
    == "the region that starts at (2, 1) in the matrix has no determined value: no run closes it off from the edge"
  expect rules("1 1 1\n1   1\n1 1 1", 3)
    == "the region that starts at (2, 2) in the matrix has no determined value: no run borders it"

  // At size 4, a half would fit between the two ones and the two zeros that the cell touches.
  expect rules("1 0 ⋯ 0\n0 ⋱   ⋮\n⋮   ⋱ 0\n0 ⋯ 0 1", each(4, 9))
    == "the region that starts at (2, 3) in the matrix has no determined value: no evenly stepping rule fits all of its border"
}

test "a region takes the value of a run that stops short" {
  expect rules("1 ⋯ 0\n⋮ ⋱ ⋮\n0 ⋯ 2", each(4, 5, 40)) == "0; 0"
  expect rules("1 ⋯ n\n  ⋱ ⋮\nO   n", each(4, 40)) == "O; j"
  expect rules("2 ⋯ n\n  ⋱ ⋮\nO   n", each(4, 40)) == "O; n"
}

test "a run that stops short borders a region that's only beside its end" {
  at_size =
    placed.of_text("1 ⋯ 0 0 ⋯ 0\n⋮ ⋱       ⋮\n0 ⋯ 1 0 ⋯ 0", :exactly(3, each(5, 9)), [("p", 3)])

  expect fillings_of(at_size).map(filling => filling.rule) == [formula.zero()]
}

test "a large zero overrules a run that stops short" {
  expect rules("2 ⋯ ⋯ 1\n  ⋱ O ⋮\n    ⋱ ⋮\nO     1", each(4, 9)) == "O; O"
}

test "the rest of the border has to have the value of a run that stops short" {
  // The right side counts up from 0, and only differs from it between its ends.
  expect rules("1 & ⋯ & 0\n & ⋱ & ⋮\nO & & n-1", each(4, 9))
    == "the region that starts at (2, 3) in the matrix has no determined value: the run drawn from (1, 1) to (1, 3) stops short and gives it 0, but the rest of its border has other values"
  expect rules("1 ⋯ 0\n  ⋱\nO   1", 4)
    == "the region that starts at (2, 3) in the matrix has no determined value: no run closes it off from the edge"
}

test "an entry on the border has to have that value too" {
  stray_seven = """
    1 & ... & ... & ... & 0
    : & \\  &     & 7   & :
    : &     & \\  &     & :
    : &     &     & \\  & :
    0 & ... & ... & ... & 1
    """
  expect rules(stray_seven, 7)
    == "the region that starts at (2, 3) in the matrix has no determined value: the run drawn from (1, 1) to (1, 5) stops short and gives it 0, but the rest of its border has other values"
  expect rules(stray_seven.replace("7", "n-7"), 7) == "0; 0"
}

test "a run on the border has to have that value all along" {
  // The rule of the right side is i, which would come to 0 in row 0.
  counting = """
    7 ⋯ 0 1
      ⋱   ⋮
        ⋱ ⋮
    O     n
    """
  expect rules(counting, each(5, 9))
    == "the region that starts at (2, 3) in the matrix has no determined value: the run drawn from (1, 1) to (1, 3) stops short and gives it 0, but the rest of its border has other values"

  transposed = """
    7     O
    ⋮ ⋱
    0   ⋱
    1 ⋯ ⋯ n
    """
  expect rules(transposed, each(5, 9))
    == "the region that starts at (3, 2) in the matrix has no determined value: the run drawn from (1, 1) to (3, 1) stops short and gives it 0, but the rest of its border has other values"
}

test "a run that stops short doesn't border a region that lies beyond its end" {
  box = """
    O        0 ⋯ 2
             ⋮   ⋮
    1 ⋯  ⋯   0   ⋮
      ⋱  O   ⋮   ⋮
    O    -1  0 ⋯ 2
    """
  at_size = placed.of_text(box, :exactly(7, 8), [("p", 3)])
  expect at_size.stops.size == 1
  expect fillings_of(at_size)
      .filter(filling => not filling.is_large_zero)
      .map(filling => filling.rule.text())
    == ["(2p - 2n + 2j - 2)/(p - 1)"]
}

test "a blank that's closed in by entries follows them if either end of a run is among them" {
  expect rules("O & & 1 & 1 & 1\n1 & ⋯ & 1 & & 1\nO & & 1 & 1 & 1", 6) == "O; 1; O"
  expect rules("1 & 1 & 1 & & O\n1 & & 1 & ⋯ & 1\n1 & 1 & 1 & & O", 6) == "O; 1; O"
}

type Margin = Int where 0 <= it <= 2
type Growth = Int where 0 <= it <= 2

// A frame of ones has a run on each side, with some rows and columns written out before and after
// the runs. Then one end of one run is changed.
test "a region has to fit both ends of the runs around it, at every size" (
  margins: [Margin; 4],
  growths: [Growth; 2],
  spoiled: u8,
) {
  [top, bottom, left, right] = margins
  (height, width) = (top + 3 + bottom, left + 3 + right)
  var words = List.filled_by(height, i => List<Text>.filled_by(width, j => {
    if 0 < i < height - 1 and 0 < j < width - 1 { return "" }
    if i == top + 1 { ":" } else if j == left + 1 { "..." } else { "1" }
  }))

  size = Dimensions.exactly(max(3, height - 1 + growths[0]), max(3, width - 1 + growths[1]))
  level = placed.of_text(words.map(row => row.join("&")).join("\n"), size)
  expect fillings_of(level).map(filling => filling.rule.text()) == ["1"]

  ends = level.drawing.runs.flat_map(run => List.filled(1, run.start) + [run.end])
  cell = level.drawing.entries[ends[Int(spoiled) % ends.size]].cell
  words[cell.row - 1][cell.column - 1] = "2"
  uneven = placed.of_text(words.map(row => row.join("&")).join("\n"), size)
  expect fillings_of(uneven) fails Refusal(refused)
    and refused.reason.contains("no evenly stepping rule fits")
}

test "a run doesn't border a region that's beside its end, if a diagonal lies between them" {
  from_its_end = """
    7 7 ⋯ ⋯ 9
    ⋮   ⋱   O
    ⋮     ⋱
    7 ⋯ ⋯ ⋯ 7
    """
  expect rules(from_its_end, each(4, 9)) == "7; O"

  from_its_corner = """
    7 7 ⋯ ⋯ 9
    ⋮   7   O
    ⋮     ⋱
    7 ⋯ ⋯ ⋯ 7
    """
  expect rules(from_its_corner, each(4, 9)) == "7; O"
}

test "a run that stops short borders a region that's drawn along it, at the smallest size too" {
  // At the smallest size, the region touches the run from 5 to 0 only at the 5.
  above = """
    0 0 ⋯ 0
    ⋮     ⋮
    0 5 ⋯ 0
    ⋮ ⋮ ⋱ ⋮
    0 0 ⋯ 5
    """
  at_size = placed.of_text(above, :exactly(7, each(3, 4, 5)))
  expect fillings_of(at_size)[0].rule == formula.zero()
}

test "a region follows a border that's all alike, if each of its numbers fits" {
  frame = "x_1 & ⋯ & x_1^n\n⋮ & & ⋮\nx_m & ⋯ & x_m^n"
  expect rules(frame, each(3, 9)) == "x_i^j"
  expect rules(frame.replace("x_m^n", "nx_m^n"), each(3, 9))
    == "the region that starts at (2, 2) in the matrix has no determined value: no evenly stepping rule fits all of its border"
  expect rules("x ⋯ x y\n⋮     ⋮\nx ⋯ x y", each(3, 9))
    == "the region that starts at (2, 2) in the matrix has no determined value: the entries on its border don't all have the same names"
  expect rules("x ⋯ x y\n⋮ O   ⋮\nx ⋯ x y", each(3, 9)) == "O"
}

test "beside a run that stops short, the border's values have to print the same in every cell" {
  drawn = """
    7 & ⋯ & ⋯ & 0 & TOP
      & ⋱ &   &   & ⋮
      &   & ⋱ &   & ⋮
    O &   &   & 7 & END
    """
  vanishing = drawn.replace("TOP", "na_1-5a_1").replace("END", "na_n-5a_n")
  expect rules(vanishing, 5) == "O; 0"
  expect rules(vanishing, 6).ends_with("the rest of its border has other values")

  // At size 5 the terms cancel at both ends of the right side, but in other pairs, and not between.
  ends_cancel = drawn.replace("TOP", `a_1-a_{n-4}+a_5-a_n`).replace("END", `a_1-a_5+a_n-a_{n-4}`)
  expect rules(ends_cancel, 5).ends_with("the rest of its border has other values")
}
