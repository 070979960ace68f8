import ./request { Count }
import ./samples { sample }

fn expanded(text: Str, n: Count) -> Text {
  at_size = placed.of_text(text, :letters(n))
  matrix = assemble(at_size, filling.fillings_of(at_size))
  List
    .filled_by(matrix.spans.size, index => index + 1)
    .map(row => matrix.row(row).map(value => sum.cell_text(value, in_decimals: false)).join(" "))
    .join("; ")
}

test "every cell gets its value" {
  expect expanded(sample("triangle"), 4) == "1 2 3 4; 0 1 2 3; 0 0 1 2; 0 0 0 1"
  expect expanded(sample("companion"), 5) == "0 1 0 0 0; 0 0 1 0 0; 0 0 0 1 0; 0 0 0 0 1; 1 2 3 4 5"
  expect expanded("1 ... 0", 4) == "1 2/3 1/3 0"
}

test "runs that cross have to agree, if they share a cell" {
  crossed = "1 O O 2\nO ⋱ ⋰ O\nO ⋰ ⋱ O\n2 O O 1"
  expect expanded(crossed, 4) == "1 0 0 2; 0 1 2 0; 0 2 1 0; 2 0 0 1"
  expect expanded(crossed, 5) fails Clash {
    cell: Cell { row: 3, column: 3 },
    earlier: :run(0),
    later: :run(1),
  }

  expect expanded("1 O O 2\nO ⋱ ⋰ O\nO ⋰ ⋱ O\n2 O O 3", 3) == "1 0 2; 0 2 0; 2 0 3"
}

test "runs that cross agree if they print the same, even if they're unlike" {
  expect expanded("-a O O -b\nO ⋱ ⋰ O\nO ⋰ ⋱ O\nb O O a", 3) == "-a 0 -b; 0 0 0; b 0 a"
  expect expanded("a_1+a_3 O O 2a_1\nO ⋱ ⋰ O\nO ⋰ ⋱ O\n2a_3 O O a_3+a_1", 3)
    == "a_1+a_3 0 2a_1; 0 2a_2 0; 2a_3 0 a_3+a_1"
  expect expanded("a+b O O b+a\nO ⋱ ⋰ O\nO ⋰ ⋱ O\nb+a O O a+b", 3) fails Clash { .. }
}
