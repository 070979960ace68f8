import ./samples { sample }

fn summary(text: Str) -> Text {
  shape = infer(drawing.read(text))
  "{shape.height} by {shape.width}: {shape.lengths.map(length => length.text()).join(", ")}"
}

test "run lengths follow from the size" {
  expect summary(sample("identity")) == "n by n: n"
  expect summary(sample("tridiagonal")) == "n by n: n, n - 1, n - 1"
  expect summary(sample("counting")) == "m by n: n, m, m, n"
  expect summary(sample("cross")) == "n by n: n/2 + 1/2, n/2 + 1/2, n/2 + 1/2, n/2 + 1/2"
  expect summary("1 2\n3 4") == "2 by 2: "
  expect summary("1 0\n⋮ ⋮\nn 0") == "n by 2: n, n"
  expect summary("1   O 5\n  ⋱   ⋮\nO   1 5") == "n - 1 by n: n - 1, n - 1"
}

test "a length that the size doesn't settle gets a letter" {
  expect summary(sample("blocks")) == "m by n: p, q, q, p, n - p, m - q, m - q, n - p"
  expect summary("1 ⋯ 1 2 ⋯ 2 3 ⋯ 3") == "1 by n: p, q, n - p - q"
}

test "a length's letter isn't one of the drawing's names" {
  expect summary("q ⋯ q 2 ⋯ 2 3 ⋯ 3") == "1 by n: p, r, n - p - r"
  expect summary("P ⋯ P p_1 ⋯ p_1 q-q+3 ⋯ 3") == "1 by n: r, s, n - r - s"
  expect summary("pqrstuvw ⋯ pqrstuvw 2 ⋯ 2") == "1 by n: p9, n - p9"
}

test "entries that touch at a corner stay together" {
  expect summary("1   O\n  2\nO   3") == "3 by 3: "
  expect summary("1     O\n  2\n    ⋱\nO     n") == "n by n: n - 1"
  expect summary("1 ⋯ ⋯ 1\n⋮ 2   ⋮\n⋮   ⋱ ⋮\n1 ⋯ ⋯ 1") == "n by n: n, n, n, n - 1, n"
}

test "entries that touch or line up by chance may part" {
  expect summary(sample("companion")) == "n by n: n - 1, n - 1, n - 1, n - 1, n - 1"
  expect summary("1 ⋯ 1   O\n  ⋱   ⋱\nO   1 ⋯ 1") == "m by n: n - m + 1, m, m, n - m + 1"
}

test "a loose entry lines up with its neighbors" {
  shape = infer(drawing.read("""
    1           O
      ⋱
        1
          ⋱
        5   1
              ⋱
    O           1
    """))
  expect shape.positions[2].text() == "(p + q - 1, p)"
}

test "an entry that nothing places is refused" {
  expect infer(drawing.read("1 ⋯ 1\nO 5")) fails Refusal(refused)
    and refused.reason.starts_with("nothing says where the entry at (2, 2) in the drawing belongs")
}

test "m and n in an entry are the rows and the columns" {
  expect infer(drawing.read("m n 0")).values.flat_map(value => value.numbers)
    == [number(1), number(3), number(0)]
  expect infer(drawing.read("m\n⋮\nn")).values.flat_map(value => value.numbers)
    == [variable(:n), variable(:n)]
}

test "an entry that carries on a run's line stays with it, ahead of other corners" {
  expect summary("1 & & & O\n & ⋱ & & 4\n & & 3 & ⋮\nO & & & 4") == "n by n: n - 1, p"
  expect summary("4 & & & O\n⋮ & 3 & &\n4 & & ⋱ &\nO & & & 1") == "n by n: p, n - 1"
}
