// Names each run that stops short by its ends in the drawing, with the spared one last.
fn short_runs(text: Str) -> Text {
  drawn = drawing.read(text)
  find(drawn, shape.infer(drawn))
    .map((_, stop) => "{drawn.entries[stop.source].cell} to {drawn.entries[stop.spared].cell}")
    .join("; ")
}

test "a run between a slanting run and a 0 stops short, whichever way they point" {
  expect short_runs("1 ⋯ 0\n  ⋱ ⋮\nO   1") == "(1, 3) to (1, 1); (1, 3) to (3, 3)"
  expect short_runs("O   1\n  ⋰ ⋮\nn ⋯ 0") == "(3, 3) to (1, 3); (3, 3) to (3, 1)"
}

test "exactly one of its ends has to end a slanting run" {
  expect short_runs("1 ⋯ 0") == ""
  expect short_runs("1 ⋯ ⋯ ⋯ 0\n  ⋱   ⋰\nO   1   O") == ""
}

test "its other end has to be 0, or both ends of some run" {
  expect short_runs("1 ⋯ 5\n  ⋱\nO   1") == ""
  expect short_runs("1 ⋯ 5\n  ⋱ ⋮\nO   5") == "(1, 3) to (1, 1)"
}

test "a run whose step has no letter in its denominator goes on stepping" {
  expect short_runs("n-1 & ⋯ & 0\n & ⋱ & \nO & & 1") == ""
  expect short_runs("n^2-1 & ⋯ & 0\n & ⋱ & \nO & & 1") == ""

  // Here the run can't stretch, so its step is -1/2.
  expect short_runs("7 7 7\n1 ⋯ 0\n  ⋱\nO   1") == ""
}

test "a run stops short if its ends are unlike, or any number has a letter in its step's denominator" {
  for first in ["y", "1", "x_1", "2x", "x+1", "x^2", "nx^2"] {
    expect short_runs("{first} & ⋯ & x\n & ⋱ & ⋮\nO & & x") == "(1, 3) to (1, 1)"
  }

  expect short_runs("x_2 & ⋯ & x_1\n & ⋱ & ⋮\nO & & x_1") == "(1, 3) to (1, 1)"
  expect short_runs("{each("nx", "x^n", "x+n-1")} & ⋯ & x\n & ⋱ & ⋮\nO & & x") == ""
}

test "unlike ends aren't enough for a run to stop short" {
  expect short_runs("x ⋯ 0\n  ⋱\nO   x") == "(1, 3) to (1, 1)"
  expect short_runs(each("x ⋯ 0", "x ⋯ y\n  ⋱\nO   x", "x & ⋯ & a+b\n & ⋱ & ⋮\nO & & b+a")) == ""
}
