import ./samples { sample }

// The letters of a shape that has just n, for every module's tests.
pub fn with_n(n: Count) -> Letters {
  row = drawing.read("1 ... n")
  Request { size: :letters(n) }.letters(row, shape.infer(row))
}

fn letters_for(text: Str, request: Request) -> Text {
  drawn = drawing.read(text)
  request.letters(drawn, shape.infer(drawn)).values
    .map((letter, value) => "{letter}={value}")
    .join(" ")
}

test "a size is one number or two" {
  expect Dimensions.read("7") == :letters(7)
  expect Dimensions.read("3x1000000") == :exactly(3, max_count)
  expect Dimensions.read(each("", "0", "-1", "3x", "x3", "3x0", "3x4x5", "1000001", "n")) is none
}

test "a size gives just the letters that the drawing uses" {
  expect letters_for(sample("counting"), Request { size: :exactly(2, 3) }) == "m=2 n=3"
  expect letters_for(sample("counting"), Request { size: :letters(4) }) == "m=4 n=4"
  expect letters_for("1\n:\nn", Request { size: :exactly(4, 1) }) == "n=4"
  expect letters_for("1 2", Request { size: :letters(2) }) == ""
}

test "each choice has to be given, once" {
  row = "1 ⋯ 1 2 ⋯ 2"
  size = Dimensions.letters(9)
  expect letters_for(row, Request { size, lengths: [("p", 3)] }) == "n=9 p=3"
  expect letters_for(row, Request { size }) fails Refusal {
    reason: "the size doesn't settle the length of every run. Give --length p=N for the run drawn from (1, 1) to (1, 3)",
  }

  expect letters_for(row, Request { size, lengths: [("q", 3)] }) fails Refusal {
    reason: "the drawing has no length named q to choose",
  }

  expect letters_for(row, Request { size, lengths: [("p", 3), ("p", 4)] }) fails Refusal {
    reason: "the length p is given twice",
  }
}
