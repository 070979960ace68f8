import ./expander
import ./request { Request }
import ./samples { sample }

fn report_on(drawing: Str, size: request.Dimensions) -> Text {
  text(expander.expand(drawing, Request { size }))
}

test "the report has the size, the lengths, and a rule for each run, entry and region" {
  expect report_on(sample("companion"), :letters(6)) == """
    Size: n by n, where n = 6

    Lengths of the runs:
      A = B = C = D = E = n - 1 = 5

    Runs:
      A  a(i, 1) = 0      for 1 <= i <= n - 1
      B  a(i, i) = 0      for 1 <= i <= n - 1
      C  a(i, i + 1) = 1  for 1 <= i <= n - 1
      D  a(n - 1, j) = 0  for 1 <= j <= n - 1
      E  a(n, j) = j      for 2 <= j <= n

    Entries that end no run:
      a(n, 1) = 1

    Regions, in the cells that are left:
      a(i, j) = 0  for j > i + 1                (large zero)
      a(i, j) = 0  for i < n - 1, j > 1, j < i  (from its border)

    """
}

test "parts that a drawing lacks are left out" {
  expect report_on("7", :letters(1)) == "Size: 1 by 1\n\nEntries that end no run:\n  a(1, 1) = 7\n"
  expect report_on("O", :exactly(2, 3))
    == "Size: m by n, where m = 2, n = 3\n\nRegions, in the cells that are left:\n  a(i, j) = 0  everywhere  (large zero)\n"
}

test "a region that inequalities can't single out is named by one of its cells" {
  island = """
    1       O
      2 ⋯ 2
      ⋮   ⋮
      2 ⋯ 2
    O       1
    """
  expect report_on(island, :letters(6)).ends_with("""
      a(i, j) = 0  in the part that holds (1, 2)     (large zero)
      a(i, j) = 0  in the part that holds (2, 1)     (large zero)
      a(i, j) = 2  for 2 < i < m - 1, 2 < j < n - 1  (from its border)

    """)
}

test run_name {
  0   => "A"
  25  => "Z"
  26  => "AA"
  702 => "AAA"
}

test "a region needs no cell named if its inequalities only take in cells with the same rule" {
  crossed = """
    n  ⋯  ⋯  n
    O  ⋱  ⋰  O
    O  ⋰  n  O
    n  ⋯  0  O
    """
  expect not report_on(crossed, :letters(5)).contains("in the part that holds")
}
