// When diagonal dots are filler, what they give then, and why they may be refused.
import server/scenarios { CommandResult, run_command }
import ../main { refusal, with_tool }
import ../samples { sample }

pub fn no_help(size: Str, sides: Str, reason: Str) -> CommandResult {
  refusal(
    "size {size} doesn't suit the drawing: its rows and columns are always {sides}. Taking its diagonal dots as filler doesn't help: {reason}"
  )
}

pub fn zero_replaces(cell: Str) -> Text {
  "a large zero would take the place of the dots at {cell} in the drawing"
}

fn filler_note(cell: Str) -> Text {
  "dots: note: the diagonal dots don't allow this shape, so they're taken as filler. The first are at {cell} in the drawing\n"
}

const m_by_n = """
  a_\{11}  a_\{12}  ...  a_\{1n}
  a_\{21}  a_\{22}  ...  a_\{2n}
    :       :      \\     :
  a_\{m1}  a_\{m2}  ...  a_\{mn}
  """

fn vandermonde_to(last: Str) -> Text {
  """
    1  x_1  x_1^2  ...  x_1^\{n-1}
    1  x_2  x_2^2  ...  x_2^\{n-1}
    :   :     :     \\       :
    1  x_{last}  x_{last}^2  ...  x_{last}^\{n-1}
    """
}

test "diagonal dots that don't allow the rows and columns are filler" with scenarios {
  with_tool(() => {
    expect run_command("-m 3x4", input: m_by_n) == CommandResult {
      stdout: """
        a_\{1,1}  a_\{1,2}  a_\{1,3}  a_\{1,4}
        a_\{2,1}  a_\{2,2}  a_\{2,3}  a_\{2,4}
        a_\{3,1}  a_\{3,2}  a_\{3,3}  a_\{3,4}

        """,
      stderr: filler_note("(3, 3)"),
    }

    expect run_command("-m 4x4", input: vandermonde_to("n")) == CommandResult {
      stdout: """
        1  x_1  x_1^2  x_1^3
        1  x_2  x_2^2  x_2^3
        1  x_3  x_3^2  x_3^3
        1  x_4  x_4^2  x_4^3

        """,
      stderr: filler_note("(3, 4)"),
    }

    expect run_command("-m 2x5", input: "1  ...  1\n:   \\   :\n1  ...  1\n")
      == CommandResult { stdout: "1  1  1  1  1\n1  1  1  1  1\n", stderr: filler_note("(2, 2)") }
  })
}

test "a size that's one number, or a shape that the dots allow, keeps them as runs" with scenarios {
  with_tool(() => {
    corners = "a_\{11}  ...  a_\{1n}\n  :      \\     :\na_\{m1}  ...  a_\{mn}\n"
    expect run_command("3x3", input: corners) == CommandResult {
      stdout: """
        a_\{1,1}  a_\{1,2}  a_\{1,3}
        a_\{2,1}  a_\{2,2}  a_\{2,3}
        a_\{3,1}  a_\{3,2}  a_\{3,3}

        Size: n by n, where n = 3

        Lengths of the runs:
          A = B = C = D = E = n = 3

        Runs:
          A  a(1, j) = a_\{1,j}  for 1 <= j <= n
          B  a(i, 1) = a_\{i,1}  for 1 <= i <= n
          C  a(i, i) = a_\{i,i}  for 1 <= i <= n
          D  a(i, n) = a_\{i,n}  for 1 <= i <= n
          E  a(n, j) = a_\{n,j}  for 1 <= j <= n

        """,
    }

    expect run_command("-m 4", input: vandermonde_to("m")) == CommandResult {
      stdout: "1  x_1  x_1^2  x_1^3\n1  x_2  x_2^2  x_2^3\n1  x_3  x_3^2  x_3^3\n",
    }

    // That goes even for drawings that are then refused.
    for (size, drawing, reason) in [
      ("3", vandermonde_to("m"), "size 3 is too small"),
      ("4x4", "1 ⋯ 1 O O\nO ⋱ O ⋱ O\nO O 1 ⋯ 1", "size 4x4 is too small"),
      ("5x5", "x O O\nO ⋱ O\nO O y", "can't step from x to y"),
      ("5x5", "1 O O 2\nO ⋱ ⋰ O\nO ⋰ ⋱ O\n2 O O 1", "disagrees with itself"),
    ] {
      answer = run_command(size, input: drawing)
      expect answer.exit_code == 1 and answer.stderr.contains(reason)
      expect not answer.stderr.contains("filler")
    }
  })
}

test "the shape is judged even if an entry has no place" with scenarios {
  with_tool(() => {
    loose = "1\n  ⋱   5\n    ⋱\n      ⋱\n        1"
    reason = "nothing says where the entry at (2, 4) in the drawing belongs. Join it to another entry, or line it up with one"
    expect run_command("5x5", input: loose) == refusal(reason)
    expect run_command("5x6", input: loose) == no_help("5x6", "n by n", reason)
  })
}

test "filler needs an entry at each end, but they needn't be alike" with scenarios {
  with_tool(() => {
    expect run_command("2x3", input: "1 ⋯ 1\n⋮ ⋱\n1")
      == refusal("the diagonal dots at (2, 2) in the drawing need a written entry at each end")
    expect run_command("-m 2x3", input: "x ⋯ x\n  ⋱\ny ⋯ y")
      == CommandResult { stdout: "x  x  x\ny  y  y\n", stderr: filler_note("(2, 2)") }
    expect run_command("-m 2x3", input: "x O O\nO ⋱ O\nO O y")
      == no_help("2x3", "n by n", zero_replaces("(2, 2)"))
  })
}

test "with filler, the rules and the lengths to choose are those of what's left" with scenarios {
  with_tool(() => {
    expect run_command("4x3", input: "1  ...    n\n:   /     :\nm  ...  m+n-1\n") == CommandResult {
      stdout: """
        1  2  3
        2  3  4
        3  4  5
        4  5  6

        Size: m by n, where m = 4, n = 3

        Lengths of the runs:
          A = D = n = 3
          B = C = m = 4

        Runs:
          A  a(1, j) = j          for 1 <= j <= n
          B  a(i, 1) = i          for 1 <= i <= m
          C  a(i, n) = n + i - 1  for 1 <= i <= m
          D  a(m, j) = m + j - 1  for 1 <= j <= n

        Regions, in the cells that are left:
          a(i, j) = i + j - 1  for 1 < i < m, 1 < j < n  (from its border)

        """,
      stderr: filler_note("(2, 2)"),
    }

    // As runs, these dots leave no length to choose.
    fewer = "1 ⋯ 1 2 ⋯ 2\n⋮ ⋱ ⋮ ⋮ ⋰ ⋮\n1 ⋯ 1 2 ⋯ 2"
    expect run_command("-m 2x5 -l p=2", input: fewer)
      == CommandResult { stdout: "1  1  2  2  2\n".repeat(2), stderr: filler_note("(2, 2)") }
    expect run_command("-m 2x5", input: fewer) == no_help(
      "2x5",
      "n/2 by n",
      "the size doesn't settle the length of every run. Give --length p=N for the run drawn from (1, 1) to (1, 3)",
    )
  })
}

test "with filler, a drawing with decimals is answered and refused in decimals" with scenarios {
  with_tool(() => {
    expect run_command("-m 3x5", input: "0.5  ...  1\n :    \\   :\n1.5  ...  2\n")
      == CommandResult {
        stdout: """
          0.5  0.625  0.75  0.875    1
            1  1.125  1.25  1.375  1.5
          1.5  1.625  1.75  1.875    2

          """,
        stderr: filler_note("(2, 2)"),
      }

    odd_corner = "0.25 & 1 & ... & 1\n1 & \\ & & :\n: & & \\ & :\n1 & ... & ... & 1\n"
    expect run_command("-m 4x6", input: odd_corner) == no_help(
      "4x6",
      "n by n",
      "the run drawn from (1, 1) to (4, 4) ends in 0.25 at (1, 1) in the matrix, but the rule of the region that would take its place gives 1 there",
    )
  })
}

test "the note about filler comes before the one about fractions" with scenarios {
  with_tool(() => {
    expect run_command("-m 2x3", input: "1 ⋯ 2\n⋮ ⋱ ⋮\n3 ⋯ 4") == CommandResult {
      stdout: "1  3/2  2\n3  7/2  4\n",
      stderr: filler_note("(2, 2)")
        + "dots: note: the run drawn from (1, 1) to (1, 3) goes from 1 to 2 in steps of 1/2. For a constant run, write the same entry at both ends\n",
    }
  })
}

test "if filler doesn't help, the refusal says why after the shape" with scenarios {
  with_tool(() => {
    expect run_command("2x4", input: m_by_n) == no_help(
      "2x4",
      "n by n",
      "size 2x4 is too small for the drawing: the length of the run drawn from (2, 1) to (4, 1) is m - 1, which comes to 1, and it has to be at least 2",
    )
    expect run_command("3x4", input: "1  ...  n\n:   \\   :\nm  ...  mn\n") == no_help(
      "3x4",
      "n by n",
      "the region that starts at (2, 2) in the matrix has no determined value: no evenly stepping rule fits all of its border. Put a large zero (O) in it, or surround it with runs that agree",
    )
    expect run_command("3x4", input: sample("triangle"))
      == no_help("3x4", "n by n", zero_replaces("(2, 2)"))
  })
}

test "a 0 that only filler leads to fills no region" with scenarios {
  with_tool(() => {
    expect run_command("3x4", input: "1\n  ⋱\n    0").stderr
      .contains("filler doesn't help: the region that starts at (1, 2) in the matrix has no")
  })
}

test "diagonal dots aren't filler if a run stops short at them" with scenarios {
  with_tool(() => {
    expect run_command("-m 2x4", input: "3  ...  0\n:   \\   :\n0  ...  3\n") == no_help(
      "2x4",
      "n by n",
      "the run drawn from (1, 1) to (1, 3) stops short, and it wouldn't without them",
    )
  })
}

test "a large zero never takes the place of filler" with scenarios {
  with_tool(() => {
    expect run_command("-m 4x5", input: "1  ...  1\n0   \\   :\nO   0   1\n")
      == no_help("4x5", "n by n", zero_replaces("(2, 2)"))
    expect run_command("-m 4x6", input: sample(each("tridiagonal", "identity")))
      == no_help("4x6", "n by n", zero_replaces("(2, 2)"))
  })
}

test "a region only takes the place of filler if its rule gives both ends" with scenarios {
  with_tool(() => {
    identity = """
      1   0  ...  0
      0   \\   \\   :
      :   \\   \\   0
      0  ...  0   1
      """
    expect run_command("-m 4x6", input: identity) == no_help(
      "4x6",
      "n by n",
      "the run drawn from (1, 1) to (4, 4) ends in 1 at (1, 1) in the matrix, but the rule of the region that would take its place gives 0 there",
    )

    general = """
      a_\{11}  a_\{12}  ...  a_\{1n}
      a_\{21}    \\            :
        :              \\     :
      a_\{m1}   ...    ...  a_\{mn}
      """
    expect run_command("-m 3x5", input: general) == CommandResult {
      stdout: """
        a_\{1,1}  a_\{1,2}  a_\{1,3}  a_\{1,4}  a_\{1,5}
        a_\{2,1}  a_\{2,2}  a_\{2,3}  a_\{2,4}  a_\{2,5}
        a_\{3,1}  a_\{3,2}  a_\{3,3}  a_\{3,4}  a_\{3,5}

        """,
      stderr: filler_note("(2, 2)"),
    }
  })
}

test "a cell that's refused is named ahead of a rule that doesn't give filler's end"
    with scenarios {
  with_tool(() => {
    both = """
      2 & 1 & ... & 1
      1 & \\ & & :
      : & & \\ & :
      1 & ... & ... & 1
      a_1 & ... & ... & a_2
      """
    expect run_command("-m 5x6", input: both) == no_help(
      "5x6",
      "n + 1 by n",
      `the cell (5, 2) in the matrix would be a_{6/5}, but subscripts and powers have to be whole`,
    )
  })
}
