// Runs that step, stop short or cross, and the terms beside them.
import server/scenarios { CommandResult, run_command }
import ../main { refusal, with_tool }

test "whole entries that step through fractions get a note" with scenarios {
  with_tool(() => {
    expect run_command("-m 3", input: "1 ... 0") == CommandResult {
      stdout: "1  1/2  0\n",
      stderr: "dots: note: the run drawn from (1, 1) to (1, 3) goes from 1 to 0 in steps of -1/2. For a constant run, write the same entry at both ends\n",
    }

    expect run_command("-m 4", input: "2 ... 0\n") == CommandResult {
      stdout: "2  4/3  2/3  0\n",
      stderr: "dots: note: the run drawn from (1, 1) to (1, 3) goes from 2 to 0 in steps of -2/3. For a constant run, write the same entry at both ends\n",
    }

    expect run_command("-m 3", input: each("1 ... 5", "1/2 ... 1", "0.0 ... 1")).stderr == ""
  })
}

test "drawings from textbooks give the matrices that they mean" with scenarios {
  with_tool(() => {
    identity = """
      1  0  ...  0
      0  1  ...  0
      :  :   \\   :
      0  0  ...  1
      """
    expect run_command("-m 5", input: identity) == CommandResult {
      stdout: "1  0  0  0  0\n0  1  0  0  0\n0  0  1  0  0\n0  0  0  1  0\n0  0  0  0  1\n",
    }

    among_ones = """
      3  1  ...  1
      1  3  ...  1
      :  :   \\   :
      1  1  ...  3
      """
    expect run_command("-m 4", input: among_ones)
      == CommandResult { stdout: "3  1  1  1\n1  3  1  1\n1  1  3  1\n1  1  1  3\n" }

    tridiagonal = """
       2  -1   0   ...   0
      -1   2  -1   ...   0
       0  -1   \\    \\    :
       :   :   \\    \\   -1
       0   0  ...  -1    2
      """
    expect run_command("-m 6", input: tridiagonal) == CommandResult {
      stdout: """
         2  -1   0   0   0   0
        -1   2  -1   0   0   0
         0  -1   2  -1   0   0
         0   0  -1   2  -1   0
         0   0   0  -1   2  -1
         0   0   0   0  -1   2

        """,
    }

    triangular = """
      1  ...  5
      :   \\   :
      0  ...  1
      """
    expect run_command("-m 5", input: triangular) == CommandResult {
      stdout: "1  2  3  4  5\n0  1  2  3  4\n0  0  1  2  3\n0  0  0  1  2\n0  0  0  0  1\n",
    }
  })
}

test "the rule of a run that stops short leaves out the slanting run's end" with scenarios {
  with_tool(() => {
    expect run_command("4", input: "1  ...  0\n:   \\   :\n0  ...  n\n") == CommandResult {
      stdout: """
        1  0  0  0
        0  2  0  0
        0  0  3  0
        0  0  0  4

        Size: n by n, where n = 4

        Lengths of the runs:
          A = B = C = D = E = n = 4

        Runs:
          A  a(1, j) = 0  for 2 <= j <= n
          B  a(i, 1) = 0  for 2 <= i <= n
          C  a(i, i) = i  for 1 <= i <= n
          D  a(i, n) = 0  for 1 <= i <= n - 1
          E  a(n, j) = 0  for 1 <= j <= n - 1

        Regions, in the cells that are left:
          a(i, j) = 0  for i > 1, j < n, j > i  (from its border)
          a(i, j) = 0  for i < n, j > 1, j < i  (from its border)

        """,
    }
  })
}

test "a written term that doesn't carry on a run's step is refused" with scenarios {
  with_tool(() => {
    expect run_command("-m 6", input: "1 4 9 ... n^2") == refusal(
      "the entry drawn at (1, 2) doesn't carry on the run drawn from (1, 3) to (1, 5): at this size the run's step is 9, so the entry would have to be 0, and not 4"
    )

    times_table = """
      1   2  ...   n
      2   4  ...  2n
      :   :   \\    :
      n  2n  ...  n^2
      """
    expect run_command("-m 5", input: times_table) == refusal(
      "the entry drawn at (1, 1) doesn't carry on the run drawn from (2, 2) to (4, 4): at this size the run's step is 7, so the entry would have to be -3, and not 1"
    )

    expect run_command("-m 9", input: "1 2 ... 9")
      == CommandResult { stdout: "1  2  3  4  5  6  7  8  9\n" }
    expect run_command("-m {each(3, 8, 10)}", input: "1 2 ... 9").exit_code == 1
    expect run_command("-m 4", input: "0 1 ... 0").exit_code == 1
    expect run_command("-m 4", input: "0.5 1 ... 1.5") == refusal(
      "the entry drawn at (1, 1) doesn't carry on the run drawn from (1, 2) to (1, 4): at this size the run's step is 0.25, so the entry would have to be 0.75, and not 0.5"
    )
  })
}

test "runs that cross between large zeros have to agree" with scenarios {
  with_tool(() => {
    expect run_command("-m 7", input: "5  O  O  6\nO  \\  /  O\nO  /  \\  O\n6  O  O  5\n")
      == refusal(
        "the drawing disagrees with itself at (4, 4) in the matrix: the run drawn from (1, 1) to (4, 4) gives 5, but the run drawn from (1, 4) to (4, 1) gives 6"
      )
  })
}
