// How the columns are guessed, and where a large zero goes if it's typed off them.
import server/scenarios { CommandResult, run_command }
import ../main { refusal, with_tool }
import ./filler { no_help, zero_replaces }

test "an indented drawing gives the same matrix" with scenarios {
  with_tool(() => {
    indent = each("", "    ")
    expect run_command("-m 2", input: "{indent}1 2\n{indent}10 20\n")
      == CommandResult { stdout: " 1   2\n10  20\n" }
    expect run_command("-m 3", input: "{indent}-1 -1\n{indent}O O\n").stdout
      == "-1  -1\n 0   0\n 0   0\n"
  })
}

test "a large zero that's typed between two columns doesn't push them apart" with scenarios {
  with_tool(() => {
    diagonal = """
      1
         2      O
            3
       O       \\
                  n
      """
    expect run_command("-m 4", input: diagonal)
      == CommandResult { stdout: "1  0  0  0\n0  2  0  0\n0  0  3  0\n0  0  0  4\n" }

    triangle = """
      1  1  1  ...  1
         1  1  ...  1
            1  ...  1
       O        \\   :
                    1
      """
    expect run_command("-m 4x5", input: triangle)
      == no_help("4x5", "n by n", zero_replaces("(4, 4)"))
  })
}

test "a 0 that stands alone between two columns doesn't push them apart" with scenarios {
  with_tool(() => {
    zero = each("O", "0")
    expect run_command("-m 4", input: "1  ...  n\n    \\   :\n  {zero}     1\n")
      == CommandResult { stdout: "1  2  3  4\n0  1  2  3\n0  0  1  2\n0  0  0  1\n" }

    tridiagonal = """
       2  -1
      -1   2  -1     {zero}
           \\   \\   \\
         {zero}    -1   2  -1
                  -1   2
      """
    expect run_command("-m 6", input: tridiagonal) == CommandResult {
      stdout: """
         2  -1   0   0   0   0
        -1   2  -1   0   0   0
         0  -1   2  -1   0   0
         0   0  -1   2  -1   0
         0   0   0  -1   2  -1
         0   0   0   0  -1   2

        """,
    }

    triangle = """
      1   1  ...  1
          1  ...  1
              \\   :
        {zero}         1
      """
    expect run_command("-m 4x5", input: triangle)
      == no_help("4x5", "n by n", zero_replaces("(3, 3)"))
  })
}

test "a large zero that moves aside from a gap gives what it would in the column" with scenarios {
  with_tool(() => {
    drawing = "1  2   3    4\n{each("       O", "     O")}\n         O\n"
    expect run_command("-m 4x4", input: drawing).stdout == "1  2  3  4\n{"0  0  0  0\n".repeat(3)}"
    expect run_command("-m 3x6", input: drawing)
      == refusal("size 3x6 doesn't suit the drawing: its rows and columns are always n by 4")
  })
}

test "a large zero just outside the drawing doesn't add a column" with scenarios {
  with_tool(() => {
    expect run_command("-m 3", input: " 1          O\n-1   \\\n     \\    1\n O       -1\n")
      == CommandResult { stdout: " 1   0   0\n-1   1   0\n 0  -1   1\n 0   0  -1\n" }
    expect run_command("-m 4", input: "  -1   1       O\n       \\   \\\nO         -1   1\n")
      == CommandResult { stdout: "-1   1   0  0\n 0  -1   1  0\n 0   0  -1  1\n" }
  })
}

test "a large zero that's further out, or has no blank beside it, is a block" with scenarios {
  with_tool(() => {
    expect run_command("-m 3x5", input: "1       O\n    \\      O\nO       1\n")
      == CommandResult { stdout: "1  0  0  0  0\n0  1  0  0  0\n0  0  1  0  0\n" }
    expect run_command("-m 2x4 --length p=2", input: "1 ... 1\n:     : O\n1 ... 1\n")
      == CommandResult { stdout: "1  1  0  0\n1  1  0  0\n" }
  })
}
