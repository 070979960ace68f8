// These tests run the real main on a simulated machine.
import server/scenarios { CommandResult, run_command, start_command }
import ./samples { sample }

fn with_tool(scene: fn()) {
  scenarios.run(main, autostart: false, files: [("in", "1 ... n\n")], scene)
}

fn refusal(reason: Str) -> CommandResult {
  CommandResult { exit_code: 1, stderr: "dots: {reason}\n" }
}

fn no_help(size: Str, sides: Str, reason: Str) -> CommandResult {
  refusal(
    "size {size} doesn't suit the drawing: its rows and columns are always {sides}. Taking its diagonal dots as filler doesn't help: {reason}"
  )
}

fn zero_replaces(cell: Str) -> Text {
  "a large zero would take the place of the dots at {cell} in the drawing"
}

test "the matrix is printed with its columns aligned" with scenarios {
  with_tool(() => {
    expect run_command("-m 3 in") == CommandResult { stdout: "1  2  3\n" }
    expect run_command("-m 3", input: sample("tridiagonal")).stdout
      == " 2  -1   0\n-1   2  -1\n 0  -1   2\n"
    expect run_command("-m 2x5 -", input: sample("counting")).stdout
      == "1  2  3  4   5\n6  7  8  9  10\n"
    expect run_command("-m 5 -l p=2", input: "1 ... 1 2 ... 2").stdout == "1  1  2  2  2\n"
  })
}

test "a drawing with decimals is answered in decimals" with scenarios {
  with_tool(() => {
    expect run_command("-m 3", input: "0.5 ... 1").stdout == "0.5  0.75  1\n"
    expect run_command("-m 3", input: "1/2 ... 1").stdout == "1/2  3/4  1\n"
  })
}

test "the rules follow the matrix" with scenarios {
  with_tool(() => {
    expect run_command("3 in") == CommandResult {
      stdout: """
        1  2  3

        Size: 1 by n, where n = 3

        Lengths of the runs:
          A = n = 3

        Runs:
          A  a(1, j) = j  for 1 <= j <= n

        """,
    }
  })
}

test "whole entries that step through fractions get a note" with scenarios {
  with_tool(() => {
    expect run_command("-m 3", input: "1 ... 0") == CommandResult {
      stdout: "1  1/2  0\n",
      stderr: "dots: note: the run drawn from (1, 1) to (1, 3) goes from 1 to 0 in steps of -1/2. For a constant run, write the same entry at both ends\n",
    }

    expect run_command("-m 4", input: "2 ... 0\n") == CommandResult {
      stdout: "2  4/3  2/3  0\n",
      stderr: "dots: note: the run drawn from (1, 1) to (1, 3) goes from 2 to 0 in steps of -2/3. For a constant run, write the same entry at both ends\n",
    }

    expect run_command("-m 3", input: each("1 ... 5", "1/2 ... 1", "0.0 ... 1")).stderr == ""
  })
}

test "drawings from textbooks give the matrices that they mean" with scenarios {
  with_tool(() => {
    identity = """
      1  0  ...  0
      0  1  ...  0
      :  :   \\   :
      0  0  ...  1
      """
    expect run_command("-m 5", input: identity) == CommandResult {
      stdout: "1  0  0  0  0\n0  1  0  0  0\n0  0  1  0  0\n0  0  0  1  0\n0  0  0  0  1\n",
    }

    among_ones = """
      3  1  ...  1
      1  3  ...  1
      :  :   \\   :
      1  1  ...  3
      """
    expect run_command("-m 4", input: among_ones)
      == CommandResult { stdout: "3  1  1  1\n1  3  1  1\n1  1  3  1\n1  1  1  3\n" }

    tridiagonal = """
       2  -1   0   ...   0
      -1   2  -1   ...   0
       0  -1   \\    \\    :
       :   :   \\    \\   -1
       0   0  ...  -1    2
      """
    expect run_command("-m 6", input: tridiagonal) == CommandResult {
      stdout: """
         2  -1   0   0   0   0
        -1   2  -1   0   0   0
         0  -1   2  -1   0   0
         0   0  -1   2  -1   0
         0   0   0  -1   2  -1
         0   0   0   0  -1   2

        """,
    }

    triangular = """
      1  ...  5
      :   \\   :
      0  ...  1
      """
    expect run_command("-m 5", input: triangular) == CommandResult {
      stdout: "1  2  3  4  5\n0  1  2  3  4\n0  0  1  2  3\n0  0  0  1  2\n0  0  0  0  1\n",
    }
  })
}

test "the rule of a run that stops short leaves out the slanting run's end" with scenarios {
  with_tool(() => {
    expect run_command("4", input: "1  ...  0\n:   \\   :\n0  ...  n\n") == CommandResult {
      stdout: """
        1  0  0  0
        0  2  0  0
        0  0  3  0
        0  0  0  4

        Size: n by n, where n = 4

        Lengths of the runs:
          A = B = C = D = E = n = 4

        Runs:
          A  a(1, j) = 0  for 2 <= j <= n
          B  a(i, 1) = 0  for 2 <= i <= n
          C  a(i, i) = i  for 1 <= i <= n
          D  a(i, n) = 0  for 1 <= i <= n - 1
          E  a(n, j) = 0  for 1 <= j <= n - 1

        Regions, in the cells that are left:
          a(i, j) = 0  for i > 1, j < n, j > i  (from its border)
          a(i, j) = 0  for i < n, j > 1, j < i  (from its border)

        """,
    }
  })
}

test "a written term that doesn't carry on a run's step is refused" with scenarios {
  with_tool(() => {
    expect run_command("-m 6", input: "1 4 9 ... n^2") == refusal(
      "the entry drawn at (1, 2) doesn't carry on the run drawn from (1, 3) to (1, 5): at this size the run's step is 9, so the entry would have to be 0, and not 4"
    )

    times_table = """
      1   2  ...   n
      2   4  ...  2n
      :   :   \\    :
      n  2n  ...  n^2
      """
    expect run_command("-m 5", input: times_table) == refusal(
      "the entry drawn at (1, 1) doesn't carry on the run drawn from (2, 2) to (4, 4): at this size the run's step is 7, so the entry would have to be -3, and not 1"
    )

    expect run_command("-m 9", input: "1 2 ... 9")
      == CommandResult { stdout: "1  2  3  4  5  6  7  8  9\n" }
    expect run_command("-m {each(3, 8, 10)}", input: "1 2 ... 9").exit_code == 1
    expect run_command("-m 4", input: "0 1 ... 0").exit_code == 1
    expect run_command("-m 4", input: "0.5 1 ... 1.5") == refusal(
      "the entry drawn at (1, 1) doesn't carry on the run drawn from (1, 2) to (1, 4): at this size the run's step is 0.25, so the entry would have to be 0.75, and not 0.5"
    )
  })
}

test "a refusal explains itself, and prints no part of the matrix" with scenarios {
  with_tool(() => {
    expect run_command("5", input: "1 O O 2\nO ⋱ ⋰ O\nO ⋰ ⋱ O\n2 O O 1") == refusal(
      "the drawing disagrees with itself at (3, 3) in the matrix: the run drawn from (1, 1) to (4, 4) gives 1, but the run drawn from (1, 4) to (4, 1) gives 2"
    )
    expect run_command("1 in") == refusal(
      "size 1 is too small for the drawing: the length of the run drawn from (1, 1) to (1, 3) is n, which comes to 1, and it has to be at least 2. The next size that fits is 2"
    )
    expect run_command("3") == refusal("the drawing is empty")
  })
}

test "a wrong command line or an unreadable drawing exits with 2" with scenarios {
  with_tool(() => {
    expect run_command("3 x")
      == CommandResult { exit_code: 2, stderr: "dots: \"x\": no such file or folder\n" }
    expect run_command("3", input: [0xff])
      == CommandResult { exit_code: 2, stderr: "dots: the drawing isn't UTF-8 text\n" }
    for arguments in ["", "0 in", "3x in", "3 in -l p", "3 in -l p=0"] {
      expect run_command(arguments).exit_code == 2
    }

    expect run_command("--help").stdout.contains("usage")
  })
}

test "a reader that goes away ends the tool with 141" with scenarios {
  with_tool(() => {
    process = start_command("3 in")
    process.close_output()
    expect process.wait_for_exit(1m) == 141
  })
}

test "a large zero fills its own region when entries move past runs" with scenarios {
  with_tool(() => {
    // The 1 in the middle ends up below the diagonal, and the zero has to stay above it.
    passing = """
      1   O
      ⋮ ⋱ 1
      ⋮ ⋰ ⋱
      1     1
      """
    expect run_command("9 -l p=3", input: passing) == refusal(
      "the region that starts at (3, 2) in the matrix has no determined value: no run closes it off from the edge. Put a large zero (O) in it, or surround it with runs that agree"
    )

    // The bottom run grows until it closes the lowest region in.
    closing = """
      1 O       1
        ⋱     ⋰
      O   ⋱ ⋰   O
          ⋰ ⋱
        ⋰ O   ⋱
      1     1 ⋯ 1
      """
    expect run_command("-m 5 -l p=4", input: closing).stdout
      == "1  0  0  0  1\n0  1  0  1  0\n0  0  1  0  0\n0  1  0  1  0\n1  1  1  1  1\n"
  })
}

test "a region that has no determined value gets none at the smallest size" with scenarios {
  with_tool(() => {
    // At size 3, a 3/2 would fit between the ones and the twos that the cell touches.
    minimum = """
      1  1  ...  1
      1          2
      :          :
      1  2  ...  n
      """
    expect run_command("-m {each(3, 4)}", input: minimum) == refusal(
      "the region that starts at (2, 2) in the matrix has no determined value: no evenly stepping rule fits all of its border. Put a large zero (O) in it, or surround it with runs that agree"
    )
  })
}

test "an indented drawing gives the same matrix" with scenarios {
  with_tool(() => {
    indent = each("", "    ")
    expect run_command("-m 2", input: "{indent}1 2\n{indent}10 20\n")
      == CommandResult { stdout: " 1   2\n10  20\n" }
    expect run_command("-m 3", input: "{indent}-1 -1\n{indent}O O\n").stdout
      == "-1  -1\n 0   0\n 0   0\n"
  })
}

test "a large zero that's typed between two columns doesn't push them apart" with scenarios {
  with_tool(() => {
    diagonal = """
      1
         2      O
            3
       O       \\
                  n
      """
    expect run_command("-m 4", input: diagonal)
      == CommandResult { stdout: "1  0  0  0\n0  2  0  0\n0  0  3  0\n0  0  0  4\n" }

    triangle = """
      1  1  1  ...  1
         1  1  ...  1
            1  ...  1
       O        \\   :
                    1
      """
    expect run_command("-m 4x5", input: triangle)
      == no_help("4x5", "n by n", zero_replaces("(4, 4)"))
  })
}

test "a high power after many runs doesn't hang the tool" with scenarios {
  with_tool(() => {
    lengths = "p q r s t u v w".words().map(name => "-l {name}=2").join(" ")
    expect run_command("-m 18 {lengths}", input: "{"1 ... 1 ".repeat(8)}0 ... n^9").stdout
      == "{"1  ".repeat(16)}0  198359290368\n"
  })
}

test "a large zero just outside the drawing doesn't add a column" with scenarios {
  with_tool(() => {
    expect run_command("-m 3", input: " 1          O\n-1   \\\n     \\    1\n O       -1\n")
      == CommandResult { stdout: " 1   0   0\n-1   1   0\n 0  -1   1\n 0   0  -1\n" }
    expect run_command("-m 4", input: "  -1   1       O\n       \\   \\\nO         -1   1\n")
      == CommandResult { stdout: "-1   1   0  0\n 0  -1   1  0\n 0   0  -1  1\n" }
  })
}

test "a large zero that's further out, or has no blank beside it, is a block" with scenarios {
  with_tool(() => {
    expect run_command("-m 3x5", input: "1       O\n    \\      O\nO       1\n")
      == CommandResult { stdout: "1  0  0  0  0\n0  1  0  0  0\n0  0  1  0  0\n" }
    expect run_command("-m 2x4 --length p=2", input: "1 ... 1\n:     : O\n1 ... 1\n")
      == CommandResult { stdout: "1  1  0  0\n1  1  0  0\n" }
  })
}

test "a 0 that stands alone between two columns doesn't push them apart" with scenarios {
  with_tool(() => {
    zero = each("O", "0")
    expect run_command("-m 4", input: "1  ...  n\n    \\   :\n  {zero}     1\n")
      == CommandResult { stdout: "1  2  3  4\n0  1  2  3\n0  0  1  2\n0  0  0  1\n" }

    tridiagonal = """
       2  -1
      -1   2  -1     {zero}
           \\   \\   \\
         {zero}    -1   2  -1
                  -1   2
      """
    expect run_command("-m 6", input: tridiagonal) == CommandResult {
      stdout: """
         2  -1   0   0   0   0
        -1   2  -1   0   0   0
         0  -1   2  -1   0   0
         0   0  -1   2  -1   0
         0   0   0  -1   2  -1
         0   0   0   0  -1   2

        """,
    }

    triangle = """
      1   1  ...  1
          1  ...  1
              \\   :
        {zero}         1
      """
    expect run_command("-m 4x5", input: triangle)
      == no_help("4x5", "n by n", zero_replaces("(3, 3)"))
  })
}

test "a large zero that moves aside from a gap gives what it would in the column" with scenarios {
  with_tool(() => {
    drawing = "1  2   3    4\n{each("       O", "     O")}\n         O\n"
    expect run_command("-m 4x4", input: drawing).stdout == "1  2  3  4\n{"0  0  0  0\n".repeat(3)}"
    expect run_command("-m 3x6", input: drawing)
      == refusal("size 3x6 doesn't suit the drawing: its rows and columns are always n by 4")
  })
}

test "a side or a length over a million is refused" with scenarios {
  with_tool(() => {
    expect run_command("-m {each("1000001", "100000000", "1x1000001", "1000001x1")} in")
      == CommandResult {
        exit_code: 2,
        stderr: "dots: SIZE must be a number from 1 to 1000000, or two of them as in 3x5 (see --help)\n",
      }

    expect run_command("-m 5 -l p=1000001", input: "1 ... 1 2 ... 2") == CommandResult {
      exit_code: 2,
      stderr: "dots: --length must be 1 to 1000000 (see --help)\n",
    }

    // There's one more row than there are columns.
    expect run_command("-m 1000000", input: " 1       O\n-1   \\\n     \\   1\n O      -1\n")
      == refusal(
        "size 1000000 doesn't suit the drawing: the number of rows is n + 1, which comes to 1000001, and it can't be over 1000000"
      )
  })
}

test "between alike ends, each number steps on its own" with scenarios {
  with_tool(() => {
    expect run_command("-m 4", input: "x ... nx^n")
      == CommandResult { stdout: "x  2x^2  3x^3  4x^4\n" }
    expect run_command("-m 3", input: "0.5x ... 1-0.5x").stdout == "0.5x  0.5  1-0.5x\n"

    vandermonde = "1 & x_1 & ... & x_1^\{n-1}\n: & : & & :\n1 & x_m & ... & x_m^\{n-1}\n"
    expect run_command("-m 4x5", input: vandermonde) == CommandResult {
      stdout: """
        1  x_1  x_1^2  x_1^3  x_1^4
        1  x_2  x_2^2  x_2^3  x_2^4
        1  x_3  x_3^2  x_3^3  x_3^4
        1  x_4  x_4^2  x_4^3  x_4^4

        """,
    }

    expect run_command("4x5", input: vandermonde).stdout.contains(`a(i, j) = x_i^{j-1}  for`)

    springs =
      "k_1+k_2 & -k_2 & & O\n-k_2 & \\ & \\ &\n& \\ & \\ & -k_n\nO & & -k_n & k_n+k_\{n+1}\n"
    expect run_command("-m 4", input: springs) == CommandResult {
      stdout: """
        k_1+k_2     -k_2        0        0
           -k_2  k_2+k_3     -k_3        0
              0     -k_3  k_3+k_4     -k_4
              0        0     -k_4  k_4+k_5

        """,
    }
  })
}

test "a run with unlike ends is refused, unless it stops short" with scenarios {
  with_tool(() => {
    expect run_command("-m {each(1, 4)}", input: "a ... b\n") == refusal(
      "the run drawn from (1, 1) to (1, 3) can't step from a to b. Its ends need the same names, with as many subscripts, in the same order"
    )
    for unlike in [
      "1 ... x^n",
      "0 ... x",
      "a ... a_n",
      `a_1 ... a_{1,n}`,
      "a+b ... b+a",
      "xy ... yx",
    ] {
      expect run_command("-m 4", input: unlike).stderr.contains("can't step from")
    }

    among_bs = """
      1-λ_1    b    ...    b
        b    1-λ_2  ...    b
        :      :     \\     :
        b      b    ...  1-λ_n
      """
    expect run_command("-m 4", input: among_bs) == CommandResult {
      stdout: """
        1-λ_1      b      b      b
            b  1-λ_2      b      b
            b      b  1-λ_3      b
            b      b      b  1-λ_4

        """,
    }
  })
}

test "a subscript of two characters is read by the rest of the drawing" with scenarios {
  with_tool(() => {
    general = "b_\{11}  ...  b_\{1n}\n  :            :\nb_\{m1}  ...  b_\{mn}\n"
    expect run_command("3x4", input: general) == CommandResult {
      stdout: """
        b_\{1,1}  b_\{1,2}  b_\{1,3}  b_\{1,4}
        b_\{2,1}  b_\{2,2}  b_\{2,3}  b_\{2,4}
        b_\{3,1}  b_\{3,2}  b_\{3,3}  b_\{3,4}

        Size: m by n, where m = 3, n = 4

        Lengths of the runs:
          A = D = n = 4
          B = C = m = 3

        Runs:
          A  a(1, j) = b_\{1,j}  for 1 <= j <= n
          B  a(i, 1) = b_\{i,1}  for 1 <= i <= m
          C  a(i, n) = b_\{i,n}  for 1 <= i <= m
          D  a(m, j) = b_\{m,j}  for 1 <= j <= n

        Regions, in the cells that are left:
          a(i, j) = b_\{i,j}  for 1 < i < m, 1 < j < n  (from its border)

        """,
    }

    expect run_command("-m 6", input: "a_2/2 ... na_\{2n}/2\n")
      == CommandResult { stdout: "a_2/2  a_4  3a_6/2  2a_8  5a_\{10}/2  3a_\{12}\n" }
  })
}

fn not_whole(cell: Str, value: Str) -> CommandResult {
  refusal(
    "the cell {cell} in the matrix would be {value}, but subscripts and powers have to be whole"
  )
}

test "a subscript or a power that isn't whole is refused, with its cell" with scenarios {
  with_tool(() => {
    expect run_command("-m 5", input: "a_0 ... a_n\n") == not_whole("(1, 2)", `a_{5/4}`)
    expect run_command("-m 3", input: "x\n:\nx^2") == not_whole("(2, 1)", `x^{3/2}`)
    expect run_command("-m 3", input: `1 ... 1 a_{1,n/2}`) == not_whole("(1, 3)", `a_{1,3/2}`)
    expect run_command("-m 3", input: `a_1^{-1} ... a_{2-n}`).stdout
      == `a_1^{-1}  a_0^0  a_{-1}` + "\n"

    // The middle term is dropped, and its subscript with it.
    expect run_command("-m 3", input: "-a_1 ... a_2").stdout == "-a_1  0  a_2\n"

    // The subscript is (i + j - 2)/2, which is whole all around the region.
    diamond = """
      O &   & a_1 &   & O
        & / &     & \\ &
      a_1 & &     &   & a_3
        & \\ &     & / &
      O &   & a_3 &   & O
      """
    expect run_command("-m 5 -l p=3", input: diamond) == not_whole("(2, 3)", `a_{3/2}`)
  })
}

test "a term that doesn't carry on is refused along with a run that isn't whole" with scenarios {
  with_tool(() => {
    reason = run_command("-m 5", input: "a_0 a_1 ... a_n").stderr
    expect reason.starts_with("dots: the entry drawn at (1, 1) doesn't carry on")
    expect reason.ends_with(
      ". Besides, the cell (1, 3) in the matrix would be a_\{7/3}, but subscripts and powers have to be whole\n"
    )
  })
}

test "a message about a run with names says which of its numbers step" with scenarios {
  with_tool(() => {
    expect run_command("-m 4", input: "a_1b a_3b ... a_9b^3") == refusal(
      "the entry drawn at (1, 1) doesn't carry on the run drawn from (1, 2) to (1, 4): at this size the run's step is 3 in a subscript of a and 1 in the power of b, so the entry would have to be a_0b^0, and not a_1b"
    )
    expect run_command("-m 4", input: "2a a ... a^\{n-3}") == refusal(
      "the entry drawn at (1, 1) doesn't carry on the run drawn from (1, 2) to (1, 4): at this size the run's step is 0, so the entry would have to be a, and not 2a"
    )
    expect run_command("-m 3", input: "xy ... 2xy+1") == CommandResult {
      stdout: "xy  3xy/2+1/2  2xy+1\n",
      stderr: "dots: note: the run drawn from (1, 1) to (1, 3) goes from xy to 2xy+1 in steps of 1/2 in the plain part and 1/2 in the coefficient of xy. For a constant run, write the same entry at both ends\n",
    }
  })
}

test "lengths to choose skip the drawing's names" with scenarios {
  with_tool(() => {
    drawing = "1+p ... 1+p nq-q ... nq-q\n"
    expect run_command("-m 5 --length r=2", input: drawing)
      == CommandResult { stdout: "p+1  p+1  4q  4q  4q\n" }
    expect run_command("5 --length r=2", input: drawing).stdout
      .ends_with("  B  a(1, j) = nq - q  for r + 1 <= j <= n\n")
    expect run_command("-m 5", input: drawing).stderr.contains("Give --length r=N")
    expect run_command("-m 5 --length p=2", input: drawing)
      == refusal("the drawing has no length named p to choose")
  })
}

fn filler_note(cell: Str) -> Text {
  "dots: note: the diagonal dots don't allow this shape, so they're taken as filler. The first are at {cell} in the drawing\n"
}

const m_by_n = """
  a_\{11}  a_\{12}  ...  a_\{1n}
  a_\{21}  a_\{22}  ...  a_\{2n}
    :       :      \\     :
  a_\{m1}  a_\{m2}  ...  a_\{mn}
  """

fn vandermonde_to(last: Str) -> Text {
  """
    1  x_1  x_1^2  ...  x_1^\{n-1}
    1  x_2  x_2^2  ...  x_2^\{n-1}
    :   :     :     \\       :
    1  x_{last}  x_{last}^2  ...  x_{last}^\{n-1}
    """
}

test "diagonal dots that don't allow the rows and columns are filler" with scenarios {
  with_tool(() => {
    expect run_command("-m 3x4", input: m_by_n) == CommandResult {
      stdout: """
        a_\{1,1}  a_\{1,2}  a_\{1,3}  a_\{1,4}
        a_\{2,1}  a_\{2,2}  a_\{2,3}  a_\{2,4}
        a_\{3,1}  a_\{3,2}  a_\{3,3}  a_\{3,4}

        """,
      stderr: filler_note("(3, 3)"),
    }

    expect run_command("-m 4x4", input: vandermonde_to("n")) == CommandResult {
      stdout: """
        1  x_1  x_1^2  x_1^3
        1  x_2  x_2^2  x_2^3
        1  x_3  x_3^2  x_3^3
        1  x_4  x_4^2  x_4^3

        """,
      stderr: filler_note("(3, 4)"),
    }

    expect run_command("-m 2x5", input: "1  ...  1\n:   \\   :\n1  ...  1\n")
      == CommandResult { stdout: "1  1  1  1  1\n1  1  1  1  1\n", stderr: filler_note("(2, 2)") }
  })
}

test "with filler, the rules and the lengths to choose are those of what's left" with scenarios {
  with_tool(() => {
    expect run_command("4x3", input: "1  ...    n\n:   /     :\nm  ...  m+n-1\n") == CommandResult {
      stdout: """
        1  2  3
        2  3  4
        3  4  5
        4  5  6

        Size: m by n, where m = 4, n = 3

        Lengths of the runs:
          A = D = n = 3
          B = C = m = 4

        Runs:
          A  a(1, j) = j          for 1 <= j <= n
          B  a(i, 1) = i          for 1 <= i <= m
          C  a(i, n) = n + i - 1  for 1 <= i <= m
          D  a(m, j) = m + j - 1  for 1 <= j <= n

        Regions, in the cells that are left:
          a(i, j) = i + j - 1  for 1 < i < m, 1 < j < n  (from its border)

        """,
      stderr: filler_note("(2, 2)"),
    }

    // As runs, these dots leave no length to choose.
    fewer = "1 ⋯ 1 2 ⋯ 2\n⋮ ⋱ ⋮ ⋮ ⋰ ⋮\n1 ⋯ 1 2 ⋯ 2"
    expect run_command("-m 2x5 -l p=2", input: fewer)
      == CommandResult { stdout: "1  1  2  2  2\n".repeat(2), stderr: filler_note("(2, 2)") }
    expect run_command("-m 2x5", input: fewer) == no_help(
      "2x5",
      "n/2 by n",
      "the size doesn't settle the length of every run. Give --length p=N for the run drawn from (1, 1) to (1, 3)",
    )
  })
}

test "a size that's one number, or a shape that the dots allow, keeps them as runs" with scenarios {
  with_tool(() => {
    corners = "a_\{11}  ...  a_\{1n}\n  :      \\     :\na_\{m1}  ...  a_\{mn}\n"
    expect run_command("3x3", input: corners) == CommandResult {
      stdout: """
        a_\{1,1}  a_\{1,2}  a_\{1,3}
        a_\{2,1}  a_\{2,2}  a_\{2,3}
        a_\{3,1}  a_\{3,2}  a_\{3,3}

        Size: n by n, where n = 3

        Lengths of the runs:
          A = B = C = D = E = n = 3

        Runs:
          A  a(1, j) = a_\{1,j}  for 1 <= j <= n
          B  a(i, 1) = a_\{i,1}  for 1 <= i <= n
          C  a(i, i) = a_\{i,i}  for 1 <= i <= n
          D  a(i, n) = a_\{i,n}  for 1 <= i <= n
          E  a(n, j) = a_\{n,j}  for 1 <= j <= n

        """,
    }

    expect run_command("-m 4", input: vandermonde_to("m")) == CommandResult {
      stdout: "1  x_1  x_1^2  x_1^3\n1  x_2  x_2^2  x_2^3\n1  x_3  x_3^2  x_3^3\n",
    }

    // That goes even for drawings that are then refused.
    for (size, drawing, reason) in [
      ("3", vandermonde_to("m"), "size 3 is too small"),
      ("4x4", "1 ⋯ 1 O O\nO ⋱ O ⋱ O\nO O 1 ⋯ 1", "size 4x4 is too small"),
      ("5x5", "x O O\nO ⋱ O\nO O y", "can't step from x to y"),
      ("5x5", "1 O O 2\nO ⋱ ⋰ O\nO ⋰ ⋱ O\n2 O O 1", "disagrees with itself"),
    ] {
      answer = run_command(size, input: drawing)
      expect answer.exit_code == 1 and answer.stderr.contains(reason)
      expect not answer.stderr.contains("filler")
    }
  })
}

test "if filler doesn't help, the refusal says why after the shape" with scenarios {
  with_tool(() => {
    expect run_command("2x4", input: m_by_n) == no_help(
      "2x4",
      "n by n",
      "size 2x4 is too small for the drawing: the length of the run drawn from (2, 1) to (4, 1) is m - 1, which comes to 1, and it has to be at least 2",
    )
    expect run_command("3x4", input: "1  ...  n\n:   \\   :\nm  ...  mn\n") == no_help(
      "3x4",
      "n by n",
      "the region that starts at (2, 2) in the matrix has no determined value: no evenly stepping rule fits all of its border. Put a large zero (O) in it, or surround it with runs that agree",
    )
    expect run_command("3x4", input: sample("triangle"))
      == no_help("3x4", "n by n", zero_replaces("(2, 2)"))
  })
}

test "filler needs an entry at each end, but they needn't be alike" with scenarios {
  with_tool(() => {
    expect run_command("2x3", input: "1 ⋯ 1\n⋮ ⋱\n1")
      == refusal("the diagonal dots at (2, 2) in the drawing need a written entry at each end")
    expect run_command("-m 2x3", input: "x ⋯ x\n  ⋱\ny ⋯ y")
      == CommandResult { stdout: "x  x  x\ny  y  y\n", stderr: filler_note("(2, 2)") }
    expect run_command("-m 2x3", input: "x O O\nO ⋱ O\nO O y")
      == no_help("2x3", "n by n", zero_replaces("(2, 2)"))
  })
}

test "the shape is judged even if an entry has no place" with scenarios {
  with_tool(() => {
    loose = "1\n  ⋱   5\n    ⋱\n      ⋱\n        1"
    reason = "nothing says where the entry at (2, 4) in the drawing belongs. Join it to another entry, or line it up with one"
    expect run_command("5x5", input: loose) == refusal(reason)
    expect run_command("5x6", input: loose) == no_help("5x6", "n by n", reason)
  })
}

test "a 0 that only filler leads to fills no region" with scenarios {
  with_tool(() => {
    expect run_command("3x4", input: "1\n  ⋱\n    0").stderr
      .contains("filler doesn't help: the region that starts at (1, 2) in the matrix has no")
  })
}

test "the note about filler comes before the one about fractions" with scenarios {
  with_tool(() => {
    expect run_command("-m 2x3", input: "1 ⋯ 2\n⋮ ⋱ ⋮\n3 ⋯ 4") == CommandResult {
      stdout: "1  3/2  2\n3  7/2  4\n",
      stderr: filler_note("(2, 2)")
        + "dots: note: the run drawn from (1, 1) to (1, 3) goes from 1 to 2 in steps of 1/2. For a constant run, write the same entry at both ends\n",
    }
  })
}

fn lost_band(first: Str, last: Str) -> CommandResult {
  refusal(
    "a large zero would fill the band between the entries drawn at {first} and {last}. To carry it on, draw dots along that diagonal"
  )
}

test "a band that's written at both ends, but has no dots, is refused" with scenarios {
  with_tool(() => {
    expect run_command("-m 6", input: " 2  -1   O\n-1   \\  -1\n O  -1   2\n")
      == lost_band("(1, 2)", "(2, 3)")
    expect run_command("-m 6", input: "λ  1  O\n   \\  1\nO     λ\n")
      == lost_band("(1, 2)", "(2, 3)")

    repeated_block = """
       0  1            O
      -1  0
             \\
                 0     1
       O        -1     0
      """
    expect run_command("-m 6", input: repeated_block) == lost_band("(1, 2)", "(4, 5)")
  })
}

test "a band with no dots is accepted at a size that leaves no gap in it" with scenarios {
  with_tool(() => {
    expect run_command("-m 3", input: " 2  -1   O\n-1   \\  -1\n O  -1   2\n")
      == CommandResult { stdout: " 2  -1   0\n-1   2  -1\n 0  -1   2\n" }
  })
}

test "entries that end runs are no band" with scenarios {
  with_tool(() => {
    framed = """
      1  1  ...  1  1
      1  2       O  1
      :      \\      :
      1  O       2  1
      1  1  ...  1  1
      """
    expect run_command("-m 6", input: framed) == CommandResult {
      stdout: """
        1  1  1  1  1  1
        1  2  0  0  0  1
        1  0  2  0  0  1
        1  0  0  2  0  1
        1  0  0  0  2  1
        1  1  1  1  1  1

        """,
    }
  })
}

test "a large zero never takes the place of filler" with scenarios {
  with_tool(() => {
    expect run_command("-m 4x5", input: "1  ...  1\n0   \\   :\nO   0   1\n")
      == no_help("4x5", "n by n", zero_replaces("(2, 2)"))
    expect run_command("-m 4x6", input: sample(each("tridiagonal", "identity")))
      == no_help("4x6", "n by n", zero_replaces("(2, 2)"))
  })
}

test "a region only takes the place of filler if its rule gives both ends" with scenarios {
  with_tool(() => {
    identity = """
      1   0  ...  0
      0   \\   \\   :
      :   \\   \\   0
      0  ...  0   1
      """
    expect run_command("-m 4x6", input: identity) == no_help(
      "4x6",
      "n by n",
      "the run drawn from (1, 1) to (4, 4) ends in 1 at (1, 1) in the matrix, but the rule of the region that would take its place gives 0 there",
    )

    general = """
      a_\{11}  a_\{12}  ...  a_\{1n}
      a_\{21}    \\            :
        :              \\     :
      a_\{m1}   ...    ...  a_\{mn}
      """
    expect run_command("-m 3x5", input: general) == CommandResult {
      stdout: """
        a_\{1,1}  a_\{1,2}  a_\{1,3}  a_\{1,4}  a_\{1,5}
        a_\{2,1}  a_\{2,2}  a_\{2,3}  a_\{2,4}  a_\{2,5}
        a_\{3,1}  a_\{3,2}  a_\{3,3}  a_\{3,4}  a_\{3,5}

        """,
      stderr: filler_note("(2, 2)"),
    }
  })
}

test "diagonal dots aren't filler if a run stops short at them" with scenarios {
  with_tool(() => {
    expect run_command("-m 2x4", input: "3  ...  0\n:   \\   :\n0  ...  3\n") == no_help(
      "2x4",
      "n by n",
      "the run drawn from (1, 1) to (1, 3) stops short, and it wouldn't without them",
    )
  })
}

test "a large zero doesn't get through where one diagonal starts at another's corner"
    with scenarios {
  with_tool(() => {
    stepped = """
      1  ...  ...  ...  ...  1
          \\                  :
               1             :
          1                  :
               \\             :
      O             1   ...  1
      """
    expect run_command("-m 6 --length p=3", input: stepped) == CommandResult {
      stdout: """
        1  1  1  1  1  1
        0  1  1  1  1  1
        0  0  1  1  1  1
        0  1  1  1  1  1
        0  0  1  1  1  1
        0  0  0  1  1  1

        """,
    }

    expect run_command("-m 4 --length p=2", input: stepped)
      == CommandResult { stdout: "1  1  1  1\n0  1  1  1\n1  1  1  1\n0  1  1  1\n" }
  })
}

test "the README's triangle is read from a file, and printed with its rules" with scenarios {
  with_tool(() => {
    scenarios.write_file("triangle.txt", "1  ...  n\n    \\   :\nO       1\n")
    expect run_command("4 triangle.txt") == CommandResult {
      stdout: """
        1  2  3  4
        0  1  2  3
        0  0  1  2
        0  0  0  1

        Size: n by n, where n = 4

        Lengths of the runs:
          A = B = C = n = 4

        Runs:
          A  a(1, j) = j          for 1 <= j <= n
          B  a(i, i) = 1          for 1 <= i <= n
          C  a(i, n) = n - i + 1  for 1 <= i <= n

        Regions, in the cells that are left:
          a(i, j) = 0          for j < i                (large zero)
          a(i, j) = j - i + 1  for i > 1, j < n, j > i  (from its border)

        """,
    }
  })
}

test "with filler, a drawing with decimals is answered and refused in decimals" with scenarios {
  with_tool(() => {
    expect run_command("-m 3x5", input: "0.5  ...  1\n :    \\   :\n1.5  ...  2\n")
      == CommandResult {
        stdout: """
          0.5  0.625  0.75  0.875    1
            1  1.125  1.25  1.375  1.5
          1.5  1.625  1.75  1.875    2

          """,
        stderr: filler_note("(2, 2)"),
      }

    odd_corner = "0.25 & 1 & ... & 1\n1 & \\ & & :\n: & & \\ & :\n1 & ... & ... & 1\n"
    expect run_command("-m 4x6", input: odd_corner) == no_help(
      "4x6",
      "n by n",
      "the run drawn from (1, 1) to (4, 4) ends in 0.25 at (1, 1) in the matrix, but the rule of the region that would take its place gives 1 there",
    )
  })
}

test "a cell that's refused is named ahead of a rule that doesn't give filler's end"
    with scenarios {
  with_tool(() => {
    both = """
      2 & 1 & ... & 1
      1 & \\ & & :
      : & & \\ & :
      1 & ... & ... & 1
      a_1 & ... & ... & a_2
      """
    expect run_command("-m 5x6", input: both) == no_help(
      "5x6",
      "n + 1 by n",
      `the cell (5, 2) in the matrix would be a_{6/5}, but subscripts and powers have to be whole`,
    )
  })
}

test "runs that cross between large zeros have to agree" with scenarios {
  with_tool(() => {
    expect run_command("-m 7", input: "5  O  O  6\nO  \\  /  O\nO  /  \\  O\n6  O  O  5\n")
      == refusal(
        "the drawing disagrees with itself at (4, 4) in the matrix: the run drawn from (1, 1) to (4, 4) gives 5, but the run drawn from (1, 4) to (4, 1) gives 6"
      )
  })
}

test "a length that the size doesn't settle is asked for" with scenarios {
  with_tool(() => {
    expect run_command("-m 5", input: "1 ... 1 2 ... 2\n") == refusal(
      "the size doesn't settle the length of every run. Give --length p=N for the run drawn from (1, 1) to (1, 3)"
    )
  })
}
