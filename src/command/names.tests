// Entries with names, subscripts and powers.
import server/scenarios { CommandResult, run_command }
import ../main { refusal, with_tool }

fn not_whole(cell: Str, value: Str) -> CommandResult {
  refusal(
    "the cell {cell} in the matrix would be {value}, but subscripts and powers have to be whole"
  )
}

test "between alike ends, each number steps on its own" with scenarios {
  with_tool(() => {
    expect run_command("-m 4", input: "x ... nx^n")
      == CommandResult { stdout: "x  2x^2  3x^3  4x^4\n" }
    expect run_command("-m 3", input: "0.5x ... 1-0.5x").stdout == "0.5x  0.5  1-0.5x\n"

    vandermonde = "1 & x_1 & ... & x_1^\{n-1}\n: & : & & :\n1 & x_m & ... & x_m^\{n-1}\n"
    expect run_command("-m 4x5", input: vandermonde) == CommandResult {
      stdout: """
        1  x_1  x_1^2  x_1^3  x_1^4
        1  x_2  x_2^2  x_2^3  x_2^4
        1  x_3  x_3^2  x_3^3  x_3^4
        1  x_4  x_4^2  x_4^3  x_4^4

        """,
    }

    expect run_command("4x5", input: vandermonde).stdout.contains(`a(i, j) = x_i^{j-1}  for`)

    springs =
      "k_1+k_2 & -k_2 & & O\n-k_2 & \\ & \\ &\n& \\ & \\ & -k_n\nO & & -k_n & k_n+k_\{n+1}\n"
    expect run_command("-m 4", input: springs) == CommandResult {
      stdout: """
        k_1+k_2     -k_2        0        0
           -k_2  k_2+k_3     -k_3        0
              0     -k_3  k_3+k_4     -k_4
              0        0     -k_4  k_4+k_5

        """,
    }
  })
}

test "a run with unlike ends is refused, unless it stops short" with scenarios {
  with_tool(() => {
    expect run_command("-m {each(1, 4)}", input: "a ... b\n") == refusal(
      "the run drawn from (1, 1) to (1, 3) can't step from a to b. Its ends need the same names, with as many subscripts, in the same order"
    )
    for unlike in [
      "1 ... x^n",
      "0 ... x",
      "a ... a_n",
      `a_1 ... a_{1,n}`,
      "a+b ... b+a",
      "xy ... yx",
    ] {
      expect run_command("-m 4", input: unlike).stderr.contains("can't step from")
    }

    among_bs = """
      1-λ_1    b    ...    b
        b    1-λ_2  ...    b
        :      :     \\     :
        b      b    ...  1-λ_n
      """
    expect run_command("-m 4", input: among_bs) == CommandResult {
      stdout: """
        1-λ_1      b      b      b
            b  1-λ_2      b      b
            b      b  1-λ_3      b
            b      b      b  1-λ_4

        """,
    }
  })
}

test "a subscript of two characters is read by the rest of the drawing" with scenarios {
  with_tool(() => {
    general = "b_\{11}  ...  b_\{1n}\n  :            :\nb_\{m1}  ...  b_\{mn}\n"
    expect run_command("3x4", input: general) == CommandResult {
      stdout: """
        b_\{1,1}  b_\{1,2}  b_\{1,3}  b_\{1,4}
        b_\{2,1}  b_\{2,2}  b_\{2,3}  b_\{2,4}
        b_\{3,1}  b_\{3,2}  b_\{3,3}  b_\{3,4}

        Size: m by n, where m = 3, n = 4

        Lengths of the runs:
          A = D = n = 4
          B = C = m = 3

        Runs:
          A  a(1, j) = b_\{1,j}  for 1 <= j <= n
          B  a(i, 1) = b_\{i,1}  for 1 <= i <= m
          C  a(i, n) = b_\{i,n}  for 1 <= i <= m
          D  a(m, j) = b_\{m,j}  for 1 <= j <= n

        Regions, in the cells that are left:
          a(i, j) = b_\{i,j}  for 1 < i < m, 1 < j < n  (from its border)

        """,
    }

    expect run_command("-m 6", input: "a_2/2 ... na_\{2n}/2\n")
      == CommandResult { stdout: "a_2/2  a_4  3a_6/2  2a_8  5a_\{10}/2  3a_\{12}\n" }
  })
}

test "a subscript or a power that isn't whole is refused, with its cell" with scenarios {
  with_tool(() => {
    expect run_command("-m 5", input: "a_0 ... a_n\n") == not_whole("(1, 2)", `a_{5/4}`)
    expect run_command("-m 3", input: "x\n:\nx^2") == not_whole("(2, 1)", `x^{3/2}`)
    expect run_command("-m 3", input: `1 ... 1 a_{1,n/2}`) == not_whole("(1, 3)", `a_{1,3/2}`)
    expect run_command("-m 3", input: `a_1^{-1} ... a_{2-n}`).stdout
      == `a_1^{-1}  a_0^0  a_{-1}` + "\n"

    // The middle term is dropped, and its subscript with it.
    expect run_command("-m 3", input: "-a_1 ... a_2").stdout == "-a_1  0  a_2\n"

    // The subscript is (i + j - 2)/2, which is whole all around the region.
    diamond = """
      O &   & a_1 &   & O
        & / &     & \\ &
      a_1 & &     &   & a_3
        & \\ &     & / &
      O &   & a_3 &   & O
      """
    expect run_command("-m 5 -l p=3", input: diamond) == not_whole("(2, 3)", `a_{3/2}`)
  })
}

test "a term that doesn't carry on is refused along with a run that isn't whole" with scenarios {
  with_tool(() => {
    reason = run_command("-m 5", input: "a_0 a_1 ... a_n").stderr
    expect reason.starts_with("dots: the entry drawn at (1, 1) doesn't carry on")
    expect reason.ends_with(
      ". Besides, the cell (1, 3) in the matrix would be a_\{7/3}, but subscripts and powers have to be whole\n"
    )
  })
}

test "a message about a run with names says which of its numbers step" with scenarios {
  with_tool(() => {
    expect run_command("-m 4", input: "a_1b a_3b ... a_9b^3") == refusal(
      "the entry drawn at (1, 1) doesn't carry on the run drawn from (1, 2) to (1, 4): at this size the run's step is 3 in a subscript of a and 1 in the power of b, so the entry would have to be a_0b^0, and not a_1b"
    )
    expect run_command("-m 4", input: "2a a ... a^\{n-3}") == refusal(
      "the entry drawn at (1, 1) doesn't carry on the run drawn from (1, 2) to (1, 4): at this size the run's step is 0, so the entry would have to be a, and not 2a"
    )
    expect run_command("-m 3", input: "xy ... 2xy+1") == CommandResult {
      stdout: "xy  3xy/2+1/2  2xy+1\n",
      stderr: "dots: note: the run drawn from (1, 1) to (1, 3) goes from xy to 2xy+1 in steps of 1/2 in the plain part and 1/2 in the coefficient of xy. For a constant run, write the same entry at both ends\n",
    }
  })
}

test "lengths to choose skip the drawing's names" with scenarios {
  with_tool(() => {
    drawing = "1+p ... 1+p nq-q ... nq-q\n"
    expect run_command("-m 5 --length r=2", input: drawing)
      == CommandResult { stdout: "p+1  p+1  4q  4q  4q\n" }
    expect run_command("5 --length r=2", input: drawing).stdout
      .ends_with("  B  a(1, j) = nq - q  for r + 1 <= j <= n\n")
    expect run_command("-m 5", input: drawing).stderr.contains("Give --length r=N")
    expect run_command("-m 5 --length p=2", input: drawing)
      == refusal("the drawing has no length named p to choose")
  })
}
