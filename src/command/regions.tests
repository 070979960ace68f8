// Which regions the large zeros fill, and which follow their border.
import server/scenarios { CommandResult, run_command }
import ../main { refusal, with_tool }

test "a large zero fills its own region when entries move past runs" with scenarios {
  with_tool(() => {
    // The 1 in the middle ends up below the diagonal, and the zero has to stay above it.
    passing = """
      1   O
      ⋮ ⋱ 1
      ⋮ ⋰ ⋱
      1     1
      """
    expect run_command("9 -l p=3", input: passing) == refusal(
      "the region that starts at (3, 2) in the matrix has no determined value: no run closes it off from the edge. Put a large zero (O) in it, or surround it with runs that agree"
    )

    // The bottom run grows until it closes the lowest region in.
    closing = """
      1 O       1
        ⋱     ⋰
      O   ⋱ ⋰   O
          ⋰ ⋱
        ⋰ O   ⋱
      1     1 ⋯ 1
      """
    expect run_command("-m 5 -l p=4", input: closing).stdout
      == "1  0  0  0  1\n0  1  0  1  0\n0  0  1  0  0\n0  1  0  1  0\n1  1  1  1  1\n"
  })
}

test "a large zero doesn't get through where one diagonal starts at another's corner"
    with scenarios {
  with_tool(() => {
    stepped = """
      1  ...  ...  ...  ...  1
          \\                  :
               1             :
          1                  :
               \\             :
      O             1   ...  1
      """
    expect run_command("-m 6 --length p=3", input: stepped) == CommandResult {
      stdout: """
        1  1  1  1  1  1
        0  1  1  1  1  1
        0  0  1  1  1  1
        0  1  1  1  1  1
        0  0  1  1  1  1
        0  0  0  1  1  1

        """,
    }

    expect run_command("-m 4 --length p=2", input: stepped)
      == CommandResult { stdout: "1  1  1  1\n0  1  1  1\n1  1  1  1\n0  1  1  1\n" }
  })
}

test "a region that has no determined value gets none at the smallest size" with scenarios {
  with_tool(() => {
    // At size 3, a 3/2 would fit between the ones and the twos that the cell touches.
    minimum = """
      1  1  ...  1
      1          2
      :          :
      1  2  ...  n
      """
    expect run_command("-m {each(3, 4)}", input: minimum) == refusal(
      "the region that starts at (2, 2) in the matrix has no determined value: no evenly stepping rule fits all of its border. Put a large zero (O) in it, or surround it with runs that agree"
    )
  })
}
