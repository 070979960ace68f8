// Bands that are written at both ends, but have no dots.
import server/scenarios { CommandResult, run_command }
import ../main { refusal, with_tool }

fn lost_band(first: Str, last: Str) -> CommandResult {
  refusal(
    "a large zero would fill the band between the entries drawn at {first} and {last}. To carry it on, draw dots along that diagonal"
  )
}

test "a band that's written at both ends, but has no dots, is refused" with scenarios {
  with_tool(() => {
    expect run_command("-m 6", input: " 2  -1   O\n-1   \\  -1\n O  -1   2\n")
      == lost_band("(1, 2)", "(2, 3)")
    expect run_command("-m 6", input: "λ  1  O\n   \\  1\nO     λ\n")
      == lost_band("(1, 2)", "(2, 3)")

    repeated_block = """
       0  1            O
      -1  0
             \\
                 0     1
       O        -1     0
      """
    expect run_command("-m 6", input: repeated_block) == lost_band("(1, 2)", "(4, 5)")
  })
}

test "a band with no dots is accepted at a size that leaves no gap in it" with scenarios {
  with_tool(() => {
    expect run_command("-m 3", input: " 2  -1   O\n-1   \\  -1\n O  -1   2\n")
      == CommandResult { stdout: " 2  -1   0\n-1   2  -1\n 0  -1   2\n" }
  })
}

test "entries that end runs are no band" with scenarios {
  with_tool(() => {
    framed = """
      1  1  ...  1  1
      1  2       O  1
      :      \\      :
      1  O       2  1
      1  1  ...  1  1
      """
    expect run_command("-m 6", input: framed) == CommandResult {
      stdout: """
        1  1  1  1  1  1
        1  2  0  0  0  1
        1  0  2  0  0  1
        1  0  0  2  0  1
        1  0  0  0  2  1
        1  1  1  1  1  1

        """,
    }
  })
}
