// These tests run the real main on a simulated machine. They try the command line, the output and
// the exit codes. Those in command/ run it in the same way, and have a file for each topic.
import server/scenarios { CommandResult, run_command, start_command }
import ./samples { sample }

pub fn with_tool(scene: fn()) {
  scenarios.run(main, autostart: false, files: [("in", "1 ... n\n")], scene)
}

pub fn refusal(reason: Str) -> CommandResult {
  CommandResult { exit_code: 1, stderr: "dots: {reason}\n" }
}

test "the matrix is printed with its columns aligned" with scenarios {
  with_tool(() => {
    expect run_command("-m 3 in") == CommandResult { stdout: "1  2  3\n" }
    expect run_command("-m 3", input: sample("tridiagonal")).stdout
      == " 2  -1   0\n-1   2  -1\n 0  -1   2\n"
    expect run_command("-m 2x5 -", input: sample("counting")).stdout
      == "1  2  3  4   5\n6  7  8  9  10\n"
    expect run_command("-m 5 -l p=2", input: "1 ... 1 2 ... 2").stdout == "1  1  2  2  2\n"
  })
}

test "a drawing with decimals is answered in decimals" with scenarios {
  with_tool(() => {
    expect run_command("-m 3", input: "0.5 ... 1").stdout == "0.5  0.75  1\n"
    expect run_command("-m 3", input: "1/2 ... 1").stdout == "1/2  3/4  1\n"
  })
}

test "the rules follow the matrix" with scenarios {
  with_tool(() => {
    expect run_command("3 in") == CommandResult {
      stdout: """
        1  2  3

        Size: 1 by n, where n = 3

        Lengths of the runs:
          A = n = 3

        Runs:
          A  a(1, j) = j  for 1 <= j <= n

        """,
    }
  })
}

test "the README's triangle is read from a file, and printed with its rules" with scenarios {
  with_tool(() => {
    scenarios.write_file("triangle.txt", "1  ...  n\n    \\   :\nO       1\n")
    expect run_command("4 triangle.txt") == CommandResult {
      stdout: """
        1  2  3  4
        0  1  2  3
        0  0  1  2
        0  0  0  1

        Size: n by n, where n = 4

        Lengths of the runs:
          A = B = C = n = 4

        Runs:
          A  a(1, j) = j          for 1 <= j <= n
          B  a(i, i) = 1          for 1 <= i <= n
          C  a(i, n) = n - i + 1  for 1 <= i <= n

        Regions, in the cells that are left:
          a(i, j) = 0          for j < i                (large zero)
          a(i, j) = j - i + 1  for i > 1, j < n, j > i  (from its border)

        """,
    }
  })
}

test "a length that the size doesn't settle is asked for" with scenarios {
  with_tool(() => {
    expect run_command("-m 5", input: "1 ... 1 2 ... 2\n") == refusal(
      "the size doesn't settle the length of every run. Give --length p=N for the run drawn from (1, 1) to (1, 3)"
    )
  })
}

test "a side or a length over a million is refused" with scenarios {
  with_tool(() => {
    expect run_command("-m {each("1000001", "100000000", "1x1000001", "1000001x1")} in")
      == CommandResult {
        exit_code: 2,
        stderr: "dots: SIZE must be a number from 1 to 1000000, or two of them as in 3x5 (see --help)\n",
      }

    expect run_command("-m 5 -l p=1000001", input: "1 ... 1 2 ... 2") == CommandResult {
      exit_code: 2,
      stderr: "dots: --length must be 1 to 1000000 (see --help)\n",
    }

    // There's one more row than there are columns.
    expect run_command("-m 1000000", input: " 1       O\n-1   \\\n     \\   1\n O      -1\n")
      == refusal(
        "size 1000000 doesn't suit the drawing: the number of rows is n + 1, which comes to 1000001, and it can't be over 1000000"
      )
  })
}

test "a high power after many runs doesn't hang the tool" with scenarios {
  with_tool(() => {
    lengths = "p q r s t u v w".words().map(name => "-l {name}=2").join(" ")
    expect run_command("-m 18 {lengths}", input: "{"1 ... 1 ".repeat(8)}0 ... n^9").stdout
      == "{"1  ".repeat(16)}0  198359290368\n"
  })
}

test "a refusal explains itself, and prints no part of the matrix" with scenarios {
  with_tool(() => {
    expect run_command("5", input: "1 O O 2\nO ⋱ ⋰ O\nO ⋰ ⋱ O\n2 O O 1") == refusal(
      "the drawing disagrees with itself at (3, 3) in the matrix: the run drawn from (1, 1) to (4, 4) gives 1, but the run drawn from (1, 4) to (4, 1) gives 2"
    )
    expect run_command("1 in") == refusal(
      "size 1 is too small for the drawing: the length of the run drawn from (1, 1) to (1, 3) is n, which comes to 1, and it has to be at least 2. The next size that fits is 2"
    )
    expect run_command("3") == refusal("the drawing is empty")
  })
}

test "a wrong command line or an unreadable drawing exits with 2" with scenarios {
  with_tool(() => {
    expect run_command("3 x")
      == CommandResult { exit_code: 2, stderr: "dots: \"x\": no such file or folder\n" }
    expect run_command("3", input: [0xff])
      == CommandResult { exit_code: 2, stderr: "dots: the drawing isn't UTF-8 text\n" }
    for arguments in ["", "0 in", "3x in", "3 in -l p", "3 in -l p=0"] {
      expect run_command(arguments).exit_code == 2
    }

    expect run_command("--help").stdout.contains("usage")
  })
}

test "a reader that goes away ends the tool with 141" with scenarios {
  with_tool(() => {
    process = start_command("3 in")
    process.close_output()
    expect process.wait_for_exit(1m) == 141
  })
}
