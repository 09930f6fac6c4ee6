// These tests run the real main on a simulated machine.
import server/scenarios { CommandResult, run_command }

fn with_tool(scene: fn()) { scenarios.run(main, autostart: false, scene) }

test "it prints patterns in order, with their clue numbers" with scenarios {
  expected = """
    Pattern 1: 8 words, 0 long entries, 0 narrow passages, 0 black squares

      . . . .    1 2 3 4
      . . . .    5 . . .
      . . . .    6 . . .
      . . . .    7 . . .

    Pattern 2: 8 words, 0 long entries, 0 narrow passages, 2 black squares

      . . . #    1 2 3 #
      . . . .    4 . . 5
      . . . .    6 . . .
      # . . .    # 7 . .

    Tried 4 partial grids. No other pattern ranks higher.

    """
  with_tool(() => {
    expect run_command("--size 4 --words 8") == CommandResult { stdout: expected }
  })
}

test "it says when there's no pattern" with scenarios {
  arguments = each("--size 4 --words 9", "--size 4 --words 0-99 --shortest 5", "--words 200")
  with_tool(() => {
    expect run_command(arguments)
      == CommandResult { exit_code: 1, stderr: "blocks: no pattern fits this request\n" }
  })
}

test "a bad command line is refused, and the message names the option" with scenarios {
  (arguments, name) = each(
    ("pencil", "--words"),
    ("--words 78-72", "--words"),
    ("--words 78 --size 26", "--size"),
    ("--words 78 --shortest 1", "--shortest"),
    ("--words 78 --symmetry spiral", "--symmetry"),
    ("--words 78 --count 0", "--count"),
    ("--words 78 --effort 0", "--effort"),
    ("--words 78 ...", "ANSWER"),
  )

  with_tool(() => {
    outcome = run_command(arguments)
    expect outcome.exit_code == 2 and outcome.stdout == "" and outcome.stderr.contains(name)
  })
}
