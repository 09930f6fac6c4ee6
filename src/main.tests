// These tests run the real main on a simulated machine.
import server/scenarios { CommandResult, run_command, start_command }

fn with_tool(scene: fn()) { scenarios.run(main, autostart: false, scene) }

test "it prints patterns in order, with their clue numbers" with scenarios {
  expected = """
    Pattern 1: 8 words, 0 long entries, 0 narrow passages, 0 black squares

      . . . .    1 2 3 4
      . . . .    5 . . .
      . . . .    6 . . .
      . . . .    7 . . .

    Pattern 2: 8 words, 0 long entries, 0 narrow passages, 2 black squares

      . . . #    1 2 3 #
      . . . .    4 . . 5
      . . . .    6 . . .
      # . . .    # 7 . .

    Tried 16 partial grids. No other pattern ranks higher.

    """
  with_tool(() => {
    expect run_command("--size 4 --words 8") == CommandResult { stdout: expected }
  })
}

test "theme answers are written in, and equal ones go in the order given" with scenarios {
  with_tool(() => {
    output = run_command("--size 5x7 --words 12 --count 1 Press print").stdout
    expect output.lines()[..13] == [
      "Pattern 1: 12 words, 0 long entries, 0 narrow passages, 0 black squares",
      "",
      "  . . . . .     1  2  3  4  5",
      "  . . . . .     6  .  .  .  .",
      "  P R E S S     7  .  .  .  .",
      "  . . . . .     8  .  .  .  .",
      "  P R I N T     9  .  .  .  .",
      "  . . . . .    10  .  .  .  .",
      "  . . . . .    11  .  .  .  .",
      "",
      "  7-Across: PRESS (5)",
      "  9-Across: PRINT (5)",
      "",
    ]
  })
}

test "an answer that's left over goes in the very center" with scenarios {
  with_tool(() => {
    output = run_command("--size 7 --words 16-22 --count 1 ink").stdout
    expect output.lines()[0]
      == "Pattern 1: 18 words, 0 long entries, 0 narrow passages, 4 black squares"
    expect output.lines()[5].starts_with("  # # I N K # #  ")
    expect output.ends_with(" partial grids. No other balanced pattern ranks higher.\n")
  })
}

test "it says when there's no balanced pattern" with scenarios {
  arguments = each("--size 5 --words 10 ink", "--size 7 --words 16-22 news ink desk")
  with_tool(() => {
    expect run_command(arguments) == CommandResult {
      exit_code: 1,
      stderr: "blocks: no balanced pattern fits this request (see --lopsided)\n",
    }
  })
}

test "it only says so after a complete search" with scenarios {
  with_tool(() => {
    expect run_command("--size 13 --words 70 --effort 1 letterpress copyeditors") == CommandResult {
      exit_code: 3,
      stderr: "blocks: found no balanced pattern, but a higher --effort or --lopsided may find one\n",
    }
  })
}

test "--lopsided lifts the requirement" with scenarios {
  expected = """
    Pattern 1: 10 words, 0 long entries, 0 narrow passages, 4 black squares

      I N K # #    1 2 3 # #
      . . . . .    4 . . 5 6
      . . . . .    7 . . . .
      . . . . .    8 . . . .
      # # . . .    # # 9 . .

      1-Across: INK (3)

    Tried 180 partial grids. No other pattern ranks higher.

    """
  with_tool(() => {
    expect run_command("--size 5 --words 10 --count 1 --lopsided ink")
      == CommandResult { stdout: expected }
  })
}

test "a wide letter takes no more room than any other square" with scenarios {
  with_tool(() => {
    expect run_command("--size 3x5 --words 8 --count 1 東京都").stdout.lines()[3..6] == [
      "  . . .    4 . .",
      " 東京都    5 . .",
      "  . . .    6 . .",
    ]
  })
}

test "a search that isn't complete never says that it found the best" with scenarios {
  with_tool(() => {
    output = run_command("--size 13 --words 56-60 --effort 1").stdout
    expect output.ends_with(" partial grids. A higher --effort may find better patterns.\n")
  })
}

test "the largest count, effort, word range and long length change nothing else" with scenarios {
  most = Int.max_value()
  with_tool(() => {
    modest = run_command("--size 6 --words 0-99 --long 7 --count 99 --effort 1 news")
    expect modest.stdout.ends_with("No other pattern ranks higher.\n")
    expect run_command(
      "--size 6 --words 0-{1 << 56} --long {most} --count {most} --effort 1000000 news"
    ) == modest
  })
}

test "it says why an answer can't fit" with scenarios {
  (arguments, reason) = each(
    ("op", "OP has 2 letters, but the shortest word allowed has 3"),
    ("--size 5 editor", "EDITOR has 6 letters, but the grid is 5 squares wide"),
    (
      "--symmetry mirror deadline",
      "DEADLINE has 8 letters, but no row with this symmetry has a slot of that length",
    ),
    ("--size 3 ink pen pad ads", "the answers have more letters than the grid has squares"),
  )

  with_tool(() => {
    expect run_command("--words 0-99 {arguments}")
      == CommandResult { exit_code: 1, stderr: "blocks: {reason}\n" }
  })
}

test "it says when the word count has to be even" with scenarios {
  with_tool(() => {
    expect run_command("--words 75") == CommandResult {
      exit_code: 1,
      stderr: "blocks: a grid of this size and symmetry always has an even number of words\n",
    }
  })
}

test "it says when there's no pattern" with scenarios {
  arguments = each("--size 4 --words 10", "--size 4 --words 0-99 --shortest 5", "--words 200")
  with_tool(() => {
    expect run_command(arguments)
      == CommandResult { exit_code: 1, stderr: "blocks: no pattern fits this request\n" }
  })
}

test "it says when its output is lost" with scenarios {
  with_tool(() => {
    process = start_command("--size 4 --words 8")
    process.close_output()
    expect process.wait_for_exit(1m) == 4
  })
}

test "it prints its help, and points to it after a mistake" with scenarios {
  with_tool(() => {
    help = run_command("--help")
    expect help.exit_code == 0 and help.stdout.starts_with("usage: blocks [options] [ANSWER...]\n")
    expect run_command("pencil")
      == CommandResult { exit_code: 2, stderr: "blocks: --words is needed (see --help)\n" }
  })
}

test "it says when its help is lost" with scenarios {
  with_tool(() => {
    process = start_command(each("--help", "-h"))
    process.close_output()
    expect process.wait_for_exit(1m) == 4
  })
}

test "a bad command line is refused, and the message names the option" with scenarios {
  (arguments, name) = each(
    ("pencil", "--words"),
    ("--words 78-72", "--words"),
    ("--words 78 --size 26", "--size"),
    ("--words 78 --shortest 1", "--shortest"),
    ("--words 78 --shortest 9223372036854775807", "--shortest"),
    ("--words 78 --symmetry spiral", "--symmetry"),
    ("--words 78 --count 0", "--count"),
    ("--words 78 --effort 0", "--effort"),
    ("--words 78 ...", "ANSWER"),
  )

  with_tool(() => {
    outcome = run_command(arguments)
    expect outcome.exit_code == 2 and outcome.stdout == "" and outcome.stderr.contains(name)
  })
}

test "an answer with a sign that stands for a word is refused" with scenarios {
  answers = each("'Salt & pepper'", "letterpress '100% cotton'", "'#1 fan'", "me@home", "AT＆T")
  with_tool(() => {
    expect run_command("--words 72-78 {answers}") == CommandResult {
      exit_code: 2,
      stderr: "blocks: ANSWER must be letters or digits, with any spaces and punctuation. "
        + "Spell out signs such as & % # and @, or leave them off (see --help)\n",
    }
  })
}

test "other punctuation is dropped, and an accent is kept" with scenarios {
  expected = """
    Pattern 1: 10 words, 0 long entries, 0 narrow passages, 2 black squares

      C A F É #    1 2 3 4 #
      . . . . .    5 . . . 6
      . . . . .    7 . . . .
      . . . . .    8 . . . .
      # . . . .    # 9 . . .

      1-Across: CAFÉ (4)

    Tried 164 partial grids. No other pattern ranks higher.

    """
  with_tool(() => {
    expect run_command("--size 5 --words 10 --count 1 café!") == CommandResult { stdout: expected }
  })
}
