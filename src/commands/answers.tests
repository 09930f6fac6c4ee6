// How the command reads theme answers, and writes them in.
import server/scenarios { CommandResult, run_command }
import ../main { run_with_sketch, with_tool }

test "theme answers are written in, and equal ones go in the order given" with scenarios {
  with_tool(() => {
    output = run_command("--size 5x7 --words 12 --count 1 Press print").stdout
    expect output.lines()[..13] == [
      "Pattern 1: 12 words, 0 long entries, 0 narrow passages, 0 black squares",
      "",
      "  . . . . .     1  2  3  4  5",
      "  . . . . .     6  .  .  .  .",
      "  P R E S S     7  .  .  .  .",
      "  . . . . .     8  .  .  .  .",
      "  P R I N T     9  .  .  .  .",
      "  . . . . .    10  .  .  .  .",
      "  . . . . .    11  .  .  .  .",
      "",
      "  7-Across: PRESS (5)",
      "  9-Across: PRINT (5)",
      "",
    ]
  })
}

test "a wide letter takes no more room than any other square" with scenarios {
  with_tool(() => {
    expect run_command("--size 3x5 --words 8 --count 1 東京都").stdout.lines()[3..6] == [
      "  . . .    4 . .",
      " 東京都    5 . .",
      "  . . .    6 . .",
    ]
  })
}

test "an answer's punctuation is dropped, and its accent is kept" with scenarios {
  expected = """
    Pattern 1: 10 words, 0 long entries, 0 narrow passages, 2 black squares

      C A F É #    1 2 3 4 #
      . . . . .    5 . . . 6
      . . . . .    7 . . . .
      . . . . .    8 . . . .
      # . . . .    # 9 . . .

      1-Across: CAFÉ (4)

    Tried 164 partial grids. No other pattern ranks higher.

    """
  with_tool(() => {
    expect run_command("--size 5 --words 10 --count 1 café!") == CommandResult { stdout: expected }
  })
}

test "an apostrophe that Unicode calls a letter takes no square" with scenarios {
  drawing = "DONT#\n.....\n.....\n.....\n#....\n"
  expected = """
    Pattern 1: 10 words, 0 long entries, 0 narrow passages, 2 black squares

      D O N T #    1 2 3 4 #
      . . . . .    5 . . . 6
      . . . . .    7 . . . .
      . . . . .    8 . . . .
      # . . . .    # 9 . . .

      1-Across: DONT (4)

    No other pattern for this sketch ranks higher.

    """
  with_tool(() => {
    expect run_with_sketch(drawing, "--words 10 don\u{2bc}t") == CommandResult { stdout: expected }
  })
}

test "an okina takes no square" with scenarios {
  drawing = "#.....\n......\n.....#\n"
  expected = """
    Pattern 1: 9 words, 0 long entries, 0 narrow passages, 2 black squares

      # . . . . .    # 1 2 3 4 5
      H A W A I I    6 . . . . .
      . . . . . #    7 . . . . #

      6-Across: HAWAII (6)

    No other balanced pattern for this sketch ranks higher.

    """
  arguments = "--words 9 --shortest 2 Hawai\u{2bb}i"
  with_tool(() => {
    expect run_with_sketch(drawing, arguments) == CommandResult { stdout: expected }
  })
}

test "an answer with a sign that stands for a word is refused" with scenarios {
  answers = each(
    "'Salt & pepper'",
    "letterpress '100% cotton'",
    "'#1 fan'",
    "me@home",
    "AT＆T",
    "§230",
    "letterpress '50\u{66a} off'",
  )
  with_tool(() => {
    expect run_command("--words 72-78 {answers}") == CommandResult {
      exit_code: 2,
      stderr: "blocks: ANSWER must be letters or digits, with any spaces and punctuation. "
        + "Spell out signs such as & % # and @, or leave them off (see --help)\n",
    }
  })
}

test "it says why an answer can't fit" with scenarios {
  (arguments, reason) = each(
    ("op", "OP has 2 letters, but the shortest word allowed has 3"),
    ("--size 5 editor", "EDITOR has 6 letters, but the grid is 5 squares wide"),
    (
      "--symmetry mirror deadline",
      "DEADLINE has 8 letters, but no row with this symmetry has a slot of that length",
    ),
    ("--size 3 ink pen pad ads", "the answers have more letters than the grid has squares"),
  )

  with_tool(() => {
    expect run_command("--words 0-99 {arguments}")
      == CommandResult { exit_code: 1, stderr: "blocks: {reason}\n" }
  })
}
