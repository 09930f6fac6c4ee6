// These tests run the real main on a simulated machine.
import server/scenarios { CommandResult, run_command, start_command, write_file }

fn with_tool(scene: fn()) { scenarios.run(main, autostart: false, scene) }

test "it prints patterns in order, with their clue numbers" with scenarios {
  expected = """
    Pattern 1: 8 words, 0 long entries, 0 narrow passages, 0 black squares

      . . . .    1 2 3 4
      . . . .    5 . . .
      . . . .    6 . . .
      . . . .    7 . . .

    Pattern 2: 8 words, 0 long entries, 0 narrow passages, 2 black squares

      . . . #    1 2 3 #
      . . . .    4 . . 5
      . . . .    6 . . .
      # . . .    # 7 . .

    Tried 16 partial grids. No other pattern ranks higher.

    """
  with_tool(() => {
    expect run_command("--size 4 --words 8") == CommandResult { stdout: expected }
  })
}

test "theme answers are written in, and equal ones go in the order given" with scenarios {
  with_tool(() => {
    output = run_command("--size 5x7 --words 12 --count 1 Press print").stdout
    expect output.lines()[..13] == [
      "Pattern 1: 12 words, 0 long entries, 0 narrow passages, 0 black squares",
      "",
      "  . . . . .     1  2  3  4  5",
      "  . . . . .     6  .  .  .  .",
      "  P R E S S     7  .  .  .  .",
      "  . . . . .     8  .  .  .  .",
      "  P R I N T     9  .  .  .  .",
      "  . . . . .    10  .  .  .  .",
      "  . . . . .    11  .  .  .  .",
      "",
      "  7-Across: PRESS (5)",
      "  9-Across: PRINT (5)",
      "",
    ]
  })
}

test "an answer that's left over goes in the very center" with scenarios {
  with_tool(() => {
    output = run_command("--size 7 --words 16-22 --count 1 ink").stdout
    expect output.lines()[0]
      == "Pattern 1: 18 words, 0 long entries, 0 narrow passages, 4 black squares"
    expect output.lines()[5].starts_with("  # # I N K # #  ")
    expect output.ends_with(" partial grids. No other balanced pattern ranks higher.\n")
  })
}

test "it says when there's no balanced pattern" with scenarios {
  arguments = each("--size 5 --words 10 ink", "--size 7 --words 16-22 news ink desk")
  with_tool(() => {
    expect run_command(arguments) == CommandResult {
      exit_code: 1,
      stderr: "blocks: no balanced pattern fits this request (see --lopsided)\n",
    }
  })
}

test "an incomplete search never says that there's no balanced pattern" with scenarios {
  with_tool(() => {
    expect run_command("--size 13 --words 70 --effort 1 letterpress copyeditors") == CommandResult {
      exit_code: 3,
      stderr: "blocks: found no balanced pattern, but a higher --effort or --lopsided may find one\n",
    }
  })
}

test "--lopsided allows a theme that isn't balanced" with scenarios {
  expected = """
    Pattern 1: 10 words, 0 long entries, 0 narrow passages, 4 black squares

      I N K # #    1 2 3 # #
      . . . . .    4 . . 5 6
      . . . . .    7 . . . .
      . . . . .    8 . . . .
      # # . . .    # # 9 . .

      1-Across: INK (3)

    Tried 180 partial grids. No other pattern ranks higher.

    """
  with_tool(() => {
    expect run_command("--size 5 --words 10 --count 1 --lopsided ink")
      == CommandResult { stdout: expected }
  })
}

test "a wide letter takes no more room than any other square" with scenarios {
  with_tool(() => {
    expect run_command("--size 3x5 --words 8 --count 1 東京都").stdout.lines()[3..6] == [
      "  . . .    4 . .",
      " 東京都    5 . .",
      "  . . .    6 . .",
    ]
  })
}

test "a search that isn't complete never says that it found the best" with scenarios {
  with_tool(() => {
    output = run_command("--size 13 --words 56-60 --effort 1").stdout
    expect output.ends_with(" partial grids. A higher --effort may find better patterns.\n")
  })
}

test "the largest count, effort, word range and long length change nothing else" with scenarios {
  most = Int.max_value()
  with_tool(() => {
    modest = run_command("--size 6 --words 0-99 --long 7 --count 99 --effort 1 news")
    expect modest.stdout.ends_with("No other pattern ranks higher.\n")
    expect run_command(
      "--size 6 --words 0-{1 << 56} --long {most} --count {most} --effort 1000000 news"
    ) == modest
  })
}

test "it says why an answer can't fit" with scenarios {
  (arguments, reason) = each(
    ("op", "OP has 2 letters, but the shortest word allowed has 3"),
    ("--size 5 editor", "EDITOR has 6 letters, but the grid is 5 squares wide"),
    (
      "--symmetry mirror deadline",
      "DEADLINE has 8 letters, but no row with this symmetry has a slot of that length",
    ),
    ("--size 3 ink pen pad ads", "the answers have more letters than the grid has squares"),
  )

  with_tool(() => {
    expect run_command("--words 0-99 {arguments}")
      == CommandResult { exit_code: 1, stderr: "blocks: {reason}\n" }
  })
}

test "it says when the word count has to be even" with scenarios {
  with_tool(() => {
    expect run_command("--words 75") == CommandResult {
      exit_code: 1,
      stderr: "blocks: a grid of this size and symmetry always has an even number of words\n",
    }
  })
}

test "it says when there's no pattern" with scenarios {
  arguments = each("--size 4 --words 10", "--size 4 --words 0-99 --shortest 5", "--words 200")
  with_tool(() => {
    expect run_command(arguments)
      == CommandResult { exit_code: 1, stderr: "blocks: no pattern fits this request\n" }
  })
}

test "it says when its output is lost" with scenarios {
  with_tool(() => {
    process = start_command("--size 4 --words 8")
    process.close_output()
    expect process.wait_for_exit(1m) == 4
  })
}

test "it prints its help, and points to it after a mistake" with scenarios {
  with_tool(() => {
    help = run_command("--help")
    expect help.exit_code == 0 and help.stdout.starts_with("usage: blocks [options] [ANSWER...]\n")
    expect help.stdout.contains("--most-blacks N")
    expect run_command("pencil")
      == CommandResult { exit_code: 2, stderr: "blocks: --words is needed (see --help)\n" }
  })
}

test "it says when its help is lost" with scenarios {
  with_tool(() => {
    process = start_command(each("--help", "-h"))
    process.close_output()
    expect process.wait_for_exit(1m) == 4
  })
}

test "a bad command line is refused, and the message names the option" with scenarios {
  (arguments, name) = each(
    ("pencil", "--words"),
    ("--words 78-72", "--words"),
    ("--words 78 --size 26", "--size"),
    ("--words 78 --shortest 1", "--shortest"),
    ("--words 78 --shortest 9223372036854775807", "--shortest"),
    ("--words 78 --symmetry spiral", "--symmetry"),
    ("--words 78 --count 0", "--count"),
    ("--words 78 --effort 0", "--effort"),
    ("--words 72-78 --most-blacks 36-38", "--most-blacks"),
    ("--words 72-78 --most-blacks -1", "--most-blacks"),
    ("--words 72-78 --most-blacks", "--most-blacks"),
    ("--words 78 ...", "ANSWER"),
  )

  with_tool(() => {
    outcome = run_command(arguments)
    expect outcome.exit_code == 2 and outcome.stdout == "" and outcome.stderr.contains(name)
  })
}

test "an answer with a sign that stands for a word is refused" with scenarios {
  answers = each(
    "'Salt & pepper'",
    "letterpress '100% cotton'",
    "'#1 fan'",
    "me@home",
    "AT＆T",
    "§230",
    "letterpress '50\u{66a} off'",
  )
  with_tool(() => {
    expect run_command("--words 72-78 {answers}") == CommandResult {
      exit_code: 2,
      stderr: "blocks: ANSWER must be letters or digits, with any spaces and punctuation. "
        + "Spell out signs such as & % # and @, or leave them off (see --help)\n",
    }
  })
}

test "an answer's punctuation is dropped, and its accent is kept" with scenarios {
  expected = """
    Pattern 1: 10 words, 0 long entries, 0 narrow passages, 2 black squares

      C A F É #    1 2 3 4 #
      . . . . .    5 . . . 6
      . . . . .    7 . . . .
      . . . . .    8 . . . .
      # . . . .    # 9 . . .

      1-Across: CAFÉ (4)

    Tried 164 partial grids. No other pattern ranks higher.

    """
  with_tool(() => {
    expect run_command("--size 5 --words 10 --count 1 café!") == CommandResult { stdout: expected }
  })
}

fn run_with_sketch(drawing: [u8], arguments: Str) -> CommandResult {
  write_file("sketch.txt", drawing)
  run_command("--sketch sketch.txt {arguments}")
}

test "a corner of a printed pattern can be redrawn, by adding --sketch to the last command"
    with scenarios {
  drawing = """
      ? ? ? ? # ? . . . . . # . . .     1  2  3 ##  4  5  6  7  8  9 10 ## 11 12 13
      ? ? ? ? ? ? . . . . . # . . .    14  .  . ## 15  .  .  .  .  .  . ## 16  .  .
      L E T T E R P R E S S # . . .    17  .  . 18  .  .  .  .  .  .  . ## 19  .  .
      ? ? ? ? ? ? # # . . . . . . .    20  .  .  .  .  . ## ## 21  .  . 22  .  .  .
      ? ? ? ? ? ? . . # . . . . . .    ## ## ## 23  .  . 24 25 ## 26  .  .  .  .  .
      B R E A K I N G N E W S # # #    27 28 29  .  .  .  .  . 30  .  .  . ## ## ##
      . . . . . # . . . . . # . . .    31  .  .  .  . ## 32  .  .  .  . ## 33 34 35
      . . . . # # . . . # # . . . .    36  .  .  . ## ## 37  .  . ## ## 38  .  .  .
      . . . # . . . . . # . . . . .    39  .  . ## 40 41  .  .  . ## 42  .  .  .  .
      # # # F R O N T P A G E A D S    ## ## ## 43  .  .  .  .  . 44  .  .  .  .  .
      . . . . . . # . . ? ? ? ? ? ?    45 46 47  .  .  . ## 48  .  .  .  . ## ## ##
      . . . . . . . # # ? ? ? ? ? ?    49  .  .  .  .  . 50 ## ## 51  .  . 52 53 54
      . . . # C O P Y E D I T O R S    55  .  . ## 56  .  . 57 58  .  .  .  .  .  .
      . . . # . . . . . ? ? ? ? ? ?    59  .  . ## 60  .  .  .  .  .  . ## 61  .  .
      . . . # . . . . . ? ? ? ? ? ?    62  .  . ## 63  .  .  .  .  .  . ## 64  .  .

    """
  expected = """
    Pattern 1: 74 words, 0 long entries, 0 narrow passages, 38 black squares

      . . . # # . . . . . . # . . .     1  2  3 ## ##  4  5  6  7  8  9 ## 10 11 12
      . . . # . . . . . . . # . . .    13  .  . ## 14  .  .  .  .  .  . ## 15  .  .
      L E T T E R P R E S S # . . .    16  .  . 17  .  .  .  .  .  .  . ## 18  .  .
      . . . . . . # # . . . . . . .    19  .  .  .  .  . ## ## 20  .  . 21  .  .  .
      # # # . . . . . # . . . . . .    ## ## ## 22  .  . 23 24 ## 25  .  .  .  .  .
      B R E A K I N G N E W S # # #    26 27 28  .  .  .  .  . 29  .  .  . ## ## ##
      . . . . . # . . . . . # . . .    30  .  .  .  . ## 31  .  .  .  . ## 32 33 34
      . . . . # # . . . # # . . . .    35  .  .  . ## ## 36  .  . ## ## 37  .  .  .
      . . . # . . . . . # . . . . .    38  .  . ## 39 40  .  .  . ## 41  .  .  .  .
      # # # F R O N T P A G E A D S    ## ## ## 42  .  .  .  .  . 43  .  .  .  .  .
      . . . . . . # . . . . . # # #    44 45 46  .  .  . ## 47  .  .  .  . ## ## ##
      . . . . . . . # # . . . . . .    48  .  .  .  .  . 49 ## ## 50  .  . 51 52 53
      . . . # C O P Y E D I T O R S    54  .  . ## 55  .  . 56 57  .  .  .  .  .  .
      . . . # . . . . . . . # . . .    58  .  . ## 59  .  .  .  .  .  . ## 60  .  .
      . . . # . . . . . . # # . . .    61  .  . ## 62  .  .  .  .  . ## ## 63  .  .

      16-Across: LETTERPRESS (11)
      26-Across: BREAKINGNEWS (12)
      42-Across: FRONTPAGEADS (12)
      55-Across: COPYEDITORS (11)

    No other balanced pattern for this sketch ranks higher.

    """
  arguments = "--words 72-78 --count 1 letterpress 'breaking news' 'front-page ads' 'copy editors'"
  limit = each("", " --most-blacks 38")
  with_tool(() => {
    expect run_with_sketch(drawing, arguments + limit) == CommandResult { stdout: expected }
  })
}

test "the answer that isn't pinned goes opposite the one that is" with scenarios {
  drawing = "???????\n???????\n??press\n???????\n???????\n???????\n???????\n"
  expected = """
    Pattern 1: 16 words, 0 long entries, 2 narrow passages, 13 black squares

      # # . . . . .    ## ##  1  2  3  4  5
      # # . . . . .    ## ##  6  .  .  .  .
      # # P R E S S    ## ##  7  .  .  .  .
      . . . # . . .     8  9  . ## 10  .  .
      P R I N T # #    11  .  . 12  . ## ##
      . . . . . # #    13  .  .  .  . ## ##
      . . . . . # #    14  .  .  .  . ## ##

      7-Across: PRESS (5)
      11-Across: PRINT (5)

    No other balanced pattern for this sketch ranks higher.

    """
  arguments = "--words 16-22 --count 1 print press"
  with_tool(() => {
    expect run_with_sketch(drawing, arguments) == CommandResult { stdout: expected }
  })
}

test "a sketch may have Windows line ends, and --size may agree with it" with scenarios {
  drawing = "\r\n# ? ? ? ?\r\n? ? ? ? ?\r\n?\t?\t?\t?\t?\r\n?????\r\n?????"
  expected = """
    Pattern 1: 10 words, 0 long entries, 0 narrow passages, 2 black squares

      # . . . .    # 1 2 3 4
      . . . . .    5 . . . .
      . . . . .    6 . . . .
      . . . . .    7 . . . .
      . . . . #    8 . . . #

    No other pattern for this sketch ranks higher.

    """
  arguments = "--size 5 --words 10 --count 1"
  with_tool(() => {
    expect run_with_sketch(drawing, arguments) == CommandResult { stdout: expected }
  })
}

test "a sketch with no ? is checked, scored and numbered" with scenarios {
  drawing = "...#...\n...#...\nTABLOID\n###....\n#......\n#...###\n#...###\n"
  expected = """
    Pattern 1: 18 words, 0 long entries, 2 narrow passages, 14 black squares

      . . . # . . .     1  2  3 ##  4  5  6
      . . . # . . .     7  .  . ##  8  .  .
      T A B L O I D     9  .  . 10  .  .  .
      # # # . . . .    ## ## ## 11  .  .  .
      # . . . . . .    ## 12 13  .  .  .  .
      # . . . # # #    ## 14  .  . ## ## ##
      # . . . # # #    ## 15  .  . ## ## ##

      9-Across: TABLOID (7)

    No other pattern for this sketch ranks higher.

    """
  arguments = "--words 10-30 --symmetry free --long 7"
  with_tool(() => {
    expect run_with_sketch(drawing, arguments) == CommandResult { stdout: expected }
  })
}

test "only the answers that aren't pinned keep the order given" with scenarios {
  drawing = "?????\n?????\n?????\n?????\npress\n?????\n?????\n?????\n?????\n"
  with_tool(() => {
    output = run_with_sketch(drawing, "--words 14 --count 1 --long 10 press print paper").stdout
    expect output.lines()[12..15]
      == ["  7-Across: PRINT (5)", "  9-Across: PRESS (5)", "  11-Across: PAPER (5)"]
  })
}

test "it says why a sketch has no pattern" with scenarios {
  (drawing, reason) = each(
    (
      "??????? ??????? news??? ??????? ??.???? ??????? ???????",
      "the sketch contradicts itself at row 5, column 3",
    ),
    (
      "ink???? ????pen ??????? ??????? ??????? ??????? ???????",
      "no balanced pattern fits this request (see --lopsided)",
    ),
    ("??????? ??????? ?.#???? ??????? ??????? ??????? ???????", "no pattern fits this request"),
    (
      "op????? ??????? ??????? ??????? ??????? ??????? ???????",
      "OP has 2 letters, but the shortest word allowed has 3",
    ),
  )

  with_tool(() => {
    expect run_with_sketch(drawing.replace(" ", "\n"), "--words 16-22")
      == CommandResult { exit_code: 1, stderr: "blocks: {reason}\n" }
  })
}

test "it says what's wrong with a sketch" with scenarios {
  (drawing, reason) = each(
    (
      "?????\n\n?????\n????\n?????\n?????\n",
      "line 4 of the sketch has 4 squares, but the first row has 5",
    ),
    (
      "\n???\n?*?\n",
      "line 3 of the sketch has '*' (U+002A), which isn't # . ? or a letter or digit",
    ),
    ("?????\n", "the sketch is 5x1, but each side must be from 2 to 25"),
    ("?????\n?????\n?????\n?????\n?????\n", "the sketch is 5x5, but --size is 15x15"),
  )

  with_tool(() => {
    expect run_with_sketch(drawing, "--size 15 --words 10")
      == CommandResult { exit_code: 2, stderr: "blocks: {reason}\n" }
  })
}

test "it says when a sketch can't be read" with scenarios {
  with_tool(() => {
    expect run_command("--sketch lost.txt --words 10") == CommandResult {
      exit_code: 2,
      stderr: "blocks: can't read the sketch: \"lost.txt\": no such file or folder\n",
    }

    expect run_with_sketch(concat(["????\ncaf", [0xe9]]), "--words 10")
      == CommandResult { exit_code: 2, stderr: "blocks: line 2 of the sketch isn't UTF-8 text\n" }
  })
}

test "a search from a sketch that isn't complete ends like any other" with scenarios {
  drawing = "???#?????????\n" + "?????????????\n".repeat(12)
  with_tool(() => {
    output = run_with_sketch(drawing, "--words 56-60 --effort 1").stdout
    expect output.contains("\nTried ")
    expect output.ends_with(" partial grids. A higher --effort may find better patterns.\n")
  })
}

test "only the patterns within --most-blacks are printed, even if that's fewer than --count"
    with scenarios {
  drawing = "???????\n???????\n??press\n???????\n???????\n???????\n???????\n"
  expected = """
    Pattern 1: 16 words, 0 long entries, 2 narrow passages, 13 black squares

      # # . . . . .    ## ##  1  2  3  4  5
      # # . . . . .    ## ##  6  .  .  .  .
      # # P R E S S    ## ##  7  .  .  .  .
      . . . # . . .     8  9  . ## 10  .  .
      P R I N T # #    11  .  . 12  . ## ##
      . . . . . # #    13  .  .  .  . ## ##
      . . . . . # #    14  .  .  .  . ## ##

      7-Across: PRESS (5)
      11-Across: PRINT (5)

    No other balanced pattern for this sketch ranks higher.

    """
  arguments = "--words 16-22 --most-blacks 14 print press"
  with_tool(() => {
    expect run_with_sketch(drawing, arguments) == CommandResult { stdout: expected }
  })
}

test "--most-blacks may be 0" with scenarios {
  drawing = "?????\n?????\npress\n?????\n?????\n"
  expected = """
    Pattern 1: 10 words, 0 long entries, 0 narrow passages, 0 black squares

      . . . . .    1 2 3 4 5
      . . . . .    6 . . . .
      P R E S S    7 . . . .
      . . . . .    8 . . . .
      . . . . .    9 . . . .

      7-Across: PRESS (5)

    No other balanced pattern for this sketch ranks higher.

    """
  arguments = "--words 10 --most-blacks 0"
  with_tool(() => {
    expect run_with_sketch(drawing, arguments) == CommandResult { stdout: expected }
  })
}

test "--most-blacks may be more than the grid has squares" with scenarios {
  drawing = "cafe?\n?????\n?????\n?????\n?????\n"
  expected = """
    Pattern 1: 10 words, 0 long entries, 0 narrow passages, 2 black squares

      C A F E #    1 2 3 4 #
      . . . . .    5 . . . 6
      . . . . .    7 . . . .
      . . . . .    8 . . . .
      # . . . .    # 9 . . .

      1-Across: CAFE (4)

    Pattern 2: 10 words, 0 long entries, 0 narrow passages, 4 black squares

      C A F E #    1 2 3 4 #
      . . . . #    5 . . . #
      . . . . .    6 . . . 7
      # . . . .    # 8 . . .
      # . . . .    # 9 . . .

      1-Across: CAFE (4)

    No other pattern for this sketch ranks higher.

    """
  arguments = "--words 10 --most-blacks 1000"
  with_tool(() => {
    expect run_with_sketch(drawing, arguments) == CommandResult { stdout: expected }
  })
}

test "--most-blacks counts the squares that are drawn, and those that the symmetry adds"
    with scenarios {
  drawing = "#????\n?????\n?????\n?????\n?????\n"
  with_tool(() => {
    expect run_with_sketch(drawing, "--words 10 --most-blacks {each(0, 1)}")
      == CommandResult { exit_code: 1, stderr: "blocks: no pattern fits this request\n" }
  })
}

test "an apostrophe that Unicode calls a letter takes no square" with scenarios {
  drawing = "DONT#\n.....\n.....\n.....\n#....\n"
  expected = """
    Pattern 1: 10 words, 0 long entries, 0 narrow passages, 2 black squares

      D O N T #    1 2 3 4 #
      . . . . .    5 . . . 6
      . . . . .    7 . . . .
      . . . . .    8 . . . .
      # . . . .    # 9 . . .

      1-Across: DONT (4)

    No other pattern for this sketch ranks higher.

    """
  with_tool(() => {
    expect run_with_sketch(drawing, "--words 10 don\u{2bc}t") == CommandResult { stdout: expected }
  })
}

test "an okina takes no square" with scenarios {
  drawing = "#.....\n......\n.....#\n"
  expected = """
    Pattern 1: 9 words, 0 long entries, 0 narrow passages, 2 black squares

      # . . . . .    # 1 2 3 4 5
      H A W A I I    6 . . . . .
      . . . . . #    7 . . . . #

      6-Across: HAWAII (6)

    No other balanced pattern for this sketch ranks higher.

    """
  arguments = "--words 9 --shortest 2 Hawai\u{2bb}i"
  with_tool(() => {
    expect run_with_sketch(drawing, arguments) == CommandResult { stdout: expected }
  })
}

test "a sketch can't have an apostrophe that Unicode calls a letter" with scenarios {
  drawing = "?????\nDON\u{2bc}T\n?????\n?????\n?????\n"
  with_tool(() => {
    expect run_with_sketch(drawing, "--words 10 --lopsided") == CommandResult {
      exit_code: 2,
      stderr: "blocks: line 2 of the sketch has '\u{2bc}' (U+02BC), "
        + "which isn't # . ? or a letter or digit\n",
    }
  })
}

// Returns the lines that list the theme answers, for each pattern in turn.
fn theme_lines(arguments: Str) -> List<Text> {
  lines = run_command(arguments).stdout.lines().filter(line => line.contains("-Across: "))
  lines.map(line => copy line.trim())
}

test "a complete search doesn't leave out a pattern for a tied one with fewer pairs"
    with scenarios {
  with_tool(() => {
    expect theme_lines("--size 10 --words 30-40 --count 8 ink pen news print")[24..] == [
      "1-Across: NEWS (4)",
      "11-Across: PRINT (5)",
      "12-Across: INK (3)",
      "21-Across: PEN (3)",
      "1-Across: NEWS (4)",
      "11-Across: PRINT (5)",
      "12-Across: INK (3)",
      "19-Across: PEN (3)",
    ]
  })
}

test "of two tied patterns, the one with fewer pairs isn't printed first" with scenarios {
  with_tool(() => {
    expect theme_lines("--size 7x9 --words 25-31 --lopsided ink pen cub")[..6] == [
      "1-Across: INK (3)",
      "11-Across: PEN (3)",
      "15-Across: CUB (3)",
      "7-Across: INK (3)",
      "8-Across: PEN (3)",
      "12-Across: CUB (3)",
    ]
  })
}

test "pairs settle a tie with a pinned answer and a limit" with scenarios {
  drawing = "???????\nINK????\n???????\n????#??\n" + "???????\n".repeat(5)
  expected = """
    Pattern 1: 26 words, 0 long entries, 3 narrow passages, 14 black squares

      . . . # . . .     1  2  3 ##  4  5  6
      I N K # . . .     7  .  . ##  8  .  .
      . . . . . . .     9  .  . 10  .  .  .
      # P E N # # #    ## 11  .  . ## ## ##
      # . . . . . #    ## 12  .  . 13 14 ##
      # # # C U B #    ## ## ## 15  .  . ##
      . . . . . . .    16 17 18  .  .  . 19
      . . . # . . .    20  .  . ## 21  .  .
      . . . # . . .    22  .  . ## 23  .  .

      7-Across: INK (3)
      11-Across: PEN (3)
      15-Across: CUB (3)

    No other pattern for this sketch ranks higher.

    """
  arguments = "--words 25-31 --count 1 --lopsided --most-blacks 14 pen cub"
  with_tool(() => {
    expect run_with_sketch(drawing, arguments) == CommandResult { stdout: expected }
  })
}

test "with a flip, two answers side by side in the middle row aren't a pair" with scenarios {
  with_tool(() => {
    expect theme_lines("--size 9 --symmetry flip --long 10 --words 1-200 --lopsided ink pen")[..2]
      == ["13-Across: INK (3)", "17-Across: PEN (3)"]
  })
}

test "two answers side by side in the middle row are balanced, and fewer blacks beat a pair"
    with scenarios {
  drawing = "??#????\n???????\nTABLOID\n???????\nEDITORS\n???????\n???????\n"
  expected = """
    Pattern 1: 16 words, 0 long entries, 0 narrow passages, 7 black squares

      # # # . . . .    ## ## ##  1  2  3  4
      . . . . . . .     5  6  7  .  .  .  .
      T A B L O I D     8  .  .  .  .  .  .
      I N K # P E N     9  .  . ## 10  .  .
      E D I T O R S    11  .  . 12  .  .  .
      . . . . . . .    13  .  .  .  .  .  .
      # # # . . . .    ## ## ## 14  .  .  .

      8-Across: TABLOID (7)
      9-Across: INK (3)
      10-Across: PEN (3)
      11-Across: EDITORS (7)

    Pattern 2: 16 words, 0 long entries, 0 narrow passages, 9 black squares

      # # # I N K #    ## ## ##  1  2  3 ##
      . . . . . . .     4  5  6  .  .  .  7
      T A B L O I D     8  .  .  .  .  .  .
      . . . # . . .     9  .  . ## 10  .  .
      E D I T O R S    11  .  . 12  .  .  .
      . . . . . . .    13  .  .  .  .  .  .
      # # # P E N #    ## ## ## 14  .  . ##

      1-Across: INK (3)
      8-Across: TABLOID (7)
      11-Across: EDITORS (7)
      14-Across: PEN (3)

    No other balanced pattern for this sketch ranks higher.

    """
  arguments = "--symmetry flip --words 16-22 --count 2 ink pen"
  with_tool(() => {
    expect run_with_sketch(drawing, arguments) == CommandResult { stdout: expected }
  })
}

test "with both symmetries, an answer goes opposite a pinned one where that costs nothing"
    with scenarios {
  drawing = "???????\n???????\nTABLOID\n???????\n???????\n???????\n???????\n"
  expected = """
    Pattern 1: 16 words, 2 long entries, 0 narrow passages, 13 black squares

      # # I N K # #    ## ##  1  2  3 ## ##
      # . . . . . #    ##  4  .  .  .  5 ##
      T A B L O I D     6  .  .  .  .  .  7
      . . . # . . .     8  .  . ##  9  .  .
      E D I T O R S    10  .  . 11  .  .  .
      # . . . . . #    ## 12  .  .  .  . ##
      # # P E N # #    ## ## 13  .  . ## ##

      1-Across: INK (3)
      6-Across: TABLOID (7)
      10-Across: EDITORS (7)
      13-Across: PEN (3)

    Pattern 2: 16 words, 4 long entries, 0 narrow passages, 9 black squares

      # # I N K # #    ## ##  1  2  3 ## ##
      . . . . . . .     4  5  .  .  .  6  7
      T A B L O I D     8  .  .  .  .  .  .
      . . . # . . .     9  .  . ## 10  .  .
      E D I T O R S    11  .  . 12  .  .  .
      . . . . . . .    13  .  .  .  .  .  .
      # # P E N # #    ## ## 14  .  . ## ##

      1-Across: INK (3)
      8-Across: TABLOID (7)
      11-Across: EDITORS (7)
      14-Across: PEN (3)

    No other pattern for this sketch ranks higher.

    """
  arguments = "--symmetry both --words 12-18 --long 7 --count 2 --lopsided ink editors pen"
  with_tool(() => {
    expect run_with_sketch(drawing, arguments) == CommandResult { stdout: expected }
  })
}

test "the last line is about the request that was made, even if a balanced search is complete"
    with scenarios {
  arguments = "--size 9 --words 28-29 --effort 1 masthead deadline tabloid"
  with_tool(() => {
    expect run_command(arguments).stdout.ends_with("No other balanced pattern ranks higher.\n")
    expect run_command("--lopsided {arguments}").stdout.ends_with("may find better patterns.\n")
  })
}

test "with a mirror, two answers of one length may share a row" with scenarios {
  expected = """
    Pattern 1: 17 words, 0 long entries, 0 narrow passages, 3 black squares

      . . . . . . .     1  2  3  4  5  6  7
      . . . . . . .     8  .  .  .  .  .  .
      T A B L O I D     9  .  .  .  .  .  .
      . . . . . . .    10  .  .  .  .  .  .
      I N K # P E N    11  .  . ## 12  .  .
      . . . # . . .    13  .  . ## 14  .  .
      . . . # . . .    15  .  . ## 16  .  .

      9-Across: TABLOID (7)
      11-Across: INK (3)
      12-Across: PEN (3)

    Pattern 2: 18 words, 0 long entries, 0 narrow passages, 4 black squares

      . . . . . . .     1  2  3  4  5  6  7
      . . . . . . .     8  .  .  .  .  .  .
      T A B L O I D     9  .  .  .  .  .  .
      . . . # . . .    10  .  . ## 11  .  .
      I N K # P E N    12  .  . ## 13  .  .
      . . . # . . .    14  .  . ## 15  .  .
      . . . # . . .    16  .  . ## 17  .  .

      9-Across: TABLOID (7)
      12-Across: INK (3)
      13-Across: PEN (3)

    Tried 1,092 partial grids. No other pattern ranks higher.

    """
  arguments = "--size 7 --symmetry mirror --words 16-22 --count 2 ink pen tabloid"
  with_tool(() => {
    expect run_command(arguments) == CommandResult { stdout: expected }
  })
}

test "a tie goes to the pattern with a pair, though both answers would fit in one row"
    with scenarios {
  expected = """
    Pattern 1: 26 words, 0 long entries, 3 narrow passages, 14 black squares

      I N K # . . .     1  2  3 ##  4  5  6
      . . . # . . .     7  .  . ##  8  .  .
      . . . . . . .     9  .  . 10  .  .  .
      # P E N # # #    ## 11  .  . ## ## ##
      # . . . . . #    ## 12  .  . 13 14 ##
      # # # C U B #    ## ## ## 15  .  . ##
      . . . . . . .    16 17 18  .  .  . 19
      . . . # . . .    20  .  . ## 21  .  .
      . . . # . . .    22  .  . ## 23  .  .

      1-Across: INK (3)
      11-Across: PEN (3)
      15-Across: CUB (3)

    Pattern 2: 26 words, 0 long entries, 3 narrow passages, 14 black squares

      . . . # . . .     1  2  3 ##  4  5  6
      I N K # P E N     7  .  . ##  8  .  .
      . . . . . . .     9  .  . 10  .  .  .
      . . . . # # #    11  .  .  . ## ## ##
      # # C U B # #    ## ## 12  . 13 ## ##
      # # # . . . .    ## ## ## 14  . 15 16
      . . . . . . .    17 18 19  .  .  .  .
      . . . # . . .    20  .  . ## 21  .  .
      . . . # . . .    22  .  . ## 23  .  .

      7-Across: INK (3)
      8-Across: PEN (3)
      12-Across: CUB (3)

    Tried 18,374 partial grids. No other pattern ranks higher.

    """
  arguments = "--size 7x9 --words 25-31 --count 2 --lopsided ink pen cub"
  with_tool(() => {
    expect run_command(arguments) == CommandResult { stdout: expected }
  })
}

test "an answer that's given twice and pinned once gets two slots" with scenarios {
  drawing = "\u{feff}???????\n???????\nStraße\n???????\n???????\n???????\n???????\n"
  expected = """
    Pattern 1: 14 words, 0 long entries, 0 narrow passages, 0 black squares

      . . . . . . .     1  2  3  4  5  6  7
      . . . . . . .     8  .  .  .  .  .  .
      S T R A S S E     9  .  .  .  .  .  .
      . . . . . . .    10  .  .  .  .  .  .
      S T R A S S E    11  .  .  .  .  .  .
      . . . . . . .    12  .  .  .  .  .  .
      . . . . . . .    13  .  .  .  .  .  .

      9-Across: STRASSE (7)
      11-Across: STRASSE (7)

    No other balanced pattern for this sketch ranks higher.

    """
  arguments = "--words 14-22 --count 1 Straße strasse"
  with_tool(() => {
    expect run_with_sketch(drawing, arguments) == CommandResult { stdout: expected }
  })
}
