// How the command reads a sketch, and what it makes of one.
import server/scenarios { CommandResult, run_command }
import ../main { run_with_sketch, with_tool }

test "a corner of a printed pattern can be redrawn, by adding --sketch to the last command"
    with scenarios {
  drawing = """
      ? ? ? ? # ? . . . . . # . . .     1  2  3 ##  4  5  6  7  8  9 10 ## 11 12 13
      ? ? ? ? ? ? . . . . . # . . .    14  .  . ## 15  .  .  .  .  .  . ## 16  .  .
      L E T T E R P R E S S # . . .    17  .  . 18  .  .  .  .  .  .  . ## 19  .  .
      ? ? ? ? ? ? # # . . . . . . .    20  .  .  .  .  . ## ## 21  .  . 22  .  .  .
      ? ? ? ? ? ? . . # . . . . . .    ## ## ## 23  .  . 24 25 ## 26  .  .  .  .  .
      B R E A K I N G N E W S # # #    27 28 29  .  .  .  .  . 30  .  .  . ## ## ##
      . . . . . # . . . . . # . . .    31  .  .  .  . ## 32  .  .  .  . ## 33 34 35
      . . . . # # . . . # # . . . .    36  .  .  . ## ## 37  .  . ## ## 38  .  .  .
      . . . # . . . . . # . . . . .    39  .  . ## 40 41  .  .  . ## 42  .  .  .  .
      # # # F R O N T P A G E A D S    ## ## ## 43  .  .  .  .  . 44  .  .  .  .  .
      . . . . . . # . . ? ? ? ? ? ?    45 46 47  .  .  . ## 48  .  .  .  . ## ## ##
      . . . . . . . # # ? ? ? ? ? ?    49  .  .  .  .  . 50 ## ## 51  .  . 52 53 54
      . . . # C O P Y E D I T O R S    55  .  . ## 56  .  . 57 58  .  .  .  .  .  .
      . . . # . . . . . ? ? ? ? ? ?    59  .  . ## 60  .  .  .  .  .  . ## 61  .  .
      . . . # . . . . . ? ? ? ? ? ?    62  .  . ## 63  .  .  .  .  .  . ## 64  .  .

    """
  expected = """
    Pattern 1: 74 words, 0 long entries, 0 narrow passages, 38 black squares

      . . . # # . . . . . . # . . .     1  2  3 ## ##  4  5  6  7  8  9 ## 10 11 12
      . . . # . . . . . . . # . . .    13  .  . ## 14  .  .  .  .  .  . ## 15  .  .
      L E T T E R P R E S S # . . .    16  .  . 17  .  .  .  .  .  .  . ## 18  .  .
      . . . . . . # # . . . . . . .    19  .  .  .  .  . ## ## 20  .  . 21  .  .  .
      # # # . . . . . # . . . . . .    ## ## ## 22  .  . 23 24 ## 25  .  .  .  .  .
      B R E A K I N G N E W S # # #    26 27 28  .  .  .  .  . 29  .  .  . ## ## ##
      . . . . . # . . . . . # . . .    30  .  .  .  . ## 31  .  .  .  . ## 32 33 34
      . . . . # # . . . # # . . . .    35  .  .  . ## ## 36  .  . ## ## 37  .  .  .
      . . . # . . . . . # . . . . .    38  .  . ## 39 40  .  .  . ## 41  .  .  .  .
      # # # F R O N T P A G E A D S    ## ## ## 42  .  .  .  .  . 43  .  .  .  .  .
      . . . . . . # . . . . . # # #    44 45 46  .  .  . ## 47  .  .  .  . ## ## ##
      . . . . . . . # # . . . . . .    48  .  .  .  .  . 49 ## ## 50  .  . 51 52 53
      . . . # C O P Y E D I T O R S    54  .  . ## 55  .  . 56 57  .  .  .  .  .  .
      . . . # . . . . . . . # . . .    58  .  . ## 59  .  .  .  .  .  . ## 60  .  .
      . . . # . . . . . . # # . . .    61  .  . ## 62  .  .  .  .  . ## ## 63  .  .

      16-Across: LETTERPRESS (11)
      26-Across: BREAKINGNEWS (12)
      42-Across: FRONTPAGEADS (12)
      55-Across: COPYEDITORS (11)

    No other balanced pattern for this sketch ranks higher.

    """
  arguments = "--words 72-78 --count 1 letterpress 'breaking news' 'front-page ads' 'copy editors'"
  limit = each("", " --most-blacks 38")
  with_tool(() => {
    expect run_with_sketch(drawing, arguments + limit) == CommandResult { stdout: expected }
  })
}

test "a sketch with no ? is checked, scored and numbered" with scenarios {
  drawing = "...#...\n...#...\nTABLOID\n###....\n#......\n#...###\n#...###\n"
  expected = """
    Pattern 1: 18 words, 0 long entries, 2 narrow passages, 14 black squares

      . . . # . . .     1  2  3 ##  4  5  6
      . . . # . . .     7  .  . ##  8  .  .
      T A B L O I D     9  .  . 10  .  .  .
      # # # . . . .    ## ## ## 11  .  .  .
      # . . . . . .    ## 12 13  .  .  .  .
      # . . . # # #    ## 14  .  . ## ## ##
      # . . . # # #    ## 15  .  . ## ## ##

      9-Across: TABLOID (7)

    No other pattern for this sketch ranks higher.

    """
  arguments = "--words 10-30 --symmetry free --long 7"
  with_tool(() => {
    expect run_with_sketch(drawing, arguments) == CommandResult { stdout: expected }
  })
}

test "the answer that isn't pinned goes opposite the one that is" with scenarios {
  drawing = "???????\n???????\n??press\n???????\n???????\n???????\n???????\n"
  expected = """
    Pattern 1: 16 words, 0 long entries, 2 narrow passages, 13 black squares

      # # . . . . .    ## ##  1  2  3  4  5
      # # . . . . .    ## ##  6  .  .  .  .
      # # P R E S S    ## ##  7  .  .  .  .
      . . . # . . .     8  9  . ## 10  .  .
      P R I N T # #    11  .  . 12  . ## ##
      . . . . . # #    13  .  .  .  . ## ##
      . . . . . # #    14  .  .  .  . ## ##

      7-Across: PRESS (5)
      11-Across: PRINT (5)

    No other balanced pattern for this sketch ranks higher.

    """
  arguments = "--words 16-22 --count 1 print press"
  with_tool(() => {
    expect run_with_sketch(drawing, arguments) == CommandResult { stdout: expected }
  })
}

test "only the answers that aren't pinned keep the order given" with scenarios {
  drawing = "?????\n?????\n?????\n?????\npress\n?????\n?????\n?????\n?????\n"
  with_tool(() => {
    output = run_with_sketch(drawing, "--words 14 --count 1 --long 10 press print paper").stdout
    expect output.lines()[12..15]
      == ["  7-Across: PRINT (5)", "  9-Across: PRESS (5)", "  11-Across: PAPER (5)"]
  })
}

test "an answer that's given twice and pinned once gets two slots" with scenarios {
  drawing = "\u{feff}???????\n???????\nStraße\n???????\n???????\n???????\n???????\n"
  expected = """
    Pattern 1: 14 words, 0 long entries, 0 narrow passages, 0 black squares

      . . . . . . .     1  2  3  4  5  6  7
      . . . . . . .     8  .  .  .  .  .  .
      S T R A S S E     9  .  .  .  .  .  .
      . . . . . . .    10  .  .  .  .  .  .
      S T R A S S E    11  .  .  .  .  .  .
      . . . . . . .    12  .  .  .  .  .  .
      . . . . . . .    13  .  .  .  .  .  .

      9-Across: STRASSE (7)
      11-Across: STRASSE (7)

    No other balanced pattern for this sketch ranks higher.

    """
  arguments = "--words 14-22 --count 1 Straße strasse"
  with_tool(() => {
    expect run_with_sketch(drawing, arguments) == CommandResult { stdout: expected }
  })
}

test "a search from a sketch that isn't complete ends like any other" with scenarios {
  drawing = "???#?????????\n" + "?????????????\n".repeat(12)
  with_tool(() => {
    output = run_with_sketch(drawing, "--words 56-60 --effort 1").stdout
    expect output.contains("\nTried ")
    expect output.ends_with(" partial grids. A higher --effort may find better patterns.\n")
  })
}

test "it says why a sketch has no pattern" with scenarios {
  (drawing, reason) = each(
    (
      "??????? ??????? news??? ??????? ??.???? ??????? ???????",
      "the sketch contradicts itself at row 5, column 3",
    ),
    (
      "ink???? ????pen ??????? ??????? ??????? ??????? ???????",
      "no balanced pattern fits this request (see --lopsided)",
    ),
    ("??????? ??????? ?.#???? ??????? ??????? ??????? ???????", "no pattern fits this request"),
    (
      "op????? ??????? ??????? ??????? ??????? ??????? ???????",
      "OP has 2 letters, but the shortest word allowed has 3",
    ),
  )

  with_tool(() => {
    expect run_with_sketch(drawing.replace(" ", "\n"), "--words 16-22")
      == CommandResult { exit_code: 1, stderr: "blocks: {reason}\n" }
  })
}

test "a sketch may have Windows line ends, and --size may agree with it" with scenarios {
  drawing = "\r\n# ? ? ? ?\r\n? ? ? ? ?\r\n?\t?\t?\t?\t?\r\n?????\r\n?????"
  expected = """
    Pattern 1: 10 words, 0 long entries, 0 narrow passages, 2 black squares

      # . . . .    # 1 2 3 4
      . . . . .    5 . . . .
      . . . . .    6 . . . .
      . . . . .    7 . . . .
      . . . . #    8 . . . #

    No other pattern for this sketch ranks higher.

    """
  arguments = "--size 5 --words 10 --count 1"
  with_tool(() => {
    expect run_with_sketch(drawing, arguments) == CommandResult { stdout: expected }
  })
}

test "it says what's wrong with a sketch" with scenarios {
  (drawing, reason) = each(
    (
      "?????\n\n?????\n????\n?????\n?????\n",
      "line 4 of the sketch has 4 squares, but the first row has 5",
    ),
    (
      "\n???\n?*?\n",
      "line 3 of the sketch has '*' (U+002A), which isn't # . ? or a letter or digit",
    ),
    ("?????\n", "the sketch is 5x1, but each side must be from 2 to 25"),
    ("?????\n?????\n?????\n?????\n?????\n", "the sketch is 5x5, but --size is 15x15"),
  )

  with_tool(() => {
    expect run_with_sketch(drawing, "--size 15 --words 10")
      == CommandResult { exit_code: 2, stderr: "blocks: {reason}\n" }
  })
}

test "a sketch can't have an apostrophe that Unicode calls a letter" with scenarios {
  drawing = "?????\nDON\u{2bc}T\n?????\n?????\n?????\n"
  with_tool(() => {
    expect run_with_sketch(drawing, "--words 10 --lopsided") == CommandResult {
      exit_code: 2,
      stderr: "blocks: line 2 of the sketch has '\u{2bc}' (U+02BC), "
        + "which isn't # . ? or a letter or digit\n",
    }
  })
}

test "it says when a sketch can't be read" with scenarios {
  with_tool(() => {
    expect run_command("--sketch lost.txt --words 10") == CommandResult {
      exit_code: 2,
      stderr: "blocks: can't read the sketch: \"lost.txt\": no such file or folder\n",
    }

    expect run_with_sketch(concat(["????\ncaf", [0xe9]]), "--words 10")
      == CommandResult { exit_code: 2, stderr: "blocks: line 2 of the sketch isn't UTF-8 text\n" }
  })
}
