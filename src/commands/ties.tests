// How the command orders patterns that tie but for their pairs.
import server/scenarios { CommandResult, run_command }
import ../main { run_with_sketch, with_tool }

// Returns the lines that list the theme answers, for each pattern in turn.
fn theme_lines(arguments: Str) -> List<Text> {
  lines = run_command(arguments).stdout.lines().filter(line => line.contains("-Across: "))
  lines.map(line => copy line.trim())
}

test "a complete search doesn't leave out a pattern for a tied one with fewer pairs"
    with scenarios {
  with_tool(() => {
    expect theme_lines("--size 10 --words 30-40 --count 8 ink pen news print")[24..] == [
      "1-Across: NEWS (4)",
      "11-Across: PRINT (5)",
      "12-Across: INK (3)",
      "21-Across: PEN (3)",
      "1-Across: NEWS (4)",
      "11-Across: PRINT (5)",
      "12-Across: INK (3)",
      "19-Across: PEN (3)",
    ]
  })
}

test "of two tied patterns, the one with fewer pairs isn't printed first" with scenarios {
  with_tool(() => {
    expect theme_lines("--size 7x9 --words 25-31 --lopsided ink pen cub")[..6] == [
      "1-Across: INK (3)",
      "11-Across: PEN (3)",
      "15-Across: CUB (3)",
      "7-Across: INK (3)",
      "8-Across: PEN (3)",
      "12-Across: CUB (3)",
    ]
  })
}

test "a tie goes to the pattern with a pair, though both answers would fit in one row"
    with scenarios {
  expected = """
    Pattern 1: 26 words, 0 long entries, 3 narrow passages, 14 black squares

      I N K # . . .     1  2  3 ##  4  5  6
      . . . # . . .     7  .  . ##  8  .  .
      . . . . . . .     9  .  . 10  .  .  .
      # P E N # # #    ## 11  .  . ## ## ##
      # . . . . . #    ## 12  .  . 13 14 ##
      # # # C U B #    ## ## ## 15  .  . ##
      . . . . . . .    16 17 18  .  .  . 19
      . . . # . . .    20  .  . ## 21  .  .
      . . . # . . .    22  .  . ## 23  .  .

      1-Across: INK (3)
      11-Across: PEN (3)
      15-Across: CUB (3)

    Pattern 2: 26 words, 0 long entries, 3 narrow passages, 14 black squares

      . . . # . . .     1  2  3 ##  4  5  6
      I N K # P E N     7  .  . ##  8  .  .
      . . . . . . .     9  .  . 10  .  .  .
      . . . . # # #    11  .  .  . ## ## ##
      # # C U B # #    ## ## 12  . 13 ## ##
      # # # . . . .    ## ## ## 14  . 15 16
      . . . . . . .    17 18 19  .  .  .  .
      . . . # . . .    20  .  . ## 21  .  .
      . . . # . . .    22  .  . ## 23  .  .

      7-Across: INK (3)
      8-Across: PEN (3)
      12-Across: CUB (3)

    Tried 18,374 partial grids. No other pattern ranks higher.

    """
  arguments = "--size 7x9 --words 25-31 --count 2 --lopsided ink pen cub"
  with_tool(() => {
    expect run_command(arguments) == CommandResult { stdout: expected }
  })
}

test "pairs settle a tie with a pinned answer and a limit" with scenarios {
  drawing = "???????\nINK????\n???????\n????#??\n" + "???????\n".repeat(5)
  expected = """
    Pattern 1: 26 words, 0 long entries, 3 narrow passages, 14 black squares

      . . . # . . .     1  2  3 ##  4  5  6
      I N K # . . .     7  .  . ##  8  .  .
      . . . . . . .     9  .  . 10  .  .  .
      # P E N # # #    ## 11  .  . ## ## ##
      # . . . . . #    ## 12  .  . 13 14 ##
      # # # C U B #    ## ## ## 15  .  . ##
      . . . . . . .    16 17 18  .  .  . 19
      . . . # . . .    20  .  . ## 21  .  .
      . . . # . . .    22  .  . ## 23  .  .

      7-Across: INK (3)
      11-Across: PEN (3)
      15-Across: CUB (3)

    No other pattern for this sketch ranks higher.

    """
  arguments = "--words 25-31 --count 1 --lopsided --most-blacks 14 pen cub"
  with_tool(() => {
    expect run_with_sketch(drawing, arguments) == CommandResult { stdout: expected }
  })
}

test "with a flip, two answers side by side in the middle row aren't a pair" with scenarios {
  with_tool(() => {
    expect theme_lines("--size 9 --symmetry flip --long 10 --words 1-200 --lopsided ink pen")[..2]
      == ["13-Across: INK (3)", "17-Across: PEN (3)"]
  })
}

test "two answers side by side in the middle row are balanced, and fewer blacks beat a pair"
    with scenarios {
  drawing = "??#????\n???????\nTABLOID\n???????\nEDITORS\n???????\n???????\n"
  expected = """
    Pattern 1: 16 words, 0 long entries, 0 narrow passages, 7 black squares

      # # # . . . .    ## ## ##  1  2  3  4
      . . . . . . .     5  6  7  .  .  .  .
      T A B L O I D     8  .  .  .  .  .  .
      I N K # P E N     9  .  . ## 10  .  .
      E D I T O R S    11  .  . 12  .  .  .
      . . . . . . .    13  .  .  .  .  .  .
      # # # . . . .    ## ## ## 14  .  .  .

      8-Across: TABLOID (7)
      9-Across: INK (3)
      10-Across: PEN (3)
      11-Across: EDITORS (7)

    Pattern 2: 16 words, 0 long entries, 0 narrow passages, 9 black squares

      # # # I N K #    ## ## ##  1  2  3 ##
      . . . . . . .     4  5  6  .  .  .  7
      T A B L O I D     8  .  .  .  .  .  .
      . . . # . . .     9  .  . ## 10  .  .
      E D I T O R S    11  .  . 12  .  .  .
      . . . . . . .    13  .  .  .  .  .  .
      # # # P E N #    ## ## ## 14  .  . ##

      1-Across: INK (3)
      8-Across: TABLOID (7)
      11-Across: EDITORS (7)
      14-Across: PEN (3)

    No other balanced pattern for this sketch ranks higher.

    """
  arguments = "--symmetry flip --words 16-22 --count 2 ink pen"
  with_tool(() => {
    expect run_with_sketch(drawing, arguments) == CommandResult { stdout: expected }
  })
}

test "with both symmetries, an answer goes opposite a pinned one where that costs nothing"
    with scenarios {
  drawing = "???????\n???????\nTABLOID\n???????\n???????\n???????\n???????\n"
  expected = """
    Pattern 1: 16 words, 2 long entries, 0 narrow passages, 13 black squares

      # # I N K # #    ## ##  1  2  3 ## ##
      # . . . . . #    ##  4  .  .  .  5 ##
      T A B L O I D     6  .  .  .  .  .  7
      . . . # . . .     8  .  . ##  9  .  .
      E D I T O R S    10  .  . 11  .  .  .
      # . . . . . #    ## 12  .  .  .  . ##
      # # P E N # #    ## ## 13  .  . ## ##

      1-Across: INK (3)
      6-Across: TABLOID (7)
      10-Across: EDITORS (7)
      13-Across: PEN (3)

    Pattern 2: 16 words, 4 long entries, 0 narrow passages, 9 black squares

      # # I N K # #    ## ##  1  2  3 ## ##
      . . . . . . .     4  5  .  .  .  6  7
      T A B L O I D     8  .  .  .  .  .  .
      . . . # . . .     9  .  . ## 10  .  .
      E D I T O R S    11  .  . 12  .  .  .
      . . . . . . .    13  .  .  .  .  .  .
      # # P E N # #    ## ## 14  .  . ## ##

      1-Across: INK (3)
      8-Across: TABLOID (7)
      11-Across: EDITORS (7)
      14-Across: PEN (3)

    No other pattern for this sketch ranks higher.

    """
  arguments = "--symmetry both --words 12-18 --long 7 --count 2 --lopsided ink editors pen"
  with_tool(() => {
    expect run_with_sketch(drawing, arguments) == CommandResult { stdout: expected }
  })
}

test "with a mirror, two answers of one length may share a row" with scenarios {
  expected = """
    Pattern 1: 17 words, 0 long entries, 0 narrow passages, 3 black squares

      . . . . . . .     1  2  3  4  5  6  7
      . . . . . . .     8  .  .  .  .  .  .
      T A B L O I D     9  .  .  .  .  .  .
      . . . . . . .    10  .  .  .  .  .  .
      I N K # P E N    11  .  . ## 12  .  .
      . . . # . . .    13  .  . ## 14  .  .
      . . . # . . .    15  .  . ## 16  .  .

      9-Across: TABLOID (7)
      11-Across: INK (3)
      12-Across: PEN (3)

    Pattern 2: 18 words, 0 long entries, 0 narrow passages, 4 black squares

      . . . . . . .     1  2  3  4  5  6  7
      . . . . . . .     8  .  .  .  .  .  .
      T A B L O I D     9  .  .  .  .  .  .
      . . . # . . .    10  .  . ## 11  .  .
      I N K # P E N    12  .  . ## 13  .  .
      . . . # . . .    14  .  . ## 15  .  .
      . . . # . . .    16  .  . ## 17  .  .

      9-Across: TABLOID (7)
      12-Across: INK (3)
      13-Across: PEN (3)

    Tried 1,092 partial grids. No other pattern ranks higher.

    """
  arguments = "--size 7 --symmetry mirror --words 16-22 --count 2 ink pen tabloid"
  with_tool(() => {
    expect run_command(arguments) == CommandResult { stdout: expected }
  })
}
