// What the command does with --most-blacks.
import server/scenarios { CommandResult }
import ../main { run_with_sketch, with_tool }

test "only the patterns within --most-blacks are printed, even if that's fewer than --count"
    with scenarios {
  drawing = "???????\n???????\n??press\n???????\n???????\n???????\n???????\n"
  expected = """
    Pattern 1: 16 words, 0 long entries, 2 narrow passages, 13 black squares

      # # . . . . .    ## ##  1  2  3  4  5
      # # . . . . .    ## ##  6  .  .  .  .
      # # P R E S S    ## ##  7  .  .  .  .
      . . . # . . .     8  9  . ## 10  .  .
      P R I N T # #    11  .  . 12  . ## ##
      . . . . . # #    13  .  .  .  . ## ##
      . . . . . # #    14  .  .  .  . ## ##

      7-Across: PRESS (5)
      11-Across: PRINT (5)

    No other balanced pattern for this sketch ranks higher.

    """
  arguments = "--words 16-22 --most-blacks 14 print press"
  with_tool(() => {
    expect run_with_sketch(drawing, arguments) == CommandResult { stdout: expected }
  })
}

test "--most-blacks may be 0" with scenarios {
  drawing = "?????\n?????\npress\n?????\n?????\n"
  expected = """
    Pattern 1: 10 words, 0 long entries, 0 narrow passages, 0 black squares

      . . . . .    1 2 3 4 5
      . . . . .    6 . . . .
      P R E S S    7 . . . .
      . . . . .    8 . . . .
      . . . . .    9 . . . .

      7-Across: PRESS (5)

    No other balanced pattern for this sketch ranks higher.

    """
  arguments = "--words 10 --most-blacks 0"
  with_tool(() => {
    expect run_with_sketch(drawing, arguments) == CommandResult { stdout: expected }
  })
}

test "--most-blacks may be more than the grid has squares" with scenarios {
  drawing = "cafe?\n?????\n?????\n?????\n?????\n"
  expected = """
    Pattern 1: 10 words, 0 long entries, 0 narrow passages, 2 black squares

      C A F E #    1 2 3 4 #
      . . . . .    5 . . . 6
      . . . . .    7 . . . .
      . . . . .    8 . . . .
      # . . . .    # 9 . . .

      1-Across: CAFE (4)

    Pattern 2: 10 words, 0 long entries, 0 narrow passages, 4 black squares

      C A F E #    1 2 3 4 #
      . . . . #    5 . . . #
      . . . . .    6 . . . 7
      # . . . .    # 8 . . .
      # . . . .    # 9 . . .

      1-Across: CAFE (4)

    No other pattern for this sketch ranks higher.

    """
  arguments = "--words 10 --most-blacks 1000"
  with_tool(() => {
    expect run_with_sketch(drawing, arguments) == CommandResult { stdout: expected }
  })
}

test "--most-blacks counts the squares that are drawn, and those that the symmetry adds"
    with scenarios {
  drawing = "#????\n?????\n?????\n?????\n?????\n"
  with_tool(() => {
    expect run_with_sketch(drawing, "--words 10 --most-blacks {each(0, 1)}")
      == CommandResult { exit_code: 1, stderr: "blocks: no pattern fits this request\n" }
  })
}
