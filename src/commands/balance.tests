// When the command requires a balanced theme, and what it then says.
import server/scenarios { CommandResult, run_command }
import ../main { with_tool }

test "an answer that's left over goes in the very center" with scenarios {
  with_tool(() => {
    output = run_command("--size 7 --words 16-22 --count 1 ink").stdout
    expect output.lines()[0]
      == "Pattern 1: 18 words, 0 long entries, 0 narrow passages, 4 black squares"
    expect output.lines()[5].starts_with("  # # I N K # #  ")
    expect output.ends_with(" partial grids. No other balanced pattern ranks higher.\n")
  })
}

test "it says when there's no balanced pattern" with scenarios {
  arguments = each("--size 5 --words 10 ink", "--size 7 --words 16-22 news ink desk")
  with_tool(() => {
    expect run_command(arguments) == CommandResult {
      exit_code: 1,
      stderr: "blocks: no balanced pattern fits this request (see --lopsided)\n",
    }
  })
}

test "an incomplete search never says that there's no balanced pattern" with scenarios {
  with_tool(() => {
    expect run_command("--size 13 --words 70 --effort 1 letterpress copyeditors") == CommandResult {
      exit_code: 3,
      stderr: "blocks: found no balanced pattern, but a higher --effort or --lopsided may find one\n",
    }
  })
}

test "--lopsided allows a theme that isn't balanced" with scenarios {
  expected = """
    Pattern 1: 10 words, 0 long entries, 0 narrow passages, 4 black squares

      I N K # #    1 2 3 # #
      . . . . .    4 . . 5 6
      . . . . .    7 . . . .
      . . . . .    8 . . . .
      # # . . .    # # 9 . .

      1-Across: INK (3)

    Tried 180 partial grids. No other pattern ranks higher.

    """
  with_tool(() => {
    expect run_command("--size 5 --words 10 --count 1 --lopsided ink")
      == CommandResult { stdout: expected }
  })
}

test "the last line is about the request that was made, even if a balanced search is complete"
    with scenarios {
  arguments = "--size 9 --words 28-29 --effort 1 masthead deadline tabloid"
  with_tool(() => {
    expect run_command(arguments).stdout.ends_with("No other balanced pattern ranks higher.\n")
    expect run_command("--lopsided {arguments}").stdout.ends_with("may find better patterns.\n")
  })
}
