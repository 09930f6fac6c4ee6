// These tests run the real main on a simulated machine. They cover its output, its command line and
// its exit codes. Those in commands/ run it too, with a file for each of the other subjects.
import server/scenarios { CommandResult, run_command, start_command, write_file }

pub fn with_tool(scene: fn()) { scenarios.run(main, autostart: false, scene) }

pub fn run_with_sketch(drawing: [u8], arguments: Str) -> CommandResult {
  write_file("sketch.txt", drawing)
  run_command("--sketch sketch.txt {arguments}")
}

test "it prints patterns in order, with their clue numbers" with scenarios {
  expected = """
    Pattern 1: 8 words, 0 long entries, 0 narrow passages, 0 black squares

      . . . .    1 2 3 4
      . . . .    5 . . .
      . . . .    6 . . .
      . . . .    7 . . .

    Pattern 2: 8 words, 0 long entries, 0 narrow passages, 2 black squares

      . . . #    1 2 3 #
      . . . .    4 . . 5
      . . . .    6 . . .
      # . . .    # 7 . .

    Tried 16 partial grids. No other pattern ranks higher.

    """
  with_tool(() => {
    expect run_command("--size 4 --words 8") == CommandResult { stdout: expected }
  })
}

test "a search that isn't complete never says that it found the best" with scenarios {
  with_tool(() => {
    output = run_command("--size 13 --words 56-60 --effort 1").stdout
    expect output.ends_with(" partial grids. A higher --effort may find better patterns.\n")
  })
}

test "it says when there's no pattern" with scenarios {
  arguments = each("--size 4 --words 10", "--size 4 --words 0-99 --shortest 5", "--words 200")
  with_tool(() => {
    expect run_command(arguments)
      == CommandResult { exit_code: 1, stderr: "blocks: no pattern fits this request\n" }
  })
}

test "it says when the word count has to be even" with scenarios {
  with_tool(() => {
    expect run_command("--words 75") == CommandResult {
      exit_code: 1,
      stderr: "blocks: a grid of this size and symmetry always has an even number of words\n",
    }
  })
}

test "it prints its help, and points to it after a mistake" with scenarios {
  with_tool(() => {
    help = run_command("--help")
    expect help.exit_code == 0 and help.stdout.starts_with("usage: blocks [options] [ANSWER...]\n")
    expect help.stdout.contains("--most-blacks N")
    expect run_command("pencil")
      == CommandResult { exit_code: 2, stderr: "blocks: --words is needed (see --help)\n" }
  })
}

test "a bad command line is refused, and the message names the option" with scenarios {
  (arguments, name) = each(
    ("pencil", "--words"),
    ("--words 78-72", "--words"),
    ("--words 78 --size 26", "--size"),
    ("--words 78 --shortest 1", "--shortest"),
    ("--words 78 --shortest 9223372036854775807", "--shortest"),
    ("--words 78 --symmetry spiral", "--symmetry"),
    ("--words 78 --count 0", "--count"),
    ("--words 78 --effort 0", "--effort"),
    ("--words 72-78 --most-blacks 36-38", "--most-blacks"),
    ("--words 72-78 --most-blacks -1", "--most-blacks"),
    ("--words 72-78 --most-blacks", "--most-blacks"),
    ("--words 78 ...", "ANSWER"),
  )

  with_tool(() => {
    outcome = run_command(arguments)
    expect outcome.exit_code == 2 and outcome.stdout == "" and outcome.stderr.contains(name)
  })
}

test "the largest count, effort, word range and long length change nothing else" with scenarios {
  most = Int.max_value()
  with_tool(() => {
    modest = run_command("--size 6 --words 0-99 --long 7 --count 99 --effort 1 news")
    expect modest.stdout.ends_with("No other pattern ranks higher.\n")
    expect run_command(
      "--size 6 --words 0-{1 << 56} --long {most} --count {most} --effort 1000000 news"
    ) == modest
  })
}

test "it says when its output is lost" with scenarios {
  with_tool(() => {
    process = start_command("--size 4 --words 8")
    process.close_output()
    expect process.wait_for_exit(1m) == 4
  })
}

test "it says when its help is lost" with scenarios {
  with_tool(() => {
    process = start_command(each("--help", "-h"))
    process.close_output()
    expect process.wait_for_exit(1m) == 4
  })
}
