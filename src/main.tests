// These tests run the real main on a simulated machine.
import server/scenarios { CommandResult, run_command }

fn with_tool(scene: fn()) { scenarios.run(main, autostart: false, scene) }

test "it reads a request" with scenarios {
  with_tool(() => {
    expect run_command("--words 72-78 pencil")
      == CommandResult { stdout: "15x15, rotational symmetry, 72-78 words\n" }
  })
}

test "a bad command line is refused, and the message names the option" with scenarios {
  (arguments, name) = each(
    ("pencil", "--words"),
    ("--words 78-72", "--words"),
    ("--words 78 --size 26", "--size"),
    ("--words 78 --shortest 1", "--shortest"),
    ("--words 78 --symmetry spiral", "--symmetry"),
    ("--words 78 ...", "ANSWER"),
  )

  with_tool(() => {
    outcome = run_command(arguments)
    expect outcome.exit_code == 2 and outcome.stdout == "" and outcome.stderr.contains(name)
  })
}
