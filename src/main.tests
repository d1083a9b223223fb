// These tests run the real main on a simulated machine.
import server/scenarios { CommandResult, run_command }

fn with_game(scene: fn()) { scenarios.run(main, autostart: false, scene) }

test "it answers each line, and reads nothing after quit" with scenarios {
  with_game(() => {
    expect run_command("", input: "swatch G5\n\nQUIT\nhelp\n")
      == CommandResult { stdout: "A sett has 12 threads, and that one has 5.\n" }
  })
}

test "bytes that aren't text are just an unknown command" with scenarios {
  with_game(() => {
    expect run_command("", input: [0xff, 0, '\n']).stdout.contains("That isn't a command.")
  })
}
