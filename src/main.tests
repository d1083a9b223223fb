// These tests run the real main on a simulated machine.
import server/scenarios { CommandResult, run_command, start_command }

fn with_game(scene: fn()) { scenarios.run(main, autostart: false, scene) }

test "it answers each line, and reads nothing after quit" with scenarios {
  with_game(() => {
    opening = run_command("--seed 7").stdout
    expect opening.starts_with("THE LITTLE TARTAN MILL, season 7\n")
    expect run_command("--seed 7", input: "swatch G5\n\nQUIT\nhelp\n")
      == CommandResult { stdout: opening + "A sett has 12 threads, and that one has 5.\n\n" }
  })
}

test "bytes that aren't text are just an unknown command" with scenarios {
  with_game(() => {
    expect run_command("", input: [0xff, 0, '\n']).stdout.contains("That isn't a command.")
  })
}

test "help and a long answer fit a terminal of 80 columns" with scenarios {
  with_game(() => {
    lines = run_command("--seed 7", input: "help\ndye" + " red 1".repeat(9)).stdout
      .lines()
      .map(line => copy line)
    expect lines.any(line => line.starts_with("  weave LOOM"))
    for start in ["  plan LOOM", "  book LOOM", "Runs ", "  cancel PIECE  ", "Cancel "] {
      expect lines.any(line => line.starts_with(start))
    }

    expect lines.all(line => line.char_count() <= 80)
  })
}

test "a seed has to be a number" with scenarios {
  with_game(() => { expect run_command("--seed plaid").exit_code == 2 })
}

test "swatches are colored on a terminal, unless it's told not to" with scenarios {
  is_plain = each(false, true)
  with_game(() => {
    game = start_command(if is_plain { "--plain" } else { "" }, has_terminal: true)
    game.type_text("swatch R12\nquit\n")
    expect game.wait_for_exit(1m) == 0
    row = if is_plain {
      "R".repeat(72)
    } else {
      "\u{1b}[48;5;160;38;5;131mR".repeat(72) + "\u{1b}[0m"
    }

    expect game.terminal_output().count(row) == 24
  })
}
