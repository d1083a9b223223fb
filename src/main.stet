// The Little Tartan Mill. This is the only module that reads or prints.
import cli
import io
import ./help
import ./session { Session }

// Run a two-loom tartan mill for a season. Type help once it has started.
data Options {
  seed: Int?,  // play the same season again
}

Options is cli.Cli

fn print_lines(lines: [Text]) {
  for line in lines { Console.print(line) }
}

fn play(seed: Int) {
  var game = Session.new(seed), input = io.stdin()
  print_lines(help.greeting(seed) + [""] + game.opening())
  while not game.is_over() {
    line = input.read_line() else return
    print_lines(game.answer(line.utf8_lossy()))
  }
}

fn main() -> u8 {
  options = cli.read<Options>("tartan-mill") catch e { return cli.report(e) }
  play(options.seed else Random.below(1_000_000)) catch e {
    return io.report(1, "tartan-mill: {e}")
  }

  0
}
