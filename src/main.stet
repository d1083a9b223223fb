// The Little Tartan Mill. This is the only module that reads or prints.
import cli
import io
import ./help
import ./screen
import ./session { Session }
import ./swatch { Ink }

// Run a two-loom tartan mill for a season. Type help once it has started.
data Options {
  seed: Int?,   // play the same season again
  plain: Bool,  // print swatches without color, even on a terminal
}

Options is cli.Cli

// There's no prompt, so a blank line shows that an answer is complete.
fn print_lines(lines: [Text]) {
  for line in lines.flat_map(line => screen.wrapped(line)) { Console.print(line) }
  if not lines.is_empty() { Console.print("") }
}

fn play(seed: Int, ink: Ink) {
  var game = Session.new(seed, ink), input = io.stdin()
  print_lines(help.greeting(seed) + [""] + game.opening())
  while not game.is_over() {
    line = input.read_line() else return
    print_lines(game.answer(line.utf8_lossy()))
  }
}

fn main() -> u8 {
  options = cli.read<Options>("tartan-mill") catch e { return cli.report(e) }
  seed = options.seed else Random.below(1_000_000)
  ink: Ink = if options.plain or not Terminal.is_terminal(:output) { :plain } else { :colored }
  play(seed, ink) catch e { return io.report(1, "tartan-mill: {e}") }

  0
}
