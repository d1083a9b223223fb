// One sitting at the game: a line goes in, and the lines to print come out.
import unicode
import ./command { Command, Verb }
import ./sett { sett_size }

pub type Session { pub readonly is_over: Bool = false }

pub fn Session.new() -> Session { Session {} }

pub fn Session.answer(edit self, line: Str) -> List<Text> {
  if line.is_blank() { return [] }
  parsed = command.parse(line) catch mistake { return [mistake.message()] }
  @obey(parsed)
}

fn Session.obey(edit self, command: Command) -> List<Text> {
  match command {
    :swatch(plaid) => plaid.swatch(6 * sett_size, 2 * sett_size).map(row => row.utf8_lossy())
    :help => help()
    :quit => {
      @is_over = true
      []
    }
  }
}

fn help() -> List<Text> {
  rows: List<List<Text>> = Verb.all.map(verb => [verb.usage, verb.purpose])
  unicode.format_table(rows, []).lines().map(line => "  {line}")
}
