// Reads the lines that the player types.
import ./plaid { Plaid }
import ./sett { Sett, sett_size }

pub type Command = swatch(Plaid) | help | quit

pub table Verb | usage: Str             | purpose: Str {
  swatch       | "swatch WARP [/ WEFT]" | "draw how two setts would cross"
  help         | "help"                 | "list the commands"
  quit         | "quit"                 | "leave the mill"
}

pub type Mistake = unknown_verb | usage(Verb) | bad_sett(sett.BadSett)

pub fn Mistake.message(self) -> Text {
  match self {
    :unknown_verb => "That isn't a command. Type help to see them all."
    :usage(verb) => "Write it like this: {verb.usage}"
    :bad_sett(:unknown_color) => "Write stripes like G4 K2 B6, in the colors K, B, G, R, Y and W."
    :bad_sett(:bad_count) => "A stripe is 1 to {sett_size} threads wide."
    :bad_sett(:wrong_total(total)) => "A sett has {sett_size} threads, and that one has {total}."
  }
}

pub fn parse(line: Str) -> Command {
  words = line.lower_ascii().words().map(word => copy word)
  verb = Verb.from_name(words.first() else "") else fail Mistake.unknown_verb
  match (verb, words[1..]) {
    (:swatch, [_, ..]) => :swatch(parse_plaid(words[1..].join(" ")))
    (:help, []) => :help
    (:quit, []) => :quit
    else => fail Mistake.usage(verb)
  }
}

fn parse_sett(text: Str) -> Sett {
  sett.parse(text) catch e { fail Mistake.bad_sett(e) }
}

// With no weft, it's a true tartan, which has the same stripes both ways.
fn parse_plaid(text: Str) -> Plaid {
  (warp, weft) = text.cut('/')
  Plaid { warp: parse_sett(warp), weft: parse_sett(weft else warp) }
}
