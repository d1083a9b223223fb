// Reads the lines that the player types.
import ./mill { Batch, Side }
import ./plaid { Plaid }
import ./planner { RunRequest }
import ./sett { Color, Sett, sett_size }
import ./yarn { BatchSize, Preference, Yards }

// An order supplies whatever the player leaves out.
pub type Design = own(Yards, Sett) | for_order(number: Int, yards: Yards?, stripes: Sett?)

// One job that's booked by hand, with `warp` or `weave`.
pub data JobRequest { side: Side, design: Design, preference: Preference }

pub type Command =
  | dye(List<Batch>)
  | warp(JobRequest)
  | weave(JobRequest)
  | plan(RunRequest)
  | book(RunRequest)
  | cancel(label: Text)
  | cut(Side)
  | sell(order: Int, labels: List<Text>)
  | rag(List<Text>)
  | undo
  | next
  | look
  | order(Int)
  | share(Sett)
  | share_with(order: Int)
  | swatch(Plaid)
  | help
  | quit

pub table Verb | usage: Str                               | purpose: Str {
  dye          | "dye COLOR HANKS ..."                    | "dye a batch of each color"
  warp         | "warp LOOM [YARDS] [SETT] [for ORDER]"   | "thread the left or right loom"
  weave        | "weave LOOM [YARDS] [SETT] [for ORDER]"  | "weave a piece with this weft"
  plan         | "plan LOOM [YARDS] [SETT] for ORDER ..." | "work out a run of orders on one warp"
  book         | "book LOOM [YARDS] [SETT] for ORDER ..." | "dye, thread and weave that run"
  cancel       | "cancel PIECE"                           | "drop a piece that isn't begun"
  cut          | "cut LOOM"                               | "throw away what's left of a warp"
  sell         | "sell ORDER PIECE ..."                   | "offer cloth from the shelf to a buyer"
  rag          | "rag PIECE ..."                          | "sell remnants to the ragman"
  undo         | "undo"                                   | "take back this week's last move"
  next         | "next"                                   | "run the looms until Friday night"
  look         | "look"                                   | "show the orders, looms, yarn and shelf"
  order        | "order NUMBER"                           | "compare a sample with each loom"
  share        | "share SETT, or share ORDER"             | "see which orders could share a warp"
  swatch       | "swatch WARP [/ WEFT]"                   | "draw how two setts would cross"
  help         | "help"                                   | "list the commands"
  quit         | "quit"                                   | "leave the mill"
}

pub type Mistake =
  | unknown_verb
  | usage(Verb)
  | bad_sett(sett.BadSett)
  | bad_loom
  | bad_yards
  | bad_order
  | bad_color
  | bad_batch_size

pub fn Mistake.message(self) -> Text {
  match self {
    :unknown_verb => "That isn't a command. Type help to see them all."
    :usage(verb) if verb is :warp | :weave =>
      "Give a length and a sett, as in {verb.name} left 10 G6 B6, or say which order it's for."
    :usage(verb) => "Write it like this: {verb.usage}"
    :bad_sett(:unknown_color) => "Write stripes like G4 K2 B6, in the colors K, B, G, R, Y and W."
    :bad_sett(:bad_count) => "A stripe is 1 to {sett_size} threads wide."
    :bad_sett(:wrong_total(total)) => "A sett has {sett_size} threads, and that one has {total}."
    :bad_loom => "The looms are called left and right."
    :bad_yards => "Give a length from 1 to {yarn.longest_warp} yards."
    :bad_order => "Name an order by its number."
    :bad_color => "The colors are K (black), B (blue), G (green), R (red), Y (yellow), W (white)."
    :bad_batch_size => "The vat holds 1 to {yarn.vat_hanks} hanks."
  }
}

pub fn parse(line: Str) -> Command {
  words = line.lower_ascii().words().map(word => copy word)
  verb = Verb.from_name(words.first() else "") else fail Mistake.unknown_verb
  rest = words[1..]
  match (verb, rest) {
    (:dye, [_, _, ..]) if rest.size % 2 == 0 => :dye(parse_batches(rest))
    (:warp, [side, ..]) => :warp(parse_job(verb, side, rest[1..]))
    (:weave, [side, ..]) => :weave(parse_job(verb, side, rest[1..]))
    (:plan, [side, ..]) => :plan(parse_run(verb, side, rest[1..]))
    (:book, [side, ..]) => :book(parse_run(verb, side, rest[1..]))
    (:cancel, [label]) => :cancel(label.upper_ascii())
    (:cut, [side]) => :cut(parse_side(side))
    (:sell, [number, _, ..]) => :sell(parse_order(number), parse_labels(rest[1..]))
    (:rag, [_, ..]) => :rag(parse_labels(rest))
    (:undo, []) => :undo
    (:next, []) => :next
    (:look, []) => :look
    (:order, [number]) => :order(parse_order(number))
    (:share, [word]) if word[0].is_digit() => :share_with(parse_order(word))
    (:share, [_, ..]) => :share(parse_sett(rest.join(" ")))
    (:swatch, [_, ..]) => :swatch(parse_plaid(rest.join(" ")))
    (:help, []) => :help
    (:quit, []) => :quit
    else => fail Mistake.usage(verb)
  }
}

fn parse_batches(words: [Text]) -> List<Batch> {
  var batches = List<Batch>()
  for pair in words.chunks(2) {
    color = parse_color(pair[0]) else fail Mistake.bad_color
    hanks = BatchSize.of(pair[1].to_int() else fail Mistake.bad_batch_size)
    batches.push(Batch { color, hanks: hanks else fail Mistake.bad_batch_size })
  }

  batches
}

fn parse_color(word: Str) -> Color? {
  if word.size == 1 { Color.from_letter(word[0]) } else { Color.from_name(word) }
}

fn parse_side(word: Str) -> Side {
  match word {
    "left" | "l" => :left
    "right" | "r" => :right
    else => fail Mistake.bad_loom
  }
}

fn parse_order(word: Str) -> Int { word.to_int() else fail Mistake.bad_order }

fn parse_labels(words: [Text]) -> List<Text> { words.map(word => word.upper_ascii()) }

// Reads [YARDS] [SETT] [for ORDER] [dregs].
fn parse_job(verb: Verb, side_name: Str, words: [Text]) -> JobRequest {
  side = parse_side(side_name)
  var rest = words, preference = Preference.even
  if rest is [.., "dregs"] {
    preference = :dregs
    rest = rest[..rest.size - 1]
  }

  var order: Int? = none
  if rest is [.., "for", number] {
    order = parse_order(number)
    rest = rest[..rest.size - 2]
  }

  (yards, stripes) = parse_yards_and_sett(verb, rest)
  design: Design = match (order, yards, stripes) {
    (some(number), _, _) => :for_order(number, yards, stripes)
    (none, some(length), some(given)) => :own(length, given)
    else => fail Mistake.usage(verb)
  }

  JobRequest { side, design, preference }
}

// Reads [YARDS] [SETT] for ORDER ...
fn parse_run(verb: Verb, side_name: Str, words: [Text]) -> RunRequest {
  side = parse_side(side_name)
  at = words.find("for") else fail Mistake.usage(verb)
  numbers = words[at + 1..].map(word => parse_order(word))
  if numbers.is_empty() { fail Mistake.usage(verb) }
  (yards, stripes) = parse_yards_and_sett(verb, words[..at])
  RunRequest { side, yards, stripes, numbers }
}

fn parse_yards_and_sett(verb: Verb, words: [Text]) -> (Yards?, Sett?) {
  var rest = words, yards: Yards? = none
  if rest is [first, ..] and not first[0].is_letter() {
    yards = parse_yards(first) else fail Mistake.bad_yards
    rest = rest[1..]
  }

  if rest.has("for") or rest.has("dregs") { fail Mistake.usage(verb) }
  (yards, if rest.is_empty() { none } else { some(parse_sett(rest.join(" "))) })
}

fn parse_yards(word: Str) -> Yards? { Yards.of(try word.to_int()) }

fn parse_sett(text: Str) -> Sett {
  sett.parse(text) catch e { fail Mistake.bad_sett(e) }
}

// With no weft, it's a true tartan, which has the same stripes both ways.
fn parse_plaid(text: Str) -> Plaid {
  (warp, weft) = text.cut('/')
  Plaid { warp: parse_sett(warp), weft: parse_sett(weft else warp) }
}
