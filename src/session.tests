// The helpers that tests play the game with, and the tests of what every line has in common. The
// examples of each command are in play/, and the generated seasons are in seasons.tests.
import ./command { Verb }
import ./fixtures { green_and_blue, market_of, small_market }
import ./market { Market }
import ./order { Buyer, Order }
import ./plaid { Plaid }

// A session as the tests play it. It's declared here, where it can look inside one.
pub type Game { session: Session }

pub fn Game.new(seed: Int) -> Game { Game { session: Session.new(seed) } }

pub fn Game.with_market(season: Market) -> Game { Game.with_mill(Mill.new(season)) }

pub fn Game.with_mill(works: Mill, ink: Ink = :plain) -> Game {
  Game { session: Session { mill: works, ink } }
}

pub fn Game.mill(self) -> read Mill { @session.mill }

pub fn Game.moves_to_undo(self) -> Int { @session.earlier.size }

pub fn Game.is_over(self) -> Bool { @session.is_over() }

pub fn Game.answer(edit self, line: Str) -> List<Text> { @session.answer(line) }

// Types these lines, and returns the answer to the last one.
pub fn Game.say(edit self, lines: Str) -> Text {
  var answer = List<Text>()
  for line in lines.lines() { answer = @answer(line) }
  answer.join("\n")
}

// Ends the week, and returns Friday's report from the buyers to the remnants, a line at a time.
pub fn Game.friday(edit self) -> List<Text> {
  lines = @answer("next")
  start = lines.find_where(line => line.starts_with("Buyers")) else panic("it's always printed")
  end = lines.find_where(line => line.starts_with("Wages")) else panic("it's always printed")
  lines[start..end]
}

// Returns those two sections of `look`.
pub fn Game.looms_and_yarn(edit self) -> Text {
  (_, some(rest)) = @say("look").cut_text("\nLooms\n") else panic("it's always printed")
  rest.cut_text("\nShelf").0
}

// Reads what stands under the headings L and R, for each order in this screen's table.
pub fn loom_columns(lines: [Text]) -> List<(Text, Text)> {
  top = lines.find("Orders") else return []
  end = lines.find("Looms") else panic("they follow the orders")
  left = lines[top + 1].cut_text("Due").0.size + "Due".size
  right = lines[top + 1].cut('L').0.size + "L".size
  lines[top + 2..end].map(line => {
    // Each row is read by its bytes, and the pound sign has two.
    row = line.replace("£", " ").pad_end(right)
    (copy row[left..right].trim(), copy row[right..].trim())
  })
}

pub fn small_game() -> Game { Game.with_market(small_market()) }

// The left loom finishes A for order 1 and a stray B, and the right loom starts C for order 2.
pub fn busy_game() -> Game {
  var game = small_game()
  _ = game.say("""
    dye G 300 B 250 R 12
    warp left 10 for 1
    weave left for 1
    weave left 1 R12
    warp right 10 G7 B5
    weave right 8 for 2
    """)
  game
}

// There's one order, for two yards of this sample, and plenty of every color.
pub fn game_for(sample: Plaid, buyer: Buyer = :quilter) -> Game {
  var game = Game.with_market(market_of([(buyer, 2, 2)], sample))
  _ = game.say("dye K 300 B 300 G 300 R 300 Y 300 W 300")
  game
}

test "a refused line says why, and leaves nothing to undo" {
  (line, answer) = each(
    ("dye R 5 G many", "The vat holds 1 to 300 hanks."),
    ("warp left 61 G12", "Give a length from 1 to 60 yards."),
    ("weave left 1 G13", "A stripe is 1 to 12 threads wide."),
    ("weave left 1 G6 R6", "That takes G 6 R 6 in hanks, and you're short by R 6."),
    ("weave left 16 for 1", "That loom couldn't finish it by Friday of week 2."),
    ("warp left 1 G12", "That loom still has 14 yards of warp. Weave it or cut it first."),
    ("cut right", "That loom has no warp to spare."),
    ("sell 1 A B", "The tailor wants one continuous piece, not remnants."),
    ("sell 1 A", "The tailor wants 5 yards, and that's only 3."),
    ("rag A C", "There's no piece C on the shelf."),
  )
  var game = small_game()
  _ = game.say("dye G 300 B 300\nwarp left 20 for 1\nweave left 3 G6 B6\nweave left 3 G6 B6\nnext")
  before = game
  expect game.say(line) == answer
  expect game == before
}

test "undo takes back moves one at a time, but not past Monday" {
  var game = busy_game()
  before = copy game.mill()
  expect game.say("cut left\ndye R 10\nlook\nweave left 1 R12\nundo") == "Undone. You have £2,788."
  _ = game.say("undo")
  expect game.mill() == before
  expect game.say("next\nundo") == "There's nothing to undo this week."
}

table Word | text: Str {
  left     | "left"
  for_     | "for"
  dregs    | "dregs"
  one      | "1"
  two      | "2"
  zero     | "0"
  negative | "-9223372036854775808"
  huge     | "99999999999999999999"
  half     | "G6"
  color    | "B"
  slash    | "/"
  accent   | "é"
}

test "any line gets an answer" (verb: Verb, words: List<Word>, noise: Text?) {
  var game = busy_game()
  line = ([verb.name] + words.first_items(5).map(word => word.text) + [noise else ""]).join(" ")
  expect not game.answer(line).is_empty() or game.is_over()
}
