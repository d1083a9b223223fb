import ./command { Verb }
import ./fixtures { green_and_blue, market_of, small_market }
import ./market { Market }
import ./order { Buyer, Order }
import ./plaid { Plaid }

// A session as the tests play it. It's declared here, where it can look inside one.
pub type Game { session: Session }

pub fn Game.new(seed: Int) -> Game { Game { session: Session.new(seed) } }

pub fn Game.with_market(season: Market) -> Game { Game.with_mill(Mill.new(season)) }

pub fn Game.with_mill(works: Mill, ink: Ink = :plain) -> Game {
  Game { session: Session { mill: works, ink } }
}

pub fn Game.mill(self) -> read Mill { @session.mill }

pub fn Game.moves_to_undo(self) -> Int { @session.earlier.size }

pub fn Game.is_over(self) -> Bool { @session.is_over() }

pub fn Game.answer(edit self, line: Str) -> List<Text> { @session.answer(line) }

// Types these lines, and returns the answer to the last one.
pub fn Game.say(edit self, lines: Str) -> Text {
  var answer = List<Text>()
  for line in lines.lines() { answer = @answer(line) }
  answer.join("\n")
}

// Ends the week, and returns Friday's report from the buyers to the remnants, a line at a time.
pub fn Game.friday(edit self) -> List<Text> {
  lines = @answer("next")
  start = lines.find_where(line => line.starts_with("Buyers")) else panic("it's always printed")
  end = lines.find_where(line => line.starts_with("Wages")) else panic("it's always printed")
  lines[start..end]
}

// Returns those two sections of `look`.
pub fn Game.looms_and_yarn(edit self) -> Text {
  (_, some(rest)) = @say("look").cut_text("\nLooms\n") else panic("it's always printed")
  rest.cut_text("\nShelf").0
}

// Reads what stands under the headings L and R, for each order in this screen's table.
pub fn loom_columns(lines: [Text]) -> List<(Text, Text)> {
  top = lines.find("Orders") else return []
  end = lines.find("Looms") else panic("they follow the orders")
  left = lines[top + 1].cut_text("Due").0.size + "Due".size
  right = lines[top + 1].cut('L').0.size + "L".size
  lines[top + 2..end].map(line => {
    // Each row is read by its bytes, and the pound sign has two.
    row = line.replace("£", " ").pad_end(right)
    (copy row[left..right].trim(), copy row[right..].trim())
  })
}

pub fn small_game() -> Game { Game.with_market(small_market()) }

// The left loom finishes A for order 1 and a stray B, and the right loom starts C for order 2.
pub fn busy_game() -> Game {
  var game = small_game()
  _ = game.say("""
    dye G 300 B 250 R 12
    warp left 10 for 1
    weave left for 1
    weave left 1 R12
    warp right 10 G7 B5
    weave right 8 for 2
    """)
  game
}

// There's one order, for two yards of this sample, and plenty of every color.
pub fn game_for(sample: Plaid, buyer: Buyer = :quilter) -> Game {
  var game = Game.with_market(market_of([(buyer, 2, 2)], sample))
  _ = game.say("dye K 300 B 300 G 300 R 300 Y 300 W 300")
  game
}

test "a refused line says why, and leaves nothing to undo" {
  (line, answer) = each(
    ("dye R 5 G many", "The vat holds 1 to 300 hanks."),
    ("warp left 61 G12", "Give a length from 1 to 60 yards."),
    ("weave left 1 G13", "A stripe is 1 to 12 threads wide."),
    ("weave left 1 G6 R6", "That takes G 6 R 6 in hanks, and you're short by R 6."),
    ("weave left 16 for 1", "That loom couldn't finish it by Friday of week 2."),
    ("warp left 1 G12", "That loom still has 14 yards of warp. Weave it or cut it first."),
    ("cut right", "That loom has no warp to spare."),
    ("sell 1 A B", "The tailor wants one continuous piece, not remnants."),
    ("sell 1 A", "The tailor wants 5 yards, and that's only 3."),
    ("rag A C", "There's no piece C on the shelf."),
  )
  var game = small_game()
  _ = game.say("dye G 300 B 300\nwarp left 20 for 1\nweave left 3 G6 B6\nweave left 3 G6 B6\nnext")
  before = game
  expect game.say(line) == answer
  expect game == before
}

test "undo takes back moves one at a time, but not past Monday" {
  var game = busy_game()
  before = copy game.mill()
  expect game.say("cut left\ndye R 10\nlook\nweave left 1 R12\nundo") == "Undone. You have £2,788."
  _ = game.say("undo")
  expect game.mill() == before
  expect game.say("next\nundo") == "There's nothing to undo this week."
}

test "plan sets out a run, and changes nothing" {
  var game = Game.new(7)
  expect game.say("plan left for 3 4 5 2 6 1") == """
    Thread 35 yards of BBBBBKGGGGGY, until Wednesday of week 1.
      3  kiltmaker   8 yards  scores 100  £720  Monday of week 2
      2  quilter     6 yards  scores 70   £184  Wednesday of week 2
      4  theater    12 yards  scores 91   £546  Tuesday of week 3
      5  innkeeper   9 yards  scores 87   £438  Friday of week 3
    Order 6 is left out: there isn't the time.
    Order 1 is left out: it doesn't suit the warp.
    Dye 142 black, 298 blue, 269 green, 73 yellow, 40 red, 18 white for £1,140.
    The run pays £1,888, and leaves 0 yards of warp.
    """
  expect game.say("plan left for 3 4 5 6 2 3") == """
    Thread 32 yards of BBBBBKGGGGGY, until Wednesday of week 1.
      3  kiltmaker   8 yards  scores 100  £720  Monday of week 2
      6  quilter     3 yards  scores 66    £87  Tuesday of week 2
      4  theater    12 yards  scores 91   £546  Monday of week 3
      5  innkeeper   9 yards  scores 87   £438  Thursday of week 3
    Order 2 is left out: there isn't the time.
    Dye 130 black, 283 blue, 212 green, 88 yellow, 40 red, 15 white for £1,068.
    The run pays £1,791, and leaves 0 yards of warp.
    """
  expect game.say("plan right 20 B4 K2 G5 Y for 4 5 6") == """
    Thread 20 yards of BBBBKKGGGGGY, until Wednesday of week 1.
      6  quilter   3 yards  scores 66   £87  Thursday of week 1
      4  theater  12 yards  scores 95  £570  Wednesday of week 2
    Order 5 is left out: there's too little warp.
    Dye 67 black, 176 blue, 112 green, 50 yellow, 15 white for £670.
    The run pays £657, and leaves 5 yards of warp.
    """
  expect game == Game.new(7)
}

// The red of the left loom's warp changes lot after twelve yards.
fn streaked_warp() -> Game {
  var game = Game.new(7)
  _ = game.say("dye R 60 R 40 K 100 G 200 W 50\nwarp left 20 for 1")
  game
}

test "plan leaves out an order that would put a change of lot in anyone's piece" {
  var game = streaked_warp()
  expect game.say("plan left for 1 2 6") == """
      2  quilter  6 yards  scores 100  £264  Friday of week 1
      1  laird    5 yards  scores 100  £525  Tuesday of week 2
    Order 6 is left out: a change of dye lot would spoil a piece.
    Dye 25 red for £75.
    The run pays £789, and leaves 9 yards of warp.
    """
  expect game.say("plan left for 2 6 1") == """
      2  quilter  6 yards  scores 100  £264  Friday of week 1
      6  quilter  3 yards  scores 95   £125  Monday of week 2
    Order 1 is left out: a change of dye lot would spoil a piece.
    Dye 18 yellow for £68.
    The run pays £389, and leaves 11 yards of warp.
    """
}

test "plan still sets out a run that I can't afford, and doesn't warn of the bank" {
  var game = Game.new(7)
  expect game.say("dye" + " Y 300".repeat(9) + "\nplan left for 7") == """
    Thread 15 yards of WWWKKRGGGBBW, until Wednesday of week 1.
      7  draper  15 yards  scores 100  £900  Wednesday of week 2
    Dye 30 black, 60 blue, 90 green, 60 red, 120 white for £610.
    The run pays £900, and leaves 0 yards of warp.
    That would cost £610, and you have £350.
    """
}

test "book does what plan says, and the buyers pay it" {
  var game = Game.new(7)
  planned = game.say("plan left for 3 4 5 2 6 1")
  expect game.say("book left for 3 4 5 2 6 1") == "{planned}\nBooked. You have £2,360."
  expect game.say("share 3")
    .ends_with("worth £87:\n  6  quilter  3 yards  scores 66  £87  by week 2")
  first = game.say("next")
  expect first.contains("Piece A, left loom\n6 of 8 yards so far") and not first.contains("Piece B")
  expect game.friday()[1..3] == [
    "  The quilter takes 6 yards of B for order 2, scores it 70 and pays £184.",
    "  The kiltmaker takes 8 yards of A for order 3, scores it 100 and pays £720.",
  ]
  expect game.friday()[1..3] == [
    "  The theater takes 12 yards of C for order 4, scores it 91 and pays £546.",
    "  The innkeeper takes 9 yards of D for order 5, scores it 87 and pays £438.",
  ]
}

test "a booked run is one move to undo" {
  var game = Game.new(7)
  expect game.say("book right 20 for 1 2 6").ends_with("""
    Dye 65 black, 166 green, 125 red, 34 white, 18 yellow for £658.
    The run pays £914, and leaves 6 yards of warp.
    Booked. You have £2,842.
    """)
  expect game.say("undo") == "Undone. You have £3,500."
  expect game == Game.new(7)
}

test "a run follows a full week on the spare warp, where a job by hand can't" {
  var game = Game.new(7)
  _ = game.say("dye R 250 K 100 G 250 W 50 Y 20\nwarp left 30 for 1\nweave left for 1")
  expect game.say("weave left for 6\nweave left for 2")
    == "That loom is booked for the rest of this week."
  expect game.say("book left 10 for 2")
    == "That loom still has 22 yards of warp. Weave it or cut it first."
  expect game.say("book left for 2 9") == "Order 9 isn't open."
  expect game.say("book left for 6 2") == """
      2  quilter  6 yards  scores 100  £264  Wednesday of week 2
    Order 6 is left out: it has a piece promised.
    No dyeing is needed.
    The run pays £264, and leaves 16 yards of warp.
    Booked. You have £2,580.
    """
  expect game.say("next\nnext").contains("6 yards of C for order 2, scores it 100 and pays £264.")
}

test "a second run can take the order that the first left out, and its change of lot is priced in" {
  var game = streaked_warp()
  expect game.say("book left for 1 2 6\nbook left for 6") == """
      6  quilter  3 yards  scores 94  £124  Wednesday of week 2
    Dye 18 yellow for £68.
    The run pays £124, and leaves 6 yards of warp.
    Booked. You have £2,657.
    """
  expect game.say("next\nnext")
    .contains("scores it 94 (95 less 1 change of dye lot) and pays £124.")
}

test "a run that outgrows the vat is dyed a job at a time" {
  var game = Game.new(7)
  expect game.say("book left 60 B4 K G6 Y for 4 5") == """
    Thread 60 yards of BBBBKGGGGGGY, until Wednesday of week 1.
      4  theater    12 yards  scores 91  £546  Tuesday of week 2
      5  innkeeper   9 yards  scores 87  £438  Friday of week 2
    Dye 147 black, 300 blue, 300 green, 60 green, 90 yellow, 123 blue, 12 white for £1,382.
    The run pays £984, and leaves 39 yards of warp.
    Booked. You have £2,118.
    """
  expect game.say("look").contains("Yarn, in hanks\n  B blue  60 in lot 2\nShelf")
}

test "a run that outgrows the vat uses my own two lots, and doesn't dye that color again" {
  var game = Game.new(7)
  expect game.say("dye G 300 G 100 B 300 B 100\nbook left 60 B6 G6 for 2 4") == """
    Thread 60 yards of BBBBBBGGGGGG, until Wednesday of week 1.
      2  quilter   6 yards  scores 66  £174  Friday of week 1
      4  theater  12 yards  scores 83  £498  Thursday of week 2
    Dye 36 black, 54 green, 18 white, 96 blue, 12 yellow for £466.
    The run pays £672, and leaves 42 yards of warp.
    Booked. You have £2,034.
    """
  expect game.looms_and_yarn().ends_with("hanks\n  B blue   40 in lot 4\n  G green  40 in lot 2")
}

test "two lots have to cover the whole job, and a third counts only above 600 hanks" {
  (lots, run, dyeing) = each(
    (
      "G 300 G 59 B 200 B 160",
      "60 B6 G6 for 2 4",
      "Dye 300 green, 36 black, 18 white, 96 blue, 12 yellow for £712.",
    ),
    ("G 300 G 220 G 200", "60 G12 for 2", "Dye 12 black, 54 green, 6 white for £222."),
    ("G 300 G 220 G 200", "50 G12 for 2", "Dye 300 green, 12 black, 6 white for £468."),
    ("G 300 G 220 G 200", "43 G12 for 2", "Dye 12 black, 6 white for £118."),
  )
  var game = Game.new(7)
  expect game.say("dye {lots}\nplan left {run}").lines().has(dyeing)
}

test "a refused run says why, and leaves nothing to undo" {
  nothing = """
    Order 1 is left out: there's too little warp.
    Order 7 is left out: it doesn't suit the warp.
    There's nothing to weave.
    """
  (line, answer) = each(
    ("book left for 7", "That would cost £610, and you have £350."),
    ("book left 4 for 1 7", nothing[..]),
    ("plan left 4 for 1 7", nothing[..]),
    ("plan left 20", "Write it like this: plan LOOM [YARDS] [SETT] for ORDER ..."),
    ("book middle for 1", "The looms are called left and right."),
  )
  var game = Game.new(7)
  _ = game.say("dye" + " Y 300".repeat(9))
  before = game
  expect game.say(line) == answer
  expect game == before
}

test "a run that needs no dyeing can be booked in debt, with a warning of the bank" {
  var game = Game.new(7)
  _ = game.say("""
    dye R 300 K 300 G 300 W 300 B 300 Y 300 R 300 K 300 G 300 W 300
    warp left 9 for 1
    weave left 9 W12
    warp right 25 B12
    weave right 25 Y12
    next
    """)
  expect game.say("book right for 9") == """
    Thread 10 yards of RRRRKKGGGKKW, until Friday of week 3.
      9  theater  10 yards  scores 100  £500  Wednesday of week 4
    No dyeing is needed.
    The run pays £500, and leaves 0 yards of warp.
    As things stand, the bank will close the mill on Friday of week 3.
    Booked. You have -£200.
    """
  expect loom_columns(game.answer("next"))[4] == ("", "C")
  expect game.say("next").contains("The bank closes the mill")
}

// Piece A is begun, and B, C and D wait behind it on the left loom.
fn second_monday() -> Game {
  var game = Game.new(7)
  _ = game.say("book left for 3 4 5 2\nnext")
  game
}

test "cancel is free, gives back the weft and the warp, and leaves the order open" {
  var game = second_monday()
  expect game.say("cancel D") == "Piece D is canceled. The left loom has 9 yards of warp to spare."
  expect game.mill().cash == 2160
  expect game.answer("look")
    .has(" 5  innkeeper   9+  BBBKKKGGGGYY  BBBKKKKKKKYY    80    3  £504    3  87  -")
  expect game.looms_and_yarn() == """
      left   9 yards of BBBBBKGGGGGY to spare, 0 shifts free this week
             weaving piece A, 8 yards, until Monday of week 2
             weaving piece B, 6 yards, until Wednesday of week 2
             weaving piece C, 12 yards, until Tuesday of week 3
      right  no warp to spare, 15 shifts free this week
    Yarn, in hanks
      K black   63 in lot 1
      B blue    27 in lot 2
      Y yellow  18 in lot 4
    """
  expect game.say("cancel B") == "Piece B is canceled. The left loom has 15 yards of warp to spare."
}

test "the pieces behind a canceled one are delivered sooner, for the same prices" {
  var game = second_monday()
  expect game.say("cancel b") == "Piece B is canceled. The left loom has 6 yards of warp to spare."
  expect game.friday()[1..4] == [
    "  The kiltmaker takes 8 yards of A for order 3, scores it 100 and pays £720.",
    "  The theater takes 12 yards of C for order 4, scores it 91 and pays £546.",
    "  Gone elsewhere: the quilter (2), the quilter (6), the draper (7).",
  ]
  expect game.say("look").contains("weaving piece D, 9 yards, until Wednesday of week 3")
  expect game.friday()[1]
    == "  The innkeeper takes 9 yards of D for order 5, scores it 87 and pays £438."
}

test "canceling makes room for a better order, whose piece gets a new letter" {
  var game = second_monday()
  expect game.say("plan left for 8").starts_with("Order 8 is left out: there isn't the time.")
  expect game.say("cancel C\nbook left for 8") == """
      8  theater  7 yards  scores 95  £332  Wednesday of week 3
    Dye 35 green, 14 white for £149.
    The run pays £332, and leaves 5 yards of warp.
    Booked. You have £2,011.
    """
  _ = game.say("next")
  expect game.friday()[1..3] == [
    "  The innkeeper takes 9 yards of D for order 5, scores it 87 and pays £438.",
    "  The theater takes 7 yards of E for order 8, scores it 95 and pays £332.",
  ]
}

test "a refused cancel says why, and leaves nothing to undo" {
  (line, answer) = each(
    ("cancel A", "Piece A is already begun."),
    ("cancel Q", "There's no piece Q on a loom."),
    ("cancel left", "There's no piece LEFT on a loom."),
    ("cancel", "Write it like this: cancel PIECE"),
    ("cancel C D", "Write it like this: cancel PIECE"),
  )
  var game = second_monday()
  expect game.say(line) == answer
  expect game == second_monday()
  expect not game.say("cancel \u{1b}[2J").contains("\u{1b}")
  expect game.say("next\ncancel B") == "There's no piece B on a loom."
}

test "a cancel is one move to undo" {
  var game = Game.new(7)
  _ = game.say("book right for 7 6")
  before = game
  expect game.say("cancel A")
    == "Piece A is canceled. The right loom has 15 yards of warp to spare."
  expect game.say("cancel A") == "There's no piece A on a loom."
  expect game.say("look").contains("weaving piece B, 3 yards, until Thursday of week 1")
  expect game.say("undo") == "Undone. You have £2,768."
  expect game == before
}

test "a piece that's to start this Monday morning can be canceled, and woven again" {
  var game = Game.new(7)
  expect game.say("book left for 2 1\nnext\ncancel B")
    == "Piece B is canceled. The left loom has 5 yards of warp to spare."
  expect game.say("weave left for 1") == """
    The left loom is weaving piece C, 5 yards, until Tuesday of week 2.
    Hanks used: 10 black (lot 1), 20 green (lot 2), 25 red (lot 3), 5 white (lot 4).
    The laird will score it 100 and pay £525.
    """
  expect game.friday()[1]
    == "  The laird takes 5 yards of C for order 1, scores it 100 and pays £525."
}

test "a weft from two lots goes back to both" {
  var game = Game.new(7)
  _ = game.say("dye R 130 R 20 K 60 G 160 W 40\nwarp left 20 for 1\nweave left 8 R5 K G4 K W")
  _ = game.say("cancel A")
  expect game.looms_and_yarn() == """
      left   20 yards of RRRRRKGGGGKW to spare, 6 shifts free this week
             threading 20 yards of RRRRRKGGGGKW, until Wednesday of week 1
      right  no warp to spare, 15 shifts free this week
    Yarn, in hanks
      K black  20 in lot 3
      G green  80 in lot 4
      R red    30 in lot 1, 20 in lot 2
      W white  20 in lot 5
    """
  expect game.say("weave left for 1\nnext")
    .contains("The laird takes 5 yards of B for order 1, scores it 100 and pays £525.")
}

test "a canceled piece's warp is spare again, though the rest was cut off" {
  var game = small_game()
  expect game.say("book left 20 for 1\ncut left\ncancel A")
    == "Piece A is canceled. The left loom has 5 yards of warp to spare."
}

test "a canceled piece's warp is cut off if a new one follows it, and the books show that" {
  var game = small_game()
  _ = game.say("dye G 60 B 60 R 48\nwarp left for 1\nweave left for 1\nwarp left 4 R12")
  expect game.say("cancel A") == """
    Piece A is canceled. The left loom has 4 yards of warp to spare.
    You cut off its 5 yards of warp as waste, since a new warp follows it.
    """
  expect game.looms_and_yarn().starts_with("""
      left   4 yards of RRRRRRRRRRRR to spare, 0 shifts free this week
             threading 5 yards of GGGGGGBBBBBB, until Wednesday of week 1
             threading 4 yards of RRRRRRRRRRRR, until Monday of week 2
    """)
  green = accounts.yarn_account(game.mill(), :green)
  expect (green.dyed, green.on_looms, green.cut_off, green.in_store) == (60, 0, 30, 30)
}

test "a run that's canceled from first to last pays as much when it's planned again" {
  var game = Game.new(77)
  expect game.say("book left for 1 3 5 6 7").contains("The run pays £3,708,")
  _ = game.say("cancel A\ncancel B\ncancel C\ncancel D\ncancel E")
  expect game.say("plan left for 1 3 5 6 7") == """
      7  innkeeper  13 yards  scores 91     £662  Wednesday of week 2
      1  laird       8 yards  scores 100    £840  Friday of week 2
      5  pipe band  14 yards  scores 95   £1,010  Friday of week 3
      6  tailor      5 yards  scores 87     £304  Tuesday of week 4
      3  draper     16 yards  scores 93     £892  Tuesday of week 5
    No dyeing is needed.
    The run pays £3,708, and leaves 0 yards of warp.
    """
}

test "a piece that's booked between cancels takes the earliest spare yards, and gives them back" {
  var game = Game.new(77)
  _ = game.say("book left for 1 3 5 6 7\ncancel A\ncancel C\ncancel E")
  expect game.say("plan left for 7 5 3").ends_with("pays £1,922, and leaves 13 yards of warp.")
  expect game.say("book left for 5").contains("pays £1,010, and leaves 29 yards of warp.")
  _ = game.say("cancel B\ncancel F\ncancel D\nundo\ncancel D")
  expect game.say("plan left for 1 3 5 6 7").ends_with("pays £3,708, and leaves 0 yards of warp.")
}

table Word | text: Str {
  left     | "left"
  for_     | "for"
  dregs    | "dregs"
  one      | "1"
  two      | "2"
  zero     | "0"
  negative | "-9223372036854775808"
  huge     | "99999999999999999999"
  half     | "G6"
  color    | "B"
  slash    | "/"
  accent   | "é"
}

test "any line gets an answer" (verb: Verb, words: List<Word>, noise: Text?) {
  var game = busy_game()
  line = ([verb.name] + words.first_items(5).map(word => word.text) + [noise else ""]).join(" ")
  expect not game.answer(line).is_empty() or game.is_over()
}
