// Working out a run with `plan`, and carrying it out with `book`.
import ../session { Game, loom_columns }

// The red of the left loom's warp changes lot after twelve yards.
fn streaked_warp() -> Game {
  var game = Game.new(7)
  _ = game.say("dye R 60 R 40 K 100 G 200 W 50\nwarp left 20 for 1")
  game
}

test "plan sets out a run, and changes nothing" {
  var game = Game.new(7)
  expect game.say("plan left for 3 4 5 2 6 1") == """
    Thread 35 yards of BBBBBKGGGGGY, until Wednesday of week 1.
      3  kiltmaker   8 yards  scores 100  £720  Monday of week 2
      2  quilter     6 yards  scores 70   £184  Wednesday of week 2
      4  theater    12 yards  scores 91   £546  Tuesday of week 3
      5  innkeeper   9 yards  scores 87   £438  Friday of week 3
    Order 6 is left out: there isn't the time.
    Order 1 is left out: it doesn't suit the warp.
    Dye 142 black, 298 blue, 269 green, 73 yellow, 40 red, 18 white for £1,140.
    The run pays £1,888, and leaves 0 yards of warp.
    """
  expect game.say("plan left for 3 4 5 6 2 3") == """
    Thread 32 yards of BBBBBKGGGGGY, until Wednesday of week 1.
      3  kiltmaker   8 yards  scores 100  £720  Monday of week 2
      6  quilter     3 yards  scores 66    £87  Tuesday of week 2
      4  theater    12 yards  scores 91   £546  Monday of week 3
      5  innkeeper   9 yards  scores 87   £438  Thursday of week 3
    Order 2 is left out: there isn't the time.
    Dye 130 black, 283 blue, 212 green, 88 yellow, 40 red, 15 white for £1,068.
    The run pays £1,791, and leaves 0 yards of warp.
    """
  expect game.say("plan right 20 B4 K2 G5 Y for 4 5 6") == """
    Thread 20 yards of BBBBKKGGGGGY, until Wednesday of week 1.
      6  quilter   3 yards  scores 66   £87  Thursday of week 1
      4  theater  12 yards  scores 95  £570  Wednesday of week 2
    Order 5 is left out: there's too little warp.
    Dye 67 black, 176 blue, 112 green, 50 yellow, 15 white for £670.
    The run pays £657, and leaves 5 yards of warp.
    """
  expect game == Game.new(7)
}

test "plan leaves out an order that would put a change of lot in anyone's piece" {
  var game = streaked_warp()
  expect game.say("plan left for 1 2 6") == """
      2  quilter  6 yards  scores 100  £264  Friday of week 1
      1  laird    5 yards  scores 100  £525  Tuesday of week 2
    Order 6 is left out: a change of dye lot would spoil a piece.
    Dye 25 red for £75.
    The run pays £789, and leaves 9 yards of warp.
    """
  expect game.say("plan left for 2 6 1") == """
      2  quilter  6 yards  scores 100  £264  Friday of week 1
      6  quilter  3 yards  scores 95   £125  Monday of week 2
    Order 1 is left out: a change of dye lot would spoil a piece.
    Dye 18 yellow for £68.
    The run pays £389, and leaves 11 yards of warp.
    """
}

test "plan still sets out a run that I can't afford, and doesn't warn of the bank" {
  var game = Game.new(7)
  expect game.say("dye" + " Y 300".repeat(9) + "\nplan left for 7") == """
    Thread 15 yards of WWWKKRGGGBBW, until Wednesday of week 1.
      7  draper  15 yards  scores 100  £900  Wednesday of week 2
    Dye 30 black, 60 blue, 90 green, 60 red, 120 white for £610.
    The run pays £900, and leaves 0 yards of warp.
    That would cost £610, and you have £350.
    """
}

test "book does what plan says, and the buyers pay it" {
  var game = Game.new(7)
  planned = game.say("plan left for 3 4 5 2 6 1")
  expect game.say("book left for 3 4 5 2 6 1") == "{planned}\nBooked. You have £2,360."
  expect game.say("share 3")
    .ends_with("worth £87:\n  6  quilter  3 yards  scores 66  £87  by week 2")
  first = game.say("next")
  expect first.contains("Piece A, left loom\n6 of 8 yards so far") and not first.contains("Piece B")
  expect game.friday()[1..3] == [
    "  The quilter takes 6 yards of B for order 2, scores it 70 and pays £184.",
    "  The kiltmaker takes 8 yards of A for order 3, scores it 100 and pays £720.",
  ]
  expect game.friday()[1..3] == [
    "  The theater takes 12 yards of C for order 4, scores it 91 and pays £546.",
    "  The innkeeper takes 9 yards of D for order 5, scores it 87 and pays £438.",
  ]
}

test "a booked run is one move to undo" {
  var game = Game.new(7)
  expect game.say("book right 20 for 1 2 6").ends_with("""
    Dye 65 black, 166 green, 125 red, 34 white, 18 yellow for £658.
    The run pays £914, and leaves 6 yards of warp.
    Booked. You have £2,842.
    """)
  expect game.say("undo") == "Undone. You have £3,500."
  expect game == Game.new(7)
}

test "a run follows a full week on the spare warp, where a job by hand can't" {
  var game = Game.new(7)
  _ = game.say("dye R 250 K 100 G 250 W 50 Y 20\nwarp left 30 for 1\nweave left for 1")
  expect game.say("weave left for 6\nweave left for 2")
    == "That loom is booked for the rest of this week."
  expect game.say("book left 10 for 2")
    == "That loom still has 22 yards of warp. Weave it or cut it first."
  expect game.say("book left for 2 9") == "Order 9 isn't open."
  expect game.say("book left for 6 2") == """
      2  quilter  6 yards  scores 100  £264  Wednesday of week 2
    Order 6 is left out: it has a piece promised.
    No dyeing is needed.
    The run pays £264, and leaves 16 yards of warp.
    Booked. You have £2,580.
    """
  expect game.say("next\nnext").contains("6 yards of C for order 2, scores it 100 and pays £264.")
}

test "a second run can take the order that the first left out, and its change of lot is priced in" {
  var game = streaked_warp()
  expect game.say("book left for 1 2 6\nbook left for 6") == """
      6  quilter  3 yards  scores 94  £124  Wednesday of week 2
    Dye 18 yellow for £68.
    The run pays £124, and leaves 6 yards of warp.
    Booked. You have £2,657.
    """
  expect game.say("next\nnext")
    .contains("scores it 94 (95 less 1 change of dye lot) and pays £124.")
}

test "a run that outgrows the vat is dyed a job at a time" {
  var game = Game.new(7)
  expect game.say("book left 60 B4 K G6 Y for 4 5") == """
    Thread 60 yards of BBBBKGGGGGGY, until Wednesday of week 1.
      4  theater    12 yards  scores 91  £546  Tuesday of week 2
      5  innkeeper   9 yards  scores 87  £438  Friday of week 2
    Dye 147 black, 300 blue, 300 green, 60 green, 90 yellow, 123 blue, 12 white for £1,382.
    The run pays £984, and leaves 39 yards of warp.
    Booked. You have £2,118.
    """
  expect game.say("look").contains("Yarn, in hanks\n  B blue  60 in lot 2\nShelf")
}

test "a run that outgrows the vat uses my own two lots, and doesn't dye that color again" {
  var game = Game.new(7)
  expect game.say("dye G 300 G 100 B 300 B 100\nbook left 60 B6 G6 for 2 4") == """
    Thread 60 yards of BBBBBBGGGGGG, until Wednesday of week 1.
      2  quilter   6 yards  scores 66  £174  Friday of week 1
      4  theater  12 yards  scores 83  £498  Thursday of week 2
    Dye 36 black, 54 green, 18 white, 96 blue, 12 yellow for £466.
    The run pays £672, and leaves 42 yards of warp.
    Booked. You have £2,034.
    """
  expect game.looms_and_yarn().ends_with("hanks\n  B blue   40 in lot 4\n  G green  40 in lot 2")
}

test "two lots have to cover the whole job, and a third counts only above 600 hanks" {
  (lots, run, dyeing) = each(
    (
      "G 300 G 59 B 200 B 160",
      "60 B6 G6 for 2 4",
      "Dye 300 green, 36 black, 18 white, 96 blue, 12 yellow for £712.",
    ),
    ("G 300 G 220 G 200", "60 G12 for 2", "Dye 12 black, 54 green, 6 white for £222."),
    ("G 300 G 220 G 200", "50 G12 for 2", "Dye 300 green, 12 black, 6 white for £468."),
    ("G 300 G 220 G 200", "43 G12 for 2", "Dye 12 black, 6 white for £118."),
  )
  var game = Game.new(7)
  expect game.say("dye {lots}\nplan left {run}").lines().has(dyeing)
}

test "a refused run says why, and leaves nothing to undo" {
  nothing = """
    Order 1 is left out: there's too little warp.
    Order 7 is left out: it doesn't suit the warp.
    There's nothing to weave.
    """
  (line, answer) = each(
    ("book left for 7", "That would cost £610, and you have £350."),
    ("book left 4 for 1 7", nothing[..]),
    ("plan left 4 for 1 7", nothing[..]),
    ("plan left 20", "Write it like this: plan LOOM [YARDS] [SETT] for ORDER ..."),
    ("book middle for 1", "The looms are called left and right."),
  )
  var game = Game.new(7)
  _ = game.say("dye" + " Y 300".repeat(9))
  before = game
  expect game.say(line) == answer
  expect game == before
}

test "a run that needs no dyeing can be booked in debt, with a warning of the bank" {
  var game = Game.new(7)
  _ = game.say("""
    dye R 300 K 300 G 300 W 300 B 300 Y 300 R 300 K 300 G 300 W 300
    warp left 9 for 1
    weave left 9 W12
    warp right 25 B12
    weave right 25 Y12
    next
    """)
  expect game.say("book right for 9") == """
    Thread 10 yards of RRRRKKGGGKKW, until Friday of week 3.
      9  theater  10 yards  scores 100  £500  Wednesday of week 4
    No dyeing is needed.
    The run pays £500, and leaves 0 yards of warp.
    As things stand, the bank will close the mill on Friday of week 3.
    Booked. You have -£200.
    """
  expect loom_columns(game.answer("next"))[4] == ("", "C")
  expect game.say("next").contains("The bank closes the mill")
}
