// Taking a piece off its loom with `cancel`.
import ../accounts
import ../session { Game, small_game }

// Piece A is begun, and B, C and D wait behind it on the left loom.
fn second_monday() -> Game {
  var game = Game.new(7)
  _ = game.say("book left for 3 4 5 2\nnext")
  game
}

test "cancel is free, gives back the weft and the warp, and leaves the order open" {
  var game = second_monday()
  expect game.say("cancel D") == "Piece D is canceled. The left loom has 9 yards of warp to spare."
  expect game.mill().cash == 2160
  expect game.answer("look")
    .has(" 5  innkeeper   9+  BBBKKKGGGGYY  BBBKKKKKKKYY    80    3  £504    3  87  -")
  expect game.looms_and_yarn() == """
      left   9 yards of BBBBBKGGGGGY to spare, 0 shifts free this week
             weaving piece A, 8 yards, until Monday of week 2
             weaving piece B, 6 yards, until Wednesday of week 2
             weaving piece C, 12 yards, until Tuesday of week 3
      right  no warp to spare, 15 shifts free this week
    Yarn, in hanks
      K black   63 in lot 1
      B blue    27 in lot 2
      Y yellow  18 in lot 4
    """
  expect game.say("cancel B") == "Piece B is canceled. The left loom has 15 yards of warp to spare."
}

test "the pieces behind a canceled one are delivered sooner, for the same prices" {
  var game = second_monday()
  expect game.say("cancel b") == "Piece B is canceled. The left loom has 6 yards of warp to spare."
  expect game.friday()[1..4] == [
    "  The kiltmaker takes 8 yards of A for order 3, scores it 100 and pays £720.",
    "  The theater takes 12 yards of C for order 4, scores it 91 and pays £546.",
    "  Gone elsewhere: the quilter (2), the quilter (6), the draper (7).",
  ]
  expect game.say("look").contains("weaving piece D, 9 yards, until Wednesday of week 3")
  expect game.friday()[1]
    == "  The innkeeper takes 9 yards of D for order 5, scores it 87 and pays £438."
}

test "canceling makes room for a better order, whose piece gets a new letter" {
  var game = second_monday()
  expect game.say("plan left for 8").starts_with("Order 8 is left out: there isn't the time.")
  expect game.say("cancel C\nbook left for 8") == """
      8  theater  7 yards  scores 95  £332  Wednesday of week 3
    Dye 35 green, 14 white for £149.
    The run pays £332, and leaves 5 yards of warp.
    Booked. You have £2,011.
    """
  _ = game.say("next")
  expect game.friday()[1..3] == [
    "  The innkeeper takes 9 yards of D for order 5, scores it 87 and pays £438.",
    "  The theater takes 7 yards of E for order 8, scores it 95 and pays £332.",
  ]
}

test "a refused cancel says why, and leaves nothing to undo" {
  (line, answer) = each(
    ("cancel A", "Piece A is already begun."),
    ("cancel Q", "There's no piece Q on a loom."),
    ("cancel left", "There's no piece LEFT on a loom."),
    ("cancel", "Write it like this: cancel PIECE"),
    ("cancel C D", "Write it like this: cancel PIECE"),
  )
  var game = second_monday()
  expect game.say(line) == answer
  expect game == second_monday()
  expect not game.say("cancel \u{1b}[2J").contains("\u{1b}")
  expect game.say("next\ncancel B") == "There's no piece B on a loom."
}

test "a cancel is one move to undo" {
  var game = Game.new(7)
  _ = game.say("book right for 7 6")
  before = game
  expect game.say("cancel A")
    == "Piece A is canceled. The right loom has 15 yards of warp to spare."
  expect game.say("cancel A") == "There's no piece A on a loom."
  expect game.say("look").contains("weaving piece B, 3 yards, until Thursday of week 1")
  expect game.say("undo") == "Undone. You have £2,768."
  expect game == before
}

test "a piece that's to start this Monday morning can be canceled, and woven again" {
  var game = Game.new(7)
  expect game.say("book left for 2 1\nnext\ncancel B")
    == "Piece B is canceled. The left loom has 5 yards of warp to spare."
  expect game.say("weave left for 1") == """
    The left loom is weaving piece C, 5 yards, until Tuesday of week 2.
    Hanks used: 10 black (lot 1), 20 green (lot 2), 25 red (lot 3), 5 white (lot 4).
    The laird will score it 100 and pay £525.
    """
  expect game.friday()[1]
    == "  The laird takes 5 yards of C for order 1, scores it 100 and pays £525."
}

test "a weft from two lots goes back to both" {
  var game = Game.new(7)
  _ = game.say("dye R 130 R 20 K 60 G 160 W 40\nwarp left 20 for 1\nweave left 8 R5 K G4 K W")
  _ = game.say("cancel A")
  expect game.looms_and_yarn() == """
      left   20 yards of RRRRRKGGGGKW to spare, 6 shifts free this week
             threading 20 yards of RRRRRKGGGGKW, until Wednesday of week 1
      right  no warp to spare, 15 shifts free this week
    Yarn, in hanks
      K black  20 in lot 3
      G green  80 in lot 4
      R red    30 in lot 1, 20 in lot 2
      W white  20 in lot 5
    """
  expect game.say("weave left for 1\nnext")
    .contains("The laird takes 5 yards of B for order 1, scores it 100 and pays £525.")
}

test "a canceled piece's warp is spare again, though the rest was cut off" {
  var game = small_game()
  expect game.say("book left 20 for 1\ncut left\ncancel A")
    == "Piece A is canceled. The left loom has 5 yards of warp to spare."
}

test "a canceled piece's warp is cut off if a new one follows it, and the books show that" {
  var game = small_game()
  _ = game.say("dye G 60 B 60 R 48\nwarp left for 1\nweave left for 1\nwarp left 4 R12")
  expect game.say("cancel A") == """
    Piece A is canceled. The left loom has 4 yards of warp to spare.
    You cut off its 5 yards of warp as waste, since a new warp follows it.
    """
  expect game.looms_and_yarn().starts_with("""
      left   4 yards of RRRRRRRRRRRR to spare, 0 shifts free this week
             threading 5 yards of GGGGGGBBBBBB, until Wednesday of week 1
             threading 4 yards of RRRRRRRRRRRR, until Monday of week 2
    """)
  green = accounts.yarn_account(game.mill(), :green)
  expect (green.dyed, green.on_looms, green.cut_off, green.in_store) == (60, 0, 30, 30)
}

test "a run that's canceled from first to last pays as much when it's planned again" {
  var game = Game.new(77)
  expect game.say("book left for 1 3 5 6 7").contains("The run pays £3,708,")
  _ = game.say("cancel A\ncancel B\ncancel C\ncancel D\ncancel E")
  expect game.say("plan left for 1 3 5 6 7") == """
      7  innkeeper  13 yards  scores 91     £662  Wednesday of week 2
      1  laird       8 yards  scores 100    £840  Friday of week 2
      5  pipe band  14 yards  scores 95   £1,010  Friday of week 3
      6  tailor      5 yards  scores 87     £304  Tuesday of week 4
      3  draper     16 yards  scores 93     £892  Tuesday of week 5
    No dyeing is needed.
    The run pays £3,708, and leaves 0 yards of warp.
    """
}

test "a piece that's booked between cancels takes the earliest spare yards, and gives them back" {
  var game = Game.new(77)
  _ = game.say("book left for 1 3 5 6 7\ncancel A\ncancel C\ncancel E")
  expect game.say("plan left for 7 5 3").ends_with("pays £1,922, and leaves 13 yards of warp.")
  expect game.say("book left for 5").contains("pays £1,010, and leaves 29 yards of warp.")
  _ = game.say("cancel B\ncancel F\ncancel D\nundo\ncancel D")
  expect game.say("plan left for 1 3 5 6 7").ends_with("pays £3,708, and leaves 0 yards of warp.")
}

test "a cancel lowers an order's pay if a poorer piece then reaches its buyer first" {
  var game = Game.new(7)
  expect game.say("""
    dye R 300 K 100 G 300 W 100
    warp left 7 RRRRRKGGGGKW
    warp right 7 RRRRRKGGGGKW
    weave left 1 GGGGGGGGGGGG
    weave left 6 RRRRRKGGGGKW for 2
    weave right 1 GGGGGGGGGGGG
    weave right 6 GGGGGKGGGGKW for 2
    """)
    .ends_with("The quilter will score it 100 and pay £264.")
  expect game.say("cancel A") == "Piece A is canceled. The left loom has 1 yard of warp to spare."
  expect game.friday()[1]
    == "  The quilter takes 6 yards of B for order 2, scores it 79 and pays £208."
}

test "the warp that a cancel wastes between two runs is in the season's closing account" {
  var game = Game.new(7)
  expect game.say("book left for 2\nbook left 20 for 4\ncancel A") == """
    Piece A is canceled. The left loom has 8 yards of warp to spare.
    You cut off its 6 yards of warp as waste, since a new warp follows it.
    """
  _ = game.say("next\n".repeat(11) + "dye G 120\nwarp right 7 GGGGGGGGGGGG")
  expect game.say("weave right 7 BBBBBBBBBBBB") == "The season would be over before that was done."
  expect game.say("next").ends_with("""
              Dyed  Sold  Rags  On looms  Cut off  In store
      black     88    48     0        16       12        12
      blue     176   144     0        32        0         0
      green    278    48     0       116       24        90
      red       30     0     0         0       30         0
      yellow    32    24     0         8        0         0
      white     44    24     0         8        6         6
    You filled 1 of 50 orders with 12 yards, and the ragman had 0.
    You end with £552, a loss of £2,948.
    The moths did better out of it than you did.
    """)
}
