// Dyeing, threading and weaving by hand.
import ../session { Game, small_game }

test "dyeing, threading, weaving and cutting off" {
  var game = small_game()
  expect game.say("dye B 200 G 100")
    == "Dyed 200 blue (lot 1), 100 green (lot 2) for £400. You have £3,100."
  expect game.say("warp left 20 G6 B6")
    == "That takes B 120 G 120 in hanks, and you're short by G 20."
  expect game.say("dye G 50\nwarp left 20 G6 B6") == """
    The left loom is threading 20 yards of GGGGGGBBBBBB, until Wednesday of week 1.
    Hanks used: 120 blue (lot 1), 100 green (lot 2), 20 green (lot 3).
    The change of lot will show in the green.
    """
  expect game.say("weave left 8 G2 B10") == """
    The left loom is weaving piece A, 8 yards, until Monday of week 2.
    Hanks used: 80 blue (lot 1), 16 green (lot 3).
    """
  expect game.say("weave left 1 G12") == "That loom is booked for the rest of this week."
  expect game.say("cut left") == "You cut off 12 yards of warp as waste."
}

test "dregs uses up the smallest lot first, however the job is described" {
  verb = each("warp", "weave")
  design = each("5 G6 B6", "for 1", "5 for 1", "G6 B6 for 1", "5 G6 B6 for 1")
  var game = small_game()
  if verb == "weave" {
    _ = game.say("dye G 30 B 30\nwarp left for 1")
  } else {
    _ = game.say("dye R 1 R 1")
  }

  _ = game.say("dye G 300 B 300 G 5")
  expect game.answer("{verb} left {design}")[1] == "Hanks used: 30 blue (lot 4), 30 green (lot 3)."
  expect game.answer("undo").size == 1
  expect game.answer("{verb} left {design} dregs")[1..3] == [
    "Hanks used: 30 blue (lot 4), 25 green (lot 3), 5 green (lot 5).",
    "The change of lot will show in the green.",
  ]
}

test "a buyer notices the dregs in a warp, in the yards that have them" {
  var game = small_game()
  _ = game.say(
    "dye G 300 B 300\ndye B 5\nwarp left 20 G6 B6 dregs\nweave left for 1\nweave left for 2"
  )
  expect game.say("next").contains("scores it 97 (100 less 1 change of dye lot) and pays £339.")
  expect game.say("next").contains("5 yards of B for order 2, scores it 100 and pays £220.")
}

test "a warp for an order that couldn't be woven in time is booked, with a warning" {
  var game = Game.new(7)
  expect game.say("dye R 100 K 100 B 100 G 100 W 100\nnext\nwarp left for 7") == """
    The left loom is threading 15 yards of WWWKKRGGGBBW, until Wednesday of week 2.
    Hanks used: 30 black (lot 2), 30 blue (lot 3), 45 green (lot 4), 15 red (lot 1), 60 white (lot 5).
    That loom couldn't then weave order 7 by Friday of week 2.
    """
  expect game.say("weave left for 7") == "That loom couldn't finish it by Friday of week 2."

  // Six shifts are left, which is enough for a warp or an order of six yards.
  expect game.say("undo\nwarp left 7 for 7").ends_with("weave order 7 by Friday of week 2.")
  expect game.say("undo\nwarp left 6 for 7").ends_with("24 white (lot 5).")
  expect game.say("warp right 10 for 2").ends_with("10 white (lot 5).")
}

test "a job is refused for want of warp or yarn, and a streaked warp spoils the laird's piece" {
  var game = Game.new(7)
  expect game.say("weave left 1 RRRRRKGGGGKW") == "That loom has no warp to spare."
  expect game.say("cut left") == "That loom has no warp to spare."
  expect game.say("dye R 200 R 7 K 60 G 20 W 30\nwarp left 10 RRRRRKGGGGKW")
    == "That takes K 20 G 40 R 50 W 10 in hanks, and you're short by G 20."
  expect game.say("dye G 100\nwarp left 10 RRRRRKGGGGKW dregs") == """
    The left loom is threading 10 yards of RRRRRKGGGGKW, until Wednesday of week 1.
    Hanks used: 20 black (lot 3), 20 green (lot 4), 20 green (lot 6), 43 red (lot 1), 7 red (lot 2), 10 white (lot 5).
    The change of lot will show in the green and the red.
    """
  expect game.say("warp left 5 RRRRRKGGGGKW")
    == "That loom still has 10 yards of warp. Weave it or cut it first."
  expect game.say("weave left 11 RRRRRKGGGGKW") == "That loom has only 10 yards of warp to spare."

  spoiled = "The laird scores it 94 (100 less 1 change of dye lot), and needs 100. It won't sell."
  expect game.say("weave left 3 RRRRRKGGGGKW for 1 dregs").ends_with(spoiled)
  expect game.say("undo") == "Undone. You have £2,783."
  expect game.say("weave left 5 RRRRRKGGGGKW for 1").ends_with(spoiled)
  expect game.say("cut left") == "You cut off 5 yards of warp as waste."
  expect game.looms_and_yarn() == """
      left   no warp to spare, 1 shift free this week
             threading 10 yards of RRRRRKGGGGKW, until Wednesday of week 1
             weaving piece A, 5 yards, until Friday of week 1
      right  no warp to spare, 15 shifts free this week
    Yarn, in hanks
      K black  30 in lot 3
      G green  60 in lot 6
      R red    132 in lot 1
      W white  15 in lot 5
    """
}
