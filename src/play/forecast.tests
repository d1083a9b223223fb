// What `weave ... for` says will become of the piece.
import ../session { Game, small_game }

test "the forecast counts a change of lot, and says when a piece won't sell" {
  var game = small_game()
  _ = game.say("dye G 300 B 300 G 5\nwarp left 20 for 1\nwarp right 10 for 1")
  expect game.say("weave left for 1 dregs")
    .ends_with("The tailor will score it 97 (100 less 1 change of dye lot) and pay £339.")
  expect game.say("weave left 1 for 2")
    .ends_with("wants 5 yards, and that's only 1. Weave them the rest.")
  expect game.say("next\nweave right G12 for 3")
    .ends_with("The laird scores it 75, and needs 100. It won't sell.")
}

test "the forecast knows that a buyer won't wait for a better piece" {
  var game = small_game()
  _ = game.say("dye G 300 B 300\nwarp left 20 for 1\nweave left G7 B5 for 1")
  expect game.say("weave left for 1")
    .ends_with("The tailor will take A instead, for £332. This piece will be a remnant.")
  expect game.say("next").contains("takes 5 yards of A for order 1, scores it 95 and pays £332.")
}

test "the forecast warns of a poor piece, even if a good one is promised" {
  var game = small_game()
  _ = game.say("dye G 300 B 300\nwarp left 20 for 1\nnext\nweave left for 1")
  expect game.say("weave left B12 for 1")
    .ends_with("The tailor will take A instead, for £350. This piece will be a remnant.")
}

test "the forecast leaves out a poor piece that will have been refused by then" {
  var game = small_game()
  _ = game.say(
    "dye G 300 B 300 R 12\nwarp left 20 for 2\nweave left 1 R12 for 2\nweave left 3 G6 B6\nweave left 3 for 2"
  )
  expect game.say("warp right 9 for 2\nweave right 5 G6 B6\nweave right 2 for 2")
    .ends_with("The quilter will score it 100 and pay £220.")
  expect game.say("next")
    .contains("Piece A is refused for order 2. The quilter scores it 50, and needs 62.")
  expect game.say("next").contains("takes 2 yards of E, 3 yards of C for order 2, scores it 100")
}

test "the forecast warns of a poor piece that will be refused before a good one is finished" {
  var game = small_game()
  _ = game.say("dye G 300 B 300 R 24\nwarp left 20 for 2\nweave left 5 G6 B6\nweave left 3 for 2")
  expect game.say("warp right 2 for 2\nweave right 2 R12 for 2")
    .ends_with("The quilter scores it 50, and needs 62. It won't sell.")
  expect game.say("next")
    .contains("Piece C is refused for order 2. The quilter scores it 50, and needs 62.")
}

test "the forecast doesn't blame a piece for what's wrong with a later one" {
  var game = small_game()
  _ = game.say("dye G 300 B 300\nwarp left 20 for 1\nweave left 8 B12 for 1")
  expect game.say("warp right 3 for 1\nweave right 3 for 1")
    .ends_with("The tailor wants 5 yards, and that's only 3. It won't sell.")
  expect game.say("next")
    .contains("Order 1 is refused. The tailor wants 5 yards, and that's only 3.")
}

test "the forecast warns that the bank will close the mill before a piece is paid for" {
  var game = Game.new(7)
  _ = game.say("dye R 300 K 300 G 300 W 300" + " Y 300".repeat(6) + "\nwarp left 30 for 2")
  expect game.say("next\nnext\nweave left 12 Y12\nweave left for 9").ends_with("""
    The theater will score it 91 and pay £455.
    As things stand, the bank will close the mill on Friday of week 3.
    """)
  expect game.say("next").contains("The bank closes the mill")
}

test "the forecast promises no sale that an eleventh piece would spoil on the last Friday" {
  var game = small_game()
  _ = game.say("dye G 300 B 300 R 12\nwarp left 20 for 2\nnext\nweave left 1 R12 for 2")
  expect game.say("weave left 1 for 2\n".repeat(9)).contains("for £220.")
  expect game.say("weave left 1 for 2")
    .ends_with("The quilter scores it 50, and needs 62. It won't sell.")
  expect game.say("share 2").contains("2  quilter")
  expect game.friday()[..3] == [
    "Buyers",
    "  Piece A is refused for order 2. The quilter scores it 50, and needs 62.",
    "  Gone elsewhere: the tailor (1), the quilter (2).",
  ]
}

test "undoing an eleventh piece saves the sale that it would have spoiled" {
  var game = Game.new(7)
  _ = game.say("dye R 300 K 100 G 300 W 100 B 12\nwarp left 20 RRRRRKGGGGKW\nnext")
  poor = "The quilter scores it 50, and needs 62. It won't sell."
  expect game.say("weave left 1 BBBBBBBBBBBB for 2").ends_with(poor)

  good_yard = "weave left 1 GGGGGKGGGGKW for 2"
  for yards in 1..=5 {
    expect game.say(good_yard).ends_with("and that's only {yards}. Weave them the rest.")
  }

  expect game.say(good_yard).ends_with("The quilter will score it 100 and pay £264.")
  for _ in 0..3 {
    expect game.say(good_yard).ends_with(
      "The quilter will take B and C and D and E and F and G instead, for £264. This piece will be a remnant."
    )
  }

  expect game.say(good_yard).ends_with(poor)
  expect game.say("undo") == "Undone. You have £2,238."
  expect game.friday()[1].ends_with("1 yard of G for order 2, scores it 100 and pays £264.")
}
