// Selling remnants, and which sales the game suggests.
import ../session { Game, small_game }

test "a remnant that would fill an order is pointed out, and sells at that price" {
  var game = small_game()
  expect game.say("dye G 24 B 24\nwarp left 2 G6 B6\nweave left 2 G6 B6\nnext")
    .ends_with("\nThe laird would pay £210 now: sell 3 A")
  expect game.say("sell 3 A")
    == "The laird takes 2 yards of A for order 3, scores it 100 and pays £210."
}

test "every remnant that would do is pointed out, and no other" {
  var game = small_game()
  _ = game.say(
    "dye G 300 B 300\nwarp left 6 G6 B6\nweave left 2 G6 B6\nweave left 2 G7 B5\nweave left 2 G6 B6"
  )
  expect game.answer("next").filter(line => line.contains("would pay"))
    == ["The laird would pay £210 now: sell 3 A", "The laird would pay £210 now: sell 3 C"]
}

test "a piece that's held for one order isn't pointed out as a remnant for another" {
  var game = small_game()
  _ = game.say("dye G 300 B 300\nwarp left 20 for 2\nweave left 3 for 2")
  expect not game.say("next").contains("would pay")
  expect game.say("weave left 2 for 2").ends_with("The quilter will score it 100 and pay £220.")
  expect not game.say("look").contains("would pay")

  // The player may still choose to sell it.
  expect game.say("sell 3 A").ends_with("pays £210.")
}

test "a sale is suggested unless the promised pieces will fill the order for more" {
  hint = "The quilter would pay £208 now: sell 2 A"
  var game = Game.new(7)
  _ = game.say("dye R 300 K 100 G 300 W 100\nwarp left 20 for 1\nweave left 6 R5 K G4 K W\nnext")
  expect game.say("weave left for 2").ends_with("and pay £264.")
  expect game.answer("look").filter(line => line.contains("would pay"))
    == ["The laird would pay £525 now: sell 1 A", "The quilter would pay £95 now: sell 6 A"]
  expect game.say("sell 2 A").ends_with("pays £208.")
  expect game.say("undo\ncancel B\nweave left 6 R5 K G4 K W for 2").ends_with("and pay £208.")
  expect game.answer("look").has(hint)
  expect game.say("undo\nweave left 3 for 2").ends_with("Weave them the rest.")
  expect game.answer("look").has(hint)
}

test "a sale is still suggested if the bank would close the mill before a better one" {
  hint = "The theater would pay £415 now: sell 9 A"
  var game = Game.new(7)
  _ = game.say("""
    dye R 300 K 300 G 300 W 300 B 300 Y 300 R 300 K 300 G 300 W 300
    warp left 40 for 1
    weave left 10 R5 K G4 K W
    next
    next
    """)

  // Buyers pay before the bank steps in, so a piece for this Friday is in time.
  expect not game.say("weave left for 9\nlook").contains(hint)
  expect game.say("undo\nweave left 14 B12\nweave left for 9\nlook").contains(hint)
}

test "sell offers just the pieces that are named, and the ragman takes what's left" {
  var game = Game.new(7)
  _ = game.say("""
    dye R 300 K 100 G 300 W 100 B 12
    warp left 6 RRRRRKGGGGKW
    warp right 6 RRRRRKGGGGKW
    weave left 3 RRRRRKGGGGKW
    weave left 2 RRRRRKGGGGKW
    weave left 1 BBBBBBBBBBBB
    weave right 6 RRRRRKGGGGKW
    """)
  expect game.answer("next").last_items(4) == [
    "The laird would pay £525 now: sell 1 D",
    "The quilter would pay £208 now: sell 2 D",
    "The quilter would pay £95 now: sell 6 A",
    "The quilter would pay £95 now: sell 6 D",
  ]
  expect game.say("sell 1 A B") == "The laird wants one continuous piece, not remnants."
  expect game.say("sell 1 A") == "The laird wants 5 yards, and that's only 3."
  expect game.say("sell 2 C D") == "The quilter scores it 50, and needs 62."
  expect game.say("sell 2 E") == "There's no piece E on the shelf."
  expect game.say("sell 1 D")
    == "The laird takes 5 yards of D for order 1, scores it 100 and pays £525."
  expect game.say("sell 1 A") == "Order 1 isn't open."
  expect game.say("sell 2 A B D")
    == "The quilter takes 1 yard of D, 2 yards of B, 3 yards of A for order 2, scores it 79 and pays £208."
  expect game.say("rag C C") == "The ragman pays £10."
  expect game.say("rag C") == "There's no piece C on the shelf."
  expect game.say("look").ends_with("Shelf: none") and game.mill().cash == 2981
}
