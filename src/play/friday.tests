// Which pieces each buyer takes or lets go of on Friday, and how that's reported.
import ../fixtures { market_of }
import ../session { Game, busy_game, small_game }

// Order 2 is the quilter's, for 6 yards by week 2, and both looms have its warp.
fn season_seven() -> Game {
  var game = Game.new(7)
  _ = game.say("dye R 300 K 100 G 300 W 100 B 100\nwarp left 20 for 1\nwarp right 8 for 1")
  game
}

test "a poor piece is left out of an order that the good ones fill, even on its last Friday" {
  var game = season_seven()
  if each(false, true) { _ = game.say("next") }
  _ = game.say("weave left 1 B12 for 2\nweave left 3 for 2")
  forecast = game.say("weave right 3 for 2")
  expect game.friday().filter(line => not line.contains("Gone elsewhere")) == [
    "Buyers",
    "  The quilter takes 3 yards of B, 3 yards of C for order 2, scores it 100 and pays £264.",
    "Remnants nobody wanted",
    "  A  1 yard  RRRRRKGGGGKW / BBBBBBBBBBBB  evenly dyed",
  ]
  expect forecast.ends_with("The quilter will score it 100 and pay £264.")
}

test "two perfect halves are delivered in place of a whole piece that would only do" {
  var game = season_seven()
  _ = game.say("weave left 6 R5 K G4 K W for 2\nweave right 3 for 2")
  forecast = game.say("weave right 3 for 2")
  expect game.friday() == [
    "Buyers",
    "  The quilter takes 3 yards of B, 3 yards of C for order 2, scores it 100 and pays £264.",
    "Remnants nobody wanted",
    "  A  6 yards  RRRRRKGGGGKW / RRRRRKGGGGKW  evenly dyed",
  ]
  expect forecast.ends_with("The quilter will score it 100 and pay £264.")
}

test "a poor piece is refused by itself, and a good one waits for the rest" {
  var game = season_seven()
  poor = game.say("weave left 1 B12 for 2")
  good = game.say("weave left 3 for 2")
  expect game.friday() == [
    "Buyers",
    "  Piece A is refused for order 2. The quilter scores it 50, and needs 62.",
    "Waiting for more",
    "  B  3 yards  RRRRRKGGGGKW / GGGGGKGGGGKW  evenly dyed  held for order 2",
    "Remnants nobody wanted",
    "  A  1 yard  RRRRRKGGGGKW / BBBBBBBBBBBB  evenly dyed",
  ]
  expect poor.ends_with("The quilter scores it 50, and needs 62. It won't sell.")
  expect good.ends_with("The quilter wants 6 yards, and that's only 3. Weave them the rest.")
  expect game.say("weave left 3 for 2").ends_with("The quilter will score it 100 and pay £264.")
  expect game.friday()[1]
    == "  The quilter takes 3 yards of B, 3 yards of C for order 2, scores it 100 and pays £264."
}

test "pieces whose dye lots clash stay held, since a later piece may go with one of them" {
  var game = Game.new(7)
  _ = game.say("dye R 300 K 100 G 300 W 100 B 27 B 27\nwarp left 20 for 1")
  expect game.say("weave left 3 B5 K B4 K W for 2")
    .ends_with("The quilter wants 6 yards, and that's only 3. Weave them the rest.")
  expect game.say("weave left 3 B5 K B4 K W for 2").ends_with(
    "The quilter scores it 61 (62 less 1 change of dye lot), and needs 62. It won't sell."
  )
  expect game.friday() == [
    "Buyers: none",
    "Waiting for more",
    "  A  3 yards  RRRRRKGGGGKW / BBBBBKBBBBKW  evenly dyed  held for order 2",
    "  B  3 yards  RRRRRKGGGGKW / BBBBBKBBBBKW  evenly dyed  held for order 2",
    "Remnants nobody wanted: none",
  ]
  expect game.say("weave left 3 for 2").ends_with("The quilter will score it 62 and pay £163.")
  expect game.friday()[1]
    == "  The quilter takes 3 yards of A, 3 yards of C for order 2, scores it 62 and pays £163."
}

test "each poor piece gets its own score, and its own line in the order of the letters" {
  var game = small_game()
  _ = game.say("dye G 300 B 300 R 100\nwarp left 5 for 2\nwarp right 5 for 2")
  expect game.say("weave right 1 R12 for 2").ends_with("scores it 50, and needs 62. It won't sell.")
  expect game.say("weave left 2 G R11 for 2")
    .ends_with("scores it 54, and needs 62. It won't sell.")
  expect game.say("weave left 3 for 2").ends_with("and that's only 3. Weave them the rest.")
  expect game.friday()[..4] == [
    "Buyers",
    "  Piece A is refused for order 2. The quilter scores it 50, and needs 62.",
    "  Piece B is refused for order 2. The quilter scores it 54, and needs 62.",
    "Waiting for more",
  ]
}

test "among eleven pieces a poor one is still refused by itself, and the rest wait a week" {
  var game = small_game()
  _ = game.say(
    "dye G 300 B 300 R 12\nwarp left 6 for 2\nwarp right 6 for 2\nweave left 1 R12 for 2"
  )
  expect game.say("weave left 1 for 2\nweave right 1 for 2\n".repeat(5)).ends_with(
    "The quilter will take B and D and F and H and J instead, for £220. This piece will be a remnant."
  )
  expect game.friday()[..3] == [
    "Buyers",
    "  Piece A is refused for order 2. The quilter scores it 50, and needs 62.",
    "Waiting for more",
  ]
  expect game.friday()[1].ends_with("1 yard of J for order 2, scores it 100 and pays £220.")
}

test "a piece from another dye lot is left out, if the others are enough" {
  var game = Game.new(7)
  _ = game.say("dye R 300 K 100 G 300 W 100 G 9\nwarp left 20 for 1\nwarp right 8 for 1")
  expect game.say("weave left 1 for 2\nweave left 3 for 2")
    .ends_with("The quilter wants 6 yards, and that's only 4. Weave them the rest.")
  expect game.say("weave right 3 for 2").ends_with("The quilter will score it 100 and pay £264.")
  expect game.friday()[1]
    == "  The quilter takes 3 yards of B, 3 yards of C for order 2, scores it 100 and pays £264."
}

test "if all the pieces together pay as much as any, the shortest are used up" {
  var game = season_seven()
  _ = game.say("weave left 2 for 2\nweave left 2 for 2\nweave right 5 for 2")
  expect game.friday() == [
    "Buyers",
    "  The quilter takes 2 yards of A, 2 yards of B, 2 yards of C for order 2, scores it 100 and pays £264.",
    "Remnants nobody wanted",
    "  C  3 yards  RRRRRKGGGGKW / GGGGGKGGGGKW  evenly dyed",
  ]
}

test "a buyer doesn't wait for a piece that would make a better selection" {
  var game = season_seven()
  _ = game.say("weave left 6 R5 K G4 K W for 2\nweave right 3 for 2")
  expect game.say("weave right 4 for 2")
    .ends_with("The quilter will take A instead, for £208. This piece will be a remnant.")
  expect game.friday()[1]
    == "  The quilter takes 6 yards of A for order 2, scores it 79 and pays £208."
}

test "a buyer who wants one piece refuses good short ones all together" {
  var game = season_seven()
  expect game.say("weave left 3 for 1")
    .ends_with("The laird wants 5 yards, and that's only 3. It won't sell.")
  expect game.say("weave left 2 for 1")
    .ends_with("The laird wants one continuous piece, not remnants. It won't sell.")
  expect game.friday() == [
    "Buyers",
    "  Order 1 is refused. The laird wants one continuous piece, not remnants.",
    "Remnants nobody wanted",
    "  A  3 yards  RRRRRKGGGGKW / RRRRRKGGGGKW  evenly dyed",
    "  B  2 yards  RRRRRKGGGGKW / RRRRRKGGGGKW  evenly dyed",
  ]
}

test "Friday shows swatches, finished lengths, sales and remnants" {
  var game = busy_game()
  expect game.say("next").cut_text("\n\n== Week 2").0 == """
    == Friday of week 1 ==========================================================
    Piece A, left loom         Piece B, left loom         Piece C, right loom
    5 yards                    1 yard                     6 of 8 yards so far
    GGGGGGggbbggbbggbbGGGGGG   ggrrggrrbbrrbbrrbbrrggrr   GGGGGGGgbbggbbggbGGGGGGG
    GGGGGGgbbggbbggbbgGGGGGG   grrggrrbbrrbbrrbbrrggrrg   GGGGGGGbbggbbggbbGGGGGGG
    GGGGGGbbggbbggbbggGGGGGG   rrggrrbbrrbbrrbbrrggrrgg   GGGGGGGbggbbggbbgGGGGGGG
    GGGGGGbggbbggbbggbGGGGGG   rggrrgbrrbbrrbbrrbgrrggr   GGGGGGGggbbggbbggGGGGGGG
    GGGGGGggbbggbbggbbGGGGGG   ggrrggrrbbrrbbrrbbrrggrr   GGGGGGGgbbggbbggbGGGGGGG
    GGGGGGgbbggbbggbbgGGGGGG   grrggrrbbrrbbrrbbrrggrrg   GGGGGGGbbggbbggbbGGGGGGG
    bbggbbBBBBBBBBBBBBggbbgg   rrggrrbbrrbbrrbbrrggrrgg   bbggbbgBBBBBBBBBBbggbbgg
    bggbbgBBBBBBBBBBBBgbbggb   rggrrgbrrbbrrbbrrbgrrggr   bggbbggBBBBBBBBBBggbbggb
    ggbbggBBBBBBBBBBBBbbggbb   ggrrggrrbbrrbbrrbbrrggrr   ggbbggbBBBBBBBBBBgbbggbb
    gbbggbBBBBBBBBBBBBbggbbg   grrggrrbbrrbbrrbbrrggrrg   gbbggbbBBBBBBBBBBbbggbbg
    bbggbbBBBBBBBBBBBBggbbgg   rrggrrbbrrbbrrbbrrggrrgg   bbggbbgBBBBBBBBBBbggbbgg
    bggbbgBBBBBBBBBBBBgbbggb   rggrrgbrrbbrrbbrrbgrrggr   bggbbggBBBBBBBBBBggbbggb
    warp GGGGGGBBBBBB          warp GGGGGGBBBBBB          warp GGGGGGGBBBBB
    weft GGGGGGBBBBBB          weft RRRRRRRRRRRR          weft GGGGGGBBBBBB

    Finished
      left   threaded with 10 yards of GGGGGGBBBBBB
      left   piece A, 5 yards, evenly dyed
      left   piece B, 1 yard, evenly dyed
      right  threaded with 10 yards of GGGGGGGBBBBB
    Buyers
      The tailor takes 5 yards of A for order 1, scores it 100 and pays £350.
    Remnants nobody wanted
      B  1 yard  GGGGGGBBBBBB / RRRRRRRRRRRR  evenly dyed
    Wages were £200.
    """
}

test "a crowded Friday leaves out no swatch, length, sale or remnant" {
  var game = Game.with_market(market_of([
    (:innkeeper, 3, 1),
    (:quilter, 4, 2),
    (:laird, 1, 1),
    (:draper, 9, 1),
  ]))
  _ = game.say("""
    dye G 300 B 300 G 2 R 12
    warp left 6 for 1
    warp right 6 for 1
    weave left 1 for 1
    weave left 1 for 1 dregs
    weave right 1 for 1
    weave left 2 for 2
    weave left 1 R12
    weave right 1 G7 B5 for 3
    weave right 3 B12
    """)
  lines = game.answer("next")
  for label in "ABCDEFG".chars {
    expect lines.count(line => line.contains("Piece {label}, ")) == 1
  }

  expect lines.join("\n").cut_text("\n\nFinished\n").1?.cut_text("\nWages").0 == """
      left   threaded with 6 yards of GGGGGGBBBBBB
      left   piece A, 1 yard, evenly dyed
      left   piece B, 1 yard, 1 change of lot
      left   piece D, 2 yards, evenly dyed
      left   piece E, 1 yard, evenly dyed
      right  threaded with 6 yards of GGGGGGBBBBBB
      right  piece C, 1 yard, evenly dyed
      right  piece F, 1 yard, evenly dyed
      right  piece G, 3 yards, evenly dyed
    Buyers
      The innkeeper takes 1 yard of A, 1 yard of B, 1 yard of C for order 1, scores it 97 (100 less 1 change of dye lot) and pays £162.
      Order 3 is refused. The laird scores it 95, and needs 100.
      Gone elsewhere: the laird (3), the draper (4).
    Waiting for more
      D  2 yards  GGGGGGBBBBBB / GGGGGGBBBBBB  evenly dyed  held for order 2
    Remnants nobody wanted
      E  1 yard   GGGGGGBBBBBB / RRRRRRRRRRRR  evenly dyed
      F  1 yard   GGGGGGBBBBBB / GGGGGGGBBBBB  evenly dyed
      G  3 yards  GGGGGGBBBBBB / BBBBBBBBBBBB  evenly dyed
    """
}
