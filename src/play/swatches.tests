// The swatches that each command draws.
import ../drawing
import ../fixtures { green_and_blue }
import ../plaid { Plaid }
import ../session { Game, busy_game, game_for, small_game }
import ../sett { Sett }

test "swatch draws any warp crossed with any weft" (warp: Sett, weft: Sett) {
  var game = small_game()
  expect game.answer("swatch {warp.letters()} / {weft.letters()}")
    == drawing.rows(warp, weft, 72, 24)
  expect game.answer("swatch {warp.letters()}") == drawing.rows(warp, warp, 72, 24)
}

test "order draws the buyer's own sample, and its weft on each loom's warp" (
  sample: Plaid,
  left: Sett,
  right: Sett,
) {
  var game = game_for(sample)
  _ = game.say("warp left 1 {left.letters()}\nwarp right 1 {right.letters()}")
  lines = game.answer("order 1")
  expect drawing.card_titled(lines, "The sample")
    == drawing.card("needs 62", sample.warp, sample.weft)
  for (side, warp) in [("left", left), ("right", right)] {
    likeness = Plaid { warp, weft: sample.weft }.likeness(sample)
    expect drawing.card_titled(lines, "On the {side} loom")
      == drawing.card("likeness {likeness}", warp, sample.weft)
  }
}

test "Friday draws each piece from its loom's warp and its own weft" (
  sample: Plaid,
  warp: Sett,
  wefts: [Sett; 3],
) {
  var game = game_for(sample)
  _ = game.say("""
    warp left 9 for 1
    warp right 3 {warp.letters()}
    weave left for 1
    weave right 1 {wefts[0].letters()}
    weave right {wefts[1].letters()} for 1
    weave left 7 {wefts[2].letters()}
    """)
  lines = game.answer("next")
  expect drawing.card_titled(lines, "Piece A, left")
    == drawing.card("2 yards", sample.warp, sample.weft)
  expect drawing.card_titled(lines, "Piece B, right") == drawing.card("1 yard", warp, wefts[0])
  expect drawing.card_titled(lines, "Piece C, right") == drawing.card("2 yards", warp, wefts[1])
  expect drawing.card_titled(lines, "Piece D, left")
    == drawing.card("4 of 7 yards so far", sample.warp, wefts[2])
  expect drawing.card_titled(game.answer("next"), "Piece D, left")
    == drawing.card("7 yards", sample.warp, wefts[2])
}

test "Friday shows no swatch of a piece that isn't begun, even if it's next on the loom" {
  var game = small_game()
  _ = game.say("dye G 300 B 300\nwarp left 25 G6 B6\nweave left 6 G6 B6")
  var works = copy game.mill()
  for yards in [14, 2, 1] {
    _ = works.weave(:left, green_and_blue, yards, :even, :when_free)
  }

  game = Game.with_mill(works)

  for begun in ["A", "BC", "CD"] {
    report = game.say("next")
    for label in "ABCD".chars {
      expect report.contains("Piece {label}, left loom") == begun.contains("{label}")
    }
  }
}

test "Friday's swatches and an order's are colored too" {
  var game = Game.with_mill(busy_game().mill(), :colored)
  expect game.answer(each("order 1", "next")).count(line => line.starts_with("\u{1b}[48;5;28;")) > 0
}
