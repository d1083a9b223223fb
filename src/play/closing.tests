// The end of a season, and the bank.
import ../session { busy_game, small_game }

test "the season ends after twelve weeks, with the remnants sold and the yarn accounted for" {
  var game = busy_game()
  _ = game.say("cut left")
  expect game.say("next\n".repeat(12)).cut_text("Wages were £200.\n").1 == """
    The ragman pays £40.

    == The season is over ========================================================
    Where the yarn went, in hanks
             Dyed  Sold  Rags  On looms  Cut off  In store
      blue    250   115    39        10       24        62
      green   300   125    45        14       24        92
      red      12     0    12         0        0         0
    You filled 2 of 3 orders with 10 yards, and the ragman had 4.
    You end with £987, a loss of £2,513.
    The moths did better out of it than you did.
    """
  expect game.is_over()
}

test "the bank lends for wages, up to its limit, and not for dye" {
  var game = small_game()
  _ = game.say("dye" + " W 250".repeat(11) + " W 50\nnext\nnext\nnext")
  expect game.say("dye W 1") == "That would cost £51, and you have -£500."
  expect game.say("next").contains("The bank closes the mill")
  expect game.is_over()
}

test "a closed mill stays closed, even if its rags bring the debt back within the limit" {
  var game = small_game()
  _ = game.say("dye" + " W 250".repeat(11) + " W 55\nwarp left 1 W12\nweave left 1 W12\nnext\nnext")
  closing = game.say("next")
  expect closing.contains("The bank closes the mill") and closing.contains("You end with -£495")
}
