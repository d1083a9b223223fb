// The end of a season, and the bank.
import ../session { Game, busy_game, small_game }

test "the season ends after twelve weeks, with the remnants sold and the yarn accounted for" {
  var game = busy_game()
  _ = game.say("cut left")
  expect game.say("next\n".repeat(12)).cut_text("Wages were £200.\n").1 == """
    The ragman pays £40.

    == The season is over ========================================================
    Where the yarn went, in hanks
             Dyed  Sold  Rags  On looms  Cut off  In store
      blue    250   115    39        10       24        62
      green   300   125    45        14       24        92
      red      12     0    12         0        0         0
    You filled 2 of 3 orders with 10 yards, and the ragman had 4.
    You end with £987, a loss of £2,513.
    The moths did better out of it than you did.
    """
  expect game.is_over()
}

test "the bank lends for wages, up to its limit, and not for dye" {
  var game = small_game()
  _ = game.say("dye" + " W 250".repeat(11) + " W 50\nnext\nnext\nnext")
  expect game.say("dye W 1") == "That would cost £51, and you have -£500."
  expect game.say("next").contains("The bank closes the mill")
  expect game.is_over()
}

test "a closed mill stays closed, even if its rags bring the debt back within the limit" {
  var game = small_game()
  _ = game.say("dye" + " W 250".repeat(11) + " W 55\nwarp left 1 W12\nweave left 1 W12\nnext\nnext")
  closing = game.say("next")
  expect closing.contains("The bank closes the mill") and closing.contains("You end with -£495")
}

test "a whole season of runs ends with a profit, and with nearly all its yarn sold" {
  weeks = [
    ("book left for 3 5 4 2\nbook right for 7 6", 1428),
    ("book right for 10 8", 2488),
    ("book left for 13 12 15", 2970),
    ("book right for 16 17 18", 2787),
    ("book left for 19 20 21 23 22", 3069),
    ("book right for 28 24", 3799),
    ("", 4561),
    ("book right for 29 35", 5869),
    ("book left for 37 34 40 39 33", 5187),
    ("book right for 46 38 43", 5130),
    ("", 7229),
  ]
  var game = Game.new(7)
  for (moves, cash_after_friday) in weeks {
    _ = game.say("{moves}\nnext")
    expect game.mill().cash == cash_after_friday
  }

  expect game.say("next").ends_with("""
              Dyed  Sold  Rags  On looms  Cut off  In store
      black    913   913     0         0        0         0
      blue    1196  1196     0         0        0         0
      green   1717  1713     0         0        0         4
      red     1231  1231     0         0        0         0
      yellow   310   310     0         0        0         0
      white    733   709     0         0        0        24
    You filled 31 of 50 orders with 253 yards, and the ragman had 0.
    You end with £8,022, a profit of £4,522.
    Tailors two glens away ask for your cloth by name.
    """)
}
