// What `look`, `share` and `order` show.
import ../fixtures { green_and_blue }
import ../order { Buyer }
import ../plaid { Plaid }
import ../session { Game, busy_game, game_for, loom_columns, small_game }
import ../sett

// The claims take each buyer's terms from the table, so they're written out again here.
test "each buyer keeps to the terms that the player is shown" {
  (buyer, takes_remnants, needs, eye, price) = each(
    (Buyer.laird, false, 100, 6, 210),
    (Buyer.kiltmaker, false, 95, 5, 180),
    (Buyer.pipe_band, false, 91, 4, 152),
    (Buyer.tailor, false, 87, 3, 140),
    (Buyer.draper, false, 83, 2, 120),
    (Buyer.innkeeper, true, 80, 3, 112),
    (Buyer.theater, true, 74, 1, 100),
    (Buyer.quilter, true, 62, 1, 88),
  )
  var game = game_for(Plaid { warp: green_and_blue, weft: green_and_blue }, buyer)
  _ = game.say("warp left 2 for 1\nweave left 1 G6 B6\nweave left 1 G6 B6\nnext")
  row = game.answer("look").first_where(line => line.starts_with("1 ")) else ""
  expect row.words().list().join(" ")
    == "1 {buyer.title()} 2{if takes_remnants { "+" } else { "" }} GGGGGGBBBBBB the same {needs} {eye} £{price} 2 - -"
  expect game.say("order 1")
    .contains(if takes_remnants { "in any number of pieces" } else { "in one continuous piece" })
  expect game.say("sell 1 A B")
    .ends_with(if takes_remnants { "pays £{price}." } else { "not remnants." })
}

test "look lists every lot that has yarn left" {
  var game = small_game()
  expect game.say("dye G 12 G 30 R 7 G 40\nwarp left 1 G12\nlook")
    .contains("\n  G green  30 in lot 2, 40 in lot 4\n  R red    7 in lot 3\n")
}

test "the next fashion is announced two weeks ahead" {
  var game = Game.new(7)
  expect not game.say("look").contains("coming")
  expect game.say("next").contains("coming in week 4")
}

test "look shows the orders, and how well each warp would suit them" {
  var game = busy_game()
  expect game.say("next\nlook") == """
    == Week 2 of 12, with £2,938 in hand =========================================
    In fashion: none
    Orders
    #  Buyer    Yd   Warp          Weft      Need  Eye  Pays  Due    L  R
    2  quilter   5+  GGGGGGBBBBBB  the same    62    1  £220    2       C
    3  laird     2   GGGGGGBBBBBB  the same   100    6  £210    3  100  -
    Looms
      left   4 yards of GGGGGGBBBBBB to spare, 15 shifts free this week
      right  2 yards of GGGGGGGBBBBB to spare, 13 shifts free this week
             weaving piece C, 8 yards, until Monday of week 2
    Yarn, in hanks
      B blue   62 in lot 2
      G green  92 in lot 1
    Shelf
      B  1 yard  GGGGGGBBBBBB / RRRRRRRRRRRR  evenly dyed
    """
}

test "a promised piece is shown under the loom that weaves it" {
  var game = Game.new(7)
  _ = game.say("book right for 3 4 5 2")
  expect loom_columns(game.answer("look"))[..5]
    == [("-", "-"), ("", "B"), ("", "A"), ("", "C"), ("", "D")]
  _ = game.say("undo\nbook right 20 for 1 2 6")
  expect loom_columns(game.answer("look"))[..3] == [("", "C"), ("", "A"), ("-", "-")]
  _ = game.say("undo\nbook right for 7 6\ncancel A")
  expect loom_columns(game.answer("look"))[5..] == [("", "B"), ("-", "100")]
}

test "each loom shows its last piece for an order, and a held piece keeps its column" {
  var game = Game.new(7)
  _ = game.say("""
    dye R 300 K 100 G 300 W 100 Y 20
    warp left 10 for 1
    warp right 20 for 1
    weave right 1 for 2
    weave left 2 for 2
    weave right 1 for 2
    weave right for 1
    """)
  expect loom_columns(game.answer("next"))[..6]
    == [("", "D"), ("B", "C"), ("-", "-"), ("-", "-"), ("-", "-"), ("95", "95")]
}

test "the last piece is the last that was booked, though an earlier one has been cut since" {
  var game = small_game()
  _ = game.say("dye G 300 B 300\nwarp right 20 for 2\nweave right 3 for 2\nweave right 1 for 2")
  expect game.say("next\nsell 3 A").ends_with("pays £210.")
  expect loom_columns(game.answer("look"))[1] == ("", "B")
}

test "share lists the waiting orders that a warp would suit" {
  var game = small_game()
  expect game.say("share G8 B4") == """
    A warp of GGGGGGGGBBBB would suit 10 yards of orders, worth £518:
      1  tailor   5 yards  scores 91  £318  by week 2
      2  quilter  5 yards  scores 91  £200  by week 2
    """
  expect game.say("share G12").starts_with("A warp of GGGGGGGGGGGG would suit 5 yards")
  expect game.say("share 1").contains("10 yards of orders, worth £570")
  game = busy_game()
  expect game.say("share 1") == "No waiting order could be woven on GGGGGGBBBBBB."
}

test "share still lists an order whose promised pieces won't fill it" {
  piece = each("3", "R12")
  var game = small_game()
  _ = game.say(
    "dye G 300 B 300 R 60\nwarp left 20 for 1\nweave left {piece} for 2\nweave left for 1"
  )
  expect game.say("share 2") == """
    A warp of GGGGGGBBBBBB would suit 5 yards of orders, worth £220:
      2  quilter  5 yards  scores 100  £220  by week 2
    """
}

test "order sets the sample beside each loom" {
  var game = busy_game()
  lines = game.answer("order 1")
  expect lines[..3] == [
    "The sample                 On the left loom           On the right loom",
    "needs 87                   likeness 100               likeness 95",
    "GGGGGGggbbggbbggbbGGGGGG   GGGGGGggbbggbbggbbGGGGGG   GGGGGGGgbbggbbggbGGGGGGG",
  ]
  expect lines.has("The tailor wants 5 yards in one continuous piece, by Friday of week 2.")
  expect game.say("order 3") == "Order 3 isn't open."
}

test "look and share keep an order's warp apart from its weft" {
  var game = game_for(Plaid { warp: sett.parse("G6 B6"), weft: sett.parse("R4 W8") })
  _ = game.say("warp left 2 G8 B4\nwarp right 2 for 1")
  expect game.say("look")
    .contains("\n1  quilter   2+  GGGGGGBBBBBB  RRRRWWWWWWWW    62    1   £88    2  91  100\n")
  expect game.say("share 1") == """
    A warp of GGGGGGBBBBBB would suit 2 yards of orders, worth £88:
      1  quilter  2 yards  scores 100  £88  by week 2
    """
}

test "order and share take a reversed sett as the same stripes, and cover near matches" {
  var game = Game.new(7)
  _ = game.say("""
    dye R 100 K 100 G 100 W 100 B 100 Y 100
    warp left 10 W K G4 K R5
    warp right 10 B4 K2 G5 Y
    """)
  expect game.answer("order 1")[1]
    == "needs 100                  likeness 100               likeness 70"
  theater = game.answer("order 4")
  expect theater[1] == "needs 74                   likeness 66                likeness 95"
  expect theater.last_items(2) == [
    "The theater wants 12 yards in any number of pieces, by Friday of week 3.",
    "It pays up to £600. Each change of dye lot takes 1 off the score.",
  ]
  expect game.say("order 9") == "Order 9 isn't open."
  expect game.say("share B4 K2 G5 Y") == """
    A warp of BBBBKKGGGGGY would suit 38 yards of orders, worth £1,983:
      2  quilter     6 yards  scores 70  £184  by week 2
      3  kiltmaker   8 yards  scores 95  £684  by week 2
      4  theater    12 yards  scores 95  £570  by week 3
      5  innkeeper   9 yards  scores 91  £458  by week 3
      6  quilter     3 yards  scores 66   £87  by week 2
    """
  expect game.say("share Y12") == "No waiting order could be woven on YYYYYYYYYYYY."
}
