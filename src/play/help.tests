// What the game tells a player who asks for help, or whose line can't be read.
import ../session { Game }

test "help lists the commands, the prices and the main rules" {
  var game = Game.new(7)
  expect game.say("help") == """
      dye COLOR HANKS ...                     dye a batch of each color
      warp LOOM [YARDS] [SETT] [for ORDER]    thread the left or right loom
      weave LOOM [YARDS] [SETT] [for ORDER]   weave a piece with this weft
      plan LOOM [YARDS] [SETT] for ORDER ...  work out a run of orders on one warp
      book LOOM [YARDS] [SETT] for ORDER ...  dye, thread and weave that run
      cancel PIECE                            drop a piece that isn't begun
      cut LOOM                                throw away what's left of a warp
      sell ORDER PIECE ...                    offer cloth from the shelf to a buyer
      rag PIECE ...                           sell remnants to the ragman
      undo                                    take back this week's last move
      next                                    run the looms until Friday night
      look                                    show the orders, looms, yarn and shelf
      order NUMBER                            compare a sample with each loom
      share SETT, or share ORDER              see which orders could share a warp
      swatch WARP [/ WEFT]                    draw how two setts would cross
      help                                    list the commands
      quit                                    leave the mill

    For example: dye B 200 G 250, warp left 30 B5 G7, weave left for 2, next.
    With "for", the order supplies the length and stripes that you leave out, and
    a piece goes to its buyer on Friday.

    Setts   A sett is 12 threads, mirrored across the cloth: B4 K2 G5 Y is
            BBBBKKGGGGGY. K is black, and the others are Blue, Green, Red, Yellow
            and White. A swatch has capitals where a color crosses itself.
    Yarn    Each thread of a sett takes a hank a yard, so 10 yards of B4 K2 G5 Y
            take B 40 K 20 G 50 Y 10 for the warp, and as much again for the weft.
            A batch of up to 300 hanks costs £50, and £1 a hank. A job uses as
            few lots as it can. End it with "dregs" to use up the smallest first.
    Looms   A loom has 15 shifts a week, and weaves a yard in each. Threading takes
            9, for any length up to 60 yards. A job may run on into later weeks.
    Orders  A buyer scores cloth by how much of its crossings match their sample,
            less their Eye for each change of dye lot. Below what they Need, they
            refuse it. Otherwise they pay that percentage of the price. They want
            one continuous piece, unless there's a + after the yards. L and R are
            what each loom's warp would score with the order's own weft, or the
            letter of a promised piece. "share" also uses each order's own weft.
    Runs    "plan left for 3 4 5" gives each order one piece, earliest due first,
            after the loom's booked work. It uses the spare warp, or threads SETT
            or the first order's warp, YARDS long or just long enough. It shows
            the dyeing and the pay, and leaves out an order that can't be filled
            along with those named before it. "book" does it all, as one move.
    Cancel  "cancel D" is free until one of piece D's shifts has been worked. Its
            weft goes back to its lots, its warp is spare again, and the loom's
            later jobs move up. Its order stays open. Dyeing isn't refunded, and
            threading can't be canceled. If the loom is to be threaded after the
            piece, its yards of the old warp are cut off as waste.
    Money   Wages are £200 a week, and the ragman pays £10 a yard. Spare warp and
            yarn are worth nothing at the end. Owe over £500, and the mill closes.
    """
}

test "a line that can't be read says what's wrong with it" {
  (line, answer) = each(
    ("dance", "That isn't a command. Type help to see them all."),
    ("dye R 301", "The vat holds 1 to 300 hanks."),
    (
      "dye mauve 5",
      "The colors are K (black), B (blue), G (green), R (red), Y (yellow), W (white).",
    ),
    ("warp left 61 G12", "Give a length from 1 to 60 yards."),
    (
      "warp left G12",
      "Give a length and a sett, as in warp left 10 G6 B6, or say which order it's for.",
    ),
    ("swatch G5 X7", "Write stripes like G4 K2 B6, in the colors K, B, G, R, Y and W."),
    ("swatch G13", "A stripe is 1 to 12 threads wide."),
    ("swatch G5", "A sett has 12 threads, and that one has 5."),
    ("cut middle", "The looms are called left and right."),
    ("sell A 1", "Name an order by its number."),
  )
  var game = Game.new(7)
  expect game.say(line) == answer
}
