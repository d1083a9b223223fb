// The rules, as they're told to the player.
import ./calendar { season_weeks, shifts_a_week }
import ./command { Verb }
import ./loom { threading_days }
import ./mill
import ./screen
import ./sett { sett_size }
import ./wording { pounds }
import ./yarn

pub fn greeting(seed: Int) -> List<Text> {
  """
    THE LITTLE TARTAN MILL, season {seed}

    You have two looms and {season_weeks} weeks. A warp takes {threading_days} days to thread, and fixes the
    lengthwise stripes until it's used up. Only the weft can follow the orders.
    Start with "share 1" to see who could share order 1's warp, or type "help".
    """.lines()
    .map(line => copy line)
}

pub fn rules() -> List<Text> {
  commands = screen.columns(Verb.all.map(verb => [verb.usage, verb.purpose]))
  commands
    + """

      For example: dye B 200 G 250, warp left 30 B5 G7, weave left for 2, next.
      With "for", the order supplies the length and stripes that you leave out, and
      a piece goes to its buyer on Friday.

      Setts   A sett is {sett_size} threads, mirrored across the cloth: B4 K2 G5 Y is
              BBBBKKGGGGGY. K is black, and the others are Blue, Green, Red, Yellow
              and White. A swatch has capitals where a color crosses itself.
      Yarn    Each thread of a sett takes a hank a yard, so 10 yards of B4 K2 G5 Y
              take B 40 K 20 G 50 Y 10 for the warp, and as much again for the weft.
              A batch of up to {yarn.vat_hanks} hanks costs {pounds(mill.vat_fee)}, and {pounds(mill.hank_price)} a hank. A job uses as
              few lots as it can. End it with "dregs" to use up the smallest first.
      Looms   A loom has {shifts_a_week} shifts a week, and weaves a yard in each. Threading takes
              {threading_days * calendar.shifts_a_day}, for any length up to {yarn.longest_warp} yards. A job may run on into later weeks.
      Orders  A buyer scores cloth by how much of its crossings match their sample,
              less their Eye for each change of dye lot. Below what they Need, they
              refuse it. Otherwise they pay that percentage of the price. They want
              one continuous piece, unless there's a + after the yards. L and R are
              what each loom's warp would score with the order's own weft, or the
              letter of a promised piece. "share" also uses each order's own weft.
      Runs    "plan left for 3 4 5" gives each order one piece, earliest due first,
              after the loom's booked work. It uses the spare warp, or threads SETT
              or the first order's warp, YARDS long or just long enough. It shows
              the dyeing and the pay, and leaves out an order that can't be filled
              along with those named before it. "book" does it all, as one move.
      Cancel  "cancel D" is free until one of piece D's shifts has been worked. Its
              weft goes back to its lots, its warp is spare again, and the loom's
              later jobs move up. Its order stays open. Dyeing isn't refunded, and
              threading can't be canceled. If the loom is to be threaded after the
              piece, its yards of the old warp are cut off as waste.
      Money   Wages are {pounds(mill.weekly_wages)} a week, and the ragman pays {pounds(mill.rag_price)} a yard. Spare warp and
              yarn are worth nothing at the end. Owe over {pounds(mill.overdraft)}, and the mill closes.
      """.lines()
      .map(line => copy line)
}
