# Notes

## Open questions
None.

## Rules that must always hold
1. A swatch shows what my warp and my weft really make where they cross.
2. A buyer judges the very yards they are handed, by their crossings and their dye lots. Nobody
   takes cloth below their standard, and nobody refuses cloth that meets it.
3. The yarn I use is exactly the thread counts times the length. None appears or vanishes.
4. An order for one continuous piece is never filled with separate remnants.
5. A sale takes just the yards that were ordered, and I keep the rest. No yard is sold twice.
6. Threading takes days, and everything woven on that warp has its stripes.
7. A command that is refused costs me nothing, and nor does `plan`.
8. If some of the finished pieces that I promised would fill the order, Friday fills it, at the best
   price that any selection of them would fetch, up to the limit of ten pieces.
9. The forecast says what Friday then does, if I leave the mill to run.
10. A run that I book and leave alone fills each of its orders for just the score and price that
    `plan` gave, unless it warned of the bank.
11. Canceling a piece never makes another job end later.
12. Work that's begun is never canceled or moved.
13. Canceling never changes the order of the yards along my warp.
14. A suggested sale never pays less than that order would if I left the mill to run.

## Other rules
The game's `help` gives the prices and the main rules. These are the finer points.

- Cloth is a 2/2 twill, a yard wide, with 480 threads a yard each way. So a hank is 40 yards of yarn.
- A swatch shows each crossing as its color's letter, and each piece of cloth is named by a letter.
- A warp loses no yarn to tying on. It's only wasted by `cut`, or by `cancel` as below.
- Likeness is the share of colors that the cloth and the sample have in common, crossing by crossing,
  whichever thread is on top. It's rounded down, and so is a price.
- A sett and its reverse count as the same stripes.
- Each extra lot of a color is one change, counted apart for the warp and the weft. Buyers don't
  compare one order with another.
- Several pieces for one order have the likeness of the worst, and their lots are counted together.
  The shortest are used first.
- A job takes each color from the smallest lot that covers it, or else from the largest lots first.
  Of two lots the same size, it takes the older.
- Cloth is cut from the end that was woven first, and the remnant keeps the piece's letter.
- Dyeing takes no time. A job takes all its yarn when it's booked.
- A job of `warp` or `weave` has to start in the week that it's booked. A run's may start later. Every
  job has to end within the season, and a piece for an order by the Friday that it's due. A job can
  only be undone in the week that it was booked.
- `warp ... for` still books the warp, but ends with a warning, if the order's length, or the warp's if
  that's less, woven straight after the threading, would end after the order is due.
- Friday shows no swatch of a piece that isn't begun.
- Only pieces that were woven `for` an order are offered on Friday. Others wait for `sell`, which can
  come no sooner than the next Monday.
- A piece that a buyer would refuse can still be woven for them, after a warning.
- A buyer takes their pieces on the first Friday that any would do, and doesn't wait for one that's on
  a loom. Those that they leave become remnants. `sell` offers just the pieces that are named.
- The simple choice, which README.md describes, wins a tie if it's among the best. Otherwise the
  fewest pieces win, and then the earliest letters: A and C before B and C, and Z before AA.
- If nothing fills the order yet, a buyer who wants one piece refuses all that are held. Any other
  judges each by itself, however many there are. One that's below their standard becomes a remnant,
  with a line under Buyers, by order and then by letter. The rest stay held, even if their lots clash.
- With more than ten pieces held, Friday makes no second try once the poor ones are refused. The rest
  wait a week, even if they would fill the order, so on its last Friday the order is lost. The
  forecast then gives the buyer's answer to all the pieces together, and says "It won't sell."
- The forecast warns if the new piece won't be used. If an order for separate pieces won't be filled,
  a new piece that's poor by itself gets its own score. Any other gets the buyer's answer to all the
  pieces that will stay held, offered together.
- The forecast also warns if the mill, left to run, would be closed by the bank with that order open.
- For an order with promised pieces, L and R each show the last booked of those that this loom weaves
  or wove, so a held piece keeps its column. A loom with none of them has a blank.
- `share` lists an order, at its full length, until the pieces promised to it would fill it. It
  doesn't ask whether a loom has the time.
- The game suggests selling only remnants, though a held piece can be sold or ragged too, with no
  warning. It leaves one out only if that order would pay more with the mill left to run. So it stays
  if the pay is equal, or the promised pieces won't fill the order, or the bank would come first.
- Orders needn't be accepted, and letting one lapse costs nothing. None arrive in the last week.
- Three tartans are in fashion at a time, and the next is announced two weeks ahead.
- Wages can put the mill in debt, and dyeing can't. When it closes, the ragman buys the shelf.
- A season isn't saved. It takes one sitting, and its seed deals the same orders again.

Runs
- `plan` works out a run, and `book` carries it out as one move for `undo`. Neither takes `dregs`.
- A run uses the loom's spare warp. If there's none, it threads the sett that's given, or else the
  first named order's warp, even if that order is left out. That's as long as was asked, or else just
  long enough, and 60 yards at most.
- Each order gets one promised piece, of its full length and its own weft. They follow the loom's
  booked work, earliest due first, and then in the order named.
- Before each job, its colors are dyed in the order K, B, G, R, Y, W. A color needs no batch if one lot
  covers it, or two if the job takes over 300 hanks of it, or three if it takes over 600.
  The batch is what this job and the later ones take, up to 300 hanks. While the store is still short
  for this job, the rest of that sum follows in further batches. It's all paid for on booking.
- Orders are tried once each, in the order named. One is kept if it and those kept before would all
  be filled, money aside. Otherwise it gets the first reason that fits: it has a piece promised, it
  doesn't suit the warp, there's too little warp, there isn't the time, or a change of dye lot would
  spoil a piece. If none is kept, there's nothing to weave, and nothing to undo.
- An order that isn't open refuses the whole line. Failing that, so does a length or a sett for a
  loom with spare warp.
- If the dyeing costs more than I have, `plan` ends with `dye`'s refusal for the whole cost, and
  `book` prints only that. A run that needs no dyeing can be booked in debt.
- A run that I can pay for warns if the bank would close the mill with one of its orders open.

Canceling
- `cancel` takes one piece off its loom, for free, as one move for `undo`. Threading can't be canceled.
- A piece is begun once any of its shifts has been worked, so one that's to start this Monday isn't.
  A piece that's begun is refused, and so is a letter that's on neither loom.
- Its weft goes back to the lots that it came from, and dyeing isn't refunded. Its yards of warp are
  spare again, even if the rest of that warp was cut off. The answer gives all the loom's spare warp.
- Spare warp lies in the order that it was threaded, and a new piece takes the earliest spare yards,
  even from both sides of another piece. Pieces that stay keep their yarn.
- If the loom is to be threaded after the piece, even with the same sett, its yards of warp are cut off
  as waste, and a second line says so.
- The loom's later jobs, threading too, move up by its shifts, and keep their letters and orders.
- Its letter isn't used again. If it was promised, the order stays open without it.
