# Notes

## Rules that must always hold
1. A swatch shows what my warp and my weft really make where they cross.
2. A buyer judges the very yards they are handed, by their crossings and their dye lots. Nobody
   takes cloth below their standard, and nobody refuses cloth that meets it.
3. The yarn I use is exactly the thread counts times the length. None appears or vanishes.
4. An order for one continuous piece is never filled with separate remnants.
5. A sale takes just the yards that were ordered, and I keep the rest. No yard is sold twice.
6. Threading takes days, and everything woven on that warp has its stripes.
7. A command that is refused costs me nothing, and nor does `plan`.
8. If some of the finished pieces that I promised would fill the order, Friday fills it, at the best
   price that any selection of them would fetch, up to the limit of ten pieces.
9. The forecast says what Friday then does, if I leave the mill to run.
10. A run that I book and leave alone fills each of its orders for just the score and price that
    `plan` gave, unless it warned of the bank.
11. Work that's begun is never canceled or moved. Canceling a piece never makes another job end
    later, or changes the order of the yards along my warp.
12. A suggested sale never pays less than that order would if I left the mill to run.

## Other rules
README.md and the game's `help` give the prices and the main rules. These are the finer points.

### Cloth and yarn
- Cloth is a 2/2 twill, a yard wide, with 480 threads a yard each way. So a hank is 40 yards of yarn.
- Likeness doesn't depend on which thread is on top. It's rounded down, and so is a price.
- Buyers don't compare the dye lots of one order with another's.
- A job takes each color from the smallest lot that covers it, or else from the largest lots first.
  Of two lots the same size, it takes the older.
- Cloth is cut from the end that was woven first, and the remnant keeps the piece's letter.

### Jobs
- Dyeing takes no time. A job takes all its yarn when it's booked, and none is lost to tying on.
- A job of `warp` or `weave` has to start in the week that it's booked. A run's may start later. Every
  job has to end within the season, and a piece for an order by the Friday that it's due.
- `warp ... for` ends with a warning if the order's length, or the warp's if that's less, woven
  straight after the threading, would end after the order is due. The warp is booked anyway.
- A new piece can take spare yards of warp from both sides of another piece.
- Canceling: a piece is begun once any of its shifts has been worked, so one that's to start this
  Monday isn't. Its yards of warp are spare again even if the rest of that warp was cut off, and the
  answer gives all the loom's spare warp. They're waste even if the warp that follows has the same
  sett, and a second line says so. Threading moves up as the pieces do. It's one move for `undo`.

### Friday
- Only pieces that were woven `for` an order are offered on Friday. Others wait for `sell`, which can
  come no sooner than the next Monday.
- Friday's choice: a buyer takes their pieces on the first Friday that any would do, and doesn't wait
  for one that's on a loom. Those that they leave become remnants. The simple choice wins a tie if
  it's among the best. Otherwise the fewest pieces win, and then the earliest letters: A and C before
  B and C, and Z before AA.
- If that choice is refused, a buyer who wants one piece lets go of all that are held. Any other
  judges each by itself, however many there are. One that's below their standard becomes a remnant,
  with a line under Buyers, by order and then by letter. The rest stay held until the next Friday,
  even if their lots clash, or if there were more than ten and they would now fill the order.
- The forecast: `weave ... for` books even a piece that won't sell, and ends with what will become of
  it. It warns if the piece won't be used, or if the bank would close the mill with that order open.
  If an order for separate pieces won't be filled, a new piece that's poor by itself gets its own
  score. Any other gets the buyer's answer to all the pieces that will stay held, offered together.
  If only the limit of ten loses the order, it gets their answer to all the pieces, poor ones too,
  and "It won't sell."
- Friday shows no swatch of a piece that isn't begun.

### Screens
- For an order with promised pieces, L and R each show the last booked of those that this loom weaves
  or wove, so a held piece keeps its column. A loom with none of them has a blank.
- `share` lists an order, at its full length, until the pieces promised to it would fill it, whether
  or not a loom has the time.
- The game suggests selling only remnants, though `sell` and `rag` take a held piece too, with no
  warning. It leaves a sale out only if that order would pay more with the mill left to run. So it
  stays if the pay is equal, or the promised pieces won't fill the order, or the bank would come first.

### Runs
- A run uses the loom's spare warp. If there's none, it threads the sett that's given, or else the
  first named order's warp, even if that order is left out. That's as long as was asked, or else just
  long enough, and 60 yards at most. A run can't take `dregs`.
- Its pieces follow the loom's booked work, earliest due first, and then in the order named.
- Before each job, its colors are dyed in the order K, B, G, R, Y, W. A color needs no batch if one lot
  covers it, or two if the job takes over 300 hanks of it, or three if it takes over 600.
  The batch is what this job and the later ones take, up to 300 hanks. While the store is still short
  for this job, the rest of that sum follows in further batches. It's all paid for on booking.
- Orders are tried once each, in the order named. One is kept if it and those kept before would all
  be filled, money aside. Otherwise it gets the first reason that fits: it has a piece promised, it
  doesn't suit the warp, there's too little warp, there isn't the time, or a change of dye lot would
  spoil a piece. If none is kept, there's nothing to weave, and nothing to undo.
- An order that isn't open refuses the whole line. Failing that, so does a length or a sett for a
  loom with spare warp.
- If the dyeing costs more than I have, `plan` ends with `dye`'s refusal for the whole cost, and
  `book` prints only that. A run that needs no dyeing can be booked in debt. A run that I can pay for
  warns if the bank would close the mill with one of its orders open.

### The season
- Orders needn't be accepted, and letting one lapse costs nothing. None arrive in the last week.
- Three tartans are in fashion at a time, and the next is announced two weeks ahead.
- Wages can put the mill in debt, and dyeing can't. When it closes, the ragman buys the shelf.
- A season isn't saved, so it takes one sitting.
