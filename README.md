# The Little Tartan Mill

A terminal game. You run a two-loom mill for twelve weeks. A warp takes three days to thread and
fixes half of every plaid that's woven on it, so you have to decide which orders can share one by
changing only the weft. Buyers take near matches to differing degrees, and notice a change of dye
lot. Each Friday prints swatches, finished lengths and the remnants nobody wanted.

## Playing

    stet build
    tmp/main --seed 7

Leave out `--seed` for a new season. Swatches are colored on a terminal, unless you add `--plain`.
Type `help` for the commands and the rules. Here's one way to begin season 7:

    share 1
    dye R 250 K 100 G 250 W 50 Y 20
    warp left 30 for 1
    weave left for 1
    weave left for 6
    next

That threads the laird's red tartan, weaves his five yards, and starts a yellow weft for the quilter
on the same warp. The right loom is yours to fill. A profit of £4,500 is a good season.

To work out several orders on one warp, try `plan right for 3 4 5 2`. It shows when each piece would
be done, what it would pay and what has to be dyed, and says why it leaves any order out. `book`,
with the same words, does it all as one move.

If a better order comes in, `cancel D` takes piece D off its loom, so long as it isn't begun. Its weft
goes back to the store, its warp is spare again, and the later jobs move up. But if the loom is to be
threaded after that piece, its yards of the old warp are cut off as waste.

On Friday, a buyer takes whichever selection of the finished pieces promised to them pays most. That
goes for up to ten pieces for one order. With more, Friday makes the simple choice: the one piece that
pays most, or all of them together if none would do by itself.

## What's proved

Swatches
- Each letter of a swatch is the thread that's on top where that warp and weft cross. Which warp and
  weft a screen asks to have drawn, and the layout and colors, are only tested.
- Cloth on a loom, on the shelf or sold is made of yarn with the stripes that it's recorded as having.

Yarn and looms
- Booking a warp or a weft on a loom takes from the store, in each color, exactly the thread count
  times the yards. Each hank comes out of the lot that it names. Choosing the lots is only tested.
- After every command, each hank that's out of its lot is in exactly one place: on a loom, on the
  shelf, with a buyer, with the ragman or cut off. Dyeing adds just the batches that were paid for.
- A loom's spare warp always lies in the order that it was threaded, whatever is booked or canceled.
  A new piece has its stripes, and takes the earliest spare yards.
- A loom does one job at a time, and takes nine shifts to thread and one for each yard. Friday takes
  off the looms just the jobs whose last shift is over.
- Only threading changes the stripes of a loom's warp.

Buyers
- Likeness is the share of colors that cloth and sample have in common, crossing by crossing, with
  each sett taken whichever way round matches better.
- Each extra lot of a color is one change, counted apart in the warp and the weft.
- Every sale is for exactly the yards ordered. Its score is the worst likeness of the pieces handed
  over, less the buyer's Eye for each change of lot in those very yards. The buyer pays that
  percentage of the order's full price.
- A buyer who wants one continuous piece refuses an offer of several, even if one of them would do.
  Pieces are never joined.
- Any other offer is accepted exactly when there's enough cloth, and the yards that would be cut from
  it, shortest piece first, meet the buyer's standard.
- A sale takes just the ordered yards off the shelf, cut from the pieces that were named. It adds its
  price to the cash, and closes the order.
- When up to ten finished pieces are held for an order and some of them would fill it, delivering
  that order makes a sale, for no less than `sell` would get for any selection of them. That Friday
  tries every open order, finds its held pieces and settles a tie by the rules is only tested.
- The simple choice is the piece that pays most, if any would do by itself, and otherwise all of them.
  That it's the one delivered above ten pieces is only tested.
- A piece that's judged by itself is found poor exactly when its score is below the buyer's standard.
  That Friday lets go of just those pieces is only tested.

Runs
- Booking a run gives just the jobs, batches, scores and prices that were planned for it. Once it's
  planned, it's refused only if it needs dyeing that costs more than the cash.
- It pays for just those batches, and takes from the store, in each color, exactly the thread counts
  times the yards of its new warp, if any, and its wefts.
- Each order that it keeps gets a piece on the loom, of its full length and its own weft, that ends by
  the Friday it's due. The piece meets the buyer's standard, and is worth just the planned price.
  That it's then held for that order, and delivered, is only tested.
- The dyeing before a job leaves enough for it, and is no more than it and the later jobs take. That
  limit ignores what's already in the store, so a run can leave yarn over. That it dyes no color that
  the store's lots cover, the exact batches, and which orders are kept, are only tested.

Canceling
- A cancel costs no cash, closes no order, and is refused only if the piece is begun or on neither
  loom.
- No other job is lost or ends later, and work that's begun stays just as it was. An order can still
  pay less, if a poorer piece now reaches its buyer first.
- The loom's later jobs keep their letters and yarn, and move up by just the canceled piece's shifts,
  never into a week that's over. That their pieces stay promised is only tested.
- The piece's weft goes back to the lots that it came from. Its yards of warp go back to their places
  in the spare warp, unless the loom is to be threaded after it. Then they're waste.
- That its letter isn't used again is only tested.

Commands
- A refused command leaves the mill as it was, and so does `plan`, or a line that can't be read. That
  a refusal or a `plan` doesn't count as a move for `undo` is only tested.
- Any line but `next` or `undo` either leaves the mill as it was, or saves it exactly for `undo`.

The proofs take each buyer's terms, and the cost of dyeing, as the code gives them. That those figures
are right is only tested. So is how a line's words become a job, a run or an offer, and all that's
printed.

## What's only tested

- Whole seasons of good and careless moves, against a plain mill (src/model.tests) that works out for
  itself which commands are refused, which lots are drawn, what's delivered on Friday, and every
  score, price and wage. The two are compared after each command. Separate books check the closing
  account of yarn.
- Each of those Fridays, and others with heaps of good and poor pieces for one order, against every
  selection that could have been sold, and for which pieces stay held.
- The forecast, as it's printed, against what becomes of that piece when the mill is left to run.
- The warning that `warp` gives for an order, against whether its piece would then be too late.
- Runs mixed with moves by hand, against the plain mill's own choice of orders, reasons and batches.
  What `plan` prints, against what `book` prints, what each buyer then pays and when the bank steps in.
- Cancels mixed with runs, cuts and moves by hand, against the plain mill and the books, with the
  forecast and `plan` checked as before.
- That a remnant's sale is suggested exactly when its order would pay no more with the mill left to
  run, and that it pays what it says and spoils no other order.
- Which orders `share` counts as waiting, and the L and R columns on Monday and in `look`.
- The swatches of `swatch`, `order` and Friday, against a plain drawing, for generated setts.
- That no two pieces have the same letters, the dealing of orders, the reading of commands, and the
  wording of what's printed.
- That a long, shared warp pays better than one for each order, with simple automatic players.

Indexes and arithmetic that aren't proved safe are checked as the program runs, and so are the rules
that a piece is at least a yard long, and that a hank only goes back to a lot of its color that has
room for it. The proofs say nothing of a command that such a check stops.
