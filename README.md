# The Little Tartan Mill

This is a game about planning ahead, which you play by typing lines in a terminal. You run a mill
with two looms for a season of twelve weeks, and try to make a profit by weaving tartan to order.

Cloth is made of two sets of threads that cross. The **warp** runs lengthwise. It takes three days to
thread onto a loom, and its stripes are then fixed until it's used up or cut off. The **weft** runs
crosswise, and can be different for each piece. So the puzzle is to choose a warp that several orders
can share, by changing only the weft.

A **sett** is the sequence of stripes in a warp or a weft. It has twelve threads, each written as a
letter: K for black, and B, G, R, Y and W for blue, green, red, yellow and white. You can type
`RRRRRKGGGGKW` as `R5 K G4 K W`.

Yarn is counted in hanks. A **hank** is what one thread of a sett takes for one yard of cloth, so a
yard takes twelve hanks of warp and twelve of weft. Each batch of yarn that you dye is a **dye lot**.
No two lots are quite the same shade, and buyers notice where a color changes from one to another.

## How to play

Build the game and start a season like this:

    stet build
    tmp/main --seed 7

The same seed always deals the same orders, and without `--seed` you get a new season. Type `help`
for all the commands, the prices and the main rules. The game draws cloth as a swatch, with a letter
for each crossing. Swatches are colored on a terminal, unless you add `--plain`.

Each Monday shows the open orders. You dye yarn, give the looms their jobs, and type `next` to run
them until Friday. Until then, `undo` takes back the week's moves one at a time. Friday shows the
swatches, the finished lengths, what the buyers paid, and the remnants that nobody wanted.

A buyer scores cloth out of 100 by its likeness to their sample, and takes off some points (their
Eye) for each change of dye lot. They refuse a score below their standard (their Need). Otherwise
they pay that percentage of the price. Most want one continuous piece, but an order with a `+` after
its yards can be made up of several.

### An example

These commands play the first week of season 7. You can also type the lines one at a time.

    tmp/main --seed 7 <<'MOVES'
    share 1
    dye R 250 K 100 G 250 W 50 Y 20
    warp left 30 for 1
    weave left for 1
    weave left for 6
    book right for 3 4 5 2
    next
    MOVES

`share 1` lists the orders that could share the warp of order 1:

    A warp of RRRRRKGGGGKW would suit 14 yards of orders, worth £914:
      1  laird    5 yards  scores 100  £525  by week 3
      2  quilter  6 yards  scores 100  £264  by week 2
      6  quilter  3 yards  scores 95   £125  by week 2

The next four lines dye the yarn, thread 30 yards of that warp on the left loom, and weave two pieces
on it with different wefts. A piece that's woven `for` an order is promised to that buyer, and the
game forecasts what they will make of it:

    The laird will score it 100 and pay £525.

`book` does the dyeing, threading and weaving for a **run**, which is several orders on one warp.
`plan`, with the same words, shows the run without booking it, and says why it leaves any order out.

    Thread 35 yards of BBBBBKGGGGGY, until Wednesday of week 1.
      3  kiltmaker   8 yards  scores 100  £720  Monday of week 2
      2  quilter     6 yards  scores 70   £184  Wednesday of week 2
      4  theater    12 yards  scores 91   £546  Tuesday of week 3
      5  innkeeper   9 yards  scores 87   £438  Friday of week 3
    Dye 142 black, 298 blue, 269 green, 73 yellow, 12 white for £1,044.
    The run pays £1,888, and leaves 0 yards of warp.
    Booked. You have £1,536.

After `next`, Friday's report has the first sale:

    Buyers
      The laird takes 5 yards of A for order 1, scores it 100 and pays £525.

If a better order comes in, `cancel F` takes piece F off its loom, so long as it isn't begun. Its weft
goes back to the store, its warp is spare again, and the loom's later jobs move up. You can offer a
remnant to a buyer with `sell`, or to the ragman with `rag`.

For comparison, just booking the best run for each free loom makes a profit of about £6,850 in a
typical season.

### Limits to know about

- On Friday, a buyer takes whichever selection of the finished pieces promised to them pays most, but
  only for up to ten pieces. With more, Friday makes the simple choice: the one piece that pays most,
  or all of them together if none would do by itself. So an eleventh piece can lose an order that ten
  would have filled.
- A run can leave yarn over, since it dyes ahead for its later jobs without counting what's already
  in the store. `plan` doesn't say how much will be left.
- A cancel wastes the piece's yards of warp if the loom is to be threaded again after that piece.
- A cancel can lower what an order pays, if it lets a poorer piece reach the buyer first. The game
  doesn't warn you of that.

## What's proved

`stet prove` shows that these rules hold for every input.

### Swatches and cloth
- Each letter of a swatch is the thread that's on top where its warp and its weft cross.
- Cloth on a loom, on the shelf or sold is made of yarn with the stripes that it's recorded as having.

### Yarn and looms
- Booking a warp or a weft takes from the store, in each color, exactly the thread count times the
  yards. Each hank comes out of the lot that it's recorded as coming from.
- After every command, each hank that's out of its lot is in exactly one place: on a loom, on the
  shelf, with a buyer, with the ragman or cut off. Dyeing adds just the batches that were paid for.
- A loom's spare warp always lies in the order that it was threaded, whatever is booked or canceled.
  A new piece has its stripes, and takes the earliest spare yards. Only threading changes the stripes.
- A loom does one job at a time. It takes nine of the week's fifteen shifts to thread, and one to
  weave each yard. Friday takes off the looms just the jobs whose last shift is over.

### Buyers
- Likeness is the share of colors that the cloth and the sample have in common, crossing by crossing,
  with each sett taken whichever way round matches better.
- Each extra lot of a color is one change, counted apart in the warp and the weft.
- Every sale is for exactly the yards ordered. Its score is the worst likeness of the pieces handed
  over, less the buyer's Eye for each change of lot in those very yards. The buyer pays that
  percentage of the order's full price.
- A buyer who wants one continuous piece refuses an offer of several, even if one of them would do.
  Pieces are never joined.
- Any other offer is accepted exactly when there's enough cloth, and the yards that would be cut from
  it, shortest piece first, meet the buyer's standard.
- A sale takes just the ordered yards off the shelf, cut from the pieces that were named. It adds its
  price to the cash, and closes the order.
- When up to ten finished pieces are held for an order and some of them would fill it, delivering
  that order makes a sale, for no less than `sell` would get for any selection of them.
- The simple choice is the piece that pays most, if any would do by itself, and otherwise all of them.
- A piece that's judged by itself is found poor exactly when its score is below the buyer's standard.

### Runs
- Booking a run gives just the jobs, batches, scores and prices that were planned for it. Once it's
  planned, it's refused only if it needs dyeing that costs more than the cash.
- A run pays for just those batches. It takes from the store, in each color, exactly the thread
  counts times the yards of its new warp, if any, and its wefts.
- Each order in a run gets a piece on the loom, of its full length and its own weft, that ends by the
  Friday it's due. The piece meets the buyer's standard, and is worth just the planned price.
- The dyeing before a job leaves enough for it, and is no more than it and the later jobs take.

### Canceling
- A cancel costs no cash, closes no order, and is refused only if the piece is begun or on neither
  loom.
- No other job is lost or ends later, and work that's begun stays just as it was. The loom's later
  jobs keep their letters and yarn, and move up by just the canceled piece's shifts, never into a
  week that's over.
- The piece's weft goes back to the lots that it came from. Its yards of warp go back to their places
  in the spare warp, or are waste if the loom is to be threaded after it.

### Commands
- A refused command leaves the mill as it was, and so does `plan`, or a line that can't be read.
- Any line but `next` or `undo` either leaves the mill as it was, or saves it exactly for `undo`.

### What the proofs assume
The proofs take each buyer's terms, and the cost of dyeing, as the code gives them. Indexes and
arithmetic that aren't proved safe are checked as the program runs. So are the rules that a piece is
at least a yard long, and that a hank only goes back to a lot of its color that has room for it. The
proofs say nothing of a command that such a check stops.

## What's only tested

`stet test --scripts` tries the following on examples and on generated games, so a rare case could
still be wrong.

- The tests check the buyers' terms, the prices and wages, the dealing of orders, how a typed line is
  read, and the wording of what's printed.
- They check which warp and weft each screen draws, and the layout and colors of its swatches.
- They check which lots a job draws its yarn from, and the closing account of where the yarn went.
- They check that Friday tries every open order, finds its held pieces, settles a tie by the rules,
  makes the simple choice above ten pieces, and lets go of the right pieces when none would do.
- They check that the forecast says what then becomes of the piece, and that `warp` warns exactly
  when its order would be too late.
- They check which orders a run keeps, its exact batches, and that it dyes no color that the store's
  lots cover. They check that its pieces are held for their orders and delivered as `plan` said,
  unless it warned that the bank would close the mill first.
- They check that the other pieces stay promised after a cancel, that a canceled letter isn't used
  again, and that no two pieces have the same letters.
- They check that a refusal or a `plan` doesn't count as a move for `undo`.
- They check that a remnant's sale is suggested exactly when its order would pay no more with the
  mill left to run, and that it pays what it says and spoils no other order.
- They check which orders `share` lists, and the L and R columns in Monday's table of orders.
- They check, with simple automatic players, that a long, shared warp pays better than a warp for
  each order.

The examples of each command are in src/play. The generated games, in src/seasons.tests, mix good and
careless moves, and are checked in three ways. A second, simpler version of the rules
(src/model.tests) plays the same moves, and has to agree after each one. A separate count of the yarn,
cloth and cash (src/audit.tests) has to agree each Friday. And what the game predicts is compared with
what happens when a copy of the mill is left to run (src/hindsight.tests).

NOTES.md lists the rules that must always hold, and the finer points that this page leaves out.
