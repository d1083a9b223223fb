# The Little Tartan Mill

A terminal game. You run a two-loom mill for twelve weeks. A warp takes three days to thread and
fixes half of every plaid that's woven on it, so you have to decide which orders can share one by
changing only the weft. Buyers take near matches to differing degrees, and notice a change of dye
lot. Each Friday prints swatches, finished lengths and the remnants nobody wanted.

## Playing

    stet build
    tmp/main --seed 7

Leave out `--seed` for a new season. Swatches are colored on a terminal, unless you add `--plain`.
Type `help` for the commands and the rules. Here's one way to begin season 7:

    share 1
    dye R 250 K 100 G 250 W 50 Y 20
    warp left 30 for 1
    weave left for 1
    weave left for 6
    next

That threads the laird's red tartan, weaves his five yards, and starts a yellow weft for the quilter
on the same warp. The right loom is yours to fill. A profit of £4,500 is a good season.

## What's proved

- Each letter of a swatch is the thread that's on top where that warp and weft cross.
- Booking a warp or a weft on a loom takes from the store, in each color, exactly the thread count
  times the yards.
- A booked piece has the stripes and the next yards of its loom's warp. A loom does one job at a
  time, and takes nine shifts to thread and one for each yard.
- Every sale is for exactly the yards ordered, with a score that meets the buyer's standard, at no
  more than the order's price. An order for one continuous piece is filled from just one piece.
- A sale takes just the ordered yards off the shelf, and closes the order.
- A single piece that's long enough is accepted exactly when its likeness, less its changes of lot in
  the yards to be cut, meets the standard. Cloth that's the same as the sample has a likeness of 100.
  Working out any other likeness, and counting the changes of lot, are only tested.
- A command that the mill refuses changes nothing.

## What's only tested

- Likeness, against a separate count of every crossing in a whole repeat.
- That yarn, cloth and money add up each week, against separate books that are kept through whole
  seasons of good and careless moves.
- Which lots a job draws on, Friday's deliveries, undo, the dealing of orders, the reading of
  commands, and the layout and colors of all that's printed.
- That a long, shared warp pays better than one for each order, with simple automatic players.

Indexes and arithmetic that aren't proved safe are checked as the program runs.
