# Reviews

The owner has decided the points in both reviews. Points 2, 5 and 6 of the first, and 3 of the second,
are mended, though `rag` still takes a held piece with no warning. The others stay as they are.

## 2027-01-07, after `cancel`
No bug was found.

### What was tried
- 4,000 random seasons through the built game, with about 19,000 each of runs, cancels and sales. No
  panic. Each sale had the ordered yards, the buyer's standard and the right price. Friday's cash and
  the closing account of yarn added up. Forecasts and runs that were left alone paid what they said.
  A refusal changed nothing in `look`, `undo` put it back, and no piece ended later for a cancel.
- About 4,000 runs, each booked, canceled piece by piece and planned again (see 2 below).
- Odd lines: CRLF, tabs, bad UTF-8, control characters, huge numbers, repeated and misplaced words,
  and a last line with no newline. The extreme seeds, a folder or nothing as input, a full disk as
  output, and the game piped into itself.
- The gaps that README.md and NOTES.md name.

### For the owner to decide
Each of these follows NOTES.md or `help`, but could hurt a player. The worst is first. Commands are
separated by semicolons here.

1. **A cancel can throw away warp, and says so only afterward.** Season 7: `book left for 2;
   book left for 4; cancel A` cuts off A's 6 yards as waste, where the ticket says that they're spare
   again. `undo` takes it back. This is the first open question in NOTES.md.
2. **Canceling pieces from first to last shuffles the warp, and can spoil an order.** Season 77:
   `book left for 1 3 5 6 7` fills all five, for £3,708. Cancel A, B, C, D and E, and then
   `plan left for 1 3 5 6 7` leaves out order 7 for a change of dye lot, and pays £3,024. Cancel them
   from E back to A, and it's all five for £3,708 again. Nothing was woven either way, and no screen
   shows where the lots change in a spare warp. An order was lost like this in 18 of the 4,186 runs
   tried. It follows from the second open question in NOTES.md. Should canceled yards keep their
   order along the warp?
3. **An eleventh piece can lose an order that ten would fill.** Season 7:
   `dye R 300 K 100 G 300 W 100 B 12; warp left 20 for 2; next; weave left 1 B12 for 2`, then
   `weave left 1 for 2` ten times, and `next`. The quilter wants 6 yards, and 10 perfect ones are
   finished on the last Friday, but the order is lost. `help` doesn't mention the limit of ten.
4. **A cancel can lower what another order pays, with no new forecast.** Season 7:
   `dye R 300 K 100 G 300 W 100; warp left 7 for 2; warp right 7 for 2; weave left 1 G12;
   weave left 6 R5 K G4 K W for 2; weave right 1 G12; weave right for 2` forecasts £264 for piece D,
   and pays it. Add `cancel A`, which wasn't for any order, and the poorer piece B is done a week
   sooner. The quilter takes it for £208, and D is left over.
5. **The game suggests a sale that's worse than the piece on the loom.** Season 7:
   `dye R 300 K 100 G 300 W 100; warp left 20 for 1; weave left 6 R5 K G4 K W; next; weave left for 2`
   forecasts £264. `look` still suggests `sell 2 A`, for £208. Taking that advice makes piece B a
   remnant, and nothing says that B could now be canceled. `rag` likewise takes a held piece with no
   warning.
6. **A promised piece's letter is always under L, even on the right loom.** Season 7:
   `book right for 3 4 5 2; look`. The Looms section has it right.

## 2027-01-07, a second look at the screens and the terminal
No bug was found.

### What was tried
- 3,000 random seasons through the built game, with the screens checked against a separate reckoning
  of the crossings: 75,000 of Friday's swatches, `swatch`, `order`, `share`, the L and R columns, the
  suggested sales, and the score of 31,000 sales. The play included reversed setts and `dregs`.
- In those seasons, the reasons that 80,000 plans gave for leaving orders out (all but a change of
  dye lot), the orders' terms, the fashions, which orders lapsed, the closing count of orders, and
  that no line was over 80 columns. The bank ended 737 of them.
- A real terminal: the colored screens have the same letters as the plain ones, each letter differs
  in color from its background, and Ctrl-D, Ctrl-C and arrow keys do no harm.
- Bad options, replaying 50 new seasons from the seeds that they printed, and the 23 given cases.
- Speed, with ten pieces promised to each of two orders. Booking and canceling a piece 2,000 times
  in one week took 23 ms a time, and 90 MB in all.

### For the owner to decide
These are new, and the six above still stand. None breaks a written rule. The worst is first.

1. **A run can pay for yarn that it never uses, and `plan` doesn't say so.** Season 237:
   `book left for 3 6 2 5` dyes 900 yellow, and leaves 278 in the store. With `dye Y 250 Y 120 Y 252`
   first, the same run pays the same £3,377, and costs £1,705 in all instead of £1,878. Of 2,793 runs
   booked as a season's first move, 1,067 left some yarn over. README.md names this gap.
2. **A run dyes afresh where the store's own yarn would do nearly as well.** Season 7:
   `dye B 40 B 40 B 40 B 40 K 60 G 60 W 30 Y 30; plan left for 4` spends £194 on blue to earn £600.
   `warp left for 4; weave left for 4` spends nothing more, and earns £582. It follows NOTES.md.
3. **`warp` for an order gives no warning that the order can't be woven in time.** Season 7:
   `dye R 100 K 100 B 100 G 100 W 100; next; warp left for 7` takes 180 hanks and three days. Then
   `weave left for 7` is refused as too late. `plan` knows this beforehand, and `undo` takes it back.
4. **"Weave them the rest" is said when no loom has the time.** Season 7:
   `dye R 300 K 100 G 300 W 100 B 200; warp left 20 for 2; next; warp right 9 for 2;
   weave right 4 B12; weave left 12 B12; weave left 3 for 2`. Both looms then refuse the other 3 yards.
5. **In a tie, Friday cuts a long piece though one of just the right length is held.** Season 7:
   `dye R 300 K 100 G 300 W 100; warp left 20 for 2; warp right 6 for 2; next; weave right for 2;
   weave left 15 for 2; next`. The quilter's 6 yards are cut from B, which leaves remnants of 6 and 9
   yards. Taking A pays the same, and leaves one of 15. NOTES.md doesn't say which piece the simple
   choice takes when two pay the same. Should it be the shorter?
6. **Swatches are colored even with `NO_COLOR=1` or `TERM=dumb`.** Try `swatch G12` on a terminal.
   Only `--plain` turns the color off.
