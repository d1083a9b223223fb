import ./fixtures { green_and_blue, small_market }
import ./sett

// Returns a copy that the bank will never close. It's here because it has to set the cash.
pub fn without_the_bank(mill: Mill) -> Mill { Mill { ..mill, cash: 1_000_000 } }

fn stocked() -> Mill {
  var mill = Mill.new(small_market())
  _ = mill.dye([Batch { color: :green, hanks: 300 }, Batch { color: :blue, hanks: 300 }])
  mill
}

test "a batch costs the vat's fee and a pound a hank, and there's no credit" {
  var mill = stocked()
  expect mill.cash == 2800
  expect mill.dye(List.filled(10, Batch { color: :red, hanks: 231 })) fails :cannot_afford(
    2810,
    2800,
  )
  expect mill.dye(List.filled(10, Batch { color: :red, hanks: 230 }))
    == List.filled_by(10, at => 3 + at)
  expect mill.cash == 0
}

test "a piece reaches the shelf in the week that it's finished" {
  var mill = stocked()
  for side in Side.all { _ = mill.thread(side, green_and_blue, 10, :even) }
  _ = mill.weave(:left, green_and_blue, 7, :even)
  _ = mill.weave(:right, green_and_blue, 6, :even)
  _ = mill.run_week()
  expect mill.shelf.map(cloth => cloth.label) == ["B"]
  _ = mill.run_week()
  expect mill.shelf.map(cloth => cloth.label) == ["B", "A"]
}

// In week 2, the shelf has A and B of 4 and 2 yards, and C of 6.
fn with_pieces() -> Mill {
  var mill = stocked()
  for side in Side.all { _ = mill.thread(side, green_and_blue, 10, :even) }
  for (side, yards) in [(Side.left, 4), (Side.left, 2), (Side.right, 6)] {
    _ = mill.weave(side, green_and_blue, yards, :even)
  }

  _ = mill.run_week()
  mill
}

fn Mill.lengths(self) -> Text {
  @shelf.map(cloth => "{cloth.label}{cloth.yards.size}").join(" ")
}

test "a sale leaves a remnant, and closes the order" {
  var mill = with_pieces()
  expect mill.sell(1, ["C"]).deal.price == 350
  expect (mill.lengths(), mill.cash) == ("A4 B2 C1", 2950)
  expect mill.sell(1, ["A"]) fails :no_such_order(1)
}

test "remnants fill only the order that allows them, shortest first" {
  var mill = with_pieces()
  expect mill.sell(1, ["A", "B"]) fails :declined(_, :separate_pieces)
  expect mill.sell(2, ["A", "A"]) fails :declined(_, :too_short(4))
  expect mill.sell(2, ["A", "Z"]) fails :no_such_piece("Z")
  _ = mill.sell(2, ["A", "B"])
  expect mill.lengths() == "C6 A1"
}

test "the ragman pays by the yard, once" {
  var mill = with_pieces()
  expect mill.sell_as_rags(["A", "B", "A"]) == 60
  expect mill.sell_as_rags(["A"]) fails :no_such_piece("A")
  expect (mill.lengths(), mill.cash) == ("C6", 2660)
}

test "orders come in their week, and lapse after the one that they're due" {
  var mill = stocked()
  expect mill.order(3) fails :no_such_order(3)
  expect mill.run_week().lapsed.is_empty()
  expect mill.run_week().lapsed.map(each => each.number) == [1, 2]
  expect mill.orders.map(each => each.number) == [3]
}

fn threaded() -> Mill {
  var mill = stocked()
  _ = mill.dye([Batch { color: :green, hanks: 300 }, Batch { color: :blue, hanks: 300 }])
  for side in Side.all { _ = mill.thread(side, green_and_blue, 30, :even) }
  mill
}

test "a piece that's woven for an order is delivered at the price that was forecast" {
  var mill = threaded()
  _ = mill.weave_for(1, :left, sett.parse("G7 B5"), 6, :even)
  expect mill.forecast(mill.order(1)).price == 332
  expect mill.run_week().deliveries is [:sold(sale)] and sale.deal.price == 332
  expect mill.shelf is [remnant] and mill.promised_to(remnant) is none
}

test "two looms can share an order only if its buyer takes separate pieces" {
  var mill = threaded()
  for side in Side.all {
    for number in [1, 2] { _ = mill.weave_for(number, side, green_and_blue, 3, :even) }
  }

  expect mill.run_week().deliveries is [:turned_down(_, :separate_pieces), :sold(_)]
  expect mill.lengths() == "A3 C3 D1"
  expect mill.promised_pieces(mill.order(1)).is_empty()
}

test "a short piece is held until the rest is woven, even on the last day" {
  var mill = threaded()
  _ = mill.weave_for(2, :left, green_and_blue, 3, :even)
  expect mill.run_week().deliveries.is_empty()
  _ = mill.weave(:left, green_and_blue, 13, :even)
  expect mill.weave_for(2, :left, green_and_blue, 3, :even) fails Refusal.too_late(_)
  _ = mill.weave_for(2, :left, green_and_blue, 2, :even)
  expect mill.run_week().deliveries is [:sold(_)]
}

test "a second try is delivered in place of a poor first one" {
  var mill = threaded()
  _ = mill.weave_for(1, :left, sett.parse("B12"), 5, :even)
  _ = mill.weave_for(1, :right, green_and_blue, 5, :even)
  expect mill.run_week().deliveries is [:sold(_)]
  expect mill.lengths() == "A5"
}

test "of several pieces that would do, Friday delivers the one that pays most" {
  best = each(0..3)
  var mill = threaded()
  _ = mill.run_week()
  for at in 0..3 {
    _ = mill.weave_for(
      1,
      :left,
      if at == best { green_and_blue } else { sett.parse("G7 B5") },
      5,
      :even,
    )
  }

  expect mill.forecast(mill.order(1)).price == 350
  expect mill.run_week().deliveries is [:sold(sale)] and sale.deal.price == 350
  expect mill.lengths() == ["B5 C5", "A5 C5", "A5 B5"][best]
}

// Weaves each of these for the quilter, who wants 5 yards. A near match scores 95, and red
// scores 50.
fn Mill.promise(edit self, side: Side, lengths: [Yards], weft: Str = "G6 B6") {
  for yards in lengths { _ = @weave_for(2, side, sett.parse(weft), yards, :even) }
}

// Both looms are free for the whole of week 2, which is the quilter's last. Each color has one lot.
fn last_week() -> Mill {
  var mill = stocked()
  for side in Side.all { _ = mill.thread(side, green_and_blue, 15, :even) }
  _ = mill.dye([Batch { color: :red, hanks: 100 }])
  _ = mill.run_week()
  mill
}

// Ends the week, and returns the letters that the quilter took, as they were forecast.
fn Mill.delivered(edit self) -> Text {
  forecast = @forecast(@order(2)).taken catch _ { [] }
  _ = @run_week()
  taken = @sales.flat_map(sale => sale.deal.taken)
  expect forecast == taken
  taken.map(cloth => cloth.label).join(" ")
}

test "a poor piece is left out of Friday's offer, but not out of one that the player makes" {
  var mill = last_week()
  mill.promise(:left, [1], "R12")
  mill.promise(:left, [2, 3])
  var by_hand = copy mill
  _ = by_hand.run_looms()
  expect by_hand.sell(2, ["A", "B", "C"]) fails :declined(_, :too_far_off(_))
  expect mill.delivered() == "B C"
  expect (mill.sales[0].deal.price, mill.lengths()) == (220, "A1")
}

test "the simple choice wins a tie, even against fewer pieces or an earlier letter" {
  var mill = last_week()
  mill.promise(:left, [1, 2, 3])
  expect mill.delivered() == "A B C"

  // The left loom's pieces reach the shelf first.
  mill = last_week()
  mill.promise(:right, [5])
  mill.promise(:left, [5])
  expect mill.delivered() == "B"
}

test "otherwise the fewest pieces win a tie, and then the earliest letters" {
  var mill = last_week()
  mill.promise(:right, [1, 1, 3, 2])
  mill.promise(:left, [3, 4])
  mill.promise(:left, [1], "R12")
  expect mill.delivered() == "A F"

  mill = last_week()
  mill.promise(:right, [2])
  mill.promise(:left, [2, 3])
  mill.promise(:left, [1], "R12")
  expect mill.delivered() == "A C"
}

test "Z is an earlier letter than AA" {
  var mill = last_week()
  mill.pieces_booked = 24
  mill.promise(:left, [1], "R12")
  mill.promise(:right, [2])
  mill.promise(:left, [2, 3])
  expect mill.delivered() == "Z AB"
}

test "Friday compares the selections of ten pieces, and makes the simple choice from eleven" {
  (small_pieces, letters) = each((9, "B C D E F"), (10, "A"))
  var mill = last_week()
  mill.promise(:left, [5], "G7 B5")
  mill.promise(:right, List.filled(small_pieces, Yards(1)))
  expect mill.delivered() == letters
}

// Threads this many yards on the left loom, for the tailor's five and then the quilter's.
fn both_orders(mill: Mill, yards: Yards) -> Run {
  Run {
    side: :left,
    new_warp: dyeing.JobYarn { stripes: green_and_blue, yards },
    orders: mill.orders,
  }
}

test "a run is dyed, paid for and woven as it was rehearsed" {
  var mill = Mill.new(small_market())
  run = both_orders(mill, 12)
  rehearsed = mill.rehearse(run)
  expect mill.book(run) == rehearsed
  expect rehearsed.batches.map(batch => (batch.color, batch.hanks)) == [(:blue, 132), (:green, 132)]
  expect rehearsed.quotes.map(each => (each.job.ends, each.price)) == [(14, 350), (19, 220)]
  expect (mill.cash, rehearsed.warp_left, mill.store.stock(:green)) == (3136, 2, 0)
  for _ in 0..2 { _ = mill.run_week() }
  expect mill.sales.map(sale => sale.deal.price) == [350, 220]
}

test "a run that fails at its last piece, or at the till, leaves the mill as it was" {
  var mill = Mill.new(small_market())
  _ = mill.dye(List.filled(9, Batch { color: :red, hanks: 300 }))
  before = mill
  expect mill.book(both_orders(mill, 9)) fails loom.Refusal.warp_too_short(4)
  expect mill.book(both_orders(mill, 11)) fails Refusal.cannot_afford(352, 350)
  expect mill == before
  expect dyeing_cost(mill.rehearse(both_orders(mill, 11)).batches) == 352
}

test "a run's dyeing may take the last pound" {
  var mill = Mill.new(small_market())
  _ = mill.dye(List.filled(10, Batch { color: :red, hanks: 266 }))
  _ = mill.book(both_orders(mill, 10))
  expect mill.cash == 0
}
