import ./plaid { Plaid }
import ./sett

const green_and_blue = sett.parse("G6 B6")

// Orders 1 and 2 are for 5 yards by week 2, and order 3 comes in week 2.
fn small_market() -> Market {
  sample = Plaid { warp: green_and_blue, weft: green_and_blue }
  Market {
    fashions: [],
    arrivals: [
      (1, Order { number: 1, buyer: :tailor, sample, yards: 5, due: 2 }),
      (1, Order { number: 2, buyer: :quilter, sample, yards: 5, due: 2 }),
      (2, Order { number: 3, buyer: :laird, sample, yards: 2, due: 3 }),
    ],
  }
}

fn stocked() -> Mill {
  var mill = Mill.new(small_market())
  _ = mill.dye([Batch { color: :green, hanks: 300 }, Batch { color: :blue, hanks: 300 }])
  mill
}

test "a batch costs the vat's fee and a pound a hank, and there's no credit" {
  var mill = stocked()
  expect mill.cash == 1800
  expect mill.dye(List.filled(6, Batch { color: :red, hanks: 251 })) fails :cannot_afford(
    1806,
    1800,
  )
  expect mill.dye(List.filled(6, Batch { color: :red, hanks: 250 })) == [3, 4, 5, 6, 7, 8]
  expect mill.cash == 0
}

test "a piece reaches the shelf in the week that it's finished" {
  var mill = stocked()
  for side in Side.all { _ = mill.thread(side, green_and_blue, 10, :even) }
  _ = mill.weave(:left, green_and_blue, 7, :even)
  _ = mill.weave(:right, green_and_blue, 6, :even)
  _ = mill.run_week()
  expect mill.shelf.map(cloth => cloth.label) == ["B"]
  _ = mill.run_week()
  expect mill.shelf.map(cloth => cloth.label) == ["B", "A"]
}

// In week 2, the shelf has A and B of 4 and 2 yards, and C of 6.
fn with_pieces() -> Mill {
  var mill = stocked()
  for side in Side.all { _ = mill.thread(side, green_and_blue, 10, :even) }
  for (side, yards) in [(Side.left, 4), (Side.left, 2), (Side.right, 6)] {
    _ = mill.weave(side, green_and_blue, yards, :even)
  }

  _ = mill.run_week()
  mill
}

fn Mill.lengths(self) -> Text {
  @shelf.map(cloth => "{cloth.label}{cloth.yards.size}").join(" ")
}

test "a sale leaves a remnant, and closes the order" {
  var mill = with_pieces()
  expect mill.sell(1, ["C"]).deal.price == 350
  expect (mill.lengths(), mill.cash) == ("A4 B2 C1", 2150)
  expect mill.sell(1, ["A"]) fails :no_such_order(1)
}

test "remnants fill only the order that allows them, shortest first" {
  var mill = with_pieces()
  expect mill.sell(1, ["A", "B"]) fails :declined(_, :separate_pieces)
  expect mill.sell(2, ["A", "A"]) fails :declined(_, :too_short(4))
  expect mill.sell(2, ["A", "Z"]) fails :no_such_piece("Z")
  _ = mill.sell(2, ["A", "B"])
  expect mill.lengths() == "C6 A1"
}

test "the ragman pays by the yard, once" {
  var mill = with_pieces()
  expect mill.sell_as_rags(["A", "B", "A"]) == 60
  expect mill.sell_as_rags(["A"]) fails :no_such_piece("A")
  expect (mill.lengths(), mill.cash) == ("C6", 1860)
}

test "orders come in their week, and lapse after the one that they're due" {
  var mill = stocked()
  expect mill.order(3) fails :no_such_order(3)
  expect mill.run_week().lapsed.is_empty()
  expect mill.run_week().lapsed.map(each => each.number) == [1, 2]
  expect mill.orders.map(each => each.number) == [3]
}
