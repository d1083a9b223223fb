import ./market { Market }
import ./order { Order }
import ./plaid { Plaid }
import ./sett

pub const green_and_blue = sett.parse("G6 B6")

// Orders 1 and 2 are for 5 yards by week 2, and order 3 comes in week 2.
pub fn small_market() -> Market {
  sample = Plaid { warp: green_and_blue, weft: green_and_blue }
  Market {
    fashions: [],
    arrivals: [
      (1, Order { number: 1, buyer: :tailor, sample, yards: 5, due: 2 }),
      (1, Order { number: 2, buyer: :quilter, sample, yards: 5, due: 2 }),
      (2, Order { number: 3, buyer: :laird, sample, yards: 2, due: 3 }),
    ],
  }
}
