// Setts and markets that several test files share.
import ./calendar { Week }
import ./market { Market }
import ./order { Buyer, Order }
import ./plaid { Plaid }
import ./sett
import ./yarn { Yards }

pub const green_and_blue = sett.parse("G6 B6")
pub const all_red = sett.parse("R12")

const tartan = Plaid { warp: green_and_blue, weft: green_and_blue }

// Each order is a buyer, a length and the week that it's due. They're numbered from 1, are all for
// this sample, and all come in week 1.
pub fn market_of(orders: [(Buyer, Yards, Week)], sample: Plaid = tartan) -> Market {
  arrivals: List<(Week, Order)> = List.filled_by(orders.size, at => {
    (buyer, yards, due) = orders[at]
    (1, Order { number: at + 1, buyer, sample, yards, due })
  })

  Market { fashions: [], arrivals }
}

// Orders 1 and 2 are for 5 yards by week 2, and order 3 comes in week 2.
pub fn small_market() -> Market {
  var small = market_of([(:tailor, 5, 2), (:quilter, 5, 2)])
  small.arrivals.push((2, Order { number: 3, buyer: :laird, sample: tartan, yards: 2, due: 3 }))
  small
}
