import ./piece { WarpYard, Yard }
import ./sett { Color, Sett }
import ./yarn { Hank }

const stripes = sett.parse("G6 K2 B4")
const sample = Plaid { warp: stripes, weft: stripes }

fn order_from(buyer: Buyer, yards: Yards) -> Order {
  Order { number: 1, buyer, sample, yards, due: 1 }
}

fn hanks(threads: Sett, green_lot: Int) -> List<Hank> {
  threads.threads.map(color => Hank { color, lot: if color == :green { green_lot } else { 99 } })
}

// It has a yard for each number, which is the lot of that yard's green weft.
fn woven(label: Str, green_lots: [Int], warp: Sett = stripes) -> Piece {
  warp_yard = WarpYard { place: 0, hanks: hanks(warp, 1) }
  yards = green_lots.map(lot => Yard { warp: warp_yard, weft: hanks(stripes, lot) })
  Piece { label, plaid: Plaid { warp, weft: stripes }, yards }
}

test "exact cloth from single lots gets any buyer's full price" {
  order = order_from(each(Buyer.all), 2)
  expect order.consider([woven("A", [2, 2])]).price == order.full_price()
}

test "remnants never make up one continuous piece" {
  remnants = [woven("A", [1, 1]), woven("B", [1, 1, 1])]
  expect order_from(:draper, 4).consider(remnants) fails :separate_pieces
  expect order_from(:draper, 4).consider(remnants[1..]) fails :too_short(3)

  deal = order_from(:innkeeper, 4).consider(remnants)
  expect deal.taken == [woven("A", [1, 1]), woven("B", [1, 1])]
  expect deal.kept == [woven("B", [1])]
}

test "a near match suits some buyers, at a lower price" {
  near = [woven("A", [1, 1], sett.parse("G6 K R B4"))]
  expect order_from(:laird, 2).consider(near) fails :too_far_off(Verdict {
    likeness: 95,
    lot_changes: 0,
    score: 95,
  })

  expect order_from(:kiltmaker, 2).consider(near).price == 171
}

test "cloth that's both poor and short is refused for being poor" {
  expect order_from(:innkeeper, 9)
    .consider([woven("A", [1], sett.parse("R12"))]) fails :too_far_off(_)
  expect order_from(:innkeeper, 9).consider([]) fails :too_short(0)
}

test "a change of lot counts only in the yards that the buyer gets" {
  barred = [woven("A", [1, 1, 2, 3])]
  expect order_from(:kiltmaker, 2).consider(barred).verdict.score == 100
  expect order_from(:kiltmaker, 3).consider(barred).verdict.score == 95
  expect order_from(:kiltmaker, 4).consider(barred) fails :too_far_off(Verdict {
    likeness: 100,
    lot_changes: 2,
    score: 90,
  })
}

test "a buyer sees a change of lot in any color, in the warp and in the weft" {
  color = each(Color.all)
  (warp_lot, weft_lot, score) = each((2, 1, 97), (1, 2, 97), (2, 2, 94))
  solid = Sett { threads: [color; 12] }
  plaid = Plaid { warp: solid, weft: solid }
  yards = [(1, 1), (warp_lot, weft_lot)].map(((ends, picks)) => Yard {
    warp: WarpYard { place: 0, hanks: List.filled(12, Hank { color, lot: ends }) },
    weft: List.filled(12, Hank { color, lot: picks }),
  })

  order = Order { ..order_from(:tailor, 2), sample: plaid }
  expect order.consider([Piece { label: "A", plaid, yards }]).verdict.score == score
}

test "pieces are judged by the worst, and their lots are compared with each other" {
  pieces = [woven("A", [1]), woven("B", [2], sett.parse("G6 R2 B4"))]
  expect order_from(:innkeeper, 2).consider(pieces).verdict
    == Verdict { likeness: 91, lot_changes: 1, score: 88 }
}

test "every piece that's taken counts, however many there are, and none that's left" {
  poor = sett.parse("G6 R2 B4")
  pieces = [woven("A", [1]), woven("B", [2]), woven("C", [3], poor), woven("D", [4, 5])]
  verdicts = [2, 3, 4].map(yards => order_from(:innkeeper, yards).consider(pieces).verdict)
  expect verdicts == [
    Verdict { likeness: 100, lot_changes: 1, score: 97 },
    Verdict { likeness: 91, lot_changes: 2, score: 85 },
    Verdict { likeness: 91, lot_changes: 3, score: 82 },
  ]
  expect order_from(:innkeeper, 5).consider(pieces) fails :too_far_off(Verdict {
    likeness: 91,
    lot_changes: 4,
    score: 79,
  })
}

test "every yard that's offered is either taken or kept, once" (
  lengths: List<Yards>,
  yards: Yards,
) {
  var pieces = List<Piece>()
  for length in lengths + [yards] {
    pieces.push(woven("{pieces.size}", List.filled_by(length, at => pieces.size * 100 + at)))
  }

  (taken, kept) = piece.measure_off(pieces, yards)
  expect (taken + kept).flat_map(cloth => cloth.yards.map(yard => (cloth.label, yard)))
    == pieces.flat_map(cloth => cloth.yards.map(yard => (cloth.label, yard)))
}
