// Buyers, their orders, and what they make of the cloth that they're offered.
import ./calendar { Week }
import ./piece { Piece }
import ./plaid { Percent, Plaid, likeness_of }
import ./sett { Sett }
import ./yarn { Hank, Yards }

// A buyer scores cloth by its likeness to their sample, less `eye` for each change of dye lot.
// `rate` is what they pay for a yard that scores 100.
pub table Buyer | needs: Percent | eye: Percent | wants_one_piece: Bool | rate: Int
    | shortest: Yards | longest: Yards {
  laird     | 100 | 6 | true  | 105 | 5  | 10
  kiltmaker | 95  | 5 | true  | 90  | 7  | 9
  pipe_band | 91  | 4 | true  | 76  | 14 | 22
  tailor    | 87  | 3 | true  | 70  | 5  | 12
  draper    | 83  | 2 | true  | 60  | 10 | 18
  innkeeper | 80  | 3 | false | 56  | 9  | 16
  theater   | 74  | 1 | false | 50  | 6  | 12
  quilter   | 62  | 1 | false | 44  | 3  | 6
}

pub fn Buyer.title(self) -> Text { @name.replace("_", " ") }

// It's open until Friday night of the week that it's due.
pub data Order { number: Int, buyer: Buyer, sample: Plaid, yards: Yards, due: Week }

pub fn Order.full_price(self) -> Int { @yards * @buyer.rate }

pub fn Order.price_at(self, score: Int) -> Int { @full_price() * score / 100 }

pub fn Order.woven_on(self, warp: Sett) -> Plaid { Plaid { warp, weft: @sample.weft } }

// What this warp would score with the order's own weft and even dye, if that's good enough.
pub fn Order.fit(self, warp: Sett) -> Percent? {
  likeness = @woven_on(warp).likeness(@sample)
  if likeness >= @buyer.needs { likeness } else { none }
}

pub data Verdict { likeness: Percent, lot_changes: Size, score: Int }

// `taken` is what the buyer leaves with, and `kept` is the rest of what they were offered.
pub data Deal { taken: List<Piece>, kept: List<Piece>, verdict: Verdict, price: Int }

pub type Objection = separate_pieces | too_short(yards_offered: Int) | too_far_off(Verdict)

pub fn Order.consider(self, offered: [Piece]) -> Deal {
  claim if succeeds { is_honest(self, result) }
  claim if succeeds {
    piece.yardage(result.kept) == piece.yardage(offered) - @yards
  }

  // No number of remnants can be passed off as one piece. `would_do` says so too, but this must
  // hold even if that's wrong.
  claim if @buyer.wants_one_piece and offered.size != 1 { fails }

  // `would_do` and `is_honest` say as much, but the proof of selection's `simple_choice` needs it
  // in terms of `worth`.
  claim if offered is [only] {
    worth(self, only) == if succeeds { result.price } else { 0 }
  }

  // Any number of pieces are taken exactly when the yards that would be handed over are good
  // enough.
  claim succeeds == would_do(self, offered)
  claim if succeeds {
    piece.all_yards(result.taken) + piece.all_yards(result.kept) == piece.all_yards(offered)
  }

  claim if succeeds {
    result.taken.size <= offered.size
      and every at, part in result.taken { piece.is_cut_from(part, offered[at]) }
  }

  claim if succeeds {
    every part in result.kept {
      any whole in offered { piece.is_rest_of(part, whole) }
    }
  }

  claim if succeeds {
    every hank: Hank {
      piece.tally(result.taken, hank) + piece.tally(result.kept, hank) == piece.tally(offered, hank)
    }
  }

  if @buyer.wants_one_piece and offered.size > 1 { fail Objection.separate_pieces }
  length = piece.total_yards(offered)
  if length == 0 { fail Objection.too_short(0) }

  // Poor cloth is called poor even if it's also short, so that nobody weaves more of it.
  (taken, kept) = piece.measure_off(offered, min(length, @yards))
  verdict = @judge(taken)
  if verdict.score < @buyer.needs { fail Objection.too_far_off(verdict) }
  if length < @yards { fail Objection.too_short(length) }
  Deal { taken, kept, verdict, price: @price_at(verdict.score) }
}

// Returns the buyer's objection if this piece is below their standard, however short it is. A long
// one is judged on the yards that would be cut from it.
pub fn Order.fault_in(self, cloth: Piece) -> Objection? {
  spec judged = cloth.yards[..min(cloth.yards.size, @yards)]
  spec score = likeness_of(cloth.plaid, @sample) - @buyer.eye * piece.changes_in(judged)
  claim if score < @buyer.needs {
    result is some(:too_far_off(verdict)) and verdict.score == score
  } else {
    result is none
  }

  _ = @consider([cloth]) catch objection {
    return if objection is :too_far_off(_) { objection } else { none }
  }

  none
}

// Says whether another piece could be added to the ones that drew this objection.
pub fn Order.can_be_topped_up(self, objection: Objection) -> Bool {
  objection is :too_short(_) and not @buyer.wants_one_piece
}

// What a buyer can count on, in any deal.
pub spec fn is_honest(order: Order, deal: Deal) -> Bool {
  piece.yardage(deal.taken) == order.yards
    and (if order.buyer.wants_one_piece { deal.taken.size == 1 })
    and deal.verdict.score >= order.buyer.needs
    and 0 < deal.price <= order.yards * order.buyer.rate
    and deal.price == order.yards * order.buyer.rate * deal.verdict.score / 100
    and is_fair(order, deal.taken, deal.verdict)
}

// The verdict comes from the crossings and the lots of these very pieces.
spec fn is_fair(order: Order, pieces: [Piece], verdict: Verdict) -> Bool {
  opaque

  (every cloth in pieces { verdict.likeness <= likeness_of(cloth.plaid, order.sample) })
    and (any cloth in pieces { verdict.likeness == likeness_of(cloth.plaid, order.sample) })
    and verdict.lot_changes == piece.changes_in(piece.all_yards(pieces))
    and verdict.score == verdict.likeness - order.buyer.eye * verdict.lot_changes
}

// There's enough cloth, and each piece that would be used meets the standard, even after the
// changes of lot in all the yards that would be handed over.
pub spec fn would_do(order: Order, offered: [Piece]) -> Bool {
  opaque

  if order.buyer.wants_one_piece and offered.size != 1 { return false }
  if piece.yardage(offered) < order.yards { return false }
  penalty = order.buyer.eye * piece.changes_in(piece.all_yards(offered)[..order.yards])
  every at, cloth in offered {
    if piece.yardage(offered[..at]) < order.yards {
      likeness_of(cloth.plaid, order.sample) - penalty >= order.buyer.needs
    }
  }
}

// What this piece would fetch by itself, or 0 if it would be refused.
pub spec fn worth(order: Order, cloth: Piece) -> Int {
  if cloth.yards.size < order.yards { return 0 }
  score = likeness_of(cloth.plaid, order.sample)
    - order.buyer.eye * piece.changes_in(cloth.yards[..order.yards])
  if score < order.buyer.needs { 0 } else { order.yards * order.buyer.rate * score / 100 }
}

// Several pieces are only as like the sample as the worst of them.
fn Order.judge(self, taken: [Piece]) -> Verdict {
  claim is_fair(self, taken, result)

  likeness = taken.map(cloth => cloth.plaid.likeness(@sample)).min()
    else panic("consider judges a yard or more")
  lot_changes = piece.lot_changes(taken.flat_map(cloth => cloth.yards))
  Verdict { likeness, lot_changes, score: likeness - @buyer.eye * lot_changes }
}
