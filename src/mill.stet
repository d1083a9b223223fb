// The whole mill, and the moves that the player makes by hand. Its parts book a run, end the week
// and look ahead.
part booking, forecast, friday

import ./calendar { Week, season_weeks }
import ./loom { Job, Loom, Start, Warp }
import ./market { Market }
import ./order { Deal, Objection, Order, worth }
import ./piece { Piece }
import ./selection { best_choice, let_go, named, offer, picked, price_of, reply_to, shortest_first }
import ./sett { Color, Sett }
import ./yarn { BatchSize, Hank, Preference, Store, Yards }

// Money is in whole pounds.
pub const starting_cash = 3500
pub const vat_fee = 50
pub const hank_price = 1
pub const rag_price = 10
pub const weekly_wages = 200
pub const overdraft = 500

pub type Side = left | right

pub data Batch { color: Color, hanks: BatchSize }

pub data Sale { order: Order, deal: Deal }

// The number of the order that a piece was woven for, and the loom that weaves or wove it.
pub data Promise { number: Int, side: Side }

// Both lengths are yards of warp: all that the loom has to spare, and what had to be cut off.
pub data Cancellation { label: Text, side: Side, warp_left: Size, wasted: Size }

pub type Refusal =
  | cannot_afford(cost: Int, cash: Int)
  | no_such_order(Int)
  | no_such_piece(Text)
  | not_on_a_loom(Text)
  | too_late(Order)
  | declined(Order, Objection)

pub type Mill {
  pub readonly market: Market,
  pub readonly orders: List<Order>,
  pub readonly week: Week = 1,
  pub readonly is_closed: Bool = false,
  pub readonly cash: Int = starting_cash,
  pub readonly store: Store = Store.new(),
  pub readonly looms: [Loom; 2] = [Loom.new(), Loom.new()],
  pub readonly shelf: List<Piece> = [],
  // These go by the piece's letter.
  pub readonly promises: Map<Text, Promise> = Map(),
  pub readonly pieces_booked: Size = 0,
  pub readonly wasted: List<Warp> = [],
  pub readonly rags: List<Piece> = [],
  pub readonly sales: List<Sale> = [],
}
  claim every sale in @sales { order.is_honest(sale.order, sale.deal) }
  // Cloth that's for sale, or sold, is made of the yarn that its swatch shows.
  claim every cloth in @shelf { piece.is_true_to_plaid(cloth) }
  claim every sale in @sales {
    every cloth in sale.deal.taken { piece.is_true_to_plaid(cloth) }
  }
  // Every hank that has left a lot is in exactly one place.
  claim every hank: Hank {
    @store.issued(hank)
      == @looms[0].tally(hank)
        + @looms[1].tally(hank)
        + piece.tally(@shelf, hank)
        + piece.tally(@rags, hank)
        + @wasted.sum(warp => warp.tally(hank))
        + @sales.sum(sale => piece.tally(sale.deal.taken, hank))
  }

pub fn Mill.new(take market: Market) -> Mill { Mill { orders: market.orders_placed(1), market } }

pub fn Mill.order(self, number: Int) -> Order {
  @orders.first_where(each => each.number == number) else fail Refusal.no_such_order(number)
}

pub fn Mill.loom(self, side: Side) -> read Loom { @looms[Int(side)] }

pub fn dyeing_cost(batches: [Batch]) -> Int {
  batches.sum(batch => vat_fee + hank_price * batch.hanks)
}

// Each batch becomes a lot of its own. Returns their numbers.
pub fn Mill.dye(edit self, batches: [Batch]) -> List<Int> {
  claim if fails { identical(self, old self) }
  claim if succeeds { @cash == old @cash - dyeing_cost(batches) and @cash >= 0 }
  claim succeeds == (dyeing_cost(batches) <= old @cash)
  claim if succeeds {
    @store.lots
      == old @store.lots + batches.map(batch => yarn.Lot {
        color: batch.color,
        dyed: batch.hanks,
        left: batch.hanks,
      })
  }

  cost = dyeing_cost(batches)
  if cost > @cash { fail Refusal.cannot_afford(cost, @cash) }
  @cash -= cost
  var numbers = List<Int>()
  for batch in batches { numbers.push(@store.add_lot(batch.color, batch.hanks)) }
  numbers
}

pub fn Mill.thread(
  edit self,
  side: Side,
  stripes: Sett,
  yards: Yards,
  preference: Preference,
  start: Start = :this_week,
) -> Job {
  claim if fails { identical(self, old self) }

  @looms[Int(side)].thread(edit @store, @week, stripes, yards, preference, start)
}

pub fn Mill.weave(
  edit self,
  side: Side,
  weft: Sett,
  yards: Yards,
  preference: Preference,
  start: Start = :this_week,
) -> Job {
  claim if fails { identical(self, old self) }

  label = piece.label(@pieces_booked)
  job = @looms[Int(side)].weave(edit @store, @week, label, weft, yards, preference, start)
  @pieces_booked += 1
  job
}

// Weaves a piece that will be offered to this order's buyer on the Friday after it's finished.
pub fn Mill.weave_for(
  edit self,
  number: Int,
  side: Side,
  weft: Sett,
  yards: Yards,
  preference: Preference,
  start: Start = :this_week,
) -> Job {
  claim if fails { identical(self, old self) }
  claim if succeeds { is_in_time(result, number, old @orders) }
  claim if succeeds {
    every color: Color {
      @store.stock(color) == (old @store).stock(color) - weft.count(color) * yards
    }
  }

  wanted = @order(number)
  if not @can_finish(wanted, side, yards) { fail Refusal.too_late(wanted) }

  label = piece.label(@pieces_booked)
  job = @weave(side, weft, yards, preference, start)
  @promises[label] = Promise { number, side }
  job
}

// Says whether this many yards, woven next on this loom, would be done by the order's last Friday.
pub fn Mill.can_finish(self, wanted: Order, side: Side, yards: Size) -> Bool {
  @loom(side).free_at(@week) + yards <= calendar.end_of(wanted.due)
}

// The order is open, and the job ends by the Friday that it's due.
spec fn is_in_time(job: Job, number: Int, open: [Order]) -> Bool {
  open.first_where(each => each.number == number) is some(wanted) and job.ends <= 15 * wanted.due
}

// Takes a piece that isn't begun off its loom. Its letter is never given out again.
pub fn Mill.cancel(edit self, label: Str) -> Cancellation {
  claim if fails { identical(self, old self) }

  // It's free, closes no order, and frees no letter.
  claim @cash == old @cash and @orders == old @orders and @pieces_booked == old @pieces_booked

  // It's refused only if there's no such piece, or it's begun.
  spec monday = 15 * (old @week - 1)
  claim if fails {
    (old @looms).all(each => not each.jobs.any(job => weaves(job, label)))
      or (old @looms).any(each => each.jobs.any(job => weaves(job, label) and job.starts < monday))
  }

  claim if succeeds {
    @looms[Int(result.side)].jobs.size == (old @looms)[Int(result.side)].jobs.size - 1
  }

  // No other job is lost or ends later, and work that's begun stays just as it was.
  claim every on in 0..2 {
    every was in (old @looms)[on].jobs {
      (weaves(was, label)
          or any job in @looms[on].jobs { job.work == was.work and job.ends <= was.ends })
        and (was.starts >= monday or @looms[on].jobs.has(was))
    }
  }

  side: Side = if @loom(:left).find(label) is none { :right } else { :left }
  at = @loom(side).find(label) else fail Refusal.not_on_a_loom(label)
  waste = @looms[Int(side)].cancel(edit @store, @week, at)
  if waste is some(warp) { @wasted.push(warp) }
  _ = @promises.swap_remove(label)
  Cancellation { label, side, warp_left: @loom(side).warp_left(), wasted: waste?.yards.size else 0 }
}

spec fn weaves(job: Job, label: Str) -> Bool {
  job.work is :weaving(cloth) and cloth.label == label
}

// Returns the open order that this piece is held for.
pub fn Mill.promised_to(self, cloth: Piece) -> Int? {
  number = try @promises.get(cloth.label)?.number
  if @orders.any(each => each.number == number) { number } else { none }
}

// Returns the pieces on the shelf that aren't held for anyone.
pub fn Mill.remnants(self) -> List<Piece> { @shelf.filter(cloth => @promised_to(cloth) is none) }

// Returns the pieces that are meant for this order, including those that aren't finished.
pub fn Mill.promised_pieces(self, wanted: Order) -> List<Piece> {
  pieces = @shelf + @loom(:left).pieces() + @loom(:right).pieces()
  pieces.filter(cloth => @promised_to(cloth) == wanted.number)
}

// Returns the letter of the last booked of the pieces that this loom weaves or wove for the order.
pub fn Mill.last_promised(self, wanted: Order, side: Side) -> Text? {
  @promised_pieces(wanted)
    .map(cloth => cloth.label)
    .filter(label => @promises.get(label)?.side == side)
    .max_by(label => piece.label_order(label))
}

// Returns how many yards of warp were wasted.
pub fn Mill.cut_off(edit self, side: Side) -> Int {
  claim if fails { identical(self, old self) }

  warp = @looms[Int(side)].cut_off()
  @wasted.push(warp)
  warp.yards.size
}

// Returns the pieces with these letters, each once however often it's named.
fn Mill.pieces(self, labels: [Text]) -> List<Piece> {
  claim succeeds == labels.all(label => @shelf.any(cloth => cloth.label == label))
  claim if succeeds { result == named(@shelf, labels) }

  if labels.first_where(label => not @shelf.any(cloth => cloth.label == label)) is some(missing) {
    fail Refusal.no_such_piece(missing)
  }

  picked(@shelf, labels)
}

pub fn Mill.sell(edit self, number: Int, labels: [Text]) -> Sale {
  claim if fails { identical(self, old self) }
  claim if succeeds {
    piece.yardage(@shelf) == piece.yardage(old @shelf) - result.order.yards
      and @cash == old @cash + result.deal.price
      and @sales == old @sales + [result]
  }

  claim if succeeds {
    result.order.number == number and not @orders.any(each => each.number == number)
  }

  // The buyer leaves with cloth from the named pieces, and nothing on the shelf is joined or
  // altered.
  claim if succeeds {
    (old @orders).has(result.order) and every part in result.deal.taken {
      labels.has(part.label) and any whole in old @shelf { piece.is_cut_from(part, whole) }
    }
  }

  claim every part in @shelf {
    any whole in old @shelf { piece.is_rest_of(part, whole) }
  }

  claim if succeeds {
    result.deal.price == price_of(result.order, named(old @shelf, labels))
  }

  // An offer is turned away only if it names something that isn't there, or wouldn't do.
  claim succeeds
    == ((old @orders).first_where(each => each.number == number) is some(asked)
      and labels.all(label => (old @shelf).any(cloth => cloth.label == label))
      and order.would_do(asked, shortest_first(named(old @shelf, labels))))

  wanted = @order(number)
  offered = @pieces(labels)
  deal = offer(wanted, offered) catch objection { fail Refusal.declined(wanted, objection) }
  @shelf.retain(cloth => not labels.has(cloth.label))
  prove every hank: Hank {
    piece.tally(@shelf, hank) + piece.tally(offered, hank) == piece.tally(old @shelf, hank)
  }

  @shelf.extend(deal.kept)
  @orders.retain(each => each.number != number)
  @cash += deal.price
  sale = Sale { order: wanted, deal }
  @sales.push(sale)
  sale
}

// The ragman takes anything. Returns what he paid.
pub fn Mill.sell_as_rags(edit self, labels: [Text]) -> Int {
  claim if fails { identical(self, old self) }
  claim piece.yardage(@shelf) + piece.yardage(@rags)
    == piece.yardage(old @shelf) + piece.yardage(old @rags)

  pieces = @pieces(labels)
  paid = rag_price * piece.total_yards(pieces)
  @shelf.retain(cloth => not labels.has(cloth.label))
  @rags.extend(pieces)
  @cash += paid
  paid
}

// Sells all that's on the shelf to the ragman, and returns what he paid.
pub fn Mill.clear_shelf(edit self) -> Int {
  @sell_as_rags(@shelf.map(cloth => cloth.label)) catch _ { panic("these pieces are on the shelf") }
}
