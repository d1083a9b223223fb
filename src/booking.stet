// Books a run: several orders that are woven one after another on one warp.
part of mill

import ./dyeing { JobYarn }

// With no `new_warp`, it uses the loom's spare one. The orders are woven in this order.
pub data Run { side: Side, new_warp: JobYarn?, orders: List<Order> }

// The job that weaves an order's piece, and what the buyer will make of it.
pub data Quote { order: Order, job: Job, score: Int, price: Int }

pub data Booking { threading: Job?, quotes: List<Quote>, batches: List<Batch>, warp_left: Size }

// The thread counts times the lengths, for its warp and all its wefts.
spec fn Run.hanks(self, color: Color) -> Int { @warp_hanks(color) + weft_hanks(@orders, color) }

spec fn Run.warp_hanks(self, color: Color) -> Int {
  if @new_warp is some(warp) { warp.stripes.count(color) * warp.yards } else { 0 }
}

spec fn weft_hanks(orders: [Order], color: Color) -> Int {
  orders.sum(wanted => wanted.sample.weft.count(color) * wanted.yards)
}

spec fn batches_dyed(store: Store) -> [Batch] {
  store.lots.map(lot => Batch { color: lot.color, hanks: lot.dyed })
}

// Each order has a whole piece of its own weft on the loom, in time and worth the quoted price.
spec fn is_booked(works: Mill, run: Run, booking: Booking) -> Bool {
  booking.quotes.size == run.orders.size and every at, each in booking.quotes {
    each.order == run.orders[at]
      and works.looms[Int(run.side)].jobs.has(each.job)
      and is_in_time(each.job, each.order.number, works.orders)
      and is_woven_for(each.job, each.order)
      and is_fairly_priced(each)
  }
}

spec fn is_woven_for(job: Job, wanted: Order) -> Bool {
  job.work is :weaving(cloth)
    and cloth.yards.size == wanted.yards
    and cloth.plaid.weft == wanted.sample.weft
}

spec fn is_fairly_priced(quoted: Quote) -> Bool {
  wanted = quoted.order
  quoted.job.work is :weaving(cloth)
    and quoted.price == worth(wanted, cloth)
    and quoted.price == wanted.yards * wanted.buyer.rate * quoted.score / 100
    and quoted.score >= wanted.buyer.needs
}

// Returns what booking this run would do, money aside.
pub fn Mill.rehearse(self, run: Run) -> Booking {
  var trial = self
  trial.carry_out(run)
}

// Books all of the run, or none of it.
pub fn Mill.book(edit self, run: Run) -> Booking {
  claim if fails { identical(self, old self) }

  // It does just what was rehearsed, unless there's dyeing that the cash won't cover.
  claim if succeeds { result == (old self).rehearse(run) }
  claim if (old self).rehearse(run) returns rehearsed {
    succeeds == (rehearsed.batches.is_empty() or dyeing_cost(rehearsed.batches) <= old @cash)
  }

  claim if succeeds {
    @cash == old @cash - dyeing_cost(result.batches)
      and batches_dyed(@store) == batches_dyed(old @store) + result.batches
  }

  claim if succeeds {
    every color: Color {
      @store.stock(color)
        == (old @store).stock(color) + dyeing.hanks_in(result.batches, color) - run.hanks(color)
    }
  }

  claim if succeeds { is_booked(self, run, result) }

  var after = self
  booking = after.carry_out(run)
  cost = dyeing_cost(booking.batches)
  if not booking.batches.is_empty() and cost > @cash { fail Refusal.cannot_afford(cost, @cash) }
  after.cash -= cost
  self = after
  booking
}

// This is for a copy of the mill, since it doesn't pay for the dyeing, and may fail halfway.
fn Mill.carry_out(edit self, run: Run) -> Booking {
  claim @cash == old @cash
  claim if succeeds {
    batches_dyed(@store) == batches_dyed(old @store) + result.batches
  }

  claim if succeeds {
    every color: Color {
      @store.stock(color)
        == (old @store).stock(color) + dyeing.hanks_in(result.batches, color) - run.hanks(color)
    }
  }

  claim if succeeds { is_booked(self, run, result) }

  wefts = run.orders.map(wanted => JobYarn { stripes: wanted.sample.weft, yards: wanted.yards })
  var batches = List<Batch>(), threading: Job? = none, jobs = List<Job>()
  if run.new_warp is some(warp) {
    batches.extend(dye_for(edit @store, warp, wefts))
    threading = @thread(run.side, warp.stripes, warp.yards, :even, :when_free)
  }

  for at, wanted in run.orders {
    invariant @cash == old @cash and batches_dyed(@store) == batches_dyed(old @store) + batches
    invariant every color: Color {
      @store.stock(color)
        == (old @store).stock(color)
          + dyeing.hanks_in(batches, color)
          - run.warp_hanks(color)
          - weft_hanks(run.orders[..at], color)
    }

    invariant jobs.size == at and every i, job in jobs {
      @looms[Int(run.side)].jobs.has(job)
        and is_in_time(job, run.orders[i].number, @orders)
        and is_woven_for(job, run.orders[i])
    }

    weft = wefts[at]
    batches.extend(dye_for(edit @store, weft, wefts[at + 1..]))
    jobs.push(@weave_for(wanted.number, run.side, weft.stripes, weft.yards, :even, :when_free))
  }

  // The buyers come last, so that a run that's both late and spoiled is refused for being late.
  quotes = List.filled_by(jobs.size, at => quote(run.orders[at], jobs[at]))
  Booking { threading, quotes, batches, warp_left: @loom(run.side).warp_left() }
}

// A job can't draw on the batches of later ones, so each is dyed only when its job comes up.
fn dye_for(edit store: Store, job: JobYarn, later: [JobYarn]) -> List<Batch> {
  claim batches_dyed(store) == batches_dyed(old store) + result
  claim every color: Color {
    store.stock(color) == (old store).stock(color) + dyeing.hanks_in(result, color)
  }

  claim every hank: Hank { store.issued(hank) == (old store).issued(hank) }

  batches = dyeing.batches_before(store, job, later)
  for batch in batches { _ = store.add_lot(batch.color, batch.hanks) }
  batches
}

fn quote(wanted: Order, job: Job) -> Quote {
  claim if succeeds {
    result.order == wanted and result.job == job and is_fairly_priced(result)
  }

  :weaving(cloth) = job.work else panic("only a piece is quoted for")
  deal = wanted.consider([cloth]) catch objection { fail Refusal.declined(wanted, objection) }
  Quote { order: wanted, job, score: deal.verdict.score, price: deal.price }
}
