// Books a run: several orders that are woven one after another on one warp.
part of mill

import ./dyeing { Need }

// With no `new_warp`, it uses the loom's spare one. The orders are woven in this order.
pub data Run { side: Side, new_warp: Need?, orders: List<Order> }

// The job that weaves an order's piece, and what the buyer will make of it.
pub data Promise { order: Order, job: Job, score: Int, price: Int }

pub data Booking { threading: Job?, promises: List<Promise>, batches: List<Batch>, warp_left: Size }

// Returns what booking this run would do, money aside.
pub fn Mill.rehearse(self, run: Run) -> Booking {
  var trial = self
  trial.carry_out(run)
}

// Books all of the run, or none of it.
pub fn Mill.book(edit self, run: Run) -> Booking {
  var after = self
  booking = after.carry_out(run)
  cost = dyeing_cost(booking.batches)
  if not booking.batches.is_empty() and cost > @cash { fail Refusal.cannot_afford(cost, @cash) }
  after.cash -= cost
  self = after
  booking
}

// This is for a copy of the mill, since it doesn't pay for the dyeing, and may fail halfway.
fn Mill.carry_out(edit self, run: Run) -> Booking {
  wefts = run.orders.map(wanted => Need { stripes: wanted.sample.weft, yards: wanted.yards })
  var batches = List<Batch>(), threading: Job? = none, jobs = List<Job>()
  if run.new_warp is some(warp) {
    batches.extend(dye_for(edit @store, warp, wefts))
    threading = @thread(run.side, warp.stripes, warp.yards, :even, :when_free)
  }

  for at, wanted in run.orders {
    weft = wefts[at]
    batches.extend(dye_for(edit @store, weft, wefts[at + 1..]))
    jobs.push(@weave_for(wanted.number, run.side, weft.stripes, weft.yards, :even, :when_free))
  }

  // The buyers come last, so that a run that's both late and spoiled is refused for being late.
  promises = List.filled_by(jobs.size, at => promise(run.orders[at], jobs[at]))
  Booking { threading, promises, batches, warp_left: @loom(run.side).warp_left() }
}

// A job can't draw on the batches of later ones, so each is dyed only when its job comes up.
fn dye_for(edit store: Store, job: Need, later: [Need]) -> List<Batch> {
  batches = dyeing.batches_before(store, job, later)
  for batch in batches { _ = store.add_lot(batch.color, batch.hanks) }
  batches
}

fn promise(wanted: Order, job: Job) -> Promise {
  :weaving(cloth) = job.work else panic("only a piece is promised")
  deal = wanted.consider([cloth]) catch objection { fail Refusal.declined(wanted, objection) }
  Promise { order: wanted, job, score: deal.verdict.score, price: deal.price }
}
