// The end of a week: the looms are cleared, buyers are offered what's held for them, and wages are
// paid.
part of mill

pub type Delivery =
  | sold(Sale)
  | turned_down(Order, Objection)
  | piece_refused(Order, label: Text, Objection)

pub data WeekReport {
  week: Week,
  finished: List<(Side, Job)>,
  deliveries: List<Delivery>,
  lapsed: List<Order>,
}

pub fn Mill.run_week(edit self) -> WeekReport {
  require not @is_closed

  // Friday takes off the looms just the jobs whose last shift was in this week.
  claim every at in 0..2 {
    every job in (old @looms)[at].jobs { @looms[at].jobs.has(job) == (job.ends > 15 * old @week) }
  }

  week = @week
  finished = @run_looms()
  var deliveries = List<Delivery>()
  for wanted in copy @orders { deliveries.extend(@deliver(wanted)) }

  lapsed = @orders.filter(each => each.due <= week)
  @orders.retain(each => each.due > week)
  @cash -= weekly_wages
  if week == season_weeks or @is_bankrupt() {
    @is_closed = true
  } else {
    @week += 1
    @orders.extend(@market.orders_placed(@week))
  }

  WeekReport { week, finished, deliveries, lapsed }
}

// The bank will carry the wages for a while, but nothing else.
fn Mill.is_bankrupt(self) -> Bool { @cash < -overdraft }

fn Mill.run_looms(edit self) -> List<(Side, Job)> {
  // No cloth can be sold before its last shift is over.
  claim every cloth in @shelf {
    (old @shelf).has(cloth) or any each in old @looms { is_done_on(each, cloth, @week) }
  }

  claim every at in 0..2 {
    every job in (old @looms)[at].jobs { @looms[at].jobs.has(job) == (job.ends > 15 * @week) }
  }

  var finished = List<(Side, Job)>()
  for side in Side.all {
    done = @looms[Int(side)].finish_week(@week)
    shelve(edit @shelf, done)
    finished.extend(done.map(job => (side, job)))
  }

  finished
}

spec fn is_done_on(busy: Loom, cloth: Piece, week: Week) -> Bool {
  any job in busy.jobs {
    job.work is :weaving(woven) and woven == cloth and job.ends <= 15 * week
  }
}

fn shelve(edit shelf: List<Piece>, done: [Job]) {
  claim every cloth in shelf {
    (old shelf).has(cloth) or any job in done { job.work is :weaving(woven) and woven == cloth }
  }

  claim every hank: Hank {
    piece.tally(shelf, hank) == piece.tally(old shelf, hank) + loom.tally_of_jobs(done, hank)
  }

  for job in done {
    if job.work is :weaving(cloth) { shelf.push(cloth) }
  }
}

// Offers a buyer what's held for them. Returns what there is to tell, which may be nothing yet.
fn Mill.deliver(edit self, wanted: Order) -> List<Delivery> {
  // If any of the held pieces would fill the order, it's filled, and no others would fetch more.
  spec promised = old @held_for(wanted)
  claim if (old @orders).first_where(each => each.number == wanted.number) == wanted
      and promised.size <= 10 {
    every labels: List<Text> {
      if price_of(wanted, named(promised, labels)) returns price {
        price == 0 or (result is [:sold(sale)] and sale.deal.price >= price)
      }
    }
  }

  held = @held_for(wanted)
  if held.is_empty() { return [] }

  choice = best_choice(wanted, held)
  prove every cloth in @shelf {
    if choice.has(cloth.label) { @promised_to(cloth) == wanted.number }
  }

  prove identical(named(@shelf, choice), named(held, choice)) by {
    selection.named_in_part(@shelf, choice, cloth => @promised_to(cloth) == wanted.number)
  }

  prove choice.all(label => @shelf.any(cloth => cloth.label == label))
  sale = @sell(wanted.number, choice) catch refusal {
    :declined(_, objection) =
      refusal else panic("the order is open and its pieces are on the shelf")
    return @release(wanted, held, objection)
  }

  [:sold(sale)]
}

fn Mill.held_for(self, wanted: Order) -> List<Piece> {
  @shelf.filter(cloth => @promised_to(cloth) == wanted.number)
}

// Makes remnants of the held pieces that the buyer lets go of, and returns what there is to tell.
fn Mill.release(edit self, wanted: Order, held: [Piece], objection: Objection) -> List<Delivery> {
  refused = let_go(wanted, held, objection)
  for (label, _) in refused { _ = @promises.swap_remove(label) }
  if wanted.buyer.wants_one_piece { return [:turned_down(wanted, objection)] }
  refused.map(((label, fault)) => :piece_refused(wanted, label, fault))
}
