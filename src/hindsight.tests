// Checks what the game tells the player against what then happens, if the mill is left to run.
import ./command
import ./mill { Mill }
import ./order { Objection, Order }
import ./piece { Piece }
import ./wording { pounds }

// `answer` followed the booking of the mill's newest piece, for this order.
pub fn check_forecast(answer: [Text], works: Mill, wanted: Order) {
  said = answer[answer.size - 1]
  label = piece.label(works.pieces_booked - 1)
  var future = works, refusal: Objection? = none
  var held = works.promised_pieces(wanted)
  while future.orders.has(wanted) {
    if future.is_closed {
      expect said.ends_with("the bank will close the mill on Friday of week {future.week}.")
      return
    }

    for delivery in future.run_week().deliveries {
      if delivery is :piece_refused(_, poor, fault) {
        held.retain(cloth => cloth.label != poor)
        if poor == label { refusal = fault }
      }

      :turned_down(refused, objection) = delivery else continue
      is_finished = future.shelf.any(cloth => cloth.label == label)
      if refused == wanted and is_finished and refusal is none { refusal = objection }
    }
  }

  if future.sales.first_where(sale => sale.order == wanted) is some(sale) {
    if sale.deal.taken.any(cloth => cloth.label == label) {
      expect said.contains("will score it {sale.deal.verdict.score} ")
      expect said.ends_with("and pay {pounds(sale.deal.price)}.")
    } else {
      expect said.ends_with("for {pounds(sale.deal.price)}. This piece will be a remnant.")
    }
  } else if refusal is some(objection) {
    expect said == "{wording.objection(wanted, objection)} It won't sell."
  } else {
    check_unfilled(said, wanted, future.shelf.filter(cloth => held.has(cloth)))
  }
}

// These pieces were still held when the order lapsed.
fn check_unfilled(said: Str, wanted: Order, held: [Piece]) {
  _ = wanted.consider(held.sorted_by(cloth => cloth.yards.size)) catch objection {
    advice = if objection is :too_short(_) { "Weave them the rest." } else { "It won't sell." }
    expect said == "{wording.objection(wanted, objection)} {advice}"
    return
  }

  // They would have done, but there were too many for Friday to find that out.
  expect said.ends_with("It won't sell.")
}

// Leaves a copy of the mill to run by itself, and compares what each buyer does with the forecast.
pub fn check_forecasts(works: Mill) {
  var future = works
  while not future.is_closed { _ = future.run_week() }
  for wanted in works.orders.filter(each => each.due <= future.week) {
    if future.sales.first_where(sale => sale.order == wanted) is some(sale) {
      expect works.forecast(wanted).price == sale.deal.price
      expect works.forecast(wanted).taken == sale.deal.taken
    } else {
      expect works.forecast(wanted) fails _
    }
  }
}

// `answer` followed the threading of this loom for the order. It ends with a warning exactly when
// as much of the order as the warp holds would then be refused as too late.
pub fn check_threading(answer: [Text], works: Mill, side: mill.Side, wanted: Order) {
  var trial = works, warnings = List<Text>()
  yards = min(wanted.yards, works.loom(side).warp_left())
  _ = trial.weave_for(wanted.number, side, wanted.sample.weft, yards, :even, :when_free) catch e {
    if e is mill.Refusal(:too_late(_)) {
      warnings.push(
        "That loom couldn't then weave order {wanted.number} by Friday of week {wanted.due}."
      )
    }
  }

  expect answer.filter(line => line.contains("couldn't")) == warnings
  expect answer.last_items(warnings.size) == warnings
}

// `answer` is plan's, for the run that was then booked. Each of its orders is filled in the week
// and for the score and price that it gave, unless it warned that the bank would come first.
pub fn check_run(answer: [Text], works: Mill) {
  rows = answer.filter(line => line.starts_with("  "))
  expect not rows.is_empty()
  var warnings = List<Text>()
  for row in rows {
    wanted = works.order(row.words().first()?.to_int() else panic("a row starts with its order"))
    var future = works
    while future.orders.has(wanted) and not future.is_closed {
      week = future.run_week().week
      sale = future.sales.first_where(each => each.order == wanted) else continue
      expect row.words()
        .list()
        .join(" ")
        .contains(" scores {sale.deal.verdict.score} {pounds(sale.deal.price)} ")
      expect row.ends_with(" of week {week}")
    }

    if future.sales.any(sale => sale.order == wanted) { continue }
    expect future.orders.has(wanted)
    warnings.push_unique(
      "As things stand, the bank will close the mill on Friday of week {future.week}."
    )
  }

  expect answer.filter(line => line.contains("the bank")) == warnings
}

// A cancel takes off one piece that isn't begun. No other job is lost, put back or given to another
// order, none that's begun is moved, and none is moved into the past.
pub fn check_cancel(before: Mill, after: Mill, label: Str) {
  monday = 15 * (before.week - 1)
  expect (after.cash, after.orders, after.shelf) == (before.cash, before.orders, before.shelf)
  for side in mill.Side.all {
    var kept = copy before.loom(side).jobs
    if kept.find_where(job => job.work is :weaving(cloth) and cloth.label == label) is some(at) {
      expect kept.remove(at).starts >= monday
    }

    jobs = after.loom(side).jobs
    expect jobs.map(job => job.work) == kept.map(job => job.work)
    for at, was in kept {
      expect jobs[at].ends <= was.ends
      expect if was.starts < monday { jobs[at] == was } else { jobs[at].starts >= monday }
    }

    for cloth in after.loom(side).pieces() {
      expect after.promised_to(cloth) == before.promised_to(cloth)
    }
  }
}

pub fn check_friday(before: Mill, after: Mill) {
  for wanted in before.orders {
    finished = before.promised_pieces(wanted).filter(cloth => not is_on_a_loom(after, cloth))
    paid = after.sales.filter(sale => sale.order == wanted).sum(sale => sale.deal.price)
    if finished.size <= 10 { expect paid == best_price(wanted, finished) }

    // A buyer who's still collecting pieces lets go of just those that aren't good enough.
    if after.orders.has(wanted) and not wanted.buyer.wants_one_piece {
      for cloth in finished {
        expect (after.promised_to(cloth) == wanted.number) == is_good_enough(wanted, cloth)
      }
    }
  }
}

// Returns the most that `sell` would get for any of these pieces.
fn best_price(wanted: Order, pieces: [Piece]) -> Int {
  var best = 0
  for picks in 0..1 << pieces.size {
    var offered = List<Piece>()
    for at, cloth in pieces {
      if (picks >> at) & 1 == 1 { offered.push(cloth) }
    }

    price = wanted.consider(offered.sorted_by(cloth => cloth.yards.size)).price catch _ { 0 }
    best = max(best, price)
  }

  best
}

// Says whether the buyer would take this piece, if they wanted no more than it has.
fn is_good_enough(wanted: Order, cloth: Piece) -> Bool {
  smaller = Order { ..wanted, yards: min(wanted.yards, cloth.yards.size) }
  best_price(smaller, [cloth]) > 0
}

fn is_on_a_loom(works: Mill, cloth: Piece) -> Bool {
  works.looms.any(loom => loom.pieces().has(cloth))
}

// A sale of one remnant that `sell` would make, and what its order pays if the mill is left to run.
pub data Chance { line: Text, wanted: Order, now: Int, later: Int }

pub fn chances(works: Mill) -> List<Chance> {
  var future = works, found = List<Chance>()
  while not future.is_closed { _ = future.run_week() }
  for wanted in works.orders {
    later = future.sales.filter(sale => sale.order == wanted).sum(sale => sale.deal.price)
    for cloth in works.remnants() {
      now = best_price(wanted, [cloth])
      line = "sell {wanted.number} {cloth.label}"
      if now > 0 { found.push(Chance { line, wanted, now, later }) }
    }
  }

  found
}

// These lines suggest just the sales that waiting wouldn't better. Each pays what they say, and
// costs no other order its own.
pub fn check_hints(lines: [Text], works: Mill) {
  var hints = List<Text>()
  for line in lines {
    (offer, some(hint)) = line.cut_text(" now: ") else continue
    hints.push(hint)
    :sell(number, labels) = command.parse(hint) else panic("a hint is a line to type")
    var after = works
    expect offer.ends_with(" would pay {pounds(after.sell(number, labels).deal.price)}")
    for wanted in after.orders {
      expect price_to_come(after, wanted) == price_to_come(works, wanted)
    }
  }

  expect hints == chances(works).filter(each => each.now >= each.later).map(each => each.line)
}

// `answer` is share's, for this order's own warp. It lists the order unless that's going to sell.
pub fn check_sharing(answer: [Text], works: Mill, wanted: Order) {
  is_listed = answer.any(line => line.words().first() == "{wanted.number}")
  expect is_listed == (price_to_come(works, wanted) == 0)
}

// Returns what this order pays if the mill is left to run, and the bank doesn't step in.
fn price_to_come(works: Mill, wanted: Order) -> Int {
  var future = mill.without_the_bank(works)
  while future.orders.has(wanted) { _ = future.run_week() }
  future.sales.filter(sale => sale.order == wanted).sum(sale => sale.deal.price)
}
