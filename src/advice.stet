// Views that help the player to plan. They change nothing, and use the buyers' own judgment.
import ./calendar { day_ending }
import ./loom { Job }
import ./mill { Mill, Side }
import ./order { Order }
import ./planner { Proposal }
import ./screen
import ./sett { Sett }
import ./swatch { Card, Ink }
import ./wording { pounds, yards }

// Lists the orders that could share this warp, each with its own weft.
pub fn sharing(works: Mill, warp: Sett) -> List<Text> {
  suited = works.orders.filter_map(wanted => {
    if is_waiting(works, wanted) { (wanted, try wanted.fit(warp)) } else { none }
  })

  if suited.is_empty() {
    return ["No waiting order could be woven on {warp.letters()}."]
  }

  length = suited.sum(((wanted, _)) => wanted.yards)
  income = suited.sum(((wanted, score)) => wanted.price_at(score))
  rows = suited.map(((wanted, score)) => {
    price_row(wanted, score, wanted.price_at(score), "by week {wanted.due}")
  })

  ["A warp of {warp.letters()} would suit {yards(length)} of orders, worth {pounds(income)}:"]
    + price_table(rows)
}

fn price_row(wanted: Order, score: Int, price: Int, date: Str) -> List<Text> {
  [
    "{wanted.number}",
    wanted.buyer.title(),
    yards(wanted.yards),
    "scores {score}",
    pounds(price),
    date,
  ]
}

fn price_table(rows: [List<Text>]) -> List<Text> {
  screen.columns(rows, [:right, :left, :right, :left, :right])
}

// An order waits until the pieces that are promised to it would fill it.
fn is_waiting(works: Mill, wanted: Order) -> Bool {
  _ = works.forecast(wanted) catch _ { return true }
  false
}

// Says what a job that's just been booked on this loom means for the order that it's for.
pub fn outlook(works: Mill, wanted: Order, side: Side, job: Job) -> List<Text> {
  match job.work {
    :threading(_, length) => {
      // A short warp only has to leave time for as much of the order as it holds.
      is_in_time = works.can_finish(wanted, side, min(wanted.yards, length))
      if is_in_time { [] } else { [wording.late_warning(wanted)] }
    }
    :weaving(cloth) =>
      [wording.forecast(wanted, works.fate_of(cloth.label, wanted))] + bank_warning(works, wanted)
  }
}

fn bank_warning(works: Mill, wanted: Order) -> List<Text> {
  week = works.closure_before(wanted) else return []
  [wording.bank_warning(week)]
}

// Books a run on a copy of the mill, to say what `book` would, or else why it would be refused.
pub fn plan(works: Mill, proposal: Proposal) -> List<Text> {
  var trial = works
  _ = trial.book(proposal.run) catch mill.Refusal(refusal) {
    return run_sheet(proposal) + [wording.mill_refusal(refusal)]
  }

  booked_run(trial, proposal)
}

// Sets out a run that this mill has just booked, and warns if the bank would cut it short.
pub fn booked_run(works: Mill, proposal: Proposal) -> List<Text> {
  // If any of the run's orders is still open when the bank steps in, the last one is.
  last = proposal.run.orders.last() else panic("a proposal keeps an order")
  run_sheet(proposal) + bank_warning(works, last)
}

fn run_sheet(proposal: Proposal) -> List<Text> {
  booking = proposal.booking
  var lines = List<Text>()
  if booking.threading is some(job) and job.work is :threading(stripes, length) {
    lines.push("Thread {yards(length)} of {stripes.letters()}, until {day_ending(job.ends)}.")
  }

  rows = booking.quotes.map(quote => {
    price_row(quote.order, quote.score, quote.price, day_ending(quote.job.ends))
  })

  income = booking.quotes.sum(quote => quote.price)
  lines + price_table(rows) + wording.left_out(proposal.left_out) + [
    wording.to_dye(booking.batches),
    "The run pays {pounds(income)}, and leaves {yards(booking.warp_left)} of warp.",
  ]
}

// Sets a buyer's sample beside what each loom would make with its weft.
pub fn comparison(works: Mill, wanted: Order, ink: Ink) -> List<Text> {
  var cards: List<Card> = [
    Card { title: "The sample", plaid: wanted.sample, note: "needs {wanted.buyer.needs}" },
  ]
  for side in Side.all {
    warp = works.loom(side).warp else continue
    plaid = wanted.woven_on(warp.stripes)
    cards.push(Card {
      title: "On the {side.name} loom",
      plaid,
      note: "likeness {plaid.likeness(wanted.sample)}",
    })
  }

  cut = if wanted.buyer.wants_one_piece {
    "in one continuous piece"
  } else {
    "in any number of pieces"
  }

  swatch.cards(cards, ink) + [
    "The {wanted.buyer.title()} wants {yards(wanted.yards)} {cut}, by Friday of week {wanted.due}.",
    "It pays up to {pounds(wanted.full_price())}. Each change of dye lot takes {wanted.buyer.eye} off the score.",
  ]
}

// Points out each remnant that would fill an order by itself, unless waiting would pay more.
pub fn remnant_sales(works: Mill) -> List<Text> {
  remnants = works.remnants()
  var lines = List<Text>()
  for wanted in works.orders {
    offers = remnants.filter_map(cloth => {
      deal = wanted.consider([cloth]) catch _ { return none }
      (cloth.label, deal.price)
    })

    if offers.is_empty() { continue }
    coming = pay_to_come(works, wanted)
    for (label, price) in offers {
      if price < coming { continue }
      lines.push(
        "The {wanted.buyer.title()} would pay {pounds(price)} now: sell {wanted.number} {label}"
      )
    }
  }

  lines
}

// Returns what this order will pay if the mill is left to run, which may be nothing.
fn pay_to_come(works: Mill, wanted: Order) -> Int {
  deal = works.forecast(wanted) catch _ { return 0 }
  if works.closure_before(wanted) is none { deal.price } else { 0 }
}
