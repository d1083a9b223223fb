// What will happen to an order if the mill is left to run. Nothing here changes the mill.
part of mill

// For each promised piece, by its letter, what the buyer says as they refuse it, or else what they
// say of the pieces that are still held when the order lapses.
pub data Unfilled { objections: Map<Text, Objection> }

// What the buyer will make of the pieces that are promised to them. It goes a Friday at a time, as
// `deliver` will, since a buyer doesn't wait for a better piece that's still on a loom.
pub fn Mill.forecast(self, wanted: Order) -> Deal {
  var held = @held_for(wanted), objections = Map<Text, Objection>(), latest: Objection? = none
  for week in @week..=wanted.due {
    held.extend(@coming_off(week).filter(cloth => @promised_to(cloth) == wanted.number))
    if held.is_empty() { continue }
    objection = match reply_to(wanted, picked(held, best_choice(wanted, held))) {
      :taken(deal) => return deal
      :refused(reason) => reason
    }

    for (label, fault) in let_go(wanted, held, objection) { objections[label] = fault }
    held.retain(cloth => not objections.has(cloth.label))
    latest = objection
  }

  // What's still held can only be good enough together if there were too many pieces to compare.
  // Then the last Friday's objection stands.
  if latest is some(objection) and not held.is_empty() {
    together = if reply_to(wanted, held) is :refused(reason) { reason } else { objection }
    for cloth in held { objections[cloth.label] = together }
  }

  fail Unfilled { objections }
}

// What will become of one promised piece.
pub type Fate =
  | sold(Deal)
  | passed_over(Deal)      // Other pieces fill the order.
  | needs_more(Objection)  // It's good enough, but the order is still short.
  | unsold(Objection)

pub fn Mill.fate_of(self, label: Str, wanted: Order) -> Fate {
  deal = @forecast(wanted) catch unfilled {
    reason =
      unfilled.objections.get(label) else panic("it's promised, and finished before it's due")
    return if wanted.can_be_topped_up(reason) { :needs_more(reason) } else { :unsold(reason) }
  }

  if deal.taken.any(cloth => cloth.label == label) { :sold(deal) } else { :passed_over(deal) }
}

// Returns the booked pieces that will be finished in this week.
fn Mill.coming_off(self, week: Int) -> List<Piece> {
  @looms.flat_map(loom => loom.jobs).filter_map(job => {
    if job.work is :weaving(cloth) and calendar.week_ending(job.ends) == week {
      cloth
    } else {
      none
    }
  })
}

// Returns the week in which the bank will close the mill if it's left to run, provided that this
// order will still be open then.
pub fn Mill.closure_before(self, wanted: Order) -> Week? {
  var future = self
  while future.orders.has(wanted) {
    if future.is_closed { return future.week }
    _ = future.run_week()
  }

  none
}
