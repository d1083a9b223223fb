// The sentences that answer a command. They're handed the facts, and decide no rule.
import printf
import ./calendar { Week }
import ./loom { Job }
import ./mill { Batch, Cancellation, Fate, Sale, Side }
import ./order { Objection, Order, Verdict }
import ./piece { Piece }
import ./planner { LeftOut }
import ./sett { Color }
import ./yarn { Store }

pub fn pounds(amount: Int) -> Text {
  if amount < 0 { "-£{(-amount).with_commas()}" } else { "£{amount.with_commas()}" }
}

pub fn yards(count: Int) -> Text { count.with_noun("yard", "yards") }

pub fn dyed(batches: [Batch], lots: [Int], cash: Int) -> Text {
  named = List.filled_by(batches.size, at => {
    "{batches[at].hanks} {batches[at].color.name} (lot {lots[at]})"
  })

  "Dyed {named.join(", ")} for {pounds(mill.dyeing_cost(batches))}. You have {pounds(cash)}."
}

pub fn job(job: Job) -> Text {
  what = match job.work {
    :threading(stripes, length) => "threading {yards(length)} of {stripes.letters()}"
    :weaving(cloth) => "weaving piece {cloth.label}, {yards(cloth.yards.size)}"
  }

  "{what}, until {calendar.day_ending(job.ends)}"
}

pub fn booked(side: Side, work: Job) -> Text { "The {side.name} loom is {job(work)}." }

pub fn canceled(done: Cancellation) -> List<Text> {
  line = "Piece {done.label} is canceled. "
    + "The {done.side.name} loom has {yards(done.warp_left)} of warp to spare."
  if done.wasted == 0 { return [line] }
  [line, "You cut off its {yards(done.wasted)} of warp as waste, since a new warp follows it."]
}

pub fn lots(cloth: Piece) -> Text {
  changes = piece.lot_changes(cloth.yards)
  if changes == 0 { "evenly dyed" } else { "{changes.with_noun("change", "changes")} of lot" }
}

fn score(verdict: Verdict) -> Text {
  if verdict.lot_changes == 0 { return "{verdict.score}" }
  changes = verdict.lot_changes.with_noun("change", "changes")
  "{verdict.score} ({verdict.likeness} less {changes} of dye lot)"
}

pub fn sale(sale: Sale) -> Text {
  cuts = sale.deal.taken.map(cloth => "{yards(cloth.yards.size)} of {cloth.label}").join(", ")
  "The {sale.order.buyer.title()} takes {cuts} for order {sale.order.number}, "
    + "scores it {score(sale.deal.verdict)} and pays {pounds(sale.deal.price)}."
}

pub fn rags(paid: Int) -> Text { "The ragman pays {pounds(paid)}." }

pub fn objection(wanted: Order, reason: Objection) -> Text {
  "The {wanted.buyer.title()} " + match reason {
    :separate_pieces => "wants one continuous piece, not remnants."
    :too_short(offered) => "wants {yards(wanted.yards)}, and that's only {offered}."
    :too_far_off(verdict) => "scores it {score(verdict)}, and needs {wanted.buyer.needs}."
  }
}

pub fn late_warning(wanted: Order) -> Text {
  "That loom couldn't then weave order {wanted.number} by Friday of week {wanted.due}."
}

pub fn bank_warning(week: Week) -> Text {
  "As things stand, the bank will close the mill on Friday of week {week}."
}

pub fn forecast(wanted: Order, fate: Fate) -> Text {
  buyer = "The {wanted.buyer.title()}"
  match fate {
    :sold(deal) => "{buyer} will score it {score(deal.verdict)} and pay {pounds(deal.price)}."
    :passed_over(deal) => {
      others = deal.taken.map(cloth => cloth.label).join(" and ")
      "{buyer} will take {others} instead, for {pounds(deal.price)}. This piece will be a remnant."
    }
    :needs_more(reason) => "{objection(wanted, reason)} Weave them the rest."
    :unsold(reason) => "{objection(wanted, reason)} It won't sell."
  }
}

pub fn left_out(orders: [LeftOut]) -> List<Text> {
  orders.map(each => "Order {each.number} is left out: {each.reason.message}.")
}

pub fn nothing_to_weave(refusal: planner.NothingToWeave) -> List<Text> {
  left_out(refusal.left_out) + ["There's nothing to weave."]
}

pub fn to_dye(batches: [Batch]) -> Text {
  if batches.is_empty() { return "No dyeing is needed." }
  named = batches.map(batch => "{batch.hanks} {batch.color.name}")
  "Dye {named.join(", ")} for {pounds(mill.dyeing_cost(batches))}."
}

// These are written as the dye command takes them.
fn amounts(hanks: [(Color, Int)]) -> Text {
  hanks.map(((color, count)) => "{Char(color.letter)} {count}").join(" ")
}

pub fn shortage(shortage: yarn.Shortage) -> Text {
  "That takes {amounts(shortage.needed)} in hanks, and you're short by {amounts(shortage.missing)}."
}

// Says what a job took from the store, and warns of any color that came from several lots.
pub fn yarn_used(before: Store, after: Store) -> List<Text> {
  var used = List<Text>(), mixed = List<Text>()
  for color in Color.all {
    var portions = List<Text>()
    for at, lot in before.lots {
      taken = lot.left - after.lots[at].left
      if lot.color == color and taken > 0 { portions.push("{taken} {color.name} (lot {at + 1})") }
    }

    if portions.size > 1 { mixed.push(color.name) }
    used.extend(portions)
  }

  line = "Hanks used: {used.join(", ")}."
  if mixed.is_empty() {
    [line]
  } else {
    [line, "The change of lot will show in the {mixed.join(" and the ")}."]
  }
}

pub fn loom_refusal(refusal: loom.Refusal) -> Text {
  match refusal {
    :still_warped(left) => "That loom still has {yards(left)} of warp. Weave it or cut it first."
    :no_warp => "That loom has no warp to spare."
    :warp_too_short(left) => "That loom has only {yards(left)} of warp to spare."
    :week_is_full => "That loom is booked for the rest of this week."
    :season_ends_first => "The season would be over before that was done."
    :already_begun(label) => "Piece {label} is already begun."
  }
}

pub fn mill_refusal(refusal: mill.Refusal) -> Text {
  match refusal {
    :cannot_afford(cost, cash) => "That would cost {pounds(cost)}, and you have {pounds(cash)}."
    :no_such_order(number) => "Order {number} isn't open."
    :no_such_piece(label) => "There's no piece {printf.replace_control_chars(label)} on the shelf."
    :not_on_a_loom(label) => "There's no piece {printf.replace_control_chars(label)} on a loom."
    :too_late(wanted) => "That loom couldn't finish it by Friday of week {wanted.due}."
    :declined(wanted, reason) => objection(wanted, reason)
  }
}
