// What the player reads on Friday night.
import ./calendar { Week }
import ./loom { Job }
import ./mill { Mill, Side, WeekReport }
import ./screen { heading, section }
import ./swatch { Card, Ink }
import ./wording { pounds, yards }

pub fn friday(works: Mill, report: WeekReport, ink: Ink) -> List<Text> {
  held = works.shelf.filter(cloth => works.promised_to(cloth) is not none)
  [heading("Friday of week {report.week}")]
    + swatch.cards(cards(works, report), ink)
    + section("Finished", finished(report))
    + section("Buyers", buyers(report))
    + (if held.is_empty() { [] } else { section("Waiting for more", screen.shelf(works, held)) })
    + section("Remnants nobody wanted", screen.shelf(works, works.remnants()))
    + ["Wages were {pounds(mill.weekly_wages)}."]
}

// There's a swatch of each piece that was being woven this week, and none of those that wait.
fn cards(works: Mill, report: WeekReport) -> List<Card> {
  Side.all.flat_map(side => {
    done =
      report.finished.filter_map(((where_done, job)) => if where_done == side { job } else { none })
    (done + works.loom(side).jobs).filter_map(job => card(side, job, report.week))
  })
}

fn card(side: Side, job: Job, week: Week) -> Card? {
  :weaving(cloth) = job.work else return none
  woven = min(job.ends, calendar.end_of(week)) - job.starts
  if woven <= 0 { return none }
  length = yards(cloth.yards.size)
  Card {
    title: "Piece {cloth.label}, {side.name} loom",
    plaid: cloth.plaid,
    note: if woven == cloth.yards.size { length } else { "{woven} of {length} so far" },
  }
}

fn finished(report: WeekReport) -> List<Text> {
  screen.columns(report.finished.map(((side, job)) => [
    side.name,
    match job.work {
      :threading(stripes, length) => "threaded with {yards(length)} of {stripes.letters()}"
      :weaving(cloth) => "piece {cloth.label}, {yards(cloth.yards.size)}, {wording.lots(cloth)}"
    },
  ]))
}

fn buyers(report: WeekReport) -> List<Text> {
  deliveries = report.deliveries.map(delivery => match delivery {
    :sold(sale) => "  {wording.sale(sale)}"
    :turned_down(wanted, objection) =>
      "  Order {wanted.number} is refused. {wording.objection(wanted, objection)}"
    :piece_refused(wanted, label, objection) =>
      "  Piece {label} is refused for order {wanted.number}. {wording.objection(wanted, objection)}"
  })

  lapsed = report.lapsed.map(wanted => "the {wanted.buyer.title()} ({wanted.number})")
  if lapsed.is_empty() {
    deliveries
  } else {
    deliveries + ["  Gone elsewhere: {lapsed.join(", ")}."]
  }
}
