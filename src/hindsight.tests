// Checks what the game tells the player against what then happens, if the mill is left to run.
import ./mill { Mill }
import ./order { Objection, Order }
import ./piece
import ./wording { pounds }

// `answer` followed the booking of the mill's newest piece, for this order.
pub fn check_forecast(answer: [Text], works: Mill, wanted: Order) {
  said = answer[answer.size - 1]
  label = piece.label(works.pieces_booked - 1)
  var future = works, refusal: Objection? = none
  while future.orders.has(wanted) {
    if future.is_closed {
      expect said.ends_with("the bank will close the mill on Friday of week {future.week}.")
      return
    }

    for delivery in future.run_week().deliveries {
      :turned_down(refused, objection) = delivery else continue
      is_finished = future.shelf.any(cloth => cloth.label == label)
      if refused == wanted and is_finished and refusal is none { refusal = objection }
    }
  }

  if future.sales.first_where(sale => sale.order == wanted) is some(sale) {
    if sale.deal.taken.any(cloth => cloth.label == label) {
      expect said.contains("will score it {sale.deal.verdict.score} ")
      expect said.ends_with("and pay {pounds(sale.deal.price)}.")
    } else {
      expect said.ends_with("for {pounds(sale.deal.price)}. This piece will be a remnant.")
    }
  } else if refusal is some(objection) {
    expect said == "{wording.objection(wanted, objection)} It won't sell."
  } else {
    expect said.ends_with("Weave them the rest.")
  }
}
