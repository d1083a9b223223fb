// Decides which of the orders that the player names can be woven in one run.
import ./dyeing { JobYarn }
import ./loom
import ./mill { Booking, Mill, Run, Side }
import ./order { Order }
import ./sett { Sett }
import ./yarn { Yards }

// What `plan` or `book` asks for. `yards` and `stripes` are for a new warp.
pub data RunRequest { side: Side, yards: Yards?, stripes: Sett?, numbers: List<Int> }
  where numbers.size > 0

pub table Reason | message: Str {
  promised       | "it has a piece promised"
  unsuited       | "it doesn't suit the warp"
  short_of_warp  | "there's too little warp"
  short_of_time  | "there isn't the time"
  spoiled        | "a change of dye lot would spoil a piece"
}

pub data LeftOut { number: Int, reason: Reason }

pub data Proposal { run: Run, booking: Booking, left_out: List<LeftOut> }

pub data NothingToWeave { left_out: List<LeftOut> }

pub fn propose(works: Mill, request: RunRequest) -> Proposal {
  claim if succeeds { result.booking == works.rehearse(result.run) }

  named = Set.of(request.numbers).keys().map(number => works.order(number))
  if works.loom(request.side).warp is some(spare)
      and (request.yards is not none or request.stripes is not none) {
    fail loom.Refusal.still_warped(spare.yards.size)
  }

  stripes = works.loom(request.side).warp?.stripes else request.stripes else named[0].sample.warp
  var kept = List<Order>(), best: (Run, Booking)? = none, left_out = List<LeftOut>()
  for wanted in named {
    best = try_adding(works, request, stripes, kept, wanted) catch reason {
      left_out.push(LeftOut { number: wanted.number, reason })
      continue
    }

    kept.push(wanted)
  }

  (run, booking) = best else fail NothingToWeave { left_out }
  Proposal { run, booking, left_out }
}

// The whole run is worked out afresh, since one more order can change its length, its dyeing and
// the yards of warp that each piece gets.
fn try_adding(
  works: Mill,
  request: RunRequest,
  stripes: Sett,
  kept: [Order],
  wanted: Order,
) -> (Run, Booking) {
  if not works.promised_pieces(wanted).is_empty() { fail Reason.promised }
  if wanted.fit(stripes) is none { fail Reason.unsuited }

  orders = (kept + [wanted]).sorted_by(each => each.due)
  length = orders.sum(each => each.yards)
  spare = works.loom(request.side).warp?.yards.size
  if length > (spare else request.yards else yarn.longest_warp) { fail Reason.short_of_warp }

  new_warp = if spare is none {
    JobYarn { stripes, yards: request.yards else length }
  } else {
    none
  }

  run = Run { side: request.side, new_warp, orders }
  booking = works.rehearse(run) catch e {
    match e {
      mill.Refusal(:too_late(_)) | loom.Refusal(:season_ends_first) => fail Reason.short_of_time
      mill.Refusal(:declined(_, _)) => fail Reason.spoiled
      else => panic("the orders are open, there's enough warp, and a run dyes what it needs")
    }
  }

  (run, booking)
}
