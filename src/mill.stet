// The whole mill, and everything that the player can do to it.
import ./calendar { Week, season_weeks }
import ./loom { Job, Loom, Warp }
import ./piece { Piece }
import ./sett { Color, Sett }
import ./yarn { BatchSize, Preference, Store, Yards }

// Money is in whole pounds.
pub const starting_cash = 2500
pub const vat_fee = 50
pub const hank_price = 1

pub type Side = left | right

pub data Batch { color: Color, hanks: BatchSize }

pub type Refusal = cannot_afford(cost: Int, cash: Int)

pub type Mill {
  pub readonly week: Week = 1,
  pub readonly is_closed: Bool = false,
  pub readonly cash: Int = starting_cash,
  pub readonly store: Store = Store.new(),
  pub readonly looms: [Loom; 2] = [Loom.new(), Loom.new()],
  pub readonly shelf: List<Piece> = [],
  pub readonly pieces_booked: Size = 0,
  pub readonly wasted: List<Warp> = [],
}

pub fn Mill.new() -> Mill { Mill {} }

pub fn Mill.loom(self, side: Side) -> read Loom { @looms[Int(side)] }

pub fn dyeing_cost(batches: [Batch]) -> Int {
  batches.sum(batch => vat_fee + hank_price * batch.hanks)
}

// Each batch becomes a lot of its own. Returns their numbers.
pub fn Mill.dye(edit self, batches: [Batch]) -> List<Int> {
  claim if fails { self == old self }
  claim if succeeds { @cash == old @cash - dyeing_cost(batches) and @cash >= 0 }

  cost = dyeing_cost(batches)
  if cost > @cash { fail Refusal.cannot_afford(cost, @cash) }
  @cash -= cost
  var numbers = List<Int>()
  for batch in batches { numbers.push(@store.add_lot(batch.color, batch.hanks)) }
  numbers
}

pub fn Mill.thread(
  edit self,
  side: Side,
  stripes: Sett,
  yards: Yards,
  preference: Preference,
) -> Job {
  claim if fails { self == old self }

  @looms[Int(side)].thread(edit @store, @week, stripes, yards, preference)
}

pub fn Mill.weave(edit self, side: Side, weft: Sett, yards: Yards, preference: Preference) -> Job {
  claim if fails { self == old self }

  label = piece.label(@pieces_booked)
  job = @looms[Int(side)].weave(edit @store, @week, label, weft, yards, preference)
  @pieces_booked += 1
  job
}

// Returns how many yards of warp were wasted.
pub fn Mill.cut_off(edit self, side: Side) -> Int {
  claim if fails { self == old self }

  warp = @looms[Int(side)].cut_off()
  @wasted.push(warp)
  warp.yards.size
}

pub data WeekReport { week: Week, finished: List<(Side, Job)> }

pub fn Mill.run_week(edit self) -> WeekReport {
  require not @is_closed

  report = WeekReport { week: @week, finished: @run_looms() }
  if @week == season_weeks { @is_closed = true } else { @week += 1 }
  report
}

fn Mill.run_looms(edit self) -> List<(Side, Job)> {
  var finished = List<(Side, Job)>()
  for side in Side.all {
    for job in @looms[Int(side)].finish_week(@week) {
      if job.work is :weaving(cloth) { @shelf.push(cloth) }
      finished.push((side, job))
    }
  }

  finished
}
