import ./fixtures { all_red, green_and_blue }
import ./sett

fn full_store() -> Store {
  var store = Store.new()
  for color in Color.all { _ = store.add_lot(color, 300) }
  store
}

fn threaded(edit store: Store, week: Week, yards: Yards) -> Loom {
  var loom = Loom.new()
  _ = loom.thread(edit store, week, green_and_blue, yards, :even)
  loom
}

test "threading takes three days, and a piece that follows it runs on into the next week" {
  var store = full_store()
  var loom = threaded(edit store, 1, 20)
  job = loom.weave(edit store, 1, "A", all_red, 8, :even)
  expect (job.starts, job.ends, loom.warp_left()) == (9, 17, 12)
  expect loom.weave(edit store, 1, "B", all_red, 1, :even) fails Refusal.week_is_full
  expect loom.finish_week(1).map(done => done.work) == [:threading(green_and_blue, 20)]
  expect loom.finish_week(2) == [job]
}

test "idle shifts can't be made up later" {
  var store = full_store()
  var loom = threaded(edit store, 1, 20)
  job = loom.weave(edit store, 3, "A", all_red, 15, :even)
  expect (job.starts, job.ends) == (30, 45)
  expect loom.finish_week(3).size == 2
}

test "a warp has to be woven out or cut off before the next one" {
  var store = full_store()
  var loom = threaded(edit store, 1, 5)
  expect loom.thread(edit store, 1, all_red, 5, :even) fails Refusal.still_warped(5)
  expect loom.weave(edit store, 1, "A", all_red, 6, :even) fails Refusal.warp_too_short(5)
  _ = loom.weave(edit store, 1, "A", all_red, 5, :even)
  expect loom.weave(edit store, 1, "B", all_red, 1, :even) fails Refusal.no_warp
  expect loom.thread(edit store, 1, all_red, 7, :even).ends == 23
  expect loom.cut_off().yards.size == 7
  expect loom.cut_off() fails Refusal.no_warp
}

test "work has to be done by the last Friday" {
  var store = full_store()
  var loom = threaded(edit store, 12, 20)
  expect loom.weave(edit store, 12, "A", all_red, 7, :even) fails Refusal.season_ends_first
  expect loom.weave(edit store, 12, "A", all_red, 6, :even).ends == 180
}

test "a job that can wait starts when the loom is free, but still has to end within the season" {
  var store = full_store()
  var loom = threaded(edit store, 10, 20)
  _ = loom.weave(edit store, 10, "A", all_red, 20, :even)
  expect loom.thread(edit store, 10, green_and_blue, 9, :even) fails Refusal.week_is_full
  expect loom.thread(edit store, 10, green_and_blue, 9, :even, :when_free).starts == 164
  expect loom.weave(
    edit store,
    10,
    "B",
    green_and_blue,
    8,
    :even,
    :when_free,
  ) fails Refusal.season_ends_first
  job = loom.weave(edit store, 10, "B", green_and_blue, 7, :even, :when_free)
  expect (job.starts, job.ends) == (173, 180)
}

fn Loom.times(self) -> List<(Int, Int)> { @jobs.map(job => (job.starts, job.ends)) }

test "canceling the last piece leaves the loom and the store as they were before it" {
  var store = full_store()
  var loom = threaded(edit store, 1, each(5, 20))
  before = (loom, store)
  _ = loom.weave(edit store, 1, "A", all_red, 5, :even)
  expect loom.cancel(edit store, 1, 1) is none
  expect (loom, store) == before
}

test "later pieces move up and keep their yarn, and the canceled one's warp is spare again" {
  var store = full_store()
  _ = store.add_lot(:green, 24)
  var loom = Loom.new()
  _ = loom.thread(edit store, 1, green_and_blue, 12, :dregs)
  for label in ["A", "B", "C"] { _ = loom.weave(edit store, 1, label, all_red, 2, :even) }
  before = loom.pieces()
  expect loom.cancel(edit store, 1, 2) is none
  expect loom.pieces() == [before[0], before[2]]
  expect (loom.times(), loom.warp_left()) == ([(0, 9), (9, 11), (11, 13)], 8)
  expect loom.weave(edit store, 1, "D", all_red, 2, :even)
    == Job { work: :weaving(Piece { ..before[1], label: "D" }), starts: 13, ends: 15 }
}

type Turn = weave(ShortLength) | cancel(which: u8)
type ShortLength = Int where 1 <= it <= 4

// Each yard of this warp is from its own lot, so the lots say where it was threaded.
test "a new piece takes the earliest spare yards, whatever was booked and canceled before" (
  turns: List<Turn>,
) {
  var store = Store.new(), loom = Loom.new()
  lots = List.filled_by(20, _ => store.add_lot(:green, 12))
  _ = store.add_lot(:red, 240)
  _ = loom.thread(edit store, 1, sett.parse("G12"), 20, :even)
  for turn in turns {
    pieces = loom.pieces()
    taken = pieces.flat_map(cloth => cloth.yards.map(yard => yard.warp.hanks[0].lot))
    spare = lots.filter(lot => not taken.has(lot))
    expect (loom.warp?.yards else []).map(yard => yard.hanks[0].lot) == spare
    match turn {
      :weave(yards) if yards <= spare.size => {
        expect loom.weave(edit store, 1, "A", all_red, yards, :even, :when_free).work
            is :weaving(cloth)
          and cloth.yards.map(yard => yard.warp.hanks[0].lot) == spare[..yards]
      }
      :cancel(which) if not pieces.is_empty() =>
        _ = loom.cancel(edit store, 1, 1 + which % pieces.size)
      else => {}
    }
  }
}

test "a piece is begun once one of its shifts has been worked" {
  var store = full_store()
  var loom = threaded(edit store, 1, 20)
  first = each(5, 6)
  _ = loom.weave(edit store, 1, "A", all_red, first, :even)
  _ = loom.weave(edit store, 1, "B", all_red, 4, :even, :when_free)
  _ = loom.finish_week(1)
  if first == 5 {
    expect loom.cancel(edit store, 2, 0) fails Refusal.already_begun("B")
  } else {
    expect loom.cancel(edit store, 2, 0) is none
    expect (loom.times(), loom.booked_until) == ([], 15)
  }
}

test "a canceled piece's warp is waste if the loom is threaded after it, with any sett" {
  var store = full_store()
  var loom = threaded(edit store, 1, 5)
  _ = loom.weave(edit store, 1, "A", all_red, 5, :even)
  _ = loom.thread(edit store, 1, each(all_red, green_and_blue), 7, :even)
  if each(false, true) { _ = loom.cut_off() }
  spare = loom.warp
  expect loom.cancel(edit store, 1, 1) is some(waste)
    and (waste.stripes, waste.yards.size) == (green_and_blue, 5)
  expect (loom.times(), loom.warp) == ([(0, 9), (9, 18)], spare)
}
