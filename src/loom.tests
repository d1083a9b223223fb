import ./sett

const green_and_blue = sett.parse("G6 B6")
const all_red = sett.parse("R12")

fn full_store() -> Store {
  var store = Store.new()
  for color in Color.all { _ = store.add_lot(color, 300) }
  store
}

fn threaded(edit store: Store, week: Week, yards: Yards) -> Loom {
  var loom = Loom.new()
  _ = loom.thread(edit store, week, green_and_blue, yards, :even)
  loom
}

test "threading takes three days, and a piece that follows it runs on into the next week" {
  var store = full_store()
  var loom = threaded(edit store, 1, 20)
  job = loom.weave(edit store, 1, "A", all_red, 8, :even)
  expect (job.starts, job.ends, loom.warp_left()) == (9, 17, 12)
  expect loom.weave(edit store, 1, "B", all_red, 1, :even) fails Refusal.week_is_full
  expect loom.finish_week(1).map(done => done.work) == [:threading(green_and_blue, 20)]
  expect loom.finish_week(2) == [job]
}

test "idle shifts can't be made up later" {
  var store = full_store()
  var loom = threaded(edit store, 1, 20)
  job = loom.weave(edit store, 3, "A", all_red, 15, :even)
  expect (job.starts, job.ends) == (30, 45)
  expect loom.finish_week(3).size == 2
}

test "a warp has to be woven out or cut off before the next one" {
  var store = full_store()
  var loom = threaded(edit store, 1, 5)
  expect loom.thread(edit store, 1, all_red, 5, :even) fails Refusal.still_warped(5)
  expect loom.weave(edit store, 1, "A", all_red, 6, :even) fails Refusal.warp_too_short(5)
  _ = loom.weave(edit store, 1, "A", all_red, 5, :even)
  expect loom.weave(edit store, 1, "B", all_red, 1, :even) fails Refusal.no_warp
  expect loom.thread(edit store, 1, all_red, 7, :even).ends == 23
  expect loom.cut_off().yards.size == 7
  expect loom.cut_off() fails Refusal.no_warp
}

test "work has to be done by the last Friday" {
  var store = full_store()
  var loom = threaded(edit store, 12, 20)
  expect loom.weave(edit store, 12, "A", all_red, 7, :even) fails Refusal.season_ends_first
  expect loom.weave(edit store, 12, "A", all_red, 6, :even).ends == 180
}

test "a job that can wait starts when the loom is free, but still has to end within the season" {
  var store = full_store()
  var loom = threaded(edit store, 10, 20)
  _ = loom.weave(edit store, 10, "A", all_red, 20, :even)
  expect loom.thread(edit store, 10, green_and_blue, 9, :even) fails Refusal.week_is_full
  expect loom.thread(edit store, 10, green_and_blue, 9, :even, :when_free).starts == 164
  expect loom.weave(
    edit store,
    10,
    "B",
    green_and_blue,
    8,
    :even,
    :when_free,
  ) fails Refusal.season_ends_first
  job = loom.weave(edit store, 10, "B", green_and_blue, 7, :even, :when_free)
  expect (job.starts, job.ends) == (173, 180)
}
