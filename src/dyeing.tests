import random
import ./sett

fn job_of(yards: Yards, stripes: Str) -> JobYarn { JobYarn { stripes: sett.parse(stripes), yards } }

// The store has these lots of green. The batches are written as `dye` takes them.
fn dyed(lots: [yarn.BatchSize], job: JobYarn, later: [JobYarn] = []) -> Text {
  var store = Store.new()
  for hanks in lots { _ = store.add_lot(:green, hanks) }
  batches_before(store, job, later).map(each => "{Char(each.color.letter)} {each.hanks}").join(" ")
}

test "a job's colors are dyed in order, for the later jobs too, and no others yet" {
  expect dyed([], job_of(10, "W2 Y2 R2 G2 B2 K2")) == "K 20 B 20 G 20 R 20 Y 20 W 20"
  expect dyed([], job_of(10, "G6 B6"), [job_of(3, "G2 R10"), job_of(2, "G12")]) == "B 60 G 90"
}

test "up to 300 hanks have to come from one lot, whatever the lots come to together" {
  expect dyed([60], job_of(5, "G12"), [job_of(5, "G12")]) == ""
  expect dyed([59, 59], job_of(5, "G12"), [job_of(5, "G12")]) == "G 120"
}

test "two lots will do above 300 hanks, and three above 600" {
  expect dyed([200, 200], job_of(25, "G12")) == "G 300"
  expect dyed([300, 300], job_of(30, "G12")) == ""
  expect dyed([160, 5, 200], job_of(30, "G12")) == ""
  expect dyed([159, 5, 200], job_of(30, "G12")) == "G 300"
  expect dyed([250, 250, 250], job_of(50, "G12")) == "G 300"
  expect dyed([250, 250, 250], job_of(51, "G12")) == ""
  expect dyed([200, 200, 200, 200], job_of(51, "G12")) == "G 300"
}

test "further batches follow only while the store is short for this job" {
  expect dyed([], job_of(25, "G12"), [job_of(25, "G12")]) == "G 300"
  expect dyed([], job_of(30, "G12"), [job_of(5, "G12")]) == "G 300 G 120"
  expect dyed([60], job_of(30, "G12"), [job_of(5, "G12")]) == "G 300"
  expect dyed([59], job_of(30, "G12"), [job_of(30, "G12")]) == "G 300 G 300"
  expect dyed([], job_of(60, "G12")) == "G 300 G 300 G 120"
}

// Returns how many lots of this color the job would draw on, or none if the store is short.
fn lots_drawn(take store: Store, job: JobYarn, color: Color) -> Int? {
  yards = store.draw(job.stripes, job.yards, :even) catch _ { return none }
  Set.of(yards.flat_map(yard => yard)).count(hank => hank.color == color)
}

test "a color is dyed unless the store would give the job as few lots as fresh yarn would" (
  seed: u32,
) {
  var rng = random.new(seed)
  job = job_of(rng.between(1, 60), each("G12", "G11 R", "G10 R2", "G6 R6", "G5 R7"))
  var fresh = Store.new(), store = Store.new()
  for batch in batches_before(Store.new(), job, []) {
    _ = fresh.add_lot(batch.color, batch.hanks)
    if batch.color is :red { _ = store.add_lot(:red, batch.hanks) }
  }

  // The green is one hank short, just enough or plenty, in lots that may have been partly used.
  var to_add = job.hanks(:green) + each(-1, 0, 200)
  while to_add > 0 {
    hanks = min(to_add, rng.between(100, 300))
    _ = store.add_lot(:green, hanks)
    to_add -= hanks
  }

  if rng.below(4) == 0 and store.stock(:green) >= 12 {
    _ = store.draw(sett.parse("G12"), 1, :dregs)
  }

  is_dyed = batches_before(store, job, [job]).any(batch => batch.color is :green)
  expect is_dyed == (lots_drawn(store, job, :green) != lots_drawn(fresh, job, :green))
}
