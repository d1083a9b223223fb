import ./sett

fn need(yards: Yards, stripes: Str) -> Need { Need { stripes: sett.parse(stripes), yards } }

// The store has these lots of green. The batches are written as `dye` takes them.
fn dyed(lots: [yarn.BatchSize], job: Need, later: [Need] = []) -> Text {
  var store = Store.new()
  for hanks in lots { _ = store.add_lot(:green, hanks) }
  batches_before(store, job, later).map(each => "{Char(each.color.letter)} {each.hanks}").join(" ")
}

test "a job's colors are dyed in order, for the later jobs too, and no others yet" {
  expect dyed([], need(10, "W2 Y2 R2 G2 B2 K2")) == "K 20 B 20 G 20 R 20 Y 20 W 20"
  expect dyed([], need(10, "G6 B6"), [need(3, "G2 R10"), need(2, "G12")]) == "B 60 G 90"
}

test "a color is dyed unless one lot covers it, whatever the lots come to together" {
  expect dyed([60], need(5, "G12"), [need(5, "G12")]) == ""
  expect dyed([59, 59], need(5, "G12"), [need(5, "G12")]) == "G 120"
  expect dyed([300, 300], need(30, "G12")) == "G 300"
}

test "further batches follow only while the store is short for this job" {
  expect dyed([], need(25, "G12"), [need(25, "G12")]) == "G 300"
  expect dyed([], need(30, "G12"), [need(5, "G12")]) == "G 300 G 120"
  expect dyed([60], need(30, "G12"), [need(5, "G12")]) == "G 300"
  expect dyed([59], need(30, "G12"), [need(30, "G12")]) == "G 300 G 300"
  expect dyed([], need(60, "G12")) == "G 300 G 300 G 120"
}
