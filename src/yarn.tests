fn store_of(batches: [(Color, BatchSize)]) -> Store {
  var store = Store.new()
  for (color, hanks) in batches { _ = store.add_lot(color, hanks) }
  store
}

fn Store.leftovers(self) -> List<Int> { @lots.map(lot => lot.left) }

test "an even draw takes the smallest lot that covers it" {
  var store = store_of([(:green, 20), (:green, 200), (:green, 60), (:blue, 70)])
  _ = store.draw(sett.parse("G5 B7"), 10, :even)
  expect store.leftovers() == [20, 200, 10, 0]
}

test "if no lot covers it, an even draw takes the biggest first" {
  var store = store_of([(:red, 5), (:red, 20), (:red, 18)])
  yards = store.draw(sett.parse("R12"), 3, :even)
  expect store.leftovers() == [5, 0, 2]
  expect yards.map(yard => yard.count(hank => hank.lot == 2)) == [12, 8, 0]
}

test "dregs go smallest first" {
  var store = store_of([(:red, 200), (:red, 7), (:red, 3)])
  _ = store.draw(sett.parse("R12"), 1, :dregs)
  expect store.leftovers() == [198, 0, 0]
}

test "a shortage names each color and what it lacks" {
  var store = store_of([(:green, 49), (:yellow, 10)])
  expect store.draw(sett.parse("G5 B6 Y"), 10, :even) fails Shortage {
    needed: [(:blue, 60), (:green, 50), (:yellow, 10)],
    missing: [(:blue, 60), (:green, 1)],
  }
}

test "each hank drawn is one fewer in the lot that it names" (
  extra: List<(Color, BatchSize)>,
  stripes: Sett,
  yards: Yards,
  preference: Preference,
) {
  var store = store_of(extra)
  for color in Color.all {
    while store.stock(color) < stripes.count(color) * yards { _ = store.add_lot(color, 97) }
  }

  hanks = store.draw(stripes, yards, preference).flat_map(yard => yard)
  for at, lot in store.lots {
    expect hanks.count(hank => hank == Hank { color: lot.color, lot: at + 1 })
      == lot.dyed - lot.left
  }
}

test "yarn goes back to the lots that it came from, even one that it emptied" {
  var store = store_of([(:red, 200), (:red, 7), (:green, 30)])
  first = store.draw(sett.parse("R10 G2"), 2, :dregs)
  _ = store.draw(sett.parse("R6 G6"), 1, :dregs)
  expect store.leftovers() == [181, 0, 20]
  store.put_back(first)
  expect store.leftovers() == [194, 7, 24]
}
