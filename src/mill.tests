import ./sett

const green_and_blue = sett.parse("G6 B6")

fn stocked() -> Mill {
  var mill = Mill.new()
  _ = mill.dye([Batch { color: :green, hanks: 300 }, Batch { color: :blue, hanks: 300 }])
  mill
}

test "a batch costs the vat's fee and a pound a hank, and there's no credit" {
  var mill = stocked()
  expect mill.cash == 1800
  expect mill.dye(List.filled(6, Batch { color: :red, hanks: 251 })) fails :cannot_afford(
    1806,
    1800,
  )
  expect mill.dye(List.filled(6, Batch { color: :red, hanks: 250 })) == [3, 4, 5, 6, 7, 8]
  expect mill.cash == 0
}

test "a piece reaches the shelf in the week that it's finished" {
  var mill = stocked()
  for side in Side.all { _ = mill.thread(side, green_and_blue, 10, :even) }
  _ = mill.weave(:left, green_and_blue, 7, :even)
  _ = mill.weave(:right, green_and_blue, 6, :even)
  _ = mill.run_week()
  expect mill.shelf.map(cloth => cloth.label) == ["B"]
  _ = mill.run_week()
  expect mill.shelf.map(cloth => cloth.label) == ["B", "A"]
}
