test "a seed always deals the same season, and the next seed another" (seed: u32) {
  expect deal(seed) == deal(seed)
  expect deal(seed) != deal(Int(seed) + 1)
}

test "orders are numbered in turn, and a warped loom could weave each in time" (seed: Int) {
  for at, (week, order) in deal(seed).arrivals {
    expect order.number == at + 1
    expect calendar.start_of(week) + order.yards <= calendar.end_of(order.due)
  }
}

test "each order's warp is within two threads of a tartan that's in fashion" (seed: Int) {
  market = deal(seed)
  for (week, order) in market.arrivals {
    current = market.fashions.filter(fashion => fashion.is_current(week))
    expect current.size == 3
    expect current.any(fashion => threads_apart(fashion.tartan.stripes(), order.sample.warp) <= 2)
  }
}

fn threads_apart(a: Sett, b: Sett) -> Int {
  List.filled_by(sett_size, at => at).count(at => a.threads[at] != b.threads[at])
}
