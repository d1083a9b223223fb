import ./fixtures { all_red, green_and_blue, market_of }
import ./mill { Batch }

fn asking(numbers: [Int], yards: Yards? = none, stripes: Sett? = none) -> RunRequest {
  RunRequest { side: :left, yards, stripes, numbers }
}

// Lists the orders as they'd be woven, and then those that are left out.
fn outcome(works: Mill, request: RunRequest) -> Text {
  proposal = propose(works, request)
  woven = proposal.run.orders.map(wanted => "{wanted.number}")
  (woven + proposal.left_out.map(each => "({each.number} {each.reason.name})")).join(" ")
}

test "orders are tried once each, and woven by their dates and then as they were named" {
  works = Mill.new(market_of([(:tailor, 5, 3), (:tailor, 5, 3), (:tailor, 5, 2), (:tailor, 7, 1)]))
  expect outcome(works, asking([2, 4, 1, 2, 3, 4])) == "3 2 1 (4 short_of_time)"
}

test "an order that's in time itself is left out if it would make an earlier choice late" {
  works = Mill.new(market_of([(:draper, 16, 2), (:tailor, 6, 1), (:tailor, 5, 1)]))
  expect outcome(works, asking([1, 2, 3])) == "3 1 (2 short_of_time)"
}

test "a new warp is just long enough, and 60 yards at most" {
  works = Mill.new(market_of([(:draper, 40, 9), (:draper, 21, 9), (:draper, 20, 9)]))
  expect propose(works, asking([2, 3])).run.new_warp?.yards == 41
  expect outcome(works, asking([1, 2, 3])) == "1 3 (2 short_of_warp)"
  expect outcome(works, asking([1, 2, 3], 41)) == "1 (2 short_of_warp) (3 short_of_warp)"
}

test "an order gets the first reason that fits" {
  var works =
    Mill.new(market_of([(:laird, 30, 1), (:laird, 30, 1), (:laird, 7, 1), (:laird, 6, 1)]))
  _ = works.dye([Batch { color: :red, hanks: 24 }])
  _ = works.thread(:right, all_red, 1, :even)
  _ = works.weave_for(1, :right, all_red, 1, :even)
  expect propose(works, asking([1, 2], 9, all_red)) fails NothingToWeave {
    left_out: [LeftOut { number: 1, reason: :promised }, LeftOut { number: 2, reason: :unsuited }],
  }

  // The green of this warp changes lot in its first yard.
  _ = works.dye([Batch { color: :green, hanks: 1 }, Batch { color: :green, hanks: 300 }])
  _ = works.dye([Batch { color: :blue, hanks: 300 }])
  _ = works.thread(:left, green_and_blue, 20, :dregs)
  expect propose(works, asking([2, 3, 4])) fails NothingToWeave {
    left_out: [
      LeftOut { number: 2, reason: :short_of_warp },
      LeftOut { number: 3, reason: :short_of_time },
      LeftOut { number: 4, reason: :spoiled },
    ],
  }
}

test "there isn't the time if the season would end during the threading" {
  var works = Mill.new(market_of([(:quilter, 1, 12)]))
  for _ in 1..12 { _ = works.run_week() }
  _ = works.dye([Batch { color: :red, hanks: 24 }])
  _ = works.thread(:left, all_red, 1, :even)
  _ = works.cut_off(:left)
  expect propose(works, asking([1])) fails NothingToWeave {
    left_out: [LeftOut { number: 1, reason: :short_of_time }],
  }
}

test "an order that isn't open is refused before a new warp for a loom that has one" {
  var works = Mill.new(market_of([(:tailor, 5, 3)]))
  _ = works.dye([Batch { color: :red, hanks: 24 }])
  _ = works.thread(:left, all_red, 2, :even)
  expect propose(works, asking([1, 9, 8], 5)) fails mill.Refusal.no_such_order(9)
  expect propose(
    works,
    each(asking([1], 5), asking([1], stripes: all_red)),
  ) fails loom.Refusal.still_warped(2)
}
