// Generated seasons. Most of the checking is AuditedGame's, after every line that's typed.
import random
import ./audited_game { AuditedGame }
import ./calendar { Week }
import ./hindsight
import ./jumble
import ./market
import ./mill { Mill }
import ./piece
import ./planner
import ./players { Style, Whim }

test "a season of good and bad moves adds up, and goes as it does in a plain mill" (
  seed: u16,
  style: Style,
  whims: List<(Week, Whim)>,
) {
  set_time_limit(120s)
  var game = AuditedGame.new(market.deal(seed))
  while not game.is_over() {
    for (week, whim) in whims {
      if week != game.mill().week { continue }
      game.type_lines(whim.lines(game.mill()))
    }

    for side in [mill.Side.left, :right, :left, :right] {
      game.type_lines(players.next_job(game.mill(), side, style) else [])
    }

    game.type_line("next")
  }
}

fn jumbled_season(seed: Int) -> Mill {
  var rng = random.new(seed)
  var game = AuditedGame.new(jumble.market(edit rng))
  while not game.is_over() {
    for _ in 0..14 { game.type_lines(jumble.next_move(edit rng, game.mill())) }

    hindsight.check_forecasts(game.mill())
    game.type_line("look")
    for wanted in copy game.mill().orders {
      hindsight.check_sharing(game.answer("share {wanted.number}"), game.mill(), wanted)
    }

    game.type_line("next")
  }

  game.mill()
}

test "a season of small pieces and mixed lots goes as it does in a plain mill" (seed: u32) {
  set_time_limit(120s)
  expect jumbled_season(seed).is_closed
}

test "seasons of small pieces and mixed lots reach the sales that are hardest to judge" {
  set_time_limit(120s)
  seasons = List.filled_by(10, seed => jumbled_season(seed))
  deals = seasons.flat_map(works => works.sales.map(sale => sale.deal))
  expect seasons.count(works => works.week == 12) >= 5
  expect deals.any(
    deal => deal.taken.size >= 3
      and deal.verdict.lot_changes > piece.lot_changes(deal.taken[0].yards)
  )
  expect deals.any(deal => deal.taken.any(cloth => cloth.plaid != deal.taken[0].plaid))
  expect deals.any(
    deal => deal.taken.any(cloth => Set.of(cloth.yards.flat_map(yard => yard.warp.hanks)).size > 2)
  )
}

// Both looms race to weave for the same two orders, so their pieces come off in any order.
test "the forecast holds, however the pieces for an order overtake each other" (seed: u32) {
  var rng = random.new(seed)
  var game = AuditedGame.new(jumble.two_orders(edit rng))
  game.type_lines(jumble.two_long_warps(edit rng))
  while not game.is_over() and not game.mill().orders.is_empty() {
    for _ in 0..rng.between(2, 8) { game.type_line(jumble.racing_piece(edit rng)) }
    game.type_line("next")
  }
}

// Remnants and promised pieces vie for two orders, as the cash runs out. Returns the mill after
// each move.
fn season_of_rivals(seed: Int) -> List<Mill> {
  var rng = random.new(seed), seen = List<Mill>()
  var game = AuditedGame.new(jumble.two_orders(edit rng))
  game.type_lines(jumble.two_long_warps(edit rng))
  game.type_line("dye W {rng.between(150, 300)}")
  while not game.is_over() and not game.mill().orders.is_empty() {
    for _ in 0..rng.between(1, 4) {
      game.type_lines(jumble.rival_piece(edit rng, game.mill()))
      game.type_line("look")
      seen.push(game.mill())
    }

    game.type_line("next")
  }

  seen
}

test "a sale is suggested exactly when leaving the mill to run would pay no more" (seed: u32) {
  set_time_limit(120s)
  _ = season_of_rivals(seed)
}

test "generated sales of remnants meet a better one to come, an equal one, a worse one and the bank" {
  set_time_limit(120s)
  var chances = List<hindsight.Chance>(), meets_bank = false
  for seed in 0..200 {
    for works in season_of_rivals(seed) {
      for chance in hindsight.chances(works) {
        chances.push(chance)
        forecast = works.forecast(chance.wanted) catch _ { continue }
        if chance.later < chance.now < forecast.price { meets_bank = true }
      }
    }
  }

  expect chances.any(each => each.later > each.now)
  expect chances.any(each => each.later == each.now)
  expect chances.any(each => 0 < each.later < each.now)
  expect meets_bank
}

fn patchwork_season(seed: Int) -> Mill {
  var rng = random.new(seed)
  var game = AuditedGame.new(jumble.one_patchwork_order(edit rng))
  game.type_line("dye G 300 G 300 B 300 B 300 R 200")
  for side in mill.Side.all { game.type_line("warp {side.name} 22 for 1") }
  game.type_line("next")
  while not game.is_over() and not game.mill().orders.is_empty() {
    for _ in 0..rng.between(2, 13) { game.type_lines(jumble.patch(edit rng)) }

    hindsight.check_forecasts(game.mill())
    game.type_line("next")
  }

  game.mill()
}

test "Friday gets the best price out of a heap of good and poor pieces" (seed: u32) {
  set_time_limit(120s)
  _ = patchwork_season(seed)
}

type Move = run | cancel | cut | streaky_warp | by_hand

// All that these two commands said in a season.
data Answers { plan: List<Text> = [], cancel: List<Text> = [] }

// Each kind of move is as likely as the number beside it.
fn mixed_season(seed: Int, moves_a_week: Int, odds: [(Move, Size)]) -> Answers {
  moves = odds.flat_map(((move, times)) => List.filled(times, move))
  var rng = random.new(seed), said = Answers {}
  var game =
    AuditedGame.new(if seed % 2 == 0 { market.deal(seed) } else { jumble.market(edit rng) })
  while not game.is_over() {
    for _ in 0..moves_a_week {
      works = copy game.mill()
      match moves[rng.below(moves.size)] {
        :run => said.plan.extend(game.plan_and_book(jumble.run_words(edit rng, works)))
        :cancel => said.cancel.extend(game.answer(jumble.cancel(edit rng, works)))
        :cut => game.type_line("cut {mill.Side.all[rng.below(2)].name}")
        :streaky_warp if works.week < 4 => game.type_lines(jumble.streaky_warp(edit rng, works))
        :streaky_warp | :by_hand => game.type_lines(jumble.next_move(edit rng, works))
      }
    }

    hindsight.check_forecasts(game.mill())
    game.type_line("next")
  }

  said
}

// Returns all that plan said.
fn season_of_runs(seed: Int) -> List<Text> {
  mixed_season(seed, 5, [(:run, 5), (:streaky_warp, 1), (:by_hand, 6)]).plan
}

// Returns all that cancel said.
fn season_of_cancels(seed: Int) -> List<Text> {
  odds: List<(Move, Size)> = [(:cancel, 3), (:run, 3), (:cut, 1), (:streaky_warp, 1), (:by_hand, 4)]
  mixed_season(seed, 10, odds).cancel
}

test "runs go as they do in a plain mill, and fill their orders as plan said" (seed: u32) {
  set_time_limit(120s)
  _ = season_of_runs(seed)
}

// Nearly all the cash goes on yarn, and the mill may be in debt before the runs are booked.
fn runs_on_the_brink(seed: Int) -> List<Text> {
  var rng = random.new(seed)
  var game = AuditedGame.new(jumble.slow_orders(edit rng))
  game.type_line("dye" + " G 300 B 300".repeat(4) + " R 300 R {rng.between(1, 300)}")
  for _ in 0..rng.between(0, 2) { game.type_line("next") }
  List
    .filled_by(2, _ => game.plan_and_book(jumble.run_words(edit rng, game.mill())))
    .flat_map(lines => lines)
}

test "plan warns of the bank exactly when it would leave one of the run's orders open" (seed: u32) {
  _ = runs_on_the_brink(seed)
}

test "generated runs meet every reason, refusal and warning" {
  set_time_limit(120s)
  said = List
    .filled_by(20, seed => season_of_runs(seed) + runs_on_the_brink(seed))
    .flat_map(lines => lines)
  for reason in planner.Reason.all { expect said.any(line => line.contains(reason.message)) }
  others = ["Thread 60", "No dyeing", "the bank", "would cost", "isn't open", "still has"]
  expect others.filter(words => not said.any(line => line.contains(words))) == []
}

test "cancels go as they do in a plain mill, and hold up no other job" (seed: u32) {
  set_time_limit(120s)
  _ = season_of_cancels(seed)
}

test "generated cancels meet every answer" {
  set_time_limit(120s)
  said = List.filled_by(10, seed => season_of_cancels(seed)).flat_map(lines => lines)
  answers = ["The left loom", "The right loom", "has 0 yards", "as waste", "begun", "no piece"]
  expect answers.filter(words => not said.any(line => line.contains(words))) == []
}
