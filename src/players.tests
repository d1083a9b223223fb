// Simple players, which type the same lines that a person would.
import ./calendar
import ./mill { Mill, Side }
import ./order { Order }
import ./session { Game }
import ./sett { Color, Sett }

// `bespoke` threads a warp for each order, and `sharing` one for all the orders that it suits.
// `patient` threads long warps of what's in fashion, and waits for the orders.
pub type Style = bespoke | sharing | patient

const threading_shifts = 9

// Returns the lines for this loom's next job, or none if it has nothing more to do this week.
pub fn next_job(works: Mill, side: Side, style: Style) -> List<Text>? {
  loom = works.loom(side)
  starts = loom.free_at(works.week)
  if starts >= calendar.end_of(works.week) { return none }

  if loom.warp is some(warp) {
    fitting = suited(works, warp.stripes, starts).filter(each => each.yards <= warp.yards.size)
    if fitting.min_by(each => (-each.buyer.rate / 20, each.due)) is some(wanted) {
      return dyeing(works, wanted.sample.weft, wanted.yards)
        + ["weave {side.name} for {wanted.number}"]
    }
  }

  if style is :patient { return fashionable_warp(works, side) }
  ready = starts + threading_shifts
  first = try waiting(works, ready).max_by(each => {
    served(works, each, ready, style).sum(other => other.full_price())
  })

  yards = min(served(works, first, ready, style).sum(each => each.yards), 45)
  cut: List<Text> = if loom.warp is none { [] } else { ["cut {side.name}"] }
  cut + dyeing(works, first.sample.warp, yards) + ["warp {side.name} {yards} for {first.number}"]
}

fn fashionable_warp(works: Mill, side: Side) -> List<Text>? {
  loom = works.loom(side)
  lasting =
    works.market.fashions.filter(each => each.first <= works.week + 1 and each.last > works.week)
  if loom.warp_left() > 7 and lasting.any(each => each.tartan.stripes() == loom.warp?.stripes) {
    return none
  }

  free = lasting.filter(
    each => not works.looms.any(
      other => other.warp_left() > 7 and other.warp?.stripes == each.tartan.stripes()
    )
  )
  fashion = try free.max_by(each => {
    suited(works, each.tartan.stripes(), loom.free_at(works.week) + threading_shifts)
        .sum(order => order.yards)
      + 6 * (each.last - works.week)
  })

  stripes = fashion.tartan.stripes()
  in_hand =
    suited(works, stripes, loom.free_at(works.week) + threading_shifts).sum(order => order.yards)
  yards = min(in_hand + 7 * (min(fashion.last, 11) - works.week), 50)
  if yards < 8 { return none }
  cut: List<Text> = if loom.warp is none { [] } else { ["cut {side.name}"] }
  cut + dyeing(works, stripes, yards) + ["warp {side.name} {yards} {stripes.letters()}"]
}

fn waiting(works: Mill, starts: Int) -> List<Order> {
  works.orders.filter(each => {
    works.promised_pieces(each).is_empty() and starts + each.yards <= calendar.end_of(each.due)
  })
}

fn suited(works: Mill, warp: Sett, starts: Int) -> List<Order> {
  waiting(works, starts).filter(each => each.fit(warp) is not none)
}

// The orders that this one's warp would be threaded for, as far as their dates allow.
fn served(works: Mill, first: Order, starts: Int, style: Style) -> List<Order> {
  if style is :bespoke { return [first] }
  var orders = List<Order>(), time = starts
  for each in suited(works, first.sample.warp, starts).sorted_by(other => other.due) {
    if time + each.yards > calendar.end_of(each.due) { continue }
    orders.push(each)
    time += each.yards
  }

  orders
}

// Dyes each color that no single lot covers.
pub fn dyeing(works: Mill, stripes: Sett, yards: Int) -> List<Text> {
  var lines = List<Text>()
  for color in Color.all {
    needed = stripes.count(color) * yards
    if needed == 0 or works.store.lots.any(lot => lot.color == color and lot.left >= needed) {
      continue
    }

    lines.push("dye {color.name} {min(needed + 60, 300)}")
    if needed > 300 { lines.push("dye {color.name} {min(needed - 240, 300)}") }
  }

  lines
}

// Something that a careless player might do between sensible moves.
pub type Whim =
  | dye(Color, Small)
  | warp(Side, Small, Sett)
  | weave(Side, Small, Sett)
  | weave_part(Side, Small, order: u8, uses_dregs: Bool)
  | cut(Side)
  | sell(order: u8, piece: u8, other_piece: u8?)
  | rag(piece: u8)
  | browse(order: u8)
  | undo

type Small = Int where 1 <= it <= 9

pub fn Whim.lines(self, works: Mill) -> List<Text> {
  match self {
    :dye(color, hanks) => ["dye {color.name} {hanks}"]
    :warp(side, yards, stripes) =>
      dyeing(works, stripes, yards) + ["warp {side.name} {yards} {stripes.letters()}"]
    :weave(side, yards, stripes) =>
      dyeing(works, stripes, yards) + ["weave {side.name} {yards} {stripes.letters()}"]
    :weave_part(side, yards, order, uses_dregs) => {
      wanted = some_order(works, order) else return []
      dyeing(works, wanted.sample.weft, yards)
        + ["weave {side.name} {yards} for {wanted.number} {if uses_dregs { "dregs" } else { "" }}"]
    }
    :cut(side) => ["cut {side.name}"]
    :sell(order, piece, other) => {
      second = if other is some(at) { some_label(works, at) } else { "" }
      ["sell {some_order(works, order)?.number else 0} {some_label(works, piece)} {second}"]
    }
    :rag(piece) => ["rag {some_label(works, piece)}"]
    :browse(order) => {
      number = some_order(works, order)?.number else 0
      ["look", "order {number}", "share {number}"]
    }
    :undo => ["undo"]
  }
}

// The least fussy buyers come first, so that a small choice often makes a sale.
fn some_order(works: Mill, choice: u8) -> Order? {
  if works.orders.is_empty() { return none }
  works.orders.sorted_by(each => each.buyer.needs)[choice % works.orders.size]
}

fn some_label(works: Mill, choice: u8) -> Text {
  if works.shelf.is_empty() { "A" } else { works.shelf[choice % works.shelf.size].label }
}

fn play_week(edit game: Game, style: Style) {
  for side in Side.all {
    while next_job(game.mill(), side, style) is some(lines) {
      booked = game.mill().loom(side).booked_until
      _ = game.say(lines.join("\n"))
      if game.mill().loom(side).booked_until == booked { break }
    }
  }
}

fn profit(seed: Int, style: Style) -> Int {
  var game = Game.new(seed)
  while not game.is_over() {
    play_week(edit game, style)
    _ = game.say("next")
  }

  game.mill().cash - mill.starting_cash
}

test "committing to a shared warp pays better than threading one for each order" {
  set_time_limit(120s)
  seeds = List.filled_by(12, seed => seed)
  totals = Style.all.map(style => seeds.sum(seed => profit(seed, style)))
  expect 0 < totals[0] < totals[1] < totals[2]
}

test "the order book never has to be wrapped" (seed: u16) {
  var game = Game.new(seed)
  while not game.is_over() {
    play_week(edit game, :patient)
    book = game.say("look").cut_text("\nLooms").0
    expect book.lines().all(line => line.char_count() <= 80)
    _ = game.say("next")
  }
}
