// A plain mill, written from README.md, NOTES.md and the game's help. It decides for itself which
// commands are obeyed, which lots are drawn, and what each buyer takes and pays. It borrows the
// game's records, the buyers' table, the dealt orders and `likeness`, which has a proof and a model
// of its own.
import ./command { Command, JobRequest }
import ./market { Market }
import ./mill { Mill, Side }
import ./order { Order }
import ./piece { Piece, WarpYard, Yard }
import ./plaid { Plaid }
import ./planner { RunRequest }
import ./sett { Color, Sett }
import ./yarn { Hank }

data PlainLoom {
  stripes: Sett? = none,
  // All of the newest warp, as it was threaded. No yard is ever moved or taken out.
  warp: List<List<Hank>> = [],
  is_spare: List<Bool> = [],
  warps_threaded: Int = 0,
  busy_until: Int = 0,
}

fn PlainLoom.spare_places(self) -> List<Int> {
  List.filled_by(@warp.size, place => place).filter(place => @is_spare[place])
}

fn PlainLoom.cut(edit self) -> Bool {
  replace(edit @is_spare, List.filled(@warp.size, false)).has(true)
}

data Booked { side: Side, cloth: Piece, warp_number: Int, ends: Int }
data Sold { number: Int, taken: List<Piece>, score: Int, price: Int }
data Reply { sold: Sold?, kept: List<Piece> = [], is_poor: Bool = false }

data State {
  orders: List<Order>,
  week: Int = 1,
  is_closed: Bool = false,
  cash: Int = 3500,
  lots: List<(Color, Int)> = [],
  looms: List<PlainLoom> = [PlainLoom {}, PlainLoom {}],
  booked: List<Booked> = [],
  // Each piece's letter and loom, in the order that they were booked.
  ever_booked: List<(Text, Side)> = [],
  shelf: List<Piece> = [],
  // Each is a piece's letter and an order's number.
  promises: List<(Text, Int)> = [],
  sales: List<Sold> = [],
}

pub type Model { market: Market, now: State, earlier: List<State> = [] }

pub fn Model.new(market: Market) -> Model {
  Model { market, now: State { orders: placed(market, 1) } }
}

fn placed(market: Market, week: Int) -> List<Order> {
  market.arrivals.filter_map(((when, order)) => if when == week { order } else { none })
}

// A move is tried on a copy, which is thrown away if it's refused.
pub fn Model.obey(edit self, command: Command) {
  var after = @now
  is_made = match command {
    :dye(batches) => after.dye(batches)
    :warp(job) => after.warp(job)
    :weave(job) => after.weave(job)
    :book(request) => after.run(request).is_booked
    :cancel(label) => after.cancel(label)
    :cut(side) => after.looms[Int(side)].cut()
    :sell(number, labels) => after.has_all(labels) and after.sell(number, labels).sold is not none
    :rag(labels) => after.rag(labels)
    :undo => {
      @now = @earlier.pop() else return
      return
    }
    :next => {
      @earlier.clear()
      @now.next(@market)
      return
    }
    :look | :order(_) | :share(_) | :share_with(_) | :plan(_) | :swatch(_) | :help | :quit => false
  }

  if is_made { @earlier.push(replace(edit @now, after)) }
}

// Returns the lines that say which orders this run would leave out.
pub fn Model.left_out(self, request: RunRequest) -> List<Text> {
  var trial = @now
  trial.run(request).left_out
}

// Returns what belongs under L and R, for each open order.
pub fn Model.loom_columns(self) -> List<(Text, Text)> {
  @now.orders.map(order => (@now.column(order, :left), @now.column(order, :right)))
}

fn State.column(self, order: Order, side: Side) -> Text {
  promised = @promised_letters(order)
  if not promised.is_empty() {
    return @ever_booked.last_where(((label, on)) => on == side and promised.has(label))?.0 else ""
  }

  loom = @looms[Int(side)]
  warp = loom.stripes else return "-"
  score = Plaid { warp, weft: order.sample.weft }.likeness(order.sample)
  if loom.is_spare.has(true) and score >= order.buyer.needs { "{score}" } else { "-" }
}

fn State.promised_letters(self, order: Order) -> List<Text> {
  cloth_in_hand = @shelf + @booked.map(job => job.cloth)
  cloth_in_hand.map(cloth => cloth.label).filter(label => @promises.has((label, order.number)))
}

pub fn Model.compare(self, works: Mill) {
  expect (works.week, works.is_closed, works.cash) == (@now.week, @now.is_closed, @now.cash)
  expect works.orders == @now.orders
  expect works.store.lots.map(lot => (lot.color, Int(lot.left))) == @now.lots
  expect works.shelf == @now.shelf
  expect works.remnants() == @now.shelf.filter(
    cloth => not @now.orders.any(order => @now.promises.has((cloth.label, order.number)))
  )
  expect works.sales.map(sale => Sold {
    number: sale.order.number,
    taken: sale.deal.taken,
    score: sale.deal.verdict.score,
    price: sale.deal.price,
  }) == @now.sales

  for side in Side.all {
    loom = works.loom(side)
    plain = @now.looms[Int(side)]
    expect (loom.warp?.yards else [])
      == plain.spare_places().map(place => WarpYard { place, hanks: plain.warp[place] })
    expect loom.booked_until == plain.busy_until
    booked = @now.booked.filter(job => job.side == side)
    expect loom.pieces() == booked.map(job => job.cloth)
    expect loom.jobs.filter(job => job.work is :weaving(_)).map(job => Int(job.ends))
      == booked.map(job => job.ends)
  }
}

fn State.dye(edit self, batches: [mill.Batch]) -> Bool {
  for batch in batches {
    @cash -= 50 + batch.hanks
    @lots.push((batch.color, batch.hanks))
  }

  @cash >= 0
}

// Returns the job's stripes and length, and the order that it's for.
fn State.details(self, job: JobRequest, is_warp: Bool) -> (Sett, Int, Order?)? {
  match job.design {
    :own(yards, stripes) => (stripes, yards, none)
    :for_order(number, yards, stripes) => {
      order = try @orders.first_where(each => each.number == number)
      usual = if is_warp { order.sample.warp } else { order.sample.weft }
      (stripes else usual, yards else order.yards, order)
    }
  }
}

fn State.book(edit self, side: Side, shifts: Int, last_week: Int, can_wait: Bool) -> Bool {
  edit loom = @looms[Int(side)]
  starts = max(loom.busy_until, 15 * (@week - 1))
  loom.busy_until = starts + shifts
  (can_wait or starts < 15 * @week) and loom.busy_until <= 15 * last_week
}

// Takes all the hanks of one color, in the order that they'll be woven.
fn State.draw_color(edit self, color: Color, needed: Int, uses_dregs: Bool) -> List<Hank>? {
  var hanks = List<Hank>()
  while hanks.size < needed {
    usable =
      List.filled_by(@lots.size, at => at).filter(at => @lots[at].0 == color and @lots[at].1 > 0)
    enough = usable.filter(at => uses_dregs or @lots[at].1 >= needed)
    at = try (enough.min_by(each => @lots[each].1) else usable.min_by(each => -@lots[each].1))
    count = min(@lots[at].1, needed - hanks.size)
    @lots[at].1 -= count
    hanks.grow_by(count, Hank { color, lot: at + 1 })
  }

  hanks
}

fn State.draw(edit self, stripes: Sett, yards: Int, job: JobRequest) -> List<List<Hank>>? {
  var piles = List<List<Hank>>()
  for color in Color.all {
    needed = stripes.threads.count(thread => thread == color) * yards
    piles.push(try @draw_color(color, needed, job.preference is :dregs))
  }

  var drawn = List.filled(yards, List<Hank>())
  for edit yard in drawn {
    for thread in stripes.threads { yard.push(piles[Int(thread)].remove(0)) }
  }

  drawn
}

fn State.warp(edit self, job: JobRequest, can_wait: Bool = false) -> Bool {
  (stripes, yards, _) = @details(job, true) else return false
  if @looms[Int(job.side)].is_spare.has(true) { return false }
  @looms[Int(job.side)].warp = @draw(stripes, yards, job) else return false
  @looms[Int(job.side)].is_spare = List.filled(yards, true)
  @looms[Int(job.side)].stripes = stripes
  @looms[Int(job.side)].warps_threaded += 1
  @book(job.side, 9, 12, can_wait)
}

fn State.weave(edit self, job: JobRequest, can_wait: Bool = false) -> Bool {
  (weft, length, order) = @details(job, false) else return false
  picks = @draw(weft, length, job) else return false
  if not @book(job.side, length, order?.due else 12, can_wait) { return false }
  edit loom = @looms[Int(job.side)]
  warp = loom.stripes else return false

  var yards = List<Yard>()
  for pick in picks {
    place = loom.is_spare.find(true) else return false
    loom.is_spare[place] = false
    yards.push(Yard { warp: WarpYard { place, hanks: loom.warp[place] }, weft: pick })
  }

  label = letters(@ever_booked.size)
  @ever_booked.push((label, job.side))
  if order is some(wanted) { @promises.push((label, wanted.number)) }
  cloth = Piece { label, plaid: Plaid { warp, weft }, yards }
  @booked.push(Booked {
    side: job.side,
    cloth,
    warp_number: loom.warps_threaded,
    ends: loom.busy_until,
  })

  true
}

fn State.cancel(edit self, label: Str) -> Bool {
  gone = @booked.remove(@booked.find_where(job => job.cloth.label == label) else return false)
  length = gone.cloth.yards.size
  first_shift = gone.ends - length + 1
  if first_shift <= 15 * (@week - 1) { return false }

  for hank in gone.cloth.yards.flat_map(yard => yard.weft) { @lots[hank.lot - 1].1 += 1 }
  for edit job in @booked {
    if job.side == gone.side and job.ends > gone.ends { job.ends -= length }
  }

  edit loom = @looms[Int(gone.side)]
  loom.busy_until -= length
  if gone.warp_number == loom.warps_threaded {
    for yard in gone.cloth.yards { loom.is_spare[yard.warp.place] = true }
  }

  true
}

data PlainRun { is_booked: Bool = false, left_out: List<Text> = [] }

fn State.run(edit self, request: RunRequest) -> PlainRun {
  var named = List<Order>()
  for number in request.numbers {
    named.push_unique(@orders.first_where(each => each.number == number) else return PlainRun {})
  }

  loom = @looms[Int(request.side)]
  var stripes = request.stripes else named[0].sample.warp
  if loom.is_spare.has(true) {
    if request.yards is not none or request.stripes is not none { return PlainRun {} }
    stripes = loom.stripes else panic("a warp has stripes")
  }

  var kept = List<Order>(), left_out = List<Text>(), best = self
  for order in named {
    var trial = self
    if trial.add_to_run(request, stripes, kept, order) is some(reason) {
      left_out.push("Order {order.number} is left out: {reason}.")
    } else {
      kept.push(order)
      best = trial
    }
  }

  is_booked = not kept.is_empty() and (best.cash >= 0 or best.lots.size == @lots.size)
  self = best
  PlainRun { is_booked, left_out }
}

// Books these orders and one more, on credit. Returns why they wouldn't all be filled.
fn State.add_to_run(
  edit self,
  request: RunRequest,
  stripes: Sett,
  kept: [Order],
  new: Order,
) -> Text? {
  if not @promised_letters(new).is_empty() { return "it has a piece promised" }

  if Plaid { warp: stripes, weft: new.sample.weft }.likeness(new.sample) < new.buyer.needs {
    return "it doesn't suit the warp"
  }

  var orders = List<Order>()
  for week in 1..=12 {
    orders.extend((kept + [new]).filter(order => order.due == week))
  }

  length = orders.sum(order => order.yards)
  spare = @looms[Int(request.side)].spare_places().size
  warp_yards = if spare > 0 { spare } else { request.yards else min(length, 60) }
  if warp_yards < length { return "there's too little warp" }

  var to_come: List<(Sett, Int)> = orders.map(order => (order.sample.weft, order.yards))
  if spare == 0 {
    @dye_ahead([(stripes, warp_yards)] + to_come)
    job = JobRequest { side: request.side, design: :own(warp_yards, stripes), preference: :even }
    if not @warp(job, true) { return "there isn't the time" }
  }

  var is_spoiled = false
  for order in orders {
    @dye_ahead(to_come)
    _ = to_come.remove(0)
    design: command.Design = :for_order(order.number, none, none)
    job = JobRequest { side: request.side, design, preference: :even }
    if not @weave(job, true) { return "there isn't the time" }
    if reply(order, [@booked[@booked.size - 1].cloth]).sold is none { is_spoiled = true }
  }

  if is_spoiled { "a change of dye lot would spoil a piece" } else { none }
}

// Dyes for the first of these jobs, each of which is a sett and a length.
fn State.dye_ahead(edit self, jobs: [(Sett, Int)]) {
  for color in [Color.black, :blue, :green, :red, :yellow, :white] {
    takes = jobs.map(((stripes, yards)) => stripes.threads.count(each => each == color) * yards)
    sizes = @lots.filter(lot => lot.0 == color).map(lot => lot.1).sorted_by(size => -size)
    allowed = if takes[0] > 600 { 3 } else if takes[0] > 300 { 2 } else { 1 }
    if sizes.first_items(allowed).sum() >= takes[0] { continue }

    var rest = takes.sum()
    loop {
      _ = @dye([mill.Batch { color, hanks: min(rest, 300) }])
      rest -= 300
      if @lots.filter(lot => lot.0 == color).sum(lot => lot.1) >= takes[0] { break }
    }
  }
}

// No test books more than 702 pieces in a season, so two letters are enough.
fn letters(number: Size) -> Text {
  alphabet = "ABCDEFGHIJKLMNOPQRSTUVWXYZ".char_list()
  if number < 26 {
    "{alphabet[number]}"
  } else {
    "{alphabet[number / 26 - 1]}{alphabet[number % 26]}"
  }
}

fn State.has_all(self, labels: [Text]) -> Bool {
  labels.all(label => @shelf.any(cloth => cloth.label == label))
}

fn State.rag(edit self, labels: [Text]) -> Bool {
  if not @has_all(labels) { return false }
  for cloth in @shelf {
    if labels.has(cloth.label) { @cash += 10 * cloth.yards.size }
  }

  @shelf.retain(cloth => not labels.has(cloth.label))
  true
}

fn lot_changes(yards: [Yard]) -> Int {
  var changes = 0
  for hanks in [yards.flat_map(yard => yard.warp.hanks), yards.flat_map(yard => yard.weft)] {
    for color in Color.all {
      var lots = List<Int>()
      for hank in hanks {
        if hank.color == color { lots.push_unique(hank.lot) }
      }

      if lots.size > 1 { changes += lots.size - 1 }
    }
  }

  changes
}

fn reply(order: Order, offered: [Piece]) -> Reply {
  if order.buyer.wants_one_piece and offered.size > 1 { return Reply { sold: none } }

  var taken = List<Piece>(), kept = List<Piece>(), handed = List<Yard>(), worst = 100
  for cloth in offered.sorted_by(each => each.yards.size) {
    var cut = List<Yard>(), rest = List<Yard>()
    for yard in cloth.yards {
      if handed.size + cut.size < order.yards { cut.push(yard) } else { rest.push(yard) }
    }

    if not rest.is_empty() { kept.push(Piece { ..cloth, yards: rest }) }
    if cut.is_empty() { continue }
    worst = min(worst, cloth.plaid.likeness(order.sample))
    handed.extend(cut)
    taken.push(Piece { ..cloth, yards: cut })
  }

  score = worst - order.buyer.eye * lot_changes(handed)
  if score < order.buyer.needs { return Reply { sold: none, is_poor: true } }
  if handed.size < order.yards { return Reply { sold: none } }

  price = order.yards * order.buyer.rate * score / 100
  Reply { sold: Sold { number: order.number, taken, score, price }, kept }
}

fn State.sell(edit self, number: Int, labels: [Text]) -> Reply {
  at = @orders.find_where(each => each.number == number) else return Reply { sold: none }
  answer = reply(@orders[at], @shelf.filter(cloth => labels.has(cloth.label)))
  if answer.sold is some(sold) {
    @shelf = @shelf.filter(cloth => not labels.has(cloth.label)) + answer.kept
    @cash += sold.price
    @sales.push(sold)
    _ = @orders.remove(at)
  }

  answer
}

fn price_for(order: Order, held: [Piece], labels: [Text]) -> Int {
  reply(order, held.filter(cloth => labels.has(cloth.label))).sold?.price else 0
}

// Goes through the selections of this many of the letters, earliest first.
fn selections(letters: [Text], size: Int) -> List<List<Text>> {
  if size == 0 { return [[]] }
  var all = List<List<Text>>()
  for at, first in letters {
    for rest in selections(letters[at + 1..], size - 1) { all.push([first] + rest) }
  }

  all
}

fn State.deliver(edit self, order: Order) {
  held = @shelf.filter(cloth => @promises.has((cloth.label, order.number)))
  if held.is_empty() { return }
  alone = held.filter_map(cloth => (cloth.label, (try reply(order, [cloth]).sold).price))
  var labels: List<Text> = if alone.min_by(((_, price)) => -price) is some((label, _)) {
    [label]
  } else {
    held.map(cloth => cloth.label)
  }

  // Promises are made in the order of their letters.
  in_order =
    @promises.map(((label, _)) => label).filter(label => held.any(cloth => cloth.label == label))
  if held.size <= 10 {
    var best = price_for(order, held, labels)
    for size in 1..=held.size {
      for other in selections(in_order, size) {
        price = price_for(order, held, other)
        if price > best {
          labels = other
          best = price
        }
      }
    }
  }

  if @sell(order.number, labels).sold is not none { return }
  for cloth in held {
    if order.buyer.wants_one_piece or reply(order, [cloth]).is_poor {
      @promises.retain(((label, _)) => label != cloth.label)
    }
  }
}

fn State.next(edit self, market: Market) {
  friday = 15 * @week
  for job in @booked.sorted_by(each => Int(each.side)) {
    if job.ends <= friday { @shelf.push(job.cloth) }
  }

  @booked.retain(job => job.ends > friday)
  for order in copy @orders { @deliver(order) }
  week = @week
  @orders.retain(order => order.due > week)
  @cash -= 200
  if @week == 12 or @cash < -500 {
    @is_closed = true
    _ = @rag(@shelf.map(cloth => cloth.label))
  } else {
    @week += 1
    @orders.extend(placed(market, @week))
  }
}
