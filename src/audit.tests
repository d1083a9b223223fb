// Books that are kept beside a game, from the rules alone, and compared with the mill's own state.
import ./accounts
import ./command { Command }
import ./mill { Mill, Side }
import ./piece { Piece }
import ./sett { Color, Sett }

pub type Audit {
  dyed: Map<Color, Int> = Map(),
  used: Map<Color, Int> = Map(),
  spent: Int = 0,
  warps: Map<Side, (Sett, Int)> = Map(),
  // Each piece's warp, weft and length, in the order that they were booked.
  pieces: List<(Sett, Sett, Int)> = [],
  // The loom of each piece that's on its newest warp, by the piece's letter.
  on_newest_warp: Map<Text, Side> = Map(),
}

pub fn Audit.new() -> Audit { Audit {} }

// Notes a command that was obeyed, given the mill as it was before.
pub fn Audit.record(edit self, before: Mill, obeyed: Command) {
  match obeyed {
    :dye(batches) => for batch in batches {
      @dyed.get_or_insert(batch.color, 0) += batch.hanks
      @spent += 50 + batch.hanks
    }
    :warp(job) => {
      (stripes, yards) = wanted(before, job.design, true)
      @use_yarn(stripes, yards)
      expect @warp_left(job.side) == 0
      @warps[job.side] = (stripes, yards)
      @on_newest_warp.retain((_, side) => side != job.side)
    }
    :weave(job) => {
      (weft, yards) = wanted(before, job.design, false)
      @use_yarn(weft, yards)
      (warp, left) = @warps.get(job.side) else panic("it wove with no warp")
      @warps[job.side] = (warp, left - yards)
      @on_newest_warp[piece.label(@pieces.size)] = job.side
      @pieces.push((warp, weft, yards))
    }
    :cancel(label) => {
      at = List.filled_by(@pieces.size, each => piece.label(each)).find(label)
        else panic("it canceled a piece that wasn't booked")
      (warp, weft, yards) = @pieces[at]
      @pieces[at] = (warp, weft, 0)
      @use_yarn(weft, -yards)
      if @on_newest_warp.get(label) is some(side) {
        @warps[side] = (warp, @warp_left(side) + yards)
      }
    }
    :cut(side) => _ = @warps.swap_remove(side)
    :next => @spent += 200
    else => {}
  }
}

// Notes a run that was booked, going by the lines that it printed.
pub fn Audit.record_run(edit self, before: Mill, side: Side, answer: [Text]) {
  for line in answer {
    words = line.replace(",", "").words().map(word => copy word)
    match words[0] {
      "Thread" => @record(before, command.parse("warp {side.name} {words[1]} {words[4]}"))
      "Dye" => @record(before, command.parse("dye {swapped(words[1..words.size - 2])}"))
      else => if line.starts_with("  ") {
        @record(before, command.parse("weave {side.name} for {words[0]}"))
      }
    }
  }
}

// A run prints the hanks before the color, and `dye` takes them after it.
fn swapped(words: [Text]) -> Text { words.chunks(2).map(pair => "{pair[1]} {pair[0]}").join(" ") }

fn wanted(works: Mill, design: command.Design, is_warp: Bool) -> (Sett, Int) {
  match design {
    :own(yards, stripes) => (stripes, yards)
    :for_order(number, yards, stripes) => {
      order = works.orders.first_where(each => each.number == number) else panic("it isn't open")
      (
        stripes else (if is_warp { order.sample.warp } else { order.sample.weft }),
        yards else order.yards,
      )
    }
  }
}

fn Audit.use_yarn(edit self, stripes: Sett, yards: Int) {
  for thread in stripes.threads { @used.get_or_insert(thread, 0) += yards }
}

fn Audit.warp_left(self, side: Side) -> Int {
  if @warps.get(side) is some((_, left)) { left } else { 0 }
}

pub fn Audit.compare(self, works: Mill) {
  @compare_yarn(works)
  @compare_cloth(works)
  for side in Side.all { expect works.loom(side).warp_left() == @warp_left(side) }

  for sale in works.sales {
    expect works.sales.count(other => other.order.number == sale.order.number) == 1
    if sale.order.buyer.wants_one_piece { expect sale.deal.taken.size == 1 }
  }

  takings =
    works.sales.sum(sale => sale.deal.price) + 10 * works.rags.sum(cloth => cloth.yards.size)
  expect works.cash == 3500 - @spent + takings
}

fn Audit.compare_yarn(self, works: Mill) {
  for color in Color.all {
    account = accounts.yarn_account(works, color)
    used = @used.get(color) else 0
    expect account.dyed == (@dyed.get(color) else 0)
    expect account.in_store == account.dyed - used
    expect account.sold + account.remnants + account.on_looms + account.cut_off == used
  }
}

// Each yard that was booked is in exactly one place, and is made of the yarn that its swatch shows.
fn Audit.compare_cloth(self, works: Mill) {
  all: List<Piece> = works.shelf
    + works.rags
    + works.sales.flat_map(sale => sale.deal.taken)
    + works.looms.flat_map(loom => loom.pieces())
  expect all.sum(cloth => cloth.yards.size) == @pieces.sum(((_, _, yards)) => yards)

  for at, (warp, weft, yards) in @pieces {
    parts = all.filter(cloth => cloth.label == piece.label(at))
    expect parts.sum(cloth => cloth.yards.size) == yards
    for cloth in parts {
      expect (cloth.plaid.warp, cloth.plaid.weft) == (warp, weft)
      for yard in cloth.yards {
        expect yard.warp.hanks.map(hank => hank.color) == warp.threads[..]
        expect yard.weft.map(hank => hank.color) == weft.threads[..]
      }
    }
  }
}
