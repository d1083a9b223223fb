// The books at the end of the season.
import ./calendar { season_weeks }
import ./loom { Warp }
import ./mill { Mill }
import ./piece { Piece }
import ./screen
import ./sett { Color }
import ./wording { pounds, yards }
import ./yarn { YardOfYarn }

// Where the hanks of one color are. Each is counted where it lies, and none is a difference.
pub data YarnAccount {
  dyed: Int,
  sold: Int,
  remnants: Int,
  on_looms: Int,
  cut_off: Int,
  in_store: Int,
}

fn hanks_in_yarn(yarns: [YardOfYarn], color: Color) -> Int {
  yarns.sum(yard => yard.count(hank => hank.color == color))
}

fn hanks_in_warp(warp: Warp, color: Color) -> Int {
  hanks_in_yarn(warp.yards.map(yard => yard.hanks), color)
}

fn hanks_in_cloth(pieces: [Piece], color: Color) -> Int {
  hanks_in_yarn(
    pieces.flat_map(cloth => cloth.yards.map(yard => yard.warp.hanks + yard.weft)),
    color,
  )
}

pub fn yarn_account(works: Mill, color: Color) -> YarnAccount {
  YarnAccount {
    dyed: works.store.lots.filter(lot => lot.color == color).sum(lot => lot.dyed),
    sold: works.sales.sum(sale => hanks_in_cloth(sale.deal.taken, color)),
    remnants: hanks_in_cloth(works.shelf + works.rags, color),
    on_looms: works.looms.sum(loom => {
      spare = if loom.warp is some(warp) { hanks_in_warp(warp, color) } else { 0 }
      spare + hanks_in_cloth(loom.pieces(), color)
    }),
    cut_off: works.wasted.sum(warp => hanks_in_warp(warp, color)),
    in_store: works.store.stock(color),
  }
}

table reputation(profit: Int) -> Str {
  ..0        => "The moths did better out of it than you did."
  0..2500    => "You kept the roof on, and the shuttles moving."
  2500..4500 => "The town calls it a sound little mill."
  4500..6500 => "Tailors two glens away ask for your cloth by name."
  else       => "They'll name a tartan after you."
}

pub fn closing(works: Mill) -> List<Text> {
  profit = works.cash - mill.starting_cash
  sold = works.sales.sum(sale => sale.order.yards)
  placed = works.market.arrivals.count(((week, _)) => week <= works.week)
  [
    screen.heading(
      if works.week < season_weeks { "The bank closes the mill" } else { "The season is over" }
    ),
  ]
    + screen.section("Where the yarn went, in hanks", yarn_table(works))
    + [
      "You filled {works.sales.size} of {placed} orders with {yards(sold)}, and the ragman had {piece.total_yards(works.rags)}.",
      "You end with {pounds(works.cash)}, a {if profit < 0 { "loss" } else { "profit" }} of {pounds(profit.abs())}.",
      reputation(profit),
    ]
}

fn yarn_table(works: Mill) -> List<Text> {
  var rows = List<List<Text>>()
  for color in Color.all {
    account = yarn_account(works, color)
    if account.dyed == 0 { continue }
    hanks = [
      account.dyed,
      account.sold,
      account.remnants,
      account.on_looms,
      account.cut_off,
      account.in_store,
    ]
    rows.push([color.name] + hanks.map(count => "{count}"))
  }

  if rows.is_empty() { return [] }
  rows.insert(0, ["", "Dyed", "Sold", "Rags", "On looms", "Cut off", "In store"])
  screen.columns(rows, [:left, :right, :right, :right, :right, :right, :right])
}
