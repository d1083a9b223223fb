// The state of the mill, as the player sees it on Monday morning.
import unicode { Align }
import unicode/wrapping
import ./calendar { season_weeks }
import ./mill { Mill, Side }
import ./order { Order }
import ./piece { Piece }
import ./sett { Color }
import ./wording { pounds, yards }

// How far ahead the player hears of a fashion.
const weeks_of_gossip = 2

const width = 80

// Breaks a long line at its spaces, and indents the rest. Colored swatches only seem long.
pub fn wrapped(line: Str) -> List<Text> {
  if line.char_count() <= width or line.contains("\u{1b}") { return [line] }
  indent = line[..line.size - line.trim_start().size]
  rows = wrapping.at_spaces(
    line.trim_start(),
    F64(width - indent.size - 2),
    word => F64(word.char_count()),
  )
  List.filled_by(rows.size, at => if at == 0 {
    "{indent}{rows[at]}"
  } else {
    "{indent}  {rows[at]}"
  })
}

expect wrapped("  " + "tartan ".repeat(12))
  == ["  " + "tartan ".repeat(11).trim_end(), "    tartan"]

pub fn heading(title: Str) -> Text { "== {title} ".pad_end(78, '=') }

pub fn columns(rows: [List<Text>], alignments: [Align] = []) -> List<Text> {
  unicode.format_table(rows, alignments).lines().map(line => "  {line}")
}

pub fn section(title: Str, lines: [Text]) -> List<Text> {
  if lines.is_empty() { ["{title}: none"] } else { ["{title}"] + lines }
}

// The shelf is left out, since the week's report has just shown it.
pub fn monday(works: Mill) -> List<Text> {
  [heading("Week {works.week} of {season_weeks}, with {pounds(works.cash)} in hand")]
    + section("In fashion", fashions(works))
    + section("Orders", orders(works))
    + section("Looms", Side.all.flat_map(side => loom(works, side)))
    + section("Yarn, in hanks", yarn(works))
}

pub fn everything(works: Mill) -> List<Text> {
  monday(works) + section("Shelf", shelf(works, works.shelf))
}

fn fashions(works: Mill) -> List<Text> {
  known = works.market.fashions.filter(fashion => {
    fashion.first - weeks_of_gossip <= works.week <= fashion.last
  })

  columns(known.map(fashion => [
    fashion.tartan.title,
    fashion.tartan.stripes().letters(),
    if fashion.is_current(works.week) {
      "until week {fashion.last}"
    } else {
      "coming in week {fashion.first}"
    },
  ]))
}

// This table needs the full width, so it isn't indented.
fn orders(works: Mill) -> List<Text> {
  if works.orders.is_empty() { return [] }
  titles: List<Text> = ["#", "Buyer", "Yd", "Warp", "Weft", "Need", "Eye", "Pays", "Due", "L", "R"]
  unicode.format_table([titles] + works.orders.map(wanted => order_row(works, wanted)), [
    :right,
    :left,
    :left,
    :left,
    :left,
    :right,
    :right,
    :right,
    :right,
    :right,
    :right,
  ])
    .lines()
    .map(line => copy line)
}

fn order_row(works: Mill, wanted: Order) -> List<Text> {
  is_promised = not works.promised_pieces(wanted).is_empty()
  by_loom: List<Text> = Side.all.map(side => {
    if is_promised {
      works.last_promised(wanted, side) else ""
    } else if works.loom(side).warp is some(warp) and wanted.fit(warp.stripes) is some(score) {
      "{score}"
    } else {
      "-"
    }
  })

  [
    "{wanted.number}",
    wanted.buyer.title(),
    "{wanted.yards}".pad_start(2) + if wanted.buyer.wants_one_piece { "" } else { "+" },
    wanted.sample.warp.letters(),
    if wanted.sample.weft == wanted.sample.warp {
      "the same"
    } else {
      wanted.sample.weft.letters()
    },
    "{wanted.buyer.needs}",
    "{wanted.buyer.eye}",
    pounds(wanted.full_price()),
    "{wanted.due}",
  ] + by_loom
}

fn loom(works: Mill, side: Side) -> List<Text> {
  loom = works.loom(side)
  warp = if loom.warp is some(spare) {
    "{yards(spare.yards.size)} of {spare.stripes.letters()}"
  } else {
    "no warp"
  }

  free = max(calendar.end_of(works.week) - loom.free_at(works.week), 0)
  ["  {side.name.pad_end(5)}  {warp} to spare, {free.with_noun("shift", "shifts")} free this week"]
    + loom.jobs.map(job => "         {wording.job(job)}")
}

fn yarn(works: Mill) -> List<Text> {
  columns(Color.all.filter(color => works.store.stock(color) > 0).map(color => {
    var lots = List<Text>()
    for at, lot in works.store.lots {
      if lot.color == color and lot.left > 0 { lots.push("{lot.left} in lot {at + 1}") }
    }

    ["{Char(color.letter)} {color.name}", lots.join(", ")]
  }))
}

pub fn shelf(works: Mill, pieces: [Piece]) -> List<Text> {
  columns(pieces.map(cloth => [
    cloth.label,
    yards(cloth.yards.size),
    "{cloth.plaid.warp.letters()} / {cloth.plaid.weft.letters()}",
    wording.lots(cloth),
    if works.promised_to(cloth) is some(number) { "held for order {number}" } else { "" },
  ]))
}
