// A cramped world, where the rare things are common: small orders in two colors, many short pieces
// for the same buyer, and yarn from little batches.
import random { Rng }
import ./calendar
import ./market { Market }
import ./mill { Mill, Side }
import ./order { Buyer, Order }
import ./piece
import ./plaid { Plaid }
import ./sett { Color, Sett }

// None is the same as its reverse. The first two are near matches, and the last is far from both.
const setts: List<Sett> =
  ["G6 B6", "G7 B5", "G6 B6", "G7 B5", "B2 G B9"].map(text => sett.parse(text))

fn pick<T: Copy>(edit rng: Rng, choices: [T]) -> T { choices[rng.below(choices.size)] }

pub fn market(edit rng: Rng) -> Market {
  var arrivals = List<(calendar.Week, Order)>()
  for week in 1..=12 {
    for buyer in [
      pick(edit rng, Buyer.all),
      pick(edit rng, [Buyer.innkeeper, :theater, :quilter]),
    ] {
      arrivals.push(
        (
          week,
          Order {
            number: arrivals.size + 1,
            buyer,
            sample: Plaid { warp: pick(edit rng, setts[..2]), weft: pick(edit rng, setts) },
            yards: rng.between(3, 7),
            due: min(week + rng.between(0, 2), 12),
          },
        )
      )
    }
  }

  Market { fashions: [], arrivals }
}

// Returns the lines for one move, which may well be refused.
pub fn next_move(edit rng: Rng, works: Mill) -> List<Text> {
  side = pick(edit rng, Side.all)
  wanted = if works.orders.is_empty() { none } else { some(pick(edit rng, works.orders)) }
  number = wanted?.number else 0
  letters = pick(edit rng, setts).letters()
  dregs = pick(edit rng, ["", "dregs"])
  if works.loom(side).warp is none and rng.below(4) > 0 {
    design =
      pick(edit rng, ["25 {letters}", "25 for {number}", "for {number}", "{letters} for {number}"])
    return restock(edit rng, works, 170) + ["warp {side.name} {design} {dregs}"]
  }

  yards = rng.between(1, 3)
  match rng.below(40) {
    0..30 => {
      design = pick(edit rng, [
        "{yards} for {number}",
        "{yards} for {number}",
        "{yards} {letters} for {number}",
        "for {number}",
        "{letters} for {number}",
        "{yards * yards} {letters}",
      ])
      restock(edit rng, works, 40) + ["weave {side.name} {design} {dregs}"]
    }
    30..35 => ["sell {number} {labels(edit rng, works, rng.between(1, 4))}"]
    35 => ["rag {labels(edit rng, works, 2)}"]
    36 => [pick(edit rng, ["cut {side.name}", "warp {side.name} 1 {letters}"])]
    37 => ["dye {pick(edit rng, ["G", "B"])} {rng.between(1, 9)}"]
    else => ["undo"]
  }
}

// Returns what follows `plan` or `book`. Now and then it names an order twice, or one that isn't
// open.
pub fn run_words(edit rng: Rng, works: Mill) -> Text {
  side = pick(edit rng, Side.all)
  var words: List<Text> = [side.name]
  if works.loom(side).warp is none or rng.below(12) == 0 {
    if rng.below(2) == 0 { words.push("{pick(edit rng, [5, 12, 25, 60])}") }
    if rng.below(4) == 0 { words.push(pick(edit rng, setts).letters()) }
  }

  words.push("for")
  for _ in 0..rng.between(1, 8) {
    is_stray = works.orders.is_empty() or rng.below(60) == 0
    words.push("{if is_stray { rng.below(30) } else { pick(edit rng, works.orders).number }}")
  }

  words.join(" ")
}

// Most often it names a piece that's on a loom, which may be begun.
pub fn cancel(edit rng: Rng, works: Mill) -> Text {
  pieces = works.looms.flat_map(loom => loom.pieces())
  if pieces.is_empty() or rng.below(8) == 0 { return "cancel {labels(edit rng, works, 1)}" }
  "cancel {pick(edit rng, pieces).label}"
}

// Threads an order's warp from many small lots, so that they change along its length.
pub fn streaky_warp(edit rng: Rng, works: Mill) -> List<Text> {
  if works.orders.is_empty() { return [] }
  wanted = pick(edit rng, works.orders)
  var line = "dye"
  for color in Color.all {
    hanks = wanted.sample.warp.count(color) * 20
    if hanks == 0 { continue }
    first = rng.between(1, hanks - 1)
    line.add(" {color.name} {first} {color.name} {hanks - first}")
  }

  [line, "warp {pick(edit rng, Side.all).name} 20 for {wanted.number} dregs"]
}

// These pay late and little, so that the bank may close the mill in the middle of a run.
pub fn slow_orders(edit rng: Rng) -> Market {
  arrivals: List<(calendar.Week, Order)> = List.filled_by(5, at => {
    sample = Plaid { warp: setts[0], weft: pick(edit rng, setts) }
    (yards, due) = (rng.between(3, 22), rng.between(3, 7))
    (1, Order { number: at + 1, buyer: :quilter, sample, yards, due })
  })

  Market { fashions: [], arrivals }
}

fn restock(edit rng: Rng, works: Mill, hanks: Int) -> List<Text> {
  var lines = List<Text>()
  for color in [Color.green, :blue] {
    if works.store.stock(color) >= hanks { continue }
    lines.push("dye {color.name} {rng.between(hanks, hanks + 100)}")
  }

  lines
}

// Now and then one of them has been sold, or is still on a loom.
fn labels(edit rng: Rng, works: Mill, count: Int) -> Text {
  var named = List<Text>()
  for _ in 0..count {
    is_stray = works.shelf.is_empty() or rng.below(12) == 0
    named.push(
      if is_stray {
        piece.label(rng.below(works.pieces_booked + 1))
      } else {
        pick(edit rng, works.shelf).label
      }
    )
  }

  named.join(" ")
}

pub fn two_orders(edit rng: Rng) -> Market {
  arrivals: List<(calendar.Week, Order)> = List.filled_by(2, at => {
    buyer = pick(edit rng, [Buyer.tailor, :innkeeper, :theater])
    sample = Plaid { warp: setts[0], weft: setts[0] }
    (1, Order { number: at + 1, buyer, sample, yards: rng.between(3, 14), due: rng.between(2, 5) })
  })

  Market { fashions: [], arrivals }
}

pub fn two_long_warps(edit rng: Rng) -> List<Text> {
  [
    "dye" + " G 300 B 300".repeat(4) + " R 300",
    "warp left {rng.between(20, 50)} for 1",
    "warp right {rng.between(20, 50)} for 1",
  ]
}

pub fn racing_piece(edit rng: Rng) -> Text {
  weft = pick(edit rng, ["G6 B6", "G6 B6", "G7 B5", "B12", "R12"])
  "weave {pick(edit rng, Side.all).name} {rng.between(1, 9)} {weft} for {rng.between(1, 2)}"
}

// It's long enough for an order and nearly right, and is likelier to be promised as the weeks pass.
// Now and then it has to wait behind a week of other work.
pub fn rival_piece(edit rng: Rng, works: Mill) -> List<Text> {
  side = pick(edit rng, Side.all)
  wanted = pick(edit rng, works.orders)
  weft = pick(edit rng, ["G6 B6", "G7 B5", "G8 B4"])
  promise = if rng.below(works.week) > 0 { "for {wanted.number}" } else { "" }
  weave = "weave {side.name} {wanted.yards} {weft} {promise}"
  if works.week < 3 or rng.below(2) == 0 { return [weave] }
  ["weave {side.name} 14 R6 W6", weave]
}

// One order, for a buyer who takes separate pieces.
pub fn one_patchwork_order(edit rng: Rng) -> Market {
  wanted = Order {
    number: 1,
    buyer: pick(edit rng, [Buyer.innkeeper, :theater, :quilter]),
    sample: Plaid { warp: setts[0], weft: setts[0] },
    yards: rng.between(3, 16),
    due: rng.between(3, 5),
  }

  Market { fashions: [], arrivals: [(1, wanted)] }
}

// Its weft may be perfect, poor or on the edge of a buyer's standard, and may bring in a new lot.
pub fn patch(edit rng: Rng) -> List<Text> {
  weft = pick(edit rng, ["G6 B6", "G6 B6", "G7 B5", "G10 B2", "G12", "G3 R9", "R12"])
  side = pick(edit rng, Side.all)
  weave = "weave {side.name} {pick(edit rng, [1, 1, 1, 2, 3, 5])} {weft} for 1"
  if rng.below(4) > 0 { return [weave] }
  ["dye {pick(edit rng, ["G", "B"])} {rng.between(1, 12)}", "{weave} dregs"]
}
