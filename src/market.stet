// Deals a season's orders from a seed. Most are variations on the few tartans that are in fashion,
// which is what lets several of them share a warp.
import random { Rng }
import ./calendar { Week, season_weeks }
import ./order { Buyer, Order }
import ./plaid { Plaid }
import ./sett { Color, Sett, sett_size }

// Corbie is close to Mossie, and Stag to Rowan, so a warp between two of them can serve both.
pub table Tartan | title: Str | thread_count: Str {
  mossie         | "Mossie"   | "B4 K2 G5 Y"
  corbie         | "Corbie"   | "B4 K4 G3 R"
  rowan          | "Rowan"    | "R5 K G4 K W"
  stag           | "Stag"     | "R5 B2 G4 R"
  gorse          | "Gorse"    | "Y4 K3 Y K3 R"
  snowline       | "Snowline" | "W4 K2 G3 B2 W"
}

pub fn Tartan.stripes(self) -> Sett {
  sett.parse(@thread_count) catch _ { panic("the table has only valid setts") }
}

pub data Fashion { tartan: Tartan, first: Week, last: Week }

pub fn Fashion.is_current(self, week: Week) -> Bool { @first <= week <= @last }

// Three tartans are in fashion in any week, which is one more than there are looms.
const fashion_weeks: List<(Week, Week)> = [(1, 3), (1, 6), (1, 9), (4, 12), (7, 12), (10, 12)]

pub data Market { fashions: List<Fashion>, arrivals: List<(Week, Order)> }

pub fn Market.orders_placed(self, week: Week) -> List<Order> {
  @arrivals.filter(((placed, _)) => placed == week).map(((_, order)) => order)
}

pub fn deal(seed: Int) -> Market {
  var rng = random.new(seed)
  var tartans = copy Tartan.all[..]
  rng.shuffle(edit tartans)
  fashions = List.filled_by(fashion_weeks.size, at => {
    Fashion { tartan: tartans[at], first: fashion_weeks[at].0, last: fashion_weeks[at].1 }
  })

  var arrivals = List<(Week, Order)>()
  for week in 1..season_weeks {
    current = fashions.filter(fashion => fashion.is_current(week))
    for _ in 0..(if week == 1 { 7 } else { rng.between(4, 5) }) {
      tartan = pick(edit rng, current).tartan
      arrivals.push((week, new_order(edit rng, arrivals.size + 1, week, tartan)))
    }
  }

  Market { fashions, arrivals }
}

fn pick<T: Copy>(edit rng: Rng, choices: [T]) -> T { choices[rng.below(choices.size)] }

fn new_order(edit rng: Rng, number: Int, week: Week, tartan: Tartan) -> Order {
  buyer = pick(edit rng, Buyer.all)
  yards = rng.between(buyer.shortest, buyer.longest)
  warp = if rng.below(2) == 0 { tartan.stripes() } else { altered(edit rng, tartan.stripes()) }
  weft = if rng.below(5) < 2 { warp } else { recolored(edit rng, warp) }
  due = week + yards.ceil_div(calendar.shifts_a_week) + rng.between(0, 2)
  Order { number, buyer, sample: Plaid { warp, weft }, yards, due: min(due, season_weeks) }
}

// Adds a line of another color, or widens a stripe, once or twice.
fn altered(edit rng: Rng, take stripes: Sett) -> Sett {
  for _ in 0..rng.between(1, 2) {
    edges = List
      .filled_by(sett_size - 1, at => at)
      .filter(at => stripes.threads[at] != stripes.threads[at + 1])
    if edges.is_empty() or rng.below(2) == 0 {
      stripes.threads[rng.below(sett_size)] = pick(edit rng, Color.all)
    } else {
      at = pick(edit rng, edges)
      (from, to) = if rng.below(2) == 0 { (at, at + 1) } else { (at + 1, at) }
      stripes.threads[to] = stripes.threads[from]
    }
  }

  stripes
}

// Swaps one of the sett's colors for another.
fn recolored(edit rng: Rng, take stripes: Sett) -> Sett {
  dropped = pick(edit rng, stripes.threads)
  added = pick(edit rng, Color.all.filter(color => color != dropped))
  for edit thread in stripes.threads {
    if thread == dropped { thread = added }
  }

  stripes
}
