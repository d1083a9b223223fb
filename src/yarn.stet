// The yarn store. Yarn is counted in hanks, and a hank is what one thread of a sett needs for one
// yard of cloth: that thread comes 40 times in a yard, so a hank is 40 yards of yarn.
import ./sett { Color, Sett, sett_size }

pub const vat_hanks = 300
pub const longest_warp = 60

pub type BatchSize = Int where 1 <= it <= vat_hanks
pub type Yards = Int where 1 <= it <= longest_warp

// One batch from the vat. No two come out quite the same shade.
pub data Lot { color: Color, dyed: BatchSize, left: Size } where left <= dyed

// Lots are numbered from 1, in the order that they were dyed.
pub data Hank { color: Color, lot: Int }

// The warp or the weft of one yard, as a hank for each thread of the sett.
pub type YardOfYarn = List<Hank>

// With `even`, a color comes from as few lots as it can. With `dregs`, the smallest lots go first.
pub type Preference = even | dregs

// Both are in hanks, and leave out the colors that have none.
pub data Shortage { needed: List<(Color, Int)>, missing: List<(Color, Int)> }

pub type Store { pub readonly lots: List<Lot> = [] }

pub fn Store.new() -> Store { Store {} }

pub fn Store.stock(self, color: Color) -> Int {
  @lots.sum(lot => if lot.color == color { lot.left } else { 0 })
}

// How many hanks of this color and lot have left the store.
pub spec fn Store.issued(self, hank: Hank) -> Int {
  lot = @lots.get(hank.lot - 1) else return 0
  if lot.color == hank.color { lot.dyed - lot.left } else { 0 }
}

// How many hanks of this color and lot are in these yards.
pub spec fn tally(yards: [YardOfYarn], hank: Hank) -> Int {
  yards.sum(yard => yard.count(each => each == hank))
}

// Each lot still has the color and the size that it was dyed with.
pub spec fn same_batches(a: Store, b: Store) -> Bool {
  a.lots.size == b.lots.size and every at, lot in a.lots {
    lot.color == b.lots[at].color and lot.dyed == b.lots[at].dyed
  }
}

// Returns the new lot's number.
pub fn Store.add_lot(edit self, color: Color, hanks: BatchSize) -> Int {
  claim @lots == old @lots + [Lot { color, dyed: hanks, left: hanks }]
  claim every each: Color {
    @stock(each) == (old self).stock(each) + if each == color { hanks } else { 0 }
  }

  claim every hank: Hank { @issued(hank) == (old self).issued(hank) }

  @lots.push(Lot { color, dyed: hanks, left: hanks })
  @lots.size
}

pub fn Store.has_enough(self, stripes: Sett, yards: Yards) -> Bool {
  claim result == every color: Color { @stock(color) >= stripes.count(color) * yards }

  Color.all.all(color => @missing(color, stripes, yards) <= 0)
}

fn Store.missing(self, color: Color, stripes: Sett, yards: Yards) -> Int {
  stripes.count(color) * yards - @stock(color)
}

// Takes the yarn for a warp or a weft, and says which lot each hank of each yard came from.
pub fn Store.draw(
  edit self,
  stripes: Sett,
  yards: Yards,
  preference: Preference,
) -> List<YardOfYarn> {
  claim fails == not (old self).has_enough(stripes, yards)
  claim if fails { self == old self }
  claim if succeeds {
    result.size == yards and every yard in result { follows(yard, stripes) }
  }

  claim if succeeds {
    every color: Color {
      @stock(color) == (old self).stock(color) - stripes.count(color) * yards
    }
  }

  // Each hank came out of the lot that it names.
  claim same_batches(self, old self)
  claim if succeeds {
    every hank: Hank {
      @issued(hank) == (old self).issued(hank) + tally(result, hank)
    }
  }

  if not @has_enough(stripes, yards) {
    fail Shortage {
      needed: amounts(color => stripes.count(color) * yards),
      missing: amounts(color => @missing(color, stripes, yards)),
    }
  }

  order = @drawing_order(stripes, yards, preference)
  var drawn = List<YardOfYarn>()
  for done in 0..yards {
    invariant every color: Color {
      @stock(color) == (old self).stock(color) - stripes.count(color) * done
    }

    drawn.push(@draw_yard(stripes, order))
  }

  drawn
}

fn amounts(hanks_of: fn(Color) -> Int) -> List<(Color, Int)> {
  Color.all.map(color => (color, hanks_of(color))).filter(((_, hanks)) => hanks > 0)
}

pub spec fn follows(yard: YardOfYarn, stripes: Sett) -> Bool {
  yard.size == sett_size and every at, hank in yard { hank.color == stripes.threads[at] }
}

// Returns the positions of all the lots, with the ones to use first at the front.
fn Store.drawing_order(self, stripes: Sett, yards: Yards, preference: Preference) -> List<Int> {
  List.filled_by(@lots.size, at => at).sorted_by(at => {
    lot = @lots[at]
    match preference {
      :dregs => (0, lot.left)
      :even if lot.left >= stripes.count(lot.color) * yards => (0, lot.left)
      :even => (1, -lot.left)
    }
  })
}

fn Store.draw_yard(edit self, stripes: Sett, order: [Int]) -> YardOfYarn {
  claim follows(result, stripes)
  claim every color: Color {
    @stock(color) == (old self).stock(color) - stripes.count(color)
  }

  claim same_batches(self, old self)
  claim every hank: Hank {
    @issued(hank) == (old self).issued(hank) + result.count(each => each == hank)
  }

  var yard = List<Hank>()
  for at, thread in stripes.threads {
    invariant every color: Color {
      @stock(color) == (old self).stock(color) - stripes.threads[..at].count(each => each == color)
    }

    yard.push(@draw_hank(thread, order))
  }

  yard
}

fn Store.draw_hank(edit self, color: Color, order: [Int]) -> Hank {
  claim result.color == color
  claim every each: Color {
    @stock(each) == (old self).stock(each) - if each == color { 1 } else { 0 }
  }

  claim same_batches(self, old self)
  claim every hank: Hank {
    @issued(hank) == (old self).issued(hank) + if hank == result { 1 } else { 0 }
  }

  at = order.first_where(at => @lots[at].color == color and @lots[at].left > 0)
    else panic("draw has checked the stock")
  @lots[at].left -= 1
  Hank { color, lot: at + 1 }
}

// Returns each hank of these yards, which were drawn from this store, to the lot that it names.
pub fn Store.put_back(edit self, yards: [YardOfYarn]) {
  claim same_batches(self, old self)
  claim every hank: Hank {
    @issued(hank) == (old self).issued(hank) - tally(yards, hank)
  }

  for yard in yards {
    for hank in yard { @put_back_hank(hank) }
  }
}

fn Store.put_back_hank(edit self, hank: Hank) {
  require @lots[hank.lot - 1].color == hank.color
  claim same_batches(self, old self)
  claim every each: Hank {
    @issued(each) == (old self).issued(each) - if each == hank { 1 } else { 0 }
  }

  @lots[hank.lot - 1].left += 1
}
