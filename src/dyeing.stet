// Works out the batches that a run of jobs needs.
import ./mill { Batch }
import ./sett { Color, Sett }
import ./yarn { Store, Yards, vat_hanks }

// The yarn that one job takes, for a warp or for a weft.
pub data JobYarn { stripes: Sett, yards: Yards }

pub fn JobYarn.hanks(self, color: Color) -> Int { @stripes.count(color) * @yards }

pub spec fn hanks_in(batches: [Batch], color: Color) -> Int {
  batches.sum(batch => if batch.color == color { batch.hanks } else { 0 })
}

pub spec fn hanks_for(jobs: [JobYarn], color: Color) -> Int {
  jobs.sum(job => job.stripes.count(color) * job.yards)
}

// Returns what to dye before this job. It dyes ahead for the later ones, which saves the vat's fee.
pub fn batches_before(store: Store, job: JobYarn, later: [JobYarn]) -> List<Batch> {
  // The job is never left short, and nothing is dyed beyond what the jobs take.
  claim every color: Color {
    store.stock(color) + hanks_in(result, color) >= job.stripes.count(color) * job.yards
      and hanks_in(result, color) <= job.stripes.count(color) * job.yards + hanks_for(later, color)
  }

  var batches = List<Batch>()
  for at, color in Color.all {
    invariant every each: Color {
      if Int(each) < at {
        store.stock(each) + hanks_in(batches, each) >= job.stripes.count(each) * job.yards
          and hanks_in(batches, each)
            <= job.stripes.count(each) * job.yards + hanks_for(later, each)
      } else {
        hanks_in(batches, each) == 0
      }
    }

    batches.extend(
      batches_in_color(color, store, job.hanks(color), later.sum(each => each.hanks(color)))
    )
  }

  batches
}

// `needed` is what this job takes of the color, and `ahead` is what the later ones take.
fn batches_in_color(color: Color, store: Store, needed: Size, ahead: Size) -> List<Batch> {
  claim needed - store.stock(color) <= hanks_in(result, color) <= needed + ahead
  claim every other: Color {
    if other != color { hanks_in(result, other) == 0 }
  }

  if is_covered(color, store, needed) { return [] }
  var batches = List<Batch>(), dyed = 0
  while dyed == 0 or store.stock(color) + dyed < needed {
    hanks = min(needed + ahead - dyed, vat_hanks)
    batches.push(Batch { color, hanks })
    dyed += hanks
  }

  batches
}

// Says whether the store has this many hanks in as few lots as the vat could dye them in.
fn is_covered(color: Color, store: Store, needed: Size) -> Bool {
  claim if result { store.stock(color) >= needed }

  sizes = store.lots.filter(lot => lot.color == color).map(lot => lot.left).sorted()
  sizes.last_items(needed.ceil_div(vat_hanks)).sum() >= needed
}
