// Works out the batches that a run of jobs needs.
import ./mill { Batch }
import ./sett { Color, Sett }
import ./yarn { Store, Yards, vat_hanks }

// The yarn that one job takes, for a warp or for a weft.
pub data Need { stripes: Sett, yards: Yards }

pub fn Need.hanks(self, color: Color) -> Int { @stripes.count(color) * @yards }

// Returns what to dye before this job. It dyes ahead for the later ones, which saves the vat's fee.
pub fn batches_before(store: Store, job: Need, later: [Need]) -> List<Batch> {
  var batches = List<Batch>()
  for color in Color.all {
    needed = job.hanks(color)
    if needed == 0 or store.lots.any(lot => lot.color == color and lot.left >= needed) { continue }

    total = needed + later.sum(each => each.hanks(color))
    var dyed = 0
    while dyed == 0 or store.stock(color) + dyed < needed {
      hanks = min(total - dyed, vat_hanks)
      batches.push(Batch { color, hanks })
      dyed += hanks
    }
  }

  batches
}
