import ./sett

fn plaid(warp: Str, weft: Str) -> Plaid { Plaid { warp: sett.parse(warp), weft: sett.parse(weft) } }

test "a swatch is solid where a color crosses itself, and a twill elsewhere" {
  expect plaid("R4 K7 Y", "R2 K2 W8").swatch(28, 5).map(row => row.utf8_lossy()) == [
    "RRRRkkrrkkrrykrrkkrrRRRRRRRR",
    "RRRRkrrkkrryyrrkkrrkRRRRRRRR",
    "kkrrKKKKKKKykKKKKKKKkkrrkkrr",
    "krrkKKKKKKKkkKKKKKKKkrrkkrrk",
    "rrwwkkwwkkwwykwwkkwwrrwwrrww",
  ]
}

test "likeness of cloths that are easy to count" {
  sample = plaid("G6 K2 B4", "G6 K2 B4")
  expect plaid("B4 K2 G6", "G6 K2 B4").likeness(sample) == 100
  expect plaid("G6 K1 R1 B4", "G6 K2 B4").likeness(sample) == 95
  expect plaid("R12", "G6 K2 B4").likeness(sample) == 50
  expect plaid("R12", "W12").likeness(sample) == 0

  // Neither the warps nor the wefts agree, but every crossing does.
  expect plaid("R12", "W12").likeness(plaid("W12", "R12")) == 100
}

// The model spells out whole repeats as letters, and compares all 24 by 24 of their crossings.
fn repeat_of(stripes: Sett, is_reversed: Bool) -> List<u8> {
  letters = copy stripes.letters().bytes
  if is_reversed { letters.reversed() + letters } else { letters + letters.reversed() }
}

fn model_likeness(cloth: Plaid, sample: Plaid) -> Int {
  wanted_ends = repeat_of(sample.warp, false)
  wanted_picks = repeat_of(sample.weft, false)
  var best = 0
  for (flip_warp, flip_weft) in [(false, false), (false, true), (true, false), (true, true)] {
    picks = repeat_of(cloth.weft, flip_weft)
    var found = 0
    for x, end in repeat_of(cloth.warp, flip_warp) {
      for y, pick in picks {
        var wanted: List<u8> = [wanted_ends[x], wanted_picks[y]]
        for thread in [end, pick] {
          if wanted.find(thread) is some(at) { _ = wanted.remove(at) }
        }

        found += 2 - wanted.size
      }
    }

    best = max(best, found * 100 / (24 * 24 * 2))
  }

  best
}

test "likeness agrees with a count over the whole repeat" (cloth: Plaid, sample: Plaid) {
  expect cloth.likeness(sample) == model_likeness(cloth, sample)
}

test "one wrong thread never passes for an exact match" (sample: Plaid, place: u8, color: Color) {
  var cloth = sample
  cloth.weft.threads[place % 12] = color
  expect (cloth.likeness(sample) == 100) == (cloth == sample)
}
