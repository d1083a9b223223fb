// What two setts make where they cross. An end is one warp thread, and a pick is one weft thread.
import ./sett { Color, Sett, sett_size }

pub data Plaid { warp: Sett, weft: Sett }

pub data Crossing { over: Color, under: Color }

// Tartan is a twill: each end goes over two picks and under two, one step on from its neighbor.
pub fn Plaid.crossing(self, end: Size, pick: Size) -> Crossing {
  warp = @warp.thread(end)
  weft = @weft.thread(pick)
  if (end + pick) % 4 < 2 {
    Crossing { over: warp, under: weft }
  } else {
    Crossing { over: weft, under: warp }
  }
}

// The letter of the thread on top. It's a capital where the color is solid.
fn Crossing.letter(self) -> u8 {
  if @over == @under { @over.letter } else { @over.letter.lower_ascii() }
}

// Returns a row of letters for each pick, with a letter for each end.
pub fn Plaid.swatch(self, ends: u8, picks: u8) -> List<List<u8>> {
  claim result.size == picks
  claim every pick, row in result {
    row.size == ends and every end, letter in row {
      shows(letter, @warp.thread(end), @weft.thread(pick), (end + pick) % 4 is 0 | 1)
    }
  }

  List.filled_by(picks, pick => List.filled_by(ends, end => @crossing(end, pick).letter()))
}

spec fn shows(letter: u8, warp: Color, weft: Color, is_warp_on_top: Bool) -> Bool {
  if warp == weft { return letter == warp.letter }
  letter - 'a' == (if is_warp_on_top { warp } else { weft }).letter - 'A'
}

pub type Percent = Int where 0 <= it <= 100

// From a step back, green over blue looks like blue over green. So this counts the colors that two
// crossings have in common, whichever is on top.
fn Crossing.colors_shared(self, other: Crossing) -> Int {
  if @over == other.over {
    return if @under == other.under { 2 } else { 1 }
  }

  if @over == other.under {
    return if @under == other.over { 2 } else { 1 }
  }

  if @under == other.over or @under == other.under { 1 } else { 0 }
}

// Lays the sample on the cloth, so many threads in from its corner, and compares each crossing.
// The rest of both is a mirror image of this square.
fn Plaid.likeness_at(self, sample: Plaid, ends_in: u8, picks_in: u8) -> Percent {
  proved require ends_in is 0 | 12, picks_in is 0 | 12
  spec overlay = Overlay {
    cloth: self,
    sample,
    is_warp_reversed: ends_in > 0,
    is_weft_reversed: picks_in > 0,
  }

  spec is_same = self == sample and ends_in == 0 and picks_in == 0
  claim result == percent_in_common(overlay)
  claim if is_same { result == 100 }

  var shared_colors = 0
  for pick in 0..sett_size {
    invariant shared_colors == in_rows(overlay, pick)

    for end in 0..sett_size {
      invariant shared_colors == in_rows(overlay, pick) + in_row(overlay, pick, end)
      invariant if is_same { shared_colors == 2 * (sett_size * pick + end) }

      shared_colors += @crossing(end + ends_in, pick + picks_in)
        .colors_shared(sample.crossing(end, pick))
    }
  }

  100 * shared_colors / (2 * sett_size * sett_size)
}

// How much of the sample this cloth has. A sett and its reverse weave the same stripes, so the
// sample is tried from both ends of the warp's sett and of the weft's.
pub fn Plaid.likeness(self, sample: Plaid) -> Percent {
  claim result == likeness_of(self, sample)
  claim if self == sample { result == 100 }

  max(
    max(@likeness_at(sample, 0, 0), @likeness_at(sample, sett_size, 0)),
    max(@likeness_at(sample, 0, sett_size), @likeness_at(sample, sett_size, sett_size)),
  )
}

// Likeness, from the two setts' lists of threads alone.
pub spec fn likeness_of(cloth: Plaid, sample: Plaid) -> Int {
  opaque

  max(best_weft(cloth, sample, false), best_weft(cloth, sample, true))
}

spec data Overlay { cloth: Plaid, sample: Plaid, is_warp_reversed: Bool, is_weft_reversed: Bool }

spec fn best_weft(cloth: Plaid, sample: Plaid, is_warp_reversed: Bool) -> Int {
  max(
    percent_in_common(Overlay { cloth, sample, is_warp_reversed, is_weft_reversed: false }),
    percent_in_common(Overlay { cloth, sample, is_warp_reversed, is_weft_reversed: true }),
  )
}

// There are 144 crossings, of two threads each.
spec fn percent_in_common(overlay: Overlay) -> Int { 100 * in_rows(overlay, 12) / 288 }

spec fn in_rows(overlay: Overlay, picks: Int) -> Int {
  range_list(0, picks).sum(pick => in_row(overlay, pick, 12))
}

spec fn in_row(overlay: Overlay, pick: Int, ends: Int) -> Int {
  range_list(0, ends).sum(end => in_crossing(overlay, end, pick))
}

// Pairs off the cloth's two threads with the sample's, in whichever way matches more.
spec fn in_crossing(overlay: Overlay, end: Int, pick: Int) -> Int {
  warp = overlay.cloth.warp.threads.get(if overlay.is_warp_reversed { 11 - end } else { end })
  weft = overlay.cloth.weft.threads.get(if overlay.is_weft_reversed { 11 - pick } else { pick })
  wanted_warp = overlay.sample.warp.threads.get(end)
  wanted_weft = overlay.sample.weft.threads.get(pick)
  max(
    alike(warp, wanted_warp) + alike(weft, wanted_weft),
    alike(warp, wanted_weft) + alike(weft, wanted_warp),
  )
}

spec fn alike(a: Color?, b: Color?) -> Int {
  if a == b { 1 } else { 0 }
}
