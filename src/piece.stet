// Woven cloth. Each yard remembers the hanks that went into it.
part proofs/piece

import ./plaid { Plaid }
import ./yarn { Hank, YardOfYarn }

// One yard of warp, on a loom or in cloth. Its `place` is how far along it was threaded, from 0.
pub data WarpYard { place: Size, hanks: YardOfYarn }

pub data Yard { warp: WarpYard, weft: YardOfYarn }

// One continuous length. Pieces are cut shorter, but never joined.
pub data Piece { label: Text, plaid: Plaid, yards: List<Yard> } where yards.size > 0

// Pieces are lettered A to Z, and then AA, AB and so on.
pub fn label(pieces_before: Size) -> Text {
  letter = "{Char(u8('A' + pieces_before % 26))}"
  if pieces_before < 26 { letter } else { label(pieces_before / 26 - 1) + letter }
}

expect [0, 25, 26, 27, 51, 52].map(number => label(number)) == ["A", "Z", "AA", "AB", "AZ", "BA"]

// Labels sort by this in the order that they were given out, so Z comes before AA.
pub fn label_order(letters: Str) -> (Int, Text) { (letters.size, letters) }

pub spec fn yardage(pieces: [Piece]) -> Int { pieces.sum(cloth => cloth.yards.size) }

pub spec fn all_yards(pieces: [Piece]) -> [Yard] {
  claim result.size == yardage(pieces) by { counts_all_yards(pieces) }

  pieces.flat_map(cloth => cloth.yards)
}

// The yarn in every yard has the stripes that its swatch is drawn from.
pub spec fn is_true_to_plaid(cloth: Piece) -> Bool {
  every yard in cloth.yards {
    yarn.follows(yard.warp.hanks, cloth.plaid.warp) and yarn.follows(yard.weft, cloth.plaid.weft)
  }
}

// How many hanks of this color and lot are woven into these pieces.
pub spec fn tally(pieces: [Piece], hank: Hank) -> Int {
  pieces.sum(cloth => woven_into(cloth.yards, hank))
}

pub spec fn woven_into(yards: [Yard], hank: Hank) -> Int {
  yards.sum(
    yard => yard.warp.hanks.count(each => each == hank) + yard.weft.count(each => each == hank)
  )
}

// It's the end of the whole that was woven first, or all of it.
pub spec fn is_cut_from(part: Piece, whole: Piece) -> Bool {
  part.label == whole.label and part.plaid == whole.plaid and part.yards.is_prefix_of(whole.yards)
}

// It's the end of the whole that was woven last, or all of it.
pub spec fn is_rest_of(part: Piece, whole: Piece) -> Bool {
  part.label == whole.label
    and part.plaid == whole.plaid
    and part.yards.size <= whole.yards.size
    and part.yards == whole.yards[whole.yards.size - part.yards.size..]
}

pub fn total_yards(pieces: [Piece]) -> Int {
  claim result == yardage(pieces)

  pieces.sum(cloth => cloth.yards.size)
}

// Takes pieces in order until it has enough, and cuts the last one to length. Returns what it took
// and what's left. Both parts of a piece that's cut keep its letter.
pub fn measure_off(pieces: [Piece], yards: Size) -> (List<Piece>, List<Piece>) {
  proved require yards <= yardage(pieces)
  claim yardage(result.0) == yards and yardage(result.1) == yardage(pieces) - yards
  claim result.0.size <= pieces.size
  claim if pieces is [only] and yards > 0 {
    result.0 is [part] and part.plaid == only.plaid and part.yards == only.yards[..yards]
  }

  // No yard is lost, repeated or changed by the cut.
  claim all_yards(result.0) + all_yards(result.1) == all_yards(pieces)
  claim every hank: Hank {
    tally(result.0, hank) + tally(result.1, hank) == tally(pieces, hank)
  }

  claim every at, part in result.0 { is_cut_from(part, pieces[at]) }
  claim result.1.size <= pieces.size
    and every at, part in result.1 { is_rest_of(part, pieces[pieces.size - result.1.size + at]) }
  claim every at in 0..pieces.size { (at < result.0.size) == (yardage(pieces[..at]) < yards) }

  var taken = List<Piece>(), kept = List<Piece>(), needed = yards
  for at, cloth in pieces {
    invariant yardage(taken) == yards - needed and taken.size <= at
    invariant yardage(taken) + yardage(kept) == yardage(pieces[..at])
    invariant needed == 0 or yardage(kept) == 0
    invariant needed == 0 or (kept.size == 0 and taken.size == at)
    invariant all_yards(taken) + all_yards(kept) == all_yards(pieces[..at])
    invariant every hank: Hank {
      tally(taken, hank) + tally(kept, hank) == tally(pieces[..at], hank)
    }

    invariant every i, part in taken { is_cut_from(part, pieces[i]) }
    invariant kept.size <= at
      and every i, part in kept { is_rest_of(part, pieces[at - kept.size + i]) }
    invariant every i in 0..at { (i < taken.size) == (yardage(pieces[..i]) < yards) }

    cut = min(needed, cloth.yards.size)
    if cut > 0 { taken.push(Piece { ..cloth, yards: cloth.yards[..cut] }) }
    if cut < cloth.yards.size { kept.push(Piece { ..cloth, yards: cloth.yards[cut..] }) }
    needed -= cut
  }

  (taken, kept)
}

// Each extra lot of a color shows, as a streak in the warp or a bar in the weft. A warp and a weft
// from different lots blend evenly, so the two are counted apart.
pub fn lot_changes(yards: [Yard]) -> Size {
  claim result == changes_in(yards)

  // Cloth passes as evenly dyed exactly when no color comes from two lots, either way.
  claim (result == 0)
    == (is_even(yards.flat_map(yard => yard.warp.hanks))
      and is_even(yards.flat_map(yard => yard.weft)))

  extra_lots(yards.flat_map(yard => yard.warp.hanks))
    + extra_lots(yards.flat_map(yard => yard.weft))
}

fn extra_lots(hanks: [Hank]) -> Size {
  claim result == new_shades(hanks) by {
    set_has_no_repeats(hanks)
    set_has_no_repeats(hanks.map(hank => hank.color))
    new_shades_are_extra_lots(hanks)
  }

  claim (result == 0) == is_even(hanks) by { even_has_no_new_shades(hanks) }

  Set.of(hanks).size - Set.of(hanks.map(hank => hank.color)).size
}

pub spec fn changes_in(yards: [Yard]) -> Int {
  new_shades(yards.flat_map(yard => yard.warp.hanks))
    + new_shades(yards.flat_map(yard => yard.weft))
}

// Goes along the yarn, and counts each hank whose color has been seen before, but not from its lot.
spec fn new_shades(hanks: [Hank]) -> Int {
  claim result >= 0

  last = hanks.last() else return 0
  before = hanks[..hanks.size - 1]
  is_new = before.any(hank => hank.color == last.color) and not before.has(last)
  new_shades(before) + if is_new { 1 } else { 0 }
}

spec fn is_even(hanks: [Hank]) -> Bool {
  every a in hanks {
    every b in hanks {
      if a.color == b.color { a.lot == b.lot }
    }
  }
}
