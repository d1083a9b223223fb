// What two setts make where they cross. An end is one warp thread, and a pick is one weft thread.
import ./sett { Color, Sett }

pub data Plaid { warp: Sett, weft: Sett }

pub data Crossing { over: Color, under: Color }

// Tartan is a twill: each end goes over two picks and under two, one step on from its neighbor.
pub fn Plaid.crossing(self, end: Size, pick: Size) -> Crossing {
  warp = @warp.thread(end)
  weft = @weft.thread(pick)
  if (end + pick) % 4 < 2 {
    Crossing { over: warp, under: weft }
  } else {
    Crossing { over: weft, under: warp }
  }
}

// The letter of the thread on top. It's a capital where the color is solid.
fn Crossing.letter(self) -> u8 {
  if @over == @under { @over.letter } else { @over.letter.lower_ascii() }
}

// Returns a row of letters for each pick, with a letter for each end.
pub fn Plaid.swatch(self, ends: u8, picks: u8) -> List<List<u8>> {
  claim result.size == picks
  claim every pick, row in result {
    row.size == ends and every end, letter in row {
      shows(letter, @warp.thread(end), @weft.thread(pick), (end + pick) % 4 is 0 | 1)
    }
  }

  List.filled_by(picks, pick => List.filled_by(ends, end => @crossing(end, pick).letter()))
}

spec fn shows(letter: u8, warp: Color, weft: Color, is_warp_on_top: Bool) -> Bool {
  if warp == weft { return letter == warp.letter }
  letter - 'a' == (if is_warp_on_top { warp } else { weft }).letter - 'A'
}
