// Lays out swatches for the terminal.
import ./plaid { Plaid }
import ./sett { sett_size }

// A letter is about twice as tall as it's wide, so these come out square.
const card_ends = 2 * sett_size
const card_picks = sett_size
const cards_across = 3

pub data Card { title: Text, plaid: Plaid, note: Text }

fn rows(plaid: Plaid, ends: u8, picks: u8) -> List<Text> {
  plaid.swatch(ends, picks).map(row => row.utf8_lossy())
}

// Three whole repeats across, and one down.
pub fn large(plaid: Plaid) -> List<Text> { rows(plaid, 6 * sett_size, 2 * sett_size) }

fn Card.lines(self) -> List<Text> {
  [@title, @note].map(line => line.pad_end(card_ends))
    + rows(@plaid, card_ends, card_picks)
    + [("warp", @plaid.warp), ("weft", @plaid.weft)].map(((name, stripes)) => {
      "{name} {stripes.letters()}".pad_end(card_ends)
    })
}

// Sets the cards side by side, with a blank line after each row of them.
pub fn cards(all: [Card]) -> List<Text> {
  var lines = List<Text>()
  for group in all.chunks(cards_across) {
    columns = group.map(card => card.lines())
    for at in 0..columns[0].size {
      lines.push(columns.map(column => column[at]).join("   ").trim_end())
    }

    lines.push("")
  }

  lines
}
