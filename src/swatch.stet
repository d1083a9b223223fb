// Lays out swatches for the terminal.
import ./plaid { Plaid }
import ./sett { Color, sett_size }

// A letter is about twice as tall as it's wide, so these come out square.
const card_ends = 2 * sett_size
const card_picks = sett_size
const cards_across = 3

pub data Card { title: Text, plaid: Plaid, note: Text }

// The letters are the same in both. `colored` puts each on its color, for a terminal.
pub type Ink = plain | colored

// The background and the letter, from the terminal's palette of 256 colors.
table shades(color: Color) -> (Int, Int) {
  :black  => (233, 240)
  :blue   => (19, 27)
  :green  => (22, 34)
  :red    => (124, 203)
  :yellow => (220, 136)
  :white  => (255, 247)
}

fn Ink.paint(self, letters: [u8]) -> Text {
  if self is :plain { return letters.utf8_lossy() }
  cells = letters.map(letter => {
    (background, foreground) =
      shades(Color.from_letter(letter) else panic("a swatch has only colors"))
    "\u{1b}[48;5;{background};38;5;{foreground}m{Char(letter)}"
  })

  cells.join("") + "\u{1b}[0m"
}

fn rows(plaid: Plaid, ends: u8, picks: u8, ink: Ink) -> List<Text> {
  plaid.swatch(ends, picks).map(row => ink.paint(row))
}

// Three whole repeats across, and one down.
pub fn large(plaid: Plaid, ink: Ink) -> List<Text> {
  rows(plaid, 6 * sett_size, 2 * sett_size, ink)
}

fn Card.lines(self, ink: Ink) -> List<Text> {
  [@title, @note].map(line => line.pad_end(card_ends))
    + rows(@plaid, card_ends, card_picks, ink)
    + [("warp", @plaid.warp), ("weft", @plaid.weft)].map(((name, stripes)) => {
      "{name} {stripes.letters()}".pad_end(card_ends)
    })
}

// Sets the cards side by side, with a blank line after each row of them.
pub fn cards(all: [Card], ink: Ink) -> List<Text> {
  var lines = List<Text>()
  for group in all.chunks(cards_across) {
    columns = group.map(card => card.lines(ink))
    for at in 0..columns[0].size {
      lines.push(columns.map(column => column[at]).join("   ").trim_end())
    }

    lines.push("")
  }

  lines
}
