// Lays out swatches for the terminal.
import ./plaid { Crossing, Plaid }
import ./sett { Color, sett_size }

// A letter is about twice as tall as it's wide, so these come out square.
const card_ends = 2 * sett_size
const card_picks = sett_size
const cards_across = 3

pub data Card { title: Text, plaid: Plaid, note: Text }

// The letters are the same in both. `colored` puts each on its color, for a terminal.
pub type Ink = plain | colored

// A place in the terminal's cube of colors, where each part is 0 to 5.
data Shade { red: Int, green: Int, blue: Int }

fn Shade.code(self) -> Int { 16 + 36 * @red + 6 * @green + @blue }

fn Shade.mixed_with(self, other: Shade) -> Shade {
  Shade {
    red: (@red + other.red) / 2,
    green: (@green + other.green) / 2,
    blue: (@blue + other.blue) / 2,
  }
}

table shade(color: Color) -> Shade {
  :black  => Shade { red: 0, green: 0, blue: 0 }
  :blue   => Shade { red: 0, green: 0, blue: 3 }
  :green  => Shade { red: 0, green: 2, blue: 0 }
  :red    => Shade { red: 4, green: 0, blue: 0 }
  :yellow => Shade { red: 5, green: 4, blue: 0 }
  :white  => Shade { red: 5, green: 5, blue: 5 }
}

const gray = Shade { red: 3, green: 3, blue: 3 }

// The background blends the two threads, as the eye does, and the letter is a faded top thread.
fn painted(letter: u8, crossing: Crossing) -> Text {
  background = shade(crossing.over).mixed_with(shade(crossing.under))
  foreground = shade(crossing.over).mixed_with(gray)
  "\u{1b}[48;5;{background.code()};38;5;{foreground.code()}m{Char(letter)}"
}

fn rows(plaid: Plaid, ends: u8, picks: u8, ink: Ink) -> List<Text> {
  letters = plaid.swatch(ends, picks)
  List.filled_by(picks, pick => match ink {
    :plain => letters[pick].utf8_lossy()
    :colored => {
      cells = List.filled_by(ends, end => painted(letters[pick][end], plaid.crossing(end, pick)))
      cells.join("") + "\u{1b}[0m"
    }
  })
}

// Three whole repeats across, and one down.
pub fn large(plaid: Plaid, ink: Ink) -> List<Text> {
  rows(plaid, 6 * sett_size, 2 * sett_size, ink)
}

fn Card.lines(self, ink: Ink) -> List<Text> {
  [@title, @note].map(line => line.pad_end(card_ends))
    + rows(@plaid, card_ends, card_picks, ink)
    + [("warp", @plaid.warp), ("weft", @plaid.weft)].map(((name, stripes)) => {
      "{name} {stripes.letters()}".pad_end(card_ends)
    })
}

// Sets the cards side by side, with a blank line after each row of them.
pub fn cards(all: [Card], ink: Ink) -> List<Text> {
  var lines = List<Text>()
  for group in all.chunks(cards_across) {
    columns = group.map(card => card.lines(ink))
    for at in 0..columns[0].size {
      lines.push(columns.map(column => column[at]).join("   ").trim_end())
    }

    lines.push("")
  }

  lines
}
