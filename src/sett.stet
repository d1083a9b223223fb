// Colors, and the stripe sequences that are made of them. Weavers call such a sequence a sett.

// Black is K, as it is in every tartan register.
pub table Color | letter: u8 {
  black         | 'K'
  blue          | 'B'
  green         | 'G'
  red           | 'R'
  yellow        | 'Y'
  white         | 'W'
}

pub fn Color.from_letter(letter: u8) -> Color? {
  Color.all.first_where(color => color.letter.lower_ascii() == letter.lower_ascii())
}

pub const sett_size = 12

// The cloth has these threads, then the same ones backward, and so on from edge to edge.
pub data Sett { threads: [Color; sett_size] }

// Returns the color of the thread at this position in the cloth.
pub fn Sett.thread(self, position: Size) -> Color {
  at = position % (2 * sett_size)
  @threads[if at < sett_size { at } else { 2 * sett_size - 1 - at }]
}

// The sett starts the cloth, and is mirrored at the end of every run of it.
pub proof fn is_mirrored(sett: Sett, run: u32, offset: u8) {
  require offset < sett_size
  claim sett.thread(offset) == sett.threads[offset]
  claim sett.thread((run + 1) * sett_size + offset)
    == sett.thread((run + 1) * sett_size - 1 - offset)
}

pub fn Sett.count(self, color: Color) -> Size { @threads.count(thread => thread == color) }

// Returns a letter for each thread, as in "GGGGKKBBBBBY".
pub fn Sett.letters(self) -> Text { @threads.map(color => "{Char(color.letter)}").join("") }

pub type BadSett = unknown_color | bad_count | wrong_total(Int)

const digits = ascii_set("0123456789")

// Reads stripes such as "G4 K2 B5 Y", in either case. A color with no count is one thread, so this
// also reads what `letters` writes.
pub fn parse(text: Str) -> Sett {
  var threads = List<Color>()
  for word in text.bytes.words() {
    var at = 0
    while at < word.size {
      color = Color.from_letter(word[at]) else fail BadSett.unknown_color
      end = word.skip(at + 1, digits)
      count = if end == at + 1 { 1 } else { word[at + 1..end].to_int() else fail BadSett.bad_count }
      if count < 1 or count > sett_size { fail BadSett.bad_count }
      threads.grow_by(count, color)
      at = end
    }
  }

  if threads.size != sett_size { fail BadSett.wrong_total(threads.size) }
  var sett = Sett { threads: [Color.black; sett_size] }
  for at, color in threads { sett.threads[at] = color }
  sett
}
