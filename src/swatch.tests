import ./drawing
import ./sett { Sett }

// Each cell of a colored row is an escape code and then a letter.
fn cells(row: Str) -> List<Text> {
  row.trim_suffix("\u{1b}[0m").split_text("\u{1b}[").map(cell => copy cell)[1..]
}

fn solid(color: Color) -> Sett { Sett { threads: [color; sett_size] } }

test "a colored swatch has the same letters, each on the blend of its own two threads" (
  plaid: Plaid,
) {
  letters = drawing.rows(plaid.warp, plaid.weft, 72, 24)
  for pick, row in large(plaid, :colored) {
    expect cells(row).map(cell => cell.last_bytes(1)).join("") == letters[pick]
    for end, cell in cells(row) {
      blend = shade(plaid.warp.thread(end)).mixed_with(shade(plaid.weft.thread(pick)))
      expect cell.starts_with("48;5;{blend.code()};")
    }
  }
}

test "each color has its own place in the terminal's palette, and two of them blend" {
  corners = Color.all.map(
    color => cells(large(Plaid { warp: solid(color), weft: solid(color) }, :colored)[0])[0]
  )
  expect corners == [
    "48;5;16;38;5;59mK",
    "48;5;19;38;5;61mB",
    "48;5;28;38;5;65mG",
    "48;5;160;38;5;131mR",
    "48;5;220;38;5;179mY",
    "48;5;231;38;5;188mW",
  ]
  expect cells(large(Plaid { warp: solid(:red), weft: solid(:blue) }, :colored)[0])[1..3]
    == ["48;5;89;38;5;131mr", "48;5;89;38;5;61mb"]
}
