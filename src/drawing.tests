// Draws swatches the plain way, and finds them in what the game prints.
import ./sett { Sett }

// Both setts are spelled out, and the twill is a pattern that slides along by one in each row.
pub fn rows(warp: Sett, weft: Sett, width: Size, height: Size) -> List<Text> {
  (ends, picks) = (spelled_out(warp), spelled_out(weft))
  twill = ["^^__", "^__^", "__^^", "_^^_"]
  List.filled_by(height, y => {
    var row = ""
    for x in 0..width {
      top = if twill[y % 4][x % 4] == '^' { ends[x] } else { picks[y] }
      row.push(if ends[x] == picks[y] { top } else { top.lower_ascii() })
    }

    row
  })
}

fn spelled_out(stripes: Sett) -> List<u8> {
  letters = copy stripes.letters().bytes
  List.filled(3, letters + letters.reversed()).flat_map(repeat => repeat)
}

pub fn card(note: Str, warp: Sett, weft: Sett) -> List<Text> {
  [copy note] + rows(warp, weft, 24, 12) + ["warp {warp.letters()}", "weft {weft.letters()}"]
}

// Returns what's under this title, in its own column.
pub fn card_titled(lines: [Text], title: Str) -> List<Text> {
  top = lines.find_where(line => line.contains(title)) else return []
  left = lines[top].cut_text(title).0.size
  lines[top + 1..top + 16].map(line => copy line[left..].first_bytes(24).trim_end())
}
