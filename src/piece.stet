// Woven cloth. Each yard remembers the hanks that went into it.
import ./plaid { Plaid }
import ./yarn { YardOfYarn }

pub data Yard { warp: YardOfYarn, weft: YardOfYarn }

// One continuous length. Pieces are cut shorter, but never joined.
pub data Piece { label: Text, plaid: Plaid, yards: List<Yard> }

// Pieces are lettered A to Z, and then AA, AB and so on.
pub fn label(pieces_before: Size) -> Text {
  letter = "{Char(u8('A' + pieces_before % 26))}"
  if pieces_before < 26 { letter } else { label(pieces_before / 26 - 1) + letter }
}

expect [0, 25, 26, 27, 51, 52].map(number => label(number)) == ["A", "Z", "AA", "AB", "AZ", "BA"]
