import ./sett { Color }

// A yard with one hank each way.
fn yard_of(warp: (Color, Int), weft: (Color, Int)) -> Yard {
  Yard {
    warp: WarpYard { place: 0, hanks: [Hank { color: warp.0, lot: warp.1 }] },
    weft: [Hank { color: weft.0, lot: weft.1 }],
  }
}

test "a warp and a weft from different lots aren't a change" {
  expect lot_changes(List.filled(3, yard_of((:red, 1), (:red, 2)))) == 0
}

test "going back to an earlier lot isn't another change" {
  expect lot_changes([1, 2, 1, 2].map(lot => yard_of((:red, lot), (:blue, 3)))) == 1
}

test "the changes in each color add up" {
  warps: List<(Color, Int)> = [(:red, 1), (:blue, 2), (:red, 3), (:blue, 4), (:red, 5), (:white, 6)]
  expect lot_changes(warps.map(warp => yard_of(warp, (:green, 7)))) == 3
}

// Commands and promises name pieces by their letters. A canceled piece uses one up and takes no
// shifts, so a season has no last letter. These run to four letters, and the next test goes on.
test "no two of the first 20,000 pieces have the same letters" {
  expect Set.of(List.filled_by(20_000, number => label(number))).size == 20_000
}

test "any piece's letters can be read back as its number, so no other has them" (number: Size) {
  var counted = 0
  for letter in label(number).bytes { counted = 26 * counted + (letter - 'A') + 1 }
  expect counted == number + 1
}
