import ./sett

fn plaid(warp: Str, weft: Str) -> Plaid { Plaid { warp: sett.parse(warp), weft: sett.parse(weft) } }

test "a swatch is solid where a color crosses itself, and a twill elsewhere" {
  expect plaid("R4 K7 Y", "R2 K2 W8").swatch(28, 5).map(row => row.utf8_lossy()) == [
    "RRRRkkrrkkrrykrrkkrrRRRRRRRR",
    "RRRRkrrkkrryyrrkkrrkRRRRRRRR",
    "kkrrKKKKKKKykKKKKKKKkkrrkkrr",
    "krrkKKKKKKKkkKKKKKKKkrrkkrrk",
    "rrwwkkwwkkwwykwwkkwwrrwwrrww",
  ]
}
