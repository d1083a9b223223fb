expect parse("G4 K2 B5 Y1").letters() == "GGGGKKBBBBBY"
expect parse("g4k2b5y").letters() == "GGGGKKBBBBBY"
expect parse("W12").letters() == "WWWWWWWWWWWW"
expect parse("") fails :wrong_total(0)
expect parse("G12 K") fails :wrong_total(13)
expect parse("G6 P6") fails :unknown_color
expect parse("G 12") fails :unknown_color
expect parse("G0 K12") fails :bad_count
expect parse("G13") fails :bad_count
expect parse("G99999999999999999999") fails :bad_count

test "a sett's letters read back as the same sett" (sett: Sett) {
  expect parse(sett.letters()) == sett
}
