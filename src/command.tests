fn stripes(text: Str) -> Sett { sett.parse(text) }

expect parse("  Swatch G6 B6 ") == :swatch(Plaid { warp: stripes("G6B6"), weft: stripes("G6B6") })
expect parse("swatch G6 B6/R12") == :swatch(Plaid { warp: stripes("G6B6"), weft: stripes("R12") })
expect parse("swatch") fails :usage(:swatch)
expect parse("swatch G12 /") fails :bad_sett(:wrong_total(0))
expect parse("quit now") fails :usage(:quit)
expect parse("dance") fails :unknown_verb
expect parse("") fails :unknown_verb
