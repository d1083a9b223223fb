fn stripes(text: Str) -> Sett { sett.parse(text) }

expect parse("  Swatch G6 B6 ") == :swatch(Plaid { warp: stripes("G6B6"), weft: stripes("G6B6") })
expect parse("swatch G6 B6/R12") == :swatch(Plaid { warp: stripes("G6B6"), weft: stripes("R12") })
expect parse("swatch") fails :usage(:swatch)
expect parse("swatch G12 /") fails :bad_sett(:wrong_total(0))
expect parse("quit now") fails :usage(:quit)
expect parse("dance") fails :unknown_verb
expect parse("") fails :unknown_verb

expect parse("dye G 120 black 300")
  == :dye([Batch { color: :green, hanks: 120 }, Batch { color: :black, hanks: 300 }])

expect parse("dye G 120 K") fails :usage(:dye)
expect parse("dye G 301") fails :bad_batch_size
expect parse("dye G 0") fails :bad_batch_size
expect parse("dye mauve 10") fails :bad_color

expect parse("warp left 60 G6 B6")
  == :warp(JobRequest { side: :left, design: :own(60, stripes("G6B6")), preference: :even })

expect parse("weave r 1 R12 dregs")
  == :weave(JobRequest { side: :right, design: :own(1, stripes("R12")), preference: :dregs })

expect parse("weave l for 3 dregs")
  == :weave(JobRequest { side: :left, design: :for_order(3, none, none), preference: :dregs })

expect parse("weave l 4 R12 for 3")
  == :weave(JobRequest { side: :left, design: :for_order(3, 4, stripes("R12")), preference: :even })

expect parse("weave left 4") fails :usage(:weave)
expect parse("warp left G12") fails :usage(:warp)
expect parse("warp left for 3 40") fails :usage(:warp)
expect parse("warp left 61 G12") fails :bad_yards
expect parse("weave left -1 G12") fails :bad_yards
expect parse("cut middle") fails :bad_loom

expect parse("plan r for 3 1 3")
  == :plan(RunRequest { side: :right, yards: none, stripes: none, numbers: [3, 1, 3] })

expect parse("PLAN left 20 G6 B6 FOR 2")
  == :plan(RunRequest { side: :left, yards: 20, stripes: stripes("G6B6"), numbers: [2] })

expect parse("book l G12 for 2")
  == :book(RunRequest { side: :left, yards: none, stripes: stripes("G12"), numbers: [2] })

expect parse("book middle for 1") fails :bad_loom
expect parse("plan left 20") fails :usage(:plan)
expect parse("plan left for") fails :usage(:plan)
expect parse("plan left 61 for 1") fails :bad_yards
expect parse("plan left G6 for 1") fails :bad_sett(:wrong_total(6))
expect parse("plan left for 1 dregs") fails :bad_order

expect parse("Cancel aB") == :cancel("AB")
expect parse("cancel") fails :usage(:cancel)
expect parse("cancel C D") fails :usage(:cancel)

expect parse("sell 3 a Bc") == :sell(3, ["A", "BC"])
expect parse("sell A 3") fails :bad_order
expect parse("rag") fails :usage(:rag)

test "every way to describe a job is read back as it was meant" (job: JobRequest, is_warp: Bool) {
  design = match job.design {
    :own(yards, given) => "{yards} {given.letters()}"
    :for_order(number, yards, given) => "{yards.map(count => "{count}") else ""} {given.map(each => each.letters()) else ""} for {number}"
  }

  rest = "{job.side.name} {design} {if job.preference is :dregs { "dregs" } else { "" }}"
  if is_warp {
    expect parse("warp {rest}") == :warp(job)
  } else {
    expect parse("weave {rest}") == :weave(job)
  }
}
