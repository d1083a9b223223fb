// Why the sizes of two sets count the changes of lot.
part of piece

spec fn without_repeats<T: Exact>(items: [T]) -> [T] {
  claim result.all_distinct(item => item)
  claim every item in items { result.has(item) }
  claim every item in result { items.has(item) }

  last = items.last() else return []
  before = items[..items.size - 1]
  if before.has(last) { without_repeats(before) } else { without_repeats(before) + [last] }
}

proof fn set_has_no_repeats<T: Key + Copy>(items: [T]) {
  claim Set.of(items).size == without_repeats(items).size

  pigeonhole(without_repeats(items), item => item, Set.of(items).keys())
  pigeonhole(Set.of(items).keys(), item => item, without_repeats(items))
}

proof fn new_shades_are_extra_lots(hanks: [Hank]) {
  claim new_shades(hanks)
    == without_repeats(hanks).size - without_repeats(hanks.map(hank => hank.color)).size

  if hanks.size > 0 {
    before = hanks[..hanks.size - 1]
    new_shades_are_extra_lots(before)
  }
}

proof fn even_has_no_new_shades(hanks: [Hank]) {
  claim (new_shades(hanks) == 0) == is_even(hanks)

  if hanks.size > 0 { even_has_no_new_shades(hanks[..hanks.size - 1]) }
}

proof fn counts_all_yards(pieces: [Piece]) {
  claim pieces.flat_map(cloth => cloth.yards).size == yardage(pieces)

  if pieces.size > 0 {
    before = pieces[..pieces.size - 1]
    counts_all_yards(before)
  }
}
