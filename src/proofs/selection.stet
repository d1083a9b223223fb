// Why different lists of letters, or of pieces, can name the same pieces.
part of selection

pub proof fn named_in_part(shelf: [Piece], labels: [Text], is_in_part: fn(Piece) -> Bool) {
  require every cloth in shelf {
    if labels.has(cloth.label) { is_in_part(cloth) }
  }

  claim identical(named(shelf, labels), named(shelf.filter(is_in_part), labels))

  if shelf.size > 0 { named_in_part(shelf[..shelf.size - 1], labels, is_in_part) }
}

proof fn stray_letters_name_nothing(pieces: [Piece], labels: [Text]) {
  spec found = pieces.map(cloth => cloth.label).filter(label => labels.has(label))
  claim identical(named(pieces, found), named(pieces, labels))

  filter_same(pieces, cloth => found.has(cloth.label), cloth => labels.has(cloth.label))
}
