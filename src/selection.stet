// What a buyer makes of several pieces: which selection of them would fetch the most, and which
// they let go of if none would do. Friday and the forecast both go by this.
part proofs/selection

import ./order { Deal, Objection, Order, worth }
import ./piece { Piece }
import ./yarn { Hank }

// Each piece that's held for an order doubles the selections that Friday has to compare.
const most_pieces_compared = 10

pub fn offer(wanted: Order, pieces: [Piece]) -> Deal {
  claim succeeds == order.would_do(wanted, shortest_first(pieces))
  claim if succeeds {
    order.is_honest(wanted, result)
      and piece.yardage(result.kept) == piece.yardage(pieces) - wanted.yards
      and (every part in result.taken {
        any whole in pieces { piece.is_cut_from(part, whole) }
      })
      and every part in result.kept {
        any whole in pieces { piece.is_rest_of(part, whole) }
      }
  }

  claim if succeeds {
    every hank: Hank {
      piece.tally(result.taken, hank) + piece.tally(result.kept, hank) == piece.tally(pieces, hank)
    }
  }

  wanted.consider(shortest_first(pieces))
}

// Returns what these pieces would fetch together, or 0 if they would be refused.
pub fn price_of(wanted: Order, pieces: [Piece]) -> Int {
  claim (result > 0) == order.would_do(wanted, shortest_first(pieces))

  offer(wanted, pieces).price catch _ { 0 }
}

pub type Reply = taken(Deal) | refused(Objection)

pub fn reply_to(wanted: Order, pieces: [Piece]) -> Reply {
  deal = offer(wanted, pieces) catch objection { return :refused(objection) }
  :taken(deal)
}

// The shortest pieces are used first, so that what's left is as long as it can be.
pub fn shortest_first(pieces: [Piece]) -> List<Piece> {
  claim is_permutation(result, pieces)
  claim every at in 1..result.size { result[at - 1].yards.size <= result[at].yards.size }

  pieces.sorted_by(cloth => cloth.yards.size)
}

// Returns the letters of the pieces that would fetch the most together. The simple choice wins a
// tie, and stands if nothing would sell, or if there are too many pieces to compare.
pub fn best_choice(wanted: Order, pieces: [Piece]) -> List<Text> {
  claim every label in result { pieces.any(cloth => cloth.label == label) }
  claim if pieces.size <= 10 {
    every labels: List<Text> {
      if price_of(wanted, named(pieces, labels)) returns price {
        price <= price_of(wanted, named(pieces, result))
      }
    }
  }

  var best = simple_choice(wanted, pieces).map(cloth => cloth.label)
  if pieces.size > most_pieces_compared { return best }

  // Of the others, the fewest pieces win a tie, and then the earliest letters.
  letters = pieces.map(cloth => cloth.label)
  choices = selections(letters)
    .sorted_by(choice => (choice.size, choice.map(label => piece.label_order(label)).sorted()))
  prove every choice in choices {
    every label in choice { letters.has(label) }
  }

  prove every labels: List<Text> {
    any choice in choices { identical(named(pieces, choice), named(pieces, labels)) }
  } by {
    stray_letters_name_nothing(pieces, labels)
    prove choices.has(letters.filter(label => labels.has(label)))
  }

  var best_price = price_of(wanted, picked(pieces, best))
  for at, choice in choices {
    invariant every label in best { letters.has(label) }
    invariant price_of(wanted, named(pieces, best)) == best_price
    invariant every seen in choices[..at] {
      if price_of(wanted, named(pieces, seen)) returns price { price <= best_price }
    }

    price = price_of(wanted, picked(pieces, choice))
    if price > best_price {
      best = choice
      best_price = price
    }
  }

  best
}

// Returns every way to pick from these letters.
fn selections(letters: [Text]) -> List<List<Text>> {
  claim every choice in result {
    every label in choice { letters.has(label) }
  }

  claim every labels: List<Text> { result.has(letters.filter(label => labels.has(label))) }

  var choices: List<List<Text>> = [[]]
  for letter in letters { choices += choices.map(choice => choice + [letter]) }

  choices
}

// Returns the one piece that would fetch the most, or all of them if none would do by itself.
fn simple_choice(wanted: Order, pieces: [Piece]) -> List<Piece> {
  claim if pieces.any(cloth => worth(wanted, cloth) > 0) {
    result is [best]
      and pieces.has(best)
      and every cloth in pieces { worth(wanted, cloth) <= worth(wanted, best) }
  } else {
    result == pieces
  }

  var choice = copy pieces, best_price = 0
  for at, cloth in pieces {
    invariant best_price >= 0 and every seen in pieces[..at] { worth(wanted, seen) <= best_price }
    invariant if best_price == 0 {
      choice == pieces
    } else {
      choice is [best] and pieces.has(best) and worth(wanted, best) == best_price
    }

    deal = wanted.consider([cloth]) catch _ { continue }
    if deal.price > best_price {
      choice = [cloth]
      best_price = deal.price
    }
  }

  choice
}

pub fn picked(pieces: [Piece], labels: [Text]) -> List<Piece> {
  claim identical(result, named(pieces, labels))

  pieces.filter(cloth => labels.has(cloth.label))
}

pub spec fn named(shelf: [Piece], labels: [Text]) -> [Piece] {
  shelf.filter(cloth => labels.has(cloth.label))
}

// Returns the letter of each held piece that a buyer lets go of after refusing the best choice with
// this objection, and what they say of it. One who wants one piece lets go of them all. Any other
// keeps those that aren't below their standard, and names the rest in the order of the letters.
pub fn let_go(wanted: Order, held: [Piece], objection: Objection) -> List<(Text, Objection)> {
  if wanted.buyer.wants_one_piece { return held.map(cloth => (cloth.label, objection)) }
  held
    .sorted_by(cloth => piece.label_order(cloth.label))
    .filter_map(cloth => (cloth.label, try wanted.fault_in(cloth)))
}
