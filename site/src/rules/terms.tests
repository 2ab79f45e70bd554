// Decks with lessons, made from a seed. Days are short, so that words have to compete for them.
import random
import ./deck { Deck }
import ./fixtures { class_on, deck_of, monday, numbered_pairs }

pub fn some_term(seed: u64) -> Deck {
  var rng = random.new(seed)
  size = 2 + rng.below(24)
  var deck = deck_of(numbered_pairs(size))
  var week = List.filled_by(7, _ => rng.below(3))
  week[rng.below(7)] = 1
  deck.budget.week = week.map(minutes => minutes)

  // She knows, mistypes, misses and confuses words, on a few evenings up to Monday.
  for days_ago in [30, 12, 6, 3, 2, 1, 0] {
    for _ in 0..rng.below(1 + size / 3) {
      id = rng.below(size)
      typed = match rng.below(9) {
        0 => ""
        1 => "palabra {rng.below(size)}"
        2 => "palarba {id}"
        else => "palabra {id}"
      }

      _ = deck.answer(id, typed, monday - days_ago)
    }
  }

  if rng.below(4) == 0 { deck.extend_day(monday, 1) }
  for _ in 0..1 + rng.below(4) {
    date = class_on(monday - 1 + rng.below(12))
    for _ in 0..1 + rng.below(size) {
      deck.put_in_lesson(deck.cards[rng.below(size)].wording(), date)
    }
  }

  deck
}
