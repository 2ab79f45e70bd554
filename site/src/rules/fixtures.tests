// Decks for the rules' tests to start from.
import ./deck { Deck }
import ./word_list

// The cards' ids count from 0.
pub fn deck_of(lines: Str) -> Deck {
  var deck = Deck()
  for entry in word_list.parse(lines).entries { _ = deck.add(entry) }

  deck
}

pub fn due(deck: Deck, id: Int) -> Int? { deck.card(id)?.memory?.due() }
