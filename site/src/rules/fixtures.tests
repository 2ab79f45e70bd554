// Decks for the rules' tests to start from.
import ./deck { Deck }
import ./lessons { ClassDate }
import ./memory { Day }
import ./word_list

// The cards' ids count from 0.
pub fn deck_of(lines: Str) -> Deck {
  var deck = Deck()
  for entry in word_list.parse(lines).entries { _ = deck.add(entry) }

  deck
}

pub fn due(deck: Deck, id: Int) -> Int? { deck.card(id)?.memory?.due() }

pub fn class_on(day: Day) -> ClassDate {
  ClassDate.of(day, day - 1) catch _ { panic("tomorrow can always have a class") }
}

pub fn add_lesson(edit deck: Deck, day: Day, prompts: [Text]) {
  for card in deck.cards.filter(card => prompts.has(card.prompt)) {
    deck.put_in_lesson(card.wording(), class_on(day))
  }
}
