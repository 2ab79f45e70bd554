// Decks for the rules' tests to start from.
import ./budget { Minutes }
import ./deck { Deck }
import ./lessons { ClassDate }
import ./memory { Day }
import ./word_list

// The cards' ids count from 0.
pub fn deck_of(lines: Str) -> Deck {
  var deck = Deck()
  for entry in word_list.parse(lines).entries { _ = deck.add(entry) }

  deck
}

pub fn due(deck: Deck, id: Int) -> Int? { deck.card(id)?.memory?.due() }

pub fn class_on(day: Day) -> ClassDate {
  ClassDate.of(day, day - 1) catch _ { panic("tomorrow can always have a class") }
}

pub fn add_lesson(edit deck: Deck, day: Day, prompts: [Text]) {
  for card in deck.cards.filter(card => prompts.has(card.prompt)) {
    deck.put_in_lesson(card.wording(), class_on(day))
  }
}

// Words named "old 0" and so on, which were each known at first sight four weeks before `today`.
pub fn old_words(count: Int, minutes: Minutes, today: Day) -> Deck {
  var deck = deck_of(List.filled_by(count, n => "old {n} = viejo {n}").join("\n"))
  for n in 0..count { _ = deck.answer(n, "viejo {n}", today - 28) }
  deck.budget.week = List.filled(7, minutes)
  deck
}

// Adds words named "new 0" and so on, and returns their prompts.
pub fn add_new_words(edit deck: Deck, count: Int) -> List<Text> {
  prompts = List.filled_by(count, n => "new {n}")
  for prompt in prompts {
    _ = deck.add(word_list.Entry { prompt, answer: "{prompt} answered" })
  }

  prompts
}
