// A student of Spanish who is just back from a holiday. Her past is played through the real rules.
import ./budget { Budget }
import ./card { Card }
import ./deck { Deck }
import ./memory { Day }
import ./word_list

const words: Str = embed "sample_words.txt"
const holiday_days = 21
const unseen_words = 6

pub fn after_a_holiday(today: Day) -> Deck {
  var deck = Deck()
  deck.budget = Budget { week: List.filled(7, 5) }
  for entry in word_list.parse(words).entries { _ = deck.add(entry) }

  // She met three words a day, until the evening before she left.
  last_evening: Day = today - holiday_days
  studied = deck.cards.size - unseen_words
  for id in 0..studied {
    study(edit deck, id, last_evening - (studied - 1 - id) / 3, last_evening)
  }

  confuse(edit deck, "the shoulder", "the man", last_evening - 3)
  recall(edit deck, "the man", last_evening - 2)
  recall(edit deck, "the shoulder", last_evening - 1)
  confuse(edit deck, "the onion", "the horse", last_evening - 1)
  recall(edit deck, "the horse", last_evening)
  deck
}

fn study(edit deck: Deck, id: Int, first_day: Day, last_day: Day) {
  answer = copy deck.cards[id].answer
  if id % 5 != 0 { _ = deck.answer(id, "", first_day) }  // She already knew every fifth word.

  for day in first_day..=last_day {
    if (deck.cards[id].memory?.due() else day) == day { _ = deck.answer(id, answer, day) }
  }
}

fn confuse(edit deck: Deck, prompt: Str, other_prompt: Str, day: Day) {
  _ = deck.answer(find(deck, prompt).id, find(deck, other_prompt).answer, day)
  recall(edit deck, prompt, day)
}

fn recall(edit deck: Deck, prompt: Str, day: Day) {
  card = find(deck, prompt)
  _ = deck.answer(card.id, card.answer, day)
}

fn find(deck: Deck, prompt: Str) -> Card {
  deck.cards.first_where(card => card.prompt == prompt) else panic("it isn't in the sample")
}
