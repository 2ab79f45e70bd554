// Decks for the tests to start from.
import ./budget { Minutes, Week }
import ./deck { Deck }
import ./lessons { ClassDate }
import ./memory { Day }
import ./word_list

// Day 102 is a Monday.
pub const monday = 102

pub fn daily(minutes: Minutes) -> Week { List.filled(7, minutes) }

// The cards' ids count from 0.
pub fn deck_of(lines: Str, week: Week = [10, 10, 10, 10, 10, 10, 10]) -> Deck {
  var deck = Deck()
  deck.budget.week = week
  add_words(edit deck, lines)
  deck
}

pub fn add_words(edit deck: Deck, lines: Str) {
  for entry in word_list.parse(lines).entries { _ = deck.add(entry) }
}

// Adds words named "new 0" and so on, and returns their prompts.
pub fn add_new_words(edit deck: Deck, count: Int) -> List<Text> {
  prompts = List.filled_by(count, n => "new {n}")
  for prompt in prompts {
    _ = deck.add(word_list.Entry { prompt, answer: "{prompt} answered" })
  }

  prompts
}

// The pairs "word 0 = palabra 0" and so on.
pub fn numbered_pairs(count: Int) -> Text {
  List.filled_by(count, n => "word {n} = palabra {n}").join("\n")
}

// Numbered pairs, of which word n was known at first sight on the day `known_on(n)`. They come
// after the lines in `after`, which stay new.
pub fn pile(size: Int, week: Week, known_on: fn(Int) -> Int, after: Str = "") -> Deck {
  var deck = deck_of(after, week)
  first_id = deck.cards.size
  add_words(edit deck, numbered_pairs(size))
  for n in 0..size { _ = deck.answer(first_id + n, "palabra {n}", known_on(n)) }

  deck
}

// She types the other card's word for the asked one, and then recalls each on a day of its own. So
// their first round side by side is due on `round_day`.
pub fn bring_side_by_side(edit deck: Deck, asked: Int, other: Int, round_day: Day) {
  _ = deck.answer(asked, copy deck.cards[other].answer, round_day - 3)
  _ = deck.answer(other, copy deck.cards[other].answer, round_day - 2)
  _ = deck.answer(asked, copy deck.cards[asked].answer, round_day - 1)
}

pub fn due(deck: Deck, id: Int) -> Int? { deck.card(id)?.memory?.due() }

pub fn class_on(day: Day) -> ClassDate {
  ClassDate.of(day, day - 1) catch _ { panic("tomorrow can always have a class") }
}

pub fn add_lesson(edit deck: Deck, day: Day, prompts: [Text]) {
  for card in deck.cards.filter(card => prompts.has(card.prompt)) {
    deck.put_in_lesson(card.wording(), class_on(day))
  }
}

// She has a minute a day, nine overdue words, and then the new words "w", "x", "y" and "z".
pub fn four_new_words(today: Day) -> Deck {
  var deck = pile(9, daily(1), _ => today - 28)
  add_words(edit deck, "w = 1\nx = 2\ny = 3\nz = 4")
  deck
}

pub fn three_lessons(today: Day) -> Deck {
  var deck = four_new_words(today)
  add_lesson(edit deck, today + 8, ["x"])
  add_lesson(edit deck, today + 7, ["y", "z"])
  add_lesson(edit deck, today + 3, ["z"])
  deck
}
