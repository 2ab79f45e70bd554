import ./budget { Budget, Week }
import ./fixtures { add_lesson, add_new_words, bring_side_by_side, daily, deck_of, monday, pile }
import ./listing { Listing }
import ./word_list

fn days(deck: Deck, today: Day) -> List<Int> {
  plan = spread(deck, today)
  deck.cards.map(card => (plan.booking_for(card.id)?.day else panic("a card was dropped")) - today)
}

test "a backlog fills the days in order of risk, and skips a day off" {
  deck = pile(10, [1, 0, 2, 1, 1, 1, 1], n => n)
  expect days(deck, monday) == [0, 0, 0, 2, 2, 2, 2, 2, 2, 3]
}

test "a shaky word goes ahead of a solid one that's more days late" {
  var deck = deck_of("solid = a\nshaky = b")
  for day in [0, 3, 11, 32] { _ = deck.answer(0, "a", day) }
  _ = deck.answer(1, "b", 90)
  backlog = spread(deck, monday).backlog(monday)
  expect backlog.map(it => (it.card.prompt, it.card.memory?.due()))
    == [("shaky", 93), ("solid", 85)]
}

test "a card that's on time keeps its day, and new words wait for the pile" {
  var deck = pile(5, daily(1), n => n)
  _ = deck.answer(4, "", monday - 1)
  _ = deck.answer(4, "palabra 4", monday - 1)
  _ = deck.add(word_list.Entry { prompt: "new", answer: "nuevo" })
  expect days(deck, monday) == [0, 0, 1, 1, 0, 2]
}

test "time that's spent is gone, but a missed card still comes back today" {
  var deck = pile(5, daily(1), n => n)
  for id in 0..3 { _ = deck.answer(id, "", monday) }
  expect days(deck, monday) == [0, 0, 0, 2, 2]  // Tuesday is kept for the three to come back.
}

test "confused words get different days, and the one that has waited longer goes first" {
  var deck = pile(2, daily(5), n => n)
  _ = deck.answer(0, "palabra 1", monday)
  expect days(deck, monday) == [0, 1]
  _ = deck.answer(0, "palabra 0", monday)
  expect days(deck, monday + 1) == [1, 0]
}

test "a miss that she walked away from is first the next day, even ahead of its rival" {
  var deck = pile(9, daily(1), n => n)
  _ = deck.answer(0, "palabra 1", monday)
  expect days(deck, monday + 1)[..2] == [0, 1]
}

test "a pair is asked side by side the day after both words were recalled" {
  var deck = pile(2, daily(5), n => n)
  _ = deck.answer(0, "palabra 1", 100)
  _ = deck.answer(1, "palabra 1", 101)
  expect spread(deck, 101).bookings.all(booking => booking.pair is none)
  _ = deck.answer(0, "palabra 0", monday)
  expect days(deck, monday) == [1, 1]
    and Listing.of(spread(deck, monday), monday + 1).pairs.size == 1
}

test "a pair isn't split by a day that has room for only one of its words" {
  var deck = pile(4, daily(1), n => n)
  for id in [0, 2] { bring_side_by_side(edit deck, id, id + 1, monday) }

  expect days(deck, monday) == [0, 0, 1, 1]
}

expect spread(Deck(), monday).bookings.is_empty()

test "three thousand overdue cards at a minute a day are all planned, three at most to a day" {
  set_time_limit(120s)
  plan = spread(pile(3000, daily(1), n => n), 4000)
  var per_day = Map<Int, Int>()
  for booking in plan.backlog(4000) { per_day.get_or_insert(booking.day, 0) += 1 }

  expect per_day.values().sum() == 3000 and per_day.values().max() == 3
}

test "room is kept for a new word's first three reviews" {
  expect spread(deck_of("dog = perro"), 100).repeats.keys() == [101, 104, 112]
}

test "an extra minute is a whole minute, even if she has spent more than her budget" {
  var deck = pile(12, daily(1), n => n)
  for id in 0..6 { _ = deck.answer(id, "palabra {id}", monday) }
  deck.extend_day(monday, 1)
  expect spread(deck, monday).cards_on(monday).size == 3
}

test "a typo is due sooner than a right answer, but days off can plan both for the same day" {
  (week, expected): (Week, List<Int>) =
    each(([1, 1, 1, 1, 1, 1, 1], [0, 1, 3]), ([1, 0, 0, 0, 1, 0, 0], [0, 4, 4]))
  var planned = List<Int>()
  for typed in ["", "perrro", "perro"] {
    var deck = deck_of("dog = perro")
    deck.budget = Budget { week }
    _ = deck.answer(0, typed, monday)
    planned.append(days(deck, monday))
  }

  expect planned == expected
}

test "a pair takes a day that has room for just its two words" {
  var deck = pile(3, daily(1), n => n)
  bring_side_by_side(edit deck, 0, 1, monday)
  _ = deck.answer(2, "palabra 2", monday)
  expect days(deck, monday)[..2] == [0, 0]
}

test "a word that's missed side by side comes back today, by itself" {
  var deck = pile(2, daily(5), n => n)
  bring_side_by_side(edit deck, 0, 1, monday)
  (missed, known) = each((0, 1), (1, 0))
  _ = deck.answer_pair((missed, ""), (known, "palabra {known}"), monday)
  booked = spread(deck, monday).bookings.filter(booking => booking.day == monday)
  expect booked.map(booking => (booking.card.id, booking.pair)) == [(missed, none)]
}

test "a word that's confused with two others meets them one at a time" {
  var deck = pile(3, daily(5), n => n)
  for id in [0, 2] { _ = deck.answer(id, "palabra 1", 98) }
  for id in 0..3 { _ = deck.answer(id, "palabra {id}", 99 + id) }
  expect deck.mix_ups.ready_to_compare().size == 2
  paired = spread(deck, monday).bookings.filter(booking => booking.pair is not none)
  expect paired.map(booking => booking.card.id) == [0, 1]
}

test "a word that avoids its rival doesn't put off the next confused pair" {
  var deck = pile(4, daily(5), n => n)
  for id in [0, 2] {
    _ = deck.answer(id, "palabra {id + 1}", 90 + id)
    for each_id in [id, id + 1] { _ = deck.answer(each_id, "", 90 + id) }
  }

  expect days(deck, monday) == [0, 1, 0, 1]
}

test "a word that she missed side by side, and walked away from, is back on her next day" {
  var deck = pile(6, daily(1), n => n)
  bring_side_by_side(edit deck, 0, 1, monday)
  for id in [2, 4] {
    _ = deck.answer(id, "palabra {id + 1}", 101)
    _ = deck.answer(id, "palabra {id}", 101)
  }

  _ = deck.answer_pair((0, ""), (1, "palabra 1"), monday)
  expect days(deck, monday + 1)[0] == 0
}

test "room for a repeat is kept on her next evening, even if that's six days on" {
  var deck = deck_of("dog = perro")
  deck.budget = Budget { week: [1, 0, 0, 0, 0, 0, 0] }
  repeats = spread(deck, monday).repeats
  expect repeats.keys() == [monday + 7, monday + 14] and repeats.values() == [2, 1]
}

fn prompts_today(deck: Deck) -> List<Text> {
  spread(deck, monday).cards_on(monday).map(card => card.prompt)
}

test "a near lesson's new words go ahead of the pile, and their repeats get room" {
  var deck = pile(30, daily(5), _ => monday - 28)
  add_lesson(edit deck, monday + 3, add_new_words(edit deck, 6))
  planned = days(deck, monday)
  expect planned[30..] == [0, 0, 0, 0, 0, 1]
  expect [0, 1, 2, 3].map(day => planned[..30].count(it => it == day)) == [0, 7, 14, 9]
}

test "words that find no room before their class wait behind the pile" {
  var deck = pile(30, daily(5), _ => monday - 28)
  add_lesson(edit deck, monday + 2, add_new_words(edit deck, 12))
  planned = days(deck, monday)
  expect planned[30..] == [0, 0, 0, 0, 0, 1, 1, 1, 4, 4, 5, 5] and planned[..30].max() == 4
}

test "a lesson's overdue word goes after a review that's on time, and ahead of riskier ones" {
  var deck = deck_of("a = 1\nb = 2\nc = 3\nd = 4\ne = 5")
  for id, days_ago in [28, 28, 28, 10, 3] { _ = deck.answer(id, "{id + 1}", monday - days_ago) }
  deck.budget = Budget { week: List.filled(7, 1) }
  expect prompts_today(deck) == ["e", "a", "b"]
  add_lesson(edit deck, monday + 1, ["d"])
  expect prompts_today(deck) == ["e", "d", "a"]
  expect spread(deck, monday).backlog(monday).map(it => it.card.prompt) == ["a", "b", "c", "d"]
}

test "the soonest class goes first, and one that's eight days away only passes new words" {
  var deck = pile(9, daily(1), _ => monday - 28)
  _ = add_new_words(edit deck, 4)
  add_lesson(edit deck, monday + 8, ["new 1"])
  add_lesson(edit deck, monday + 7, ["new 2", "new 3"])
  add_lesson(edit deck, monday + 3, ["new 3"])
  planned = days(deck, monday)
  expect planned[9..] == [9, 7, 2, 0] and planned[..9].max() == 5
}

test "a word that has no room before one class can still be placed for the next" {
  var deck = pile(9, daily(1), _ => monday - 28)
  add_lesson(edit deck, monday + 1, add_new_words(edit deck, 2))
  expect days(deck, monday)[9..] == [0, 5]
  add_lesson(edit deck, monday + 4, ["new 1"])
  expect days(deck, monday)[9..] == [0, 2]
}

test "a later class doesn't change the order within a near one" {
  var deck = deck_of("", daily(1))
  add_lesson(edit deck, monday + 1, add_new_words(edit deck, 3))
  add_lesson(edit deck, monday + 20, ["new 2"])
  planned = days(deck, monday)
  expect planned[0] == 0 and planned[2] < planned[1]
}

test "from its class date on, a lesson changes no plan" {
  var deck = pile(9, daily(1), _ => monday - 28)
  _ = add_new_words(edit deck, 2)
  before = spread(deck, monday)
  add_lesson(edit deck, monday - each(0, 1), ["word 8", "new 1"])
  expect spread(deck, monday) == before
}
