import ./fixtures { add_lesson, add_new_words, daily, deck_of, monday, pile }
import ./terms { some_term }

fn outlook(deck: Deck, class_day: Day, today: Day = monday) -> Outlook {
  Outlook.of(deck, spread(deck, today), class_day, today)
}

fn wont_fit(deck: Deck, class_day: Day, today: Day = monday) -> List<Text> {
  :wont_fit(cards) = outlook(deck, class_day, today: today).fit else return []
  cards.map(card => card.prompt)
}

fn minutes(deck: Deck, class_day: Day, today: Day = monday) -> Int? {
  minutes_to_fit(deck, spread(deck, today), class_day, today)
}

test "a word is ready if she has met it, it awaits no retry, and it won't be overdue" {
  var deck = deck_of("dog = perro")
  add_lesson(edit deck, monday + 3, ["dog"])
  expect outlook(deck, monday + 3).ready == 0

  // Known at first sight, it's due in three days.
  (typed, days_ago, ready) = each(("perro", 0, 1), ("perro", 1, 0), ("", 0, 0), ("", 1, 0))
  _ = deck.answer(0, typed, monday - days_ago)
  expect outlook(deck, monday + 3).ready == ready
  expect outlook(deck, monday + 3).fit == if ready == 1 { Fit.untold } else { :rest_fit }
}

test "a miss isn't ready, even if no study day comes before the class" {
  var deck = deck_of("dog = perro")
  deck.budget.week = [10, 0, 0, 0, 0, 0, 0]
  add_lesson(edit deck, monday + 3, ["dog"])
  _ = deck.answer(0, "", monday + 1)
  expect outlook(deck, monday + 3, today: monday + 2).ready == 0
  expect wont_fit(deck, monday + 3, today: monday + 2) == ["dog"]
  expect minutes(deck, monday + 3, today: monday + 2) is none
}

test "only a class that's one to seven days away is told whether it fits" {
  var deck = deck_of("dog = perro")
  (days_away, fit): (Int, Fit) = each((0, :untold), (1, :rest_fit), (7, :rest_fit), (8, :untold))
  add_lesson(edit deck, monday + days_away, ["dog"])
  expect outlook(deck, monday + days_away).fit == fit
}

test "the words that won't fit are named, with the minutes that would fit them" {
  var deck = pile(30, daily(5), _ => monday - 28)
  add_lesson(edit deck, monday + 2, add_new_words(edit deck, 12))
  expect wont_fit(deck, monday + 2) == ["new 8", "new 9", "new 10", "new 11"]
  expect minutes(deck, monday + 2) == 3
  deck.budget.week = List.filled(7, 7)
  expect wont_fit(deck, monday + 2) == ["new 11"] and minutes(deck, monday + 2) == 1
  deck.budget.week = List.filled(7, 8)
  expect outlook(deck, monday + 2).fit == :rest_fit
}

test "the minutes are given even if no day can be set to that many" {
  var deck = deck_of("", daily(10))
  add_lesson(edit deck, monday + 1, add_new_words(edit deck, 200))
  expect minutes(deck, monday + 1) == 190
}

test "the minutes make up for those that she has overspent today" {
  var deck = pile(30, daily(1), _ => monday - 28)
  for id in 0..30 { _ = deck.answer(id, "palabra {id}", monday) }
  add_lesson(edit deck, monday + 1, add_new_words(edit deck, 1))
  expect minutes(deck, monday + 1) == 10
}

test "a minute is given if it fits a confused word, though more would give its day to its rival" {
  var deck = deck_of("dog = perro\nbut = pero\na = 1\nb = 2\nc = 3\nd = 4")
  for typed in ["pero", "perro"] { _ = deck.answer(0, typed, monday - 1) }
  for id in 2..6 { _ = deck.answer(id, "", monday - 1) }
  deck.budget.week = List.filled(7, 1)
  add_lesson(edit deck, monday + 1, ["dog"])
  expect minutes(deck, monday + 1) == 1
  expect wont_fit(with_more(deck, 1), monday + 1).is_empty()
  expect wont_fit(with_more(deck, 2), monday + 1) == ["dog"]
}

fn with_more(take deck: Deck, more: Int) -> Deck {
  deck.budget.week = deck.budget.week.map(usual => if usual == 0 { 0 } else { usual + more })
  deck
}

test "setting the minutes that are given fits a lesson, one fewer doesn't, and else none do" {
  set_time_limit(120s)
  var with_number = 0, without = 0
  for seed in 0..200 {
    deck = some_term(u64(seed))
    for day in deck.lessons.days().filter(day => not wont_fit(deck, day).is_empty()) {
      if minutes(deck, day) is some(more) {
        with_number += 1
        expect wont_fit(with_more(deck, more), day).is_empty()
        expect not wont_fit(with_more(deck, more - 1), day).is_empty()
      } else {
        without += 1
        for more in 1..=40 { expect not wont_fit(with_more(deck, more), day).is_empty() }
      }
    }
  }

  expect with_number >= 20 and without >= 20
}
