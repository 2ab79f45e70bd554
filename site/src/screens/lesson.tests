import test_tabs { BrowserTab, css, open_tab }
import ../rules/fixtures { add_lesson, add_new_words, daily, deck_of, pile }
import ./steps {
  answer, cards_on, come_back, first_day, lessons_shown, open_deck, paste_for, saved_lessons,
}

with test_tabs

fn new_pairs(count: Int) -> Text { List.filled_by(count, n => "new {n} = nuevo {n}").join("\n") }

// The day that Words gives each word, oldest word first.
fn days_planned(tab: BrowserTab, count: Int) -> List<Text> {
  tab.click("Words")
  tab.texts(css("tbody td:nth-child(5)"))[..count].reversed()
}

test "a lesson goes ahead of the pile, and Today says what that costs" {
  set_time_limit(120s)
  tab = open_deck(pile(30, daily(5), _ => first_day - 28))
  expect tab.is_visible("30 overdue, cleared tomorrow") and lessons_shown(tab).is_empty()
  paste_for(tab, "2027-03-04", new_pairs(6))
  expect lessons_shown(tab) == ["Class on Thursday", "0 of 6 ready", "The rest fit before class"]
  expect tab.is_visible("30 overdue, cleared on Thursday")
  expect tab.is_visible("Without lessons, it would be cleared tomorrow.")
  expect days_planned(tab, 6) == [1, 1, 1, 1, 1, 2].map(it => "Mar {it}, 2027")
  tab.click("Calendar")
  expect tab.texts(css(".late")) == ["7 overdue", "14 overdue", "9 overdue"]

  tab.visit("/practice")
  for n in 0..5 { answer(tab, "new {n}", "nuevo {n}") }
  expect lessons_shown(tab) == ["Class on Thursday", "5 of 6 ready", "The rest fit before class"]
}

test "Today names the words that won't fit, and follows her minutes" {
  set_time_limit(120s)
  tab = open_deck(pile(30, daily(5), _ => first_day - 28))
  paste_for(tab, "2027-03-03", new_pairs(12))
  expect lessons_shown(tab) == [
    "Class on Wednesday",
    "0 of 12 ready",
    "4 won't fit",
    "new 8",
    "new 9",
    "new 10",
    "new 11",
    "3 more minutes on each study day would fit them.",
  ]
  expect tab.is_visible("30 overdue, cleared on Friday")
  expect days_planned(tab, 12) == [1, 1, 1, 1, 1, 2, 2, 2, 5, 5, 6, 6].map(it => "Mar {it}, 2027")

  tab.click("Today")
  tab.type("Minutes a day", "7")
  expect lessons_shown(tab)[2..]
    == ["1 won't fit", "new 11", "1 more minute on each study day would fit it."]
  tab.type("Minutes a day", "8")
  expect lessons_shown(tab)[2..] == ["The rest fit before class"]
}

test "an overdue word that's pasted again for a class goes ahead, but keeps its rank" {
  set_time_limit(120s)
  var deck = deck_of("a = 1\nb = 2\nc = 3\nd = 4\ne = 5")
  for id, days_ago in [28, 28, 28, 10, 3] { _ = deck.answer(id, "{id + 1}", first_day - days_ago) }
  deck.budget.week = List.filled(7, 1)
  tab = open_deck(deck)
  expect cards_on(tab, "Monday, Mar 1") == ["e", "a", "b"]

  paste_for(tab, "2027-03-02", "d = 4")
  expect tab.is_visible("Your 5 words") and tab.is_visible("4 overdue, cleared tomorrow")
  expect not tab.has_text(css("main"), "Without lessons")
  expect cards_on(tab, "Monday, Mar 1") == ["e", "d", "a"]
  expect tab.texts(css("tbody td:first-child")) == ["a", "b", "c", "d"]
  expect tab.texts(css(".risk"))[3] == "27%"
}

test "with one evening a week, a lesson is followed up to its class" {
  set_time_limit(120s)
  tab = open_tab("/")
  tab.click("Some days are different")
  for day in ["Tuesday", "Wednesday", "Thursday", "Friday", "Saturday", "Sunday"] {
    tab.type("Minutes on {day}", "0")
  }

  tab.type("Word pairs", "dog = perro")
  tab.type("Class date", "2027-03-04")
  tab.click("Add 1 word")
  tab.click("Start")
  answer(tab, "dog", "?")
  tab.click("Pause")
  expect lessons_shown(tab) == ["Class on Thursday", "0 of 1 ready", "The rest fit before class"]
  tab.click("Carry on")
  answer(tab, "dog", "perro")
  expect lessons_shown(tab) == ["Class on Thursday", "1 of 1 ready"]
  paste_for(tab, "2027-03-04", "cat = gato")

  tuesday = come_back(tab, 1)
  expect lessons_shown(tuesday)[1..] == [
    "1 of 2 ready",
    "1 won't fit",
    "cat",
    "No number of minutes on your study days would fit it.",
  ]
  tuesday.click("I have 5 more minutes")
  expect lessons_shown(tuesday)[1..] == ["1 of 2 ready", "The rest fit before class"]

  thursday = come_back(tuesday, 2)
  expect lessons_shown(thursday) == ["Class today", "1 of 2 ready"]
  friday = come_back(thursday, 1)
  expect lessons_shown(friday).is_empty() and saved_lessons(friday) == ["2027-03-04: dog cat"]
}

test "confused words still get different days, so no minutes would fit both by tomorrow" {
  var deck = deck_of("dog = perro\nbut = pero")
  for typed in ["pero", "perro"] { _ = deck.answer(0, typed, first_day - 1) }
  add_lesson(edit deck, first_day + 1, ["dog", "but"])
  tab = open_deck(deck)
  expect lessons_shown(tab) == [
    "Class tomorrow",
    "0 of 2 ready",
    "1 won't fit",
    "dog",
    "No number of minutes on your study days would fit it.",
  ]
  expect cards_on(tab, "Monday, Mar 1") == ["but"] and cards_on(tab, "Tuesday, Mar 2") == ["dog"]
}

test "she's told if the minutes that would fit a lesson are more than she can set" {
  (count, advice) = each(
    (60, "50 more minutes on each study day would fit them."),
    (
      61,
      "51 more minutes on each study day would fit them. But a day can only be set to 60 minutes.",
    ),
  )
  var deck = deck_of("", daily(10))
  add_lesson(edit deck, first_day + 1, add_new_words(edit deck, count))
  expect lessons_shown(open_deck(deck)).last() == advice
}

test "in the sample, dates count from the day that's shown" {
  set_time_limit(120s)
  tab = open_tab("/")
  tab.click("Try a sample class")
  expect saved_lessons(tab).is_empty()
  tab.click("Skip to tomorrow")
  paste_for(tab, "2027-03-02", "pen = pluma")
  expect tab.is_visible("A class date has to be after today, Mar 2, 2027.")
  paste_for(tab, "2027-03-09", "pen = pluma")
  expect lessons_shown(tab) == ["Class on Mar 9", "0 of 1 ready", "The rest fit before class"]
}
