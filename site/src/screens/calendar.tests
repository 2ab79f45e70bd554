import json
import messages
import test_tabs { BrowserTab, css, open_blank_tab }
import ../rules/deck { Deck }
import ../rules/fixtures { bring_side_by_side, deck_of, three_lessons }
import ../rules/sample
import ./steps {
  after_a_break, cards_on, come_back, first_day, heading, lessons_shown, open_deck, open_with,
  saved_lessons,
}

with test_tabs
with Intl = messages.English {}

test "every card is on the calendar once, with the pile fitted around a review" {
  tab = open_deck(after_a_break(), "/calendar")
  expect heading(tab) == "Caught up on Wednesday"
  expect tab.texts(css("hgroup p"))[0].starts_with("7 overdue cards are")
  expect tab.texts(css(".late")) == ["3 overdue", "2 overdue", "2 overdue"]
  expect tab.attribute(css(".day:has(.finish)"), "aria-label") == "Wednesday, Mar 3"
  expect cards_on(tab, "Monday, Mar 1") == ["a", "b", "c"]
  expect cards_on(tab, "Tuesday, Mar 2") == ["h", "d", "e"]
  expect tab.texts(css(".counts li")) == ["2 overdue", "1 review"]
  expect cards_on(tab, "Wednesday, Mar 3") == ["f", "g"]
  expect cards_on(tab, "Thursday, Mar 4") == ["i"]
  expect cards_on(tab, "Friday, Mar 5").is_empty() and tab.is_visible("1 likely repeat")
  expect cards_on(tab, "Saturday, Mar 6").is_empty() and tab.is_visible("Nothing is planned.")
}

test "more minutes clear the pile sooner, and a day's bar shows how its time is used" {
  tab = open_deck(after_a_break(), "/calendar")
  tab.type("Minutes a day", "2")
  expect heading(tab) == "Caught up tomorrow"
  expect tab.texts(css(".late")) == ["6 overdue", "1 overdue"]
  expect tab.texts(css(".time"))[..3] == ["2 min", "2 min", "1 min"]

  // The new word takes one of Tuesday's two minutes.
  bar = css(`[aria-label="Tuesday, Mar 2"] [data-work="new_words"]`)
  expect (tab.attribute(bar, "style") else "").contains("width: 50%")
  for work in ["overdue", "reviews"] {
    one_turn = css(`[aria-label="Tuesday, Mar 2"] [data-work=` + work + "]")
    expect (tab.attribute(one_turn, "style") else "").contains("width: 16.6")
  }
}

test "a day off gets no cards" {
  tab = open_deck(after_a_break(), "/calendar")
  tab.click("Some days are different")
  tab.type("Minutes on Tuesday", "0")
  expect heading(tab) == "Caught up on Thursday"
  expect tab.texts(css(".time"))[..3] == ["1 min", "off", "1 min"]
  expect cards_on(tab, "Wednesday, Mar 3") == ["h", "d", "e"]
}

test "the weeks line up with their weekdays, and can be paged through" {
  tab = open_with("dog = perro")
  tab.click("Calendar")
  expect heading(tab) == "Nothing is overdue"
  expect tab.texts(css(".weeks .weekday"))[0] == "Sun" and tab.texts(css(".past")) == ["28"]
  expect tab.is_visible("Feb 28 to Mar 27") and tab.is_disabled("Earlier weeks")
  tab.click("Later weeks")
  expect tab.is_visible("Mar 28 to Apr 24")
  tab.click("Earlier weeks")
  expect tab.is_visible("Feb 28 to Mar 27") and tab.count(css(".weeks .weekday")) == 7
}

test "the week begins on the day that's usual where she lives" {
  tab = open_blank_tab()
  tab.set_language("en-GB")
  tab.visit("/calendar")
  expect tab.texts(css(".weeks .weekday"))[0] == "Mon" and tab.count(css(".past")) == 0
}

test "the calendar opens on today, and marks the day that she chooses" {
  tab = open_deck(after_a_break(), "/calendar")
  expect tab.texts(css(".chosen h2, .prompts li")) == ["Monday, Mar 1", "a", "b", "c"]
  tab.click("Wednesday, Mar 3")
  expect tab.attribute(css(`.day[aria-pressed="true"]`), "aria-label") == "Wednesday, Mar 3"
  expect tab.attribute(css(".day.today"), "aria-label") == "Monday, Mar 1"
}

test "a word that's to be asked side by side isn't also listed by itself" {
  var deck = deck_of("dog = perro\nbut = pero")
  bring_side_by_side(edit deck, 0, 1, first_day - 6)
  tab = open_deck(deck, "/calendar")
  expect cards_on(tab, "Monday, Mar 1") == ["dog + but"]
  expect tab.texts(css(".counts li")) == ["2 overdue", "including 1 pair side by side"]
}

// Only a backup that was edited by hand can put a new word in such a pair.
test "a pair that doesn't fit into one day still has each of its words listed once" {
  pair = `{"first":0,"second":1,"stage":{"side_by_side":false},"since":0}`
  backup = json.encode(deck_of("dog = perro\nbut = pero")).replace(`"pairs":[`, `"pairs":[` + pair)
  var deck = json.decode<Deck>(backup)
  deck.budget.week = List.filled(7, 1)
  expect deck.mix_ups.pairs.size == 1

  tab = open_deck(deck, "/calendar")
  expect cards_on(tab, "Monday, Mar 1")
      + cards_on(tab, "Tuesday, Mar 2")
      + cards_on(tab, "Wednesday, Mar 3")
    == ["dog", "but"]
}

test "paging through the weeks shows each day once, and each of the sample's cards once" {
  set_time_limit(120s)
  var deck = sample.after_a_holiday(first_day)
  deck.budget.week = [5, 0, 3, 0, 5, 0, 1]
  _ = deck.answer(0, "", first_day)
  tab = open_deck(deck, "/calendar")

  var listed = List<Text>(), next_day = first_day
  for _ in 0..3 {
    for _ in 0..tab.count(css(".day")) {
      listed.append(cards_on(tab, days.heading(next_day)))
      next_day += 1
    }

    tab.click("Later weeks")
  }

  expect next_day == first_day + 83  // The first week began yesterday.
  expect listed.has("the shoulder + the man")
  prompts: List<Text> = listed.flat_map(item => item.split_text(" + ").map(it => copy it))
  expect prompts.sorted() == deck.cards.map(card => card.prompt).sorted()
}

fn class_dates(tab: BrowserTab) -> List<Text> { tab.texts(css(".day:has(.class) .date")) }

fn move_lesson(tab: BrowserTab, from: Str, to: Str) {
  tab.click(from)
  tab.click("Move lesson")
  tab.type("Class date", to)
  tab.click("Move")
}

test "class dates are marked, and the chosen one has its prompts and its count" {
  tab = open_deck(three_lessons(first_day), "/calendar")
  expect class_dates(tab) == ["4", "8", "9"] and lessons_shown(tab).is_empty()
  tab.click("Monday, Mar 8")
  expect lessons_shown(tab)
    == ["Class on Mar 8", "y", "z", "0 of 2 ready", "The rest fit before class"]
  tab.click("Tuesday, Mar 9")
  expect lessons_shown(tab) == ["Class on Mar 9", "x", "0 of 1 ready"]
}

test "a lesson that's moved onto another joins it" {
  tab = open_deck(three_lessons(first_day), "/calendar")
  move_lesson(tab, "Tuesday, Mar 9", "2027-03-08")
  expect class_dates(tab) == ["4", "8"] and not tab.is_visible("Class date")
  expect lessons_shown(tab)[..5] == ["Class on Mar 8", "x", "y", "z", "0 of 3 ready"]
}

test "a lesson can't be moved to today, too far away or nowhere" {
  tab = open_deck(three_lessons(first_day), "/calendar")
  (date, reason) = each(
    ("2027-03-01", "A class date has to be after today, Mar 1, 2027."),
    ("2028-03-01", "A class date can be 365 days away at most, which is Feb 29, 2028."),
    ("", "Choose a date."),
  )
  move_lesson(tab, "Tuesday, Mar 9", date)
  expect tab.is_visible(reason) and tab.is_visible("Class date")
  expect saved_lessons(tab) == ["2027-03-04: z", "2027-03-08: y z", "2027-03-09: x"]
}

test "a lesson is removed once she has agreed" {
  tab = open_deck(three_lessons(first_day), "/calendar")
  tab.click("Monday, Mar 8")
  tab.click("Remove lesson")
  tab.click("Cancel")
  expect class_dates(tab) == ["4", "8", "9"]
  tab.click("Remove lesson")
  tab.click("Remove")
  expect class_dates(tab) == ["4", "9"] and lessons_shown(tab).is_empty()
}

test "a class from earlier this week can still be moved" {
  friday = come_back(open_deck(three_lessons(first_day)), 4, "/calendar")
  move_lesson(friday, "Thursday, Mar 4", "2027-03-11")
  expect class_dates(friday) == ["8", "9", "11"]
}
