// What each screen shows of a card that falls due on a day with no minutes.
import messages
import test_tabs { BrowserTab, css }
import ../rules/fixtures { add_words, deck_of, pile }
import ./steps { answer, check, come_back, first_day, heading, open_deck, prompts }

with test_tabs
with Intl = messages.English {}

const february_first = first_day - 28

// Both are due on Thursday, which is a day off.
fn learn_dog_and_cat() -> BrowserTab {
  tab = open_deck(deck_of("dog = perro\ncat = gato", [10, 0, 10, 0, 10, 0, 0]))
  tab.click("Start")
  for (prompt, typed) in [("dog", "perro"), ("cat", "gato")] {
    check(tab, prompt, typed)
    expect tab.is_visible("Due again in 3 days")
    tab.click("Continue")
  }

  tab
}

fn expect_both_tagged(tab: BrowserTab, tag: Str) {
  tab.visit("/practice")
  for (prompt, typed) in [("dog", "perro"), ("cat", "gato")] {
    expect tab.texts(css(".tag")) == [tag]
    answer(tab, prompt, typed)
  }
}

// The word, its risk, its days late and its planned day, for each overdue card.
fn ranking(tab: BrowserTab) -> List<Text> { tab.texts(css("tbody td")) }

test "a card that fell due on a day off is a review on her next evening" {
  tab = come_back(learn_dog_and_cat(), 4)
  expect tab.is_visible("Friday, Mar 5") and tab.texts(css(".counts li")) == ["2 reviews"]
  expect tab.count(css(".pile")) == 0

  tab.click("Calendar")
  expect heading(tab) == "Nothing is overdue" and tab.count(css(".late")) == 0
  expect tab.texts(css(".counts li")) == ["2 reviews"]
  expect tab.texts(css(".prompts li:not(.overdue)")) == ["dog", "cat"]
  expect_both_tagged(tab, "Review")
}

test "if she skips that evening, the days late count from it" {
  saturday = come_back(learn_dog_and_cat(), 5)
  expect saturday.is_visible("2 overdue, cleared on Monday") and saturday.count(css(".pile")) == 1
  saturday.click("Calendar")
  expect ranking(saturday) == ["dog", "15%", "1", "Mar 8", "cat", "15%", "1", "Mar 8"]

  monday = come_back(saturday, 2, "/calendar")
  expect ranking(monday) == ["dog", "20%", "3", "Mar 8", "cat", "20%", "3", "Mar 8"]
  expect monday.texts(css(".prompts li.overdue")) == ["dog", "cat"]
  expect_both_tagged(monday, "Catching up")
}

test "five more minutes don't make a day off count as a study day" {
  thursday = come_back(learn_dog_and_cat(), 3)
  thursday.click("I have 5 more minutes")
  expect thursday.texts(css(".counts li")) == ["2 reviews"]
  expect heading(come_back(thursday, 1, "/calendar")) == "Nothing is overdue"
}

fn learn_dog_on_mondays() -> BrowserTab {
  tab = open_deck(deck_of("dog = perro", [10, 0, 0, 0, 0, 0, 0]))
  tab.click("Start")
  answer(tab, "dog", "perro")
  tab
}

test "with one evening a week, a card is on time through that evening" {
  expect heading(come_back(learn_dog_on_mondays(), each(4, 6, 7), "/calendar"))
    == "Nothing is overdue"
}

test "with one evening a week, a card is a day late on the day after" {
  expect ranking(come_back(learn_dog_on_mondays(), 8, "/calendar")) == ["dog", "22%", "1", "Mar 15"]
}

test "what's overdue goes by her minutes as they're set now" {
  sunday = come_back(learn_dog_on_mondays(), 6, "/calendar")
  sunday.type("Minutes on Friday", "5")
  expect ranking(sunday) == ["dog", "18%", "2", "Mar 8"]
  sunday.type("Minutes on Friday", "0")
  expect heading(sunday) == "Nothing is overdue"
}

test "a card that fell due on a day off picks its day ahead of the pile" {
  var deck = pile(3, [1, 0, 1, 0, 1, 0, 0], _ => february_first)
  add_words(edit deck, "d = 4")
  _ = deck.answer(3, "4", first_day)
  friday = come_back(open_deck(deck), 4)
  expect friday.is_visible("3 overdue, cleared on Monday")
  friday.click("Calendar")
  expect friday.texts(css(".prompts li")) == ["d", "word 0", "word 1"]
}

test "a typo stays ahead of the pile for as long as a right answer would" {
  var deck = pile(3, [1, 1, 0, 0, 0, 0, 0], _ => february_first)
  add_words(edit deck, "window = ventana")
  _ = deck.answer(3, each("ventana", "vetnana"), first_day)
  monday = come_back(open_deck(deck), 7, "/calendar")
  monday.click("Tuesday, Mar 9")
  expect monday.texts(css(".prompts li")) == ["word 2"]

  monday.visit("/practice")
  for n in 0..2 { answer(monday, "word {n}", "palabra {n}") }
  expect prompts(monday) == ["window"]
}
