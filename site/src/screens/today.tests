import test_tabs { css, wait }
import ../rules/fixtures { deck_of }
import ./steps { answer, first_day, heading, open_deck, open_with }

with test_tabs

test "a finished day counts first tries, and says what's next" {
  tab = open_with("a = uno\nb = dos\nc = tres\nd = cuatro\ne = cinco\nf = seis\ng = siete")
  tab.click("Start")
  for (prompt, typed) in [("a", "uno"), ("b", "dos"), ("c", "tres"), ("d", "cautro")] {
    answer(tab, prompt, typed)
  }

  tab.click("Pause")
  expect heading(tab) == "3 cards, about 3 minutes"
  tab.click("Carry on")
  for (prompt, typed) in [("e", "cinko"), ("f", "uno"), ("g", "siete"), ("f", "seis")] {
    answer(tab, prompt, typed)
  }

  expect heading(tab) == "Done for today"
  expect tab.texts(css(".stats dd")) == ["4", "2", "1", "0"]
  expect tab.texts(css(".standing .number")) == ["0", "7", "0", "0"]

  // Those are the two typos, and one of the two words that were confused.
  expect tab.is_visible("Next up: 3 cards tomorrow.")
}

test "more minutes are offered only while there's something to spend them on" {
  tab = open_with("a = uno\nb = dos")
  tab.type("Minutes a day", "1")
  tab.click("Start")
  answer(tab, "a", "uno")
  tab.click("I have 5 more minutes")
  tab.click("Carry on")
  answer(tab, "b", "dos")
  expect tab.is_visible("Next up: 2 cards on Thursday.")
  expect not tab.is_visible("I have 5 more minutes")
  wait(24h)
  expect heading(tab) == "Nothing is due today"
}

test "a tab that's left open over a day off moves on to the next day" {
  tab = open_with("a = uno")
  tab.click("Some days are different")
  tab.type("Minutes on Monday", "0")
  expect heading(tab) == "It's your day off"
  wait(24h)
  expect tab.is_visible("Tuesday, Mar 2") and heading(tab) == "1 card, about 1 minute"
}

test "words are familiar once they last a week, and solid at three" {
  var deck = deck_of("a = 1\nb = 2\nc = 3\nd = 4\ne = 5")

  // These answers make "a" last 3 days, "b" 8, "c" 18 and "d" 21.
  for (id, days_ago) in [
    (0, 2), (1, 5), (1, 2), (2, 12), (2, 9), (2, 2), (3, 13), (3, 10), (3, 2),
  ] {
    _ = deck.answer(id, "{id + 1}", first_day - days_ago)
  }

  tab = open_deck(deck)
  expect heading(tab) == "1 card, about 1 minute"  // That's "e", which is new.
  expect tab.texts(css(".standing .number")) == ["1", "1", "2", "1"]
  expect tab.attribute(css(`progress[aria-label="Familiar"]`), "value") == "2"
}
