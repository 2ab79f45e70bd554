import test_tabs { css, wait }
import ./steps { answer, heading, open_with }

with test_tabs

test "a finished day counts first tries, and says what's next" {
  tab = open_with("a = uno\nb = dos\nc = tres\nd = cuatro\ne = cinco\nf = seis\ng = siete")
  tab.click("Start")
  for (prompt, typed) in [("a", "uno"), ("b", "dos"), ("c", "tres"), ("d", "cautro")] {
    answer(tab, prompt, typed)
  }

  tab.click("Pause")
  expect heading(tab) == "3 cards, about 3 minutes"
  tab.click("Carry on")
  for (prompt, typed) in [("e", "cinko"), ("f", "uno"), ("g", "siete"), ("f", "seis")] {
    answer(tab, prompt, typed)
  }

  expect heading(tab) == "Done for today"
  expect tab.texts(css(".stats dd")) == ["4", "2", "1", "0"]
  expect tab.texts(css(".standing .number")) == ["0", "7", "0", "0"]

  // Those are the two typos, and one of the two words that were confused.
  expect tab.is_visible("Next up: 3 cards tomorrow.")
}

test "more minutes are offered only while there's something to spend them on" {
  tab = open_with("a = uno\nb = dos")
  tab.type("Minutes a day", "1")
  tab.click("Start")
  answer(tab, "a", "uno")
  tab.click("I have 5 more minutes")
  tab.click("Carry on")
  answer(tab, "b", "dos")
  expect tab.is_visible("Next up: 2 cards on Thursday.")
  expect not tab.is_visible("I have 5 more minutes")
}

test "a tab that's left open over a day off moves on to the next day" {
  tab = open_with("a = uno")
  tab.click("Some days are different")
  tab.type("Minutes on Monday", "0")
  expect heading(tab) == "It's your day off"
  wait(24h)
  expect tab.is_visible("Tuesday, Mar 2") and heading(tab) == "1 card, about 1 minute"
}
