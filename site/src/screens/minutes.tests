import test_tabs { css, open_tab }
import ../rules/fixtures { deck_of }
import ./steps { open_deck }

with test_tabs

test "each weekday can have its own minutes, but one day has to have some" {
  tab = open_tab("/")
  tab.click("Some days are different")
  for day in ["Monday", "Tuesday", "Wednesday", "Thursday", "Friday", "Saturday", "Sunday"] {
    tab.type("Minutes on {day}", "0")
  }

  expect tab.is_visible("Keep a minute on at least one day.")
  expect tab.texts(css(".amount"))[5..] == ["day off", "10 min"]
  expect tab.value("Minutes on Sunday") == "10"

  // The week's ten minutes are shared out again, and rounded up.
  tab.click("Some days are different")
  expect tab.is_visible("2 minutes a day") and tab.is_visible("about 6 reviews")
}

test "the sliders stay when she makes the days equal, and switching back loses no minutes" {
  var deck = deck_of("dog = perro")
  deck.budget.week = [30, 60, 60, 60, 60, 60, 60]
  tab = open_deck(deck)
  tab.type("Minutes on Monday", "60")
  expect tab.texts(css(".amount")) == List.filled(7, "60 min")
  tab.click("Some days are different")
  expect tab.is_visible("60 minutes a day")
}
