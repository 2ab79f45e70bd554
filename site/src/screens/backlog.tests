import test_tabs { css }
import ../rules/fixtures { daily, pile }
import ./steps { after_a_break, answer, first_day, open_deck, paste_for }

with test_tabs

// After t days, a word that should last for three has a risk of t / (t + 27).
test "overdue cards are ranked by their risk" {
  tab = open_deck(after_a_break(), "/calendar")
  expect tab.texts(css(".risk")) == ["50%", "47%", "43%", "40%", "35%", "30%", "25%"]
  expect tab.texts(css("tbody td"))[..4] == ["a", "50%", "24", "Mar 1"]
}

test "the ranking says that a class goes ahead of riskier words, once that class is near" {
  (class_date, ending) = each(
    ("2027-03-08", "Words for this week's classes go ahead of riskier ones."),
    ("2027-03-09", "The chances are estimates."),
  )

  tab = open_deck(pile(9, daily(1), _ => first_day - 28))
  paste_for(tab, class_date, "word 8 = palabra 8")
  tab.click("Calendar")
  expect tab.texts(css(".panel:has(.risk) > :is(h2, p)")) is ["Most at risk first", note]
    and note.ends_with(ending)
}

test "the riskiest cards are asked first, and the pile shrinks as it was drawn" {
  tab = open_deck(after_a_break())
  expect tab.is_visible("7 overdue, cleared on Wednesday")
  expect tab.texts(css(".pile .left")) == ["7", "4", "2", "0"]

  tab.click("Start")
  for (prompt, typed) in [("a", "1"), ("b", "2"), ("c", "3")] { answer(tab, prompt, typed) }
  expect tab.is_visible("Done for today") and tab.is_visible("4 overdue, cleared on Wednesday")
  expect tab.texts(css(".pile .left")) == ["4", "4", "2", "0"]
}

test "the columns and the bars are drawn to scale" {
  tab = open_deck(after_a_break())
  heights = tab.bounding_boxes(css(".sheets")).map(box => box.height)
  expect heights.map(height => (7.0 * height / heights[0]).round()) == [7.0, 4.0, 2.0, 0.0]

  tab.click("See the catch-up calendar")
  whole = tab.bounding_boxes(css(".track"))[0].width
  percents = tab.bounding_boxes(css(".track span")).map(box => (100.0 * box.width / whole).round())
  expect percents == [50.0, 47.0, 43.0, 40.0, 35.0, 30.0, 25.0]
}
