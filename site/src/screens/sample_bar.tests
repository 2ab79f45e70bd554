import json
import test_tabs { BrowserTab, open_tab }
import ../rules/fixtures { deck_of }
import ./steps { heading, open_with }

with test_tabs

test "the sample can skip ahead, and clearing it returns to the real date" {
  tab = open_tab("/")
  tab.click("Try a sample class")
  expect heading(tab) == "15 cards, about 5 minutes" and tab.is_visible("Your 84 words")
  tab.click("Skip to tomorrow")
  tab.click("Use my own words")
  tab.click("Cancel")
  tab.reload()
  expect tab.is_visible("Tuesday, Mar 2")

  tab.click("Use my own words")
  tab.click("Clear")
  tab.type("Word pairs", "dog = chien")
  tab.click("Add 1 word")
  expect tab.is_visible("Monday, Mar 1") and tab.is_visible("Your 1 word")
  expect not tab.is_visible("Skip to tomorrow")
}

test "after skipping to tomorrow, an answer belongs to the day shown" {
  tab = open_tab("/")
  tab.click("Try a sample class")
  tab.click("Skip to tomorrow")
  tab.click("Start")
  tab.click("Show me")
  tab.click("Pause")
  expect tab.is_visible("Carry on") and not tab.is_visible("Start")
}

test "after skipping to tomorrow, extra minutes belong to the day shown" {
  tab = open_tab("/")
  tab.click("Try a sample class")
  tab.click("Some days are different")
  tab.type("Minutes on Tuesday", "0")
  tab.click("Skip to tomorrow")
  expect heading(tab) == "It's your day off"
  tab.click("I have 5 more minutes")
  expect heading(tab) == "15 cards, about 5 minutes"
}

test "a question that was left open in one tab doesn't clear the words that she pasted in another" {
  set_time_limit(120s)
  tab = open_tab("/")
  tab.click("Try a sample class")
  tab.click("Use my own words")

  other = open_tab("/")
  other.click("Use my own words")
  other.click("Clear")
  other.type("Word pairs", "dog = chien")
  other.click("Add 1 word")

  tab.click("Clear")
  expect tab.is_visible("Your 1 word") and other.is_visible("Your 1 word")
}

const bar = "You're trying a sample Spanish class."

fn delete_selected(tab: BrowserTab) {
  tab.click("Delete selected")
  tab.click("Delete")
}

// The page has to be as it is for someone who never tried the sample.
fn expect_to_start_afresh(tab: BrowserTab) {
  expect not tab.is_visible(bar)
  tab.visit("/")
  tab.type("Word pairs", "dog = chien")
  tab.click("Add 1 word")
  for _ in 0..2 {
    expect tab.is_visible("Monday, Mar 1") and tab.is_visible("Your 1 word")
    expect tab.is_visible("10 minutes a day") and not tab.is_visible("Use my own words")
    tab.reload()
  }
}

test "deleting the sample's last word ends the sample" {
  set_time_limit(120s)
  tab = open_tab("/")
  tab.click("Try a sample class")
  tab.click("Skip to tomorrow")
  tab.click("Words")
  tab.click("Select all rows shown")
  tab.click("Select all 84")
  tab.click("Select the wave")
  delete_selected(tab)
  expect heading(tab) == "1 word" and tab.is_visible(bar)

  tab.click("Select the wave")
  delete_selected(tab)
  expect_to_start_afresh(tab)
}

// A sample that has only these words left, with five minutes a day and two days skipped.
fn open_sample_of(words: Str) -> BrowserTab {
  var deck = deck_of(words)
  deck.budget.week = List.filled(7, 5)
  tab = open_tab("/words")
  tab.store(:local, "vocabulary", "\{\"deck\":{json.encode(deck)},\"days_skipped\":2}")
  tab
}

fn delete_all(tab: BrowserTab) {
  tab.click("Select all rows shown")
  delete_selected(tab)
}

type Emptying = all_at_once | in_another_tab | by_an_older_page

test "however the sample was emptied, the words that she pastes next are her own" {
  set_time_limit(120s)
  how = Emptying.all[each(0..Emptying.all.size)]
  tab = open_sample_of(if how == :by_an_older_page { "" } else { "cat = gato\ncow = vaca" })
  match how {
    :all_at_once => delete_all(tab)
    :in_another_tab => delete_all(open_tab("/words"))
    :by_an_older_page => tab.reload()
  }

  expect_to_start_afresh(tab)
}

test "it's still the sample while any word is left, even one that she added" {
  tab = open_sample_of("cat = gato")
  tab.click("Add words")
  tab.type("Word pairs", "dog = chien")
  tab.click("Add 1 word")
  tab.click("Words")
  tab.click("Select cat")
  delete_selected(tab)
  tab.click("Today")
  expect tab.is_visible(bar) and tab.is_visible("Wednesday, Mar 3")
}

test "deleting the last of her own words keeps her minutes" {
  tab = open_with("dog = chien")
  tab.type("Minutes a day", "25")
  tab.click("Words")
  delete_all(tab)
  tab.visit("/")
  expect tab.is_visible("25 minutes a day")
}
