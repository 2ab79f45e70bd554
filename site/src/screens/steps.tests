// Steps that the page tests share.
import json { Json }
import test_tabs { BrowserTab, css, open_tab, wait }
import time
import ../rules/deck { Deck }
import ../rules/fixtures { deck_of }

// A test's clock starts on Monday, March 1, 2027.
pub const first_day = 20_878

data Stored is Json { deck: Deck }

pub fn open_deck(deck: Deck, address: Str = "/") -> BrowserTab {
  tab = open_tab(address)
  tab.store(:local, "vocabulary", "\{\"deck\":{json.encode(deck)}}")
  tab
}

pub fn open_with(words: Str) -> BrowserTab { open_deck(deck_of(words)) }

// An open page reads the clock all night, which would make a test slow.
pub fn come_back(tab: BrowserTab, days_later: Int, address: Str = "/") -> BrowserTab {
  tab.close()
  wait(24h * days_later)
  open_tab(address)
}

pub fn heading(tab: BrowserTab) -> Text { tab.texts(css("h1")).join("|") }

pub fn prompts(tab: BrowserTab) -> List<Text> { tab.texts(css(".prompt")) }

pub fn check(tab: BrowserTab, prompt: Str, typed: Str) {
  tab.type("Translation of {prompt}", typed)
  tab.press("enter")
}

pub fn answer(tab: BrowserTab, prompt: Str, typed: Str) {
  check(tab, prompt, typed)
  tab.click("Continue")
}

// Answers the first card of a newly pasted list.
pub fn first_try(lines: Str, typed: Str) -> BrowserTab {
  tab = open_with(lines)
  tab.click("Start")
  check(tab, prompts(tab)[0], typed)
  tab
}

// The feedback's title, the answer that it shows, and when the card returns.
pub fn verdict(tab: BrowserTab) -> Text { tab.texts(css(".tag, .solution, .returns")).join(" | ") }

// The prompts that Calendar lists for a day such as "Monday, Mar 1".
pub fn cards_on(tab: BrowserTab, day: Str) -> List<Text> {
  if tab.address() != "/calendar" { tab.click("Calendar") }
  tab.click(day)
  tab.texts(css(".prompts li"))
}

// Gives Restore a backup a file.
pub fn choose_file(tab: BrowserTab, contents: [u8]) {
  tab.add_file("backup.json", "application/json", contents)
  tab.type(css("input[type=file]"), "backup.json")
}

pub fn paste_for(tab: BrowserTab, class_date: Str, lines: Str) {
  tab.visit("/words/add")
  tab.type("Word pairs", lines)
  tab.type("Class date", class_date)
  tab.click(css("form .primary"))
}

// Each saved lesson's date and prompts.
pub fn saved_lessons(tab: BrowserTab) -> List<Text> {
  saved = json.try_decode<Stored>(tab.stored(:local, "vocabulary") else "") else panic("no deck")
  saved.deck.lessons.days().map(day => {
    prompts = saved.deck.words_for(day).map(card => card.prompt)
    "{time.Date.from_day_number(day)}: {prompts.join(" ")}"
  })
}

// The heading, the figures and the prompts of each lesson that's shown.
pub fn lessons_shown(tab: BrowserTab) -> List<Text> { tab.texts(css(".lesson :is(h2, p, li)")) }

// Seven words were each known at first sight, from 27 days ago for "a" to 9 days ago for "g". So
// they've all been due for a while. "h" is due tomorrow, and "i" is new. She has a minute a day.
pub fn after_a_break() -> Deck {
  var deck = deck_of("g = 7\nf = 6\ne = 5\nd = 4\nc = 3\nb = 2\na = 1\nh = 8\ni = 9")
  for id, days_ago in [9, 12, 15, 18, 21, 24, 27, 2] {
    _ = deck.answer(id, copy deck.cards[id].answer, first_day - days_ago)
  }

  deck.budget.week = List.filled(7, 1)
  deck
}
