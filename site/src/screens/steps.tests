// Steps that the page tests share.
import json
import test_tabs { BrowserTab, css, open_tab }
import ../rules/deck { Deck }
import ../rules/fixtures { deck_of }

// A test's clock starts on Monday, March 1, 2027.
pub const first_day = 20_878

pub fn open_deck(deck: Deck, address: Str = "/") -> BrowserTab {
  tab = open_tab(address)
  tab.store(:local, "vocabulary", "\{\"deck\":{json.encode(deck)}}")
  tab
}

pub fn open_with(words: Str) -> BrowserTab { open_deck(deck_of(words)) }

pub fn heading(tab: BrowserTab) -> Text { tab.texts(css("h1")).join("|") }

pub fn prompts(tab: BrowserTab) -> List<Text> { tab.texts(css(".prompt")) }

pub fn check(tab: BrowserTab, prompt: Str, typed: Str) {
  tab.type("Translation of {prompt}", typed)
  tab.press("enter")
}

pub fn answer(tab: BrowserTab, prompt: Str, typed: Str) {
  check(tab, prompt, typed)
  tab.click("Continue")
}
