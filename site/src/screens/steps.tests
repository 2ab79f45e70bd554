// Steps that the page tests share.
import test_tabs { BrowserTab, css, open_tab }

pub fn open_with(words: Str) -> BrowserTab {
  tab = open_tab("/")
  tab.type("Word pairs", words)
  tab.click(css("form button.primary"))
  tab
}

pub fn heading(tab: BrowserTab) -> Text { tab.texts(css("h1")).join("|") }
