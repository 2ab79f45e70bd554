import test_tabs { css, open_tab }
import ./steps { heading, open_with }

with test_tabs

test "pasted words become today's cards, as far as her minutes go, and survive a reload" {
  tab = open_tab("/")
  expect tab.is_disabled("Add words")
  tab.type("Word pairs", "dog = perro\ncat = gato\ncow = vaca")
  tab.type("Minutes a day", "2")
  tab.click("Add 3 words")
  tab.reload()
  expect heading(tab) == "2 cards, about 2 minutes"
  expect tab.texts(css(".counts li")) == ["2 new words"]
}

test "the preview shows which side she'll type, and can swap them" {
  tab = open_tab("/")
  tab.type("Word pairs", "coche/carro - car")
  expect tab.texts(css(".preview .word")) == ["car"]
  tab.click("Swap")
  expect tab.texts(css(".preview .word")) == ["coche / carro"]
}

test "a list that's pasted twice adds only what's new" {
  tab = open_with("dog = perro\ncar = coche")
  tab.visit("/words/add")
  tab.type("Word pairs", "dog = perro\ncar = carro\ncow = vaca")
  expect tab.texts(css(".preview .badge")) == ["already there", "adds a synonym"]
  tab.click("Add 2 words")
  expect heading(tab) == "3 cards, about 3 minutes"
}

test "a line that isn't a pair stays in the box" {
  tab = open_tab("/")
  tab.type("Word pairs", "dog = perro\ncat gato")
  tab.click("Add 1 word")
  expect tab.value("Word pairs") == "cat gato"
  expect tab.is_visible("1 line isn't a pair, and will be left in the box: “cat gato”")
}

test "a list that she's still typing survives a reload" {
  tab = open_tab("/")
  tab.type("Word pairs", "dog = perro\ncat =")
  tab.reload()
  expect tab.value("Word pairs") == "dog = perro\ncat ="
}
