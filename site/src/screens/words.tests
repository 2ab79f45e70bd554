import test_tabs { css, in_row, open_tab, role }
import ./steps { after_a_break, check, come_back, heading, open_deck, open_with }

with test_tabs

test "the list has the newest word first, with the day that the calendar gives it" {
  tab = open_deck(after_a_break(), "/words")
  expect heading(tab) == "9 words" and tab.texts(css("header nav [aria-current]")) == ["Words"]
  cells = tab.texts(css("tbody td")).filter(text => not text.is_empty())
  expect cells[..4] == ["i", "9", "New", "Mar 4, 2027"]
  expect cells[32..] == ["g", "7", "Learning", "Mar 3, 2027"]
}

test "a card can be corrected, but not left blank or given another's prompt" {
  tab = open_with("dog = pero\ncat = gato")
  tab.click("Words")
  tab.click("Edit dog")
  tab.type(role(:field, "You type"), " ")
  tab.click("Save")
  expect tab.is_visible("A card needs a word on both sides.")

  tab.type(role(:field, "You type"), "perro/can")
  tab.type(role(:field, "You see"), "cat")
  tab.click("Save")
  expect tab.has_text(css("dialog"), "Another card already asks that.")

  tab.type(role(:field, "You see"), "hound")
  tab.click("Save")
  expect tab.texts(css("tbody .link, tbody .word")) == ["cat", "gato", "hound", "perro / can"]
  expect not tab.is_visible(role(:field, "You type"))
}

test "correcting only the prompt, or nothing, keeps a synonym that has a slash" {
  tab = open_with("speed = kilómetros por hora")
  tab.click("Start")
  check(tab, "speed", "km/h")
  tab.click("My answer is right too")
  tab.click("Words")
  tab.click("Edit speed")
  prompt = each("kph", "speed")
  if prompt != "speed" { tab.type(role(:field, "You see"), prompt) }
  tab.click("Save")
  expect tab.texts(css("tbody .link, tbody .word")) == [prompt, "kilómetros por hora / km/h"]

  thursday = come_back(tab, 3, "/practice")
  (typed, tag) = each(("km/h", "A valid synonym"), ("h", "Not this time"))
  check(thursday, prompt, typed)
  expect thursday.texts(css(".tag")) == [tag]
}

test "an edit that's canceled is forgotten" {
  tab = open_with("dog = perro")
  tab.click("Words")
  tab.click("Edit dog")
  tab.type(role(:field, "You type"), "gato")
  tab.press("escape")
  tab.click("Edit dog")
  expect tab.value(role(:field, "You type")) == "perro"
}

test "selected words are deleted once she has agreed" {
  tab = open_with("dog = perro\ncat = gato\ncow = vaca")
  tab.click("Words")
  for word in ["perro", "vaca"] { tab.click(in_row(word, role(:checkbox))) }
  tab.click("Delete selected")
  tab.click("Cancel")
  expect heading(tab) == "3 words"

  tab.click("Delete selected")
  expect tab.is_visible("Delete 2 words?")
  tab.click("Delete")
  expect tab.texts(css("tbody .word")) == ["gato"]
}

test "a yes doesn't delete a word that another tab has put in the chosen one's place" {
  tab = open_with("dog = perro\ncat = gato")
  tab.click("Words")
  tab.click(in_row("perro", role(:checkbox)))
  is_asked_first = each(true, false)
  if is_asked_first { tab.click("Delete selected") }
  _ = open_with("cow = vache\nhen = poule")
  if not is_asked_first { tab.click("Delete selected") }
  tab.click("Delete")
  expect tab.texts(css("tbody .word")) == ["poule", "vache"]
  expect tab.is_visible("Words that have changed since you selected them weren't deleted.")
}

test "an editor that was left open doesn't overwrite what another tab has saved" {
  tab = open_with("dog = perro")
  tab.click("Words")
  tab.click("Edit dog")
  expected = each("vache", "perro / can")
  if expected == "vache" {
    _ = open_with("cow = vache")
  } else {
    other = open_tab("/practice")
    check(other, "dog", "can")
    other.click("My answer is right too")
  }

  tab.click("Save")
  expect tab.texts(css("tbody .word")) == [expected]
  expect tab.has_text(css("dialog"), "This card has changed in another tab.")
}
