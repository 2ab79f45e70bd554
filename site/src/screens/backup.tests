import test_tabs { css, open_tab }
import ./steps { after_a_break, check, choose_file, heading, open_deck, open_with }

with test_tabs

test "a backup brings the words, their progress and the minutes to another browser" {
  tab = open_deck(after_a_break(), "/words")
  tab.click("Save a backup")
  phone = open_tab("/", browser: "phone")
  choose_file(phone, tab.downloads()[0].body)
  expect phone.is_visible("7 overdue, cleared on Wednesday") and phone.is_visible("Your 9 words")
}

test "a backup is named for its day, and restoring it counts the words" {
  tab = open_with("dog = perro\ncat = gato")
  tab.click("Words")
  tab.click("Save a backup")
  expect tab.downloads().map(file => file.name) == ["vocabulary-2027-03-01.json"]
  phone = open_tab("/", browser: "phone")
  choose_file(phone, tab.downloads()[0].body)
  expect phone.is_visible("Restored 2 words.")
}

test "a backup replaces her words only once she has agreed" {
  tab = open_with("dog = perro")
  tab.click("Words")
  choose_file(tab, json.encode(after_a_break()))
  tab.click("Cancel")
  expect heading(tab) == "1 word"
  choose_file(tab, json.encode(after_a_break()))
  tab.click("Replace")
  expect tab.is_visible("Your 9 words")
}

test "a file that isn't a backup changes nothing" {
  tab = open_with("dog = perro")
  tab.click("Words")
  no_time = json.encode(after_a_break()).replace("[1,1,1,1,1,1,1]", "[0,0,0,0,0,0,0]")
  choose_file(tab, each("dog = chien", `{"name":"another app"}`, no_time))
  expect tab.is_visible("That file isn't a backup of any words.") and heading(tab) == "1 word"
}

test "she's told if what was saved can't be read" {
  tab = open_tab("/")
  tab.store(:local, "vocabulary", `{"deck":`)
  tab.reload()
  expect tab.has_text(css(".alert"), "couldn't be read")
}

test "a backup can be restored over what can't be read, which is kept aside" {
  tab = open_tab("/")
  tab.store(:local, "vocabulary", `{"deck":`)
  tab.reload()
  choose_file(tab, json.encode(after_a_break()))
  tab.reload()
  expect tab.is_visible("Your 9 words")
  expect tab.stored(:local, "vocabulary.unread") == `{"deck":`
}

test "she's told if an answer can't be saved, and keeps what was saved before" {
  tab = open_deck(after_a_break())
  tab.click("Start")
  tab.set_storage_full(true)
  check(tab, "a", "1")
  expect tab.is_visible("Your changes couldn't be saved on this device.")
  tab.visit("/")
  expect tab.is_visible("7 overdue, cleared on Wednesday")
}

test "a backup that has no ids left for new words is refused" {
  tab = open_tab("/")
  choose_file(
    tab,
    json.encode(after_a_break()).replace(`"next_id":9`, `"next_id":9223372036854775807`),
  )
  expect tab.is_visible("That file isn't a backup of any words.")
}
