import test_tabs { BrowserTab, css, in_row, open_tab, role, wait }
import ../rules/fixtures { four_new_words, three_lessons }
import ./steps {
  after_a_break, check, choose_file, come_back, first_day, heading, lessons_shown, open_deck,
  open_with, saved_lessons,
}

with test_tabs

test "the list has the newest word first, with the day that the calendar gives it" {
  tab = open_deck(after_a_break(), "/words")
  expect heading(tab) == "9 words" and tab.texts(css("header nav [aria-current]")) == ["Words"]
  cells = tab.texts(css("tbody td")).filter(text => not text.is_empty())
  expect cells[..4] == ["i", "9", "New", "Mar 4, 2027"]
  expect cells[32..] == ["g", "7", "Learning", "Mar 3, 2027"]
}

test "a search looks at prompts and answers, but not at a word's standing" {
  tab = open_with("dog = perro\ncat = gato\nthe car = el coche / el carro")
  tab.click("Words")
  searches: List<(Text, List<Text>)> = [("carro", ["the car"]), ("dog", ["dog"]), ("New", [])]
  expect tab.count(css("tbody td", text: "New")) == 3
  for (words, found) in searches {
    tab.type("Search", words)
    wait(1s)
    expect listed(tab) == found and heading(tab) == "3 words"
  }
}

test "a card can be corrected, but not left blank or given another's prompt" {
  tab = open_with("dog = pero\ncat = gato")
  tab.click("Words")
  tab.click("Edit dog")
  tab.type(role(:field, "You type"), " ")
  tab.click("Save")
  expect tab.is_visible("A card needs a word on both sides.")

  tab.type(role(:field, "You type"), "perro/can")
  tab.type(role(:field, "You see"), "cat")
  tab.click("Save")
  expect tab.has_text(css("dialog"), "Another card already asks that.")

  tab.type(role(:field, "You see"), "hound")
  tab.click("Save")
  expect tab.texts(css("tbody .link, tbody .word")) == ["cat", "gato", "hound", "perro / can"]
  expect not tab.is_visible(role(:field, "You type"))
}

test "correcting only the prompt, or nothing, keeps a synonym that has a slash" {
  tab = open_with("speed = kilómetros por hora")
  tab.click("Start")
  check(tab, "speed", "km/h")
  tab.click("My answer is right too")
  tab.click("Words")
  tab.click("Edit speed")
  prompt = each("kph", "speed")
  if prompt != "speed" { tab.type(role(:field, "You see"), prompt) }
  tab.click("Save")
  expect tab.texts(css("tbody .link, tbody .word")) == [prompt, "kilómetros por hora / km/h"]

  thursday = come_back(tab, 3, "/practice")
  (typed, tag) = each(("km/h", "A valid synonym"), ("h", "Not this time"))
  check(thursday, prompt, typed)
  expect thursday.texts(css(".tag")) == [tag]
}

test "an edit that's canceled is forgotten" {
  tab = open_with("dog = perro")
  tab.click("Words")
  tab.click("Edit dog")
  tab.type(role(:field, "You type"), "gato")
  tab.press("escape")
  tab.click("Edit dog")
  expect tab.value(role(:field, "You type")) == "perro"
}

test "selected words are deleted once she has agreed" {
  tab = open_with("dog = perro\ncat = gato\ncow = vaca")
  tab.click("Words")
  for word in ["perro", "vaca"] { tab.click(in_row(word, role(:checkbox))) }
  tab.click("Delete selected")
  tab.click("Cancel")
  expect heading(tab) == "3 words"

  tab.click("Delete selected")
  expect tab.is_visible("Delete 2 words?")
  tab.click("Delete")
  expect tab.texts(css("tbody .word")) == ["gato"]
}

test "a yes doesn't delete a word that another tab has put in the chosen one's place" {
  tab = open_with("dog = perro\ncat = gato")
  tab.click("Words")
  tab.click(in_row("perro", role(:checkbox)))
  is_asked_first = each(true, false)
  if is_asked_first { tab.click("Delete selected") }
  _ = open_with("cow = vache\nhen = poule")
  if not is_asked_first { tab.click("Delete selected") }
  tab.click("Delete")
  expect tab.texts(css("tbody .word")) == ["poule", "vache"]
  expect tab.is_visible("Words that have changed since you selected them weren't deleted.")
}

test "an editor that was left open doesn't overwrite what another tab has saved" {
  tab = open_with("dog = perro")
  tab.click("Words")
  tab.click("Edit dog")
  expected = each("vache", "perro / can")
  if expected == "vache" {
    _ = open_with("cow = vache")
  } else {
    other = open_tab("/practice")
    check(other, "dog", "can")
    other.click("My answer is right too")
  }

  tab.click("Save")
  expect tab.texts(css("tbody .word")) == [expected]
  expect tab.has_text(css("dialog"), "This card has changed in another tab.")
}

fn select(tab: BrowserTab, prompts: [Text]) {
  for prompt in prompts { tab.click(in_row(prompt, role(:checkbox))) }
}

fn put_in_lesson(tab: BrowserTab, prompts: [Text], date: Str) {
  select(tab, prompts)
  tab.click("Put in a lesson")
  tab.type("Class date", date)
  tab.click("Put in lesson")
}

fn listed(tab: BrowserTab) -> List<Text> { tab.texts(css("tbody .link")) }

fn next_asked(tab: BrowserTab) -> List<Text> { tab.texts(css("tbody td:nth-child(5)")) }

fn class_dates(tab: BrowserTab) -> List<Text> { tab.texts(css("tbody td:nth-child(6)")) }

test "selected words are put in lessons, and can be found by their dates" {
  set_time_limit(120s)
  tab = open_deck(four_new_words(first_day), "/words")
  expect not tab.is_visible("Filter by class date")
  put_in_lesson(tab, ["x"], "2027-03-09")
  put_in_lesson(tab, ["y", "z"], "2027-03-08")
  put_in_lesson(tab, ["z"], "2027-03-04")
  expect listed(tab)[..4] == ["z", "y", "x", "w"]
  expect class_dates(tab)[..4] == ["Mar 4, 2027; Mar 8, 2027", "Mar 8, 2027", "Mar 9, 2027", ""]
  expect next_asked(tab)[..4] == [1, 3, 8, 10].map(day => "Mar {day}, 2027")

  tab.type("Filter by class date", "Mar 8, 2027")
  expect listed(tab) == ["z", "y"] and heading(tab) == "13 words"
  tab.type("Filter by class date", "Any class date")
  expect listed(tab).size == 13

  tab.click("Today")
  expect tab.texts(css(".lesson h2")) == ["Class on Thursday", "Class on Mar 8"]
  expect tab.is_visible("9 overdue, cleared on Saturday")
}

test "words aren't put in a lesson for today" {
  tab = open_deck(four_new_words(first_day), "/words")
  put_in_lesson(tab, ["x"], "2027-03-01")
  expect tab.is_visible("A class date has to be after today, Mar 1, 2027.")
  expect saved_lessons(tab).is_empty()
}

test "a word is taken out of all its lessons, even while the list is filtered by one" {
  tab = open_deck(three_lessons(first_day), "/words")
  tab.type("Filter by class date", "Mar 4, 2027")
  select(tab, ["z"])
  tab.click("Take out of all lessons")
  expect saved_lessons(tab) == ["2027-03-08: y", "2027-03-09: x"] and listed(tab).is_empty()
  tab.click("Reset")
  expect listed(tab).size == 13
  expect tab.texts(css("select[aria-label*=class] option"))
    == ["Any class date", "Mar 8, 2027", "Mar 9, 2027"]
}

test "a selected word that the filter has hidden isn't deleted" {
  tab = open_deck(three_lessons(first_day), "/words")
  select(tab, ["x"])
  tab.type("Filter by class date", "Mar 8, 2027")
  select(tab, ["y"])
  tab.click("Delete selected")
  tab.click("Delete")
  expect saved_lessons(tab) == ["2027-03-04: z", "2027-03-08: z", "2027-03-09: x"]
}

test "a past class has left Today, but its date is still shown" {
  friday = come_back(open_deck(three_lessons(first_day)), 4)
  expect friday.texts(css(".lesson h2")) == ["Class on Monday", "Class on Tuesday"]
  friday.click("Words")
  expect class_dates(friday)[0] == "Mar 4, 2027; Mar 8, 2027"
}

test "a lesson doesn't get a word that another tab has put in the chosen one's place" {
  tab = open_with("dog = perro\ncat = gato")
  tab.click("Words")
  select(tab, ["dog", "cat"])
  tab.click("Put in a lesson")
  _ = open_with("cow = vache\ncat = gato")
  tab.type("Class date", "2027-03-04")
  tab.click("Put in lesson")
  expect saved_lessons(tab) == ["2027-03-04: cat"]
  expect tab.is_visible("Words that have changed since you selected them were left as they are.")
}

test "two tabs that each make a lesson keep both" {
  tab = open_deck(four_new_words(first_day), "/words")
  select(tab, ["x"])
  tab.click("Put in a lesson")
  put_in_lesson(open_tab("/words"), ["y"], "2027-03-08")
  tab.type("Class date", "2027-03-09")
  tab.click("Put in lesson")
  expect saved_lessons(tab) == ["2027-03-08: y", "2027-03-09: x"]
}

test "lessons outlast a reload and a backup, and removing the last leaves the plan without any" {
  set_time_limit(120s)
  tab = open_deck(three_lessons(first_day), "/calendar")
  tab.click("Tuesday, Mar 9")
  tab.click("Move lesson")
  tab.type("Class date", "2027-03-08")
  tab.click("Move")
  tab.click("Words")
  select(tab, ["z"])
  tab.click("Delete selected")
  tab.click("Delete")
  tab.reload()
  expect class_dates(tab)[..3] == ["Mar 8, 2027", "Mar 8, 2027", ""]
  tab.click("Save a backup")

  phone = open_tab("/", browser: "phone")
  choose_file(phone, tab.downloads()[0].body)
  expect saved_lessons(phone) == ["2027-03-08: x y"]
  expect lessons_shown(phone) == ["Class on Mar 8", "0 of 2 ready", "The rest fit before class"]
  phone.click("Calendar")
  phone.click("Monday, Mar 8")
  phone.click("Remove lesson")
  phone.click("Remove")
  phone.click("Words")

  var never_had_any = four_new_words(first_day)
  never_had_any.remove(never_had_any.cards[12].wording())
  expect listed(phone)[..3] == ["y", "x", "w"]
  expect next_asked(phone) == next_asked(open_deck(never_had_any, "/words"))
}
