import test_tabs { css, open_tab }
import ./steps { check, heading, open_with, paste_for, saved_lessons }

with test_tabs

test "pasted words become today's cards, as far as her minutes go, and survive a reload" {
  tab = open_tab("/")
  expect tab.is_disabled("Add words")
  tab.type("Word pairs", "dog = perro\ncat = gato\ncow = vaca")
  tab.type("Minutes a day", "2")
  tab.click("Add 3 words")
  tab.reload()
  expect heading(tab) == "2 cards, about 2 minutes"
  expect tab.texts(css(".counts li")) == ["2 new words"]
}

test "the preview shows which side she'll type, and can swap them" {
  tab = open_tab("/")
  tab.type("Word pairs", "coche/carro - car")
  expect tab.texts(css(".preview .word")) == ["car"]
  tab.click("Swap")
  expect tab.texts(css(".preview .word")) == ["coche / carro"]
}

test "a list that's pasted twice adds only what's new" {
  tab = open_with("dog = perro\ncar = coche")
  tab.visit("/words/add")
  tab.type("Word pairs", "dog = perro\ncar = carro\ncow = vaca")
  expect tab.texts(css(".preview .badge")) == ["already there", "adds a synonym"]
  tab.click("Add 2 words")
  expect heading(tab) == "3 cards, about 3 minutes"
}

test "a line that isn't a pair stays in the box" {
  tab = open_tab("/")
  tab.type("Word pairs", "dog = perro\ncat gato")
  tab.click("Add 1 word")
  expect tab.value("Word pairs") == "cat gato"
  expect tab.is_visible("1 line isn't a pair, and will be left in the box: “cat gato”")
}

test "several such lines are counted, and stay in their order" {
  tab = open_tab("/")
  tab.paste("Word pairs", "Lesson 4\ndog = perro\ncat gato")
  expect tab.is_visible("2 lines aren't pairs, and will be left in the box: “Lesson 4” and 1 more")
  tab.click("Add 1 word")
  expect tab.value("Word pairs") == "Lesson 4\ncat gato"
}

test "a list that she's still typing survives a reload" {
  tab = open_tab("/")
  tab.type("Word pairs", "dog = perro\ncat =")
  tab.reload()
  expect tab.value("Word pairs") == "dog = perro\ncat ="
}

type Interruption = link | reload | closed_tab | added | added_to_full_storage

test "whatever interrupts her, each line is in her words or still in the box" {
  set_time_limit(120s)
  tab = open_with("cow = vaca")
  tab.visit("/words/add")
  tab.paste("Word pairs", "perro = dog\ngato")
  tab.click("Swap")
  interruption = Interruption.all[each(0..Interruption.all.size)]
  match interruption {
    :link => tab.click("Calendar")
    :reload => tab.reload()
    :closed_tab => tab.close()
    :added => tab.click("Add 1 word")
    :added_to_full_storage => {
      tab.set_storage_full(true)
      tab.click("Add 1 word")
      expect not tab.is_visible("Added 1 word.") and tab.value("Word pairs") == "perro = dog\ngato"
    }
  }

  later = open_tab("/words/add")
  if interruption == :added {
    expect tab.is_visible("Added 1 word.") and later.value("Word pairs") == "gato"
    later.click("Words")
    expect later.texts(css("tbody .word")) == ["perro", "vaca"]
  } else {
    expect later.value("Word pairs") == "perro = dog\ngato"
    expect later.texts(css(".preview .word")) == ["perro"]
  }
}

test "every pair that's read joins the date's lesson, even one that's already there" {
  tab = open_with("dog = perro\ncar = coche\ncat = gato")
  tab.visit("/words/add")
  tab.type("Word pairs", "dog = perro\ncar = carro\ncow = vaca\ncow = vaca")
  tab.type("Class date", "2027-03-04")
  tab.click("Add 3 words")
  expect tab.is_visible("Added 3 words to the lesson for Mar 4.")
  expect saved_lessons(tab) == ["2027-03-04: dog car cow"] and tab.is_visible("Your 4 words")
}

test "a date that isn't 1 to 365 days away is refused, and nothing changes" {
  set_time_limit(120s)
  tab = open_tab("/")
  (date, reason) = each(
    ("2027-03-01", "A class date has to be after today, Mar 1, 2027."),
    ("0027-03-04", "A class date has to be after today, Mar 1, 2027."),
    ("2028-03-01", "A class date can be 365 days away at most, which is Feb 29, 2028."),
    ("20270-03-04", "A class date can be 365 days away at most, which is Feb 29, 2028."),
  )
  tab.type("Word pairs", "dog = perro")
  tab.type("Class date", date)
  tab.click("Add 1 word")
  expect tab.is_visible(reason) and tab.stored(:local, "vocabulary") is none
  expect tab.value("Word pairs") == "dog = perro" and tab.value("Class date") == date

  tab.type("Class date", "2028-02-29")
  expect not tab.is_visible(reason)
  tab.click("Add 1 word")
  tab.visit("/words/add")
  expect saved_lessons(tab) == ["2028-02-29: dog"] and tab.value("Class date") == ""
}

test "the date is kept with the list, so a line that she mends joins the same lesson" {
  tab = open_with("cow = vaca")
  paste_for(tab, "2027-03-04", "dog = perro\ncat gato")
  tab.reload()
  expect tab.value("Word pairs") == "cat gato" and tab.value("Class date") == "2027-03-04"
  tab.type("Word pairs", "cat = gato")
  tab.click("Add 1 word")
  expect saved_lessons(tab) == ["2027-03-04: dog cat"]
}

test "a list that an older page kept has no date" {
  tab = open_tab("/")
  tab.store(:local, "word-pairs", `{"text":"dog = perro","is_swapped":false}`)
  expect tab.value("Word pairs") == "dog = perro" and tab.value("Class date") == ""
  tab.click("Add 1 word")
  expect saved_lessons(tab).is_empty()
}

test "a bulleted list makes a card of each line" {
  set_time_limit(120s)
  bullet = each("●", "\u{f0b7}", "◦", "o", "a)", "(1)", "7")
  tab = open_tab("/")
  tab.paste("Word pairs", "{bullet}\tdog = perro\n{bullet}\tcat = gato\n{bullet}\thouse = casa")
  tab.click("Add 3 words")
  expect heading(tab) == "3 cards, about 3 minutes"
  tab.click("Start")
  check(tab, "dog", "perro")
  expect tab.texts(css(".tag")) == ["Right"]
}
