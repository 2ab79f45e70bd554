import test_tabs { css, open_tab }
import ./steps { heading, open_with }

with test_tabs

test "pasted words become today's cards, as far as her minutes go, and survive a reload" {
  tab = open_tab("/")
  expect tab.is_disabled("Add words")
  tab.type("Word pairs", "dog = perro\ncat = gato\ncow = vaca")
  tab.type("Minutes a day", "2")
  tab.click("Add 3 words")
  tab.reload()
  expect heading(tab) == "2 cards, about 2 minutes"
  expect tab.texts(css(".counts li")) == ["2 new words"]
}

test "the preview shows which side she'll type, and can swap them" {
  tab = open_tab("/")
  tab.type("Word pairs", "coche/carro - car")
  expect tab.texts(css(".preview .word")) == ["car"]
  tab.click("Swap")
  expect tab.texts(css(".preview .word")) == ["coche / carro"]
}

test "a list that's pasted twice adds only what's new" {
  tab = open_with("dog = perro\ncar = coche")
  tab.visit("/words/add")
  tab.type("Word pairs", "dog = perro\ncar = carro\ncow = vaca")
  expect tab.texts(css(".preview .badge")) == ["already there", "adds a synonym"]
  tab.click("Add 2 words")
  expect heading(tab) == "3 cards, about 3 minutes"
}

test "a line that isn't a pair stays in the box" {
  tab = open_tab("/")
  tab.type("Word pairs", "dog = perro\ncat gato")
  tab.click("Add 1 word")
  expect tab.value("Word pairs") == "cat gato"
  expect tab.is_visible("1 line isn't a pair, and will be left in the box: “cat gato”")
}

test "a list that she's still typing survives a reload" {
  tab = open_tab("/")
  tab.type("Word pairs", "dog = perro\ncat =")
  tab.reload()
  expect tab.value("Word pairs") == "dog = perro\ncat ="
}

type Interruption = link | reload | closed_tab | added | added_to_full_storage

test "whatever interrupts her, each line is in her words or still in the box" {
  set_time_limit(120s)
  tab = open_with("cow = vaca")
  tab.visit("/words/add")
  tab.paste("Word pairs", "perro = dog\ngato")
  tab.click("Swap")
  interruption = Interruption.all[each(0..Interruption.all.size)]
  match interruption {
    :link => tab.click("Calendar")
    :reload => tab.reload()
    :closed_tab => tab.close()
    :added => tab.click("Add 1 word")
    :added_to_full_storage => {
      tab.set_storage_full(true)
      tab.click("Add 1 word")
      expect not tab.is_visible("Added 1 word.") and tab.value("Word pairs") == "perro = dog\ngato"
    }
  }

  later = open_tab("/words/add")
  if interruption == :added {
    expect tab.is_visible("Added 1 word.") and later.value("Word pairs") == "gato"
    later.click("Words")
    expect later.texts(css("tbody .word")) == ["perro", "vaca"]
  } else {
    expect later.value("Word pairs") == "perro = dog\ngato"
    expect later.texts(css(".preview .word")) == ["perro"]
  }
}
