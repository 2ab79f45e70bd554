// Answers that are written with a slash, from pasting them to their verdicts.
import test_tabs { css, open_tab }
import ./steps { check, first_try, open_with, verdict }

with test_tabs

test "a slash divides answers, whichever sign divides the pair" {
  line = each("you=tú/usted", "you = tú/usted", "you,tú/usted", "you\ttú/usted")
  (typed, tag) = each(("tú", "Right"), ("usted", "A valid synonym"))
  expect verdict(first_try(line, typed)) == "{tag} | {typed} | Due again in 3 days"
}

test "two articles are two answers, and each goes with all that follows" {
  (answers, typed, expected) = each(
    ("el/la", "la", "A valid synonym | la | Due again in 3 days"),
    ("el/la estudiante", "el estudiante", "Right | el estudiante | Due again in 3 days"),
    ("el/la estudiante", "la estudiante", "A valid synonym | la estudiante | Due again in 3 days"),
    ("el/la estudiante", "el", "Not this time | el estudiante | Comes back today"),
  )

  expect verdict(first_try("the = {answers}", typed)) == expected
}

test "an ending may be left off, even after the card is saved unchanged" {
  (typed, expected) = each(
    ("rojo", "Right | rojo | Due again in 3 days"),
    ("rojo/a", "A valid synonym | rojo/a | Due again in 3 days"),
    ("a", "Not this time | rojo | Comes back today"),
  )

  tab = open_with("red = rojo/a")
  if each(false, true) {
    tab.click("Words")
    tab.click("Edit red")
    tab.click("Save")
  }

  tab.visit("/practice")
  check(tab, "red", typed)
  expect verdict(tab) == expected
}

test "a word without its ending is right for its own card, and a mix-up for another" {
  (typed, expected, notes): (Text, Text, List<Text>) = each(
    ("cansado", "Right | cansado | Due again in 3 days", []),
    (
      "casado",
      "That's another card | cansado | Comes back today",
      ["You typed casado, which means “married”."],
    ),
  )

  tab = first_try("tired = cansado/a\nmarried = casado/a", typed)
  expect verdict(tab) == expected and tab.texts(css(".typed")) == notes
}

test "two articles and an ending don't make up a form" {
  tab = open_tab("/")
  tab.type("Word pairs", "teacher = el/la profesor/a")
  expect tab.texts(css(".preview .word")) == ["el profesor / el/la profesor/a"]
  tab.click("Add 1 word")
  tab.click("Start")
  (typed, expected) = each(
    ("el profesor", "Right | el profesor | Due again in 3 days"),
    ("el/la profesor/a", "A valid synonym | el/la profesor/a | Due again in 3 days"),
    ("la profesor", "Mind the first word | el profesor | Comes back today"),
    ("la profesora", "Not this time | el profesor | Comes back today"),
  )

  check(tab, "teacher", typed)
  expect verdict(tab) == expected
}
