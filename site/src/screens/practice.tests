import test_tabs { BrowserTab, css, open_tab, wait }
import ./steps { answer, check, first_try, open_with, prompts, verdict }

with test_tabs

fn start() -> BrowserTab {
  tab = open_with("the car = el automóvil / el carro\nexpensive = caro\nthe jug = el jarro")
  tab.click("Start")
  tab
}

test "each kind of answer gets its own verdict, and its own wait" {
  (typed, expected) = each(
    ("El automóvil", "Right | el automóvil | Due again in 3 days"),
    ("el carro", "A valid synonym | el carro | Due again in 3 days"),
    ("el automovil", "Mind the accent | el automóvil | Due again tomorrow"),
    ("el carrp", "Just a typo | el carro | Due again tomorrow"),
    ("el jarro", "That's another card | el automóvil | Comes back today"),
    ("la carro", "Mind the first word | el carro | Comes back today"),
    ("la bici", "Not this time | el automóvil | Comes back today"),
    ("?", "Here it is | el automóvil | Comes back today"),
  )

  tab = start()
  check(tab, "the car", typed)
  expect verdict(tab) == expected
}

test "a slip is marked in both spellings, and a mix-up names the other card" {
  tab = start()
  check(tab, "the car", "el carrp")
  expect tab.texts(css("mark")) == ["o", "p"]
  tab.press("enter")
  check(tab, "expensive", "el carro")
  expect tab.texts(css(".typed")) == ["You typed el carro, which means “the car”."]
}

test "a misspelled mix-up shows the answer that it looks like, even if that's a synonym" {
  tab = first_try("the dog = el perro\nthe car = el coche / el automóvil", "el automovil")
  expect tab.texts(css(".typed"))
    == ["You typed el automovil. That looks like el automóvil, which means “the car”."]
}

test "a mix-up keeps its marks if another tab deletes the other card" {
  tab = first_try("tired = cansado\nmarried = casado", "casado")
  expect tab.texts(css(".typed")) == ["You typed casado, which means “married”."]
  _ = open_with("tired = cansado")
  expect tab.texts(css("mark")) == ["n"] and tab.count(css(".typed")) == 0
}

test "an Enter that's held or doubled neither skips a verdict nor misses the next card" {
  tab = start()
  tab.type("Translation of the car", "el carro")
  tab.key_down("enter")
  tab.key_repeat("enter")
  tab.key_up("enter")
  expect tab.is_focused("Continue")
  tab.press("enter")
  tab.press("enter")
  expect tab.is_focused("Translation of expensive") and tab.is_visible("2 to go")
}

test "giving up ignores a half-typed word, and a reload doesn't take the miss back" {
  tab = start()
  tab.type("Translation of the car", "caro")
  tab.click("Show me")
  expect verdict(tab) == "Here it is | el automóvil | Comes back today"
  tab.reload()
  answer(tab, "expensive", "caro")
  answer(tab, "the jug", "el jarro")
  expect tab.is_visible("Once more") and tab.is_visible("1 to go")
  expect tab.attribute(css("progress"), "value") == "2"
    and tab.attribute(css("progress"), "max") == "3"
  answer(tab, "the car", "el carro")
  expect tab.address() == "/"
}

test "words that she keeps missing take turns, so that she can't just echo one" {
  tab = open_with("dog = perro\ncat = gato")
  tab.click("Start")
  var asked = List<Text>()
  for turn in 0..6 {
    asked.append(prompts(tab))
    answer(tab, asked[turn], "?")
  }

  expect asked == ["dog", "cat", "dog", "cat", "dog", "cat"]
}

test "she can overrule a miss, which makes her answer a synonym" {
  tab = start()
  check(tab, "the car", "el coche")
  tab.click("My answer is right too")
  expect verdict(tab) == "A valid synonym | el coche | Due again in 3 days"
  expect tab.is_visible("or el automóvil / el carro") and tab.is_visible("2 to go")
  expect tab.is_focused("Continue")
}

test "an overruled mix-up is saved, and leaves no retry or confused pair behind" {
  tab = start()
  check(tab, "the car", "el jarro")
  tab.click("My answer is right too")
  tab.reload()
  expect tab.is_visible("2 to go")
  tab.visit("/mix-ups")
  expect tab.count(css(".empty")) == 1
  tab.visit("/words")
  expect tab.texts(css("tbody .word")) == ["el jarro", "caro", "el automóvil / el carro / el jarro"]
}

test "she can't overrule a right answer, or no answer" {
  (typed, is_offered) = each(("el carro", false), ("?", false), ("el carrp", true), ("carro", true))
  tab = start()
  check(tab, "the car", typed)
  expect tab.is_visible("My answer is right too") == is_offered
}

test "overruling doesn't erase what another tab has done since" {
  tab = start()
  check(tab, "the car", "el coche")
  answer(open_tab("/practice"), "expensive", "caro")
  tab.click("My answer is right too")
  expect tab.is_visible("Not this time")
  expect tab.is_visible("Your words have changed in another tab, so add this synonym under Words.")
  tab.click("Continue")
  expect prompts(tab) == ["the jug"]
}

test "a half-typed answer doesn't pass to the next card when another tab answers first" {
  tab = start()
  tab.type("Translation of the car", "el ca")
  answer(open_tab("/practice"), "the car", "el carro")
  expect tab.value("Translation of expensive") == ""
}

test "a double click on Check neither skips the verdict nor overrules it" {
  tab = open_with("dog = perro\ncat = gato")
  tab.resize(each(390, 1280), 800)
  tab.click("Start")
  tab.type("Translation of dog", "chien")
  _ = tab.bounding_box("Check")  // Measuring moves the test to Chromium, where clicks have places.
  tab.double_click("Check")
  expect tab.texts(css(".solution, .returns")) == ["perro", "Comes back today"]
}

test "midnight doesn't change the question that she's answering" {
  set_time_limit(120s)
  tab = start()
  answer(tab, "the car", "?")
  tab.type("Translation of expensive", "car")
  wait(24h)
  tab.press("o")
  tab.press("enter")
  expect verdict(tab) == "Right | caro | Due again in 3 days"
}

type Replanning = midnight | day_off | skipped_day

test "a question that she has begun stays until it's answered, however the plan changes" {
  set_time_limit(120s)
  tab = open_tab("/")
  tab.click("Try a sample class")
  tab.click("Some days are different")
  tab.type("Minutes on Tuesday", "0")
  tab.click("Start")
  asked = prompts(tab)
  field = "Translation of {asked[0]}"
  if each(false, true) { tab.click("ñ") } else { tab.type(field, "ñ") }

  match Replanning.all[each(0..Replanning.all.size)] {
    :midnight => wait(16h)
    :day_off => open_tab("/").type("Minutes on Monday", "0")
    :skipped_day => tab.click("Skip to tomorrow")
  }

  expect prompts(tab) == asked and tab.value(field) == "ñ"
  tab.click("Show me")
  expect prompts(tab) == asked and tab.is_visible("Continue")
}
