import test_tabs { css, in_row, open_blank_tab, open_tab, role }
import ./rules/fixtures { three_lessons }
import ./screens/steps { check, first_day, heading, open_deck, paste_for, verdict }

with test_tabs

test "the first practice in README.md runs as it's shown" {
  set_time_limit(120s)
  tab = open_tab("/")
  tab.paste(
    "Word pairs",
    "the window = la ventana\ndog = perro\nbut = pero\nthe car = el coche / el carro",
  )
  tab.click("Add 4 words")
  tab.click("Start")

  check(tab, "the window", "la vetnana")
  expect verdict(tab) == "Just a typo | la ventana | Due again tomorrow"
  expect tab.count(css(".solution mark")) == 1
  tab.press("enter")

  check(tab, "dog", "pero")
  expect verdict(tab) == "That's another card | perro | Comes back today"
  expect tab.is_visible("You typed pero, which means “but”.")
  tab.press("enter")

  check(tab, "the car", "el carro")
  expect verdict(tab) == "A valid synonym | el carro | Due again in 3 days"
  tab.press("enter")

  check(tab, "dog", "perro")
  expect verdict(tab) == "Right | perro | Due again tomorrow"
  tab.press("enter")
  expect heading(tab) == "Done for today"
  tab.click("Mix-ups")
  expect tab.has_text(css(".outlook"), "“but” comes tomorrow.")
}

test "every screen fits a phone" {
  set_time_limit(120s)
  tab = open_tab("/")
  tab.resize(360, 740)
  expect not tab.overflows_horizontally(css("html"))
  tab.click("Try a sample class")
  for address in ["/", "/practice", "/calendar", "/mix-ups", "/words", "/words/add"] {
    tab.visit(address)
    expect not tab.overflows_horizontally(css("html"))
    expect tab.bounding_boxes(css(".panel, .index-card")).all(box => box.width > 300.0)
  }
}

test "lessons fit a phone, even with a long word that won't fit" {
  set_time_limit(120s)
  tab = open_deck(three_lessons(first_day))
  tab.resize(360, 740)
  paste_for(tab, "2027-03-02", "z = 4\n{"Donaudampfschiff".repeat(4)} = steamer")
  expect tab.is_visible("1 won't fit") and not tab.overflows_horizontally(css("html"))
  tab.visit("/calendar")
  tab.click("Tuesday, Mar 2")
  expect tab.is_visible("1 won't fit") and not tab.overflows_horizontally(css("html"))
  expect not tab.overflows_horizontally(css(`[aria-label="Tuesday, Mar 2"]`))
  tab.visit("/words")
  tab.click(in_row("z", role(:checkbox)))
  expect tab.is_visible("Put in a lesson") and not tab.overflows_horizontally(css("html"))
}

test "the day is the student's own, and not Greenwich's" {
  set_time_limit(120s)
  var dates = List<Text>()
  for zone in ["Pacific/Pago_Pago", "Pacific/Kiritimati"] {
    tab = open_blank_tab(browser: zone)
    tab.set_time_zone(zone)
    tab.visit("/")
    tab.click("Try a sample class")
    dates.append(tab.texts(css(".date")))
  }

  expect dates[0] != dates[1]
}

test "every address makes sense before there are any words" {
  tab = open_tab("/practice")
  expect tab.is_visible("Paste this week's words")
  for (address, title) in [("/calendar", "Nothing is overdue"), ("/words", "0 words")] {
    tab.visit(address)
    expect heading(tab) == title
  }

  tab.visit("/nowhere")
  expect tab.is_visible("Go to today's cards")
}

test "nothing that she can press breaks the page" {
  set_time_limit(120s)
  tab = open_tab("/")
  tab.click("Try a sample class")
  tab.visit(each("/practice", "/calendar", "/mix-ups", "/words"))
  tab.run_random_steps(40)
}

test "nothing that she can press breaks a page that has lessons" {
  set_time_limit(120s)
  tab = open_deck(three_lessons(first_day), "/calendar")
  if each(true, false) { tab.click("Monday, Mar 8") } else { tab.click("Words") }
  tab.run_random_steps(40)
}
