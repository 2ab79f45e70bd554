import test_tabs { BrowserTab, css, wait }
import ../rules/fixtures { bring_side_by_side, deck_of }
import ./steps { answer, check, first_day, open_deck, open_with, prompts }

with test_tabs

fn confuse() -> BrowserTab {
  tab = open_with("tired = cansado\nmarried = casado")
  tab.click("Start")
  answer(tab, "tired", "casado")
  answer(tab, "tired", "cansado")
  tab
}

fn status(tab: BrowserTab) -> Text {
  tab.click("Mix-ups")
  tab.texts(css(".steps [aria-current], .outlook")).join(": ")
}

fn start_next_day(tab: BrowserTab) {
  wait(24h)
  tab.click("Today")
  tab.click("Start")
}

test "two confused words are practiced apart, and then side by side" {
  set_time_limit(120s)
  tab = confuse()
  expect tab.is_visible("Done for today")
  expect status(tab) == "Apart: “tired” comes on Wednesday. “married” comes tomorrow."
  expect tab.texts(css("mark")) == ["n"]

  start_next_day(tab)
  answer(tab, "married", "casado")
  expect status(tab) == "Apart: “tired” comes tomorrow. “married” is recalled."

  start_next_day(tab)
  check(tab, "tired", "cansado")
  expect tab.is_visible("Side by side tomorrow")
  expect status(tab) == "Side by side: Round 1 of 2 is tomorrow."

  start_next_day(tab)
  expect prompts(tab) == ["tired", "married"]
  check(tab, "tired", "cansado")
  expect tab.is_focused("Translation of married")
  answer(tab, "married", "casado")
  expect status(tab) == "Side by side: Round 2 of 2 is tomorrow."

  start_next_day(tab)
  expect prompts(tab) == ["married", "tired"]
  check(tab, "married", "casado")
  answer(tab, "tired", "cansado")
  expect status(tab) == "Untangled: You untangled these on Mar 5."
}

test "giving up on one word of a pair still counts the other" {
  tab = confuse()
  for (prompt, typed) in [("married", "casado"), ("tired", "cansado")] {
    start_next_day(tab)
    answer(tab, prompt, typed)
  }

  start_next_day(tab)
  tab.type("Translation of married", "casado")
  tab.click("Show me")
  expect tab.texts(css(".tag")) == ["Here it is", "Right"]
  tab.click("Continue")
  expect prompts(tab) == ["tired"]
}

// Starts the first round side by side of the list's first two words. She has confused the `asked`
// one with the other, and any further word isn't due.
fn first_round(lines: Str, asked: Int = 0) -> BrowserTab {
  var deck = deck_of(lines)
  bring_side_by_side(edit deck, asked, 1 - asked, first_day)
  for card in copy deck.cards[2..] { _ = deck.answer(card.id, card.answer, first_day - 1) }
  tab = open_deck(deck)
  tab.click("Start")
  tab
}

const tired_and_married = "tired = cansado / agotado\nmarried = casado / desposado\nsad = triste"

// Each card's verdict, and when it returns.
fn press(button: Str, tab: BrowserTab, tired: Str, married: Str) -> List<Text> {
  tab.type("Translation of tired", tired)
  tab.type("Translation of married", married)
  tab.click(button)
  tab.texts(css(".tag, .returns")).chunks(2).map(it => it.join(" | "))
}

const given_up: Text = "Here it is | Comes back today"

test "Show me keeps the word that she knew, whatever she put for the other" {
  tab = first_round(tired_and_married)
  expect press("Show me", tab, each("", "?", "can"), "casado")
    == [given_up, "Right | Due again in 6 days"]

  tab.click("Continue")
  expect prompts(tab) == ["tired"] and tab.is_visible("1 to go")
}

test "Show me gives up on both words if neither is right, and on neither if both are" {
  (tired, married, tag) = each(("can", "cas", "Here it is"), ("cansado", "casado", "Right"))
  tab = first_round(tired_and_married)
  _ = press("Show me", tab, tired, married)
  expect tab.texts(css(".tag")) == [tag, tag]
}

// Each kind of answer, for either word. `checked` is its verdict under Check.
table Try | tired: Str   | married: Str | checked: Str          | is_right: Bool {
  right   | "¡Cansado!"  | "casado"     | "Right"               | true
  synonym | "agotado"    | "desposado"  | "A valid synonym"     | true
  accent  | "cansádo"    | "casádo"     | "Mind the accent"     | false
  typo    | "agotdo"     | "desposdo"   | "Just a typo"         | false
  mix_up  | "casado"     | "triste"     | "That's another card" | false
  article | "el cansado" | "el casado"  | "Mind the first word" | false
  wrong   | "can"        | "cas"        | "Not this time"       | false
  unknown | "?"          | "?"          | "Here it is"          | false
  empty   | ""           | " "          | "Here it is"          | false
}

test "Show me counts each right answer of a pair, and beside an empty field it counts any" {
  set_time_limit(120s)
  (first, second) = (Try.all[each(0..Try.all.size)], Try.all[each(0..Try.all.size)])
  tab = first_round(tired_and_married)
  _ = press("Show me", tab, first.tired, second.married)
  has_empty_field = first == :empty or second == :empty
  counted = [first, second].map(it => if it.is_right or has_empty_field { it } else { Try.unknown })
  expect tab.texts(css(".tag")) == counted.map(it => "{it.checked}")

  // What's saved is just what Check saves, with a "?" for each answer that isn't right.
  if not has_empty_field {
    saved = tab.stored(:local, "vocabulary")
    tab.close()
    checked = first_round(tired_and_married)
    _ = press("Check", checked, counted[0].tired, counted[1].married)
    expect saved == checked.stored(:local, "vocabulary")
  }
}

test "overruling the second answer of a pair leaves the first one missed" {
  tab = first_round("big = grande\nlarge = amplio")
  check(tab, "big", "alto")
  check(tab, "large", "ancho")
  tab.click(css("#verdicts > :last-child button"))
  expect tab.texts(css(".tag")) == ["Not this time", "A valid synonym"]
  tab.reload()
  expect prompts(tab) == ["big"] and tab.is_visible("1 to go")
}

test "an accent key types into whichever of the two fields she's in" {
  tab = first_round("dad = papá\npotato = papa", asked: 1)
  check(tab, "potato", "papa")
  tab.type("Translation of dad", "pap")
  tab.click("á")
  tab.click("Check")
  expect tab.count(css(`[data-grade="right"]`)) == 2
}

test "a dismissed pair is no longer kept apart" {
  tab = confuse()
  tab.click("Mix-ups")
  tab.click("Dismiss tired and married")
  expect tab.count(css(".empty")) == 1
  tab.visit("/practice")
  expect prompts(tab) == ["married"]
}

test "a pair's round waits while one of its words is kept from a third" {
  var deck = deck_of("dog = perro\nbut = pero\npear = pera")
  for typed in ["pero", "perro"] { _ = deck.answer(0, typed, first_day - 3) }
  _ = deck.answer(1, "pero", first_day - 2)
  _ = deck.answer(0, "perro", first_day - 1)
  expect status(open_deck(deck)) == "Side by side: Round 1 of 2 is today."

  _ = deck.answer(2, "pero", first_day)
  tab = open_deck(deck, "/mix-ups")
  expect tab.texts(css(".pairs > :last-child :is(.side .muted, .outlook)"))
    == ["dog", "but", "This pair is waiting for one of its words."]
}

test "every pair is shown, with the latest first, even if they share a word" {
  var deck = deck_of("dog = perro\nbut = pero\npear = pera")
  _ = deck.answer(0, "pero", first_day - 3)
  _ = deck.answer(0, "pera", first_day - 2)
  _ = deck.answer(1, "pera", first_day - 1)
  tab = open_deck(deck, "/mix-ups")
  expect tab.texts(css(".side .muted")) == ["but", "pear", "dog", "pear", "dog", "but"]
}

test "the keyboard alone can put an accent in either field of a pair" {
  tab = first_round("dad = papá\npotato = papa", asked: 1)

  // Each field is left in the direction that doesn't pass through the other.
  (prompt, key) = each(("potato", "shift+tab"), ("dad", "tab"))
  tab.type("Translation of {prompt}", "pap")
  tab.press(key)
  expect tab.is_focused("á")
  tab.press("enter")
  expect tab.value("Translation of {prompt}") == "papá"
    and tab.is_focused("Translation of {prompt}")
}
