// Spellings that count as the same: characters that only look different, and dots between words.
import test_tabs { css, open_tab }
import ./steps { check, choose_file, first_try, open_with, verdict }

with test_tabs

// The page wrote this when these characters still counted as others.
const old_backup: Text = `{"cards":[{"id":0,"prompt":"the building","answer":"el ediﬁcio",`
  + `"synonyms":[]},{"id":1,"prompt":"perhaps","answer":"peut‑être","synonyms":[]}],`
  + `"mix_ups":{"pairs":[]},"lessons":{"card_ids":[]},"budget":{"week":[10,10,10,10,10,10,10]},`
  + `"diary":{"day":0,"answers":[],"extra_minutes":0},"next_id":2}`

test "a saved card's ligature or hyphen needn't be typed, and stays as it was written" {
  tab = open_tab("/")
  choose_file(tab, old_backup)
  tab.click("Start")
  check(tab, "the building", "el edificio")
  expect tab.texts(css(".tag, .solution")) == ["Right", "el edi\u{fb01}cio"]
  tab.click("Continue")

  (typed, tag): (Text, Text) = each(("peut-être", "Right"), ("peut-etre", "Mind the accent"))
  check(tab, "perhaps", typed)
  expect tab.texts(css(".tag, .solution")) == [tag, "peut\u{2011}être"]
}

test "an apostrophe's shape doesn't tell two cards apart" {
  typed = each("s’il vous plaît", "s'il vous plaît")
  tab = open_with("please = s’il vous plaît\nif you please = s'il vous plaît")
  tab.click("Start")
  for prompt in ["please", "if you please"] {
    check(tab, prompt, typed)
    expect tab.texts(css(".tag")) == ["Right"]
    tab.click("Continue")
  }

  tab.visit("/mix-ups")
  expect tab.count(css(".empty")) == 1
}

test "œ is still a letter of its own" {
  tab = first_try("the heart = le cœur", "le coeur")
  expect tab.texts(css(".tag")) == ["Mind the accent"]
}

test "a shape is never marked as a slip, and gets no accent key" {
  (word, typed, marks): (Text, Text, List<Text>) = each(
    ("el edi\u{fb01}cio", "el edificia", ["o", "a"]),
    ("el edificio", "el edi\u{fb01}cia", ["o", "a"]),
    ("el edi\u{fb01}cio", "el ediicio", ["\u{fb01}"]),
    ("l’arc\u{2011}en\u{2010}ciel", "l'arc-en-cial", ["e", "a"]),
  )

  tab = open_with("word = {word}\nyear = el año")
  tab.click("Start")
  expect tab.texts(css(".keys button")) == ["ñ"]
  check(tab, "word", typed)
  expect tab.texts(css("mark")) == marks
}

test "dots between two words count as a space" {
  (answer, typed, expected): (Text, Text, Text) = each(
    ("ne...pas", "ne pas", "Right | ne...pas | Due again in 3 days"),
    ("ne...pas", "ne ... pas", "Right | ne...pas | Due again in 3 days"),
    ("ne...pas", "ne…pas", "Right | ne...pas | Due again in 3 days"),
    ("ne...pas", "ne...pas", "Right | ne...pas | Due again in 3 days"),
    ("ne...pas", "nepas", "Just a typo | ne...pas | Due again tomorrow"),
    ("ne ... pas", "ne...pas", "Right | ne ... pas | Due again in 3 days"),
    ("o...o", "o o", "Right | o...o | Due again in 3 days"),
    ("ni…ni", "ni ni", "Right | ni…ni | Due again in 3 days"),
    ("z.B.", "zB", "Right | z.B. | Due again in 3 days"),
  )

  expect verdict(first_try("not = {answer}", typed)) == expected
}

test "dots still tell two cards apart" {
  expect verdict(first_try("not = ne...pas\nnot to = ne pas", "ne pas"))
    == "That's another card | ne...pas | Comes back today"
}

test "a ligature or dots count the same in an answer that has a part" {
  (line, typed, tag, marks): (Text, Text, Text, List<Text>) = each(
    ("office = la o\u{fb01}cina (f.)", "la oficna", "Just a typo", ["i"]),
    ("office = la o\u{fb01}cina (f.)", "el oficina", "Mind the first word", ["e"]),
    ("neither = ni…ni (tampoco)", "ni ni", "Right", []),
  )

  tab = first_try(line, typed)
  expect tab.texts(css(".tag")) == [tag] and tab.texts(css("mark")) == marks
}
