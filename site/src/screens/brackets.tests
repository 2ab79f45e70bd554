// Answers that have a part in brackets, from pasting them to a backup.
import test_tabs { BrowserTab, css, open_tab, role }
import ../rules/deck { Deck }
import ./steps { check, choose_file, first_day, first_try, open_with, prompts, verdict }

with test_tabs

table Outcome | title: Str        | returns: Str {
  right       | "Right"           | "Due again in 3 days"
  synonym     | "A valid synonym" | "Due again in 3 days"
  typo        | "Just a typo"     | "Due again tomorrow"
  accent      | "Mind the accent" | "Due again tomorrow"
  miss        | "Not this time"   | "Comes back today"
}

// The verdict of a new card, with the answer that's shown.
fn Outcome.showing(self, answer: Str) -> Text { "{@title} | {answer} | {@returns}" }

fn words_shown(tab: BrowserTab) -> List<Text> { tab.texts(css(".solution, .others, .typed")) }

test "a part may be left out or typed, and the feedback has the answer as written" {
  tab = first_try(
    "to remember = acordarse (de)",
    each("acordarse", "Acordarse de", "acordarse (de)"),
  )
  expect verdict(tab) == Outcome.right.showing("acordarse (de)")
    and words_shown(tab) == ["acordarse (de)"]
}

test "answers are judged against the forms" {
  (answer, typed, expected): (Text, Text, Outcome) = each(
    ("acordarse (de)", "acordrse", :typo),
    ("acordarse (de)", "acordrse de", :typo),
    ("acordarse (de)", "acordarse a", :miss),
    ("acordarse (de)", "de", :miss),
    ("lavar(se)", "lavar", :right),
    ("lavar(se)", "lavarse", :right),
    ("la lección (f.)", "la lección", :right),
    ("la lección (f.)", "la leccion", :accent),
    ("la lección (f.)", "f", :miss),
    ("(sich) freuen (auf)", "freuen", :right),
    ("(sich) freuen (auf)", "sich freuen", :right),
    ("(sich) freuen (auf)", "freuen auf", :right),
    ("(sich) freuen (auf)", "sich freuen auf", :right),
    ("(sich) freuen (auf)", "sich freuen an", :miss),
    ("(sich) freuen (auf)", "sich auf", :miss),
  )

  expect verdict(first_try("word = {answer}", typed)) == expected.showing(answer)
}

test "a synonym has forms too, which are never listed" {
  (typed, expected, answer, other): (Text, Outcome, Text, Text) = each(
    ("subir", :right, "subir (a)", "montar (en)"),
    ("subir a", :right, "subir (a)", "montar (en)"),
    ("montar", :synonym, "montar (en)", "subir (a)"),
    ("montar en", :synonym, "montar (en)", "subir (a)"),
  )

  tab = first_try("to get on = subir (a) / montar (en)", typed)
  expect verdict(tab) == expected.showing(answer) and words_shown(tab) == [answer, "or {other}"]
  tab.visit("/words")
  expect tab.texts(css("tbody .word")) == ["subir (a) / montar (en)"]
}

test "brackets that make no part have to be typed" {
  (answer, typed, expected): (Text, Text, Outcome) = each(
    ("(nada)", "(nada)", :right),
    ("(nada)", "nada", :miss),
    ("sonrisa (f", "sonrisa", :miss),
    ("casa (de (la) playa)", "casa", :miss),
    ("hablar (a) (de) (con) (por)", "hablar", :miss),
    ("mano [f.]", "mano", :miss),
  )

  expect verdict(first_try("word = {answer}", typed)) == expected.showing(answer)
}

test "a slip is marked in the nearest form, and a part that's left out isn't marked" {
  tab = first_try("to remember = acordarse (de)", "acordrse")
  expect words_shown(tab) == ["acordarse (de)", "You typed acordrse for acordarse"]
  expect tab.texts(css("mark")) == ["a"]
}

test "a miss shows only answers as they're written" {
  (typed, said): (Text, Text) = each(
    ("mano", "You typed mano"),
    ("lavarse", "You typed lavarse, which means “to wash”."),
    ("lavarze", "You typed lavarze. That looks like lavar(se), which means “to wash”."),
  )

  tab = first_try("the hand = la mano (f.)\nto wash = lavar(se)", typed)
  expect words_shown(tab) == ["la mano (f.)", said]
}

// The page wrote this before it had parts. The word was known at first sight on February 26.
const old_backup: Text = `{"cards":[{"id":0,"prompt":"to remember","answer":"acordarse (de)",`
  + `"synonyms":[],"memory":{"seen":20875,"strength":3,"wait":3,"lapses":0,"had_typo":false}}],`
  + `"mix_ups":{"pairs":[]},"lessons":{"card_ids":[]},"budget":{"week":[10,10,10,10,10,10,10]},`
  + `"diary":{"day":20875,"answers":[{"card_id":0,"verdict":"right","turns":3}],`
  + `"extra_minutes":0},"next_id":1}`

test "a card from an older backup has its forms, and keeps its brackets and its progress" {
  tab = open_tab("/")
  choose_file(tab, old_backup)
  tab.click("Start")
  check(tab, "to remember", "acordarse")
  expect verdict(tab) == "Right | acordarse (de) | Due again in 8 days"

  tab.visit("/words")
  tab.click("Edit to remember")
  tab.type(role(:field, "You see"), "to recall")
  tab.click("Save")
  tab.reload()
  tab.click("Edit to recall")
  expect tab.value(role(:field, "You type")) == "acordarse (de)"
  tab.click("Cancel")
  tab.click("Save a backup")
  saved = Deck.from_backup(tab.downloads()[0].body.utf8_lossy()) else panic("it's a backup")
  expect saved.cards.map(card => card.answers()) == [["acordarse (de)"]]
  expect saved.cards[0].memory?.due() == first_day + 8
}

test "the hint says that a part is optional, and pasting a form adds no synonym" {
  tab = open_with("to remember = acordarse (de)\nto wash = lavar")
  tab.visit("/words/add")
  expect tab.has_text(css("textarea + small"), "a part in brackets is optional")
  tab.type("Word pairs", "to remember = acordarse\nto wash = lavar(se)")
  expect tab.texts(css(".preview .badge")) == ["already there", "adds a synonym"]
}

test "a slash in a part divides nothing, and a prompt keeps its brackets" {
  tab = open_tab("/")
  tab.type("Word pairs", "student (at college) = estudiante (m/f)")
  expect tab.texts(css(".preview li span")) == ["student (at college)", "estudiante (m/f)"]
  tab.click("Add 1 word")
  tab.click("Start")
  (typed, expected): (Text, Outcome) = each(("estudiante", :right), ("f)", :miss))
  check(tab, "student (at college)", typed)
  expect verdict(tab) == expected.showing("estudiante (m/f)")
}

test "an ending is read before a part" {
  (typed, expected, shown): (Text, Outcome, Text) = each(
    ("cansado", :right, "cansado (adj.)"),
    ("cansado/a", :synonym, "cansado/a (adj.)"),
    ("a", :miss, "cansado (adj.)"),
  )

  expect verdict(first_try("tired = cansado/a (adj.)", typed)) == expected.showing(shown)
}

test "a correction is read as a pasted answer is" {
  tab = open_with("to think = pensar")
  tab.visit("/words")
  tab.click("Edit to think")
  tab.type(role(:field, "You type"), "pensar (en/de); creer (que)")
  tab.click("Save")
  expect tab.texts(css("tbody .word")) == ["pensar (en/de) / creer (que)"]
  tab.visit("/practice")
  (typed, expected): (Text, Outcome) = each(("pensar", :right), ("pensar en", :miss))
  check(tab, "to think", typed)
  expect verdict(tab) == expected.showing("pensar (en/de)")
}

test "a part that has a sign in it may be left out too" {
  (line, typed, answer): (Text, Text, Text) = each(
    ("to go – gehen (ging - gegangen)", "gehen", "gehen (ging - gegangen)"),
    ("hand, la mano (pl.: manos)", "la mano", "la mano (pl.: manos)"),
  )

  expect verdict(first_try(line, typed)) == Outcome.right.showing(answer)
}

const to_think = "a)\tto think – pensar (en; de) / creer (que)"

test "a line may have a bullet, a dash, a semicolon in a part and a synonym, all at once" {
  (typed, expected, shown): (Text, Outcome, Text) = each(
    ("pensar", :right, "pensar (en; de)"),
    ("creer", :synonym, "creer (que)"),
    ("creer que", :synonym, "creer (que)"),
    ("creer de", :miss, "pensar (en; de)"),
  )

  tab = first_try(to_think, typed)
  expect prompts(tab) == ["to think"] and verdict(tab) == expected.showing(shown)
}

test "a slip in a synonym is marked in that synonym's nearest form" {
  tab = first_try(to_think, "crer que")
  expect verdict(tab) == Outcome.typo.showing("creer (que)")
  expect tab.texts(css(".typed")) == ["You typed crer que for creer que"]
  expect tab.texts(css("mark")) == ["e"]
}
