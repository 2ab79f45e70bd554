// Which letters are marked in a mix-up, in the feedback and under Mix-ups.
import test_tabs { css }
import ./steps { first_try }

with test_tabs

test "a part doesn't hide the letters that she mixed up" {
  (lines, typed, shown, in_feedback, in_list): (Text, Text, Text, Text, Text) = each(
    ("dog = perro (m.)\nbut = pero (conj.)", "pero", "perro (m.)", "r", "r"),
    (
      "to remember = acordarse (de)\nto go to bed = acostarse",
      "acostarse",
      "acordarse (de)",
      "rd",
      "rdst",
    ),
  )

  tab = first_try(lines, typed)
  expect tab.texts(css(".tag, .solution")) == ["That's another card", shown]
  expect tab.texts(css("mark")).join("") == in_feedback
  tab.visit("/mix-ups")
  expect tab.texts(css("mark")).join("") == in_list
}

// The marks in the feedback, and then those of each word under Mix-ups.
fn marks_of(word: Str, other: Str, typed: Str) -> List<Text> {
  tab = first_try("asked = {word}\nother = {other}", typed)
  expect tab.texts(css(".tag, .solution")) == ["That's another card", word]
  in_feedback = tab.texts(css("mark")).join("|")
  tab.visit("/mix-ups")
  expect tab.texts(css(".spelling")) == [word, other]
  in_list = ["first", "last"].map(it => tab.texts(css(".side:{it}-child mark")).join("|"))
  tab.close()
  [in_feedback] + in_list
}

// Each has a _ for the word. The parts are in capitals, so a mark in one can't pass for another.
const frames: List<Text> = ["_", "_ (DAR)", "(OST) _", "_(A)", "(A) _ (O) (RS)"]

test "words that differ outside their parts are marked as they are without them" {
  set_time_limit(120s)
  (word, other) = each(("casa", "caso"), ("acordarse", "acostarse"), ("gato", "perro"))
  expected = marks_of(word, other, other)
  framed = frames[each(0..frames.size)].replace("_", word)
  for frame in frames {
    // She may type the other word's parts too, with or without their brackets.
    written = frame.replace("_", other)
    for typed in Set.of([other, written, written.replace("(", "").replace(")", "")]) {
      expect (written, typed, marks_of(framed, written, typed)) == (written, typed, expected)
    }
  }
}

test "that holds beside punctuation too, and if she misspells the other word" {
  (word, other, typed, expected): (Text, Text, Text, Text) = each(
    ("¿(y) qué tal (estás)?", "¿qué mal?", "¿qué mal?", "t t m"),
    ("tener (muchas) ganas", "tener canas", "tener canas", "g g c"),
    ("acordarse", "acostarse", "acostrse", "d|a|r r|d s|t"),
    ("acordarse (de)", "acostarse (a)", "acostrse", "d|a|r r|d s|t"),
    ("acordarse", "acostarse (dar)", "acostarsa dar", "r|d r|d s|t"),
  )

  expect marks_of(word, other, typed).join(" ") == expected
}

test "words that differ only in their parts are marked there" {
  expect marks_of("pensar (en)", "pensar (de)", "pensar (de)") == ["n", "n", "d"]
}
