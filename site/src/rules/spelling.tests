import ./card { Card }
import ./judge { Verdict, judge }
import ./judging { Slips, cards, misspell, verdict_alone, verdict_in_deck }

expect tidy("  el \u{a0} Cafe\u{301} ") == "el Café"
expect loose_key("¿Qué tal?") == "qué tal"
expect loose_key("L’eau !") == "l'eau"

test "spacing, capitals and punctuation don't matter" {
  expect verdict_in_deck("the car", "  El  Coche. ") == :right
  expect verdict_in_deck("the car", "El carro") == :synonym
}

test "punctuation doesn't matter in other scripts either" {
  (typed, answer): (Text, Text) = each(
    ("你好吗", "你好吗？"),
    ("はいそうです", "はい、そうです。"),
    ("كيف حالك", "كيف حالك؟"),
    ("τι κάνεις;", "τι κάνεις"),
    ("नमस्ते", "नमस्ते।"),
  )

  expect verdict_alone(typed, [answer]) == :right
  expect verdict_alone("？", [answer]) == :blank
}

test "spacing, punctuation and an accent's encoding don't hide another card's answer" {
  expect verdict_in_deck("food", " essen ") == :mix_up(6)
  expect verdict_in_deck("potato", "papa\u{301}") == :mix_up(3)
  expect verdict_in_deck("dad", "Papa!") == :mix_up(4)
}

test "a zero-width space that was pasted with a word doesn't hide it" {
  but = Card { id: 1, prompt: "but", answer: "\u{200b}pero\u{200b}" }
  expect judge("pero", cards[0], [but]) == :mix_up(1)
  expect judge("pero", but, []) == :right
}

// A soft hyphen, a zero-width space, joiners, marks of direction and a byte order mark.
const invisibles: List<Text> = [
  "\u{ad}",
  "\u{200b}",
  "\u{200d}",
  "\u{2060}",
  "\u{200e}",
  "\u{202b}",
  "\u{2069}",
  "\u{feff}",
]

fn with_invisibles(word: Str, hidden: [(u8, u8)]) -> Text {
  var letters = word.chars.list().map(letter => "{letter}")
  for (place, kind) in hidden {
    letters.insert(place % (letters.size + 1), invisibles[kind % invisibles.size])
  }

  letters.join("")
}

test "what she can't see never changes a grade, or which card is named" (hidden: List<(u8, u8)>) {
  pasted = cards.map(card => Card {
    ..card,
    answer: with_invisibles(card.answer, hidden),
    synonyms: card.synonyms.map(synonym => with_invisibles(synonym, hidden)),
  })

  for typed in cards.flat_map(card => card.answers()) + ["Perro!", "el cohce", "la coche", "péro"] {
    for i, card in cards {
      plain = judge(typed, card, cards)
      for got in [
        judge(typed, pasted[i], pasted),
        judge(with_invisibles(typed, hidden), card, cards),
      ] {
        expect got.grade() == plain.grade()
        if plain is :mix_up(_) { expect got == plain }
      }
    }
  }
}

table Dots | text: Str {
  space    | " "
  two      | ".."
  three    | "..."
  five     | "....."
  ellipsis | "…"
  doubled  | "……"
  mixed    | ".…"
  spaced   | " ... "
  before   | "… "
  after    | " ..."
  hidden   | ".\u{200b}."
}

// Each has a _ where dots may stand between its words.
const frames: List<Text> = [
  "ne_pas", "o_o", "entweder_oder", "ni_ni_ni", "¿no_nada?", "n'_jamais", "sowohl_(als) auch",
  "и_и", "因为_所以", "de 1_10",
]

test "an answer is graded the same with dots between its words as with a space" (
  on_card: Dots,
  in_answer: Dots,
  slips: Slips,
) {
  for frame in frames {
    (answer, spaced) = (frame.replace("_", on_card.text), frame.replace("_", " "))
    expect verdict_alone(frame.replace("_", in_answer.text), [answer]) == :right
    for typed in [misspell(spaced, slips), frame.replace("_", ""), frame.replace("_", ".")] {
      expect verdict_alone(typed, [answer]).grade() == verdict_alone(typed, [spaced]).grade()
    }
  }
}

test "dots that aren't between two words add no space" (dots: Dots) {
  if dots.text.has(' ') { return }
  for frame in ["_y", "pues_", "¿_qué_?", "«bueno_»", "\"_y\"", "ne [_] pas", "si_, no"] {
    (with_dots, without) = (frame.replace("_", dots.text), frame.replace("_", ""))
    expect verdict_alone(without, [with_dots]) == :right
    expect verdict_alone(with_dots, [without]) == :right
  }
}

// The longer ligatures come first, so that they get a turn.
const shapes: List<(Text, Text)> = [
  ("ffi", "\u{fb03}"), ("ffl", "\u{fb04}"), ("ff", "\u{fb00}"), ("fi", "\u{fb01}"),
  ("fl", "\u{fb02}"), ("st", "\u{fb05}"), ("st", "\u{fb06}"),
  ("-", "\u{2010}"), ("-", "\u{2011}"), ("'", "’"),
]

// Each bit of `chosen` is for one of the shapes.
fn reshaped(word: Str, chosen: Int) -> Text {
  var text: Text = word
  for bit, (plain, shape) in shapes {
    if (chosen >> bit) % 2 == 1 { text = text.replace(plain, shape) }
  }

  text
}

fn without_meant(verdict: Verdict) -> Verdict {
  match verdict {
    :accent(_) => :accent("")
    :typo(_) => :typo("")
    :article(_) => :article("")
    else => verdict
  }
}

test "a character's shape never changes a verdict" (on_cards: u16, in_answer: u16, slips: Slips) {
  words = [
    "l'office", "l'office", "souffler", "siffler", "la flor (f.)", "fin", "effet", "c'est-à-dire",
    "c'est-à-dire", "Stift", "stift",
  ]

  plain = List.filled_by(words.size, id => Card { id, prompt: "{id}", answer: words[id] })
  pasted = plain.map(it => Card { ..it, answer: reshaped(it.answer, Int(on_cards) * (it.id + 1)) })
  for i, card in plain {
    for typed in [card.answer, misspell(card.answer, slips), words[(i + 1) % words.size]] {
      expect without_meant(judge(reshaped(typed, in_answer), pasted[i], pasted))
        == without_meant(judge(typed, card, plain))
    }
  }
}

test "each shape is right for its letters, either way round" {
  for (plain, shape) in shapes {
    expect verdict_alone("a{plain}e", ["a{shape}e"]) == :right
    expect verdict_alone("a{shape}e", ["a{plain}e"]) == :right
  }
}

expect verdict_alone("fí", ["\u{fb01}\u{301}"]) == :right
expect verdict_alone("Strasse", ["Straße"]) == :accent("Straße")
