import ./slips { slips_between }

const cards: List<Card> = [
  Card { id: 0, prompt: "dog", answer: "perro" },
  Card { id: 1, prompt: "but", answer: "pero" },
  Card { id: 2, prompt: "the car", answer: "el coche", synonyms: ["el carro"] },
  Card { id: 3, prompt: "dad", answer: "papá" },
  Card { id: 4, prompt: "potato", answer: "patata", synonyms: ["papa"] },
  Card { id: 5, prompt: "food", answer: "Essen" },
  Card { id: 6, prompt: "to eat", answer: "essen" },
]

fn verdict(prompt: Str, typed: Str) -> Verdict {
  judge(typed, cards.first_where(card => card.prompt == prompt) else panic("no such card"), cards)
}

test "spacing, capitals and punctuation don't matter" {
  expect verdict("the car", "  El  Coche. ") == :right
  expect verdict("the car", "El carro") == :synonym
}

test "a near miss is a typo, of whichever answer it's near" {
  expect verdict("the car", "el cohce") == :typo("el coche")
  expect verdict("the car", "el caro") == :typo("el carro")
}

test "the same slip is a mix-up once it's another card's answer" {
  expect judge("pero", cards[0], []) == :typo("perro")
  expect verdict("dog", "pero") == :mix_up(1)
  expect verdict("dog", "Pero!") == :mix_up(1)
}

test "a missing accent is forgiven, unless that spells another card's synonym" {
  expect judge("papa", cards[3], []) == :accent("papá")
  expect verdict("dad", "papa") == :mix_up(4)
}

test "a capital counts where it tells two cards apart" {
  expect verdict("food", "essen") == :mix_up(6)
  expect verdict("food", "ESSEN") == :right
}

test "another card's answer is a mix-up even if it's misspelled, or lacks its article" {
  expect verdict("dog", "patatta") == :mix_up(4)
  expect verdict("dog", "péro") == :mix_up(1)
  expect verdict("dog", "coche") == :mix_up(2)
}

test "a misspelling that's as near to another card isn't forgiven" {
  expect verdict("dog", "perto") == :wrong
}

test "other misses" {
  expect verdict("the car", "la coche") == :article("el coche")
  expect verdict("the car", "carro") == :article("el carro")
  expect verdict("the car", "la bicicleta") == :wrong
  expect verdict("the car", " ? ") == :blank
}

test "a missing apostrophe isn't forgiven if another card is as near, or matches" {
  soul = Card { id: 0, prompt: "the soul", answer: "l'âme" }
  expect judge("lâme", soul, []) == :typo("l'âme")
  expect judge("lâme", soul, [Card { id: 1, prompt: "lady", answer: "dame" }]) == :wrong
  expect judge("lame", soul, [Card { id: 1, prompt: "blade", answer: "lame" }]) == :mix_up(1)
}

test "an answer that's only an article allows no slips" {
  expect verdict_alone("unos", ["unas"]) == :wrong
}

test "a slip that's only near the article is still forgiven" {
  expect verdict_alone("l' eau", ["l'eau"]) == :typo("l'eau")
  expect verdict_alone("l´école", ["l'école"]) == :typo("l'école")
  expect verdict_alone("lordinatuer", ["L’ordinateur"]) == :typo("L’ordinateur")
  expect verdict_alone("po r favor", ["por favor"]) == :typo("por favor")
  expect verdict_alone("c omputador", ["computador"]) == :typo("computador")
  expect verdict_alone("oestudante", ["a estudante", "o estudante"]) == :typo("o estudante")
  expect verdict_alone("a bientôt", ["à bientôt"]) == :accent("à bientôt")
}

// Each is written as it stands in front of a word, and the first is no article at all.
const openings: List<Text> = [
  "", "o ", "a ", "os ", "el ", "la ", "un ", "una ", "ein ", "l'", "un'",
  "eine ", "einen ", "einem ", "einer ", "eines ", "unos ", "unas ",
]

// These come with the slips that their length allows. Some begin as an article does.
const nouns: List<(Text, Int)> = [
  ("eau", 0),
  ("Frau", 1),
  ("elefante", 1),
  ("or blanc", 1),
  ("ordenador", 2),
  ("Entscheidung", 2),
  ("ar condicionado", 2),
]

fn verdict_alone(typed: Str, answers: [Text]) -> Verdict {
  judge(typed, Card { id: 0, prompt: "?", answer: answers[0], synonyms: answers[1..] }, [])
}

fn run_on(opening: Str) -> Str { opening.trim().trim_suffix("'") }

test "a wrong, missing or added article is a miss, whatever the word" {
  (noun, _) = nouns[each(0..nouns.size)]
  for right in openings {
    answers: List<Text> = ["{right}{noun}"]
    for wrong in openings.filter(it => it != right) {
      expect verdict_alone("{wrong}{noun}", answers) == :article(answers[0])
      expect verdict_alone("{wrong}{noun}x", answers) == :wrong
      if not right.is_empty() and run_on(wrong) != run_on(right) {
        expect verdict_alone("{run_on(wrong)}{noun}", answers).grade() == :missed
      }
    }
  }
}

test "a wrong article doesn't pass as a typo of the card's other answer" {
  for right in openings {
    for wrong in openings.filter(it => it != right) {
      answers: List<Text> = ["{right}profesor", "{wrong}profesora"]
      expect verdict_alone("{wrong}profesor", answers) == :article(answers[0])
      expect verdict_alone("{wrong}prfesor", answers) == :wrong
      expect verdict_alone("{wrong}prfesora", answers) == :typo(answers[1])
      expect verdict_alone("{wrong}profesorx", answers) == :typo(answers[1])
    }
  }
}

test "after the right article, only the word's own length earns it slips" {
  (noun, allowed) = nouns[each(0..nouns.size)]
  for opening in openings {
    answer = "{opening}{noun}"
    for count in 1..=3 {
      expected: Verdict = if count <= allowed { :typo(answer) } else { :wrong }
      expect verdict_alone(answer + "x".repeat(count), [answer]) == expected
    }
  }
}

test "leaving out only the space or apostrophe after an article is a typo" {
  (noun, _) = nouns[each(0..nouns.size)]
  for opening in openings[1..] {
    answer = "{opening}{noun}"
    expect verdict_alone("{run_on(opening)}{noun}", [answer]) == :typo(answer)
  }
}

test "a letter in place of the space is a typo, unless it makes another article" {
  expect verdict_alone("uneepomme", ["une pomme"]) == :typo("une pomme")
  expect verdict_alone("dieaKirche", ["die Kirche"]) == :typo("die Kirche")
  expect verdict_alone("lascasa", ["la casa"]) == :wrong
  expect verdict_alone("eineMann", ["ein Mann"]) == :wrong
}

test "a slip in a phrase's short word is a miss, unless the words no longer line up" {
  potato: Text = "la pomme de terre"
  expect verdict_alone("la pomme d terre", [potato]) == :wrong
  expect verdict_alone("la pomme du terre", [potato]) == :wrong
  expect verdict_alone("café cin leche", ["café con leche"]) == :wrong
  expect verdict_alone("café avek sucre", ["café avec sucre"]) == :typo("café avec sucre")
  expect verdict_alone("la pomme dé terre", [potato]) == :accent(potato)
  expect verdict_alone("la pomme dterre", [potato]) == :typo(potato)
}

test "spacing, punctuation and an accent's encoding don't hide another card's answer" {
  expect verdict("food", " essen ") == :mix_up(6)
  expect verdict("potato", "papa\u{301}") == :mix_up(3)
  expect verdict("dad", "Papa!") == :mix_up(4)
}

test "another card's word without its article is nearer than a typo" {
  night = Card { id: 9, prompt: "night", answer: "noche" }
  expect judge("coche", night, []) == :typo("noche")
  expect judge("coche", night, cards) == :mix_up(2)
}

test "a slip is put down to the nearest of the card's answers" {
  expect verdict_alone("pelicula", ["películas", "película"]) == :accent("película")
}

test "punctuation is no slip, and doesn't hide a wrong article" {
  expect verdict_alone("¿la vetana?", ["la ventana"]) == :typo("la ventana")
  expect verdict_alone("la vetana", ["¿la ventana?"]) == :typo("¿la ventana?")
  expect verdict_alone("la amigo!", ["el amigo", "la amiga"]) == :article("el amigo")
  expect verdict_alone("la amigo", ["el amigo!", "la amiga!"]) == :article("el amigo!")
}

test "a stray space and another slip don't give a word an article" {
  expect verdict_alone("co mputadr", ["computador"]) == :typo("computador")
}

test "a zero-width space that was pasted with a word doesn't hide it" {
  but = Card { id: 1, prompt: "but", answer: "\u{200b}pero\u{200b}" }
  expect judge("pero", cards[0], [but]) == :mix_up(1)
  expect judge("pero", but, []) == :right
}

// A soft hyphen, a zero-width space, joiners, marks of direction and a byte order mark.
const invisibles: List<Text> = [
  "\u{ad}",
  "\u{200b}",
  "\u{200d}",
  "\u{2060}",
  "\u{200e}",
  "\u{202b}",
  "\u{2069}",
  "\u{feff}",
]

fn with_invisibles(word: Str, hidden: [(u8, u8)]) -> Text {
  var letters = word.chars.list().map(letter => "{letter}")
  for (place, kind) in hidden {
    letters.insert(place % (letters.size + 1), invisibles[kind % invisibles.size])
  }

  letters.join("")
}

test "what she can't see never changes a grade, or which card is named" (hidden: List<(u8, u8)>) {
  pasted = cards.map(card => Card {
    ..card,
    answer: with_invisibles(card.answer, hidden),
    synonyms: card.synonyms.map(synonym => with_invisibles(synonym, hidden)),
  })

  for typed in cards.flat_map(card => card.answers()) + ["Perro!", "el cohce", "la coche", "péro"] {
    for i, card in cards {
      plain = judge(typed, card, cards)
      for got in [
        judge(typed, pasted[i], pasted),
        judge(with_invisibles(typed, hidden), card, cards),
      ] {
        expect got.grade() == plain.grade()
        if plain is :mix_up(_) { expect got == plain }
      }
    }
  }
}

test "a slip is still a slip if another card has the same answer" {
  fast = Card { id: 0, prompt: "fast", answer: "rápido" }
  quick = Card { id: 1, prompt: "quick", answer: "veloz", synonyms: ["rápido"] }
  expect judge("rapido", fast, [quick]) == :accent("rápido")
  expect judge("rápdio", quick, [fast]) == :typo("rápido")
}

type Slip = drop(u8) | add(u8) | accent(u8) | article(u8)
type Slips = List<Slip> where it.size <= 3

fn misspell(word: Str, slips: [Slip]) -> Text {
  var letters = word.chars.list().map(letter => "{letter}")
  for slip in slips {
    match slip {
      :drop(place) => letters[place % letters.size] = ""
      :add(place) => letters[place % letters.size] += "x"
      :accent(place) => letters[place % letters.size] += "\u{300}"
      :article(kind) => letters.insert(0, openings[kind % openings.size])
    }
  }

  letters.join("")
}

test "giving the asked card's answers to the other cards changes no verdict" (slips: Slips) {
  for asked in cards {
    sharing = cards.map(card => Card { ..card, synonyms: asked.answers() + card.synonyms })
    for answer in cards.flat_map(card => card.answers()) {
      typed = misspell(answer, slips)
      expect judge(typed, asked, sharing) == judge(typed, asked, cards)
    }
  }
}

test "a mix-up names the nearest card, and not the first that's near" {
  expect verdict("the car", "péro") == :mix_up(1)
}

test "no card is fewer slips away than the one that a mix-up names" (slips: Slips, first: u8) {
  deck = cards[first % cards.size..] + cards[..first % cards.size]
  asked = Card { id: 9, prompt: "the window", answer: "la ventana" }
  for answer in cards.flat_map(card => card.answers()) {
    typed = misspell(answer, slips)
    counts = cards.map(card => card.answers().filter_map(it => slips_between(typed, it)).min())
    fewest = counts.filter_map(count => count).min() else continue
    expect judge(typed, asked, deck) is :mix_up(id) and counts[id] == fewest
  }
}

test "punctuation doesn't matter in other scripts either" {
  (typed, answer): (Text, Text) = each(
    ("你好吗", "你好吗？"),
    ("はいそうです", "はい、そうです。"),
    ("كيف حالك", "كيف حالك؟"),
    ("τι κάνεις;", "τι κάνεις"),
    ("नमस्ते", "नमस्ते।"),
  )

  expect verdict_alone(typed, [answer]) == :right
  expect verdict_alone("？", [answer]) == :blank
}

test "a form of another card's answer is a mix-up, unless the asked card has it too" {
  wash = Card { id: 0, prompt: "to wash", answer: "lavar(se)" }
  carry = Card { id: 1, prompt: "to raise", answer: "levar" }
  expect judge("lavar", carry, []) == :typo("levar")
  expect judge("lavar", carry, [wash]) == :mix_up(0)
  expect judge("Lavarse!", carry, [wash]) == :mix_up(0)
  expect judge("lavarze", carry, [wash]) == :mix_up(0)
  expect judge("lovar", carry, [wash]) == :wrong

  clean = Card { id: 2, prompt: "to clean", answer: "lavar" }
  expect judge("lavar", wash, [clean]) == :right and judge("lavar", clean, [wash]) == :right
  expect judge("lavr", wash, [clean]) == :typo("lavar")
  expect judge("lavr", clean, [wash]) == :typo("lavar")
}

test "a capital tells two cards' forms apart" {
  food = Card { id: 0, prompt: "food", answer: "Essen (n.)" }
  eat = Card { id: 1, prompt: "to eat", answer: "essen (v.)" }
  expect judge("Essen", eat, [food]) == :mix_up(0) and judge("ESSEN", eat, [food]) == :right
}

test "a form of the main answer is right, even if it's a synonym too" {
  expect verdict_alone("acordarse", ["acordarse (de)", "acordarse"]) == :right
}

test "a form's own length earns it slips, and its article still counts" {
  expect verdict_alone("mas", ["mes(es)"]) == :wrong
  expect verdict_alone("mesez", ["mes(es)"]) == :typo("meses")
  expect verdict_alone("mano", ["la mano (f.)"]) == :article("la mano")
  expect verdict_alone("el mano", ["la mano (f.)"]) == :article("la mano")
  expect verdict_alone("agua", ["(el) agua"]) == :right
  expect verdict_alone("la agua", ["(el) agua"]).grade() == :missed
  expect verdict_alone("el agau", ["(el) agua"]) == :typo("el agua")
}

test "another short word in a part's place is a miss, however it's written" {
  (answer, typed): (Text, Text) = each(
    ("acordarse (de)", "acordarse d"),
    ("acordarse (de)", "Acordarse (a)."),
    ("acordarse (de)", "acordars a"),
    ("acordarse (algo)", "acordarse a"),
    ("la lección (f.)", "la lección (m.)"),
    ("acostumbrar(se)", "acostumbrar me"),
    ("acordar(se) (de)", "acordarse a"),
    ("erinnern (sich)", "erinnern ich"),
    ("(s')asseoir", "m'asseoir"),
    ("tener ganas (de) dormir", "tener ganas a dormir"),
  )

  expect verdict_alone(typed, [answer]) == :wrong
}

// A short first word counts as an article, so that miss has a name.
expect verdict_alone("ich freuen", ["(sich) freuen (auf)"]) == :article("freuen")

test "a short word in a part's place is no typo of a synonym, unless that has the word" {
  expect verdict_alone("acordarse a", ["acordarse (de)", "acordarse"]) == :wrong
  expect verdict_alone("acordrse a", ["acordarse (de)", "acordarse (a)"]) == :typo("acordarse a")
}

test "a slip that's only near a part is still forgiven" {
  (answer, typed, meant): (Text, Text, Text) = each(
    ("acordarse (de)", "acordarsede", "acordarse de"),
    ("acordarse (de)", "acordars e", "acordarse"),
    ("acordarse (de)", "acordarse (de", "acordarse (de)"),
    ("acordarse (algo)", "acordarse alog", "acordarse algo"),
    ("acostumbrar(se)", "acostumbrar se", "acostumbrarse"),
    ("lavar(se)", "lavarme", "lavarse"),
    ("hablar (a) (de)", "hablr de", "hablar de"),
    ("pensar (en) mi casa", "pensar mi csa", "pensar mi casa"),
  )

  expect verdict_alone(typed, [answer]) == :typo(meant)
  expect verdict_alone("acordarse dé", ["acordarse (de)"]) == :accent("acordarse de")
}

const short_words: List<Text> = ["a", "y", "de", "da", "en", "con", "des"]

test "no short word passes for another, wherever the part is" {
  (before, after): (Text, Text) = each(
    ("", " acostumbrarse"),
    ("acostumbrarse ", ""),
    ("tener ganas ", " dormir"),
    ("¿te acuerdas ", "?"),
  )

  for part in short_words {
    answers: List<Text> = ["{before}({part}){after}"]
    for word in short_words {
      expected: Grade = if word == part { :right } else { :missed }
      expect verdict_alone("{before}{word}{after}", answers).grade() == expected
      expect verdict_alone("{before}({word}){after}", answers).grade() == expected
    }
  }
}

test "leaving out a part beside punctuation is right, even if that spells another card" {
  long = Card { id: 0, prompt: "how are you?", answer: "¿qué tal (estás)?" }
  short = Card { id: 1, prompt: "how's it going?", answer: each("¿qué tal?", "¿qué tal ?") }
  expect judge(short.answer, long, [short]) == :right
  expect judge("que tal", long, [short]) == :accent("¿qué tal?")
}

test "a slip is still a slip if another card has the same answer and a part" {
  long = Card { id: 0, prompt: "how are you?", answer: "¿qué tal (estás)?" }
  short = Card { id: 1, prompt: "how's it going?", answer: "¿qué tal?" }
  expect judge("que tal", short, [long]) == :accent("¿qué tal?")
}

table Dots | text: Str {
  space    | " "
  two      | ".."
  three    | "..."
  five     | "....."
  ellipsis | "…"
  doubled  | "……"
  mixed    | ".…"
  spaced   | " ... "
  before   | "… "
  after    | " ..."
  hidden   | ".\u{200b}."
}

// Each has a _ where dots may stand between its words.
const frames: List<Text> = [
  "ne_pas", "o_o", "entweder_oder", "ni_ni_ni", "¿no_nada?", "n'_jamais", "sowohl_(als) auch",
  "и_и", "因为_所以", "de 1_10",
]

test "an answer is graded the same with dots between its words as with a space" (
  on_card: Dots,
  in_answer: Dots,
  slips: Slips,
) {
  for frame in frames {
    (answer, spaced) = (frame.replace("_", on_card.text), frame.replace("_", " "))
    expect verdict_alone(frame.replace("_", in_answer.text), [answer]) == :right
    for typed in [misspell(spaced, slips), frame.replace("_", ""), frame.replace("_", ".")] {
      expect verdict_alone(typed, [answer]).grade() == verdict_alone(typed, [spaced]).grade()
    }
  }
}

test "dots that aren't between two words add no space" (dots: Dots) {
  if dots.text.has(' ') { return }
  for frame in ["_y", "pues_", "¿_qué_?", "«bueno_»", "\"_y\"", "ne [_] pas", "si_, no"] {
    (with_dots, without) = (frame.replace("_", dots.text), frame.replace("_", ""))
    expect verdict_alone(without, [with_dots]) == :right
    expect verdict_alone(with_dots, [without]) == :right
  }
}

// The longer ligatures come first, so that they get a turn.
const shapes: List<(Text, Text)> = [
  ("ffi", "\u{fb03}"), ("ffl", "\u{fb04}"), ("ff", "\u{fb00}"), ("fi", "\u{fb01}"),
  ("fl", "\u{fb02}"), ("st", "\u{fb05}"), ("st", "\u{fb06}"),
  ("-", "\u{2010}"), ("-", "\u{2011}"), ("'", "’"),
]

// Each bit of `chosen` is for one of the shapes.
fn reshaped(word: Str, chosen: Int) -> Text {
  var text: Text = word
  for bit, (plain, shape) in shapes {
    if (chosen >> bit) % 2 == 1 { text = text.replace(plain, shape) }
  }

  text
}

fn without_meant(verdict: Verdict) -> Verdict {
  match verdict {
    :accent(_) => :accent("")
    :typo(_) => :typo("")
    :article(_) => :article("")
    else => verdict
  }
}

test "a character's shape never changes a verdict" (on_cards: u16, in_answer: u16, slips: Slips) {
  words = [
    "l'office", "l'office", "souffler", "siffler", "la flor (f.)", "fin", "effet", "c'est-à-dire",
    "c'est-à-dire", "Stift", "stift",
  ]

  plain = List.filled_by(words.size, id => Card { id, prompt: "{id}", answer: words[id] })
  pasted = plain.map(it => Card { ..it, answer: reshaped(it.answer, Int(on_cards) * (it.id + 1)) })
  for i, card in plain {
    for typed in [card.answer, misspell(card.answer, slips), words[(i + 1) % words.size]] {
      expect without_meant(judge(reshaped(typed, in_answer), pasted[i], pasted))
        == without_meant(judge(typed, card, plain))
    }
  }
}

test "each shape is right for its letters, either way round" {
  for (plain, shape) in shapes {
    expect verdict_alone("a{plain}e", ["a{shape}e"]) == :right
    expect verdict_alone("a{shape}e", ["a{plain}e"]) == :right
  }
}

expect verdict_alone("fí", ["\u{fb01}\u{301}"]) == :right
expect verdict_alone("Strasse", ["Straße"]) == :accent("Straße")
