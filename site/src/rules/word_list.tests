test "a pair can be written in the usual ways" {
  line = each(
    "the dog = el perro",
    "the dog\tel perro",
    "the dog - el perro",
    "the dog — el perro",
    "the dog: el perro",
    "the dog;el perro",
    "the dog,el perro\r\n",
    `"the dog","el perro"`,
    "12. the dog = el perro",
    "- the dog - el perro",
    "•  the  dog=el perro ",
  )
  expect parse(line) == WordList { entries: [Entry { prompt: "the dog", answer: "el perro" }] }
}

test "a phrase keeps its commas and hyphens" {
  line = each("yes, a T-shirt = sí, una camiseta", `"yes, a T-shirt","sí, una camiseta"`)
  expect parse(line).entries == [Entry { prompt: "yes, a T-shirt", answer: "sí, una camiseta" }]
}

test "quotes may be around just one side" {
  expect parse(`"yes, please",sí`).entries == [Entry { prompt: "yes, please", answer: "sí" }]
  expect parse(`yes,"sí, claro"`).entries == [Entry { prompt: "yes", answer: "sí, claro" }]
}

expect Entry.of("  ", "perro") is none

test "slashes and semicolons divide synonyms, which are kept once each" {
  expect parse("car = coche / carro/auto; coche").entries
    == [Entry { prompt: "car", answer: "coche", synonyms: ["carro", "auto"] }]
}

test "an ending gives the word without it, and the whole as written" {
  expect parse("friend = amigo/a").entries
    == [Entry { prompt: "friend", answer: "amigo", synonyms: ["amigo/a"] }]
}

test "two articles and an ending give just the first article's word, and the whole as written" {
  for (first, second) in [("el ", "la "), ("der ", "die "), ("Unos ", "Unas "), ("un ", "l'")] {
    for word in ["profesor", "buen amigo", "(buen) jefe"] {
      for ending in ["a", "in"] {
        for tail in ["", "!", " (m/f)"] {
          written = "{first.trim()}/{second}{word}/{ending}{tail}"
          expected: List<Text> = ["{first}{word}{tail}", written]
          expect Entry.of("teacher", written).map(answers_of) == expected
          expect Entry.of("teacher", expected.join(" / ")).map(answers_of) == expected
        }
      }
    }
  }
}

test "the slashes that README.md warns of are misread, unless they have spaces" {
  list = parse("a = usted/tú\nb = heureux/euse\nc = usted / tú")
  expect list.entries.map(answers_of)
    == [["usted", "usted/tú"], ["heureux", "euse"], ["usted", "tú"]]
}

expect parse("the car = el coche/el carro").entries.map(answers_of) == [["el coche", "el carro"]]
expect parse("1.\tprimero").entries == [Entry { prompt: "1.", answer: "primero" }]
expect parse("little\t-ito").entries == [Entry { prompt: "little", answer: "-ito" }]
expect parse("•\tLesson 4").unread == ["•\tLesson 4"]
expect parse("1. = primero").entries == [Entry { prompt: "1.", answer: "primero" }]

test "the columns can be swapped" {
  expect parse("coche / carro = car", is_swapped: true).entries
    == [Entry { prompt: "car", answer: "coche", synonyms: ["carro"] }]
}

test "a line that isn't a pair is reported, and a blank one isn't" {
  expect parse("Lesson 4\n\ndog =\n = perro\nwhat = ?\n").unread
    == ["Lesson 4", "dog =", " = perro", "what = ?"]
}

test "no line goes missing" (text: Text, is_swapped: Bool) {
  list = parse(text, is_swapped)
  written = text.lines().count(line => not unicode.trim(line).is_empty())
  expect list.entries.size + list.unread.size == written
}

// Ways to write an answer. A bare slash beside one that `needs_space` would mean something else.
table Notation        | written: Str                | accepted: Str                                 | needs_space: Bool {
  word                | "coche"                     | "coche"                                       | false
  phrases             | "el coche/el carro"         | "el coche|el carro"                           | false
  short_first         | "tú/usted"                  | "tú|usted"                                    | true
  only_articles       | "el/la"                     | "el|la"                                       | true
  articles            | "der/die junge Angestellte" | "der junge Angestellte|die junge Angestellte" | false
  long_articles       | "Unos/Unas jóvenes"         | "Unos jóvenes|Unas jóvenes"                   | false
  elided_second       | "un/un’artista"             | "un artista|un’artista"                       | true
  elided_first        | "un'/un artista"            | "un'artista|un artista"                       | false
  spaced_articles     | "el/ la estudiante"         | "el|la estudiante"                            | true
  ending              | "mío/a"                     | "mío|mío/a"                                   | false
  articles_and_ending | "el/la profesor/a"          | "el profesor|el/la profesor/a"                | true
  two_letter_ending   | "très bon/ne"               | "très bon|très bon/ne"                        | false
  ending_in_sentence  | "¡Encantado/a!"             | "¡Encantado!|¡Encantado/a!"                   | false
  spaced_ending       | "usted /tú"                 | "usted|tú"                                    | true
  three_letters       | "nunca/más"                 | "nunca|más"                                   | true
  digits              | "100/5"                     | "100|5"                                       | true
}

table Slash | text: Str {
  bare      | "/"
  spaced    | " / "
  before    | " /"
  after     | "/\u{a0}"
}

table Padding | text: Str {
  tight       | ""
  space       | " "
  wide        | "   "
  unbreakable | "\u{a0}"
}

fn answers_of(entry: Entry) -> List<Text> { [entry.answer] + entry.synonyms }

test "slashes give the same answers whatever divides the pair, and when saved again" (
  first: Notation,
  others: List<(Slash, Notation)>,
  before: Padding,
  after: Padding,
) {
  var written: Text = first.written, accepted: Text = first.accepted, previous = first
  for (slash, next) in others {
    needs_space = slash == :bare and (previous.needs_space or next.needs_space)
    written += "{if needs_space { " / " } else { slash.text }}{next.written}"
    accepted += "|{next.accepted}"
    previous = next
  }

  expected = Set.of(accepted.split_text("|").map(it => "{it}")).map(it => it)
  for sign in separators.map(it => "{before.text}{it}{after.text}") {
    expect parse("word{sign}{written}").entries.map(answers_of) == [expected]
    expect parse("{written}{sign}word", is_swapped: true).entries.map(answers_of) == [expected]
  }

  expect parse("\"word\",\"{written}\"").entries.map(answers_of) == [expected]
  expect Entry.of("word", written).map(answers_of) == expected
  expect Entry.of("word", expected.join(" / ")).map(answers_of) == expected
}

test "a list from a word processor has a tab after each bullet" {
  expect parse("•\tdog = perro\n•\tcat = gato").entries
    == [Entry { prompt: "dog", answer: "perro" }, Entry { prompt: "cat", answer: "gato" }]
}

test "a pair reads the same whatever gaps are beside its bullet and its sign" {
  gaps = [" ", "\t", "\u{a0}", " \t\t"]
  for bullet in ["", "-", "*", "•", "12.", "3)"] {
    for sign in ["=", "-", "–", "—", "→", ":", ";", ",", "\t"] {
      for indent in gaps {
        for (before, after) in gaps.flat_map(one => gaps.map(other => (one, other))) {
          line = "{bullet}{indent}the dog{before}{sign}{after}el perro"
          expect (line, parse(line).entries)
            == (line, [Entry { prompt: "the dog", answer: "el perro" }])
        }
      }
    }
  }
}

test "slashes and semicolons are read as if the parts weren't there" {
  (written, expected): (Text, Text) = each(
    ("estudiante (m/f)", "estudiante (m/f)"),
    ("pensar (en / de; sobre)", "pensar (en / de; sobre)"),
    ("subir (a)/montar (en); ir (en)", "subir (a)|montar (en)|ir (en)"),
    ("lavar(se)/duchar(se)", "lavar(se)|duchar(se)"),
    ("usted (formal)/tú", "usted (formal)|tú"),
    ("cansado/a (adj.)", "cansado (adj.)|cansado/a (adj.)"),
    ("¡(muy) bueno/a (m/f)!", "¡(muy) bueno (m/f)!|¡(muy) bueno/a (m/f)!"),
    ("amigo/a(s)", "amigo(s)|amigo/a(s)"),
    ("bueno(s)/a(s) (adj.)", "bueno(s) (adj.)|bueno(s)/a(s) (adj.)"),
    ("el/la (buen) jefe (m/f)", "el (buen) jefe (m/f)|la (buen) jefe (m/f)"),
    ("(ir con) el/la jefe", "(ir con) el jefe|(ir con) la jefe"),
    ("el/un(a) artista", "el artista|un(a) artista"),
    ("un/l'(autre) artiste", "un (autre) artiste|l'(autre) artiste"),
    ("l'(m.)/la artiste", "l'(m.)artiste|la artiste"),
    ("el/la (art.)", "el|la (art.)"),
    ("ir (a) (de) / ver (a) (m/f)", "ir (a) (de)|ver (a) (m/f)"),
    ("sonrisa (f / risa (m/f)", "sonrisa (f|risa (m/f)"),
  )

  answers = expected.split_text("|").map(it => "{it}")
  expect Entry.of("word", written).map(answers_of) == answers
  expect Entry.of("word", answers.join(" / ")).map(answers_of) == answers
}

test "a slash or a semicolon still divides between brackets that make no part" {
  (written, expected): (Text, Text) = each(
    ("(nada/nadie)", "(nada|nadie)"),
    ("(nada; nadie)", "(nada|nadie)"),
    ("casa (de (la/una) playa)", "casa (de (la|una) playa)"),
    ("ir (a) (de) (con) (por/para)", "ir (a) (de) (con) (por|para)"),
    ("mano [m/f]", "mano [m|f]"),
  )

  expect Entry.of("word", written).map(answers_of) == expected.split_text("|").map(it => "{it}")
}

test "a part, wherever it's put, changes nothing in the answers but itself" (
  first: Notation,
  slash: Slash,
  second: Notation,
) {
  written = first.written + slash.text + second.written
  expected = Entry.of("word", written).map(answers_of)
  for count in 0..=written.char_count() {
    before = written.first_chars(count)
    entry = Entry.of("word", "{before}(m/f; pl.){written.trim_prefix(before)}")
    answers = answers_of(entry else panic("it has an answer"))
    expect answers.any(answer => answer.contains("(m/f; pl.)"))
    expect Set.of(answers.map(it => tidy(it.replace("(m/f; pl.)", "")))) == Set.of(expected else [])
  }
}

test "a semicolon in a part doesn't divide the pair either" {
  expected = [Entry { prompt: "to think", answer: "pensar (en; de)" }]
  for sign in separators {
    expect parse("to think{sign}pensar (en; de)").entries == expected
    expect parse("pensar (en; de){sign}to think", is_swapped: true).entries == expected
  }
}

test "a bullet with a space after it doesn't stay in the word" {
  expect parse("– house – casa").entries == [Entry { prompt: "house", answer: "casa" }]
  expect parse("● perro = dog", is_swapped: true).entries
    == [Entry { prompt: "dog", answer: "perro" }]
}

test "what only looks like a bullet is the word to learn" {
  (line, prompt, answer): (Text, Text, Text) = each(
    ("1\tuno", "1", "uno"),
    ("1\t=\tuno", "1", "uno"),
    ("o\tor", "o", "or"),
    ("o = or", "o", "or"),
    ("– = el guion", "–", "el guion"),
    ("(1) = uno", "(1)", "uno"),
    ("€\tel euro", "€", "el euro"),
    ("$ 5 = cinco dólares", "$ 5", "cinco dólares"),
  )

  expect parse(line).entries == [Entry { prompt, answer }]
}

const bullets: List<Text> = [
  "-", "*", "•", "●", "○", "◦", "·", "▪", "■", "–", "—",
  "\u{e000}", "\u{f0b7}", "\u{f8ff}", "\u{f0000}", "\u{10fffd}",
  "12.", "3)", "a)", "B)", "б)", "(1)", "(25)",
]

// Some of these begin as a bullet or a sign does.
const prompts: List<Text> = [
  "the dog", "yes, please", "1", "1.", "(1)", "a)", "o", "o cão", "€", "$ 5",
  "–", "●", "*", "-ito", "–er", ":)", "1. Stock",
]

test "a bullet in front of a pair never changes the card that it makes" {
  set_time_limit(120s)
  is_swapped = each(false, true)
  starts = bullets.flat_map(it => [" ", "\t", "\u{a0}", " \t "].map(gap => it + gap))
  pairs = prompts.flat_map(prompt => separators.map(sign => "{prompt}{sign}el perro"))
    + prompts.map(prompt => "{prompt} = el perro")
    + [`"the dog","el perro"`, "the dog\t=\tel perro", "1\t=\tuno", "a) the dog = el perro"]

  for pair in pairs {
    expected = parse(pair, is_swapped).entries
    if expected.is_empty() { continue }
    for start in if pair.has('=') { starts + ["o\t", "7\t", "12 \t"] } else { starts } {
      expect (start + pair, parse(start + pair, is_swapped).entries) == (start + pair, expected)
    }
  }
}

test "a bullet that's all that stands before the sign is the word to learn" {
  for bullet in bullets.filter(it => it != "–" and it != "—") + ["o", "7"] {
    for sign in ["=", "–", "—", "→", ":", ";", ","] {
      for gap in [" ", "\t"] {
        expect parse("{bullet}{gap}{sign}{gap}uno, una").entries
          == [Entry { prompt: bullet, answer: "uno, una" }]
      }
    }
  }
}

test "nothing else is a bullet" {
  for first in ["►", "+", "●●", "a.", "ab)", "(a)", "(1", "?)", "O", "x", "7a"] {
    expect parse("{first} dog = perro").entries.map(it => it.prompt) == ["{first} dog"]
    expect parse("{first}\tdog = perro").entries.map(it => it.prompt) == [first]
  }

  for first in ["o", "7"] {
    expect parse("{first} dog\t= perro").entries.map(it => it.prompt) == ["{first} dog"]
    expect parse("{first}\tdog - perro").entries.map(it => it.prompt) == [first]
    expect parse("{first}\tdog\tperro").entries.map(it => it.prompt) == [first]
  }
}

test "a sign in brackets doesn't cut the pair" {
  (line, prompt, answer): (Text, Text, Text) = each(
    ("to go – gehen (ging - gegangen)", "to go", "gehen (ging - gegangen)"),
    ("hand, la mano (pl.: manos)", "hand", "la mano (pl.: manos)"),
    ("to be (temporary, location), estar", "to be (temporary, location)", "estar"),
    ("sad :( = triste", "sad :(", "triste"),
  )

  expect parse(line).entries == [Entry { prompt, answer }]
}

test "nor does it with Swap" {
  expect parse("das Haus (–er) – house\ngehen (ging, gegangen), to go", is_swapped: true).entries
    == [
      Entry { prompt: "house", answer: "das Haus (–er)" },
      Entry { prompt: "to go", answer: "gehen (ging, gegangen)" },
    ]
}

expect parse("gehen (ging - gegangen)") == WordList { unread: ["gehen (ging - gegangen)"] }

test "no sign between matched brackets divides a pair, on either side" {
  signs = separators.filter(it => it != "\t")
  for hidden in signs {
    for word in [
      "ir (a{hidden}b)",
      "(a{hidden}b) ir",
      "ir (a (b){hidden}c) (d)",
      "a) ir ({hidden})",
    ] {
      line = "un {word}"
      expect parse(line).unread == [line] and parse("• {line}").entries.is_empty()
      for sign in separators {
        expect parse("{line}{sign}go").entries == [Entry { prompt: tidy(line), answer: "go" }]
        expect parse("go{sign}{line}", is_swapped: true) == parse("{line}{sign}go")
        expect parse("go{sign}{line}").entries.first() == Entry.of("go", line)
        expect parse("{line}{sign}go", is_swapped: true) == parse("go{sign}{line}")
      }
    }
  }
}

table Piece | text: Str {
  open      | "("
  close     | ")"
  word      | "sí"
  equals    | "="
  dash      | "–"
  comma     | ","
}

fn line_of(pieces: [Piece]) -> Text { pieces.map(it => it.text).join("") }

// Rubs out the innermost pair of brackets until none is left, and cuts at the first sign in sight.
fn slow_entry(pieces: [Piece]) -> Entry? {
  var seen = pieces.map(it => it)
  for close in 0..seen.size {
    if seen[close] == :close and seen[..close].find_last_where(it => it == :open) is some(open) {
      seen[open..=close].fill(:word)
    }
  }

  at = seen.find(:equals) else seen.find(:dash) else try seen.find(:comma)
  Entry.of(line_of(pieces[..at]), line_of(pieces[at + 1..]))
}

test "a line is divided where a slow model divides it" (pieces: List<Piece>) {
  for count in 0..=min(pieces.size, 12) {
    expect parse(line_of(pieces[..count])).entries.first() == slow_entry(pieces[..count])
  }
}

test "a tab divides a pair even between brackets" {
  expect parse("sad :(\ttriste :)").entries == [Entry { prompt: "sad :(", answer: "triste :)" }]
  expect parse("1.\tuno (a, b)").entries == [Entry { prompt: "1.", answer: "uno (a, b)" }]
  expect parse("1\tuno (= 1)").entries == [Entry { prompt: "1", answer: "uno (= 1)" }]
}

test "a ligature counts as its letters beside a slash" {
  written = each("fin/e", "le/la fin/e", "fil/le", "sol/flor roja", "flor/la rosa", "rojo/ffi")
  pasted = written.replace("ffi", "\u{fb03}").replace("fi", "\u{fb01}").replace("fl", "\u{fb02}")
  expect Entry.of("word", pasted).map(it => answers_of(it).map(answer => unicode.nfkc(answer)))
    == Entry.of("word", written).map(answers_of)
}

test "an apostrophe's shape changes nothing beside a slash, and is kept" {
  written = each("un/l'artiste", "l'/la artiste", "un'/l'(autre) artiste", "l'as/e", "l'ami/e")
  expect Entry.of("word", written.replace("'", "’")).map(answers_of)
    == Entry.of("word", written).map(it => answers_of(it).map(answer => answer.replace("'", "’")))
}

expect slashes.answers("el/\u{fb03} xyz") == ["el xyz", "\u{fb03} xyz"]
