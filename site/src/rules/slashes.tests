import ./word_list { Entry, parse, separators }

fn answers_of(entry: Entry) -> List<Text> { [entry.answer] + entry.synonyms }

test "slashes and semicolons divide synonyms, which are kept once each" {
  expect parse("car = coche / carro/auto; coche").entries
    == [Entry { prompt: "car", answer: "coche", synonyms: ["carro", "auto"] }]
}

expect parse("the car = el coche/el carro").entries.map(answers_of) == [["el coche", "el carro"]]

test "an ending gives the word without it, and the whole as written" {
  expect parse("friend = amigo/a").entries
    == [Entry { prompt: "friend", answer: "amigo", synonyms: ["amigo/a"] }]
}

test "two articles and an ending give just the first article's word, and the whole as written" {
  for (first, second) in [("el ", "la "), ("der ", "die "), ("Unos ", "Unas "), ("un ", "l'")] {
    for word in ["profesor", "buen amigo", "(buen) jefe"] {
      for ending in ["a", "in"] {
        for tail in ["", "!", " (m/f)"] {
          written = "{first.trim()}/{second}{word}/{ending}{tail}"
          expected: List<Text> = ["{first}{word}{tail}", written]
          expect Entry.of("teacher", written).map(answers_of) == expected
          expect Entry.of("teacher", expected.join(" / ")).map(answers_of) == expected
        }
      }
    }
  }
}

test "the slashes that README.md warns of are misread, unless they have spaces" {
  list = parse("a = usted/tú\nb = heureux/euse\nc = usted / tú")
  expect list.entries.map(answers_of)
    == [["usted", "usted/tú"], ["heureux", "euse"], ["usted", "tú"]]
}

// Ways to write an answer. A bare slash beside one that `needs_space` would mean something else.
table Notation        | written: Str                | accepted: Str                                 | needs_space: Bool {
  word                | "coche"                     | "coche"                                       | false
  phrases             | "el coche/el carro"         | "el coche|el carro"                           | false
  short_first         | "tú/usted"                  | "tú|usted"                                    | true
  only_articles       | "el/la"                     | "el|la"                                       | true
  articles            | "der/die junge Angestellte" | "der junge Angestellte|die junge Angestellte" | false
  long_articles       | "Unos/Unas jóvenes"         | "Unos jóvenes|Unas jóvenes"                   | false
  elided_second       | "un/un’artista"             | "un artista|un’artista"                       | true
  elided_first        | "un'/un artista"            | "un'artista|un artista"                       | false
  spaced_articles     | "el/ la estudiante"         | "el|la estudiante"                            | true
  ending              | "mío/a"                     | "mío|mío/a"                                   | false
  articles_and_ending | "el/la profesor/a"          | "el profesor|el/la profesor/a"                | true
  two_letter_ending   | "très bon/ne"               | "très bon|très bon/ne"                        | false
  ending_in_sentence  | "¡Encantado/a!"             | "¡Encantado!|¡Encantado/a!"                   | false
  spaced_ending       | "usted /tú"                 | "usted|tú"                                    | true
  three_letters       | "nunca/más"                 | "nunca|más"                                   | true
  digits              | "100/5"                     | "100|5"                                       | true
}

table Slash | text: Str {
  bare      | "/"
  spaced    | " / "
  before    | " /"
  after     | "/\u{a0}"
}

table Padding | text: Str {
  tight       | ""
  space       | " "
  wide        | "   "
  unbreakable | "\u{a0}"
}

test "slashes give the same answers whatever divides the pair, and when saved again" (
  first: Notation,
  others: List<(Slash, Notation)>,
  before: Padding,
  after: Padding,
) {
  var written: Text = first.written, accepted: Text = first.accepted, previous = first
  for (slash, next) in others {
    needs_space = slash == :bare and (previous.needs_space or next.needs_space)
    written += "{if needs_space { " / " } else { slash.text }}{next.written}"
    accepted += "|{next.accepted}"
    previous = next
  }

  expected = Set.of(accepted.split_text("|").map(it => "{it}")).map(it => it)
  for sign in separators.map(it => "{before.text}{it}{after.text}") {
    expect parse("word{sign}{written}").entries.map(answers_of) == [expected]
    expect parse("{written}{sign}word", is_swapped: true).entries.map(answers_of) == [expected]
  }

  expect parse("\"word\",\"{written}\"").entries.map(answers_of) == [expected]
  expect Entry.of("word", written).map(answers_of) == expected
  expect Entry.of("word", expected.join(" / ")).map(answers_of) == expected
}

test "slashes and semicolons are read as if the parts weren't there" {
  (written, expected): (Text, Text) = each(
    ("estudiante (m/f)", "estudiante (m/f)"),
    ("pensar (en / de; sobre)", "pensar (en / de; sobre)"),
    ("subir (a)/montar (en); ir (en)", "subir (a)|montar (en)|ir (en)"),
    ("lavar(se)/duchar(se)", "lavar(se)|duchar(se)"),
    ("usted (formal)/tú", "usted (formal)|tú"),
    ("cansado/a (adj.)", "cansado (adj.)|cansado/a (adj.)"),
    ("¡(muy) bueno/a (m/f)!", "¡(muy) bueno (m/f)!|¡(muy) bueno/a (m/f)!"),
    ("amigo/a(s)", "amigo(s)|amigo/a(s)"),
    ("bueno(s)/a(s) (adj.)", "bueno(s) (adj.)|bueno(s)/a(s) (adj.)"),
    ("el/la (buen) jefe (m/f)", "el (buen) jefe (m/f)|la (buen) jefe (m/f)"),
    ("(ir con) el/la jefe", "(ir con) el jefe|(ir con) la jefe"),
    ("el/un(a) artista", "el artista|un(a) artista"),
    ("un/l'(autre) artiste", "un (autre) artiste|l'(autre) artiste"),
    ("l'(m.)/la artiste", "l'(m.)artiste|la artiste"),
    ("el/la (art.)", "el|la (art.)"),
    ("ir (a) (de) / ver (a) (m/f)", "ir (a) (de)|ver (a) (m/f)"),
    ("sonrisa (f / risa (m/f)", "sonrisa (f|risa (m/f)"),
  )

  answers = expected.split_text("|").map(it => "{it}")
  expect Entry.of("word", written).map(answers_of) == answers
  expect Entry.of("word", answers.join(" / ")).map(answers_of) == answers
}

test "a slash or a semicolon still divides between brackets that make no part" {
  (written, expected): (Text, Text) = each(
    ("(nada/nadie)", "(nada|nadie)"),
    ("(nada; nadie)", "(nada|nadie)"),
    ("casa (de (la/una) playa)", "casa (de (la|una) playa)"),
    ("ir (a) (de) (con) (por/para)", "ir (a) (de) (con) (por|para)"),
    ("mano [m/f]", "mano [m|f]"),
  )

  expect Entry.of("word", written).map(answers_of) == expected.split_text("|").map(it => "{it}")
}

test "a part, wherever it's put, changes nothing in the answers but itself" (
  first: Notation,
  slash: Slash,
  second: Notation,
) {
  written = first.written + slash.text + second.written
  expected = Entry.of("word", written).map(answers_of)
  for count in 0..=written.char_count() {
    before = written.first_chars(count)
    entry = Entry.of("word", "{before}(m/f; pl.){written.trim_prefix(before)}")
    answers = answers_of(entry else panic("it has an answer"))
    expect answers.any(answer => answer.contains("(m/f; pl.)"))
    expect Set.of(answers.map(it => tidy(it.replace("(m/f; pl.)", "")))) == Set.of(expected else [])
  }
}

test "a ligature counts as its letters beside a slash" {
  written = each("fin/e", "le/la fin/e", "fil/le", "sol/flor roja", "flor/la rosa", "rojo/ffi")
  pasted = written.replace("ffi", "\u{fb03}").replace("fi", "\u{fb01}").replace("fl", "\u{fb02}")
  expect Entry.of("word", pasted).map(it => answers_of(it).map(answer => unicode.nfkc(answer)))
    == Entry.of("word", written).map(answers_of)
}

test "an apostrophe's shape changes nothing beside a slash, and is kept" {
  written = each("un/l'artiste", "l'/la artiste", "un'/l'(autre) artiste", "l'as/e", "l'ami/e")
  expect Entry.of("word", written.replace("'", "’")).map(answers_of)
    == Entry.of("word", written).map(it => answers_of(it).map(answer => answer.replace("'", "’")))
}

expect answers("el/\u{fb03} xyz") == ["el xyz", "\u{fb03} xyz"]
