import ./spelling { tidy }
import ./word_list { Entry, WordList, parse, separators }

test "a sign in brackets doesn't cut the pair" {
  (line, prompt, answer): (Text, Text, Text) = each(
    ("to go – gehen (ging - gegangen)", "to go", "gehen (ging - gegangen)"),
    ("hand, la mano (pl.: manos)", "hand", "la mano (pl.: manos)"),
    ("to be (temporary, location), estar", "to be (temporary, location)", "estar"),
    ("sad :( = triste", "sad :(", "triste"),
  )

  expect parse(line).entries == [Entry { prompt, answer }]
}

test "nor does it with Swap" {
  expect parse("das Haus (–er) – house\ngehen (ging, gegangen), to go", is_swapped: true).entries
    == [
      Entry { prompt: "house", answer: "das Haus (–er)" },
      Entry { prompt: "to go", answer: "gehen (ging, gegangen)" },
    ]
}

expect parse("gehen (ging - gegangen)") == WordList { unread: ["gehen (ging - gegangen)"] }

test "a semicolon in a part doesn't divide the pair either" {
  expected = [Entry { prompt: "to think", answer: "pensar (en; de)" }]
  for sign in separators {
    expect parse("to think{sign}pensar (en; de)").entries == expected
    expect parse("pensar (en; de){sign}to think", is_swapped: true).entries == expected
  }
}

test "no sign between matched brackets divides a pair, on either side" {
  signs = separators.filter(it => it != "\t")
  for hidden in signs {
    for word in [
      "ir (a{hidden}b)",
      "(a{hidden}b) ir",
      "ir (a (b){hidden}c) (d)",
      "a) ir ({hidden})",
    ] {
      line = "un {word}"
      expect parse(line).unread == [line] and parse("• {line}").entries.is_empty()
      for sign in separators {
        expect parse("{line}{sign}go").entries == [Entry { prompt: tidy(line), answer: "go" }]
        expect parse("go{sign}{line}", is_swapped: true) == parse("{line}{sign}go")
        expect parse("go{sign}{line}").entries.first() == Entry.of("go", line)
        expect parse("{line}{sign}go", is_swapped: true) == parse("go{sign}{line}")
      }
    }
  }
}

test "a tab divides a pair even between brackets" {
  expect parse("sad :(\ttriste :)").entries == [Entry { prompt: "sad :(", answer: "triste :)" }]
  expect parse("1.\tuno (a, b)").entries == [Entry { prompt: "1.", answer: "uno (a, b)" }]
  expect parse("1\tuno (= 1)").entries == [Entry { prompt: "1", answer: "uno (= 1)" }]
}

table Piece | text: Str {
  open      | "("
  close     | ")"
  word      | "sí"
  equals    | "="
  dash      | "–"
  comma     | ","
}

fn line_of(pieces: [Piece]) -> Text { pieces.map(it => it.text).join("") }

// Rubs out the innermost pair of brackets until none is left, and cuts at the first sign in sight.
fn slow_entry(pieces: [Piece]) -> Entry? {
  var seen = pieces.map(it => it)
  for close in 0..seen.size {
    if seen[close] == :close and seen[..close].find_last_where(it => it == :open) is some(open) {
      seen[open..=close].fill(:word)
    }
  }

  at = seen.find(:equals) else seen.find(:dash) else try seen.find(:comma)
  Entry.of(line_of(pieces[..at]), line_of(pieces[at + 1..]))
}

test "a line is divided where a slow model divides it" (pieces: List<Piece>) {
  for count in 0..=min(pieces.size, 12) {
    expect parse(line_of(pieces[..count])).entries.first() == slow_entry(pieces[..count])
  }
}
