// How a pasted line's bullet or number is read.
import ./word_list { Entry, parse, separators }

test "a list from a word processor has a tab after each bullet" {
  expect parse("•\tdog = perro\n•\tcat = gato").entries
    == [Entry { prompt: "dog", answer: "perro" }, Entry { prompt: "cat", answer: "gato" }]
}

test "a bullet with a space after it doesn't stay in the word" {
  expect parse("– house – casa").entries == [Entry { prompt: "house", answer: "casa" }]
  expect parse("● perro = dog", is_swapped: true).entries
    == [Entry { prompt: "dog", answer: "perro" }]
}

expect parse("•\tLesson 4").unread == ["•\tLesson 4"]

test "a pair reads the same whatever gaps are beside its bullet and its sign" {
  gaps = [" ", "\t", "\u{a0}", " \t\t"]
  for bullet in ["", "-", "*", "•", "12.", "3)"] {
    for sign in ["=", "-", "–", "—", "→", ":", ";", ",", "\t"] {
      for indent in gaps {
        for (before, after) in gaps.flat_map(one => gaps.map(other => (one, other))) {
          line = "{bullet}{indent}the dog{before}{sign}{after}el perro"
          expect (line, parse(line).entries)
            == (line, [Entry { prompt: "the dog", answer: "el perro" }])
        }
      }
    }
  }
}

const bullets: List<Text> = [
  "-", "*", "•", "●", "○", "◦", "·", "▪", "■", "–", "—",
  "\u{e000}", "\u{f0b7}", "\u{f8ff}", "\u{f0000}", "\u{10fffd}",
  "12.", "3)", "a)", "B)", "б)", "(1)", "(25)",
]

// Some of these begin as a bullet or a sign does.
const prompts: List<Text> = [
  "the dog", "yes, please", "1", "1.", "(1)", "a)", "o", "o cão", "€", "$ 5",
  "–", "●", "*", "-ito", "–er", ":)", "1. Stock",
]

test "a bullet in front of a pair never changes the card that it makes" {
  set_time_limit(120s)
  is_swapped = each(false, true)
  starts = bullets.flat_map(it => [" ", "\t", "\u{a0}", " \t "].map(gap => it + gap))
  pairs = prompts.flat_map(prompt => separators.map(sign => "{prompt}{sign}el perro"))
    + prompts.map(prompt => "{prompt} = el perro")
    + [`"the dog","el perro"`, "the dog\t=\tel perro", "1\t=\tuno", "a) the dog = el perro"]

  for pair in pairs {
    expected = parse(pair, is_swapped).entries
    if expected.is_empty() { continue }
    for start in if pair.has('=') { starts + ["o\t", "7\t", "12 \t"] } else { starts } {
      expect (start + pair, parse(start + pair, is_swapped).entries) == (start + pair, expected)
    }
  }
}

test "what only looks like a bullet is the word to learn" {
  (line, prompt, answer): (Text, Text, Text) = each(
    ("1\tuno", "1", "uno"),
    ("1\t=\tuno", "1", "uno"),
    ("o\tor", "o", "or"),
    ("o = or", "o", "or"),
    ("– = el guion", "–", "el guion"),
    ("(1) = uno", "(1)", "uno"),
    ("€\tel euro", "€", "el euro"),
    ("$ 5 = cinco dólares", "$ 5", "cinco dólares"),
  )

  expect parse(line).entries == [Entry { prompt, answer }]
}

expect parse("1.\tprimero").entries == [Entry { prompt: "1.", answer: "primero" }]

expect parse("1. = primero").entries == [Entry { prompt: "1.", answer: "primero" }]

test "a bullet that's all that stands before the sign is the word to learn" {
  for bullet in bullets.filter(it => it != "–" and it != "—") + ["o", "7"] {
    for sign in ["=", "–", "—", "→", ":", ";", ","] {
      for gap in [" ", "\t"] {
        expect parse("{bullet}{gap}{sign}{gap}uno, una").entries
          == [Entry { prompt: bullet, answer: "uno, una" }]
      }
    }
  }
}

test "nothing else is a bullet" {
  for first in ["►", "+", "●●", "a.", "ab)", "(a)", "(1", "?)", "O", "x", "7a"] {
    expect parse("{first} dog = perro").entries.map(it => it.prompt) == ["{first} dog"]
    expect parse("{first}\tdog = perro").entries.map(it => it.prompt) == [first]
  }

  for first in ["o", "7"] {
    expect parse("{first} dog\t= perro").entries.map(it => it.prompt) == ["{first} dog"]
    expect parse("{first}\tdog - perro").entries.map(it => it.prompt) == [first]
    expect parse("{first}\tdog\tperro").entries.map(it => it.prompt) == [first]
  }
}
