// What the tests of verdicts share.
import ./card { Card }
import ./judge { Verdict, judge }

pub const cards: List<Card> = [
  Card { id: 0, prompt: "dog", answer: "perro" },
  Card { id: 1, prompt: "but", answer: "pero" },
  Card { id: 2, prompt: "the car", answer: "el coche", synonyms: ["el carro"] },
  Card { id: 3, prompt: "dad", answer: "papá" },
  Card { id: 4, prompt: "potato", answer: "patata", synonyms: ["papa"] },
  Card { id: 5, prompt: "food", answer: "Essen" },
  Card { id: 6, prompt: "to eat", answer: "essen" },
]

// Judges an answer to one of those cards, with all the others beside it.
pub fn verdict_in_deck(prompt: Str, typed: Str) -> Verdict {
  judge(typed, cards.first_where(card => card.prompt == prompt) else panic("no such card"), cards)
}

// Judges an answer to the only card of a deck.
pub fn verdict_alone(typed: Str, answers: [Text]) -> Verdict {
  judge(typed, Card { id: 0, prompt: "?", answer: answers[0], synonyms: answers[1..] }, [])
}

// Each is written as it stands in front of a word, and the first is no article at all.
pub const openings: List<Text> = [
  "", "o ", "a ", "os ", "el ", "la ", "un ", "una ", "ein ", "l'", "un'",
  "eine ", "einen ", "einem ", "einer ", "eines ", "unos ", "unas ",
]

pub type Slip = drop(u8) | add(u8) | accent(u8) | article(u8)
pub type Slips = List<Slip> where it.size <= 3

pub fn misspell(word: Str, slips: [Slip]) -> Text {
  var letters = word.chars.list().map(letter => "{letter}")
  for slip in slips {
    match slip {
      :drop(place) => letters[place % letters.size] = ""
      :add(place) => letters[place % letters.size] += "x"
      :accent(place) => letters[place % letters.size] += "\u{300}"
      :article(kind) => letters.insert(0, openings[kind % openings.size])
    }
  }

  letters.join("")
}
