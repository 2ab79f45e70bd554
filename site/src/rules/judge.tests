const cards: List<Card> = [
  Card { id: 0, prompt: "dog", answer: "perro" },
  Card { id: 1, prompt: "but", answer: "pero" },
  Card { id: 2, prompt: "the car", answer: "el coche", synonyms: ["el carro"] },
  Card { id: 3, prompt: "dad", answer: "papá" },
  Card { id: 4, prompt: "potato", answer: "patata", synonyms: ["papa"] },
  Card { id: 5, prompt: "food", answer: "Essen" },
  Card { id: 6, prompt: "to eat", answer: "essen" },
]

fn verdict(prompt: Str, typed: Str) -> Verdict {
  judge(typed, cards.first_where(card => card.prompt == prompt) else panic("no such card"), cards)
}

test "spacing, capitals and punctuation don't matter" {
  expect verdict("the car", "  El  Coche. ") == :right
  expect verdict("the car", "El carro") == :synonym
}

test "a near miss is a typo, of whichever answer it's near" {
  expect verdict("the car", "el cohce") == :typo("el coche")
  expect verdict("the car", "el caro") == :typo("el carro")
}

test "the same slip is a mix-up once it's another card's answer" {
  expect judge("pero", cards[0], []) == :typo("perro")
  expect verdict("dog", "pero") == :mix_up(1)
  expect verdict("dog", "Pero!") == :mix_up(1)
}

test "a missing accent is forgiven, unless that spells another card's synonym" {
  expect judge("papa", cards[3], []) == :accent("papá")
  expect verdict("dad", "papa") == :mix_up(4)
}

test "a capital counts where it tells two cards apart" {
  expect verdict("food", "essen") == :mix_up(6)
  expect verdict("food", "ESSEN") == :right
}

test "another card's answer is a mix-up even if it's misspelled, or lacks its article" {
  expect verdict("dog", "patatta") == :mix_up(4)
  expect verdict("dog", "péro") == :mix_up(1)
  expect verdict("dog", "coche") == :mix_up(2)
}

test "a misspelling that's as near to another card isn't forgiven" {
  expect verdict("dog", "perto") == :wrong
}

test "other misses" {
  expect verdict("the car", "la coche") == :article("el coche")
  expect verdict("the car", "carro") == :article("el carro")
  expect verdict("the car", "la bicicleta") == :wrong
  expect verdict("the car", " ? ") == :blank
}
