import ./judge { judge }
import ./judging { Slips, cards, misspell, verdict_alone, verdict_in_deck }

test "a slip is put down to the nearest of the card's answers" {
  expect verdict_alone("pelicula", ["películas", "película"]) == :accent("película")
}

test "another card's answer is a mix-up even if it's misspelled, or lacks its article" {
  expect verdict_in_deck("dog", "patatta") == :mix_up(4)
  expect verdict_in_deck("dog", "péro") == :mix_up(1)
  expect verdict_in_deck("dog", "coche") == :mix_up(2)
}

test "another card's word without its article is nearer than a typo" {
  night = Card { id: 9, prompt: "night", answer: "noche" }
  expect judge("coche", night, []) == :typo("noche")
  expect judge("coche", night, cards) == :mix_up(2)
}

test "a misspelling that's as near to another card isn't forgiven" {
  expect verdict_in_deck("dog", "perto") == :wrong
}

test "a mix-up names the nearest card, and not the first that's near" {
  expect verdict_in_deck("the car", "péro") == :mix_up(1)
}

test "no card is fewer slips away than the one that a mix-up names" (slips: Slips, first: u8) {
  deck = cards[first % cards.size..] + cards[..first % cards.size]
  asked = Card { id: 9, prompt: "the window", answer: "la ventana" }
  for answer in cards.flat_map(card => card.answers()) {
    typed = misspell(answer, slips)
    counts = cards.map(card => card.answers().filter_map(it => slips_between(typed, it)).min())
    fewest = counts.filter_map(count => count).min() else continue
    expect judge(typed, asked, deck) is :mix_up(id) and counts[id] == fewest
  }
}

test "a slip is still a slip if another card has the same answer" {
  fast = Card { id: 0, prompt: "fast", answer: "rápido" }
  quick = Card { id: 1, prompt: "quick", answer: "veloz", synonyms: ["rápido"] }
  expect judge("rapido", fast, [quick]) == :accent("rápido")
  expect judge("rápdio", quick, [fast]) == :typo("rápido")
}

test "a slip is still a slip if another card has the same answer and a part" {
  long = Card { id: 0, prompt: "how are you?", answer: "¿qué tal (estás)?" }
  short = Card { id: 1, prompt: "how's it going?", answer: "¿qué tal?" }
  expect judge("que tal", short, [long]) == :accent("¿qué tal?")
}

test "giving the asked card's answers to the other cards changes no verdict" (slips: Slips) {
  for asked in cards {
    sharing = cards.map(card => Card { ..card, synonyms: asked.answers() + card.synonyms })
    for answer in cards.flat_map(card => card.answers()) {
      typed = misspell(answer, slips)
      expect judge(typed, asked, sharing) == judge(typed, asked, cards)
    }
  }
}
