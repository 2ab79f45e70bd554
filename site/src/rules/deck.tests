import ./fixtures { deck_of, due }

test "a prompt that's pasted again gains a synonym, and no second card" {
  var deck = deck_of("car = coche")
  expect deck.add(Entry { prompt: "car", answer: "coche" }) == :duplicate
  expect deck.add(Entry { prompt: "car", answer: "carro", synonyms: ["coche"] }) == :new_synonym
  expect deck.cards.map(card => card.answers()) == [["coche", "carro"]]
}

test "rewording keeps a card's progress, and can't take another's prompt" {
  var deck = deck_of("dog = pero\ncat = gato")
  _ = deck.answer(0, "pero", 100)
  deck.reword(deck.cards[0].wording(), "dog", "perro")
  expect deck.cards[0].answer == "perro" and due(deck, 0) == 103
  expect deck.reword(deck.cards[0].wording(), "cat", "perro") fails RewordError.prompt_taken
}

test "whatever answers a card has, its prompt can be corrected alone" (
  answer: Text,
  others: List<Text>,
) {
  var deck = Deck()
  _ = deck.add(Entry { prompt: "speed", answer, synonyms: others })
  shown = deck.cards[0].wording()
  deck.reword(shown, " kph ", shown.answers)
  expect deck.cards == [Card { id: 0, prompt: "kph", answer, synonyms: others }]
  expect deck.reword(deck.cards[0].wording(), " ", shown.answers) fails RewordError.blank
}

test "once she changes a card's answers, they're all read again" {
  var deck = deck_of("speed = velocidad")
  deck.add_synonym(0, "km/h")
  deck.reword(deck.cards[0].wording(), "speed", "rapidez / km/h")
  expect deck.cards[0].answers() == ["rapidez", "km", "h"]
}

test "a removed card can't be answered, and its id isn't used again" {
  var deck = deck_of("dog = perro\ncat = gato")
  deck.remove(deck.cards[1].wording())
  _ = deck.add(Entry { prompt: "cow", answer: "vaca" })
  expect deck.answer(1, "gato", 100) is none
  expect deck.cards.map(card => card.id) == [0, 2]
}

test "the diary counts three turns for a new word, none for a retry and one for a review" {
  var deck = deck_of("dog = perro")
  expect deck.answer(0, "", 100) == :blank
  expect deck.answer(0, "perro", 100) == :right
  expect deck.diary_on(100).turns_spent() == 3
  expect deck.answer(0, "perro", 101) == :right
  expect deck.diary_on(101).turns_spent() == 1 and deck.diary_on(101).first_tries().size == 1
}

test "a deck reads back from JSON, unless two of its cards share an id" {
  var deck = deck_of("dog = perro\ncat = gato")
  _ = deck.answer(0, "gato", 100)
  saved = json.encode(deck)
  expect json.try_decode<Deck>(saved) == deck
  expect json.try_decode<Deck>(saved.replace(`"id":1`, `"id":0`)) is none
}

// It would be asked twice in one question, and the second answer would hide a miss in the first.
test "a backup can't have a word confused with itself" {
  var deck = deck_of("dog = perro\ncat = gato")
  _ = deck.answer(0, "gato", 100)
  expect json.try_decode<Deck>(json.encode(deck).replace(`"second":1`, `"second":0`)) is none
}

test "extra minutes count for their own day alone, even before its first answer" {
  var deck = deck_of("dog = perro")
  _ = deck.answer(0, "perro", 100)
  deck.extend_day(101, 5)
  expect deck.diary_on(101) == Diary { day: 101, extra_minutes: 5 }
  expect deck.diary_on(102).extra_minutes == 0
}

test "a word is familiar from exactly a week, and solid from three" {
  standings = [6, 7, 20, 21].map(days => {
    Card {
      id: 0,
      prompt: "a",
      answer: "b",
      memory: memory.Memory { seen: 0, strength: days, wait: 1 },
    }.standing()
  })

  expect standings == [:learning, :familiar, :familiar, :solid]
}
