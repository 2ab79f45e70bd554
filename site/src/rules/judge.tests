import ./judging { cards, verdict_in_deck }

test "a near miss is a typo, of whichever answer it's near" {
  expect verdict_in_deck("the car", "el cohce") == :typo("el coche")
  expect verdict_in_deck("the car", "el caro") == :typo("el carro")
}

test "the same slip is a mix-up once it's another card's answer" {
  expect judge("pero", cards[0], []) == :typo("perro")
  expect verdict_in_deck("dog", "pero") == :mix_up(1)
  expect verdict_in_deck("dog", "Pero!") == :mix_up(1)
}

test "a missing accent is forgiven, unless that spells another card's synonym" {
  expect judge("papa", cards[3], []) == :accent("papá")
  expect verdict_in_deck("dad", "papa") == :mix_up(4)
}

test "a capital counts where it tells two cards apart" {
  expect verdict_in_deck("food", "essen") == :mix_up(6)
  expect verdict_in_deck("food", "ESSEN") == :right
}

test "other misses" {
  expect verdict_in_deck("the car", "la coche") == :article("el coche")
  expect verdict_in_deck("the car", "carro") == :article("el carro")
  expect verdict_in_deck("the car", "la bicicleta") == :wrong
  expect verdict_in_deck("the car", " ? ") == :blank
}
