import ./deck { Deck }
import ./fixtures { deck_of, due }

fn stage(deck: Deck) -> Stage { deck.mix_ups.pairs[0].stage }

fn confused_on_day_100() -> Deck {
  var deck = deck_of("dog = perro\nbut = pero\npear = pera")
  _ = deck.answer(1, "pero", 99)
  _ = deck.answer(0, "pero", 100)
  deck
}

fn recalled_by_day_102() -> Deck {
  var deck = confused_on_day_100()
  _ = deck.answer(1, "pero", 101)
  _ = deck.answer(0, "perro", 102)
  deck
}

test "a mix-up parts the two words, and brings the other one forward" {
  deck = confused_on_day_100()
  expect deck.mix_ups.rivals_of(0) == [1] and deck.mix_ups.rivals_of(1) == [0]
  expect due(deck, 0) == 100 and due(deck, 1) == 101
}

test "a word that has just been shown doesn't count as recalled" {
  var deck = confused_on_day_100()
  _ = deck.answer(0, "perro", 100)
  _ = deck.answer(1, "", 101)
  _ = deck.answer(1, "pero", 101)
  expect stage(deck) == :apart([0, 1])
  _ = deck.answer(0, "perro", 102)
  expect stage(deck) == :apart([1])
}

test "two wins in a row, side by side, untangle a pair" {
  var deck = recalled_by_day_102()
  expect stage(deck) == :side_by_side(false)
  _ = deck.answer_pair((0, "perro"), (1, "pero"), 103)
  expect stage(deck) == :side_by_side(true)
  _ = deck.answer_pair((0, "perro"), (1, ""), 104)
  _ = deck.answer_pair((1, "pero"), (0, "perro"), 105)
  expect stage(deck) == :side_by_side(true)
  _ = deck.answer_pair((0, "perro"), (1, "pero"), 106)
  expect stage(deck) == :untangled
}

test "confusing them side by side parts them again" {
  var deck = recalled_by_day_102()
  _ = deck.answer_pair((0, "pero"), (1, "pero"), 103)
  expect stage(deck) == :apart([0, 1]) and deck.mix_ups.pairs.size == 1
  expect due(deck, 0) == 103 and due(deck, 1) == 104
}

test "a pair waits while one of its words is kept from a third" {
  var deck = recalled_by_day_102()
  _ = deck.answer(2, "pero", 102)
  expect deck.mix_ups.ready_to_compare().is_empty()
  deck.remove(deck.cards[2].wording())
  expect deck.mix_ups.ready_to_compare().size == 1
}

test "a pair waits for whichever of its words is kept from a third" {
  var deck = recalled_by_day_102()
  _ = deck.answer(2, each("perro", "pero"), 102)
  expect deck.mix_ups.ready_to_compare().is_empty()
}

test "both words can't be recalled on one day" {
  var deck = confused_on_day_100()
  _ = deck.answer(1, "pero", 101)
  _ = deck.answer(0, "perro", 101)
  expect stage(deck) == :apart([0])
}

test "a win counts only for the pair that was asked" {
  var deck = recalled_by_day_102()
  _ = deck.answer(2, "pero", 102)
  _ = deck.answer(1, "pero", 103)
  _ = deck.answer(2, "pera", 104)
  _ = deck.answer_pair((0, "perro"), (1, "pero"), 105)
  expect deck.mix_ups.pairs.map(pair => (pair.stage, pair.since))
    == [(:side_by_side(true), 105), (:side_by_side(false), 104)]
}

test "a pair isn't half answered if one of its cards has been deleted" {
  var deck = recalled_by_day_102()
  deck.remove(deck.cards[each(0, 1)].wording())
  before = copy deck
  expect deck.answer_pair((0, ""), (1, ""), 103) is none
  expect deck == before and deck.mix_ups.pairs.is_empty()
}
