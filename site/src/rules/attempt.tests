import ./fixtures { deck_of }

test "an overruled mix-up leaves the deck as if the synonym had always been there" {
  deck = deck_of("big = grande\nlarge = amplio")
  missed = Attempt.of(deck, :single(deck.cards[1]), ["grande"], 100)
  expect missed?.marks[0].verdict == :mix_up(0)

  var expected = deck_of("big = grande\nlarge = amplio / grande")
  expect expected.answer(1, "grande", 100) == :synonym
  expect missed?.with_synonym(0)?.after == expected
}
