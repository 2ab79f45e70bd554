import json
import ./fixtures { deck_of }

test "an overruled mix-up leaves the deck as if the synonym had always been there" {
  deck = deck_of("big = grande\nlarge = amplio")
  missed = Attempt.of(deck, :single(deck.cards[1]), ["grande"], 100)
  expect missed?.marks[0].verdict == :mix_up(0)

  var expected = deck_of("big = grande\nlarge = amplio / grande")
  expect expected.answer(1, "grande", 100) == :synonym
  expect missed?.with_synonym(0)?.after == expected
}

// Only a backup that was edited by hand can have two such cards.
test "the synonym goes to the card that was asked, even if another has the same prompt" {
  deck = json.decode<Deck>(json.encode(deck_of("be = ser\nstay = estar")).replace("stay", "be"))
  overruled = Attempt.of(deck, :single(deck.cards[1]), ["quedar"], 100)?.with_synonym(0)
  expect overruled?.after.cards.map(card => card.answers()) == [["ser"], ["estar", "quedar"]]
}

test "overruling one answer of a pair doesn't forgive the other" {
  deck = deck_of("big = grande\nlarge = amplio")
  pair: Question = :side_by_side(deck.cards[0], deck.cards[1])
  missed = Attempt.of(deck, pair, [" muy  alto ", "ancho"], 100) else panic("both are there")
  expect missed.marks.map(mark => mark.typed) == ["muy alto", "ancho"]
  expect missed.with_synonym(0)?.marks.map(mark => mark.verdict) == [:synonym, :wrong]
  expect missed.with_synonym(1)?.marks.map(mark => mark.verdict) == [:wrong, :synonym]

  var expected = deck_of("big = grande / muy alto\nlarge = amplio / ancho")
  _ = expected.answer_pair((0, "muy alto"), (1, "ancho"), 100)
  expect missed.with_synonym(1)?.with_synonym(0)?.after == expected
}

test "a typo is no longer forgiven once it's the other card's synonym" {
  deck = deck_of("big = grande\nlarge = amplio")
  pair: Question = :side_by_side(deck.cards[0], deck.cards[1])
  attempt = Attempt.of(deck, pair, ["amplia", "amplia"], 100) else panic("both are there")
  expect attempt.marks[1].verdict == :typo("amplio")
  expect attempt.with_synonym(0)?.marks[1].verdict == :mix_up(0)
}

test "overruling another card's word with a capital doesn't make that wrong for its own card" {
  deck = deck_of("big = grande\nlarge = amplio")
  overruled = Attempt.of(deck, :single(deck.cards[1]), ["Grande"], 100)?.with_synonym(0)
  var after = overruled?.after else panic("the card is there")
  expect after.answer(0, "Grande", 100) == :right
  expect after.answer(1, "grande", 103) == :synonym
}

test "an overruled answer's forms are spelled as the deck already has them" {
  deck = deck_of("hello = ¡Buenos días!\nhi = hola")
  (typed, saved): (Text, Text) = each(
    ("buenos (y felices) días", "¡Buenos (y felices) días!"),
    ("¡Buenos días (Sra.)!", "¡Buenos días (Sra.)!"),
    ("Buenas (fam.)", "Buenas (fam.)"),
  )

  overruled = Attempt.of(deck, :single(deck.cards[1]), [typed], 100)?.with_synonym(0)
  expect overruled?.after.cards[1].synonyms == [saved]
}

table Spelling | text: Str {
  plain        | "grande"
  capital      | "Grande"
  shouted      | "¡GRANDE!"
  verb         | "essen"
  noun         | "Essen"
  either       | "ESSEN."
  unknown      | "ancho"
  sentence     | "Ancho."
  with_part    | "Grande (m.)"
  plural       | "Ancho(s)"
  small        | "pequeño"
  small_again  | "Pequeño"
}

type Position = Int where 0 <= it < 4

test "an answer that's right stays right, whatever she overrules" (
  steps: List<(Position, Spelling)>,
) {
  var deck = deck_of("big = grande\nlarge = amplio / pequeño (m.)\nfood = Essen\nto eat = essen")
  for (position, typed) in steps {
    attempt = Attempt.of(deck, :single(deck.cards[position]), [typed.text], 100)
    if attempt?.marks[0].verdict.grade() == :right { continue }  // There's no button to press.

    after = attempt?.with_synonym(0)?.after else panic("the card is there")
    for i, card in deck.cards {
      for later in Spelling.all {
        if judge.judge(later.text, card, deck.cards).grade() == :right {
          expect judge.judge(later.text, after.cards[i], after.cards).grade() == :right
        }
      }
    }

    deck = after
  }
}
