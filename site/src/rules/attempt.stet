// One go at a question. It keeps the deck as it was, so that the student can overrule the verdict.
import ./card { Card }
import ./deck { Deck }
import ./judge { Verdict }
import ./memory { Day }
import ./session { Question }
import ./spelling { tidy }
import ./word_list { Entry }

// `card` is as the answer left it.
pub data Marked { card: Card, typed: Text, verdict: Verdict }

pub type Attempt {
  question: Question,
  day: Day,
  before: Deck,
  pub readonly after: Deck,
  pub readonly marks: List<Marked>,
}

// It's none if one of the question's cards has been deleted since it was asked.
pub fn Attempt.of(deck: Deck, question: Question, typed: [Text], day: Day) -> Attempt? {
  require typed.size == question.cards().size

  var after = deck
  verdicts: List<Verdict> = match question {
    :single(card) => [try after.answer(card.id, typed[0], day)]
    :side_by_side(left, right) => {
      (first, second) = try after.answer_pair((left.id, typed[0]), (right.id, typed[1]), day)
      [first, second]
    }
  }

  var marks = List<Marked>()
  for i, card in question.cards() {
    marks.push(Marked {
      card: try after.card(card.id),
      typed: tidy(typed[i]),
      verdict: verdicts[i],
    })
  }

  Attempt { question, day, before: deck, after, marks }
}

// The same attempt, as it would have gone if one of its answers had been a known synonym.
pub fn Attempt.with_synonym(self, position: Int) -> Attempt? {
  var deck = copy @before
  _ = deck.add(Entry { prompt: @marks[position].card.prompt, answer: @marks[position].typed })
  Attempt.of(deck, @question, @marks.map(mark => mark.typed), @day)
}
