// One go at a question. It keeps the deck as it was, so that the student can overrule the verdict.
import ./card { Card }
import ./changes { gains_synonym, has_same_words, is_judged, is_scheduled }
import ./deck { Deck }
import ./judge { Verdict, judge }
import ./memory { Day }
import ./plan { spread }
import ./right_answers { forms_of }
import ./session { Question }
import ./spelling { loose_key, tidy }

// `card` is as the answer left it.
pub data Marked { card: Card, typed: Text, verdict: Verdict }

pub type Attempt {
  question: Question,
  day: Day,
  before: Deck,
  pub readonly after: Deck,
  pub readonly marks: List<Marked>,
}
  // No card is lost or reworded, and each one that was asked has a mark.
  claim has_same_words(@before.cards, @after.cards)
  claim @question.has_no_card_twice() and @marks.size == @question.cards().size
  claim every i, mark in @marks {
    mark.card.id == @question.cards()[i].id and @after.cards.has(mark.card)
  }
  claim every mark in @marks {
    is_scheduled(@before.cards, @after.cards, mark.card.id, mark.verdict.grade(), @day)
  }

// It's none if one of the question's cards has been deleted since it was asked.
pub fn Attempt.of(deck: Deck, question: Question, typed: [Text], day: Day) -> Attempt? {
  require typed.size == question.cards().size
  require question.has_no_card_twice()
  claim (result is none)
    == any asked in question.cards() { not deck.cards.any(it => it.id == asked.id) }
  claim if result is some(attempt) {
    attempt.before == deck
      and attempt.day == day
      and attempt.question == question
      and attempt.is_judged_by_the_rules(typed)
  }

  var after = deck
  verdicts: List<Verdict> = match question {
    :single(card) => [try after.answer(card.id, typed[0], day)]
    :side_by_side(left, right) => {
      (first, second) = try after.answer_pair((left.id, typed[0]), (right.id, typed[1]), day)
      [first, second]
    }
  }

  var marks = List<Marked>()
  for i, card in question.cards() {
    marks.push(Marked {
      card: try after.card(card.id),
      typed: tidy(typed[i]),
      verdict: verdicts[i],
    })
  }

  Attempt { question, day, before: deck, after, marks }
}

// The same attempt, as it would have gone if one of its answers had been a known synonym.
pub fn Attempt.with_synonym(self, position: Int) -> Attempt? {
  require 0 <= position < @marks.size
  spec mark = @marks[position]

  // Her answer is now right, and the other of a pair is still held to the rules.
  claim result is some(overruled) and overruled.marks[position].verdict.grade() == :right
  claim if result is some(overruled) {
    overruled.day == @day and overruled.is_judged_by_the_rules(@marks.map(it => it.typed))
  }

  // It starts again from the same cards, of which only the asked one has gained a word.
  claim if result is some(overruled) {
    spec gained = usual_spelling(mark.typed, @before.cards)
    gains_synonym(@before.cards, overruled.before.cards, mark.card.id, gained)
  }

  var deck = copy @before
  deck.add_synonym(@marks[position].card.id, usual_spelling(@marks[position].typed, @before.cards))
  Attempt.of(deck, @question, @marks.map(it => it.typed), @day)
}

// How the deck already writes `typed`, if it does. A second spelling would seem to tell two cards
// apart, and so become a mix-up on the card that has the first.
fn usual_spelling(typed: Str, cards: [Card]) -> Text {
  claim loose_key(result) == loose_key(typed)
  claim if loose_key(typed).is_empty() or any card in cards { card.matches_exactly(typed) } {
    result == typed
  }

  spelled = loose_key(typed)
  if spelled.is_empty() or cards.any(card => card.matches_exactly(typed)) { return typed }
  known = cards.flat_map(card => card.forms())
  if known.first_where(form => loose_key(form) == spelled) is some(form) { return form }

  // If it has parts, its other forms mustn't be second spellings either.
  unknown = forms_of(typed).filter(form => not known.has(form))
  loose = Set.of(unknown.map(form => loose_key(form)))
  usual = known.first_where(form => loose.has(loose_key(form))) else return typed
  var respelled = copy spelled
  for word in usual.words() { respelled = respelled.replace_first(loose_key(word), word) }
  if loose_key(respelled) == spelled { respelled } else { typed }
}

// What's left of her answers when she presses Show me. An empty field shows which word she means to
// give up on. If a pair has none, she's giving up on each word that isn't right.
pub fn kept_on_giving_up(deck: Deck, question: Question, typed: [Text]) -> List<Text> {
  require typed.size == question.cards().size

  if typed.any(text => text.is_blank()) { return typed }
  :side_by_side(left, right) = question else return [""]
  [kept_if_right(typed[0], left, deck), kept_if_right(typed[1], right, deck)]
}

fn kept_if_right(typed: Text, asked: Card, deck: Deck) -> Text {
  if judge(typed, asked, deck.cards).grade() == :right { typed } else { "" }
}

// A right answer is never marked down because she gave up on the word beside it.
pub proof fn giving_up_spares_a_right_answer(
  deck: Deck,
  left: Card,
  right: Card,
  typed: [Text],
  position: Int,
  day: Day,
) {
  require deck.cards.has(left) and deck.cards.has(right) and left.id != right.id
  require typed.size == 2 and 0 <= position < 2

  spec question = Question.side_by_side(left, right)
  spec asked = if position == 0 { left } else { right }
  claim if judge(typed[position], asked, deck.cards) returns verdict
      and kept_on_giving_up(deck, question, typed) returns kept
      and Attempt.of(deck, question, kept, day) returns attempt {
    attempt is some(it)
      and if verdict.grade() == :right { it.marks[position].verdict.grade() == :right }
  }
}

spec fn Attempt.is_judged_by_the_rules(self, typed: [Text]) -> Bool {
  typed.size == @marks.size and every i, mark in @marks {
    is_judged(@before.cards, mark.card.id, typed[i], mark.verdict)
  }
}

// However full the days are, a missed card is planned for that day, and a right one for a later
// one.
pub proof fn a_miss_is_planned_sooner(attempt: Attempt, position: Int) {
  require 0 <= position < attempt.marks.size

  spec mark = attempt.marks[position]
  claim if spread(attempt.after, attempt.day) returns plan {
    every booking in plan.bookings {
      if booking.card.id == mark.card.id {
        match mark.verdict.grade() {
          :missed => booking.day == attempt.day
          :slipped => booking.day >= attempt.day
          :right => booking.day > attempt.day
        }
      }
    }
  }
}
