// Decides what a typed answer was: right, a synonym, a typo, another card's answer, or just wrong.
import json { Json }
import ./brackets { Choice, Phrase }
import ./card { Card }
import ./memory { Grade }
import ./nearness { form_but_for_article, misspelled_form, nearest_other_card, resembled_form }
import ./right_answers { forms_of, has_loose_match }
import ./slips { differs_by_article, has_article_of, swaps_a_part }
import ./spelling { loose_key, loosest_key, tidy }

// `meant` is the form that she was nearest to.
pub type Verdict =
  | right
  | synonym
  | accent(meant: Text)
  | typo(meant: Text)
  | mix_up(other_id: Int)
  | article(meant: Text)  // The word was right, but not the article in front of it.
  | wrong
  | blank

pub Verdict is Json

pub fn Verdict.grade(self) -> Grade {
  claim (result == :right) == (self is :right | :synonym)
  claim if self is :mix_up(_) { result == :missed }

  match self {
    :right | :synonym => :right
    :accent(_) | :typo(_) => :slipped
    :mix_up(_) | :article(_) | :wrong | :blank => :missed
  }
}

// `cards` is the whole deck, which may include the card that was asked.
pub fn judge(typed: Str, asked: Card, cards: [Card]) -> Verdict {
  spec is_anothers = any other in cards { other.id != asked.id and other.matches_exactly(typed) }

  // An answer that exactly matches a different card is never forgiven as a typo.
  claim if is_anothers {
    result is not :typo(_) and result is not :accent(_) and result.grade() != :slipped
  }

  claim if is_anothers and not asked.matches_exactly(typed) { result is :mix_up(_) }

  // A wrong or missing article is never forgiven as a typo.
  claim forgives_no_article(result, typed, asked)

  // Nothing is marked right but the card's own answers.
  claim if result.grade() == :right {
    asked.matches_exactly(typed)
      or any form in asked.forms() { loose_key(form) == loose_key(typed) }
  }

  // A right answer is never marked down, and no card is blamed that isn't in the deck.
  claim if asked.matches_exactly(typed) { result.grade() == :right }
  claim if not is_anothers and is_loosely_right(typed, asked) { result.grade() == :right }
  claim if result.grade() == :right {
    (result == :right) == has_loose_match(forms_of(asked.answer), typed)
  }

  claim if result is :mix_up(id) {
    id != asked.id and any other in cards { other.id == id }
  }

  // Capitals only matter where they tell two cards apart, as with "Essen" and "essen".
  if asked.matches_exactly(typed) { return accepted(typed, asked) }
  if cards.first_where(it => it.id != asked.id and it.matches_exactly(typed)) is some(other) {
    return :mix_up(other.id)
  }

  if loose_key(typed).is_empty() { return :blank }
  if asked.matches_loosely(typed) { return accepted(typed, asked) }
  if cards.first_where(it => it.id != asked.id and it.matches_loosely(typed)) is some(other) {
    return :mix_up(other.id)
  }

  judge_misspelling(typed, asked, cards)
}

fn accepted(typed: Str, asked: Card) -> Verdict {
  if has_loose_match(forms_of(asked.answer), typed) { :right } else { :synonym }
}

// A misspelling is only forgiven if it's nearer to this card than to any other.
fn judge_misspelling(typed: Str, asked: Card, cards: [Card]) -> Verdict {
  claim if result is :mix_up(id) {
    id != asked.id and any other in cards { other.id == id }
  }

  claim forgives_no_article(result, typed, asked)

  forms = asked.forms()
  misspelled = misspelled_form(typed, forms)
  if misspelled is none and form_but_for_article(typed, forms) is some(meant) {
    return :article(meant)
  }

  if nearest_other_card(typed, asked, cards) is some(other) {
    own = resembled_form(typed, forms) else return :mix_up(other.id)
    if other.slips < own.slips { return :mix_up(other.id) }
    if other.slips == own.slips { return :wrong }
  }

  meant = misspelled else return :wrong
  if meant.slips == 0 { return :accent(meant.form) }
  if swaps_a_part(typed, asked.answers()) { :wrong } else { :typo(meant.form) }
}

// Leaving out a part, or typing it without its brackets, is never marked down, whatever the other
// cards are.
pub proof fn a_form_is_never_marked_down(
  asked: Card,
  cards: [Card],
  answer: Text,
  phrase: Phrase,
  choices: [Choice],
  typed: Str,
) {
  require asked.answers().has(answer) and phrase.is_written_as(answer)
  require choices.size == phrase.parts.size and typed.bytes == phrase.typed(choices, choices.size)
  require right_answers.with_gaps_open(answer) returns _
  claim if tidy(typed) returns form and judge(form, asked, cards) returns verdict {
    verdict.grade() == :right and if answer == asked.answer { verdict == :right }
  }

  right_answers.every_choice_is_a_form(phrase, answer, choices, typed)
}

pub spec fn is_loosely_right(typed: Str, card: Card) -> Bool {
  spelled = loose_key(typed)
  is_answer = loose_key(card.answer) == spelled
    or any it in card.synonyms { loose_key(it) == spelled }
  not spelled.is_empty() and (is_answer or any form in card.forms() { loose_key(form) == spelled })
}

spec fn forgives_no_article(verdict: Verdict, typed: Str, asked: Card) -> Bool {
  forms = asked.forms()
  match verdict {
    :accent(meant) => forms.has(meant) and loosest_key(typed) == loosest_key(meant)
    :typo(meant) => forms.has(meant)
      and has_article_of(typed, meant)
      and every form in forms { not differs_by_article(typed, form) }
    else => verdict.grade() != :slipped
  }
}
