// A student's cards and her progress. Other files can only change them by the methods here.
import json { Json }
import ./budget { Budget, minutes_for, turns_for_new_word }
import ./card { Card, Wording }
import ./changes {
  gains_synonym, has_same_words, is_answered, is_at_most_brought_forward, is_judged, is_scheduled,
  keeps_cards,
}
import ./diary { Answered, Diary }
import ./judge { Verdict, judge }
import ./lessons { ClassDate, Lessons }
import ./memory { Day, after_answer, gap_if_right }
import ./mix_ups { MixUps, Pair }
import ./spelling { tidy }
import ./word_list { Entry }

pub type Deck {
  pub readonly cards: List<Card> = [],
  pub readonly mix_ups: MixUps = MixUps(),
  pub readonly lessons: Lessons = Lessons(),
  pub budget: Budget = Budget {},
  diary: Diary = Diary {},
  next_id: Int = 0,
}
  // No two cards share an id, now or later.
  claim every i in 1..@cards.size { @cards[i - 1].id < @cards[i].id }
  claim every card in @cards { card.id < @next_id }

  // Only deleting loses a card, only editing changes its words, and only answers change progress.
  claim every method except [remove] { keeps_cards(old @cards, @cards) }
  claim every method except [add, add_synonym, reword, remove] {
    has_same_words(old @cards, @cards)
  }
  claim every method except [answer, answer_pair, remove] {
    every i, before in old @cards { @cards.get(i)?.memory == before.memory }
  }

  // No answer, correction or pasted word touches a lesson.
  claim every method except [
    put_in_lesson,
    take_out_of_lessons,
    move_lesson,
    remove_lesson,
    remove,
  ] { @lessons == old @lessons }

pub Deck is Json

pub type Addition = new_card | new_synonym | duplicate
pub type RewordError = blank | prompt_taken | card_changed

// A backup is the deck as JSON.
pub proof fn a_deck_reads_back(deck: Deck) {
  claim json.try_decode<Deck>(json.encode(deck)) == deck
}

pub fn Deck.new() -> Deck { Deck {} }

pub fn Deck.from_backup(text: Str) -> Deck? {
  deck = try json.try_decode<Deck>(text)
  if deck.cards.is_empty() { return none }  // Any other JSON object reads as an empty deck.
  if deck.next_id > Int.max_value() / 2 { return none }  // New words would run out of ids.

  ids = Set.of(deck.cards.map(card => card.id))
  if deck.lessons.card_ids.any((_, words) => not ids.has_all(words)) { return none }
  deck
}

pub proof fn ids_are_distinct(deck: Deck) {
  claim every later in 0..deck.cards.size {
    every earlier in 0..later { deck.cards[earlier].id < deck.cards[later].id }
  }
}

pub fn Deck.card(self, id: Int) -> Card? {
  claim every card in @cards {
    if card.id == id { result == card }
  }

  @cards.first_where(card => card.id == id)
}

pub fn Deck.cards_of(self, pair: Pair) -> (Card, Card)? {
  (try @card(pair.first), try @card(pair.second))
}

// Only the latest day's diary is kept.
pub fn Deck.diary_on(self, day: Day) -> Diary {
  if @diary.day == day { @diary } else { Diary { day } }
}

// The minutes are on top of those that she has spent, which may be more than the budget now allows.
pub fn Deck.extend_day(edit self, day: Day, minutes: u16) {
  @diary = @diary_on(day)
  overspent = minutes_for(@diary.turns_spent()) - @budget.minutes_on(day)
  @diary.extra_minutes = u16(max(Int(@diary.extra_minutes), overspent)).saturating_add(minutes)
}

// Nobody could tell which of two cards with one prompt was being asked, so they're joined.
pub fn Deck.add(edit self, entry: Entry) -> Addition {
  // Pasting a list never takes away a word that a card already has.
  claim every i, before in old @cards {
    @cards[i] == Card { ..before, synonyms: @cards[i].synonyms }
      and every synonym in before.synonyms { @cards[i].synonyms.has(synonym) }
  }

  Entry { prompt, answer, synonyms } = entry
  position = @cards.find_where(card => card.prompt == prompt) else {
    @cards.push(Card { id: @next_id, prompt, answer, synonyms })
    @next_id += 1
    return :new_card
  }

  unknown = ([answer] + synonyms).filter(it => not @cards[position].matches_exactly(it))
  @cards[position].synonyms.extend(unknown)
  if unknown.is_empty() { :duplicate } else { :new_synonym }
}

pub fn Deck.add_synonym(edit self, id: Int, synonym: Text) {
  claim gains_synonym(old @cards, @cards, id, synonym)

  position = @cards.find_where(card => card.id == id) else return
  @cards[position].synonyms.push(synonym)
}

// `prompt` and `answers` are the editor's two fields, as she left them.
pub fn Deck.reword(edit self, chosen: Wording, prompt: Str, answers: Str) {
  // No words are overwritten but those that she saw, and her own are saved unless it fails.
  claim every i, before in old @cards {
    if fails or before.wording() != chosen { @cards[i] == before }
  }

  claim if succeeds {
    any card in @cards {
      (card.id, card.prompt) == (chosen.id, tidy(prompt))
        and if answers != chosen.answers {
          Entry.of(prompt, answers) is some(entry)
            and (card.answer, card.synonyms) == (entry.answer, entry.synonyms)
        }
    }
  }

  // A card's answers never change when she corrects only its prompt.
  claim if answers == chosen.answers {
    every i, before in old @cards {
      (@cards[i].answer, @cards[i].synonyms) == (before.answer, before.synonyms)
    }
  }

  // Answers that she left alone aren't read again, since that would divide one such as "km/h".
  var retyped: Entry? = none
  if answers != chosen.answers {
    retyped = Entry.of(prompt, answers) else fail RewordError.blank
  }

  new_prompt = tidy(prompt)
  if new_prompt.is_empty() { fail RewordError.blank }
  if @cards.any(card => card.id != chosen.id and card.prompt == new_prompt) {
    fail RewordError.prompt_taken
  }

  position = @cards.find_where(card => card.has_wording(chosen)) else fail RewordError.card_changed
  @cards[position].prompt = new_prompt
  if retyped is some(entry) {
    @cards[position].answer = entry.answer
    @cards[position].synonyms = entry.synonyms
  }
}

pub fn Deck.remove(edit self, chosen: Wording) {
  claim every card: Card {
    @cards.has(card)
      == (old @cards.has(card) and (card.id != chosen.id or card.wording() != chosen))
  }

  // A deleted word leaves its lessons, and no other word does.
  spec is_there = any card in old @cards { card.has_wording(chosen) }
  claim every day: Day, id: Int {
    @lessons.has_word(day, id)
      == (old @lessons.has_word(day, id) and not (is_there and id == chosen.id))
  }

  position = @cards.find_where(card => card.has_wording(chosen)) else return
  _ = @cards.remove(position)
  @mix_ups.remove_card(chosen.id)
  @lessons.remove_card(chosen.id)
}

// A lesson's cards, oldest first.
pub fn Deck.words_for(self, class_day: Day) -> List<Card> {
  @cards.filter(card => @lessons.has_word(class_day, card.id))
}

pub fn Deck.without_lessons(self) -> Deck { Deck { ..self, lessons: Lessons() } }

// The deck as it would be with just these cards.
pub fn Deck.with_only(self, ids: Set<Int>) -> Deck {
  Deck { ..self, cards: @cards.filter(card => ids.has(card.id)) }
}

pub fn Deck.put_in_lesson(edit self, chosen: Wording, date: ClassDate) {
  claim identical(self, Deck { ..old self, lessons: @lessons })
  spec is_there = any card in old @cards { card.has_wording(chosen) }
  claim every day: Day, id: Int {
    @lessons.has_word(day, id)
      == (old @lessons.has_word(day, id) or (is_there and day == date.day and id == chosen.id))
  }

  if @cards.any(card => card.has_wording(chosen)) { @lessons.put(chosen.id, date) }
}

pub fn Deck.take_out_of_lessons(edit self, chosen: Wording) {
  claim identical(self, Deck { ..old self, lessons: @lessons })
  spec is_there = any card in old @cards { card.has_wording(chosen) }
  claim every day: Day, id: Int {
    @lessons.has_word(day, id)
      == (old @lessons.has_word(day, id) and not (is_there and id == chosen.id))
  }

  if @cards.any(card => card.has_wording(chosen)) { @lessons.remove_card(chosen.id) }
}

pub fn Deck.move_lesson(edit self, from: Day, to: ClassDate) {
  claim identical(self, Deck { ..old self, lessons: @lessons })

  @lessons.move(from, to)
}

pub fn Deck.remove_lesson(edit self, class_day: Day) {
  claim identical(self, Deck { ..old self, lessons: @lessons })

  @lessons.remove(class_day)
}

pub fn Deck.dismiss_pair(edit self, first: Int, second: Int) { @mix_ups.dismiss(first, second) }

// Judges what was typed for a card, and schedules that card. It's none if there's no such card.
pub fn Deck.answer(edit self, id: Int, typed: Str, today: Day) -> Verdict? {
  claim (result is none) == not old @cards.any(card => card.id == id)
  claim @cards.size == old @cards.size

  // Answering one card doesn't let another off its retry.
  claim every i, before in old @cards {
    @cards[i].id == before.id
      and if before.id != id and before.needs_retry(today) { @cards[i].needs_retry(today) }
  }

  // A missed card always returns sooner than it would have if answered correctly.
  claim every i, before in old @cards {
    if before.id == id and result is some(verdict) {
      spec if_right = today + gap_if_right(before.memory, today)
      verdict == judge(typed, before, old @cards)
        and @cards[i].memory is some(after)
        and if verdict.grade() == :right { after.due() == if_right } else { after.due() < if_right }
        and if verdict.grade() == :missed { after.needs_retry(today) }
    }
  }

  claim if result is some(verdict) { is_judged(old @cards, id, typed, verdict) }
  claim if result is some(verdict) { is_answered(old @cards, @cards, id, verdict.grade(), today) }
  claim if result is some(:mix_up(other_id)) { @mix_ups.keeps_apart(id, other_id) }

  position = try @cards.find_where(card => card.id == id)
  asked = @cards[position]
  verdict = judge(typed, asked, @cards)
  @cards[position].memory = after_answer(asked.memory, verdict.grade(), today)

  if verdict is :mix_up(other_id) {
    @mix_ups.confuse(id, other_id, today)
    bring_forward(edit @cards, other_id, today)
  } else if verdict.grade() != :missed and not asked.needs_retry(today) {
    @mix_ups.recall(id, today)
  }

  @diary = @diary_on(today)
  @diary.answers.push(Answered { card_id: id, verdict, turns: turns_to_ask(asked, today) })
  verdict
}

// Answers two cards that were asked side by side. Each comes with what was typed for it.
pub fn Deck.answer_pair(
  edit self,
  first: (Int, Str),
  second: (Int, Str),
  today: Day,
) -> (Verdict, Verdict)? {
  // A card that's missed side by side comes back today, just as one that's missed alone does.
  claim if result is some(given) and first.0 != second.0 {
    is_scheduled(old @cards, @cards, first.0, given.0.grade(), today)
      and is_scheduled(old @cards, @cards, second.0, given.1.grade(), today)
  }

  claim if result is some(given) {
    is_judged(old @cards, first.0, first.1, given.0)
      and is_judged(old @cards, second.0, second.1, given.1)
  }

  claim (result is none)
    == not old (@cards.any(it => it.id == first.0) and @cards.any(it => it.id == second.0))

  spec at_first = @cards
  if @card(second.0) is none { return none }
  first_verdict = try @answer(first.0, first.1, today)
  spec after_first = @cards
  second_verdict = try @answer(second.0, second.1, today)
  spec after_both = @cards
  is_won = first_verdict.grade() != :missed and second_verdict.grade() != :missed
  @mix_ups.compare(first.0, second.0, is_won, today)

  // A right second answer mustn't put off a word that the first answer has just confused.
  if first_verdict is :mix_up(other_id) { bring_forward(edit @cards, other_id, today) }

  prove is_judged(at_first, second.0, second.1, second_verdict)
  prove if first.0 != second.0 {
    is_scheduled(at_first, @cards, first.0, first_verdict.grade(), today)
      and is_scheduled(at_first, @cards, second.0, second_verdict.grade(), today)
  } by {
    changes.both_are_scheduled(
      at_first,
      after_first,
      after_both,
      @cards,
      (first.0, first_verdict.grade()),
      (second.0, second_verdict.grade()),
      today,
    )
  }

  (first_verdict, second_verdict)
}

// The other word of a mix-up may not be due for months, and the pair can't wait that long.
fn bring_forward(edit cards: List<Card>, id: Int, today: Day) {
  claim has_same_words(old cards, cards)
  claim every i, card in old cards { is_at_most_brought_forward(card, cards[i], today) }

  position = cards.find_where(card => card.id == id) else return
  if edit cards[position].memory is some(known) { known.bring_forward(today + 1) }
}

pub fn turns_to_ask(card: Card, today: Day) -> diary.Turns {
  if card.is_new() { turns_for_new_word } else if card.needs_retry(today) { 0 } else { 1 }
}
