// The deck as it's saved in this browser. The screens change it only by the functions here.
import json { Json }
import storage
import ./days
import ./rules/attempt { Attempt }
import ./rules/budget { Budget, Week }
import ./rules/card { Wording }
import ./rules/deck { Deck }
import ./rules/lessons { ClassDate }
import ./rules/memory { Day }
import ./rules/mix_ups { Pair }
import ./rules/plan { spread }
import ./rules/sample
import ./rules/session { Question, load_on }
import ./rules/word_list { Entry }

// Only the sample has `days_skipped`.
data Saved is Json { deck: Deck, days_skipped: u16? = none }

pub proof fn what_is_saved_reads_back(deck: Deck, days_skipped: u16?) {
  spec saved = Saved { deck, days_skipped }
  claim json.try_decode<Saved>(json.encode(saved)) == saved

  // Only a sample that has no words is dropped as it's read.
  claim if days_skipped is none or not deck.cards.is_empty() {
    read_saved(json.encode(saved)) == saved
  }
}

fn Saved.end_sample(edit self) {
  if @days_skipped is not none { self = Saved { deck: Deck() } }
}

// An older page may have saved a sample that has no words left.
fn read_saved(text: Str) -> Saved? {
  var saved = try json.try_decode<Saved>(text)
  if saved.deck.cards.is_empty() { saved.end_sample() }
  saved
}

live slot = storage.slot("vocabulary", Saved { deck: Deck() }, from_text: read_saved)

pub live deck = @slot.value.deck
pub live is_unreadable = @slot.is_unreadable
pub live has_failed_to_save = @slot.has_failed
pub live is_sample = @slot.value.days_skipped is not none
pub live today: Day = days.current + Int(@slot.value.days_skipped else 0)
pub live plan = spread(@deck, @today)
pub live backlog = @plan.backlog(@today)
pub live caught_up_on = @backlog.map(booking => booking.day).max()
pub live diary = @deck.diary_on(@today)

// What's left to do today.
pub live load = load_on(@plan, @today, @today)

// An empty sample would take in the words that she pastes next.
tested claim not (@is_sample and @deck.cards.is_empty())

pub fn replace_deck(deck: Deck) { @slot.set(Saved { deck }) }

// It's false, and changes nothing, if she has any words.
pub fn start_with(deck: Deck, days_skipped: u16? = none) -> Bool {
  @slot.change(saved => {
    if not saved.deck.cards.is_empty() { return false }
    saved = Saved { deck, days_skipped }
    true
  })
}

pub fn start_sample() {
  _ = start_with(sample.after_a_holiday(days.current), days_skipped: 0)
}

// Another tab may have put her own words in its place since she was asked.
pub fn clear_sample() { @slot.change(saved => saved.end_sample()) }

pub fn skip_a_day() {
  @slot.change(saved => saved.days_skipped = saved.days_skipped.map(count => count + 1))
}

// With a date, every entry's card joins that lesson, even if it was there already.
pub fn add(entries: [Entry], date: ClassDate?) {
  prompts = Set.of(entries.map(entry => entry.prompt))
  @slot.change(saved => {
    for entry in entries { _ = saved.deck.add(entry) }
    if date is some(class_date) {
      for card in saved.deck.cards.filter(card => prompts.has(card.prompt)) {
        saved.deck.put_in_lesson(card.wording(), class_date)
      }
    }
  })
}

pub fn reword(chosen: Wording, prompt: Str, answers: Str) {
  @slot.change(saved => saved.deck.reword(chosen, prompt, answers))
}

pub fn remove(chosen: [Wording]) {
  @slot.change(saved => {
    for wording in chosen { saved.deck.remove(wording) }
    if saved.deck.cards.is_empty() { saved.end_sample() }
  })
}

pub fn put_in_lesson(chosen: [Wording], date: ClassDate) {
  @slot.change(saved => {
    for wording in chosen { saved.deck.put_in_lesson(wording, date) }
  })
}

pub fn take_out_of_lessons(chosen: [Wording]) {
  @slot.change(saved => {
    for wording in chosen { saved.deck.take_out_of_lessons(wording) }
  })
}

pub fn move_lesson(from: Day, to: ClassDate) {
  @slot.change(saved => saved.deck.move_lesson(from, to))
}

pub fn remove_lesson(class_day: Day) { @slot.change(saved => saved.deck.remove_lesson(class_day)) }

pub fn set_week(week: Week) { @slot.change(saved => saved.deck.budget = Budget { week }) }

pub fn dismiss_pair(pair: Pair) {
  @slot.change(saved => saved.deck.dismiss_pair(pair.first, pair.second))
}

pub fn extend_today(minutes: u16) {
  day = @today
  @slot.change(saved => saved.deck.extend_day(day, minutes))
}

// An answer is saved at once, so a reload can't take back a miss.
pub fn answer(question: Question, typed: [Text]) -> Attempt? {
  day = @today
  @slot.change(saved => {
    attempt = try Attempt.of(saved.deck, question, typed, day)
    saved.deck = attempt.after
    some(attempt)
  })
}

// It's none if the deck has changed since the attempt, since going back would erase that change.
pub fn accept_synonym(attempt: Attempt, position: Int) -> Attempt? {
  @slot.change(saved => {
    if saved.deck != attempt.after { return none }
    overruled = try attempt.with_synonym(position)
    saved.deck = overruled.after
    some(overruled)
  })
}
