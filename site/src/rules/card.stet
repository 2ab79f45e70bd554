import json { Json }
import ./brackets
import ./budget { Budget }
import ./memory { Day, Memory }
import ./right_answers { exact_keys, forms_of, has_loose_match, with_gaps_open }
import ./spelling { exact_key }

pub data Card is Json {
  key id: Int,
  prompt: Text,
  answer: Text,
  synonyms: List<Text> = [],
  memory: Memory? = none,  // This is none until the card is first asked.
}

// A card's words as she saw them. An id alone won't do for a card that she chose a while ago, since
// another tab may have changed it, or replaced the deck with one that uses the same ids.
pub data Wording { id: Int, prompt: Text, answers: Text }

pub fn Card.wording(self) -> Wording {
  Wording { id: @id, prompt: @prompt, answers: @answers().join(" / ") }
}

pub fn Card.has_wording(self, wording: Wording) -> Bool {
  @id == wording.id and @wording() == wording
}

// The answers as they're written, with the main one first.
pub fn Card.answers(self) -> List<Text> { [@answer] + @synonyms }

// Everything that counts as right.
pub fn Card.forms(self) -> List<Text> {
  claim result.has(@answer) and every synonym in @synonyms { result.has(synonym) }
  claim every answer in @answers() {
    every form in forms_of(answer) { result.has(form) }
  }

  claim if every answer in @answers() { not answer.has('(') } { result == @answers() }

  @answers().flat_map(answer => forms_of(answer))
}

// Whether `typed` is one of the card's forms, letter for letter. This is what tells cards apart.
pub fn Card.matches_exactly(self, typed: Str) -> Bool {
  claim if typed == @answer or @synonyms.has(typed) { result }
  claim every answer in @answers() {
    if with_gaps_open(answer).has(typed) { result }
  }

  claim result == any key in exact_keys(@answers()) { key == exact_key(typed) }

  exact_keys(@answers()).has(exact_key(typed))
}

// The same, but for capitals and punctuation. It only decides if no card matches exactly.
pub fn Card.matches_loosely(self, typed: Str) -> Bool {
  claim every answer in @answers() {
    if with_gaps_open(answer).has(typed) { result }
  }

  has_loose_match(@forms(), typed)
}

// The answer with parts that `form` comes from. Any other word is left as it is.
pub fn Card.as_written(self, form: Str) -> Text {
  source = @answers().first_where(it => has_loose_match(forms_of(it), form)) else return form
  if brackets.has_parts(source) { source } else { form }
}

pub fn Card.is_new(self) -> Bool { @memory is none }

// A new card has waited longer than any other.
pub fn Card.last_seen(self) -> Day { @memory?.seen else 0 }

pub fn Card.is_overdue(self, budget: Budget, today: Day) -> Bool {
  claim result == (@memory is some(known) and budget.has_study_day(known.due(), today))

  @memory is some(known) and known.days_late(budget, today) > 0
}

pub fn Card.needs_retry(self, today: Day) -> Bool {
  @memory is some(known) and known.needs_retry(today)
}

// Whether it still needs the retry that it earned, today or on an earlier day.
pub fn Card.is_unfinished(self) -> Bool { @memory?.wait == 0 }

// A new card has nothing to forget.
pub fn Card.risk(self, today: Day) -> Int { @memory?.risk(today) else 0 }

pub table Standing | label: Str {
  unseen           | "New"
  learning         | "Learning"
  familiar         | "Familiar"
  solid            | "Solid"
}

pub fn Card.standing(self) -> Standing {
  known = @memory else return :unseen
  if known.strength < 7 { :learning } else if known.strength < 21 { :familiar } else { :solid }
}
