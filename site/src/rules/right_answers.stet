// What counts as a right answer. An answer has one or more forms, and what she types can match a
// form exactly or loosely. To ask that of a whole card, use its `matches_exactly` or
// `matches_loosely`.
import ./brackets { Choice, Phrase }
import ./spelling { exact_key, loose_key, tidy }

// The forms as she would write them: "¿qué tal?" for "¿qué tal (estás)?", and not "¿qué tal ?".
pub fn forms_of(answer: Str) -> List<Text> {
  claim result.first() == answer
  claim every form in with_gaps_open(answer) {
    any it in result { loose_key(it) == loose_key(form) }
  }

  claim if not answer.has('(') { result == [answer] }

  gaps = gaps_left(answer)
  if gaps.is_empty() { return with_gaps_open(answer) }
  [answer] + with_gaps_open(answer)[1..].map(form => closed_up(form, gaps))
}

pub fn without_parts(answer: Str) -> Text {
  forms_of(answer).last() else panic("every answer has a form")
}

// Whether `typed` is one of the forms, but for capitals and punctuation.
pub fn has_loose_match(forms: [Text], typed: Str) -> Bool {
  key = loose_key(typed)
  forms.any(form => loose_key(form) == key)
}

// The key of all that matches exactly. She needn't close the gap where she left out a part.
pub fn exact_keys(answers: [Text]) -> List<Text> {
  claim every answer in answers {
    result.has(exact_key(answer))
      and every form in with_gaps_open(answer) { result.has(exact_key(form)) }
  }

  claim if every answer in answers { not answer.has('(') } {
    result == answers.map(answer => exact_key(answer))
  }

  answers.flat_map(answer => {
    open = with_gaps_open(answer)
    forms = if gaps_left(answer).is_empty() { open } else { open + forms_of(answer) }
    forms.map(form => exact_key(form))
  })
}

// The forms before any gap is closed, with the answer itself first. Only claims need this
// elsewhere.
pub fn with_gaps_open(answer: Str) -> List<Text> {
  phrase = Phrase.of(answer)
  if phrase.parts.is_empty() {
    [answer]
  } else {
    [answer] + phrase.every_choice().filter(form => form != answer)
  }
}

// Each is a space and the character beside it, which only meet once a part is left out.
fn gaps_left(answer: Str) -> List<Text> {
  if not answer.has('(') { return [] }
  phrase = Phrase.of(answer)
  shortest = phrase.outside()
  gaps = phrase.parts.map(part => " {part.after.first_chars(1)}") + ["¿ ", "¡ "]
  gaps.filter(gap => not gap.is_blank() and shortest.contains(gap) and not answer.contains(gap))
}

// A gap only closes if that changes nothing but where the punctuation stands.
fn closed_up(take form: Text, gaps: [Text]) -> Text {
  claim loose_key(result) == loose_key(old form)

  for gap in gaps {
    closed = form.replace(gap, gap.trim())
    if loose_key(closed) == loose_key(form) { form = closed }
  }

  form
}

pub proof fn every_choice_is_a_form(phrase: Phrase, answer: Str, choices: [Choice], typed: Str) {
  require phrase.is_written_as(answer) and choices.size == phrase.parts.size
  require typed.bytes == phrase.typed(choices, choices.size)
  claim if tidy(typed) returns form and with_gaps_open(answer) returns all { all.has(form) }

  brackets.parts_are_found(phrase, answer)
}
