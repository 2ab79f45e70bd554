// Finds an answer's parts in round brackets, and the forms that they give it.
import ./spelling { relaxed, tidy }

const most_parts = 3

// `after` runs up to the next part.
pub data Part { inside: Text, after: Text }
pub data Phrase { start: Text, parts: List<Part> = [] }

// Brackets that make no part count as letters, so the whole answer is then the `start`.
pub fn Phrase.of(answer: Str) -> Phrase {
  phrase = with_pairs(answer) else return Phrase { start: answer }

  // Punctuation alone is no word, and a typed "?" means that she doesn't know.
  if relaxed(phrase.outside()).is_empty() { Phrase { start: answer } } else { phrase }
}

// It's none if there are no brackets, or they're unmatched, nested or too many.
fn with_pairs(answer: Str) -> Phrase? {
  if not answer.has('(') { return none }
  pieces = answer.split_text("(")
  if pieces.size > most_parts + 1 or pieces[0].has(')') { return none }

  var parts = List<Part>()
  for piece in pieces[1..] {
    (inside, some(after)) = piece.cut(')') else return none
    if after.has(')') { return none }
    parts.push(Part { inside, after })
  }

  Phrase { start: pieces[0], parts }
}

// All that isn't in a part, with its spacing as it is.
pub fn Phrase.outside(self) -> Text { @start + @parts.map(part => part.after).join("") }

pub fn has_parts(answer: Str) -> Bool { not Phrase.of(answer).parts.is_empty() }

// Each part may be as it's written, without its brackets, or left out. The answer itself comes
// first.
pub fn forms(answer: Str) -> List<Text> {
  phrase = Phrase.of(answer)
  if phrase.parts.is_empty() { return [answer] }

  var found: List<Text> = [phrase.start]
  for part in phrase.parts {
    found = found.map(it => "{it}({part.inside}){part.after}")
      + found.map(it => "{it}{part.inside}{part.after}")
      + found.map(it => "{it}{part.after}")
  }

  [answer] + found[1..].map(form => tidy(form))
}

// Whether `typed` is one of the answer's forms, but for capitals and punctuation.
pub fn is_loose_form(typed: Str, answer: Str) -> Bool {
  spelled = relaxed(typed)
  forms(answer).any(form => relaxed(form) == spelled)
}
