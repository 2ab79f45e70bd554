// Finds an answer's parts in round brackets.
import ./spelling { loose_key, tidy }

const most_parts = 3

// `after` runs up to the next part.
pub data Part { inside: Text, after: Text }
pub data Phrase { start: Text, parts: List<Part> = [] }

// The bytes of an answer that a part takes up, with its brackets. `end` is the first one after it.
pub data Span { start: Int, end: Int }

// Brackets that make no part count as letters, so the whole answer is then the `start`.
pub fn Phrase.of(answer: Str) -> Phrase {
  phrase = with_pairs(answer) else return Phrase { start: answer }

  // Punctuation alone is no word, and a typed "?" means that she doesn't know.
  if loose_key(phrase.outside()).is_empty() { Phrase { start: answer } } else { phrase }
}

// It's none if there are no brackets, or they're unmatched, nested or too many.
fn with_pairs(answer: Str) -> Phrase? {
  if not answer.has('(') { return none }
  pieces = answer.split('(').list()
  if pieces.size > most_parts + 1 or pieces[0].has(')') { return none }

  var parts = List<Part>()
  for piece in pieces[1..] {
    (inside, some(after)) = piece.cut(')') else return none
    if after.has(')') { return none }
    parts.push(Part { inside, after })
  }

  Phrase { start: pieces[0], parts }
}

// All that isn't in a part, with its spacing as it is.
pub fn Phrase.outside(self) -> Text { @start + @parts.map(part => part.after).join("") }

pub fn outside(answer: Str) -> Text { Phrase.of(answer).outside() }

pub fn has_parts(answer: Str) -> Bool { not Phrase.of(answer).parts.is_empty() }

pub fn spans_of_parts(answer: Str) -> List<Span> {
  phrase = Phrase.of(answer)
  var spans = List<Span>(), start: Int = phrase.start.size
  for part in phrase.parts {
    end = start + "({part.inside})".size
    spans.push(Span { start, end })
    start = end + part.after.size
  }

  spans
}

// Each part may be as it's written, without its brackets, or left out, whatever the others are.
pub fn Phrase.every_choice(self) -> List<Text> {
  claim every choices: List<Choice>, typed: Text {
    if choices.size == @parts.size and typed.bytes == @typed(choices, choices.size) {
      result.has(tidy(typed))
    }
  }

  var found: List<Text> = [@start]
  for done, part in @parts {
    invariant every choices: List<Choice> {
      if choices.size == @parts.size {
        any it in found { it.bytes == @typed(choices, done) }
      }
    }

    found = found.map(it => "{it}({part.inside}){part.after}")
      + found.map(it => "{it}{part.inside}{part.after}")
      + found.map(it => "{it}{part.after}")
  }

  found.map(form => tidy(form))
}

// The rest is for claims. A Choice is what she does with a part as she types.
pub type Choice = as_written | unbracketed | left_out

pub spec fn Part.typed(self, choice: Choice) -> [u8] {
  match choice {
    :as_written => "(".bytes + @inside.bytes + ")".bytes + @after.bytes
    :unbracketed => @inside.bytes + @after.bytes
    :left_out => @after.bytes
  }
}

// The phrase up to the end of its first `count` parts, with a choice for each.
pub spec fn Phrase.typed(self, choices: [Choice], count: Int) -> [u8] {
  if not (0 < count <= @parts.size and count <= choices.size) { return @start.bytes }
  @typed(choices, count - 1) + @parts[count - 1].typed(choices[count - 1])
}

spec fn has_no_brackets(text: Str) -> Bool { not text.has('(') and not text.has(')') }

// Whether `answer` is this phrase, with one to three pairs that are all matched, none nested, and a
// word outside.
pub spec fn Phrase.is_written_as(self, answer: Str) -> Bool {
  1 <= @parts.size <= 3
    and answer.bytes == @typed([:as_written, :as_written, :as_written], @parts.size)
    and has_no_brackets(@start)
    and (every part in @parts { has_no_brackets(part.inside) and has_no_brackets(part.after) })
    and not loose_key(@outside()).is_empty()
}

pub proof fn parts_are_found(phrase: Phrase, answer: Str) {
  require phrase.is_written_as(answer)
  claim Phrase.of(answer) == phrase

  splits_at_parts(phrase, answer, phrase.parts.size)
  prove answer.has('(')
  prove with_pairs(answer) == phrase
}

proof fn splits_at_parts(phrase: Phrase, answer: Str, count: Int) {
  require phrase.is_written_as(answer) and 0 <= count <= phrase.parts.size

  spec pieces = phrase.typed([:as_written, :as_written, :as_written], count).parts('(')
  claim pieces.size == count + 1 and pieces[0] == phrase.start.bytes
  claim every i in 0..count {
    pieces[i + 1] == phrase.parts[i].inside.bytes + [')'] + phrase.parts[i].after.bytes
  }

  if count > 0 {
    splits_at_parts(phrase, answer, count - 1)
    part = phrase.parts[count - 1]
    before = phrase.typed([:as_written, :as_written, :as_written], count - 1)
    parts_join(before, '(', part.inside.bytes + [')'] + part.after.bytes)
  }
}
