// Compares two spellings. Nothing here knows about cards, or about any one language.
import text_search
import unicode

// In a word this short, another letter makes another word: "le" and "la", or "sol" and "sal".
const short_word_letters = 3

// Removes only the differences that a reader can't see: spacing, and how an accent is encoded.
pub fn tidy(text: Str) -> Text { unicode.words(unicode.nfc(text)).join(" ") }

// Also ignores capitals and a sentence's punctuation. Accents still count.
pub fn relaxed(text: Str) -> Text {
  var kept = ""
  for letter in text.chars {
    match letter {
      '.' | ',' | '!' | '?' | '¡' | '¿' | '…' | '。' => {}
      '’' => kept.push_char('\'')
      else => kept.push_char(letter)
    }
  }

  unicode.lower(tidy(kept))
}

// Counts the slips of a finger that would turn `answer` into `typed`, where accents are free. It's
// none if the two are too far apart for one to be a try at the other.
pub fn slips(typed: Str, answer: Str) -> Int? {
  (got, wanted) = (text_search.fold(relaxed(typed)), text_search.fold(relaxed(answer)))
  allowed = slips_allowed(without_article(wanted).char_count())
  if (got.char_count() - wanted.char_count()).abs() > allowed { return none }
  if changes_a_short_word(got, wanted) { return none }

  count = distance(got.chars.list(), wanted.chars.list())
  if count <= allowed { count } else { none }
}

// Whether the two are the same after a short first word, as "le table" and "la table" are.
pub fn match_after_article(typed: Str, answer: Str) -> Bool {
  without_article(relaxed(typed)) == without_article(relaxed(answer))
}

fn slips_allowed(letters: Int) -> Int {
  if letters <= short_word_letters { 0 } else if letters <= 8 { 1 } else { 2 }
}

fn is_short(word: Str) -> Bool { word.char_count() <= short_word_letters }

fn without_article(phrase: Str) -> Str {
  (first, some(rest)) = phrase.cut(' ') else return phrase
  if is_short(first) { rest } else { phrase }
}

fn changes_a_short_word(typed: Str, answer: Str) -> Bool {
  (got, wanted) = (unicode.words(typed), unicode.words(answer))
  if got.size != wanted.size { return false }

  for i, word in wanted {
    if is_short(word) and got[i] != word { return true }
  }

  false
}

// The fewest letters to add, drop, replace or swap with a neighbor to turn one into the other.
fn distance(from: [Char], to: [Char]) -> Int {
  // costs[i][j] is the distance between the first i letters of one and the first j of the other.
  var costs = List.filled_by(from.size + 1, i => List.filled_by(to.size + 1, j => i + j))
  for i, had in from {
    for j, wanted in to {
      replaced = costs[i][j] + (if had == wanted { 0 } else { 1 })
      var least = min(replaced, min(costs[i][j + 1], costs[i + 1][j]) + 1)
      if i > 0 and j > 0 and had == to[j - 1] and from[i - 1] == wanted {
        least = min(least, costs[i - 1][j - 1] + 1)
      }

      costs[i + 1][j + 1] = least
    }
  }

  costs[from.size][to.size]
}
