// Counts the slips between what she typed and an answer, and says which are too many.
import unicode
import ./articles { is_article }
import ./brackets { Phrase, has_parts }
import ./right_answers { forms_of }
import ./spelling { loose_key, loosest_key, tidy }

// In a word this short, another letter makes another word: "le" and "la", or "sol" and "sal".
const short_word_letters = 3

// Whether `typed` is the form's word, after a wrong, missing or added article.
pub spec fn differs_by_article(typed: Str, form: Str) -> Bool {
  (got, wanted) = (articles.cut(loosest_key(typed)), articles.cut(loosest_key(form)))
  got.0 != wanted.0 and got.1 == wanted.1
}

// Whether `typed` begins with the form's article, if that has one, whatever follows it.
pub spec fn has_article_of(typed: Str, form: Str) -> Bool {
  (got, wanted) = (loosest_key(typed), loosest_key(form))
  (article, word) = articles.cut(wanted)
  (got_article, _) = articles.cut(got)
  letters = article.trim_suffix("'")

  // Every letter is right, and only the spaces or the apostrophe aren't.
  if got.replace(" ", "") == wanted.replace(" ", "") or got == letters + word { return true }
  article.is_empty()
    or got_article == article
    or (got_article.is_empty() and got.starts_with(letters))
}

// Counts the slips of a finger that would turn `form` into `typed`, where accents are free. It's
// none if the two are too far apart for one to be a try at the other, or if the form's article is
// wrong or missing.
pub fn slips_between(typed: Str, form: Str) -> Int? {
  claim if result is some(count) { has_article_of(typed, form) and 0 <= count <= 2 }
  claim if result == 0 { loosest_key(typed) == loosest_key(form) }

  (got, wanted) = (loosest_key(typed), loosest_key(form))
  if is_only_misjoined(got, wanted) { return 1 }

  (_, word) = articles.cut(wanted)
  allowed = slips_allowed(word.char_count())
  if (got.char_count() - wanted.char_count()).abs() > allowed { return none }
  if changes_a_short_word(got, wanted) { return none }

  // Two texts that have the same characters are the same text.
  proof unicode.utf8_round_trips_text(got)
  count = distance(got.chars.list(), wanted.chars.list())
  if count <= allowed and keeps_article(got, wanted) { count } else { none }
}

// Counts the slips in what follows the articles. It's none if the two have the same article.
pub fn slips_after_other_article(typed: Str, form: Str) -> Int? {
  (got, wanted) = (loosest_key(typed), loosest_key(form))
  (got_article, got_word) = articles.cut(got)
  (article, word) = articles.cut(wanted)
  if got_article == article { none } else { distance(got_word.chars.list(), word.chars.list()) }
}

// Whether the two are the same but for an article, as "le table" and "la table" are.
pub fn match_after_article(typed: Str, form: Str) -> Bool {
  (got, wanted) = (loose_key(typed), loose_key(form))
  (_, got_word) = articles.cut(got)
  (_, word) = articles.cut(wanted)

  // A phrase that lacks its article may begin with another short word, as "fin de semana" does.
  got_word == word or got == word or got_word == wanted
}

fn slips_allowed(letters: Int) -> Int {
  if letters <= short_word_letters { 0 } else if letters <= 8 { 1 } else { 2 }
}

fn is_short(word: Str) -> Bool { word.char_count() <= short_word_letters }

// Whether the article and the word are both right, and only what joins them isn't.
fn is_only_misjoined(typed: Str, form: Str) -> Bool {
  if typed == form { return false }
  (article, word) = articles.cut(form)
  typed.strip_prefix(article.trim_suffix("'")) == word or articles.cut(typed) == (article, word)
}

// Whether `typed` begins with the form's article, if that has one.
fn keeps_article(typed: Str, form: Str) -> Bool {
  (article, word) = articles.cut(form)
  (typed_article, _) = articles.cut(typed)
  if article.is_empty() or typed.replace(" ", "") == form.replace(" ", "") { return true }
  if not typed_article.is_empty() { return typed_article == article }

  // Nothing shows where her article ends, so the right letters aren't enough: "laordinateur" is
  // nearer to having "la" than "l'", and "ordenador" is nearer to having none than "o".
  right = article.trim_suffix("'")
  (letters, _) = unicode.split_prefix_where(typed, unicode.is_letter)
  slips_if_right = distance(typed.chars.list(), form.chars.list())
  for count in 0..letters.char_count() {
    other = letters.first_chars(count)
    if other == right or (count > 0 and not is_article(other)) { continue }
    if distance(typed.chars.list()[count..], word.chars.list()) < slips_if_right { return false }
  }

  typed.starts_with(right)
}

fn changes_a_short_word(typed: Str, form: Str) -> Bool {
  (got, wanted) = (unicode.words(typed), unicode.words(form))
  if got.size != wanted.size { return false }

  for i, word in wanted {
    if (is_short(word) or (i == 0 and is_article(word))) and got[i] != word { return true }
  }

  false
}

// Whether `typed` has another short word in a part's place, as "acordarse a" has for
// "acordarse (de)". It has if putting that word there brings an answer nearer than any form is.
pub fn swaps_a_part(typed: Str, answers: [Text]) -> Bool {
  claim if every answer in answers { not answer.has('(') } { not result }

  if not answers.any(answer => has_parts(answer)) { return false }
  got = just_words(typed)
  short_words = Set.of(unicode.words(got).filter(word => is_short(word)).map(word => "{word}"))
  swapped = answers.flat_map(answer => with_a_part_swapped(Phrase.of(answer), short_words))
  if_swapped = fewest_slips(got, swapped) else return false
  if_not = fewest_slips(got, answers.flat_map(answer => forms_of(answer)))
  if_swapped < (if_not else panic("every answer has a form"))
}

// The forms that the phrase would have with one of the `words` in place of one of its parts.
fn with_a_part_swapped(phrase: Phrase, words: Set<Text>) -> List<Text> {
  var found = List<Text>()
  for i, part in phrase.parts {
    for word in words {
      if word == just_words(part.inside) { continue }
      var swapped = phrase
      swapped.parts[i].inside = " {word} "
      found.append(swapped.every_choice())
    }
  }

  found
}

fn fewest_slips(got: Str, candidates: [Text]) -> Int? {
  distinct = Set.of(candidates.map(candidate => just_words(candidate)))
  distinct.map(wanted => distance(got.chars.list(), wanted.chars.list())).min()
}

// The loosest key without its brackets. An apostrophe ends a word, as in "s'asseoir".
fn just_words(text: Str) -> Text {
  tidy(loosest_key(text).replace("(", "").replace(")", "").replace("'", " "))
}

// The fewest letters to add, drop, replace or swap with a neighbor to turn one into the other.
pub fn distance(from: [Char], to: [Char]) -> Int {
  claim result >= 0 and (result == 0) == (from == to)

  // costs[i][j] is the distance between the first i letters of one and the first j of the other.
  var costs = List.filled_by(from.size + 1, i => List.filled_by(to.size + 1, j => i + j))
  for i, had in from {
    for j, wanted in to {
      invariant zeros_are_right(costs, from, to, i, j)

      replaced = costs[i][j] + (if had == wanted { 0 } else { 1 })
      var least = min(replaced, min(costs[i][j + 1], costs[i + 1][j]) + 1)
      if i > 0 and j > 0 and had == to[j - 1] and from[i - 1] == wanted {
        least = min(least, costs[i - 1][j - 1] + 1)
      }

      costs[i + 1][j + 1] = least
    }
  }

  costs[from.size][to.size]
}

// In the part of `costs` that's filled in, only equal beginnings are no distance apart.
spec fn zeros_are_right(
  costs: [List<Int>],
  from: [Char],
  to: [Char],
  row: Int,
  column: Int,
) -> Bool {
  costs.size == from.size + 1 and every i in 0..=from.size {
    costs[i].size == to.size + 1 and every j in 0..=to.size {
      is_filled = i <= row or j == 0 or (i == row + 1 and j <= column)
      costs[i][j] >= 0 and if is_filled { (costs[i][j] == 0) == (from[..i] == to[..j]) }
    }
  }
}
