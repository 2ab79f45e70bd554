// Reads the answers that are written with slashes. A slash divides whole answers, unless it has no
// space beside it, and either joins two articles or gives an ending. That's decided as if the parts
// in brackets weren't there, and they then stay where they were written.
import unicode
import ./articles { is_article, space_after }
import ./brackets { outside }
import ./cutting { skip_outside_parts, split_outside_parts }
import ./spelling { loose_key, plain_shapes, tidy }

const most_ending_letters = 2
const fewest_stem_letters = 3

// The main answer comes first. Some may be empty or repeated.
pub fn answers(written: Str) -> List<Text> {
  var found = List<Text>(), joined = List<Text>()
  for piece in split_outside_parts(written, at_slashes) {
    if joined.last() is some(before) and has_space_between(outside(before), outside(piece)) {
      found.append(answers_between(joined))
      joined.clear()
    }

    joined.push(piece)
  }

  found + answers_between(joined)
}

// A semicolon is a slash with spaces.
fn at_slashes(text: Str) -> List<Text> {
  text.replace(";", " / ").split_text("/").map(it => "{it}")
}

fn at_spaces(text: Str) -> List<Text> { text.split_text(" ").map(it => "{it}") }

fn has_space_between(before: Str, after: Str) -> Bool {
  tidy("/{before}/").ends_with(" /") or tidy("/{after}/").starts_with("/ ")
}

// The pieces are divided by slashes that have no space beside them.
fn answers_between(untidy: [Text]) -> List<Text> {
  pieces = untidy.map(piece => tidy(piece))
  var found = List<Text>(), next = 0
  while next < pieces.size {
    start = next
    var forms: List<Text> = [pieces[start]]
    next += 1
    if next < pieces.size and with_each_article(pieces[start], pieces[next]) is some(both) {
      forms = both
      next += 1
    }

    if next < pieces.size and after_ending(pieces[next - 1], pieces[next]) is some(tail) {
      // The second article goes with the ending, and that word isn't worked out.
      next += 1
      forms = [forms[0] + tail, pieces[start..next].join("/")]
    }

    found.append(forms)
  }

  found
}

// Reads "el" and "la estudiante" as "el estudiante" and "la estudiante".
fn with_each_article(before: Str, after: Str) -> List<Text>? {
  (first, second) = (tidy(outside(before)), tidy(outside(after)))
  if first.has(' ') or not is_article(loose_key(first)) { return none }
  (article, _) = articles.cut(plain_shapes(second))
  if article.is_empty() { return none }

  // The article as it's written is shorter if it has a ligature, and then ends at its space.
  (written, _) = second.first_chars(article.char_count()).cut(' ')
  rest = skip_outside_parts(after, written.size + space_after(article).size)

  // A part that stands before the articles goes with both.
  shared = before.trim_suffix(try split_outside_parts(before, at_spaces).last())
  ["{before}{space_after(plain_shapes(first))}{rest.trim_start()}", shared + after]
}

// If `after` is an ending for the last word of `before`, this is the punctuation and the parts that
// follow it.
fn after_ending(before: Str, after: Str) -> Text? {
  (first, second) = (tidy(outside(before)), tidy(outside(after)))
  (_, stem) = articles.cut(plain_shapes(try unicode.words(first).last()))
  (ending, punctuation) = unicode.split_prefix_where(second, is_letter)
  if count_letters(stem) < fewest_stem_letters { return none }
  if not (1 <= count_letters(ending) <= most_ending_letters) { return none }
  if not loose_key(punctuation).is_empty() { return none }

  // In "bueno(s)/a(s)", the word and its ending each have a part of their own.
  tail = skip_outside_parts(after, ending.size)
  if before.ends_with(")") and tail.starts_with("(") { try tail.cut(')').1 } else { tail }
}

fn count_letters(text: Str) -> Int { plain_shapes(text).char_list().count(is_letter) }

// Some scripts write a vowel as a mark.
fn is_letter(character: Char) -> Bool {
  unicode.is_letter(character) or unicode.mark_category(character) is not none
}
