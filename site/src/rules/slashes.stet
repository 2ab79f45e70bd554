// Reads the answers that are written with slashes. A slash divides whole answers, unless it has no
// space beside it, and either joins two articles or gives an ending.
import unicode
import ./articles { is_article }
import ./spelling { relaxed, tidy }

const most_ending_letters = 2
const fewest_stem_letters = 3

// The main answer comes first. Some may be empty or repeated.
pub fn answers(written: Str) -> List<Text> {
  parts = tidy(written).replace("/ ", " /").split_text(" /").map(part => tidy(part))
  parts.flat_map(part => answers_between(part.split_text("/")))
}

// `pieces` are divided by slashes that have no space beside them.
fn answers_between(pieces: [Str]) -> List<Text> {
  var found = List<Text>(), next = 0
  while next < pieces.size {
    start = next
    var forms: List<Text> = [pieces[start]]
    next += 1
    if next < pieces.size and with_each_article(pieces[start], pieces[next]) is some(both) {
      forms = both
      next += 1
    }

    if next < pieces.size and after_ending(pieces[next - 1], pieces[next]) is some(punctuation) {
      forms = forms.map(form => form + punctuation) + forms.map(form => "{form}/{pieces[next]}")
      next += 1
      forms.push(pieces[start..next].join("/"))  // "el/la profesor/a" counts as written, too.
    }

    found.append(forms)
  }

  found
}

// Reads "el" and "la estudiante" as "el estudiante" and "la estudiante".
fn with_each_article(before: Str, after: Str) -> List<Text>? {
  (article, rest) = articles.cut(after)
  if article.is_empty() or before.has(' ') or not is_article(relaxed(before)) { return none }
  [articles.join(before, rest), after]
}

// If `after` is an ending for the last word of `before`, this is the punctuation that follows it.
fn after_ending(before: Str, after: Str) -> Text? {
  (_, stem) = articles.cut(try unicode.words(before).last())
  (ending, punctuation) = unicode.split_prefix_where(after, is_letter)
  if stem.chars.list().count(is_letter) < fewest_stem_letters { return none }
  if not (1 <= ending.char_count() <= most_ending_letters) { return none }
  if relaxed(punctuation).is_empty() { punctuation } else { none }
}

// Some scripts write a vowel as a mark.
fn is_letter(character: Char) -> Bool {
  unicode.is_letter(character) or unicode.mark_category(character) is not none
}
