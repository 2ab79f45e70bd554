// Works out which letters of a word to mark, to show what sets it apart from another.
import diff
import unicode
import ./brackets { spans_of_parts }
import ./nearness { NearAnswer }
import ./right_answers { without_parts }
import ./spelling { exact_key, plain_shapes }

// A letter as a reader sees it, with any accents.
pub data Letter { text: Text, is_marked: Bool = false }

pub fn unmarked(word: Str) -> List<Letter> {
  unicode.graphemes(word).list().map(text => Letter { text })
}

// Marks the letters of `word` that `other` lacks.
pub fn against(word: Str, other: Str) -> List<Letter> {
  // A ligature owns several plain letters, and is marked if any of them differs.
  var letters = unmarked(word), owners = List<Int>()
  for position, letter in letters { owners.grow_by(plain_letters(letter.text).size, position) }

  changes = diff.items(plain_letters(word), plain_letters(other))

  // Words that look nothing alike only share letters by chance, so marks would be noise.
  if 2 * changes.count(change => change is :same(_, _)) < owners.size { return letters }

  for change in changes {
    if change is :removed(position) { letters[owners[position]].is_marked = true }
  }

  letters
}

// Marks one of two confused answers. Parts are only compared if nothing else tells them apart.
pub fn against_answer(answer: Str, other: Str) -> List<Letter> {
  (short, other_short) = (without_parts(answer), without_parts(other))
  if exact_key(short) == exact_key(other_short) { return against(answer, other) }
  with_parts_back(against(short, other_short), answer)
}

// The same just after a mix-up, when what she typed stands for the other card's answer.
pub fn against_mix_up(answer: Str, typed: Str, other: NearAnswer) -> List<Letter> {
  (short, other_short) = (without_parts(answer), without_parts(other.answer))
  if exact_key(short) == exact_key(other_short) { return against(answer, typed) }

  // If she typed one of the other's parts too, its letters could hide those that differ.
  compared = if other.form == other_short { typed } else { other_short[..] }
  with_parts_back(against(short, compared), answer)
}

// `short` has the letters of `answer`, but for its parts and the gaps that they leave. Those are
// put back unmarked.
fn with_parts_back(short: [Letter], answer: Str) -> List<Letter> {
  parts = spans_of_parts(answer)
  var letters = unmarked(answer), next = 0, start = 0
  for edit letter in letters {
    end = start + letter.text.size
    is_in_part = parts.any(part => start < part.end and part.start < end)
    if not is_in_part and short.get(next) is some(kept) and kept.text == letter.text {
      letter.is_marked = kept.is_marked
      next += 1
    }

    start = end
  }

  letters
}

fn plain_letters(word: Str) -> List<Text> {
  unicode.graphemes(word).list().flat_map(letter => {
    unicode.graphemes(plain_shapes(letter)).list().map(it => unicode.lower(it))
  })
}
