import diff
import unicode
import ../rules/brackets
import ../rules/nearness { resembled_form }
import ../rules/right_answers { forms_of, without_parts }
import ../rules/spelling { exact_key, plain_shapes }

// Shows a word, with the letters that set it apart from another one marked.
pub view Contrast(word: Str, against: Str) {
  <Letters letters={compare(word, against)}/>
}

// The same for two answers that she mixed up, where `typed` is her try at the `other`.
pub view MixedUp(word: Str, other: Str, typed: Str) {
  <Letters letters={compare_outside_parts(word, other, typed)}/>
}

view Letters(letters: List<(Text, Bool)>) {
  <span class="word" dir="auto">
    for i, (letter, differs) in letters key i {
      if differs { <mark>{letter}</mark> } else { {letter} }
    }
  </span>
}

// Parts are only compared if nothing else tells the two answers apart.
fn compare_outside_parts(word: Str, other: Str, typed: Str) -> List<(Text, Bool)> {
  (short, other_short) = (without_parts(word), without_parts(other))
  if exact_key(short) == exact_key(other_short) { return compare(word, typed) }

  // What she typed stands for the other word, unless it has one of that word's parts.
  meant = if typed == other { none } else { resembled_form(typed, forms_of(other)) }
  against = if meant?.form == other_short { typed } else { other_short[..] }
  put_back_parts(compare(short, against), word)
}

// `short` has the letters of `word`, but for its parts and the gaps that they leave.
fn put_back_parts(short: [(Text, Bool)], word: Str) -> List<(Text, Bool)> {
  has_parts = brackets.has_parts(word)
  var letters = List<(Text, Bool)>(), next = 0, is_in_part = false
  for letter in unicode.graphemes(word) {
    if has_parts and letter.has('(') { is_in_part = true }
    if not is_in_part and short.get(next) is some((kept, differs)) and kept == letter {
      letters.push((letter, differs))
      next += 1
    } else {
      letters.push((letter, false))
    }

    if letter.has(')') { is_in_part = false }
  }

  letters
}

fn compare(word: Str, against: Str) -> List<(Text, Bool)> {
  // A ligature owns several plain letters, and is marked if any of them differs.
  var letters = List<(Text, Bool)>(), owners = List<Int>()
  for letter in unicode.graphemes(word) {
    owners.grow_by(plain_letters(letter).size, letters.size)
    letters.push((letter, false))
  }

  changes = diff.items(plain_letters(word), plain_letters(against))

  // Words that look nothing alike only share letters by chance, so marks would be noise.
  if 2 * changes.count(change => change is :same(_, _)) < owners.size { return letters }

  for change in changes {
    if change is :removed(position) { letters[owners[position]].1 = true }
  }

  letters
}

fn plain_letters(word: Str) -> List<Text> {
  unicode.graphemes(word).list().flat_map(letter => {
    unicode.graphemes(plain_shapes(letter)).list().map(it => unicode.lower(it))
  })
}
