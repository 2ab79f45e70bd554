import diff
import unicode
import ../rules/spelling { plain_shapes }

// Shows a word, with the letters that set it apart from another one marked.
pub view Contrast(word: Str, against: Str) {
  <span class="word" dir="auto">
    for i, (letter, differs) in compare(word, against) key i {
      if differs { <mark>{letter}</mark> } else { {letter} }
    }
  </span>
}

fn compare(word: Str, against: Str) -> List<(Text, Bool)> {
  // A ligature owns several plain letters, and is marked if any of them differs.
  var letters = List<(Text, Bool)>(), owners = List<Int>()
  for letter in unicode.graphemes(word) {
    owners.grow_by(plain_letters(letter).size, letters.size)
    letters.push((letter, false))
  }

  changes = diff.items(plain_letters(word), plain_letters(against))

  // Words that look nothing alike only share letters by chance, so marks would be noise.
  if 2 * changes.count(change => change is :same(_, _)) < owners.size { return letters }

  for change in changes {
    if change is :removed(position) { letters[owners[position]].1 = true }
  }

  letters
}

fn plain_letters(word: Str) -> List<Text> {
  unicode.graphemes(word).list().flat_map(letter => {
    unicode.graphemes(plain_shapes(letter)).list().map(it => unicode.lower(it))
  })
}
