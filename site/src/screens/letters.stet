import diff
import unicode

// Shows a word, with the letters that set it apart from another one marked.
pub view Contrast(word: Str, against: Str) {
  <span class="word" dir="auto">
    for i, (letter, differs) in compare(word, against) key i {
      if differs { <mark>{letter}</mark> } else { {letter} }
    }
  </span>
}

fn compare(word: Str, against: Str) -> List<(Text, Bool)> {
  var letters = List<(Text, Bool)>()
  for letter in unicode.graphemes(word) { letters.push((letter, false)) }

  changes = diff.items(lower_letters(word), lower_letters(against))

  // Words that look nothing alike only share letters by chance, so marks would be noise.
  if 2 * changes.count(change => change is :same(_, _)) < letters.size { return letters }

  for change in changes {
    if change is :removed(position) { letters[position].1 = true }
  }

  letters
}

fn lower_letters(word: Str) -> List<Text> {
  unicode.graphemes(word).list().map(letter => unicode.lower(letter))
}
