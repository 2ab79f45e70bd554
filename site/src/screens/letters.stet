import ../rules/marks { Letter }

// Shows a word, with the letters that set it apart from another one marked.
pub view Letters(letters: List<Letter>) {
  <span class="word" dir="auto">
    for i, letter in letters key i {
      if letter.is_marked { <mark>{letter.text}</mark> } else { {letter.text} }
    }
  </span>
}
