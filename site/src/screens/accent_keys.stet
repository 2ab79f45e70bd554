// Keys for the accented letters that her keyboard may lack. They come from the whole deck, so they
// give no hint about the card that's being asked.
import browser
import locale
import unicode
import ../rules/card { Card }
import ../rules/spelling { plain_shapes }
import ../store

// `on.type` sends all that the field holds, once the letter is in it.
pub view AccentKeys(field_id: Str, on.type: Text) {
  live letters = accented_letters(store.deck.cards)

  <div class="keys">
    for letter in @letters {
      // If a key took the focus, a phone would put its keyboard away.
      <button
        type="button"
        on.mousedown.prevent={}
        on.click={on.type(insert_at_caret(field_id, letter))}
      >
        {letter}
      </button>
    }
  </div>
}

fn accented_letters(cards: [Card]) -> List<Text> {
  var found = Set<Char>()
  for answer in cards.flat_map(card => card.answers()) {
    for letter in plain_shapes(answer).chars {
      if letter > 'z' and unicode.script(letter) == :latin { found.add(unicode.lower_char(letter)) }
    }
  }

  var letters = found.map(letter => "{letter}")
  locale.sort_by(edit letters, letter => letter)
  letters
}

fn insert_at_caret(field_id: Str, letter: Str) -> Text {
  field = document.get_element_by_id(field_id)?.as<HTMLInputElement>() else panic("no such field")
  field.set_range_text(letter, field.selection_start else 0, field.selection_end else 0, :end)
  field.focus()
  field.value
}
