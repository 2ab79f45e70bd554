// Says which spellings count as the same. Nothing here knows about cards, or any one language.
//
// Two texts are compared by their keys, which are never saved or shown. Each key ignores all that
// the one above it does, and more:
//
//   exact_key    spacing, invisible characters and shapes   tells two cards apart
//   loose_key    capitals and a sentence's punctuation      decides whether an answer is right
//   loosest_key  accents                                    is what slips are counted in
import text_search
import unicode

// Periods, commas, question marks and the like, in every script.
const clause_endings = codes_with("Terminal_Punctuation")

// Evens out the spacing, and how an accent is encoded. This is no key, but what's saved and shown.
pub fn tidy(text: Str) -> Text { unicode.words(unicode.nfc(text)).join(" ") }

// Ignores what a reader can't see, such as a soft hyphen that was copied from a web page, and the
// shapes that she can't tell from what she types.
pub fn exact_key(text: Str) -> Text {
  tidy(plain_shapes(unicode.split_where(text, unicode.is_default_ignorable).join("")))
}

// Also ignores capitals and a sentence's punctuation. Accents still count.
pub fn loose_key(text: Str) -> Text {
  var kept = ""
  for letter in spaced_at_dots(text).chars {
    match letter {
      '¡' | '¿' | '…' => {}
      else => if not clause_endings.has(Int(letter)) { kept.push_char(letter) }
    }
  }

  unicode.lower(exact_key(kept))
}

// Also ignores accents.
pub fn loosest_key(text: Str) -> Text { text_search.fold(loose_key(text)) }

// Writes a typesetter's ligatures, hyphens and apostrophe as a keyboard does.
pub fn plain_shapes(text: Str) -> Text {
  var plain = ""
  for letter in text.chars {
    match letter {
      '\u{fb00}'..='\u{fb06}' => plain.add(unicode.nfkc("{letter}"))
      '\u{2010}' | '\u{2011}' => plain.add("-")
      '’' => plain.add("'")
      else => plain.push_char(letter)
    }
  }

  plain
}

// Between two words, an ellipsis or two or more dots stand for a space, as in "ne...pas".
fn spaced_at_dots(text: Str) -> Text {
  if not text.contains("…") and text.count(".") < 2 { return text }
  unicode.words(exact_key(text))
    .map(stretch => {
      (before, rest) = unicode.split_prefix_where(stretch, it => not unicode.is_word_char(it))
      (words, after) = unicode.split_suffix_where(rest, it => not unicode.is_word_char(it))
      "{before}{words.replace("…", " ").replace("..", " ")}{after}"
    })
    .join(" ")
}

fn codes_with(property: Str) -> Set<Int> {
  var codes = Set<Int>()
  ranges = unicode.property_ranges(property) else panic("Unicode has no such property")
  for range in ranges.chunks(2) {
    for code in range[0]..=range[1] { codes.add(code) }
  }

  codes
}
