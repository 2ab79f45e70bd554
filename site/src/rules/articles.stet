// Tells an article from the word after it. There's no dictionary, so any short first word counts.
// All text here has been through `spelling.plain_shapes`, so there's only one apostrophe.

const most_letters = 3
const longer: List<Text> = ["eine", "einen", "einem", "einer", "eines", "unos", "unas"]

// These need no space after them.
const elided: List<Text> = ["l'", "un'"]

pub fn is_article(word: Str) -> Bool {
  claim if 1 <= word.char_count() <= 3 { result }
  claim if word is "eine" | "einen" | "einem" | "einer" | "eines" | "unos" | "unas" { result }
  claim if result { 1 <= word.char_count() <= 5 }

  1 <= word.char_count() <= most_letters or longer.any(it => word.equals_no_case_ascii(it))
}

// Divides a tidy phrase into its article, which is empty if it has none, and all that follows.
pub fn cut(phrase: Str) -> (Str, Str) {
  claim if result.0.is_empty() { result.1 == phrase } else { phrase.starts_with(result.0) }
  claim if phrase.starts_with("l'") and phrase != "l'" { result.0 == "l'" }
  claim if phrase.starts_with("un'") and phrase != "un'" { result.0 == "un'" }
  claim if phrase.cut(' ') is (first, some(rest)) and is_article(first) {
    result == (first, rest) or elided.any(it => result.0.equals_no_case_ascii(it))
  }

  for article in elided {
    start = phrase.first_bytes(article.size)
    if start.equals_no_case_ascii(article) and start != phrase {
      return (start, phrase.trim_prefix(start).trim_start())
    }
  }

  (first, some(rest)) = phrase.cut(' ') else return ("", phrase)
  if is_article(first) { (first, rest) } else { ("", phrase) }
}

pub fn space_after(article: Str) -> Text {
  if elided.any(it => article.equals_no_case_ascii(it)) { "" } else { " " }
}
