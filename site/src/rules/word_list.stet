// Reads the word pairs that a student pastes from her notes or a spreadsheet.
import csv
import unicode
import ./cutting { cut_outside_brackets }
import ./slashes
import ./spelling { loose_key, tidy }

// The first of these that a line has is the one that divides it, so a phrase may hold a comma.
// Only a tab counts between matched brackets.
pub const separators: List<Text> = ["\t", "=", " - ", "–", "—", "→", ":", ";", ","]
const bullet_marks = "-*•●○◦·▪■–—"

pub data Entry { prompt: Text, answer: Text, synonyms: List<Text> = [] }
pub data WordList { entries: List<Entry> = [], unread: List<Text> = [] }

// With `is_swapped`, the answers are on the left.
pub fn parse(text: Str, is_swapped: Bool = false) -> WordList {
  var list = WordList {}
  for line in text.lines() {
    if unicode.trim(line).is_empty() { continue }
    if parse_line(line, is_swapped) is some(entry) {
      list.entries.push(entry)
    } else {
      list.unread.push(line)
    }
  }

  list
}

// Slashes, semicolons and tabs divide the answers. It's none if there's nothing to ask, or nothing
// to type.
pub fn Entry.of(prompt: Str, answers: Str) -> Entry? {
  var distinct = List<Text>()
  for answer in answers.split_text("\t").flat_map(cell => slashes.answers(cell)) {
    if not loose_key(answer).is_empty() and not distinct.has(answer) { distinct.push(answer) }
  }

  if tidy(prompt).is_empty() or distinct.is_empty() { return none }
  Entry { prompt: tidy(prompt), answer: distinct[0], synonyms: distinct[1..] }
}

fn parse_line(line: Str, is_swapped: Bool) -> Entry? {
  (left, right) = try sides(without_bullets(line.replace("\u{a0}", " ").trim()))
  if is_swapped { Entry.of(right, left) } else { Entry.of(left, right) }
}

fn sides(line: Str) -> (Text, Text)? {
  if line.starts_with("\"") or line.contains(",\"") {
    rows = csv.rows(line, ',') catch _ { [] }  // The quotes may just be part of a phrase.
    if rows is [[left, right]] { return (left, right) }
  }

  if line.cut('\t') is (left, some(right)) { return without_sign(left.trim(), right.trim()) }
  for separator in separators {
    if cut_outside_brackets(line, separator) is some((left, right)) { return (left, right) }
  }

  none
}

// Tabs may only be there to line up a sign, which then stands by itself on one side of the first.
fn without_sign(left: Str, right: Str) -> (Text, Text) {
  (before, last) = left.cut_last(' ')
  if last is some(word) and is_sign(word) { return (before, right) }

  (first, after) = cut_first_word(right)
  (left, if is_sign(first) and not after.is_empty() { after } else { right })
}

fn is_sign(word: Str) -> Bool { separators.any(it => it.trim() == word) }

// What follows a bullet is read as a line of its own, so it may have another.
fn without_bullets(line: Str) -> Str {
  var rest = line
  while after_bullet(rest) is some(after) { rest = after }

  rest
}

// It's none if the line's first word is no bullet. In "1. = primero", the number is the word to
// learn, and so it is if just a tab divides the two.
fn after_bullet(line: Str) -> Str? {
  (first, rest) = cut_first_word(line)
  is_before_tab = line.trim_suffix(rest).has('\t')
  is_label =
    is_numbering(first) or ((first == "o" or is_number(first)) and is_before_tab and rest.has('='))

  is_bullet = is_bullet_mark(first) or (is_label and sides(rest) is not none)
  if is_bullet and not begins_with_its_sign(rest) { rest } else { none }
}

// A word processor's own bullets are private-use characters.
fn is_bullet_mark(word: Str) -> Bool {
  [mark] = word.char_list() else return false
  bullet_marks.contains(word) or unicode.category(mark) == :private_use
}

// As in "1.", "1)", "(1)" and "a)".
fn is_numbering(word: Str) -> Bool {
  if word.strip_suffix(".") is some(number) { return is_number(number) }
  label = word.strip_suffix(")") else return false
  is_number(label.trim_prefix("(")) or (label.char_list() is [letter] and unicode.is_letter(letter))
}

fn is_number(word: Str) -> Bool { word.to_int() is not none }

// "= uno" does, but "– = el guion" is a whole pair. Tabs may only be there to line up the sign.
fn begins_with_its_sign(text: Str) -> Bool {
  (first, _) = cut_first_word(text)
  sides(if is_sign(first) { text.replace("\t", " ") } else { text }) is some(("", _))
}

fn cut_first_word(text: Str) -> (Str, Str) {
  (first, rest) = unicode.split_prefix_where(text, letter => not letter.is_space())
  (first, rest.trim())
}
