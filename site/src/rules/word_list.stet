// Reads the word pairs that a student pastes from her notes or a spreadsheet.
import csv
import unicode
import ./slashes
import ./spelling { relaxed, tidy }

// The first of these that a line has is the one that divides it, so a phrase may hold a comma.
const separators: List<Text> = ["\t", "=", " - ", "–", "—", "→", ":", ";", ","]

pub data Entry { prompt: Text, answer: Text, synonyms: List<Text> = [] }
pub data WordList { entries: List<Entry> = [], unread: List<Text> = [] }

// With `is_swapped`, the answers are on the left.
pub fn parse(text: Str, is_swapped: Bool = false) -> WordList {
  var list = WordList {}
  for line in text.lines() {
    if unicode.trim(line).is_empty() { continue }
    if parse_line(line, is_swapped) is some(entry) {
      list.entries.push(entry)
    } else {
      list.unread.push(line)
    }
  }

  list
}

// Slashes divide the answers. It's none if there's nothing to ask, or nothing to type.
pub fn Entry.of(prompt: Str, answers: Str) -> Entry? {
  var distinct = List<Text>()
  for answer in slashes.answers(answers.replace("\t", " / ").replace(";", " / ")) {
    if not relaxed(answer).is_empty() and not distinct.has(answer) { distinct.push(answer) }
  }

  if tidy(prompt).is_empty() or distinct.is_empty() { return none }
  Entry { prompt: tidy(prompt), answer: distinct[0], synonyms: distinct[1..] }
}

fn parse_line(line: Str, is_swapped: Bool) -> Entry? {
  (left, right) = try sides(without_bullet(line.trim()))
  if is_swapped { Entry.of(right, left) } else { Entry.of(left, right) }
}

fn sides(line: Str) -> (Text, Text)? {
  if line.starts_with("\"") or line.contains(",\"") {
    rows = csv.rows(line, ',') catch _ { [] }  // The quotes may just be part of a phrase.
    if rows is [[left, right]] { return (left, right) }
  }

  (left, right) = line.cut_text(try separators.first_where(it => line.contains(it)))
  (left, try right)
}

fn without_bullet(line: Str) -> Str {
  (first, some(rest)) = line.cut(' ') else return line
  number = first.strip_suffix(".") else first.strip_suffix(")") else ""
  is_bullet = first is "-" | "*" | "•" or number.to_int() is not none

  // In "1. = primero", the number is the word to learn.
  if is_bullet and not separators.any(it => rest.starts_with(it)) { rest } else { line }
}
