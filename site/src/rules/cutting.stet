// Cuts pasted text at signs, unless brackets hide them. Two rules say which brackets do.
//
// A line is cut into its two sides before it's known which is the answer, and a prompt's brackets
// make no part. So there, any matched brackets hide a sign.
//
// An answer's brackets are only letters unless they make a part. So when a side is split into its
// answers, only a part hides a sign.
import ./brackets { has_parts, spans_of_parts }

// Cuts `line` at the first `sign` that isn't between matched brackets.
pub fn cut_outside_brackets(line: Str, sign: Str) -> (Str, Str)? {
  if not line.contains(sign) { return none }
  var found: Int? = none, unclosed = List<Int>()
  for at, byte in line.bytes {
    if byte == '(' {
      unclosed.push(at)
    } else if byte == ')' {
      if unclosed.pop() is some(open) and found is some(start) and open < start { found = none }
    } else if found is none and line.bytes[at..].starts_with(sign) {
      found = at
    }
  }

  before = line.first_bytes(try found)
  (before, line.trim_prefix(before).trim_prefix(sign))
}

// Divides `text` as `split` would, but never inside a part.
pub fn split_outside_parts(text: Str, split: fn(Str) -> List<Text>) -> List<Text> {
  // Whether a pair of brackets is a part depends on the rest of its piece. So each pair that could
  // be one, having no other inside it, is kept whole until the pieces are known.
  var pieces: List<Text> = [""]
  for i, stretch in text.split_inclusive('(') {
    (inside, after) = stretch.cut(')')
    kept_whole = if i > 0 and after is not none { inside } else { "" }
    rest = split(stretch.trim_prefix(kept_whole))
    pieces[pieces.size - 1] += kept_whole + rest[0]
    pieces.extend(rest[1..])
  }

  pieces.flat_map(piece => if has_parts(piece) { [piece] } else { split(piece) })
}

// What follows the first `size` bytes that aren't in a part.
pub fn skip_outside_parts(answer: Str, size: Int) -> Text {
  var end = size
  for span in spans_of_parts(answer) {
    if span.start < end { end += span.end - span.start }
  }

  answer.last_bytes(answer.size - end)
}
