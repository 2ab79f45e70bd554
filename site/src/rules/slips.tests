test "a dropped, added, replaced or swapped letter is one slip" {
  typed = each("la vetana", "la venntana", "la ventsna", "la vetnana", "laventana")
  expect slips_between(typed, "la ventana") == 1
}

test "accents are free, even in a short word" {
  expect slips_between("el arbol", "el árbol") == 0
  expect slips_between("te", "té") == 0
}

test "a longer word may have more slips, and its article doesn't make it longer" {
  expect slips_between("sal", "sol") is none
  expect slips_between("mesq", "mesa") == 1
  expect slips_between("la ensolida", "la ensalada") is none
  expect slips_between("el ordinadur", "el ordenador") == 2
  expect slips_between("el urdinadur", "el ordenador") is none
}

test "the wrong article is no slip of the finger" {
  expect slips_between("le table", "la table") is none
  expect match_after_article("le table", "la table")
  expect match_after_article("table", "la table")
  expect not match_after_article("grande table", "la table")
}

test "distance is the same both ways, and zero only for equals" (a: List<Char>, b: List<Char>) {
  expect distance(a, b) == distance(b, a)
  expect (distance(a, b) == 0) == (a == b)
  expect (a.size - b.size).abs() <= distance(a, b) <= max(a.size, b.size)
}

// This tries every way of making the first letters agree.
fn plain_distance(from: [Char], to: [Char]) -> Int {
  if from.is_empty() or to.is_empty() { return from.size + to.size }
  if from[0] == to[0] { return plain_distance(from[1..], to[1..]) }

  var least = min(plain_distance(from[1..], to), plain_distance(from, to[1..]))
  least = min(least, plain_distance(from[1..], to[1..]))
  if from.get(1) == to[0] and to.get(1) == from[0] {
    least = min(least, plain_distance(from[2..], to[2..]))
  }

  least + 1
}

test "distance agrees with a plain version on every short word of three letters" {
  var words: List<List<Char>> = [[]]
  for length in 0..4 {
    for word in words.filter(it => it.size == length) {
      for letter in "abc".chars { words.push(word + [letter]) }
    }
  }

  expect words.size == 121
  for from in words {
    for to in words { expect distance(from, to) == plain_distance(from, to) }
  }
}
