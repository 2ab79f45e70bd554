import ./judging { verdict_alone }
import ./memory { Grade }

test "a dropped, added, replaced or swapped letter is one slip" {
  typed = each("la vetana", "la venntana", "la ventsna", "la vetnana", "laventana")
  expect slips_between(typed, "la ventana") == 1
}

test "accents are free, even in a short word" {
  expect slips_between("el arbol", "el árbol") == 0
  expect slips_between("te", "té") == 0
}

test "a longer word may have more slips, and its article doesn't make it longer" {
  expect slips_between("sal", "sol") is none
  expect slips_between("mesq", "mesa") == 1
  expect slips_between("la ensolida", "la ensalada") is none
  expect slips_between("el ordinadur", "el ordenador") == 2
  expect slips_between("el urdinadur", "el ordenador") is none
}

test "the wrong article is no slip of the finger" {
  expect slips_between("le table", "la table") is none
  expect match_after_article("le table", "la table")
  expect match_after_article("table", "la table")
  expect not match_after_article("grande table", "la table")
}

test "a slip in a phrase's short word is a miss, unless the words no longer line up" {
  potato: Text = "la pomme de terre"
  expect verdict_alone("la pomme d terre", [potato]) == :wrong
  expect verdict_alone("la pomme du terre", [potato]) == :wrong
  expect verdict_alone("café cin leche", ["café con leche"]) == :wrong
  expect verdict_alone("café avek sucre", ["café avec sucre"]) == :typo("café avec sucre")
  expect verdict_alone("la pomme dé terre", [potato]) == :accent(potato)
  expect verdict_alone("la pomme dterre", [potato]) == :typo(potato)
}

test "another short word in a part's place is a miss, however it's written" {
  (answer, typed): (Text, Text) = each(
    ("acordarse (de)", "acordarse d"),
    ("acordarse (de)", "Acordarse (a)."),
    ("acordarse (de)", "acordars a"),
    ("acordarse (algo)", "acordarse a"),
    ("la lección (f.)", "la lección (m.)"),
    ("acostumbrar(se)", "acostumbrar me"),
    ("acordar(se) (de)", "acordarse a"),
    ("erinnern (sich)", "erinnern ich"),
    ("(s')asseoir", "m'asseoir"),
    ("tener ganas (de) dormir", "tener ganas a dormir"),
  )

  expect verdict_alone(typed, [answer]) == :wrong
}

// A short first word counts as an article, so that miss has a name.
expect verdict_alone("ich freuen", ["(sich) freuen (auf)"]) == :article("freuen")

test "a short word in a part's place is no typo of a synonym, unless that has the word" {
  expect verdict_alone("acordarse a", ["acordarse (de)", "acordarse"]) == :wrong
  expect verdict_alone("acordrse a", ["acordarse (de)", "acordarse (a)"]) == :typo("acordarse a")
}

const short_words: List<Text> = ["a", "y", "de", "da", "en", "con", "des"]

test "no short word passes for another, wherever the part is" {
  (before, after): (Text, Text) = each(
    ("", " acostumbrarse"),
    ("acostumbrarse ", ""),
    ("tener ganas ", " dormir"),
    ("¿te acuerdas ", "?"),
  )

  for part in short_words {
    answers: List<Text> = ["{before}({part}){after}"]
    for word in short_words {
      expected: Grade = if word == part { :right } else { :missed }
      expect verdict_alone("{before}{word}{after}", answers).grade() == expected
      expect verdict_alone("{before}({word}){after}", answers).grade() == expected
    }
  }
}

test "a slip that's only near a part is still forgiven" {
  (answer, typed, meant): (Text, Text, Text) = each(
    ("acordarse (de)", "acordarsede", "acordarse de"),
    ("acordarse (de)", "acordars e", "acordarse"),
    ("acordarse (de)", "acordarse (de", "acordarse (de)"),
    ("acordarse (algo)", "acordarse alog", "acordarse algo"),
    ("acostumbrar(se)", "acostumbrar se", "acostumbrarse"),
    ("lavar(se)", "lavarme", "lavarse"),
    ("hablar (a) (de)", "hablr de", "hablar de"),
    ("pensar (en) mi casa", "pensar mi csa", "pensar mi casa"),
  )

  expect verdict_alone(typed, [answer]) == :typo(meant)
  expect verdict_alone("acordarse dé", ["acordarse (de)"]) == :accent("acordarse de")
}

test "distance is the same both ways, and zero only for equals" (a: List<Char>, b: List<Char>) {
  expect distance(a, b) == distance(b, a)
  expect (distance(a, b) == 0) == (a == b)
  expect (a.size - b.size).abs() <= distance(a, b) <= max(a.size, b.size)
}

// This tries every way of making the first letters agree.
fn plain_distance(from: [Char], to: [Char]) -> Int {
  if from.is_empty() or to.is_empty() { return from.size + to.size }
  if from[0] == to[0] { return plain_distance(from[1..], to[1..]) }

  var least = min(plain_distance(from[1..], to), plain_distance(from, to[1..]))
  least = min(least, plain_distance(from[1..], to[1..]))
  if from.get(1) == to[0] and to.get(1) == from[0] {
    least = min(least, plain_distance(from[2..], to[2..]))
  }

  least + 1
}

test "distance agrees with a plain version on every short word of three letters" {
  var words: List<List<Char>> = [[]]
  for length in 0..4 {
    for word in words.filter(it => it.size == length) {
      for letter in "abc".chars { words.push(word + [letter]) }
    }
  }

  expect words.size == 121
  for from in words {
    for to in words { expect distance(from, to) == plain_distance(from, to) }
  }
}
