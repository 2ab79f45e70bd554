import ./card { Card }
import ./judge { Verdict, judge }
import ./judging { openings, verdict_alone }

// These come with the slips that their length allows. Some begin as an article does.
const nouns: List<(Text, Int)> = [
  ("eau", 0),
  ("Frau", 1),
  ("elefante", 1),
  ("or blanc", 1),
  ("ordenador", 2),
  ("Entscheidung", 2),
  ("ar condicionado", 2),
]

fn run_on(opening: Str) -> Str { opening.trim().trim_suffix("'") }

test "a wrong, missing or added article is a miss, whatever the word" {
  (noun, _) = nouns[each(0..nouns.size)]
  for right in openings {
    answers: List<Text> = ["{right}{noun}"]
    for wrong in openings.filter(it => it != right) {
      expect verdict_alone("{wrong}{noun}", answers) == :article(answers[0])
      expect verdict_alone("{wrong}{noun}x", answers) == :wrong
      if not right.is_empty() and run_on(wrong) != run_on(right) {
        expect verdict_alone("{run_on(wrong)}{noun}", answers).grade() == :missed
      }
    }
  }
}

test "a wrong article doesn't pass as a typo of the card's other answer" {
  for right in openings {
    for wrong in openings.filter(it => it != right) {
      answers: List<Text> = ["{right}profesor", "{wrong}profesora"]
      expect verdict_alone("{wrong}profesor", answers) == :article(answers[0])
      expect verdict_alone("{wrong}prfesor", answers) == :wrong
      expect verdict_alone("{wrong}prfesora", answers) == :typo(answers[1])
      expect verdict_alone("{wrong}profesorx", answers) == :typo(answers[1])
    }
  }
}

test "punctuation is no slip, and doesn't hide a wrong article" {
  expect verdict_alone("¿la vetana?", ["la ventana"]) == :typo("la ventana")
  expect verdict_alone("la vetana", ["¿la ventana?"]) == :typo("¿la ventana?")
  expect verdict_alone("la amigo!", ["el amigo", "la amiga"]) == :article("el amigo")
  expect verdict_alone("la amigo", ["el amigo!", "la amiga!"]) == :article("el amigo!")
}

test "after the right article, only the word's own length earns it slips" {
  (noun, allowed) = nouns[each(0..nouns.size)]
  for opening in openings {
    answer = "{opening}{noun}"
    for count in 1..=3 {
      expected: Verdict = if count <= allowed { :typo(answer) } else { :wrong }
      expect verdict_alone(answer + "x".repeat(count), [answer]) == expected
    }
  }
}

test "an answer that's only an article allows no slips" {
  expect verdict_alone("unos", ["unas"]) == :wrong
}

test "leaving out only the space or apostrophe after an article is a typo" {
  (noun, _) = nouns[each(0..nouns.size)]
  for opening in openings[1..] {
    answer = "{opening}{noun}"
    expect verdict_alone("{run_on(opening)}{noun}", [answer]) == :typo(answer)
  }
}

test "a missing apostrophe isn't forgiven if another card is as near, or matches" {
  soul = Card { id: 0, prompt: "the soul", answer: "l'âme" }
  expect judge("lâme", soul, []) == :typo("l'âme")
  expect judge("lâme", soul, [Card { id: 1, prompt: "lady", answer: "dame" }]) == :wrong
  expect judge("lame", soul, [Card { id: 1, prompt: "blade", answer: "lame" }]) == :mix_up(1)
}

test "a letter in place of the space is a typo, unless it makes another article" {
  expect verdict_alone("uneepomme", ["une pomme"]) == :typo("une pomme")
  expect verdict_alone("dieaKirche", ["die Kirche"]) == :typo("die Kirche")
  expect verdict_alone("lascasa", ["la casa"]) == :wrong
  expect verdict_alone("eineMann", ["ein Mann"]) == :wrong
}

test "a slip that's only near the article is still forgiven" {
  expect verdict_alone("l' eau", ["l'eau"]) == :typo("l'eau")
  expect verdict_alone("l´école", ["l'école"]) == :typo("l'école")
  expect verdict_alone("lordinatuer", ["L’ordinateur"]) == :typo("L’ordinateur")
  expect verdict_alone("po r favor", ["por favor"]) == :typo("por favor")
  expect verdict_alone("c omputador", ["computador"]) == :typo("computador")
  expect verdict_alone("oestudante", ["a estudante", "o estudante"]) == :typo("o estudante")
  expect verdict_alone("a bientôt", ["à bientôt"]) == :accent("à bientôt")
}

test "a stray space and another slip don't give a word an article" {
  expect verdict_alone("co mputadr", ["computador"]) == :typo("computador")
}
