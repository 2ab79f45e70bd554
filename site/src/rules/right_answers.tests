import ./card { Card }
import ./judge { judge }
import ./judging { verdict_alone }

test "a part is kept, typed without its brackets, or left out, and no space is added" {
  expect forms_of("acordarse (de)") == ["acordarse (de)", "acordarse de", "acordarse"]
  expect forms_of("lavar(se)") == ["lavar(se)", "lavarse", "lavar"]
  expect forms_of("darse ( la ) vuelta")
    == ["darse ( la ) vuelta", "darse la vuelta", "darse vuelta"]
}

test "each part is treated by itself, up to three" {
  expect forms_of("(sich) freuen (auf)") == [
    "(sich) freuen (auf)", "sich freuen (auf)", "freuen (auf)",
    "(sich) freuen auf", "sich freuen auf", "freuen auf",
    "(sich) freuen", "sich freuen", "freuen",
  ]

  expect Set.of(forms_of("hablar (a) (de) (con)")).size == 27
}

test "a part that's left out leaves no gap beside punctuation, unless the answer has one" {
  (answer, expected): (Text, Text) = each(
    ("¿(y) qué tal (estás)?", "¿qué tal?"),
    ("oui (merci), et toi (aussi) ?", "oui, et toi ?"),
    ("كيف حالك (اليوم)؟", "كيف حالك؟"),
    ("uno (1),dos", "uno ,dos"),
    ("de (des)hecho", "de hecho"),
  )

  expect forms_of(answer).last() == expected
}

test "brackets that make no part count as letters" {
  answer = each(
    "mano",
    "(nada)",
    "(no) (nada)",
    "¿(nada)?",
    "sonrisa (f",
    "sonrisa f)",
    "a) sonrisa (f)",
    "sonrisa (f))",
    "sonrisa )f(",
    "casa (de (la) playa)",
    "hablar (a) (de) (con) (por)",
    "mano [f.]",
    "手（て）",
  )

  expect forms_of(answer) == [answer] and not brackets.has_parts(answer)
}

table Token | text: Str {
  open      | "("
  close     | ")"
  part      | "(de)"
  word      | "sol"
  space     | " "
  mark      | "?"
}

// The rule under "Parts in brackets" in README.md, read a character at a time. Each digit of
// `choices`, in base three, is for one part.
fn slow_form(answer: Str, take choices: Int) -> Text {
  var form = "", outside = "", depth = 0, pairs = 0
  for letter in answer.chars {
    if letter == '(' { depth += 1 }
    if depth > 1 or (letter == ')' and depth == 0) { return answer }
    if depth == 0 { outside.push_char(letter) }
    is_bracket = letter is '(' | ')'
    if depth == 0 or choices % 3 == 0 or (choices % 3 == 1 and not is_bracket) {
      form.push_char(letter)
    }

    if letter == ')' {
      depth -= 1
      pairs += 1
      choices /= 3
    }
  }

  if depth == 0 and 1 <= pairs <= 3 and outside.contains("sol") { tidy(form) } else { answer }
}

test "the forms are those of a slow model" (tokens: List<Token>) {
  for count in 0..=min(tokens.size, 9) {
    answer = tokens[..count].map(token => token.text).join("")
    expected = List.filled_by(27, n => slow_form(answer, n)) + [answer]
    expect Set.of(with_gaps_open(answer)) == Set.of(expected)
    expect expected.all(form => exact_keys([answer]).has(exact_key(form)))
    expect Set.of(exact_keys([answer]).map(it => loose_key(it)))
      == Set.of(expected.map(it => loose_key(it)))
  }
}

test "a form of the main answer is right, even if it's a synonym too" {
  expect verdict_alone("acordarse", ["acordarse (de)", "acordarse"]) == :right
}

test "a form's own length earns it slips, and its article still counts" {
  expect verdict_alone("mas", ["mes(es)"]) == :wrong
  expect verdict_alone("mesez", ["mes(es)"]) == :typo("meses")
  expect verdict_alone("mano", ["la mano (f.)"]) == :article("la mano")
  expect verdict_alone("el mano", ["la mano (f.)"]) == :article("la mano")
  expect verdict_alone("agua", ["(el) agua"]) == :right
  expect verdict_alone("la agua", ["(el) agua"]).grade() == :missed
  expect verdict_alone("el agau", ["(el) agua"]) == :typo("el agua")
}

test "a form of another card's answer is a mix-up, unless the asked card has it too" {
  wash = Card { id: 0, prompt: "to wash", answer: "lavar(se)" }
  carry = Card { id: 1, prompt: "to raise", answer: "levar" }
  expect judge("lavar", carry, []) == :typo("levar")
  expect judge("lavar", carry, [wash]) == :mix_up(0)
  expect judge("Lavarse!", carry, [wash]) == :mix_up(0)
  expect judge("lavarze", carry, [wash]) == :mix_up(0)
  expect judge("lovar", carry, [wash]) == :wrong

  clean = Card { id: 2, prompt: "to clean", answer: "lavar" }
  expect judge("lavar", wash, [clean]) == :right and judge("lavar", clean, [wash]) == :right
  expect judge("lavr", wash, [clean]) == :typo("lavar")
  expect judge("lavr", clean, [wash]) == :typo("lavar")
}

test "a capital tells two cards' forms apart" {
  food = Card { id: 0, prompt: "food", answer: "Essen (n.)" }
  eat = Card { id: 1, prompt: "to eat", answer: "essen (v.)" }
  expect judge("Essen", eat, [food]) == :mix_up(0) and judge("ESSEN", eat, [food]) == :right
}

test "leaving out a part beside punctuation is right, even if that spells another card" {
  long = Card { id: 0, prompt: "how are you?", answer: "¿qué tal (estás)?" }
  short = Card { id: 1, prompt: "how's it going?", answer: each("¿qué tal?", "¿qué tal ?") }
  expect judge(short.answer, long, [short]) == :right
  expect judge("que tal", long, [short]) == :accent("¿qué tal?")
}
