import ./card { Card }
import ./nearness { nearest_answer }

// Each marked letter is put in square brackets.
fn shown(letters: [Letter]) -> Text {
  letters.map(it => if it.is_marked { "[{it.text}]" } else { it.text }).join("")
}

expect shown(against("cansado", "casado")) == "ca[n]sado"
expect shown(against("gato", "perro")) == "gato"

test "a part is put back unmarked, even if it begins with the next letter that's marked" {
  expect shown(against_answer("ca(n)nsado", "casado")) == "ca(n)[n]sado"
  expect shown(against_answer("(¿qué?) año (m.)", "ano")) == "(¿qué?) a[ñ]o (m.)"
}

expect shown(against_answer("casa (f", "casa")) == "casa[ ][(][f]"

test "a synonym that only differs by a capital changes no marks of a mix-up" {
  synonyms: List<Text> = if each(false, true) { ["Lavarse"] } else { [] }
  wash = Card { id: 0, prompt: "to wash", answer: "lavar(se)", synonyms }
  meant = nearest_answer("lavars", wash) else panic("it's one slip away")
  expect meant == NearAnswer { answer: "lavar(se)", form: "lavar" }
  expect shown(against_mix_up("llevas", "lavars", meant)) == "l[l][e]vas"
}
