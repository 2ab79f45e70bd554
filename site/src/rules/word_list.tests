test "a pair can be written in the usual ways" {
  line = each(
    "the dog = el perro",
    "the dog\tel perro",
    "the dog - el perro",
    "the dog — el perro",
    "the dog: el perro",
    "the dog;el perro",
    "the dog,el perro\r\n",
    `"the dog","el perro"`,
    "12. the dog = el perro",
    "- the dog - el perro",
    "•  the  dog=el perro ",
  )
  expect parse(line) == WordList { entries: [Entry { prompt: "the dog", answer: "el perro" }] }
}

test "a phrase keeps its commas and hyphens" {
  line = each("yes, a T-shirt = sí, una camiseta", `"yes, a T-shirt","sí, una camiseta"`)
  expect parse(line).entries == [Entry { prompt: "yes, a T-shirt", answer: "sí, una camiseta" }]
}

test "quotes may be around just one side" {
  expect parse(`"yes, please",sí`).entries == [Entry { prompt: "yes, please", answer: "sí" }]
  expect parse(`yes,"sí, claro"`).entries == [Entry { prompt: "yes", answer: "sí, claro" }]
}

expect Entry.of("  ", "perro") is none

expect parse("little\t-ito").entries == [Entry { prompt: "little", answer: "-ito" }]

test "the columns can be swapped" {
  expect parse("coche / carro = car", is_swapped: true).entries
    == [Entry { prompt: "car", answer: "coche", synonyms: ["carro"] }]
}

test "a line that isn't a pair is reported, and a blank one isn't" {
  expect parse("Lesson 4\n\ndog =\n = perro\nwhat = ?\n").unread
    == ["Lesson 4", "dog =", " = perro", "what = ?"]
}

test "no line goes missing" (text: Text, is_swapped: Bool) {
  list = parse(text, is_swapped)
  written = text.lines().count(line => not unicode.trim(line).is_empty())
  expect list.entries.size + list.unread.size == written
}
