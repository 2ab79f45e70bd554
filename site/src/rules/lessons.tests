import ./deck { Deck }
import ./fixtures { add_lesson, class_on, deck_of }

fn listed(deck: Deck) -> List<Text> {
  deck.lessons.days().map(day => "{day}: {deck.words_for(day).map(it => it.prompt).join(" ")}")
}

fn three_lessons() -> Deck {
  var deck = deck_of("w = 1\nx = 2\ny = 3\nz = 4")
  add_lesson(edit deck, 109, ["x"])
  add_lesson(edit deck, 108, ["y", "z"])
  add_lesson(edit deck, 104, ["z"])
  deck
}

expect ClassDate.of(99, 100) fails DateError.too_soon
expect ClassDate.of(100, 100) fails DateError.too_soon
expect ClassDate.of(101, 100).day == 101 and ClassDate.of(465, 100).day == 465
expect ClassDate.of(466, 100) fails DateError.too_far

test "a word can be in several lessons, but only once in each" {
  var deck = three_lessons()
  add_lesson(edit deck, 108, ["w", "z"])
  expect listed(deck) == ["104: z", "108: w y z", "109: x"]
}

test "a lesson moves to a free date, joins another, or stays where it is" {
  var deck = three_lessons()
  (from, to, expected): (Day, Day, List<Text>) = each(
    (104, 110, ["108: y z", "109: x", "110: z"]),
    (109, 108, ["104: z", "108: x y z"]),
    (104, 108, ["108: y z", "109: x"]),
    (108, 108, ["104: z", "108: y z", "109: x"]),
    (105, 106, ["104: z", "108: y z", "109: x"]),
  )
  deck.move_lesson(from, class_on(to))
  expect listed(deck) == expected
}

test "a lesson goes with its last word, whether that's deleted or taken out" {
  var deck = three_lessons()
  z = deck.cards[3].wording()
  if each(true, false) { deck.remove(z) } else { deck.take_out_of_lessons(z) }

  expect listed(deck) == ["108: y", "109: x"]
}

test "removing a lesson leaves its words, and their other lessons" {
  var deck = three_lessons()
  deck.remove_lesson(108)
  expect listed(deck) == ["104: z", "109: x"] and deck.cards == three_lessons().cards
}

test "a card that has changed since she chose it keeps its lessons, and gains none" {
  var deck = three_lessons()
  chosen = deck.cards[1].wording()
  deck.reword(chosen, "ex", "2")
  deck.put_in_lesson(chosen, class_on(104))
  deck.take_out_of_lessons(chosen)
  expect listed(deck) == ["104: z", "108: y z", "109: ex"]
}

test "a backup keeps its lessons, and is refused if one is empty or has an unknown word" {
  saved = json.encode(three_lessons())
  expect Deck.from_backup(saved) == three_lessons()
  expect Deck.from_backup(saved.replace("[109,[1]]", each("[109,[]]", "[109,[1,4]]"))) is none
}

test "a backup from before there were lessons has none" {
  older = `{"cards":[{"id":0,"prompt":"dog","answer":"perro"}],"next_id":1}`
  expect Deck.from_backup(older) == deck_of("dog = perro")
}
