import ./deck { Deck }
import ./fixtures { add_lesson, class_on, deck_of, monday, three_lessons }

fn listed(deck: Deck) -> List<Text> {
  deck.lessons.days().map(day => "{day}: {deck.words_for(day).map(it => it.prompt).join(" ")}")
}

expect ClassDate.of(99, 100) fails DateError.too_soon
expect ClassDate.of(100, 100) fails DateError.too_soon
expect ClassDate.of(101, 100).day == 101 and ClassDate.of(465, 100).day == 465
expect ClassDate.of(466, 100) fails DateError.too_far

test "a word can be in several lessons, but only once in each" {
  var deck = three_lessons(monday)
  add_lesson(edit deck, 109, ["w", "z"])
  expect listed(deck) == ["105: z", "109: w y z", "110: x"]
}

test "a lesson moves to a free date, joins another, or stays where it is" {
  var deck = three_lessons(monday)
  (from, to, expected): (Day, Day, List<Text>) = each(
    (105, 111, ["109: y z", "110: x", "111: z"]),
    (110, 109, ["105: z", "109: x y z"]),
    (105, 109, ["109: y z", "110: x"]),
    (109, 109, ["105: z", "109: y z", "110: x"]),
    (106, 107, ["105: z", "109: y z", "110: x"]),
  )
  deck.move_lesson(from, class_on(to))
  expect listed(deck) == expected
}

test "a lesson goes with its last word, whether that's deleted or taken out" {
  var deck = three_lessons(monday)
  z = deck.cards[12].wording()
  if each(true, false) { deck.remove(z) } else { deck.take_out_of_lessons(z) }

  expect listed(deck) == ["109: y", "110: x"]
}

test "removing a lesson leaves its words, and their other lessons" {
  var deck = three_lessons(monday)
  deck.remove_lesson(109)
  expect listed(deck) == ["105: z", "110: x"] and deck.cards == three_lessons(monday).cards
}

test "a card that has changed since she chose it keeps its lessons, and gains none" {
  var deck = three_lessons(monday)
  chosen = deck.cards[10].wording()
  deck.reword(chosen, "ex", "2")
  deck.put_in_lesson(chosen, class_on(105))
  deck.take_out_of_lessons(chosen)
  expect listed(deck) == ["105: z", "109: y z", "110: ex"]
}

test "a backup keeps its lessons, and is refused if one is empty or has an unknown word" {
  saved = json.encode(three_lessons(monday))
  expect Deck.from_backup(saved) == three_lessons(monday)
  expect Deck.from_backup(saved.replace("[110,[10]]", each("[110,[]]", "[110,[10,13]]"))) is none
}

test "a backup from before there were lessons has none" {
  older = `{"cards":[{"id":0,"prompt":"dog","answer":"perro"}],"next_id":1}`
  expect Deck.from_backup(older) == deck_of("dog = perro")
}
