fn known_for(days: Gap, lapses: Lapses = 0) -> Memory {
  Memory { seen: 100, strength: days, wait: days, lapses }
}

test "the waits grow with each right answer, up to a year" {
  var memory = after_answer(none, :missed, 100), waits = List<Int>()
  for _ in 0..8 {
    memory = after_answer(memory, :right, memory.due())
    waits.push(memory.wait)
  }

  expect waits == [1, 3, 8, 21, 53, 133, 333, 365]
}

test "a typo earns half the wait" {
  expect after_answer(known_for(8), :slipped, 108).wait == 10
  expect after_answer(none, :slipped, 100).wait == 1
}

test "a word that outlasts a holiday earns more, and one that's asked early earns little" {
  expect after_answer(known_for(8), :right, 120).wait == 36
  expect after_answer(known_for(8), :right, 101).wait == 9
}

test "a barely learned word that outlasts a holiday is still checked in about a week" {
  expect after_answer(known_for(1), :right, 130).wait == 8
}

test "only a learned word can lapse, and lapses slow its growth" {
  expect after_answer(none, :missed, 100).lapses == 0
  expect after_answer(known_for(0), :missed, 100).lapses == 0
  expect after_answer(known_for(8), :missed, 108).lapses == 1
  expect after_answer(known_for(10, lapses: 2), :right, 110).wait == 22
}

test "two weeks away puts a fresh word at more risk than an old one" {
  expect known_for(8).risk(108) == 100
  expect known_for(1).risk(115) == 625
  expect known_for(40).risk(154) == 130
  expect known_for(8).risk(90) == 0
}

test "a word that lasted only a day can lapse, and no number of lapses stops its growth" {
  expect after_answer(known_for(1), :missed, 101).lapses == 1
  expect after_answer(known_for(100, lapses: 999), :right, 200).wait == 151
  expect after_answer(known_for(8, lapses: 999), :missed, 108).lapses == 999
}

test "a late answer's credit stops at four times the word's strength, and a day" {
  waits = [130, 132, 134, 400].map(day => after_answer(known_for(8), :right, day).wait)
  expect waits == [48, 51, 51, 51]
}

test "a word that was never got right is reckoned to last half a day" {
  expect known_for(0).risk(101) == 181 and known_for(1).risk(101) == 100
}

test "a word isn't brought forward to the day that it was answered" {
  var memory = known_for(8)
  memory.bring_forward(100)
  expect memory == known_for(8)
}
