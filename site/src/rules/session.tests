import json
import ./budget { Budget, Minutes, Week }
import ./fixtures { add_lesson, add_new_words, daily, deck_of, monday, numbered_pairs, pile }
import ./outlook { Outlook }
import ./plan { spread }
import ./word_list

type Reply = right | typo | blank | another(u8)
type Step = reply(Reply) | go_away(days: u8) | sleep

fn ask(deck: Deck, today: Day) -> Question? { next_question(deck, spread(deck, today), today) }

fn typed_for(card: Card, reply: Reply, deck: Deck) -> Text {
  match reply {
    :right => card.answer
    :typo => "{card.answer}x"
    :blank => ""
    :another(n) => deck.cards[n % deck.cards.size].answer
  }
}

fn respond(edit deck: Deck, question: Question, reply: Reply, today: Day) {
  match question {
    :single(card) => _ = deck.answer(card.id, typed_for(card, reply, deck), today)
    :side_by_side(left, right) => {
      _ = deck.answer_pair((left.id, typed_for(left, reply, deck)), (right.id, right.answer), today)
    }
  }
}

fn answer_all(edit deck: Deck, today: Day) {
  while ask(deck, today) is some(question) { respond(edit deck, question, :right, today) }
}

test "a missed word comes back after three others, or at the end" {
  var deck = deck_of("a = 1\nb = 2\nc = 3\nd = 4\ne = 5\nf = 6"), asked = ""
  for reply in [Reply.blank, :right, :right, :right, :right, :blank, :right, :right] {
    question = ask(deck, 100) else panic("the day ended early")
    asked.add(question.cards()[0].prompt)
    respond(edit deck, question, reply, 100)
  }

  expect asked == "abcdaefe"
  expect ask(deck, 100) is none
}

test "words that are missed again and again take turns" {
  var deck = deck_of("a = 1\nb = 2"), asked = ""
  for _ in 0..6 {
    question = ask(deck, 100) else panic("the day ended early")
    asked.add(question.cards()[0].prompt)
    respond(edit deck, question, :blank, 100)
  }

  expect asked == "ababab"
}

test "a day's time counts its likely repeats as well as its cards" {
  var deck = deck_of("a = 1\nb = 2\nc = 3")
  deck.budget = Budget { week: List.filled(7, 2) }
  load = load_on(spread(deck, 100), 101, 100)
  expect load == Load { overdue: 0, reviews: 0, new_words: 1, pairs: 0, repeats: 2, turns: 5 }
}

fn expect_caught_up_as_promised(words: Int, week: Week) {
  var deck = deck_of(numbered_pairs(words))
  for card in copy deck.cards {
    if card.id % 3 > 0 { _ = deck.answer(card.id, "", 80 + card.id % 15) }
    _ = deck.answer(card.id, card.answer, 80 + card.id % 15)
  }

  deck.budget = Budget { week }
  promised = spread(deck, 100).backlog(100).map(booking => booking.day).max() else panic("no pile")
  for today in 100..=promised { answer_all(edit deck, today) }

  expect deck.cards.all(card => (card.memory?.seen else 0) >= 100)
}

test "a student who gets everything right is caught up by the day that she was promised" {
  expect_caught_up_as_promised(each(20, 90), each([2, 2, 2, 2, 2, 2, 2], [5, 0, 3, 0, 5, 0, 0]))
}

test "the promise holds with one or two evenings a week, when most repeats fall due on days off" {
  (words, week): (Int, Week) = each((70, [5, 0, 0, 0, 0, 0, 0]), (90, [0, 4, 0, 4, 0, 0, 0]))
  expect_caught_up_as_promised(words, week)
}

test "whatever she types, rivals stay apart, and right answers untangle them" (steps: List<Step>) {
  var deck = deck_of("dog = perro\nbut = pero\npear = pera\nhair = pelo\nfilm = película")
  deck.budget = Budget { week: [2, 1, 0, 5, 2, 2, 0] }
  var today: Day = 100
  for step in steps {
    match step {
      :reply(reply) => respond(edit deck, ask(deck, today) else continue, reply, today)
      :go_away(days) => today += days
      :sleep => today += 1
    }

    expect_rivals_apart(deck, today)
    expect_partners_together(deck, today)
    expect_a_typo_never_later(deck, today)
  }

  for day in today..today + 60 { answer_all(edit deck, day) }

  expect deck.mix_ups.pairs.all(pair => pair.stage == :untangled)
  expect deck.cards.all(card => not card.is_new())
}

// Two that have both been missed today must both come back today.
fn expect_rivals_apart(deck: Deck, today: Day) {
  plan = spread(deck, today)
  for booking in plan.bookings {
    rivals = deck.mix_ups.rivals_of(booking.card.id)
    for rival in plan.cards_on(booking.day).filter(card => rivals.has(card.id)) {
      expect booking.card.needs_retry(today) and rival.needs_retry(today)
    }
  }
}

fn expect_partners_together(deck: Deck, today: Day) {
  plan = spread(deck, today)
  for booking in plan.bookings {
    pair = booking.pair else continue
    listed = Listing.of(plan, booking.day).pairs.map(((first, second)) => (first.id, second.id))
    expect listed.has((pair.first, pair.second))
  }
}

fn expect_a_typo_never_later(deck: Deck, today: Day) {
  question = ask(deck, today) else return
  var days = List<Int>()
  for reply in [Reply.blank, :typo, :right] {
    var after = copy deck
    respond(edit after, question, reply, today)
    days.push(spread(after, today).booking_for(question.cards()[0].id)?.day else panic("it's gone"))
  }

  expect days[0] == today and days[0] < days[2] and days[0] <= days[1] <= days[2]
}

const dog = "dog = perro"

// The day that she next sees "dog", if she types this for it on Monday and gets all the rest right.
fn dog_returns(take deck: Deck, typed: Str, days_away: [Int] = []) -> Int {
  _ = deck.answer(0, typed, monday)
  var today: Day = monday
  loop {
    while not days_away.has(today) and ask(deck, today) is some(question) {
      if question.cards().any(card => card.id == 0) { return today }
      respond(edit deck, question, :right, today)
    }

    today += 1
  }
}

test "a typo that falls due on a day off doesn't go to the back of the pile" {
  deck = pile(9, [1, 0, 0, 1, 0, 0, 0], n => 50 + n, after: dog)
  expect dog_returns(deck, "perro") == monday + 3
  expect dog_returns(deck, "perrro") == monday + 3
}

type Few = Int where 0 <= it <= 24

test "however the days go, a miss returns sooner than a right answer, and a typo no later" (
  pile_size: Few,
  week: Week,
  known_since: Few?,
  is_confused: Bool,
  skipped: List<Few>,
) {
  var deck = pile(pile_size, week.map(minutes => min(minutes, 1)), n => 50 + n, after: dog)
  if known_since is some(days_ago) { _ = deck.answer(0, "perro", monday - 2 - days_ago) }
  if is_confused { _ = deck.answer(1, "perro", monday - 1) }

  days_away = skipped.map(days => monday + 1 + days)
  if_right = dog_returns(deck, "perro", days_away)
  expect dog_returns(deck, "", days_away) < if_right
  expect dog_returns(deck, "perrro", days_away) <= if_right
}

test "with lessons too, a miss returns sooner than a right answer, and a typo no later" (
  pile_size: Few,
  week: Week,
  known_since: Few?,
  classes: List<(Few, Bool)>,
  skipped: List<Few>,
) {
  var deck = pile(pile_size, week.map(minutes => min(minutes, 1)), n => 50 + n, after: dog)
  if known_since is some(days_ago) { _ = deck.answer(0, "perro", monday - 2 - days_ago) }
  for n, (days_away, has_dog) in classes {
    add_lesson(edit deck, monday + days_away, ["word {n}", if has_dog { "dog" } else { "word 0" }])
  }

  days_away = skipped.map(days => monday + 1 + days)
  if_right = dog_returns(deck, "perro", days_away)
  expect dog_returns(deck, "", days_away) < if_right
  expect dog_returns(deck, "perrro", days_away) <= if_right
}

test "after a holiday, a student who keeps to the plan has her list ready for class" {
  var deck = pile(90, daily(5), _ => monday - 28)
  class_day: Day = monday + each(4, 7)
  add_lesson(edit deck, class_day, add_new_words(edit deck, 12) + ["word 88", "word 89"])
  expect Outlook.of(deck, spread(deck, monday), class_day, monday).fit == :rest_fit
  for today in monday..class_day { answer_all(edit deck, today) }

  expect Outlook.of(deck, spread(deck, class_day), class_day, class_day).ready == 14
}

type Weekday = Int where 0 <= it < 7

// She has `minutes` on each of these days, and no others.
fn week_of(first: Weekday, others: [Weekday], minutes: Minutes) -> Week {
  List.filled_by(7, day => if day == first or others.has(day) { minutes } else { 0 })
}

test "whichever evenings she has, a student who keeps to them is never behind" (
  evening: Weekday,
  other_evenings: List<Weekday>,
  slips: List<Bool>,
) {
  var deck = Deck(), replies = slips.map(is_typo => if is_typo { Reply.typo } else { :right })
  deck.budget = Budget { week: week_of(evening, other_evenings, 10) }
  for today in monday..monday + 21 {
    _ = deck.add(word_list.Entry { prompt: "word {today}", answer: "palabra {today}" })
    plan = spread(deck, today)
    expect plan.backlog(today).is_empty() and load_on(plan, today, today).overdue == 0
    while ask(deck, today) is some(question) {
      respond(edit deck, question, replies.pop() else :right, today)
    }
  }
}

test "whichever evenings she has, a break puts off no miss or typo more than a right answer" (
  evening: Weekday,
  other_evenings: List<Weekday>,
  known_since: Few?,
  break_days: Few,
) {
  var deck = pile(12, week_of(evening, other_evenings, 1), n => 50 + n, after: dog)
  if known_since is some(days_ago) { _ = deck.answer(0, "perro", monday - 1 - days_ago) }

  // She leaves at once, so a miss gets no retry.
  days_away = List.filled_by(break_days + 1, days => monday + days)
  if_right = dog_returns(deck, "perro", days_away)
  for typed in ["", "perrro"] { expect dog_returns(deck, typed, days_away) <= if_right }
}

test "a backup with any one number at a limit is refused, or else can be used" {
  var saved = deck_of("dog = perro\nbut = pero\ncat = gato")
  _ = saved.answer(1, "pero", 99)
  _ = saved.answer(0, "pero", 100)
  text = json.encode(saved)
  expect Deck.from_backup(text) == saved

  limit = each(0, 365, 999, 65_535, 1_000_000, Int.max_value())
  for start in 1..text.size {
    if not text[start].is_digit() or text[start - 1].is_digit() { continue }
    end = text.bytes.skip(start, ascii_set("0123456789"))
    var deck = Deck.from_backup("{text[..start]}{limit}{text[end..]}") else continue
    expect deck.add(word_list.Entry { prompt: "cow", answer: "vaca" }) == :new_card
    deck.extend_day(100, 5)
    for day in 100..110 { answer_all(edit deck, day) }

    expect deck.cards.all(card => not card.is_new())
  }
}
