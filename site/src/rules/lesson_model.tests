// A slow, plain version of how lessons change Monday's plan. It follows the rules under "Lessons"
// in README.md, and not the code in plan.stet.
import ./card { Card }
import ./deck { Deck }
import ./fixtures { monday }
import ./memory { after_answer }
import ./plan { spread }
import ./terms { some_term }

// `taken` has a day for each turn that's used.
type Model { deck: Deck, planned: Map<Int, Int> = Map(), taken: List<Int> = [] }

fn turns(card: Card) -> Int {
  known = card.memory else return 3
  if known.seen == monday and known.wait == 0 { 0 } else { 1 }
}

fn Model.free_on(self, day: Int) -> Int {
  diary = @deck.diary_on(monday)
  change = if day == monday { 3 * Int(diary.extra_minutes) - diary.turns_spent() } else { 0 }
  3 * @deck.budget.minutes_on(day) + change - @taken.count(it => it == day)
}

fn Model.first_free(self, turns: Int, from: Int) -> Int {
  if @free_on(from) >= turns { from } else { @first_free(turns, from + 1) }
}

fn Model.place(edit self, card: Card, day: Int) {
  @planned[card.id] = day
  @taken.extend(List.filled(turns(card), day))
  var asked_on = day, known = card.memory else after_answer(none, :missed, day)
  for _ in 0..3 {
    known = after_answer(known, :right, asked_on)
    asked_on = known.due()
    if card.is_overdue(@deck.budget, monday) { asked_on = @deck.budget.study_day_from(asked_on) }
    repeat = @first_free(1, asked_on)
    if repeat < asked_on + 7 { @taken.push(repeat) }
  }
}

fn Model.place_before(edit self, cards: [Card], end: Int) {
  for card in cards {
    day = @first_free(turns(card), monday)
    if day < end and not @planned.has(card.id) { @place(card, day) }
  }
}

fn modeled_days(deck: Deck) -> Map<Int, Int> {
  var model = Model { deck }
  for booking in spread(deck.without_lessons(), monday).bookings {
    if booking.priority is not :overdue | :new_word { model.place(booking.card, booking.day) }
  }

  pile = deck.cards.filter(card => not card.is_new()).sorted_by(card => -card.risk(monday))
  new_words = deck.cards.filter(card => card.is_new())
  for day in monday + 1..=monday + 7 {
    model.place_before((pile + new_words).filter(it => deck.lessons.has_word(day, it.id)), day)
  }

  model.place_before(pile, Int.max_value())
  for day in monday + 8..=monday + 365 {
    model.place_before(new_words.filter(it => deck.lessons.has_word(day, it.id)), Int.max_value())
  }

  model.place_before(new_words, Int.max_value())
  model.planned
}

test "every card gets the day that the model gives it" {
  set_time_limit(120s)
  for seed in 0..400 {
    deck = some_term(u64(seed))
    planned = Map.of(spread(deck, monday).bookings, booking => (booking.card.id, booking.day))
    expect (seed, planned) == (seed, modeled_days(deck))
  }
}
