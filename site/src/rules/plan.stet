// Gives every card a day for its next review, within the minutes that the student has. A plan is
// worked out afresh from the deck and never saved, so spreading a backlog doesn't touch a card.
import ./card { Card }
import ./deck { Deck, turns_to_ask }
import ./memory { Day, after_answer }
import ./mix_ups { Pair }
import ./priority { Priority }
import ./timetable { Room, Timetable }

pub const turns_for_round = 2
const repeats_foreseen = 3

pub data Booking { card: Card, day: Int }

// A day on which two confused words are asked side by side.
pub data Round { pair: Pair, day: Int }

pub data Plan {
  bookings: List<Booking>,
  rounds: List<Round>,
  // The turns that each day keeps for cards that will have come back by then.
  repeats: Map<Int, Int>,
}

pub fn spread(deck: Deck, today: Day) -> Plan {
  // Spreading a backlog never drops or duplicates a card.
  claim is_permutation(result.bookings.map(booking => booking.card), deck.cards)

  // No card is left in the past or asked early, and one that's missed today comes back today.
  claim every booking in result.bookings { is_timely(booking, today) }

  // No day is given more cards than it has time for.
  claim every day: Int {
    turns_booked(result.bookings, day, today) <= Room.of(deck, today).on(day)
  }

  var timetable = Timetable(Room.of(deck, today))
  rounds = book_rounds(edit timetable, deck, today)

  var bookings = List<Booking>(), repeats = Map<Int, Int>()
  var last_priority = Priority.retry, last_day: Int = today
  queue = priority.requests(deck, today)
  for at, request in queue {
    invariant bookings.map(booking => booking.card) == queue[..at].map(it => it.card)
    invariant every booking in bookings { is_timely(booking, today) }
    invariant identical(timetable.room, Room.of(deck, today))
    invariant every day: Int {
      turns_booked(bookings, day, today) <= timetable.taken_on(day)
    }

    card = request.card
    var day = max(today, card.memory?.due() else today)

    // The days that the last card of this kind passed over are full, and needn't be tried again.
    if request.priority == last_priority and fills_days_in_order(last_priority) {
      day = max(day, last_day)
    }

    if card.needs_retry(today) {
      day = today
    } else {
      avoided = rivals_days(card, bookings, deck, today)
      day = timetable.reserve_first(turns_to_ask(card, today), day, avoided)
    }

    bookings.push(Booking { card, day })
    keep_room_for_repeats(edit timetable, edit repeats, card, day)
    (last_priority, last_day) = (request.priority, day)
  }

  Plan { bookings, rounds, repeats }
}

pub fn Plan.cards_on(self, day: Int) -> List<Card> {
  @bookings.filter(booking => booking.day == day).map(booking => booking.card)
}

pub fn Plan.pairs_on(self, day: Int) -> List<Pair> {
  @rounds.filter(round => round.day == day).map(round => round.pair)
}

pub fn Plan.first_day(self) -> Int? {
  (@bookings.map(booking => booking.day) + @rounds.map(round => round.day)).min()
}

pub fn Plan.day_of(self, card_id: Int) -> Int? {
  @bookings.first_where(booking => booking.card.id == card_id)?.day
}

// The overdue cards, with the one that's likeliest to be forgotten first.
pub fn Plan.backlog(self, today: Day) -> List<Booking> {
  claim is_permutation(result, @bookings.filter(booking => booking.card.is_overdue(today)))
  claim every i in 1..result.size { result[i - 1].card.risk(today) >= result[i].card.risk(today) }

  overdue = @bookings.filter(booking => booking.card.is_overdue(today))
  overdue.sorted_by(booking => -booking.card.risk(today))
}

fn fills_days_in_order(kind: Priority) -> Bool { kind is :on_time | :overdue | :new_word }

// The days on which a word that this card is being kept from has been asked, or will be.
fn rivals_days(card: Card, bookings: [Booking], deck: Deck, today: Day) -> List<Int> {
  var days = List<Int>()
  for rival in deck.mix_ups.rivals_of(card.id) {
    if deck.diary_on(today).answers_since(rival) is not none { days.push(today) }
    if bookings.first_where(it => it.card.id == rival) is some(booking) { days.push(booking.day) }
  }

  days
}

fn book_rounds(edit timetable: Timetable, deck: Deck, today: Day) -> List<Round> {
  claim identical(timetable.room, old timetable.room)

  var rounds = List<Round>()
  for pair in deck.mix_ups.ready_to_compare() {
    day = timetable.reserve_first(turns_for_round, max(today, pair.since + 1))
    rounds.push(Round { pair, day })
  }

  rounds
}

// A card that's caught up on comes back while the rest of the pile is still waiting. A plan that
// left no room for that would promise a finishing day, and then put it off every evening.
fn keep_room_for_repeats(
  edit timetable: Timetable,
  edit repeats: Map<Int, Int>,
  card: Card,
  day: Int,
) {
  claim identical(timetable.room, old timetable.room)
  claim every other: Int { timetable.taken_on(other) >= old timetable.taken_on(other) }

  for due in likely_repeats(card, day) {
    for later in due..due + 7 {
      if timetable.reserve(later, 1) {
        repeats.get_or_insert(later, 0) += 1
        break
      }
    }
  }
}

// This supposes that a new word has to be shown once, and that every other answer is right.
fn likely_repeats(card: Card, day: Int) -> List<Int> {
  var days = List<Int>(), asked_on = Day.of(day) else return []
  var known = card.memory else after_answer(none, :missed, asked_on)
  for _ in 0..repeats_foreseen {
    known = after_answer(known, :right, asked_on)
    asked_on = Day.of(known.due()) else break
    days.push(asked_on)
  }

  days
}

spec fn is_timely(booking: Booking, today: Day) -> Bool {
  known = booking.card.memory else return booking.day >= today
  if known.needs_retry(today) {
    booking.day == today
  } else {
    booking.day >= max(today, known.due())
  }
}

spec fn turns_booked(bookings: [Booking], day: Int, today: Day) -> Int {
  bookings.sum(booking => if booking.day == day { turns_to_ask(booking.card, today) } else { 0 })
}
