// Gives every card a day for its next review, within the minutes that the student has. A plan is
// worked out afresh from the deck and never saved, so spreading a backlog doesn't touch a card.
import ./budget { Budget }
import ./card { Card }
import ./deck { Deck, ids_are_distinct, turns_to_ask }
import ./lessons { is_near }
import ./memory { Day, after_answer }
import ./mix_ups { Pair }
import ./priority {
  Priority, Request, can_have_any_day, is_in_pile, is_not_early, is_waiting, keeps_its_place,
}
import ./timetable { Room, Timetable }

const repeats_foreseen = 3

// How far a repeat looks for room. Any week has one of her evenings, whichever days she has off. If
// that whole week is full, no room is kept: a repeat so late would be one more card in the pile.
const repeat_search_days = 7

// A card that's to be asked side by side with another has that `pair`.
pub data Booking { card: Card, day: Int, pair: Pair?, priority: Priority }

pub data Plan {
  bookings: List<Booking>,
  // The turns that each day keeps for cards that will have come back by then.
  repeats: Map<Int, Int>,
  // Her weekly minutes, which say when a card becomes overdue.
  budget: Budget,
}

// A plan that's partly made.
type Draft { timetable: Timetable, bookings: List<Booking> = [], repeats: Map<Int, Int> = Map() }

// With `more_minutes`, it's the plan that she'd have with that many more on each of her study days.
pub fn spread(deck: Deck, today: Day, more_minutes: Size = 0) -> Plan {
  // Spreading a backlog never drops or duplicates a card.
  claim is_permutation(result.bookings.map(booking => booking.card), deck.cards)

  // No card is left in the past or asked early, and one that's missed today comes back today.
  claim every booking in result.bookings { is_timely(booking, today) }

  // No day is given more cards than it has time for.
  claim every day: Int {
    turns_booked(result.bookings, day, today) <= Room.of(deck, today, more_minutes).on(day)
  }

  claim every day: Int { turns_left(result, day, deck, today, more_minutes) >= 0 }

  // Confused words get different days, counting the answers that she has given today.
  claim are_rivals_apart(result.bookings, deck, today)
  claim every booking in result.bookings { avoids_asked_rivals(booking, deck, today) }

  // In the overdue pile, a riskier card never gets a later day, unless a lesson placed one of them.
  claim is_pile_by_risk(result.bookings, deck, today)

  // The pile isn't put off. One of its cards only waits for days that are full.
  claim waits_only_for_full_days(result, deck, today, more_minutes)

  claim result.budget == deck.budget

  // A word only gets a special place from a near lesson that it's in, and before that class.
  claim every booking in result.bookings {
    if booking.priority == :for_class { is_for_class(booking, deck, today) }
  }

  // The cards that keep their places are booked just as they'd be with no lessons.
  claim first_picks(deck.without_lessons(), today, more_minutes) returns _
  claim if first_picks(deck.without_lessons(), today, more_minutes) returns picks {
    has_first_picks(result.bookings, picks.0.bookings, deck, today)
  }

  // The first picks never look at a lesson. Giving them a deck that has none makes sure of that,
  // and so proves that no lesson can move them.
  (first, waiting) = first_picks(deck.without_lessons(), today, more_minutes)
  var draft = first
  left = draft.book_near_lessons(waiting, deck, today)
  draft.book_the_rest(left, deck, today)

  Draft { bookings, repeats, .. } = take draft
  Plan { bookings, repeats, budget: deck.budget }
}

// A lesson never changes the planned day of a miss, a word that's kept apart, a round side by side,
// an on-time review or a recent typo.
pub proof fn a_lesson_moves_no_first_pick(deck: Deck, other: Deck, today: Day) {
  require identical(deck.without_lessons(), other.without_lessons())
  claim if spread(deck, today) returns plan and spread(other, today) returns other_plan {
    every booking in plan.bookings {
      if keeps_its_place(booking.card, booking.pair, deck, today) {
        other_plan.bookings.has(booking)
      }
    }
  }
}

// Books the cards that pick before any lesson, and returns the requests of the others.
fn first_picks(deck: Deck, today: Day, more_minutes: Size) -> (Draft, List<Request>) {
  claim result.0.is_sound(deck, today)
  claim identical(result.0.timetable.room, Room.of(deck, today, more_minutes))
  claim is_permutation(cards_of(result.0.bookings, result.1), deck.cards)
  claim every booking in result.0.bookings {
    booking.priority.is_before_lessons() and not is_in_pile(booking.card, deck, today)
  }

  claim every request in result.1 { is_waiting(request, deck, today) }

  queue = priority.requests(deck, today)
  var draft = Draft { timetable: Timetable(Room.of(deck, today, more_minutes)) }
  first = queue.filter(request => request.priority.is_before_lessons())
  rest = queue.filter(request => not request.priority.is_before_lessons())
  prove is_permutation(cards_of([], first + rest), deck.cards) by {
    permutation_partition(
      queue,
      it => it.priority.is_before_lessons(),
      it => not it.priority.is_before_lessons(),
    )
  }

  draft.book_all(first, deck, today)
  prove cards_of(draft.bookings, rest) == cards_of([], first + rest)
  (draft, rest)
}

// Lets each near lesson place its words, soonest class first, and returns the other requests.
fn Draft.book_near_lessons(
  edit self,
  take waiting: List<Request>,
  deck: Deck,
  today: Day,
) -> List<Request> {
  proved require @is_sound(deck, today)
  proved require every request in waiting { is_waiting(request, deck, today) }
  spec before = old @bookings
  spec queue = old waiting
  claim @is_sound(deck, today) and identical(@timetable.room, old @timetable.room)
  claim is_permutation(cards_of(@bookings, result), cards_of(before, queue))
  claim every request in result { is_waiting(request, deck, today) }
  claim every booking in before { @bookings.has(booking) }
  claim every booking in @bookings { before.has(booking) or is_for_class(booking, deck, today) }

  for class_day in deck.lessons.days() {
    // Each card is either booked or still waiting, so one that a lesson can't place isn't lost.
    invariant is_permutation(cards_of(@bookings, waiting), cards_of(before, queue))

    if is_near(class_day, today) { waiting = @book_lesson(class_day, waiting, deck, today) }
  }

  waiting
}

// Books the lesson's words that have room before its class, and returns the other requests.
fn Draft.book_lesson(
  edit self,
  class_day: Day,
  take waiting: List<Request>,
  deck: Deck,
  today: Day,
) -> List<Request> {
  proved require @is_sound(deck, today) and is_near(class_day, today)
  proved require every request in waiting { is_waiting(request, deck, today) }
  spec before = old @bookings
  spec queue = old waiting
  claim @is_sound(deck, today) and identical(@timetable.room, old @timetable.room)
  claim is_permutation(cards_of(@bookings, result), cards_of(before, queue))
  claim every request in result { is_waiting(request, deck, today) }
  claim every booking in before { @bookings.has(booking) }
  claim every booking in @bookings { before.has(booking) or is_for_class(booking, deck, today) }

  var left = List<Request>()
  for at, request in take waiting {
    invariant @is_sound(deck, today) and identical(@timetable.room, old @timetable.room)
    invariant is_permutation(cards_of(@bookings, left), cards_of(before, queue[..at]))
    invariant every it in left { is_waiting(it, deck, today) }
    invariant every it in before { @bookings.has(it) }
    invariant every it in @bookings { before.has(it) or is_for_class(it, deck, today) }

    turns = turns_to_ask(request.card, today)
    if deck.lessons.has_word(class_day, request.card.id)
        and @timetable.first_before(turns, today, class_day) is some(day) {
      @book(Request { ..request, priority: :for_class }, day, deck, today)
    } else {
      left.push(request)
    }
  }

  left
}

// Books the overdue pile by its risk, and then the new words.
fn Draft.book_the_rest(edit self, take waiting: List<Request>, deck: Deck, today: Day) {
  proved require @is_sound(deck, today)
  proved require is_permutation(cards_of(@bookings, waiting), deck.cards)
  proved require every request in waiting { is_waiting(request, deck, today) }
  proved require every booking in @bookings {
    booking.priority != :overdue
      and if is_in_pile(booking.card, deck, today) { is_for_pile(booking) }
  }

  spec placed = old @bookings
  claim @is_sound(deck, today) and identical(@timetable.room, old @timetable.room)
  claim is_permutation(@bookings.map(booking => booking.card), deck.cards)
  claim every booking in placed { @bookings.has(booking) }
  claim every booking in @bookings {
    placed.has(booking)
      or (booking.priority != :for_class
        and not keeps_its_place(booking.card, booking.pair, deck, today))
  }

  claim every booking in @bookings {
    if is_in_pile(booking.card, deck, today) { is_for_pile(booking) }
  }

  claim is_pile_by_risk(@bookings, deck, today)

  queue = priority.after_near_lessons(waiting, deck.lessons, today)
  prove is_permutation(cards_of(placed, queue), deck.cards)
  prove cards_of(placed, queue).all_distinct(card => card.id) by { ids_are_distinct(deck) }

  prove every request in queue { is_waiting(request, deck, today) }

  @book_all(queue, deck, today)
}

fn Draft.book_all(edit self, queue: [Request], deck: Deck, today: Day) {
  proved require @is_sound(deck, today)
  proved require cards_of(@bookings, queue).all_distinct(card => card.id)
  proved require every request in queue {
    is_not_early(request.card, request.pair, request.earliest)
      and request.priority != :for_class
      and if request.priority == :overdue { can_have_any_day(request, deck, today) }
  }

  // Retries can't move, so they're placed before any card that might have to avoid them.
  proved require every at, request in queue {
    if request.card.needs_retry(today) {
      @bookings.is_empty() and every earlier in 0..at { queue[earlier].card.needs_retry(today) }
    }
  }

  spec before = old @bookings
  claim @is_sound(deck, today) and identical(@timetable.room, old @timetable.room)
  claim adds_requests(before, @bookings, queue)

  for at, request in queue {
    invariant @is_sound(deck, today) and identical(@timetable.room, old @timetable.room)
    invariant adds_requests(before, @bookings, queue[..at])

    @book(request, choose_day(request, @timetable, @bookings, deck, today), deck, today)
  }
}

fn Draft.book(edit self, request: Request, day: Int, deck: Deck, today: Day) {
  spec booking = Booking { card: request.card, day, pair: request.pair, priority: request.priority }
  proved require @is_sound(deck, today)
    and @timetable.has_room(day, turns_to_ask(request.card, today))
  proved require is_timely(booking, today) and avoids_asked_rivals(booking, deck, today)
  proved require are_rivals_apart(@bookings + [booking], deck, today)
  proved require if request.priority == :overdue { not request.card.needs_retry(today) }
  proved require if is_for_pile(booking) { is_full_until(@timetable, today, day) }
  claim @is_sound(deck, today) and identical(@timetable.room, old @timetable.room)
  claim @bookings == old @bookings + [booking]

  card = request.card
  @timetable.reserve(day, turns_to_ask(card, today))
  @bookings.push(Booking { card, day, pair: request.pair, priority: request.priority })
  repeat_days = likely_repeats(card, day, deck.budget, today)
  keep_room_for_repeats(edit @timetable, edit @repeats, repeat_days)
}

pub fn Plan.cards_on(self, day: Int) -> List<Card> {
  @bookings.filter(booking => booking.day == day).map(booking => booking.card)
}

pub fn Plan.first_day(self) -> Int? { @bookings.map(booking => booking.day).min() }

pub fn Plan.booking_for(self, card_id: Int) -> Booking? {
  @bookings.first_where(booking => booking.card.id == card_id)
}

// The overdue cards, with the one that's likeliest to be forgotten first.
pub fn Plan.backlog(self, today: Day) -> List<Booking> {
  claim is_permutation(result, @bookings.filter(it => it.card.is_overdue(@budget, today)))
  claim every i in 1..result.size { result[i - 1].card.risk(today) >= result[i].card.risk(today) }

  overdue = @bookings.filter(booking => booking.card.is_overdue(@budget, today))
  overdue.sorted_by(booking => -booking.card.risk(today))
}

// A card is overdue just when a day with minutes has ended, on or after its due day.
pub proof fn a_day_off_makes_nothing_overdue(deck: Deck, today: Day, booking: Booking) {
  spec is_late =
    booking.card.memory is some(known) and deck.budget.has_study_day(known.seen + known.wait, today)
  claim if spread(deck, today) returns plan {
    plan.backlog(today).has(booking) == (plan.bookings.has(booking) and is_late)
  }
}

fn choose_day(
  request: Request,
  timetable: Timetable,
  bookings: [Booking],
  deck: Deck,
  today: Day,
) -> Int {
  proved require bookings.all_distinct(booking => booking.card.id)
  proved require if request.priority == :overdue { can_have_any_day(request, deck, today) }
  proved require every booking in bookings {
    if booking.priority == :overdue { is_full_until(timetable, today, booking.day) }
  }

  claim timetable.has_room(result, turns_to_ask(request.card, today))
  claim if request.card.needs_retry(today) {
    result == today
  } else {
    result >= max(today, request.earliest)
  }

  claim if request.priority == :overdue { is_full_until(timetable, today, result) }

  card = request.card
  if card.needs_retry(today) { return today }

  var earliest = max(today, request.earliest)
  if bookings.last() is some(last) and follows(request, last) {
    earliest = max(earliest, last.day)
  } else if request.pair is not none {
    earliest = timetable.first_with_room(2, earliest)  // Its partner is next in the queue.
  }

  avoided = rivals_days(card, bookings, deck, today)
  timetable.first_with_room(turns_to_ask(card, today), earliest, avoided)
}

// Whether a card can start its search on the last card's day. It may be joining its partner there,
// or else the days that a card of the same kind has passed over are known to be full.
fn follows(request: Request, last: Booking) -> Bool {
  match request.priority {
    :side_by_side => request.pair == last.pair
    :on_time | :overdue | :new_word => request.priority == last.priority
    :retry | :unfinished | :apart | :for_class => false
  }
}

// The days on which a word that this card is being kept from has been asked, or will be.
fn rivals_days(card: Card, bookings: [Booking], deck: Deck, today: Day) -> List<Int> {
  proved require bookings.all_distinct(booking => booking.card.id)
  spec answers = deck.diary_on(today).answers
  claim every booking in bookings {
    if deck.mix_ups.keeps_apart(card.id, booking.card.id) { result.has(booking.day) }
  }

  claim every answered in answers {
    if deck.mix_ups.keeps_apart(card.id, answered.card_id) { result.has(today) }
  }

  var days = List<Int>()
  rivals = deck.mix_ups.rivals_of(card.id)
  for at, rival in rivals {
    invariant every it in bookings {
      if rivals[..at].has(it.card.id) { days.has(it.day) }
    }

    invariant every it in answers {
      if rivals[..at].has(it.card_id) { days.has(today) }
    }

    if deck.diary_on(today).answers_since(rival) is not none { days.push(today) }
    if bookings.first_where(it => it.card.id == rival) is some(booking) { days.push(booking.day) }
  }

  days
}

// A card that's caught up on comes back while the rest of the pile is still waiting. A plan that
// left no room for that would promise a finishing day, and then put it off every evening.
fn keep_room_for_repeats(
  edit timetable: Timetable,
  edit repeats: Map<Int, Int>,
  repeat_days: [Day],
) {
  claim identical(timetable.room, old timetable.room)
  claim every other: Int { timetable.taken_on(other) >= old timetable.taken_on(other) }
  claim every other: Int {
    timetable.taken_on(other) - (repeats.get(other) else 0)
      == old (timetable.taken_on(other) - (repeats.get(other) else 0))
  }

  for due in repeat_days {
    for later in due..due + repeat_search_days {
      if timetable.has_room(later, 1) {
        timetable.reserve(later, 1)
        repeats.get_or_insert(later, 0) += 1
        break
      }
    }
  }
}

// This supposes that a new word has to be shown once, and that every other answer is right.
fn likely_repeats(card: Card, day: Int, budget: Budget, today: Day) -> List<Day> {
  var days = List<Day>(), asked_on = Day.of(day) else return []
  var known = card.memory else after_answer(none, :missed, asked_on)
  is_overdue = card.is_overdue(budget, today)
  for _ in 0..repeats_foreseen {
    known = after_answer(known, :right, asked_on)

    // The catch-up day rests on the pile's repeats, so those are reckoned by her own evenings.
    next = if is_overdue { budget.study_day_from(known.due()) } else { known.due() }
    asked_on = Day.of(next) else break
    days.push(asked_on)
  }

  days
}

// What holds of a plan however many of its cards have been booked.
spec fn Draft.is_sound(self, deck: Deck, today: Day) -> Bool {
  spec are_turns_counted = every day: Int {
    turns_booked(@bookings, day, today) + (@repeats.get(day) else 0) == @timetable.taken_on(day)
  }

  are_turns_counted
    and (every _, turns in @repeats { turns >= 0 })
    and are_rivals_apart(@bookings, deck, today)
    and is_pile_in_order(@bookings)
    and every booking in @bookings {
      is_timely(booking, today)
        and avoids_asked_rivals(booking, deck, today)
        and if is_for_pile(booking) { is_full_until(@timetable, today, booking.day) }
    }
}

spec fn cards_of(bookings: [Booking], requests: [Request]) -> [Card] {
  bookings.map(booking => booking.card) + requests.map(request => request.card)
}

// Whether `after` is `before`, followed by a booking for each request.
spec fn adds_requests(before: [Booking], after: [Booking], requests: [Request]) -> Bool {
  after.map(booking => booking.card) == cards_of(before, requests)
    and after[..before.size] == before
    and every i, request in requests {
      spec booking = after[before.size + i]
      booking.card == request.card
        and booking.pair == request.pair
        and booking.priority == request.priority
    }
}

spec fn has_first_picks(bookings: [Booking], picks: [Booking], deck: Deck, today: Day) -> Bool {
  (every booking in picks { bookings.has(booking) }) and every booking in bookings {
    if keeps_its_place(booking.card, booking.pair, deck, today) { picks.has(booking) }
  }
}

// Whether a card was booked as an overdue one, with or without a lesson's help.
spec fn is_for_pile(booking: Booking) -> Bool {
  booking.priority == :overdue or (booking.priority == :for_class and not booking.card.is_new())
}

spec fn is_for_class(booking: Booking, deck: Deck, today: Day) -> Bool {
  booking.priority == :for_class
    and not keeps_its_place(booking.card, booking.pair, deck, today)
    and any class_day: Day {
      deck.lessons.has_word(class_day, booking.card.id)
        and is_near(class_day, today)
        and booking.day < class_day
    }
}

spec fn is_timely(booking: Booking, today: Day) -> Bool {
  if booking.card.needs_retry(today) { return booking.day == today }
  booking.day >= today and is_not_early(booking.card, booking.pair, booking.day)
}

spec fn turns_booked(bookings: [Booking], day: Int, today: Day) -> Int {
  bookings.sum(booking => if booking.day == day { turns_to_ask(booking.card, today) } else { 0 })
}

spec fn turns_left(plan: Plan, day: Int, deck: Deck, today: Day, more_minutes: Size) -> Int {
  taken = turns_booked(plan.bookings, day, today) + (plan.repeats.get(day) else 0)
  Room.of(deck, today, more_minutes).on(day) - taken
}

// Two that both need a retry both come back today.
spec fn are_rivals_apart(bookings: [Booking], deck: Deck, today: Day) -> Bool {
  every i, one in bookings {
    every j, other in bookings {
      if i != j and one.day == other.day and deck.mix_ups.keeps_apart(one.card.id, other.card.id) {
        one.card.needs_retry(today) and other.card.needs_retry(today)
      }
    }
  }
}

spec fn avoids_asked_rivals(booking: Booking, deck: Deck, today: Day) -> Bool {
  if booking.day != today or booking.card.needs_retry(today) { return true }
  every answered in deck.diary_on(today).answers {
    not deck.mix_ups.keeps_apart(booking.card.id, answered.card_id)
  }
}

spec fn is_pile_by_risk(bookings: [Booking], deck: Deck, today: Day) -> Bool {
  every one in bookings {
    every other in bookings {
      if is_in_pile(one.card, deck, today)
          and is_in_pile(other.card, deck, today)
          and one.priority != :for_class
          and other.priority != :for_class
          and one.card.risk(today) > other.card.risk(today) {
        one.day <= other.day
      }
    }
  }
}

spec fn waits_only_for_full_days(plan: Plan, deck: Deck, today: Day, more_minutes: Size) -> Bool {
  every booking in plan.bookings {
    if is_in_pile(booking.card, deck, today) {
      every day in today..booking.day { turns_left(plan, day, deck, today, more_minutes) == 0 }
    }
  }
}

spec fn is_pile_in_order(bookings: [Booking]) -> Bool {
  every later in 0..bookings.size {
    every earlier in 0..later {
      if bookings[earlier].priority == :overdue and bookings[later].priority == :overdue {
        bookings[earlier].day <= bookings[later].day
      }
    }
  }
}

spec fn is_full_until(timetable: Timetable, today: Day, day: Int) -> Bool {
  every passed in today..day { timetable.taken_on(passed) >= timetable.room.on(passed) }
}
