// How a lesson stands: which words are ready for its class, and whether the rest will be.
import ./budget { Budget, minutes_for }
import ./card { Card }
import ./deck { Deck }
import ./lessons { is_near }
import ./memory { Day }
import ./plan { Booking, Plan, spread }

// Only a near lesson, with words that aren't ready, is told whether they fit.
pub type Fit = untold | rest_fit | wont_fit(List<Card>)

pub data Outlook { words: List<Card>, ready: Int, fit: Fit }

pub fn Outlook.of(deck: Deck, plan: Plan, class_day: Day, today: Day) -> Outlook {
  // A lesson is only said to fit if each of its words is ready, or planned before the class.
  claim if result.fit == :rest_fit {
    every card in deck.cards { not is_left_out(card, deck, plan, class_day) }
  }

  // Those that won't fit are all named, and no others are.
  claim if result.fit is :wont_fit(named) {
    not named.is_empty() and every card: Card {
      named.has(card) == (deck.cards.has(card) and is_left_out(card, deck, plan, class_day))
    }
  }

  claim result.words == deck.cards.filter(card => deck.lessons.has_word(class_day, card.id))
  claim result.ready == result.words.count(card => will_be_ready(card, deck.budget, class_day))
  claim (result.fit == :untold)
    == (result.ready == result.words.size or not (1 <= class_day - today <= 7))

  words = deck.words_for(class_day)
  ready = words.count(card => is_ready(card, deck.budget, class_day))
  if ready == words.size or not is_near(class_day, today) {
    return Outlook { words, ready, fit: :untold }
  }

  late = left_out(deck, plan, class_day)
  Outlook { words, ready, fit: if late.is_empty() { :rest_fit } else { :wont_fit(late) } }
}

fn is_ready(card: Card, budget: Budget, class_day: Day) -> Bool {
  claim result == will_be_ready(card, budget, class_day)

  not card.is_new() and not card.is_unfinished() and not card.is_overdue(budget, class_day)
}

// The lesson's words that are neither ready nor planned before its class.
fn left_out(deck: Deck, plan: Plan, class_day: Day) -> List<Card> {
  claim every card: Card {
    result.has(card) == (deck.cards.has(card) and is_left_out(card, deck, plan, class_day))
  }

  in_time = Set.of(plan.bookings.filter(it => it.day < class_day).map(it => it.card.id))
  prove every booking in plan.bookings {
    if booking.day < class_day { in_time.has(booking.card.id) }
  }

  prove every id in in_time {
    any it in plan.bookings { it.card.id == id and it.day < class_day }
  }

  deck.words_for(class_day).filter(card => {
    not is_ready(card, deck.budget, class_day) and not in_time.has(card.id)
  })
}

// For a near lesson that won't fit, how many more minutes on each study day would be enough, where
// one fewer isn't. It's none if no number would be.
pub fn minutes_to_fit(deck: Deck, plan: Plan, class_day: Day, today: Day) -> Int? {
  // Several plans are tried, so they leave out the cards that can't take the lesson's room.
  contenders = plan.bookings.filter(booking => contends(booking, deck, class_day, today))
  trial = deck.with_only(Set.of(contenders.map(booking => booking.card.id)))

  // No card takes more than a minute of one day, even with its repeats.
  spent = minutes_for(deck.diary_on(today).turns_spent())
  var too_few = 0, enough = spent + contenders.size
  if not fits_with(enough, trial, class_day, today) {
    // Fewer may yet do for a word that's kept apart, by leaving a day too short for its rival. That
    // can only happen until there's room for all the misses and confused words.
    if not contenders.any(booking => is_kept_apart_in(booking, deck, class_day)) { return none }
    limit = spent + contenders.count(it => it.priority is :retry | :unfinished | :apart)
    for more in 1..=limit {
      if fits_with(more, trial, class_day, today) { return more }
    }

    return none
  }

  while enough - too_few > 1 {
    middle = (too_few + enough) / 2
    if fits_with(middle, trial, class_day, today) { enough = middle } else { too_few = middle }
  }

  enough
}

fn fits_with(more_minutes: Size, deck: Deck, class_day: Day, today: Day) -> Bool {
  left_out(deck, spread(deck, today, more_minutes: more_minutes), class_day).is_empty()
}

// Whether a card may get a day before the class, by the time that the lesson has had its pick.
fn contends(booking: Booking, deck: Deck, class_day: Day, today: Day) -> Bool {
  match booking.priority {
    :retry | :unfinished | :apart | :side_by_side => true
    :on_time => booking.card.memory is some(known) and known.due() < class_day
    :for_class | :overdue | :new_word => deck.lessons.card_ids.any((day, ids) => {
      today < day <= class_day and ids.has(booking.card.id)
    })
  }
}

fn is_kept_apart_in(booking: Booking, deck: Deck, class_day: Day) -> Bool {
  booking.priority is :unfinished | :apart and deck.lessons.has_word(class_day, booking.card.id)
}

// The day that the pile would be cleared with no lessons, if they've put that off.
pub fn caught_up_without_lessons(deck: Deck, plan: Plan, today: Day) -> Int? {
  if not plan.bookings.any(booking => booking.priority == :for_class) { return none }
  with_them = try plan.backlog(today).map(booking => booking.day).max()
  without = try spread(deck.without_lessons(), today).backlog(today).map(it => it.day).max()
  if without < with_them { without } else { none }
}

// She has met it, it awaits no retry, and no day with minutes comes between its due day and class.
spec fn will_be_ready(card: Card, budget: Budget, class_day: Day) -> Bool {
  card.memory is some(known)
    and known.wait > 0
    and not budget.has_study_day(known.seen + known.wait, class_day)
}

spec fn is_left_out(card: Card, deck: Deck, plan: Plan, class_day: Day) -> Bool {
  deck.lessons.has_word(class_day, card.id)
    and not will_be_ready(card, deck.budget, class_day)
    and not any booking in plan.bookings { booking.card.id == card.id and booking.day < class_day }
}
