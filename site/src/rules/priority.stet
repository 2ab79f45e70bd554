// The order in which cards get their pick of the days.
import ./budget { Budget }
import ./card { Card }
import ./deck { Deck, ids_are_distinct }
import ./lessons { Lessons }
import ./memory { Day, after_answer }
import ./mix_ups { Pair }

// The first case picks first. Cards that are on time keep their days, so that the overdue pile
// doesn't refill as fast as it's cleared, and new words only get what's left after that.
// An overdue or new word only becomes `for_class` once a near lesson has found it a day.
pub type Priority =
  | retry
  | unfinished
  | apart
  | side_by_side
  | on_time
  | for_class
  | overdue
  | new_word

pub fn Priority.is_before_lessons(self) -> Bool { Int(self) < Int(Priority.for_class) }

pub data Request {
  card: Card,
  pair: Pair?,  // The pair that the card will be asked in, if it's to be asked side by side.
  earliest: Int,
  priority: Priority,
  rank: Int,  // Among cards of one priority, the lowest rank picks first.
}

pub fn requests(deck: Deck, today: Day) -> List<Request> {
  claim is_permutation(result.map(request => request.card), deck.cards)
  claim every request in result { is_not_early(request.card, request.pair, request.earliest) }
  claim result.all_distinct(request => request.card.id)

  // Retries can't move, so they're placed before any card that might have to avoid them.
  claim every later in 0..result.size {
    every earlier in 0..later {
      if result[later].card.needs_retry(today) { result[earlier].card.needs_retry(today) }
    }
  }

  // A miss that she hasn't yet put right picks before any other card, however long ago it was.
  claim every later in 0..result.size {
    every earlier in 0..later {
      if result[later].card.memory?.wait == 0 { result[earlier].card.memory?.wait == 0 }
    }
  }

  claim every request in result {
    if is_ahead_of_pile(request.card, deck.budget, today) {
      Int(request.priority) <= Int(Priority.on_time)
    }
  }

  claim every request in result {
    if is_in_pile(request.card, deck, today) { request.priority == :overdue }
  }

  claim every request in result {
    if request.priority == :overdue { can_have_any_day(request, deck, today) }
  }

  claim every request in result {
    request.priority.is_before_lessons() or is_waiting(request, deck, today)
  }

  // The pile's cards are next to each other, with the riskiest first.
  claim every later in 0..result.size {
    every earlier in 0..later {
      Int(result[earlier].priority) <= Int(result[later].priority)
        and if result[earlier].priority == :overdue and result[later].priority == :overdue {
          result[earlier].card.risk(today) >= result[later].card.risk(today)
        }
    }
  }

  pairs = pairs_to_compare(deck)
  unsorted = deck.cards.map(card => request_for(card, pairs, deck, today))
  proof ids_are_distinct(deck)
  prove unsorted.all_distinct(request => request.card.id)
  unsorted.sorted_by(request => (Int(request.priority), request.rank))
}

// The order of the words that no near lesson has placed. New words for a later class go ahead of
// the other new words, soonest class first.
pub fn after_near_lessons(
  take waiting: List<Request>,
  lessons: Lessons,
  today: Day,
) -> List<Request> {
  claim is_permutation(result, old waiting)
  claim every later in 0..result.size {
    every earlier in 0..later {
      if result[earlier].priority == :overdue and result[later].priority == :overdue {
        result[earlier].rank <= result[later].rank
      }
    }
  }

  later_classes = lessons.later_classes(today)
  waiting.sort_by(request => {
    class_day = if request.priority == :new_word {
      later_classes.get(request.card.id)
    } else {
      none
    }

    (Int(request.priority), class_day else Int.max_value(), request.rank)
  })

  waiting
}

// Only a round side by side can come before a card is due, and never on the day it was answered.
pub spec fn is_not_early(card: Card, pair: Pair?, day: Int) -> Bool {
  known = card.memory else return true
  if pair is none { day >= known.due() } else { day > known.seen }
}

// Whether a card is on time. For a typo, it's enough that a right answer might still be.
pub spec fn is_ahead_of_pile(card: Card, budget: Budget, today: Day) -> Bool {
  known = card.memory else return false
  wait = if known.had_typo { max(known.wait, 2 * known.strength + 1) } else { known.wait }
  not budget.has_study_day(known.seen + wait, today)
}

// Whether a card is overdue and goes by its risk. A miss that was never retried doesn't, and nor
// does a recent typo, or a word that has yet to be untangled from another.
pub spec fn is_in_pile(card: Card, deck: Deck, today: Day) -> Bool {
  known = card.memory else return false
  if is_ahead_of_pile(card, deck.budget, today) { return false }
  known.wait > 0 and every pair in deck.mix_ups.pairs {
    if pair.has(card.id) { pair.stage == :untangled }
  }
}

pub spec fn can_have_any_day(request: Request, deck: Deck, today: Day) -> Bool {
  request.card.is_overdue(deck.budget, today)
    and request.earliest < today
    and request.pair is none
    and every other: Int { not deck.mix_ups.keeps_apart(request.card.id, other) }
}

// Whether a card is a miss, in a round side by side, on time, a recent typo or kept apart.
pub spec fn keeps_its_place(card: Card, pair: Pair?, deck: Deck, today: Day) -> Bool {
  card.memory?.wait == 0
    or pair is not none
    or is_ahead_of_pile(card, deck.budget, today)
    or any other: Int { deck.mix_ups.keeps_apart(card.id, other) }
}

// Whether a request is one that a lesson may place, on any day from today.
pub spec fn is_waiting(request: Request, deck: Deck, today: Day) -> Bool {
  if keeps_its_place(request.card, request.pair, deck, today) { return false }
  if request.priority == :new_word { return request.card.memory is none }
  request.priority == :overdue
    and request.rank == -request.card.risk(today)
    and is_not_early(request.card, none, request.earliest)
    and can_have_any_day(request, deck, today)
}

// A card has one booking, so a word that's confused with several others meets them one at a time.
fn pairs_to_compare(deck: Deck) -> List<Pair> {
  claim every pair in result {
    every card in deck.cards {
      if pair.has(card.id) { not card.is_unfinished() }
    }
  }

  claim every pair in result {
    deck.mix_ups.pairs.has(pair) and pair.stage is :side_by_side(_)
  }

  var chosen = List<Pair>()
  for pair in deck.mix_ups.ready_to_compare() {
    (first, second) = deck.cards_of(pair) else continue
    if first.is_unfinished() or second.is_unfinished() { continue }
    if not chosen.any(other => other.has(first.id) or other.has(second.id)) { chosen.push(pair) }
  }

  chosen
}

fn request_for(card: Card, pairs: [Pair], deck: Deck, today: Day) -> Request {
  proved require if card.is_unfinished() { not pairs.any(pair => pair.has(card.id)) }
  claim result.card == card and is_not_early(card, result.pair, result.earliest)
  claim (result.priority == :retry) == card.needs_retry(today)
  claim (result.priority is :retry | :unfinished) == (card.memory?.wait == 0)
  claim if is_in_pile(card, deck, today) and not pairs.any(pair => pair.has(card.id)) {
    result.priority == :overdue
  }

  claim if is_ahead_of_pile(card, deck.budget, today) {
    Int(result.priority) <= Int(Priority.on_time)
  }

  claim if result.priority == :overdue {
    result.rank == -card.risk(today) and can_have_any_day(result, deck, today)
  }

  claim result.priority.is_before_lessons() or is_waiting(result, deck, today)

  if pairs.first_where(pair => pair.has(card.id)) is some(pair) {
    partner_seen = deck.card(pair.other_than(card.id))?.last_seen() else 0
    earliest = max(card.last_seen(), partner_seen) + 1
    return Request { card, pair, earliest, priority: :side_by_side, rank: pair.first }
  }

  has_rival = not deck.mix_ups.rivals_of(card.id).is_empty()
  (priority, rank) = rank_of(card, has_rival, deck.budget, today)
  Request { card, pair: none, earliest: card.memory?.due() else today, priority, rank }
}

fn rank_of(card: Card, has_rival: Bool, budget: Budget, today: Day) -> (Priority, Int) {
  if card.needs_retry(today) { return (:retry, 0) }

  // If she left before retrying a miss, it mustn't now wait longer than a right answer would have.
  if card.is_unfinished() { return (:unfinished, card.last_seen()) }

  // Rivals take turns. Otherwise one that's missed every day would keep the other out for good.
  if has_rival { return (:apart, card.last_seen()) }

  known = card.memory else return (:new_word, card.id)

  // In the pile, a recent typo would wait longer than a right answer, which would still be on time.
  if not card.is_overdue(budget, today) or known.is_recent_typo(budget, today) {
    return (:on_time, known.due())
  }

  (:overdue, -known.risk(today))
}

// On every day that follows, and with any days off, a typo picks at least as early as a right
// answer would have.
pub proof fn a_typo_never_picks_later(
  card: Card,
  has_rival: Bool,
  budget: Budget,
  answered_on: Day,
  today: Day,
) {
  require answered_on <= today

  spec slipped = Card { ..card, memory: after_answer(card.memory, :slipped, answered_on) }
  spec right = Card { ..card, memory: after_answer(card.memory, :right, answered_on) }
  spec if_slipped = rank_of(slipped, has_rival, budget, today)
  spec if_right = rank_of(right, has_rival, budget, today)
  claim Int(if_slipped.0) <= Int(if_right.0)
  claim if if_slipped.0 == if_right.0 { if_slipped.1 <= if_right.1 }

  if (slipped.memory, right.memory) is (some(weaker), some(stronger)) {
    memory.a_weaker_word_is_no_safer(weaker, stronger, today)
  }
}
