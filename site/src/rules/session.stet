// Chooses what to ask next. It goes only by the deck, so a session survives a reload.
import ./card { Card }
import ./deck { Deck, turns_to_ask }
import ./listing { Listing }
import ./memory { Day }
import ./mix_ups { Pair }
import ./plan { Plan }

// A missed word waits for this many others, so that she has to recall it and can't just echo it.
const answers_before_retry = 3

pub type Question = single(Card) | side_by_side(Card, Card)

// What one day of a plan holds. `reviews` are the cards that are neither overdue nor new. The
// cards of the `pairs` are among those that are counted already.
pub data Load { overdue: Int, reviews: Int, new_words: Int, pairs: Int, repeats: Int, turns: Int }

pub fn Question.cards(self) -> List<Card> {
  match self {
    :single(card) => [card]
    :side_by_side(left, right) => [left, right]
  }
}

pub fn Question.has_no_card_twice(self) -> Bool {
  if self is :side_by_side(left, right) { left.id != right.id } else { true }
}

pub fn next_question(deck: Deck, plan: Plan, today: Day) -> Question? {
  // The day doesn't end while one of its cards is waiting.
  claim if result is none {
    every booking in plan.bookings { booking.day != today }
  }

  diary = deck.diary_on(today)
  cards = plan.cards_on(today)
  retries = cards.filter(card => card.needs_retry(today))
  oldest_retry = copy retries.max_by(card => diary.answers_since(card.id) else 0)
  if oldest_retry is some(card) and (diary.answers_since(card.id) else 0) >= answers_before_retry {
    return :single(card)
  }

  // The riskiest go first, in case she has to stop early.
  unasked = cards.filter(card => not card.needs_retry(today))
  next = unasked.min_by(card => -card.risk(today)) else try oldest_retry
  pair = plan.booking_for(next.id)?.pair else return :single(next)
  compare(pair, deck) else :single(next)
}

// The two change places for the second round, so that she can't go by left and right.
fn compare(pair: Pair, deck: Deck) -> Question? {
  (first, second) = try deck.cards_of(pair)
  if pair.stage == :side_by_side(true) { return :side_by_side(second, first) }
  :side_by_side(first, second)
}

pub fn load_on(plan: Plan, day: Int, today: Day) -> Load {
  // Each of the day's cards is counted as just one kind.
  spec booked = plan.bookings.filter(it => it.day == day).map(it => it.card)
  claim result.overdue == booked.count(card => card.is_overdue(plan.budget, today))
  claim result.new_words == booked.count(card => card.memory is none)
  claim result.reviews
    == booked.count(card => card.memory is not none and not card.is_overdue(plan.budget, today))

  cards = plan.cards_on(day)
  overdue = cards.count(card => card.is_overdue(plan.budget, today))
  new_words = cards.count(card => card.is_new())
  pairs = Listing.of(plan, day).pairs.size
  repeats = plan.repeats.get(day) else 0
  turns = cards.sum(card => turns_to_ask(card, today)) + repeats
  Load { overdue, reviews: cards.size - overdue - new_words, new_words, pairs, repeats, turns }
}

pub fn Load.cards(self) -> Int { @overdue + @reviews + @new_words }
