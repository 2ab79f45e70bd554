// The cards that the calendar lists for one day.
import ./card { Card }
import ./deck { Deck }
import ./memory { Day }
import ./mix_ups { Pair }
import ./plan { Plan, spread }

// The `pairs` are to be asked side by side.
pub data Listing { singles: List<Card>, pairs: List<(Card, Card)> }

pub fn Listing.of(plan: Plan, day: Int) -> Listing {
  claim every card: Card {
    result.times_listed(card) == plan.bookings.count(it => it.day == day and it.card == card)
  }

  var listing = Listing { singles: [], pairs: [] }
  var unmatched: Pair? = none  // Partners are booked one after the other.
  for at, booking in plan.bookings {
    invariant every card: Card {
      listing.times_listed(card)
        == plan.bookings[..at].count(it => it.day == day and it.card == card)
    }

    if booking.day != day { continue }
    card = booking.card
    if unmatched is some(pair) and booking.pair == pair and listing.singles.pop() is some(partner) {
      listing.pairs.push(if pair.first == card.id { (card, partner) } else { (partner, card) })
      unmatched = none
    } else {
      listing.singles.push(card)
      unmatched = copy booking.pair
    }
  }

  listing
}

pub spec fn Listing.times_listed(self, card: Card) -> Int {
  @singles.count(it => it == card)
    + @pairs.count(it => it.0 == card)
    + @pairs.count(it => it.1 == card)
}

// Each of the deck's cards is listed once on one day, which isn't past, and nothing else is listed.
pub proof fn every_card_is_listed_once(deck: Deck, today: Day, card: Card, day: Int) {
  claim if spread(deck, today) returns plan {
    deck.cards.has(card) == (day_of(card, plan) is some(planned) and planned >= today)
  }

  claim if spread(deck, today) returns plan and Listing.of(plan, day) returns listing {
    listing.times_listed(card)
      == if deck.cards.has(card) and day_of(card, plan) == day { 1 } else { 0 }
  }

  is_booked_once(spread(deck, today), deck.cards, card, day)
}

proof fn is_booked_once(plan: Plan, cards: [Card], card: Card, day: Int) {
  require is_permutation(plan.bookings.map(booking => booking.card), cards)
  require cards.count(it => it == card) <= 1
  claim plan.bookings.count(it => it.day == day and it.card == card)
    == if cards.has(card) and day_of(card, plan) == day { 1 } else { 0 }

  prove plan.bookings.map(booking => booking.card).count(it => it == card)
    == cards.count(it => it == card)
}

spec fn day_of(card: Card, plan: Plan) -> Int? {
  plan.bookings.first_where(it => it.card == card)?.day
}
