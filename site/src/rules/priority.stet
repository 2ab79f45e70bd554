// The order in which cards get their pick of the days.
import ./card { Card }
import ./deck { Deck }
import ./memory { Day }

// The first case picks first. Cards that are on time keep their days, so that the overdue pile
// doesn't refill as fast as it's cleared, and new words only get what's left after that.
pub type Priority = retry | tangled | unfinished | on_time | overdue | new_word

// Among cards of one priority, the lowest rank picks first.
pub data Request { card: Card, priority: Priority, rank: Int }

pub fn requests(deck: Deck, today: Day) -> List<Request> {
  claim is_permutation(result.map(request => request.card), deck.cards)

  unsorted = deck.cards.map(card => request_for(card, deck, today))
  unsorted.sorted_by(request => (Int(request.priority), request.rank))
}

fn request_for(card: Card, deck: Deck, today: Day) -> Request {
  claim result.card == card

  is_tangled = not deck.mix_ups.rivals_of(card.id).is_empty()
  (priority, rank) = rank_of(card, is_tangled, today)
  Request { card, priority, rank }
}

fn rank_of(card: Card, is_tangled: Bool, today: Day) -> (Priority, Int) {
  if card.needs_retry(today) { return (:retry, 0) }

  // Rivals take turns. Otherwise one that's missed every day would keep the other out for good.
  if is_tangled { return (:tangled, card.memory?.seen else 0) }

  known = card.memory else return (:new_word, card.id)
  if known.wait == 0 { return (:unfinished, known.seen) }
  if card.is_overdue(today) { (:overdue, -known.risk(today)) } else { (:on_time, known.due()) }
}
