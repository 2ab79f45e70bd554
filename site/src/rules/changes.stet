// What a change may do to a deck's cards. Only claims use these.
import ./card { Card }
import ./judge { Verdict, is_loosely_right }
import ./memory { Day, Grade, Memory, gap_if_right }

pub spec fn keeps_cards(before: [Card], after: [Card]) -> Bool {
  before.size <= after.size and every i, card in before { after[i].id == card.id }
}

pub spec fn has_same_words(before: [Card], after: [Card]) -> Bool {
  before.size == after.size
    and every i, card in before { after[i] == Card { ..card, memory: after[i].memory } }
}

pub spec fn gains_synonym(before: [Card], after: [Card], id: Int, synonym: Text) -> Bool {
  before.size == after.size and every i, card in before {
    after[i] == Card { ..card, synonyms: after[i].synonyms }
      and after[i].synonyms == if card.id == id { card.synonyms + [synonym] } else { card.synonyms }
  }
}

// The asked card's own answer is right, and otherwise another card's is a mix-up, and no typo.
pub spec fn is_judged(cards: [Card], id: Int, typed: Str, verdict: Verdict) -> Bool {
  is_anothers = any other in cards { other.id != id and other.matches_exactly(typed) }
  every asked in cards {
    if asked.id == id {
      if asked.synonyms.has(typed) or asked.matches_exactly(typed) {
        verdict.grade() == :right
      } else if is_anothers {
        verdict is :mix_up(_)
      } else if is_loosely_right(typed, asked) {
        verdict.grade() == :right
      }
    }
  }
}

// A miss is due today and a right answer later. A typo gets less than a right answer's wait.
pub spec fn is_scheduled(before: [Card], after: [Card], id: Int, grade: Grade, today: Day) -> Bool {
  before.size == after.size and every i, asked in before {
    if asked.id == id {
      after[i].memory is some(known) and known.seen == today and match grade {
        :missed => known.wait == 0
        :slipped => known.wait < gap_if_right(asked.memory, today)
        :right => known.wait >= 1
      }
    }
  }
}

pub spec fn is_answered(before: [Card], after: [Card], id: Int, grade: Grade, today: Day) -> Bool {
  is_scheduled(before, after, id, grade, today) and every i, card in before {
    after[i].id == card.id
      and if card.id != id { is_at_most_brought_forward(card, after[i], today) }
  }
}

pub spec fn is_at_most_brought_forward(before: Card, after: Card, today: Day) -> Bool {
  (some(was), some(now)) = (before.memory, after.memory) else return after == before
  now == was or (now == Memory { ..was, wait: now.wait } and today < now.due() < was.due())
}

// Neither of a pair's answers undoes the other.
pub proof fn both_are_scheduled(
  at_first: [Card],
  after_first: [Card],
  after_both: [Card],
  at_last: [Card],
  first: (Int, Grade),
  second: (Int, Grade),
  today: Day,
) {
  require first.0 != second.0
  require is_answered(at_first, after_first, first.0, first.1, today)
  require is_answered(after_first, after_both, second.0, second.1, today)
  require after_both.size == at_last.size
  require every i, card in after_both { is_at_most_brought_forward(card, at_last[i], today) }
  claim is_scheduled(at_first, at_last, first.0, first.1, today)
  claim is_scheduled(at_first, at_last, second.0, second.1, today)
}
