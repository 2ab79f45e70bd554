// The pairs of words that the student confuses. A pair is practiced apart until she has recalled
// each word by itself, and then side by side until she has twice told them apart.
import json { Json }
import ./memory { Day }

pub type Stage =
  | apart(waiting_for: List<Int>)  // These are the cards that she has yet to recall.
  | side_by_side(has_won_once: Bool)
  | untangled

pub Stage is Json

// `since` is the day of the last step. The next can't be on that day, since it would prove nothing.
pub data Pair is Json { first: Int, second: Int, stage: Stage, since: Day }

pub fn Pair.has(self, id: Int) -> Bool { @first == id or @second == id }

pub fn Pair.other_than(self, id: Int) -> Int {
  if @first == id { @second } else { @first }
}

pub fn Pair.is_apart(self) -> Bool { @stage is :apart(_) }

pub fn Pair.waits_for(self, id: Int) -> Bool { @stage is :apart(ids) and ids.has(id) }

pub type MixUps { pub readonly pairs: List<Pair> = [] }
  claim every pair in @pairs { pair.first != pair.second }

pub MixUps is Json

pub fn MixUps.new() -> MixUps { MixUps {} }

pub spec fn MixUps.keeps_apart(self, one: Int, other: Int) -> Bool {
  any pair in @pairs {
    pair.stage is :apart(_)
      and ((pair.first == one and pair.second == other)
        or (pair.first == other and pair.second == one))
  }
}

// The cards that shouldn't share a day with this one.
pub fn MixUps.rivals_of(self, id: Int) -> List<Int> {
  claim every other: Int { result.has(other) == @keeps_apart(id, other) }

  apart = @pairs.filter(pair => pair.is_apart() and pair.has(id))
  apart.map(pair => pair.other_than(id))
}

// A pair has to wait while either of its words is still being kept apart from a third.
pub fn MixUps.ready_to_compare(self) -> List<Pair> {
  @pairs.filter(pair => {
    is_free = @rivals_of(pair.first).is_empty() and @rivals_of(pair.second).is_empty()
    pair.stage is :side_by_side(_) and is_free
  })
}

// However far the two had come, they start again by being kept apart.
pub fn MixUps.confuse(edit self, asked: Int, other: Int, today: Day) {
  proved require asked != other
  claim @keeps_apart(asked, other)
  claim every pair in @pairs {
    if pair.has(asked) and pair.has(other) { pair.waits_for(asked) and pair.waits_for(other) }
  }

  @dismiss(asked, other)
  @pairs.push(Pair { first: asked, second: other, stage: :apart([asked, other]), since: today })
}

pub fn MixUps.recall(edit self, id: Int, today: Day) {
  for edit pair in @pairs {
    :apart(ids) = pair.stage else continue
    if today <= pair.since or not ids.has(id) { continue }

    others = ids.filter(other => other != id)
    pair.stage = if others.is_empty() { :side_by_side(false) } else { :apart(others) }
    pair.since = today
  }
}

// Records a round in which the two were asked side by side.
pub fn MixUps.compare(edit self, first: Int, second: Int, is_won: Bool, today: Day) {
  for edit pair in @pairs {
    :side_by_side(has_won_once) = pair.stage else continue
    if not (pair.has(first) and pair.has(second)) { continue }

    pair.stage = if is_won and has_won_once { :untangled } else { :side_by_side(is_won) }
    pair.since = today
  }
}

pub fn MixUps.dismiss(edit self, first: Int, second: Int) {
  @pairs.retain(pair => not (pair.has(first) and pair.has(second)))
}

pub fn MixUps.remove_card(edit self, id: Int) { @pairs.retain(pair => not pair.has(id)) }
