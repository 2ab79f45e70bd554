// How well one word is known, and so when it comes back.
import json { Json }
import ./budget { Budget }

const longest_gap = 365
const most_lapses = 999

// A word that's known at first sight needn't be asked again tomorrow.
const first_gap = 3

// Days are counted from January 1, 1970, on the student's own calendar.
pub type Day = Int where 0 <= it <= 1_000_000
pub type Gap = Int where 0 <= it <= longest_gap
pub type Lapses = Int where 0 <= it <= most_lapses
pub type Grade = missed | slipped | right

pub data Memory is Json {
  seen: Day,               // When the word was last answered.
  strength: Gap,           // How many days it should stay in her head.
  wait: Gap,               // How many days until it's asked, which a mix-up can shorten.
  lapses: Lapses = 0,      // How many times it has been learned and then forgotten.
  had_typo: Bool = false,  // Whether the last answer was a typo.
}

pub fn Memory.due(self) -> Int { @seen + @wait }

// A word that falls due on a day off is on time through her next day that has some minutes.
pub fn Memory.days_late(self, budget: Budget, today: Day) -> Int {
  max(today - budget.study_day_from(@due()), 0)
}

// Whether the word was answered today, and has to be asked again before the day is done.
pub fn Memory.needs_retry(self, today: Day) -> Bool { @seen == today and @wait == 0 }

// Whether the last answer was a typo, and a right one might not be overdue yet. That would have
// earned twice the wait, and perhaps a day more.
pub fn Memory.is_recent_typo(self, budget: Budget, today: Day) -> Bool {
  claim result == (@had_typo and not budget.has_study_day(@seen + 2 * @strength + 1, today))

  @had_typo and today <= budget.study_day_from(@seen + 2 * @strength + 1)
}

// The estimated chance that the word is forgotten, in thousandths. It's a tenth once `strength`
// days have passed, and then climbs quickly for a fresh word and slowly for an old friend.
pub fn Memory.risk(self, today: Day) -> Int {
  claim 0 <= result < 1000
  claim if @strength > 0 and today == @seen + @strength { result == 100 }

  half_days = 2 * max(today - @seen, 0)
  1000 * half_days / (half_days + 9 * max(2 * @strength, 1))
}

pub fn Memory.bring_forward(edit self, day: Int) {
  claim @due() <= old @due()
  claim if day > @seen { @due() == min(day, old @due()) }

  if @seen < day < @due() { @wait = day - @seen }
}

// The wait that a right answer on `day` earns. A word that has never been asked has no memory.
pub fn gap_if_right(memory: Memory?, day: Int) -> Gap {
  claim result >= 1

  known = memory else return first_gap

  // One lucky answer after a long break shouldn't send a barely learned word away for a month.
  elapsed = (day - known.seen).clamp(0, 4 * known.strength + 1)

  // A late answer gets half the credit for its extra days, and an early one only for those that
  // passed.
  lasted = min(elapsed, (known.strength + elapsed) / 2)
  growth_percent = max(250 - 20 * known.lapses, 150)
  min(max(known.strength, lasted * growth_percent / 100) + 1, longest_gap)
}

pub fn after_answer(memory: Memory?, grade: Grade, today: Day) -> Memory {
  claim if grade == :missed { result.due() == today and result.needs_retry(today) }
  claim if grade == :right { result.due() > today and not result.needs_retry(today) }
  claim result.seen == today and result.had_typo == (grade == :slipped)

  gap: Gap = match grade {
    :missed => 0
    :slipped => gap_if_right(memory, today) / 2
    :right => gap_if_right(memory, today)
  }

  var lapses = memory?.lapses else 0
  was_learned = memory is some(known) and known.strength > 0
  if grade == :missed and was_learned and lapses < most_lapses { lapses += 1 }
  Memory { seen: today, strength: gap, wait: gap, lapses, had_typo: grade == :slipped }
}

pub proof fn a_miss_returns_sooner(memory: Memory?, today: Day) {
  spec if_right = after_answer(memory, :right, today).due()
  claim after_answer(memory, :missed, today).due() < if_right
  claim after_answer(memory, :slipped, today).due() < if_right
}

// Getting a word right a moment after being shown it is no way to make up for forgetting it.
pub proof fn a_retry_does_not_erase_a_miss(memory: Memory?, today: Day) {
  spec retried = after_answer(after_answer(memory, :missed, today), :right, today)
  claim retried.due() == today + 1
  claim if memory?.strength != 0 { retried.due() < after_answer(memory, :right, today).due() }
}

pub proof fn a_weaker_word_is_no_safer(weaker: Memory, stronger: Memory, today: Day) {
  require weaker.seen == stronger.seen and weaker.strength <= stronger.strength
  claim weaker.risk(today) >= stronger.risk(today)
}

pub proof fn waiting_makes_no_word_safer(known: Memory, sooner: Day, later: Day) {
  require sooner <= later
  claim known.risk(sooner) <= known.risk(later)
}
