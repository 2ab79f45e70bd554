// How many turns each of the coming days has, and how many of them a plan has taken so far.
import ./budget { Budget, turns_a_minute }
import ./deck { Deck }
import ./diary { Turns }
import ./memory { Day }

pub type Room { budget: Budget, today: Day, turns_today: Int }

pub fn Room.of(deck: Deck, today: Day) -> Room {
  diary = deck.diary_on(today)
  minutes = deck.budget.minutes_on(today) + Int(diary.extra_minutes)
  Room { budget: deck.budget, today, turns_today: minutes * turns_a_minute - diary.turns_spent() }
}

pub fn Room.on(self, day: Int) -> Int {
  claim if day != @today { result * 20 == @budget.minutes_on(day) * 60 }  // A turn is 20 seconds.

  if day == @today { max(@turns_today, 0) } else { @budget.minutes_on(day) * turns_a_minute }
}

pub type Timetable { pub readonly room: Room, taken: Map<Int, Int> }
  claim every day, turns in @taken { 0 <= turns <= @room.on(day) }

pub fn Timetable.new(room: Room) -> Timetable { Timetable { room, taken: Map() } }

pub fn Timetable.taken_on(self, day: Int) -> Int { @taken.get(day) else 0 }

pub fn Timetable.has_room(self, day: Int, turns: Turns) -> Bool {
  @taken_on(day) + turns <= @room.on(day)
}

pub fn Timetable.reserve(edit self, day: Int, turns: Turns) {
  proved require @has_room(day, turns)

  @taken[day] = @taken_on(day) + turns
}

pub fn Timetable.first_with_room(self, turns: Turns, earliest: Int, avoided: [Int] = []) -> Int {
  claim result >= earliest and @has_room(result, turns) and not avoided.has(result)
  claim every passed in earliest..result { avoided.has(passed) or not @has_room(passed, turns) }

  // This ends, since every week has a day of at least a minute, which is enough for any card.
  var day = earliest
  while avoided.has(day) or not @has_room(day, turns) { day += 1 }

  day
}

// The first day with room, from `earliest` up to but not including `end`.
pub fn Timetable.first_before(self, turns: Turns, earliest: Int, end: Int) -> Int? {
  claim if result is some(day) { earliest <= day < end and @has_room(day, turns) }
  claim every passed in earliest..(result else end) { not @has_room(passed, turns) }

  for day in earliest..end {
    if @has_room(day, turns) { return day }
  }

  none
}
