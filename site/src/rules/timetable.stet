// How many turns each of the coming days has, and how many of them a plan has taken so far.
import ./budget { Budget, turns_a_minute }
import ./deck { Deck }
import ./diary { Turns }
import ./memory { Day }

// `more_minutes` are supposed on each day that has some already, to see what they'd change.
pub type Room { budget: Budget, more_minutes: Size, today: Day, turns_today: Int }

pub fn Room.of(deck: Deck, today: Day, more_minutes: Size = 0) -> Room {
  diary = deck.diary_on(today)
  minutes = minutes_with(deck.budget, more_minutes, today) + Int(diary.extra_minutes)
  turns_today = minutes * turns_a_minute - diary.turns_spent()
  Room { budget: deck.budget, more_minutes, today, turns_today }
}

pub fn Room.on(self, day: Int) -> Int {
  // A turn is 20 seconds, and a day off stays off.
  spec usual = @budget.minutes_on(day)
  claim if day != @today {
    result * 20 == if usual == 0 { 0 } else { (usual + @more_minutes) * 60 }
  }

  if day == @today { return max(@turns_today, 0) }
  minutes_with(@budget, @more_minutes, day) * turns_a_minute
}

fn minutes_with(budget: Budget, more_minutes: Size, day: Int) -> Int {
  usual: Int = budget.minutes_on(day)
  if usual == 0 { 0 } else { usual + more_minutes }
}

pub type Timetable { pub readonly room: Room, taken: Map<Int, Int> }
  claim every day, turns in @taken { 0 <= turns <= @room.on(day) }

pub fn Timetable.new(room: Room) -> Timetable { Timetable { room, taken: Map() } }

pub fn Timetable.taken_on(self, day: Int) -> Int { @taken.get(day) else 0 }

pub fn Timetable.has_room(self, day: Int, turns: Turns) -> Bool {
  @taken_on(day) + turns <= @room.on(day)
}

pub fn Timetable.reserve(edit self, day: Int, turns: Turns) {
  proved require @has_room(day, turns)

  @taken[day] = @taken_on(day) + turns
}

pub fn Timetable.first_with_room(self, turns: Turns, earliest: Int, avoided: [Int] = []) -> Int {
  claim result >= earliest and @has_room(result, turns) and not avoided.has(result)
  claim every passed in earliest..result { avoided.has(passed) or not @has_room(passed, turns) }

  // This ends, since every week has a day of at least a minute, which is enough for any card.
  var day = earliest
  while avoided.has(day) or not @has_room(day, turns) { day += 1 }

  day
}

// The first day with room, from `earliest` up to but not including `end`.
pub fn Timetable.first_before(self, turns: Turns, earliest: Int, end: Int) -> Int? {
  claim if result is some(day) { earliest <= day < end and @has_room(day, turns) }
  claim every passed in earliest..(result else end) { not @has_room(passed, turns) }

  for day in earliest..end {
    if @has_room(day, turns) { return day }
  }

  none
}
