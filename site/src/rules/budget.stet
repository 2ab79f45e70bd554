// The time that the student has. It's counted in turns, and a turn is one review of one card.
import json { Json }

pub const turns_a_minute = 3
pub const most_minutes = 60

// A new word is usually missed, shown and asked again.
pub const turns_for_new_word = 3

pub type Minutes = Int where 0 <= it <= most_minutes

// The minutes on each day, from Monday to Sunday. With none at all, no card could ever be planned.
pub type Week = List<Minutes> where it.size == 7 and it.any(minutes => minutes > 0)

pub data Budget is Json { week: Week = [10, 10, 10, 10, 10, 10, 10] }

pub fn Budget.minutes_on(self, day: Int) -> Minutes {
  @week[(day.floor_mod(7) + 3) % 7]  // Day 0 was a Thursday.
}

// Whether a day has any minutes, from `first` up to but not including `end`.
pub spec fn Budget.has_study_day(self, first: Int, end: Int) -> Bool {
  any day in first..end { @minutes_on(day) > 0 }
}

// The first day that has any minutes, which may be `day` itself.
pub fn Budget.study_day_from(self, day: Int) -> Int {
  claim result >= day and @minutes_on(result) > 0
  claim every passed in day..result { @minutes_on(passed) == 0 }

  // This ends, since every week has a day of at least a minute.
  var study_day = day
  while @minutes_on(study_day) == 0 { study_day += 1 }

  study_day
}

pub fn Budget.is_even(self) -> Bool { @week.all(minutes => minutes == @week[0]) }

pub fn minutes_for(turns: Int) -> Int { turns.ceil_div(turns_a_minute) }

// Day 4 was Monday, January 5, 1970.
expect Budget { week: [1, 2, 3, 4, 5, 6, 7] }.minutes_on(4) == 1
expect minutes_for(31) == 11
