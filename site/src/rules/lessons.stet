// The student's classes. A lesson is a class date and the words that she wants ready by then.
import json { Json }
import ./memory { Day }

pub const most_days_ahead = 365
const near_days = 7

pub type DateError = too_soon | too_far

// A date that a lesson can be given. Other files can only get one from `ClassDate.of`.
pub type ClassDate { pub readonly day: Day }

pub fn ClassDate.of(day: Int, today: Day) -> ClassDate {
  claim succeeds == (1 <= day - today <= 365 and Day.of(day) is not none)
  claim if succeeds { result.day == day }

  if day <= today { fail DateError.too_soon }
  if day - today > most_days_ahead { fail DateError.too_far }
  ClassDate { day: Day.of(day) else fail DateError.too_far }
}

pub fn is_near(class_day: Int, today: Day) -> Bool {
  claim result == (1 <= class_day - today <= 7)

  today < class_day <= today + near_days
}

pub type Lessons { pub readonly card_ids: Map<Day, Set<Int>> = Map() }
  // A lesson with no words goes.
  claim every _, ids in @card_ids { not ids.is_empty() }

pub Lessons is Json

pub fn Lessons.new() -> Lessons { Lessons {} }

pub fn Lessons.has_class(self, day: Int) -> Bool { Day.of(day) is some(it) and @card_ids.has(it) }

pub fn Lessons.has_word(self, day: Day, id: Int) -> Bool {
  @card_ids.get(day) is some(ids) and ids.has(id)
}

// The class dates, soonest first.
pub fn Lessons.days(self) -> List<Day> { @card_ids.keys().sorted() }

// For each card that has a class which isn't near yet, the soonest of those.
pub fn Lessons.later_classes(self, today: Day) -> Map<Int, Int> {
  var soonest = Map<Int, Int>()
  for day in @days().filter(day => day > today + near_days) {
    for id in @card_ids[day] {
      if not soonest.has(id) { soonest[id] = day }
    }
  }

  soonest
}

pub fn Lessons.put(edit self, id: Int, date: ClassDate) {
  claim every day: Day, other: Int {
    @has_word(day, other) == (old @has_word(day, other) or (day == date.day and other == id))
  }

  @card_ids.get_or_insert(date.day, Set()).add(id)
}

pub fn Lessons.remove_card(edit self, id: Int) {
  claim every day: Day, other: Int {
    @has_word(day, other) == (old @has_word(day, other) and other != id)
  }

  for _, edit ids in @card_ids { ids.swap_remove(id) }
  @card_ids.retain((_, ids) => not ids.is_empty())
}

// If there's a lesson on that date already, the two are joined.
pub fn Lessons.move(edit self, from: Day, to: ClassDate) {
  claim every day: Day, id: Int {
    @has_word(day, id)
      == ((day != from and old @has_word(day, id)) or (day == to.day and old @has_word(from, id)))
  }

  moved = @card_ids.swap_remove(from) else return
  @card_ids.get_or_insert(to.day, Set()).add_all(moved)
}

pub fn Lessons.remove(edit self, class_day: Day) {
  claim every day: Day, id: Int {
    @has_word(day, id) == (old @has_word(day, id) and day != class_day)
  }

  @card_ids.swap_remove(class_day)
}
