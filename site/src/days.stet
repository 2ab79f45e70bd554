// The day on the student's calendar, and the names of days.
import locale
import time
import ./rules/memory { Day }

pub var current = read_clock()

// A tab may be left open overnight.
task follow_clock {
  loop {
    await sleep(20s)
    @current = read_clock()
  }
}

fn read_clock() -> Day {
  local = locale.local_date(Clock.now()) else panic("the device's date is out of range")
  Day.of(local.day_number()) else panic("the device's date is out of range")
}

pub fn date(day: Int) -> time.Date { time.Date.from_day_number(day) }

// Words that can end a sentence, such as "tomorrow", "on Friday" or "on Mar 4".
pub fn phrase(day: Int, today: Day) -> Text {
  match day - today {
    0 => "today"
    1 => "tomorrow"
    2..=6 => "on {locale.date(date(day), :weekday)}"
    else => "on {locale.date(date(day), if day - today < 300 { :month_and_day } else { :medium })}"
  }
}

pub fn short(day: Int) -> Text { locale.date(date(day), :month_and_day) }

pub fn heading(day: Int) -> Text { "{locale.date(date(day), :weekday)}, {short(day)}" }
