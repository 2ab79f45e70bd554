// The sliders with which the student says how much time she has.
import locale
import widgets/toasts
import ../rules/budget { Minutes, Week, most_minutes, turns_a_minute }
import ../store

pub view MinutesPicker() {
  var wants_each_day = false
  live week = store.deck.budget.week
  live shows_each_day = @wants_each_day or not store.deck.budget.is_even()

  fn choose_each_day(is_wanted: Bool) {
    @wants_each_day = is_wanted
    if not is_wanted { set_week(List.filled(7, @week.sum().ceil_div(7))) }
  }

  fn set_day(position: Int, minutes: Minutes) {
    @wants_each_day = true
    set_week(List.filled_by(7, i => if i == position { minutes } else { @week[i] }))
  }

  <div class="picker">
    if @shows_each_day {
      for position, minutes in @week key position {
        <div class="weekday">
          <span>{locale.weekday_name(position + 1, short: true)}</span>
          <input
            type="range"
            aria-label="Minutes on {locale.weekday_name(position + 1)}"
            min="0"
            max={most_minutes}
            value={minutes}
            on.input={set_day(position, value)}
          />
          <span class="amount">
            if minutes == 0 { "day off" } else { "{minutes} min" }
          </span>
        </div>
      }
    } else {
      minutes = @week[0]
      <p class="daily">
        <strong>"{minutes.with_noun("minute", "minutes")} a day"</strong>
        <span class="muted">"about {minutes * turns_a_minute} reviews"</span>
      </p>
      <input
        type="range"
        aria-label="Minutes a day"
        min="1"
        max={most_minutes}
        value={minutes}
        on.input={set_week(List.filled(7, value))}
      />
    }
    <label>
      <input
        type="checkbox"
        role="switch"
        checked={@shows_each_day}
        on.change={choose_each_day(checked)}
      />
      "Some days are different"
    </label>
  </div>
}

fn set_week(take minutes: List<Minutes>) {
  week = Week.of(minutes) else return toasts.show("Keep a minute on at least one day.")
  store.set_week(week)
}
