// The catch-up calendar: four weeks of the plan, and the cards of whichever day is chosen.
import icons { Icon }
import locale
import ../app { Layout }
import ../days
import ../rules/budget { minutes_for, turns_a_minute }
import ../rules/listing { Listing }
import ../rules/session { load_on }
import ../store
import ./backlog { RiskRanking }
import ./lesson { ChosenLesson }
import ./load_bar { Legend, LoadBar, LoadCounts }
import ./minutes { MinutesPicker }

const days_shown = 28

view Calendar() at "/calendar" in Layout {
  var days_ahead = 0
  live chosen = store.today + @days_ahead

  <title>"Calendar"</title>
  <main class="flow">
    <hgroup>
      if store.caught_up_on is some(day) {
        <h1>"Caught up {days.phrase(day, store.today)}"</h1>
        <p>
          "{store.backlog.size.with_noun("overdue card is", "overdue cards are")} fitted around your other reviews. Misses and mixed-up words can move that day, and so can your minutes."
        </p>
      } else {
        <h1>"Nothing is overdue"</h1>
        <p>"If you miss some days, their cards will be spread out here."</p>
      }
    </hgroup>
    <div class="planner">
      <Weeks chosen={@chosen} on.choose={@days_ahead = value - store.today}/>
      <div class="beside">
        <div class="panel"><MinutesPicker/></div>
        if store.deck.lessons.has_class(@chosen) {
          <ChosenLesson
            key={@chosen}
            class_day={@chosen}
            on.move={@days_ahead = value - store.today}
          />
        }
        <DayCards day={@chosen}/>
      </div>
    </div>
    if not store.backlog.is_empty() { <RiskRanking/> }
  </main>
}

view Weeks(chosen: Int, on.choose: Int) {
  var pages_ahead = 0
  live days_into_week = (days.date(store.today).weekday() - locale.first_weekday()).floor_mod(7)
  live first = store.today - @days_into_week + @pages_ahead * days_shown

  <div class="panel">
    <div class="row">
      <h2 class="range">"{days.short(@first)} to {days.short(@first + days_shown - 1)}"</h2>
      <button
        class="ghost icon end"
        aria-label="Earlier weeks"
        disabled={@pages_ahead == 0}
        on.click={@pages_ahead -= 1}
      >
        <Icon name={icons.chevron_left}/>
      </button>
      <button class="ghost icon" aria-label="Later weeks" on.click={@pages_ahead += 1}>
        <Icon name={icons.chevron_right}/>
      </button>
    </div>
    <div class="weeks">
      for day in @first..@first + 7 {
        <span class="weekday">{locale.date(days.date(day), :short_weekday)}</span>
      }
      for day in @first..@first + days_shown {
        if day < store.today and not store.deck.lessons.has_class(day) {
          <span class="past">{days.date(day).day}</span>
        } else {
          <DayCell day={day} is_chosen={day == chosen} on.choose={on.choose(day)}/>
        }
      }
    </div>
    <Legend/>
  </div>
}

view DayCell(day: Int, is_chosen: Bool, on.choose) {
  live load = load_on(store.plan, day, store.today)
  live budget = store.deck.budget.minutes_on(day)

  <button
    class="plain day"
    class.today={day == store.today}
    aria-label={days.heading(day)}
    aria-describedby="load-{day}"
    aria-pressed={is_chosen}
    on.click={on.choose()}
  >
    <span class="date">
      {days.date(day).day}
      if store.caught_up_on == day { <span class="finish"><Icon name={icons.flag}/></span> }
    </span>
    <span class="load" id="load-{day}">
      if store.deck.lessons.has_class(day) { <span class="class">"Class"</span> }
      if @load.overdue > 0 {
        <span class="late">{@load.overdue} <small>" overdue"</small></span>
      }
      if @load.turns > 0 {
        <span class="time">"{minutes_for(@load.turns)} min"</span>
      } else if @budget == 0 {
        <span class="time">"off"</span>
      }
    </span>
    <LoadBar load={@load} full_turns={max(@budget * turns_a_minute, @load.turns)}/>
  </button>
}

// Only the prompts are listed, so that a look at the calendar gives no answers away.
view DayCards(day: Int) {
  live listing = Listing.of(store.plan, day)
  live load = load_on(store.plan, day, store.today)

  <div class="panel chosen">
    <h2>{days.heading(day)}</h2>
    if @load.cards() + @load.repeats == 0 {
      <p class="muted">"Nothing is planned."</p>
    } else {
      <LoadCounts load={@load}/>
    }
    <ul class="prompts">
      for card in @listing.singles {
        <li
          class.overdue={card.is_overdue(store.deck.budget, store.today)}
          class.new={card.is_new()}
        >
          {card.prompt}
        </li>
      }
      for (first, second) in @listing.pairs key first.id {
        <li class="pair">"{first.prompt} + {second.prompt}"</li>
      }
    </ul>
  </div>
}
