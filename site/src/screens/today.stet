// The home screen: what today holds, and how the deck is coming along.
import icons { Icon }
import ../app { Layout }
import ../days
import ../rules/budget { minutes_for }
import ../rules/card { Standing }
import ../rules/plan { spread }
import ../rules/session { load_on }
import ../store
import ./backlog { ShrinkingPile }
import ./lesson { ComingLessons }
import ./load_bar { LoadBar, LoadCounts }
import ./minutes { MinutesPicker }
import ./welcome { Welcome }

const extra_minutes = 5

view Home() at "/" in Layout {
  <title>"Vocabulary Without the Backlog"</title>
  if store.deck.cards.is_empty() { <Welcome/> } else { <Today/> }
}

view Today() {
  <main class="flow">
    <div class="panel hero">
      <p class="date">{days.heading(store.today)}</p>
      if store.load.cards() > 0 { <Agenda/> } else { <Finished/> }
    </div>
    <ComingLessons/>
    <div class="columns">
      if store.caught_up_on is some(day) { <ShrinkingPile last_day={day}/> }
      <div class="panel">
        <h2>"Your time"</h2>
        <MinutesPicker/>
        <p class="muted">
          "Whatever doesn't fit moves to a later day. New words wait until there's room."
        </p>
      </div>
      <Standings/>
    </div>
  </main>
}

view Agenda() {
  live load = store.load
  live minutes = max(minutes_for(@load.turns), 1)

  <h1>
    "{@load.cards().with_noun("card", "cards")}, about {@minutes.with_noun("minute", "minutes")}"
  </h1>
  <LoadBar load={@load} full_turns={@load.turns}/>
  <LoadCounts load={@load}/>
  <a class="button primary start" href="/practice">
    if store.diary.answers.is_empty() { "Start" } else { "Carry on" }
    <Icon name={icons.arrow_right}/>
  </a>
}

view Finished() {
  live next_day = store.plan.first_day()

  if not store.diary.answers.is_empty() {
    <h1>"Done for today"</h1>
    <Tally/>
  } else if store.deck.budget.minutes_on(store.today) == 0 {
    <h1>"It's your day off"</h1>
  } else {
    <h1>"Nothing is due today"</h1>
  }
  if @next_day is some(day) {
    count = load_on(store.plan, day, store.today).cards()
    <p class="next">
      "Next up: {count.with_noun("card", "cards")} {days.phrase(day, store.today)}."
    </p>
  }
  if could_use_more_time() {
    <button class="start" on.click={store.extend_today(extra_minutes)}>
      "I have {extra_minutes} more minutes"
    </button>
  }
}

fn could_use_more_time() -> Bool {
  var deck = copy store.deck
  deck.extend_day(store.today, extra_minutes)
  spread(deck, store.today).first_day() == store.today
}

view Tally() {
  live verdicts = store.diary.first_tries().map(answered => answered.verdict)
  live mix_ups = @verdicts.count(verdict => verdict is :mix_up(_))

  <dl class="stats">
    <div><dt>"Right first time"</dt><dd>{@verdicts.count(it => it.grade() == :right)}</dd></div>
    <div><dt>"Typos"</dt><dd>{@verdicts.count(it => it.grade() == :slipped)}</dd></div>
    <div><dt>"Mixed up"</dt><dd>{@mix_ups}</dd></div>
    <div>
      <dt>"Not known"</dt><dd>{@verdicts.count(it => it.grade() == :missed) - @mix_ups}</dd>
    </div>
  </dl>
}

view Standings() {
  live cards = store.deck.cards

  <div class="panel">
    <h2>"Your {@cards.size.with_noun("word", "words")}"</h2>
    for standing in Standing.all {
      count = @cards.count(card => card.standing() == standing)
      <div class="standing">
        <span>{standing.label}</span>
        <progress aria-label={standing.label} value={count} max={@cards.size}></progress>
        <span class="number">{count}</span>
      </div>
    }
    <a href="/words/add">"Add this week's words"</a>
  </div>
}
