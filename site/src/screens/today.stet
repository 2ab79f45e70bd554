// The home screen: what today holds, and how the deck is coming along.
import icons { Icon }
import ../app { Layout }
import ../days
import ../rules/budget { minutes_for }
import ../store
import ./load_bar { LoadBar, LoadCounts }
import ./minutes { MinutesPicker }
import ./welcome { Welcome }

view Home() at "/" in Layout {
  <title>"Vocabulary Without the Backlog"</title>
  if store.deck.cards.is_empty() { <Welcome/> } else { <Today/> }
}

view Today() {
  <main class="flow">
    <div class="panel hero">
      <p class="date">{days.heading(store.today)}</p>
      <Agenda/>
    </div>
    <div class="columns">
      <div class="panel">
        <h2>"Your time"</h2>
        <MinutesPicker/>
      </div>
    </div>
  </main>
}

view Agenda() {
  live load = store.load
  live minutes = max(minutes_for(@load.turns), 1)

  <h1>
    "{@load.cards().with_noun("card", "cards")}, about {@minutes.with_noun("minute", "minutes")}"
  </h1>
  <LoadBar load={@load} full_turns={@load.turns}/>
  <LoadCounts load={@load}/>
  <a class="button primary start" href="/practice">
    if store.diary.answers.is_empty() { "Start" } else { "Carry on" }
    <Icon name={icons.arrow_right}/>
  </a>
}
