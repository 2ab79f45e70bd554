// The words that the student has confused, and how far each pair has come.
import icons { Icon }
import ../app { Layout }
import ../days
import ../rules/card { Card }
import ../rules/marks
import ../rules/mix_ups { Pair, Stage }
import ../store
import ./letters { Letters }

const step_names: List<Text> = ["Apart", "Side by side", "Untangled"]

table step_of(stage: Stage) -> Int {
  :apart(_)        => 0
  :side_by_side(_) => 1
  :untangled       => 2
}

view Pairs() at "/mix-ups" in Layout {
  live pairs = store.deck.mix_ups.pairs.sorted_by(pair => (step_of(pair.stage), -pair.since))

  <title>"Mix-ups"</title>
  <main class="flow">
    <hgroup>
      <h1>"Mix-ups"</h1>
      <p>
        "Two words that you confuse get different days, until you've recalled each by itself. Then they're asked side by side, until you've told them apart twice in a row."
      </p>
    </hgroup>
    if @pairs.is_empty() {
      <p class="empty">
        "There are none yet. If you answer one card with another's word, the pair will show up here."
      </p>
    }
    <div class="pairs" tabindex="-1">
      for pair in @pairs key (pair.first, pair.second) { <PairPanel pair={pair}/> }
    </div>
  </main>
}

view PairPanel(pair: Pair) {
  (first, second) = store.deck.cards_of(pair) else return

  <article class="panel">
    <div class="sides">
      <Side card={first} other={second}/>
      <Side card={second} other={first}/>
    </div>
    <ol class="steps">
      for step, name in step_names key step {
        <li
          class.reached={step <= step_of(pair.stage)}
          aria-current={if step == step_of(pair.stage) { "step" }}
        >
          {name}
        </li>
      }
    </ol>
    <div class="foot">
      <p class="outlook">{outlook(pair, first, second)}</p>
      <button
        class="ghost small"
        aria-label="Dismiss {first.prompt} and {second.prompt}"
        on.click={store.dismiss_pair(pair)}
      >
        <Icon name={icons.x}/>"Dismiss"
      </button>
    </div>
  </article>
}

view Side(card: Card, other: Card) {
  <div class="side">
    <span class="spelling">
      <Letters letters={marks.against_answer(card.answer, other.answer)}/>
    </span>
    <span class="muted">{card.prompt}</span>
  </div>
}

fn outlook(pair: Pair, first: Card, second: Card) -> Text {
  match pair.stage {
    :apart(_) => "{outlook_apart(first, pair)} {outlook_apart(second, pair)}"
    :side_by_side(has_won_once) => {
      if store.plan.booking_for(first.id)?.pair != pair {
        return "This pair is waiting for one of its words."
      }

      "Round {if has_won_once { 2 } else { 1 }} of 2 is {next_asked(first)}."
    }
    :untangled => "You untangled these on {days.short(pair.since)}."
  }
}

fn outlook_apart(card: Card, pair: Pair) -> Text {
  "“{card.prompt}” {if pair.waits_for(card.id) { "comes {next_asked(card)}" } else { "is recalled" }}."
}

fn next_asked(card: Card) -> Text {
  booking = store.plan.booking_for(card.id) else panic("every card is in the plan")
  days.phrase(booking.day, store.today)
}
