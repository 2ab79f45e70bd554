// Tells the student what the page made of her answer.
import ../days
import ../rules/attempt { Marked }
import ../rules/card { Card }
import ../rules/judge { Verdict }
import ../rules/marks { Letter }
import ../rules/nearness { nearest_answer }
import ../rules/spelling { loose_key }
import ../store
import ./index_card { IndexCard }
import ./letters { Letters }

table title(verdict: Verdict) -> Str {
  :right      => "Right"
  :synonym    => "A valid synonym"
  :accent(_)  => "Mind the accent"
  :typo(_)    => "Just a typo"
  :mix_up(_)  => "That's another card"
  :article(_) => "Mind the first word"
  :wrong      => "Not this time"
  :blank      => "Here it is"
}

pub view Feedback(mark: Marked, on.overrule) {
  <IndexCard prompt={mark.card.prompt} tag={title(mark.verdict)} grade={mark.verdict.grade()}>
    match mark.verdict {
      :right | :blank => <Solution card={mark.card} letters={marks.unmarked(mark.card.answer)}/>
      :synonym => {
        <Solution card={mark.card} letters={marks.unmarked(mark.card.as_written(mark.typed))}/>
      }
      :accent(meant) | :typo(meant) | :article(meant) => <NearMiss mark={mark} meant={meant}/>
      :mix_up(other_id) => <MixUp mark={mark} other_id={other_id}/>
      :wrong => {
        <Solution card={mark.card} letters={marks.unmarked(mark.card.answer)}/>
        <p class="typed">"You typed " <span class="word">{mark.typed}</span></p>
      }
    }
    <p class="returns">{describe_return(mark.card)}</p>
    if mark.verdict.grade() != :right and mark.verdict != :blank {
      <button class="link" on.click={on.overrule()}>"My answer is right too"</button>
    }
  </IndexCard>
}

// Shows one of the card's answers, and then lists the others.
view Solution(card: Card, letters: List<Letter>) {
  live shown = loose_key(letters.map(letter => letter.text).join(""))
  live others = card.answers().filter(answer => loose_key(answer) != @shown)

  <p class="solution"><Letters letters={letters}/></p>
  if not @others.is_empty() { <p class="others muted">"or {@others.join(" / ")}"</p> }
}

// A part that she left out was no mistake, so letters are only marked in the form that she meant.
view NearMiss(mark: Marked, meant: Str) {
  live written = mark.card.as_written(meant)
  live marked = marks.against(meant, mark.typed)

  <Solution
    card={mark.card}
    letters={if @written == meant { @marked } else { marks.unmarked(@written) }}
  />
  <p class="typed">
    "You typed " <Letters letters={marks.against(mark.typed, meant)}/>
    if @written != meant and mark.verdict.grade() == :slipped {
      " for " <Letters letters={@marked}/>
    }
  </p>
}

// Another tab may have changed or deleted the other card since she answered. What she typed is
// then all that's known of its answer.
view MixUp(mark: Marked, other_id: Int) {
  live other = store.deck.card(other_id)
  live meant = if @other is some(card) { nearest_answer(mark.typed, card) } else { none }
  live letters = if @meant is some(meant) {
    marks.against_mix_up(mark.card.answer, mark.typed, meant)
  } else {
    marks.against_answer(mark.card.answer, mark.typed)
  }

  <Solution card={mark.card} letters={@letters}/>
  if @other is some(other) {
    <p class="typed">
      "You typed " <span class="word">{mark.typed}</span>
      if not other.matches_exactly(mark.typed) and @meant is some(meant) {
        ". That looks like " <span class="word">{meant.answer}</span>
      }
      ", which means “{other.prompt}”."
    </p>
    <p class="muted">"You'll practice these two apart, and then side by side."</p>
  }
}

fn describe_return(card: Card) -> Text {
  if store.plan.booking_for(card.id) is some(booking) and booking.pair is not none {
    return "Side by side {days.phrase(booking.day, store.today)}"
  }

  wait = card.memory?.wait else 0
  match wait {
    0 => "Comes back today"
    1 => "Due again tomorrow"
    else => "Due again in {wait} days"
  }
}
