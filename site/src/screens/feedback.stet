// Tells the student what the page made of her answer.
import ../days
import ../rules/attempt { Marked }
import ../rules/card { Card }
import ../rules/judge { Verdict }
import ../rules/nearness { resembled_form }
import ../rules/spelling { loose_key }
import ../store
import ./index_card { IndexCard }
import ./letters { Contrast, MixedUp }

table title(verdict: Verdict) -> Str {
  :right      => "Right"
  :synonym    => "A valid synonym"
  :accent(_)  => "Mind the accent"
  :typo(_)    => "Just a typo"
  :mix_up(_)  => "That's another card"
  :article(_) => "Mind the first word"
  :wrong      => "Not this time"
  :blank      => "Here it is"
}

pub view Feedback(mark: Marked, on.overrule) {
  <IndexCard prompt={mark.card.prompt} tag={title(mark.verdict)} grade={mark.verdict.grade()}>
    match mark.verdict {
      :right | :blank => <Solution mark={mark} word={mark.card.answer}/>
      :synonym => <Solution mark={mark} word={mark.card.as_written(mark.typed)}/>
      :accent(meant) | :typo(meant) | :article(meant) => <NearMiss mark={mark} meant={meant}/>
      :mix_up(other_id) => {
        other = word_meant(mark.typed, other_id)
        <p class="solution"><MixedUp word={mark.card.answer} other={other} typed={mark.typed}/></p>
        <OtherAnswers card={mark.card} word={mark.card.answer}/>
        <OtherCard typed={mark.typed} id={other_id}/>
      }
      :wrong => {
        <Solution mark={mark} word={mark.card.answer}/>
        <p class="typed">"You typed " <span class="word">{mark.typed}</span></p>
      }
    }
    <p class="returns">{describe_return(mark.card)}</p>
    if mark.verdict.grade() != :right and mark.verdict != :blank {
      <button class="link" on.click={on.overrule()}>"My answer is right too"</button>
    }
  </IndexCard>
}

view Solution(mark: Marked, word: Str, against: Str = "") {
  <p class="solution"><Contrast word={word} against={against}/></p>
  <OtherAnswers card={mark.card} word={word}/>
}

view OtherAnswers(card: Card, word: Str) {
  live others = card.answers().filter(answer => loose_key(answer) != loose_key(word))

  if not @others.is_empty() { <p class="others muted">"or {@others.join(" / ")}"</p> }
}

// A part that she left out was no mistake, so letters are only marked in the form that she meant.
view NearMiss(mark: Marked, meant: Str) {
  live written = mark.card.as_written(meant)

  <Solution mark={mark} word={@written} against={if @written == meant { mark.typed } else { "" }}/>
  <p class="typed">
    "You typed " <Contrast word={mark.typed} against={meant}/>
    if @written != meant and mark.verdict.grade() == :slipped {
      " for " <Contrast word={meant} against={mark.typed}/>
    }
  </p>
}

view OtherCard(typed: Str, id: Int) {
  other = store.deck.card(id) else return

  <p class="typed">
    "You typed " <span class="word">{typed}</span>
    if not other.matches_exactly(typed) and answer_like(typed, other) is some(answer) {
      ". That looks like " <span class="word">{answer}</span>
    }
    ", which means “{other.prompt}”."
  </p>
  <p class="muted">"You'll practice these two apart, and then side by side."</p>
}

// The card's answer that `typed` looks most like, as it's written.
fn answer_like(typed: Str, card: Card) -> Text? {
  meant = try resembled_form(typed, card.forms())
  card.as_written(meant.form)
}

// Another tab may have changed or deleted the card since she answered.
fn word_meant(typed: Str, id: Int) -> Text {
  answer_like(typed, store.deck.card(id) else return typed) else typed
}

fn describe_return(card: Card) -> Text {
  if store.plan.booking_for(card.id) is some(booking) and booking.pair is not none {
    return "Side by side {days.phrase(booking.day, store.today)}"
  }

  wait = card.memory?.wait else 0
  match wait {
    0 => "Comes back today"
    1 => "Due again tomorrow"
    else => "Due again in {wait} days"
  }
}
