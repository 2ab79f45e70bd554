// How many of a lesson's words are ready, and whether the rest fit before its class.
import widgets/dialog
import ../days
import ../rules/budget { most_minutes }
import ../rules/card { Card }
import ../rules/lessons { ClassDate, is_near }
import ../rules/memory { Day }
import ../rules/outlook { Outlook, minutes_to_fit }
import ../store
import ./class_date

pub view ComingLessons() {
  live class_days =
    store.deck.lessons.days().filter(day => { day == store.today or is_near(day, store.today) })

  if not @class_days.is_empty() {
    <div class="columns">
      for day in @class_days {
        <div class="panel lesson">
          <h2>"Class {days.phrase(day, store.today)}"</h2>
          <Readiness class_day={day}/>
        </div>
      }
    </div>
  }
}

// `on.move` has the lesson's new date.
pub view ChosenLesson(class_day: Day, on.move: Day) {
  var is_moving = false

  fn move(date: ClassDate) {
    store.move_lesson(class_day, date)
    on.move(date.day)
  }

  action remove(day: Day) {
    skip if running

    question = "Remove the lesson for {days.short(day)}?"
    detail = "Its words and their progress are kept."
    if await dialog.confirm(question, detail: detail, accept: "Remove") { store.remove_lesson(day) }
  }

  <div class="panel lesson">
    <h2>"Class on {days.short(class_day)}"</h2>
    <Prompts label="Words for this class" cards={store.deck.words_for(class_day)}/>
    <Readiness class_day={class_day}/>
    <div class="row">
      <button class="small" on.click={@is_moving = true}>"Move lesson"</button>
      <button class="small" on.click={remove(class_day)}>"Remove lesson"</button>
    </div>
  </div>
  if @is_moving {
    <class_date.Dialog
      title="Move the lesson"
      accept="Move"
      first_text="{days.date(class_day)}"
      on.choose={move(value)}
      on.close={@is_moving = false}
    />
  }
}

view Readiness(class_day: Day) {
  live outlook = Outlook.of(store.deck, store.plan, class_day, store.today)

  <div class="readiness">
    <p class="ready">"{@outlook.ready} of {@outlook.words.size} ready"</p>
    <progress aria-label="Words ready" value={@outlook.ready} max={@outlook.words.size}></progress>
    match @outlook.fit {
      :untold => {}
      :rest_fit => <p class="success">"The rest fit before class"</p>
      :wont_fit(cards) => <WontFit class_day={class_day} cards={cards}/>
    }
  </div>
}

view WontFit(class_day: Day, cards: List<Card>) {
  live minutes = minutes_to_fit(store.deck, store.plan, class_day, store.today)
  live them = if cards.size == 1 { "it" } else { "them" }

  <p class="danger">"{cards.size} won't fit"</p>
  <Prompts label="Words that won't fit" cards={cards}/>
  if @minutes is some(more) {
    <p class="muted">
      "{more.with_noun("more minute", "more minutes")} on each study day would fit {@them}."
      if store.deck.budget.week.any(usual => usual + more > most_minutes) {
        " But a day can only be set to {most_minutes} minutes."
      }
    </p>
  } else {
    <p class="muted">"No number of minutes on your study days would fit {@them}."</p>
  }
}

// The answers are left out, so that none is given away.
view Prompts(label: Str, cards: List<Card>) {
  <ul class="lesson-words" aria-label={label} tabindex="0">
    for card in cards { <li>{card.prompt}</li> }
  </ul>
}
