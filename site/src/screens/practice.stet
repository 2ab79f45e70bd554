// Asks today's cards, one question at a time.
import icons { Icon }
import router
import widgets/toasts
import ../app { Layout }
import ../rules/attempt { Attempt, kept_on_giving_up }
import ../rules/session { Question, next_question }
import ../store
import ./accent_keys { AccentKeys }
import ./feedback { Feedback }
import ./index_card { IndexCard }

view Practice() at "/practice" in Layout {
  // This is the question that was just answered, for as long as its verdict is showing.
  var attempt: Attempt? = none

  // The plan may change as she types, as it does at midnight. Her question then stays, unless
  // another tab has answered or changed its cards.
  var begun: Question? = none
  live question = if @begun is some(begun) and begun.cards().all(it => store.deck.cards.has(it)) {
    some(begun)
  } else {
    next_question(store.deck, store.plan, store.today)
  }

  task leave_when_done {
    run while @attempt is none and @question is none

    router.replace("/")
  }

  fn accept_synonym(position: Int) {
    if store.accept_synonym(@attempt else return, position) is some(overruled) {
      @attempt = overruled
    } else {
      toasts.show("Your words have changed in another tab, so add this synonym under Words.")
    }

    Window.focus("continue")
  }

  <title>"Practice"</title>

  // An Enter that's held down would skip the verdict before she could read it.
  <main class="practice" on.keydown.enter={if event.repeat { event.prevent_default() }}>
    <Progress/>
    if @attempt is some(attempt) {
      <div class="cards" id="verdicts">
        for position, mark in attempt.marks key position {
          <Feedback mark={mark} on.overrule={accept_synonym(position)}/>
        }
      </div>
      <div class="actions">
        <button
          id="continue"
          class="primary"
          aria-describedby="verdicts"
          autofocus
          on.click={@attempt = none}
        >
          "Continue" <Icon name={icons.corner_down_left}/>
        </button>
      </div>
    } else if @question is some(question) {
      <Ask
        key={question.cards().map(card => "{card.id}").join(" ")}
        question={question}
        on.begin={@begun = question}
        on.answer={
          @attempt = store.answer(question, value)
          @begun = none
        }
      />
    }
  </main>
}

view Progress() {
  live done = store.diary.answers.count(answered => answered.verdict.grade() != :missed)
  live left = store.load.cards()

  <div class="progress">
    <h1 class="sr-only">"Practice"</h1>
    <a class="button ghost small" href="/"><Icon name={icons.arrow_left}/>"Pause"</a>
    <progress aria-label="Today's progress" value={@done} max={max(@done + @left, 1)}></progress>
    <span class="muted">"{@left} to go"</span>
  </div>
}

view Ask(question: Question, on.begin, on.answer: List<Text>) {
  var typed: List<Text> = question.cards().map(_ => "")
  var focused = 0

  // Tab can't get from a pair's first field to keys that follow the second, without making that the
  // one they type in. So they come first, for Shift+Tab, but are drawn in the same place.
  live are_keys_first = @focused + 1 < @typed.size

  // Enter in an empty field is more likely a double press than a way of giving up.
  fn check() {
    if @typed.find_where(text => text.is_blank()) is some(position) {
      Window.focus("answer-{position}")
    } else {
      on.answer(@typed)
    }
  }

  fn type_accent(text: Text) {
    @typed[@focused] = text
    on.begin()
  }

  fn give_up() { on.answer(kept_on_giving_up(store.deck, question, @typed)) }

  <form on.submit={check()} on.input={on.begin()}>
    if @are_keys_first {
      <AccentKeys field_id="answer-{@focused}" on.type={type_accent(value)}/>
    }
    <div class="cards">
      for position, card in question.cards() {
        <IndexCard prompt={card.prompt} tag={tag(question)}>
          <input
            id="answer-{position}"
            class="answer"
            aria-label="Translation of {card.prompt}"
            placeholder="Type the translation"
            dir="auto"
            autofocus={position == 0}
            autocomplete="off"
            autocapitalize="off"
            autocorrect="off"
            spellcheck="false"
            value={edit @typed[position]}
            on.focus={@focused = position}
          />
        </IndexCard>
      }
    </div>
    if not @are_keys_first {
      <AccentKeys field_id="answer-{@focused}" on.type={type_accent(value)}/>
    }
    <div class="actions">
      <button class="primary">"Check" <Icon name={icons.corner_down_left}/></button>
      <button type="button" class="ghost" on.click={give_up()}>"Show me"</button>
    </div>
    <p class="hint wide-only">"Don't know it? Type ? and press Enter."</p>
  </form>
}

fn tag(question: Question) -> Text {
  match question {
    :side_by_side(_, _) => "Side by side"
    :single(card) if card.is_new() => "New word"
    :single(card) if card.needs_retry(store.today) => "Once more"
    :single(card) if card.is_overdue(store.deck.budget, store.today) => "Catching up"
    :single(_) => "Review"
  }
}
