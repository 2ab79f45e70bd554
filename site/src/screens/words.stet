// Every card, to search, correct, delete or put in a lesson.
import fields
import icons { Icon }
import locale
import time
import extra/data_table { DataTable, Query }
import widgets/dialog
import widgets/toasts
import ../app { Layout }
import ../days
import ../rules/card { Card, Wording }
import ../rules/lessons { ClassDate }
import ../rules/memory { Day }
import ../rules/plan { Booking }
import ../store
import ./backup { BackupButtons }
import ./class_date

data Word { id: Int, prompt: Text, answers: Text, standing: Text, next: time.Date }
pub Word is fields.Fields

const columns: List<data_table.Column> = [
  data_table.column("prompt", "You see"),
  data_table.column("answers", "You type"),
  data_table.column("standing", "Standing", filter: true, searchable: false),
  data_table.column("next", "Next asked", searchable: false),
]

const class_column =
  data_table.column("classes", "Class dates", cell_class: "wrap", has_data: false)

fn Word.of(booking: Booking) -> Word {
  card = booking.card
  Wording { id, prompt, answers } = card.wording()
  Word { id, prompt, answers, standing: card.standing().label, next: days.date(booking.day) }
}

fn Word.wording(self) -> Wording { Wording { id: @id, prompt: @prompt, answers: @answers } }

view Words() at "/words" in Layout {
  var editing_id: Int? = none
  var is_choosing_class = false
  var query = Query {}
  live words = store.plan.bookings.map(booking => Word.of(booking)).sorted_by(word => -word.id)
  live class_days = store.deck.lessons.days()
  live filter_day: Day? = Day.of(@query.filter_value("class").to_int() else -1)
  live rows =
    @words.filter(word => @filter_day is not some(day) or store.deck.lessons.has_word(day, word.id))
  live shown_columns = if @class_days.is_empty() { columns } else { columns + [class_column] }
  live table = data_table.table(
    @rows,
    word => "{word.id}",
    @shown_columns,
    @query,
    selectable: true,
    own_filters: ["class"],
    on.query: @query = value,
  )

  fn selected() -> List<Wording> { @table.rows_when_selected().map(word => word.wording()) }

  // With no date, they're taken out of all their lessons.
  fn set_class_of_selected(date: ClassDate?) {
    chosen = selected()
    if date is some(it) {
      store.put_in_lesson(chosen, it)
    } else {
      store.take_out_of_lessons(chosen)
    }

    @table.clear_selection()
    if chosen.any(wording => store.deck.card(wording.id)?.wording() != wording) {
      toasts.show("Words that have changed since you selected them were left as they are.")
    }
  }

  action delete_selected() {
    skip if running

    chosen = selected()
    question = "Delete {chosen.size.with_noun("word", "words")}?"
    if await dialog.confirm(
      question,
      detail: "This can't be undone.",
      accept: "Delete",
      is_destructive: true,
    ) {
      store.remove(chosen)
      @table.clear_selection()
      if chosen.any(wording => store.deck.card(wording.id) is not none) {
        toasts.show("Words that have changed since you selected them weren't deleted.")
      }
    }
  }

  <title>"Words"</title>
  <main class="flow">
    <header>
      <h1>{@words.size.with_noun("word", "words")}</h1>
      <a class="button primary" href="/words/add"><Icon name={icons.plus}/>"Add words"</a>
    </header>
    <div class="panel">
      <DataTable table={@table} label="Your words">
        view filters() {
          <ClassFilter
            chosen={@filter_day}
            on.choose={@table.show(@query.with_filter_value("class", value))}
          />
        }
        view buttons() {
          if not @table.selected_rows().is_empty() {
            <button on.click={@is_choosing_class = true}>"Put in a lesson"</button>
            if not @class_days.is_empty() {
              <button on.click={set_class_of_selected(none)}>"Take out of all lessons"</button>
            }
            <button class="danger" on.click={delete_selected()}>"Delete selected"</button>
          }
        }
        view cell(word, field) {
          match field {
            "prompt" => <button
              class="link"
              aria-label="Edit {word.prompt}"
              on.click={@editing_id = word.id}
            >
              {word.prompt}
            </button>
            "answers" => <span class="word">{word.answers}</span>
            "next" => "{locale.date(word.next)}"
            "classes" => {
              its_days = @class_days.filter(day => store.deck.lessons.has_word(day, word.id))
              "{its_days.map(day => locale.date(days.date(day))).join("; ")}"
            }
            else => "{@table.cell_text(word, field)}"
          }
        }
      </DataTable>
    </div>
    <BackupButtons/>
    if @editing_id is some(id) and store.deck.card(id) is some(card) {
      <Editor key={id} card={card} on.close={@editing_id = none}/>
    }
    if @is_choosing_class {
      <class_date.Dialog
        title="Put in a lesson"
        accept="Put in lesson"
        on.choose={set_class_of_selected(value)}
        on.close={@is_choosing_class = false}
      />
    }
  </main>
}

// The chosen date stays on offer after its lesson has gone, to show why no words are listed.
view ClassFilter(chosen: Day?, on.choose: Text) {
  live offered = if chosen is some(day) and not store.deck.lessons.has_class(day) {
    (store.deck.lessons.days() + [day]).sorted()
  } else {
    store.deck.lessons.days()
  }

  live text: Text = chosen.map(day => "{day}") else ""

  if not @offered.is_empty() {
    <select aria-label="Filter by class date" value={@text} on.change={on.choose(value)}>
      <option value="">"Any class date"</option>
      for day in @offered {
        <option value="{day}">{locale.date(days.date(day))}</option>
      }
    </select>
  }
}

view Editor(card: Card, on.close) {
  var when_opened = card.wording()
  var prompt = @when_opened.prompt
  var answers = @when_opened.answers
  var problem = ""

  fn save() {
    store.reword(@when_opened, @prompt, @answers) catch error {
      @problem = match error {
        :blank => "A card needs a word on both sides."
        :prompt_taken =>
          "Another card already asks that. Add a hint in brackets to tell them apart."
        :card_changed => "This card has changed in another tab. Cancel, and open it again."
      }

      return
    }

    on.close()
  }

  <dialog.Dialog aria-label="Edit word" on.close={on.close()}>
    <h2>"Edit word"</h2>
    <form on.submit={save()}>
      <label>"You see" <input value={edit @prompt}/></label>
      <label>
        "You type"
        <input aria-label="You type" spellcheck="false" autocapitalize="off" value={edit @answers}/>
        <small>"Put / between synonyms."</small>
      </label>
      if not @problem.is_empty() { <p class="alert danger" role="alert">{@problem}</p> }
      <footer>
        <button type="button" on.click={on.close()}>"Cancel"</button>
        <button class="primary">"Save"</button>
      </footer>
    </form>
  </dialog.Dialog>
}
