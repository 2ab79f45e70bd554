// Every card, to search, correct or delete.
import fields
import icons { Icon }
import locale
import time
import extra/data_table { DataTable }
import widgets/dialog
import widgets/toasts
import ../app { Layout }
import ../days
import ../rules/card { Card, Wording }
import ../rules/plan { Booking }
import ../store
import ./backup { BackupButtons }

data Word { id: Int, prompt: Text, answers: Text, standing: Text, next: time.Date }
pub Word is fields.Fields

const columns: List<data_table.Column> = [
  data_table.column("prompt", "You see"),
  data_table.column("answers", "You type"),
  data_table.column("standing", "Standing", filter: true, searchable: false),
  data_table.column("next", "Next asked", searchable: false),
]

fn Word.of(booking: Booking) -> Word {
  card = booking.card
  Wording { id, prompt, answers } = card.wording()
  Word { id, prompt, answers, standing: card.standing().label, next: days.date(booking.day) }
}

fn Word.wording(self) -> Wording { Wording { id: @id, prompt: @prompt, answers: @answers } }

view Words() at "/words" in Layout {
  var editing_id: Int? = none
  live rows = store.plan.bookings.map(booking => Word.of(booking)).sorted_by(word => -word.id)
  live table = data_table.table(@rows, word => "{word.id}", columns, selectable: true)

  action delete_selected() {
    skip if running

    chosen = @table.rows_when_selected().map(word => word.wording())
    question = "Delete {chosen.size.with_noun("word", "words")}?"
    if await dialog.confirm(
      question,
      detail: "This can't be undone.",
      accept: "Delete",
      is_destructive: true,
    ) {
      store.remove(chosen)
      @table.clear_selection()
      if chosen.any(wording => store.deck.card(wording.id) is not none) {
        toasts.show("Words that have changed since you selected them weren't deleted.")
      }
    }
  }

  <title>"Words"</title>
  <main class="flow">
    <header>
      <h1>{@rows.size.with_noun("word", "words")}</h1>
      <a class="button primary" href="/words/add"><Icon name={icons.plus}/>"Add words"</a>
    </header>
    <div class="panel">
      <DataTable table={@table} label="Your words">
        view buttons() {
          if not @table.selected_rows().is_empty() {
            <button class="danger" on.click={delete_selected()}>"Delete selected"</button>
          }
        }
        view cell(word, field) {
          match field {
            "prompt" => <button
              class="link"
              aria-label="Edit {word.prompt}"
              on.click={@editing_id = word.id}
            >
              {word.prompt}
            </button>
            "answers" => <span class="word">{word.answers}</span>
            "next" => "{locale.date(word.next)}"
            else => "{@table.cell_text(word, field)}"
          }
        }
      </DataTable>
    </div>
    <BackupButtons/>
    if @editing_id is some(id) and store.deck.card(id) is some(card) {
      <Editor key={id} card={card} on.close={@editing_id = none}/>
    }
  </main>
}

view Editor(card: Card, on.close) {
  var when_opened = card.wording()
  var prompt = @when_opened.prompt
  var answers = @when_opened.answers
  var problem = ""

  fn save() {
    store.reword(@when_opened, @prompt, @answers) catch error {
      @problem = match error {
        :blank => "A card needs a word on both sides."
        :prompt_taken =>
          "Another card already asks that. Add a hint in brackets to tell them apart."
        :card_changed => "This card has changed in another tab. Cancel, and open it again."
      }

      return
    }

    on.close()
  }

  <dialog.Dialog aria-label="Edit word" on.close={on.close()}>
    <h2>"Edit word"</h2>
    <form on.submit={save()}>
      <label>"You see" <input value={edit @prompt}/></label>
      <label>
        "You type"
        <input aria-label="You type" spellcheck="false" autocapitalize="off" value={edit @answers}/>
        <small>"Put / between synonyms."</small>
      </label>
      if not @problem.is_empty() { <p class="alert danger" role="alert">{@problem}</p> }
      <footer>
        <button type="button" on.click={on.close()}>"Cancel"</button>
        <button class="primary">"Save"</button>
      </footer>
    </form>
  </dialog.Dialog>
}
