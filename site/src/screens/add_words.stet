// Pasting word pairs, with a preview of the cards that they'll become.
import icons { Icon }
import json { Json }
import router
import storage
import widgets/toasts
import ../app { Layout }
import ../days
import ../rules/deck { Addition, Deck }
import ../rules/lessons { ClassDate }
import ../rules/word_list { Entry }
import ../store
import ./class_date

const example = "the dog = el perro\nbut = pero\nthe car = el coche / el carro"

// A list that she has yet to add.
data Draft is Json { text: Text = "", is_swapped: Bool = false, class_date: Text = "" }

live draft = storage.slot("word-pairs", Draft {})
live list = word_list.parse(@draft.value.text, is_swapped: @draft.value.is_swapped)
live preview = try_adding(store.deck, @list.entries)
live has_date = not @draft.value.class_date.is_empty()

// A word that's already there can still join a lesson.
live useful = if @has_date {
  Set.of(@list.entries.map(entry => entry.prompt)).size
} else {
  @preview.count(((_, addition)) => addition != :duplicate)
}

fn try_adding(take deck: Deck, entries: [Entry]) -> List<(Entry, Addition)> {
  entries.map(entry => (entry, deck.add(entry)))
}

// Lines that couldn't be read stay in the box, to be mended, and the date stays with them. They all
// stay if they weren't saved.
fn add_pasted() {
  if @useful == 0 { return }
  date: ClassDate? = if @has_date { class_date.read(@draft.value.class_date) } else { none }
  words = @useful.with_noun("word", "words")
  store.add(@list.entries, date)
  if store.has_failed_to_save { return }

  to_lesson = date.map(it => " to the lesson for {days.short(it.day)}") else ""
  toasts.show("Added {words}{to_lesson}.", kind: :success)
  unread = @list.unread.join("\n")
  @draft.change(it => {
    it.text = copy unread
    if unread.is_empty() { it.class_date = "" }
  })

  if unread.is_empty() { router.push("/") } else { router.replace("/words/add") }
}

view AddWords() at "/words/add" in Layout {
  <title>"Add words"</title>
  <main class="flow narrow">
    <h1>"Add words"</h1>
    <div class="panel"><PasteForm/></div>
  </main>
}

pub view PasteForm(children: view()) {
  var problem = ""

  fn submit() {
    @problem = ""
    add_pasted() catch error { @problem = class_date.reason(error) }
  }

  fn set_date(text: Text) {
    @problem = ""
    @draft.change(it => it.class_date = copy text)
  }

  <form on.submit={submit()}>
    <label>
      "Word pairs"
      <textarea
        aria-label="Word pairs"
        placeholder={example}
        spellcheck="false"
        autocapitalize="off"
        value={@draft.value.text}
        on.input={@draft.change(it => it.text = copy value)}
      ></textarea>
      <small>
        "One pair to a line, divided by =, a dash, a comma or a tab. Put / between synonyms."
        " In an answer, a part in brackets is optional."
      </small>
    </label>
    if not @preview.is_empty() { <Preview/> }
    if @list.unread.first() is some(line) {
      <p class="alert warning">
        "{@list.unread.size.with_noun("line isn't a pair", "lines aren't pairs")}, and will be left in the box: “{line}”"
        if @list.unread.size > 1 { " and {@list.unread.size - 1} more" }
      </p>
    }
    <class_date.Field
      text={@draft.value.class_date}
      hint="Optional. The plan will try to have these words ready by then."
      problem={@problem}
      on.change={set_date(value)}
    />
    children()
    <footer>
      <button class="primary" disabled={@useful == 0}>
        if @useful == 0 { "Add words" } else { "Add {@useful.with_noun("word", "words")}" }
      </button>
    </footer>
  </form>
}

view Preview() {
  <div class="preview">
    <div class="line headings">
      <span>"You'll see"</span>
      <span>"You'll type"</span>
      <button
        type="button"
        class="ghost small"
        on.click={@draft.change(it => it.is_swapped = not it.is_swapped)}
      >
        <Icon name={icons.arrow_left_right}/>"Swap"
      </button>
    </div>
    <ul aria-label="Cards to add" tabindex="0">
      for i, (entry, addition) in @preview key i row_height 38 {
        <li class="line">
          <span>{entry.prompt}</span>
          <span class="word">{([entry.answer] + entry.synonyms).join(" / ")}</span>
          match addition {
            :new_card => {}
            :new_synonym => <span class="badge primary">"adds a synonym"</span>
            :duplicate => <span class="badge">"already there"</span>
          }
        </li>
      }
    </ul>
  </div>
}
