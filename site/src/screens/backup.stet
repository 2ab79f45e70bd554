// A browser can lose what it has saved, so the deck can be kept in a file too.
import icons { Icon }
import json
import router
import uploads
import widgets/dialog
import widgets/toasts
import ../days
import ../rules/deck { Deck }
import ../store

fn download() {
  name = "vocabulary-{days.date(days.current)}.json"
  Files.download(Files.from_bytes(name, "application/json", json.encode(store.deck).bytes))
}

action restore(file: File) {
  skip if running

  text = (await Files.read_text(file)) else return refuse()
  deck = Deck.from_backup(text) else return refuse()

  words = deck.cards.size.with_noun("word", "words")
  if not store.start_with(deck) {
    detail = "The backup has {words}. What's here now will be lost."
    is_sure = await dialog.confirm(
      "Replace your words?",
      detail: detail,
      accept: "Replace",
      is_destructive: true,
    )
    if not is_sure { return }
    store.replace_deck(deck)
  }

  toasts.show("Restored {words}.", kind: :success)
  router.push("/")
}

fn refuse() {
  toasts.show("That file isn't a backup of any words.", kind: :error)
}

pub view BackupButtons() {
  <div class="row">
    <span class="muted">"Your words are kept only in this browser."</span>
    if not store.deck.cards.is_empty() {
      <button class="small" on.click={download()}>
        <Icon name={icons.download}/>"Save a backup"
      </button>
    }
    <uploads.FileButton
      class="small"
      accept=".json"
      multiple={false}
      on.files={for file in value { restore(file) }}
    >
      <Icon name={icons.upload}/>"Restore a backup"
    </uploads.FileButton>
  </div>
}
