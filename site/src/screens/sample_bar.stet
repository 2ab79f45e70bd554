// Shown for as long as the sample is in use. It can skip ahead, to show days in a minute.
import router
import widgets/dialog
import ../store

action clear() {
  skip if running

  detail = "Every word here will be deleted, including any that you've added."
  if await dialog.confirm(
    "Clear the sample?",
    detail: detail,
    accept: "Clear",
    is_destructive: true,
  ) {
    store.clear_sample()
    router.push("/")
  }
}

pub view SampleBar() {
  <aside aria-label="Sample">
    <span>"You're trying a sample Spanish class."</span>
    <button class="link" on.click={store.skip_a_day()}>"Skip to tomorrow"</button>
    <button class="link" on.click={clear()}>"Use my own words"</button>
  </aside>
}
