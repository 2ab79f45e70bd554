import calls { CallError }
import icons { Icon }
import router
import widgets/dialog
import widgets/toasts
import ./screens/add_words
import ./screens/calendar
import ./screens/practice
import ./screens/sample_bar { SampleBar }
import ./screens/today
import ./store

pub view Layout(children: view()) {
  live screen: Text = router.segments().first() else ""

  <div class="shell">
    <header>
      <a class="brand" href="/">
        <img src="/icon.svg" alt="" width="28" height="28"/>"Vocabulary Without the Backlog"
      </a>
      if not store.deck.cards.is_empty() {
        <nav>
          <a href="/" aria-current={if @screen == "" { "page" }}>
            <Icon name={icons.lamp_desk}/>"Today"
          </a>
          <a href="/calendar" aria-current={if @screen == "calendar" { "page" }}>
            <Icon name={icons.calendar_days}/>"Calendar"
          </a>
        </nav>
      }
    </header>
    if store.is_sample { <SampleBar/> }
    children()
    <dialog.ConfirmDialog/>
    <toasts.ToastList/>
  </div>
}

view NotFound(error: CallError) at else in Layout {
  <main class="flow narrow">
    <h1>{error.message}</h1>
    <p><a href="/">"Go to today's cards"</a></p>
  </main>
}
