import calls { CallError }
import icons { Icon }
import router
import widgets/dialog
import widgets/toasts
import ./rules/deck { Deck }
import ./screens/add_words
import ./screens/calendar
import ./screens/pairs
import ./screens/practice
import ./screens/sample_bar { SampleBar }
import ./screens/today
import ./screens/words
import ./store

// Her words are only deleted or replaced once she has agreed.
claim before store.remove(_) { dialog.confirm returned true }
claim before store.replace_deck(_) { dialog.confirm returned true }
claim before store.clear_sample() { dialog.confirm returned true }
claim never uses Deck.remove except [store.remove]

pub view Layout(children: view()) {
  <div class="shell">
    <header>
      <a class="brand" href="/">
        <img src="/icon.svg" alt="" width="28" height="28"/>"Vocabulary Without the Backlog"
      </a>
      if not store.deck.cards.is_empty() {
        <nav>
          <NavLink href="/"><Icon name={icons.lamp_desk}/>"Today"</NavLink>
          <NavLink href="/calendar"><Icon name={icons.calendar_days}/>"Calendar"</NavLink>
          <NavLink href="/mix-ups"><Icon name={icons.shuffle}/>"Mix-ups"</NavLink>
          <NavLink href="/words"><Icon name={icons.book_a}/>"Words"</NavLink>
        </nav>
      }
    </header>
    if store.is_sample { <SampleBar/> }
    children()
    <dialog.ConfirmDialog/>
    <toasts.ToastList/>
  </div>
}

view NavLink(href: Href, children: view()) {
  live is_current = "/{router.segments().first() else ""}" == href

  <a href={href} aria-current={if @is_current { "page" }}>
    children()
  </a>
}

view NotFound(error: CallError) at else in Layout {
  <main class="flow narrow">
    <h1>{error.message}</h1>
    <p><a href="/">"Go to today's cards"</a></p>
  </main>
}
