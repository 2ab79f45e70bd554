// The first screen, for as long as there are no cards.
import icons { Icon }
import ../store
import ./add_words { PasteForm }
import ./backup { BackupButtons }
import ./minutes { MinutesPicker }

pub view Welcome() {
  <main class="flow">
    if store.is_unreadable {
      <p class="alert danger">
        "The words that were saved here couldn't be read. If you have a backup, restore it below."
      </p>
    }
    <div class="welcome">
      <div class="pitch">
        <h1>"Miss a week." <br/> <em>"Keep your words."</em></h1>
        <p class="lead">
          "Type each translation, and find out what kind of mistake it was. After a break, the overdue pile is spread over the evenings that you really have."
        </p>
        <ul class="examples" aria-label="How answers are judged">
          <Example prompt="the window" typed="la vetnana">
            <span class="badge warning">"Just a typo"</span>
          </Example>
          <Example prompt="the car" typed="el carro">
            <span class="badge success">"A synonym"</span>
          </Example>
          <Example prompt="tired" typed="casado">
            <span class="badge danger">"That's “married”"</span>
          </Example>
        </ul>
        <div class="row">
          <button on.click={store.start_sample()}>
            <Icon name={icons.plane_landing}/>"Try a sample class"
          </button>
          <span class="muted">"Spanish, just after a holiday"</span>
        </div>
      </div>
      <div class="panel">
        <h2>"Paste this week's words"</h2>
        <PasteForm><MinutesPicker/></PasteForm>
      </div>
    </div>
    <footer><BackupButtons/></footer>
  </main>
}

view Example(prompt: Str, typed: Str, children: view()) {
  <li>
    <span class="prompt">{prompt}</span>
    <span class="word">{typed}</span>
    children()
  </li>
}
