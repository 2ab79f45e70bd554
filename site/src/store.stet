// The deck as it's saved in this browser. The screens change it only by the functions here.
import json { Json }
import storage
import ./days
import ./rules/budget { Budget, Week }
import ./rules/deck { Deck }
import ./rules/memory { Day }
import ./rules/plan { spread }
import ./rules/word_list { Entry }

data Saved is Json { deck: Deck }

live slot = storage.slot("vocabulary", Saved { deck: Deck() })

pub live deck = @slot.value.deck
pub live today: Day = days.current
pub live plan = spread(@deck, @today)

pub fn add(entries: [Entry]) {
  @slot.change(saved => {
    for entry in entries { _ = saved.deck.add(entry) }
  })
}

pub fn set_week(week: Week) { @slot.change(saved => saved.deck.budget = Budget { week }) }
