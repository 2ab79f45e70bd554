// Draws a day's work as a bar, with a color for each kind.
import ../rules/budget { turns_for_new_word }
import ../rules/session { Load }

table Work  | one: Str        | many: Str        | color: Literal     | turns_each: Int {
  overdue   | "overdue"       | "overdue"        | "var(--overdue)"   | 1
  reviews   | "review"        | "reviews"        | "var(--reviews)"   | 1
  new_words | "new word"      | "new words"      | "var(--new-words)" | turns_for_new_word
  repeats   | "likely repeat" | "likely repeats" | "var(--repeats)"   | 1
}

fn Work.count_in(self, load: Load) -> Int {
  match self {
    :overdue => load.overdue
    :reviews => load.reviews
    :new_words => load.new_words
    :repeats => load.repeats
  }
}

// A full bar stands for `full_turns`.
pub view LoadBar(load: Load, full_turns: Int) {
  <span class="bar" aria-hidden="true">
    for work in Work.all if work.count_in(load) > 0 {
      percent = 100.0 * F64(work.count_in(load) * work.turns_each) / F64(max(full_turns, 1))
      <span
        data-work={work.name}
        style.width="{percent}%"
        style.background-color={work.color}
      ></span>
    }
  </span>
}

pub view LoadCounts(load: Load) {
  <ul class="legend counts">
    for work in Work.all if work.count_in(load) > 0 {
      <li>
        <i style.background-color={work.color}></i>
        {work.count_in(load).with_noun(work.one, work.many)}
      </li>
    }
    if load.pairs > 0 {
      <li class="muted">"including {load.pairs.with_noun("pair", "pairs")} side by side"</li>
    }
  </ul>
}

pub view Legend() {
  <ul class="legend">
    for work in Work.all {
      <li><i style.background-color={work.color}></i>{work.many}</li>
    }
  </ul>
}
