// The overdue pile: how it will shrink, and its cards in order of risk.
import fields
import locale
import extra/data_table
import ../days
import ../rules/outlook { caught_up_without_lessons }
import ../rules/plan { Booking }
import ../store

const most_days_charted = 10

data Ranked { id: Int, prompt: Text, risk: Int, days_late: Int, day: Int }
pub Ranked is fields.Fields

const columns: List<data_table.Column> = [
  data_table.column("prompt", "Word"),
  data_table.column("risk", "Chance it's forgotten"),
  data_table.column("days_late", "Days late", numeric: true),
  data_table.column("day", "Planned for"),
]

fn ranked(booking: Booking) -> Ranked {
  known = booking.card.memory else panic("a new card can't be overdue")
  Ranked {
    id: booking.card.id,
    prompt: booking.card.prompt,
    risk: known.risk(store.today),
    days_late: known.days_late(store.deck.budget, store.today),
    day: booking.day,
  }
}

pub view RiskRanking() {
  live rows = store.backlog.map(booking => ranked(booking))
  live table = data_table.table(@rows, row => "{row.id}", columns, default_sort: "-risk")

  <div class="panel">
    <h2>"Most at risk first"</h2>
    <p class="muted">
      "A word that you'd only just learned fades faster than one that you've known for months, so it goes first. Mixed-up words and recent typos keep their own days. The chances are estimates."
      if store.backlog.any(booking => booking.priority == :for_class) {
        " Words for this week's classes go ahead of riskier ones."
      }
    </p>
    <data_table.Table table={@table} label="Overdue cards">
      view cell(row, field) {
        match field {
          "risk" => <Risk percent={row.risk / 10}/>
          "day" => "{days.short(row.day)}"
          else => "{@table.cell_text(row, field)}"
        }
      }
    </data_table.Table>
    <data_table.Footer table={@table}/>
  </div>
}

view Risk(percent: Int) {
  <span class="risk">
    <span class="track"><span style.width="{percent}%"></span></span>
    <span class="percent">"{percent}%"</span>
  </span>
}

// Each column is what's left of the pile as that day begins.
pub view ShrinkingPile(last_day: Int) {
  live total = store.backlog.size
  live sooner = caught_up_without_lessons(store.deck, store.plan, store.today)

  <div class="panel">
    <h2>"{@total} overdue, cleared {days.phrase(last_day, store.today)}"</h2>
    if @sooner is some(day) {
      <p class="muted">"Without lessons, it would be cleared {days.phrase(day, store.today)}."</p>
    }
    <ol class="pile" aria-label="Overdue cards at the start of each day">
      for day in store.today..min(last_day + 2, store.today + most_days_charted) {
        left = store.backlog.count(booking => booking.day >= day)
        <li>
          <span class="left">{left}</span>
          <span class="sheets" style.height="{6.0 * F64(left) / F64(max(@total, 1))}rem"></span>
          <span class="muted">{locale.date(days.date(day), :short_weekday)}</span>
        </li>
      }
    </ol>
    <a href="/calendar">"See the catch-up calendar"</a>
  </div>
}
