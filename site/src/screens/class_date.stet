// The field for a class date, and why a date is refused.
import locale
import time
import widgets/dialog
import ../days
import ../rules/lessons { ClassDate, DateError, most_days_ahead }
import ../store

pub fn read(text: Str) -> ClassDate {
  // A date field only gives what isn't a date if its year has more than four digits.
  date = time.Date.parse(text) else fail DateError.too_far
  ClassDate.of(date.day_number(), store.today)
}

pub fn reason(error: DateError) -> Text {
  match error {
    :too_soon => "A class date has to be after today, {locale.date(days.date(store.today))}."
    :too_far => {
      last = locale.date(days.date(store.today + most_days_ahead))
      "A class date can be {most_days_ahead} days away at most, which is {last}."
    }
  }
}

// Without a `min`, the browser would refuse a year such as 27 with a reason that's no help.
pub view Field(text: Text, hint: Str, problem: Str, on.change: Text) {
  <label>
    "Class date"
    <input
      type="date"
      aria-label="Class date"
      min="0001-01-01"
      value={text}
      on.input={on.change(value)}
    />
    <small>{hint}</small>
  </label>
  if not problem.is_empty() { <p class="alert danger" role="alert">{problem}</p> }
}

pub view Dialog(title: Str, accept: Str, first_text: Text = "", on.choose: ClassDate, on.close) {
  var text = first_text
  var problem = ""

  fn submit() {
    if @text.is_empty() {
      @problem = "Choose a date."
      return
    }

    date = read(@text) catch error {
      @problem = reason(error)
      return
    }

    on.choose(date)
    on.close()
  }

  <dialog.Dialog aria-label={title} on.close={on.close()}>
    <h2>{title}</h2>
    <form on.submit={submit()}>
      <Field
        text={@text}
        hint="If that date has a lesson already, these words join it."
        problem={@problem}
        on.change={(@text, @problem) = (value, "")}
      />
      <footer>
        <button type="button" on.click={on.close()}>"Cancel"</button>
        <button class="primary">{accept}</button>
      </footer>
    </form>
  </dialog.Dialog>
}
