// Finds what an answer that matches nothing was near to. There are two questions, and they treat a
// wrong article in opposite ways:
//
// - Which word did she have in mind? That's `resembled_form`, where the article costs nothing.
// - Could it be forgiven as a typo? That's `misspelled_form`, where the article rules it out.
import ./card { Card }
import ./right_answers { exact_keys, forms_of }
import ./slips { match_after_article, slips_after_other_article, slips_between }
import ./spelling { exact_key }

pub data NearForm { slips: Int, form: Text }
pub data NearCard { slips: Int, id: Int }

// An answer as it's written, and the one of its forms that she seems to have meant.
pub data NearAnswer { answer: Text, form: Text }

// The form that `typed` looks most like. A word with the wrong article is still that word, so
// that's no slips away.
pub fn resembled_form(typed: Str, forms: [Text]) -> NearForm? {
  nearest = by_fewest_slips(typed, forms)
  if nearest?.slips == 0 { return nearest }
  form = form_but_for_article(typed, forms) else return nearest
  NearForm { slips: 0, form }
}

// The form that's the fewest slips away, unless a wrong article explains `typed` better. So
// "la amigo" is a miss of "el amigo", and not a typo of the same card's "la amiga".
pub fn misspelled_form(typed: Str, forms: [Text]) -> NearForm? {
  nearest = try by_fewest_slips(typed, forms)
  for form in forms {
    if slips_after_other_article(typed, form) is some(count) and count < nearest.slips {
      return none
    }
  }

  nearest
}

pub fn form_but_for_article(typed: Str, forms: [Text]) -> Text? {
  forms.first_where(form => match_after_article(typed, form))
}

// The other card that has the most resembled form. In a tie, it's the oldest.
pub fn nearest_other_card(typed: Str, asked: Card, cards: [Card]) -> NearCard? {
  claim if result is some(nearest) {
    nearest.id != asked.id and any other in cards { other.id == nearest.id }
  }

  own = Set.of(exact_keys(asked.answers()))
  var near = List<NearCard>()
  for other in cards {
    if other.id == asked.id { continue }

    // A word that both cards accept can't be confused with itself.
    unshared = other.forms().filter(form => not own.has(exact_key(form)))
    if resembled_form(typed, unshared) is some(it) {
      near.push(NearCard { slips: it.slips, id: other.id })
    }
  }

  near.min_by(it => (it.slips, it.id))
}

// The card's answer that has the most resembled form.
pub fn nearest_answer(typed: Str, card: Card) -> NearAnswer? {
  form = (try resembled_form(typed, card.forms())).form
  answer = card.as_written(form)
  forms = forms_of(answer)
  if forms.has(form) { return NearAnswer { answer, form } }

  // The form is a later synonym's, and only matches this answer loosely.
  NearAnswer { answer, form: (try resembled_form(typed, forms)).form }
}

fn by_fewest_slips(typed: Str, forms: [Text]) -> NearForm? {
  near = forms.filter_map(form => NearForm { slips: try slips_between(typed, form), form })
  near.min_by(it => (it.slips, it.form[..]))
}
