Each mistake has a title, its file and the stet command that should notice it, the right code, and
the wrong code. Paths start from site/src. plant_mistakes.py tries them all.

Stray spaces hide another card's answer
rules/card.stet: test rules/
- .has(exact_key(typed))
+ .has(typed)

A slip is put down to the furthest answer
rules/nearness.stet: test rules/
- min_by(it => (it.slips, it.form[..]))
+ max_by(it => (it.slips, it.form[..]))

Another card's word without its article is a slip away
rules/nearness.stet: test rules/
- NearForm { slips: 0, form }
+ NearForm { slips: 1, form }

A slip in a three-letter word of a phrase is forgiven
rules/slips.stet: test rules/
- word.char_count() <= short_word_letters
+ word.char_count() < short_word_letters

Swapping the first two letters is two slips
rules/slips.stet: test rules/
- if i > 0 and j > 0
+ if i > 1 and j > 0

A longer article passes for the one that it begins with
rules/slips.stet: prove slips_between
- if not typed_article.is_empty() { return typed_article == article }
+

A word that lasted a day never lapses
rules/memory.stet: test rules/
- known.strength > 0
+ known.strength > 1

A win side by side counts for every pair that shares a word
rules/mix_ups.stet: test rules/
- if not (pair.has(first) and pair.has(second)) { continue }
+ if not (pair.has(first) or pair.has(second)) { continue }

A word is put in two pairs at once
rules/priority.stet: test rules/
- other.has(first.id) or other.has(second.id)
+ other.has(first.id) and other.has(second.id)

The safest cards go first
rules/priority.stet: test rules/
- (:overdue, -known.risk(today))
+ (:overdue, known.risk(today))

A retry is placed after the rival that has to avoid it
rules/priority.stet: prove request_for
- if card.needs_retry(today) { return (:retry, 0) }
+

A retry waits for a day without its rival
rules/plan.stet: prove choose_day
- if card.needs_retry(today) { return today }
+

Rivals share a coming day
rules/plan.stet: test rules/
- { days.push(booking.day) }
+ { days.push(booking.day - 1) }

A pair passes over a day that has just room for it
rules/plan.stet: test rules/
- first_with_room(2, earliest)
+ first_with_room(3, earliest)

The latest miss is retried before an earlier one
rules/session.stet: test rules/
- retries.max_by(
+ retries.min_by(

An overruled answer is added to the wrong card of a pair
rules/attempt.stet: test rules/
- add_synonym(@marks[position].card.id
+ add_synonym(@marks[0].card.id

Overruling starts from the deck that has the miss
rules/attempt.stet: test rules/
- copy @before
+ copy @after

An overruled answer isn't saved
store.stet: test screens/practice.tests
- saved.deck = overruled.after
+

Overruling erases another tab's work
store.stet: test screens/practice.tests
- if saved.deck != attempt.after { return none }
+

Either button of a pair overrules the first answer
screens/practice.stet: test screens/pairs.tests
- on.overrule={accept_synonym(position)}
+ on.overrule={accept_synonym(0)}

Clearing the sample erases her own words
store.stet: test screens/sample_bar.tests
- if @days_skipped is not none { self = Saved { deck: Deck() } }
+ self = Saved { deck: Deck() }

A backup replaces her words when she says no
screens/backup.stet: prove
- if not is_sure { return }
+ if is_sure { return }

The calendar skips a day between its pages
screens/calendar.stet: test screens/calendar.tests
- for day in @first..@first + days_shown {
+ for day in @first..@first + days_shown - 1 {

The calendar leaves out new words
screens/calendar.stet: test screens/calendar.tests
- for card in @listing.singles {
+ for card in @listing.singles if not card.is_new() {

The calendar opens on tomorrow
screens/calendar.stet: test screens/calendar.tests
- var days_ahead = 0
+ var days_ahead = 1

A week that begins on Monday is out of line
screens/calendar.stet: test screens/calendar.tests
- weekday() - locale.first_weekday()
+ weekday() + locale.first_weekday()

Evening out the week loses minutes
screens/minutes.stet: test screens/minutes.tests
- ceil_div(7)
+ ceil_div(8)

An invisible character hides another card's answer
rules/spelling.stet: test rules/
- unicode.lower(exact_key(kept))
+ unicode.lower(tidy(kept))

A typo joins the pile a day before a right answer would
rules/memory.stet: test rules/
- study_day_from(@seen + 2 * @strength + 1)
+ study_day_from(@seen + 2 * @strength)

A selection passes to whichever word now has its id
screens/words.stet: test screens/words.tests
- rows_when_selected()
+ selected_rows()

An open editor overwrites another tab's work
screens/words.stet: test screens/words.tests
- reword(@when_opened,
+ reword(card.wording(),

A word that's missed on its retry is asked again at once
screens/practice.stet: test screens/practice.tests
- @begun = none
+

After a skipped day, an answer goes to the real day
store.stet: test screens/sample_bar.tests
- question, typed, day)
+ question, typed, day - Int(saved.days_skipped else 0))

After a skipped day, extra minutes go to the real day
store.stet: test screens/sample_bar.tests
- extend_day(day, minutes)
+ extend_day(day - Int(saved.days_skipped else 0), minutes)

Days off keep a right answer ahead of the pile, but not a typo
rules/memory.stet: test rules/session.tests
- budget.study_day_from(@seen + 2 * @strength + 1)
+ min(budget.study_day_from(@seen + 2 * @strength + 1), @seen + 2 * @strength + 1)

Days late count from a day off
screens/backlog.stet: test screens/days_off.tests
- known.days_late(store.deck.budget, store.today)
+ store.today - known.due()

The pile's repeats are reckoned for days off
rules/plan.stet: test rules/session.tests
- if is_overdue {
+ if not is_overdue {

The editor changes the answers on their way to the deck
screens/words.stet: test screens/words.tests
- @prompt, @answers) catch
+ @prompt, @answers + " ") catch

A sample that an older page emptied takes in her words
store.stet: test screens/sample_bar.tests
- var saved = try json.try_decode<Saved>(text)
+ var saved = try json.try_decode<Saved>(text); if saved.days_skipped is not none { return saved }

A class eight days away is near
rules/lessons.stet: prove is_near
- const near_days = 7
+ const near_days = 8

A lesson's word is placed on the class date
rules/plan.stet: test rules/
- first_before(turns, today, class_day)
+ first_before(turns, today, class_day + 1)

The latest class picks first
rules/lessons.stet: test rules/lesson_model.tests
- @card_ids.keys().sorted()
+ @card_ids.keys().sorted().reversed()

A near lesson that has no room still puts its new words ahead of others
rules/lessons.stet: test rules/lesson_model.tests
- day => day > today + near_days
+ day => day > today

A later lesson reorders the pile
rules/priority.stet: test rules/lesson_model.tests
- class_day = if request.priority == :new_word {
+ class_day = if request.priority != :for_class {

The minutes leave out the reviews that come before a class
rules/outlook.stet: test rules/outlook.tests
- known.due() < class_day
+ known.due() < today

The minutes leave out a sooner class
rules/outlook.stet: test rules/outlook.tests
- today < day <= class_day
+ today < day and day == class_day

The minutes are added to a day off
rules/timetable.stet: test rules/outlook.tests
- if usual == 0 { 0 } else { usual + more_minutes }
+ usual + more_minutes

A word that's already there doesn't join the lesson
store.stet: test screens/add_words.tests
- prompts.has(card.prompt))
+ prompts.has(card.prompt) and card.id > 0)

In the sample, a class date counts from the real day
screens/class_date.stet: test screens/lesson.tests
- date.day_number(), store.today)
+ date.day_number(), days.current)

A lesson leaves Today on its class date
screens/lesson.stet: test screens/lesson.tests
- day == store.today or is_near
+ is_near

A part can't be typed without its brackets
rules/brackets.stet: prove Phrase.every_choice
- "{it}{part.inside}{part.after}"
+ "{it} {part.inside}{part.after}"

A third part makes the brackets letters
rules/brackets.stet: prove parts_are_found
- const most_parts = 3
+ const most_parts = 2

Punctuation alone is enough outside a part
rules/brackets.stet: test rules/right_answers.tests
- if loose_key(phrase.outside()).is_empty()
+ if tidy(phrase.outside()).is_empty()

A part's own word counts as another
rules/slips.stet: test rules/slips.tests
- if word == just_words(part.inside) { continue }
+

A stray space passes for another word in a part's place
rules/slips.stet: test rules/slips.tests
- if_swapped < (if_not
+ if_swapped <= (if_not

An overruled answer's part hides a second spelling
rules/attempt.stet: test rules/attempt.tests
- if loose_key(respelled) == spelled { respelled } else { typed }
+ typed

A part hides the space beside a slash
rules/slashes.stet: test rules/slashes.tests
- has_space_between(outside(before), outside(piece))
+ has_space_between(before, piece)

The feedback shows a synonym without its part
screens/feedback.stet: test screens/brackets.tests
- mark.card.as_written(mark.typed)
+ mark.typed

A bare number is a bullet in any line
rules/word_list.stet: test rules/bullets.tests
- is_before_tab and rest.has('=')
+ is_before_tab

A bullet stays in front of a pair that begins with a sign
rules/word_list.stet: test rules/bullets.tests
- is some(("", _))
+ is some(("", _)) or is_sign(first)

Brackets hide a sign that comes before them
rules/cutting.stet: test rules/cutting.tests
- and open < start { found = none }
+ and open != start { found = none }

Show me throws away a synonym
rules/attempt.stet: prove giving_up_spares_a_right_answer
- deck.cards).grade() == :right { typed }
+ deck.cards) == :right { typed }

Dots beside a quote leave a space
rules/spelling.stet: test rules/spelling.tests
- .replace("..", " ")}{after}"
+ .replace("..", " ")}{after.replace("..", " ")}"

The last ligature isn't its letters
rules/spelling.stet: test rules/spelling.tests
- ..='\u{fb06}'
+ ..='\u{fb05}'

A part that she typed hides a mix-up's letters
rules/marks.stet: test screens/letters.tests
- if other.form == other_short { typed }
+ if not other.form.is_empty() { typed }
