# Vocabulary Without the Backlog

This page helps you learn the words of a language class. You paste in word pairs, say how many
minutes you have each day, and type each translation. The page tells a typo from a synonym and from
another card's word. Words that you confuse are practiced apart, and then side by side. After a
holiday, it spreads the overdue cards over the days ahead, with the shakiest first.

It runs in your browser, with no server, and keeps your words there. It's written in Stet, whose
pages are experimental, and it has been tried only in Chromium.

## Your first practice

Run this in the project's folder, and open the address that it prints.

    stet run --watch

Paste this list into **Word pairs**. Press **Add 4 words**, and then **Start**.

    the window = la ventana
    dog = perro
    but = pero
    the car = el coche / el carro

Type each answer and press Enter. Once you've read the verdict, press Enter again to go on.

| It asks | You type | It says | When the card returns |
|-|-|-|-|
| the window | `la vetnana` | Just a typo | Due again tomorrow |
| dog | `pero` | That's another card | Comes back today |
| the car | `el carro` | A valid synonym | Due again in 3 days |
| dog | `perro` | Right | Due again tomorrow |

For the typo, the page marks the letter that's out of place. For the mix-up, it adds "You typed pero,
which means “but”." It then keeps those two words apart, so "but" waits until tomorrow, and you're
done for today.

There are four screens.

- **Today** starts your practice and sets your minutes. Each weekday can have its own.
- **Calendar** has the catch-up plan, and the overdue cards in order of risk.
- **Mix-ups** has the words that you confuse.
- **Words** lets you add, search, correct and delete cards, and save a backup.

If you give a list a **Class date** as you paste it, **Today** says whether its words will be ready
in time. To see a backlog without making one, press **Try a sample class** on the first screen.

## What is proved, in short

Stet's compiler proves these of the code in site/src/rules.

- An answer that exactly matches a different card is never forgiven as a typo.
- A missed card is planned for the same day, and a right answer for a later one.
- Spreading a backlog never drops or duplicates a card.
- No day after today is planned more cards than its minutes allow.
- A lesson is only said to fit if each of its words is ready or planned before the class.
- A saved deck or a backup reads back as the same deck.

Much else is only tested, including what counts as a typo, how long the waits are, and the day that
you'll be caught up. Every proof also relies on three things that are only tested.

- **The screens and storage.** That covers what's drawn, and that the screens give the rules the
  right words, plan and day.
- **Reading a pasted list or a corrected answer.** The proofs start from the answers that were saved.
- **Which spellings count as the same,** as given under [Right answers](#right-answers).

## The rules

A rule that's marked **Proved** holds for every call that returns, and one that's marked **Checked**
is enforced as the page runs. All the others are only tested. [Limits](#limits) has the cases where
a rule falls short.

### Pasting a list

Each line is one pair. The preview shows what was read, and a line that isn't a pair stays in the
box. A half-typed list outlasts its tab.

- A tab divides the pair, unless it follows a bullet or a number, or is beside a sign that stands by
  itself. A tab at either end is ignored, so a row that has only `yes, please` is divided at its
  comma. A line with no tab is divided by the first of these signs that it has: `=`, a hyphen between
  spaces, `–`, `—`, `→`, `:`, `;` and `,`.
- No sign between matched round brackets divides a pair, on either side, even if they make no part.
  A tab still does. So `gehen (ging - gegangen)` isn't a pair.
- Quotes are only removed as in CSV, beside a bare comma.
- A line may begin with a bullet or a number, which never changes the card that it makes.
  - A bullet is one of `- * • ● ○ ◦ · ▪ ■ – —` or a private-use character, and a number is written as
    `1.`, `1)`, `(1)` or `a)`. Each needs a space or a tab after it. `o` and a bare number count too,
    but only before a tab, in a line that has `=`. Nothing else counts.
  - What follows is read as it would be alone, so `• 1. Stock = first floor` loses its `1.` too. But
    if the sign that divides the line comes next, as in `– = el guion`, the bullet is the word. A
    hyphen there may be taken for a second bullet.
- Two lines with exactly the same prompt become one card, so give "to be" a hint if it should be two.

### Slashes

Slashes and semicolons divide whole answers, in a pasted list and in a corrected card. The sign that
divides the pair, and the spaces around it, never change which answers they give. There are two
exceptions, both only for a slash with no space beside it.

- Two articles that begin an answer each go with all that follows. So `el/la estudiante` is
  `el estudiante` or `la estudiante`.
- One or two letters that end an answer, after a word of three or more, are an ending, even with
  punctuation after them. For `rojo/a`, `rojo` is right and `rojo/a` is accepted, but `a` isn't.

An answer that has both gives only the first article with the word, and the whole as written. So
`el/la profesor/a` gives `el profesor`, but not `la profesor`.

### Right answers

- **Proved.** The asked card's own answers are always accepted. Any other answer that exactly
  matches a different card is a mix-up, and never a typo, whether it's asked alone or side by side.
- Spacing and invisible characters in an answer never count, including Persian's non-joiner.
- In an answer, the ligatures U+FB00 to U+FB06 count as their letters, U+2010 and U+2011 as `-`, and
  `’` as `'`, so none of them tells two cards apart. A card is still shown as it was written.
- Capitals and a sentence's punctuation count only where they tell two cards apart, as with `Essen`
  and `essen`. That goes for other scripts too, but not for the Turkish capitals `İ` and `I`.
- Quotes, hyphens and brackets that make no part count as letters, and `ß` and `œ` as two.
- Between two words, `…` or two or more dots count as a space, so `ne pas` is right for `ne...pas`.
  A single dot doesn't, so `zB` is right for `z.B.`.

### Typos

A slip is a letter that's added, dropped, replaced or swapped with its neighbor. These rules have a
few exceptions for answers with parts in brackets, which are under Limits.

- A word of four to eight letters may have one slip, and a longer one two. A wrong accent is a typo.
- A misspelling that's as near to another card's word is a miss, unless the asked card has that word
  too. If it's nearer, it's a mix-up, which names the nearest card.
- A slip in a word of up to three letters is a miss, even in a long phrase, as in
  `la pomme d terre`. That's only seen if you typed as many words as the answer has, so
  `la pomme dterre` is a typo with two slips.

### Articles

An article is a first word of up to three letters, or one of `l'`, `un'`, `eine`, `einen`, `einem`,
`einer`, `eines`, `unos` and `unas`. Nothing else is, and it counts only at the start of an answer.

A wrong, missing or added article is a miss, however long the word is, and also when the word has a
slip of its own. That rule and its proof leave out an article that you type in brackets.

- **Proved.** The right word with a wrong, missing or added article is never "Just a typo", and
  "Mind the accent" needs every letter to be right. If the word has a slip too, a typo still has to
  begin with the letters of the answer's article, or differ only in its spaces.
- The article's letters don't count toward the word's length.
- Leaving out only the space or apostrophe after it is a typo, unless another card is as near.
- A letter in place of the space is a miss if it makes something that counts as an article, as in
  `lascasa` for `la casa` or `eineMann` for `ein Mann`. Otherwise it's a typo, as `uneepomme` and
  `dieaKirche` are. A space in place of the apostrophe is a miss, as in `un amica` for `un'amica`.
- For `el amigo / la amiga`, `la amigo` has the wrong article, and isn't a typo of `la amiga`.

### Parts in brackets

A part is a pair of round brackets in an answer or a synonym, with what's between them, as in
`acordarse (de)` or `lavar(se)`. Brackets in a prompt, and other kinds of bracket, make no part. An
answer also has no parts if its brackets are unmatched or nested, are more than three pairs, or leave
nothing outside but a sentence's punctuation.

Each part, even an article, may be left out, or typed with or without its brackets, whatever you do
with the others. Each such *form* gets the verdict and the wait of the answer as written, and no
other text counts as a form.

- **Proved.** If the rest is typed as written, with its capitals and punctuation, a form is never
  marked down, whatever the other cards are. It earns a right answer's wait, and is "Right" for the
  main answer.
- **Proved.** A card with no round brackets in its answers has no other forms, and the rule below for
  another word in a part's place never applies to it.
- A deck without brackets is judged just as it was before there were parts.
- No space is added, so `lavar(se)` gives `lavar` and `lavarse`. None need stay beside punctuation,
  so `¿qué tal (estás)?` gives `¿qué tal?`.
- Slips and accents are judged against the forms. But another word of up to three letters in a
  part's place is a miss, as `acordarse a` is. It has to stand as a word, so `lavarme` is a typo.
- A form counts as its card's answer everywhere. On another card it's a mix-up, unless that card has
  it too, and pasting it again adds no synonym.
- Slashes and semicolons are read as if the parts weren't there, though the spaces beside them still
  are. So none inside a part divides answers, and `cansado/a (adj.)` is `cansado (adj.)` or
  `cansado/a (adj.)`.
- A mix-up marks the letters that it would without the parts, in the feedback and under **Mix-ups**.
  Parts are only marked if the two words are the same outside them.
- Only the answer as written is saved and listed, so older cards and backups have their forms too.
  After a slip, the feedback also shows the form that you were nearest to.

### Practicing

The accent keys are a Tab away, or a Shift+Tab from the first word of a pair. A half-typed answer
outlasts midnight.

- **Proved.** While a card is planned for today, there's always a next question.
- That question is one of today's cards. **Checked.** It never asks one card twice.

**Show me** gives up on a single card, whatever you've typed. Side by side, it gives up on an empty
field and judges the other. With text in both, a right answer or a synonym counts as it would under
**Check**, with the same wait, and anything else is "Here it is".

- **Proved.** Giving up on one word of a pair never marks down a right answer for the other.

Synonyms come from your list or from you, since there's no dictionary. If the page doesn't know
yours, press **My answer is right too**, and it will from then on.

- **Proved.** That makes your answer right, adds it to the asked card alone, and loses no card. The
  other answer of a pair is judged again, under the proved rules for right answers and for misses.
- It leaves no other trace of the miss, such as a confused pair.
- If another card already has the synonym, it's saved with that card's capitals and punctuation. So
  answers that were right stay right, unless the synonym has a part (see Limits).
- **Checked.** It's refused if another tab has changed the deck since the answer.

### Words that you confuse

- **Proved.** A mix-up puts its two words *apart*. While they are, they're never planned for one day,
  and neither is planned for today once the other is recorded as answered today. The exception is a
  word that has to be retried, so if both are missed on one day, both come back that day.
- They stay apart until each has been recalled at the first try, and are then asked side by side, on
  one day. Two wins in a row untangle them, and a mix-up side by side parts them again.

### Waits and misses

Waits grow as 1, 3, 8, 21 and 53 days, up to a year. A typo earns half the wait, and a miss starts
again. Risk is an estimate from how long a word was expected to last, and isn't fitted to you.

- **Proved.** A missed card returns sooner than it would have if answered correctly. A miss is
  planned for the same day, even if the day's time is used up, and a right answer for a later one.
- Once you've retried it rightly, it's an ordinary review, which may have to wait (see Limits).
- **Proved.** A miss that you walk away from picks its day before any card that wasn't missed.
- Such a miss gets your next day. It can still wait for other such misses, if they fill the day or
  one is confused with it.
- **Proved.** A typo is *due* sooner than a right answer. Leaving aside lessons and rounds side by
  side, it also picks its day at least as early, whichever days you have off.
- The two are often *planned* for the same day, and a typo is never planned later.

### Time and days off

Time isn't measured. A review is reckoned at 20 seconds and a new word at a minute, with their
retries. A day ends at your midnight, which an open page notices within 20 seconds.

- **Proved.** A day off makes nothing overdue. A card is overdue just when a day with minutes has
  ended, on or after its due day. Until then it's counted as a review, and picks its day ahead of
  the pile.
- So a card that falls due on a day off is on time through your next day with minutes. After that
  it's overdue, whether you skipped that day or it was full, and **Days late** counts from it.
- This goes by your weekly minutes as they're set now, and not by **I have 5 more minutes**. Waits,
  due days and risk take no notice of days off.
- Days off don't make a typo, or a miss that you haven't retried, come back later than a right answer
  would have. There's one exception: if you walk away from two misses that are confused with each
  other, they still get different days, so the second waits for another evening.

### The plan

Cards pick their days in this order: misses, confused words, reviews that are on time, the words of
near lessons, the overdue pile by risk, and then new words. Room is kept for cards that will come
back while the pile is cleared.

A typo is *recent*, and stays ahead of the pile, for twice its wait and a day, and then through any
days off to your next day with minutes. By then a right answer would have been overdue too. It's
still called overdue from its own due day.

- **Proved.** The plan has every card exactly once, unchanged, and none in the past. None is planned
  before it's due, except to be asked side by side. The calendar's lists have each card exactly once
  too, on its planned day, alone or in a pair.
- **Proved.** No day after today is planned more cards than its minutes allow.
- **Proved.** In the pile, a riskier card never gets a later day, and a card only waits for days that
  are full, counting the room that's kept. The pile doesn't include misses that were never retried,
  words that are still confused or recent typos. Words that a near lesson places are out of the
  order by risk, but also only wait for full days.
- **Proved.** The ranking has just the plan's overdue cards, in order of their estimated risk.
- The catch-up day is an estimate. Right answers clear the pile by that day in a few example decks
  with no mixed-up words. In others it took an evening or two longer, or more (see Limits).

### Lessons

A lesson is a class date and its words, and a word can be in several. Every pair that's read from a
list joins its date's lesson, even one that's already there. The date stays in its field for as long
as lines are left in the box, so a line that you mend joins the same lesson.

**Words** shows each word's dates and filters by one, and puts selected words in a lesson or takes
them out of all. **Calendar** marks class dates, and moves or removes the chosen one. Moving onto
another lesson joins them.

- **Proved.** A new date is accepted just when it's 1 to 365 days after the day shown.
- **Proved.** Making, moving or removing a lesson changes nothing but the lessons, so no card or
  progress is lost. A deleted word leaves its lessons, a lesson with no words goes, and answers and
  corrections leave lessons alone.

A lesson is *near* when its class is 1 to 7 days away. Its overdue words, by risk, and then its new
words, oldest first, each take the first day with room before the class. The soonest class goes
first. The tests compare this with a slow model.

- **Proved.** A lesson never changes the planned day of a miss, a word that's kept apart, a round
  side by side, a review that's on time or a recent typo. A word only gets a special place from a
  near lesson that it's in, and then before that class.
- A word that finds no room gets no special place from that lesson, but may from another that it's
  in. A confused word that's only waiting for its round is planned like any other.
- A later lesson only puts its new words ahead of other new words, soonest class first. From its
  class date on, a lesson changes no plan.

A word is *ready* if you've met it, it awaits no retry, and left alone it wouldn't be overdue on the
class date. It *won't fit* if it's neither ready nor planned before that date.

- **Proved.** A lesson is only said to fit if each of its words is ready or planned before the class.
  Otherwise just the words that won't fit are named. One or the other is said exactly when the lesson
  is near and not all its words are ready, and the count of ready words is right.
- The minutes that would fit them are added to each day that has some, so days off stay off. The
  number is enough, and one fewer isn't. It's given even if it would take a day past the 60 minutes
  that can be set, and the page then says so. If no number would do, it says that.
- If lessons put off the catch-up day, **Today** also gives the day without them.

### Correcting, deleting and saving

- **Proved.** Only deleting takes a card out of a deck, and pasting takes no word away. Deleting and
  correcting touch only the chosen card, and only if its words haven't changed since it was chosen.
  Only answers change a card's progress, and they never change its words.
- **Proved.** If **You type** is saved as it was shown, the card keeps exactly the answers it had.
- So a prompt can be corrected alone, whatever the answers are. Once you change **You type**, the
  whole field is read again, and the card keeps its progress.
- **Proved** of the whole page, on Stet's experimental model of pages. Deleting words, replacing them
  with a backup and clearing the sample each come only after a yes in a dialog.
- Nothing else on the page replaces your words. You're told if storage is full or unreadable.
- **Proved.** A saved deck or a backup reads back as the same deck.
- **Restore a backup** accepts it, and older decks and backups open with no lessons.
- **Checked.** A saved deck or a backup is refused if two cards share an id, a word is confused with
  itself, a wait, a day or the next id is out of range, no day has any minutes, or a lesson is empty.
  A backup is also refused if a lesson has a word that isn't in it.

### The sample

The sample can skip ahead a day at a time. It ends with **Use my own words**, or when you delete its
last word. Either brings back the real date and ten minutes a day. While any word is left, even one
of yours, it's the sample.

- **Checked.** Clearing the sample does nothing if another tab has put your own words in its place.

## Limits

### Lines that are misread

Only the preview shows these, so look at it before you add a list.

- `5:30, las cinco y media` is divided at its colon, and `to think, pensar (en; de); creer` at its
  last semicolon. `dog => perro` has the answer `> perro`.
- `car = coche, carro` has one answer. A third column becomes a synonym, so `noun` is accepted for a
  row of `dog`, `perro` and `noun`.
- An ordinal is taken for the line's number, so `1. Stock` and `2. Stock` become one card, "Stock".
- Prompts are compared letter for letter. `Dog` and `dog` make two cards, and so do `it's` and
  `it’s`, or prompts that differ by an invisible character. The answer to one is then a mix-up on
  the other.
- `usted/tú`, `heureux/euse`, `sí/por supuesto` and `marchar(se)/ir(se)` are misread. `roja` isn't
  worked out from `rojo/a`, nor `la profesora` from `el/la profesor/a`. Write such answers in full
  with spaces, as `heureux / heureuse`.
- The slash in `km/h` divides, unless that comes from **My answer is right too**. Even then it
  becomes `km` and `h` once you change any answer under **You type**.
- `pensar (en/de)` doesn't give `pensar en`, and `(el/la) estudiante` doesn't give `el estudiante`.
  Write each out, as in `pensar (en) / pensar (de)`.
- The space before a part counts as a space beside the slash after it. So `cansado (m.)/a (f.)`
  accepts `a`, and `el (m.)/la (f.) estudiante` accepts `el`.

### Verdicts that are too kind

- `acostarse de` is a typo for `acordarse (de)`, even beside a card `acostarse`.
- `une ami` is "Right" for `un(e) ami(e)`, since each part is chosen by itself.
- `(unos) gafas` is a typo for `(unas) gafas`, and `warten aufs` for `warten (auf)`.
- Another word in a part's place is a typo if it's joined on, as `zumachen` is for `(auf)machen`.
- Punctuation in a number doesn't count, so `15` is "Right" for `1,5`.

### Verdicts that are too harsh

- `iyi günler` is "Mind the accent" for `İyi günler`, and so is `ışık` for `Işık`.
- Marks that only a textbook writes have to be typed, as in `молоко́` and `كِتَاب`. The accent keys are
  for Latin letters only.
- A wrong accent can be a miss if another card has the same part, as `el (pron.)` is for
  `él (pron.)` beside `tú (pron.)`.
- If one card has `Hola` and another `hola`, each spelling is a mix-up on the other card. That goes
  for forms and for punctuation too, so beside a card `gracias`, that word is a mix-up for
  `gracias, (señor)`.
- **My answer is right too** can spoil another card. A synonym with a part is respelled to agree with
  one word of the deck, so it can still clash with a second. Beside `Guten Tag` and `Tag!`, adding
  `(guten) tag` to a third card makes `Tag` a mix-up for `Tag!`.

### The plan

- The catch-up day keeps no room for rounds side by side that aren't booked yet, or for a lesson
  that isn't near yet. Even with every answer right, it slipped by 3 days with six confused pairs,
  and by 8 with a lesson nine days off.
- A miss that you've retried can then wait longer than a right answer would have, if it becomes
  overdue or is kept apart. With one evening a week, a mixed-up word waited 14 days, and not 7.
- A word that's kept apart can be called overdue though you skipped nothing. It may also say "Due
  again tomorrow", and not be asked then.
- "The rest fit" means that each word is planned before the class. One that you miss, or that falls
  due again before the class, needs more room, so the page may change its mind as you answer.
- **Calendar** starts at this week, so an older lesson can't be moved or removed there. Its date
  stays under **Words** until its words are deleted or taken out of their lessons.

### Cards from an older page

These stay as they were read until you change **You type** under **Words**.

- `estudiante (m/f)` was saved as `estudiante (m` and `f)`, and `cansado/a (adj.)` as `cansado` and
  `a (adj.)`, which now accepts `a`.
- `el/la profesor/a` kept `la profesor`.

### The browser

- The backup is your safeguard. A browser that's killed can lose the last minute's changes.
- Of two tabs that save at nearly the same time, one may lose its change. With 3,000 cards that each
  have a part, that happened up to 0.3 seconds apart.
- For up to 20 seconds after the clock jumps, as when a laptop wakes, answers go to the old day. If
  travel takes you back to the day before a mix-up, a right answer doesn't count as recalled.
- On a phone, **My answer is right too** can appear just where **Check** was, so a slow double tap
  saves a wrong answer as a synonym.
- A slip or a miss is compared with every form in the deck. With 3,000 cards that takes about 0.1
  seconds, or 0.4 if they all have a part, and up to 3.5 if they all have three.
- Pasting 20,000 lines takes up to about 3 seconds, and a key in that box then takes 12 to 15.

## The code

    stet test                 # runs the tests
    stet prove                # proves the claims
    stet release              # writes the site to site/dist
    slow/plant_mistakes.py    # sees that the checks still notice a mistake

A host has to serve index.html for addresses such as /calendar. The script plants each mistake of
slow/mistakes.txt in a copy of the project, which takes about fifteen minutes.

site/src/store.stet saves the deck, and site/src/screens draws it. site/src/rules has the rules, with
no vars or views. Start with the first file of a row.

| To change | Read |
|-|-|
| how a list is read | word_list, slashes, cutting |
| what's right | right_answers, brackets, spelling |
| what a wrong answer is called | judge, nearness, slips, articles |
| which letters are marked | marks |
| what an answer or an edit does | deck, attempt, memory, mix_ups, changes |
| which day a card gets | plan, priority, timetable |
| how a lesson stands | outlook, lessons |

Tests are in files named for their subjects. They share the decks in rules/fixtures.tests, the
helpers for verdicts in rules/judging.tests, and the page's steps in screens/steps.tests.

The page uses Stet's look, data table, dialogs, toasts, file button and icons. It leaves out
extra/diff_view, which compares documents and not the letters of a word; tabs, since each screen has
an address; shortcuts, since Enter is the only key; and tooltips, since a day's details have a panel
that works on a phone too. The calendar is a grid of buttons, with no rows for a data table to sort.
