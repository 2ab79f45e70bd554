# Vocabulary Without the Backlog

Vocabulary cards with typed answers. The page tells a typo from a synonym and from another card's
word, and after a holiday it spreads the overdue pile over the minutes that you really have. It runs
in the browser, with no server, and keeps your words there.

It's written in Stet, whose pages are experimental. This one has been tried only in Chromium.

    stet run --watch    # serves the page, and prints its address
    stet test           # runs the tests
    stet prove          # proves the claims
    stet release        # writes the site to site/dist

A host has to serve index.html for addresses such as /calendar.

## Using it

1. Paste word pairs, such as `the car = el coche / el carro`, and set your minutes. Each weekday can
   have its own. Or press **Try a sample class**, which can also skip ahead a day at a time.
2. Press **Start**, and type each translation. If the page doesn't know your synonym, press
   **My answer is right too**, and it will from then on. The accent keys are a Tab away, or a
   Shift+Tab from the first word of a pair.
3. **Calendar** has the catch-up plan and the overdue cards in order of risk. **Mix-ups** has the
   words that you confuse. **Words** lets you correct and delete cards, and save a backup.
4. Give a list a **Class date** as you paste it, and its words become a lesson. **Today** then says
   whether they'll be ready in time.

## Lessons

A lesson is a class date and its words, and a word can be in several. A new date has to be 1 to 365
days after the day shown.

- **Making one.** Every pair that's read from a list joins its date's lesson, even one that's already
  there. The date stays in its field for as long as lines are left in the box, so a line that you
  mend joins the same lesson. **Words** shows each word's dates and filters by one, and puts
  selected words in a lesson or takes them out of all. **Calendar** marks class dates, and moves or
  removes the chosen one. Moving onto another lesson joins them, and a lesson with no words goes.
- **A lesson is near** when its class is 1 to 7 days away. Its overdue words, by risk, and then its
  new words, oldest first, each take the first day with room before the class. They pick after the
  reviews that are on time and ahead of the pile, and the soonest class goes first. A word that
  finds no room gets no special place from that lesson, but may from another that it's in.
  - Misses, words that are kept apart, rounds side by side and recent typos keep their places. A
    confused word that's only waiting for its round is planned like any other.
  - A later lesson only puts its new words ahead of other new words, soonest class first. From its
    class date on, a lesson changes no plan.
- **A word is ready** if you've met it, it awaits no retry, and left alone it wouldn't be overdue on
  the class date. It **won't fit** if it's neither ready nor planned before that date.
- **The minutes that would fit them** are added to each day that has some, so days off stay off. The
  number is enough, and one fewer isn't. It's given even if it would take a day past the 60 minutes
  that can be set, and the page then says so. If no number would do, it says that.

## Parts in brackets

A part is a pair of round brackets in an answer or a synonym, with what's between them, as in
`acordarse (de)` or `lavar(se)`. Brackets in a prompt, and other kinds of bracket, make no part.

- **Each part may be left out,** or typed with or without its brackets, whatever you do with the
  others. Each such *form* gets the verdict and the wait of the answer as written. No space is added,
  so `lavar(se)` gives `lavar` and `lavarse`, and none need stay beside punctuation, so
  `¿qué tal (estás)?` gives `¿qué tal?`.
- **An answer has no parts** if its brackets are unmatched or nested, are more than three pairs, or
  leave nothing outside but a sentence's punctuation. They then count as letters.
- **Slips and accents** are judged against the forms. But another word of up to three letters in a
  part's place is a miss, as `acordarse a` is. It has to stand as a word, so `lavarme` is a typo.
- **A form counts as its card's answer** everywhere. On another card it's a mix-up, unless that card
  has it too, and pasting it again adds no synonym.
- **Slashes and semicolons** are read as if the parts weren't there, so none inside a part divides
  answers. `cansado/a (adj.)` is `cansado (adj.)` or `cansado/a (adj.)`. The limit is that
  `pensar (en/de)` doesn't give `pensar en`. Write `pensar (en) / pensar (de)` for that.
- **A mix-up marks the letters that it would without the parts,** in the feedback and under
  **Mix-ups**. Parts are only marked if the two words are the same outside them.
- **Only the answer as written** is saved and listed, so older cards and backups have their forms
  too. After a slip, the feedback also shows the form that you were nearest to.

## The rules that it keeps

### Proved

These are proved of the code in site/src/rules, for every call that returns. The first three are
the brief's. They share three gaps, which are only tested:

- **The screens and storage.** That covers what's drawn, and that the screens give the rules the
  right words, plan and day.
- **Reading a pasted list or a corrected answer.** The proofs start from the answers that were saved.
- **Which spellings count as the same.** That covers spacing, invisible characters, a character's
  shape, capitals, punctuation, dots between words and accents.

The rules are:

- **An answer that exactly matches a different card is never forgiven as a typo,** alone or side by
  side. It's a mix-up, unless it's one of the asked card's own answers too, which are always
  accepted.
- **A missed card returns sooner than it would have if answered correctly.** A miss is planned for
  the same day, even if the day's time is used up, and a right answer for a later one.
  - Once you've retried it rightly, it's an ordinary review. If that becomes overdue, it can wait
    longer than a right answer would have.
  - A miss that you walk away from picks its day before any card that wasn't missed. That it gets
    your next day is only tested. It can still wait for other such misses, if they fill the day or
    one is confused with it.
  - A typo is *due* sooner than a right answer. Leaving aside lessons and rounds side by side, it
    also picks its day at least as early, whichever days you have off. The two are often *planned*
    for the same day, and that a typo is never planned later is only tested.
- **Spreading a backlog never drops or duplicates a card.** The plan has every card exactly once,
  unchanged, and none in the past. None is planned before it's due, except to be asked side by side.
  The calendar's lists have each card exactly once too, on its planned day, alone or in a pair.
- **A day off makes nothing overdue.** A card is overdue just when a day with minutes has ended, on
  or after its due day. Until then it's counted as a review, and picks its day ahead of the pile.
  The count of days late is only tested.
- **My answer is right too** makes that answer right, adds it to the asked card alone, and loses no
  card. The other answer of a pair is judged again, under the first two rules.
  - Only tested: that it leaves no other trace of the miss, such as a confused pair, and that answers
    which were right stay right. Limits has an exception to that.
- **Giving up on one word of a pair never marks down a right answer for the other.** That it gets
  the same wait as under **Check**, and that no other answer counts, is only tested.
- **A saved deck or a backup reads back as the same deck.** That **Restore a backup** then accepts
  it is only tested.
- **Only deleting takes a card out of a deck,** and pasting takes no word away. Deleting and
  correcting touch only the chosen card, and only if its words haven't changed since it was chosen.
  Only answers change a card's progress, and they never change its words.
- **Correcting only a prompt never changes a card's answers.** If **You type** is saved as it was
  shown, the card keeps exactly the answers that it had. That the correction is then accepted is
  only tested.
- **Leaving out a part, or typing it without its brackets, is never marked down,** whatever you do
  with the other parts. It earns a right answer's wait, and is "Right" for the main answer. If the
  rest is typed as written, with its capitals and punctuation, no other card can change that.
  - Only tested: which answers have no parts, that no other text counts as a form, closing a gap
    beside punctuation, and another word in a part's place.
- **A card with no round brackets in its answers has no other forms,** and the rule for another word
  in a part's place never applies to it. That such a deck is judged just as it was before there were
  parts is only tested.
- **A wrong or missing article isn't a typo.** The right word with a wrong, missing or added article
  is never "Just a typo", and "Mind the accent" needs every letter to be right. If the word has a
  slip too, a typo still has to begin with the right article, or differ only in its spaces. An
  article in brackets may be left out.
  - The proof doesn't cover an article that you type in brackets, and `(unos) gafas` does pass as a
    typo of `(unas) gafas`.
  - Only tested: an added article before a word that has a slip, and a wrong or missing article
    that leaves the first letters right, as in `lascasa` for `la casa`.
- **Confused words get different days.** A mix-up puts its two words apart. While they're apart,
  they're never planned for one day, and neither is planned for today once the other has been
  answered today. The exception is a word that has to be retried, which always comes back today.
  - Only tested: keeping track of which words were answered today, when a pair stops being apart,
    and that a mix-up side by side parts it again.
- **A riskier overdue card never gets a later day,** and only waits for days that are full. A full
  day includes the room kept for likely repeats, and how much is kept is only tested.
  - This leaves out misses that were never retried, words that are still confused and recent typos.
  - Words that a near lesson places are out of the order by risk, but also only wait for full days.
- **A lesson is only said to fit if each of its words is ready or planned before the class.**
  Otherwise just the words that won't fit are named. One or the other is said exactly when the lesson
  is near and not all its words are ready, and the count of ready words is right.
  - Only tested: the minutes that would fit them, and the catch-up day without lessons.
- **A lesson never changes the planned day** of a miss, a word that's kept apart, a round side by
  side, a review that's on time or a recent typo. A word only gets a special place from a near lesson
  that it's in, and then before that class.
  - Only tested, against a slow model: that lessons do place their words, in the right order, and
    what later lessons do.
- **Making, moving or removing a lesson changes nothing but the lessons,** so no card or progress is
  lost. No lesson is empty, a deleted word leaves its lessons, and answers and corrections leave them
  alone. A date is accepted just when it's 1 to 365 days ahead. Which words a pasted list puts in its
  lesson is only tested.
- The ranking has just the plan's overdue cards, in order of their estimated risk.
- No day after today is planned more cards than its minutes allow. While a card is planned for
  today, there's always a next question. That it's one of today's cards is only tested.

One rule is proved of the whole page, on Stet's experimental model of pages. Deleting words,
replacing them with a backup and clearing the sample each come only after a yes in a dialog. That
nothing else on the page replaces your words is only tested.

### Checked as it runs

- A saved deck or a backup is refused if two cards share an id, a word is confused with itself, a
  wait, a day or the next id is out of range, no day has any minutes, or a lesson is empty. A
  backup is also refused if a lesson has a word that isn't in it.
- **My answer is right too** is refused if another tab has changed the deck since the answer.
- Clearing the sample does nothing if another tab has put your own words in its place.
- A question never asks one card twice.

### Only tested

Beside what's named above:

- What counts as a typo, and which card a mix-up names.
- That confused words are later asked side by side, on one day, and are untangled in the end.
- The formulas for risk and for waits, and the order of a day's questions.
- What a card costs in time, which weekday a date is, and what's left of today's minutes.
- That right answers clear the pile by the day that the calendar gave, in a few example decks with
  no mixed-up words. In others it took an evening or two longer.
- That the sign that divides a pasted pair, and the spaces around it, never change which answers a
  slash gives. Quotes are another matter, and are only removed as in CSV, beside a bare comma.
- That a bullet in front of a pair never changes the card that it makes, and that no sign between
  matched brackets divides one.
- Reading pasted lists, storage that's full or unreadable, two tabs at once, and all that the
  screens show.
- That the sample ends once it has no words.
- That older decks and backups open with no lessons, and that a past lesson changes no plan.
- That a half-typed list outlasts its tab, and a half-typed answer outlasts midnight.

To see that these checks still notice a mistake, run slow/plant_mistakes.py. It plants each one in
slow/mistakes.txt in a copy of the project, which takes about fifteen minutes.

## What the brief left open

- **Typos.** A word of four to eight letters may have one slip, and a longer one two. A wrong accent
  is a typo. A misspelling that's as near to another card's word is a miss, unless the asked card has
  that word too. A mix-up names the nearest card.
  - Capitals and a sentence's punctuation, in any script, count only where they tell two cards
    apart. So `15` passes for `1,5`. Quotes, hyphens and brackets that make no part count as
    letters, and `ß` and `œ` as two. Invisible characters in an answer never count, including
    Persian's non-joiner.
  - In an answer, the ligatures U+FB00 to U+FB06 count as their letters, U+2010 and U+2011 as `-`,
    and `’` as `'`, so none of them tells two cards apart. A card is still shown as it was written.
  - Between two words, `…` or two or more dots count as a space, so `ne pas` is right for `ne...pas`.
    A single dot doesn't, so `zB` is right for `z.B.`.
  - A slip in any word of up to three letters is a miss, even in a long phrase, as in
    `la pomme d terre`. That's only seen if you typed as many words as the answer has, so
    `la pomme dterre` is a typo with two slips.
- **Articles.** A wrong, missing or added article is a miss, however long the word is, and also when
  the word has a slip of its own. An article is a first word of up to three letters, or one of `l'`,
  `un'`, `eine`, `einen`, `einem`, `einer`, `eines`, `unos` and `unas`. That list is the limit, and
  counts only at the start of an answer.
  - The article's letters don't count toward the word's length.
  - Leaving out only the space or apostrophe after it is a typo, unless another card is as near.
  - A letter in place of the space is a miss if it makes something that counts as an article, as in
    `lascasa` for `la casa` or `eineMann` for `ein Mann`. Otherwise it's a typo, as `uneepomme` and
    `dieaKirche` are. A space in place of the apostrophe is a miss, as in `un amica` for `un'amica`.
  - For `el amigo / la amiga`, `la amigo` has the wrong article, and isn't a typo of `la amiga`.
- **Show me** gives up on a single card, whatever you've typed. Side by side, it gives up on an empty
  field and judges the other. With text in both, a right answer or a synonym counts as it would under
  **Check**, and anything else is "Here it is".
- **Synonyms** come from your list or from you, since there's no dictionary. Two pasted lines with
  the same prompt become one card, so give "to be" a hint if it should be two. If another card
  already has the synonym that you add, it's saved with that card's capitals and punctuation.
- **Pasted lines** may have a bullet or a number. A tab divides the pair, unless it follows one of
  those, or is beside a sign that stands by itself. A tab at either end is ignored, so a row that
  has only `yes, please` is divided at its comma. The preview shows what was read.
  - A bullet is one of `- * • ● ○ ◦ · ▪ ■ – —` or a private-use character, and a number is written as
    `1.`, `1)`, `(1)` or `a)`. Each needs a space or a tab after it. `o` and a bare number count too,
    but only before a tab, in a line that has `=`. That list is the limit.
  - What follows is read as it would be alone, so `• 1. Stock = first floor` loses its `1.` too. But
    if the sign that divides the line comes next, as in `– = el guion`, the bullet is the word. A
    hyphen there may be taken for a second bullet.
  - No sign between matched round brackets divides a pair, on either side, even if they make no
    part. A tab still does. So `gehen (ging - gegangen)` isn't a pair, and stays in the box.
- **Slashes** divide whole answers, in a pasted list and in a corrected card, whichever sign divides
  the pair. There are two exceptions, both only for a slash with no space beside it.
  - Two articles that begin an answer each go with all that follows. So `el/la estudiante` is
    `el estudiante` or `la estudiante`.
  - One or two letters that end an answer, after a word of three or more, are an ending, even with
    punctuation after them. For `rojo/a`, `rojo` is right and `rojo/a` is accepted, but `a` isn't.

  An answer that has both gives only the first article with the word, and the whole as written. So
  `el/la profesor/a` gives `el profesor`, but not `la profesor`.

  The limit is that `usted/tú` and `heureux/euse` are misread, and `roja` isn't worked out, nor is
  `la profesora` from `el/la profesor/a`. Write those in full with spaces, as `heureux / heureuse`.
  The slash in `km/h` divides too, unless that comes from **My answer is right too**. A card keeps
  its answers until you change **You type** under **Words**. The whole field is then read again, so
  a `km/h` in it becomes `km` and `h`, even if you changed another answer. Its progress is kept.
- **The sample** ends with **Use my own words**, or when you delete its last word. Either brings back
  the real date and ten minutes a day. While any word is left, even one of yours, it's the sample.
- **Waits** grow as 1, 3, 8, 21 and 53 days, up to a year. A typo earns half the wait, and a miss
  starts again. Risk is an estimate from how long a word was expected to last, and isn't fitted to you.
- **Time** isn't measured. A review is reckoned at 20 seconds and a new word at a minute, with their
  retries. A day ends at your midnight.
- **Days off.** A card that falls due on a day with no minutes is on time through your next day that
  has some. After that it's overdue, whether you skipped that day or it was full, and **Days late**
  counts from it. This goes by your weekly minutes as they're set now, and not by **I have 5 more
  minutes**. Waits, due days and risk take no notice of days off.
  - Days off don't make a miss or a typo come back later than a right answer would have, with one
    exception. If you walk away from two misses that are confused with each other, they still get
    different days, so the second waits for another evening.
- **Who gets a day first:** misses, confused words, reviews that are on time, the words of near
  lessons, the overdue pile by risk, and then new words. Room is kept for cards that will come back
  while the pile is cleared.
  A typo is recent, and stays ahead of the pile, for twice its wait and a day, and then through any
  days off to your next day with minutes. By then a right answer would have been overdue too. It's
  still called overdue from its own due day, by the rule above.
- **Apart** means on different days, until each word has been recalled at the first try. If both are
  missed on one day, both still come back that day. Two wins in a row side by side untangle them.

## Limits

- **The catch-up day is an estimate,** as the calendar says. It keeps no room for rounds side by side
  that aren't booked yet, so it can slip by several days even if every answer is right.
- **A lesson that isn't near yet may put off the catch-up day later.** Its words only go ahead of
  the pile from seven days before its class, and until then the calendar keeps no room for that.
- **"The rest fit" means that each word is planned before the class.** One that you miss, or that
  falls due again before the class, needs more room, so the page may change its mind as you answer.
- **Calendar starts at this week,** so an older lesson can't be moved or removed there. Its date
  stays under **Words** until its words are deleted or taken out of their lessons.
- **A capital tells two cards apart,** as with `Essen` and `essen`. So if one card has `Hola` and
  another `hola`, each spelling is a mix-up on the other card.
  - That goes for forms too. A synonym with a part that you add by **My answer is right too** is
    respelled to agree with one word of the deck, so it can still clash with a second.
- **Prompts are compared letter for letter,** so `it's` and `it’s` make two cards.
- **A card that was divided inside its brackets stays divided.** An older page saved
  `estudiante (m/f)` as `estudiante (m` and `f)`, and `cansado/a (adj.)` as `cansado` and `a (adj.)`,
  which now accepts `a`. Correct **You type** under **Words**, and the card keeps its progress.
- **A card that an older page read from `el/la profesor/a` keeps `la profesor`,** until you correct
  **You type**.
- **A slip or a miss is compared with every form in the deck.** With 3,000 cards that takes about
  0.1 seconds, or 0.4 if they all have a part, and 3.5 if they all have three.
- **The backup is your safeguard.** A browser that's killed can lose the last minute's changes, and
  of two tabs that save within a few milliseconds, one may lose its change.

## The code

site/src/rules has the rules, with no vars or views. Start with judge.stet, memory.stet and
plan.stet. changes.stet says what an answer or an edit may do to the cards, outlook.stet how a lesson
stands, and brackets.stet what forms an answer has. site/src/store.stet saves the deck, and
site/src/screens draws it.

The page uses Stet's look, data table, dialogs, toasts, file button and icons. It leaves out
extra/diff_view, which compares documents and not the letters of a word; tabs, since each screen has
an address; shortcuts, since Enter is the only key; and tooltips, since a day's details have a panel
that works on a phone too. The calendar is a grid of buttons, with no rows for a data table to sort.
