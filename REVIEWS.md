# Reviews

## January 8, 2027, at 885aeb2

Six bugs, all in reading a list or judging an answer. None loses a saved card or crashes the page.

### What I tried

- About 250 lines and answers by hand, mostly with parts in brackets, and 16,000 random ones of
  brackets, slashes and odd characters. Nothing panicked, and every form was accepted.
- Forty random terms of 260 days, with days off, skipped days, mix-ups, typos and lessons. No card
  was dropped or doubled, every pair was untangled in the end, the extra minutes offered for a lesson
  were enough, and each evening's backup read back.
- On the page: full storage, restoring over other words, deleting with a filter on, correcting a
  selected word, overruling after midnight, a half-typed date and a killed browser.
- 3,000 cards in Chromium. Pasting, adding and deleting them all took 0.6 seconds or less. A miss took
  0.4 with one part on every card, and 2.8 with three, much as README.md says.

### Bugs, worst first

Each was seen on the page, by pasting the lines into an empty deck, pressing **Start** and answering
the first card.

1. **A sign inside an answer's part cuts the pasted pair in two.** Paste
   `to go – gehen (ging - gegangen)` and type `gehen`.
   - Right: the prompt is "to go" and `gehen` is "Right". The hint says that a dash divides a pair and
     that a part is optional, and the ticket says that leaving one out is never marked down.
   - Seen: the prompt is "to go – gehen (ging", which gives the word away, the answer is `gegangen)`,
     and `gehen` is "Not this time". The preview shows this, but with no warning.
   - `hand, la mano (pl.: manos)` and `house: das Haus (–er)` go the same way. With **Swap**, so do
     `das Haus (–er) – house` and `gehen (ging, gegangen), to go`.
   - `to think, pensar (en; de); creer` gets the prompt "to think, pensar (en" and the answers `de)`
     and `creer`. README.md says that no semicolon inside a part divides a pasted pair.
2. **A right answer is marked down for a character that looks just like the one that she typed.**
   Such characters come with lists that are copied from a PDF or a word processor.
   - Paste `the building = el ediﬁcio`, with the ligature U+FB01, and type `el edificio`. Or paste
     `perhaps = peut‑être`, with the non-breaking hyphen U+2011, and type `peut-être`.
   - Right: "Right", and due in 3 days, since every letter and accent is right.
   - Seen: "Mind the accent", and due tomorrow. `edificio` has no accent. After a miss, five right
     retries of it in a row each got "Mind the accent" and "Comes back today".
   - Paste `please = s’il vous plaît` and `if you please = s'il vous plaît`, and type
     `s'il vous plaît`. It should be "Right", as it is with the first card alone. It's "That's another
     card", and the two are put apart. Only the apostrophe's shape differs.
3. **An accent slip becomes a miss if another card has the same part.** Paste `he = él (pron.)` and
   `you = tú (pron.)`, and type `el (pron.)`.
   - Right: "Mind the accent", as it is with the first card alone. It's no nearer to `tú`.
   - Seen: "Not this time", and it comes back today. So is `dár a` for `dar (a)`, beside `ir (a)`.
4. **A wrong article in brackets is forgiven as a typo.** Paste `glasses = (unas) gafas` and type
   `(unos) gafas`. Or paste `a flat = (eine) Wohnung` and type `(einer) Wohnung`.
   - Right: a miss, as `unos gafas` and `(las) gafas` are. README.md says that a wrong article is
     never "Just a typo", and that a part may be typed with its brackets.
   - Seen: "Just a typo", and due tomorrow.
5. **Brackets that she didn't type earn her a typo.** Paste `to wait = warten (auf)` and type
   `warten aufs`.
   - Right: a miss, as it is for the card `warten auf`. Slips go by the usual rules, and by those a
     slip in a word of up to three letters is a miss.
   - Seen: "Just a typo", and due tomorrow. So are `warten lauf`, and `soñar cono` for `soñar (con)`.
6. **A Turkish capital counts as an accent.** Paste `good day = İyi günler` and type `iyi günler`.
   - Right: "Right". README.md says that capitals, in any script, count only where they tell two
     cards apart.
   - Seen: "Mind the accent", and due tomorrow. So is `ışık` for `Işık`.

### For the owner to decide

I saw each of these. They may be meant, but could hurt a student.

1. **Another word in a part's place is forgiven if the part is joined on.** `zumachen`, which means
   the opposite, is "Just a typo" for `(auf)machen`, and so is `lavarte` for `lavar(se)`. The ticket
   says that another word of up to three letters there is a miss. README.md adds that it has to stand
   as a word.
2. **Older cards that were divided inside their brackets get no forms,** though the ticket says that
   cards which she already has do. For an old `estudiante (m/f)`, `estudiante` is a miss and `f)` is
   "A valid synonym". It's hard to spot, since **You type** shows `estudiante (m / f)`, and saving
   that unchanged mends nothing. An old `cansado/a (adj.)` now accepts `a`.
3. **A miss that she has retried can then wait longer than a right answer.** Take five minutes a day,
   100 words known at first sight on February 1, and `dog = perro` learned on February 28. She does
   her cards on March 1, and is away until March 4. If she got "dog" right, it's planned for March 4.
   If she missed it and then retried it rightly, it's behind the pile, on March 9. The brief's rule is
   kept only by the retry on the day of the miss.
4. **The space before a part counts as a space beside the slash that follows it.**
   `cansado (m.)/a (f.)` accepts `a`. For `el (m.)/la (f.) estudiante`, `el` is "Right" and
   `el estudiante` is a miss. With the parts and their spaces gone, both would be read properly.
5. **The slash rules catch more than README.md's examples suggest.** `sí/por supuesto` gives the main
   answer `sí supuesto`, and `sí` is a miss. `irse` is a miss for `marchar(se)/ir(se)`, and
   `el estudiante` for `(el/la) estudiante`.
6. **A form can be a mix-up by its punctuation alone.** Beside a card `gracias`, typing `gracias` for
   `gracias, (señor)` is "That's another card". Only `gracias,` passes.
7. **My answer is right too can spoil another card.** With the cards `Hallo`, `Guten Tag` and `Tag!`,
   overrule `(guten) tag` on the first. `Tag` was right for the third, and is now a mix-up.
8. **Punctuation in a number doesn't count,** so `15` is "Right" for `1,5`.

Earlier tickets accept these limits, which are still as README.md gives them:

- The catch-up day slips though every answer is right. It slipped by 3 days with six confused pairs
  among 60 overdue words, and by 8 with a lesson of 15 words nine days off and 100 overdue, each at
  three minutes a day.
- Chromium, killed two seconds after a first list was added, opened again with no words.
- `Hola` and `hola` are mix-ups of each other. `usted/tú`, `heureux/euse`, `km/h` and
  `pensar (en/de)` are misread.

## January 8, 2027, a second review, at eda35fb

Three more bugs, in reading a list or judging an answer. None loses a saved card or crashes the page.
The code hasn't changed since the review above, and I didn't try its six again.

### What I tried

All of it was on the release build, in Chromium, with the clock moved where days had to pass.

- Double clicks and double taps on **Check**, **Continue**, **Start** and **Dismiss**, Back with a
  dialog open, typing through an input method, six browser languages, and Arabic and Hebrew words.
- Two tabs saving at once, a frozen tab, a clock that jumps, and a change of time zone.
- Backups that were cut short, doubled, empty, random bytes, UTF-16 or too big to save. Each was
  refused, or came with the notice that it couldn't be saved. One with a byte order mark restored.
- 3,000 cards with 600 confused pairs or a lesson of 1,500 words, and 10,000 cards. No screen or
  answer took over 0.7 seconds. Pasting 20,000 lines took 3 seconds, and a key in that box took 12.
- About 80 lists and answers, as word processors and spreadsheets write them, and in other scripts.

### Bugs, worst first

Each was seen by pasting the lines into an empty deck, pressing **Start** and answering the first
card. `⇥` stands for a tab.

1. **Any bullet but `-`, `*` and `•` is read as a word, and can turn a whole list into one card.**
   Paste `●⇥dog = perro`, `●⇥cat = gato` and `●⇥house = casa`, and type `perro`.
   - Right: three cards, and "Right", as with `•`. README.md says that a line may have a bullet or a
     number, and that a tab after one doesn't divide the pair.
   - Seen: "Added 3 words", but there's one card. It asks "●", its answers are `dog = perro`,
     `cat = gato` and `house = casa`, and `perro` is "Not this time". The preview shows this, but with
     no warning.
   - `◦`, `·`, `o` and U+F0B7 go the same way. `a)`, `(1)` and a bare `1` also become the prompt.
   - With a space after it, the bullet stays in the word. For `● perro = dog` with **Swap**, `perro`
     is a miss, with "Mind the first word". So it is after `◦` and `–`.
2. **Two prompts that look the same make two cards, and a right answer is then a mix-up.** Paste
   `the window = la ventana`, with a soft hyphen (U+00AD) inside "window", as text from a web page can
   have. Below it paste a plain `the window = la ventanilla`. Type `la ventanilla`.
   - Right: one card, and "A valid synonym", as without the soft hyphen. README.md says that lines
     with the same prompt become one card. Nothing on the page shows which of the two is being asked.
   - Seen: asked "the window", she's told "That's another card. You typed la ventanilla, which means
     “the window”". It's a miss, and the two are put apart.
   - A zero-width space does the same, and so do the prompts `it's` and `it’s`. Pasting the same pair
     again without the soft hyphen doubles the card.
3. **Dots between two words run them together.** Paste `not = ne...pas` and type `ne pas`.
   - Right: "Right", as it is for the card `ne ... pas`. Every letter is right, and README.md says
     that punctuation counts only where it tells two cards apart.
   - Seen: "Just a typo", while `nepas` is "Right". After a miss, three retries of `ne pas` in a row
     each got "Comes back today".
   - So are `ne ... pas` for that card, `ni ni` for `ni…ni`, and `entweder oder` for
     `entweder...oder`. For `o...o`, both `o o` and `o... o` are "Not this time".

### For the owner to decide

I saw each of these. They may be meant, but could hurt a student.

1. **Show me can throw away a right answer side by side.** In the sample's round, type `el hombro`
   for "the shoulder", type `?` or `el hom` for "the man", and press **Show me**. Both are misses, and
   neither can be overruled. With the second field empty, `el hombro` is "Right" and waits 19 days.
2. **One mix-up tells a student who keeps to her plan that she's behind.** With just `dog = perro`
   and `but = pero`, both due, type `pero` for "dog" and retry it rightly. It says "Due again
   tomorrow", but isn't asked then. Each of the next two days says "1 overdue" and "Catching up",
   though she skipped nothing and no day was full.
   - If she studies one day a week and both words are new, "dog" is next planned in 14 days, where a
     right answer is planned in 7. Only that day's retry keeps the rule that days off never make a
     miss come back later.
3. **Some ordinary lines are misread, with only the preview to show it.**
   - An ordinal is taken for the line's number. `1. Stock = first floor` and `2. Stock = second floor`
     become one card, "Stock", that accepts both. With **Swap**, `1. Stock` is a miss.
   - A third column is a synonym, so for `dog⇥perro⇥noun`, `noun` is "A valid synonym".
   - `dog => perro` has the answer `> perro`, and `perro` is a miss.
   - `Dog = perro` and `dog = can` are two cards, and `can` for "Dog" is a mix-up.
4. **Marks that only a textbook writes have to be typed.** `молоко` is "Mind the accent" for
   `молоко́`, and so is `كتاب` for `كِتَاب`. The accent keys are for Latin letters only.
5. **On a phone, My answer is right too can appear just where Check was.** At 390 by 844, with
   `dog = perro`, `but = pero` and `year = el año`, type `pero` and tap **Check** twice, 0.55 seconds
   apart. `pero` is saved as a synonym of "dog". A quicker second tap is ignored.
6. **The page can be on the wrong day.** For up to 20 seconds after the clock jumps, as it may when a
   laptop wakes, answers go to the old day. After a jump of three weeks, a right answer said "Due
   again in 8 days", and was overdue moments later. And after a mix-up in Auckland, a right answer on
   the day before in Los Angeles didn't count as recalled, which left the pair apart for three weeks.
7. **Two tabs can lose a change over more than README.md's "few milliseconds".** With 3,000 cards, a
   word added up to 0.1 seconds after a miss in the other tab was lost, or 0.3 if every card has a
   part. The page said "Added 1 word" and emptied the box. With six cards, 5 milliseconds was safe.
