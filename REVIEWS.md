# Reviews

## January 8, 2027, at 885aeb2

Six bugs, all in reading a list or judging an answer. None loses a saved card or crashes the page.

### What I tried

- About 250 lines and answers by hand, mostly with parts in brackets, and 16,000 random ones of
  brackets, slashes and odd characters. Nothing panicked, and every form was accepted.
- Forty random terms of 260 days, with days off, skipped days, mix-ups, typos and lessons. No card
  was dropped or doubled, every pair was untangled in the end, the extra minutes offered for a lesson
  were enough, and each evening's backup read back.
- On the page: full storage, restoring over other words, deleting with a filter on, correcting a
  selected word, overruling after midnight, a half-typed date and a killed browser.
- 3,000 cards in Chromium. Pasting, adding and deleting them all took 0.6 seconds or less. A miss took
  0.4 with one part on every card, and 2.8 with three, much as README.md says.

### Bugs, worst first

Each was seen on the page, by pasting the lines into an empty deck, pressing **Start** and answering
the first card.

1. **A sign inside an answer's part cuts the pasted pair in two.** Paste
   `to go – gehen (ging - gegangen)` and type `gehen`.
   - Right: the prompt is "to go" and `gehen` is "Right". The hint says that a dash divides a pair and
     that a part is optional, and the ticket says that leaving one out is never marked down.
   - Seen: the prompt is "to go – gehen (ging", which gives the word away, the answer is `gegangen)`,
     and `gehen` is "Not this time". The preview shows this, but with no warning.
   - `hand, la mano (pl.: manos)` and `house: das Haus (–er)` go the same way. With **Swap**, so do
     `das Haus (–er) – house` and `gehen (ging, gegangen), to go`.
   - `to think, pensar (en; de); creer` gets the prompt "to think, pensar (en" and the answers `de)`
     and `creer`. README.md says that no semicolon inside a part divides a pasted pair.
2. **A right answer is marked down for a character that looks just like the one that she typed.**
   Such characters come with lists that are copied from a PDF or a word processor.
   - Paste `the building = el ediﬁcio`, with the ligature U+FB01, and type `el edificio`. Or paste
     `perhaps = peut‑être`, with the non-breaking hyphen U+2011, and type `peut-être`.
   - Right: "Right", and due in 3 days, since every letter and accent is right.
   - Seen: "Mind the accent", and due tomorrow. `edificio` has no accent. After a miss, five right
     retries of it in a row each got "Mind the accent" and "Comes back today".
   - Paste `please = s’il vous plaît` and `if you please = s'il vous plaît`, and type
     `s'il vous plaît`. It should be "Right", as it is with the first card alone. It's "That's another
     card", and the two are put apart. Only the apostrophe's shape differs.
3. **An accent slip becomes a miss if another card has the same part.** Paste `he = él (pron.)` and
   `you = tú (pron.)`, and type `el (pron.)`.
   - Right: "Mind the accent", as it is with the first card alone. It's no nearer to `tú`.
   - Seen: "Not this time", and it comes back today. So is `dár a` for `dar (a)`, beside `ir (a)`.
4. **A wrong article in brackets is forgiven as a typo.** Paste `glasses = (unas) gafas` and type
   `(unos) gafas`. Or paste `a flat = (eine) Wohnung` and type `(einer) Wohnung`.
   - Right: a miss, as `unos gafas` and `(las) gafas` are. README.md says that a wrong article is
     never "Just a typo", and that a part may be typed with its brackets.
   - Seen: "Just a typo", and due tomorrow.
5. **Brackets that she didn't type earn her a typo.** Paste `to wait = warten (auf)` and type
   `warten aufs`.
   - Right: a miss, as it is for the card `warten auf`. Slips go by the usual rules, and by those a
     slip in a word of up to three letters is a miss.
   - Seen: "Just a typo", and due tomorrow. So are `warten lauf`, and `soñar cono` for `soñar (con)`.
6. **A Turkish capital counts as an accent.** Paste `good day = İyi günler` and type `iyi günler`.
   - Right: "Right". README.md says that capitals, in any script, count only where they tell two
     cards apart.
   - Seen: "Mind the accent", and due tomorrow. So is `ışık` for `Işık`.

### For the owner to decide

I saw each of these. They may be meant, but could hurt a student.

1. **Another word in a part's place is forgiven if the part is joined on.** `zumachen`, which means
   the opposite, is "Just a typo" for `(auf)machen`, and so is `lavarte` for `lavar(se)`. The ticket
   says that another word of up to three letters there is a miss. README.md adds that it has to stand
   as a word.
2. **Older cards that were divided inside their brackets get no forms,** though the ticket says that
   cards which she already has do. For an old `estudiante (m/f)`, `estudiante` is a miss and `f)` is
   "A valid synonym". It's hard to spot, since **You type** shows `estudiante (m / f)`, and saving
   that unchanged mends nothing. An old `cansado/a (adj.)` now accepts `a`.
3. **A miss that she has retried can then wait longer than a right answer.** Take five minutes a day,
   100 words known at first sight on February 1, and `dog = perro` learned on February 28. She does
   her cards on March 1, and is away until March 4. If she got "dog" right, it's planned for March 4.
   If she missed it and then retried it rightly, it's behind the pile, on March 9. The brief's rule is
   kept only by the retry on the day of the miss.
4. **The space before a part counts as a space beside the slash that follows it.**
   `cansado (m.)/a (f.)` accepts `a`. For `el (m.)/la (f.) estudiante`, `el` is "Right" and
   `el estudiante` is a miss. With the parts and their spaces gone, both would be read properly.
5. **The slash rules catch more than README.md's examples suggest.** `sí/por supuesto` gives the main
   answer `sí supuesto`, and `sí` is a miss. `irse` is a miss for `marchar(se)/ir(se)`, and
   `el estudiante` for `(el/la) estudiante`.
6. **A form can be a mix-up by its punctuation alone.** Beside a card `gracias`, typing `gracias` for
   `gracias, (señor)` is "That's another card". Only `gracias,` passes.
7. **My answer is right too can spoil another card.** With the cards `Hallo`, `Guten Tag` and `Tag!`,
   overrule `(guten) tag` on the first. `Tag` was right for the third, and is now a mix-up.
8. **Punctuation in a number doesn't count,** so `15` is "Right" for `1,5`.

Earlier tickets accept these limits, which are still as README.md gives them:

- The catch-up day slips though every answer is right. It slipped by 3 days with six confused pairs
  among 60 overdue words, and by 8 with a lesson of 15 words nine days off and 100 overdue, each at
  three minutes a day.
- Chromium, killed two seconds after a first list was added, opened again with no words.
- `Hola` and `hola` are mix-ups of each other. `usted/tú`, `heureux/euse`, `km/h` and
  `pensar (en/de)` are misread.
