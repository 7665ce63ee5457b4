# Reviews

## 2027-01-07, of 082730d
Three bugs, none of them in `RESET` or `PLACE start`. In a text, `\n` is a line end, `\f` a form feed and `\u{…}` one Unicode character. Each case loads `own` by `STORY`, and `e` by `EDITION`.

### Bugs
**1. An invisible character stops an edition from being a reprint, and its sentences go missing.**
- Input: `own` is `Rosa opened the letter.\nRun!\nTom shouted.\n`. `e` is `\u{feff}Rosa opened the letter.\n\f\u{feff}Run!\nTom shouted.\n`, which is what comes of joining pages that were each saved with a byte order mark.
- Right: `missing 0`, with `Run!` highlighted on page 2. The letters and digits are the same, so by rule 7 of NOTES.md the edition "has every sentence, whole". NOTES.md also says that a byte order mark is dropped.
- Seen: `OK pages 2 sentences 3 missing 1`, and `CHECK e 1` gives `MISSING` for `Run!`. `RESET e` gives `OK changed 0`, and not `ERR same_words`.
- A word joiner (`"Stop\u{2060}—!"` for `"Stop—!"`), a zero-width space (`\u{200b}Stop!`) and a direction mark (`Stop\u{200e}!`) each lose their sentence too. Text from e-books and web pages has those. So does `I don´t.` for `I don't.`, with an accent for the apostrophe.
- It can also go wrong without warning. With `\u{200b}` after the first two stops of `Rosa opened the letter.\nShe was frightened.\nShe laughed.\n`, the reply is `missing 0`, and each sentence highlights all three.
- In a 91-page reprint of real prose with a byte order mark on each page, 3 of 154 sentences were missing and 5 more had other words highlighted.

**2. A sentence is missing if one edition has a hyphen where the other has a space.**
- Input: `own` is `She bought an ice-cream.\nShe was twenty-one.\nShe went home.\n`. `e` is `She bought an ice cream.\nShe was twenty one.\nShe walked home.\n`.
- Right: `missing 0`. The first two sentences are there word for word, and NOTES.md says that hyphens don't count in a match.
- Seen: `missing 2`, and `CHECK e 1` gives `MISSING` for both. With the hyphens in both editions, both are found. `Good-bye!` and `Good bye!`, or `half-past two` and `half past two`, go the same way.

**3. A learner who keeps up loses a place when the tutor publishes on two connections at once.**
- Input: `own` is `Rosa opened the letter.\nShe was frightened.\nShe laughed.\n`, and an idle learner follows `own`. Two connections of the tutor's each send one `NEXT`, without waiting for the other's reply.
- Right: the learner gets both sentences. NOTES.md says that a learner who keeps up is sent every place, and that a tutor may be connected more than once.
- Seen: the tutor gets `OK 1:1:1 1:1:24` and `OK 1:2:1 1:2:20`, and the learner only `AT 1:2:1 1:2:20 She was frightened.`, in 195 of 200 tries. Of 600 places sent on two connections the learner got 300, and on one, all 600. They always end at the right place, so the harm is small.

### For the owner to decide
These are known gaps, or could be meant, but each can hurt a user. All were tried.
- **A repeated sentence goes to its first use, even in a part that the edition leaves out.** `own` is `The wolf knocked.\nThe straw house fell down.\n\fThe wolf knocked.\nThe brick house stood firm.\n`, and `e` is just its second page. The learner gets a highlight while the tutor is on page 1, and `MISSING` for the first line of page 2, which they have. Should the use beside the rest of the match win?
- **One early match blocks a reset for the rest of the lesson** (the open question in NOTES.md). In the ticket's story, after `MATCH easy 1:3 1:2 1:2` and `PLACE 2:2`, `RESET easy` is `ERR already_read`, though it would move nobody back. The refusal doesn't say which sentence is in the way, and `PLACE start` sends every edition's learners `WAITING`.
- **A wrong match isn't in `GAPS` or the `missing` count.** `Tom wept.` gets `Tom laughed.`, and `It was over.` gets `It was not her.`, as NOTES.md allows. Only reading `CHECK` shows it.
- **A title page can cut a highlight short without warning.** In a copy in capitals with the title page `LARGE PRINT`, `"Who is it?" asked Rosa.` gets only `ASKED ROSA.`, and the reply is `missing 0`.
- **A stranger can keep the tutor out.** With 1,024 open files allowed, 700 learners from the server's own machine filled it, and the tutor got `ERR full`. A tutor who was already connected carried on.
- **A restart loses every edition and correction.** Learners are cut off without `ENDED`, and get `ERR no_story` when they join again.

### Tried, with nothing found
- 7,000 random lessons of 40 places, corrections and resets, on odd text. Each notice agreed with `CHECK` and the learner's text and never went backward, and each reset gave the loaded highlights and the right count, and left a twin edition alone.
- README.md's examples; reprints of real prose in capitals and double spacing; other tenses, headings and verse. With 30% of real prose left out, 2 of 2,000 sentences were wrongly found or missing, which is within a best guess.
- Zero, huge and malformed numbers, wrong tokens, a learner sending a tutor's requests, a half-closed connection and an upload cut short.
- Three of the largest editions loading at once, two of them under one name; a new story during an alignment; a burst to 400 learners; and a learner who stops reading.
- Fourteen kinds of awkward 1 MiB text, each aligned in about a second or less. 10,000 alike sentences took 37 s, 10,000 corrections 8 s, and their reset under 10 ms.
