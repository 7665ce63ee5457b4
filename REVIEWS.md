# Reviews

## 2027-01-07, of 082730d
Three bugs, none of them in `RESET` or `PLACE start`. In a text, `\n` is a line end, `\f` a form feed and `\u{…}` one Unicode character. Each case loads `own` by `STORY`, and `e` by `EDITION`.

### Bugs
**1. An invisible character stops an edition from being a reprint, and its sentences go missing.**
- Input: `own` is `Rosa opened the letter.\nRun!\nTom shouted.\n`. `e` is `\u{feff}Rosa opened the letter.\n\f\u{feff}Run!\nTom shouted.\n`, which is what comes of joining pages that were each saved with a byte order mark.
- Right: `missing 0`, with `Run!` highlighted on page 2. The letters and digits are the same, so by rule 7 of NOTES.md the edition "has every sentence, whole". NOTES.md also says that a byte order mark is dropped.
- Seen: `OK pages 2 sentences 3 missing 1`, and `CHECK e 1` gives `MISSING` for `Run!`. `RESET e` gives `OK changed 0`, and not `ERR same_words`.
- A word joiner (`"Stop\u{2060}—!"` for `"Stop—!"`), a zero-width space (`\u{200b}Stop!`) and a direction mark (`Stop\u{200e}!`) each lose their sentence too. Text from e-books and web pages has those. So does `I don´t.` for `I don't.`, with an accent for the apostrophe.
- It can also go wrong without warning. With `\u{200b}` after the first two stops of `Rosa opened the letter.\nShe was frightened.\nShe laughed.\n`, the reply is `missing 0`, and each sentence highlights all three.
- In a 91-page reprint of real prose with a byte order mark on each page, 3 of 154 sentences were missing and 5 more had other words highlighted.

**2. A sentence is missing if one edition has a hyphen where the other has a space.**
- Input: `own` is `She bought an ice-cream.\nShe was twenty-one.\nShe went home.\n`. `e` is `She bought an ice cream.\nShe was twenty one.\nShe walked home.\n`.
- Right: `missing 0`. The first two sentences are there word for word, and NOTES.md says that hyphens don't count in a match.
- Seen: `missing 2`, and `CHECK e 1` gives `MISSING` for both. With the hyphens in both editions, both are found. `Good-bye!` and `Good bye!`, or `half-past two` and `half past two`, go the same way.

**3. A learner who keeps up loses a place when the tutor publishes on two connections at once.**
- Input: `own` is `Rosa opened the letter.\nShe was frightened.\nShe laughed.\n`, and an idle learner follows `own`. Two connections of the tutor's each send one `NEXT`, without waiting for the other's reply.
- Right: the learner gets both sentences. NOTES.md says that a learner who keeps up is sent every place, and that a tutor may be connected more than once.
- Seen: the tutor gets `OK 1:1:1 1:1:24` and `OK 1:2:1 1:2:20`, and the learner only `AT 1:2:1 1:2:20 She was frightened.`, in 195 of 200 tries. Of 600 places sent on two connections the learner got 300, and on one, all 600. They always end at the right place, so the harm is small.

### For the owner to decide
These are known gaps, or could be meant, but each can hurt a user. All were tried.
- **A repeated sentence goes to its first use, even in a part that the edition leaves out.** `own` is `The wolf knocked.\nThe straw house fell down.\n\fThe wolf knocked.\nThe brick house stood firm.\n`, and `e` is just its second page. The learner gets a highlight while the tutor is on page 1, and `MISSING` for the first line of page 2, which they have. Should the use beside the rest of the match win?
- **One early match blocks a reset for the rest of the lesson** (the open question in NOTES.md). In the ticket's story, after `MATCH easy 1:3 1:2 1:2` and `PLACE 2:2`, `RESET easy` is `ERR already_read`, though it would move nobody back. The refusal doesn't say which sentence is in the way, and `PLACE start` sends every edition's learners `WAITING`.
- **A wrong match isn't in `GAPS` or the `missing` count.** `Tom wept.` gets `Tom laughed.`, and `It was over.` gets `It was not her.`, as NOTES.md allows. Only reading `CHECK` shows it.
- **A title page can cut a highlight short without warning.** In a copy in capitals with the title page `LARGE PRINT`, `"Who is it?" asked Rosa.` gets only `ASKED ROSA.`, and the reply is `missing 0`.
- **A stranger can keep the tutor out.** With 1,024 open files allowed, 700 learners from the server's own machine filled it, and the tutor got `ERR full`. A tutor who was already connected carried on.
- **A restart loses every edition and correction.** Learners are cut off without `ENDED`, and get `ERR no_story` when they join again.

### Tried, with nothing found
- 7,000 random lessons of 40 places, corrections and resets, on odd text. Each notice agreed with `CHECK` and the learner's text and never went backward, and each reset gave the loaded highlights and the right count, and left a twin edition alone.
- README.md's examples; reprints of real prose in capitals and double spacing; other tenses, headings and verse. With 30% of real prose left out, 2 of 2,000 sentences were wrongly found or missing, which is within a best guess.
- Zero, huge and malformed numbers, wrong tokens, a learner sending a tutor's requests, a half-closed connection and an upload cut short.
- Three of the largest editions loading at once, two of them under one name; a new story during an alignment; a burst to 400 learners; and a learner who stops reading.
- Fourteen kinds of awkward 1 MiB text, each aligned in about a second or less. 10,000 alike sentences took 37 s, 10,000 corrections 8 s, and their reset under 10 ms.

## 2027-01-07, of 090a828
Four more bugs, from looking where the review above didn't. Each tells a learner that a sentence is missing when they have it. The code hasn't changed since that review, and the cases are written the same way.

### Bugs
**1. One line such as "by Ann Lee" joins an edition's headings to the sentences after them.**
- Input: `own` is `The Letter\n\nRosa opened the letter.\nShe laughed.\n\nThe Visitor\n\nHe was there.\nThe dog barked.\n`. `e` is `The Letter\n\nby Ann Lee\n\nRosa opens the letter.\nShe laughs.\n\nThe Visitor\n\nHe is there.\nThe dog barks.\n`, with a sentence to a line, as samples/simplified.txt has.
- Right: `missing 0`, with `He is there.` for `He was there.`, which is what `By Ann Lee` gives. By NOTES.md, a heading within a page is part of the next sentence if it has no more space after it than a line has, and these have a blank line more.
- Seen: `missing 2`. The learner is sent `MISSING` for `The Letter` and for `He was there.`. They get `The Letter by Ann Lee Rosa opens the letter.` for the first sentence, and `The Visitor He is there.` for the second heading.
- Ending `e` with a blank line and `www.easyreads.example`, in place of the byline, loses the same two.
- It can also go wrong without warning. With the byline in `own` instead, the reply is `missing 0`, and `The Visitor He was there.` is one place, which highlights only `The Visitor`. With it under the title of samples/simplified.txt, `There is a big storm tonight.` moves from the first sentence's highlight to the title's.

**2. In capitals, a sentence that ends in `N'T.` or `'S.` runs on into the next.**
- Input: `own` is `Tom tried to lift the box.\nHe couldn't.\nRosa opened the letter.\n`. `e` is `TOM TRIED TO LIFT THE BOX.\nHE COULDN'T.\nROSA OPENS THE LETTER.\n`.
- Right: `sentences 3 missing 0`, as with `e` in ordinary case or with `HE COULD NOT.`. NOTES.md says that capitals don't count in a match.
- Seen: `sentences 2 missing 1`. The learner is sent `MISSING` for `He couldn't.`, and then `AT 1:2:1 1:3:23 HE COULDN'T. ROSA OPENS THE LETTER.`.
- A curly apostrophe does the same. `IT WAS TOM'S.` runs on too, and so does `She lived in flat 4B.` in ordinary case. If it's the tutor's edition, they can't publish either sentence alone, and no correction can mend that.

**3. A sentence that's there word for word is missing if the sentences around it share only names.**
- Input: `own` is `Rosa phoned Mr. Baker.\nIt was raining.\nThe bus came.\n`. `e` is `It was raining.\nThen Rosa saw Mr. Baker.\nThe bus came.\n`, which leaves out one sentence and adds another.
- Right: `missing 1`, with `It was raining.` found, as it is with `Rosa phoned him.`. By NOTES.md, names alone aren't a match, so nothing is out of order, and no other highlight is in its way.
- Seen: `missing 2`, and the learner is sent `MISSING` for it. `GAPS e` lists both `MISSING 1:2:1 1:2:16 It was raining.` and `SPARE 1:1:1 1:1:16 It was raining.`.

**4. Punctuation inside a number or a word loses a sentence.** This is like bug 2 of the review above, but has no hyphen.
- Input: `own` is `Rain fell. It cost $1,000.\n\nDogs ran.`, and `e` is `Rain falls. It cost $1000.\n\nDogs run.`.
- Right: the second sentence is found. NOTES.md says that punctuation doesn't count in a match.
- Seen: `CHECK e 1` gives `MISSING` for it. `OK.` and `O.K.` go the same way. So do `You mustn't.` and `You must not.`, though `shouldn't` finds `should not`.

### For the owner to decide
- **Exercises that quote the original can take the highlights from the story.** Give samples/simplified.txt a last page that quotes four sentences of samples/ordinary.txt: the three about the grandfather and his tale, and "She struck one after another…". The learner is sent to that page for those, and gets `MISSING` for nine sentences that were found before. A one-sentence summary before the title lost two. Should README.md say to leave such pages out?
- **Speech can drop out of its highlight.** `"Who is it?" she asked.` gets only `Rosa asks.` from `"Who is it?" Rosa asks.`, with `missing 0`. Simplified editions often put a name for a pronoun. `GAPS` does list the speech as `SPARE`.
- **Some stops don't end a sentence, so a passage that's left out isn't reported.** `Rosa opened the letter.[1] The boy ate an orange.` is one place, and isn't missing from an edition without the boy. So it goes with `.*`, `.¹`, `Baker St.`, a German `.“` and the Hindi `।`, which makes a whole paragraph one sentence. A title also stays joined to a story that begins `21st March` or `1950s London`.
- **Some line ends are refused as `not_text`:** a lone CR, a vertical tab and `\u{2028}`. The reply doesn't say where. And if a `STORY` is refused, an `EDITION` that's sent along with it, as in README.md, is added to the earlier story.
- **Half a line ends a connection after a minute, with no `ERR`.** A learner who has sent `PAG` still gets notices until then. NOTES.md says only that they may be silent for any length of time.

### Tried, with nothing found
- 108,000 generated sentences with known answers, retold from the past in the present, the perfect and the future, in stories of 4 to 300 sentences. Each got exactly its own. "She is going to be." doesn't find "She was.", which NOTES.md allows.
- Bursts of 600 places on one connection, during another group's burst, an alignment, the tutor's checks and the learner's `PAGE` requests. The learner got all 600 each time.
- Floods of empty lines and `REJOIN`, and of `PAGE` and `PLACE` in an edition of a million pages. Another group's notices took at most 10 ms.
- An upload that took 75 s, learners who were silent or away for as long, a tutor who hung up or stopped sending during an alignment, and an upload of 8 MiB, which was refused and left the story alone.
- Each side of the limits on bytes, sentences and editions. Loading a story of 10,000 sentences and a reprint 101 times settled at under 80 MB. Nothing panicked.
