# Notes

## Open questions
None.

## Rules that must always hold
1. When my tutor moves forward, I'm never moved backward.
2. If my edition doesn't have the passage, I'm told that it's missing, and I'm not sent somewhere else.
3. What's highlighted is in my own text, and never cuts a word, even one that's broken over a line or a page.
4. The page and line that I'm given are where those words are in my copy.
5. While I'm away rereading, nothing moves me. When I rejoin, I'm at the tutor's current place.
6. Only my tutor can change my group's story or place.
7. If my edition has the same words as my tutor's, in any layout, it has every sentence, whole.
8. A sentence is never missing from my edition just because its common verbs are in another tense.
9. A title, as README.md's rule tells one, is no part of the sentence after it. If both editions begin with the same title page, the title is found and is highlighted alone, unless my tutor corrects it.
10. What my tutor sees when they check is exactly what I'm sent.
11. A correction changes only one sentence's highlight in one edition. A reset changes only one edition's highlights, to exactly those that it had when my tutor loaded it. A refused one changes nothing.
12. Characters that print nothing never change which words I'm sent, or whether my edition is a reprint.
13. A sentence is never missing just because one edition has a hyphen where the other has a space.

Rules 1, 3, 4, 5 and 7 hold whatever the tutor corrects or resets. Rules 2, 8 and 13 are about the automatic matching, since a correction is the tutor's word on whether an edition has a passage.

## Other rules
The owner has decided these:
- Nothing is saved across a restart. The tutor loads the editions again.
- A learner who keeps up is sent every place. One whose connection falls behind skips to the tutor's current place.
- Learners don't sign in, since the broker is for a classroom's own network. One Internet address may take only half of the connections.
- An edition with its own title page isn't a reprint, so rule 7 doesn't cover it. Its sentences are paired like any other edition's, and a few may be missing or cut short.
- A sentence that's retold in other words is missing until the tutor matches it. The server never guesses from a sentence's neighbors.
- One shared word is enough only for a short sentence, so "The great lamp had gone out" finds "The lamp is out". A longer one is missing.
- Shared names are enough only if the tutor's sentence has nothing else but common words. A name is a word that's never in lower case, and that somewhere has a capital in mid-sentence. So "Tom wept" may get "Tom laughed" if Tom only begins sentences and is hardly named elsewhere.
- A sentence of only common words is compared only with others of its kind. So "He was not there" is missing if an edition joins it to its neighbor, and "It was over" may get "It was not her".
- Unless the editions have the same words, one sentence can match up to five in the other, in either direction, and two can match two. A longer retelling is matched only in part.
- Once the tutor has gone back, even to a missing passage or to the start, a learner's next highlight may be before their last.
- A title that only one edition has is a sentence like any other, so it can be matched with one of the story's own that shares its words, as "The Lamp" is with "The lamp is out". The tutor can correct that.
- A correction counts at once. If it changes the highlight of the tutor's current sentence, that edition's following learners are sent the new notice, and otherwise nobody is sent anything. It lasts until its edition is reset or the story ends.
- The tutor's own edition and a reprint can't be corrected. A highlight at or before the tutor's place can't be taken away or have either end moved back, and no correction may put highlights out of order.
- `RESET` drops all of an edition's corrections, and says how many sentences' highlights that changes, which may be none. It counts at once, and learners are told of it as they are of a correction. The tutor's place stays. The tutor's own edition and a reprint can't be reset.
- A reset in mid-lesson is refused whole, with `already_read`, if a highlight at or before the tutor's place would be taken away or have either end moved back. That includes a match for a sentence that was missing, even where dropping it would move nobody back.
- `PLACE start` goes back before the first sentence, and keeps the editions and the corrections. Every following learner is sent `WAITING`, even if the tutor was already there. `start` isn't a position in any other request.
- The other faults that the reviews found stay, as limits of the program, and REVIEWS.md has their inputs. A learner can miss a place if the tutor publishes on two connections at once. Punctuation inside a word can lose a match, as with "$1,000" and "$1000". So can neighbors that share only names and are in another order. Exercises that quote the story can draw its highlights to themselves.

The program also has these:
- The tutor's place is a whole sentence. A line that begins in mid-sentence means that sentence, and a position between two sentences means the later one.
- If the tutor goes back, learners go back too. Publishing the same place again sends it again.
- Where an edition merges the tutor's sentences, words that one shares with the others don't count for it, unless it has several and all are there. If just one word counts, at most one may be absent.
- Two editions have the same words if they have the same letters and digits in the same order, so a line may break at a dash. Where their spaces differ, punctuation that stands alone may be highlighted with the sentence beside it, or not at all.
- The stop after an initial, or after an abbreviation such as "Mr.", doesn't end a sentence. Letters that follow a digit, or an apostrophe inside a word, are neither, so "4B.", "21ST." and "DON'T." do end one.
- A word that ends in a single hyphen is joined to the next, so a sentence never ends there. Two hyphens are a dash.
- A heading without a stop is part of the next sentence if it ends a page that isn't a title, or if it has no more space after it than a line has, as in double-spaced capitals.
- A line that begins in lower case, such as a byline, is joined to a heading before it.
- In the rule for titles, a word that's broken over a page counts on the page where it ends. A word that opens a quotation doesn't begin with a capital, and a symbol such as ® isn't punctuation. The rule also cuts a sentence that only looks like a title, as on short pages in capitals.
- A heading that both editions have isn't at the same point if the sentences that it would put out of order are a better match. It's then matched like any other sentence.
- Two editions begin with the same title page if their first pages that aren't blank end in a title, and have the same letters and digits. Each of the tutor's sentences there gets the edition's that have its letters.
- Further on, if only the tutor's edition divides a heading into several sentences, they share the one highlight, by the rules for a merge. So a part that has only common words, or nothing of its own, may be missing. So may a title whose byline only the tutor has, if the rest is just names or a single word.
- Where two matches are equally good, a title goes with a title, and any other sentence with one that isn't.
- A passage that an edition moves out of order is reported as missing, since following it would break rule 1. Two neighbors that are swapped may be highlighted together.
- An edition can't be replaced or removed, since a new alignment could break rule 1. To correct its text, add it under another name, or begin the story again.
- The spaces and line ends inside a word that's broken at a hyphen aren't characters of it, so a `MATCH` of only those is `no_place`.
- A blank page has no lines for `MATCH`, and `CHECK` gives `OK 0` for it. Blank pages at the end aren't in the edition at all.
- In a check, a correction or a reset, a name that no edition could have is `no_edition`, as it is in `JOIN`.
- A reply to `CHECK` or `GAPS` shows the matches as they were when it began, even if another connection corrects or resets them while it's being sent.
- Capitals, punctuation, hyphens, regular English endings and common English words don't count in a match. Every form of "be", "have", "do" and "say" is a common word, and "could" is a form of "can", as "would", "should" and "might" are of theirs. A few regular words have forms that aren't recognized, such as "picnic" and "picnicked". Other languages that put spaces between words work, but less well.
- A hyphen divides two words if either edition has a space between those words, in any of their forms, and otherwise it joins them. So "ice-cream" alone doesn't find "cream". Once a compound is divided, so is its closed form, so "today" counts as "to day" in a story that has both "to-day" and "day to day". The word on each side of the hyphen is recognized if it's in at most four pieces itself. "Be-" is divided only by "be" and not its other forms, so "was coming" leaves "be-came" whole.
- A name that's joined by a non-breaking, small or full-width hyphen isn't known for a name. So "Then Mary-Jane wept" gets "Then Mary-Jane laughed" with one of those, though it's missing with a plain hyphen.
- A form that counts as an irregular verb doesn't count as its other word, so "rose" matches "rises" and not "roses". Irregular words that share a form count as one, as "lie" and "lay" do, or "leaf" and "leave". A name such as Drew is still a name in a story that has "draws", and then "draws" isn't enough for a match either.
- An edition with control characters, apart from tabs, line endings and form feeds, is refused. CR LF counts as one line ending, and an opening byte order mark is dropped. A no-break space, or any other kind outside ASCII, is read and sent as a plain one.
- Unicode's other invisible characters, such as variation selectors, are treated as its format characters are. One that stands alone between spaces is no word, so no highlight begins or ends with it, and a line or a page that has nothing else is blank. One that's in place of a space doesn't divide two words.
- An accent typed as an apostrophe (´) counts as one everywhere, even as a closing quotation mark.
- A story and its place stay when the tutor disconnects, and a tutor may be connected more than once.
- A tutor or a learner may be silent for any length of time. One who stops reading is dropped after about a minute of blocked output.
- Empty lines after a connection's first are ignored.
