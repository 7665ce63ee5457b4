# Notes

## Open questions
None.

## Rules that must always hold
1. When my tutor moves forward, I'm never moved backward.
2. If my edition doesn't have the passage, I'm told that it's missing, and I'm not sent somewhere else.
3. What's highlighted is in my own text, and never cuts a word, even one that's broken over a line or a page.
4. The page and line that I'm given are where those words are in my copy.
5. While I'm away rereading, nothing moves me. When I rejoin, I'm at the tutor's current place.
6. Only my tutor can change my group's story or place.
7. If my edition has the same words as my tutor's, in any layout, it has every sentence, whole.
8. A sentence is never missing from my edition just because its common verbs are in another tense.
9. A title, as the rule below tells one, is no part of the sentence after it. If both editions begin with the same title page, the title is found and is highlighted alone, unless my tutor corrects it.
10. What my tutor sees when they check is exactly what I'm sent.
11. A correction changes only one sentence's highlight in one edition. A reset changes only one edition's highlights, to exactly those that it had when my tutor loaded it. A refused one changes nothing.
12. Characters that print nothing never change which words I'm sent, or whether my edition is a reprint.
13. A sentence is never missing just because one edition has a hyphen where the other has a space.

Rules 1, 3, 4, 5 and 7 hold whatever the tutor corrects or resets. Rules 2, 8 and 13 are about the automatic matching, since a correction is the tutor's word on whether an edition has a passage.

## Other rules
The owner decided those that are marked (owner).

### Lessons
- The tutor's place is a whole sentence. A line that begins in mid-sentence means that sentence, and a position between two sentences means the later one.
- Publishing the same place again sends it again, and that goes for `PLACE start` too (owner). `start` isn't a position in any other request.
- If the tutor goes back, learners go back too. After that, a learner's next highlight may be before their last, even if the tutor went back only to a missing passage (owner).
- A learner who keeps up is sent every place. One whose connection falls behind skips to the tutor's current place (owner).
- A story and its place stay when the tutor disconnects, and a tutor may be connected more than once. If a `STORY` is refused, an `EDITION` that follows it is added to the earlier story.
- A tutor or a learner may be silent between requests for any length of time. One who stops reading is dropped after about a minute of blocked output.
- One Internet address may take only half of the connections (owner).
- A request may have spaces or tabs around its words, and may end in CR LF. Empty lines after a connection's first are ignored.
- The program exits with code 2, without listening, if a setting is missing or a tutor's name isn't allowed.

### Checks, corrections and resets
- A reset is `already_read` even if all that it would take away is a match for a sentence that was missing, and nobody would move back (owner).
- A name that no edition could have is `no_edition` in these requests, as it is in `JOIN`.
- The spaces and line ends inside a word that's broken at a hyphen aren't characters of it, so a `MATCH` of only those is `no_place`.
- A blank page has no lines for `MATCH`, and `CHECK` and `PAGE` give `OK 0` for it. Blank pages at the end aren't in the edition at all.
- A reply to `CHECK` or `GAPS` shows the matches as they were when it began, even if another connection corrects or resets them while it's being sent.

### Characters
- CR LF counts as one line end, and an opening byte order mark is dropped. A no-break space, or any other kind outside ASCII, is read and sent as a plain one. Unicode's line and paragraph separators are `not_text`.
- The characters that print nothing are Unicode's format characters and its other invisible ones, such as zero-width spaces, direction marks and variation selectors. They stay in the text, each takes a column, and one that's attached to a word is highlighted with it. They never divide words or decide where a sentence ends, and a line or a page that has nothing else is blank. A soft hyphen isn't one of them, and counts as a hyphen.
- An accent typed as an apostrophe (´) counts as one everywhere, even as a closing quotation mark.

### Where sentences end
- The stop after an initial, or after an abbreviation such as "Mr.", doesn't end a sentence. Letters that follow a digit, or an apostrophe inside a word, are neither, so "4B.", "21ST." and "DON'T." do end one.
- A word that ends in a single hyphen is joined to the next, so a sentence never ends there. Two hyphens are a dash.
- A page break ends a sentence only after a *title*. That's a page of at most 20 words whose last word begins with a capital or a digit and has no punctuation or hyphen after it, where the next word isn't in lower case, as "and" and "21st" are. A word that's broken over a page counts on the page where it ends, one that opens a quotation doesn't begin with a capital, and a symbol such as ® isn't punctuation. This also cuts a sentence that only looks like a title, as on short pages in capitals.
- Within a page, a sentence with no stop ends where there's more space after it than a line has, unless the next line begins in lower case, as a byline does.
- An edition is double spaced if enough lines carry a sentence on over a blank line, by beginning in lower case after a line with no stop. They have to be at least a tenth of the line ends, and outnumber those that have no blank line. In an edition in capitals, any line after one with no stop counts. Wider spacing is told in the same way. A byline counts too, so it can join the headings of a very short edition to their sentences, unless it begins with a capital. And a double-spaced edition that hardly ever breaks a sentence is taken for single spaced.

### Matching titles and headings
- A *heading* is a sentence with no stop, such as a title, or an unquoted question or exclamation that has a paragraph to itself. Two are the same if they have the same letters and digits, with or without a byline. They get just each other, unless the sentences that this would put out of order are a better match. If only the tutor's edition divides one into several sentences or gives it a byline, the rules for words below still apply. So a part that has only common words or nothing of its own may be missing, and so may a title that's just names or a single word.
- Two editions have the same *title page* if their first pages that aren't blank end in a title, and have the same letters and digits. Each of the tutor's sentences there gets the edition's that have its letters.
- Any other title or heading is matched like the story's own sentences, so "The Lamp" may get "The lamp is out" (owner). Where two matches are equally good, a title goes with a title, and any other sentence with one that isn't.

### Matching words
- Where a reprint's spaces differ from the tutor's, punctuation that stands alone may be highlighted with the sentence beside it, or not at all. The rest of these rules are for other editions.
- Capitals, punctuation between words, regular English endings and common English words don't count. Every form of "be", "have", "do" and "say" is a common word, and "could" is a form of "can", as "would", "should" and "might" are of theirs. Other languages that put spaces between words work, but less well.
- About 150 irregular verbs and the everyday irregular plurals are known (src/irregular.stet). Rarer forms aren't, nor a few regular ones, such as "picnicked" and "mustn't". A form that counts as an irregular verb doesn't count as its other word, so "rose" matches "rises" and not "roses". Irregular words that share a form count as one, as "lie" and "lay" do, or "leaf" and "leave".
- A hyphen divides two words if either edition has a space between those words, in any of their forms, and otherwise it joins them. So "to-day" finds "today", a word that's broken over a line finds the whole word, and "ice-cream" alone doesn't find "cream". Once a compound is divided, so is its closed form, so "today" counts as "to day" in a story that has both "to-day" and "day to day". The word on each side of the hyphen is recognized if it's in at most four pieces itself. "Be-" is divided only by "be" and not its other forms, so "was coming" leaves "be-came" whole.
- One shared word is enough only for a short sentence, so "The great lamp had gone out" finds "The lamp is out". The server never guesses from a sentence's neighbors (owner).
- Shared names are enough only if the tutor's sentence has nothing else but common words. A name is a word that's never in lower case, and that somewhere has a capital in mid-sentence, so Tom isn't one if he only begins sentences and is hardly named elsewhere (owner). Drew is still a name in a story that has "draws", and then "draws" isn't enough for a match either.
- A name that's joined by a non-breaking, small or full-width hyphen isn't known for a name. So "Then Mary-Jane wept" gets "Then Mary-Jane laughed" with one of those, though it's missing with a plain hyphen.
- A sentence of only common words is compared only with others of its kind. So "He was not there" is missing if an edition joins it to its neighbor, and "It was over" may get "It was not her" (owner).
- One sentence can match up to five in the other edition, in either direction, and two can match two. A longer retelling is matched only in part (owner).
- Where an edition merges the tutor's sentences, words that one shares with the others don't count for it, unless it has several and all are there. If just one word counts, at most one may be absent.
- A passage that an edition moves out of order is reported as missing, since following it would break rule 1. Two neighbors that are swapped may be highlighted together.
