# Read Along Place Broker

In a reading group, page four means something different in every copy. This TCP server aligns the sentences of a story's editions by the words that they share. When the tutor publishes a place, each learner gets the page, line and span of the same passage in their own edition, or is told that it's missing. The tutor can check those matches, correct them, and start afresh.

It's for a classroom's own network, so learners don't sign in. Anyone who can reach it can read the editions, or take every connection and so keep even a tutor out.

## Try it
Build it, and start it with a token for each tutor. Use 16 random bytes in hex for a real one.

    stet build
    TUTORS=ann:0123456789abcdef tmp/main --listen 127.0.0.1:7400

Then, in bash, be the tutor on descriptor 3 and a learner on descriptor 4:

    exec 3<>/dev/tcp/127.0.0.1/7400
    load() { echo "$1 $2 $(wc -c < samples/$2.txt)"; cat samples/$2.txt; }
    { echo TUTOR 0123456789abcdef; load STORY ordinary; load EDITION large-print; load EDITION simplified; } >&3
    head -n 4 <&3

    exec 4<>/dev/tcp/127.0.0.1/7400
    echo JOIN ann simplified >&4; head -n 1 <&4
    echo PLACE 1:5 >&3; head -n 1 <&4
    echo NEXT >&3; head -n 1 <&4

The learner hears:

    WAITING
    AT 2:1:1 2:3:34 Mara puts on his coat. She lights a candle. She climbs the stairs to the top.
    MISSING

## Editions
An edition is UTF-8 text, laid out as it's printed, with a form feed between pages. Leave out page numbers and running heads. Leave out exercises and summaries that quote the story too, since they can draw the highlights to themselves and make the story's own sentences missing. A story may have 16 editions, each of up to 1 MiB and 10,000 sentences. Their names, and the tutors', are 1 to 64 ASCII letters, digits, `-` or `_`.

A title page or a chapter heading on its own page is told by this rule. A page of at most 20 words ends its sentence if its last word begins with a capital or a digit and has no punctuation or hyphen after it, and the next word isn't in lower case. The title is then a sentence of its own. No other page break ends a sentence by itself.

When both editions have the same title or heading at the same point in the story, it gets just itself, and is no part of another sentence's highlight. A heading here is a sentence with no stop, or an unquoted question or exclamation that has a paragraph to itself. Two are the same if they have the same letters and digits, with or without a byline that begins a line in lower case. A title page that both editions begin with is found however each lays it out. Any other title or heading is matched like the story's own sentences.

A blank line ends a heading, unless the edition is double spaced. That's told by counting the lines that carry a sentence on over a blank line: those that begin in lower case after a line with no stop. They have to be at least a tenth of the line ends, and outnumber the line ends that have no blank line. In an edition in capitals, any line after one with no stop counts. Wider spacing is told in the same way.

That's a guess. A byline such as "by Ann Lee" counts as such a line, so in a very short edition with a blank line after nearly every line, it still joins the headings to the sentences after them. Begin it with a capital, or give the headings a second blank line. And a double-spaced edition that hardly ever breaks a sentence is taken for single spaced, so a sentence that it breaks before a capital counts as two.

An edition with its own title page isn't a reprint of yours, so a few of its sentences may be missing or cut short. If the rest has the same words as yours, leave that page empty, keeping its form feed, to have every sentence found. The same goes for a title page that only your edition has.

A position is `page:line:column`, each counted from 1. Blank lines count, and a column is one Unicode character. A span is two positions: its first character, and the column just past its last.

Characters that print nothing, such as byte order marks, zero-width spaces, word joiners and direction marks, make no difference to whether an edition is a reprint, where a sentence ends, or what matches. They stay in the text, each takes a column, and one that's attached to a word is highlighted with it. An opening byte order mark is dropped, and a soft hyphen is a hyphen. `don´t`, typed with an accent, counts as `don't`.

In a match, the forms of an English word count as one: climb and climbed, go and went, child and children. About 150 irregular verbs and the everyday irregular plurals are known (src/irregular.stet). Rarer forms aren't known. A form that's also another word, such as "saw" or "left", counts as the verb. Names alone aren't enough for a match. A hyphen where the other edition has a space makes no difference, so "ice-cream" finds "ice cream". "To-day" finds "today", and a word that's broken over a line finds the whole word.

Aligning a short story takes milliseconds, and a reprint of any size, which has the same words in another layout, well under a second. Two other editions of the largest size take about 4 s and 150 MB, or up to a minute or so if all their sentences are alike. It takes twice as long if both have a heading, and one of them has it at a point where the other doesn't. Lessons carry on meanwhile. A correction to one of them takes about 2 ms, and a reset about 1 ms. Nothing is saved across a restart, and connections aren't encrypted.

## The protocol
Requests and replies are lines. A connection's first line is one of these:

| First line | Reply |
|-|-|
| `TUTOR token` | `OK group`. Each tutor has one group, which goes by their name |
| `JOIN group edition` | A notice of where the tutor is, and another whenever they publish a place, go back to the start, or change their place's highlight in this edition |
| `EDITIONS group` | `OK` and the editions' names. The connection then closes |

| A tutor sends | To | Reply |
|-|-|-|
| `STORY name size`, then `size` bytes | Begin a story with the tutor's own edition, and end any earlier one | `OK pages 2 sentences 17` |
| `EDITION name size`, then `size` bytes | Add another edition | The same, then `missing 4`: how many of the tutor's sentences it lacks |
| `PLACE page:line` or `PLACE page:line:column` | Publish the sentence there | `OK from to`, then `missing` and names if any editions lack it |
| `NEXT` | Publish the next sentence, or the first | The same |
| `PLACE start` | Go back before the first sentence, keeping the editions and corrections. Following learners are sent `WAITING` | `OK` |
| `CHECK edition page` | See what that edition's learners get for each sentence that begins on a page of the tutor's | `OK n`, then n lines: for each sentence, `SENTENCE from to words` and then its `AT` or `MISSING` |
| `GAPS edition` | List what's unmatched, in reading order | `OK n`, then n lines: `MISSING from to words` for a sentence of the tutor's that the edition lacks, and `SPARE from to words` for one of the edition's that no highlight touches. Between two highlights, `MISSING` lines come first |
| `MATCH edition place from to` | Set that edition's highlight for the sentence at `place` | `OK from to words`, for the highlight |
| `UNMATCH edition place` | Make that sentence missing in the edition | `OK` |
| `RESET edition` | Drop all of that edition's corrections | `OK changed n`: how many of the tutor's sentences have another highlight, or have gained or lost one |

| A learner sends | To | Reply |
|-|-|-|
| `AWAY` | Stop following | `OK` |
| `PAGE number` | Read a page of their own edition | `OK n`, then n lines |
| `REJOIN` | Follow again | `OK`, then a notice of the tutor's current place |

| Notice | Meaning |
|-|-|
| `AT from to words` | Highlight this span, which has these words |
| `MISSING` | This edition doesn't have the tutor's sentence, so clear the highlight |
| `WAITING` | The tutor hasn't published a place yet, or has gone back to the start |
| `ENDED` | The tutor has begun another story. The connection closes, so join again |

A notice may come before a reply, but never inside one. A refused request gets `ERR reason` and changes nothing, and src/refusal.stet explains those reasons. The connection closes after a refused first line, and after `ERR bad_request`, `ERR too_long`, `ERR bad_token` or `ERR try_later`. It may close after `ERR full`.

## Checking and correcting
A sentence that's retold in other words comes out missing, and a title may be matched with the story. So look through `GAPS` and `CHECK` before the lesson. They publish nothing.

In a correction, `place` picks your sentence as `PLACE` would, without moving you. `from` and `to` are in the other edition, and without a column they're the start and the end of their lines. The highlight runs from the first to the last whole word that has a character between them.

A correction or a reset counts at once. If it changes the highlight of your current sentence, that edition's following learners are sent the new one. A refused check, correction or reset gets the first of these that applies:

| `ERR` | When |
|-|-|
| `no_story`, `no_edition` | There's no story, or no edition of that name |
| `same_words` | You correct or reset your own edition, or a reprint |
| `no_place` | The page or `place` isn't in your edition, `from` or `to` isn't in the other, or there's no character of a word between them |
| `already_read` | The sentence is at or before your place, and you'd take its highlight away or move either end back. A reset is refused if it would do that to any sentence. Go back before the sentence first, which `PLACE start` always does |
| `out_of_order position` | Either end of the highlight would be before that end of an earlier sentence's, or after that of a later one's. The nearest such sentence of yours begins at `position`, looking among the earlier ones first. Highlights may overlap or be equal |

Corrections last until you reset the edition or the story ends, and aren't saved. So keep those that were accepted in a file, in the order that you made them. These give each of two sentences its own half of "Her fingers are cold and her matches are damp":

    cat > corrections.txt <<END
    MATCH simplified 2:1:30 3:2:1 3:2:21
    MATCH simplified 2:1:53 3:2:26 3:2
    END

Send it whenever you've loaded the editions, before you publish a place:

    cat corrections.txt >&3; head -n $(wc -l < corrections.txt) <&3

The replies are:

    OK 3:2:1 3:2:21 Her fingers are cold
    OK 3:2:26 3:2:47 her matches are damp.

If you send the wrong file, go back to the start and reset the edition. Its highlights are then the automatic ones again, your learners stay connected, and your other editions keep their corrections:

    printf 'PLACE start\nRESET simplified\n' >&3; head -n 2 <&3

The replies are:

    OK
    OK changed 2

## What's proved
These hold for any editions, and are about what the server works out. Reading a request, taking the right step for it, wording the tutor's reply, choosing which refusal to give and delivering a notice are only tested. Nothing proves that the server always answers, or never panics. A panic ends only its connection.

- **Never backward.** Over any run of `PLACE`, `NEXT`, added editions, corrections, resets, `AWAY`, `REJOIN` and late deliveries, neither end of a learner's highlight moves backward unless the tutor has gone back, to an earlier position or to the start (src/lesson.stet).
- **Rereading.** A learner who is away is given no place. One who is following is owed a notice when they join or rejoin, when the tutor publishes a place or goes to the start, and when a correction or a reset changes the current highlight in their edition, and at no other time. The notice is of the tutor's latest place. It isn't proved that they get every place on the way, and they can miss one if the tutor publishes on two connections at once (REVIEWS.md).
- **Whole words.** A highlight, corrected or not, lies within the learner's own text and never cuts a word. A word is what stands between spaces, tabs, line ends or page breaks, and one that breaks off at a hyphen carries on after them (src/spans.stet lists the hyphens). Characters that print nothing don't hide that hyphen, and no highlight begins or ends with a word of only those. Telling which they are is only tested.
- **What's sent.** A notice is worked out for the edition that the learner joined. `AT` gives the pages, lines and columns of the highlight, and exactly its words. `PAGE` gives exactly that page, by the same count of pages and lines, and says how many lines follow.
- **Checking.** `CHECK` picks the sentences that begin on the page, and for each shows exactly the notice that a learner of that edition is given. `GAPS` picks just the tutor's sentences that have no highlight, and just the edition's that no highlight touches. The order and the number of their lines are only tested.
- **Corrections.** One changes only that sentence's highlight, in that edition, and a refused one changes nothing. It never changes an edition's text, or the highlights of the tutor's own edition or a reprint. In any other edition, it's accepted just when its sentence and words are found, and it's neither already read nor out of order. Which words `from` and `to` pick is only tested.
- **Resets.** After one, the edition's highlights are exactly those that it had when it was loaded, and the count is of the sentences whose highlight that changed. It changes no other edition, no text and not the tutor's place, and a refused one changes nothing. It's refused just when the edition is unknown, the tutor's own or a reprint, or when a highlight at or before the tutor's place would be taken away or have an end moved back.
- **Going to the start.** It clears the tutor's place, and keeps every edition and correction.
- **Reprints.** A reprint has the same letters and digits as the tutor's edition, in any layout. In one, a highlight has all of the sentence's letters and digits, and no word that's wholly outside the sentence, though punctuation that stands alone may be added or left out. If the words are also divided in the same places, every sentence is there from its first word to its last, even a row of stars. Telling which characters are letters is only tested.
- **Title pages.** When an edition that isn't a reprint begins with the tutor's title page, the automatic highlights for that page stay on it, and no other reaches back to it. Telling that the pages are the same, and that the title is found, are only tested.
- **Missing passages.** In an edition that isn't a reprint, it isn't proved that a highlight is the right passage, that a passage which is there is found, or that one which was left out is reported as missing. What's proved is the least that an automatic highlight shares with the tutor's sentence, apart from those on such a title page. That's counted in terms: a sentence's words, usually without the common ones, with all the forms of a word as one. Finding the terms, telling which hyphens divide them, and telling which are names, is only tested.
  - It has one of the sentence's terms, and at least two if the sentence has more than three.
  - It has at least a quarter of the sentence's terms, or shares a quarter of its own if it has fewer.
  - Unless it has all of the sentence's terms, one that it shares isn't a name.
  - If several sentences get the same highlight, each has a term in it that the others lack, or else has several terms and all are there.
- **Only the tutor.** A group's story, highlights or place change only on a connection whose token was accepted as that tutor's, and the change leaves the other groups alone. This trusts the library's check of the token. Connections can't read the environment, where the tokens are.

## What's only tested
- That a passage is found in an edition that isn't a reprint, and that one which merely shares a few words is reported as missing. Alignment is a best guess. It's tested on samples/, on generated editions, and against a search of every pairing.
- That a sentence is found in another tense. It's tested on every form of over 130 irregular verbs, and on generated stories that also leave sentences out.
- That characters that print nothing change no sentence or highlight. It's tested on every format character, and on generated editions that have them anywhere.
- That a title or a heading which both editions have gets just itself.
- That a hyphen in one edition for a space in the other changes no match.
- Where sentences end, including after a title and around a byline, that every word is in one, and which positions `PLACE` accepts.
- That the text of an edition with CR LF or an opening byte order mark is otherwise unchanged. Any other edition is proved to be kept as it was loaded, except that spaces outside ASCII become plain ones.
- Reading requests, taking the right step of a lesson for each, the tutor's replies, accepting a right token and refusing a wrong one, and delivering the notices. Generated lessons with two groups and intruders are compared with a plain model, and generated editions are read through by `AT` and `PAGE`.
- The replies to `CHECK`, `GAPS`, `MATCH`, `UNMATCH` and `RESET`, and that learners can't send those. Generated lessons of corrections and resets are compared with a plain model, and every span of small generated editions is tried.
- Keeping each edition with the story that it was aligned to, slow learners, and clients that act at the same time.
- The built server, with the largest editions, a thousand corrections, a thousand resets and 300 learners.
