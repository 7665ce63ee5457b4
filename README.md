# Read Along Place Broker

In a reading group, page four means something different in every copy. This TCP server lets a tutor share their place in a story with learners who are reading other editions of it, such as a large print or a simplified one.

The tutor loads the editions, and the server matches their sentences by the words that they share. When the tutor publishes a place, each learner gets the page, line and span of the same passage in their own edition, or is told that it's missing. Learners can step away to reread, and then rejoin at the tutor's place.

## Running a lesson
The examples on this page run one after another in one bash shell, from the project's top. First build the server, and start it with a name and a token for each tutor, with commas between tutors. Use 16 random bytes in hex for a real token.

    stet build
    TUTORS=ann:0123456789abcdef tmp/main --listen 127.0.0.1:7400 &
    server=$!; sleep 1

Connect as the tutor on descriptor 3. Sign in, and load your own edition and then two others:

    exec 3<>/dev/tcp/127.0.0.1/7400
    load() { echo "$1 $2 $(wc -c < samples/$2.txt)"; cat samples/$2.txt; }
    { echo TUTOR 0123456789abcdef; load STORY ordinary; load EDITION large-print; load EDITION simplified; } >&3
    head -n 4 <&3

The replies say that the simplified edition lacks four of your sentences:

    OK ann
    OK pages 2 sentences 17
    OK pages 6 sentences 17 missing 0
    OK pages 5 sentences 19 missing 4

Now join as a learner on descriptor 4. As the tutor, publish the sentence on page 1, line 5, and then the next one:

    exec 4<>/dev/tcp/127.0.0.1/7400
    echo JOIN ann simplified >&4; head -n 1 <&4
    echo PLACE 1:5 >&3; head -n 1 <&3; head -n 1 <&4
    echo NEXT >&3; head -n 1 <&3; head -n 1 <&4

The `OK` lines are the tutor's replies, and the others are what the learner hears:

    WAITING
    OK 1:4:58 1:6:56
    AT 2:1:1 2:3:34 Mara puts on his coat. She lights a candle. She climbs the stairs to the top.
    OK 1:6:57 1:7:42 missing simplified
    MISSING

A position is `page:line:column`, each counted from 1. Blank lines count, and a column is one Unicode character. A span is two positions: its first character, and the column just past its last.

## Preparing editions
An edition is UTF-8 text, laid out as it's printed, with a form feed between pages. Leave out page numbers and running heads. Leave out exercises and summaries that quote the story too, since they can draw the highlights to themselves.

An edition with the same letters and digits as yours, in any layout, is a *reprint*, and every sentence is found in it. A title page that only one of them has stops it from being a reprint, and a few sentences may then be missing or cut short. So leave that page empty, and keep its form feed.

Any other edition is matched by a best guess. Capitals, hyphens and the forms of an English word make little difference, so "went" finds "goes" and "ice-cream" finds "ice cream". Names alone aren't enough for a match.

Give each title or heading a page of its own, or put a blank line after it. In a double-spaced edition it needs two. If both editions have it at the same point in the story, it's highlighted by itself. NOTES.md has the fine points of matching.

## Checking and correcting matches
Before the lesson, use `GAPS` to list what's unmatched, and `CHECK` to see what learners will get for a page. Neither publishes anything. Then use `MATCH` to set a sentence's highlight, or `UNMATCH` to make it missing.

Corrections last until you reset the edition or the story ends. So keep them in a file, in the order that you made them, and send it whenever you've loaded the editions. These give each of two sentences its own half of "Her fingers are cold and her matches are damp":

    cat > tmp/corrections.txt <<END
    MATCH simplified 2:1:30 3:2:1 3:2:21
    MATCH simplified 2:1:53 3:2:26 3:2
    END
    cat tmp/corrections.txt >&3; head -n 2 <&3

The replies give the new highlights:

    OK 3:2:1 3:2:21 Her fingers are cold
    OK 3:2:26 3:2:47 her matches are damp.

If you send the wrong file, go back to the start and reset the edition. Its highlights are then the automatic ones again, your learners stay connected, and your other editions keep their corrections:

    printf 'PLACE start\nRESET simplified\n' >&3; head -n 2 <&3

The second reply counts the highlights that changed:

    OK
    OK changed 2

When you've finished, stop the server:

    kill $server

## The protocol
Requests and replies are lines. The names of tutors and editions are 1 to 64 ASCII letters, digits, `-` or `_`. A connection's first line is one of these:

| First line | Reply |
|-|-|
| `TUTOR token` | `OK group`. Each tutor has one group, which goes by their name |
| `JOIN group edition` | A notice of where the tutor is, and another whenever they publish a place, go back to the start, or change their place's highlight in this edition |
| `EDITIONS group` | `OK` and the editions' names. The connection then closes |

| A tutor sends | To | Reply |
|-|-|-|
| `STORY name size`, then `size` bytes | Begin a story with the tutor's own edition, and end any earlier one | `OK pages 2 sentences 17` |
| `EDITION name size`, then `size` bytes | Add another edition | The same, then `missing 4`: how many of the tutor's sentences it lacks |
| `PLACE page:line` or `PLACE page:line:column` | Publish the sentence there | `OK from to`, then `missing` and names if any editions lack it |
| `NEXT` | Publish the next sentence, or the first | The same |
| `PLACE start` | Go back before the first sentence, keeping the editions and corrections. Following learners are sent `WAITING` | `OK` |
| `CHECK edition page` | See what that edition's learners get for each sentence that begins on a page of the tutor's | `OK n`, then n lines: for each sentence, `SENTENCE from to words` and then its `AT` or `MISSING` |
| `GAPS edition` | List what's unmatched, in reading order | `OK n`, then n lines: `MISSING from to words` for a sentence of the tutor's that the edition lacks, and `SPARE from to words` for one of the edition's that no highlight touches. Between two highlights, `MISSING` lines come first |
| `MATCH edition place from to` | Set that edition's highlight for the sentence at `place` | `OK from to words`, for the highlight |
| `UNMATCH edition place` | Make that sentence missing in the edition | `OK` |
| `RESET edition` | Drop all of that edition's corrections | `OK changed n`: how many of the tutor's sentences have another highlight, or have gained or lost one |

| A learner sends | To | Reply |
|-|-|-|
| `AWAY` | Stop following | `OK` |
| `PAGE number` | Read a page of their own edition | `OK n`, then n lines |
| `REJOIN` | Follow again | `OK`, then a notice of the tutor's current place |

| Notice | Meaning |
|-|-|
| `AT from to words` | Highlight this span, which has these words |
| `MISSING` | This edition doesn't have the tutor's sentence, so clear the highlight |
| `WAITING` | The tutor hasn't published a place yet, or has gone back to the start |
| `ENDED` | The tutor has begun another story. The connection closes, so join again |

A notice may come before a reply, but never inside one.

In a correction, `place` picks your sentence as `PLACE` would, without moving you. `from` and `to` are in the other edition, and without a column they're the start and the end of their lines. The highlight runs from the first to the last whole word that has a character between them. A correction or a reset counts at once.

A refused request gets `ERR` and a reason, and changes nothing. The connection closes after a refused first line, and after any of the first four reasons. It may close after `full`. A check, a correction or a reset gets the first of the last six that applies.

| `ERR` | Meaning |
|-|-|
| `bad_request` | The line isn't a request that you may send, or a name or a number in it is malformed. Commands are in capitals |
| `too_long` | The line has more than 512 bytes, or the upload has more than 1 MiB |
| `bad_token` | No tutor has that token |
| `try_later` | Your Internet address has sent too many wrong tokens, so wait a few seconds |
| `full` | The server is short of memory or of connections |
| `not_text` | The edition isn't UTF-8, or has control characters other than tabs, line ends and form feeds |
| `no_words` | The edition is blank |
| `too_many_sentences` | The edition has more than 10,000 sentences |
| `too_many_editions` | The story already has 16 editions, counting yours |
| `name_taken` | The story already has an edition of that name. An edition can't be replaced or removed, so use another name or begin the story again |
| `story_changed` | You began another story while this edition was being matched, so load it again |
| `no_story` | The group has no story, or there's no such group |
| `no_edition` | The story has no edition of that name |
| `same_words` | Your own edition and its reprints can't be corrected or reset |
| `no_place` | The edition has no such page or position, or no sentence at or after it. `NEXT` gets this after the last sentence, and `MATCH` if there's no character of a word between `from` and `to` |
| `already_read` | The sentence is at or before your place, and you'd take its highlight away or move either end back. A reset is refused if it would do that to any sentence. Go back before the sentence first, which `PLACE start` always does |
| `out_of_order position` | Either end of the highlight would be before that end of an earlier sentence's, or after that of a later one's. The nearest such sentence of yours begins at `position`, looking among the earlier ones first, so correct that one first. Highlights may overlap or be equal |

## Limits
- A wrong match isn't in `GAPS` or the `missing` count, so "Tom wept" may get "Tom laughed" unnoticed. Read through `CHECK`, and correct it.
- A sentence that's retold in other words is missing. Punctuation inside a word can lose one too, since `$1,000` doesn't find `$1000`. A sentence can also be lost among neighbors that share only names. `GAPS` lists all of these, and `MATCH` mends them.
- A repeated sentence goes to its first use, even in a part that the edition leaves out. Unmatch that use, and match the right one.
- Speech can drop out of its highlight, so `"Who is it?" she asked.` gets only `Rosa asks.` from `"Who is it?" Rosa asks.` The speech is `SPARE` in `GAPS`, and `MATCH` can widen the highlight.
- A title can be missing if only your edition has a byline under it. "The Storm" is found with `by Ann Lee`, but not with `by Ann Marie Lee`. Match it yourself.
- A sentence doesn't end at a stop with a footnote mark after it, at `St.`, or at some foreign stops, such as the German `.“` and the Hindi `।`. Two sentences are then one place, so take the mark out, write `Street`, or put a blank line between them.
- An edition whose lines end in a lone CR is `not_text`. Save it with LF or CR LF.
- A story may have 16 editions, each of up to 1 MiB and 10,000 sentences. A short story or a reprint loads in under a second. The largest others take 4 to 8 s and about 150 MB, or a minute or so if all their sentences are alike. Lessons carry on meanwhile.
- If you publish on two connections at once, learners can skip a place, though they end at the right one. Publish on just one.
- Half a line ends a connection after a minute, with no `ERR`. Send each line whole.
- Nothing is saved across a restart. Load the editions and your corrections again, and have the learners join again.
- Learners don't sign in, and connections aren't encrypted. Anyone who can reach the server can read the editions, or take every connection and so keep even a tutor out. Run it on a classroom's own network.

## What's proved
These hold for any editions, and are about what the server works out. Nothing proves that it always answers or never panics, though a panic ends only its connection.

- **Never backward.** Neither end of a learner's highlight moves backward unless the tutor has gone back, whatever is corrected, reset or delivered late.
- **Rereading.** A learner who is away is given no place. One who is following is owed the tutor's latest place just when they join or rejoin, the tutor publishes a place or goes to the start, or its highlight changes. They may not get every place on the way.
- **Whole words.** A highlight lies within the learner's own text and never cuts a word, even one that's broken at a hyphen. It never begins or ends with a word that prints nothing.
- **What's sent.** `AT` gives the position and exactly the words of a highlight in the edition that the learner joined, and `PAGE` gives exactly that page. The text is as it was loaded, apart from spaces outside ASCII, unless it has CR LF or an opening byte order mark.
- **Checking.** `CHECK` shows exactly the notice that a learner is given, for each sentence that begins on the page. `GAPS` picks just the sentences that are missing or spare.
- **Corrections and resets.** A correction changes only one highlight. A reset brings back exactly the highlights that one edition was loaded with, and counts those that changed. Each is refused only for the reasons above, and then changes nothing. Going to the start clears the tutor's place, and keeps every edition and correction.
- **Reprints.** A highlight has all of its sentence's letters and digits, and no word whose letters and digits are all outside it. If the words are also divided in the same places, it runs from the sentence's first word to its last.
- **Title pages.** If an edition that isn't a reprint is taken to begin with the tutor's title page, the automatic highlights for that page stay on it, and no other reaches back to it.
- **Missing passages.** Outside a reprint, any other automatic highlight shares some terms with the tutor's sentence. Terms are words, usually without the common ones, with all the forms of a word as one.
  - A highlight has one of the sentence's terms, or at least two if there are more than three.
  - It shares at least a quarter of the terms of whichever has fewer.
  - Unless it has all of them, one that it shares isn't a name.
  - If several sentences get the same highlight, each has a term in it that the others lack, or else has several terms and all are there.
- **Only the tutor.** A group's story, highlights and place change only on a connection whose token the library accepted as that tutor's, and other groups are left alone. Connections can't read the environment, where the tokens are.

## What's only tested
- Outside a reprint, it's only tested that a highlight is the right passage, that a passage which is there is found, and that one which was left out is missing. That includes other tenses, hyphens, titles and headings. The tests use samples/, generated editions, and a search of every pairing.
- Telling where sentences end, which characters are letters or print nothing, which words are terms or names, and whether two title pages are the same is only tested.
- Generated lessons are compared with two plain models. They test reading requests and tokens, taking the right step for each, picking the sentence at a position and a `MATCH`'s words, choosing a refusal, wording and ordering the tutor's replies, and delivering notices.
- Other tests have slow learners, clients that act at the same time, and an edition that races a new story. The built server is tried with the largest editions, a thousand corrections, a thousand resets and 300 learners.
