# Notes

## Open questions
SPEC.md is a brief, so these were decided without the owner.
- **Should a story outlast a restart?** The spec doesn't ask for it, so nothing is saved. The tutor loads the editions again.
- **Should learners sign in?** They don't. Anyone who can reach the port and knows a tutor's name can follow that tutor and read the editions. Tutors need a token.
- **Is a sentence that was retold in wholly different words missing?** It's reported as missing, since the spec aligns by shared words. The server never guesses from a sentence's neighbors.
- **Does a learner have to be sent every place?** One who keeps up is. One whose connection falls behind skips to the tutor's current place.

## Rules that must always hold
1. When my tutor moves forward, I'm never moved backward.
2. If my edition doesn't have the passage, I'm told that it's missing, and I'm not sent somewhere else.
3. What's highlighted is in my own text, and never cuts a word.
4. The page and line that I'm given are where those words are in my copy.
5. While I'm away rereading, nothing moves me. When I rejoin, I'm at the tutor's current place.
6. Only my tutor can change my group's story or place.
