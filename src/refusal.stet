// Why a request was turned down. It changed nothing, and the client is sent `ERR` and the name.
pub type Refusal =
  | not_text            // The edition isn't UTF-8, or has control characters.
  | no_words            // The edition is blank.
  | too_many_sentences  // The edition has more than can be aligned.
  | no_story            // The tutor hasn't loaded a story.
  | no_place            // The edition has no such page, line or column, or no more sentences.
  | full                // The server is short of memory.
