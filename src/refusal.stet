// Why a request was turned down. It changed nothing, and the client is sent `ERR` and the name.
pub type Refusal =
  | not_text            // The edition isn't UTF-8, or has control characters.
  | no_words            // The edition is blank.
  | too_many_sentences  // The edition has more than can be aligned.
  | full                // The server is short of memory.
