// Why a request was turned down. It changed nothing, and the client is sent `ERR` and the name.
pub type Refusal =
  | not_text  // The edition isn't UTF-8, or has control characters.
  | no_words  // The edition is blank.
  | full      // The server is short of memory.
