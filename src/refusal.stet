// Why a request was turned down. It changed nothing, and the client is sent `ERR` and the name.
import ./spans { Position }

pub type Refusal =
  | bad_request             // The line isn't one that this client may send.
  | too_long                // The line or the upload is over its limit.
  | bad_token               // No tutor has that token.
  | try_later               // The client's address has sent too many wrong tokens.
  | not_text                // The edition isn't UTF-8, or has control characters.
  | no_words                // The edition is blank.
  | too_many_sentences      // The edition has more than can be aligned.
  | too_many_editions       // The story has as many as it can.
  | name_taken              // The story already has an edition of that name.
  | story_changed           // The tutor began another story while this edition was being aligned.
  | no_story                // The tutor hasn't loaded a story.
  | no_edition              // The story has no edition of that name.
  | no_place                // The edition has no such page, line, column, word or next sentence.
  | same_words              // The tutor's own edition and its reprints can't be corrected or reset.
  | already_read            // Learners may have seen the highlight, so it can only move forward.
  | out_of_order(Position)  // The highlight would pass that of the sentence which begins here.
  | full                    // The server is short of memory or of connections.

pub fn Refusal.reply(self) -> Text {
  if self is :out_of_order(position) { "ERR {@name} {position}\n" } else { "ERR {@name}\n" }
}
