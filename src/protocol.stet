// The lines that clients send. README.md describes them.
import ./edition { Selection, SelectionEnd }
import ./spans { Position }

pub const max_line_size = 512

pub type Name = Text where is_name(it)
pub type UploadSize = Int where 0 <= it <= edition.max_bytes

// A connection's first line says who is calling.
pub type Greeting = tutor(token: Text) | join(group: Text, edition: Text) | editions(group: Text)

// An upload's line is followed by `size` bytes of text.
pub type TutorRequest =
  | story(name: Name, size: Int)
  | edition(name: Name, size: Int)
  | place(Position)
  | start  // PLACE start
  | next
  | check(edition: Text, page: Int)
  | gaps(edition: Text)
  | correct(edition: Text, place: Position, selection: Selection?)  // none for UNMATCH
  | reset(edition: Text)

pub type LearnerRequest = away | rejoin | page(Int)

pub fn is_name(word: Str) -> Bool {
  1 <= word.size <= 64 and word.bytes.all(b => b.is_letter() or b.is_digit() or b is '-' | '_')
}

pub fn parse_greeting(line: [u8]) -> Greeting? {
  match (try line.utf8()).words().list() {
    ["TUTOR", token] => :tutor(token)
    ["JOIN", group, name] => :join(group, name)
    ["EDITIONS", group] => :editions(group)
    else => none
  }
}

pub fn parse_tutor_request(line: [u8]) -> TutorRequest? {
  match (try line.utf8()).words().list() {
    ["STORY", name, size] => :story(try Name.of(name), try size.parse_digits(10))
    ["EDITION", name, size] => :edition(try Name.of(name), try size.parse_digits(10))
    ["PLACE", "start"] => :start
    ["PLACE", position] => :place(try parse_position(position))
    ["NEXT"] => :next
    ["CHECK", name, page] => :check(name, try page.parse_digits(10))
    ["GAPS", name] => :gaps(name)
    ["MATCH", name, place, from, to] => {
      selection = Selection { from: try parse_position(from), to: try parse_selection_end(to) }
      :correct(name, try parse_position(place), selection)
    }
    ["UNMATCH", name, place] => :correct(name, try parse_position(place), none)
    ["RESET", name] => :reset(name)
    else => none
  }
}

pub fn parse_learner_request(line: [u8]) -> LearnerRequest? {
  match (try line.utf8()).words().list() {
    ["AWAY"] => :away
    ["REJOIN"] => :rejoin
    ["PAGE", number] => :page(try number.parse_digits(10))
    else => none
  }
}

// Reads page:line:column, or page:line for the start of a line.
fn parse_position(word: Str) -> Position? {
  match word.split(':').map(part => part.parse_digits(10)) {
    [some(page), some(line)] => Position { page, line, column: 1 }
    [some(page), some(line), some(column)] => Position { page, line, column }
    else => none
  }
}

// Here page:line is the end of the line.
fn parse_selection_end(word: Str) -> SelectionEnd? {
  position = try parse_position(word)
  if word.count(":") == 1 { :line_end(position.page, position.line) } else { :before(position) }
}
