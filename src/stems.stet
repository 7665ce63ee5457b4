// Brings the forms of an English word together as one term.
import ./irregular { plain_form }

// Returns the term of a folded word, taken by itself.
pub fn term_of(word: Str) -> Text { stem(plain_form(word)) }

// Strips the usual English endings. The result needn't be a word, so long as a word's forms agree.
// A word may itself look like such a form, as "reply" and "speed" do, so it goes on until none is
// left.
pub fn stem(word: Str) -> Text {
  var root: Text = if word.ends_with("ss") { word } else { without_ending(word, "s") }
  loop {
    // As in "carried".
    if root.ends_with("i") {
      root.truncate(root.size - 1)
      root.push('y')
    }

    size = without_last_ending(root).size
    if size == root.size { return root }
    root.truncate(size)
  }
}

fn without_last_ending(word: Str) -> Str {
  for ending in ["ing", "ed", "e"] {
    if word.strip_suffix(ending) is some(rest) and (rest.size >= 3 or is_short_root(rest)) {
      return rest
    }
  }

  // As in "trimmed".
  is_doubled = word.bytes.last_items(2) is [before, last] and before == last and last.is_letter()
  without_ending(word, if is_doubled { word.last_bytes(1) } else { "ly" })
}

// As in "going", "used" and "dying", but not "thing", "shed" or "seed".
fn is_short_root(rest: Str) -> Bool {
  rest.size == 2 and rest.bytes.any(b => "aeiouy".has(b)) and not rest.ends_with("e")
}

// Leaves at least three bytes, so that "gas" and "fly" stay as they are.
fn without_ending(word: Str, ending: Str) -> Str {
  if word.strip_suffix(ending) is some(rest) and rest.size >= 3 { rest } else { word }
}
