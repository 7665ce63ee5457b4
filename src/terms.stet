// Reduces a sentence to its terms, which are the words that it's compared by. Capitals,
// punctuation, layout and which form a word is in make no difference to them.
import unicode
import ./compounds { Compounds, mark_hyphens }
import ./irregular { plain_form, plain_forms_of }
import ./letters { fold, split_words }
import ./stems { stem, term_of }
import ./unseen { as_read }

// Almost any two English sentences share one of these, in some form, so they say nothing about a
// match.
const common_words: Set<Text> = Set.of(
  """
    a about after again all also an and any as at be because before but by can do down for from
    have he her here hers herself him himself his how i if in into it its itself just may me more
    most much must my no nor not now of off on once only onto or our out over say shall she so
    some such than that the their them then there these they this those to too until up upon us
    very we what when where which while who whom whose why will with you your
    """.words()
    .map(word => "{word}")
)

// Returns each term once. A sentence that has only common words, or only punctuation, is compared
// by those, so that it can still be found in another edition.
pub fn terms_of(sentence: Str, compounds: Compounds = Compounds([])) -> List<Text> {
  divided = split_words(mark_hyphens(fold(sentence)))
    .flat_map(word => compounds.divide(word))
    .flat_map(word => compounds.divide_closed(word))
  words = plain_forms_of(divided)
  telling = words.filter(word => not common_words.has(word))
  terms = if not telling.is_empty() {
    telling.map(stem)
  } else if not words.is_empty() {
    words.map(word => "{word}")
  } else {
    as_read(sentence).words().map(word => "{word}")
  }

  Set.of(terms).keys()
}

// Returns the terms that are names in these sentences. A name is never in lower case, and somewhere
// it has a capital that isn't just the start of a sentence or a quotation.
pub fn names_in(sentences: [Str], compounds: Compounds = Compounds([])) -> Set<Text> {
  var names = Set<Text>(), lower_case = Set<Text>()
  for sentence in sentences {
    // Folding would lose the capitals. Without it only the basic hyphens are marked, so a variant
    // ends a phrase, and a name that it joins is missed. NOTES.md has that limit.
    for phrase in unicode.split_where(mark_hyphens(as_read(sentence)), ends_phrase) {
      words = split_words(phrase).flat_map(word => compounds.divide(word))
      for at, word in words {
        if starts_lower_case(word) {
          lower_case.add(word)
        } else if is_capitalized(word)
            and (at > 0 or words.get(1) is some(next) and is_capitalized(next)) {
          // A phrase's first word counts if it begins a longer name, as in "Mr. Bell".
          names.add(word)
        }
      }
    }
  }

  // "Drew" is still a name in a story that has "draws", though they're one term.
  in_lower_case = Set.of(telling_words(lower_case).map(word => stem(word)))
  Set.of(
    telling_words(names)
      .filter(name => not in_lower_case.has(stem(name)))
      .map(name => term_of(name))
  )
}

fn telling_words(words: Set<Text>) -> List<Text> {
  words.map(word => fold(word)).filter(word => not common_words.has(plain_form(word)))
}

fn starts_lower_case(word: Str) -> Bool {
  word.chars.first() is some(first) and unicode.is_lower(first)
}

// A word that's all in capitals shows nothing, since a whole edition may be. An initial counts.
fn is_capitalized(word: Str) -> Bool {
  word.chars.first() is some(first)
    and unicode.is_upper(first)
    and (word.char_count() == 1 and word != "I" or word.chars.any(unicode.is_lower))
}

// A name may have a dot or an apostrophe in it, as in "Dr. O'Neill".
fn ends_phrase(c: Char) -> Bool {
  c is not '.' | '\'' | '’' and unicode.is_punctuation_or_symbol(c)
}
