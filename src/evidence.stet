// Decides whether a passage tells one sentence of the tutor's. A pairing only weighs whole runs of
// sentences, so a run that's a good match can still span a sentence that was left out.
//
// `merged` is the tutor's sentences that were paired with the passage together, and `at` is the one
// in question. A sentence is its list of terms.

pub spec fn has_term(passage: [List<Text>], term: Text) -> Bool {
  any sentence in passage { sentence.has(term) }
}

// How many of the sentence's terms the passage has.
pub spec fn shared_count(sentence: [Text], passage: [List<Text>]) -> Int {
  sentence.count(term => has_term(passage, term))
}

// The passage has all of the sentence's terms, or one that isn't a name.
pub spec fn is_more_than_names(sentence: [Text], passage: [List<Text>], names: Set<Text>) -> Bool {
  shared_count(sentence, passage) == sentence.size
    or any term in sentence { has_term(passage, term) and not names.has(term) }
}

// They share at least a quarter of the sentence's terms, or of the passage's if that has fewer.
pub spec fn is_fair_share(sentence: [Text], passage: [List<Text>]) -> Bool {
  4 * shared_count(sentence, passage) >= min(sentence.size, passage.sum(terms => terms.size))
}

pub fn is_told(merged: [List<Text>], at: Size, passage: [List<Text>], names: Set<Text>) -> Bool {
  require at < merged.size
  spec sentence = merged[at]
  spec shared = shared_count(sentence, passage)

  // One term, such as a name, never stands for a sentence of more than three, or two in a merge.
  claim if result {
    shared >= 2 or shared == 1 and sentence.size <= if merged.size == 1 { 3 } else { 2 }
  }

  // What its neighbors account for never stands for a sentence, unless that's all it says.
  claim if result {
    shared == sentence.size >= 2 or any term in sentence {
      has_term(passage, term)
        and every other in 0..merged.size { other == at or not merged[other].has(term) }
    }
  }

  // Names never stand for a sentence that says anything more.
  claim if result { is_more_than_names(sentence, passage, names) }

  // A few stray words never stand for a long sentence in a long passage.
  claim if result { is_fair_share(sentence, passage) }

  // A sentence of several terms is always told by a passage that has them all.
  claim if shared == sentence.size >= 2 { result }

  in_passage = all_terms(passage)
  (before, after) = (all_terms(merged[..at]), all_terms(merged[at + 1..]))
  absent = merged[at].count(term => not in_passage.has(term))
  own = merged[at].filter(
    term => in_passage.has(term) and not before.has(term) and not after.has(term)
  )
  prove shared + absent == sentence.size and own.size <= shared
  if absent > 0 and own.all(term => names.has(term)) { return false }
  match own.size {
    0 => absent == 0 and merged[at].size >= 2
    1 => absent <= if merged.size == 1 { 2 } else { 1 }
    else => 4 * (merged[at].size - absent) >= min(merged[at].size, passage.sum(terms => terms.size))
  }
}

fn all_terms(passage: [List<Text>]) -> Set<Text> {
  claim every term: Text { result.has(term) == has_term(passage, term) }

  var terms = Set<Text>()
  for sentence in passage { terms.extend(sentence) }
  terms
}
