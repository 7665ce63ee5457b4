// Measures how much wording two passages share. A passage is a run of sentences, and a sentence is
// its list of terms.

// The most sentences that a passage may have.
pub const longest_run = 5

// The weight of a term that's in just one sentence of each edition. Commoner terms weigh less.
pub const rare_weight = 100

pub type Weights { of_term: Map<Text, Int> }

pub fn Weights.new(original: [List<Text>], other: [List<Text>]) -> Weights {
  var counts = Map<Text, Int>()
  for sentence in original {
    for term in sentence { counts.increment(term) }
  }

  for sentence in other {
    for term in sentence { counts.increment(term) }
  }

  total = F64(original.size + other.size)
  for _, edit count in counts {
    rarity = (1.0 + total / F64(max(count, 2))).ln() / (1.0 + total / 2.0).ln()
    count = (rarity * F64(rare_weight)).ceil().to_int() else panic("a rarity is at most 1")
  }

  Weights { of_term: counts }
}

// A passage's distinct terms with their weights, and the total of those.
pub data Passage { terms: Map<Text, Int>, weight: Int }

pub fn Weights.passage(self, sentences: [List<Text>]) -> Passage {
  var terms = Map<Text, Int>()
  for sentence in sentences {
    for term in sentence {
      terms[term] = @of_term.get(term) else panic("every term was counted")
    }
  }

  Passage { terms, weight: terms.values().sum() }
}

// All of an edition's passages of one length, each known by the index of its first sentence.
pub type Index { pub readonly weights: List<Int>, passages_with: Map<Text, List<u32>> }

pub fn Index.new(sentences: [List<Text>], length: Size, weights: Weights) -> Index {
  var index = Index { weights: [], passages_with: Map() }
  for end in length..=sentences.size {
    passage = weights.passage(sentences[end - length..end])
    for term, _ in passage.terms {
      index.passages_with.get_or_insert(term, []).push(u32(end - length))
    }

    index.weights.push(passage.weight)
  }

  index
}

// Returns the weight of the terms that each of the index's passages shares with this one.
pub fn Index.shared_with(self, passage: Passage) -> List<Int> {
  var shared = List.filled(@weights.size, 0)
  for term, weight in passage.terms {
    for first in @passages_with.get(term) else continue { shared[first] += weight }
  }

  shared
}
