// Pairs the sentences of the tutor's edition with those of another, in order. A sentence is its
// list of terms.
//
// A pairing is a path through both editions, from their starts to their ends. Dynamic programming
// finds the path whose steps gain the most, in time and bytes of about the product of their sizes.
import ./evidence { has_term, is_fair_share, is_more_than_names, shared_count }
import ./headings { Headings }
import ./passages { Index, Weights }

// A step passes over this many sentences of each edition. One that takes from both pairs them, and
// pays a penalty if it isn't one for one, in hundredths of a rare term.
table Step   | original: Size | other: Size | penalty: Int {
  dropped    | 1              | 0           | 0
  added      | 0              | 1           | 0
  kept       | 1              | 1           | 0
  split_2    | 1              | 2           | 10
  split_3    | 1              | 3           | 20
  split_4    | 1              | 4           | 30
  split_5    | 1              | 5           | 40
  merged_2   | 2              | 1           | 30
  merged_3   | 3              | 1           | 60
  merged_4   | 4              | 1           | 90
  merged_5   | 5              | 1           | 120
  rearranged | 2              | 2           | 150
}

pub const longest_run = 5

// The sentences from `first` to `last`, including both.
pub data Run { first: Size, last: Size }

// Whether each of an edition's sentences is a title.
pub data Titles { original: List<Bool>, other: List<Bool> }

// The passage shares enough with the sentence to be highlighted for it. Names alone aren't enough,
// nor a small part of both, nor one term for a sentence of more than three.
pub spec fn shares_enough(sentence: [Text], passage: [List<Text>], names: Set<Text>) -> Bool {
  is_more_than_names(sentence, passage, names)
    and is_fair_share(sentence, passage)
    and shared_count(sentence, passage) >= if sentence.size > 3 { 2 } else { 1 }
}

// Returns, for each of the original's sentences, the run of the other's that tells it, if any does.
pub fn pair(
  original: [List<Text>],
  other: [List<Text>],
  names: Set<Text>,
  titles: Titles,
  headings: Headings = Headings {},
) -> List<Run?> {
  claim result.size == original.size
  claim every i, paired in result {
    if paired is some(run) {
      run.first <= run.last < other.size
        and shares_enough(original[i], other[run.first..run.last + 1], names)
    }
  }

  // Of the sentences that are given one run, none is there only for the terms of the others,
  // unless it has several terms and the run has them all.
  claim every i, paired in result {
    if paired is some(run) {
      passage = other[run.first..run.last + 1]
      shared_count(original[i], passage) == original[i].size >= 2 or any term in original[i] {
        has_term(passage, term) and every k in 0..result.size {
          k == i or result[k] != paired or not original[k].has(term)
        }
      }
    }
  }

  claim never_goes_back(result)

  steps = steps_around(headings, original, other, titles)
  var runs: List<Run?> = List.filled(original.size, none)
  var end: Size = original.size, other_end: Size = other.size
  while end > 0 {
    // The path is walked from its end, so all that's paired so far is further on in both editions.
    invariant every i, paired in runs {
      if paired is some(run) { end <= i and other_end <= run.first <= run.last }
    }

    step = steps[end][other_end]
    start = Size(end - step.original)
    other_start = Size(other_end - step.other)
    for i in start..end {
      invariant every at, paired in runs {
        if paired is some(run) {
          start <= at
            and if at < end {
              run.first == other_start and run.last == other_end - 1 and run.first <= run.last
            } else {
              other_end <= run.first <= run.last
            }
        }
      }

      if evidence.is_told(original[start..end], i - start, other[other_start..other_end], names) {
        runs[i] = Run { first: other_start, last: other_end - 1 }
      }
    }

    end = start
    other_end = other_start
  }

  runs
}

pub spec fn never_goes_back(runs: [Run?]) -> Bool {
  every j in 0..runs.size {
    every i in 0..j {
      if runs[i] is some(earlier) and runs[j] is some(later) {
        earlier.first <= later.first and earlier.last <= later.last
      }
    }
  }
}

// What a step gains by pairing two passages of these weights. It's positive if they share about a
// third of their wording. The longer one counts for less, since simplifying drops words.
fn Step.gain(self, shared: Int, weight: Int, other_weight: Int) -> Int {
  (shorter, longer) = (min(weight, other_weight), max(weight, other_weight))

  // One word in common is often chance, so passages that differ at all have to share a bit more.
  doubt = min(longer - shared, passages.rare_weight / 3)
  100 * (shared - doubt) - 24 * shorter - 7 * longer - @penalty * passages.rare_weight
}

// Most pairs of passages share less than this, and so gain nothing whatever the other one weighs.
fn Step.least_shared(self, weight: Size) -> Int {
  claim every shared: Size, other_weight: Size {
    if shared < result and shared <= min(weight, other_weight) {
      @gain(shared, weight, other_weight) <= 0
    }
  }

  (7 * weight + @penalty * passages.rare_weight) / 76 + 1
}

// Returns the best steps, where a heading that both editions have at the same point is paired only
// with its like. Only a pairing shows which those are, so the first one supposes that all are.
fn steps_around(
  headings: Headings,
  original: [List<Text>],
  other: [List<Text>],
  titles: Titles,
) -> List<List<Step>> {
  var steps = best_steps(original, other, titles, headings)
  paired = paired_among(headings, steps)
  if paired == headings { return steps }

  // This is the largest thing in an alignment, so it goes before another is made.
  steps.clear()
  best_steps(original, other, titles, paired)
}

// Returns the headings that the best path pairs with anything.
fn paired_among(headings: Headings, steps: [List<Step>]) -> Headings {
  var paired = Headings {}, end = steps.size - 1, other_end = steps[0].size - 1
  while end > 0 {
    step = steps[end][other_end]
    end -= step.original
    other_end -= step.other
    if step.original > 0 and step.other > 0 and headings.original.has(end) {
      for i in 0..step.original { paired.original.add(end + i) }
      for i in 0..step.other { paired.other.add(other_end + i) }
    }
  }

  paired
}

// Item [i][j] is the last step of the best path through i of the original's sentences and j of the
// other's. The headings in `apart` are paired only with each other.
fn best_steps(
  original: [List<Text>],
  other: [List<Text>],
  titles: Titles,
  apart: Headings = Headings {},
) -> List<List<Step>> {
  weights = Weights(original, other)
  indexes = List.filled_by(longest_run, i => Index(other, i + 1, weights))
  headings_in_other = List.filled_by(longest_run, i => {
    List.filled_by(other.size, first => count_in(apart.other, first, i + 1))
  })

  var steps = List<List<Step>>(), recent_totals = Deque<List<Int>>()
  steps.push(List.filled(other.size + 1, Step.added))
  recent_totals.push_front(List.filled(other.size + 1, 0))
  for end in 1..=original.size {
    var totals = copy recent_totals[0], last_steps = List.filled(other.size + 1, Step.dropped)
    for step in Step.all {
      if step.other == 0 or not 1 <= step.original <= end { continue }
      heading_count = count_in(apart.original, end - step.original, step.original)
      if 0 < heading_count < step.original { continue }

      is_heading = heading_count > 0
      heading_counts = headings_in_other[step.other - 1]
      passage = weights.passage(original[end - step.original..end])
      index = indexes[step.other - 1]
      totals_before = recent_totals[step.original - 1]
      least_shared = step.least_shared(passage.weight)
      is_title = titles.original[end - step.original]
      for first, shared in index.shared_with(passage) {
        if shared < least_shared { continue }
        if heading_counts[first] != if is_heading { step.other } else { 0 } { continue }

        var gain = step.gain(shared, passage.weight, index.weights[first])
        if is_heading {
          // One has to have all of the other's terms. It may add a byline, however long.
          if shared < min(passage.weight, index.weights[first]) { continue }
          if step is :kept { gain = max(gain, 2) }
        }

        // A title may have the very terms of the sentence after it, and mustn't win that tie.
        total = totals_before[first] + gain - Int(is_title != titles.other[first])
        if total > totals[first + step.other] {
          totals[first + step.other] = total
          last_steps[first + step.other] = step
        }
      }
    }

    for j in 1..totals.size {
      if totals[j - 1] >= totals[j] {
        totals[j] = totals[j - 1]
        last_steps[j] = :added
      }
    }

    steps.push(last_steps)
    recent_totals.push_front(totals)
    if recent_totals.size > longest_run { _ = recent_totals.pop_back() }
  }

  steps
}

fn count_in(headings: Set<Int>, first: Int, length: Size) -> Int {
  var count = 0
  for i in first..first + length { count += Int(headings.has(i)) }
  count
}
