// Pairs the sentences of the tutor's edition with those of another, in order. A sentence is its
// list of terms.
//
// A pairing is a path through both editions, from their starts to their ends. Dynamic programming
// finds the path whose steps gain the most, in time and bytes of about the product of their sizes.
import ./evidence { has_term, is_fair_share, is_more_than_names, shared_count }
import ./headings { Role, Roles, role_of_passage }
import ./passages { Index, Weights, longest_run }

// A step passes over this many sentences of each edition. One that takes from both pairs them, and
// pays a penalty if it isn't one for one, in hundredths of a rare term.
table Step   | original: Size | other: Size | penalty: Int {
  dropped    | 1              | 0           | 0
  added      | 0              | 1           | 0
  kept       | 1              | 1           | 0
  split_2    | 1              | 2           | 10
  split_3    | 1              | 3           | 20
  split_4    | 1              | 4           | 30
  split_5    | 1              | 5           | 40
  merged_2   | 2              | 1           | 30
  merged_3   | 3              | 1           | 60
  merged_4   | 4              | 1           | 90
  merged_5   | 5              | 1           | 120
  rearranged | 2              | 2           | 150
}

// The sentences from `first` to `last`, including both.
pub data Run { first: Size, last: Size }

// The passage shares enough with the sentence to be highlighted for it. Names alone aren't enough,
// nor a small part of both, nor one term for a sentence of more than three.
pub spec fn shares_enough(sentence: [Text], passage: [List<Text>], names: Set<Text>) -> Bool {
  is_more_than_names(sentence, passage, names)
    and is_fair_share(sentence, passage)
    and shared_count(sentence, passage) >= if sentence.size > 3 { 2 } else { 1 }
}

// Returns, for each of the original's sentences, the run of the other's that tells it, if any does.
pub fn pair(
  original: [List<Text>],
  other: [List<Text>],
  names: Set<Text>,
  roles: Roles,
) -> List<Run?> {
  claim result.size == original.size
  claim every i, paired in result {
    if paired is some(run) {
      run.first <= run.last < other.size
        and shares_enough(original[i], other[run.first..run.last + 1], names)
    }
  }

  // Of the sentences that are given one run, none is there only for the terms of the others,
  // unless it has several terms and the run has them all.
  claim every i, paired in result {
    if paired is some(run) {
      passage = other[run.first..run.last + 1]
      shared_count(original[i], passage) == original[i].size >= 2 or any term in original[i] {
        has_term(passage, term) and every k in 0..result.size {
          k == i or result[k] != paired or not original[k].has(term)
        }
      }
    }
  }

  claim never_goes_back(result)

  steps = settled_steps(original, other, roles)
  var runs: List<Run?> = List.filled(original.size, none)
  var end: Size = original.size, other_end: Size = other.size
  while end > 0 {
    // The path is walked from its end, so all that's paired so far is further on in both editions.
    invariant every i, paired in runs {
      if paired is some(run) { end <= i and other_end <= run.first <= run.last }
    }

    step = steps[end][other_end]
    start = Size(end - step.original)
    other_start = Size(other_end - step.other)
    for i in start..end {
      invariant every at, paired in runs {
        if paired is some(run) {
          start <= at
            and if at < end {
              run.first == other_start and run.last == other_end - 1 and run.first <= run.last
            } else {
              other_end <= run.first <= run.last
            }
        }
      }

      if evidence.is_told(original[start..end], i - start, other[other_start..other_end], names) {
        runs[i] = Run { first: other_start, last: other_end - 1 }
      }
    }

    end = start
    other_end = other_start
  }

  runs
}

pub spec fn never_goes_back(runs: [Run?]) -> Bool {
  every j in 0..runs.size {
    every i in 0..j {
      if runs[i] is some(earlier) and runs[j] is some(later) {
        earlier.first <= later.first and earlier.last <= later.last
      }
    }
  }
}

// What a step gains by pairing two passages of these weights. It's positive if they share about a
// third of their wording. The longer one counts for less, since simplifying drops words.
fn Step.gain(self, shared: Int, weight: Int, other_weight: Int) -> Int {
  (shorter, longer) = (min(weight, other_weight), max(weight, other_weight))

  // One word in common is often chance, so passages that differ at all have to share a bit more.
  doubt = min(longer - shared, passages.rare_weight / 3)
  100 * (shared - doubt) - 24 * shorter - 7 * longer - @penalty * passages.rare_weight
}

// Most pairs of passages share less than this, and so gain nothing whatever the other one weighs.
fn Step.least_shared(self, weight: Size) -> Int {
  claim every shared: Size, other_weight: Size {
    if shared < result and shared <= min(weight, other_weight) {
      @gain(shared, weight, other_weight) <= 0
    }
  }

  (7 * weight + @penalty * passages.rare_weight) / 76 + 1
}

// One side of a step that pairs two passages.
data Side { weight: Int, role: Role }

// What a step gains once headings and titles have had their say, or none if it isn't allowed.
fn Step.score(self, shared: Int, ours: Side, theirs: Side) -> Int? {
  has_all_terms = shared >= min(ours.weight, theirs.weight)
  if not headings.may_pair(ours.role, theirs.role, has_all_terms) { return none }
  gain = @gain(shared, ours.weight, theirs.weight)
  headings.adjusted_gain(gain, ours.role, theirs.role, is_one_for_one: self is :kept)
}

// A heading counts as shared only if both editions have it at the same point. It takes a pairing to
// show that, so the first one supposes that all of them do, and is done again if it was wrong.
fn settled_steps(original: [List<Text>], other: [List<Text>], roles: Roles) -> List<List<Step>> {
  var steps = best_steps(original, other, roles)
  settled = without_unpaired_headings(roles, steps)
  if settled == roles { return steps }

  // This is the largest thing in an alignment, so it goes before another is made.
  steps.clear()
  best_steps(original, other, settled)
}

// Returns the roles, with a heading that the best path drops or adds no longer shared.
fn without_unpaired_headings(roles: Roles, steps: [List<Step>]) -> Roles {
  var settled = copy roles, end = roles.original.size, other_end = roles.other.size
  while end > 0 or other_end > 0 {
    step = steps[end][other_end]
    end -= step.original
    other_end -= step.other
    if step is :dropped { settled.original[end].is_shared_heading = false }
    if step is :added { settled.other[other_end].is_shared_heading = false }
  }

  settled
}

// Item [i][j] is the last step of the best path through i of the original's sentences and j of the
// other's.
fn best_steps(original: [List<Text>], other: [List<Text>], roles: Roles) -> List<List<Step>> {
  weights = Weights(original, other)
  indexes = List.filled_by(longest_run, i => Index(other, i + 1, weights))
  other_sides = List.filled_by(longest_run, i => sides_of(indexes[i], i + 1, roles.other))

  var steps = List<List<Step>>(), recent_totals = Deque<List<Int>>()
  steps.push(List.filled(other.size + 1, Step.added))
  recent_totals.push_front(List.filled(other.size + 1, 0))
  for end in 1..=original.size {
    var totals = copy recent_totals[0], last_steps = List.filled(other.size + 1, Step.dropped)
    for step in Step.all {
      if step.other == 0 or not 1 <= step.original <= end { continue }
      role = role_of_passage(roles.original[end - step.original..end]) else continue
      passage = weights.passage(original[end - step.original..end])
      ours = Side { weight: passage.weight, role }
      candidates = other_sides[step.other - 1]
      totals_before = recent_totals[step.original - 1]
      least_shared = step.least_shared(passage.weight)
      for first, shared in indexes[step.other - 1].shared_with(passage) {
        if shared < least_shared { continue }
        theirs = candidates[first] else continue
        total = totals_before[first] + (step.score(shared, ours, theirs) else continue)
        if total > totals[first + step.other] {
          totals[first + step.other] = total
          last_steps[first + step.other] = step
        }
      }
    }

    for j in 1..totals.size {
      if totals[j - 1] >= totals[j] {
        totals[j] = totals[j - 1]
        last_steps[j] = :added
      }
    }

    steps.push(last_steps)
    recent_totals.push_front(totals)
    if recent_totals.size > longest_run { _ = recent_totals.pop_back() }
  }

  steps
}

// Returns each passage of an index as a side, or none where it can't be one.
fn sides_of(index: Index, length: Size, roles: [Role]) -> List<Side?> {
  List.filled_by(index.weights.size, first => {
    role_of_passage(roles[first..first + length])
      .map(role => Side { weight: index.weights[first], role })
  })
}
