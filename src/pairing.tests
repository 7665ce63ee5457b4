// Here a sentence is its terms with spaces between them, and | ends it.
fn sentences(text: Str) -> List<List<Text>> {
  text.split('|').map(sentence => sentence.words().map(term => "{term}"))
}

// No sentence is a title or a heading.
fn plain_roles(original: [List<Text>], other: [List<Text>]) -> Roles {
  Roles { original: original.map(_ => Role {}), other: other.map(_ => Role {}) }
}

fn paired(original: Str, other: Str) -> Text {
  (ours, theirs) = (sentences(original), sentences(other))
  pair(ours, theirs, Set(), plain_roles(ours, theirs))
    .map(found => if found is some(run) { "{run.first}-{run.last}" } else { "missing" })
    .join(" ")
}

test "sentences may be dropped, added, split, merged or swapped" {
  expect paired("a b | c d | e f", "a b | e f") == "0-0 missing 1-1"
  expect paired("a b | e f", "x | a b | c d | e f | y") == "1-1 3-3"
  expect paired("a b c d e f | g h", "a b | c d | e x | g h") == "0-2 3-3"
  expect paired("a b | c d | e f", "a b c d | e f") == "0-0 0-0 1-1"
  expect paired("a b c | d e f | g", "d e f | a b c | g") == "0-1 0-1 2-2"
}

test "a tutor's five short sentences may be a learner's long one" {
  expect paired("a b | c d | e f | g h | i j", "a b c d e f g h i j") == "0-0 0-0 0-0 0-0 0-0"
}

test "a sentence that a merge leaves out is missing" {
  expect paired("a b c | x | d e f", "a b c d e f") == "0-0 missing 0-0"
}

test "a sentence in a merge isn't matched on what the others account for" {
  left_out = each("tom", "tom x", "tom x y z", "tom a x", "tom a f x")
  expect paired("tom a b c | {left_out} | d e f", "tom a b c d e f") == "0-0 missing 0-0"
}

test "a sentence in a merge isn't matched on one term of three" {
  expect paired("a b c | mary x y | d e f", "mary a b c d e f") == "0-0 missing 0-0"
  expect paired("a b c | mary x | d e f", "mary a b c d e f") == "0-0 0-0 0-0"
}

test "a long sentence in a merge needs a quarter of its own terms, or of the passage's" {
  merged = "a b c d m n e f g h"
  expect paired("a b c d | m n s t u v w x | e f g h", merged) == "0-0 0-0 0-0"
  expect paired("a b c d | m n s t u v w x y | e f g h", merged) == "0-0 missing 0-0"
  expect paired("a b c | m n s t u v w x y | e f g", "a b c m n e f g") == "0-0 0-0 0-0"
}

test "a sentence in a merge may repeat its neighbors' words" {
  expect paired("tom a dog | dog black | black dog b c", "tom a black dog b c") == "0-0 0-0 0-0"
  expect paired("tom a b stair | tom a b ladder", "tom a b stair ladder") == "0-0 0-0"
}

test "one term stands for a sentence of three, but not of four" {
  expect paired("a b lamp", "lamp") == "0-0"
  expect paired("a b c lamp", "lamp") == "missing"
}

test "a name in common isn't enough" {
  expect paired("mara a b | mara c d | mara e f", "mara a b | mara x y | mara e f")
    == "0-0 missing 2-2"
}

test "one rare word in common isn't enough for a longer sentence" {
  expect paired("a b", "a w x y z") == "missing"
}

test "a dropped sentence doesn't borrow its neighbor's match" {
  expect paired("mara lit lamp | lamp smoke", "mara lit big lamp") == "0-0 missing"
}

test "a refrain is matched by what's around it" {
  expect paired("row boat | a b | row boat | c d | row boat", "a b | row boat | c d")
    == "missing 0-0 1-1 2-2 missing"
}

test "a passage that was moved earlier is missing, since following it would go backward" {
  expect paired("a b | c d | e f | g h", "g h | a b | c d | e f") == "1-1 2-2 3-3 missing"
}

test "a long cut is crossed" {
  original = List.filled_by(500, i => "a{i} b{i}").join("|")
  expect paired(original, "a0 b0 | a499 b499") == "0-0 {"missing ".repeat(498)}1-1"
}

// With few terms, random sentences often overlap or repeat.
type Term = a | b | c | d | e | f
data Drawn { term: Term, more: List<Term> }
type Few = List<Drawn> where it.size <= 5

fn from_drawn(drawn: [Drawn]) -> List<List<Text>> {
  drawn.map(each => Set.of((each.more + [each.term]).map(term => "{term.name}")).keys())
}

test "editions with the same sentences are paired one for one" (drawn: List<Drawn>) {
  same = from_drawn(drawn)
  for i, run in pair(same, same, Set.of(["a", "b"]), plain_roles(same, same)) {
    expect run == Run { first: i, last: i }
  }
}

fn plain_gain(step: Step, original: [List<Text>], other: [List<Text>], weights: Weights) -> Int {
  if original.is_empty() or other.is_empty() { return 0 }
  left = weights.passage(original)
  right = weights.passage(other)
  shared = left.terms.map((term, weight) => if right.terms.has(term) { weight } else { 0 }).sum()
  step.gain(shared, left.weight, right.weight)
}

// Tries every path.
fn plain_best(original: [List<Text>], other: [List<Text>], weights: Weights) -> Int {
  var best = 0
  for step in Step.all {
    if step.original > original.size or step.other > other.size { continue }
    gain = plain_gain(step, original[..step.original], other[..step.other], weights)
    best = max(best, gain + plain_best(original[step.original..], other[step.other..], weights))
  }

  best
}

test "no path gains more than the one that's found" (left: Few, right: Few) {
  (original, other) = (from_drawn(left), from_drawn(right))
  weights = Weights(original, other)
  steps = best_steps(original, other, plain_roles(original, other))
  var total = 0, i = original.size, j = other.size
  while i > 0 {
    step = steps[i][j]
    total += plain_gain(step, original[i - step.original..i], other[j - step.other..j], weights)
    i -= step.original
    j -= step.other
  }

  expect total == plain_best(original, other, weights)
}
