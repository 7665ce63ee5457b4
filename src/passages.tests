const original: List<List<Text>> = [["mara", "lamp"], ["mara", "boat"], ["gull"]]
const other: List<List<Text>> = [["mara", "lamp"], ["mara", "sea"], ["mara", "boat"]]

test "a name that's everywhere weighs less than a rare word" {
  terms = Weights(original, other).passage(original).terms
  expect terms == Map.of_pairs([("mara", 57), ("lamp", 100), ("boat", 100), ("gull", 100)])
}

test "a shared term counts once in a passage, however many of its sentences have it" {
  weights = Weights(original, other)
  passage = weights.passage(original[..2])
  expect Index(other, 1, weights).shared_with(passage) == [157, 57, 157]
  expect Index(other, 2, weights).shared_with(passage) == [157, 157]
  expect Index(other, 3, weights).shared_with(passage) == [257]
  expect Index(other, 4, weights).shared_with(passage).is_empty()
}
