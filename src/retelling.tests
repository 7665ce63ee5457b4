import random
import ./alignment { highlighted }
import ./grammar
import ./samples

test "a simplified edition splits, merges, rewords and leaves out sentences" {
  expect highlighted(samples.ordinary, samples.simplified) == [
    "The Keeper's Daughter",
    "There is a big storm tonight. Mara's father is sick in bed. Nobody can look after the lighthouse.",
    "Mara puts on his coat. She lights a candle. She climbs the stairs to the top.",
    "missing",
    "missing",
    "missing",
    "missing",
    "The lamp is out.",
    "Her fingers are cold and her matches are damp.",
    "Her fingers are cold and her matches are damp.",
    "At last she gets a small flame. The beam shines on the water.",
    "Mr. Okafor is in his fishing boat. He is going toward the rocks.",
    `Mara shouts, "Turn back!"`,
    `Mara shouts, "Turn back!"`,
    "He sees the light and turns the wheel.",
    "In the morning the sea is calm.",
    "Mr. Okafor brings a basket of fish. Mara is asleep on the stairs.",
  ]
}

test "an unrelated story has none of the sample's passages" {
  other = "The baker rose at four. He kneaded the dough, and his daughter swept the shop floor."
  expect highlighted(samples.ordinary, other).all(words => words == "missing")
}

test "a name doesn't get a highlight for a sentence that a merge left out" {
  left_out = each(
    "Tom had been born in a distant city.",
    "Tom wept.",
    "Tom was there.",
    "Tom loved the cows.",
  )
  merged = "Tom opened the gate and the cows went out to the field."
  expect highlighted(
    "Tom opened the heavy gate. {left_out} The cows went out to the field.",
    merged,
  ) == [merged, "missing", merged]
}

test "a name of several words doesn't get a highlight for a sentence that was left out" {
  merged = "Mr. Okafor opened the heavy gate and the cows went out to the field."
  left_out = "Mr. Okafor had been born in a distant city."
  expect highlighted("He opened the heavy gate. {left_out} The cows went out to the field.", merged)
    == [merged, "missing", merged]
  expect highlighted("Mary Jane drowned in the river.", "Mary Jane baked a cake.") == ["missing"]
}

test "a name doesn't match two short sentences that say different things" {
  expect highlighted("Then Tom wept.", "Then Tom laughed.") == ["missing"]
}

test "names alone never match a sentence, though they do with what else it says" {
  who = each("Tom", "Mr. Okafor", "Dr. Mary Jane Bell", "Tom and Éloïse", "Mara O’Neill’s")
  deed = each("wept", "drowned in the river", "had been born in a distant city")
  line_end = each(" ", "\n")
  sentence = "Then {who} {deed}.".replace(" ", line_end)
  expect highlighted(sentence, "Then {who} laughed.") == ["missing"]
  expect highlighted("Then {who} laughed.", sentence.upper_ascii()) == ["missing"]
  expect highlighted(sentence, "So {who} {deed} alone.") == ["So {who} {deed} alone."]

  merged = "{who} opened the heavy iron gate and the brown cows went out to the field."
  expect highlighted(
    "She opened the heavy iron gate. {sentence} The brown cows went out to the field.",
    merged,
  ) == [merged, "missing", merged]
}

test "two stray words don't get a highlight for a long sentence that a merge left out" {
  left_out =
    "Years before, in a distant city by the sea, a young man had sold her mother an old clock."
  merged = "The old man opened the heavy iron gate and the brown cows went out to the field."
  expect highlighted(left_out, merged) == ["missing"]
  expect highlighted(
    "She opened the heavy iron gate. {left_out} The brown cows went out to the field.",
    merged,
  ) == [merged, "missing", merged]
}

test "a sentence that's retold in the present tense is found" {
  (told, retold) = each(
    ("She died.", "She dies."),
    ("He used it.", "He uses it."),
    ("They replied.", "They reply."),
    ("The families agreed.", "The family agrees."),
    ("He was going.", "He goes."),
  )
  expect highlighted(told, retold) == [retold]
}

// Says only that someone did this, in any tense.
fn in_any_tense(verb: [Text], edit rng: random.Rng) -> Text {
  form = rng.below(5)
  "{["They will", "He", "She was", "I", "We have"][form]} {verb[form]}."
}

test "in any tenses, a story lacks just the sentences that were left out" (seed: u64) {
  var rng = random.new(seed), verbs = grammar.irregular_verbs()
  rng.shuffle(edit verbs)

  var told = List<Text>(), retold = List<Text>(), expected = List<Text>()
  for at, verb in verbs[..24] {
    told.push(in_any_tense(verb, edit rng))
    is_kept = rng.below(4) > 0
    retold.push(in_any_tense(if is_kept { verb } else { verbs[24 + at] }, edit rng))
    expected.push(if is_kept { retold[at] } else { "missing" })
  }

  expect highlighted(told.join(" "), retold.join(" ")) == expected
}

test "a sentence of only common words is found in another tense" {
  (past, present) = each(
    ("It was.", "It is."),
    ("Was I?", "Am I?"),
    ("I was.", "I’m."),
    ("I wasn't.", "I am not."),
    ("We weren't.", "We aren't."),
    ("She did.", "She does."),
    ("He didn't.", "He doesn't."),
    ("She did it.", "She has done it."),
    ("What did he do?", "What is he doing?"),
    ("They had.", "They have."),
    ("They hadn't.", "They haven't."),
    ("They said so.", "They say so."),
    ("Then Tom and I said no.", "Then Tom and I say no."),
    ("I could.", "I can."),
    ("I could not.", "I cannot."),
    ("He couldn't.", "He can't."),
    ("He wouldn’t.", "He won’t."),
    ("I shouldn't.", "I shan't."),
  )
  (told, retold) = each((past, present), (present, past))
  expect highlighted("Rain fell. {told} Dogs ran.", "Rain falls. {retold} Dogs run.")
    == ["Rain falls.", retold, "Dogs run."]
}

test "a contraction isn't taken for the verb that it looks like" {
  expect highlighted("He wins.", each("He won't.", "HE WON’T.")) == ["missing"]
}

test "a name isn't enough even if it's spelled like a verb of the story" {
  who = each("Drew", "Rose")
  others = "Smoke rises. Mara draws."
  expect highlighted("Then {who} wept. {others}", "Then {who} laughed. {others}")
    == ["missing", "Smoke rises.", "Mara draws."]
}
