import ./grammar

expect terms_of("The lamp, the LAMP and Mara’s wick!") == ["lamp", "mara", "wick"]
expect terms_of("Wind--cold wind—blew.") == ["wind", "cold", "blow"]

test "the forms of a word are one term" {
  forms = each(
    "climb climbs climbed climbing",
    "trim trims trimmed trimming",
    "carry carries carried carrying",
    "hope hopes hoped hoping",
    "glass glasses",
    "fall falls falling",
    "slow slowly",
    "thought thoughts",
    "café CAFÉ cafe\u{301}",
    "fish ﬁsh",
  )
  expect terms_of(forms).size == 1
}

// How a verb ends, with the way that English spells its -s, -ed and -ing forms.
table Conjugation | endings: Str {
  hunt            | "nt nts nted nting"
  hope            | "pe pes ped ping"
  trim            | "m ms mmed mming"
  bed             | "d ds dded dding"
  need            | "ed eds eded eding"
  wing            | "ng ngs nged nging"
  fall            | "ll lls lled lling"
  miss            | "ss sses ssed ssing"
  wish            | "sh shes shed shing"
  use             | "se ses sed sing"
  play            | "y ys yed ying"
  carry           | "rry rries rried rrying"
  reply           | "ply plies plied plying"
  agree           | "gree grees greed greeing"
  untie           | "tie ties tied tying"
  veto            | "to toes toed toing"
}

test "a made-up verb is one term in all of its regular forms" {
  start = each("ze", "zi", "spla", "rezo")
  forms = each(Conjugation.all).endings.words().map(ending => start + ending)
  expect terms_of(forms.join(" ")).size == 1
}

test "a verb of two or three letters is one term in all of its regular forms" {
  forms = each(
    "go goes going",
    "die dies died dying",
    "use uses used using",
    "eye eyes eyed eyeing",
    "see sees seeing",
    "cry cries cried crying",
  )
  expect terms_of(forms).size == 1
}

test "each irregular verb is a term of its own, in all of its forms" {
  verbs = grammar.irregular_verbs()
  expect verbs.filter(forms => terms_of(forms.join(" ")).size != 1).is_empty()
  expect terms_of(verbs.map(forms => forms[0]).join(" ")).size == verbs.size
}

test "a verb that's a common word, or that has an odd spelling, is one term in all of its forms" {
  forms = each(
    "be am are is was were been being",
    "have has had having",
    "do does did done doing",
    "say says said saying",
    "can could cannot",
    "will would",
    "shall should",
    "may might",
    "lie lies lying lied lay lain",
    "focus focuses focused focusing",
    "panic panics panicked panicking",
  )
  expect forms.words().all(form => terms_of(form) == terms_of(forms))
}

test "an irregular plural is one term with its singular" {
  forms = each(
    "child children children’s",
    "man men MEN",
    "woman women",
    "fisherman fishermen",
    "person people",
    "foot feet",
    "tooth teeth",
    "mouse mice",
    "goose geese",
    "ox oxen",
    "wife wives",
    "knife knives",
    "wolf wolves",
    "loaf loaves",
    "shelf shelves",
    "leaf leaves",
    "life lives",
  )
  expect terms_of(forms).size == 1
}

test "a word that only looks like an irregular form is another term" {
  words = each("mad made", "rod rode", "ranged rang", "wounded winds", "boring bears", "sawed sees")
  expect terms_of(words).size == 2
}

// This runs out of time if each ending costs a pass over the word.
test "a word as long as an edition may be all endings" {
  ending = each("b", "e", "ed", "ing", "ly")
  expect terms_of("start{ending.repeat((1 << 20) / ending.size)}")
    == terms_of("start{ending}{ending}")
}

test "different words stay apart" {
  expect terms_of("bed bring ring red 100 1000 10000").size == 7
  expect terms_of("see seed she'd shed fee feed sing thing lie lily").size == 9
}

test "a word that's broken over a line or a page is still one word" {
  hyphen = each("-\n", "-\n\n\u{c}  ", "\u{ad}", "-")
  expect terms_of("light{hyphen}house") == terms_of("lighthouse")
}

test "a sentence of common words or of punctuation still has terms" {
  expect terms_of("It was not.") == ["it", "be", "not"]
  expect terms_of("* *\n*") == ["*"]
}

test "only a blank sentence has no terms" (sentence: Text) {
  expect terms_of(sentence).is_empty() == sentence.words().list().is_empty()
}

fn names(sentence: Str) -> Text { names_in([sentence]).keys().sorted().join(" ") }

test names {
  "Then Tom met Mara’s son."          => "mara tom"
  "Mr. Okafor wept."                  => "mr okafor"
  "We saw Oka-\nfor and him—Okafor."  => "okafor"
  "Dr. O'Neill wept."                 => "dr neil o"
  "Gulls cried."                      => ""
  "He said, “Stop!” and I did."       => ""
  "Tomorrow I go."                    => ""
  "THEN TOM WEPT."                    => ""
  "We saw the Lamp, a lamp of brass." => ""
}
