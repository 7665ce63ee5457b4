// The forms of English words that stripping an ending doesn't bring together. In each list, an
// entry is a plain form and then the words that count as it.

// These also have what's left of contractions, which are split at the apostrophe. One is written in
// full if its first part could be another word.
const common_forms = """
  be am are is was were been being m re s ain't aren isn wasn weren,
  do does did done doing don doesn didn, have has had having ve hadn hasn haven't,
  say says said saying, can could cannot couldn, may might mightn, shall should shan't shouldn,
  will would d ll won't wouldn, not t
  """

// "Lay" is a form of both "lie" and "lay", so those are one verb. "Shots" and "thoughts" are here
// to stay with their singulars.
const verbs = """
  arise arose arisen, awake awoke awoken, bear bore born borne, beat beaten, become became,
  begin began begun, bend bent, bind bound, bite bit bitten, bleed bled, blow blew blown,
  break broke broken, breed bred, bring brought, build built, burn burnt, buy bought, catch caught,
  choose chose chosen, cling clung, come came, creep crept, deal dealt, dig dug, dive dove,
  draw drew drawn, dream dreamt, drink drank drunk, drive drove driven, dwell dwelt, eat ate eaten,
  fall fell fallen, feed fed, feel felt, fight fought, find found, flee fled, fling flung,
  fly flew flown, focus focused focuses focusing focussed focussing, forbid forbade forbidden,
  forget forgot forgotten, forgive forgave forgiven, freeze froze frozen, get got gotten,
  give gave given, go went gone, grind ground, grow grew grown, hang hung, hear heard,
  hide hid hidden, hold held, keep kept, kneel knelt, know knew known, lead led, lean leant,
  leap leapt, learn learnt, leave left, lend lent, lie lay lain lays laid laying, light lit,
  lose lost, make made, mean meant, meet met, mislead misled, mistake mistook mistaken,
  misunderstand misunderstood, mow mown, overcome overcame, overhear overheard,
  overtake overtook overtaken, panic panicked panicking, pay paid, prove proven, rebuild rebuilt,
  repay repaid, ride rode ridden, ring rang rung, rise rose risen, run ran, see saw seen,
  seek sought, sell sold, send sent, sew sewn, shake shook shaken, shine shone, shoot shot shots,
  show shown, shrink shrank shrunk, sing sang sung, sink sank sunk, sit sat, sleep slept,
  slide slid, sling slung, smell smelt, sneak snuck, sow sown, speak spoke spoken, speed sped,
  spell spelt, spend spent, spill spilt, spin spun, spit spat, spoil spoilt, spring sprang sprung,
  stand stood, steal stole stolen, stick stuck, sting stung, stink stank stunk, stride strode,
  strike struck stricken, string strung, strive strove striven, swear swore sworn, sweep swept,
  swell swollen, swim swam swum, swing swung, take took taken, teach taught, tear tore torn,
  tell told, think thought thoughts, throw threw thrown, tread trod trodden,
  undergo underwent undergone, understand understood, undertake undertook undertaken,
  undo undid undone, wake woke woken, wear wore worn, weave wove woven, weep wept, win won,
  wind wound, withdraw withdrew withdrawn, wring wrung, write wrote written
  """

const nouns = """
  child children, foot feet, goose geese, grandchild grandchildren, louse lice, man men,
  mouse mice, ox oxen, penny pence, person people peoples, tooth teeth, woman women,
  businessman businessmen, fireman firemen, fisherman fishermen, gentleman gentlemen,
  policeman policemen, policewoman policewomen, postman postmen, workman workmen, calf calves,
  elf elves, hoof hooves, housewife housewives, knife knives, loaf loaves, scarf scarves,
  self selves, thief thieves, wife wives, wolf wolves
  """

// These nouns' plurals are forms of a verb, as "leaves" is, so the singulars count as that too.
const nouns_like_verbs = "halve half, leave leaf, live life, shelve shelf"

const plain_forms: Map<Text, Text> = Map.of_pairs(
  [common_forms, verbs, nouns, nouns_like_verbs].join(",").split(',').list().flat_map(entry => {
    words = entry.words().map(word => "{word}")
    words[1..].map(form => (form, words[0]))
  })
)

// Returns "go" for "went". The word has to be in lower case, and one that isn't listed is its own
// plain form.
pub fn plain_form(word: Str) -> Str { plain_forms.get(word) else word }

// Returns the plain form of each word of a sentence. The "won" of "won't" isn't the one of "win".
pub fn plain_forms_of(words: [Text]) -> List<Str> {
  List.filled_by(words.size, at => {
    if words.get(at + 1) == "t" and plain_forms.get("{words[at]}'t") is some(verb) {
      verb
    } else {
      plain_form(words[at])
    }
  })
}
