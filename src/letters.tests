fn has_same_letters(word: Str, other: Str) -> Bool { letters_of(word) == letters_of(other) }

test has_same_letters {
  "Lighthouse,", "LIGHT-\n\nHOUSE,"     => true
  "Anglo-Saxon", "Anglo\u{2010}\nSaxon" => true
  "lighthouse", "light\u{ad}house"      => true
  "“Mara’s", "\"Mara's"                 => true
  "Straße", "STRASSE"                   => true
  "climbs", "climbed"                   => false
  "the", "a"                            => false
  "café", "cafe"                        => false
}
