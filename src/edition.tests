expect Edition.parse("One.\n\u{c}Two.\n\u{c}").page_count() == 2
expect Edition.parse("\u{feff}One.\r\nTwo.").text == "One.\nTwo."
expect Edition.parse(" \n\u{c}") fails :no_words
expect Edition.parse([0xff, 'a']) fails :not_text

test "control characters are refused" {
  control = each("\r", "\u{0}", "\u{1b}", "\u{9b}", "\u{2028}")
  expect Edition.parse("One{control}two") fails :not_text
}

test "an edition has at most 10,000 sentences" {
  expect Edition.parse("Go! ".repeat(10_000)).sentences.size == 10_000
  expect Edition.parse("Go! ".repeat(10_001)) fails :too_many_sentences
}
