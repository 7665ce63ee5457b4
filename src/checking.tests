// What the tutor sees with CHECK and GAPS.
import server/scenarios
import ./classroom { ask, one_edition, receive, sign_in, with_lesson }
import ./stories { first_page_of_easy, gaps_in_easy, letter }

test "the tutor checks a page's matches, and publishes nothing" with scenarios {
  with_lesson(letter, _ => {
    expect ask("CHECK easy 1") == first_page_of_easy
    expect ask("CHECK big 1")[4] == "AT 1:1:25 2:1:12 She was frightened."
    expect ask("CHECK own 2")[4] == "AT 2:2:1 2:2:13 She laughed."
    expect receive("easy") == ""
    expect ask("NEXT") == ["OK 1:1:1 1:1:24"]
  })
}

test "a sentence is checked with the page where it begins" with scenarios {
  with_lesson(one_edition("Rain\n\u{c}\u{c}fell.\n\u{c} \n"), _ => {
    expect ask("CHECK own 1")
      == ["OK 2", "SENTENCE 1:1:1 3:1:6 Rain fell.", "AT 1:1:1 3:1:6 Rain fell."]
    expect ask("CHECK own 2\nCHECK own 3\nCHECK own 4") == ["OK 0", "OK 0", "ERR no_place"]
  })
}

test "a check needs a story, an edition and a page" with scenarios {
  with_lesson(letter, _ => {
    sign_in("raj")
    expect ask("CHECK easy 1", "raj") == ["ERR no_story"]
    expect ask("CHECK tiny 3\nCHECK a/b 1") == ["ERR no_edition", "ERR no_edition"]
    expect ask("CHECK easy 3\nCHECK easy 0") == ["ERR no_place", "ERR no_place"]
  })
}

test "the tutor lists an edition's gaps, and publishes nothing" with scenarios {
  with_lesson(letter, _ => {
    expect ask("GAPS easy") == gaps_in_easy
    expect ask("GAPS big\nGAPS own") == ["OK 0", "OK 0"]
    expect ask("GAPS tiny") == ["ERR no_edition"]
    expect receive("easy") == ""
    sign_in("raj")
    expect ask("GAPS easy", "raj") == ["ERR no_story"]
  })
}
