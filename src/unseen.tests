import ./alignment { align, highlighted }
import ./edition { Edition }
import ./samples
import ./spans { Span }

// What an edition is typed from. A word processor may have put something else for some of it.
table Typed  | plain: Str | processed: Str {
  word       | "storm"    | "storm"
  name       | "Mara"     | "Mara"
  initial    | "T"        | "T"
  accent     | "\u{301}"  | "\u{301}"
  apostrophe | "'"        | "\u{b4}"
  stop       | "."        | "."
  cry        | "!"        | "!"
  quote      | "”"        | "”"
  star       | "*"        | "*"
  hyphen     | "-"        | "-"
  soft       | "\u{ad}"   | "\u{ad}"
  space      | " "        | " "
  line       | "\n"       | "\n"
  page       | "\u{c}"    | "\u{c}"
}

table Unseen | text: Str {
  nothing    | ""
  order_mark | "\u{feff}"
  zero_width | "\u{200b}"
  several    | "\u{2060}\u{200e}\u{61c}\u{e0001}\u{fe0f}"
}

data Keyed { typed: Typed, then: Unseen }

fn as_plain(text: Str) -> Text {
  unseen = Unseen.all.flat_map(kind => kind.text.char_list())
  Text.from_chars(text.chars.filter(c => not unseen.has(c))).replace("\u{b4}", "'")
}

// What a reader sees of a span: the pages and lines where it begins and ends, and its text.
fn seen(span: Span, edition: Edition) -> Text {
  "{span.from.page}:{span.from.line} {span.to.page}:{span.to.line} {as_plain(edition.text_of(span))}"
}

fn expect_seen_alike(plain: (Str, Str), processed: (Str, Str)) {
  views = [plain, processed].map(((told, retold)) => {
    (ours, aligned) = align(told, retold)
    theirs = aligned.edition.value
    (
      aligned.has_same_words,
      ours.sentences.map(span => seen(span, ours)),
      theirs.sentences.map(span => seen(span, theirs)),
      aligned.highlights.map(highlight => highlight.map(span => seen(span, theirs))),
    )
  })

  expect views[0] == views[1]
}

test "characters that print nothing change nothing that's seen, wherever they are" (
  story: List<Keyed>,
) {
  plain = "End {story.map(keyed => keyed.typed.plain).join("")}"
  processed = "End {story.map(keyed => keyed.typed.processed + keyed.then.text).join("")}"
  for opening in ["", "Printed in Leeds. "] {
    expect_seen_alike((plain, opening + plain), (plain, opening + processed))
    expect_seen_alike((plain, opening + plain), (processed, opening + plain))
  }
}

test "characters that print nothing change nothing that's seen, all through the samples" {
  unseen = each(Unseen.all).text
  (told, retold) =
    (samples.ordinary.utf8_lossy(), each(samples.large_print, samples.simplified).utf8_lossy())
  spread = [told, retold].map(text => text.chars.map(c => "{unseen}{c}{unseen}").join(""))
  expect_seen_alike((told, retold), (spread[0], retold))
  expect_seen_alike((told, retold), (told, spread[1]))
}

test "every format character but the soft hyphen is one that prints nothing" {
  ranges = unicode.category_ranges("Cf") else panic("Cf is a category")
  for range in ranges.chunks(2) {
    for code in range[0]..=range[1] {
      c = Char.of(u32(code)) else panic("{code} is a character")
      if c == '\u{ad}' { continue }
      expect highlighted("Run! Tom shouted.", "R{c}un!{c} {c} Tom shouts.")
        == ["R{c}un!{c}", "Tom shouts."]
    }
  }
}
