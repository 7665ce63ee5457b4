// What's left of an edition to be paired, after any title page that both editions have. Every index
// in a pairing counts from the first sentence of a body, and only `Body.new` knows where that is.
import ./compounds { Compounds }
import ./edition { Edition }
import ./spans { Span, are_in_order, is_highlight_in }
import ./terms { terms_of }

pub type Body {
  pub readonly text: Str,  // of the whole edition
  pub readonly sentences: [Span],
  pub readonly is_title: [Bool],
  pub readonly terms: List<List<Text>>,
}
  claim @sentences.size == @is_title.size == @terms.size
  claim are_in_order(@sentences)
  claim every sentence in @sentences { is_highlight_in(sentence, @text.bytes) }

// Leaves out the edition's first `skipped` sentences.
pub fn Body.new(edition: Edition, skipped: Size, compounds: Compounds) -> Body {
  // Without this, the compounds would be kept through the pairing, and they can take megabytes.
  from edition
  require skipped <= edition.sentences.size
  claim result.text == edition.text and result.sentences == edition.sentences[skipped..]
  claim every i, sentence in result.sentences {
    result.terms[i] == terms_of(edition.text_of(sentence), compounds)
  }

  sentences = edition.sentences[skipped..]
  Body {
    text: edition.text,
    sentences,
    is_title: edition.is_title[skipped..],
    terms: sentences.map(span => terms_of(edition.text_of(span), compounds)),
  }
}
