// The stretch of a text that a search shows, with its matches marked.
import text_search { Span }
import unicode

const max_chars = 160

// How much comes before the first match, unless the text ends soon after it.
const usual_lead = 50

// How far a cut may move to fall between two words. Some languages have no spaces.
const max_shift_bytes = 24

pub data Part { text: Text, is_match: Bool }
pub data Excerpt { parts: List<Part>, is_cut_before: Bool, is_cut_after: Bool }

spec fn joined(parts: [Part]) -> [u8] { parts.flat_map(part => part.text.bytes) }

// Whether it's a stretch of `text`, of up to 160 characters, and says just where it was cut.
pub spec fn is_quote(shown: Excerpt, text: Str) -> Bool {
  any start in 0..=text.size { is_quote_from(shown, text, start) }
}

spec fn is_quote_from(shown: Excerpt, text: Str, start: Int) -> Bool {
  end = start + joined(shown.parts).size
  0 <= start
    and end <= text.size
    and joined(shown.parts) == text.bytes[start..end]
    and joined(shown.parts).char_count() <= 160
    and shown.is_cut_before == (start > 0)
    and shown.is_cut_after == (end < text.size)
}

// `first` is where the first of `words` is in `text`.
pub fn around(text: Str, first: Span, words: [Text]) -> Excerpt {
  require text.slice(first.start, first.end) is not none
  claim is_quote(result, text)

  start = start_before(text, first)
  rest = text[start..]
  shown = opening(rest, first.end - start)

  // The first match may be too long to show whole, and then it wouldn't be found again.
  var matches = words.flat_map(word => text_search.find_all(shown, word))
  matches.push(Span { start: first.start - start, end: min(first.end - start, shown.size) })
  Excerpt {
    parts: marked(shown, matches),
    is_cut_before: start > 0,
    is_cut_after: shown.size < rest.size,
  }
}

fn start_before(text: Str, first: Span) -> Size {
  spare = max_chars - text[first.start..].first_chars(max_chars).char_count()
  room = max_chars - text[first.start..first.end].char_count()
  var left_out = text[..first.start]
  for _ in 0..max(spare, min(usual_lead, room)) { _ = left_out.next_back() }
  if left_out.is_empty() { return 0 }

  lead = text[left_out.size..first.start]
  (broken, after) = unicode.split_prefix_where(lead, c => not c.is_space())
  if not after.is_empty() and broken.size <= max_shift_bytes {
    return first.start - after.trim_start().size
  }

  // Leave out the rest of a letter with its accents, or of an emoji that has several parts.
  last = unicode.grapheme_start(text, left_out.size - 1)
  min(last + unicode.first_graphemes(text[last..], 1).size, first.start)
}

// Returns the start of `text`, with its first `needed` bytes if they fit.
fn opening(text: Str, needed: Size) -> Str {
  claim text.starts_with(result) and result.char_count() <= 160

  most = text.first_chars(max_chars)
  if most.size == text.size or most.size <= needed { return most }

  (before, broken) = unicode.split_suffix_where(most[needed..], c => not c.is_space())
  if not before.is_empty() and broken.size <= max_shift_bytes {
    return most[..needed + before.trim_end().size]
  }

  most[..max(needed, unicode.grapheme_start(text, most.size))]
}

// The matches of different words may overlap.
fn marked(text: Str, matches: [Span]) -> List<Part> {
  claim joined(result) == text.bytes

  var parts = List<Part>(), done = 0
  for span in matches.sorted_by(it => it.start) {
    invariant 0 <= done <= text.size and joined(parts) == text.bytes[..done]

    if span.start > done {
      parts.push(Part { text: text[done..span.start], is_match: false })
      done = span.start
    }

    if span.end > done {
      parts.push(Part { text: text[done..span.end], is_match: true })
      done = span.end
    }
  }

  if done < text.size { parts.push(Part { text: text[done..], is_match: false }) }
  parts
}
