// Places the cuts around each break. Spaces go between segments, so that a sentence is the same
// segment wherever it stands in its paragraph. Formatting tags never do, so a space stays in a
// segment if it has one on its far side.

import ./breaks { Candidate }
import ./reading { Reading }
import ./segments { Span }

// Returns the bytes of each segment, of which there's one more than there are breaks.
pub fn find_spans(paragraph: Str, text: Reading, endings: [Candidate]) -> List<Span> {
  if text.chars.is_empty() { return [Span { start: 0, end: paragraph.size }] }

  var spans = List<Span>(), start = skip_bare_space(text, 0)
  for ending in endings {
    end = end_of_closing_tags(text, ending)
    spans.push(Span { start: text.offset(start), end: text.offset(end) })
    start = skip_bare_space(text, end)
  }

  var last_end = text.chars.size
  while last_end > start and is_bare_space(text, last_end - 1) { last_end -= 1 }
  spans.push(Span { start: text.offset(start), end: text.offset(last_end) })
  spans
}

// In "<b>Stop. </b>Wait.", a cut before the space would leave <b></b> in the second segment.
fn end_of_closing_tags(text: Reading, ending: Candidate) -> Size {
  var end = ending.next
  while end > ending.end and not has_tags_after(text, end - 1) { end -= 1 }
  end
}

fn skip_bare_space(text: Reading, from: Size) -> Size {
  var at = from
  while at < text.chars.size and is_bare_space(text, at) { at += 1 }
  at
}

fn is_bare_space(text: Reading, at: Size) -> Bool {
  text.is_space(at) and text.offset(at) == text.origins[at].start and not has_tags_after(text, at)
}

fn has_tags_after(text: Reading, at: Size) -> Bool {
  text.origins[at].tags_end > text.origins[at].end
}
