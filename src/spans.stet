// Places the cuts around each break. Spaces go between segments, so that a sentence is the same
// segment wherever it stands in its paragraph. Formatting tags never do, so a space stays in a
// segment if it has one on its far side.

import ./breaks { Candidate }
import ./reading { Reading }
import ./segments { Span }

// The byte offset is between two characters, in the spaces after the ending or at an edge of them.
pub spec fn is_cut_after(ending: Candidate, text: Reading, offset: Int) -> Bool {
  any at in ending.end..ending.next + 1 {
    at <= text.origins.size and text.is_boundary(at) and text.offset(at) == offset
  }
}

// Returns the bytes of each segment, of which there's one more than there are breaks.
pub fn find_spans(paragraph: Str, text: Reading, endings: [Candidate]) -> List<Span> {
  proved require every ending in endings { breaks.is_well_placed(ending, text) }
  claim result.size == endings.size + 1
  claim every i, ending in endings {
    is_cut_after(ending, text, result[i].end) and is_cut_after(ending, text, result[i + 1].start)
  }

  if text.chars.is_empty() { return [Span { start: 0, end: paragraph.size }] }

  var spans = List<Span>(), start = skip_bare_space(text, 0)
  for index, ending in endings {
    invariant spans.size == index
    invariant every i in 0..index { is_cut_after(endings[i], text, spans[i].end) }
    invariant every i in 1..index { is_cut_after(endings[i - 1], text, spans[i].start) }
    invariant index == 0
      or (endings[index - 1].end <= start <= endings[index - 1].next and text.is_boundary(start))

    end = end_of_closing_tags(text, ending)
    spans.push(Span { start: text.offset(start), end: text.offset(end) })
    start = skip_bare_space(text, end)
  }

  var last_end = text.chars.size
  while last_end > start and is_bare_space(text, last_end - 1) { last_end -= 1 }
  spans.push(Span { start: text.offset(start), end: text.offset(last_end) })
  spans
}

// In "<b>Stop. </b>Wait.", a cut before the space would leave <b></b> in the second segment.
fn end_of_closing_tags(text: Reading, ending: Candidate) -> Size {
  var end = ending.next
  while end > ending.end and not has_tags_after(text, end - 1) { end -= 1 }
  end
}

fn skip_bare_space(text: Reading, from: Size) -> Size {
  var at = from
  while at < text.chars.size and is_bare_space(text, at) { at += 1 }
  at
}

fn is_bare_space(text: Reading, at: Size) -> Bool {
  text.is_space(at) and text.offset(at) == text.origins[at].start and not has_tags_after(text, at)
}

fn has_tags_after(text: Reading, at: Size) -> Bool {
  text.origins[at].tags_end > text.origins[at].end
}
