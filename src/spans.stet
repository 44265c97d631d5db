// Places the cuts around each break. Spaces go between segments, so that a sentence is the same
// segment wherever it stands in its paragraph. Formatting tags never do, so a space stays in a
// segment if it has one on its far side. A wrap may have tags in it, so the cuts are placed by the
// indexes of the source, and not by the positions of its Reading.

import ./breaks { Candidate }
import ./reading { Reading }
import ./segments { Span }
import ./source { Source }

// The byte offset is between two of the source's characters, in the spaces after the ending or at
// an edge of them.
pub spec fn is_cut_after(ending: Candidate, text: Reading, offset: Int) -> Bool {
  breaks.is_well_placed(ending, text)
    and any at in text.first_origins[ending.end]..text.first_origins[ending.next] + 1 {
      text.source.is_boundary(at) and text.source.offset(at) == offset
    }
}

// The source's Char is a space, or is all in one of the spans.
pub spec fn is_space_or_kept(source: Source, at: Size, spans: [Span]) -> Bool {
  source.is_space(at)
    or (source.origins.get(at) is some(origin)
      and any span in spans { span.start <= origin.start and origin.end <= span.end })
}

// The first segment starts no later than the first thing that isn't a space.
pub spec fn latest_start(text: Reading) -> Int {
  text.source.offset(text.first_origins[text.skip_space(0)])
}

// Returns the bytes of each segment, of which there's one more than there are breaks.
pub fn find_spans(text: Reading, endings: [Candidate]) -> List<Span> {
  proved require every ending in endings { breaks.is_well_placed(ending, text) }
  claim result.size == endings.size + 1 and result[0].start <= latest_start(text)
  claim every span in result {
    text.source.is_cut(span.start) and text.source.is_end(span.end)
  }

  claim every at in 0..text.source.chars.size { is_space_or_kept(text.source, at, result) }
  claim every i, ending in endings {
    is_cut_after(ending, text, result[i].end) and is_cut_after(ending, text, result[i + 1].start)
  }

  stretch = text.source.stretch
  if text.chars.is_empty() { return [Span { start: stretch.start, end: stretch.end }] }

  proof reading.spaces_are_the_sources(text, 0, text.skip_space(0))
  var spans = List<Span>()
  var start = skip_bare(text.source, 0, text.first_origins[text.skip_space(0)])
  for index, ending in endings {
    invariant spans.size == index and start <= text.source.chars.size
    invariant every at in 0..start { is_space_or_kept(text.source, at, spans) }
    invariant start == 0 or text.source.is_boundary(start)
    invariant (spans.first()?.start else text.source.offset(start)) <= latest_start(text)
    invariant every span in spans {
      text.source.is_cut(span.start) and text.source.is_cut(span.end)
    }

    invariant every i in 0..index { is_cut_after(endings[i], text, spans[i].end) }
    invariant every i in 1..index { is_cut_after(endings[i - 1], text, spans[i].start) }
    invariant index == 0
      or text.first_origins[endings[index - 1].end]
        <= start
        <= text.first_origins[endings[index - 1].next]

    proof reading.spaces_are_the_sources(text, ending.end, ending.next)
    next = text.first_origins[ending.next]
    spaces = text.first_origins[ending.end]
    end = end_of_closing_tags(text.source, spaces, first_loose_note(text.source, spaces, next))
    spans.push(Span { start: text.source.offset(start), end: text.source.offset(end) })
    start = skip_bare(text.source, end, next)
  }

  proof reading.spaces_are_the_sources(text, text.start_of_spaces(text.chars.size), text.chars.size)
  last_spaces = max(start, text.first_origins[text.start_of_spaces(text.chars.size)])
  spans.push(Span { start: text.source.offset(start), end: last_cut(text.source, last_spaces) })
  spans
}

// Returns the byte offset where the last segment ends, which is after every tag and note.
fn last_cut(source: Source, spaces_start: Size) -> Size {
  proved require every at in spaces_start..source.chars.size { source.is_space(at) }
  claim source.is_end(result)
  claim every at in 0..min(spaces_start, source.origins.size) { source.origins[at].end <= result }

  var end = source.origins.size
  if source.loose_notes.has(end) { return source.stretch.end }

  while end > spaces_start and not has_tags_after(source, end - 1) {
    if source.loose_notes.has(end - 1) { return source.origins[end - 1].start }
    if not is_bare(source, end - 1) { break }

    end -= 1
  }

  source.offset(end)
}

// A note after a space goes with the later sentence, so the earlier one can't reach past it.
fn first_loose_note(source: Source, spaces_start: Size, spaces_end: Size) -> Size {
  var at = spaces_start
  while at < spaces_end and not source.loose_notes.has(at) { at += 1 }
  at
}

// In "<b>Stop. </b>Wait.", a cut before the space would leave <b></b> in the second segment.
fn end_of_closing_tags(source: Source, spaces_start: Size, spaces_end: Size) -> Size {
  require spaces_start <= spaces_end

  var end = spaces_end
  while end > spaces_start and not has_tags_after(source, end - 1) { end -= 1 }
  end
}

fn skip_bare(source: Source, spaces_start: Size, spaces_end: Size) -> Size {
  var at = spaces_start
  while at < spaces_end and is_bare(source, at) { at += 1 }
  at
}

fn is_bare(source: Source, at: Size) -> Bool {
  source.offset(at) == source.origins[at].start and not has_tags_after(source, at)
}

fn has_tags_after(source: Source, at: Size) -> Bool {
  source.origins[at].tags_end > source.origins[at].end
}
