// Cuts a paragraph into segments, closing and reopening the formatting that spans a cut.

import ./explanations { Break, HeldMark }
import ./structure { Elements }
import ./tags { Markup, Tag, is_balanced, open_after }

part proofs/segments

// A part of a paragraph, in bytes.
pub data Span { start: Size, end: Size }

// A paragraph's segments, and the reasons for them.
pub data Split {
  // There's always at least one, though its text is empty if the paragraph is blank.
  segments: List<Segment>,
  // Each of these is between the segment with the same index and the next one.
  breaks: List<Break>,
  // The marks that might have ended a segment and didn't, in order.
  held: List<HeldMark>,
}

// One unit of translation.
pub data Segment {
  // Where `source` starts in the paragraph, in bytes.
  start: Size,
  // The paragraph's indent, with any blocks' tags there. Only the first segment has one.
  space_before: Text,
  // Added copies of the opening tags that are still in force where this segment starts.
  reopened: Text,
  // The segment's own part of the paragraph, with all of its notes.
  source: Text,
  // Added closing tags for the formatting that goes on past this segment.
  closed: Text,
  // The spaces, line breaks, blocks' tags and blank stretches up to the next segment, or to the
  // paragraph's end.
  space_after: Text,
  // The notes in `source`, in order. A note's own segments have none.
  notes: List<Note>,
}

// A footnote or an index term, which is translated apart from its sentence.
pub data Note {
  // Where its content is in the paragraph, in bytes.
  start: Size,
  end: Size,
  // Its content, split as a paragraph of its own. The offsets are those of the whole paragraph.
  content: Split,
}

// Where `source` ends in the paragraph, in bytes.
pub spec fn Segment.end(self) -> Int { @start + @source.size }

// The source up to a byte offset in the paragraph, without the content of these notes.
spec fn Segment.shown(self, notes: [Note], end: Int) -> [u8] {
  note = notes.last() else return spelled(@source, 0, end - @start)
  @shown(notes[..notes.size - 1], note.start) + spelled(@source, note.end - @start, end - @start)
}

// Returns what the translator works on, which is the source with the added tags around it. It has
// nothing between a note's tags.
export fn Segment.text(self) -> Text {
  claim result.bytes == @reopened.bytes + @shown(@notes, @end()) + @closed.bytes

  var text = copy @reopened, at = 0
  for done, note in @notes {
    invariant every end: Int {
      @reopened.bytes + @shown(@notes[..done], end)
        == text.bytes + spelled(@source, at, end - @start)
    }

    text.add(@source[at..note.start - @start])
    at = note.end - @start
  }

  text.add(@source[at..])
  text.add(@closed)
  text
}

// The segments' bytes, one after another, without the added tags.
pub spec fn restored(segments: [Segment]) -> [u8] {
  segments.flat_map(each => each.space_before.bytes + each.source.bytes + each.space_after.bytes)
}

// Joins a paragraph's segments without their added tags, which gives back the paragraph.
export fn join(segments: [Segment]) -> Text {
  claim result.bytes == restored(segments)

  var paragraph = ""
  for segment in segments {
    paragraph.add(segment.space_before)
    paragraph.add(segment.source)
    paragraph.add(segment.space_after)
  }

  paragraph
}

// How many of the tags come before a byte offset.
pub spec fn count_before(tags: [Tag], offset: Int) -> Int {
  claim 0 <= result <= tags.size

  tags.find_where(tag => tag.start >= offset) else tags.size
}

spec fn spelled(paragraph: [u8], start: Int, end: Int) -> [u8] {
  if 0 <= start <= end <= paragraph.size { paragraph[start..end] } else { [] }
}

// The tags just as the paragraph has them.
pub spec fn as_written(paragraph: [u8], tags: [Tag]) -> [u8] {
  tags.flat_map(tag => spelled(paragraph, tag.start, tag.end))
}

// A closing tag for each of the opening tags, from the last to the first.
pub spec fn as_closed(paragraph: [u8], tags: [Tag]) -> [u8] {
  tag = tags.first() else return []
  name = spelled(paragraph, tag.start + 1, tag.start + 1 + tag.name.size)
  as_closed(paragraph, tags[1..]) + "</".bytes + name + ">".bytes
}

spec fn without_blocks(tags: [Tag], elements: Elements) -> [Tag] {
  tags.filter(tag => not elements.names_block(tag))
}

// Blocks aside, the segment reopens just the tags that are open where it starts. Its own closing
// tags each match one of those or of its own, and it closes just what's left open, innermost first.
pub spec fn is_balanced_segment(
  segment: Segment,
  paragraph: [u8],
  tags: [Tag],
  elements: Elements,
) -> Bool {
  first = count_before(tags, segment.start)
  last = count_before(tags, segment.end())
  first <= last
    and open_after(without_blocks(tags[..first], elements)) is some(reopened)
    and segment.reopened.bytes == as_written(paragraph, reopened)
    and open_after(reopened + without_blocks(tags[first..last], elements)) is some(left_open)
    and segment.closed.bytes == as_closed(paragraph, left_open)
}

// Each of the notes is given once, in order, by the segment that it's in.
pub spec fn have_notes(segments: [Segment], notes: [Note]) -> Bool {
  identical(segments.flat_map(each => each.notes), notes) and every segment in segments {
    every note in segment.notes { segment.start < note.start and note.end <= segment.end() }
  }
}

// Makes a segment of each span. The spans have to be in order, and can't start or end in a tag.
// Each note has to be in one of them, and those have to be in order too.
pub fn cut(markup: Markup, elements: Elements, spans: [Span], notes: [Note]) -> List<Segment> {
  require not spans.is_empty()
  claim restored(result) == markup.text.bytes
  claim result.size == spans.size
  claim every i, span in spans {
    result[i].start == span.start and result[i].source.size == span.end - span.start
  }

  claim if is_balanced(markup.tags) {
    every segment in result {
      is_balanced_segment(segment, markup.text, markup.tags, elements)
    }
  }

  claim have_notes(result, notes)

  paragraph = markup.text
  var segments = List<Segment>(), open = List<Tag>(), passed: Size = 0, given: Size = 0
  for index, span in spans {
    invariant index == 0
      or restored(segments) == paragraph.bytes[..start_of(spans, index, paragraph)]
    invariant if is_balanced(markup.tags) {
      open_after(without_blocks(markup.tags[..passed], elements)) == open
    }

    invariant given <= notes.size and have_notes(segments, notes[..given])
    invariant index == spans.size or passed <= count_before(markup.tags, spans[index].start)

    passed = follow(markup, elements, passed, span.start, edit open)
    reopened = opening_tags(paragraph, open)
    spec first = passed
    passed = follow(markup, elements, passed, span.end, edit open)
    proof reopening_keeps_formatting(markup.tags, elements, first, passed)
    first_note = given
    while notes.get(given) is some(note) and note.end <= span.end {
      if note.start <= span.start { panic("no note is between two segments") }

      given += 1
    }

    segments.push(Segment {
      start: span.start,
      space_before: if index == 0 { paragraph[..span.start] } else { "" },
      reopened,
      source: paragraph[span.start..span.end],
      closed: closing_tags(paragraph, open),
      space_after: paragraph[span.end..start_of(spans, index + 1, paragraph)],
      notes: notes[first_note..given],
    })
  }

  if given < notes.size { panic("no note is after the last segment") }

  segments
}

// Past the last span, this is the paragraph's end.
fn start_of(spans: [Span], index: Size, paragraph: Str) -> Size {
  if index < spans.size { spans[index].start } else { paragraph.size }
}

// Applies the tags from index `first` up to a byte offset to the stack of open tags, and returns
// the index of the next one. A block is never reopened or closed, so it's left off the stack.
fn follow(
  markup: Markup,
  elements: Elements,
  first: Size,
  offset: Size,
  edit open: List<Tag>,
) -> Size {
  claim if first <= count_before(markup.tags, offset) {
    result == count_before(markup.tags, offset)
  }

  claim if first <= markup.tags.size { first <= result <= markup.tags.size }
  claim if is_balanced(markup.tags)
      and first <= markup.tags.size
      and open_after(without_blocks(markup.tags[..first], elements)) == old open {
    open_after(without_blocks(markup.tags[..result], elements)) == open
  }

  var index = first
  while markup.tags.get(index) is some(tag) and tag.start < offset {
    proof starts_of_nested_tags_nest(markup.tags, index + 1)
    proof formatting_nests(markup.tags[..index + 1], elements)
    if markup.partner(index) is not none and not elements.names_block(tag) {
      if tag.kind is :opening { open.push(tag) }
      if tag.kind is :closing { _ = open.pop() }
    }

    index += 1
  }

  index
}

fn opening_tags(paragraph: Str, open: [Tag]) -> Text {
  claim result.bytes == as_written(paragraph, open)

  var text = ""
  for tag in open { text.add(paragraph[tag.start..tag.end]) }
  text
}

// Each name is spelled as its opening tag spells it, since case matters in XML.
fn closing_tags(paragraph: Str, open: [Tag]) -> Text {
  claim result.bytes == as_closed(paragraph, open)

  var text = ""
  for tag in reverse open {
    text.add("</{paragraph[tag.start + 1..tag.start + 1 + tag.name.size]}>")
  }

  text
}
