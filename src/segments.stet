// Cuts a paragraph into segments, closing and reopening the formatting that spans a cut.

import ./tags { Markup, Tag }

// A part of a paragraph, in bytes.
pub data Span { start: Size, end: Size }

// One unit of translation.
pub data Segment {
  // Where `source` starts in the paragraph, in bytes.
  start: Size,
  // The paragraph's indent. Only the first segment has one.
  space_before: Text,
  // Added copies of the opening tags that are still in force where this segment starts.
  reopened: Text,
  // The segment's own part of the paragraph.
  source: Text,
  // Added closing tags for the formatting that goes on past this segment.
  closed: Text,
  // The spaces and line breaks up to the next segment, or to the paragraph's end.
  space_after: Text,
}

// Returns what the translator works on, which is the source with the added tags around it.
export fn Segment.text(self) -> Text {
  claim result.bytes == @reopened.bytes + @source.bytes + @closed.bytes

  @reopened + @source + @closed
}

// The segments' bytes, one after another, without the added tags.
pub spec fn restored(segments: [Segment]) -> [u8] {
  segments.flat_map(each => each.space_before.bytes + each.source.bytes + each.space_after.bytes)
}

// Joins a paragraph's segments without their added tags, which gives back the paragraph.
export fn join(segments: [Segment]) -> Text {
  claim result.bytes == restored(segments)

  var paragraph = ""
  for index, segment in segments {
    invariant paragraph.bytes == restored(segments[..index])

    paragraph.add(segment.space_before)
    paragraph.add(segment.source)
    paragraph.add(segment.space_after)
  }

  paragraph
}

// Makes a segment of each span. The spans have to be in order, and can't start or end in a tag.
pub fn cut(markup: Markup, spans: [Span]) -> List<Segment> {
  require not spans.is_empty()
  claim restored(result) == markup.text.bytes

  paragraph = markup.text
  formatting = markup.formatting()
  var segments = List<Segment>(), open = List<Tag>(), passed: Size = 0
  for index, span in spans {
    invariant restored(segments)
      == paragraph.bytes[
        ..if index == 0 {
          0
        } else if index < spans.size {
          spans[index].start
        } else {
          paragraph.size
        }
      ]

    passed = follow(formatting, passed, span.start, edit open)
    reopened = opening_tags(paragraph, open)
    passed = follow(formatting, passed, span.end, edit open)
    next_start = if index + 1 < spans.size { spans[index + 1].start } else { paragraph.size }
    segments.push(Segment {
      start: span.start,
      space_before: if index == 0 { paragraph[..span.start] } else { "" },
      reopened,
      source: paragraph[span.start..span.end],
      closed: closing_tags(paragraph, open),
      space_after: paragraph[span.end..next_start],
    })
  }

  segments
}

// Applies the tags from index `first` up to a byte offset to the stack of open tags, and returns
// the index of the next one.
fn follow(formatting: [Tag], first: Size, offset: Size, edit open: List<Tag>) -> Size {
  var index = first
  while index < formatting.size and formatting[index].start < offset {
    if formatting[index].kind is :opening { open.push(formatting[index]) } else { _ = open.pop() }
    index += 1
  }

  index
}

fn opening_tags(paragraph: Str, open: [Tag]) -> Text {
  var text = ""
  for tag in open { text.add(paragraph[tag.start..tag.end]) }
  text
}

// Each name is spelled as its opening tag spells it, since case matters in XML.
fn closing_tags(paragraph: Str, open: [Tag]) -> Text {
  var text = ""
  for tag in reverse open { text.add("</{paragraph[tag.start + 1..][..tag.name.size]}>") }
  text
}
