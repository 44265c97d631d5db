// Says which parts of a paragraph are split on their own.

import ./segments { Span }
import ./tags { Markup, Tag }

// The names of the elements that aren't just formatting, in lower case. None that's protected is a
// block or a note.
pub data Elements {
  protected: Set<Text> = Set(),
  line_breaks: Set<Text> = Set(),
  blocks: Set<Text> = Set(),
  notes: Set<Text> = Set(),
  // In a note's content, these take the place of `notes`, and count as blocks.
  inner_notes: Set<Text> = Set(),
}

pub fn Elements.inside_note(self) -> Elements {
  Elements { ..self, notes: Set(), inner_notes: @notes }
}

pub fn Elements.names_block(self, tag: Tag) -> Bool {
  @blocks.has(tag.name) or @inner_notes.has(tag.name)
}

// A comment has no name, so it's no block even if a caller lists an empty one.
fn Elements.is_block(self, markup: Markup, index: Size) -> Bool {
  tag = markup.tags[index]
  (tag.kind is not :comment | :cdata and @blocks.has(tag.name))
    or is_note(markup, index, @inner_notes)
}

// A note is an element with both of its tags, or an empty one.
fn is_note(markup: Markup, index: Size, names: Set<Text>) -> Bool {
  tag = markup.tags[index]
  (tag.kind is :empty or markup.partner(index) is not none) and names.has(tag.name)
}

// If the tag with this index begins a note, returns where that ends.
pub fn Elements.end_of_note(self, markup: Markup, index: Size) -> Size? {
  tag = markup.tags[index]
  if tag.kind is :closing or not is_note(markup, index, @notes) { return none }
  if tag.kind is :empty { tag.end } else { markup.partner(index)?.end }
}

// A part of a paragraph that's split as a paragraph of its own. `start` and `end` count bytes, and
// its tags are those from index `first_tag` up to `end_tag`.
pub data Stretch { start: Size, end: Size, first_tag: Size, end_tag: Size }

pub fn Stretch.whole(markup: Markup) -> Stretch {
  Stretch { start: 0, end: markup.text.size, first_tag: 0, end_tag: markup.tags.size }
}

// It has just the tags among its bytes, and cuts nothing that has to stay whole.
pub spec fn Stretch.fits(self, markup: Markup, elements: Elements) -> Bool {
  @start <= @end <= markup.text.size
    and @first_tag <= @end_tag <= markup.tags.size
    and is_outside_markup(@start, markup, elements)
    and is_outside_markup(@end, markup, elements)
    and every index, tag in markup.tags {
      (if index < @first_tag { tag.end <= @start } else { @start <= tag.start })
        and if index < @end_tag { tag.end <= @end } else { @end <= tag.start }
    }
}

// The byte offset isn't inside a tag, a protected element or a note.
pub spec fn is_outside_markup(offset: Int, markup: Markup, elements: Elements) -> Bool {
  every index, tag in markup.tags {
    not (tag.start < offset < tag.end)
      and if tag.kind is :opening
          and (elements.protected.has(tag.name) or elements.notes.has(tag.name))
          and markup.partner(index) is some(closer) {
            not (tag.start < offset < closer.end)
          }
  }
}

// Divides the paragraph at each tag of a block. There's one such tag between each two stretches.
pub fn find_stretches(markup: Markup, elements: Elements) -> List<Stretch> {
  var stretches = List<Stretch>(), start: Size = 0, first_tag: Size = 0, at: Size = 0
  for index, tag in markup.tags {
    if tag.start < at { continue }  // It's inside an element that stays whole.

    at = end_of_whole(markup, elements, index)
    if elements.is_block(markup, index) {
      stretches.push(Stretch { start, end: tag.start, first_tag, end_tag: index })
      (start, first_tag) = (tag.end, index + 1)
    }
  }

  stretches.push(Stretch { start, end: markup.text.size, first_tag, end_tag: markup.tags.size })
  stretches
}

// Returns the content of each note, in order. An empty note's is at the end of its tag.
pub fn find_notes(markup: Markup, elements: Elements) -> List<Span> {
  var contents = List<Span>(), at: Size = 0
  for index, tag in markup.tags {
    if tag.start < at { continue }  // It's inside an element that stays whole.

    at = end_of_whole(markup, elements, index)
    if elements.end_of_note(markup, index) is not none {
      contents.push(Span { start: tag.end, end: markup.partner(index)?.start else tag.end })
    }
  }

  contents
}

// Returns the end of the tag with this index, or of its element if that's protected or a note.
fn end_of_whole(markup: Markup, elements: Elements, index: Size) -> Size {
  tag = markup.tags[index]
  if tag.kind is :opening
      and elements.protected.has(tag.name)
      and markup.partner(index) is some(closer) {
    closer.end
  } else {
    elements.end_of_note(markup, index) else tag.end
  }
}
