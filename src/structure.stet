// Says which parts of a paragraph are split on their own.

import ./segments { Span }
import ./tags { Markup, Tag }

// The names of the elements that aren't just formatting, in lower case.
pub data Elements {
  protected: Set<Text> = Set(),
  line_breaks: Set<Text> = Set(),
  blocks: Set<Text> = Set(),
  notes: Set<Text> = Set(),
  // In a note's content, these take the place of `notes`, and count as blocks.
  inner_notes: Set<Text> = Set(),
}

// A name is no more than one of a protected element, a block and a note.
pub spec fn Elements.are_apart(self) -> Bool {
  every name: Text {
    not (@protected.has(name) and @notes.has(name))
      and if @blocks.has(name) or @inner_notes.has(name) {
        not @protected.has(name) and not @notes.has(name)
      }
  }
}

pub fn Elements.inside_note(self) -> Elements {
  Elements { ..self, notes: Set(), inner_notes: @notes }
}

// Whether the tag has a block's name, wherever it stands.
pub fn Elements.names_block(self, tag: Tag) -> Bool {
  @blocks.has(tag.name) or @inner_notes.has(tag.name)
}

// A comment has no name, so it's no block even if a caller lists an empty one.
pub fn Elements.is_block(self, markup: Markup, index: Size) -> Bool {
  tag = markup.tags[index]
  (tag.kind is not :comment | :cdata and @blocks.has(tag.name))
    or is_note(markup, index, @inner_notes)
}

// A note is an element with both of its tags, or an empty one.
fn is_note(markup: Markup, index: Size, names: Set<Text>) -> Bool {
  tag = markup.tags[index]
  (tag.kind is :empty or markup.partner(index) is not none) and names.has(tag.name)
}

// If the tag with this index begins a note, returns where that ends.
pub fn Elements.end_of_note(self, markup: Markup, index: Size) -> Size? {
  tag = markup.tags[index]
  if tag.kind is :closing or not is_note(markup, index, @notes) { return none }
  if tag.kind is :empty { tag.end } else { markup.partner(index)?.end }
}

// A part of a paragraph that's split as a paragraph of its own. `start` and `end` count bytes, and
// its tags are those from index `first_tag` up to `end_tag`.
pub data Stretch { start: Size, end: Size, first_tag: Size, end_tag: Size }

pub fn Stretch.whole(markup: Markup) -> Stretch {
  Stretch { start: 0, end: markup.text.size, first_tag: 0, end_tag: markup.tags.size }
}

// It has just the tags among its bytes, cuts nothing that has to stay whole, and runs up to the
// next block's tag or else to the paragraph's end.
pub spec fn Stretch.fits(self, markup: Markup, elements: Elements) -> Bool {
  @start <= @end <= markup.text.size
    and @first_tag <= @end_tag <= markup.tags.size
    and is_outside_markup(@start, markup, elements)
    and is_outside_markup(@end, markup, elements)
    and (every index, tag in markup.tags {
      (if index < @first_tag { tag.end <= @start } else { @start <= tag.start })
        and if index < @end_tag { tag.end <= @end } else { @end <= tag.start }
    })
    and have_no_block(@first_tag, @end_tag, markup, elements)
    and if @end_tag < markup.tags.size {
      @end == markup.tags[@end_tag].start and elements.is_block(markup, @end_tag)
    } else {
      @end == markup.text.size
    }
}

// None of the tags between these indexes is a block's, unless it's in a protected element or a
// note.
spec fn have_no_block(first: Size, end: Size, markup: Markup, elements: Elements) -> Bool {
  every index in first..min(end, markup.tags.size) {
    not (elements.is_block(markup, index)
      and is_outside_markup(markup.tags[index].start, markup, elements))
  }
}

// Each stretch starts after those before it have ended, and there's a tag between them.
pub spec fn are_in_order(stretches: [Stretch]) -> Bool {
  every j, stretch in stretches {
    every i in 0..j {
      stretches[i].end < stretch.start and stretches[i].end_tag < stretch.first_tag
    }
  }
}

// Each byte before `end` is in a stretch, or in the block's tag that ends one.
pub spec fn cover(stretches: [Stretch], markup: Markup, end: Int) -> Bool {
  every at in 0..end {
    any stretch in stretches {
      stretch.start <= at < (markup.tags.get(stretch.end_tag)?.end else stretch.end)
    }
  }
}

// The byte offset isn't inside a tag, a protected element or a note.
pub spec fn is_outside_markup(offset: Int, markup: Markup, elements: Elements) -> Bool {
  every index, tag in markup.tags {
    not (tag.start < offset < tag.end)
      and if tag.kind is :opening
          and (elements.protected.has(tag.name) or elements.notes.has(tag.name))
          and markup.partner(index) is some(closer) {
            not (tag.start < offset < closer.end)
          }
  }
}

// Divides the paragraph at each tag of a block. There's one such tag between each two stretches.
pub fn find_stretches(markup: Markup, elements: Elements) -> List<Stretch> {
  proved require elements.are_apart()
  claim every stretch in result { stretch.fits(markup, elements) }
  claim are_in_order(result) and cover(result, markup, markup.text.size)

  var stretches = List<Stretch>(), start: Size = 0, first_tag: Size = 0, at: Size = 0
  for index, tag in markup.tags {
    invariant is_reached(at, index, markup, elements)
    invariant start <= at and first_tag <= index and is_outside_markup(start, markup, elements)
    invariant every i, each in markup.tags {
      if i < first_tag { each.end <= start } else { start <= each.start }
    }

    invariant have_no_block(first_tag, index, markup, elements)
    invariant every stretch in stretches {
      stretch.fits(markup, elements) and stretch.end < start and stretch.end_tag < first_tag
    }

    // The stretches so far, and their blocks' tags, make up all that's before this one.
    invariant are_in_order(stretches) and cover(stretches, markup, start)

    if tag.start < at { continue }  // It's inside an element that stays whole.

    at = end_of_whole(markup, elements, index)
    if elements.is_block(markup, index) {
      stretches.push(Stretch { start, end: tag.start, first_tag, end_tag: index })
      (start, first_tag) = (tag.end, index + 1)
    }
  }

  stretches.push(Stretch { start, end: markup.text.size, first_tag, end_tag: markup.tags.size })
  stretches
}

// The content of each note that begins among the first tags, and isn't in a protected element or
// another note.
pub spec fn outer_notes(markup: Markup, elements: Elements, count: Size) -> [Span] {
  if count == 0 { return [] }

  earlier = outer_notes(markup, elements, count - 1)
  tag = markup.tags.get(count - 1) else return earlier
  if not elements.notes.has(tag.name) or not is_outside_markup(tag.start, markup, elements) {
    return earlier
  }

  match (tag.kind, markup.partner(count - 1)) {
    (:empty, _) => earlier + [Span { start: tag.end, end: tag.end }]
    (:opening, some(closer)) => earlier + [Span { start: tag.end, end: closer.start }]
    else => earlier
  }
}

// Returns the content of each note, in order. An empty note's is at the end of its tag.
pub fn find_notes(markup: Markup, elements: Elements) -> List<Span> {
  proved require elements.are_apart()
  claim result == outer_notes(markup, elements, markup.tags.size)

  var contents = List<Span>(), at: Size = 0
  for index, tag in markup.tags {
    invariant is_reached(at, index, markup, elements)

    if tag.start < at { continue }  // It's inside an element that stays whole.

    at = end_of_whole(markup, elements, index)
    if elements.end_of_note(markup, index) is not none {
      contents.push(Span { start: tag.end, end: markup.partner(index)?.start else tag.end })
    }
  }

  contents
}

// A walk has passed the tags before this index. It's at the end of the last one, or of a protected
// element or a note that has all the others up to there in it.
spec fn is_reached(at: Size, index: Size, markup: Markup, elements: Elements) -> Bool {
  at <= markup.text.size
    and is_outside_markup(at, markup, elements)
    and every i, tag in markup.tags {
      if i < index {
        tag.end <= at
      } else {
        at <= tag.start or not is_outside_markup(tag.start, markup, elements)
      }
    }
}

// Returns the end of the tag with this index, or of its element if that's protected or a note.
fn end_of_whole(markup: Markup, elements: Elements, index: Size) -> Size {
  claim if is_outside_markup(markup.tags[index].start, markup, elements) {
    is_reached(result, index + 1, markup, elements)
  }

  tag = markup.tags[index]
  if tag.kind is :opening
      and elements.protected.has(tag.name)
      and markup.partner(index) is some(closer) {
    closer.end
  } else {
    elements.end_of_note(markup, index) else tag.end
  }
}
