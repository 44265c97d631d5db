// Reads a stretch of a paragraph as Chars, and notes which bytes each came from. Formatting and
// notes are invisible, an entity is the character that it stands for, and a picture is a
// placeholder.

import unicode
import ./structure { Elements, Stretch, is_outside_markup }
import ./tags { Markup, Tag }

// Stands for something that the rules can't look into, such as a picture or a piece of code.
pub const placeholder: Char = '\u{fffc}'

// Stands for an element such as <br/>. A new line in the source is only read as a space.
pub const line_break: Char = '\n'

// Where a Char of the source is, in the paragraph's bytes.
pub data Origin {
  start: Size,
  end: Size,
  // The end of the closing tags and notes that follow it. Any tags after those belong to the next
  // Char, and so does a note after a space.
  tags_end: Size,
}

// An index in a Source counts its Chars, and not bytes.
pub type Source {
  pub readonly stretch: Stretch,
  pub readonly chars: List<Char>,
  // Whether each Char goes on with the character before it, as an accent does.
  pub readonly continues: List<Bool>,
  // Whether each Char is a space that stands for a new line in the source.
  pub readonly new_lines: List<Bool>,
  // Whether each Char stands for a <sup> element.
  pub readonly superscripts: List<Bool>,
  pub readonly origins: List<Origin>,
  // The indexes, which may include the end, that have a note before them that no Char has taken,
  // since it follows a space or starts the stretch.
  pub readonly loose_notes: Set<Size>,
}
  where continues.size == chars.size,
    new_lines.size == chars.size,
    superscripts.size == chars.size,
    origins.size == chars.size
  claim are_in_order(@origins)
  claim every origin in @origins {
    @stretch.start <= origin.start and origin.tags_end <= @stretch.end
  }

spec fn are_in_order(origins: [Origin]) -> Bool {
  every j, origin in origins {
    origin.start < origin.end <= origin.tags_end
      and every i in 0..j { origins[i].tags_end <= origin.start }
  }
}

// Each byte from `start` to `end` is in a tag or a note, or is where one of the Chars came from.
spec fn skip_only_tags(
  origins: [Origin],
  markup: Markup,
  elements: Elements,
  start: Int,
  end: Int,
) -> Bool {
  every at in start..end {
    (any origin in origins { origin.start <= at < origin.end }) or any index, tag in markup.tags {
      tag.start <= at < (elements.end_of_note(markup, index) else tag.end)
    }
  }
}

// The paragraph has this Char there, unless it has a tag, an entity or a new line.
pub spec fn is_spelled(char: Char, origin: Origin, paragraph: [u8]) -> Bool {
  paragraph.get(origin.start) is some('<' | '&' | '\r' | '\n')
    or (paragraph.decode_char(origin.start) is some((found, size))
      and found == char
      and origin.end == origin.start + size)
}

spec fn are_spelled(chars: [Char], origins: [Origin], paragraph: [u8]) -> Bool {
  chars.size == origins.size
    and every at, char in chars { is_spelled(char, origins[at], paragraph) }
}

// Whether an index is between two of the characters that a person sees, or at an end.
pub fn Source.is_boundary(self, at: Size) -> Bool { at >= @continues.size or not @continues[at] }

// The Char is a space of any kind, and a character by itself.
pub spec fn Source.is_space(self, at: Size) -> Bool {
  at < @chars.size and @chars[at].is_space() and @is_boundary(at) and @is_boundary(at + 1)
}

// Whether the Char is a space or a tab, and carries no accent.
pub fn Source.is_ordinary_space(self, at: Size) -> Bool {
  @chars.get(at) is some(' ' | '\t') and @is_boundary(at) and @is_boundary(at + 1)
}

// Returns the byte offset for a cut before the Char with this index, which is after the closing
// tags there and before the opening ones.
pub fn Source.offset(self, at: Size) -> Size {
  if at == 0 { @stretch.start } else { @origins[at - 1].tags_end }
}

// The byte offset is where a cut goes between two characters, or at an end.
pub spec fn Source.is_cut(self, offset: Int) -> Bool {
  offset == @stretch.start
    or any at in 1..@chars.size + 1 { @is_boundary(at) and @offset(at) == offset }
}

// A segment can also end at its stretch's end, or between a note and the spaces that end the
// stretch.
pub spec fn Source.is_end(self, offset: Int) -> Bool {
  @is_cut(offset)
    or offset == @stretch.end
    or any at, origin in @origins { @is_boundary(at) and origin.start == offset }
}

// The byte offset is among the bytes that spell one Char, or is between a Char and its accent.
pub spec fn Source.is_inside_character(self, offset: Int) -> Bool {
  any at, origin in @origins {
    first = if at > 0 and @continues[at] { @origins[at - 1] } else { origin }
    first.start < offset < origin.end
  }
}

// The Chars that have been read so far.
type Scan {
  chars: List<Char> = [],
  new_lines: List<Bool> = [],
  superscripts: List<Bool> = [],
  origins: List<Origin> = [],
  loose_notes: Set<Size> = Set(),
}

pub fn Source.read(markup: Markup, elements: Elements, stretch: Stretch) -> Source {
  proved require stretch.fits(markup, elements)
  claim result.stretch == stretch
  claim every origin in result.origins {
    is_outside_markup(origin.start, markup, elements)
      and is_outside_markup(origin.tags_end, markup, elements)
  }

  claim skip_only_tags(result.origins, markup, elements, stretch.start, stretch.end)
  claim are_spelled(result.chars, result.origins, markup.text)
  claim result.continues == find_continuations(result.chars)

  paragraph = markup.text
  var scan = Scan {}, at = stretch.start
  for index in stretch.first_tag..stretch.end_tag {
    invariant stretch.start <= at <= stretch.end and is_outside_markup(at, markup, elements)
    invariant every i in 0..index { markup.tags[i].end <= at }
    invariant are_in_order(scan.origins)
      and skip_only_tags(scan.origins, markup, elements, stretch.start, at)

    // Ordinary text has been read as it's written.
    invariant are_spelled(scan.chars, scan.origins, paragraph)
    invariant every origin in scan.origins {
      stretch.start <= origin.start
        and origin.tags_end <= at
        and is_outside_markup(origin.start, markup, elements)
        and is_outside_markup(origin.tags_end, markup, elements)
    }

    tag = markup.tags[index]
    if tag.start < at { continue }  // It's inside an element that was read as a whole.

    proof units_are_in_stretch(markup, elements, stretch, index)
    scan.add_text(paragraph, at, tag.start)
    at = tag.end
    if elements.end_of_note(markup, index) is some(end) {
      scan.add_note(end)
      at = end
    } else if end_of_unit(tag, markup.partner(index), elements) is some(end) {
      char = if elements.line_breaks.has(tag.name) { line_break } else { placeholder }
      is_element = tag.kind is :empty or markup.partner(index) is not none
      scan.add(char, tag.start, end, is_superscript: is_element and tag.name == "sup")
      at = end
    } else if tag.kind is :closing {
      scan.attach_tags(tag.end)
    }
  }

  scan.add_text(paragraph, at, stretch.end)
  scan.attach_tags(stretch.end)
  Scan { chars, new_lines, superscripts, origins, loose_notes } = take scan
  Source {
    stretch,
    continues: find_continuations(chars),
    chars,
    new_lines,
    superscripts,
    origins,
    loose_notes,
  }
}

// If the tag begins something that's read as one Char, returns where that ends. An opening tag
// with no partner does, so HTML's <img> and <br> need no list of names.
fn end_of_unit(tag: Tag, partner: Tag?, elements: Elements) -> Size? {
  match tag.kind {
    :closing | :comment => none
    :empty | :cdata => tag.end
    :opening => {
      closer = partner else return tag.end
      if closer.start == tag.end or elements.protected.has(tag.name) { closer.end } else { none }
    }
  }
}

// A note or a unit that begins in a stretch also ends in it, and cuts no other markup.
proof fn units_are_in_stretch(markup: Markup, elements: Elements, stretch: Stretch, index: Size) {
  require stretch.fits(markup, elements) and stretch.first_tag <= index < stretch.end_tag

  spec tag = markup.tags[index]

  require is_outside_markup(tag.start, markup, elements)

  spec end = elements.end_of_note(markup, index)
    else end_of_unit(tag, markup.partner(index), elements)
    else tag.end
  claim tag.end <= end <= stretch.end and is_outside_markup(end, markup, elements)
}

fn Scan.add(
  edit self,
  char: Char,
  start: Size,
  end: Size,
  is_new_line: Bool = false,
  is_superscript: Bool = false,
) {
  @chars.push(char)
  @new_lines.push(is_new_line)
  @superscripts.push(is_superscript)
  @origins.push(Origin { start, end, tags_end: end })
}

fn Scan.add_note(edit self, end: Size) {
  if @chars.last() is some(char) and not char.is_space() {
    @attach_tags(end)
  } else {
    @loose_notes.add(@origins.size)
  }
}

// A cut has to come before a loose note, so a tag after one is left for the next Char.
fn Scan.attach_tags(edit self, end: Size) {
  if not @origins.is_empty() and not @loose_notes.has(@origins.size) {
    @origins[@origins.size - 1].tags_end = end
  }
}

fn Scan.add_text(edit self, paragraph: Str, start: Size, end: Size) {
  spec before = old @origins
  claim @origins.size >= before.size and @origins[..before.size] == before
  claim are_in_order(@origins[before.size..])
  claim if are_spelled(old @chars, before, paragraph) { are_spelled(@chars, @origins, paragraph) }
  claim every byte in start..end {
    any origin in @origins { origin.start <= byte < origin.end }
  }

  claim every i in before.size..@origins.size {
    start <= @origins[i].start and @origins[i].tags_end <= end
  }

  var at = start
  while at < end {
    invariant if are_spelled(old @chars, before, paragraph) {
      are_spelled(@chars, @origins, paragraph)
    }

    invariant every i in before.size..@origins.size {
      start <= @origins[i].start and @origins[i].tags_end <= min(at, end)
    }

    (char, size) = first_char(paragraph[at..end])

    // A new line in the source only wraps it, as in HTML.
    is_new_line = char is '\r' | '\n'
    @add(if is_new_line { ' ' } else { char }, at, at + size, is_new_line)
    at += size
  }
}

// Returns the Char that the text starts with, and how many bytes spell it.
fn first_char(text: Str) -> (Char, Size) {
  claim 0 < result.1 <= text.size
  claim if text[0] is not '&' | '\r' { text.bytes.decode_char(0) == result }

  if text.starts_with("\r\n") { return ('\n', 2) }
  if text[0] == '&' and entity_name(text) is some(name) { return (entity(name), name.size + 2) }

  (char, size) = text.bytes.decode_char(0) else panic("the text isn't empty")
  (char, size)
}

// The text starts with an ampersand.
fn entity_name(text: Str) -> Str? {
  end = tags.end_of_name(text, if text.get(1) == '#' { 2 } else { 1 })
  if end > 1 and text.get(end) == ';' { text[1..end] } else { none }
}

// An entity that isn't known here, such as a document's own &product;, is a placeholder.
fn entity(name: Str) -> Char {
  number = name.strip_prefix("#") else return named_entity(name)
  is_hex = number.starts_with("x") or number.starts_with("X")
  code = if is_hex { number[1..].parse_digits(16) } else { number.parse_digits(10) }
  char_with_code(code else return placeholder) else placeholder
}

fn char_with_code(code: Int) -> Char? { Char.of(try u32.of(code)) }

table named_entity(name: Str) -> Char {
  "amp"    => '&'
  "lt"     => '<'
  "gt"     => '>'
  "quot"   => '"'
  "apos"   => '\''
  "nbsp"   => '\u{a0}'
  "ensp"   => '\u{2002}'
  "emsp"   => '\u{2003}'
  "thinsp" => '\u{2009}'
  "lsquo"  => '‘'
  "rsquo"  => '’'
  "ldquo"  => '“'
  "rdquo"  => '”'
  "hellip" => '…'
  else     => placeholder
}

fn find_continuations(chars: [Char]) -> List<Bool> {
  var text = "", continues = List<Bool>()
  for char in chars { text.push_char(char) }
  for grapheme in unicode.graphemes(text) {
    continues.push(false)
    continues.grow_by(grapheme.char_count() - 1, true)
  }

  continues
}
