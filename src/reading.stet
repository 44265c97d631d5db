// A paragraph as its reader sees it, which is what the break rules are matched against. Formatting
// is invisible, an entity is the character that it stands for, and a picture is a placeholder.
// A wrap, which is a run of ordinary spaces and tabs with a new line in it, is one space.

import unicode
import ./tags { Markup, Tag }

// Stands for something that the rules can't look into, such as a picture or a piece of code.
pub const placeholder: Char = '\u{fffc}'

// The names of the elements that aren't just formatting, in lower case.
pub data Elements { protected: Set<Text>, line_breaks: Set<Text> }

// Where a Char of the source is, in the paragraph's bytes.
pub data Origin {
  start: Size,
  end: Size,
  // The end of the closing tags that follow it. Any tags after those belong to the next Char.
  tags_end: Size,
}

// Positions in a Reading count its Chars, and not bytes.
pub data Reading {
  chars: List<Char>,
  // Whether each Char goes on with the character before it, as an accent does.
  continues: List<Bool>,
  // Each Char has one, except that a wrap has one for each of its parts. A cut can go among those.
  origins: List<Origin>,
  // For each position, including the end, the index of the first origin from there on.
  first_origins: List<Size>,
}

// Whether a position is between two of the characters that a person sees, or at an end.
pub fn Reading.is_boundary(self, at: Size) -> Bool { at >= @continues.size or not @continues[at] }

// Returns the end of the character that the Char at this position is in.
pub fn Reading.next_boundary(self, from: Size) -> Size {
  claim result > from and @is_boundary(result)

  var at = from + 1
  while not @is_boundary(at) { at += 1 }
  at
}

// A space that carries an accent doesn't count.
pub fn Reading.is_space(self, at: Size) -> Bool {
  @chars[at].is_space() and @is_boundary(at) and @is_boundary(at + 1)
}

// Returns the first position from `from` on that isn't a space.
pub fn Reading.skip_space(self, from: Size) -> Size {
  claim result >= from and (result >= @chars.size or not @is_space(result))
  claim every at in from..result { at < @chars.size and @is_space(at) }

  var at = from
  while at < @chars.size and @is_space(at) { at += 1 }
  at
}

// Returns the first position that has only spaces from there on.
pub fn Reading.start_of_last_spaces(self) -> Size {
  var at = @chars.size
  while at > 0 and @is_space(at - 1) { at -= 1 }
  at
}

// Returns where the Char at this position starts in the paragraph, in bytes.
pub fn Reading.start_of(self, at: Size) -> Size { @origins[@first_origins[at]].start }

// Returns the byte offset for a cut before the origin with this index, which is after the closing
// tags there and before the opening ones.
pub fn Reading.offset(self, origin: Size) -> Size {
  if origin == 0 { 0 } else { @origins[origin - 1].tags_end }
}

pub fn read(markup: Markup, elements: Elements) -> Reading {
  paragraph = markup.text
  var reading = Reading { chars: [], continues: [], origins: [], first_origins: [] }, at: Size = 0
  for index, tag in markup.tags {
    if tag.start < at { continue }  // It's inside an element that was read as a whole.

    reading.add_text(paragraph, at, tag.start)
    at = tag.end
    if end_of_unit(tag, markup.partner(index), elements) is some(end) {
      reading.add(
        if elements.line_breaks.has(tag.name) { '\n' } else { placeholder },
        tag.start,
        end,
      )
      at = end
    } else if tag.kind is :closing {
      reading.attach_tags(tag.end)
    }
  }

  reading.add_text(paragraph, at, paragraph.size)
  reading.attach_tags(paragraph.size)
  reading.continues = find_continuations(reading.chars)
  reading.merge_wraps(paragraph)
  reading
}

// Makes each wrap one space, and fills in `first_origins`. Until then, each Char has one origin.
fn Reading.merge_wraps(edit self, paragraph: Str) {
  @first_origins.reserve(@origins.size + 1)
  var at: Size = 0
  while at < @chars.size {
    end = max(@skip_ordinary_space(at), at + 1)
    if end > at + 1 and @origins[at..end].any(origin => is_new_line(paragraph, origin)) {
      @chars[at] = ' '
      @first_origins.push(at)
    } else {
      for origin in at..end { @first_origins.push(origin) }
    }

    at = end
  }

  @chars = @first_origins.map(origin => @chars[origin])
  @continues = @first_origins.map(origin => @continues[origin])
  @first_origins.push(@origins.size)
}

fn Reading.skip_ordinary_space(self, from: Size) -> Size {
  var at = from
  while @chars.get(at) is some(' ' | '\t') and @is_space(at) { at += 1 }
  at
}

fn is_new_line(paragraph: Str, origin: Origin) -> Bool {
  first_char(paragraph[origin.start..origin.end]).0 is '\r' | '\n'
}

// If the tag begins something that's read as one Char, returns where that ends. An opening tag
// with no partner does, so HTML's <img> and <br> need no list of names.
fn end_of_unit(tag: Tag, partner: Tag?, elements: Elements) -> Size? {
  match tag.kind {
    :closing | :comment => none
    :empty | :cdata => tag.end
    :opening => {
      closer = partner else return tag.end
      if closer.start == tag.end or elements.protected.has(tag.name) { closer.end } else { none }
    }
  }
}

fn Reading.add(edit self, char: Char, start: Size, end: Size) {
  @chars.push(char)
  @origins.push(Origin { start, end, tags_end: end })
}

fn Reading.attach_tags(edit self, end: Size) {
  if not @origins.is_empty() { @origins[@origins.size - 1].tags_end = end }
}

fn Reading.add_text(edit self, paragraph: Str, start: Size, end: Size) {
  var at = start
  while at < end {
    (char, size) = first_char(paragraph[at..end])

    // A new line in the source only wraps it, as in HTML.
    @add(if char is '\r' | '\n' { ' ' } else { char }, at, at + size)
    at += size
  }
}

// Returns the Char that the text starts with, and how many bytes spell it.
fn first_char(text: Str) -> (Char, Size) {
  if text.starts_with("\r\n") { return ('\n', 2) }
  if text[0] == '&' and entity_name(text) is some(name) { return (entity(name), name.size + 2) }

  (char, size) = text.bytes.decode_char(0) else panic("the text isn't empty")
  (char, size)
}

// The text starts with an ampersand.
fn entity_name(text: Str) -> Str? {
  end = tags.end_of_name(text, if text.get(1) == '#' { 2 } else { 1 })
  if end > 1 and text.get(end) == ';' { text[1..end] } else { none }
}

// An entity that isn't known here, such as a document's own &product;, is a placeholder.
fn entity(name: Str) -> Char {
  number = name.strip_prefix("#") else return named_entity(name)
  is_hex = number.starts_with("x") or number.starts_with("X")
  code = if is_hex { number[1..].parse_digits(16) } else { number.parse_digits(10) }
  char_with_code(code else return placeholder) else placeholder
}

fn char_with_code(code: Int) -> Char? { Char.of(try u32.of(code)) }

table named_entity(name: Str) -> Char {
  "amp"    => '&'
  "lt"     => '<'
  "gt"     => '>'
  "quot"   => '"'
  "apos"   => '\''
  "nbsp"   => '\u{a0}'
  "ensp"   => '\u{2002}'
  "emsp"   => '\u{2003}'
  "thinsp" => '\u{2009}'
  "lsquo"  => '‘'
  "rsquo"  => '’'
  "ldquo"  => '“'
  "rdquo"  => '”'
  "hellip" => '…'
  else     => placeholder
}

fn find_continuations(chars: [Char]) -> List<Bool> {
  var text = "", continues = List<Bool>()
  for char in chars { text.push_char(char) }
  for grapheme in unicode.graphemes(text) {
    continues.push(false)
    continues.grow_by(grapheme.char_count() - 1, true)
  }

  continues
}
