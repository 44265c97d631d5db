// Finds the XML or HTML tags in a paragraph. A `<` that doesn't begin a whole tag is just text.

import unicode
import ./nesting { Nesting }

pub type Kind =
  | opening  // <b>
  | closing  // </b>
  | empty    // <br/>
  | comment  // <!-- … --> or <? … ?>
  | cdata    // <![CDATA[ … ]]>

// The name's ASCII letters are in lower case, since HTML closes <B> with </b>. Comments and CDATA
// have none.
pub data Tag { kind: Kind, name: Text, start: Size, end: Size }

// Markup that may hold anything but its own closing delimiter.
table Section | open: Str   | close: Str | kind: Kind {
  comment     | "<!--"      | "-->"      | :comment
  instruction | "<?"        | "?>"       | :comment
  cdata       | "<![CDATA[" | "]]>"      | :cdata
}

const white_space = ascii_set(" \t\r\n")

// The opening tags that are still open after these tags, outermost first. It's none if a closing
// tag doesn't match the innermost one that's open.
pub spec fn open_after(tags: [Tag]) -> List<Tag>? {
  tag = tags.last() else return []
  open = try open_after(tags[..tags.size - 1])
  match tag.kind {
    :opening => open + [tag]
    :closing => if open.last() is some(inner) and inner.name == tag.name {
      open[..open.size - 1]
    } else {
      none
    }
    :empty | :comment | :cdata => open
  }
}

pub spec fn is_balanced(tags: [Tag]) -> Bool { open_after(tags) is some(open) and open.size == 0 }

spec fn are_all_paired(tags: [Tag], partners: [Size?]) -> Bool {
  partners.size == tags.size and every i in 0..tags.size {
    if tags[i].kind is :opening | :closing { partners[i] is not none }
  }
}

// Each tag runs from a < to a > in the paragraph, and starts after those before it have ended.
spec fn are_in_order(tags: [Tag], paragraph: [u8]) -> Bool {
  every j, tag in tags {
    tag.start < tag.end <= paragraph.size
      and paragraph[tag.start] == '<'
      and paragraph[tag.end - 1] == '>'
      and every i in 0..j { tags[i].end <= tag.start }
  }
}

// Each < that isn't in one of these tags is just text, since no tag begins there.
spec fn leave_none_out(tags: [Tag], paragraph: Str, end: Int) -> Bool {
  every at in 0..min(end, paragraph.size) {
    if paragraph[at] == '<' and every tag in tags { not (tag.start <= at < tag.end) } {
      element_tag_at(paragraph, at) is none
    }
  }
}

// An element is closed by its own name after it's opened, and one that opens inside it is also
// closed inside it.
spec fn are_nested(tags: [Tag], partners: [Size?]) -> Bool {
  partners.size == tags.size and every i in 0..tags.size {
    (partners[i] else i) < tags.size
      and (tags[i].kind is :opening | :closing or partners[i] is none)
      and if tags[i].kind is :opening and partners[i] is some(closer) {
        i < closer and tags[closer].name == tags[i].name and every j in i + 1..closer + 1 {
          if tags[j].kind is :opening and partners[j] is some(inner) { inner < closer }
        }
      }
  }
}

// A paragraph with the tags that were found in it.
pub type Markup { pub readonly text: Str, pub readonly tags: List<Tag>, partners: List<Size?> }
  claim are_in_order(@tags, @text)
  claim are_nested(@tags, @partners)
  claim if is_balanced(@tags) { are_all_paired(@tags, @partners) }

pub fn Markup.new(paragraph: Str) -> Markup {
  claim result.text == paragraph

  tags = find_tags(paragraph)
  Markup { text: paragraph, partners: find_partners(tags), tags }
}

// Returns the tag that closes or opens the one with this index.
pub fn Markup.partner(self, index: Size) -> read Tag? { @tags[try @partners[index]] }

// Returns the tag that starts at this byte offset.
pub fn Markup.tag_at(self, offset: Size) -> read Tag {
  claim result.start == offset and @tags.has(result)

  tag = @tags[@tags.partition_point(each => each.start < offset)]
  if tag.start != offset { panic("a tag starts there") }

  tag
}

// Returns the paragraph's tags, in order.
fn find_tags(paragraph: Str) -> List<Tag> {
  claim are_in_order(result, paragraph)
  claim leave_none_out(result, paragraph, paragraph.size)

  var tags = List<Tag>(), at: Size = 0

  // Once a search for a section's end has failed, repeating it would take quadratic time.
  var unclosed = List<Section>()

  while paragraph.bytes[at..].find('<') is some(distance) {
    invariant are_in_order(tags, paragraph) and every tag in tags { tag.end <= at }
    invariant leave_none_out(tags, paragraph, at)

    start = at + distance
    if (section_at(paragraph, start, edit unclosed) else element_tag_at(paragraph, start))
        is some(tag) {
      at = tag.end
      tags.push(tag)
    } else {
      at = start + 1
    }
  }

  tags
}

spec fn is_tag_from(tag: Tag, start: Int, paragraph: [u8]) -> Bool {
  tag.start == start < tag.end <= paragraph.size and paragraph[tag.end - 1] == '>'
}

fn section_at(paragraph: Str, start: Size, edit unclosed: List<Section>) -> Tag? {
  claim if result is some(tag) { is_tag_from(tag, start, paragraph) }

  section = try Section.all.first_where(each => paragraph[start..].starts_with(each.open))
  if unclosed.has(section) { return none }

  inside = start + section.open.size
  size = paragraph.bytes[inside..].find_bytes(section.close) else {
    unclosed.push(section)
    return none
  }

  Tag { kind: section.kind, name: "", start, end: inside + size + section.close.size }
}

fn element_tag_at(paragraph: Str, start: Size) -> Tag? {
  claim if result is some(tag) { is_tag_from(tag, start, paragraph) }

  bytes = paragraph.bytes
  is_closing = bytes.get(start + 1) == '/'
  name_start = start + if is_closing { 2 } else { 1 }
  (first, _) = try bytes.decode_char(name_start)
  if not is_name_start(first) { return none }

  name_end = end_of_name(bytes, name_start)
  name = paragraph[name_start..name_end].lower_ascii()

  // If such a tag were closed at a segment's end, its `-->` could end a stray `<!--` in the text.
  if name.ends_with("--") { return none }

  after_space = bytes.skip(name_end, white_space)
  if is_closing {
    if bytes.get(after_space) != '>' { return none }
    return Tag { kind: :closing, name, start, end: after_space + 1 }
  }

  // This rules out <https://example.com> and <help@example.com>.
  rest = bytes[name_end..]
  if after_space == name_end and not (rest.starts_with(">") or rest.starts_with("/>")) {
    return none
  }

  last = try end_of_attributes(bytes, after_space)
  kind: Kind = if is_self_closing(bytes[after_space..last]) { :empty } else { :opening }
  Tag { kind, name, start, end: last + 1 }
}

// In HTML's <a href=/docs/>, the last slash is part of a value that has no quotes.
fn is_self_closing(attributes: [u8]) -> Bool {
  if not attributes.ends_with("/") { return false }

  gap = attributes.find_last_where(byte => white_space.has(byte) or byte is '"' | '\'')
  last_word = (gap else -1) + 1
  not attributes[last_word..].has('=') and not attributes[..last_word].trim_end().ends_with("=")
}

// XML's names may be in any script, as in <強調>.
pub fn end_of_name(bytes: [u8], from: Size) -> Size {
  var at = from
  while bytes.decode_char(at) is some((char, size)) and is_name_char(char) { at += size }
  at
}

// Besides letters, there are numerals such as Ⅱ, and each width of underscore.
fn is_name_start(char: Char) -> Bool {
  unicode.is_letter(char) or unicode.category(char) is :letter_number | :connector_punctuation
}

// XML also allows the likes of 。 and 、, but with those, a<bなら。c>d would have a tag in it.
fn is_name_char(char: Char) -> Bool {
  is_name_start(char)
    or unicode.is_digit(char)
    or char is '-' | '－' | '.' | ':' | '·' | '・' | '･'
    or unicode.category(char) is :nonspacing_mark | :spacing_mark
}

// Returns the position of the `>` that ends a tag. Only a quoted value may hold a `<` or a `>`.
fn end_of_attributes(bytes: [u8], from: Size) -> Size? {
  var quote: u8? = none
  for at in from..bytes.size {
    byte = bytes[at]
    if quote is not none {
      if quote == byte { quote = none }
    } else if byte is '"' | '\'' {
      quote = byte
    } else if byte == '>' {
      return at
    } else if byte == '<' {
      return none
    }
  }

  none
}

// Returns the index of the tag that each tag opens or closes, if it has one. An HTML <br> has none,
// and nor has the <i> or the </i> in <b><i></b></i>.
fn find_partners(tags: [Tag]) -> List<Size?> {
  claim are_nested(tags, result)
  claim if is_balanced(tags) { are_all_paired(tags, result) }

  var partners = List<Size?>.filled(tags.size, none), nesting = Nesting<Text>.new()
  for index, tag in tags {
    invariant are_nested(tags, partners)
    invariant every i, partner in partners {
      if partner is some(other) { i < index and other < index }
    }

    invariant every k, opener in nesting.openers {
      opener.at < index
        and tags[opener.at].kind is :opening
        and tags[opener.at].name == opener.key
        and partners[opener.at] is none
        and (every earlier in 0..k { nesting.openers[earlier].at < opener.at })
        and every i in 0..opener.at {
          if tags[i].kind is :opening and partners[i] is some(closer) { closer < opener.at }
        }
    }

    invariant if open_after(tags[..index]) is some(open) {
      nesting.openers.map(each => each.key) == open.map(each => each.name)
    }

    invariant if open_after(tags[..index]) is not none {
      every i in 0..index {
        if tags[i].kind is :opening | :closing {
          partners[i] is not none or nesting.openers.any(each => each.at == i)
        }
      }
    }

    if tag.kind is :opening {
      nesting.open(tag.name, index)
    } else if tag.kind is :closing and nesting.close(tag.name) is some(opener) {
      partners[opener] = index
      partners[index] = opener
    }
  }

  partners
}
