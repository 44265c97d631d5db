// A stretch as its reader sees it, which is what the break rules are matched against. It has the
// source's Chars, except that a wrap, which is a run of ordinary spaces and tabs with a new line in
// it, is one space.

import ./source { Source, line_break, placeholder }
import ./structure { Elements, Stretch }
import ./tags { Markup }

// Positions in a Reading count its Chars, and not bytes.
pub type Reading {
  pub readonly source: Source,
  pub readonly chars: List<Char>,
  // For each position, including the end, the index in the source where it starts. A wrap has
  // several Chars there, and a cut can go among those.
  pub readonly first_origins: List<Size>,
}
  claim are_merged(@chars, @first_origins, @source)
  claim @first_origins[@chars.size] == @source.chars.size

// Between them, the Chars stand for all of the source up to the last of `starts`, in order.
spec fn are_merged(chars: [Char], starts: [Size], source: Source) -> Bool {
  starts.size == chars.size + 1
    and starts[0] == 0
    and is_rising(starts)
    and every at, char in chars {
      stands_for(char, source, starts[at], starts[at + 1])
        and is_merged_fully(source, starts[at], starts[at + 1])
    }
}

spec fn is_rising(indexes: [Size]) -> Bool {
  every j in 0..indexes.size {
    every i in 0..j { indexes[i] < indexes[j] }
  }
}

// The Char is the source's own, or is a space in place of several ordinary ones.
spec fn stands_for(char: Char, source: Source, start: Size, end: Size) -> Bool {
  (end == start + 1 and source.chars.get(start) == char)
    or (char == ' ' and every at in start..end { source.is_ordinary_space(at) })
}

// Chars are only merged if there's a new line among them. A new line is merged with all the
// ordinary spaces around it, so no rule can see how far the next line is indented.
spec fn is_merged_fully(source: Source, start: Size, end: Size) -> Bool {
  has_new_line = any at in start..end { source.is_ordinary_space(at) and source.new_lines[at] }

  if has_new_line {
    (start == 0 or not source.is_ordinary_space(start - 1)) and not source.is_ordinary_space(end)
  } else {
    end == start + 1
  }
}

// Whether a position is between two of the characters that a person sees, or at an end.
pub fn Reading.is_boundary(self, at: Size) -> Bool {
  at >= @chars.size or @source.is_boundary(@first_origins[at])
}

// Returns the end of the character that the Char at this position is in.
pub fn Reading.next_boundary(self, from: Size) -> Size {
  claim result > from and @is_boundary(result)
  claim every at in from + 1..result { not @is_boundary(at) }

  var at = from + 1
  while not @is_boundary(at) { at += 1 }
  at
}

// A space that carries an accent doesn't count.
pub fn Reading.is_space(self, at: Size) -> Bool {
  @chars[at].is_space() and @is_boundary(at) and @is_boundary(at + 1)
}

pub fn Reading.is_line_break(self, at: Size) -> Bool { @chars[at] == line_break and @is_space(at) }

// Returns the position of the first line break from `start` up to `end`.
pub fn Reading.find_line_break(self, start: Size, end: Size) -> Size? {
  claim if result is some(at) { start <= at < end and @is_line_break(at) }
  claim every at in start..(result else end) { not @is_line_break(at) }

  for at in start..end {
    if @is_line_break(at) { return at }
  }

  none
}

pub fn Reading.is_superscript(self, at: Size) -> Bool {
  @chars[at] == placeholder and @source.superscripts[@first_origins[at]]
}

// Returns the first position from `from` on that isn't a space.
pub fn Reading.skip_space(self, from: Size) -> Size {
  claim result >= from and (result >= @chars.size or not @is_space(result))
  claim every at in from..result { at < @chars.size and @is_space(at) }

  var at = from
  while at < @chars.size and @is_space(at) { at += 1 }
  at
}

// Whether it has only spaces, and no note. Any note among those would be a loose one.
pub fn Reading.is_blank(self) -> Bool {
  @skip_space(0) == @chars.size and @source.loose_notes.is_empty()
}

// Returns the first position that has only spaces from there up to `end`.
pub fn Reading.start_of_spaces(self, end: Size) -> Size {
  claim result <= end and (result == 0 or not @is_space(result - 1))
  claim every at in result..end { at < @chars.size and @is_space(at) }

  var at = end
  while at > 0 and @is_space(at - 1) { at -= 1 }
  at
}

// What's read as spaces is nothing but spaces in the source, so a cut can go anywhere among them.
pub proof fn spaces_are_the_sources(text: Reading, start: Size, end: Size) {
  require start <= end <= text.chars.size
  require every at in start..end { text.is_space(at) }
  claim every at in text.first_origins[start]..text.first_origins[end] { text.source.is_space(at) }

  decreases end - start

  if start < end { spaces_are_the_sources(text, start, end - 1) }
}

// Returns where the Char at this position starts in the paragraph, in bytes.
pub fn Reading.start_of(self, at: Size) -> Size { @source.origins[@first_origins[at]].start }

// Where the Char at this position ends in the paragraph, in bytes.
pub spec fn Reading.end_of(self, at: Size) -> Size {
  require at < @chars.size

  @source.origins[@first_origins[at + 1] - 1].end
}

pub fn read(markup: Markup, elements: Elements, stretch: Stretch) -> Reading {
  proved require stretch.fits(markup, elements)
  claim identical(result.source, Source.read(markup, elements, stretch))

  merge_wraps(Source.read(markup, elements, stretch))
}

fn merge_wraps(take source: Source) -> Reading {
  claim identical(result.source, old source)

  var chars = List<Char>(), first_origins = List<Size>(), at: Size = 0
  chars.reserve(source.chars.size)
  first_origins.reserve(source.chars.size + 1)
  while at < source.chars.size {
    invariant at == 0 or not source.is_ordinary_space(at - 1) or not source.is_ordinary_space(at)
    invariant at <= source.chars.size and are_merged(chars, first_origins + [at], source)

    end = max(skip_ordinary_space(source, at), at + 1)
    if end > at + 1 and source.new_lines[at..end].has(true) {
      chars.push(' ')
      first_origins.push(at)
    } else {
      for index in at..end {
        invariant are_merged(chars, first_origins + [index], source)

        chars.push(source.chars[index])
        first_origins.push(index)
      }
    }

    at = end
  }

  first_origins.push(source.chars.size)
  Reading { source, chars, first_origins }
}

fn skip_ordinary_space(source: Source, from: Size) -> Size {
  claim result >= from and not source.is_ordinary_space(result)
  claim every at in from..result { source.is_ordinary_space(at) }

  var at = from
  while source.is_ordinary_space(at) { at += 1 }
  at
}
