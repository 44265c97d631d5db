// Finds the footnote marks that stay with the sentence before them. A footnote mark is a <sup>, or
// digits that are in square brackets or follow * or ※. A comma between two that stay does too.

import ./reading { Reading }
import ./rules { BreakMark, Compiled }
import ./source { placeholder }

// A Reading without the footnote marks that stay. Exceptions are matched against this, so that such
// a mark never hides one.
pub type Prose {
  pub readonly chars: List<Char>,
  // For each position in the Reading, including its end, how many of `chars` come before it.
  pub readonly positions: List<Size>,
}
  claim are_in_order(@positions, @chars.size)

spec fn are_in_order(positions: [Size], last: Size) -> Bool {
  positions.first() == 0 and positions.last() == last and every j, position in positions {
    position <= last and every i in 0..j { positions[i] <= position }
  }
}

// Whether the Reading's Char at this position was left out.
pub fn Prose.is_footnote(self, at: Size) -> Bool {
  at + 1 < @positions.size and @positions[at + 1] == @positions[at]
}

// Returns what's left of the Reading between two of its positions.
pub fn Prose.between(self, start: Size, end: Size) -> [Char] {
  require start <= end < @positions.size

  @chars[@positions[start]..@positions[end]]
}

// It has all of the text in order, apart from footnote marks.
pub spec fn Prose.is_of(self, text: Reading, compiled: Compiled) -> Bool {
  @positions.size == text.chars.size + 1 and are_read_from(@chars, @positions, text, compiled)
}

spec fn are_read_from(chars: [Char], positions: [Size], text: Reading, compiled: Compiled) -> Bool {
  positions.size <= text.chars.size + 1 and every at in 0..positions.size - 1 {
    if positions[at + 1] == positions[at] {
      can_stay(text, at, compiled)
    } else {
      positions[at + 1] == positions[at] + 1 and chars.get(positions[at]) == text.chars[at]
    }
  }
}

// The Char is in a footnote mark or joins two, isn't a break mark, and doesn't follow a space.
spec fn can_stay(text: Reading, at: Size, compiled: Compiled) -> Bool {
  0 < at < text.chars.size
    and compiled.keeps_footnote_marks
    and (is_in_mark(text.chars, at) or is_joining_comma(text.chars, at))
    and compiled.roles.get(text.chars[at]) is not some(:mark(_))
    and not text.is_space(at - 1)
    and not text.is_space(at)
}

spec fn is_in_mark(chars: [Char], at: Size) -> Bool {
  chars.get(at) == placeholder or is_in_number(chars, at)
}

pub spec fn is_joining_comma(chars: [Char], at: Size) -> Bool {
  0 < at < chars.size - 1
    and chars[at] == ','
    and is_in_mark(chars, at - 1)
    and is_in_mark(chars, at + 1)
}

// The Char is in a footnote mark that's text, such as [1] or *1.
pub spec fn is_in_number(chars: [Char], at: Size) -> Bool {
  opaque
  any start in 0..at + 1 {
    any end in at + 1..chars.size + 1 { is_number(chars, start, end) }
  }
}

spec fn is_number(chars: [Char], start: Size, end: Size) -> Bool {
  start + 1 < end <= chars.size
    and if chars[start] is '[' | '［' {
      start + 2 < end and chars[end - 1] is ']' | '］' and are_digits(chars, start + 1, end - 1)
    } else {
      chars[start] is '*' | '＊' | '※' and are_digits(chars, start + 1, end)
    }
}

spec fn are_digits(chars: [Char], start: Size, end: Size) -> Bool {
  every at in start..end { chars.get(at) is some('0'..='9' | '０'..='９') }
}

pub fn leave_out(text: Reading, compiled: Compiled) -> Prose {
  claim result.is_of(text, compiled)

  var chars = List<Char>(), positions: List<Size> = [0], at: Size = 0
  chars.reserve(text.chars.size)
  positions.reserve(text.chars.size)

  // The last break mark, while only closing brackets and footnote marks have followed it.
  var rule: BreakMark? = none
  last_marks = start_of_last_marks(text, compiled)
  while at < text.chars.size {
    invariant positions.size == at + 1 and are_in_order(positions, chars.size)
    invariant are_read_from(chars, positions, text, compiled)
    invariant if rule is not none { 0 < at <= text.chars.size and not text.is_space(at - 1) }

    if rule is some(mark) and end_with_comma(text, at, mark, last_marks, compiled) is some(end) {
      positions.grow_by(end - at, chars.size)
      at = end
    } else {
      char = text.chars[at]
      match compiled.roles.get(char) {
        some(:mark(mark)) => rule = mark
        some(:bracket(pair)) if char == pair.close => {}
        else => if text.is_boundary(at) { rule = none }
      }

      chars.push(char)
      positions.push(chars.size)
      at += 1
    }
  }

  Prose { chars, positions }
}

// If a footnote mark that stays starts here, returns its end, or that of a comma that joins it to
// another.
fn end_with_comma(
  text: Reading,
  at: Size,
  rule: BreakMark,
  last_marks: Size,
  compiled: Compiled,
) -> Size? {
  proved require 0 < at < text.chars.size and not text.is_space(at - 1)
  claim if result is some(end) {
    at < end and every inside in at..end { can_stay(text, inside, compiled) }
  }

  end = try end_of_staying(text, at, rule, last_marks, compiled)
  is_joined = is_comma_before_mark(text, end, compiled)
    and end_of_staying(text, end + 1, rule, last_marks, compiled) is not none
  if is_joined { end + 1 } else { end }
}

// Whether it's a comma that isn't a break mark, and has a footnote mark straight after it.
fn is_comma_before_mark(text: Reading, at: Size, compiled: Compiled) -> Bool {
  at + 1 < text.chars.size
    and text.chars[at] == ','
    and compiled.roles.get(',') is not some(:mark(_))
    and end_of_mark(text, at + 1) is not none
}

// If a footnote mark starts here, and stays with the break mark before it, returns its end.
fn end_of_staying(
  text: Reading,
  at: Size,
  rule: BreakMark,
  last_marks: Size,
  compiled: Compiled,
) -> Size? {
  proved require 0 < at < text.chars.size and not text.is_space(at - 1)
  claim if result is some(end) {
    at < end and every inside in at..end {
      can_stay(text, inside, compiled) and is_in_mark(text.chars, inside)
    }
  }

  if not compiled.keeps_footnote_marks { return none }

  // After a mark such as 。, ※1 often begins the note itself.
  if not rule.needs_space and not text.is_superscript(at) and at < last_marks { return none }

  // A caller may have made ※ a break mark, and then it's that and nothing else.
  end = try end_of_mark(text, at)
  if text.chars[at..end].any(char => compiled.roles.get(char) is some(:mark(_))) {
    none
  } else {
    end
  }
}

// Returns the first position that has only footnote marks and spaces from there on. Commas may join
// the marks before the first of those spaces, since only those marks can stay.
fn start_of_last_marks(text: Reading, compiled: Compiled) -> Size {
  var start: Size = 0, after_space: Size = 0, at: Size = 0
  while at < text.chars.size {
    if end_of_mark(text, at) is some(end) {
      is_joined = is_comma_before_mark(text, end, compiled)
      if is_joined { start = max(start, after_space) }
      at = if is_joined { end + 1 } else { end }
    } else {
      if text.is_space(at) { after_space = at + 1 } else { start = at + 1 }
      at += 1
    }
  }

  start
}

// If a footnote mark starts here, returns its end.
fn end_of_mark(text: Reading, start: Size) -> Size? {
  claim if result is some(end) {
    (end == start + 1 and text.chars[start] == placeholder) or is_number(text.chars, start, end)
  }

  if text.is_superscript(start) { return start + 1 }

  is_bracketed = text.chars[start] is '[' | '［'
  if not is_bracketed and text.chars[start] is not '*' | '＊' | '※' { return none }

  var end = start + 1
  while text.chars.get(end) is some('0'..='9' | '０'..='９') { end += 1 }
  if end == start + 1 { return none }
  if not is_bracketed { return end }
  if text.chars.get(end) is some(']' | '］') { end + 1 } else { none }
}
