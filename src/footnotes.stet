// Finds the footnote marks that stay with the sentence before them. A footnote mark is a <sup>, or
// digits that are in square brackets or follow * or ※. They come in rows, such as [1][2],[3], which
// have nothing or one comma between each two.

import ./reading { Reading }
import ./rules { BreakMark, Compiled }
import ./source { placeholder }

// A Reading without the footnote marks that stay. Exceptions are matched against this, so that a
// footnote mark never hides one.
pub type Prose {
  pub readonly chars: List<Char>,
  // For each position in the Reading, including its end, how many of `chars` come before it.
  pub readonly positions: List<Size>,
}
  claim are_in_order(@positions, @chars.size)

spec fn are_in_order(positions: [Size], last: Size) -> Bool {
  positions.first() == 0 and positions.last() == last and every j, position in positions {
    position <= last and every i in 0..j { positions[i] <= position }
  }
}

// Whether the Reading's Char at this position was left out. That includes a row's commas.
pub fn Prose.is_footnote_mark(self, at: Size) -> Bool {
  at + 1 < @positions.size and @positions[at + 1] == @positions[at]
}

// Returns what's left of the Reading between two of its positions.
pub fn Prose.between(self, start: Size, end: Size) -> [Char] {
  require start <= end < @positions.size

  @chars[@positions[start]..@positions[end]]
}

// It has all of the text in order, apart from footnote marks.
pub spec fn Prose.is_of(self, text: Reading, compiled: Compiled) -> Bool {
  @positions.size == text.chars.size + 1 and are_read_from(@chars, @positions, text, compiled)
}

spec fn are_read_from(chars: [Char], positions: [Size], text: Reading, compiled: Compiled) -> Bool {
  positions.size <= text.chars.size + 1 and every at in 0..positions.size - 1 {
    if positions[at + 1] == positions[at] {
      can_stay(text, at, compiled)
    } else {
      positions[at + 1] == positions[at] + 1 and chars.get(positions[at]) == text.chars[at]
    }
  }
}

// The Char is in a footnote mark or joins two, isn't a break mark, and doesn't follow a space.
spec fn can_stay(text: Reading, at: Size, compiled: Compiled) -> Bool {
  0 < at < text.chars.size
    and compiled.keeps_footnote_marks
    and (is_in_footnote_mark(text.chars, at) or is_joining_comma(text.chars, at))
    and compiled.roles.get(text.chars[at]) is not some(:mark(_))
    and not text.is_space(at - 1)
    and not text.is_space(at)
}

spec fn is_in_footnote_mark(chars: [Char], at: Size) -> Bool {
  chars.get(at) == placeholder or is_in_number(chars, at)
}

pub spec fn is_joining_comma(chars: [Char], at: Size) -> Bool {
  0 < at < chars.size - 1
    and chars[at] == ','
    and is_in_footnote_mark(chars, at - 1)
    and is_in_footnote_mark(chars, at + 1)
}

// The Char is in a footnote mark that's text, such as [1] or *1.
pub spec fn is_in_number(chars: [Char], at: Size) -> Bool {
  opaque
  any start in 0..at + 1 {
    any end in at + 1..chars.size + 1 { is_number(chars, start, end) }
  }
}

spec fn is_number(chars: [Char], start: Size, end: Size) -> Bool {
  start + 1 < end <= chars.size
    and if chars[start] is '[' | '［' {
      start + 2 < end and chars[end - 1] is ']' | '］' and are_digits(chars, start + 1, end - 1)
    } else {
      chars[start] is '*' | '＊' | '※' and are_digits(chars, start + 1, end)
    }
}

spec fn are_digits(chars: [Char], start: Size, end: Size) -> Bool {
  every at in start..end { chars.get(at) is some('0'..='9' | '０'..='９') }
}

// Returns the text without the rows of footnote marks that stay after a break mark.
pub fn leave_out(text: Reading, compiled: Compiled) -> Prose {
  claim result.is_of(text, compiled)

  var chars = List<Char>(), positions: List<Size> = [0], at: Size = 0
  chars.reserve(text.chars.size)
  positions.reserve(text.chars.size)

  // The last break mark, while only closing brackets and footnote marks have followed it.
  var break_mark: BreakMark? = none
  tail = start_of_tail(text, compiled)
  while at < text.chars.size {
    invariant positions.size == at + 1 and are_in_order(positions, chars.size)
    invariant are_read_from(chars, positions, text, compiled)
    invariant if break_mark is not none { 0 < at <= text.chars.size and not text.is_space(at - 1) }

    if break_mark is some(rule)
        and end_of_kept_row(text, at, kinds_kept(rule, is_in_tail: at >= tail), compiled)
          is some(end) {
      positions.grow_by(end - at, chars.size)
      at = end
    } else {
      char = text.chars[at]
      match compiled.roles.get(char) {
        some(:mark(rule)) => break_mark = rule
        some(:bracket(pair)) if char == pair.close => {}
        else => if text.is_boundary(at) { break_mark = none }
      }

      chars.push(char)
      positions.push(chars.size)
      at += 1
    }
  }

  Prose { chars, positions }
}

// Which footnote marks stay after a break mark.
type Kinds = any_kind | only_superscripts

// After a break mark such as 。, ※1 often begins the note itself, unless no other text is left.
fn kinds_kept(rule: BreakMark, is_in_tail: Bool) -> Kinds {
  if rule.needs_space or is_in_tail { :any_kind } else { :only_superscripts }
}

// If a row starts here, returns the end of as many of its footnote marks as stay.
fn end_of_kept_row(text: Reading, start: Size, kinds: Kinds, compiled: Compiled) -> Size? {
  proved require 0 < start <= text.chars.size and not text.is_space(start - 1)
  claim if result is some(end) {
    start < end and every at in start..end { can_stay(text, at, compiled) }
  }

  var end = try end_if_kept(text, start, kinds, compiled)
  while end_if_kept(text, skip_comma(text, end, compiled), kinds, compiled) is some(later) {
    invariant start < end <= text.chars.size and is_in_footnote_mark(text.chars, end - 1)
    invariant every at in start..end { can_stay(text, at, compiled) }

    end = later
  }

  end
}

// If a footnote mark that may stay starts here, returns its end.
fn end_if_kept(text: Reading, start: Size, kinds: Kinds, compiled: Compiled) -> Size? {
  proved require 0 < start <= text.chars.size and not text.is_space(start - 1)
  claim if result is some(end) {
    start < end and every at in start..end {
      can_stay(text, at, compiled) and is_in_footnote_mark(text.chars, at)
    }
  }

  if not compiled.keeps_footnote_marks { return none }

  end = try end_of_footnote_mark(text, start)
  if kinds is :only_superscripts and not text.is_superscript(start) { return none }
  if text.chars[start..end].any(char => is_break_mark(char, compiled)) { none } else { end }
}

// Returns where the stretch's tail starts. That has only footnote marks and spaces, and only its
// first row may have commas, since a later row can't stay.
fn start_of_tail(text: Reading, compiled: Compiled) -> Size {
  var tail: Size = 0, at: Size = 0
  while at < text.chars.size {
    if end_of_row(text, at, compiled) is some(end) {
      if text.chars[at..end].has(',') { tail = at }
      at = end
    } else {
      if not text.is_space(at) { tail = at + 1 }
      at += 1
    }
  }

  tail
}

// If a row starts here, returns its end.
fn end_of_row(text: Reading, start: Size, compiled: Compiled) -> Size? {
  var end = try end_of_footnote_mark(text, start)
  while end_of_footnote_mark(text, skip_comma(text, end, compiled)) is some(later) { end = later }
  end
}

// Returns where a row's next footnote mark would start, after the one that ends here.
fn skip_comma(text: Reading, end: Size, compiled: Compiled) -> Size {
  if text.chars.get(end) == ',' and not is_break_mark(',', compiled) { end + 1 } else { end }
}

// A caller may have made ※ or the comma a break mark, and then it's that and nothing else.
fn is_break_mark(char: Char, compiled: Compiled) -> Bool {
  compiled.roles.get(char) is some(:mark(_))
}

// If a footnote mark starts here, returns its end.
fn end_of_footnote_mark(text: Reading, start: Size) -> Size? {
  claim if result is some(end) {
    (end == start + 1 and text.chars[start] == placeholder) or is_number(text.chars, start, end)
  }

  first = try text.chars.get(start)
  if text.is_superscript(start) { return start + 1 }

  is_bracketed = first is '[' | '［'
  if not is_bracketed and first is not '*' | '＊' | '※' { return none }

  var end = start + 1
  while text.chars.get(end) is some('0'..='9' | '０'..='９') { end += 1 }
  if end == start + 1 { return none }
  if not is_bracketed { return end }
  if text.chars.get(end) is some(']' | '］') { end + 1 } else { none }
}
