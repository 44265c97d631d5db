// Says where a sentence might end. Only claims use this.

part of breaks

// The candidate ends between two characters, and has only spaces up to the text
// that follows it.
pub spec fn is_well_placed(candidate: Candidate, text: Reading) -> Bool {
  candidate.last < candidate.end <= candidate.next < text.chars.size
    and text.is_boundary(candidate.end)
    and not text.is_space(candidate.next)
    and every at in candidate.end..candidate.next { text.is_space(at) }
}

// The Char can be part of an ending after its first mark. It's another mark, a closing bracket, an
// accent, a picture, part of a footnote mark or a comma between two of those.
pub spec fn can_trail(text: Reading, at: Size, compiled: Compiled) -> Bool {
  char = text.chars.get(at) else return false
  if compiled.keeps_footnote_marks
      and (footnotes.is_in_number(text.chars, at) or footnotes.is_joining_comma(text.chars, at)) {
    return true
  }

  not text.is_boundary(at) or char == placeholder or match compiled.roles.get(char) {
    some(:mark(_)) => true
    some(:bracket(pair)) => char == pair.close
    none => false
  }
}

// The Char is a break mark that's a character of its own, and isn't a picture.
pub spec fn is_mark(text: Reading, at: Size, compiled: Compiled) -> Bool {
  text.chars.get(at) is some(char)
    and compiled.roles.get(char) is some(:mark(_))
    and text.is_boundary(at)
    and char != placeholder
}

// The candidate decides for the Char at this position, which is its mark or is in the run before
// it.
pub spec fn decides_for(candidate: Candidate, at: Size, text: Reading, compiled: Compiled) -> Bool {
  at <= candidate.last and every later in at + 1..candidate.end { can_trail(text, later, compiled) }
}

// No sentence comes after the Char, since all that's left is the rest of its ending, and spaces.
pub spec fn is_at_end(text: Reading, at: Size, compiled: Compiled) -> Bool {
  any end in at + 1..text.chars.size + 1 {
    (every later in at + 1..end { can_trail(text, later, compiled) })
      and every later in end..text.chars.size { text.is_space(later) }
  }
}

// The candidate is well placed at a break mark, or else at a line break. Either way, it has the
// first line break among its spaces, if the rules split at those.
pub spec fn is_ending(candidate: Candidate, text: Reading, compiled: Compiled) -> Bool {
  is_well_placed(candidate, text)
    and not text.is_space(candidate.last)
    and candidate.line_break == shared_line_break(candidate, text, compiled)
    and if candidate.mark is some(rule) {
      compiled.roles.get(text.chars[candidate.last]) == :mark(rule)
    } else {
      candidate.line_break is not none
    }
}

// The first line break among the candidate's spaces, if the rules split at those. It's the same
// sentence end as any mark there.
pub spec fn shared_line_break(candidate: Candidate, text: Reading, compiled: Compiled) -> Size? {
  if not compiled.splits_at_line_breaks { return none }
  first_line_break(text, candidate.end, min(candidate.next, text.chars.size))
}

spec fn first_line_break(text: Reading, start: Size, end: Size) -> Size? {
  require end <= text.chars.size
  claim if result is some(at) { start <= at < end and text.is_line_break(at) }
  claim every at in start..(result else end) { not text.is_line_break(at) }

  decreases end - start

  if start >= end { return none }
  if text.is_line_break(start) { start } else { first_line_break(text, start + 1, end) }
}

// The line break is just after the mark's ending, so the two are at the same place.
pub spec fn is_line_break_after(line: Candidate, marked: Candidate) -> Bool {
  marked.mark is not none
    and marked.line_break is not none
    and line == Candidate { ..marked, mark: none }
}

// The Char is a line break that the rules split at, and has more than spaces on both sides.
pub spec fn is_inner_line_break(text: Reading, at: Size, compiled: Compiled) -> Bool {
  compiled.splits_at_line_breaks
    and at < text.chars.size
    and text.is_line_break(at)
    and (any earlier in 0..at { not text.is_space(earlier) })
    and any later in at..text.chars.size { not text.is_space(later) }
}

// Each candidate is at a break mark or a line break, and they're in order. Every such Char before
// `end` has one, unless it's at an end of the stretch.
pub spec fn are_all_endings(
  candidates: [Candidate],
  text: Reading,
  end: Int,
  compiled: Compiled,
) -> Bool {
  opaque
  (every j, each in candidates {
    is_ending(each, text, compiled)
      and decides_for(each, each.last, text, compiled)
      and every i in 0..j {
        candidates[i].next <= each.last or (i == j - 1 and is_line_break_after(each, candidates[i]))
      }
  })
    and (every at in 0..min(end, text.chars.size) {
      if is_mark(text, at, compiled) {
        is_at_end(text, at, compiled) or any each in candidates {
          each.mark is not none and decides_for(each, at, text, compiled)
        }
      }
    })
    and every at in 0..min(end, text.chars.size) {
      if is_inner_line_break(text, at, compiled) {
        any each in candidates { each.mark is none and each.end <= at < each.next }
      }
    }
}
