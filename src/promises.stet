// The words that `split`'s claims are written in.

part of splitter

spec fn has_all_text(parts: [Segment], written: Source) -> Bool {
  every at, origin in written.origins {
    written.is_space(at)
      or any part in parts { part.start <= origin.start and origin.end <= part.end() }
  }
}

// There's a cut at each candidate that nothing holds and nowhere else, and it's between two
// characters.
spec fn follows_decisions(split: Split, decisions: [Decision], text: Reading) -> Bool {
  opaque
  endings = decisions.filter(decision => decision.hold is none).map(decision => decision.candidate)
  split.segments.size == endings.size + 1 and every i, ending in endings {
    before = split.segments[i]
    spans.is_cut_after(ending, text, before.end())
      and spans.is_cut_after(ending, text, split.segments[i + 1].start)
  }
}

// No break falls in the text from position `start` to position `end`, and nor do its spaces.
spec fn is_unbroken(parts: [Segment], text: Reading, start: Size, end: Size) -> Bool {
  start < end <= text.chars.size and every i in 1..parts.size {
    parts[i].start <= text.start_of(start) or text.end_of(end - 1) <= parts[i - 1].end()
  }
}

spec fn keeps_matches_whole(parts: [Segment], text: Reading, item: CompiledItem) -> Bool {
  opaque
  every end in 0..text.chars.size + 1 {
    every start in 0..end {
      if item.pattern.matches(text.chars, start, end) { is_unbroken(parts, text, start, end) }
    }
  }
}

// No break falls between two brackets that are properly nested, or are partners among stray ones.
spec fn keeps_passages_whole(parts: [Segment], text: Reading, marked: Bracketed) -> Bool {
  opaque
  every close in 0..text.chars.size {
    every open in 0..close {
      if marked.is_pair(open, close) or marked.opener_of(close) == open {
        is_unbroken(parts, text, open, close + 1)
      }
    }
  }
}

// No break falls between any Char of a footnote mark that stays and the Char before it.
spec fn keeps_footnotes_whole(parts: [Segment], survey: Survey) -> Bool {
  opaque
  every at in 1..survey.reading.chars.size {
    if survey.prose.is_footnote(at) { is_unbroken(parts, survey.reading, at - 1, at + 1) }
  }
}

// Each explanation is at its decision's mark, in order, and gives that decision's rule or reason.
spec fn explains_decisions(split: Split, decisions: [Decision], survey: Survey) -> Bool {
  opaque
  ended = decisions.filter(decision => decision.hold is none)
  held = decisions.filter(decision => decision.hold is not none)
  split.breaks.size == ended.size
    and split.held.size == held.size
    and (every i, each in split.breaks { each.explains(ended[i], survey) })
    and every i, each in split.held { each.explains(held[i], survey) }
}

// Each break's mark is in the segment that it ends.
spec fn has_marks_in_segments(split: Split) -> Bool {
  opaque
  split.breaks.size < split.segments.size and every i, each in split.breaks {
    split.segments[i].start <= each.offset < split.segments[i].end()
  }
}

// Every break mark with a sentence after it is explained, at its own offset or at that of the last
// mark in its run.
spec fn explains_every_mark(split: Split, text: Reading, compiled: Compiled) -> Bool {
  opaque
  every at in 0..text.chars.size {
    if breaks.is_mark(text, at, compiled) and not breaks.is_at_end(text, at, compiled) {
      any last in at..text.chars.size {
        (every later in at + 1..last + 1 { breaks.can_trail(text, later, compiled) })
          and split.explains(text.start_of(last))
      }
    }
  }
}

spec fn Split.explains(self, offset: Int) -> Bool {
  (any each in @breaks { each.offset == offset }) or any each in @held { each.offset == offset }
}
