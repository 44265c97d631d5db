// The words that `split`'s claims are written in.

part of splitter

spec fn has_all_text(parts: [Segment], written: Source) -> Bool {
  every at, origin in written.origins {
    written.is_space(at)
      or any part in parts { part.start <= origin.start and origin.end <= part.end() }
  }
}

// There's a cut at each candidate that nothing holds and nowhere else, and it's between two
// characters. Each candidate is explained, as a break or as a held mark.
spec fn follows_decisions(split: Split, decisions: [Decision], text: Reading) -> Bool {
  endings = decisions.filter(decision => decision.hold is none).map(decision => decision.candidate)
  split.segments.size == endings.size + 1
    and split.breaks.size == endings.size
    and split.breaks.size + split.held.size == decisions.size
    and every i, ending in endings {
      before = split.segments[i]
      spans.is_cut_after(ending, text, before.end())
        and spans.is_cut_after(ending, text, split.segments[i + 1].start)
    }
}

// No break falls in the text from position `start` to position `end`, and nor do its spaces.
spec fn is_unbroken(parts: [Segment], text: Reading, start: Size, end: Size) -> Bool {
  start < end <= text.chars.size and every i in 1..parts.size {
    parts[i].start <= text.start_of(start) or text.end_of(end - 1) <= parts[i - 1].end()
  }
}

spec fn keeps_matches_whole(parts: [Segment], text: Reading, item: CompiledItem) -> Bool {
  every end in 0..text.chars.size + 1 {
    every start in 0..end {
      if item.pattern.matches(text.chars, start, end) { is_unbroken(parts, text, start, end) }
    }
  }
}

// No break falls between two brackets that are properly nested, or are partners among stray ones.
spec fn keeps_passages_whole(parts: [Segment], text: Reading, marked: Bracketed) -> Bool {
  every close in 0..text.chars.size {
    every open in 0..close {
      if marked.is_pair(open, close) or marked.opener_of(close) == open {
        is_unbroken(parts, text, open, close + 1)
      }
    }
  }
}
