// The words that the claims of `split` and its steps are written in.

part of splitter

// It has the same segments and reasons, with each offset this much later.
spec fn is_moved(split: Split, original: Split, distance: Int) -> Bool {
  split.segments.size == original.segments.size
    and split.breaks.size == original.breaks.size
    and split.held.size == original.held.size
    and (every i, each in original.segments {
      split.segments[i].start == each.start + distance
        and identical(Segment { ..split.segments[i], start: each.start }, each)
    })
    and (every i, each in original.breaks {
      split.breaks[i].offset == each.offset + distance and split.breaks[i].cause == each.cause
    })
    and every i, each in original.held {
      split.held[i].offset == each.offset + distance
        and HeldMark { ..split.held[i], offset: each.offset } == each
    }
}

// It has just the divisions' segments and reasons, in order. If there are none, it has one empty
// segment.
spec fn is_made_of(split: Split, divisions: [Division], markup: Markup) -> Bool {
  opaque
  parts = divisions.flat_map(each => each.spans)
  split.breaks == breaks_of(divisions, markup)
    and split.held == divisions.flat_map(each => each.held)
    and if divisions.is_empty() {
      split.segments.size == 1 and split.segments[0].source.is_empty()
    } else {
      split.segments.size == parts.size and every i, part in parts {
        split.segments[i].start == part.start and split.segments[i].end() == part.end
      }
    }
}

// Between each two divisions' own breaks, there's one at the block's tag that ends the earlier.
spec fn breaks_of(divisions: [Division], markup: Markup) -> [Break] {
  last = divisions.last() else return []
  earlier = divisions[..divisions.size - 1]
  previous = earlier.last() else return last.breaks
  tag = markup.tags.get(previous.stretch.end_tag) else return []
  breaks_of(earlier, markup) + [Break { offset: tag.start, cause: :block(tag.name) }] + last.breaks
}

// Its segments are in its stretch, and cut no markup.
spec fn Division.is_placed(self, markup: Markup, elements: Elements) -> Bool {
  @breaks.size == @spans.size - 1 and every span in @spans {
    @stretch.start <= span.start
      and span.end <= @stretch.end
      and is_outside_markup(span.start, markup, elements)
      and is_outside_markup(span.end, markup, elements)
  }
}

spec fn has_all_text(parts: [Span], written: Source) -> Bool {
  every at, origin in written.origins {
    written.is_space(at)
      or any part in parts { part.start <= origin.start and origin.end <= part.end }
  }
}

// There's a cut at each candidate that nothing holds and nowhere else, and it's between two
// characters.
spec fn follows_decisions(division: Division, decisions: [Decision], text: Reading) -> Bool {
  opaque
  endings = decisions.filter(decision => decision.hold is none).map(decision => decision.candidate)
  division.spans.size == endings.size + 1 and every i, ending in endings {
    before = division.spans[i]
    spans.is_cut_after(ending, text, before.end)
      and spans.is_cut_after(ending, text, division.spans[i + 1].start)
  }
}

// No break falls in the text from position `start` to position `end`, and nor do its spaces.
spec fn is_unbroken(parts: [Span], text: Reading, start: Size, end: Size) -> Bool {
  start < end <= text.chars.size and every i in 1..parts.size {
    parts[i].start <= text.start_of(start) or text.end_of(end - 1) <= parts[i - 1].end
  }
}

spec fn keeps_matches_whole(parts: [Span], text: Reading, item: CompiledItem) -> Bool {
  opaque
  every end in 0..text.chars.size + 1 {
    every start in 0..end {
      if item.pattern.matches(text.chars, start, end) { is_unbroken(parts, text, start, end) }
    }
  }
}

// No break falls between two brackets that are properly nested, or are partners among stray ones.
spec fn keeps_passages_whole(parts: [Span], text: Reading, marked: Bracketed) -> Bool {
  opaque
  every close in 0..text.chars.size {
    every open in 0..close {
      if marked.is_pair(open, close) or marked.opener_of(close) == open {
        is_unbroken(parts, text, open, close + 1)
      }
    }
  }
}

// No break falls between any Char of a footnote mark that stays and the Char before it.
spec fn keeps_footnote_marks_whole(parts: [Span], survey: Survey) -> Bool {
  opaque
  every at in 1..survey.reading.chars.size {
    if survey.prose.is_footnote_mark(at) { is_unbroken(parts, survey.reading, at - 1, at + 1) }
  }
}

// Each explanation is at its decision's mark or line break, in order, and gives that decision's
// rule or reason.
spec fn explains_decisions(
  division: Division,
  decisions: [Decision],
  survey: Survey,
  markup: Markup,
) -> Bool {
  opaque
  ended = decisions.filter(decision => decision.hold is none)
  held = decisions.filter(decision => decision.hold is not none)
  division.breaks.size == ended.size
    and division.held.size == held.size
    and (every i, each in division.breaks { each.explains(ended[i].candidate, survey, markup) })
    and every i, each in division.held { each.explains(held[i], survey) }
}

// Each break's mark is in the segment that it ends. A line break may be after it.
spec fn has_marks_in_segments(division: Division) -> Bool {
  opaque
  division.breaks.size < division.spans.size and every i, each in division.breaks {
    division.spans[i].start <= each.offset
      and (each.offset < division.spans[i].end or each.cause is :line_break(_))
  }
}

// Each of the parts has a Char that isn't a space.
spec fn have_text(parts: [Span], text: Reading) -> Bool {
  opaque
  every part in parts {
    any at in 0..text.chars.size {
      not text.is_space(at) and part.start <= text.start_of(at) < part.end
    }
  }
}

// Every break mark with a sentence after it is explained, at its own offset or at that of the last
// mark in its run.
spec fn explains_every_mark(division: Division, text: Reading, compiled: Compiled) -> Bool {
  opaque
  every at in 0..text.chars.size {
    if breaks.is_mark(text, at, compiled) and not breaks.is_at_end(text, at, compiled) {
      any last in at..text.chars.size {
        (every later in at + 1..last + 1 { breaks.can_trail(text, later, compiled) })
          and division.explains(text.start_of(last))
      }
    }
  }
}

spec fn Division.explains(self, offset: Int) -> Bool {
  (any each in @breaks { each.offset == offset }) or any each in @held { each.offset == offset }
}
