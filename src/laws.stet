// The rules about patterns, in terms of what the caller wrote. Each starts from what
// `Splitter.new` and `divide` claim, so that nothing can slip between the two.

part of splitter

// No break falls inside any match of a protected item's pattern.
pub proof fn protected_items_are_never_cut(
  language: Rules,
  compiled: Compiled,
  parts: [Span],
  text: Reading,
) {
  require compiled.is_from(language)
  require every item in compiled.protected_items { keeps_matches_whole(parts, text, item) }
  claim every i, item in language.protected_items {
    if pattern_syntax.parse(item.pattern) returns node { keeps_whole(parts, text, node) }
  } by {
    written_matches_stay_whole(parts, text, compiled.protected_items[i], item.pattern)
  }
}

spec fn keeps_whole(parts: [Span], text: Reading, node: Node) -> Bool {
  every end in 0..text.chars.size + 1 {
    every start in 0..end {
      if is_match(node, text.chars, start, end) { is_unbroken(parts, text, start, end) }
    }
  }
}

proof fn written_matches_stay_whole(
  parts: [Span],
  text: Reading,
  item: CompiledItem,
  written: Str,
) {
  require item.pattern.is_compiled_from(written, :forward)
    and keeps_matches_whole(parts, text, item)
  claim if pattern_syntax.parse(written) returns node { keeps_whole(parts, text, node) }
}

// There's never a break where both of an exception's patterns match, whatever footnote marks stay
// there. A mark and the line break after it are one sentence end, so the first pattern may end with
// that line break, whichever of the two the decision is about. A same-line exception doesn't count
// there.
pub proof fn exceptions_always_win(
  language: Rules,
  compiled: Compiled,
  seen: Survey,
  decision: Decision,
) {
  spec ending = decision.candidate
  spec size = seen.reading.chars.size
  spec line = breaks.shared_line_break(ending, seen.reading, compiled)
  spec line_end = if line is some(at) { at + 1 } else { ending.end }

  require compiled.is_from(language) and seen.is_right(decision, compiled) and decision.hold is none
  require decision.sentence_start <= ending.last and breaks.is_well_placed(ending, seen.reading)

  claim every i, exception in language.exceptions + language.same_line_exceptions {
    every end in [ending.last + 1, ending.end, line_end] {
      (i >= language.exceptions.size and line is not none)
        or not (pattern.ends_with_match(
          seen.prose.between(decision.sentence_start, end),
          exception.before,
        ) and pattern.starts_with_match(seen.prose.between(ending.next, size), exception.after))
    }
  } by {
    pattern.edges_are_matched(
      compiled.exceptions[i].before,
      exception.before,
      seen.prose.between(decision.sentence_start, end),
    )
    pattern.edges_are_matched(
      compiled.exceptions[i].after,
      exception.after,
      seen.prose.between(ending.next, size),
    )
  }
}
