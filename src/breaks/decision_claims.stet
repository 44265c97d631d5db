// Says when a rule holds a break back. Only claims use this, and it calls none of the code that
// looks for a reason.

part of breaks

// There's a decision for every sentence end, and each is right for the sentence that it's in.
pub spec fn Survey.are_right(self, decisions: [Decision], compiled: Compiled) -> Bool {
  opaque
  are_in_order(decisions)
    and follow_on(decisions, @reading)
    and (every each in decisions {
      is_ending(each.candidate, @reading, compiled)
        and decides_for(each.candidate, each.candidate.last, @reading, compiled)
        and @is_right(each, compiled)
    })
    and @decide_every_mark(decisions, compiled)
    and @decide_every_line_break(decisions, compiled)
}

// Two are only at the same place if a mark is held, and the second is the line break after it.
pub spec fn are_in_order(decisions: [Decision]) -> Bool {
  every j, each in decisions {
    every i in 0..j {
      decisions[i].candidate.next <= each.candidate.last
        or (decisions[i].hold is not none
          and is_line_break_after(each.candidate, decisions[i].candidate))
    }
  }
}

// Every break mark has a decision, unless it ends the stretch.
pub spec fn Survey.decide_every_mark(self, decisions: [Decision], compiled: Compiled) -> Bool {
  opaque
  every at in 0..@reading.chars.size {
    if is_mark(@reading, at, compiled) {
      is_at_end(@reading, at, compiled) or any each in decisions {
        each.candidate.mark is not none and decides_for(each.candidate, at, @reading, compiled)
      }
    }
  }
}

// Among the spaces around each inner line break, there's a break, or else a reason that's true of
// the first line break there, and not just of a mark before it.
spec fn Survey.decide_every_line_break(self, decisions: [Decision], compiled: Compiled) -> Bool {
  opaque
  every at in 0..@reading.chars.size {
    if is_inner_line_break(@reading, at, compiled) {
      any each in decisions {
        each.candidate.end <= at < each.candidate.next and any line: Candidate {
          line.mark is none
            and is_ending(line, @reading, compiled)
            and @settles(each, line, compiled)
        }
      }
    }
  }
}

// The decision is the candidate's own. Or else the candidate is a line break, and the mark before
// it ends the sentence, or is held for a reason that's true of both.
spec fn Survey.settles(self, decision: Decision, candidate: Candidate, compiled: Compiled) -> Bool {
  decision.candidate == candidate
    or (is_line_break_after(candidate, decision.candidate)
      and (decision.hold is none or @is_right(Decision { ..decision, candidate }, compiled)))
}

// There's a break if and only if no rule holds it back, and any reason that's given is true.
pub spec fn Survey.is_right(self, decision: Decision, compiled: Compiled) -> Bool {
  (candidate, sentence_start) = (decision.candidate, decision.sentence_start)
  chars = @reading.chars
  items = compiled.protected_items
  line = shared_line_break(candidate, @reading, compiled)
  match decision.hold {
    none => (every item in items { not touches(item, chars, candidate) })
      and not needs_more_space(chars, candidate)
      and (every passage in @passages { not holds_inside(passage, candidate, sentence_start) })
      and (every each in compiled.abbreviations {
        not is_in_word(each.chars, chars, candidate.last)
      })
      and every each in compiled.exceptions { not @applies(each, candidate, line, sentence_start) }
    some(:protected_item(name)) => any item in items {
      item.name == name and touches(item, chars, candidate)
    }
    some(:no_space) => needs_more_space(chars, candidate)
    some(:inside_brackets(pair)) => any passage in @passages {
      passage.pair == pair and holds_inside(passage, candidate, sentence_start)
    }
    some(:abbreviation(word)) => any each in compiled.abbreviations {
      each.word == word and is_in_word(each.chars, chars, candidate.last)
    }
    some(:exception(name)) => any each in compiled.exceptions {
      each.name == name and @applies(each, candidate, line, sentence_start)
    }
  }
}

// One of the spaces up to the next sentence is in a match of the item. For a mark, so may anything
// from there on be.
spec fn touches(item: CompiledItem, chars: [Char], candidate: Candidate) -> Bool {
  any at in candidate.last..candidate.next {
    item.pattern.covers(chars, at) and (at >= candidate.end or candidate.mark is not none)
  }
}

// The mark needs a space, and has none, or only no-break spaces.
spec fn needs_more_space(chars: [Char], candidate: Candidate) -> Bool {
  candidate.mark is some(rule) and rule.needs_space and every at in candidate.end..candidate.next {
    chars.get(at) is some('\u{a0}' | '\u{2007}' | '\u{202f}')
  }
}

// A break would cut the passage, or the mark is in an aside that began in mid-sentence.
spec fn holds_inside(passage: Passage, candidate: Candidate, sentence_start: Size) -> Bool {
  passage.open < candidate.end <= passage.close
    or (candidate.mark is not none
      and passage.has(candidate.last)
      and passage.pair.kind is :aside
      and passage.open > sentence_start)
}

// The text has the whole word somewhere around this position.
spec fn is_in_word(word: [Char], chars: [Char], at: Size) -> Bool {
  any start in 0..at + 1 {
    end = start + word.size
    at < end <= chars.size
      and chars[start..end] == word
      and not (is_word_at(chars, start - 1) and is_word_at(chars, start))
      and not (is_word_at(chars, end - 1) and is_word_at(chars, end))
  }
}

// The exception matches the sentence up to its mark, its end or its line break, and also what comes
// next, without their footnote marks. One that's straight after a mark that needs no space also
// counts as coming next. A same-line exception never applies where there's a line break.
pub spec fn Survey.applies(
  self,
  exception: CompiledException,
  candidate: Candidate,
  line: Size?,
  sentence_start: Size,
) -> Bool {
  chars = @reading.chars
  sentence_start <= candidate.last < candidate.end <= candidate.next <= chars.size
    and (line is none or not exception.is_same_line)
    and (exception.after.matches_at_edge(@prose.between(candidate.next, chars.size))
      or (candidate.mark is some(rule)
        and not rule.needs_space
        and @prose.is_footnote_mark(candidate.last + 1)
        and exception.after.matches_at_edge(chars[candidate.last + 1..])))
    and ((any end in [candidate.last + 1, candidate.end] {
      exception.before.matches_at_edge(@prose.between(sentence_start, end))
    })
      or (line is some(at)
        and candidate.end <= at < candidate.next
        and exception.before.matches_at_edge(@prose.between(sentence_start, at + 1))))
}

// The first sentence starts after any spaces, and each other one after the break before it.
spec fn follow_on(decisions: [Decision], text: Reading) -> Bool {
  every i, decision in decisions {
    decision.sentence_start <= decision.candidate.last
      and decision.sentence_start == next_start(decisions[..i], text)
  }
}

spec fn next_start(decisions: [Decision], text: Reading) -> Size {
  last = decisions.last() else return text.skip_space(0)
  if last.hold is none { last.candidate.next } else { last.sentence_start }
}

proof fn line_breaks_are_decided(
  survey: Survey,
  candidates: [Candidate],
  decisions: [Decision],
  compiled: Compiled,
) {
  spec text = survey.reading

  require are_all_endings(candidates, text, text.chars.size, compiled)
  require every candidate in candidates {
    any each in decisions { survey.settles(each, candidate, compiled) }
  }

  claim survey.decide_every_line_break(decisions, compiled)
}
