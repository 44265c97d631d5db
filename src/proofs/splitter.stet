// Lemmas that lead from the decisions to what's claimed of the segments.

part of splitter

// Text that no ending reaches into isn't broken.
proof fn text_stays_whole(
  division: Division,
  decisions: [Decision],
  text: Reading,
  start: Size,
  end: Size,
) {
  require follows_decisions(division, decisions, text) and start < end <= text.chars.size
  require every each in decisions {
    if each.hold is none { each.candidate.next <= start or end <= each.candidate.end }
  }

  claim is_unbroken(division.spans, text, start, end)

  endings = decisions.filter(decision => decision.hold is none).map(decision => decision.candidate)
  prove every i in 1..division.spans.size {
    division.spans[i].start <= text.start_of(start)
      or text.end_of(end - 1) <= division.spans[i - 1].end
  } by {
    // The segment after the break starts among its spaces.
    cuts_are_in_order(endings[i - 1], text, division.spans[i].start)

    // The cut on the other side of the break's spaces is among them too.
    cuts_are_in_order(endings[i - 1], text, division.spans[i - 1].end)
  }
}

proof fn matches_stay_whole(
  division: Division,
  decisions: [Decision],
  survey: Survey,
  compiled: Compiled,
) {
  require follows_decisions(division, decisions, survey.reading) and survey.is_by(compiled)
  require survey.are_right(decisions, compiled)

  claim every item in compiled.protected_items {
    keeps_matches_whole(division.spans, survey.reading, item)
  } by {
    text = survey.reading
    prove every end in 0..text.chars.size + 1 {
      every start in 0..end {
        if item.pattern.matches(text.chars, start, end) {
          is_unbroken(division.spans, text, start, end)
        }
      }
    } by {
      prove every each in decisions {
        if each.hold is none { each.candidate.next <= start or end <= each.candidate.end }
      } by {
        at = max(
          start,
          if each.candidate.mark is not none { each.candidate.last } else { each.candidate.end },
        )
        prove item.pattern.covers(text.chars, at)
      }

      text_stays_whole(division, decisions, text, start, end)
    }
  }
}

proof fn passages_stay_whole(
  division: Division,
  decisions: [Decision],
  survey: Survey,
  compiled: Compiled,
) {
  spec text = survey.reading
  spec marked = survey.bracketed(compiled)

  require follows_decisions(division, decisions, text) and survey.is_by(compiled)
  require survey.are_right(decisions, compiled)

  claim keeps_passages_whole(division.spans, text, marked)

  prove every close in 0..text.chars.size {
    every open in 0..close {
      if marked.is_pair(open, close) or marked.opener_of(close) == open {
        is_unbroken(division.spans, text, open, close + 1)
      }
    }
  } by {
    if marked.is_pair(open, close) { brackets.pairs_are_partners(marked, open, close) }

    // A bracket is never a space, so a passage can't open among those after an ending.
    prove marked.pair_at(open) is not none and not text.is_space(open)

    text_stays_whole(division, decisions, text, open, close + 1)
  }
}

proof fn footnote_marks_stay_whole(
  division: Division,
  decisions: [Decision],
  survey: Survey,
  compiled: Compiled,
) {
  spec text = survey.reading

  require follows_decisions(division, decisions, text) and survey.is_by(compiled)
  require survey.are_right(decisions, compiled)
  require every each in decisions { not survey.prose.is_footnote_mark(each.candidate.end) }

  claim keeps_footnote_marks_whole(division.spans, survey)

  prove every at in 1..text.chars.size {
    if survey.prose.is_footnote_mark(at) { is_unbroken(division.spans, text, at - 1, at + 1) }
  } by {
    text_stays_whole(division, decisions, text, at - 1, at + 1)
  }
}

proof fn marks_are_explained(
  division: Division,
  decisions: [Decision],
  survey: Survey,
  markup: Markup,
  compiled: Compiled,
) {
  spec text = survey.reading

  require survey.are_right(decisions, compiled)
    and explains_decisions(division, decisions, survey, markup)

  claim explains_every_mark(division, text, compiled)

  decisions_are_explained(division, decisions, survey, markup)
  explained_endings_cover_marks(division, decisions, survey, compiled)
}

proof fn decisions_are_explained(
  division: Division,
  decisions: [Decision],
  survey: Survey,
  markup: Markup,
) {
  require explains_decisions(division, decisions, survey, markup)
  claim every each in decisions {
    if each.candidate.mark is not none {
      each.candidate.last < survey.reading.chars.size
        and division.explains(survey.reading.start_of(each.candidate.last))
    }
  }
}

proof fn explained_endings_cover_marks(
  division: Division,
  decisions: [Decision],
  survey: Survey,
  compiled: Compiled,
) {
  spec text = survey.reading

  require survey.decide_every_mark(decisions, compiled)
  require every each in decisions {
    if each.candidate.mark is not none {
      each.candidate.last < each.candidate.end
        and each.candidate.last < text.chars.size
        and division.explains(text.start_of(each.candidate.last))
    }
  }

  claim explains_every_mark(division, text, compiled)
}

proof fn marks_are_in_segments(
  division: Division,
  decisions: [Decision],
  survey: Survey,
  markup: Markup,
  compiled: Compiled,
) {
  spec text = survey.reading

  require survey.are_right(decisions, compiled)
    and explains_decisions(division, decisions, survey, markup)
  require follows_decisions(division, decisions, text)
  require division.spans[0].start <= spans.latest_start(text)

  claim has_marks_in_segments(division)

  ended = decisions.filter(decision => decision.hold is none)
  decisions_are_in_order(decisions, survey, compiled)
  unfold follows_decisions(division, decisions, text)
  unfold has_marks_in_segments(division)
  prove every i, each in division.breaks {
    division.spans[i].start <= each.offset
      and (each.offset < division.spans[i].end or each.cause is :line_break(_))
  } by {
    ending = ended[i].candidate
    prove each.offset == text.start_of(ending.explained().0)
    cuts_are_in_order(ending, text, division.spans[i].end)
    if i > 0 {
      cuts_are_in_order(ended[i - 1].candidate, text, division.spans[i].start)
    }
  }
}

// Each segment has the last Char of its ending, and the last segment has the text after one.
proof fn segments_have_text(
  division: Division,
  decisions: [Decision],
  survey: Survey,
  compiled: Compiled,
) {
  spec text = survey.reading
  spec parts = division.spans

  require survey.are_right(decisions, compiled) and follows_decisions(division, decisions, text)
  require has_all_text(parts, text.source) and parts[0].start <= spans.latest_start(text)

  claim parts.size == 1 or have_text(parts, text)

  ended = decisions.filter(decision => decision.hold is none)
  decisions_are_in_order(decisions, survey, compiled)
  unfold follows_decisions(division, decisions, text)
  prove every i, each in ended {
    not text.is_space(each.candidate.last)
      and parts[i].start <= text.start_of(each.candidate.last) < parts[i].end
  } by {
    cuts_are_in_order(each.candidate, text, parts[i].end)
    if i > 0 {
      cuts_are_in_order(ended[i - 1].candidate, text, parts[i].start)
    }
  }

  if ended.last() is some(last) {
    next = last.candidate.next
    prove every i, each in ended { parts[i].end <= text.start_of(next) } by {
      cuts_are_in_order(each.candidate, text, parts[i].end)
    }

    prove not text.source.is_space(text.first_origins[next])
    prove parts[ended.size].start <= text.start_of(next) < parts[ended.size].end
    unfold have_text(parts, text)
  }
}

proof fn decisions_are_in_order(decisions: [Decision], survey: Survey, compiled: Compiled) {
  spec ended = decisions.filter(decision => decision.hold is none)

  require survey.are_right(decisions, compiled)

  claim every j, each in ended {
    survey.reading.skip_space(0) <= each.candidate.last
      and every i in 0..j { ended[i].candidate.next <= each.candidate.last }
  }
}

// A cut is after all that comes before the spaces of its ending, and before all that follows them.
proof fn cuts_are_in_order(ending: Candidate, text: Reading, offset: Int) {
  require spans.is_cut_after(ending, text, offset)
  claim every at in 0..ending.end { text.start_of(at) < text.end_of(at) <= offset }
  claim every at in ending.next..text.chars.size { offset <= text.start_of(at) }
}
