// Lemmas that lead from the decisions to what's claimed of the segments.

part of splitter

// Text that no ending reaches into isn't broken.
proof fn text_stays_whole(
  split: Split,
  decisions: [Decision],
  text: Reading,
  start: Size,
  end: Size,
) {
  require follows_decisions(split, decisions, text) and start < end <= text.chars.size
  require every each in decisions {
    if each.hold is none { each.candidate.next <= start or end <= each.candidate.end }
  }

  claim is_unbroken(split.segments, text, start, end)
}

proof fn matches_stay_whole(
  split: Split,
  decisions: [Decision],
  survey: Survey,
  compiled: Compiled,
) {
  require follows_decisions(split, decisions, survey.reading) and survey.is_by(compiled)
  require survey.are_right(decisions, compiled)

  claim every item in compiled.protected_items {
    keeps_matches_whole(split.segments, survey.reading, item)
  } by {
    text = survey.reading
    prove every end in 0..text.chars.size + 1 {
      every start in 0..end {
        if item.pattern.matches(text.chars, start, end) {
          is_unbroken(split.segments, text, start, end)
        }
      }
    } by {
      prove every each in decisions {
        if each.hold is none { each.candidate.next <= start or end <= each.candidate.end }
      } by {
        at = max(start, each.candidate.mark)
        prove item.pattern.covers(text.chars, at)
      }

      text_stays_whole(split, decisions, text, start, end)
    }
  }
}

proof fn passages_stay_whole(
  split: Split,
  decisions: [Decision],
  survey: Survey,
  compiled: Compiled,
) {
  spec text = survey.reading
  spec marked = survey.bracketed(compiled)

  require follows_decisions(split, decisions, text) and survey.is_by(compiled)
  require survey.are_right(decisions, compiled)

  claim keeps_passages_whole(split.segments, text, marked)

  prove every close in 0..text.chars.size {
    every open in 0..close {
      if marked.is_pair(open, close) or marked.opener_of(close) == open {
        is_unbroken(split.segments, text, open, close + 1)
      }
    }
  } by {
    if marked.is_pair(open, close) { brackets.pairs_are_partners(marked, open, close) }
    prove marked.pair_at(open) is not none and not text.is_space(open)
    prove every each in decisions {
      if each.hold is none { each.candidate.next <= open or close < each.candidate.end }
    }

    text_stays_whole(split, decisions, text, open, close + 1)
  }
}

proof fn marks_are_explained(
  split: Split,
  decisions: [Decision],
  survey: Survey,
  compiled: Compiled,
) {
  require survey.are_right(decisions, compiled) and explains_decisions(split, decisions, survey)
  claim explains_every_mark(split, survey.reading, compiled)

  prove every each in decisions {
    split.explains(survey.reading.start_of(each.candidate.mark))
  } by {
    prove each.hold is not none or decisions.filter(decision => decision.hold is none).has(each)
    prove each.hold is none or decisions.filter(decision => decision.hold is not none).has(each)
  }
}

proof fn marks_are_in_segments(
  split: Split,
  decisions: [Decision],
  survey: Survey,
  compiled: Compiled,
) {
  spec text = survey.reading

  require survey.are_right(decisions, compiled) and explains_decisions(split, decisions, survey)
  require follows_decisions(split, decisions, text)
    and split.segments[0].start <= spans.latest_start(text)

  claim has_marks_in_segments(split)

  ended = decisions.filter(decision => decision.hold is none)
  prove every j in 0..decisions.size {
    every i in 0..j { decisions[i].candidate.next <= decisions[j].candidate.mark }
  }

  prove every j in 0..ended.size {
    every i in 0..j { ended[i].candidate.next <= ended[j].candidate.mark }
  }

  prove every each in ended { text.skip_space(0) <= each.candidate.mark }
}
