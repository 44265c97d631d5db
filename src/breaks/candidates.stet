// Finds each place in a stretch where a sentence might end.

part of breaks

// A place where a sentence might end, at a break mark or a line break. A mark with a line break
// after it has a candidate for each, since a rule may hold only the mark back.
pub data Candidate {
  // The break mark that would end the sentence, or none if the line break would. In a run such as
  // ?!, the last mark decides for all of it.
  mark: BreakMark?,
  // The position of the run's last mark, or of the line's last Char if it ends with no mark.
  last: Size,
  // The end of the marks, and of the closing brackets and footnote marks after them.
  end: Size,
  // The position of the first line break among the spaces from there on, if the rules split at
  // those.
  line_break: Size?,
  // Where the text goes on, after those spaces.
  next: Size,
}

// Returns the position and the Char of what ends it, which is where it's explained.
pub fn Candidate.explained(self) -> (Size, Char) {
  if @mark is some(rule) { return (@last, rule.mark) }
  (@line_break else panic("a candidate with no mark has a line break"), source.line_break)
}

fn Survey.candidates(self, compiled: Compiled) -> List<Candidate> {
  proved require @prose.is_of(@reading, compiled)
  claim are_all_endings(result, @reading, @reading.chars.size, compiled)
  claim every each in result { not @prose.is_footnote(each.end) }

  var candidates = List<Candidate>(), at: Size = 0
  while at < @reading.chars.size {
    // Every break mark and line break so far has its candidate, unless it's at an end.
    invariant are_all_endings(candidates, @reading, at, compiled)
    invariant every each in candidates { each.next <= at }

    // No line break is among the spaces just before this position, unless those end the stretch.
    invariant if compiled.splits_at_line_breaks
        and at < @reading.chars.size
        and @reading.is_space(at) {
      every earlier in @reading.start_of_spaces(at)..at { not @reading.is_line_break(earlier) }
    }

    if compiled.roles.get(@reading.chars[at]) is some(:mark(rule)) {
      candidate = @candidate_at(at, rule, compiled)
      if candidate.next < @reading.chars.size {
        candidates.push(candidate)
        if candidate.line_break is not none {
          candidates.push(Candidate { ..candidate, mark: none })
        }
      }

      prove every mark in at..candidate.next {
        if is_mark(@reading, mark, compiled) {
          decides_for(candidate, mark, @reading, compiled)
            and (candidate.next < @reading.chars.size or is_at_end(@reading, mark, compiled))
        }
      }

      at = candidate.next
    } else if compiled.splits_at_line_breaks and @reading.is_line_break(at) {
      (end, next) = (@reading.start_of_spaces(at), @reading.skip_space(at))
      if end > 0 and next < @reading.chars.size {
        candidates.push(Candidate { mark: none, last: end - 1, end, line_break: at, next })
      }

      at = next
    } else {
      at += 1
    }
  }

  candidates
}

fn Survey.candidate_at(self, first: Size, first_rule: BreakMark, compiled: Compiled) -> Candidate {
  proved require @prose.is_of(@reading, compiled)
  proved require @reading.chars.get(first) is some(char)
    and compiled.roles.get(char) == :mark(first_rule)
  claim if result.next < @reading.chars.size { is_well_placed(result, @reading) }
  claim result.last < result.end <= result.next <= @reading.chars.size
  claim every at in result.end..result.next { @reading.is_space(at) }
  claim decides_for(result, first, @reading, compiled) and not @prose.is_footnote(result.end)
  claim result.mark is some(rule) and compiled.roles.get(@reading.chars[result.last]) == :mark(rule)
  claim every at in first..result.end { not @reading.is_space(at) }
  claim every at in result.last + 1..result.next { not is_mark(@reading, at, compiled) }
  claim result.line_break == shared_line_break(result, @reading, compiled)

  chars = @reading.chars
  var rule = first_rule, last = first, end = @end_with_footnotes(first)
  while end < chars.size and @protected_by[last] is none and @protected_by[end] is none {
    invariant first <= last < end <= chars.size and @reading.is_boundary(end)

    // `last` is the run's last mark so far, and the run has only what can trail its first.
    invariant compiled.roles.get(chars[last]) == :mark(rule)
    invariant every at in first + 1..end { can_trail(@reading, at, compiled) }
    invariant every at in last + 1..end { not is_mark(@reading, at, compiled) }

    match compiled.roles.get(chars[end]) else break {
      :mark(later) => {
        // It starts a word like .NET.
        if later.needs_space and is_word_at(chars, end + 1) { break }

        // It starts the next sentence, as in 押します。？は任意の文字です。
        if @prose.between(first, end).size == 1
            and is_full_stop(rule.mark)
            and not is_full_stop(later.mark) {
          break
        }

        (rule, last) = (later, end)
      }
      :bracket(pair) => {
        if chars[end] != pair.close or @passage_at(end)?.open == end { break }
        if compiled.pairing.straightens_single_quotes and @starts_year(end) { break }
      }
    }

    end = @end_with_footnotes(end)
  }

  if rule.needs_space { end = @end_of_placeholders(end) }
  next = @reading.skip_space(end)
  found = if compiled.splits_at_line_breaks { @reading.find_line_break(end, next) } else { none }
  Candidate { mark: rule, last, end, line_break: found, next }
}

// Whether it's a single quote that has no partner, and is before a digit, as in '98.
fn Survey.starts_year(self, at: Size) -> Bool {
  is_single_quote(@reading.chars[at])
    and @passage_at(at) is none
    and @reading.chars.get(at + 1) is some('0'..='9' | '０'..='９')
}

// Unlike a period, it never ends an abbreviation, so no other mark is needed after it.
fn is_full_stop(char: Char) -> Bool { char is '。' | '｡' }

// Returns the end of the character at this position, and of the footnote marks that stay after it.
fn Survey.end_with_footnotes(self, from: Size) -> Size {
  claim result > from and @reading.is_boundary(result) and not @prose.is_footnote(result)
  claim every at in from + 1..result { @prose.is_footnote(at) or not @reading.is_boundary(at) }

  var end = @reading.next_boundary(from)
  while @prose.is_footnote(end) { end = @reading.next_boundary(end) }
  end
}

// Placeholders between a mark and its space, such as an icon, belong to the sentence.
fn Survey.end_of_placeholders(self, start: Size) -> Size {
  claim result == start or (start < result <= @reading.chars.size and @reading.is_boundary(result))
  claim every at in start..result {
    @reading.chars[at] == placeholder or not @reading.is_boundary(at)
  }

  var end = start
  while @reading.chars.get(end) == placeholder { end = @reading.next_boundary(end) }
  if end == @reading.chars.size or @reading.is_space(end) { end } else { start }
}
