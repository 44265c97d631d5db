// Finds each place in a stretch where a sentence might end.

part of breaks

// A place where a sentence might end, at a break mark or a line break. A mark with a line break
// after it has a candidate for each, since a rule may hold only the mark back.
pub data Candidate {
  // The break mark that would end the sentence, or none if the line break would. In a run such as
  // ?!, the last mark decides for all of it.
  mark: BreakMark?,
  // The position of the run's last mark, or of the line's last Char if it ends with no mark.
  last: Size,
  // The end of the marks, and of the closing brackets and footnote marks after them.
  end: Size,
  // The position of the first line break among the spaces from there on, if the rules split at
  // those.
  line_break: Size?,
  // Where the text goes on, after those spaces.
  next: Size,
}

// Returns the position and the Char of what ends it, which is where it's explained.
pub fn Candidate.explained(self) -> (Size, Char) {
  if @mark is some(rule) { return (@last, rule.mark) }
  (@line_break else panic("a candidate with no mark has a line break"), source.line_break)
}

// Returns the candidates that have text on both sides, in order.
fn Survey.candidates(self, compiled: Compiled) -> List<Candidate> {
  proved require @prose.is_of(@reading, compiled)
  claim are_all_endings(result, @reading, @reading.chars.size, compiled)
  claim every each in result { not @prose.is_footnote_mark(each.end) }

  var candidates = List<Candidate>(), at: Size = 0
  while at < @reading.chars.size {
    // Every break mark and line break so far has its candidate, unless it's at an end.
    invariant are_all_endings(candidates, @reading, at, compiled)
    invariant every each in candidates { each.next <= at }

    // No line break is among the spaces just before this position, unless those end the stretch.
    invariant if compiled.splits_at_line_breaks
        and at < @reading.chars.size
        and @reading.is_space(at) {
      every earlier in @reading.start_of_spaces(at)..at { not @reading.is_line_break(earlier) }
    }

    if compiled.roles.get(@reading.chars[at]) is some(:mark(rule)) {
      candidate = @candidate_at(at, rule, compiled)
      if candidate.next < @reading.chars.size {
        candidates.push(candidate)
        if candidate.line_break is not none {
          candidates.push(Candidate { ..candidate, mark: none })
        }
      }

      prove every mark in at..candidate.next {
        if is_mark(@reading, mark, compiled) {
          decides_for(candidate, mark, @reading, compiled)
            and (candidate.next < @reading.chars.size or is_at_end(@reading, mark, compiled))
        }
      }

      at = candidate.next
    } else if compiled.splits_at_line_breaks and @reading.is_line_break(at) {
      (end, next) = (@reading.start_of_spaces(at), @reading.skip_space(at))
      if end > 0 and next < @reading.chars.size {
        candidates.push(Candidate { mark: none, last: end - 1, end, line_break: at, next })
      }

      at = next
    } else {
      at += 1
    }
  }

  candidates
}

// Returns the candidate for the run of marks that starts here.
fn Survey.candidate_at(self, first: Size, first_rule: BreakMark, compiled: Compiled) -> Candidate {
  proved require @prose.is_of(@reading, compiled)
  proved require @reading.chars.get(first) is some(char)
    and compiled.roles.get(char) == :mark(first_rule)
  claim if result.next < @reading.chars.size { is_well_placed(result, @reading) }
  claim result.last < result.end <= result.next <= @reading.chars.size
  claim every at in result.end..result.next { @reading.is_space(at) }
  claim decides_for(result, first, @reading, compiled) and not @prose.is_footnote_mark(result.end)
  claim result.mark is some(rule) and compiled.roles.get(@reading.chars[result.last]) == :mark(rule)
  claim every at in first..result.end { not @reading.is_space(at) }
  claim every at in result.last + 1..result.next { not is_mark(@reading, at, compiled) }
  claim result.line_break == shared_line_break(result, @reading, compiled)

  var run = Run { first, last: first, rule: first_rule, end: @end_with_footnote_marks(first) }
  while @next_in_run(run, compiled) is some(role) {
    invariant first == run.first <= run.last < run.end <= @reading.chars.size
    invariant @reading.is_boundary(run.end) and not @prose.is_footnote_mark(run.end)

    // The run has only what can trail its first mark.
    invariant compiled.roles.get(@reading.chars[run.last]) == :mark(run.rule)
    invariant every at in first + 1..run.end { can_trail(@reading, at, compiled) }

    // Its last mark really is the last, which is why that one decides for all of it.
    invariant every at in run.last + 1..run.end { not is_mark(@reading, at, compiled) }

    if role is :mark(rule) { (run.last, run.rule) = (run.end, rule) }
    run.end = @end_with_footnote_marks(run.end)
  }

  end = if run.rule.needs_space { @end_of_placeholders(run.end) } else { run.end }
  next = @reading.skip_space(end)
  line_break = if compiled.splits_at_line_breaks {
    @reading.find_line_break(end, next)
  } else {
    none
  }

  Candidate { mark: run.rule, last: run.last, end, line_break, next }
}

// Break marks in a row, with the closing brackets and footnote marks among and after them. `first`
// and `last` are the positions of its marks at either end, and `rule` is the last one's.
data Run { first: Size, last: Size, rule: BreakMark, end: Size }

// If the run goes on to the Char after it, returns that Char's role.
fn Survey.next_in_run(self, run: Run, compiled: Compiled) -> Role? {
  char = try @reading.chars.get(run.end)
  if @protected_by[run.last] is not none or @protected_by[run.end] is not none { return none }

  role = try compiled.roles.get(char)
  goes_on = match role {
    :mark(rule) => not @starts_word(run.end, rule) and not @starts_sentence(run, rule)
    :bracket(pair) => @is_closing(run.end, pair) and not @starts_year(run.end, compiled)
  }

  if goes_on { role } else { none }
}

// Whether the mark here starts a word such as .NET.
fn Survey.starts_word(self, at: Size, rule: BreakMark) -> Bool {
  rule.needs_space and is_word_at(@reading.chars, at + 1)
}

// Whether the mark after the run starts the next sentence, as in 押します。？は任意の文字です。
fn Survey.starts_sentence(self, run: Run, next: BreakMark) -> Bool {
  @prose.between(run.first, run.end).size == 1
    and is_full_stop(run.rule.mark)
    and not is_full_stop(next.mark)
}

// Unlike a period, it never ends an abbreviation, so no other mark is needed after it.
fn is_full_stop(char: Char) -> Bool { char is '。' | '｡' }

// Whether the bracket here is a closing one. A straight quote is, unless it opens a passage.
fn Survey.is_closing(self, at: Size, pair: BracketPair) -> Bool {
  @reading.chars[at] == pair.close and @passage_at(at)?.open != at
}

// Whether it's a single quote that has no partner, and is before a digit, as in '98.
fn Survey.starts_year(self, at: Size, compiled: Compiled) -> Bool {
  compiled.pairing.straightens_single_quotes
    and is_single_quote(@reading.chars[at])
    and @passage_at(at) is none
    and @reading.chars.get(at + 1) is some('0'..='9' | '０'..='９')
}

// Returns the end of the character at this position, and of the footnote marks that stay after it.
fn Survey.end_with_footnote_marks(self, from: Size) -> Size {
  claim result > from and @reading.is_boundary(result) and not @prose.is_footnote_mark(result)
  claim every at in from + 1..result { @prose.is_footnote_mark(at) or not @reading.is_boundary(at) }

  var end = @reading.next_boundary(from)
  while @prose.is_footnote_mark(end) { end = @reading.next_boundary(end) }
  end
}

// Placeholders between a mark and its space, such as an icon, belong to the sentence.
fn Survey.end_of_placeholders(self, start: Size) -> Size {
  claim result == start or (start < result <= @reading.chars.size and @reading.is_boundary(result))
  claim every at in start..result {
    @reading.chars[at] == placeholder or not @reading.is_boundary(at)
  }

  var end = start
  while @reading.chars.get(end) == placeholder { end = @reading.next_boundary(end) }
  if end == @reading.chars.size or @reading.is_space(end) { end } else { start }
}
