// Decides which of a paragraph's break marks and line breaks end a sentence.

import ./bracket_pairs { BracketPair, is_single_quote }
import ./brackets { Bracketed, Passage }
import ./footnotes { Prose }
import ./pattern { Search, is_word_at }
import ./reading { Reading }
import ./rules { BreakMark, Compiled, CompiledAbbreviation, CompiledException, CompiledItem }
import ./source { line_break, placeholder }

part break_endings, break_reasons

// Why a break mark or a line break doesn't end a sentence. Each Text is the rule's name.
pub type Hold =
  | protected_item(Text)
  | no_space
  | inside_brackets(BracketPair)
  | abbreviation(Text)
  | exception(Text)

// What might end a sentence.
pub type Ender =
  // The last mark of a run such as ?! decides for all of it.
  | mark(BreakMark)
  // The position of the first line break among the spaces.
  | line_break(Size)

// A place where a sentence might end.
pub data Candidate {
  ender: Ender,
  // The position of the run's last mark. If a line has none, its last Char stands in.
  mark: Size,
  // The end of the marks, and of the closing brackets and footnote marks after them.
  end: Size,
  // Where the text goes on, after any spaces.
  next: Size,
}

// Returns the position and the Char of what ends it, which is where it's explained.
pub fn Candidate.explained(self) -> (Size, Char) {
  match @ender {
    :mark(rule) => (@mark, rule.mark)
    :line_break(at) => (at, line_break)
  }
}

// The sentence that began at `sentence_start` ends at the candidate, unless there's a hold.
pub data Decision { candidate: Candidate, sentence_start: Size, hold: Hold? }

// A paragraph's text, and what the rules have found in it.
pub type Survey {
  pub readonly reading: Reading,
  // For each Char, the index of a protected item that it's in.
  pub readonly protected_by: List<Size?>,
  pub readonly passages: List<Passage>,
  pub readonly prose: Prose,
}
  claim @prose.positions.size == @reading.chars.size + 1
  claim @protected_by.size == @reading.chars.size and brackets.are_apart(@passages)

// `found` is the first of the items that has the Char in one of its matches, or none if none has.
pub spec fn is_first_to_cover(
  found: Size?,
  items: [CompiledItem],
  chars: [Char],
  at: Size,
) -> Bool {
  (if found is some(index) {
    index < items.size and items[index].pattern.covers(chars, at)
  }) and every index in 0..(found else items.size) { not items[index].pattern.covers(chars, at) }
}

fn find_protected(chars: [Char], items: [CompiledItem]) -> List<Size?> {
  claim result.size == chars.size
  claim every at, found in result { is_first_to_cover(found, items, chars, at) }

  var protected_by = List<Size?>.filled(chars.size, none)
  for index, item in reverse items {
    invariant every at, found in protected_by {
      (if found is some(first) {
        index <= first < items.size and items[first].pattern.covers(chars, at)
      })
        and every other in index..(found else items.size) {
          not items[other].pattern.covers(chars, at)
        }
    }

    spec before = protected_by
    parts = item.pattern.cover(chars)
    for done, found in parts {
      invariant every at, now in protected_by {
        now == if pattern.is_in(parts[..done], at) { index } else { before[at] }
      }

      protected_by[found.start..found.end].fill(index)
    }
  }

  protected_by
}

// It has just what these rules find.
pub spec fn Survey.is_by(self, compiled: Compiled) -> Bool {
  opaque
  @bracketed(compiled).has_passages(@passages, @reading.chars.size)
    and @prose.is_of(@reading, compiled)
    and every at, found in @protected_by {
      is_first_to_cover(found, compiled.protected_items, @reading.chars, at)
    }
}

pub spec fn Survey.bracketed(self, compiled: Compiled) -> Bracketed {
  Bracketed {
    chars: @reading.chars,
    roles: compiled.roles,
    protected_by: @protected_by,
    pairing: compiled.pairing,
  }
}

pub fn survey(take text: Reading, compiled: Compiled) -> Survey {
  claim identical(result.reading, old text) and result.is_by(compiled)

  protected_by = find_protected(text.chars, compiled.protected_items)
  passages = brackets.find_passages(text.chars, compiled.roles, protected_by, compiled.pairing)
  prose = footnotes.leave_out(text, compiled)
  Survey { reading: text, protected_by, passages, prose }
}

// Returns the outermost passage that the Char is in, counting its brackets.
pub fn Survey.passage_at(self, at: Size) -> Passage? {
  claim if result is some(found) { @passages.has(found) and found.has(at) }
  claim every passage in @passages {
    if passage.has(at) { result == passage }
  }

  passage = try @passages.get(@passages.partition_point(each => each.close < at))
  if passage.open <= at { passage } else { none }
}

// Returns a decision for each sentence end that has more text after it, in order. A line break
// after a mark only has its own if the mark is held, and it isn't held for the same reason.
pub fn Survey.decide(self, compiled: Compiled) -> List<Decision> {
  proved require @is_by(compiled)

  // There's a break if and only if no rule holds it back. So an exception always wins.
  claim @are_right(result, compiled)
  claim every each in result { not @prose.is_footnote(each.candidate.end) }

  var decisions = List<Decision>(), sentence_start = @reading.skip_space(0)
  candidates = @candidates(compiled)
  for done, candidate in candidates {
    invariant every each in decisions {
      candidates[..done].has(each.candidate) and @is_right(each, compiled)
    }

    invariant every earlier in candidates[..done] {
      any each in decisions { @settles(each, earlier, compiled) }
    }

    invariant are_in_order(decisions)
    invariant follow_on(decisions, @reading) and sentence_start == next_start(decisions, @reading)

    // Only the last decision can be at the same place as a candidate that's still to come.
    invariant every j in done..candidates.size {
      every i, each in decisions {
        each.candidate.next <= candidates[j].mark
          or (j == done
            and i == decisions.size - 1
            and is_line_break_after(candidates[j], each.candidate))
      }
    }

    if candidate.mark < sentence_start { continue }  // The mark before this line break ended it.

    // A mark and its line break are explained once, if they're held for the same reason.
    hold = @hold(candidate, sentence_start, compiled)
    if decisions.last() is some(last)
        and last.candidate.end == candidate.end
        and last.hold == hold {
      continue
    }

    decisions.push(Decision { candidate, sentence_start, hold })
    if hold is none { sentence_start = candidate.next }
  }

  proof line_breaks_are_decided(self, candidates, decisions, compiled)
  decisions
}

fn Survey.candidates(self, compiled: Compiled) -> List<Candidate> {
  proved require @prose.is_of(@reading, compiled)
  claim are_all_endings(result, @reading, @reading.chars.size, compiled)
  claim every each in result { not @prose.is_footnote(each.end) }

  var candidates = List<Candidate>(), at: Size = 0
  while at < @reading.chars.size {
    // Every break mark and line break so far has its candidate, unless it's at an end.
    invariant are_all_endings(candidates, @reading, at, compiled)
    invariant every each in candidates { each.next <= at }

    // No line break is among the spaces just before this position, unless those end the paragraph.
    invariant if compiled.splits_at_line_breaks
        and at < @reading.chars.size
        and @reading.is_space(at) {
      every earlier in @reading.start_of_spaces(at)..at { not @reading.is_line_break(earlier) }
    }

    if compiled.roles.get(@reading.chars[at]) is some(:mark(rule)) {
      candidate = @candidate_at(at, rule, compiled)
      if candidate.next < @reading.chars.size {
        candidates.push(candidate)
        if @line_break_of(candidate, compiled) is some(line) {
          candidates.push(Candidate { ..candidate, ender: :line_break(line) })
        }
      }

      prove every mark in at..candidate.next {
        if is_mark(@reading, mark, compiled) {
          decides_for(candidate, mark, @reading, compiled)
            and (candidate.next < @reading.chars.size or is_at_end(@reading, mark, compiled))
        }
      }

      at = candidate.next
    } else if compiled.splits_at_line_breaks and @reading.is_line_break(at) {
      (end, next) = (@reading.start_of_spaces(at), @reading.skip_space(at))
      if end > 0 and next < @reading.chars.size {
        candidates.push(Candidate { ender: :line_break(at), mark: end - 1, end, next })
      }

      at = next
    } else {
      at += 1
    }
  }

  candidates
}

// Returns the position of the line break that's part of this sentence end, if there's one.
fn Survey.line_break_of(self, candidate: Candidate, compiled: Compiled) -> Size? {
  claim result == shared_line_break(candidate, @reading, compiled)

  if not compiled.splits_at_line_breaks { return none }
  @reading.find_line_break(candidate.end, candidate.next)
}

fn Survey.candidate_at(self, first: Size, first_rule: BreakMark, compiled: Compiled) -> Candidate {
  proved require @prose.is_of(@reading, compiled)
  proved require @reading.chars.get(first) is some(char)
    and compiled.roles.get(char) == :mark(first_rule)
  claim if result.next < @reading.chars.size { is_well_placed(result, @reading) }
  claim result.mark < result.end <= result.next <= @reading.chars.size
  claim every at in result.end..result.next { @reading.is_space(at) }
  claim decides_for(result, first, @reading, compiled) and not @prose.is_footnote(result.end)
  claim result.ender is :mark(rule)
    and compiled.roles.get(@reading.chars[result.mark]) == :mark(rule)
  claim every at in first..result.end { not @reading.is_space(at) }
  claim every at in result.mark + 1..result.next { not is_mark(@reading, at, compiled) }

  chars = @reading.chars
  var rule = first_rule, mark = first, end = @end_with_footnotes(first)
  while end < chars.size and @protected_by[mark] is none and @protected_by[end] is none {
    invariant first <= mark < end <= chars.size and @reading.is_boundary(end)

    // `mark` is the run's last mark so far, and the run has only what can trail its first.
    invariant compiled.roles.get(chars[mark]) == :mark(rule)
    invariant every at in first + 1..end { can_trail(@reading, at, compiled) }
    invariant every at in mark + 1..end { not is_mark(@reading, at, compiled) }

    match compiled.roles.get(chars[end]) else break {
      :mark(later) => {
        // It starts a word like .NET.
        if later.needs_space and is_word_at(chars, end + 1) { break }

        // It starts the next sentence, as in 押します。？は任意の文字です。
        if @prose.between(first, end).size == 1
            and is_full_stop(rule.mark)
            and not is_full_stop(later.mark) {
          break
        }

        (rule, mark) = (later, end)
      }
      :bracket(pair) => {
        if chars[end] != pair.close or @passage_at(end)?.open == end { break }
        if compiled.pairing.straightens_single_quotes and @starts_year(end) { break }
      }
    }

    end = @end_with_footnotes(end)
  }

  if rule.needs_space { end = @end_of_placeholders(end) }
  Candidate { ender: :mark(rule), mark, end, next: @reading.skip_space(end) }
}

// Whether it's a single quote that has no partner, and is before a digit, as in '98.
fn Survey.starts_year(self, at: Size) -> Bool {
  is_single_quote(@reading.chars[at])
    and @passage_at(at) is none
    and @reading.chars.get(at + 1) is some('0'..='9' | '０'..='９')
}

// Unlike a period, it never ends an abbreviation, so no other mark is needed after it.
fn is_full_stop(char: Char) -> Bool { char is '。' | '｡' }

// Returns the end of the character at this position, and of the footnote marks that stay after it.
fn Survey.end_with_footnotes(self, from: Size) -> Size {
  claim result > from and @reading.is_boundary(result) and not @prose.is_footnote(result)
  claim every at in from + 1..result { @prose.is_footnote(at) or not @reading.is_boundary(at) }

  var end = @reading.next_boundary(from)
  while @prose.is_footnote(end) { end = @reading.next_boundary(end) }
  end
}

// Placeholders between a mark and its space, such as an icon, belong to the sentence.
fn Survey.end_of_placeholders(self, start: Size) -> Size {
  claim result == start or (start < result <= @reading.chars.size and @reading.is_boundary(result))
  claim every at in start..result {
    @reading.chars[at] == placeholder or not @reading.is_boundary(at)
  }

  var end = start
  while @reading.chars.get(end) == placeholder { end = @reading.next_boundary(end) }
  if end == @reading.chars.size or @reading.is_space(end) { end } else { start }
}

// Every rule here can only hold a break back, so their order only chooses which reason is given.
fn Survey.hold(self, candidate: Candidate, sentence_start: Size, compiled: Compiled) -> Hold? {
  proved require @is_by(compiled) and has_ender(candidate, @reading, compiled)
  proved require sentence_start <= candidate.mark
  claim @is_right(Decision { candidate, sentence_start, hold: result }, compiled)

  chars = @reading.chars
  first = if candidate.ender is :mark(_) { candidate.mark } else { candidate.end }
  for at in first..candidate.next {
    if @protected_by[at] is some(index) {
      return :protected_item(compiled.protected_items[index].name)
    }
  }

  if lacks_space(chars, candidate) { return :no_space }
  if @enclosing(candidate, sentence_start) is some(passage) {
    return :inside_brackets(passage.pair)
  }

  for abbreviation in compiled.abbreviations {
    if is_abbreviated(chars, candidate.mark, abbreviation) {
      return :abbreviation(abbreviation.word)
    }
  }

  line = @line_break_of(candidate, compiled)
  var search = Search.new()
  for exception in compiled.exceptions {
    if @is_excepted(candidate, line, sentence_start, exception, edit search) {
      return :exception(exception.name)
    }
  }

  none
}

// A no-break space is how an author says that a period doesn't end the sentence.
fn lacks_space(chars: [Char], candidate: Candidate) -> Bool {
  candidate.ender is :mark(rule)
    and rule.needs_space
    and chars[candidate.end..candidate.next].all(char => char is '\u{a0}' | '\u{2007}' | '\u{202f}')
}

// Returns the passage that keeps the candidate from ending its sentence, if there's one.
fn Survey.enclosing(self, candidate: Candidate, sentence_start: Size) -> Passage? {
  proved require candidate.mark < candidate.end
  claim if result is some(found) {
    @passages.has(found) and holds_inside(found, candidate, sentence_start)
  } else {
    every passage in @passages { not holds_inside(passage, candidate, sentence_start) }
  }

  if candidate.ender is :mark(_)
      and @passage_at(candidate.mark) is some(passage)
      and encloses(passage, candidate, sentence_start) {
    return passage
  }

  // That leaves one around a line break, or one that opens after the mark, as it can if a caller's
  // bracket is also an accent or the placeholder.
  later = try @passage_at(candidate.end)
  if later.open < candidate.end { later } else { none }
}

// Whether a mark that's in this passage belongs to it alone, and not to the sentence around it.
fn encloses(passage: Passage, candidate: Candidate, sentence_start: Size) -> Bool {
  passage.close >= candidate.end or (passage.pair.kind is :aside and passage.open > sentence_start)
}

// Whether the mark is anywhere in the abbreviation, and that isn't just a part of a longer word.
fn is_abbreviated(chars: [Char], mark: Size, abbreviation: CompiledAbbreviation) -> Bool {
  claim result == is_in_word(abbreviation.chars, chars, mark)

  size = abbreviation.chars.size
  for start in max(mark + 1 - size, 0)..min(mark + 1, chars.size + 1 - size) {
    if chars[start..start + size] == abbreviation.chars
        and not is_inside_word(chars, start)
        and not is_inside_word(chars, start + size) {
      return true
    }
  }

  false
}

fn is_inside_word(chars: [Char], at: Int) -> Bool {
  is_word_at(chars, at - 1) and is_word_at(chars, at)
}

fn Survey.is_excepted(
  self,
  candidate: Candidate,
  line: Size?,
  sentence_start: Size,
  exception: CompiledException,
  edit search: Search,
) -> Bool {
  proved require sentence_start
    <= candidate.mark
    < candidate.end
    <= candidate.next
    <= @reading.chars.size
  proved require if line is some(at) { candidate.end <= at < candidate.next }
  claim result == @applies(exception, candidate, line, sentence_start)

  if exception.is_same_line and line is not none { return false }

  // What looks like a footnote mark may be just what the exception looks for, as in
  // Ｒｅｆ．<sup>3</sup>.
  may_be_sequel = candidate.ender is :mark(rule)
    and not rule.needs_space
    and @prose.is_footnote(candidate.mark + 1)
  (exception.after.matches_edge(edit search, @prose.between(candidate.next, @reading.chars.size))
      or (may_be_sequel
        and exception.after.matches_edge(edit search, @reading.chars[candidate.mark + 1..])))
    and (exception.before.matches_edge(
      edit search,
      @prose.between(sentence_start, candidate.mark + 1),
    )
      or (candidate.end > candidate.mark + 1
        and exception.before.matches_edge(
          edit search,
          @prose.between(sentence_start, candidate.end),
        ))
      or (line is some(at)
        and exception.before.matches_edge(edit search, @prose.between(sentence_start, at + 1))))
}
