// Finds the rule that keeps a candidate from ending its sentence, if there's one.

part of breaks

// Why a break mark or a line break doesn't end a sentence. Each Text is the rule's name.
pub type Hold =
  | protected_item(Text)
  | no_space
  | inside_brackets(BracketPair)
  | abbreviation(Text)
  | exception(Text)

// Every rule here can only hold a break back, so their order only chooses which reason is given.
fn Survey.hold(self, candidate: Candidate, sentence_start: Size, compiled: Compiled) -> Hold? {
  proved require @is_by(compiled) and is_ending(candidate, @reading, compiled)
  proved require sentence_start <= candidate.last
  claim @is_right(Decision { candidate, sentence_start, hold: result }, compiled)

  chars = @reading.chars
  first = if candidate.mark is not none { candidate.last } else { candidate.end }
  for at in first..candidate.next {
    if @protected_by[at] is some(index) {
      return :protected_item(compiled.protected_items[index].name)
    }
  }

  if lacks_space(chars, candidate) { return :no_space }
  if @enclosing(candidate, sentence_start) is some(passage) {
    return :inside_brackets(passage.pair)
  }

  for abbreviation in compiled.abbreviations {
    if is_abbreviated(chars, candidate.last, abbreviation) {
      return :abbreviation(abbreviation.word)
    }
  }

  var search = Search.new()
  for exception in compiled.exceptions {
    if @is_excepted(candidate, sentence_start, exception, edit search) {
      return :exception(exception.name)
    }
  }

  none
}

// A no-break space is how an author says that a period doesn't end the sentence.
fn lacks_space(chars: [Char], candidate: Candidate) -> Bool {
  candidate.mark is some(rule)
    and rule.needs_space
    and chars[candidate.end..candidate.next].all(char => char is '\u{a0}' | '\u{2007}' | '\u{202f}')
}

// Returns the passage that keeps the candidate from ending its sentence, if there's one.
fn Survey.enclosing(self, candidate: Candidate, sentence_start: Size) -> Passage? {
  proved require candidate.last < candidate.end
  claim if result is some(found) {
    @passages.has(found) and holds_inside(found, candidate, sentence_start)
  } else {
    every passage in @passages { not holds_inside(passage, candidate, sentence_start) }
  }

  if candidate.mark is not none
      and @passage_at(candidate.last) is some(passage)
      and encloses(passage, candidate, sentence_start) {
    return passage
  }

  // That leaves one around a line break, or one that opens after the mark, as it can if a caller's
  // bracket is also an accent or the placeholder.
  later = try @passage_at(candidate.end)
  if later.open < candidate.end { later } else { none }
}

// Whether a mark that's in this passage belongs to it alone, and not to the sentence around it.
fn encloses(passage: Passage, candidate: Candidate, sentence_start: Size) -> Bool {
  passage.close >= candidate.end or (passage.pair.kind is :aside and passage.open > sentence_start)
}

// Whether the mark is anywhere in the abbreviation, and that isn't just a part of a longer word.
fn is_abbreviated(chars: [Char], mark: Size, abbreviation: CompiledAbbreviation) -> Bool {
  claim result == is_in_word(abbreviation.chars, chars, mark)

  size = abbreviation.chars.size
  for start in max(mark + 1 - size, 0)..min(mark + 1, chars.size + 1 - size) {
    if chars[start..start + size] == abbreviation.chars
        and not is_inside_word(chars, start)
        and not is_inside_word(chars, start + size) {
      return true
    }
  }

  false
}

fn is_inside_word(chars: [Char], at: Int) -> Bool {
  is_word_at(chars, at - 1) and is_word_at(chars, at)
}

// Whether the exception applies at the candidate.
fn Survey.is_excepted(
  self,
  candidate: Candidate,
  sentence_start: Size,
  exception: CompiledException,
  edit search: Search,
) -> Bool {
  proved require sentence_start
    <= candidate.last
    < candidate.end
    <= candidate.next
    <= @reading.chars.size
  proved require if candidate.line_break is some(at) { candidate.end <= at < candidate.next }
  claim result == @applies(exception, candidate, candidate.line_break, sentence_start)

  if exception.is_same_line and candidate.line_break is not none { return false }

  @is_followed_by(candidate, exception.after, edit search)
    and @ends_with(candidate, sentence_start, exception.before, edit search)
}

// Whether what comes after the candidate starts with a match.
fn Survey.is_followed_by(self, candidate: Candidate, after: Pattern, edit search: Search) -> Bool {
  rest = @prose.between(candidate.next, @reading.chars.size)
  if after.matches_edge(edit search, rest) { return true }

  // What looks like a footnote mark may be just what the exception looks for, as in
  // Ｒｅｆ．<sup>3</sup>.
  candidate.mark is some(rule)
    and not rule.needs_space
    and @prose.is_footnote_mark(candidate.last + 1)
    and after.matches_edge(edit search, @reading.chars[candidate.last + 1..])
}

// Whether the sentence ends with a match at its mark, after its brackets or with its line break.
fn Survey.ends_with(
  self,
  candidate: Candidate,
  sentence_start: Size,
  before: Pattern,
  edit search: Search,
) -> Bool {
  up_to_mark = @prose.between(sentence_start, candidate.last + 1)
  if before.matches_edge(edit search, up_to_mark) { return true }

  if candidate.end > candidate.last + 1 {
    with_brackets = @prose.between(sentence_start, candidate.end)
    if before.matches_edge(edit search, with_brackets) { return true }
  }

  at = candidate.line_break else return false
  before.matches_edge(edit search, @prose.between(sentence_start, at + 1))
}
