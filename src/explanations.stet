// Tells a translator why a paragraph was split where it was, and why not elsewhere.

import ./bracket_pairs { BracketPair }
import ./breaks { Candidate, Decision, Hold, Survey }
import ./reading { Reading }
import ./rules { BreakMark }
import ./source { line_break }
import ./tags { Markup, Tag }

// Why one segment ends and the next begins.
pub data Break {
  // Where the mark, the block's tag or the line break's is in the paragraph, in bytes.
  offset: Size,
  cause: Cause,
}

pub type Cause =
  // `closes` has the brackets, if the mark was just inside a pair, and the break was put after it.
  | mark(rule: BreakMark, closes: BracketPair?)
  // The name of the first block tag between two stretches, in lower case.
  | block(Text)
  // The name of the first line break between two sentences, in lower case.
  | line_break(Text)

// A break mark or a line break that doesn't end a segment.
pub data HeldMark {
  // Where the mark or the line break's tag is in the paragraph, in bytes.
  offset: Size,
  // For a line break, it's '\n', which is never a break mark.
  mark: Char,
  reason: Hold,
}

// The source's Char at the mark's position is the mark, and its bytes start at this offset.
spec fn is_offset_of(offset: Size, mark: Char, at: Size, text: Reading) -> Bool {
  at < text.chars.size
    and text.source.chars[text.first_origins[at]] == mark
    and text.source.origins[text.first_origins[at]].start == offset
}

pub spec fn Break.explains(self, ending: Candidate, survey: Survey, markup: Markup) -> Bool {
  if ending.mark is some(rule) {
    is_offset_of(@offset, rule.mark, ending.last, survey.reading)
      and @cause == :mark(rule, survey.passages.first_where(each => each.has(ending.last))?.pair)
  } else {
    ending.line_break is some(at)
      and is_offset_of(@offset, line_break, at, survey.reading)
      and any tag in markup.tags { tag.start == @offset and @cause == :line_break(tag.name) }
  }
}

pub spec fn HeldMark.explains(self, decision: Decision, survey: Survey) -> Bool {
  candidate = decision.candidate
  position: Size? = if candidate.mark is none { candidate.line_break } else { candidate.last }
  decision.hold == @reason
    and position is some(at)
    and is_offset_of(@offset, @mark, at, survey.reading)
}

// The text has the candidate's own mark or line break where it's explained.
pub spec fn can_explain(candidate: Candidate, text: Reading) -> Bool {
  if candidate.mark is some(rule) {
    text.chars.get(candidate.last) == rule.mark and rule.mark != ' '
  } else {
    candidate.line_break is some(at) and text.chars.get(at) == line_break
  }
}

pub fn Break.at(candidate: Candidate, survey: Survey, markup: Markup) -> Break {
  proved require can_explain(candidate, survey.reading)
  claim result.explains(candidate, survey, markup)

  offset = survey.reading.start_of(candidate.explained().0)
  cause: Cause = match candidate.mark {
    some(rule) => :mark(rule, survey.passage_at(candidate.last)?.pair)
    none => :line_break(markup.tag_at(offset).name)
  }

  Break { offset, cause }
}

pub fn Break.at_block(tag: Tag) -> Break { Break { offset: tag.start, cause: :block(tag.name) } }

pub fn HeldMark.at(candidate: Candidate, reason: Hold, survey: Survey) -> HeldMark {
  (at, mark) = candidate.explained()
  HeldMark { offset: survey.reading.start_of(at), mark, reason }
}

Break is Shown {
  fn text(self) -> Text {
    match @cause {
      :mark(rule, closes) => {
        place = if closes is some(pair) { " at the end of {pair.open}…{pair.close}" } else { "" }
        space = if rule.needs_space { ", and a space follows" } else { "" }
        "break: \"{rule.mark}\"{place} is a break mark{space}"
      }
      :block(name) => "break: \"{name}\" is a block"
      :line_break(name) => "break: \"{name}\" is a line break"
    }
  }
}

HeldMark is Shown {
  fn text(self) -> Text {
    (what, place) = if @mark == line_break {
      ("the line break", "is after")
    } else {
      ("\"{@mark}\"", "is in")
    }

    why = match @reason {
      :protected_item(name) => "is in the protected item \"{name}\""
      :no_space => "has no ordinary space after it"
      :inside_brackets(pair) => "is inside {pair.open}…{pair.close}"
      :abbreviation(word) => "{place} the abbreviation \"{word}\""
      :exception(name) => "meets the exception \"{name}\""
    }

    "no break: {what} {why}"
  }
}
