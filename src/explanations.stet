// Tells a translator why a paragraph was split where it was, and why not elsewhere.

import ./breaks { Candidate, Decision, Hold, Survey }
import ./reading { Reading }
import ./rules { BracketPair, BreakMark }
import ./tags { Tag }

// Why one segment ends and the next begins.
pub data Break {
  // Where the mark or the block's tag is in the paragraph, in bytes.
  offset: Size,
  cause: Cause,
}

pub type Cause =
  // `closes` has the brackets, if the mark was just inside a pair, and the break was put after it.
  | mark(rule: BreakMark, closes: BracketPair?)
  // The name of the first block tag between two stretches, in lower case.
  | block(Text)

// A break mark that doesn't end a segment.
pub data HeldMark {
  // Where the mark is in the paragraph, in bytes.
  offset: Size,
  mark: Char,
  reason: Hold,
}

// The source's Char at the mark's position is the mark, and its bytes start at this offset.
spec fn is_offset_of(offset: Size, mark: Char, at: Size, text: Reading) -> Bool {
  at < text.chars.size
    and text.source.chars[text.first_origins[at]] == mark
    and text.source.origins[text.first_origins[at]].start == offset
}

pub spec fn Break.explains(self, decision: Decision, survey: Survey) -> Bool {
  at = decision.candidate.mark
  @cause is :mark(rule, closes)
    and rule == decision.candidate.rule
    and is_offset_of(@offset, rule.mark, at, survey.reading)
    and closes == survey.passages.first_where(passage => passage.has(at))?.pair
}

pub spec fn HeldMark.explains(self, decision: Decision, survey: Survey) -> Bool {
  decision.hold == @reason and is_offset_of(@offset, @mark, decision.candidate.mark, survey.reading)
}

pub fn Break.at(candidate: Candidate, survey: Survey) -> Break {
  Break {
    offset: survey.reading.start_of(candidate.mark),
    cause: :mark(candidate.rule, survey.passage_at(candidate.mark)?.pair),
  }
}

pub fn Break.at_block(tag: Tag) -> Break { Break { offset: tag.start, cause: :block(tag.name) } }

pub fn HeldMark.at(candidate: Candidate, reason: Hold, survey: Survey) -> HeldMark {
  HeldMark { offset: survey.reading.start_of(candidate.mark), mark: candidate.rule.mark, reason }
}

Break is Shown {
  fn text(self) -> Text {
    match @cause {
      :mark(rule, closes) => {
        place = if closes is some(pair) { " at the end of {pair.open}…{pair.close}" } else { "" }
        space = if rule.needs_space { ", and a space follows" } else { "" }
        "break: \"{rule.mark}\"{place} is a break mark{space}"
      }
      :block(name) => "break: \"{name}\" is a block"
    }
  }
}

HeldMark is Shown {
  fn text(self) -> Text {
    why = match @reason {
      :protected_item(name) => "is in the protected item \"{name}\""
      :no_space => "has no ordinary space after it"
      :inside_brackets(pair) => "is inside {pair.open}…{pair.close}"
      :abbreviation(word) => "is in the abbreviation \"{word}\""
      :exception(name) => "meets the exception \"{name}\""
    }

    "no break: \"{@mark}\" {why}"
  }
}
