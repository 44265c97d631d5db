// Splits a tagged paragraph of a Japanese or English manual into segments for translation.

import ./src/breaks { Candidate }
import ./src/explanations { Break, HeldMark }
import ./src/languages
import ./src/reading
import ./src/rules { Compiled, RuleError, Rules }
import ./src/segments { Segment }
import ./src/spans
import ./src/tags { Markup }

// A paragraph's segments, and the reasons for them.
pub data Split {
  // There's always at least one, though its text is empty if the paragraph is blank.
  segments: List<Segment>,
  // Each of these is between the segment with the same index and the next one.
  breaks: List<Break>,
  // The marks that might have ended a segment and didn't, in order.
  held: List<HeldMark>,
}

// A language's compiled rules. Make one once, and share it between paragraphs and threads.
pub type Splitter { compiled: Compiled }

export fn Splitter.new(language: Rules) -> Splitter fails RuleError {
  Splitter { compiled: rules.compile(language) }
}

// Splits one paragraph. Any text is accepted, even if its tags or its brackets aren't balanced.
export fn Splitter.split(self, paragraph: Str) -> Split {
  // Nothing is lost: joining the segments without their added tags gives back the paragraph.
  claim segments.join(result.segments) == paragraph

  // If the paragraph's tags are balanced, so are each segment's.
  spec found = Markup.new(paragraph).tags
  claim if tags.is_balanced(found) {
    every segment in result.segments { segments.is_balanced_segment(segment, paragraph, found) }
  }

  markup = Markup.new(paragraph)
  survey = breaks.survey(reading.read(markup, @compiled.elements), @compiled)

  var endings = List<Candidate>(), held = List<HeldMark>()
  for decision in survey.decide(@compiled) {
    if decision.hold is some(reason) {
      held.push(HeldMark.at(decision.candidate, reason, survey))
    } else {
      endings.push(decision.candidate)
    }
  }

  Split {
    segments: segments.cut(markup, spans.find_spans(paragraph, survey.reading, endings)),
    breaks: endings.map(ending => Break.at(ending, survey)),
    held,
  }
}
