// Splits a tagged paragraph of a Japanese or English manual into segments for translation.

import ./src/brackets { Bracketed }
import ./src/breaks { Decision, Survey }
import ./src/explanations { Break, HeldMark }
import ./src/languages
import ./src/reading { Reading }
import ./src/rules { Compiled, CompiledItem, RuleError, Rules }
import ./src/segments { Segment }
import ./src/source { Source, is_outside_markup }
import ./src/spans
import ./src/tags { Markup }

part src/promises, src/proofs/splitter

// A paragraph's segments, and the reasons for them.
pub data Split {
  // There's always at least one, though its text is empty if the paragraph is blank.
  segments: List<Segment>,
  // Each of these is between the segment with the same index and the next one.
  breaks: List<Break>,
  // The marks that might have ended a segment and didn't, in order.
  held: List<HeldMark>,
}

// A language's compiled rules. Make one once, and share it between paragraphs and threads.
pub type Splitter { compiled: Compiled }

export fn Splitter.new(language: Rules) -> Splitter fails RuleError {
  claim if succeeds { result.compiled.is_from(language) }

  Splitter { compiled: rules.compile(language) }
}

// Splits one paragraph. Any text is accepted, even if its tags or its brackets aren't balanced.
export fn Splitter.split(self, paragraph: Str) -> Split {
  // Nothing is lost: joining the segments without their added tags gives back the paragraph.
  claim segments.join(result.segments) == paragraph

  // If the paragraph's tags are balanced, so are each segment's.
  spec found = Markup.new(paragraph).tags
  claim if tags.is_balanced(found) {
    every segment in result.segments { segments.is_balanced_segment(segment, paragraph, found) }
  }

  // No segment starts or ends inside a character.
  spec written = Source.read(Markup.new(paragraph), @compiled.elements)
  claim every segment in result.segments {
    not written.is_inside_character(segment.start)
      and not written.is_inside_character(segment.end())
  }

  // No segment starts or ends inside a tag or a protected element.
  claim every segment in result.segments {
    is_outside_markup(segment.start, Markup.new(paragraph), @compiled.elements)
      and is_outside_markup(segment.end(), Markup.new(paragraph), @compiled.elements)
  }

  // Only spaces are left out of the segments, so the translator sees all the text.
  claim has_all_text(result.segments, written)

  // It's cut where the rules decide, and each decision is explained.
  spec seen = @survey(Markup.new(paragraph))
  claim follows_decisions(result, seen.decide(@compiled), seen.reading)

  // No break falls inside any match of a protected item.
  claim every item in @compiled.protected_items {
    keeps_matches_whole(result.segments, seen.reading, item)
  }

  // No break falls inside a quotation or a bracketed passage.
  claim keeps_passages_whole(result.segments, seen.reading, seen.bracketed(@compiled))

  markup = Markup.new(paragraph)
  survey = @survey(markup)
  decisions = survey.decide(@compiled)
  split = carry_out(decisions, markup, survey)
  proof matches_stay_whole(split, decisions, survey, @compiled)
  proof passages_stay_whole(split, decisions, survey, @compiled)
  split
}

fn Splitter.survey(self, markup: Markup) -> Survey {
  breaks.survey(reading.read(markup, @compiled.elements), @compiled)
}

fn carry_out(decisions: [Decision], markup: Markup, survey: Survey) -> Split {
  proved require every decision in decisions {
    breaks.is_well_placed(decision.candidate, survey.reading)
  }

  claim follows_decisions(result, decisions, survey.reading)
  claim has_all_text(result.segments, survey.reading.source)
  claim every segment in result.segments {
    survey.reading.source.is_cut(segment.start)
      and (survey.reading.source.is_cut(segment.end()) or segment.end() == markup.text.size)
  }

  endings = decisions.filter(decision => decision.hold is none).map(decision => decision.candidate)
  Split {
    segments: segments.cut(markup, spans.find_spans(markup.text, survey.reading, endings)),
    breaks: endings.map(ending => Break.at(ending, survey)),
    held: held_marks(decisions, survey),
  }
}

fn held_marks(decisions: [Decision], survey: Survey) -> List<HeldMark> {
  claim result.size + decisions.count(decision => decision.hold is none) == decisions.size

  var held = List<HeldMark>()
  for decision in decisions {
    if decision.hold is some(reason) { held.push(HeldMark.at(decision.candidate, reason, survey)) }
  }

  held
}
