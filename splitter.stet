// Splits a tagged paragraph of a Japanese or English manual into segments for translation.

import ./src/brackets { Bracketed }
import ./src/breaks { Candidate, Decision, Survey }
import ./src/explanations { Break, HeldMark }
import ./src/languages
import ./src/pattern { is_match }
import ./src/pattern_syntax { Node }
import ./src/reading { Reading }
import ./src/rules { Compiled, CompiledItem, RuleError, Rules }
import ./src/segments { Segment }
import ./src/source { Source }
import ./src/spans
import ./src/structure { Stretch, is_outside_markup }
import ./src/tags { Markup }

part src/promises, src/laws, src/proofs/splitter

// A paragraph's segments, and the reasons for them.
pub data Split {
  // There's always at least one, though its text is empty if the paragraph is blank.
  segments: List<Segment>,
  // Each of these is between the segment with the same index and the next one.
  breaks: List<Break>,
  // The marks that might have ended a segment and didn't, in order.
  held: List<HeldMark>,
}

// A language's compiled rules. Make one once, and share it between paragraphs and threads.
pub type Splitter { compiled: Compiled }

export fn Splitter.new(language: Rules) -> Splitter fails RuleError {
  claim if succeeds { result.compiled.is_from(language) }

  Splitter { compiled: rules.compile(language) }
}

// Splits one paragraph. Any text is accepted, even if its tags or its brackets aren't balanced.
export fn Splitter.split(self, paragraph: Str) -> Split {
  // Nothing is lost: joining the segments without their added tags gives back the paragraph.
  claim segments.join(result.segments) == paragraph

  // If the paragraph's tags are balanced, so are each segment's.
  spec found = Markup.new(paragraph).tags
  claim if tags.is_balanced(found) {
    every segment in result.segments { segments.is_balanced_segment(segment, paragraph, found) }
  }

  // No segment starts or ends inside a character.
  spec written =
    Source.read(Markup.new(paragraph), @compiled.elements, Stretch.whole(Markup.new(paragraph)))
  claim every segment in result.segments {
    not written.is_inside_character(segment.start)
      and not written.is_inside_character(segment.end())
  }

  // No segment starts or ends inside a tag or a protected element.
  claim every segment in result.segments {
    is_outside_markup(segment.start, Markup.new(paragraph), @compiled.elements)
      and is_outside_markup(segment.end(), Markup.new(paragraph), @compiled.elements)
  }

  // Only spaces are left out of the segments, so the translator sees all the text.
  claim has_all_text(result.segments, written)

  // It's cut where the rules decide, and nowhere else. `decide` claims that its decisions are
  // right.
  spec seen = @survey(Markup.new(paragraph))
  spec decided = seen.decide(@compiled)
  claim identical(seen.reading.source, written) and seen.is_by(@compiled)
  claim follows_decisions(result, decided, seen.reading)

  // Each decision is explained, at the right offset and with a true reason. No mark is overlooked.
  claim explains_decisions(result, decided, seen) and has_marks_in_segments(result)
  claim explains_every_mark(result, seen.reading, @compiled)

  // No break falls inside any match of a protected item.
  claim every item in @compiled.protected_items {
    keeps_matches_whole(result.segments, seen.reading, item)
  }

  // No break falls inside a quotation or a bracketed passage.
  claim keeps_passages_whole(result.segments, seen.reading, seen.bracketed(@compiled))

  // No break falls in a footnote mark that stays, or between it and its sentence.
  claim keeps_footnotes_whole(result.segments, seen)

  markup = Markup.new(paragraph)
  survey = @survey(markup)
  decisions = survey.decide(@compiled)
  split = carry_out(decisions, markup, survey)
  proof matches_stay_whole(split, decisions, survey, @compiled)
  proof passages_stay_whole(split, decisions, survey, @compiled)
  proof footnotes_stay_whole(split, decisions, survey, @compiled)
  proof marks_are_explained(split, decisions, survey, @compiled)
  proof marks_are_in_segments(split, decisions, survey, @compiled)
  split
}

fn Splitter.survey(self, markup: Markup) -> Survey {
  claim result.is_by(@compiled)
  claim identical(
    result.reading.source,
    Source.read(markup, @compiled.elements, Stretch.whole(markup)),
  )

  breaks.survey(reading.read(markup, @compiled.elements, Stretch.whole(markup)), @compiled)
}

fn carry_out(decisions: [Decision], markup: Markup, survey: Survey) -> Split {
  proved require every decision in decisions {
    breaks.is_well_placed(decision.candidate, survey.reading)
      and survey.reading.chars[decision.candidate.mark] == decision.candidate.rule.mark
      and not decision.candidate.rule.mark.is_space()
  }

  claim segments.restored(result.segments) == markup.text.bytes
  claim if tags.is_balanced(markup.tags) {
    every segment in result.segments {
      segments.is_balanced_segment(segment, markup.text, markup.tags)
    }
  }

  claim follows_decisions(result, decisions, survey.reading)
  claim explains_decisions(result, decisions, survey)
  claim has_all_text(result.segments, survey.reading.source)
  claim result.segments[0].start <= spans.latest_start(survey.reading)
  claim every segment in result.segments {
    survey.reading.source.is_cut(segment.start)
      and (survey.reading.source.is_cut(segment.end()) or segment.end() == markup.text.size)
  }

  endings = decisions.filter(decision => decision.hold is none).map(decision => decision.candidate)
  Split {
    segments: segments.cut(markup, spans.find_spans(survey.reading, endings)),
    breaks: endings.map(ending => Break.at(ending, survey)),
    held: held_marks(decisions, survey),
  }
}

fn held_marks(decisions: [Decision], survey: Survey) -> List<HeldMark> {
  spec kept = decisions.filter(decision => decision.hold is not none)
  claim result.size == kept.size
  claim every i, each in result {
    kept[i].hold == each.reason
      and each.mark == kept[i].candidate.rule.mark
      and each.offset == survey.reading.start_of(kept[i].candidate.mark)
  }

  var held = List<HeldMark>()
  for decision in decisions {
    if decision.hold is some(reason) { held.push(HeldMark.at(decision.candidate, reason, survey)) }
  }

  held
}
