// Splits a tagged paragraph of a Japanese or English manual into segments for translation.

import ./src/brackets { Bracketed }
import ./src/breaks { Candidate, Decision, Survey }
import ./src/explanations { Break, HeldMark }
import ./src/languages
import ./src/pattern { is_match }
import ./src/pattern_syntax { Node }
import ./src/reading { Reading }
import ./src/rules { Compiled, CompiledItem, RuleError, Rules }
import ./src/segments { Note, Segment, Span }
import ./src/source { Source }
import ./src/spans
import ./src/structure { Elements, Stretch, is_outside_markup }
import ./src/tags { Markup }

part src/promises, src/laws, src/proofs/splitter

pub type Split = segments.Split

// How one stretch is split. It has the bytes of each segment, and one break fewer.
data Division { stretch: Stretch, spans: List<Span>, breaks: List<Break>, held: List<HeldMark> }

// A language's compiled rules. Make one once, and share it between paragraphs and threads.
pub type Splitter { compiled: Compiled }

export fn Splitter.new(language: Rules) -> Splitter fails RuleError {
  claim if succeeds { result.compiled.is_from(language) }

  Splitter { compiled: rules.compile(language) }
}

// Splits one paragraph. Any text is accepted, even if its tags or its brackets aren't balanced.
export fn Splitter.split(self, paragraph: Str) -> Split {
  // Nothing is lost: joining the segments without their added tags gives back the paragraph.
  claim segments.join(result.segments) == paragraph

  // If the paragraph's tags are balanced, so are each segment's.
  spec found = Markup.new(paragraph).tags
  claim if tags.is_balanced(found) {
    every segment in result.segments {
      segments.is_balanced_segment(segment, paragraph, found, @compiled.elements)
    }
  }

  // No segment starts or ends inside a tag, a protected element or a note.
  claim every segment in result.segments {
    is_outside_markup(segment.start, Markup.new(paragraph), @compiled.elements)
      and is_outside_markup(segment.end(), Markup.new(paragraph), @compiled.elements)
  }

  // Each note is given once, by the segment that it's in, and `split_note` claims the rest of it.
  spec contents = structure.outer_notes(Markup.new(paragraph), @compiled.elements, found.size)
  spec given = result.segments.flat_map(segment => segment.notes)
  claim segments.have_notes(result.segments, given) and given.size == contents.size
  claim every i, span in contents { identical(given[i], @split_note(paragraph, span)) }

  // All that `split_text` claims also holds of the paragraph.
  claim identical(result, @split_text(Markup.new(paragraph), @compiled.elements, given))

  markup = Markup.new(paragraph)
  notes = structure.find_notes(markup, @compiled.elements).map(span => @split_note(paragraph, span))
  @split_text(markup, @compiled.elements, notes)
}

// A note inside this one counts as a block, so this never goes deeper.
fn Splitter.split_note(self, paragraph: Str, span: Span) -> Note {
  claim result.start == span.start and result.end == span.end

  // The content is split just as it would be alone, apart from its offsets and the notes in it.
  spec alone =
    @split_text(Markup.new(paragraph[span.start..span.end]), @compiled.elements_in_note, [])
  claim is_moved(result.content, alone, span.start)
  claim segments.join(result.content.segments) == paragraph[span.start..span.end]

  content = @split_text(Markup.new(paragraph[span.start..span.end]), @compiled.elements_in_note, [])
  Note { start: span.start, end: span.end, content: moved(content, span.start) }
}

fn moved(split: Split, distance: Size) -> Split {
  claim is_moved(result, split, distance)
  claim segments.restored(result.segments) == segments.restored(split.segments)

  Split {
    segments: split.segments.map(each => Segment { ..each, start: each.start + distance }),
    breaks: split.breaks.map(each => Break { ..each, offset: each.offset + distance }),
    held: split.held.map(each => HeldMark { ..each, offset: each.offset + distance }),
  }
}

// Splits a paragraph, or a note's content.
fn Splitter.split_text(self, markup: Markup, elements: Elements, notes: [Note]) -> Split {
  proved require elements.are_apart()
  claim segments.restored(result.segments) == markup.text.bytes
  claim segments.have_notes(result.segments, notes)
  claim if tags.is_balanced(markup.tags) {
    every segment in result.segments {
      segments.is_balanced_segment(segment, markup.text, markup.tags, elements)
    }
  }

  claim every segment in result.segments {
    is_outside_markup(segment.start, markup, elements)
      and is_outside_markup(segment.end(), markup, elements)
  }

  // Each segment is in one stretch, so it has no block's tag, unless it's the empty one at the end.
  spec all = structure.find_stretches(markup, elements)
  claim every segment in result.segments {
    segment.source.is_empty() or any stretch in all {
      stretch.start <= segment.start and segment.end() <= stretch.end
    }
  }

  // It has each stretch's own segments and reasons, and `divide` claims that those are right.
  claim is_made_of(result, @divide_all(markup, elements), markup)
  claim result.breaks.size == result.segments.size - 1

  assemble(markup, elements, @divide_all(markup, elements), notes)
}

// Splits each stretch that doesn't lie between segments.
fn Splitter.divide_all(self, markup: Markup, elements: Elements) -> List<Division> {
  proved require elements.are_apart()
  spec all = structure.find_stretches(markup, elements)
  claim every division in result {
    all.has(division.stretch)
      and division.is_placed(markup, elements)
      and identical(@divide_unless_blank(markup, elements, division.stretch), some(division))
  }

  // None is left out, and none is given twice.
  claim every stretch in all {
    @divide_unless_blank(markup, elements, stretch) is none
      or result.any(each => each.stretch == stretch)
  }

  claim every i in 1..result.size { result[i - 1].stretch.end < result[i].stretch.start }

  stretches = structure.find_stretches(markup, elements)
  var divisions = List<Division>()
  for done, stretch in stretches {
    invariant every division in divisions {
      stretches[..done].has(division.stretch)
        and division.is_placed(markup, elements)
        and identical(@divide_unless_blank(markup, elements, division.stretch), some(division))
    }

    if @divide_unless_blank(markup, elements, stretch) is some(division) {
      divisions.push(division)
    }
  }

  divisions
}

// Beside a block's tag, a blank stretch lies between segments.
fn Splitter.divide_unless_blank(
  self,
  markup: Markup,
  elements: Elements,
  stretch: Stretch,
) -> Division? {
  proved require stretch.fits(markup, elements)
  spec seen = reading.read(markup, elements, stretch)
  claim (result is none) == (stretch != Stretch.whole(markup) and seen.is_blank())
  claim if result is some(division) {
    identical(division, @divide(seen, markup))
      and division.stretch == stretch
      and division.is_placed(markup, elements)
  } else {
    every at in 0..seen.source.chars.size { seen.source.is_space(at) }
  }

  text = reading.read(markup, elements, stretch)
  proof reading.spaces_are_the_sources(text, 0, text.skip_space(0))
  if stretch != Stretch.whole(markup) and text.is_blank() { none } else { @divide(text, markup) }
}

// Splits one stretch as a paragraph of its own.
fn Splitter.divide(self, take text: Reading, markup: Markup) -> Division {
  spec seen = breaks.survey(old text, @compiled)
  spec written = (old text).source
  claim result.stretch == written.stretch and result.breaks.size == result.spans.size - 1
  claim every span in result.spans { written.is_cut(span.start) and written.is_end(span.end) }

  // No segment starts or ends inside a character.
  claim every span in result.spans {
    not written.is_inside_character(span.start) and not written.is_inside_character(span.end)
  }

  // Only spaces are left out of the segments, so the translator sees all the text.
  claim has_all_text(result.spans, written)

  // It's cut where the rules decide, and nowhere else. `decide` claims that its decisions are
  // right.
  spec decided = seen.decide(@compiled)
  claim identical(seen.reading.source, written) and seen.is_by(@compiled)
  claim follows_decisions(result, decided, seen.reading)

  // Each decision is explained, at the right offset and with a true reason. No mark is overlooked.
  claim explains_decisions(result, decided, seen, markup) and has_marks_in_segments(result)
  claim explains_every_mark(result, seen.reading, @compiled)

  // No break makes a blank segment.
  claim result.breaks.is_empty() or have_text(result.spans, seen.reading)

  // No break falls inside any match of a protected item.
  claim every item in @compiled.protected_items {
    keeps_matches_whole(result.spans, seen.reading, item)
  }

  // No break falls inside a quotation or a bracketed passage.
  claim keeps_passages_whole(result.spans, seen.reading, seen.bracketed(@compiled))

  // No break falls in a footnote mark that stays, or between it and its sentence.
  claim keeps_footnote_marks_whole(result.spans, seen)

  survey = breaks.survey(text, @compiled)
  decisions = survey.decide(@compiled)
  division = carry_out(decisions, survey, markup)
  proof matches_stay_whole(division, decisions, survey, @compiled)
  proof passages_stay_whole(division, decisions, survey, @compiled)
  proof footnote_marks_stay_whole(division, decisions, survey, @compiled)
  proof marks_are_explained(division, decisions, survey, markup, @compiled)
  proof marks_are_in_segments(division, decisions, survey, markup, @compiled)
  proof segments_have_text(division, decisions, survey, @compiled)
  division
}

fn carry_out(decisions: [Decision], survey: Survey, markup: Markup) -> Division {
  proved require every decision in decisions {
    breaks.is_well_placed(decision.candidate, survey.reading)
      and explanations.can_explain(decision.candidate, survey.reading)
  }

  spec written = survey.reading.source
  claim result.stretch == written.stretch
  claim follows_decisions(result, decisions, survey.reading)
  claim explains_decisions(result, decisions, survey, markup)
  claim has_all_text(result.spans, written)
  claim result.spans[0].start <= spans.latest_start(survey.reading)
  claim every span in result.spans { written.is_cut(span.start) and written.is_end(span.end) }

  endings = decisions.filter(decision => decision.hold is none).map(decision => decision.candidate)
  Division {
    stretch: survey.reading.source.stretch,
    spans: spans.find_spans(survey.reading, endings),
    breaks: endings.map(ending => Break.at(ending, survey, markup)),
    held: held_marks(decisions, survey),
  }
}

fn held_marks(decisions: [Decision], survey: Survey) -> List<HeldMark> {
  proved require every decision in decisions {
    explanations.can_explain(decision.candidate, survey.reading)
  }

  spec kept = decisions.filter(decision => decision.hold is not none)
  claim result.size == kept.size and every i, each in result { each.explains(kept[i], survey) }

  var held = List<HeldMark>()
  for decision in decisions {
    if decision.hold is some(reason) { held.push(HeldMark.at(decision.candidate, reason, survey)) }
  }

  held
}

// Puts the stretches' segments one after another, with a break between each two stretches.
fn assemble(markup: Markup, elements: Elements, divisions: [Division], notes: [Note]) -> Split {
  proved require every division in divisions { division.is_placed(markup, elements) }
  claim is_made_of(result, divisions, markup) and result.breaks.size == result.segments.size - 1
  claim segments.restored(result.segments) == markup.text.bytes
  claim segments.have_notes(result.segments, notes)
  claim if tags.is_balanced(markup.tags) {
    every segment in result.segments {
      segments.is_balanced_segment(segment, markup.text, markup.tags, elements)
    }
  }

  claim every segment in result.segments {
    is_outside_markup(segment.start, markup, elements)
      and is_outside_markup(segment.end(), markup, elements)
      and (segment.source.is_empty() or any division in divisions {
        division.stretch.start <= segment.start and segment.end() <= division.stretch.end
      })
  }

  var all_spans = List<Span>(), all_breaks = List<Break>(), held = List<HeldMark>()
  for index, division in divisions {
    invariant all_spans == divisions[..index].flat_map(each => each.spans)
    invariant held == divisions[..index].flat_map(each => each.held)
    invariant all_breaks == breaks_of(divisions[..index], markup)
    invariant index == 0 or all_breaks.size == all_spans.size - 1

    if index > 0 {
      all_breaks.push(Break.at_block(markup.tags[divisions[index - 1].stretch.end_tag]))
    }

    all_spans.extend(division.spans)
    all_breaks.extend(division.breaks)
    held.extend(division.held)
  }

  // No formatting is open at the paragraph's end, so a segment there is empty.
  if divisions.is_empty() {
    all_spans.push(Span { start: markup.text.size, end: markup.text.size })
  }

  Split { segments: segments.cut(markup, elements, all_spans, notes), breaks: all_breaks, held }
}
