// The helpers that the test files share.

import /splitter { Split, Splitter }
import /src/languages { english_rules, japanese_rules }
import /src/rules { Rules }
import /src/segments

pub type Language = english | japanese

// Returns the language's built-in rules.
pub fn Language.rules(self) -> Rules {
  match self {
    :english => english_rules()
    :japanese => japanese_rules()
  }
}

// Splits a paragraph, and checks what holds of every answer. This compiles the rules each time, so
// a test with a long loop makes its own Splitter.
pub fn split(rules: Rules, paragraph: Str) -> Split {
  found = Splitter.new(rules).split(paragraph)
  expect segments.join(found.segments) == paragraph
  expect found.breaks.size == found.segments.size - 1
  found
}

// Returns what the translator sees of each segment.
pub fn texts(found: Split) -> List<Text> { found.segments.map(segment => segment.text()) }

// Returns the offset and the wording of each break, and then of each held mark.
pub fn explained(found: Split) -> List<(Int, Text)> {
  found.breaks.map(each => (Int(each.offset), "{each}"))
    + found.held.map(each => (Int(each.offset), "{each}"))
}

// Each | in the example is where a segment should start. It isn't part of the paragraph.
pub fn expect_breaks(rules: Rules, example: Str) {
  found = split(rules, example.replace("|", ""))
  expect found.segments.map(each => each.source + each.space_after).join("|") == example
}

// Returns where each break is explained. This counts Chars, so that widths don't move it.
pub fn break_positions(splitter: Splitter, paragraph: Str) -> List<Int> {
  splitter.split(paragraph).breaks.map(each => paragraph[..each.offset].char_count())
}

// Returns where each segment after the first starts, also in Chars.
pub fn segment_starts(splitter: Splitter, paragraph: Str) -> List<Int> {
  splitter.split(paragraph).segments[1..].map(each => paragraph[..each.start].char_count())
}
