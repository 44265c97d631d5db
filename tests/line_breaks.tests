// A line break ends a sentence as a mark does, if the rules say so.

import /splitter { Split, Splitter }
import /src/languages { english_rules, japanese_rules }
import /src/rules { Exception, ProtectedItem, Rules }
import /src/segments

const own_rules = Rules {
  marks: english_rules().marks,
  abbreviations: ["a.m"],
  exceptions: [
    Exception { name: "unit", before: `\d`, after: `mm\b` },
    Exception { name: "comma", before: `,\n`, after: "" },
  ],
  brackets: english_rules().brackets,
  protected_items: [ProtectedItem { name: "model", pattern: `RX\s+\d|Go\?` }],
  line_break_elements: ["br"],
  splits_at_line_breaks: true,
}

fn split(paragraph: Str, language: Rules = english_rules()) -> Split {
  found = Splitter.new(language).split(paragraph)
  expect segments.join(found.segments) == paragraph
  found
}

fn texts(found: Split) -> List<Text> { found.segments.map(segment => segment.text()) }

fn explained(found: Split) -> List<Text> {
  found.breaks.map(each => "{each.offset} {each}") + found.held.map(each => "{each.offset} {each}")
}

// Each | in the example is where a segment should start.
fn expect_breaks(language: Rules, example: Str) {
  found = split(example.replace("|", ""), language)
  expect found.segments.map(part => part.space_before + part.source + part.space_after).join("|")
    == example
}

test "a caller's own rules only split at a line break if they say so" {
  off = Rules { line_break_elements: ["br"] }
  found = split("Caution<br/>Hot", off)
  expect texts(found) == ["Caution<br/>Hot"] and explained(found) == []
  expect_breaks(Rules { ..off, splits_at_line_breaks: true }, "Caution<br/>|Hot")
}

test "a line break is explained at its tag, however that's written" {
  found = split("Caution " + each("<br/>", "<BR>", `<br id="a"></br>`) + " <br/>Hot", own_rules)
  expect texts(found) == ["Caution", "Hot"]
  expect explained(found) == [`8 break: "br" is a line break`]
}

test "a new line, and an element with something in it, is no line break" {
  expect_breaks(own_rules, each("A\nB", "A\r\n\r\nB", "A&#10;B", "A<br>B</br>C", "A</br>B"))
}

test "what holds a mark back holds a line break, and is explained" {
  found = split("RX <br/>7 (a<br/>b) 9 a.m<br/>5<br/><br/>mm,<br/>end", own_rules)
  expect explained(found) == [
    `3 no break: the line break is in the protected item "model"`,
    `12 no break: the line break is inside (…)`,
    `23 no break: "." has no ordinary space after it`,
    `25 no break: the line break is after the abbreviation "a.m"`,
    `31 no break: the line break meets the exception "unit"`,
    `44 no break: the line break meets the exception "comma"`,
  ]
}

test "a protected item or a pair of brackets holds no line break that's only beside it" {
  expect_breaks(own_rules, `A<br/>|RX 7<br/>|(b)<br/>|"c"<br/>|d (e)<br/>|1) f (g<br/>|h`)
}

test "a mark that ends the sentence there explains the one break" {
  found = split("Stop." + each("<br/>", " <br/> <br/>", "<img/><br/>") + "Go", own_rules)
  expect explained(found) == [`4 break: "." is a break mark, and a space follows`]
}

test "a line break ends the sentence after a mark that belongs to an aside or a protected item" {
  expect explained(split("Fit it (see above.) <br/>Go?<br/>Parts", own_rules)) == [
    `20 break: "br" is a line break`,
    `28 break: "br" is a line break`,
    `17 no break: "." is inside (…)`,
    `27 no break: "?" is in the protected item "model"`,
  ]
}

test "a line break after a held mark is only explained if it has another reason" {
  expect explained(split("(A.<br/>B) c (no 5.)<br/>d (at 9 a.m.)<br/>E", Rules {
    ..own_rules,
    abbreviations: ["a.m."],
    exceptions: [Exception { name: "digit", before: `\d\.`, after: "d" }],
  }))
    == [
      `2 no break: "." is inside (…)`,
      `18 no break: "." is inside (…)`,
      `20 no break: the line break meets the exception "digit"`,
      `34 no break: "." has no ordinary space after it`,
      `36 no break: "." is inside (…)`,
      `38 no break: the line break is after the abbreviation "a.m."`,
    ]
}
