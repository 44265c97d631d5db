const period = BreakMark { mark: '.', needs_space: true }
const parentheses = BracketPair { open: '(', close: ')', kind: :aside }

fn problem(rules: Rules) -> Text {
  _ = compile(rules) catch e { return "{e}" }
  "none"
}

test "a bad pattern is reported with its rule" {
  expect problem(Rules { protected_items: [ProtectedItem { name: "code", pattern: "E[0-9" }] })
    == `the rule "code" has a bad pattern, E[0-9: a [ isn't closed`
  expect problem(Rules { exceptions: [Exception { name: "unit", before: "", after: "m)" }] })
    == `the rule "unit" has a bad pattern, m): a ) closes nothing`
}

test "a character can't have two meanings" {
  expect compile(Rules {
    marks: [period, BreakMark { ..period, needs_space: false }],
  }) fails :conflict('.')

  expect compile(Rules {
    marks: [period],
    brackets: [BracketPair { ..parentheses, close: '.' }],
  }) fails :conflict('.')

  expect compile(Rules {
    brackets: [parentheses, BracketPair { ..parentheses, open: '[' }],
  }) fails :conflict(')')
}

test "a rule may be repeated" {
  expect problem(Rules { marks: [period, period], brackets: [parentheses, parentheses] }) == "none"
}

test "a rule that could never apply is refused" {
  expect problem(Rules { marks: [BreakMark { mark: '\n', needs_space: false }] })
    == "U+000A is a space, so it can't be a mark or a bracket"

  word = each("Fig", "")
  expect problem(Rules { marks: [period], abbreviations: [word] })
    == "the abbreviation \"{word}\" has no break mark in it"
}

test "a protected item with a POSIX class is refused, and not left to protect nothing" {
  alarm = ProtectedItem { name: "alarm", pattern: `[[:upper:]]+\. \d+` }
  expect compile(Rules { protected_items: [alarm] }) fails :bad_pattern(_, _, _)
}

test "an element can't be in two lists, whatever its case" {
  expect problem(Rules { line_break_elements: ["Br"], block_elements: ["p", "bR"] })
    == `the element "br" is in two lists of elements`
  expect compile(Rules {
    line_break_elements: ["x"],
    note_elements: ["X"],
  }) fails :element_conflict("x")

  expect compile(Rules { block_elements: ["X"], note_elements: ["x"] }) fails :element_conflict("x")
}

test "an element may be repeated in one list" {
  expect problem(Rules { line_break_elements: ["br", "BR"], block_elements: ["p", "P"] }) == "none"
}

test "a protected element may be in any other list, and is never a block or a note" {
  listed = Rules { protected_elements: ["X"], line_break_elements: ["x"], block_elements: ["x"] }
  elements = compile(Rules { ..listed, note_elements: ["X"] }).elements
  expect elements.blocks.is_empty() and elements.notes.is_empty()
}
