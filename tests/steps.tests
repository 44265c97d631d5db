// Each step of a list is one segment, with its own number.

import /splitter { Splitter }
import /src/languages { english_rules }
import ./helpers { Language, expect_breaks, split, texts }

test "a Roman numeral stays with its own step" {
  splitter = Splitter.new(english_rules())
  found = splitter.split("i. Stop the arm. ii. Open the cover.<br/>iii. Remove the fuse.")
  expect texts(found) == ["i. Stop the arm.", "ii. Open the cover.", "iii. Remove the fuse."]
  expect found.breaks.map(each => each.offset) == [15, 35]
  expect texts(splitter.split("(i) Stop the arm.<br/>(ii) Open the cover."))
    == ["(i) Stop the arm.", "(ii) Open the cover."]
}

test "a number after a bullet stays with its step" {
  expect texts(split(english_rules(), "• 1. Stop.")) == ["• 1. Stop."]
}

table Number | spelling: Str {
  digit      | "2"
  wide       | "１２"
  section    | "3.10"
  letter     | "b"
  one        | "i"
  two        | "ii"
  four       | "iv"
  nine       | "ix"
  large      | "xxxviii"
}

table Style | open: Str | close: Str {
  period    | ""        | "."
  closed    | ""        | ")"
  enclosed  | "("       | ")"
}

table Bullet | spelling: Str {
  absent     | ""
  round      | "• "
  tight      | "•"
  middle_dot | "・"
  anchored   | `<a id="s"/>・<img/> `
}

table Gap    | spelling: Str {
  space      | " "
  line_break | "<br/>"
  spaced     | " <br/>\n  "
}

data Step { bullet: Bullet, number: Number, style: Style, gap: Gap }

fn Step.label(self) -> Text {
  "{@bullet.spelling}{@style.open}{@number.spelling}{@style.close}"
}

test "each step has its own number, however that's written" (
  language: Language,
  steps: List<Step>,
) {
  splitter = Splitter.new(language.rules())
  paragraph = steps.map(step => "{step.gap.spelling}{step.label()} Stop it.").join("")
  expect texts(splitter.split("Go.{paragraph}"))[1..]
    == steps.map(step => "{step.label()} Stop it.")
}

test "a list can begin with a bullet after a colon, but not in mid-sentence" {
  expect_breaks(
    each(Language.all).rules(),
    each("Do this: • 1. Stop.", "手順：・１．止めます。", "Use A・1. |Stop."),
  )
}

test "a word that only looks like a Roman numeral is still in lower case" {
  word = each("via.", "it)", "six.", "xiv bolts", "vi,", "ii", "xx.cfg", "(vii or more)")
  expect_breaks(each(Language.all).rules(), "Use nuts, etc. {word}")
}

test "a Roman numeral that isn't a step's is taken for one, as a letter is" {
  expect_breaks(each(Language.all).rules(), "See p. |{each("b", "iv")}. Then go.")
}

test "min. holds a line break before a value, but not before the next step" {
  expect_breaks(
    each(Language.all).rules(),
    each(
      "• 1. Wait 5 min.<br/>|2. Open the door.",
      "The gap is max.<br/>2.5 mm.",
      "See p.<br/>12.",
    ),
  )
}

const limits: List<Text> = ["min.", "max.", "Min.", "MAX.", "ｍｉｎ．", "Ｍａｘ．"]

test "before any list number, a line ends at min. or max. as it does at another word" (
  language: Language,
  step: Step,
  is_wide: Bool,
) {
  splitter = Splitter.new(language.rules())
  label = if is_wide { step.label().replace(".", "．") } else { step.label() }
  for limit in limits {
    period = if limit.ends_with(".") { "." } else { "．" }
    for rest in [" Open it.", "開けます。"] {
      next = "<br/>{step.gap.spelling}{label}{rest}"
      expected = texts(splitter.split("Wait 5 hours{period}{next}"))
      expect texts(splitter.split("Wait 5 {limit}{next}"))[1..] == expected[1..]
    }
  }
}

test "min. and max. hold a line break before any value" {
  splitter = Splitter.new(each(Language.all).rules())
  for limit in limits {
    for value in [
      "2", "25 mm.", "2.5", "2.5.", "12.55 mm.", "２．５ｍｍ", "1,000 N", "-2.", "±1)",
    ] {
      expect splitter.split("It is {limit}<br/>{value}").breaks.is_empty()
    }
  }
}

test "min. and max. still hold a list number on their own line, and an aside on the next" {
  rules = each(Language.all).rules()
  expect_breaks(rules, each("Use max. 2. |Go.", "Wait 5 min. (2) Go.", "Wait 5 min. 2. |Go."))
  expect_breaks(
    rules,
    "Use 3 in. max.<br/>({each("76 mm", "7.6cm", "mm", "mA", "V", "See 2", "-2")})",
  )
}

test "with the switch off, min. holds a list number after a line break, as after any space" {
  var rules = english_rules()
  rules.splits_at_line_breaks = false
  expect split(rules, "Use max.<br/>2. Go.").breaks.is_empty()
}
