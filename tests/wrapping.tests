// How the source is wrapped and indented doesn't matter to any rule.

import /src/languages { english_rules, japanese_rules }
import /src/rules { Exception, ProtectedItem, Rules }
import ./helpers { Language, explained, split, texts }

fn alarm_rules() -> Rules {
  var rules = english_rules()
  rules.protected_items.push(ProtectedItem { name: "alarm", pattern: `\bAL\. \d+` })
  rules
}

test "a wrapped error code stays whole" {
  found = split(english_rules(), "If ERR.\n      204 appears, reset it. Then go.")
  expect texts(found) == ["If ERR.\n      204 appears, reset it.", "Then go."]
  expect found.held.map(each => (each.offset, each.reason)) == [(6, :protected_item("error code"))]
}

test "a caller's wrapped item stays whole, and offsets count the source's bytes" {
  found = split(alarm_rules(), "<b>Clear AL. \r\n\t7 first.\n    See Fig. 3.</b>")
  expect texts(found) == ["<b>Clear AL. \r\n\t7 first.</b>", "<b>See Fig. 3.</b>"]
  expect found.segments[0].space_after == "\n    "
  expect found.breaks.map(each => each.offset) == [23]
  expect found.held.map(each => each.offset) == [11, 36]
}

test "a wrap may have formatting in it" {
  expect texts(
    split(japanese_rules(), "アラームERR.\n  <b>\n    204</b>が出ます。電源を切ります。")
  ) == ["アラームERR.\n  <b>\n    204</b>が出ます。", "電源を切ります。"]
}

test "a wrapped abbreviation doesn't end a sentence" {
  var rules = english_rules()
  rules.abbreviations.push("et al.")
  paragraph = "Ask Sato et\n    al. Tokyo has the data."
  expect texts(split(rules, paragraph)) == [paragraph]
}

test "a line break's tag, a no-break space and spaces on one line aren't a wrap" {
  space = each("<br/>", "\n<br/>\n", "&nbsp;\n", "\n\u{a0}", "\n\u{3000}", "  ", "\t")
  expect texts(split(alarm_rules(), "Clear AL.{space}7 is next.")) == ["Clear AL.", "7 is next."]
}

test "the cuts in a wrap go around its tags" {
  found = split(english_rules(), "\n <b>\n Stop.\n </b>\n <i>\n Go.\n </i>\n ")
  expect found.segments.map(each => [each.space_before, each.text(), each.space_after])
    == [["\n ", "<b>\n Stop.\n </b>", "\n "], ["", "<i>\n Go.\n </i>", "\n "]]
}

// What may stand on either side of a new line, in a paragraph that's inside <u> and </u>.
table Blank      | spelling: Str {
  space          | " "
  tab            | "\t"
  blank_line     | "\n"
  spelled_space  | "&#32;"
  comment        | "<!--c-->"
  formatting     | "<b> </b>"
  new_formatting | " </u>\t<u>"
  stray_tag      | "</i>"
}

table NewLine | spelling: Str {
  unix        | "\n"
  windows     | "\r\n"
  old_mac     | "\r"
  spelled     | "&#10;"
}

data Wrap { before: List<Blank>, new_line: NewLine, indent: List<Blank> }

fn Wrap.spelling(self) -> Text {
  @before.map(blank => blank.spelling).join("")
    + @new_line.spelling
    + @indent.map(blank => blank.spelling).join("")
}

// Gives the line's spaces each of the wraps in turn. Where that's none, the space stays.
fn wrapped(line: Str, wraps: [Wrap?]) -> Text {
  var paragraph = "<u>"
  for index, word in line.split(' ').list() {
    if index > 0 {
      wrap = if wraps.is_empty() { none } else { wraps[(index - 1) % wraps.size] }
      paragraph.add(wrap?.spelling() else " ")
    }

    paragraph.add(word)
  }

  paragraph + "</u>"
}

// Between them, these meet each kind of rule with a space before, in and after its match.
table Phrase    | spelling: Str {
  sentence      | "Stop it."
  japanese      | "止める。"
  word          | "Arm"
  number        | "7"
  list_number   | "Do: 1."
  lower_case    | "Go. and"
  ellipsis      | "Wait . . ."
  quotation     | `"Go. Now." Then`
  aside         | "(Go. Now.)"
  footnote_mark | "Go.<sup>1</sup>"
  line_break    | "Go. <br/> 2."
  no_break      | "Go.&nbsp; Arm"
  error_code    | "ERR. 204"
  alarm         | "AL. 7"
  abbreviation  | "Sato et al. Tokyo"
  own_exception | "5 ms. RMS value"
}

// The built-in rules, and one of each kind that a caller can add.
fn extended_rules(language: Language) -> Rules {
  var extended = language.rules()
  extended.protected_items.push(ProtectedItem { name: "alarm", pattern: `\bAL\. \d+` })
  extended.abbreviations.push("et al.")
  extended.exceptions.push(Exception { name: "unit", before: `\d ms\.`, after: "RMS value" })
  extended
}

// Returns the explanations. Wrapping moves a mark's offset, so each has the mark's number instead.
fn verdicts(language: Language, paragraph: Str) -> List<(Int, Text)> {
  explained(split(extended_rules(language), paragraph)).map(((offset, why)) => {
    before = paragraph[..offset]
    (before.count(".") + before.count("。"), why)
  })
}

test "wrapping never changes which marks end a sentence, or why" (
  language: Language,
  phrases: List<Phrase>,
  wraps: List<Wrap?>,
) {
  line = phrases.map(phrase => phrase.spelling).join(" ")
  expect verdicts(language, wrapped(line, wraps)) == verdicts(language, line)
}

fn cuts(paragraph: Str) -> List<(Int, Int)> {
  split(english_rules(), paragraph).segments.map(each => (each.start, each.source.size))
}

test "the cuts around a wrap are where they'd be if its new lines were spaces" (
  wraps: List<Wrap?>,
) {
  paragraph = wrapped(" Stop. Wait. Go. ", wraps)
  unwrapped = paragraph.replace("\r", " ").replace("\n", " ").replace("&#10;", "&#32;")
  expect cuts(paragraph) == cuts(unwrapped)
}

table Word  | spelling: Str {
  plain     | "A"
  period    | "B."
  number    | "7."
  full_stop | "あ。"
}

test "no protected item or abbreviation is cut, however it's wrapped" (
  words: List<Word>,
  wraps: List<Wrap?>,
) {
  item = (["X."] + words.map(word => word.spelling) + ["Z"]).join(" ")
  marks = japanese_rules().marks
  protected_items = [ProtectedItem { name: "item", pattern: item.replace(".", `\.`) }]
  for rules in [Rules { marks, protected_items }, Rules { marks, abbreviations: [item] }] {
    expect split(rules, wrapped(item, wraps)).segments.size == 1
  }
}
