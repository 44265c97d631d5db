// How the source is wrapped and indented doesn't matter to any rule.

import /splitter { Split, Splitter }
import /src/languages { english_rules, japanese_rules }
import /src/rules { ProtectedItem, Rules }
import /src/segments

fn split(language: Rules, paragraph: Str) -> Split {
  found = Splitter.new(language).split(paragraph)
  expect segments.join(found.segments) == paragraph
  found
}

fn texts(found: Split) -> List<Text> { found.segments.map(segment => segment.text()) }

fn alarm_rules() -> Rules {
  var language = english_rules()
  language.protected_items.push(ProtectedItem { name: "alarm", pattern: `\bAL\. \d+` })
  language
}

test "a wrapped error code stays whole" {
  found = split(english_rules(), "If ERR.\n      204 appears, reset it. Then go.")
  expect texts(found) == ["If ERR.\n      204 appears, reset it.", "Then go."]
  expect found.held.map(each => (each.offset, each.reason)) == [(6, :protected_item("error code"))]
}

test "a caller's wrapped item stays whole, and offsets count the source's bytes" {
  found = split(alarm_rules(), "<b>Clear AL. \r\n\t7 first.\n    See Fig. 3.</b>")
  expect texts(found) == ["<b>Clear AL. \r\n\t7 first.</b>", "<b>See Fig. 3.</b>"]
  expect found.segments[0].space_after == "\n    "
  expect found.breaks.map(each => each.offset) == [23]
  expect found.held.map(each => each.offset) == [11, 36]
}

test "a wrap may have formatting in it" {
  expect texts(
    split(japanese_rules(), "アラームERR.\n  <b>\n    204</b>が出ます。電源を切ります。")
  ) == ["アラームERR.\n  <b>\n    204</b>が出ます。", "電源を切ります。"]
}

test "a wrapped abbreviation doesn't end a sentence" {
  var language = english_rules()
  language.abbreviations.push("et al.")
  paragraph = "Ask Sato et\n    al. Tokyo has the data."
  expect texts(split(language, paragraph)) == [paragraph]
}

test "a line break's tag, a no-break space and spaces on one line aren't a wrap" {
  space = each("<br/>", "\n<br/>\n", "&nbsp;\n", "\n\u{a0}", "\n\u{3000}", "  ", "\t")
  expect texts(split(alarm_rules(), "Clear AL.{space}7 is next.")) == ["Clear AL.", "7 is next."]
}
