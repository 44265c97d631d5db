// A line break ends a sentence as a mark does, if the rules say so.

import /splitter { Splitter }
import /src/languages { english_rules, japanese_rules }
import /src/rules { BreakMark, Exception, ProtectedItem, Rules }
import ./helpers { Language, expect_breaks, explained, split, texts }

const own_rules = Rules {
  marks: english_rules().marks,
  abbreviations: ["a.m"],
  exceptions: [
    Exception { name: "unit", before: `\d`, after: `mm\b` },
    Exception { name: "comma", before: `,\n`, after: "" },
  ],
  brackets: english_rules().brackets,
  protected_items: [ProtectedItem { name: "model", pattern: `RX\s+\d|Go\?` }],
  line_break_elements: ["br"],
  splits_at_line_breaks: true,
}

test "a caller's own rules only split at a line break if they say so" {
  off = Rules { line_break_elements: ["br"] }
  found = split(off, "Caution<br/>Hot")
  expect texts(found) == ["Caution<br/>Hot"] and explained(found) == []
  expect_breaks(Rules { ..off, splits_at_line_breaks: true }, "Caution<br/>|Hot")
}

test "a line break is explained at its tag, however that's written" {
  found = split(own_rules, "Caution " + each("<br/>", "<BR>", `<br id="a"></br>`) + " <br/>Hot")
  expect texts(found) == ["Caution", "Hot"]
  expect explained(found) == [(8, `break: "br" is a line break`)]
}

test "a new line, and an element with something in it, is no line break" {
  expect_breaks(own_rules, each("A\nB", "A\r\n\r\nB", "A&#10;B", "A<br>B</br>C", "A</br>B"))
}

test "what holds a mark back holds a line break, and is explained" {
  found = split(own_rules, "RX <br/>7 (a<br/>b) 9 a.m<br/>5<br/><br/>mm,<br/>end")
  expect explained(found) == [
    (3, `no break: the line break is in the protected item "model"`),
    (12, `no break: the line break is inside (…)`),
    (23, `no break: "." has no ordinary space after it`),
    (25, `no break: the line break is after the abbreviation "a.m"`),
    (31, `no break: the line break meets the exception "unit"`),
    (44, `no break: the line break meets the exception "comma"`),
  ]
}

test "a protected item or a pair of brackets holds no line break that's only beside it" {
  expect_breaks(own_rules, `A<br/>|RX 7<br/>|(b)<br/>|"c"<br/>|d (e)<br/>|1) f (g<br/>|h`)
}

test "a mark that ends the sentence there explains the one break" {
  found = split(own_rules, "Stop." + each("<br/>", " <br/> <br/>", "<img/><br/>") + "Go")
  expect explained(found) == [(4, `break: "." is a break mark, and a space follows`)]
}

test "a line break ends the sentence after a mark that belongs to an aside or a protected item" {
  expect explained(split(own_rules, "Fit it (see above.) <br/>Go?<br/>Parts")) == [
    (20, `break: "br" is a line break`),
    (28, `break: "br" is a line break`),
    (17, `no break: "." is inside (…)`),
    (27, `no break: "?" is in the protected item "model"`),
  ]
}

test "a line break after a held mark is only explained if it has another reason" {
  rules = Rules {
    ..own_rules,
    abbreviations: ["a.m."],
    exceptions: [Exception { name: "digit", before: `\d\.`, after: "d" }],
  }

  expect explained(split(rules, "(A.<br/>B) c (no 5.)<br/>d (at 9 a.m.)<br/>E")) == [
    (2, `no break: "." is inside (…)`),
    (18, `no break: "." is inside (…)`),
    (20, `no break: the line break meets the exception "digit"`),
    (34, `no break: "." has no ordinary space after it`),
    (36, `no break: "." is inside (…)`),
    (38, `no break: the line break is after the abbreviation "a.m."`),
  ]
}

test "a heading with no mark is a segment of its own" {
  found = split(japanese_rules(), "注意<br/>モータに触れないでください。")
  expect texts(found) == ["注意", "モータに触れないでください。"]
  expect found.breaks.map(each => (each.offset, each.cause)) == [(6, :line_break("br"))]
}

test "formatting is closed and reopened on each line" {
  found = split(english_rules(), "<b>Check these:<br/>• Cable<BR>• Fuse</b>")
  expect texts(found) == ["<b>Check these:</b>", "<b>• Cable</b>", "<b>• Fuse</b>"]
  expect explained(found)
    == [(15, `break: "br" is a line break`), (29, `break: "br" is a line break`)]
}

test "a list's numbers stay with their lines" {
  found = split(english_rules(), "Stop the arm.<br/>Parts<br/>1. Cable<br/>2. Fuse")
  expect texts(found) == ["Stop the arm.", "Parts", "1. Cable", "2. Fuse"]
  expect explained(found)[..found.breaks.size] == [
    (12, `break: "." is a break mark, and a space follows`),
    (23, `break: "br" is a line break`),
    (36, `break: "br" is a line break`),
  ]
}

test "several line breaks make one break, and those at an end make none" {
  found = split(english_rules(), "<br/>Caution <br/> <br/>Hot surface<br/>")
  expect found.segments.map(part => [part.space_before, part.text(), part.space_after])
    == [["<br/>", "Caution", " <br/> <br/>"], ["", "Hot surface", "<br/>"]]
  expect explained(found) == [(13, `break: "br" is a line break`)]
}

test "a table's cell and its note are each split at their own line breaks" {
  paragraph = "<td>過熱<fn>80度以上<br/>10秒間</fn><br/>ファン停止<br/></td><td>清掃</td>"
  found = split(japanese_rules(), paragraph)
  expect texts(found) == ["過熱<fn></fn>", "ファン停止", "清掃"]
  expect explained(found) == [(43, `break: "br" is a line break`), (68, `break: "td" is a block`)]

  note = found.segments[0].notes[0].content
  expect texts(note) == ["80度以上", "10秒間"]
  expect explained(note) == [(25, `break: "br" is a line break`)]
}

test "a line break that only shortens a line ends it too, but a wrap doesn't" {
  expect texts(split(english_rules(), "Turn off the power before<br/>opening the cover."))
    == ["Turn off the power before", "opening the cover."]
  expect_breaks(english_rules(), "Turn off the power before\n    opening the cover.")
}

test "a caller can list another line break, or turn the switch off" {
  var rules = english_rules()
  rules.line_break_elements.push("lb")
  found = split(rules, "Caution<lb/>Hot surface")
  expect texts(found) == ["Caution", "Hot surface"]
  expect explained(found) == [(7, `break: "lb" is a line break`)]
  expect split(rules, "A<LB/><br/>B").breaks.map(each => each.cause) == [:line_break("lb")]

  rules.splits_at_line_breaks = false
  expect texts(split(rules, "Caution<lb/>Hot surface")) == ["Caution<lb/>Hot surface"]
}

test "with the switch off, a sentence goes on across a line break before a particle" {
  found =
    split(Rules { ..japanese_rules(), splits_at_line_breaks: false }, "Acme Inc.<br/>はじめに")
  expect found.segments.size == 1
  expect explained(found)
    == [(8, `no break: "." meets the exception "particle after an abbreviation"`)]
}

test "only a picture counts as text beside a line break, and no other markup" {
  expect_breaks(
    english_rules(),
    each(
      "<b><br/></b>A<i><br/></i>",
      "<fn>a</fn><br/>A<br/><fn>b</fn>",
      "<!--c--><br/>A<br/>|<!--c--><br/>B<br/>&nbsp;",
      "A<br/><b> </b><br/>|B",
      "A<br/>|<fn>a</fn><br/>B",
      "<img/><br/>|A<br/>|<code>b</code>",
      "<code>A<br/>B</code>",
    ),
  )
}

test "a line break cuts no built-in protected item, quotation or exception" {
  expect_breaks(
    each(Language.all).rules(),
    each(
      "If ERR.<br/>204 appears<br/>|Stop",
      "「注意<br/>高温です。」<br/>|Stop",
      "See Fig.<br/>3",
      "See p.<sup>1</sup><br/>3",
      "1.<br/>Cable",
      "Stop.<br/>then go",
      "Bolts<br/>, nuts",
    ),
  )
  expect_breaks(japanese_rules(), each("「完了。」<br/>と出ます。", "「完了」<br/>と出ます。"))
}

test "a heading in brackets, and a bullet that ends in a quotation, end at their line breaks" {
  expect_breaks(
    japanese_rules(),
    each(
      "【注意】<br/>|モータに触れないでください。",
      "［メモ］<br/>|はじめに切ります。",
      "速度[mm/s]<br/>|トルク[Nm]",
      "・「開始」<br/>|・「停止」<br/>|･【ＯＫ】<br/>|･【1】",
    ),
  )
}

test "a sentence still goes on after a mark inside those brackets, whatever stays with the mark" {
  (open, close) = each(("【", "】"), ("「", "」"), ("［", "］"), ("〔（", "）〕"))
  ending = each("。", "？！", "。ﾞ", "。<sup>1</sup>", "?<b>!</b>")
  sequel = each("モータ", "と", "・")
  expect_breaks(japanese_rules(), "{open}完了{ending}{close}{each("", "<br/>")}{sequel}")
}

test "an exception that holds a line break holds the mark before it too" {
  var rules = japanese_rules()
  rules.exceptions.push(Exception { name: "remark", before: `\n`, after: "※" })
  found = split(rules, "電源を切る。<br/>※高温注意<br/>次へ")
  expect texts(found) == ["電源を切る。<br/>※高温注意", "次へ"]
  expect found.held.map(each => (each.offset, each.reason)) == [(15, :exception("remark"))]
  expect_breaks(rules, "電源を切る。|※高温注意")

  rules.splits_at_line_breaks = false
  expect_breaks(rules, "電源を切る。<br/>|※高温注意")
}

test "a heading or a bullet ends at its line break, with a sign or screen text in its brackets" {
  expect_breaks(
    japanese_rules(),
    each(
      "【ﾒﾓ】<br/>|モータの仕様<br/>|・負荷率[%]<br/>|・[<uicontrol>開始</uicontrol>]<br/>|・温度[℃]",
      "[完了！]と出ます。",
      "「完了」<br/>と出ます。",
    ),
  )
}

// What may be just inside a closing bracket, and isn't a break mark.
table Last    | spelling: Str {
  narrow_kana | "ﾓ"
  voiced      | "ﾄﾞ"
  repeat      | "々"
  greek       | "Ω"
  percent     | "%"
  degrees     | "℃"
  rare_kanji  | "\u{20bb7}"
  accented    | "e\u{301}"
  space       | " "
  picture     | "<img/>"
  sup         | "<sup>1</sup>"
  screen_text | "<uicontrol>開始！</uicontrol>"
  aside       | "（重要）"
  quotation   | "『開始』"
}

test "a line in brackets ends as it would with a letter inside, unless a mark is there" (
  last: Last,
  char: Char,
) {
  rules = japanese_rules()
  splitter = Splitter.new(rules)
  has_role = rules.marks.any(rule => rule.mark == char)
    or rules.brackets.any(pair => pair.open == char or pair.close == char)
  for inside in [last.spelling, "{if has_role { '%' } else { char }}"] {
    for (open, close) in [
      ('【', '】'),
      ('[', ']'),
      ('［', ']'),
      ('《', '》'),
      ('「', '」'),
      ('(', ')'),
    ] {
      for next in ["モータ", "はじめに", "・温度", "「停止」", "（注）", "電源"] {
        expect splitter.split("{open}注{inside}{close}<br/>{next}").breaks.size
          == splitter.split("{open}注A{close}<br/>{next}").breaks.size
      }
    }
  }
}

test "a sentence goes on after a caller's own mark in those brackets" {
  var rules = japanese_rules()
  rules.marks.push(BreakMark { mark: '…', needs_space: false })
  expect_breaks(rules, "[処理中…]{each("と", "・")}[完了]が出ます。")
}
