// A footnote mark after a break mark goes with that sentence, and changes nothing else.

import /splitter { Splitter }
import /src/languages { english_rules, japanese_rules }
import /src/rules { BreakMark, Rules }
import ./helpers { Language, expect_breaks, explained, split, texts }

table FootnoteMark | spelling: Str                  | is_sup: Bool {
  sup              | "<sup>※1</sup>"                | true
  linked_sup       | `<a href="n"><SUP>2</SUP></a>` | true
  busy_sup         | "<sup>a. b。(</sup>"           | true
  square           | "[1]"                          | false
  wide_square      | "［１２］"                     | false
  mixed_square     | "[１0］"                       | false
  star             | "*34"                          | false
  wide_star        | "＊５"                         | false
  reference        | "※6"                           | false
  formatted        | "<i>&#42;</i><b>7</b>8"        | false
}

type Row = List<FootnoteMark> where it.size <= 3

fn spelled(row: [FootnoteMark], has_commas: Bool = false) -> Text {
  row.map(each => each.spelling).join(if has_commas { "," } else { "" })
}

// Each ^ is a place for footnote marks, and each | is a break.
table Sentence  | example: Str                         | language: Language {
  plain         | "Stop.^ |"                           | :english
  quoted        | `"Go.^"^ |`                          | :english
  nested        | `("Go.^"^)^ |`                       | :english
  no_space      | "Go.^Arm it.^ |"                     | :english
  no_break      | "Go.^&nbsp;Arm it. |"                | :english
  picture       | "Go.^<img/> |"                       | :english
  run           | "Wait.^.^.^ |"                       | :english
  ellipsis      | "Wait .^ .^ .^ then go. |"           | :english
  abbreviation  | "See Fig.^ A.^ |"                    | :english
  lower_case    | "Wait 5 min.^ before opening.^ |"    | :english
  part_number   | "Use no.^ A05B. |"                   | :english
  list_number   | "1.^ Stop. |"                        | :english
  in_quotation  | `If "Stop.^ Go.^"^ appears, wait. |` | :english
  in_aside      | "Use it (see A.^)^ Now. |"           | :english
  quoted_symbol | `The ".^"^ Key is on. |`             | :english
  full_stop     | "切ります。^|"                       | :japanese
  question      | "動く？^！^|"                        | :japanese
  corner        | "「止まれ。^」^|次です。|"           | :japanese
  particle      | "『「完了。^」^』^と出ます。^|"      | :japanese
  parenthesis   | "線（別売。^）^を使います。|"        | :japanese
  sequel        | "動かない？^と思います。|"           | :japanese
  symbol        | "画面の「？^」^印です。|"            | :japanese
  symbols       | "見ます。^|？^？^は任意です。|"      | :japanese
  code          | "切ります。^|<code>a</code>です。^|" | :japanese
  icon          | "切ります。^|<img/>を押します。|"    | :japanese
}

// Fills the example's places with each row of footnote marks in turn.
fn Sentence.with_footnote_marks(self, rows: [Row], has_commas: Bool) -> Text {
  var example = ""
  for index, part in @example.split('^').list() {
    if index > 0 and not rows.is_empty() {
      row = rows[(index - 1) % rows.size]
      example.add(spelled(row.filter(each => each.is_sup or @language is :english), has_commas))
    }

    example.add(part)
  }

  example
}

// Footnote marks move the offsets, so this leaves those out.
fn reasons(rules: Rules, example: Str) -> List<Text> {
  explained(split(rules, example.replace("|", ""))).map(((_, why)) => why)
}

test "footnote marks stay whole and with their sentence, and change no break or reason" (
  language: Language,
  drawn: List<(Sentence, List<Row>)>,
  has_commas: Bool,
) {
  rules = language.rules()
  sentences =
    drawn.filter(((sentence, _)) => language is :japanese or sentence.language is :english)
  marked = sentences
    .map(((sentence, rows)) => sentence.with_footnote_marks(rows, has_commas) + "End. |")
    .join("")
  bare = sentences
    .map(((sentence, _)) => sentence.with_footnote_marks([], has_commas) + "End. |")
    .join("")
  expect_breaks(rules, marked.trim_suffix("|"))
  expect reasons(rules, marked) == reasons(rules, bare)
}

test "after 。 only a sup stays, unless the stretch has nothing else left" (row: Row) {
  splitter = Splitter.new(japanese_rules())
  sups = row.find_where(each => not each.is_sup) else row.size
  for sentence in ["切ります。", "「切りますか？」"] {
    for rest in ["次です。", " 次です。"] {
      found = splitter.split(sentence + spelled(row) + rest)
      expect found.segments[0].source == sentence + spelled(row[..sups])
    }

    for spaces in ["", " ", "\u{3000}<br/>\n"] {
      expect splitter.split(sentence + spelled(row) + spaces).segments.size == 1
    }
  }
}

test "nothing else is a footnote mark" {
  other = each("[]", "[a]", "[1a]", "[1,2]", "[1", "(1)", "*", "※", "*a", "#1", "¹", "1")
  expect_breaks(english_rules(), "Stop.{other} Go.")
  expect_breaks(japanese_rules(), "切ります。|{other}")
}

test "other markup after 。 starts the next sentence" {
  markup = each("<code>1</code>", "<img/>", "&note;", "<sub>1</sub>", "<sup>1", "\u{fffc}")
  expect_breaks(japanese_rules(), "切ります。|{markup}次です。")
}

test "a footnote mark after a space doesn't stay" {
  expect_breaks(
    japanese_rules(),
    each("Stop. |[1] Go.", "Stop.[1] |[2]", "切ります。 |<sup>1</sup>次です。", "切ります。※1 |※2"),
  )
}

test "a footnote mark's bracket isn't taken for the end of a quotation" {
  expect_breaks(japanese_rules(), each(`Stop.[1] |"Go" now.`, "Stop.[1] |ボタンを押します。"))
}

test "a footnote mark keeps its accent" {
  expect_breaks(english_rules(), "Stop.*1\u{fe0f}\u{20e3}[2] |Go.")
}

test "a sup is still the reference that a full-width abbreviation looks for" {
  expect_breaks(japanese_rules(), "Ｒｅｆ．<sup>3</sup>に示します。|See Ref.<sup>3</sup> |Go.")
}

test "a caller's own rules have no footnote marks" {
  own = Rules { marks: japanese_rules().marks, protected_elements: ["sup"] }
  expect_breaks(own, "Stop.[1] Go.<sup>2</sup> |切ります。|<sup>3</sup>")
}

test "a break mark of the caller's is never part of a footnote mark" {
  var rules = english_rules()
  rules.marks.push(BreakMark { mark: '※', needs_space: false })
  expect_breaks(rules, "Stop.※|1 Go.")
}

test "after 。 a comma stays just if the footnote marks on both sides of it would" {
  splitter = Splitter.new(japanese_rules())
  for first in FootnoteMark.all {
    for second in FootnoteMark.all {
      sentence = "切ります。{first.spelling},{second.spelling}"
      expect (splitter.split("{sentence}次です。").segments[0].source == sentence)
        == (first.is_sup and second.is_sup)
      for rest in ["", " ", " ※3"] {
        expect splitter.split(sentence + rest).segments[0].source == sentence
      }
    }
  }
}

test "no other comma stays" {
  row = each("[1],", ",[1]", "[1],,[2]", "[1], [2]", "[1]，[2]", "[1]、[2]", "[1],2", "[1]),[2]")
  expect_breaks(english_rules(), "Stop.{row} Go.")
  expect_breaks(japanese_rules(), each("切ります。|※1,", "切ります。|※1 ※2,※3"))
}

test "a comma that's a break mark of the caller's is only that" {
  var rules = english_rules()
  rules.marks.push(BreakMark { mark: ',', needs_space: false })
  expect_breaks(rules, "Stop.[1],|[2] Go.")
}

test "a note doesn't part a comma from its footnote marks" {
  found = split(english_rules(), "Stop.[1]<fn>Old.</fn>,[2] Go.")
  expect texts(found) == ["Stop.[1]<fn></fn>,[2]", "Go."]
  expect found.segments[0].notes.map(note => texts(note.content)) == [["Old."]]
  expect found.breaks.map(each => each.offset) == [4]
}

test "a comma before a footnote mark that doesn't stay is ordinary punctuation" {
  found = split(japanese_rules(), "切ります。<sup>1</sup>,※2次です。")
  expect found.segments.size == 1
  expect explained(found) == [(12, `no break: "。" meets the exception "punctuation follows"`)]
}
