// Japanese authors type a bracket in whichever width or shape their keyboard gives them.

import /splitter { Splitter }
import /src/languages { japanese_rules }
import /src/rules { Rules }
import ./helpers { Language, break_positions, split }

table Glyph    | narrow: Str | wide: Str {
  open_round   | "("         | "（"
  close_round  | ")"         | "）"
  open_square  | "["         | "［"
  close_square | "]"         | "］"
  open_curly   | "\{"        | "\u{ff5b}"
  close_curly  | "}"         | "\u{ff5d}"
  open_corner  | "｢"         | "「"
  close_corner | "｣"         | "」"
}

test "a bracket's width changes no break, even among stray and crossed ones" (
  language: Language,
  drawn: List<(Glyph, Bool)>,
) {
  splitter = Splitter.new(language.rules())
  narrow = drawn.map(((glyph, _)) => glyph.narrow)
  mixed = drawn.map(((glyph, is_wide)) => if is_wide { glyph.wide } else { glyph.narrow })
  for gap in ["Stop. Go", " Stop."] {
    expect break_positions(splitter, mixed.join(gap)) == break_positions(splitter, narrow.join(gap))
  }
}

test "brackets pair just if they have one shape, whatever their widths" {
  splitter = Splitter.new(each(Language.all).rules())
  for first in Glyph.all {
    for second in Glyph.all {
      is_pair =
        first.name.starts_with("open") and second.name == first.name.replace("open", "close")
      for open in [first.narrow, first.wide] {
        for close in [second.narrow, second.wide] {
          expect splitter.split("See{open}A. B{close}now.").breaks.is_empty() == is_pair
        }
      }
    }
  }
}

test "a mark that's alone in brackets of mixed width is a symbol" {
  splitter = Splitter.new(each(Language.all).rules())
  for shape in Glyph.all.chunks(2) {
    for quoted in ["{shape[0].narrow}?{shape[1].wide}", "{shape[0].wide}?{shape[1].narrow}"] {
      expect splitter.split("{quoted} LED is on.").breaks.is_empty()
    }
  }
}

test "an explanation shows the brackets as they're written" {
  found = split(japanese_rules(), "（別売です。後述です。)次へ。")
  expect found.held.map(each => "{each}") == [`no break: "。" is inside （…)`]
  expect found.breaks.map(each => "{each}") == [`break: "。" at the end of （…) is a break mark`]
}

test "a stray 1) closes a bracket of either width" {
  paragraph = each("(", "（") + "手順1)です。次です。）を見ます。"
  expect break_positions(Splitter.new(japanese_rules()), paragraph) == [7]
}

test "a caller's own rules pair only what they list" {
  usual = japanese_rules()
  splitter = Splitter.new(Rules { marks: usual.marks, brackets: usual.brackets })
  expect break_positions(splitter, each("（あ。い)う", "”あ。い”う")) == [2]
}

// What may stand beside a quote, and so decide whether it opens or closes.
table Neighbor | spelling: Str {
  quote        | "\""
  kana         | "あ"
  word         | "Arm"
  number       | "12"
  fraction     | "½"
  space        | " "
  period       | "."
  full_stop    | "。"
  question     | "？"
  particle     | "と"
  open_aside   | "（"
  close_aside  | ")"
  quotation    | "「はい。」"
  curly        | "“Go. Now”"
  message      | `"完了。停止。"`
}

test "a ” with no “ to close splits just as a straight quote does" (
  language: Language,
  drawn: List<Neighbor>,
) {
  splitter = Splitter.new(language.rules())
  straight = drawn.map(each => each.spelling).join("")
  expect break_positions(splitter, straight.replace("\"", "”"))
    == break_positions(splitter, straight)
}

test "a ” closes a “ if there's one, wherever it stands" {
  splitter = Splitter.new(japanese_rules())
  expect break_positions(splitter, "“あ。 ”い。う”え") == [6]
  expect break_positions(splitter, "”あ“い”う。え”お。か") == [10]
}

test "a ” doesn't pair with a straight quote" {
  expect break_positions(Splitter.new(japanese_rules()), each(`”あ。い"う`, `"あ。い”う`)) == [2]
}

test "a sentence goes on around ”…” as it does around another quotation" {
  paragraph = each("「はい。」”いいえ。”のどちらかです。", "画面の”？”印を押します。")
  expect break_positions(Splitter.new(japanese_rules()), paragraph) == []
}
