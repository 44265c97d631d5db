// The poor splits that README.md gives as limits, in the order of its headings.

import /src/languages { english_rules, japanese_rules }
import /src/rules { Exception }
import ./helpers { Language, expect_breaks, explained, split }

test "the limit of a lookbehind at the start of an exception's second pattern" {
  var rules = english_rules()
  rules.exceptions.push(Exception { name: "unit", before: `ms\.`, after: `(?<![\n])\d` })
  found = split(rules, "Wait 5 ms.<br/>3 lamps light.")
  expect found.segments.size == 1
  expect explained(found) == [(9, `no break: "." meets the exception "unit"`)]
}

test "the limits of brackets and quotes" {
  expect_breaks(
    japanese_rules(),
    each(
      "（手順1)です。|次です。）",
      `E101"過負荷です。|停止します。"が出ます。`,
      "E101”過負荷です。|停止します。”が出ます。",
      `LED"電源"が点灯します。カバーを開けます。"|開始"を押します。`,
      "'角度は30'です。|次です。'",
      "'98年です。'|99年です。",
      "切ります。'('を押します。",
      `空白は" "です。次は"X"です。`,
      "“画面の“はい”。”次です。",
      "＜停止。|確認＞",
      "≪停止。|確認≫",
      "切ります。|（図3参照）次に開けます。",
    ),
  )
  expect_breaks(english_rules(), `Enter "(" first. Type the name. Enter ")" last.`)
}

test "the limits of footnote marks" {
  expect_breaks(english_rules(), each("Stop.[1]Go.", "Stop.[1,2] Go.", "See https://a.jp.[1] Go."))
  expect_breaks(
    japanese_rules(),
    each("切ります。|※1次に開けます。", "測ります。<sup>14</sup>|Cを使います。"),
  )
}

test "the limits of numbers" {
  expect_breaks(
    english_rules(),
    each(
      "No. J1 is locked.",
      "Is it on? |No. <code>ls</code> shows it.",
      "Use No.<ph/> |USB cables.",
      `See p. |<xref href="a">A-3</xref> for details.`,
      `Use Part No. |<xref href="p">CBL-A</xref> here.`,
      "Figure 1. |Layout",
      "Quantity: 1. Fit it.",
    ),
  )
  expect_breaks(japanese_rules(), "図１．|構成")
}

test "the limits of steps" {
  expect_breaks(
    each(Language.all).rules(),
    each(
      "Use max.<br/>|2.5. Then go.",
      "1. Wait 5 min. 2. |Start.",
      "See p.<br/>2. Start.",
      "See p. |iv. Then go.",
      "- 1. |Stop.",
    ),
  )
  expect_breaks(japanese_rules(), each("ｉｉ．|配線", "Ⅱ．|配線"))
}

test "the limits of abbreviations that can end a sentence" {
  expect_breaks(
    japanese_rules(),
    each(
      "Acme Inc. はじめに",
      "Log in. × closes it.",
      "30 min. |/day",
      "5 sec. |- 10 sec.",
      "10 kg max. |から",
      "Acme Co. |の製品",
    ),
  )
  expect_breaks(
    english_rules(),
    each(
      "Plug the cable in. (Use port 2.) Press Start.",
      "Check bolts, nuts, etc. (See Table 2.) Press Start.",
    ),
  )
}

test "the limits of questions" {
  expect_breaks(
    japanese_rules(),
    each("止める?OKを押します。", "ヘルプか？|キーを押します。", "止めますか?okを押します。"),
  )
}

test "the limits of line breaks" {
  expect_breaks(
    english_rules(),
    each(
      "Turn off the power before<br/>|opening the cover.",
      "Made in the U.S.<br/>Parts",
      "1.<code>ls</code><br/>Go",
      "Stop.<br/>then go",
    ),
  )
  expect_breaks(
    japanese_rules(),
    each("「自動」<br/>「手動」", "【注意！】<br/>モータ", "切ります。|※1<br/>|次です。"),
  )
}

test "the limits of blocks, notes and screen text" {
  expect_breaks(english_rules(), each("Go.<b><p>|Stop.</p></b>", "See p.<fn>3</fn> |Go."))
  expect_breaks(japanese_rules(), "<msgph>異常です。</msgph>次に止めます。")
}

test "the limits of markup and wraps" {
  expect_breaks(english_rules(), "Stop.<ept>&lt;/b&gt;</ept> Go.")
  expect_breaks(japanese_rules(), "時間は3．\n|5秒です。")
}
