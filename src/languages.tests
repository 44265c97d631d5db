// Tries the built-in rules on written examples. tests/limits.tests has those that they split
// poorly.

import /splitter { Splitter }
import /tests/helpers { Language, expect_breaks, split, texts }

// Sentences and their break marks

test "English sentences are split" {
  expect_breaks(
    english_rules(),
    each(
      "Turn off the power. |Is the lamp off? |Good! |Wait 5 min. |Open the cover.",
      "Move axis X. |Press A. |iPendant shows 3.5 mm. |10 bolts are needed.",
      "Check bolts, nuts, etc. |The answer is no. |Set it to 5. |Wait... |Done.",
      `The screen shows "Ready." |Press Start. |(The lamp turns green.) |Stand clear.`,
      "See https://example.com/a.html?q=1. |Then call us.<sup>1</sup> |We reply.",
      `1) Use the 12" arm. |2) Don't use the users' key. |It's locked.`,
      "Run <code>ls. Now</code>. |<code>ls</code> lists the files.",
    ),
  )
}

test "Japanese sentences are split" {
  expect_breaks(
    japanese_rules(),
    each(
      "電源を切ります。|ランプは消えましたか？\u{3000}|危険！|触れないでください!?|はい｡|mm単位です。",
      "電源を切る．|カバーを開ける．|LEDを見る．",
      "電源を切ります。|（ランプが消えます。）|次にカバーを開けます。",
      "「止まれ。」|作業者は叫んだ。|動きませんか？|ところで、電源は入っていますか。",
      "英語で表示されます。|Stop the arm. |See Fig. 2. |以上です。",
      "詳細はhttps://example.jp/?q=1をご覧ください。|<img/> を押します。",
    ),
  )
}

test "a Japanese sentence ends at its 。 even if the next one starts with a mark" {
  expect_breaks(
    japanese_rules(),
    each(
      "設定します。|./run.shを実行します。",
      "確認します。|！が点灯したら停止します。",
      "入力します。|？は任意の1文字です。",
    ),
  )
}

test "a run of question and exclamation marks isn't cut in two" {
  expect_breaks(japanese_rules(), each("動きますか!?LEDを見ます。", "危険！！ボタンを離します。"))
}

test "a Japanese question ends before its answer" {
  expect_breaks(
    japanese_rules(),
    "止めますか?|OKを押します。|動きますか？|ボタンを押します。|ヘルプは？キーで開きます。",
  )
}

test "a question after か still meets the exceptions" {
  expect_breaks(japanese_rules(), each("動くか？と思います。", "「止めますか?OK」を押します。"))
}

// Abbreviations, numbers and codes

test "English abbreviations and numbers don't end a sentence" {
  expect_breaks(
    english_rules(),
    each(
      "See Fig. 3. |It weighs approx. 5 kg, e.g. Model B. |Ask Dr. Sato.",
      "Part No. 12 takes max. 5 A (see p. 4). |It's from Acme Co. Ltd. in Jan. 2020.",
      "Bolts, etc. are included. |Use 3 in. (76 mm) bolts. |Wait . . . then go.",
      "1. Stop the arm. |2. Lock it. |a. Turn the key. |3.1. Leave.",
      "Do this: 1. Stop.<br/>|Steps<br/>|2. Go.",
      "If ERR. 204 appears, reset it. |If it's SRVO-062.1, call us.",
    ),
  )
}

test "Japanese numbers and codes don't end a sentence" {
  expect_breaks(
    japanese_rules(),
    each(
      "１．電源を切ります。|２．３．５秒待ちます。|3. 起動します。",
      "エラーＥ－１０４２．３とＥＲＲ．２０４を確認します。|エラーNo. を控えます。",
      "ＲＯＢＯＴ．ＣＦＧとmain．cを開きます。|a != bなら止まります。",
      "Ｑ．動きません。|Ａ．!READYが真か確認します。",
    ),
  )
}

test "a ratio isn't a list number, and a number after an anchor is" {
  expect_breaks(
    english_rules(),
    each("The gear ratio is 100:1. |Tighten the bolts.", `<a id="s1"></a>1. Turn off the power.`),
  )
}

test "an abbreviation stays with a number that's a reference or is in full width" {
  expect_breaks(
    english_rules(),
    `See p. <xref href="a"/> for details. |Use Ver. &version; or later.`,
  )
  expect_breaks(japanese_rules(), "詳細はｐ．１２を参照します。|ＥＲＲ．\u{3000}２０４が出ます。")
}

test "an English sentence goes on after an abbreviation, before a sign" {
  expect_breaks(
    english_rules(),
    each(
      "The plate is 5 in. × 3 in. |Keep it at min. \u{2212}10 °C.",
      "Log in. |/home opens.",
      "Bolts, etc.<br/>|\u{2013} Nuts",
    ),
  )
}

test "a Japanese sentence goes on after an abbreviation, before a particle or a signed number" {
  expect_breaks(
    japanese_rules(),
    each(
      "WindowsはMicrosoft Corp. の登録商標です。|温度はＭｉｎ．－１０℃です。",
      "ボルトｅｔｃ．を使います。",
      "ACME CO., LTD. の製品です。",
      "Acme Inc.<br/>|はじめに",
    ),
  )
}

test "after min. or max., the first exception that applies is named" {
  found = split(english_rules(), "Set max. (mm) here. Use max. (2) now. Wait min. 2. Go.")
  expect found.breaks.map(each => each.offset) == [18, 36, 49]
  expect found.held.map(each => (each.offset, each.reason)) == [
    (7, :exception("lower-case word follows")),
    (27, :exception("bracket after an abbreviation")),
    (46, :exception("abbreviation before a number")),
  ]
}

// The word "No."

test "a part number stays with its No." {
  found = split(english_rules(), "Order Part No. A05B-1234 from us. It ships in May.")
  expect texts(found) == ["Order Part No. A05B-1234 from us.", "It ships in May."]
  expect found.held.map(each => (each.offset, each.reason))
    == [(13, :exception("part or serial number"))]

  expect_breaks(
    each(Language.all).rules(),
    each("Check serial no. R12345. |Use cable Nos. CN-A1 and CN-A2.", "No. J1 is locked."),
  )
}

test "No. stays with a number that's markup" {
  expect_breaks(
    english_rules(),
    `Use Part No. <codeph>A05B-1234</codeph> or serial no. <ph keyref="sn"/> here. |`
      + "Is it on? |No. |Check it.",
  )
}

test "No. ends an English sentence if the next word has no digit" {
  expect_breaks(english_rules(), "Is the lamp on? |No. |Check the fuse F1.")
}

table Glyph  | spelling: Str | is_in_word: Bool {
  capital    | "R"           | true
  small      | "x"           | true
  zero       | "0"           | true
  nine       | "9"           | true
  hyphen     | "-"           | true
  space      | " "           | false
  underscore | "_"           | false
  slash      | "/"           | false
  accented   | "É"           | false
  wide_digit | "１"          | false
}

const number_labels: List<Text> = ["No.", "no.", "NO.", "Nos.", "nos."]

test "a sentence goes on after No. just if the next word has a digit" (
  language: Language,
  glyphs: List<Glyph>,
) {
  splitter = Splitter.new(language.rules())
  rest = glyphs.map(glyph => glyph.spelling).join("")
  word = glyphs[..glyphs.find_where(glyph => not glyph.is_in_word) else glyphs.size]
  has_digit = word.any(glyph => glyph is :zero | :nine)
  for label in number_labels + ["NOS.", "nO.", "Casino.", "Nose."] {
    for space in [" ", "  ", "\n\t", "<b> </b>"] {
      // After a capital, no other exception applies.
      reasons = splitter.split("Use {label}{space}A{rest}").held.map(each => each.reason)
      if language is :japanese and label == "No." {
        expect reasons == [:abbreviation("No.")]
      } else if has_digit and number_labels.has(label) {
        expect reasons == [:exception("part or serial number")]
        expect splitter.split("Use {label}{space}{rest}").breaks.is_empty()
      } else {
        expect reasons.is_empty()
      }
    }
  }
}

// Quotations and brackets

test "an English quotation stays in its sentence" {
  expect_breaks(
    english_rules(),
    each(
      `If "Overload. Stop the arm." appears, wait. |“Continue?” is shown next.`,
      "Use the cable (is it in? Check.) USB port 2 needs. |Press 'Stop. Now' twice.",
      "It shows &quot;Error. Retry.&quot; |Press OK.",
    ),
  )
}

test "a Japanese quotation stays in its sentence" {
  expect_breaks(
    japanese_rules(),
    each(
      "「異常です。停止します。」と表示されます。|『「はい。」を選ぶ。』が正解です。",
      "「完了。」メッセージの後、「はい。」「いいえ。」のどちらかを選びます。",
      "ケーブル（別売です。）接続後、起動します。|［続行しますか？］が出ます。",
      "動かない？と思ったら、？ボタンを押します。|！マークが消えます。",
    ),
  )
}

test "a Japanese sentence goes on after any particle, bracket or quoted symbol" {
  expect_breaks(
    japanese_rules(),
    each(
      "「はい。」か「いいえ。」を選びます。",
      "《完了しました。》と表示されます。",
      "画面の「？」印を押します。",
    ),
  )
}

test "a Japanese quotation stays whole in single, full-width and double prime quotes" {
  [open, close] = each("''", "\u{ff02}\u{ff02}", "\u{ff02}\"", "＇＇", "\u{301d}\u{301e}", "’’")
      .char_list()
    else panic("it's a pair")
  expect_breaks(
    japanese_rules(),
    "{open}異常です。停止します。{close}と表示されます。|電源を切ります。",
  )
}

test "a bracket pairs with its partner in the other width" {
  expect_breaks(
    japanese_rules(),
    each(
      "ケーブル（別売)を使います。|電源を切ります。|カバー(図3）を外します。",
      "ケーブル（別売です。後述)を使います。|［設定。保存]を押します。",
    ),
  )
  expect_breaks(english_rules(), "Fit it (not now. Later） here. |Go.")
}

test "a quotation may open with a closing curly quote, but an inch sign opens none" {
  expect_breaks(
    japanese_rules(),
    "メッセージ”完了。停止します。”が出ます。|12”モニタを見ます。|8”も使えます。",
  )
  expect_breaks(english_rules(), "If ”Done. Stop.” appears, wait. |Use a 12” arm. |Or an 8” one.")
}

test "a web address doesn't disturb the brackets around it" {
  expect_breaks(english_rules(), "Go (see https://x.org/Arm_(robot). It helps) now. |Stop.")
  expect_breaks(japanese_rules(), "詳細(https://a.jp/)PDF版を見ます。|次に手順1)を行います。")
}

// Single quotes, apostrophes and signs for units

test "an apostrophe after a variable or an inch sign after a fraction isn't a quote" {
  expect_breaks(
    english_rules(),
    each(
      "<code>a</code>'s value is 1. |Stop it. |<code>b</code>'s value is 2.",
      "‘&product;’s arm is hot. Stop it.’ is shown.",
      `The bolt is ½". |Stop it. |The nut is ¾".`,
    ),
  )
}

test "a Japanese sentence can quote a mark in single quotes, or give an angle in minutes" {
  expect_breaks(japanese_rules(), each("文字'?'を入力します。", "角度は30'です。|次は15'です。"))
}

test "a single quote that begins a year or is a unit moves no Japanese break" {
  example = each("発売しました。|'98年に改良しました。", "誤差±30'<br/>|トルク")
  expect_breaks(japanese_rules(), example.replace("'", each("'", "＇", "’")))
}

test "a ’ only counts as ' in Japanese, and where it has no ‘ to close" {
  expect_breaks(english_rules(), each("If ’Hot. |Stop.’ appears, wait.", "The ’?’ |LED is on."))
  expect_breaks(japanese_rules(), each("‘あ'い’う。|え'お。", "‘画面の‘はい’。’|次です。"))
}

// Footnote marks

test "a footnote mark hides no English break" {
  example = `Stop.[1][2] |Wait 5 min.*3 before opening. |"Go.<sup>4</sup>" |Lock it.`
  expect_breaks(english_rules(), example)
  expect split(english_rules(), example.replace("|", "")).breaks[0].offset == 4
}

test "a footnote mark stays with its Japanese sentence" {
  example = "<b>切ります。</b><sup>※1</sup>|「完了。」<sup>※2</sup>と出ます。|<code>run</code>を実行します。※3"
  expect_breaks(japanese_rules(), each(example, "切ります。|※1 カバーは別売です。"))
  expect split(japanese_rules(), example.replace("|", "")).breaks[0].offset == 15
}

test "a comma between two footnote marks hides no break" {
  example = "Stop.<sup>1</sup>,<sup>2</sup> |Go."
  expect_breaks(english_rules(), each(example, "Use bolts, etc.<sup>1</sup>, Type B."))
  expect split(english_rules(), example.replace("|", "")).breaks[0].offset == 4
}

// Screen text

test "screen text is never split, and a mark at its end ends no sentence" {
  language = each(Language.all)
  name = each("uicontrol", "wintitle", "msgph")
  expect_breaks(
    language.rules(),
    "Press <{name}>Save? Yes. No.</{name}> Twice. |<{name}>OK</{name}> shows.",
  )
  expect_breaks(japanese_rules(), "<{name}>保存しますか？</{name}>で止めます。|次です。")
}
