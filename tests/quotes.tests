// A quotation splits alike whichever way its quotes are typed.

import /splitter { Splitter }
import /src/languages { english_rules, japanese_rules }
import ./helpers { segment_starts, texts }

table Quote    | opens: Str   | closes: Str        | is_english: Bool {
  double       | "\"\u{ff02}" | "\"\u{ff02}"       | true
  single       | "'＇"        | "'＇"              | true
  lone_curly   | "'＇’"       | "'＇’"             | false
  double_prime | "\u{301d}"   | "\u{301f}\u{301e}" | true
}

test "a quotation stays whole and in its sentence, in any spelling of its two quotes" {
  (quote, is_japanese) = (each(Quote.all), each(false, true))
  if not is_japanese and not quote.is_english { return }

  splitter = Splitter.new(if is_japanese { japanese_rules() } else { english_rules() })
  for open in quote.opens.chars {
    for close in quote.closes.chars {
      english: List<Text> = [
        "If {open}Hot. Stop.{close} appears, wait.",
        "He said {open}Stop.{close}",
        "The {open}?{close} LED is on.",
      ]
      japanese: List<Text> = [
        "{open}異常です。停止します。{close}と出ます。",
        "画面の{open}？{close}印です。",
        "「はい。」{open}いいえ。{close}・「中止」から選びます。",
        "{open}E101{close}<br/>と出ます。",
      ]
      sentences = if is_japanese { english + japanese } else { english }
      expect texts(splitter.split(sentences.join(" "))) == sentences
    }
  }
}

test "a sentence goes on at a lower-case word after any straight quote" {
  quote = each("\"\u{ff02}'＇’".char_list())
  paragraph = "Use bolts, etc. {quote}as is{quote} here."
  expect segment_starts(Splitter.new(japanese_rules()), paragraph).is_empty()
  expect segment_starts(Splitter.new(english_rules()), paragraph).is_empty() == (quote != '’')
}

// A quote, or what may stand beside one and so decide how it's read.
table Glyph  | plain: Str | other: Str {
  double     | "\""       | "\u{ff02}"
  single     | "'"        | "＇"
  prime      | "\u{301d}" | "\u{301d}"
  end_prime  | "\u{301f}" | "\u{301e}"
  possessive | "®'s"      | "®＇s"
  symbol     | "?'"       | "?＇"
  ending     | "Go.' "    | "Go.＇ "
  kana       | "あ"       | "あ"
  particle   | "と"       | "と"
  word       | "arm"      | "arm"
  number     | "30"       | "30"
  space      | " "        | " "
  period     | ". "       | ". "
  full_stop  | "。"       | "。"
  line_break | "<br/>"    | "<br/>"
  aside      | "（"       | "（"
  end_aside  | "）"       | "）"
}

test "no spelling of a quote changes a break, even where it's stray or an apostrophe" (
  is_japanese: Bool,
  drawn: List<(Glyph, Bool)>,
) {
  splitter = Splitter.new(if is_japanese { japanese_rules() } else { english_rules() })
  expected = segment_starts(splitter, drawn.map(((glyph, _)) => glyph.plain).join(""))
  mixed =
    drawn.map(((glyph, is_plain)) => if is_plain { glyph.plain } else { glyph.other }).join("")
  expect segment_starts(splitter, mixed) == expected
  if is_japanese {
    expect segment_starts(splitter, mixed.replace("＇", "’")) == expected
  }
}
