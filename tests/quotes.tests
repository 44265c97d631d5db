// A quotation splits alike whichever way its quotes are typed.

import /splitter { Splitter }
import /src/bracket_pairs { BracketPair }
import /src/languages { english_rules, japanese_rules }
import /src/rules { BreakMark, Rules }
import ./helpers { Language, expect_breaks, explained, segment_starts, split, texts }

table Quote    | opens: Str   | closes: Str        | languages: List<Language> {
  double       | "\"\u{ff02}" | "\"\u{ff02}"       | [:english, :japanese]
  single       | "'＇"        | "'＇"              | [:english, :japanese]
  lone_curly   | "'＇’"       | "'＇’"             | [:japanese]
  double_prime | "\u{301d}"   | "\u{301f}\u{301e}" | [:english, :japanese]
}

test "a quotation stays whole and in its sentence, in any spelling of its two quotes" {
  quote = each(Quote.all)
  language = each(quote.languages)
  splitter = Splitter.new(language.rules())
  for open in quote.opens.chars {
    for close in quote.closes.chars {
      english: List<Text> = [
        "If {open}Hot. Stop.{close} appears, wait.",
        "He said {open}Stop.{close}",
        "The {open}?{close} LED is on.",
      ]
      japanese: List<Text> = [
        "{open}異常です。停止します。{close}と出ます。",
        "画面の{open}？{close}印です。",
        "「はい。」{open}いいえ。{close}・「中止」から選びます。",
        "{open}E101{close}<br/>と出ます。",
      ]
      sentences = if language is :japanese { english + japanese } else { english }
      expect texts(splitter.split(sentences.join(" "))) == sentences
    }
  }
}

test "a sentence goes on at a lower-case word after any straight quote" {
  quote = each("\"\u{ff02}'＇’".char_list())
  paragraph = "Use bolts, etc. {quote}as is{quote} here."
  expect segment_starts(Splitter.new(japanese_rules()), paragraph).is_empty()
  expect segment_starts(Splitter.new(english_rules()), paragraph).is_empty() == (quote != '’')
}

// A quote, or what may stand beside one and so decide how it's read.
table Glyph  | plain: Str | other: Str {
  double     | "\""       | "\u{ff02}"
  single     | "'"        | "＇"
  prime      | "\u{301d}" | "\u{301d}"
  end_prime  | "\u{301f}" | "\u{301e}"
  possessive | "®'s"      | "®＇s"
  symbol     | "?'"       | "?＇"
  ending     | "Go.' "    | "Go.＇ "
  kana       | "あ"       | "あ"
  particle   | "と"       | "と"
  word       | "arm"      | "arm"
  number     | "30"       | "30"
  space      | " "        | " "
  period     | ". "       | ". "
  full_stop  | "。"       | "。"
  line_break | "<br/>"    | "<br/>"
  aside      | "（"       | "（"
  end_aside  | "）"       | "）"
}

test "no spelling of a quote changes a break, even where it's stray or an apostrophe" (
  language: Language,
  drawn: List<(Glyph, Bool)>,
) {
  splitter = Splitter.new(language.rules())
  expected = segment_starts(splitter, drawn.map(((glyph, _)) => glyph.plain).join(""))
  mixed =
    drawn.map(((glyph, is_plain)) => if is_plain { glyph.plain } else { glyph.other }).join("")
  expect segment_starts(splitter, mixed) == expected
  if language is :japanese {
    expect segment_starts(splitter, mixed.replace("＇", "’")) == expected
  }
}

test "the switch for single quotes decides whether ’ pairs with ’, in either language" {
  english = Rules { ..english_rules(), straightens_single_quotes: true }
  found = split(english, "If ’Hot. Stop.’ appears, wait.")
  expect found.segments.size == 1 and explained(found)[0] == (9, `no break: "." is inside ’…’`)

  japanese = Rules { ..japanese_rules(), straightens_single_quotes: false }
  expect_breaks(japanese, "’異常です。|停止します。’と出ます。")
}

test "a double prime only pairs with the closing forms that are listed, and with no other bracket" {
  pair = BracketPair { open: '\u{301d}', close: '\u{301e}', kind: :quotation }
  own = Rules { marks: [BreakMark { mark: '。', needs_space: false }], brackets: [pair] }
  found = split(own, "\u{301d}あ。い\u{301e}う")
  expect found.segments.size == 1
  expect explained(found) == [(6, "no break: \"。\" is inside \u{301d}…\u{301e}")]
  expect_breaks(own, "\u{301d}あ。|い\u{301f}う")

  var rules = japanese_rules()
  rules.brackets.push(BracketPair { ..pair, close: '≫' })
  refusal = {
    _ = Splitter.new(rules)
    "none"
  } catch e {
    "{e}"
  }

  expect refusal == "\u{301d} is given two different meanings"
}
