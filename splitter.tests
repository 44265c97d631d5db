import ./src/bracket_pairs { BracketPair }
import ./src/rules { BreakMark, Exception, ProtectedItem }
import ./tests/helpers { explained, split, texts }

const sample_rules = Rules {
  marks: [BreakMark { mark: '.', needs_space: true }, BreakMark { mark: '。', needs_space: false }],
  abbreviations: ["Fig."],
  exceptions: [Exception { name: "particle", before: "」", after: "と" }],
  brackets: [BracketPair { open: '「', close: '」', kind: :quotation }],
  protected_items: [ProtectedItem { name: "error code", pattern: `E\. \d` }],
  protected_elements: ["Code"],
  line_break_elements: ["br"],
}

test "formatting that spans sentences is closed and reopened" {
  expect texts(split(sample_rules, `<a href="a. b">One. <b>Two。三。</b></a>`)) == [
    `<a href="a. b">One.</a>`,
    `<a href="a. b"><b>Two。</b></a>`,
    `<a href="a. b"><b>三。</b></a>`,
  ]
}

test "a sentence is the same segment wherever it stands" {
  expect texts(split(sample_rules, "\u{3000}A.  A.\r\nA.<br/>A. <br>")) == ["A.", "A.", "A.", "A."]
  expect texts(split(sample_rules, "<b>A. A.</b> <b>A.</b>"))
    == ["<b>A.</b>", "<b>A.</b>", "<b>A.</b>"]
}

test "a space stays in a segment rather than leave empty formatting in another" {
  expect texts(split(sample_rules, "<b>A. </b> B.<i> C. </i> "))
    == ["<b>A. </b>", "B.", "<i> C. </i>"]
}

test "a paragraph with no sentence is one segment" {
  expect texts(split(sample_rules, each("", " \n"))) == [""]
  expect texts(split(sample_rules, "<!-- A. B -->")) == ["<!-- A. B -->"]
}

test "a protected element isn't split" {
  expect texts(split(sample_rules, "Run <code>a. b。c</code>. Done."))
    == ["Run <code>a. b。c</code>.", "Done."]
}

test "a tag with no partner is neither closed nor reopened" {
  expect texts(split(sample_rules, "<b>A<u>. B.</i> C.</b>"))
    == ["<b>A<u>.</b>", "<b>B.</i></b>", "<b>C.</b>"]
}

test "each break and each held mark is explained" {
  found = split(sample_rules, "Fig. 1.5 E. 2. 「あ。い。」と「う。」え。お")
  expect explained(found) == [
    (13, `break: "." is a break mark, and a space follows`),
    (42, `break: "。" at the end of 「…」 is a break mark`),
    (51, `break: "。" is a break mark`),
    (3, `no break: "." is in the abbreviation "Fig."`),
    (6, `no break: "." has no ordinary space after it`),
    (10, `no break: "." is in the protected item "error code"`),
    (21, `no break: "。" is inside 「…」`),
    (27, `no break: "。" meets the exception "particle"`),
  ]
}

test "a character stays whole, whichever of its parts a caller makes a break mark" {
  parts = each(
    "か\u{3099}",
    "ｶﾞ",
    "e\u{301}\u{323}",
    "\u{1112}\u{1161}\u{11ab}",
    "\u{1f1ef}\u{1f1f5}",
    "\u{1f469}\u{1f3fd}\u{200d}\u{1f527}",
    "葛\u{e0100}",
    "1\u{fe0f}\u{20e3}",
    "\u{600}1",
  ).char_list()
  spellings = [
    parts.map(char => "{char}").join(""),
    parts.map(char => "&#{Int(char)};").join(""),
    parts.map(char => "<b>{char}</b>").join("<!--c-->"),
  ]

  for mark in parts {
    splitter = Splitter.new(Rules { marks: [BreakMark { mark, needs_space: false }] })
    for spelling in spellings {
      expect texts(splitter.split("x{spelling}y")) == ["x{spelling}", "y"]
    }
  }
}

test "the bytes of an entity or a tag are never break marks" {
  spelling = each("&amp;", "&#59a;", "&#x3002;", "&my.name;", `<a b=";"/>`, "<!--;-->", "<?a.b?>")
  marks = "#;./>-?".char_list().map(mark => BreakMark { mark, needs_space: false })
  expect Splitter.new(Rules { marks }).split("x{spelling}y").segments.size == 1
}

test "the spaces around a paragraph are set aside, even if a protected item matches them" {
  language = Rules {
    ..sample_rules,
    protected_items: [ProtectedItem { name: "gap", pattern: ` A\. ` }],
  }

  parts = Splitter.new(language).split(" A. A. ").segments
  expect parts.map(part => [part.space_before, part.source, part.space_after])
    == [[" ", "A. A.", " "]]
}

test "a line break's name is matched whatever its case" {
  language = Rules { ..sample_rules, line_break_elements: ["Lb"] }
  expect texts(split(language, "A.<lB/>B.")) == ["A.", "B."]
}

test "a link whose unquoted address ends in a slash is closed and reopened" {
  expect texts(split(sample_rules, "<a href=/docs/>One. Two.</a>"))
    == ["<a href=/docs/>One.</a>", "<a href=/docs/>Two.</a>"]
}

test "an element with a full-width underscore in its name is closed and reopened" {
  expect texts(split(sample_rules, "<注意＿１>一。二。</注意＿１>"))
    == ["<注意＿１>一。</注意＿１>", "<注意＿１>二。</注意＿１>"]
}
