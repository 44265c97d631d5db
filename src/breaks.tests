import ./rules { Exception, ProtectedItem, Rules }
import ./structure { Stretch }
import ./tags

const sample_rules = Rules {
  marks: [
    BreakMark { mark: '.', needs_space: true },
    BreakMark { mark: '?', needs_space: true },
    BreakMark { mark: '。', needs_space: false },
  ],
  abbreviations: ["fig.", "U. S."],
  exceptions: [
    Exception { name: "number", before: `\bNo\.`, after: `\d` },
    Exception { name: "label", before: `^\d\.`, after: "" },
    Exception { name: "particle", before: "」", after: "と" },
  ],
  brackets: [
    BracketPair { open: '(', close: ')', kind: :aside },
    BracketPair { open: '「', close: '」', kind: :quotation },
    BracketPair { open: '"', close: '"', kind: :quotation },
  ],
  protected_items: [ProtectedItem { name: "code", pattern: `E\. \d|Go\?|\) X|\sY` }],
}

// Shows the text with a | at each break, and the kind of each hold in square brackets.
fn decided(paragraph: Str, language: Rules = sample_rules) -> Text {
  compiled = rules.compile(language)
  markup = tags.Markup.new(paragraph)
  text = reading.read(markup, compiled.elements, Stretch.whole(markup))
  var shown = copy paragraph
  for decision in reverse survey(text, compiled).decide(compiled) {
    shown.insert(
      text.source.offset(text.first_origins[decision.candidate.end]),
      match decision.hold {
        none => "|"
        some(:protected_item(name) | :abbreviation(name) | :exception(name)) => "[{name}]"
        some(:no_space) => "[no space]"
        some(:inside_brackets(pair)) => "[in {pair.open}]"
      },
    )
  }

  shown
}

test "a mark ends a sentence if it has the space that it needs" {
  expect decided("A. B。C.D. ") == "A.| B。|C.[no space]D. "
  expect decided("A.&nbsp;B.&nbsp; C") == "A.[no space]&nbsp;B.|&nbsp; C"
}

test "a run of marks and closing brackets is one ending" {
  expect decided("A... B?.) C(D。)。E") == "A...| B?.)| C(D。)。|E"
  expect decided(`A。"B"。.NET`) == `A。|"B"。|.[no space]NET`
}

test "a break mark keeps its accent, and a picture before the space that it needs" {
  expect decided("A。\u{fe0f}B.<fn/> C。<img/> D") == "A。\u{fe0f}|B.<fn/>| C。|<img/> D"
}

test "nothing is split inside brackets" {
  expect decided("A「B。(C。)D」E。F") == "A「B。[in 「](C。)[in 「]D」E。|F"
}

test "a quotation can end the sentence around it, and an aside only its own" {
  expect decided(`A "B." C (D.) E. (F.) G`) == `A "B."| C (D.)[in (] E.| (F.)| G`
}

test "an abbreviation is a whole word, and holds each of its marks" {
  expect decided("Fig. A fig. B config. U. S. C")
    == "Fig.[fig.] A fig.[fig.] B config.| U.[U. S.] S.[U. S.] C"
}

test "an exception needs both of its patterns" {
  expect decided(`No. 1 No. A "No." 2`) == `No.[number] 1 No.| A "No."[number] 2`
  expect decided("「A。」と「B。」次") == "「A。」[particle]と「B。」|次"
}

test "an exception's ^ is the start of the sentence" {
  expect decided(" 1. A 2. 3. B") == " 1.[label] A 2.| 3.[label] B"
}

test "a protected item holds its own marks, and any break that would cut it" {
  expect decided("E<b>.</b> 1. Go? Go?. A. Y")
    == "E<b>.</b>[code] 1.| Go?[code] Go?[code].| A.[code] Y"
}

test "a protected bracket isn't part of the ending before it" {
  expect decided("A.) X") == "A.[no space]) X"
}

test "a bracket that's an accent or a picture encloses what follows it" {
  (open, spelling) = each(('\u{ff9e}', "\u{ff9e}"), (placeholder, "<img/>"))
  pair = BracketPair { open, close: ')', kind: :aside }
  expect decided("A.{spelling} B) C", Rules { ..sample_rules, brackets: [pair] })
    == "A.{spelling}[in {open}] B) C"
}
