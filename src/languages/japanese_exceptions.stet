// The exceptions that only Japanese has.

part of languages

// These come after the shared ones, and their order too only decides which is named.
const japanese_exceptions: List<NamedException> = [
  goes_on_after_quotation,
  goes_on_after_parenthesis,
  goes_on_after_question,
  symbol_in_lone_quotes,
  symbol_starts_sentence,
  only_marks_follow,
  abbreviation_before_particle,
]

// Quotations

// Manuals mostly quote messages, as in 「完了しました。」と表示されます。
const goes_on_after_quotation = NamedException {
  name: "sentence goes on after a quotation",
  // With no line break there must be a mark, which may be the caller's, and so not in `marked_end`.
  on_same_line: [
    Place {
      before: either([closing(:quotation), closing(:aside)]),
      after: either([quotation_sequels, middle_dot]),
    },
  ],
  anywhere: [
    // This leaves out a heading such as 【注意】 before a line break.
    Place {
      before: either([closing_quote(), marked_end + closing(:aside)]),
      after: quotation_sequels,
    },
    // A middle dot joins two messages, but after a line such as 「開始」 it's a bullet.
    Place {
      before: marked_end + group_of([closing(:quotation), closing(:aside)]),
      after: middle_dot,
    },
  ],
}

const middle_dot = "[・･]"

// What a sentence may go on with, after something that it quotes.
const quotation_sequels = either([
  `[とがをのにはもでやへか]|って|など|まで|より|だけ|しか[^しも]|なら|ほど|こそ|さえ`,
  `[くぐ]らい|ばかり|または|および|あるいは|又は|及び|\p{Katakana}|画面|表示|等`,
  "[/\u{ff0f}（({single_quotes}]",
  set_of(
    (built_in_pairs + loose_pairs).filter(pair => pair.kind is :quotation).map(pair => pair.open)
  ),
])

// A mark, with any accents and closing brackets after it.
const marked_end =
  any_mark + group_of([`\p{Grapheme_Extend}`, set_of(built_in_pairs.map(pair => pair.close))]) + "*"

// Returns a pattern for a closing bracket of this kind, other than a parenthesis.
fn closing(kind: BracketKind) -> Text {
  pairs = built_in_pairs.filter(pair => pair.kind == kind and not parentheses.has(pair.close))
  set_of(pairs.map(pair => pair.close))
}

// Returns a pattern for a closing quote.
fn closing_quote() -> Text {
  single = "[{single_quotes}]"
  other_quote = closing(:quotation) + not_after(single)

  // After a digit, a single quote is a unit, as in 30', unless it closes one that's open.
  opening_single = group_of(["‘", not_after(`[\w]`) + single])
  apostrophe = `\w` + single + `\w`
  quoted_text = group_of(["[^{single_quotes}]", apostrophe]) + "*"
  closing_single = group_of([not_after(`[\d]`), opening_single + quoted_text]) + single

  either([other_quote, closing_single])
}

// Parentheses and questions

// What these close is often a whole sentence, while the other brackets mostly quote something.
const parentheses: List<Char> = [')', '）', '}', '\u{ff5d}']

const question_or_exclamation = "[！？!?]"

// A Japanese sentence hardly ever begins like this.
const sure_sequels =
  `[がを]|と(い[うっ]|[思言表聞尋感き、]|な[るっり])|って|など|の(場合|よう|とき|表示)`

const goes_on_after_parenthesis = NamedException {
  name: "sentence goes on after a parenthesis",
  anywhere: [Place { before: set_of(parentheses), after: sure_sequels }],
}

const goes_on_after_question = NamedException {
  name: "sentence goes on after a question or an exclamation",
  anywhere: [Place { before: question_or_exclamation, after: sure_sequels }],
}

// Marks that are symbols

// As in ’？’, unless the last curly quote before it opens.
const symbol_in_lone_quotes = NamedException {
  name: quoted_symbol.name,
  anywhere: [
    Place {
      before: "(^|’)[^‘’]*"
        + not_after(`[\w]`)
        + group_of(["’{any_mark}+[{single_quotes}]", "[{straight_single_quotes}]{any_mark}+’"]),
    },
  ],
}

const symbol_starts_sentence = NamedException {
  name: "symbol starts the sentence",
  anywhere: [Place { before: "^{question_or_exclamation}+" }],
}

const only_marks_follow = NamedException {
  name: "only marks follow",
  anywhere: [Place { after: `[.！？!?]+\s*$` }],
}

// Abbreviations

const abbreviation_before_particle = NamedException {
  name: "particle after an abbreviation",
  on_same_line: [Place { before: final_abbreviation, after: "[のはがをにとでもへや]" }],
}
