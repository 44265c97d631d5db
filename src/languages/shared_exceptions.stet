// The exceptions that both languages have.

part of languages

// If several apply, the first is named, and one that applies anywhere comes before any that's only
// for the same line. `quotes` has what may count as ' in the language.
fn shared_exceptions(quotes: Str) -> List<NamedException> {
  [
    list_number,
    abbreviation_before_number,
    min_or_max_before_number,
    abbreviation_before_reference,
    month_before_date,
    company_name,
    lower_case_word_follows(quotes),
    abbreviation_before_bracket,
    min_or_max_before_bracket,
    punctuation_follows,
    part_or_serial_number,
    quoted_symbol,
    abbreviation_before_sign,
  ]
}

// List numbers

// As in 2, 2.5 or 3.1.4.
const dotted_digits = `\d+([.．]\d+)*`

const small_roman_numeral = "[ivx]+"

// Any spaces, anchors, pictures or invisible Chars.
const padding = `[\s` + "{placeholder}\u{200b}\u{feff}]*"

const optional_bullet = "([•・]{padding})?"

// The start of a sentence or a line, with all that may stand there before a list number.
const line_start = `(^|\n)` + padding + optional_bullet

// This leaves out the colon of a ratio, such as "100:1." or "100 : 1.".
const colon_before_list = group_of([`(^|[^\d\s])\s*[:：]`, `\d[:：]\s`])

const list_number = NamedException {
  name: "list number",
  anywhere: [
    Place {
      before: line_start
        + group_of([dotted_digits, "[a-zA-Zａ-ｚＡ-Ｚ]", small_roman_numeral, "[IVX]+"])
        + "[.．]",
    },
    // A list can begin after a colon.
    Place {
      before: either([
        colon_before_list + `\s*` + optional_bullet + `[1１]\.`,
        `[:：]\s*` + optional_bullet + "[1１]．",
      ]),
    },
  ],
}

// Abbreviations that a number follows

// Unlike "min.", these hardly ever end a sentence before markup.
const reference_words =
  `pp?|[Cc]h|[Cc]hap|Sec|[Vv]ol|[Vv]er|Rev|[Rr]ef|[Ee]q|[Tt]el|[Ee]xt|ERR|Err|ALM|[Nn]os?|NO`

// What a number may start with.
const sign = "[-+±#φ－\u{2212}＋Φ]"

const abbreviation_before_number = NamedException {
  name: "abbreviation before a number",
  anywhere: [
    Place { before: abbreviated(reference_words + `|rev|[Dd]ia|[Tt]yp`), after: sign + `?\d` },
  ],
}

// Its number is a cross reference, a variable or a piece of code.
const abbreviation_before_reference = NamedException {
  name: "abbreviation before a reference",
  anywhere: [Place { before: abbreviated(reference_words), after: "{placeholder}" }],
}

const month_before_date = NamedException {
  name: "month before a date",
  anywhere: [Place { before: `\b(Jan|Feb|Mar|Apr|Jun|Jul|Aug|Sept?|Oct|Nov|Dec)\.`, after: `\d` }],
}

// The next word has a digit in it, as in "No. A05B-1234". That also holds an answer's "No.".
const part_or_serial_number = NamedException {
  name: "part or serial number",
  anywhere: [Place { before: `\b([Nn]os?|NO)\.`, after: `[-A-Za-z]*[0-9]` }],
}

// "min." and "max."
//
// On the same line, they go on before any number or parenthesis, as in "Use max. 2.". They often
// end a step too, so they don't go on before the next line's list number.

const min_or_max = abbreviated(`[Mm]ax|MAX|[Mm]in|MIN`)
const plain_min_or_max = `\b(max|min)\.`

// What follows the last digit of a value, or the last letter of a unit. A list number has a closing
// parenthesis there, or a period after its digits.
const end_of_value = group_of([`[^\d.．)）]`, "$"])
const end_of_unit = group_of([`[^\p{Ll})）]`, "$"])

const min_or_max_before_number = NamedException {
  name: abbreviation_before_number.name,
  on_same_line: [Place { before: min_or_max, after: `\d` }],
  anywhere: [
    Place {
      before: min_or_max,
      after: either([
        sign + `\d`,                   // As in "-2.".
        dotted_digits + end_of_value,  // As in "2.5 mm", but not "2." or "2)".
        `\d+[.．]\d+[.．]\s*$`,        // As in "2.5." with nothing after it.
      ]),
    },
  ],
}

const min_or_max_before_bracket = NamedException {
  name: abbreviation_before_bracket.name,
  on_same_line: [Place { before: plain_min_or_max, after: `\(` }],
  anywhere: [
    Place {
      before: plain_min_or_max,
      after: `\(` + group_of([
        "$",
        `[^\d\p{Ll}]`,                // As in "(V)".
        `\d[\d.．]*` + end_of_value,  // As in "(76 mm)", but not "(2)".
        `\p{Ll}+` + end_of_unit,      // As in "(mA)", but not "(b)". "(mm)" is a lower-case word.
      ]),
    },
  ],
}

// Other abbreviations that can end a sentence

const company_name = NamedException {
  name: "company name",
  anywhere: [Place { before: `\bCo\.`, after: `(Ltd|Inc)\b` }],
}

const abbreviation_before_bracket = NamedException {
  name: "bracket after an abbreviation",
  anywhere: [Place { before: `\b(etc|Inc|Ltd|Corp|sec|in)\.`, after: `\(` }],
}

// These often end a sentence, so it only goes on before what can't start one.
const final_abbreviation = abbreviated_in_any_form("etc|inc|ltd|corp|max|min|sec|in")

const abbreviation_before_sign = NamedException {
  name: "sign after an abbreviation",
  on_same_line: [Place { before: final_abbreviation, after: "×|[/\u{2013}]\\s" }],
}

// What can't start a sentence

fn lower_case_word_follows(quotes: Str) -> NamedException {
  opening_bracket = "[(\\[\"\u{ff02}“‘{quotes}]"
  NamedException {
    name: "lower-case word follows",
    anywhere: [
      Place { before: "[{english_marks}]", after: "{opening_bracket}?{lower_case_word()}" },
    ],
  }
}

// Returns a pattern for a word in lower case. It leaves out a name such as iPendant, and a list's
// "b.", "b)" or "ii.", which can start a sentence.
fn lower_case_word() -> Text {
  letter = `\p{Ll}`
  other_letter = letter + not_after("[ivx]")

  // It has two letters or more, and one of them is in no Roman numeral, as in "via" or "and".
  ordinary_start = group_of([small_roman_numeral + other_letter, other_letter + letter])
  ordinary_word = ordinary_start + letter + `*\b`

  // It could number a list, but has no ) or final period after it, as in "a bolt" or "x.cfg".
  end_of_word = group_of([`[^\w.)]`, `\.\w`, "$"])
  short_word = group_of([letter, small_roman_numeral]) + end_of_word

  group_of([ordinary_word, short_word])
}

const punctuation_follows = NamedException {
  name: "punctuation follows",
  anywhere: [Place { after: `[,;:、，]|\.(\s|$)` }],
}

// Marks that are symbols

// The mark is alone in brackets, as in: The "!" LED is on.
const quoted_symbol = NamedException {
  name: "quoted symbol",
  anywhere: [
    Place { before: either((built_in_pairs + loose_pairs).map(pair => quoted_marks(pair))) },
  ],
}

// Returns a pattern for the pair with only marks in it. A straight quote after a word is closing.
fn quoted_marks(pair: BracketPair) -> Text {
  start = if pair.open == pair.close { `(^|\W)` } else { "" }
  "{start}\\{pair.open}{any_mark}+\\{pair.close}"
}
