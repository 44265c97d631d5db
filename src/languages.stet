// The built-in rules for technical manuals. A caller can change them before they're compiled.

import ./bracket_pairs {
  BracketKind, BracketPair, built_in_pairs, loose_pairs, single_quotes, straight_single_quotes,
}
import ./rules { BreakMark, Exception, ProtectedItem, Rules }
import ./source { placeholder }

// Returns the built-in rules for English.
export fn english_rules() -> Rules {
  Rules {
    marks: marks(".!?", needs_space: true),
    abbreviations: english_abbreviations,
    exceptions: shared_exceptions(straight_single_quotes),
    same_line_exceptions: shared_same_line_exceptions,
    brackets: built_in_pairs,
    protected_items: shared_protected_items,
    protected_elements,
    line_break_elements: ["br"],
    block_elements,
    note_elements,
    pairs_loosely: true,
    keeps_footnote_marks: true,
    splits_at_line_breaks: true,
  }
}

// Returns the built-in rules for Japanese, which also split the English sentences among it.
export fn japanese_rules() -> Rules {
  Rules {
    marks: marks("。｡．！？!?", needs_space: false) + marks(".", needs_space: true),
    abbreviations: english_abbreviations + japanese_abbreviations,
    exceptions: shared_exceptions(single_quotes) + japanese_exceptions,
    same_line_exceptions: shared_same_line_exceptions + japanese_same_line_exceptions,
    brackets: built_in_pairs,
    protected_items: shared_protected_items + japanese_protected_items,
    protected_elements,
    line_break_elements: ["br"],
    block_elements,
    note_elements,
    pairs_loosely: true,
    straightens_single_quotes: true,
    keeps_footnote_marks: true,
    splits_at_line_breaks: true,
  }
}

fn marks(chars: Str, needs_space: Bool) -> List<BreakMark> {
  chars.char_list().map(mark => BreakMark { mark, needs_space })
}

// Returns a pattern for any one of these punctuation marks.
fn set_of(chars: [Char]) -> Text { "[" + chars.map(char => "\\{char}").join("") + "]" }

const any_mark = `[.!?。｡．！？]`

// Returns a pattern for the pair with only marks in it. A straight quote after a word is closing.
fn quoted_marks(pair: BracketPair) -> Text {
  start = if pair.open == pair.close { `(^|\W)` } else { "" }
  "{start}\\{pair.open}{any_mark}+\\{pair.close}"
}

// Returns a pattern for any of the words and its period, in ASCII or in full width.
fn abbreviated(words: Str) -> Text {
  wide = words.char_list().map(char => "{in_full_width(char)}").join("")
  "\\b({words}|{wide})[.．]"
}

// Returns a pattern for any of the lower-case words and its period, with each character in any
// width or case. The word may be straight after a number, as in "5in.".
fn abbreviated_in_any_form(words: Str) -> Text {
  parts = words.char_list().map(char => {
    capital = char.upper_ascii()
    if char == '|' {
      "|"
    } else {
      "[{char}{capital}{in_full_width(char)}{in_full_width(capital)}]"
    }
  })

  "(\\b|\\d)({parts.join("")})[.．]"
}

// Only letters are changed, so a pattern keeps its meaning.
fn in_full_width(char: Char) -> Char {
  if char is not 'a'..='z' | 'A'..='Z' { return char }
  Char.of(u32(Int(char) + Int('ａ') - Int('a'))) else panic("each letter has a full-width form")
}

// These hardly ever end a sentence. Those that often do, such as "etc." and "min.", are left to
// the exceptions, which look at what follows.
const english_abbreviations: List<Text> = [
  "approx.", "cf.", "e.g.", "excl.", "fig.", "figs.", "FIG.", "i.e.", "incl.", "viz.", "vs.",
  "Dr.", "Mr.", "Mrs.", "Ms.", "Prof.", "U.S.",
]

const japanese_abbreviations: List<Text> = [
  "No.", "No．", "Ｎｏ．", "Ver.", "Ver．", "Ｖｅｒ．", "Fig．", "Ｆｉｇ．",
]

// From HTML and DITA. A superscript is here so that it's read as one footnote mark. The last three
// quote a screen, whose marks aren't the sentence's.
const protected_elements: List<Text> = [
  "code", "kbd", "samp", "sup", "codeph", "filepath", "uicontrol", "wintitle", "msgph",
]

const block_elements: List<Text> = [
  "p", "div", "section", "title", "h1", "h2", "h3", "h4", "h5", "h6", "note",
  "ul", "ol", "li", "dl", "dlentry", "dt", "dd", "steps", "step", "cmd", "info",
  "table", "tgroup", "colspec", "thead", "tbody", "tr", "row", "td", "th", "entry",
  "index-sort-as",
]

const note_elements: List<Text> = ["fn", "indexterm"]

// Unlike "min.", these hardly ever end a sentence before markup.
const reference_words =
  `pp?|[Cc]h|[Cc]hap|Sec|[Vv]ol|[Vv]er|Rev|[Rr]ef|[Ee]q|[Tt]el|[Ee]xt|ERR|Err|ALM|[Nn]os?|NO`

const limit_words = `[Mm]ax|MAX|[Mm]in|MIN`

// What a number may start with.
const sign = "[-+±#φ－\u{2212}＋Φ]"

// Any spaces, anchors, pictures or invisible Chars.
const padding = `[\s` + "{placeholder}\u{200b}\u{feff}]*"

const optional_bullet = "([•・]{padding})?"

// The start of a sentence or a line, with all that may stand there before a list number.
const line_start = `(^|\n)` + padding + optional_bullet

// This leaves out a name such as iPendant, and a list's "b.", "b)" or "ii.", which can start a
// sentence. So it's a longer word that isn't a Roman numeral, or else it's told by what follows.
const lower_case_word =
  `([ivx]+\p{Ll}(?<![ivx])|\p{Ll}(?<![ivx])\p{Ll})\p{Ll}*\b|` + `(\p{Ll}|[ivx]+)([^\w.)]|\.\w|$)`

// `quotes` has what may count as ' in the language.
fn shared_exceptions(quotes: Str) -> List<Exception> {
  [
    Exception {
      name: "list number",
      before: line_start + `(\d+([.．]\d+)*|[a-zA-Zａ-ｚＡ-Ｚ]|[ivx]+|[IVX]+)[.．]`,
      after: "",
    },
    // A list can begin after a colon. This leaves out a ratio, such as "100:1." or "100 : 1.".
    Exception {
      name: "list number",
      before: `((^|[^\d\s])\s*[:：]|\d[:：]\s)\s*`
        + "{optional_bullet}[1１]\\.|[:：]\\s*{optional_bullet}[1１]．",
      after: "",
    },
    Exception {
      name: "abbreviation before a number",
      before: abbreviated(reference_words + `|rev|[Dd]ia|[Tt]yp`),
      after: sign + `?\d`,
    },
    // This leaves out a list number, such as "2." or "2)". With nothing after it, "2.5." is a
    // value.
    Exception {
      name: "abbreviation before a number",
      before: abbreviated(limit_words),
      after: sign + `\d|\d+([.．]\d+)*([^\d.．)）]|$)|\d+[.．]\d+[.．]\s*$`,
    },
    // Its number is a cross reference, a variable or a piece of code.
    Exception {
      name: "abbreviation before a reference",
      before: abbreviated(reference_words),
      after: "{placeholder}",
    },
    Exception {
      name: "month before a date",
      before: `\b(Jan|Feb|Mar|Apr|Jun|Jul|Aug|Sept?|Oct|Nov|Dec)\.`,
      after: `\d`,
    },
    Exception { name: "company name", before: `\bCo\.`, after: `(Ltd|Inc)\b` },
    Exception {
      name: "lower-case word follows",
      before: `[.!?]`,
      after: "[(\\[\"\u{ff02}“‘{quotes}]?({lower_case_word})",
    },
    Exception {
      name: "bracket after an abbreviation",
      before: `\b(etc|Inc|Ltd|Corp|sec|in)\.`,
      after: `\(`,
    },
    // This leaves out a list number, such as "(2)" or "(b)". "(mm)" is a lower-case word.
    Exception {
      name: "bracket after an abbreviation",
      before: `\b(max|min)\.`,
      after: `\(($|[^\d\p{Ll}]|\d[\d.．]*([^\d.．)）]|$)|\p{Ll}+([^\p{Ll})）]|$))`,
    },
    Exception { name: "punctuation follows", before: "", after: `[,;:、，]|\.(\s|$)` },
    // The next word has a digit in it, as in "No. A05B-1234". That also holds an answer's "No.".
    Exception {
      name: "part or serial number",
      before: `\b([Nn]os?|NO)\.`,
      after: `[-A-Za-z]*[0-9]`,
    },
    // As in: The "!" LED is on.
    Exception {
      name: "quoted symbol",
      before: (built_in_pairs + loose_pairs).map(pair => quoted_marks(pair)).join("|"),
      after: "",
    },
  ]
}

// These often end a sentence, so it only goes on before what can't start one.
const final_abbreviation = abbreviated_in_any_form("etc|inc|ltd|corp|max|min|sec|in")

const shared_same_line_exceptions: List<Exception> = [
  // On the same line, what looks like a list number is a value, as in "Use max. 2."
  Exception { name: "abbreviation before a number", before: abbreviated(limit_words), after: `\d` },
  Exception { name: "bracket after an abbreviation", before: `\b(max|min)\.`, after: `\(` },
  Exception {
    name: "sign after an abbreviation",
    before: final_abbreviation,
    after: "×|[/\u{2013}]\\s",
  },
]

// What these close is often a whole sentence, while the other brackets mostly quote something.
const parentheses: List<Char> = [')', '）', '}', '\u{ff5d}']

// A Japanese sentence hardly ever begins like this.
const sure_sequels =
  `[がを]|と(い[うっ]|[思言表聞尋感き、]|な[るっり])|って|など|の(場合|よう|とき|表示)`

// Returns a pattern for a closing bracket of this kind, other than a parenthesis.
fn closing(kind: BracketKind) -> Text {
  pairs = built_in_pairs.filter(pair => pair.kind == kind and not parentheses.has(pair.close))
  set_of(pairs.map(pair => pair.close))
}

// Returns a pattern for a closing quote. After a digit, a single one that nothing opened is a unit,
// as in 30'.
fn closing_quote() -> Text {
  single = "[{single_quotes}]"
  inside = "([^{single_quotes}]|\\w{single}\\w)*"
  "{closing(:quotation)}(?<!{single})|((?<![\\d])|(‘|(?<![\\w]){single}){inside}){single}"
}

// A mark, with any accents and closing brackets after it.
const marked_end =
  any_mark + `(\p{Grapheme_Extend}|` + set_of(built_in_pairs.map(pair => pair.close)) + ")*"

// What a sentence may go on with, after something that it quotes.
const quotation_sequels =
  `[とがをのにはもでやへか]|って|など|まで|より|だけ|しか[^しも]|なら|ほど|こそ|さえ|`
    + `[くぐ]らい|ばかり|または|および|あるいは|又は|及び|\p{Katakana}|画面|表示|等|`
    + "[/\u{ff0f}（({single_quotes}]|"
    + set_of(
      (built_in_pairs + loose_pairs).filter(pair => pair.kind is :quotation).map(pair => pair.open)
    )

const japanese_exceptions: List<Exception> = [
  // Manuals mostly quote messages, as in 「完了しました。」と表示されます。 This leaves out a
  // heading such as 【注意】 before a line break.
  Exception {
    name: "sentence goes on after a quotation",
    before: "{closing_quote()}|{marked_end}{closing(:aside)}",
    after: quotation_sequels,
  },
  // A middle dot joins two messages, but after a line such as 「開始」 it's a bullet.
  Exception {
    name: "sentence goes on after a quotation",
    before: "{marked_end}({closing(:quotation)}|{closing(:aside)})",
    after: "[・･]",
  },
  Exception {
    name: "sentence goes on after a parenthesis",
    before: set_of(parentheses),
    after: sure_sequels,
  },
  Exception {
    name: "sentence goes on after a question or an exclamation",
    before: `[！？!?]`,
    after: sure_sequels,
  },
  // As in ’？’, unless the last curly quote before it opens.
  Exception {
    name: "quoted symbol",
    before: "(^|’)[^‘’]*(?<![\\w])(’{any_mark}+['＇’]|['＇]{any_mark}+’)",
    after: "",
  },
  Exception { name: "symbol starts the sentence", before: `^[！？!?]+`, after: "" },
  Exception { name: "only marks follow", before: "", after: `[.！？!?]+\s*$` },
]

const japanese_same_line_exceptions: List<Exception> = [
  // With no line break there must be a mark, which may be the caller's, and so not in `marked_end`.
  Exception {
    name: "sentence goes on after a quotation",
    before: "{closing(:quotation)}|{closing(:aside)}",
    after: "{quotation_sequels}|[・･]",
  },
  Exception {
    name: "particle after an abbreviation",
    before: final_abbreviation,
    after: "[のはがをにとでもへや]",
  },
]

// An address has brackets only in pairs, so it never takes the partner of one outside it. It can't
// end with other punctuation, which is the sentence's.
fn web_address() -> Text {
  plain = `[!#-'*-;=?-Z\\^-z|~]`
  paired = ["()", "[]", "\{}"].map(pair => "\\{pair[..1]}{plain}*\\{pair[1..]}").join("|")
  "https?://({plain}|{paired})*([A-Za-z0-9/=_#]|{paired})"
}

const shared_protected_items: List<ProtectedItem> = [
  ProtectedItem {
    name: "error code",
    pattern: `\b([A-ZＡ-Ｚ]+[-－.．]?|(ERR|Err|ALM)\.\s)\d+([.．]\d+)*`,
  },
  ProtectedItem { name: "web address", pattern: web_address() },
]

// A whole run of marks, since a break could otherwise fall before its last one. A run that starts
// with a question mark after か ends a question, so that's left out.
const symbol_run = `(?<![！？!?])((?<![か])[？?]|[！!])[！？!?]*`

// English needs none of these, since its marks only count before a space.
const japanese_protected_items: List<ProtectedItem> = [
  ProtectedItem { name: "decimal number", pattern: `\d．\d` },
  ProtectedItem { name: "file name", pattern: `\w．[a-zａ-ｚ]|[Ａ-Ｚ０-９]．[Ａ-Ｚ]` },
  ProtectedItem { name: "path", pattern: `\.\.?[/\\]` },
  ProtectedItem { name: "symbol's name", pattern: symbol_run + "(マーク|ボタン|アイコン|キー)" },
  // It's = after an exclamation mark, or a letter after a mark in ASCII.
  ProtectedItem { name: "operator", pattern: symbol_run + `((?<![？?])[=＝]|(?<![！？])[A-Za-z])` },
]
