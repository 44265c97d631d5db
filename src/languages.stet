// The built-in rules for technical manuals. A caller can change them before they're compiled.

import ./bracket_pairs {
  BracketKind, BracketPair, built_in_pairs, loose_pairs, single_quotes, straight_single_quotes,
}
import ./rules { BreakMark, Exception, ProtectedItem, Rules }
import ./source { placeholder }

part languages/shared_exceptions, languages/japanese_exceptions, languages/protected_items
part languages/pattern_builders

// Returns the built-in rules for English.
export fn english_rules() -> Rules {
  Rules {
    ..shared_rules(shared_exceptions(straight_single_quotes)),
    marks: marks(english_marks, needs_space: true),
    abbreviations: english_abbreviations,
    protected_items: shared_protected_items,
  }
}

// Returns the built-in rules for Japanese, which also split the English sentences among it.
export fn japanese_rules() -> Rules {
  Rules {
    ..shared_rules(shared_exceptions(single_quotes) + japanese_exceptions),
    marks: marks(japanese_marks + "!?", needs_space: false) + marks(".", needs_space: true),
    abbreviations: english_abbreviations + japanese_abbreviations,
    protected_items: shared_protected_items + japanese_protected_items,
    straightens_single_quotes: true,
  }
}

// Returns what both languages have, along with these exceptions.
fn shared_rules(exceptions: [NamedException]) -> Rules {
  Rules {
    exceptions: exceptions.flat_map(each => each.at(each.anywhere)),
    same_line_exceptions: exceptions.flat_map(each => each.at(each.on_same_line)),
    brackets: built_in_pairs,
    protected_elements,
    line_break_elements: ["br"],
    block_elements,
    note_elements,
    pairs_loosely: true,
    keeps_footnote_marks: true,
    splits_at_line_breaks: true,
  }
}

// A built-in exception with all the places where it applies, which `Rules` has in two lists.
data NamedException { name: Text, anywhere: List<Place> = [], on_same_line: List<Place> = [] }

// The two patterns of an `Exception`. One that's left out always matches.
data Place { before: Text = "", after: Text = "" }

fn NamedException.at(self, places: [Place]) -> List<Exception> {
  places.map(place => Exception { name: @name, before: place.before, after: place.after })
}

const english_marks = ".!?"
const japanese_marks = "。｡．！？"

// A pattern for a break mark of either language.
const any_mark = "[{english_marks}{japanese_marks}]"

fn marks(chars: Str, needs_space: Bool) -> List<BreakMark> {
  chars.char_list().map(mark => BreakMark { mark, needs_space })
}

// These hardly ever end a sentence. Those that often do, such as "etc." and "min.", are left to
// the exceptions, which look at what follows.
const english_abbreviations: List<Text> = [
  "approx.", "cf.", "e.g.", "excl.", "fig.", "figs.", "FIG.", "i.e.", "incl.", "viz.", "vs.",
  "Dr.", "Mr.", "Mrs.", "Ms.", "Prof.", "U.S.",
]

const japanese_abbreviations: List<Text> = [
  "No.", "No．", "Ｎｏ．", "Ver.", "Ver．", "Ｖｅｒ．", "Fig．", "Ｆｉｇ．",
]

// From HTML and DITA. A superscript is here so that it's read as one footnote mark. The last three
// quote a screen, whose marks aren't the sentence's.
const protected_elements: List<Text> = [
  "code", "kbd", "samp", "sup", "codeph", "filepath", "uicontrol", "wintitle", "msgph",
]

const block_elements: List<Text> = [
  "p", "div", "section", "title", "h1", "h2", "h3", "h4", "h5", "h6", "note",
  "ul", "ol", "li", "dl", "dlentry", "dt", "dd", "steps", "step", "cmd", "info",
  "table", "tgroup", "colspec", "thead", "tbody", "tr", "row", "td", "th", "entry",
  "index-sort-as",
]

const note_elements: List<Text> = ["fn", "indexterm"]
