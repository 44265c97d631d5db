// Says which brackets pair with which. brackets.stet uses this to find the pairs in a text.

import ./nesting { Nesting }

pub type BracketKind =
  // A mark just inside its end can end the sentence around it, as in: He said "Stop." It did.
  | quotation
  // A mark just inside its end only ends a sentence that began with the bracket.
  | aside

// Nothing is split between a matched pair. The two may be the same character.
pub data BracketPair { open: Char, close: Char, kind: BracketKind }

fn quotation(open: Char, close: Char) -> BracketPair {
  BracketPair { open, close, kind: :quotation }
}

fn aside(open: Char, close: Char) -> BracketPair { BracketPair { open, close, kind: :aside } }

// English manuals name Japanese screens and buttons, so both languages have all of these.
pub const built_in_pairs: List<BracketPair> = [
  quotation('"', '"'),
  quotation('\u{ff02}', '\u{ff02}'),
  quotation('\'', '\''),
  quotation('＇', '＇'),
  quotation('“', '”'),
  quotation('‘', '’'),
  quotation('「', '」'),
  quotation('『', '』'),
  quotation('｢', '｣'),
  quotation('\u{301d}', '\u{301f}'),
  quotation('\u{301d}', '\u{301e}'),
  aside('(', ')'),
  aside('[', ']'),
  aside('{', '}'),
  aside('（', '）'),
  aside('［', '］'),
  aside('\u{ff5b}', '\u{ff5d}'),
  aside('【', '】'),
  aside('〔', '〕'),
  aside('〈', '〉'),
  aside('《', '》'),
]

// Returns the usual form of an opening bracket that comes in two widths.
table usual_width(open: Char) -> Char {
  '\u{ff02}' => '"'
  '＇'       => '\''
  '｢'        => '「'
  '（'       => '('
  '［'       => '['
  '\u{ff5b}' => '{'
  else       => open
}

// Returns the usual form of a closing bracket. Only the double prime has two, so it's the one
// bracket that may be listed in two pairs.
table usual_close(open: Char, close: Char) -> Char {
  '\u{301d}' | '\u{301e}' => '\u{301f}'
  _          | _          => close
}

// Returns the pair that its opening bracket stands for.
pub fn BracketPair.as_opened(self) -> BracketPair {
  BracketPair { ..self, close: usual_close(@open, @close) }
}

// These are also apostrophes.
pub fn is_single_quote(char: Char) -> Bool { usual_width(char) == '\'' or char == '’' }

// Which brackets pair, besides those that are listed together.
pub data Pairing {
  // A bracket pairs with its partner in the other width.
  mixes_widths: Bool = false,
  // A ” is its own partner, so it opens or closes as a straight " does.
  opens_with_right_quote: Bool = false,
  // A ’ counts as '.
  straightens_single_quotes: Bool = false,
}

// Returns what still pairs inside these open brackets. A ” or a ’ that has its own opening quote to
// close does only that.
pub fn Pairing.inside(self, nesting: Nesting<Char>) -> Pairing {
  Pairing {
    ..self,
    opens_with_right_quote: @opens_with_right_quote and not nesting.is_open('“'),
    straightens_single_quotes: @straightens_single_quotes and not nesting.is_open('‘'),
  }
}

// Returns the pair that the Char acts as part of, given the one that it's listed in.
pub fn Pairing.pair_of(self, char: Char, listed: BracketPair) -> BracketPair {
  if @opens_with_right_quote and char == '”' and listed.open == '“' and listed.close == '”' {
    return BracketPair { ..listed, open: '”' }
  }

  if @straightens_single_quotes and char == '’' and listed.open == '‘' and listed.close == '’' {
    return BracketPair { ..listed, open: '\'', close: '\'' }
  }

  listed
}

// Two brackets can be partners if their pairs have the same key.
pub fn Pairing.key_of(self, pair: BracketPair) -> Char {
  if @mixes_widths { usual_width(pair.open) } else { pair.open }
}

// Whether the other Char counts as this single quote, in either width.
pub fn Pairing.is_same_quote(self, single: Char, other: Char) -> Bool {
  if @straightens_single_quotes { return is_single_quote(other) }
  usual_width(other) == usual_width(single)
}

// The rest is for the built-in patterns, which have to spell out each quote and pair.

// What counts as ' where single quotes are straightened, and where they aren't.
pub const single_quotes = closing_brackets_where(char => is_single_quote(char))
pub const straight_single_quotes = closing_brackets_where(char => usual_width(char) == '\'')

fn closing_brackets_where(is_wanted: fn(Char) -> Bool) -> Text {
  built_in_pairs.filter(pair => is_wanted(pair.close)).map(pair => "{pair.close}").join("")
}

// The other pairs that the built-in ones make when they pair loosely.
pub const loose_pairs: List<BracketPair> =
  [quotation('”', '”')] + built_in_pairs.flat_map(pair => in_mixed_widths(pair))

// If the pair is the usual one of two widths, returns the two ways to mix them.
fn in_mixed_widths(usual: BracketPair) -> List<BracketPair> {
  other = built_in_pairs.first_where(
    pair => pair.open != usual.open and usual_width(pair.open) == usual.open
  ) else return []
  [BracketPair { ..usual, close: other.close }, BracketPair { ..usual, open: other.open }]
}
