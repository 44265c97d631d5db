// Finds a paragraph's quotations and bracketed passages. A bracket with no partner, such as the one
// in "1)" or the inch sign in 12", encloses nothing.

import ./nesting { Nesting, Opener }
import ./pattern { is_word_at }
import ./rules { BracketPair, Role }

part bracket_partners

// `open` and `close` are the positions of the two brackets, and `pair` has them as they're written.
pub data Passage { pair: BracketPair, open: Size, close: Size }

// The Char is in the passage, counting its brackets.
pub spec fn Passage.has(self, at: Int) -> Bool { @open <= at <= @close }

// Each passage starts after those before it have ended.
pub spec fn are_apart(passages: [Passage]) -> Bool {
  every j, passage in passages {
    passage.open < passage.close and every i in 0..j { passages[i].close < passage.open }
  }
}

// Returns the passages that aren't inside another, in order. Brackets in a protected item are part
// of that item, and don't count.
pub fn find_passages(
  chars: [Char],
  roles: Map<Char, Role>,
  protected_by: [Size?],
  is_loose: Bool,
  straightens: Bool,
) -> List<Passage> {
  require protected_by.size == chars.size
  spec text = Bracketed { chars, roles, protected_by, is_loose, straightens }
  claim are_apart(result) and text.has_passages(result, chars.size)

  var passages = List<Passage>(), nesting = Nesting<Char>.new()
  for at, char in chars {
    invariant are_apart(passages) and text.has_passages(passages, at)
    invariant nesting.openers == text.openers_before(at)
    invariant every k, opener in nesting.openers {
      opener.at < at
        and (every earlier in 0..k { nesting.openers[earlier].at < opener.at })
        and every passage in passages { not passage.has(opener.at) }
    }

    :bracket(listed) = roles.get(char) else continue
    if protected_by[at] is not none { continue }

    is_straight = straightens and not nesting.is_open('‘')
    pair = pair_for(char, listed, is_loose and not nesting.is_open('“'), is_straight)
    key = key_of(pair, is_loose)
    prove text.is_straight_among(nesting.openers) == is_straight
    prove text.pair_among(at, nesting.openers) == pair
    if can_close(chars, at, pair, roles, is_straight) and nesting.close(key) is some(open) {
      prove text.opener_of(at) == open and text.openers_before(at + 1) == nesting.openers
      spec before = passages
      while passages.last() is some(inner) and inner.open > open {
        invariant passages.size <= before.size and passages == before[..passages.size]
        invariant every i in passages.size..before.size { before[i].open > open }

        _ = passages.pop()
      }

      written = BracketPair { ..pair, open: chars[open], close: char }
      passages.push(Passage { pair: written, open, close: at })
    } else if can_open(chars, at, pair, is_straight) {
      nesting.open(key, at)
    }
  }

  passages
}

// A ” that can open is its own partner, so it's read as a straight quote is. Here and below,
// `is_straight` says that a ’ counts as '.
fn pair_for(
  char: Char,
  listed: BracketPair,
  can_curly_open: Bool,
  is_straight: Bool,
) -> BracketPair {
  if is_straight and listed.open == '‘' and listed.close == '’' and char == '’' {
    return BracketPair { ..listed, open: '\'', close: '\'' }
  }

  is_curly = listed.open == '“' and listed.close == '”' and char == '”'
  if is_curly and can_curly_open { BracketPair { ..listed, open: char } } else { listed }
}

// Two brackets can be partners if their pairs have the same key.
fn key_of(pair: BracketPair, is_loose: Bool) -> Char {
  if is_loose { narrow(pair.open) } else { pair.open }
}

table narrow(open: Char) -> Char {
  '（'       => '('
  '［'       => '['
  '\u{ff5b}' => '{'
  '「'       => '｢'
  '\u{ff02}' => '"'
  '＇'       => '\''
  else       => open
}

// A straight quote opens if it's at the start of a word.
fn can_open(chars: [Char], at: Size, pair: BracketPair, is_straight: Bool) -> Bool {
  if pair.open != pair.close { return chars[at] == pair.open }
  if is_word_at(chars, at - 1) or is_apostrophe(chars, at, is_straight) { return false }
  if chars.get(at - 1) is some('¼'..='¾' | '⅐'..='⅞') { return false }  // It's a unit, as in ½".
  chars.get(at + 1) is some(next) and not next.is_space()
}

fn can_close(
  chars: [Char],
  at: Size,
  pair: BracketPair,
  roles: Map<Char, Role>,
  is_straight: Bool,
) -> Bool {
  if is_apostrophe(chars, at, is_straight) { return false }
  if pair.open != pair.close { return chars[at] == pair.close }

  // A straight quote doesn't close after a space or an opening bracket.
  previous = chars.get(at - 1) else return false
  if roles.get(previous) is some(:bracket(other)) and previous != other.close { return false }
  not previous.is_space()
}

pub fn is_single_quote(char: Char) -> Bool { char is '\'' | '＇' | '’' }

fn is_apostrophe(chars: [Char], at: Size, is_straight: Bool) -> Bool {
  if not is_single_quote(chars[at]) { return false }
  if is_word_at(chars, at - 1) { return is_word_at(chars, at + 1) }

  // A possessive can also follow a variable or a symbol, as in &product;'s and Acme®'s.
  chars.get(at - 1) is some(previous)
    and not previous.is_space()
    and chars.get(at + 1) is some('s' | 'S')
    and not is_word_at(chars, at + 2)
    and not (chars.get(at + 2) is some(later) and is_same_quote(chars[at], later, is_straight))
}

fn is_same_quote(single: Char, other: Char, is_straight: Bool) -> Bool {
  if is_straight { is_single_quote(other) } else { narrow(other) == narrow(single) }
}
