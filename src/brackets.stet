// Finds a paragraph's quotations and bracketed passages. A bracket with no partner, such as the one
// in "1)" or the inch sign in 12", encloses nothing.

import ./nesting { Nesting }
import ./pattern { is_word_at }
import ./rules { BracketPair, Role }

// `open` and `close` are the positions of the two brackets.
pub data Passage { pair: BracketPair, open: Size, close: Size }

// Returns the passages that aren't inside another, in order. Brackets in a protected item are part
// of that item, and don't count.
pub fn find_passages(
  chars: [Char],
  roles: Map<Char, Role>,
  is_protected: fn(Size) -> Bool,
) -> List<Passage> {
  var passages = List<Passage>(), nesting = Nesting<Char>.new()
  for at, char in chars {
    :bracket(pair) = roles.get(char) else continue
    if is_protected(at) { continue }

    if can_close(chars, at, pair, roles) and nesting.close(pair.open) is some(open) {
      while passages.last() is some(inner) and inner.open > open { _ = passages.pop() }
      passages.push(Passage { pair, open, close: at })
    } else if can_open(chars, at, pair) {
      nesting.open(pair.open, at)
    }
  }

  passages
}

// A straight quote opens if it's at the start of a word.
fn can_open(chars: [Char], at: Size, pair: BracketPair) -> Bool {
  if pair.open != pair.close { return chars[at] == pair.open }
  not is_word_at(chars, at - 1) and chars.get(at + 1) is some(next) and not next.is_space()
}

fn can_close(chars: [Char], at: Size, pair: BracketPair, roles: Map<Char, Role>) -> Bool {
  if chars[at] != pair.close or is_apostrophe(chars, at) { return false }
  if pair.open != pair.close { return true }

  // A straight quote doesn't close after a space or an opening bracket.
  previous = chars.get(at - 1) else return false
  if roles.get(previous) is some(:bracket(other)) and previous != other.close { return false }
  not previous.is_space()
}

fn is_apostrophe(chars: [Char], at: Size) -> Bool {
  chars[at] is '\'' | '’' and is_word_at(chars, at - 1) and is_word_at(chars, at + 1)
}
