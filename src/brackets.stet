// Finds a stretch's quotations and bracketed passages. A bracket with no partner, such as the one
// in "1)" or the inch sign in 12", encloses nothing.

import ./bracket_pairs { BracketPair, Pairing, is_single_quote }
import ./nesting { Nesting, Opener }
import ./pattern { is_word_at }
import ./rules { Role }

part bracket_partners

// `open` and `close` are the positions of the two brackets, and `pair` has them as they're written.
pub data Passage { pair: BracketPair, open: Size, close: Size }

// The Char is in the passage, counting its brackets.
pub spec fn Passage.has(self, at: Int) -> Bool { @open <= at <= @close }

// Each passage starts after those before it have ended.
pub spec fn are_apart(passages: [Passage]) -> Bool {
  every j, passage in passages {
    passage.open < passage.close and every i in 0..j { passages[i].close < passage.open }
  }
}

// Returns the passages that aren't inside another, in order. Brackets in a protected item are part
// of that item, and don't count.
pub fn find_passages(
  chars: [Char],
  roles: Map<Char, Role>,
  protected_by: [Size?],
  pairing: Pairing,
) -> List<Passage> {
  require protected_by.size == chars.size
  spec text = Bracketed { chars, roles, protected_by, pairing }
  claim are_apart(result) and text.has_passages(result, chars.size)

  var passages = List<Passage>(), nesting = Nesting<Char>.new()
  for at, char in chars {
    invariant are_apart(passages) and text.has_passages(passages, at)
    invariant nesting.openers == text.openers_before(at)
    invariant every k, opener in nesting.openers {
      opener.at < at
        and (every earlier in 0..k { nesting.openers[earlier].at < opener.at })
        and every passage in passages { not passage.has(opener.at) }
    }

    :bracket(listed) = roles.get(char) else continue
    if protected_by[at] is not none { continue }

    bracket = Bracket.read(chars, at, listed, pairing.inside(nesting))
    prove text.pairing_among(nesting.openers) == pairing.inside(nesting)
    prove text.bracket_among(at, nesting.openers) == bracket
    if bracket.can_close(chars, roles) and nesting.close(bracket.key) is some(open) {
      prove text.opener_of(at) == open and text.openers_before(at + 1) == nesting.openers
      spec before = passages
      while passages.last() is some(inner) and inner.open > open {
        invariant passages.size <= before.size and passages == before[..passages.size]
        invariant every i in passages.size..before.size { before[i].open > open }

        _ = passages.pop()
      }

      written = BracketPair { ..bracket.pair, open: chars[open], close: char }
      passages.push(Passage { pair: written, open, close: at })
    } else if bracket.can_open(chars) {
      nesting.open(bracket.key, at)
    }
  }

  passages
}

// A bracket, as it's read at its own position in the text.
data Bracket { at: Size, pair: BracketPair, key: Char, is_apostrophe: Bool }

fn Bracket.read(chars: [Char], at: Size, listed: BracketPair, pairing: Pairing) -> Bracket {
  pair = pairing.pair_of(chars[at], listed)
  Bracket { at, pair, key: pairing.key_of(pair), is_apostrophe: is_apostrophe(chars, at, pairing) }
}

// A straight quote, which is its own partner, opens if it's at the start of a word.
fn Bracket.can_open(self, chars: [Char]) -> Bool {
  if @pair.open != @pair.close { return chars[@at] == @pair.open }
  if is_word_at(chars, @at - 1) or @is_apostrophe { return false }
  if chars.get(@at - 1) is some('¼'..='¾' | '⅐'..='⅞') { return false }  // It's a unit, as in ½".
  chars.get(@at + 1) is some(next) and not next.is_space()
}

fn Bracket.can_close(self, chars: [Char], roles: Map<Char, Role>) -> Bool {
  if @is_apostrophe { return false }
  if @pair.open != @pair.close { return chars[@at] == @pair.close }

  // A straight quote doesn't close after a space or an opening bracket.
  previous = chars.get(@at - 1) else return false
  if roles.get(previous) is some(:bracket(other)) and previous != other.close { return false }
  not previous.is_space()
}

fn is_apostrophe(chars: [Char], at: Size, pairing: Pairing) -> Bool {
  if not is_single_quote(chars[at]) { return false }
  if is_word_at(chars, at - 1) { return is_word_at(chars, at + 1) }

  // A possessive can also follow a variable or a symbol, as in &product;'s and Acme®'s.
  chars.get(at - 1) is some(previous)
    and not previous.is_space()
    and chars.get(at + 1) is some('s' | 'S')
    and not is_word_at(chars, at + 2)
    and not (chars.get(at + 2) is some(later) and pairing.is_same_quote(chars[at], later))
}
