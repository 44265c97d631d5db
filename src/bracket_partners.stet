// Says where each bracket's partner is in a text. Only claims use this.

part of brackets

// A text, with all that decides which of its Chars are brackets.
pub data Bracketed {
  chars: List<Char>,
  roles: Map<Char, Role>,
  protected_by: List<Size?>,
  pairing: Pairing,
}

pub spec fn Bracketed.pair_at(self, at: Size) -> BracketPair? {
  :bracket(pair) = @roles.get(try @chars.get(at)) else return none
  if @protected_by.get(at) is some(none) { pair } else { none }
}

// The bracket here, with a ” or a ’ read only as the closing quote that it's listed as.
spec fn Bracketed.listed_at(self, at: Size) -> Bracket? {
  Bracket.read(@chars, at, try @pair_at(at), Pairing { mixes_widths: @pairing.mixes_widths })
}

// These are the two brackets of one pair, in any widths that the rules allow, and any brackets
// between them are in pairs too. This leaves out a straight quote that might be closing something
// instead, as one after a kana might, and for the same reason a ” or a ’ that opens.
pub spec fn Bracketed.is_pair(self, open: Size, close: Size) -> Bool {
  decreases (close - open, 0)

  open < close
    and @listed_at(open) is some(first)
    and @listed_at(close) is some(last)
    and first.key == last.key
    and first.can_open(@chars)
    and not first.can_close(@chars, @roles)
    and last.can_close(@chars, @roles)
    and @is_nested(open + 1, close)
}

spec fn Bracketed.is_nested(self, start: Size, end: Size) -> Bool {
  decreases (end - start, 1)

  if start >= end { return true }
  if @pair_at(start) is none { return @is_nested(start + 1, end) }
  any close in start + 1..end { @is_pair(start, close) and @is_nested(close + 1, end) }
}

// Where the partner of a closing bracket is, even among stray brackets. It's the innermost one of
// its pair that's still open.
pub spec fn Bracketed.opener_of(self, close: Size) -> Size? {
  openers = @openers_before(close)
  openers[try @closed_by(close, openers)].at
}

// The brackets that are still open here, outermost first.
spec fn Bracketed.openers_before(self, end: Size) -> List<Opener<Char>> {
  claim result.size <= end and every opener in result { @pair_at(opener.at) is not none }

  if end == 0 { return [] }

  at = end - 1
  openers = @openers_before(at)
  bracket = @bracket_among(at, openers) else return openers
  if @closed_by(at, openers) is some(index) { return openers[..index] }
  if bracket.can_open(@chars) { openers + [Opener { key: bracket.key, at }] } else { openers }
}

spec fn Bracketed.bracket_among(self, at: Size, openers: [Opener<Char>]) -> Bracket? {
  Bracket.read(@chars, at, try @pair_at(at), @pairing_among(openers))
}

// How a ” or a ’ is read depends on whether there's a “ or a ‘ for it to close.
spec fn Bracketed.pairing_among(self, openers: [Opener<Char>]) -> Pairing {
  has_double = any opener in openers { opener.key == '“' }
  has_single = any opener in openers { opener.key == '‘' }
  Pairing {
    mixes_widths: @pairing.mixes_widths,
    opens_with_right_quote: @pairing.opens_with_right_quote and not has_double,
    straightens_single_quotes: @pairing.straightens_single_quotes and not has_single,
  }
}

spec fn Bracketed.closed_by(self, at: Size, openers: [Opener<Char>]) -> Int? {
  bracket = try @bracket_among(at, openers)
  if not bracket.can_close(@chars, @roles) { return none }
  openers.find_last_where(opener => opener.key == bracket.key)
}

// Each passage runs from a bracket to its partner, and each two partners before `end` are in one.
pub spec fn Bracketed.has_passages(self, passages: [Passage], end: Size) -> Bool {
  (every passage in passages {
    passage.close < end
      and @chars.get(passage.open) == passage.pair.open
      and @chars.get(passage.close) == passage.pair.close
      and @pair_at(passage.close)?.kind == passage.pair.kind
      and @opener_of(passage.close) == passage.open
  })
    and every close in 0..end {
      if @opener_of(close) is some(open) {
        open < close and any passage in passages { passage.has(open) and passage.has(close) }
      }
    }
}

// Brackets that are properly nested are always partners, whatever stray ones are around them.
pub proof fn pairs_are_partners(text: Bracketed, open: Size, close: Size) {
  require text.is_pair(open, close)
  claim text.opener_of(close) == open
    and text.openers_before(close + 1) == text.openers_before(open)

  decreases (close - open, 0)

  nested_brackets_leave_none_open(text, open + 1, close)
  outer = text.openers_before(open)
  if text.listed_at(open) is some(first) {
    prove text.bracket_among(open, outer)?.pair == first.pair
    prove text.closed_by(open, outer) is none
    inner = outer + [Opener { key: first.key, at: open }]
    prove text.openers_before(open + 1) == inner
    prove text.bracket_among(close, inner)?.pair == text.pair_at(close)
    prove text.closed_by(close, inner) == outer.size
  }
}

proof fn nested_brackets_leave_none_open(text: Bracketed, start: Size, end: Size) {
  require start <= end and text.is_nested(start, end)
  claim text.openers_before(end) == text.openers_before(start)

  decreases (end - start, 1)

  if start < end and text.pair_at(start) is none {
    nested_brackets_leave_none_open(text, start + 1, end)
  } else if start < end {
    prove every close in start + 1..end {
      if text.is_pair(start, close) and text.is_nested(close + 1, end) {
        text.openers_before(end) == text.openers_before(start)
      }
    } by {
      pairs_are_partners(text, start, close)
      nested_brackets_leave_none_open(text, close + 1, end)
    }
  }
}
