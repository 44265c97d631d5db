// Says what a pattern matches, as it's written and by the paths through its compiled steps. Only
// claims use this.

part of pattern

// The usual meaning of a regular expression: it matches the text from `start` to `end`.
pub spec fn is_match(node: Node, text: [Char], start: Size, end: Size) -> Bool {
  start <= end <= text.size and match node {
    :one_of(set) => end == start + 1 and set.has(text[start])
    :anchor(anchor) => end == start and holds(anchor, text, start)
    :sequence(parts) => match_in_turn(parts, text, start, end)
    :choice(options) => any option in options { is_match(option, text, start, end) }
    // A count that's beyond `least` by more than the text's size would only add empty matches.
    :repeat(body, least, most) => any count in least..(most else least + text.size) + 1 {
      repeats(body, count, text, start, end)
    }
  }
}

spec fn match_in_turn(parts: [Node], text: [Char], start: Size, end: Size) -> Bool {
  if parts.is_empty() { return start == end }
  any middle in start..end + 1 {
    is_match(parts[0], text, start, middle) and match_in_turn(parts[1..], text, middle, end)
  }
}

spec fn repeats(body: Node, count: Int, text: [Char], start: Size, end: Size) -> Bool {
  if count <= 0 { return start == end }
  any middle in start..end + 1 {
    is_match(body, text, start, middle) and repeats(body, count - 1, text, middle, end)
  }
}

pub spec fn starts_with_match(text: [Char], source: Str) -> Bool {
  pattern_syntax.parse(source) returns node
    and any end in 0..text.size + 1 { is_match(node, text, 0, end) }
}

pub spec fn ends_with_match(text: [Char], source: Str) -> Bool {
  pattern_syntax.parse(source) returns node
    and any start in 0..text.size + 1 { is_match(node, text, start, text.size) }
}

// The pattern has each match that the node has. A backward one reads it from its end.
pub spec fn Pattern.has_matches_of(self, node: Node, text: [Char]) -> Bool {
  every start in 0..text.size + 1 {
    every end in start..text.size + 1 {
      if is_match(node, text, start, end) {
        if @direction is :forward { @matches(text, start, end) } else { @matches(text, end, start) }
      }
    }
  }
}

// Some path reads from position `start` to position `end`, and is then accepted.
pub spec fn Pattern.matches(self, text: [Char], start: Size, end: Size) -> Bool {
  any step in 0..@steps.size { @steps[step] is :accept and @reaches(text, start, step, end) }
}

// The Char at this position is in a match, of any length and from any start.
pub spec fn Pattern.covers(self, text: [Char], at: Size) -> Bool {
  any start in 0..at + 1 {
    any end in at + 1..text.size + 1 { @matches(text, start, end) }
  }
}

// There's a match from the text's start, or for a backward pattern, from its end.
pub spec fn Pattern.matches_at_edge(self, text: [Char]) -> Bool {
  any end in 0..text.size + 1 { @matches(text, @edge(text), end) }
}

spec fn Pattern.edge(self, text: [Char]) -> Int {
  if @direction is :forward { 0 } else { text.size }
}

// Some path that begins at position `start` is at this step when it has read up to position `at`.
spec fn Pattern.reaches(self, text: [Char], start: Size, step: Size, at: Size) -> Bool {
  opaque

  decreases (at - start).abs()

  here = Place { pattern: self, text, at }
  if at == start { return at <= text.size and here.glides(@entry, step) }

  previous = at - @direction.stride()
  @direction.is_before(start, at) and max(start, at) <= text.size and any last in 0..@steps.size {
    @reaches(text, start, last, previous)
      and @after(last, text[min(previous, at)]) is some(next)
      and here.glides(next, step)
  }
}

// Where a path goes from this step by reading the Char, if it can.
spec fn Pattern.after(self, step: Size, char: Char) -> Size? {
  if @steps.get(step) is some(:read(set, next)) and set.has(char) { next } else { none }
}

spec fn Direction.stride(self) -> Int {
  if self is :forward { 1 } else { -1 }
}

spec fn Direction.is_before(self, first: Int, second: Int) -> Bool {
  if self is :forward { first < second } else { first > second }
}

// A position in a text that a pattern is reading.
data Place { pattern: Pattern, text: List<Char>, at: Size }

// A path can go straight from one step to the other here, without reading.
spec fn Place.skips(self, from: Size, to: Size) -> Bool {
  match @pattern.steps.get(from) {
    some(:check(anchor, next)) => to == next and holds(anchor, @text, @at)
    some(:fork(first, second)) => to == first or to == second
    else => false
  }
}

// A number with no limit, which an `any` over Ints wouldn't give.
spec data Times { count: Int }

// A path can go from one step to the other by any number of skips.
spec fn Place.glides(self, from: Size, to: Size) -> Bool {
  opaque
  any skips: Times { @glides_within(skips.count, from, to) }
}

spec fn Place.glides_within(self, skips: Int, from: Size, to: Size) -> Bool {
  decreases skips

  from == to
    or (skips > 0 and any last in 0..@pattern.steps.size {
      @glides_within(skips - 1, from, last) and @skips(last, to)
    })
}
