// Says what a compiled pattern matches, by the paths through its steps. Only claims use this.

part of pattern

// Some path reads from position `start` to position `end`, and is then accepted.
pub spec fn Pattern.matches(self, text: [Char], start: Size, end: Size) -> Bool {
  any step in 0..@steps.size { @steps[step] is :accept and @reaches(text, start, step, end) }
}

// The Char at this position is in a match, of any length and from any start.
pub spec fn Pattern.covers(self, text: [Char], at: Size) -> Bool {
  any start in 0..at + 1 {
    any end in at + 1..text.size + 1 { @matches(text, start, end) }
  }
}

// There's a match from the text's start, or for a backward pattern, from its end.
pub spec fn Pattern.matches_at_edge(self, text: [Char]) -> Bool {
  any end in 0..text.size + 1 { @matches(text, @edge(text), end) }
}

spec fn Pattern.edge(self, text: [Char]) -> Int {
  if @direction is :forward { 0 } else { text.size }
}

// Some path that begins at position `start` is at this step when it has read up to position `at`.
spec fn Pattern.reaches(self, text: [Char], start: Size, step: Size, at: Size) -> Bool {
  opaque

  decreases (at - start).abs()

  here = Place { pattern: self, text, at }
  if at == start { return at <= text.size and here.glides(@entry, step) }

  previous = at - @direction.stride()
  @direction.is_before(start, at) and max(start, at) <= text.size and any last in 0..@steps.size {
    @reaches(text, start, last, previous)
      and @after(last, text[min(previous, at)]) is some(next)
      and here.glides(next, step)
  }
}

// Where a path goes from this step by reading the Char, if it can.
spec fn Pattern.after(self, step: Size, char: Char) -> Size? {
  if @steps.get(step) is some(:read(set, next)) and set.has(char) { next } else { none }
}

spec fn Direction.stride(self) -> Int {
  if self is :forward { 1 } else { -1 }
}

spec fn Direction.is_before(self, first: Int, second: Int) -> Bool {
  if self is :forward { first < second } else { first > second }
}

// A position in a text that a pattern is reading.
data Place { pattern: Pattern, text: List<Char>, at: Size }

// A path can go straight from one step to the other here, without reading.
spec fn Place.skips(self, from: Size, to: Size) -> Bool {
  match @pattern.steps.get(from) {
    some(:check(anchor, next)) => to == next and holds(anchor, @text, @at)
    some(:fork(first, second)) => to == first or to == second
    else => false
  }
}

// A number with no limit, which an `any` over Ints wouldn't give.
spec data Times { count: Int }

// A path can go from one step to the other by any number of skips.
spec fn Place.glides(self, from: Size, to: Size) -> Bool {
  opaque
  any skips: Times { @glides_within(skips.count, from, to) }
}

spec fn Place.glides_within(self, skips: Int, from: Size, to: Size) -> Bool {
  decreases skips

  from == to
    or (skips > 0 and any last in 0..@pattern.steps.size {
      @glides_within(skips - 1, from, last) and @skips(last, to)
    })
}
