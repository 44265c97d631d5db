// Compiles a regular expression, and runs it on all of its paths at once. Nothing backtracks, so a
// search takes time in proportion to the text, however carelessly the pattern is written.

import ./char_set { CharSet }
import ./pattern_syntax { Anchor, BadPattern, Node }

part pattern_paths, proofs/builder, proofs/search

// A backward pattern reads a text from its end.
pub type Direction = forward | backward

// Each Size is the index of a step that comes next.
type Step = read(Frozen<CharSet>, Size) | check(Anchor, Size) | fork(Size, Size) | accept

pub type Pattern { steps: List<Step>, entry: Size, direction: Direction }

// A part of a text, in Chars.
pub data Match { start: Size, end: Size }

pub spec fn is_in(parts: [Match], at: Int) -> Bool {
  any part in parts { part.start <= at < part.end }
}

// Counts are written out in full, so without a limit ((a{999}){999}){999} would fill the memory.
const max_parts = 100_000

// The pattern reads in this direction, and has each match of the expression.
pub spec fn Pattern.is_compiled_from(self, source: Str, direction: Direction) -> Bool {
  opaque
  @direction == direction
    and pattern_syntax.parse(source) returns node
    and every text: List<Char> { @has_matches_of(node, text) }
}

pub fn compile(source: Str, direction: Direction) -> Pattern fails BadPattern {
  claim if succeeds { result.is_compiled_from(source, direction) }

  var builder = Builder { steps: [:accept], direction }
  node = pattern_syntax.parse(source)
  entry = builder.add(node, 0)
  Pattern { steps: builder.steps, entry, direction }
}

type Builder { steps: List<Step>, direction: Direction, parts: Int = 0 }

// Adds steps that match the node and then go on to `next`, and returns the first of them.
fn Builder.add(edit self, node: Node, next: Size) -> Size fails BadPattern {
  claim if succeeds { @has_added(old self, node, result, next) }

  @parts += 1
  if @parts > max_parts {
    fail BadPattern { message: "it has over {max_parts} parts once its counts are written out" }
  }

  var entry = next
  match node {
    :one_of(set) => entry = @push(:read(set, next))
    :anchor(anchor) => entry = @push(:check(anchor, next))
    :sequence(parts) => for i in 0..parts.size {
      invariant @has_added(old self, :sequence(read_last(parts, i, @direction)), entry, next)

      spec others = entry
      entry = @add(parts[if @direction is :forward { parts.size - 1 - i } else { i }], entry)
      proof parts_are_carried(parts, i, entry, others, next)
    }
    :choice(options) => for i, option in options {
      invariant @has_added(old self, :choice(options[..i]), entry, next)

      spec others = entry
      first = @add(option, next)
      entry = if i == 0 { first } else { @push(:fork(first, entry)) }
      proof options_are_carried(options, i, entry, first, others, next)
    }
    :repeat(body, least, most) => {
      entry = if most is some(count) {
        @add_optional(body, count - least, next)
      } else {
        @add_loop(body, next)
      }

      for done in 0..least {
        invariant @has_added(old self, :repeat(body, done, less(most, least - done)), entry, next)

        spec others = entry
        entry = @add(body, entry)
        proof repeats_are_carried(body, done + 1, less(most, least - done - 1), entry, others, next)
      }
    }
  }

  proof leaves_are_carried(node, entry, next)
  entry
}

fn Builder.add_optional(edit self, body: Node, count: Int, next: Size) -> Size fails BadPattern {
  proved require count <= 1 << 56
  claim if succeeds {
    @has_added(old self, :repeat(body, 0, max(count, 0)), result, next)
  }

  var entry = next
  for done in 0..count {
    spec others = entry
    first = @add(body, entry)
    entry = @push(:fork(first, next))
    proof repeats_are_carried(body, 1, done + 1, first, others, next)
    proof optional_repeats_are_carried(body, done + 1, entry, first, next)
  }

  entry
}

fn Builder.add_loop(edit self, body: Node, next: Size) -> Size fails BadPattern {
  claim if succeeds { @has_added(old self, :repeat(body, 0, none), result, next) }

  entry = @push(:fork(next, next))
  first = @add(body, entry)
  @steps[entry] = :fork(first, next)
  proof loops_are_carried(body, entry, first, next)
  entry
}

fn Builder.push(edit self, take step: Step) -> Size {
  @steps.push(step)
  @steps.size - 1
}

// Whether the text starts with a match of a forward pattern, or ends with one of a backward
// pattern. `search` is only its working memory, which a caller keeps to save allocating it again.
pub fn Pattern.matches_edge(self, edit search: Search, text: [Char]) -> Bool {
  spec edge = @edge(text)
  claim result == @matches_at_edge(text)

  is_forward = @direction is :forward
  var at: Size = if is_forward { 0 } else { text.size }
  search.reset(self)
  search.begin(self, at)
  loop {
    invariant at <= text.size and search.is_fresh(self, at)
    invariant Place { pattern: self, text, at }.has_moving(search.moving, edge, edge)
    invariant every end in 0..text.size + 1 {
      if @direction.is_before(end, at) { not @matches(text, edge, end) }
    }

    found = search.settle(self, text, at)
    if found is not none { return true }
    proof if search.waiting.is_empty() { paths_end(Place { pattern: self, text, at }, edge) }
    if search.waiting.is_empty() or at == (if is_forward { text.size } else { 0 }) { return false }

    spec waited = search.waiting
    search.read(self, text[if is_forward { at } else { at - 1 }])
    proof reading_keeps_paths(Place { pattern: self, text, at }, waited, search.moving, edge, edge)
    at += if is_forward { 1 } else { -1 }
  }
}

// Returns the parts of the text that lie in any match, in order. Matches that overlap are merged.
pub fn Pattern.cover(self, text: [Char]) -> List<Match> {
  require @direction is :forward
  claim every at in 0..text.size { is_in(result, at) == @covers(text, at) }

  var search = Search.new(), covered = List<Match>()
  search.reset(self)
  for at in 0..text.size + 1 {
    invariant at > text.size
      or (search.is_fresh(self, at)
        and Place { pattern: self, text, at }.has_moving(search.moving, 0, at - 1))
    invariant every char in 0..text.size {
      if is_in(covered, char) { @covers(text, char) }
    }

    invariant every end in 0..at {
      every start in 0..end {
        if @matches(text, start, end) {
          every char in start..end { is_in(covered, char) }
        }
      }
    }

    search.begin(self, at)
    spec here = Place { pattern: self, text, at }
    spec moved = search.moving
    longest = search.settle(self, text, at)
    proof settling_keeps_paths(here, moved, search.waiting, longest)
    if longest is some(found) and found < at {
      var start = found
      spec before = covered
      while covered.last() is some(last) and last.end > start {
        invariant start <= found and every each in covered { each.end <= at }
        invariant every char in 0..text.size {
          (is_in(covered, char) or start <= char < at)
            == (is_in(before, char) or found <= char < at)
        }

        start = min(start, last.start)
        _ = covered.pop()
      }

      covered.push(Match { start, end: at })
    }

    if at < text.size {
      spec waited = search.waiting
      search.read(self, text[at])
      proof reading_keeps_paths(here, waited, search.moving, 0, at)
    }
  }

  covered
}

// One path through a pattern, which began at position `start`.
data Thread { step: Size, start: Size }

// Threads stay in the order that they began, so where two reach one step, the longer is kept.
pub type Search {
  // The threads that have just begun or read a Char.
  moving: List<Thread> = [],
  // The threads that are at a `read` step.
  waiting: List<Thread> = [],
  // For each step, the position at which it was last reached.
  reached_at: List<Int> = [],
  branches: List<Size> = [],
}

pub fn Search.new() -> Search { Search {} }

fn Search.reset(edit self, pattern: Pattern) {
  @moving.clear()
  @waiting.clear()
  @branches.clear()
  @reached_at.clear()
  @reached_at.grow_to(pattern.steps.size, -1)
}

fn Search.begin(edit self, pattern: Pattern, at: Size) {
  @moving.push(Thread { step: pattern.entry, start: at })
}

// Takes each moving thread as far as it can go without reading. Returns the start of the longest
// match that's complete here.
fn Search.settle(edit self, pattern: Pattern, text: [Char], at: Size) -> Size? {
  proved require @reached_at.size == pattern.steps.size and not @reached_at.has(at)
  proved require @waiting.is_empty() and @branches.is_empty() and are_oldest_first(@moving)
  spec moved = old @moving
  spec here = Place { pattern, text, at }
  claim @moving.is_empty() and @branches.is_empty() and are_oldest_first(@waiting)
  claim @reached_at.size == pattern.steps.size
  claim every step, last in @reached_at { last == at or last == (old @reached_at)[step] }
  claim here.has_settled(moved, @waiting, result)

  var found: Size? = none
  for done, thread in @moving {
    @branches.push(thread.step)
    while @branches.pop() is some(step) {
      invariant here.invents_no_path(moved[..done + 1], @waiting, found)
      invariant here.loses_no_path(moved[..done], @waiting, found)
      invariant here.is_closed(@reached_at, @branches)
      invariant @reached_at.get(thread.step) == at or @branches.has(thread.step)
      invariant every branch in @branches { here.glides(thread.step, branch) }
      invariant every each, last in @reached_at {
        last != at or pattern.is_taken(each, thread.start, @waiting, found)
      }

      proof skips_extend_glides(here, thread.step, step)
      if @reached_at[step] == at { continue }

      @reached_at[step] = at
      match pattern.steps[step] {
        :read(_, _) => @waiting.push(Thread { step, start: thread.start })
        :check(anchor, next) => if holds(anchor, text, at) { @branches.push(next) }
        :fork(first, second) => @branches.extend([first, second])
        :accept => found = found else thread.start
      }
    }

    proof closed_steps_keep_glides(here, @reached_at, thread.step)
  }

  @moving.clear()
  found
}

fn Search.read(edit self, pattern: Pattern, char: Char) {
  proved require @moving.is_empty() and are_oldest_first(@waiting)
  claim @waiting.is_empty() and are_oldest_first(@moving)
  claim pattern.has_read(char, old @waiting, @moving)

  for thread in @waiting {
    if pattern.steps[thread.step] is :read(set, next) and set.has(char) {
      @moving.push(Thread { step: next, start: thread.start })
    }
  }

  @waiting.clear()
}

fn holds(anchor: Anchor, text: [Char], at: Size) -> Bool {
  match anchor {
    :start => at == 0
    :end => at == text.size
    :word_boundary => is_word_at(text, at - 1) != is_word_at(text, at)
    :not_after(set) => not (text.get(at - 1) is some(char) and set.has(char))
  }
}

pub fn is_word_at(text: [Char], at: Int) -> Bool {
  text.get(at) is some(char) and char_set.is_word(char)
}
