// Lemmas about the steps that a Builder makes for each kind of node.

part of pattern

// A path that's at step `from` can read the text between `start` and `end`, and be at step `to`.
spec fn Pattern.links(self, from: Size, to: Size, text: [Char], start: Size, end: Size) -> Bool {
  (first, last) = if @direction is :forward { (start, end) } else { (end, start) }
  every origin: Size {
    if @reaches(text, origin, from, first) { @reaches(text, origin, to, last) }
  }
}

// Each match of the node leads from step `entry` to step `next`.
spec fn Pattern.carries(self, node: Node, entry: Size, next: Size) -> Bool {
  opaque
  every text: List<Char> {
    every start in 0..text.size + 1 {
      every end in start..text.size + 1 {
        if is_match(node, text, start, end) { @links(entry, next, text, start, end) }
      }
    }
  }
}

// The finished pattern has the Builder's steps from index `first` on. One before that may be the
// start of a loop, which is filled in later.
spec fn Builder.is_part_of(self, whole: Pattern, first: Size) -> Bool {
  whole.direction == @direction
    and whole.steps.size >= @steps.size
    and every i in first..@steps.size { identical(whole.steps[i], @steps[i]) }
}

// Steps have only been added since then.
spec fn Builder.extends(self, earlier: Builder) -> Bool {
  @direction == earlier.direction
    and @steps.size >= earlier.steps.size
    and every i, step in earlier.steps { identical(@steps[i], step) }
}

// The steps that were added since then carry the node, whatever steps are put around them.
spec fn Builder.has_added(self, earlier: Builder, node: Node, entry: Size, next: Size) -> Bool {
  @extends(earlier) and every whole: Pattern {
    if @is_part_of(whole, earlier.steps.size) { whole.carries(node, entry, next) }
  }
}

proof fn a_skip_goes_on(
  whole: Pattern,
  text: [Char],
  origin: Size,
  from: Size,
  to: Size,
  at: Size,
) {
  spec here = Place { pattern: whole, text, at }

  require whole.reaches(text, origin, from, at) and here.skips(from, to)

  claim whole.reaches(text, origin, to, at)

  prove every first: Size {
    if here.glides(first, from) { here.glides(first, to) }
  } by {
    skips_extend_glides(here, first, from)
  }
}

proof fn a_skip_links(whole: Pattern, from: Size, to: Size, text: [Char], at: Size) {
  require Place { pattern: whole, text, at }.skips(from, to)
  claim whole.links(from, to, text, at, at)

  prove every origin: Size {
    if whole.reaches(text, origin, from, at) { whole.reaches(text, origin, to, at) }
  } by {
    a_skip_goes_on(whole, text, origin, from, to, at)
  }
}

spec fn Pattern.is_leaf(self, node: Node, entry: Size, next: Size) -> Bool {
  match (node, @steps.get(entry)) {
    (:one_of(set), some(:read(same, to))) => identical(set, same) and to == next
    (:anchor(anchor), some(:check(same, to))) => anchor == same and to == next
    else => false
  }
}

proof fn leaves_are_carried(node: Node, entry: Size, next: Size) {
  claim every whole: Pattern {
    if whole.is_leaf(node, entry, next) { whole.carries(node, entry, next) }
  } by {
    prove every text: List<Char> {
      every start in 0..text.size + 1 {
        every end in start..text.size + 1 {
          if is_match(node, text, start, end) { whole.links(entry, next, text, start, end) }
        }
      }
    } by {
      if node is :anchor(_) { a_skip_links(whole, entry, next, text, start) }
    }
  }
}

spec fn Pattern.forks(self, step: Size, first: Size, second: Size) -> Bool {
  @steps.get(step) is some(:fork(one, other)) and one == first and other == second
}

proof fn forks_link(whole: Pattern, step: Size, first: Size, second: Size) {
  require whole.forks(step, first, second)
  claim every text: List<Char> {
    every at in 0..text.size + 1 {
      whole.links(step, first, text, at, at) and whole.links(step, second, text, at, at)
    }
  } by {
    a_skip_links(whole, step, first, text, at)
  }
}

proof fn options_are_carried(
  options: [Node],
  i: Size,
  entry: Size,
  first: Size,
  others: Size,
  next: Size,
) {
  require i < options.size
  claim every whole: Pattern {
    if whole.carries(options[i], first, next)
        and (if i == 0 {
          entry == first
        } else {
          whole.forks(entry, first, others) and whole.carries(:choice(options[..i]), others, next)
        }) {
      whole.carries(:choice(options[..i + 1]), entry, next)
    }
  } by {
    if i > 0 { forks_link(whole, entry, first, others) }
  }
}

// The last of several matches can be taken off as well as the first.
proof fn last_part_matches(parts: [Node], last: Node, text: [Char], start: Size, end: Size) {
  require match_in_turn(parts + [last], text, start, end)
  claim any middle in start..end + 1 {
    match_in_turn(parts, text, start, middle) and is_match(last, text, middle, end)
  }

  decreases parts.size

  if not parts.is_empty() {
    prove every second in start..end + 1 {
      if match_in_turn(parts[1..] + [last], text, second, end) {
        any middle in second..end + 1 {
          match_in_turn(parts[1..], text, second, middle) and is_match(last, text, middle, end)
        }
      }
    } by {
      last_part_matches(parts[1..], last, text, second, end)
    }
  }
}

proof fn last_repeat_matches(body: Node, count: Int, text: [Char], start: Size, end: Size) {
  require count > 0 and repeats(body, count, text, start, end)
  claim any middle in start..end + 1 {
    repeats(body, count - 1, text, start, middle) and is_match(body, text, middle, end)
  }

  decreases count

  if count > 1 {
    prove every second in start..end + 1 {
      if repeats(body, count - 1, text, second, end) {
        any middle in second..end + 1 {
          repeats(body, count - 2, text, second, middle) and is_match(body, text, middle, end)
        }
      }
    } by {
      last_repeat_matches(body, count - 1, text, second, end)
    }
  }
}

// The last `count` parts that a pattern reads, in the order that they're written.
spec fn read_last(parts: [Node], count: Int, direction: Direction) -> [Node] {
  require 0 <= count <= parts.size

  if direction is :forward { parts[parts.size - count..] } else { parts[..count] }
}

proof fn parts_are_carried(parts: [Node], done: Size, entry: Size, others: Size, next: Size) {
  require done < parts.size
  claim every whole: Pattern {
    part = parts[if whole.direction is :forward { parts.size - 1 - done } else { done }]
    if whole.carries(part, entry, others)
        and whole.carries(:sequence(read_last(parts, done, whole.direction)), others, next) {
      whole.carries(:sequence(read_last(parts, done + 1, whole.direction)), entry, next)
    }
  } by {
    part = parts[if whole.direction is :forward { parts.size - 1 - done } else { done }]
    rest = read_last(parts, done, whole.direction)
    more = read_last(parts, done + 1, whole.direction)
    if whole.carries(part, entry, others) and whole.carries(:sequence(rest), others, next) {
      prove every text: List<Char> {
        every start in 0..text.size + 1 {
          every end in start..text.size + 1 {
            if match_in_turn(more, text, start, end) { whole.links(entry, next, text, start, end) }
          }
        }
      } by {
        if whole.direction is :backward { last_part_matches(rest, part, text, start, end) }
      }
    }
  }
}

// What's left of a count's limit without this many repeats.
spec fn less(most: Size?, count: Size) -> Size? { max((try most) - count, 0) }

proof fn repeats_are_carried(
  body: Node,
  least: Size,
  most: Size?,
  entry: Size,
  others: Size,
  next: Size,
) {
  require least > 0
  claim every whole: Pattern {
    if whole.carries(body, entry, others)
        and whole.carries(:repeat(body, least - 1, less(most, 1)), others, next) {
      whole.carries(:repeat(body, least, most), entry, next)
    }
  } by {
    prove every text: List<Char> {
      every start in 0..text.size + 1 {
        every end in start..text.size + 1 {
          every count in least..(most else least + text.size) + 1 {
            if repeats(body, count, text, start, end) { whole.links(entry, next, text, start, end) }
          }
        }
      }
    } by {
      last_repeat_matches(body, count, text, start, end)
    }
  }
}

proof fn optional_repeats_are_carried(
  body: Node,
  most: Size,
  entry: Size,
  first: Size,
  next: Size,
) {
  claim every whole: Pattern {
    if whole.forks(entry, first, next) and whole.carries(:repeat(body, 1, most), first, next) {
      whole.carries(:repeat(body, 0, most), entry, next)
    }
  } by {
    forks_link(whole, entry, first, next)
  }
}

proof fn loops_link(whole: Pattern, body: Node, count: Int, entry: Size, first: Size, next: Size) {
  require whole.forks(entry, first, next) and whole.carries(body, first, entry)
  claim every text: List<Char> {
    every start in 0..text.size + 1 {
      every end in start..text.size + 1 {
        if repeats(body, count, text, start, end) { whole.links(entry, entry, text, start, end) }
      }
    }
  }

  decreases count

  forks_link(whole, entry, first, next)
  if count > 0 { loops_link(whole, body, count - 1, entry, first, next) }
}

proof fn loops_are_carried(body: Node, entry: Size, first: Size, next: Size) {
  claim every whole: Pattern {
    if whole.forks(entry, first, next) and whole.carries(body, first, entry) {
      whole.carries(:repeat(body, 0, none), entry, next)
    }
  } by {
    forks_link(whole, entry, first, next)
    prove every text: List<Char> {
      every start in 0..text.size + 1 {
        every end in start..text.size + 1 {
          every count in 0..text.size + 1 {
            if repeats(body, count, text, start, end) { whole.links(entry, next, text, start, end) }
          }
        }
      }
    } by {
      loops_link(whole, body, count, entry, first, next)
    }
  }
}

pub proof fn edges_are_matched(compiled: Pattern, source: Str, text: [Char]) {
  claim if compiled.is_compiled_from(source, :forward) and starts_with_match(text, source) {
    compiled.matches_at_edge(text)
  }

  claim if compiled.is_compiled_from(source, :backward) and ends_with_match(text, source) {
    compiled.matches_at_edge(text)
  }
}
