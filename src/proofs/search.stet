// What a Search knows as it goes, and lemmas about a pattern's paths.

part of pattern

spec fn are_oldest_first(threads: [Thread]) -> Bool {
  every j in 0..threads.size {
    every i in 0..j { threads[i].start <= threads[j].start }
  }
}

// One of the threads is at this step, and began no later than `start`.
spec fn has_thread(threads: [Thread], step: Size, start: Size) -> Bool {
  any thread in threads { thread.step == step and thread.start <= start }
}

// The search has done nothing at this position or beyond it.
spec fn Search.is_fresh(self, pattern: Pattern, at: Size) -> Bool {
  @waiting.is_empty()
    and @branches.is_empty()
    and are_oldest_first(@moving)
    and @reached_at.size == pattern.steps.size
    and every last in @reached_at { last == -1 or pattern.direction.is_before(last, at) }
}

spec fn Place.has_settled(self, moving: [Thread], waiting: [Thread], found: Size?) -> Bool {
  @loses_no_path(moving, waiting, found) and @invents_no_path(moving, waiting, found)
}

spec fn Place.loses_no_path(self, moving: [Thread], waiting: [Thread], found: Size?) -> Bool {
  every thread in moving {
    every step in 0..@pattern.steps.size {
      if @glides(thread.step, step) { @pattern.is_taken(step, thread.start, waiting, found) }
    }
  }
}

// A waiting thread, or the match that's found, stands for a path from `start` to this step.
spec fn Pattern.is_taken(self, step: Size, start: Size, waiting: [Thread], found: Size?) -> Bool {
  match @steps.get(step) {
    some(:read(_, _)) => has_thread(waiting, step, start)
    some(:accept) => found is some(first) and first <= start
    else => true
  }
}

spec fn Place.invents_no_path(self, moving: [Thread], waiting: [Thread], found: Size?) -> Bool {
  (every thread in waiting { @leads_to(moving, thread.start, thread.step) })
    and if found is some(start) {
      any step, kind in @pattern.steps { kind is :accept and @leads_to(moving, start, step) }
    }
}

spec fn Place.leads_to(self, moving: [Thread], start: Size, step: Size) -> Bool {
  step < @pattern.steps.size
    and any thread in moving { thread.start == start and @glides(thread.step, step) }
}

// Each skip from a step that's been reached here has been made, or is among the branches.
spec fn Place.is_closed(self, reached_at: [Int], branches: [Size]) -> Bool {
  reached_at.size == @pattern.steps.size and every from in 0..reached_at.size {
    every to: Size {
      if reached_at[from] == @at and @skips(from, to) {
        reached_at.get(to) == @at or branches.has(to)
      }
    }
  }
}

// The moving threads are just the waiting ones that could read the Char, a step further on.
spec fn Pattern.has_read(self, char: Char, waiting: [Thread], moving: [Thread]) -> Bool {
  (every thread in moving {
    any earlier in waiting {
      earlier.start == thread.start and @after(earlier.step, char) == thread.step
    }
  })
    and every earlier in waiting {
      if @after(earlier.step, char) is some(next) { has_thread(moving, next, earlier.start) }
    }
}

spec fn Place.is_reached(self, start: Size, step: Size) -> Bool {
  @pattern.reaches(@text, start, step, @at)
}

// The threads stand for all the paths that began from `first` to `last`, and for no others.
spec fn Place.has_moving(self, threads: [Thread], first: Int, last: Int) -> Bool {
  opaque
  (every thread in threads {
    first <= thread.start <= last and every step in 0..@pattern.steps.size {
      if @glides(thread.step, step) { @is_reached(thread.start, step) }
    }
  })
    and every start: Size {
      every step in 0..@pattern.steps.size {
        if first <= start <= last and @is_reached(start, step) {
          any thread in threads { thread.start <= start and @glides(thread.step, step) }
        }
      }
    }
}

// The same, of threads that have settled.
spec fn Place.has_waiting(self, threads: [Thread], first: Int, last: Int) -> Bool {
  opaque
  (every thread in threads {
    first <= thread.start <= last and @is_reached(thread.start, thread.step)
  })
    and every start: Size {
      every step, kind in @pattern.steps {
        if first <= start <= last and kind is :read(_, _) and @is_reached(start, step) {
          has_thread(threads, step, start)
        }
      }
    }
}

proof fn some_skips_glide(here: Place, skips: Times, from: Size, to: Size) {
  claim if here.glides_within(skips.count, from, to) { here.glides(from, to) }
}

proof fn skips_extend_glides(here: Place, from: Size, last: Size) {
  claim every to: Size {
    if here.glides(from, last) and here.skips(last, to) { here.glides(from, to) }
  }

  unfold here.glides(from, last)
  prove every skips: Times {
    every to: Size {
      if here.glides_within(skips.count, from, last) and here.skips(last, to) {
        here.glides(from, to)
      }
    }
  } by {
    prove here.glides_within(max(skips.count, 0) + 1, from, to)
    some_skips_glide(here, Times { count: max(skips.count, 0) + 1 }, from, to)
  }
}

proof fn closed_steps_keep_glides(here: Place, reached_at: [Int], from: Size) {
  require here.is_closed(reached_at, []) and reached_at.get(from) == here.at
  claim every to, last in reached_at {
    if here.glides(from, to) { last == here.at }
  }

  prove every skips: Times {
    every to, last in reached_at {
      if here.glides_within(skips.count, from, to) { last == here.at }
    }
  } by {
    closed_steps_keep_skips(here, reached_at, skips.count, from)
  }
}

proof fn closed_steps_keep_skips(here: Place, reached_at: [Int], skips: Int, from: Size) {
  require here.is_closed(reached_at, []) and reached_at.get(from) == here.at
  claim every to, last in reached_at {
    if here.glides_within(skips, from, to) { last == here.at }
  }

  decreases skips

  if skips > 0 { closed_steps_keep_skips(here, reached_at, skips - 1, from) }
}

proof fn settling_keeps_paths(here: Place, moving: [Thread], waiting: [Thread], found: Size?) {
  require here.has_moving(moving, 0, here.at) and here.has_settled(moving, waiting, found)
  claim here.has_waiting(waiting, 0, here.at)
  claim if found is some(start) { here.pattern.matches(here.text, start, here.at) }
  claim every start in 0..here.at + 1 {
    if here.pattern.matches(here.text, start, here.at) { found is some(oldest) and oldest <= start }
  }
}

proof fn reading_keeps_paths(
  here: Place,
  waiting: [Thread],
  moving: [Thread],
  first: Size,
  last: Size,
) {
  spec direction = here.pattern.direction
  spec next = here.at + direction.stride()

  require here.at <= here.text.size and 0 <= next <= here.text.size
  require direction.is_before(first, next) and direction.is_before(last, next)
  require here.has_waiting(waiting, first, last)
  require here.pattern.has_read(here.text[min(here.at, next)], waiting, moving)

  claim Place { ..here, at: next }.has_moving(moving, first, last)
}

// Once no thread is waiting, nothing further on can match.
proof fn paths_end(here: Place, start: Size) {
  spec direction = here.pattern.direction

  require here.has_waiting([], start, start) and not direction.is_before(here.at, start)

  claim every end in 0..here.text.size + 1 {
    if direction.is_before(here.at, end) { not here.pattern.matches(here.text, start, end) }
  } by {
    nothing_is_reached(here, start, end)
  }
}

proof fn nothing_is_reached(here: Place, start: Size, end: Size) {
  spec direction = here.pattern.direction

  require here.has_waiting([], start, start) and not direction.is_before(here.at, start)
  require direction.is_before(here.at, end)

  claim every step: Size { not here.pattern.reaches(here.text, start, step, end) }

  decreases (end - here.at).abs()

  if end - direction.stride() != here.at {
    nothing_is_reached(here, start, end - direction.stride())
  }
}
