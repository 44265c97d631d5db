// Finds a stretch's protected items, bracketed passages and footnote marks.

part of breaks

// A stretch's text, and what the rules have found in it.
pub type Survey {
  pub readonly reading: Reading,
  // For each Char, the index of a protected item that it's in.
  pub readonly protected_by: List<Size?>,
  pub readonly passages: List<Passage>,
  pub readonly prose: Prose,
}
  claim @prose.positions.size == @reading.chars.size + 1
  claim @protected_by.size == @reading.chars.size and brackets.are_apart(@passages)

pub fn survey(take text: Reading, compiled: Compiled) -> Survey {
  claim identical(result.reading, old text) and result.is_by(compiled)

  protected_by = find_protected(text.chars, compiled.protected_items)
  passages = brackets.find_passages(text.chars, compiled.roles, protected_by, compiled.pairing)
  prose = footnotes.leave_out(text, compiled)
  Survey { reading: text, protected_by, passages, prose }
}

// It has just what these rules find.
pub spec fn Survey.is_by(self, compiled: Compiled) -> Bool {
  opaque
  @bracketed(compiled).has_passages(@passages, @reading.chars.size)
    and @prose.is_of(@reading, compiled)
    and every at, found in @protected_by {
      is_first_to_cover(found, compiled.protected_items, @reading.chars, at)
    }
}

pub spec fn Survey.bracketed(self, compiled: Compiled) -> Bracketed {
  Bracketed {
    chars: @reading.chars,
    roles: compiled.roles,
    protected_by: @protected_by,
    pairing: compiled.pairing,
  }
}

// Returns the outermost passage that the Char is in, counting its brackets.
pub fn Survey.passage_at(self, at: Size) -> Passage? {
  claim if result is some(found) { @passages.has(found) and found.has(at) }
  claim every passage in @passages {
    if passage.has(at) { result == passage }
  }

  passage = try @passages.get(@passages.partition_point(each => each.close < at))
  if passage.open <= at { passage } else { none }
}

fn find_protected(chars: [Char], items: [CompiledItem]) -> List<Size?> {
  claim result.size == chars.size
  claim every at, found in result { is_first_to_cover(found, items, chars, at) }

  var protected_by = List<Size?>.filled(chars.size, none)
  for index, item in reverse items {
    invariant every at, found in protected_by {
      (if found is some(first) {
        index <= first < items.size and items[first].pattern.covers(chars, at)
      })
        and every other in index..(found else items.size) {
          not items[other].pattern.covers(chars, at)
        }
    }

    spec before = protected_by
    parts = item.pattern.cover(chars)
    for done, found in parts {
      invariant every at, now in protected_by {
        now == if pattern.is_in(parts[..done], at) { index } else { before[at] }
      }

      protected_by[found.start..found.end].fill(index)
    }
  }

  protected_by
}

// `found` is the first of the items that has the Char in one of its matches, or none if none has.
pub spec fn is_first_to_cover(
  found: Size?,
  items: [CompiledItem],
  chars: [Char],
  at: Size,
) -> Bool {
  (if found is some(index) {
    index < items.size and items[index].pattern.covers(chars, at)
  }) and every index in 0..(found else items.size) { not items[index].pattern.covers(chars, at) }
}
