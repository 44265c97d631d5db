// Matches closers to openers, for tags and for brackets. The pairs that it makes never cross.

pub data Opener<K: Key + Copy + Owned> { key: K, at: Size }

pub type Nesting<K: Key + Copy + Owned> {
  pub readonly openers: List<Opener<K>>,
  // How many openers have each key, so that a stray closer doesn't cost a search of them all.
  counts: Map<K, Int>,
}
  claim every key: K {
    (@counts.get(key) else 0) == @openers.count(opener => opener.key == key)
  }

pub fn Nesting.new() -> Nesting<K> { Nesting { openers: [], counts: Map() } }

pub fn Nesting.open(edit self, key: K, at: Size) {
  claim @openers == old @openers + [Opener { key, at }]

  @openers.push(Opener { key, at })
  @counts.increment(key)
}

pub fn Nesting.is_open(self, key: K) -> Bool { @counts.get(key) is some(count) and count > 0 }

// Closes the innermost opener with this key, and returns its position. Any that were opened after
// it are left without a partner. If there's no such opener, nothing changes.
pub fn Nesting.close(edit self, key: K) -> Size? {
  spec before = old @openers
  claim @openers.size <= before.size and @openers == before[..@openers.size]
  claim if result is some(at) {
    before.get(@openers.size) == Opener { key, at }
      and every i in @openers.size + 1..before.size { before[i].key != key }
  } else {
    @openers.size == before.size and every opener in before { opener.key != key }
  }

  if not @is_open(key) { return none }

  loop {
    invariant @openers.size <= before.size and @openers == before[..@openers.size]
    invariant every i in @openers.size..before.size { before[i].key != key }

    opener = @openers.pop() else panic("a key that's counted has an opener")
    @counts.get_or_insert(opener.key, 0) -= 1
    if opener.key == key { return opener.at }
  }
}
