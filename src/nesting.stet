// Matches closers to openers, for tags and for brackets. The pairs that it makes never cross.

data Opener<K: Key + Copy + Owned> { key: K, at: Size }

pub type Nesting<K: Key + Copy + Owned> {
  openers: List<Opener<K>>,
  // How many openers have each key, so that a stray closer doesn't cost a search of them all.
  counts: Map<K, Int>,
}

pub fn Nesting.new() -> Nesting<K> { Nesting { openers: [], counts: Map() } }

pub fn Nesting.open(edit self, key: K, at: Size) {
  @openers.push(Opener { key, at })
  @counts.increment(key)
}

pub fn Nesting.is_open(self, key: K) -> Bool { @counts.get(key) is some(count) and count > 0 }

// Closes the innermost opener with this key, and returns its position. Any that were opened after
// it are left without a partner. If there's no such opener, nothing changes.
pub fn Nesting.close(edit self, key: K) -> Size? {
  if not @is_open(key) { return none }

  loop {
    opener = @openers.pop() else panic("a key that's counted has an opener")
    @counts.get_or_insert(opener.key, 0) -= 1
    if opener.key == key { return opener.at }
  }
}
