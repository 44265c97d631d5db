expect "aZ9_éＥ２".char_list().all(is_word)
expect not "あアｱー漢々 -.。".char_list().any(is_word)

test "a set has the characters of each member, up to both ends of a range" {
  hiragana = property("Hiragana") else panic("it's a script")
  is_negated = each(false, true)
  set = CharSet { members: [range('b', 'd'), hiragana, :space], is_negated }
  expect "bcdぁん\u{3000}".char_list().all(char => set.has(char) != is_negated)
  expect "aeア漢".char_list().all(char => set.has(char) == is_negated)
}
