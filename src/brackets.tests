// A bracket that follows a colon is protected.
fn passages(text: Str) -> List<Text> {
  pairs = ["()", "「」", `""`, "''", "‘’"].map(pair => pair.char_list())
  brackets = pairs.map(pair => BracketPair { open: pair[0], close: pair[1], kind: :quotation })
  roles = rules.compile(rules.Rules { brackets }).roles
  chars = text.char_list()
  protected_by =
    List<Size?>.filled_by(chars.size, at => if chars.get(at - 1) == ':' { 0 } else { none })
  find_passages(chars, roles, protected_by, Pairing {})
    .map(found => chars[found.open..found.close + 1].map(char => "{char}").join(""))
}

test "only the outermost passages are returned" {
  expect passages("a(b(c)「d」)e「f」") == ["(b(c)「d」)", "「f」"]
}

test "a bracket with no partner encloses nothing" {
  expect passages("1) a (b 「c」 d") == ["「c」"]
  expect passages("(a「b) c」") == ["(a「b)"]
}

test "a straight quote opens or closes by what's beside it" {
  expect passages(`A 12" arm, a 14" base, "one" and "two"`) == [`"one"`, `"two"`]
  expect passages(`a " b "c"`) == [`"c"`]
  expect passages(`a " b" c`) == []
  expect passages(`"never closed ("one")`) == [`("one")`]
  expect passages(`画面に"停止。"と出る`) == [`"停止。"`]
  expect passages(`"a 'b.'" c`) == [`"a 'b.'"`]
}

test "an apostrophe isn't a quote" {
  expect passages("‘Don’t go’ isn't the users' 'own'") == ["‘Don’t go’", "'own'"]
  expect passages("キー's'と 's b' と®'s c'") == ["'s'", "'s b'"]
}

test "a protected bracket doesn't count" { expect passages("(a :) b)") == ["(a :) b)"] }
