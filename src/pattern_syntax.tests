fn problem(pattern: Str) -> Text {
  _ = parse(pattern) catch e { return e.message }
  "none"
}

test "the usual syntax is accepted" {
  pattern =
    each("", "a|", `^\b(?:E|ＥＲＲ)[-.]?\d{2,4}(\.\w+)*$`, `[^\s\]a-z-]\p{Hiragana}{2,}\S\D\W\n`)
  expect problem(pattern) == "none"
}

test "a mistake is named" {
  expect problem("(a") == "a ( isn't closed"
  expect problem("a)") == "a ) closes nothing"
  expect problem("[a") == "a [ isn't closed"
  expect problem("[]") == "a set is empty"
  expect problem("[z-a]") == "the range z-a is backward"
  expect problem(each("[!--a]", "[a-z--b]"))
    == `-- isn't supported in a set, so put a \ before it to match it`
  expect problem("*a") == "a * has nothing to repeat"
  expect problem(`a{2`) == `a { isn't closed`
  expect problem(`a{3,2}`) == "the count 3,2 is backward"
  expect problem(`a{-1}`) == `"-1" isn't a count`
  expect problem(each("(?<![a]b)", "(?<![a]+)", "(?<![a]")) == "a (?<! can only have one set in it"
  expect problem(`a\`) == "it ends too soon"
  expect problem(`\p{Klingon}`) == "Unicode has no property named Klingon"
}

test "syntax that other engines have is refused, and not misread" {
  expect problem(each(`(a)\1`, "(?=a)", "(?<=[a])", "(?<!a)", "(?i)a", "a+?", `\x41`, `[\S]`))
    != "none"
}

test "deep nesting is refused before it can overflow the stack" {
  expect problem("(".repeat(32) + ")".repeat(32)) == "none"
  expect problem("(".repeat(100_000)) == "its groups are nested more than 32 deep"
}

test "no text makes the parser panic" (pattern: Text) { _ = problem(pattern) }
