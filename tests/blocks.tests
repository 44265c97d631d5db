// A block's tags divide a paragraph into stretches, and lie between its segments.

import /splitter { Splitter }
import /src/languages { english_rules, japanese_rules }
import /src/rules { Rules }
import ./helpers { Language, explained, split, texts }

test "a list's items are segments, and a break between them is explained at its first tag" {
  found = split(
    english_rules(),
    "<p>Check these:<ul> <li>Cable</li> <li><b>Fuse F1. Replace it.</b></li> </ul>Then go.</p>",
  )
  expect texts(found)
    == ["Check these:", "Cable", "<b>Fuse F1.</b>", "<b>Replace it.</b>", "Then go."]
  expect explained(found) == [
    (15, `break: "ul" is a block`),
    (29, `break: "li" is a block`),
    (49, `break: "." is a break mark, and a space follows`),
    (66, `break: "li" is a block`),
  ]
  expect found.held == []
}

test "no exception, protected item or pair of brackets reaches across a block's tag" {
  row = "<row><entry>ERR.</entry><entry>204</entry><entry/><entry>軸（左</entry>"
    + "<entry>2．止めます。外します）</entry></row>"
  expect texts(split(japanese_rules(), row))
    == ["ERR.", "204", "軸（左", "2．止めます。", "外します）"]
  expect texts(split(english_rules(), "Stop.<p/> then go.")) == ["Stop.", "then go."]
}

test "formatting around a block is reopened in each segment, and a stray block tag divides too" {
  found = split(english_rules(), `<i>Parts<UL><li>Arm<li><img src="a.png"><li> </UL></i>`)
  expect texts(found) == ["<i>Parts</i>", "<i>Arm</i>", `<i><img src="a.png"></i>`]
  expect found.breaks.map(each => each.cause) == [:block("ul"), :block("li")]
  expect texts(split(english_rules(), "<b><p><i>Go. Stop.</i></p>C</li>D</b>"))
    == ["<b><i>Go.</i></b>", "<b><i>Stop.</i></b>", "<b>C</b>", "<b>D</b>"]
}

test "if blocks leave only blank stretches, there's one empty segment" {
  found = split(
    english_rules(),
    each("<p> <!-- none --> </p>", "<p/>", "<b><p><i> </i><br/></p></b>", "</i></p>"),
  )
  expect texts(found) == [""] and found.breaks == []
}

test "formatting stays in a stretch that has text, even if it only wraps a block" {
  expect texts(split(english_rules(), "Go.<b><p>Stop.</p></b>Wait."))
    == ["Go.<b></b>", "<b>Stop.</b>", "<b></b>Wait."]
}

test "each built-in block divides a paragraph in both languages" {
  names =
    "p div section title h1 h2 h3 h4 h5 h6 note ul ol li dl dlentry dt dd steps step cmd info "
      + "table tgroup colspec thead tbody tr row td th entry index-sort-as"
  splitter = Splitter.new(each(Language.all).rules())
  for name in names.words() {
    expect texts(splitter.split("a<{name}>b</{name}>c<{name}/>d")) == ["a", "b", "c", "d"]
  }
}

test "an element that isn't listed as a block is formatting" {
  rules =
    each(Rules { ..english_rules(), block_elements: [] }, Rules { marks: english_rules().marks })
  expect texts(split(rules, "<li>Stop. Go.</li>")) == ["<li>Stop.</li>", "<li>Go.</li>"]
}

test "a protected element, and anything in it, is never a block" {
  expect texts(split(english_rules(), "Type <code><p>a</p></code> now."))
    == ["Type <code><p>a</p></code> now."]

  var rules = english_rules()
  rules.protected_elements.push("LI")
  expect texts(split(rules, "A<li>B. <p>C</p></li>D<li>E")) == ["A<li>B. <p>C</p></li>D<li>E"]
}
