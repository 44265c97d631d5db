fn sample_elements() -> Elements {
  Elements { protected: Set.of(["code"]), blocks: Set.of(["p", "li", ""]), notes: Set.of(["fn"]) }
}

// Shows the stretches with a | between each two.
fn divided(paragraph: Str) -> Text {
  find_stretches(Markup.new(paragraph), sample_elements())
    .map(stretch => paragraph[stretch.start..stretch.end])
    .join("|")
}

test "every tag of a block divides the paragraph" {
  expect divided("a<P>b<b>c</b></p><p/>d<li>e</p>") == "a|b<b>c</b>||d|e|"
}

test "a paragraph with no block is one stretch" {
  paragraph = each("", "a<b>b</b>", "a<!-- <p> --><![CDATA[<p>]]>")
  expect divided(paragraph) == paragraph
}

test "nothing in a protected element is a block" {
  expect divided("a<code><p>b</p><li></code><p>c") == "a<code><p>b</p><li></code>|c"
  expect divided("a<code>b<p>c") == "a<code>b|c"
}

test "a block in a note doesn't divide the text around the note" {
  expect divided("a<fn>b<p>c</p><fn/></fn>d<p>e<fn>f<p>g") == "a<fn>b<p>c</p><fn/></fn>d|e<fn>f|g"
}
