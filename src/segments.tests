// Cuts a paragraph with balanced tags at each |, which stands for the space between segments.
fn cut_at_bars(paragraph: Str) -> List<Segment> {
  var spans = List<Span>(), start: Size = 0
  for part in paragraph.split('|') {
    spans.push(Span { start, end: start + part.size })
    start += part.size + 1
  }

  cut(Markup.new(paragraph), Elements {}, spans, [])
}

fn texts_between_bars(paragraph: Str) -> List<Text> {
  cut_at_bars(paragraph).map(segment => segment.text())
}

test "formatting is closed from the inside out, and reopened with its attributes" {
  expect texts_between_bars(`a<Link to="x">b<i>c|d|e</i>f|g</Link>`) == [
    `a<Link to="x">b<i>c</i></Link>`,
    `<Link to="x"><i>d</i></Link>`,
    `<Link to="x"><i>e</i>f</Link>`,
    `<Link to="x">g</Link>`,
  ]
}

test "nothing is added where no formatting spans the cut" {
  expect texts_between_bars("<b>あ</b>|<i>い</i>") == ["<b>あ</b>", "<i>い</i>"]
}

test "joining leaves out the added tags and keeps the space between segments" {
  paragraph = each("", "|", "<b>a|b</b>|c|")
  expect join(cut_at_bars(paragraph)) == paragraph
}

test "the space around the only segment is kept beside it" {
  segments = cut(Markup.new("\u{3000}a\n"), Elements {}, [Span { start: 3, end: 4 }], [])
  expect segments.map(each => [each.space_before, each.source, each.space_after].join("|"))
    == ["\u{3000}|a|\n"]
}
