import ./source { placeholder }

fn sample_elements() -> Elements {
  Elements { protected: Set.of(["code"]), line_breaks: Set.of(["br"]), blocks: Set.of(["p"]) }
}

fn reading_of(paragraph: Str) -> Reading {
  markup = Markup.new(paragraph)
  read(markup, sample_elements(), Stretch.whole(markup))
}

// Shows a placeholder as *.
fn seen(paragraph: Str) -> Text {
  reading_of(paragraph).chars.map(char => "{char}").join("").replace("{placeholder}", "*")
}

fn continues(paragraph: Str) -> List<Bool> {
  reading = reading_of(paragraph)
  List.filled_by(reading.chars.size, at => not reading.is_boundary(at))
}

test "formatting and comments are invisible" {
  expect seen("<b>電<!-- a. b -->源</b></i>!") == "電源!"
}

test "what the rules can't look into is one placeholder" {
  expect seen("a<img/>b<img>c<xref></xref>d<![CDATA[x]]>") == "a*b*c*d*"
  expect seen("a<CODE>x<code>y</code><b>z</b></CODE>b") == "a*b"
}

test "only a line break's tag is a new line" {
  expect seen("a<br>b<br/>c\r\nd\ne&#10;") == "a\nb\nc d e "
}

test "a run of ordinary spaces is one space if it has a new line in it" {
  expect seen("\n a\t\r\n\n <b>\t</b>b &#10;&#9;c  d\t e \n") == " a b c  d\t e "
  expect seen("a \n<br/>\n b\n &nbsp;\n c\n <img/> \n") == "a \n b \u{a0} c * "
}

test "CR and LF together are one Char, so no cut can go between them" {
  expect reading_of("a\r\nb").source.origins.map(each => each.start) == [0, 1, 3]
}

test "a space that carries an accent isn't part of a wrap" {
  expect seen("a\n   \u{301}") == "a  \u{301}"
  expect continues("a\n   \u{301}") == [false, false, false, true]
}

test "an entity is one character" {
  expect seen("&lt;b&gt;&quot;&#x3002;&#12290;&nbsp;") == "<b>\"。。\u{a0}"
  expect seen("&#X3002;") == "。"
  expect seen("&robot.name;&#xD800;&#x110000;&#99999999999999999999999;&#;") == "*****"
  expect seen("R&D &; &") == "R&D &; &"
}

test "a cut goes after closing tags and before opening ones" {
  paragraph = "<u><b>あ</b><!--c--></u><!--d--><i>い</i><!--e-->"
  found = reading_of(paragraph).source
  expect found.offset(0) == 0 and found.offset(2) == paragraph.size
  expect paragraph[..found.offset(1)] == "<u><b>あ</b><!--c--></u>"
}

test "an accent goes with its character, even past a tag" {
  expect continues("か<b>\u{3099}</b>e&#x301;x") == [false, true, false, true, false]
  expect reading_of("  \u{301}").skip_space(0) == 1
}

test "each named entity is the character that HTML gives it" {
  expect seen("&amp;&lt;&gt;&quot;&apos;&lsquo;&rsquo;&ldquo;&rdquo;&hellip;") == "&<>\"'‘’“”…"
  expect seen("&nbsp;&ensp;&emsp;&thinsp;") == "\u{a0}\u{2002}\u{2003}\u{2009}"
}

test "a stretch is read without what's around it, and its offsets are the paragraph's" {
  stretch = Stretch { start: 4, end: 13, first_tag: 1, end_tag: 3 }
  found = read(Markup.new("a<p>b<b>c</b></p>d"), sample_elements(), stretch)
  expect found.chars == ['b', 'c']
  expect [0, 1, 2].map(at => found.source.offset(at)) == [4, 5, 13]
}
