// A note is split apart from the text around it, whose rules see nothing there.

import /splitter { Split, Splitter }
import /src/languages { english_rules, japanese_rules }
import /src/rules { Rules }
import /src/segments

fn split(paragraph: Str, language: Rules = english_rules()) -> Split {
  found = Splitter.new(language).split(paragraph)
  expect segments.join(found.segments) == paragraph
  found
}

fn texts(found: Split) -> List<Text> { found.segments.map(segment => segment.text()) }

// Each | in the example is where a segment should start, and each ^ is a note.
fn expect_breaks(example: Str) {
  noted = example.replace("^", each("<fn/>", "<FN></FN>", "<indexterm>A. (B。<p>C</p></indexterm>"))
  found = split(noted.replace("|", ""), japanese_rules())
  expect found.segments.map(part => part.source + part.space_after).join("|") == noted
}

test "the rules see nothing where a note is, not even a picture" {
  expect_breaks(
    each(
      "See p.^ |Go.",
      "See p. ^3.",
      "Fi^g^.^ A.",
      "Stop.^Go.",
      "Stop. ^then go.",
      "「完了。^」^と出ます。",
    )
  )
}

test "a note between two sentences goes with the earlier, unless a space comes before it" {
  expect_breaks(
    each(
      "切る。^^|次。",
      "切る。<!--c--><b>^|次。</b>",
      "切る。<b>^</b>|次。",
      "Stop.^ |^ Go.",
      "Stop.<br/>|^Go.",
      "Stop.\n  |^\n  Go.",
      "Stop. |<b>^</b> Go.",
      "<b>Stop. |^ </b>Go.",
      "<b>Stop. </b>|^Go.",
    )
  )
}

test "the spaces around a stretch stay outside its segment, even beside a note" {
  source = each("<fn/>", "<fn/> <fn/>", "<fn/> Go.", "Go. <fn/>", "<b>Go. <fn/></b>")
  (before, after) = (each("", " ", "<p>\n  "), each("", " ", "\n  </p>"))
  expect split(before + source + after).segments
      .map(part => [part.space_before, part.source, part.space_after])
    == [[before, source, after]]
}

test "a note's tag with no partner is no note" {
  expect texts(split("切る。<fn>次。</indexterm>終わり。", japanese_rules()))
    == ["切る。", "<fn>次。</indexterm>", "終わり。"]
}

test "a name that's a note and a block is refused" {
  var language = english_rules()
  language.block_elements.push("FN")
  expect Splitter.new(language) fails :element_conflict("fn")
}
