// A note is split apart from the text around it, whose rules see nothing there.

import /splitter { Split, Splitter }
import /src/languages { english_rules, japanese_rules }
import /src/rules { Rules }
import ./helpers { expect_breaks, explained, split, texts }

// For each segment, the texts of each of its notes.
fn note_texts(found: Split) -> List<List<List<Text>>> {
  found.segments.map(segment => segment.notes.map(note => texts(note.content)))
}

test "a note is split on its own, without the formatting around it" {
  found = split(
    english_rules(),
    "<b>Stop the arm.<fn>This takes 2 s. It depends on the load.</fn> Open the door.</b>",
  )
  expect texts(found) == ["<b>Stop the arm.<fn></fn></b>", "<b>Open the door.</b>"]
  expect found.breaks.map(each => each.offset) == [15]
  expect note_texts(found) == [[["This takes 2 s.", "It depends on the load."]], []]

  note = found.segments[0].notes[0]
  expect (note.start, note.end) == (20, 59)
  expect note.content.segments.map(each => each.start) == [20, 36]
  expect explained(note.content) == [(34, `break: "." is a break mark, and a space follows`)]
}

test "a segment gives its notes in order, and each level of an index term is a segment" {
  paragraph = "アーム<indexterm>アーム<indexterm>停止</indexterm></indexterm>を止めます。"
    + `<fn id="a">約2秒です。</fn>「完了。」<fn>緑色です。</fn>と出ます。`
  found = split(japanese_rules(), paragraph)
  expect texts(found) == [
    `アーム<indexterm></indexterm>を止めます。<fn id="a"></fn>`,
    "「完了。」<fn></fn>と出ます。",
  ]
  expect note_texts(found) == [[["アーム", "停止"], ["約2秒です。"]], [["緑色です。"]]]
  expect explained(found.segments[0].notes[0].content) == [(29, `break: "indexterm" is a block`)]
}

test "a note cuts no error code, and is a segment if it's alone in a block" {
  paragraph =
    "<p>If ERR.<indexterm>alarm</indexterm> 204 appears, stop. <fn>See p. 3.</fn>Reset it.</p>"
      + "<p><indexterm>arm</indexterm></p>"
  found = split(english_rules(), paragraph)
  expect texts(found) == [
    "If ERR.<indexterm></indexterm> 204 appears, stop.",
    "<fn></fn>Reset it.",
    "<indexterm></indexterm>",
  ]
  expect note_texts(found) == [[["alarm"]], [["See p. 3."]], [["arm"]]]
  expect found.segments[1].notes[0].content.held.map(each => each.offset) == [67]
}

test "a protected element, and anything in it, is never a note" {
  parts: List<Text> = [
    "<uicontrol>保存しますか？</uicontrol>で止めます。",
    "<msgph>異常です。停止します。</msgph>が出ます。",
    "<code><p>a</p><fn>b</fn></code>と書きます。",
  ]
  found = split(japanese_rules(), parts.join(""))
  expect texts(found) == parts and note_texts(found) == [[], [], []]

  var rules = english_rules()
  rules.protected_elements.push("fn")
  protected = split(rules, "Stop.<fn>Go. Now.</fn> Wait.")
  expect texts(protected) == ["Stop.<fn>Go. Now.</fn>", "Wait."]
    and note_texts(protected) == [[], []]
}

test "a note's blocks and notes divide only its own content" {
  found = split(
    english_rules(),
    "Go<fn><b>One<p>two</p>three<fn/>four<fn>five<fn>six</fn></fn></b></fn> on.",
  )
  expect texts(found) == ["Go<fn></fn> on."]
  expect note_texts(found)
    == [[["<b>One</b>", "<b>two</b>", "<b>three</b>", "<b>four</b>", "<b>five</b>", "<b>six</b>"]]]
}

test "an empty note has one empty segment" {
  found = split(japanese_rules(), "切る。<fn/><fn></fn><fn> <p/></fn>次。")
  expect texts(found) == ["切る。<fn/><fn></fn><fn></fn>", "次。"]
  expect note_texts(found) == [[[""], [""], [""]], []]
}

test "a caller's own rules have no notes" {
  found = split(Rules { marks: english_rules().marks }, "<fn>Stop. Go.</fn>")
  expect texts(found) == ["<fn>Stop.</fn>", "<fn>Go.</fn>"] and note_texts(found) == [[], []]
}

// Each ^ in the example is a note.
fn expect_breaks_with_notes(example: Str) {
  note = each("<fn/>", "<FN></FN>", "<indexterm>A. (B。<p>C</p></indexterm>")
  expect_breaks(japanese_rules(), example.replace("^", note))
}

test "the rules see nothing where a note is, not even a picture" {
  expect_breaks_with_notes(
    each(
      "See p.^ |Go.",
      "See p. ^3.",
      "Fi^g^.^ A.",
      "Stop.^Go.",
      "Stop. ^then go.",
      "「完了。^」^と出ます。",
    )
  )
}

test "a note between two sentences goes with the earlier, unless a space comes before it" {
  expect_breaks_with_notes(
    each(
      "切る。^^|次。",
      "切る。<!--c--><b>^|次。</b>",
      "切る。<b>^</b>|次。",
      "Stop.^ |^ Go.",
      "Stop.<br/>|^Go.",
      "Stop.\n  |^\n  Go.",
      "Stop. |<b>^</b> Go.",
      "<b>Stop. |^ </b>Go.",
      "<b>Stop. </b>|^Go.",
    )
  )
}

test "the spaces around a stretch stay outside its segment, even beside a note" {
  source = each("<fn/>", "<fn/> <fn/>", "<fn/> Go.", "Go. <fn/>", "<b>Go. <fn/></b>")
  (before, after) = (each("", " ", "<p>\n  "), each("", " ", "\n  </p>"))
  expect split(english_rules(), before + source + after).segments
      .map(part => [part.space_before, part.source, part.space_after])
    == [[before, source, after]]
}

test "a note's tag with no partner is no note" {
  expect texts(split(japanese_rules(), "切る。<fn>次。</indexterm>終わり。"))
    == ["切る。", "<fn>次。</indexterm>", "終わり。"]
  expect note_texts(split(english_rules(), "<fn>One<indexterm>two</fn>"))
    == [[["One<indexterm>two"]]]
}

test "a name that's a note and a block is refused" {
  var rules = english_rules()
  rules.block_elements.push("FN")
  expect Splitter.new(rules) fails :element_conflict("fn")
}
