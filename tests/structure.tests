// Tries the rules on blocks, notes and line breaks on generated paragraphs. The checks use none of
// the library's own parsers.

import /splitter { Split, Splitter }
import /src/rules { Rules }
import /src/segments { Segment }
import ./helpers { Language, explained, split }

// Each is one character, or markup that's read as one or as nothing.
table Piece  | spelling: Str                 | is_space: Bool {
  capital    | "E"                           | false
  small      | "p"                           | false
  digit      | "1"                           | false
  particle   | "と"                          | false
  period     | "."                           | false
  full_stop  | "。"                          | false
  question   | "？"                          | false
  entity     | "&#x3002;"                    | false
  open       | "「"                          | false
  close      | "」"                          | false
  quote      | "\""                          | false
  star       | "*"                           | false
  accent     | "\u{3099}"                    | false
  picture    | "<img/>"                      | false
  sup        | "<sup>1</sup>"                | false
  code       | "<code><p><fn/></p>。</code>" | false
  space      | " "                           | true
  wrap       | "\n"                          | true
  wide_space | "\u{3000}"                    | true
  line_break | "<br/>"                       | true
  comment    | "<!--<p>-->"                  | false
}

// Two are formatting, two are blocks and one is a note.
type Element = b | i | li | entry | indexterm

type Step = write(Piece) | sentence | start(Element) | stop | empty(Element)

// Returns text with balanced tags.
fn written(steps: [Step]) -> Text {
  var text = "", open = List<Element>()
  for step in steps {
    match step {
      :write(piece) => text.add(piece.spelling)
      :sentence => text.add("Go. Wait。")
      :start(element) => {
        text.add("<{element.name}>")
        open.push(element)
      }
      :stop => if open.pop() is some(element) { text.add("</{element.name}>") }
      :empty(element) => text.add("<{element.name}/>")
    }
  }

  for element in reverse open { text.add("</{element.name}>") }
  text
}

// Lists the segments from one offset to another, with their notes, the breaks between them and the
// marks held in them. Offsets count from `start`.
fn described(found: Split, start: Int, end: Int, around: (Str, Str) = ("", "")) -> List<Text> {
  var lines = List<Text>()
  for index, part in found.segments {
    if not (start <= part.start < end) { continue }

    if not lines.is_empty() {
      lines.push("{found.breaks[index - 1].offset - start} {found.breaks[index - 1]}")
    }

    lines.push("{part.start - start} {around.0}{part.text()}{around.1}")
    for note in part.notes { lines.append(described(note.content, start, end)) }
  }

  held = found.held.filter(each => start <= each.offset < end)
  lines + held.map(each => "{each.offset - start} {each}")
}

// The letter keeps the text from being blank.
fn with_letter(first: [Step], last: [Step]) -> Text {
  written(first + [Step.write(:capital)] + last)
}

test "text gives the same segments and reasons in a block as it does alone" (
  language: Language,
  before: List<Step>,
  steps: (List<Step>, List<Step>),
  after: List<Step>,
) {
  text = with_letter(steps.0, steps.1)
  lead = written(before) + "<u><ul><p>"
  found = split(language.rules(), "{lead}{text}</p></ul></u>{written(after)}")
  expect described(found, lead.size, lead.size + text.size)
    == described(split(language.rules(), text), 0, text.size, ("<u>", "</u>"))
}

test "text gives the same segments and reasons in a note, where its own notes are blocks" (
  language: Language,
  before: List<Piece>,
  steps: List<Step>,
) {
  // A block whose name is as long stands in for each note.
  text = written(steps)
  var rules = language.rules()
  rules.block_elements.push("indexitem")
  alone = Splitter.new(rules).split(text.replace("indexterm", "indexitem"))

  lead = "<u>" + before.map(piece => piece.spelling).join("") + "<fn>"
  [note] = split(language.rules(), "{lead}{text}</fn>E</u>").segments.flat_map(part => part.notes)
    else panic("there's one note")
  expect described(note.content, lead.size, lead.size + text.size + 1)
    == described(alone, 0, text.size + 1).map(line => line.replace("indexitem", "indexterm"))
}

test "a note changes no break or reason, and goes with the earlier text unless after a space" (
  language: Language,
  drawn: List<(Piece, Bool)>,
  content: List<Step>,
) {
  note = "<fn>{written(content)}</fn>"
  var plain = "E", noted = "E", offsets = Map<Int, Int>(), anchors = List<(Int, Bool)>()
  var last_text = 0, is_after_space = false
  for (piece, has_note) in drawn + [(Piece.capital, false)] {
    if has_note {
      noted.add(note)
      anchors.push((last_text, is_after_space))
    }

    offsets[noted.size] = plain.size
    if piece is not :comment {
      is_after_space = piece.is_space
      if not piece.is_space { last_text = noted.size }
    }

    plain.add(piece.spelling)
    noted.add(piece.spelling)
  }

  found = split(language.rules(), noted)
  expect explained(found)
      .map(((offset, why)) => (offsets.get(offset) else panic("a piece starts there"), why))
    == explained(split(language.rules(), plain))

  // After a space, it's with the next thing that isn't one.
  var given = 0
  for part in found.segments {
    for each in part.notes {
      (anchor, is_later) = anchors[given]
      if is_later {
        expect offsets.any(
          (offset, _) => each.end < offset < end_of(part) and is_text(noted[offset..])
        )
      } else {
        expect part.start <= anchor
      }

      given += 1
    }
  }

  expect given == anchors.size
}

fn end_of(part: Segment) -> Int { part.start + part.source.size }

fn is_text(rest: Str) -> Bool {
  Piece.all.any(
    piece => not piece.is_space and piece is not :comment and rest.starts_with(piece.spelling)
  )
}

// Returns the texts of all the segments, including those of notes.
fn all_texts(found: Split) -> List<Text> {
  found.segments.flat_map(
    part => [part.text()] + part.notes.flat_map(note => all_texts(note.content))
  )
}

type Tagging = opening | closing | empty

test "each character is in just one segment, however the tags are paired" (
  language: Language,
  drawn: List<(Piece?, Element, Tagging)>,
  is_numbered: List<Bool>,
) {
  var paragraph = "", letters = List<Text>()
  for index, (piece, element, tagging) in drawn {
    paragraph.add(piece?.spelling else "")
    if is_numbered.get(index) == true {
      letters.push("&#{0x4e00 + index};")
      paragraph.add(letters[letters.size - 1])
    }

    paragraph.add(match tagging {
      :opening => "<{element.name}>"
      :closing => "</{element.name}>"
      :empty => "<{element.name}/>"
    })
  }

  seen = all_texts(split(language.rules(), paragraph)).join("|")
  for letter in letters { expect seen.count(letter) == 1 }
  for piece in [Piece.full_stop, :period, :entity, :picture, :sup, :code] {
    expect seen.count(piece.spelling) == paragraph.count(piece.spelling)
  }

  expect not seen.contains("li") and not seen.contains("entry")
}

fn is_balanced(text: Str) -> Bool {
  var open = List<Text>()
  for part in text.replace(Piece.comment.spelling, "").split('<').list()[1..] {
    tag = part.cut('>').0
    if tag.strip_prefix("/") is some(name) {
      if open.pop() != name { return false }
    } else if not tag.ends_with("/") {
      open.push(tag)
    }
  }

  open.is_empty()
}

test "each segment is balanced, in a block or a note too" (language: Language, steps: List<Step>) {
  expect all_texts(split(language.rules(), written(steps))).all(text => is_balanced(text))
}

// Has a line break after each step that says so.
fn with_line_breaks(steps: [(Step, Bool)]) -> Text {
  written(steps.flat_map(((step, is_last)) => {
    line: List<Step> = if is_last { [step, :write(:line_break)] } else { [step] }
    line
  }))
}

fn without_switch(language: Language) -> Splitter {
  Splitter.new(Rules { ..language.rules(), splits_at_line_breaks: false })
}

// Whether it has only spaces, comments and formatting. An element with nothing in it is a picture.
fn is_blank(source: Str) -> Bool {
  if source.contains("<b></b>") or source.contains("<i></i>") { return false }

  var rest = copy source
  for markup in ["<b>", "</b>", "<i>", "</i>", "<br/>", Piece.comment.spelling, "\u{3000}"] {
    rest = rest.replace(markup, " ")
  }

  rest.is_blank()
}

fn count_blank(found: Split) -> Int {
  found.segments.sum(part => {
    (if is_blank(part.source) { 1 } else { 0 }) + part.notes.sum(note => count_blank(note.content))
  })
}

test "a line break never adds a blank segment" (language: Language, steps: List<(Step, Bool)>) {
  paragraph = with_line_breaks(steps)
  expect count_blank(split(language.rules(), paragraph))
    == count_blank(without_switch(language).split(paragraph))
}

test "the switch changes nothing in a paragraph with no line break" (
  language: Language,
  steps: List<Step>,
) {
  paragraph = written(steps.filter(step => step != :write(:line_break)))
  expect split(language.rules(), paragraph) == without_switch(language).split(paragraph)
}

// What may stand between two lines, inside <u> and </u>.
table Filler | spelling: Str {
  space      | " "
  wrap       | "\n "
  line_break | "<br/>"
  comment    | "<!--c-->"
  note       | "<fn>a</fn>"
  bold       | "<b> </b>"
  switch     | " </u><u> "
}

test "the spaces, formatting and notes at a line break go where they do after a mark" (
  language: Language,
  before: List<Filler>,
  after: List<Filler>,
) {
  gap = (before + [Filler.line_break] + after).map(filler => filler.spelling).join("")
  marked = without_switch(language).split("<u>Stop!{gap}Go</u>").segments
  found = split(language.rules(), "<u>Stops{gap}Go</u>")
  expect found.segments
    == marked.map(part => Segment { ..part, source: part.source.replace("Stop!", "Stops") })
  expect found.breaks.map(each => each.offset) == [8 + gap.cut_text("<br/>").0.size]
}
