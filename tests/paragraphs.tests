// Tries the rules in NOTES.md on generated paragraphs. What should hold is noted as each paragraph
// is written, so the checks use none of the library's own parsers.

import /splitter { Splitter }
import /src/languages { japanese_rules }
import /src/rules { Rules }
import /src/segments
import /src/tags
import ./helpers { Language, split, texts }

// No cut may fall inside a piece that's whole.
table Piece       | spelling: Str                | is_whole: Bool {
  english         | "Stop it. "                  | false
  japanese        | "止める。"                   | false
  word            | "Arm"                        | true
  period          | "."                          | true
  full_stop       | "。"                         | true
  question        | "？"                         | true
  space           | " "                          | true
  line_end        | "\r\n"                       | true
  line_break      | "<br/>"                      | true
  picture         | `<img alt="A. B。C"/>`       | true
  comment         | "<!-- A. B。C -->"           | true
  instruction     | "<?page A. B。C?>"           | true
  cdata           | "<![CDATA[A. B。C]]>"        | true
  quoted_angle    | `<x a='>' b="。C"/>`         | true
  nested_code     | "<kbd><kbd>A</kbd>。B</kbd>" | true
  entity          | "&#x3002;"                   | true
  accented_mark   | "。\u{3099}"                 | true
  accented_space  | " \u{301}"                   | true
  emoji           | "！\u{fe0f}"                 | true
  code            | "<code>A. B。C</code>"       | true
  error_code      | "をERR. 204"                 | true
  wide_error_code | "をＥ－１０．２"             | true
  web_address     | "https://a.jp/?q"            | true
  abbreviation    | "をFig. A"                   | true
  exception       | "をNo. 5"                    | true
}

table Format | opening: Str      | closing: Str {
  bold       | "<b>"             | "</b>"
  italic     | "<I>"             | "</I>"
  emphasis   | "<強調>"          | "</強調>"
  link       | `<a href="A. B">` | "</a>"
}

// Every built-in pair that both languages have. A straight quote depends on what's beside it, and a
// web address can take in an ASCII bracket, so those come with a space outside them.
table Bracket    | opening: Str | closing: Str {
  corner         | "「"         | "」"
  white_corner   | "『"         | "』"
  narrow_corner  | "｢"          | "｣"
  double_prime   | "\u{301d}"   | "\u{301f}"
  straight       | ` "A`        | `." `
  other_prime    | "\u{301d}"   | "\u{301e}"
  wide_straight  | " \u{ff02}A" | ".\u{ff02} "
  single         | " 'A"        | ".' "
  wide_single    | " ＇A"       | ".＇ "
  curly          | "“"          | "”"
  single_curly   | "‘"          | "’ "
  spelled_curly  | "&ldquo;"    | "&rdquo;"
  round          | " ("         | ") "
  square         | " ["         | "] "
  brace          | " \{"        | "} "
  wide_round     | "（"         | "）"
  wide_square    | "［"         | "］"
  wide_brace     | "\u{ff5b}"   | "\u{ff5d}"
  lenticular     | "【"         | "】"
  tortoise_shell | "〔"         | "〕"
  angle          | "〈"         | "〉"
  double_angle   | "《"         | "》"
}

type Step = write(Piece) | sentence | start(Format) | stop | quote(Bracket) | unquote

// A paragraph with balanced tags, and the byte ranges that can't be cut.
type Draft { text: Text = "", whole: List<(Int, Int)> = [] }

fn Draft.add_whole(edit self, spelling: Str) {
  @whole.push((@text.size, @text.size + spelling.size))
  @text.add(spelling)
}

fn draft(steps: [Step]) -> Draft {
  var written = Draft {}, formats = List<Format>(), quotes = List<(Int, Bracket)>()
  for step in steps {
    match step {
      :write(piece) => if piece.is_whole {
        written.add_whole(piece.spelling)
      } else {
        written.text.add(piece.spelling)
      }
      :sentence => written.text.add("Go. Wait。")
      :start(format) => {
        written.add_whole(format.opening)
        formats.push(format)
      }
      :stop => if formats.pop() is some(format) { written.add_whole(format.closing) }
      :quote(bracket) => {
        quotes.push(
          (written.text.size + if bracket.opening.starts_with(" ") { 1 } else { 0 }, bracket)
        )
        written.text.add(bracket.opening)
      }
      :unquote => if quotes.pop() is some((start, bracket)) {
        written.whole.push((start, written.text.size + bracket.closing.trim_end().size))
        written.text.add(bracket.closing)
      }
    }
  }

  for format in reverse formats { written.add_whole(format.closing) }
  written
}

// Returns each Char that isn't in a Format's tag, with the formats that it's in. Returns none if
// the tags aren't balanced.
fn formatted(text: Str) -> List<(Char, List<Format>)>? {
  var rest = text, open = List<Format>(), chars = List<(Char, List<Format>)>()
  while not rest.is_empty() {
    if Format.all.first_where(each => rest.starts_with(each.opening)) is some(format) {
      open.push(format)
      rest = rest[format.opening.size..]
    } else if Format.all.first_where(each => rest.starts_with(each.closing)) is some(format) {
      if open.pop() != format { return none }
      rest = rest[format.closing.size..]
    } else {
      chars.push((try rest.next_char(), open))
    }
  }

  if open.is_empty() { chars } else { none }
}

test "each segment is balanced, and all its text keeps its formatting" (
  language: Language,
  steps: List<Step>,
) {
  paragraph = draft(steps).text
  parts = split(language.rules(), paragraph).segments
  expect parts.all(each => formatted(each.text()) is not none)

  // The space between segments is outside their added tags, so it's left out of the comparison.
  whole = formatted(paragraph) else panic("a draft is balanced")
  var at = 0
  for part in parts {
    chars = formatted(part.text()) else panic("that was tested above")
    at += part.space_before.char_count()
    expect chars == whole[at..at + chars.size]
    at += chars.size + part.space_after.char_count()
  }

  expect at == whole.size
}

test "no character, tag, protected item, exception or quotation is cut" (
  language: Language,
  steps: List<Step>,
) {
  written = draft(steps)
  for part in split(language.rules(), written.text).segments {
    for cut in [part.start, part.start + part.source.size] {
      expect not written.whole.any(((start, end)) => start < cut < end)
    }
  }
}

test "each kind of bracket keeps its sentences together, inside any other kind" {
  language = each(Language.all)
  splitter = Splitter.new(language.rules())
  for outer in Bracket.all {
    for inner in Bracket.all {
      passage = "{outer.opening}A. B{inner.opening}C. D{inner.closing}E. F{outer.closing}"
      expect texts(splitter.split("Go. See{passage}now. End."))
        == ["Go.", "See{passage}now.", "End."]
    }
  }
}

test "the order of the rules doesn't change the segments" (steps: List<Step>) {
  usual = japanese_rules()
  reversed = Splitter.new(Rules {
    ..usual,
    marks: usual.marks.reversed(),
    abbreviations: usual.abbreviations.reversed(),
    exceptions: usual.exceptions.reversed(),
    brackets: usual.brackets.reversed(),
    protected_items: usual.protected_items.reversed(),
  })

  paragraph = draft(steps).text
  expect reversed.split(paragraph).segments == split(japanese_rules(), paragraph).segments
}

// Whether it has only spaces, line breaks, comments and formatting.
fn is_blank(text: Str) -> Bool {
  var rest = copy text
  for format in Format.all {
    rest = rest.replace(format.opening, "").replace(format.closing, "")
  }

  for piece in [Piece.line_break, :comment, :instruction] {
    rest = rest.replace(piece.spelling, "")
  }

  rest.is_blank()
}

test "each break is explained by a mark in the segment that it ends, or by the line break there" (
  language: Language,
  steps: List<Step>,
) {
  paragraph = draft(steps).text
  found = split(language.rules(), paragraph)
  expect found.breaks.size == found.segments.size - 1
  for index, reason in found.breaks {
    (part, next) = (found.segments[index], found.segments[index + 1])
    end = part.start + part.source.size
    if reason.cause is :mark(rule, _) {
      expect part.start <= reason.offset < end
      expect ["{rule.mark}", "&#x3002;"].any(mark => paragraph[reason.offset..].starts_with(mark))
    } else {
      expect reason.cause == :line_break("br") and paragraph[reason.offset..].starts_with("<br/>")
      expect is_blank(paragraph[min(reason.offset, end)..max(reason.offset, next.start)])
    }
  }
}

test "sentences come back one by one, wherever formatting starts and stops" (
  sentences: List<(Piece, Bool)>,
) {
  var paragraph = "<b>", is_bold = true
  for (piece, is_switched) in sentences {
    paragraph.add("ここ")
    if is_switched {
      paragraph.add(if is_bold { "</b>" } else { "<b>" })
      is_bold = not is_bold
    }

    paragraph.add("「{piece.spelling}」です。")
  }

  if is_bold { paragraph.add("</b>") }
  parts = split(japanese_rules(), paragraph).segments
  expect parts.size == max(sentences.size, 1)
  for index, (piece, _) in sentences {
    expect parts[index].source.contains("「{piece.spelling}」です。")
  }
}

test "a damaged paragraph still loses nothing" (
  language: Language,
  steps: List<Step>,
  damage: List<(u16, Text)>,
) {
  var chars = draft(steps).text.char_list()
  for (place, text) in damage {
    at = place % (chars.size + 1)
    chars = chars[..at] + text.char_list() + chars[min(at + 1, chars.size)..]
  }

  paragraph = chars.map(char => "{char}").join("")
  expect segments.join(split(language.rules(), paragraph).segments) == paragraph
}

table Scrap              | spelling: Str {
  less_than              | "<"
  greater_than           | ">"
  unfinished_tag         | "<a t="
  unfinished_closing_tag | "</b"
  quote                  | "\""
  comment_start          | "<!--"
  comment_end            | "-->"
  instruction_start      | "<?"
  sentence_end           | "。あ"
}

// The scraps' own tags are whatever the library finds, so this one does use its parser.
fn is_paired(text: Str) -> Bool {
  markup = tags.Markup.new(text)
  every index, tag in markup.tags {
    tag.kind is not :opening | :closing or markup.partner(index) is not none
  }
}

test "an added tag never merges with a scrap of markup beside it" (scraps: List<Scrap>) {
  paragraph = `<b><i t="-->">` + scraps.map(scrap => scrap.spelling).join("") + "</i></b>"
  if is_paired(paragraph) {
    expect split(japanese_rules(), paragraph).segments.all(part => is_paired(part.text()))
  }
}
