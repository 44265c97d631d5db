// Joins sentences into a paragraph, and expects the built-in rules to give the same ones back.

import /splitter { Splitter }
import /src/languages { japanese_rules }
import /src/rules { Rules }

fn texts(language: Rules, paragraph: Str) -> List<Text> {
  Splitter.new(language).split(paragraph).segments.map(segment => segment.text())
}

fn expect_sentences(language: Rules, sentences: [Text], gap: Str) {
  if not sentences.is_empty() { expect texts(language, sentences.join(gap)) == sentences }
}

// How a Japanese sentence may begin.
table Opening  | spelling: Str {
  word         | "電源を"
  letters      | "LEDを"
  button       | "ボタンを"
  path         | "./run.shを"
  parent_path  | `..\binを`
  dotted_name  | ".NETを"
  ellipsis     | "...を"
  symbol       | "！が"
  wildcard     | "?は"
  symbols      | "？？ "
  named_symbol | "？ボタンを"
  negation     | "!READYを"
}

table Stop | char: Char {
  wide     | '。'
  narrow   | '｡'
}

test "a Japanese full stop ends its sentence, however the next one begins" (
  drawn: List<(Opening, Stop)>,
) {
  sentences = drawn.map(((opening, stop)) => "{opening.spelling}見ます{stop.char}")
  expect_sentences(japanese_rules(), sentences, "")
}

test "a path starts a sentence after any Japanese mark" {
  (mark, path) = (each("。．！？!?".char_list()), each(Opening.path, Opening.parent_path))
  expect_sentences(japanese_rules(), ["見ます{mark}", "{path.spelling}見ます。"], "")
}

table Tone         | char: Char {
  question         | '?'
  exclamation      | '!'
  wide_question    | '？'
  wide_exclamation | '！'
}

test "no run of question and exclamation marks is cut, whatever follows it" (
  first: Tone,
  rest: List<Tone>,
) {
  sentence = "動く{first.char}" + rest.map(tone => "{tone.char}").join("")
  for next in ["", "電源", "LED", "ボタン", "=", "を"] {
    expect texts(japanese_rules(), sentence + next)[0].starts_with(sentence)
  }
}

test "marks at the end of a paragraph aren't a segment of their own" {
  paragraph = "見ます。" + each("。", "！", "!?", "...", ".")
  expect texts(japanese_rules(), paragraph) == [paragraph]
}
