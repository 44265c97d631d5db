// Joins sentences into a paragraph, and expects the built-in rules to give the same ones back.

import /splitter { Splitter }
import /src/bracket_pairs { BracketPair }
import /src/languages { english_rules, japanese_rules }
import /src/rules { Rules }
import ./helpers { Language, split, texts }

fn expect_sentences(rules: Rules, sentences: [Text], gap: Str) {
  if not sentences.is_empty() { expect texts(split(rules, sentences.join(gap))) == sentences }
}

// How a Japanese sentence may begin.
table Opening  | spelling: Str {
  word         | "電源を"
  letters      | "LEDを"
  button       | "ボタンを"
  path         | "./run.shを"
  parent_path  | `..\binを`
  dotted_name  | ".NETを"
  ellipsis     | "...を"
  symbol       | "！が"
  wildcard     | "?は"
  symbols      | "？？ "
  named_symbol | "？ボタンを"
  negation     | "!READYを"
}

table Stop | char: Char {
  wide     | '。'
  narrow   | '｡'
}

test "a Japanese full stop ends its sentence, however the next one begins" (
  drawn: List<(Opening, Stop)>,
) {
  sentences = drawn.map(((opening, stop)) => "{opening.spelling}見ます{stop.char}")
  expect_sentences(japanese_rules(), sentences, "")
}

test "a path starts a sentence after any Japanese mark" {
  (mark, path) = (each("。．！？!?".char_list()), each(Opening.path, Opening.parent_path))
  expect_sentences(japanese_rules(), ["見ます{mark}", "{path.spelling}見ます。"], "")
}

table Tone         | char: Char {
  question         | '?'
  exclamation      | '!'
  wide_question    | '？'
  wide_exclamation | '！'
}

test "no run of question and exclamation marks is cut, whatever follows it" (
  first: Tone,
  rest: List<Tone>,
) {
  sentence = "動く{first.char}" + rest.map(tone => "{tone.char}").join("")
  for next in ["", "電源", "LED", "ボタン", "=", "を"] {
    expect texts(split(japanese_rules(), sentence + next))[0].starts_with(sentence)
  }
}

// What may come before a run of marks, in mid-sentence.
table Stem  | spelling: Str      | is_ka: Bool {
  ka        | "動くか"           | true
  formatted | "<b>動くか</b>"    | true
  spelled   | "動く&#x304b;"     | true
  particle  | "ヘルプは"         | false
  voiced    | "ヘルプか\u{3099}" | false
  spaced    | "動くか "          | false
  bracket   | "動くか（"         | false
  letter    | "動くかA"          | false
}

test "a run is a symbol or an operator, unless it starts with a question mark after か" (
  stem: Stem,
  first: Tone,
  rest: List<Tone>,
) {
  splitter = Splitter.new(japanese_rules())
  run = [first] + rest
  last = run[run.size - 1]
  start = stem.spelling + run.map(tone => "{tone.char}").join("")
  is_question = stem.is_ka and first is :question | :wide_question
  for next in ["マーク", "ボタン", "アイコン", "キー", "OK", "=", "＝", "電源"] {
    is_guessed = match next {
      "OK" => last is :question | :exclamation
      "=" | "＝" => last is :exclamation | :wide_exclamation
      else => next != "電源"
    }

    found = splitter.split("{start}{next}です。").segments[0].source
    expect found == if is_guessed and not is_question { "{start}{next}です。" } else { start }
  }
}

test "marks at the end of a paragraph aren't a segment of their own" {
  paragraph = "見ます。" + each("。", "！", "!?", "...", ".")
  expect texts(split(japanese_rules(), paragraph)) == [paragraph]
}

fn is_parenthesis(pair: BracketPair) -> Bool { pair.open is '(' | '（' | '{' | '\u{ff5b}' }

// What a Japanese sentence may go on with, after something that it quotes.
const sequels: List<Text> = [
  "と",
  "が",
  "を",
  "の",
  "に",
  "は",
  "も",
  "で",
  "や",
  "へ",
  "か",
  "から",
  "まで",
  "より",
  "って",
  "など",
  "だけ",
  "しか",
  "なら",
  "ほど",
  "こそ",
  "さえ",
  "くらい",
  "ぐらい",
  "ばかり",
  "または",
  "および",
  "あるいは",
  "もしくは",
  "・",
  "\u{ff0f}",
  "/",
  "ボタン",
]

test "a Japanese sentence goes on after every kind of quotation and bracket" {
  rules = japanese_rules()
  splitter = Splitter.new(rules)
  quotations = rules.brackets.filter(pair => pair.kind is :quotation)
  others = quotations.map(pair => "{pair.open}中止{pair.close}を")
  for pair in rules.brackets {
    quoted = "{pair.open}完了。{pair.close}"

    // What's in parentheses is often a whole sentence, so fewer words go on from it.
    following: List<Text> = if is_parenthesis(pair) {
      ["が", "を", "と表示"]
    } else {
      sequels + others
    }

    for sequel in following {
      expect splitter.split("{quoted}{sequel}見ます。").breaks.is_empty()
    }

    for opening in ["次に", "しかし", "【注意】"] {
      expect splitter.split("{quoted}{opening}見ます。").breaks.size == 1
    }
  }
}

test "a mark that's quoted by itself ends no sentence" {
  rules = each(Language.all).rules()
  splitter = Splitter.new(rules)
  for pair in rules.brackets {
    for rule in rules.marks {
      for start in ["", "The "] {
        paragraph = "{start}{pair.open}{rule.mark}{pair.close} LED is on. Stop."
        expect texts(splitter.split(paragraph)) == [paragraph.trim_suffix(" Stop."), "Stop."]
      }
    }
  }
}

test "a mark between two closing brackets still ends its sentence" {
  first = each(`(Select "A".)`, `"Select 'A'."`, `"Select "A"."`, "(Stop (now).)")
  expect_sentences(english_rules(), [first, "Go."], " ")
}

// None of these is a quotation, though each has a character that can begin or end one.
table Lookalike | spelling: Str {
  word          | "the arm's"
  entity        | "&product;'s"
  curly         | "&product;’s"
  variable      | `<ph keyref="a"/>'s`
  code          | "<code>a</code>&apos;s"
  trademark     | "Acme®'s"
  company       | "Acme Inc.'s"
  aside         | "Acme (Japan)'s"
  capitals      | "ACME™'S"
}

table Length | spelling: Str {
  inches     | `12"`
  half       | `½"`
  eighths    | `1⅜"-16`
  feet       | "2¼'"
}

test "an apostrophe or a unit's sign never joins sentences" (drawn: List<(Lookalike, Length)>) {
  sentences = drawn.map(((owner, length)) => "Cut {owner.spelling} bolt to {length.spelling}.")
  expect_sentences(english_rules(), sentences, " ")
}

test "an apostrophe never ends a quotation, and a quote still opens after a picture" {
  (open, close) = each(("'", "'"), ("‘", "’"), ("<x/>'s", "'"))
  sentence = "If {open}top. {each(Lookalike.all).spelling} Arm. Go.{close} appears, wait."
  expect_sentences(english_rules(), [sentence, "Press 's'.", "Go."], " ")
}

// What may come before a step's number, and isn't text.
table Lead         | spelling: Str {
  anchor           | `<a id="s1"></a>`
  icon             | "<img/> "
  xliff_tag        | `<bx id="1"/>`
  comment          | "<!--c-->"
  byte_order_mark  | "\u{feff}"
  zero_width_space | "\u{200b}"
}

table Label   | spelling: Str {
  number      | "1."
  section     | "2.10."
  letter      | "B."
  roman       | "IV."
  after_colon | "Do this: 1."
  after_step  | "Step 2: 1."
}

table Colon | spelling: Str {
  tight     | ":"
  spaced    | " : "
  wide      | "："
}

data Instruction { leads: List<Lead>, label: Label?, ratio: (u8, Colon, Bool) }

fn Instruction.spelling(self) -> Text {
  (turns, colon, is_to_one) = @ratio
  start = if @label is some(label) { "{label.spelling} " } else { "" }
  @leads.map(lead => lead.spelling).join("")
    + "{start}Gear it {turns}{colon.spelling}{if is_to_one { 1 } else { 2 }}."
}

test "a step keeps its number, and ends at the number that ends it" (steps: List<Instruction>) {
  for language in Language.all {
    expect_sentences(language.rules(), steps.map(step => step.spelling()), " ")
  }
}

// Most of these hardly ever end a sentence before markup, so that's their value.
table Short    | spelling: Str | can_end_sentence: Bool {
  page         | "p."          | false
  pages        | "pp."         | false
  chapter      | "Ch."         | false
  long_chapter | "chap."       | false
  section      | "Sec."        | false
  volume       | "Vol."        | false
  version      | "ver."        | false
  revision     | "Rev."        | false
  reference    | "Ref."        | false
  equation     | "Eq."         | false
  telephone    | "Tel."        | false
  extension    | "ext."        | false
  error        | "ERR."        | false
  alarm        | "ALM."        | false
  number       | "no."         | false
  title_number | "No."         | false
  upper_number | "NO."         | false
  numbers      | "nos."        | false
  many_numbers | "Nos."        | false
  revolution   | "rev."        | true
  maximum      | "max."        | true
  minimum      | "MIN."        | true
  diameter     | "dia."        | true
  typical      | "typ."        | true
}

fn in_full_width(ascii: Str) -> Text {
  ascii.bytes.map(byte => "{Char.of(u32(byte) + 0xfee0) else panic("it's printable")}").join("")
}

test "an abbreviation stays with its number, in either width and with any spaces" {
  splitter = Splitter.new(japanese_rules())
  for short in Short.all {
    for word in [in_full_width(short.spelling), short.spelling.replace(".", "．"), short.spelling] {
      for value in ["12", "１２", " 12", "  12", "\u{3000}１２"] {
        expect splitter.split("値は{word}{value}です。").breaks.is_empty()
      }
    }
  }
}

test "an abbreviation stays with a value that's markup, unless it can end a sentence" {
  splitter = Splitter.new(each(Language.all).rules())
  for short in Short.all {
    for value in [`<xref href="a"/>`, "<xref></xref>", "&version;", "<code>12</code>", "<img>"] {
      breaks = splitter.split("See {short.spelling} {value} for more.").breaks
      expect breaks.size == if short.can_end_sentence { 1 } else { 0 }
    }
  }
}

test "an abbreviation stays with its number, whatever its sign" {
  splitter = Splitter.new(each(Language.all).rules())
  for short in Short.all {
    for word in [short.spelling, in_full_width(short.spelling)] {
      for gap in ["", " ", "<br/>"] {
        for sign in "-+±#φ－\u{2212}＋Φ".chars {
          expect splitter.split("Use {word}{gap}{sign}10 here.").breaks.is_empty()
        }
      }
    }
  }
}

// The last three only look like abbreviations.
table Word | spelling: Str | is_abbreviation: Bool {
  etc      | "etc."        | true
  inc      | "inc."        | true
  ltd      | "ltd."        | true
  corp     | "corp."       | true
  maximum  | "max."        | true
  minutes  | "min."        | true
  seconds  | "sec."        | true
  inches   | "in."         | true
  admin    | "admin."      | false
  zinc     | "zinc."       | false
  pin      | "pin."        | false
}

type Form = plain | capital | wide | wide_capital

// Writes each character in its own form.
fn Word.in_forms(self, forms: [Form]) -> Text {
  List
    .filled_by(@spelling.size, at => {
      small = @spelling[at..at + 1]
      cased: Text = if forms[at] is :capital | :wide_capital { small.upper_ascii() } else { small }
      if forms[at] is :wide | :wide_capital { in_full_width(cased) } else { cased }
    })
    .join("")
}

test "on one line, a sentence goes on after an abbreviation before what can't start one" (
  language: Language,
  word: Word,
  forms: [Form; 6],
) {
  splitter = Splitter.new(language.rules())
  written = word.in_forms(forms)
  has_mark = language is :japanese or written.ends_with(".")
  signs: List<Text> = ["×", "× ", "/ ", "\u{2013} "]
  particles = "のはがをにとでもへや".char_list().map(char => "{char}")
  for next in signs + particles + ["/", "\u{2013}", "- ", "か", "次"] {
    goes_on =
      word.is_abbreviation and (signs.has(next) or (language is :japanese and particles.has(next)))
    for start in ["Use 5 ", "Use 5", "値は"] {
      expect splitter.split("{start}{written} {next}A").breaks.is_empty()
        == (goes_on or not has_mark)
      expect splitter.split("{start}{written} <br/> {next}A").breaks.size == 1
    }
  }
}

table AddressPart | spelling: Str {
  folder          | "/a"
  query           | "?1=2"
  round           | "_(b)"
  square          | "[0]"
  braces          | `/{id}`
  marks_inside    | "(!?1)"
}

test "a web address stays whole, and so do the brackets around it" (parts: List<AddressPart>) {
  address = "https://a.jp" + parts.map(part => part.spelling).join("")
  for (open, close) in [('(', ')'), ('[', ']'), ('{', '}')] {
    for ending in ["", ". It helps"] {
      sentences: List<Text> = [
        "See{open}{address}{ending}{close}PDF.",
        "Open {address}.",
        "Do 1{close} now.",
      ]
      expect_sentences(japanese_rules(), sentences, " ")
    }
  }
}
