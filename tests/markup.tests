// Writes tags with drawn names and attributes, in XML and in HTML. The claim that segments are
// balanced covers only the tags that are recognized, so this tests that they are.

import /src/languages { japanese_rules }
import ./helpers { split, texts }

table Initial  | char: Char {
  small        | 'a'
  capital      | 'Q'
  underscore   | '_'
  kanji        | '注'
  narrow_kana  | 'ﾁ'
  wide_line    | '＿'
  roman_number | 'Ⅱ'
  kanji_zero   | '〇'
}

table Later   | spelling: Str {
  digit       | "1"
  wide_digit  | "１"
  hyphen      | "-x"
  wide_hyphen | "－"
  period      | "."
  prefix      | ":x"
  long_vowel  | "ー"
  accent      | "\u{3099}"
  dot         | "·"
  kana_dot    | "・"
  narrow_dot  | "･"
}

table Value     | spelling: Str | needs_quotes: Bool {
  word          | "x"           | false
  slash         | "/"           | false
  folder        | "/docs/"      | false
  marks         | "あ。い"      | false
  entity        | "a&amp;b"     | false
  nothing       | ""            | true
  sentences     | "A. B"        | true
  angle_bracket | "<b/>"        | true
  equals        | "a ="         | true
}

table Gap | spelling: Str {
  space   | " "
  wrap    | "\r\n\t"
}

type Quoting = bare | single | double
data Attribute { gap: Gap, value: Value?, quoting: Quoting, padding: Gap? }
data Element { initial: Initial, rest: List<(Later, Initial?)>, attributes: List<Attribute> }

fn Attribute.spelling(self) -> Text {
  value = @value else return "{@gap.spelling}hidden"
  quote = match @quoting {
    :bare if not value.needs_quotes => ""
    :single => "'"
    else => "\""
  }

  padding = @padding?.spelling else ""
  "{@gap.spelling}key{padding}={padding}{quote}{value.spelling}{quote}"
}

fn Element.name(self) -> Text {
  var name = "{@initial.char}"
  for (later, letter) in @rest {
    name.add(later.spelling)
    if letter is some(more) { name.push_char(more.char) }
  }

  name
}

// All of the tag but its last delimiter.
fn Element.head(self) -> Text {
  "<" + @name() + @attributes.map(each => each.spelling()).join("")
}

test "an element is closed and reopened, however its tags are written" (element: Element) {
  (opening, closing) = ("{element.head()}>", "</{element.name()}>")

  // HTML's <br> and <img> have no partner, so the claim on balance leaves this paragraph out.
  expect texts(split(japanese_rules(), "{opening}一。<br>二<img src=a/>。{closing}"))
    == ["{opening}一。{closing}", "{opening}二<img src=a/>。{closing}"]
}

test "an empty element never takes the closing tag of one around it" (element: Element, gap: Gap) {
  (opening, closing) = ("<{element.name()}>", "</{element.name()}>")
  has_bare_end = element.attributes.last() is some(last) and last.quoting is :bare
  empty = element.head() + (if has_bare_end { gap.spelling } else { "" }) + "/>"
  expect texts(split(japanese_rules(), "{opening}一{empty}。二。{closing}"))
    == ["{opening}一{empty}。{closing}", "{opening}二。{closing}"]
}
