fn covered(source: Str, text: Str) -> List<Text> {
  chars = text.char_list()
  compile(source, :forward)
    .cover(chars)
    .map(found => chars[found.start..found.end].map(c => "{c}").join(""))
}

test "a code is found between Japanese words, but not inside an English one" {
  expect covered(`\bE-\d+(\.\d+)*`, "エラーE-1.２がE-3. TYPE-4") == ["E-1.２", "E-3"]
}

test "matches that overlap are all covered" {
  expect covered("ab|bc", "abc ab") == ["abc", "ab"]
  expect covered("b|abc", "abc") == ["abc"]
}

test "a backward pattern matches at the end" {
  pattern = compile(`\bNo\.`, :backward)
  var search = Search.new()
  expect pattern.matches_edge(edit search, "Part No.".char_list())
  expect not pattern.matches_edge(edit search, each("PiaNo.", "No. 5", "").char_list())
}

test "a pattern that would make a backtracking search hang is quick" {
  expect covered("(a*)*b", "a".repeat(20_000)) == []
}

test "a pattern that would fill the memory is refused" {
  expect compile(each(`((a{999}){999}){999}`, `(){99999999999}`), :forward) fails BadPattern { .. }
}

// Returns those of a few Chars that the pattern matches.
fn members(source: Str) -> Text { covered(source, "ab_é1２あ-. \t\n\u{3000}").join("") }

test members {
  `.`            => "ab_é1２あ-. \t\n\u{3000}"
  `\d`           => "1２"
  `\D`           => "ab_éあ-. \t\n\u{3000}"
  `\s`           => " \t\n\u{3000}"
  `\S`           => "ab_é1２あ-."
  `\w`           => "ab_é1２"
  `\W`           => "あ-. \t\n\u{3000}"
  `\t`           => "\t"
  `\n`           => "\n"
  `\p{Hiragana}` => "あ"
  `[_-a]`        => "a_"
  `[b-]`         => "b-"
  `[.\d]`        => "1２."
  `[^\w\s]`      => "あ-."
}

test "a count with no upper limit matches a long run" {
  expect covered(`-a{2,}-`, "-a- -aa- -aaaaaaaa-") == ["-aa-", "-aaaaaaaa-"]
}

// The model is a pattern as a tree, which is matched by trying every way to divide the text.
type Letter = a | b | dot
type Count = Int where 0 <= it <= 2

type Model =
  | letter(Letter)
  | not_letter(Letter)
  | at_start
  | at_end
  | at_word_edge
  | not_after(Letter)
  | both(Model, Model)
  | either(Model, Model)
  | star(Model)
  | counted(Model, Count, Count)
  | anything
  | optional(Model)
  | plus(Model)
  | exactly(Model, Count)
  | at_least(Model, Count)

table Letter.char(self) -> Char {
  :a   => 'a'
  :b   => 'b'
  :dot => '.'
}

fn Model.source(self) -> Text {
  match self {
    :letter(letter) => if letter is :dot { `\.` } else { "{letter.char()}" }
    :not_letter(letter) => "[^{letter.char()}]"
    :at_start => "^"
    :at_end => "$"
    :at_word_edge => `\b`
    :not_after(letter) => "(?<![{letter.char()}])"
    :both(first, second) => first.source() + second.source()
    :either(first, second) => "({first.source()}|{second.source()})"
    :star(body) => "({body.source()})*"
    :anything => "."
    :optional(body) => "(?:{body.source()})?"
    :plus(body) => "({body.source()})+"
    :exactly(body, count) => "({body.source()})\{{count}}"
    :at_least(body, least) => "({body.source()})\{{least},}"
    :counted(body, least, extra) => "({body.source()})\{{least},{least + extra}}"
  }
}

// Returns each position where a match can end, if it starts at one of `starts`.
fn Model.ends(self, text: [Letter], starts: [Int]) -> List<Int> {
  var ends = match self {
    :letter(letter) => starts.filter(at => text.get(at) == letter).map(at => at + 1)
    :not_letter(letter) =>
      starts.filter(at => at < text.size and text[at] != letter).map(at => at + 1)
    :at_start => starts.filter(at => at == 0)
    :at_end => starts.filter(at => at == text.size)
    :at_word_edge => starts.filter(at => is_letter_at(text, at - 1) != is_letter_at(text, at))
    :not_after(letter) => starts.filter(at => text.get(at - 1) != letter)
    :both(first, second) => second.ends(text, first.ends(text, starts))
    :either(first, second) => first.ends(text, starts) + second.ends(text, starts)
    :star(body) => body.repeated_ends(text, starts, 0, text.size)
    :anything => starts.filter(at => at < text.size).map(at => at + 1)
    :optional(body) => starts + body.ends(text, starts)
    :plus(body) => body.repeated_ends(text, starts, 1, 1 + text.size)
    :exactly(body, count) => body.repeated_ends(text, starts, count, count)
    :at_least(body, least) => body.repeated_ends(text, starts, least, least + text.size)
    :counted(body, least, extra) => body.repeated_ends(text, starts, least, least + extra)
  }

  ends.sort()
  ends.dedup()
  ends
}

fn Model.repeated_ends(self, text: [Letter], starts: [Int], least: Int, most: Int) -> List<Int> {
  var ends = List<Int>(), reached = copy starts
  for times in 0..=most {
    if times > 0 { reached = @ends(text, reached) }
    if times >= least { ends.extend(reached) }
  }

  ends
}

fn is_letter_at(text: [Letter], at: Int) -> Bool { text.get(at) is some(:a | :b) }

test "a pattern agrees with the model" (model: Model, letters: [Letter; 6]) {
  forward = compile(model.source(), :forward)
  backward = compile(model.source(), :backward)
  for size in 0..=letters.size {
    text = letters[..size]
    chars = text.map(letter => letter.char())
    ends = List.filled_by(size + 1, start => model.ends(text, [start]))
    var search = Search.new()
    expect forward.matches_edge(edit search, chars) == not ends[0].is_empty()
    expect backward.matches_edge(edit search, chars) == ends.any(each => each.has(size))

    cover = forward.cover(chars)
    for at in 0..size {
      expect cover.any(found => found.start <= at < found.end)
        == ends[..at + 1].any(each => each.any(end => at < end))
    }
  }
}

// A set as Rust's regex crate lets it be written, which is more than this library supports.
type WideSet =
  | one(Letter)
  | range_of_letters
  | posix_letters
  | nested(WideSet)
  | union(WideSet, WideSet)
  | intersection(WideSet, WideSet)
  | difference(WideSet, WideSet)
  | symmetric_difference(WideSet, WideSet)

fn WideSet.source(self) -> Text {
  match self {
    :one(letter) => "{letter.char()}"
    :range_of_letters => "a-b"
    :posix_letters => "[:alpha:]"
    :nested(inner) => "[{inner.source()}]"
    :union(first, second) => first.source() + second.source()
    :intersection(first, second) => "{first.source()}&&{second.source()}"
    :difference(first, second) => "{first.source()}--{second.source()}"
    :symmetric_difference(first, second) => "{first.source()}~~{second.source()}"
  }
}

// Returns its letters, if it only uses what README.md lists.
fn WideSet.plain_letters(self) -> List<Letter>? {
  match self {
    :one(letter) => [letter]
    :range_of_letters => [:a, :b]
    :union(first, second) => (try first.plain_letters()) + (try second.plain_letters())
    else => none
  }
}

test "a set means what it does in Rust, or else is refused" (set: WideSet) {
  source = "[{set.source()}]"
  if set.plain_letters() is some(letters) {
    expect covered(source, "ab.[]:&-~")
      == Letter.all.filter(letter => letters.has(letter)).map(letter => "{letter.char()}")
  } else {
    expect compile(source, :forward) fails BadPattern { .. }
  }
}

test "escaped punctuation is itself, unless Rust reads it as the edge of a word" {
  char = each(`!"#$%&'()*+,-./:;<=>?@[\]^{|}~`.char_list())
  for source in ["\\{char}", "[\\{char}\\{char}]"] {
    if char is '<' | '>' {
      expect compile(source, :forward) fails BadPattern { .. }
    } else {
      expect covered(source, "a{char}b") == ["{char}"]
    }
  }
}
