// Tries rules that a caller might write, on generated paragraphs. Each pattern is copied from part
// of its paragraph, so that it usually matches. The checks use none of the library's own parsers.

import /splitter { Split, Splitter }
import /src/bracket_pairs { BracketPair }
import /src/breaks { Hold }
import /src/explanations { Cause }
import /src/rules { BreakMark, Exception, ProtectedItem, Rules }

table Letter  | char: Char {
  a           | 'a'
  capital_a   | 'A'
  space       | ' '
  period      | '.'
  full_stop   | '。'
  no_break    | '\u{a0}'
  open_aside  | '('
  close_aside | ')'
  open_quote  | '«'
  close_quote | '»'
  picture     | '\u{fffc}'
  line_break  | '\n'
}

const marks = [
  BreakMark { mark: '.', needs_space: true },
  BreakMark { mark: '。', needs_space: false },
]

const line_break_elements: List<Text> = ["br"]

const aside = BracketPair { open: '(', close: ')', kind: :aside }
const quotation = BracketPair { open: '«', close: '»', kind: :quotation }

type Spelling = plain | entity | bold

// A paragraph, with the letters that a person sees in it, and the bytes that spell each.
type Line { text: Text = "", letters: List<Letter> = [], bytes: List<(Int, Int)> = [] }

fn Line.of(written: [(Letter, Spelling)]) -> Line {
  var line = Line {}
  for (letter, spelling) in written {
    if spelling is :bold { line.text.add("<b>") }
    start = line.text.size
    plain = if letter is :picture { "<img/>" } else { "{letter.char}" }
    written_as = if spelling is :entity { "&#{Int(letter.char)};" } else { plain }
    line.text.add(if letter is :line_break { "<br/>" } else { written_as })
    line.letters.push(letter)
    line.bytes.push((start, line.text.size))
    if spelling is :bold { line.text.add("</b>") }
  }

  line
}

// Whether no break falls among these letters.
fn Line.is_unbroken(self, found: Split, start: Int, end: Int) -> Bool {
  every i in 1..found.segments.size {
    before = found.segments[i - 1]
    found.segments[i].start <= @bytes[start].0
      or @bytes[end - 1].1 <= before.start + before.source.size
  }
}

// How one letter of the paragraph is written in a pattern.
type Shape = same | anything | optional | repeated
type Shapes = List<Shape> where it.size <= 4
data Excerpt { start: u8, shapes: Shapes }
data Atom { letter: Letter, shape: Shape }

fn Line.atoms(self, excerpt: Excerpt) -> List<Atom> {
  atoms_of(@letters[excerpt.start % (@letters.size + 1)..], excerpt.shapes)
}

fn atoms_of(letters: [Letter], shapes: [Shape]) -> List<Atom> {
  List.filled_by(min(letters.size, shapes.size), i => Atom { letter: letters[i], shape: shapes[i] })
}

fn source_of(atoms: [Atom]) -> Text {
  atoms
    .map(atom => match atom.shape {
      :same => "[{atom.letter.char}]"
      :anything => "."
      :optional => "[{atom.letter.char}]?"
      :repeated => "[{atom.letter.char}]+"
    })
    .join("")
}

// Whether the pattern matches all of these letters.
fn fits(atoms: [Atom], letters: [Letter]) -> Bool {
  atom = atoms.first() else return letters.is_empty()
  if atom.shape is :optional and fits(atoms[1..], letters) { return true }

  letter = letters.first() else return false
  (letter == atom.letter or atom.shape is :anything)
    and (fits(atoms[1..], letters[1..]) or (atom.shape is :repeated and fits(atoms, letters[1..])))
}

fn Line.matches(self, excerpt: Excerpt) -> List<(Int, Int)> {
  atoms = @atoms(excerpt)
  var found = List<(Int, Int)>()
  for end in 0..=@letters.size {
    for start in 0..end {
      if fits(atoms, @letters[start..end]) { found.push((start, end)) }
    }
  }

  found
}

fn Line.protected_items(self, items: [Excerpt]) -> List<ProtectedItem> {
  List.filled_by(items.size, i => ProtectedItem {
    name: "item {i}",
    pattern: source_of(@atoms(items[i])),
  })
}

type Excerpts = List<Excerpt> where it.size <= 3

test "no break falls in any match of a caller's protected item" (
  written: List<(Letter, Spelling)>,
  items: Excerpts,
  splits_at_line_breaks: Bool,
) {
  line = Line.of(written)
  found = Splitter.new(Rules {
    marks,
    protected_items: line.protected_items(items),
    line_break_elements,
    splits_at_line_breaks,
  }).split(line.text)

  for (start, end) in items.flat_map(item => line.matches(item)) {
    expect line.is_unbroken(found, start, end)
  }
}

// The rest is a plain splitter, which does what README.md and NOTES.md say in the slowest way.

// An exception or an abbreviation, which is copied from around one of the paragraph's marks. An
// exception may also be from around a line break, or the letter before one.
data Around { mark: u8, before: Shapes, after: Shapes }
type Arounds = List<Around> where it.size <= 2

data PlainException { before: List<Atom>, after: List<Atom> }
data Passage { pair: BracketPair, open: Int, close: Int }

type Plain {
  letters: List<Letter>,
  // The matches of each protected item.
  matches: List<List<(Int, Int)>>,
  words: List<List<Letter>> = [],
  exceptions: List<PlainException> = [],
  // How many of the exceptions apply across a line break. The rest are same-line ones.
  crossing: Int,
}

fn Plain.new(
  line: Line,
  items: [Excerpt],
  words: [Around],
  exceptions: [Around],
  same_line: [Around],
) -> Plain {
  letters = line.letters
  var plain = Plain {
    letters,
    matches: items.map(item => line.matches(item)),
    crossing: exceptions.size,
  }

  ends = List.filled_by(letters.size, at => at + 1).filter(end => plain.is_mark(end - 1))
  for word in words {
    end = ends.get(word.mark % max(ends.size, 1)) else break
    plain.words.push(
      letters[..end].last_items(word.before.size + 1) + letters[end..].first_items(word.after.size)
    )
  }

  lines = List.filled_by(letters.size, at => at).filter(at => letters[at] is :line_break)
  places = ends + lines + lines.map(at => at + 1)
  for exception in exceptions + same_line {
    end = places.get(exception.mark % max(places.size, 1)) else break
    plain.exceptions.push(PlainException {
      before: atoms_of(letters[..end].last_items(exception.before.size), exception.before),
      after: atoms_of(letters[plain.skip_space(end)..], exception.after),
    })
  }

  plain
}

fn spelled(letters: [Letter]) -> Text { letters.map(letter => "{letter.char}").join("") }

fn Plain.is_mark(self, at: Int) -> Bool { @letters.get(at) is some(:period | :full_stop) }
fn Plain.is_word(self, at: Int) -> Bool { @letters.get(at) is some(:a | :capital_a) }

fn Plain.skip_space(self, at: Int) -> Int {
  if @letters.get(at) is some(:space | :no_break | :line_break) { @skip_space(at + 1) } else { at }
}

fn Plain.item_at(self, at: Int) -> Int? {
  @matches.find_where(found => found.any(((start, end)) => start <= at < end))
}

// Returns each two brackets that are partners.
fn Plain.passages(self) -> List<Passage> {
  var open = List<Int>(), passages = List<Passage>()
  for at, letter in @letters {
    pair = [aside, quotation].first_where(
      each => letter.char == each.open or letter.char == each.close
    ) else continue
    if @item_at(at) is not none { continue }

    if letter.char == pair.open {
      open.push(at)
    } else if open.find_last_where(each => @letters[each].char == pair.open) is some(depth) {
      passages.push(Passage { pair, open: open[depth], close: at })
      open.truncate(depth)
    }
  }

  passages
}

fn Plain.outermost(self, at: Int) -> Passage? {
  @passages().filter(each => each.open <= at <= each.close).min_by(each => each.open)
}

// Returns the last mark of the run that starts here, and the end of all that goes with it.
fn Plain.run(self, first: Int) -> (Int, Int) {
  var mark = first, end = first + 1
  while @item_at(mark) is none and @item_at(end) is none {
    if @letters.get(end) == :period and @is_word(end + 1) { break }
    if @letters[first..].first_items(2) == [Letter.full_stop, :period] { break }
    if @is_mark(end) {
      mark = end
    } else if @letters.get(end) is not some(:close_aside | :close_quote) {
      break
    }

    end += 1
  }

  last =
    end + (@letters[end..].find_where(letter => letter is not :picture) else @letters.size - end)
  keeps_pictures = @letters[mark] is :period and (last == @letters.size or @skip_space(last) > last)
  (mark, if keeps_pictures { last } else { end })
}

fn Plain.is_in_word(self, word: [Letter], mark: Int) -> Bool {
  capitalized = [if word[0] is :a { Letter.capital_a } else { word[0] }] + word[1..]
  any start in max(mark + 1 - word.size, 0)..mark + 1 {
    end = start + word.size
    found = @letters[start..].first_items(word.size)
    (found == word or found == capitalized)
      and not (@is_word(start - 1) and @is_word(start))
      and not (@is_word(end - 1) and @is_word(end))
  }
}

// `line_break` is the one that shares the mark's sentence end.
fn Plain.hold(self, start: Int, mark: Int, end: Int, line_break: Int?) -> Hold? {
  next = @skip_space(end)
  for at in mark..next {
    if @item_at(at) is some(index) { return :protected_item("item {index}") }
  }

  if @letters[mark] is :period and @letters[end..next].all(letter => letter is :no_break) {
    return :no_space
  }

  if @outermost(mark) is some(passage)
      and (passage.close >= end or (passage.pair == aside and passage.open != start)) {
    return :inside_brackets(passage.pair)
  }

  @excepted(start, mark, end, line_break)
}

// `last` is the mark before the line's spaces, or else the letter that is.
fn Plain.hold_line(self, start: Int, last: Int, end: Int, line_break: Int) -> Hold? {
  next = @skip_space(end)
  for at in end..next {
    if @item_at(at) is some(index) { return :protected_item("item {index}") }
  }

  if @outermost(line_break) is some(passage) { return :inside_brackets(passage.pair) }
  @excepted(start, last, end, line_break)
}

fn Plain.excepted(self, start: Int, mark: Int, ending: Int, line_break: Int?) -> Hold? {
  if @words.first_where(word => @is_in_word(word, mark)) is some(word) {
    return :abbreviation(spelled(word))
  }

  next = @skip_space(ending)
  ends = [mark + 1, ending, line_break.map(at => at + 1) else ending]
  for index, exception in @exceptions {
    if index >= @crossing and line_break is not none { break }

    fits_before = any end in ends {
      any from in start..end + 1 { fits(exception.before, @letters[from..end]) }
    }

    fits_after = any to in next..@letters.size + 1 { fits(exception.after, @letters[next..to]) }
    if fits_before and fits_after { return :exception("exception {index}") }
  }

  none
}

// Returns the position of each mark or line break that's explained, and why it isn't a break.
fn Plain.verdicts(self, splits_at_line_breaks: Bool) -> List<(Int, Hold?)> {
  var verdicts = List<(Int, Hold?)>(), start = @skip_space(0), at = start
  while at < @letters.size {
    (last, end) = if @is_mark(at) { @run(at) } else { (at, at + 1) }
    at = @skip_space(end)
    if at == @letters.size { break }

    first = @letters[end..at].find(:line_break).map(distance => end + distance)
    line_break = if splits_at_line_breaks { first } else { none }
    var here = List<(Int, Hold?)>()
    if @is_mark(last) { here.push((last, @hold(start, last, end, line_break))) }
    if here.all(((_, hold)) => hold is not none) and line_break is some(line) {
      here.push((line, @hold_line(start, last, end, line)))
    }

    if here.any(((_, hold)) => hold is none) { start = at }
    here.dedup_by(((_, hold)) => hold)
    verdicts.append(here)
  }

  verdicts
}

test "the breaks and their explanations are a plain splitter's, with any rules" (
  written: List<(Letter, Spelling)>,
  items: Excerpts,
  words: Arounds,
  exceptions: Arounds,
  same_line: Arounds,
  splits_at_line_breaks: Bool,
) {
  line = Line.of(written)
  plain = Plain(line, items, words, exceptions, same_line)
  listed = List.filled_by(plain.exceptions.size, i => Exception {
    name: "exception {i}",
    before: source_of(plain.exceptions[i].before),
    after: source_of(plain.exceptions[i].after),
  })

  found = Splitter.new(Rules {
    marks,
    line_break_elements,
    splits_at_line_breaks,
    brackets: [aside, quotation],
    protected_items: line.protected_items(items),
    abbreviations: plain.words.map(word => spelled(word)),
    exceptions: listed[..min(plain.crossing, listed.size)],
    same_line_exceptions: listed[min(plain.crossing, listed.size)..],
  }).split(line.text)

  var ended = List<(Int, Cause)>(), held = List<(Int, Char, Hold)>()
  for (mark, hold) in plain.verdicts(splits_at_line_breaks) {
    (offset, char) = (line.bytes[mark].0, line.letters[mark].char)
    if hold is some(reason) {
      held.push((offset, char, reason))
    } else if line.letters[mark] is :line_break {
      ended.push((offset, :line_break("br")))
    } else {
      rule = marks.first_where(each => each.mark == char) else panic("only marks have verdicts")
      ended.push((offset, :mark(rule, plain.outermost(mark)?.pair)))
    }
  }

  expect found.breaks.map(each => (Int(each.offset), each.cause)) == ended
  expect found.held.map(each => (Int(each.offset), each.mark, each.reason)) == held
  expect plain.passages().all(each => line.is_unbroken(found, each.open, each.close + 1))
}

test "no break falls where an exception holds a line break, however the line ends" (
  written: List<(Letter, Spelling)>,
) {
  splitter = Splitter.new(Rules {
    marks,
    brackets: [aside, quotation],
    exceptions: [Exception { name: "remark", before: `\n`, after: "※" }],
    line_break_elements,
    splits_at_line_breaks: true,
  })

  line = "A" + Line.of(written).text
  expect splitter.split("{line}<br/>※").breaks == splitter.split(line).breaks
}
