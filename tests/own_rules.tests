// Tries rules that a caller might write, on generated paragraphs. Each pattern is copied from part
// of its paragraph, so that it usually matches. The checks use none of the library's own parsers.

import /splitter { Split, Splitter }
import /src/rules { BreakMark, ProtectedItem, Rules }

table Letter | char: Char {
  a          | 'a'
  b          | 'b'
  space      | ' '
  period     | '.'
  full_stop  | '。'
}

const marks = [
  BreakMark { mark: '.', needs_space: true },
  BreakMark { mark: '。', needs_space: false },
]

type Spelling = plain | entity | bold

// A paragraph, with the letters that a person sees in it, and the bytes that spell each.
type Line { text: Text = "", letters: List<Letter> = [], bytes: List<(Int, Int)> = [] }

fn Line.of(written: [(Letter, Spelling)]) -> Line {
  var line = Line {}
  for (letter, spelling) in written {
    if spelling is :bold { line.text.add("<b>") }
    start = line.text.size
    line.text.add(if spelling is :entity { "&#{Int(letter.char)};" } else { "{letter.char}" })
    line.letters.push(letter)
    line.bytes.push((start, line.text.size))
    if spelling is :bold { line.text.add("</b>") }
  }

  line
}

// Whether no break falls among these letters.
fn Line.is_unbroken(self, found: Split, start: Int, end: Int) -> Bool {
  every i in 1..found.segments.size {
    before = found.segments[i - 1]
    found.segments[i].start <= @bytes[start].0
      or @bytes[end - 1].1 <= before.start + before.source.size
  }
}

// How one letter of the paragraph is written in a pattern.
type Shape = same | anything | optional | repeated
type Shapes = List<Shape> where it.size <= 4
data Excerpt { start: u8, shapes: Shapes }
data Atom { letter: Letter, shape: Shape }

fn Line.atoms(self, excerpt: Excerpt) -> List<Atom> {
  rest = @letters[excerpt.start % (@letters.size + 1)..]
  List.filled_by(min(rest.size, excerpt.shapes.size), i => Atom {
    letter: rest[i],
    shape: excerpt.shapes[i],
  })
}

fn source_of(atoms: [Atom]) -> Text {
  atoms
    .map(atom => match atom.shape {
      :same => "[{atom.letter.char}]"
      :anything => "."
      :optional => "[{atom.letter.char}]?"
      :repeated => "[{atom.letter.char}]+"
    })
    .join("")
}

// Whether the pattern matches all of these letters.
fn fits(atoms: [Atom], letters: [Letter]) -> Bool {
  atom = atoms.first() else return letters.is_empty()
  if atom.shape is :optional and fits(atoms[1..], letters) { return true }

  letter = letters.first() else return false
  (letter == atom.letter or atom.shape is :anything)
    and (fits(atoms[1..], letters[1..]) or (atom.shape is :repeated and fits(atoms, letters[1..])))
}

fn Line.matches(self, excerpt: Excerpt) -> List<(Int, Int)> {
  atoms = @atoms(excerpt)
  var found = List<(Int, Int)>()
  for end in 0..=@letters.size {
    for start in 0..end {
      if fits(atoms, @letters[start..end]) { found.push((start, end)) }
    }
  }

  found
}

fn Line.protected_items(self, items: [Excerpt]) -> List<ProtectedItem> {
  List.filled_by(items.size, i => ProtectedItem {
    name: "item {i}",
    pattern: source_of(@atoms(items[i])),
  })
}

type Excerpts = List<Excerpt> where it.size <= 3

test "no break falls in any match of a caller's protected item" (
  written: List<(Letter, Spelling)>,
  items: Excerpts,
) {
  line = Line.of(written)
  found =
    Splitter.new(Rules { marks, protected_items: line.protected_items(items) }).split(line.text)
  for (start, end) in items.flat_map(item => line.matches(item)) {
    expect line.is_unbroken(found, start, end)
  }
}
