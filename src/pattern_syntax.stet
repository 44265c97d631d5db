// Parses the regular expressions that exceptions and protected items are written in.

import ./char_set { CharSet, Member }

pub type Anchor = start | end | word_boundary | not_after(Frozen<CharSet>)

pub type Node =
  | one_of(Frozen<CharSet>)
  | anchor(Anchor)
  | sequence(List<Node>)
  | choice(List<Node>)
  | repeat(Node, least: Size, most: Size?)

// What's wrong with a pattern.
pub data BadPattern { message: Text }

// The parser and the compiler recurse on the caller's stack, which may be small.
const max_nesting = 32

// Other engines nest and combine sets with these, as in [[:upper:]] and [\w&&[^_]].
const set_operators: List<Text> = ["[", "&&", "--", "~~"]

pub fn parse(pattern: Str) -> Node fails BadPattern {
  var rest = pattern
  node = parse_choice(edit rest, 0)
  if not rest.is_empty() { fail bad("a ) closes nothing") }
  node
}

fn bad(message: Str) -> BadPattern { BadPattern { message } }

fn eat(edit rest: Str, prefix: Str) -> Bool {
  rest = rest.strip_prefix(prefix) else return false
  true
}

fn parse_choice(edit rest: Str, depth: Int) -> Node fails BadPattern {
  if depth > max_nesting {
    fail bad("its groups are nested more than {max_nesting} deep")
  }

  var options = List<Node>()
  loop {
    var parts = List<Node>()
    while rest.get(0) is some(next) and next is not '|' | ')' {
      atom = parse_atom(edit rest, depth)
      parts.push(
        if parse_count(edit rest) is some((least, most)) {
          :repeat(atom, least, most)
        } else {
          atom
        }
      )
    }

    options.push(:sequence(parts))
    if not eat(edit rest, "|") { return :choice(options) }
  }
}

fn parse_atom(edit rest: Str, depth: Int) -> Node fails BadPattern {
  if eat(edit rest, `\b`) { return :anchor(:word_boundary) }
  if parse_class(edit rest) is some(member) { return one_of([member], false) }
  if eat(edit rest, `\D`) { return one_of([property("Nd")], true) }
  if eat(edit rest, `\S`) { return one_of([:space], true) }
  if eat(edit rest, `\W`) { return one_of([:word], true) }
  if eat(edit rest, "^") { return :anchor(:start) }
  if eat(edit rest, "$") { return :anchor(:end) }
  if eat(edit rest, ".") { return one_of([], true) }
  if eat(edit rest, "[") { return parse_set(edit rest) }
  if eat(edit rest, "(?<![") { return parse_lookbehind(edit rest) }
  if eat(edit rest, "(?:") or eat(edit rest, "(") {
    group = parse_choice(edit rest, depth + 1)
    if not eat(edit rest, ")") { fail bad("a ( isn't closed") }
    return group
  }

  if rest[0] is '?' | '*' | '+' | '{' { fail bad("a {rest[..1]} has nothing to repeat") }

  char = parse_char(edit rest)
  one_of([char_set.range(char, char)], false)
}

fn one_of(take members: List<Member>, is_negated: Bool) -> Node {
  :one_of(Frozen.of(CharSet { members, is_negated }))
}

// Parses what follows a (?<![.
fn parse_lookbehind(edit rest: Str) -> Node fails BadPattern {
  if parse_set(edit rest) is :one_of(set) and eat(edit rest, ")") {
    return :anchor(:not_after(set))
  }

  fail bad("a (?<! can only have one set in it")
}

// Parses what follows a [.
fn parse_set(edit rest: Str) -> Node fails BadPattern {
  is_negated = eat(edit rest, "^")
  var members = List<Member>()
  while not eat(edit rest, "]") {
    if rest.is_empty() { fail bad("a [ isn't closed") }
    if set_operators.first_where(each => rest.starts_with(each)) is some(operator) {
      fail bad("{operator} isn't supported in a set, so put a \\ before it to match it")
    }

    members.push(parse_class(edit rest) else parse_range(edit rest))
  }

  if members.is_empty() { fail bad("a set is empty") }
  one_of(members, is_negated)
}

fn parse_range(edit rest: Str) -> Member fails BadPattern {
  first = parse_char(edit rest)
  last = if not rest.starts_with("-]") and not rest.starts_with("--") and eat(edit rest, "-") {
    parse_char(edit rest)
  } else {
    first
  }

  if last < first { fail bad("the range {first}-{last} is backward") }
  char_set.range(first, last)
}

fn parse_class(edit rest: Str) -> Member? fails BadPattern {
  if eat(edit rest, `\d`) { return property("Nd") }
  if eat(edit rest, `\s`) { return :space }
  if eat(edit rest, `\w`) { return :word }
  if eat(edit rest, `\p{`) { return property(parse_braced(edit rest)) }
  none
}

fn property(name: Str) -> Member fails BadPattern {
  char_set.property(name) else fail bad("Unicode has no property named {name}")
}

fn parse_char(edit rest: Str) -> Char fails BadPattern {
  is_escaped = eat(edit rest, `\`)
  char = rest.next_char() else fail bad("it ends too soon")
  if not is_escaped { return char }
  if char == 'n' { return '\n' }
  if char == 't' { return '\t' }

  // Other engines give many of these a meaning, so taking one literally would hide a mistake.
  if char_set.is_word(char) or char is '<' | '>' { fail bad("\\{char} isn't supported here") }
  char
}

// Returns the least and the most times that the atom before it may be repeated.
fn parse_count(edit rest: Str) -> (Size, Size?)? fails BadPattern {
  if eat(edit rest, "?") { return (0, 1) }
  if eat(edit rest, "*") { return (0, none) }
  if eat(edit rest, "+") { return (1, none) }
  if not eat(edit rest, "\{") { return none }

  count = parse_braced(edit rest)
  (first, second) = count.cut(',')
  least = parse_number(first)
  if second == "" { return (least, none) }

  most = parse_number(second else first)
  if most < least { fail bad("the count {count} is backward") }
  (least, most)
}

fn parse_number(digits: Str) -> Size fails BadPattern {
  if digits.parse_digits(10) is some(number) and Size.of(number) is some(size) { return size }
  fail bad("\"{digits}\" isn't a count")
}

// Returns the text up to the next closing brace.
fn parse_braced(edit rest: Str) -> Text fails BadPattern {
  (inside, after) = rest.cut('}')
  rest = after else fail bad("a \{ isn't closed")
  inside
}
