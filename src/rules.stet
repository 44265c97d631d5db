// A language's break rules, as the caller writes them and as they're compiled.

import unicode
import ./bracket_pairs { BracketPair, Pairing }
import ./pattern { Direction, Pattern }
import ./structure { Elements }

// A character that can end a sentence.
pub data BreakMark {
  mark: Char,
  // Whether it only does so before a space, as the English period does.
  needs_space: Bool,
}

// A place where a break mark or a line break doesn't end a sentence. Both patterns have to match,
// and an empty one always does. They don't see the footnote marks that stay with a sentence.
pub data Exception {
  name: Text,
  // Matches the end of the sentence so far, up to its last mark or to the brackets that follow
  // that. At a line break, or a mark before one, it matches up to the spaces there or up to the
  // `\n`. A `^` in it is the start of the sentence.
  before: Text,
  // Matches the start of what comes next, after any spaces.
  after: Text,
}

// Text that's never split, such as an error code. A break mark inside it doesn't end a sentence.
pub data ProtectedItem { name: Text, pattern: Text }

// A language's rules. Their order never changes where a paragraph is split.
pub data Rules {
  marks: List<BreakMark> = [],
  // Exceptions that are whole words, with their marks, such as "Fig.". One that starts in lower
  // case also matches with a capital.
  abbreviations: List<Text> = [],
  exceptions: List<Exception> = [],
  // Exceptions that don't apply at a line break or at the mark before it, if the rules split there.
  same_line_exceptions: List<Exception> = [],
  brackets: List<BracketPair> = [],
  protected_items: List<ProtectedItem> = [],
  // The names of the elements that are never split, such as "code".
  protected_elements: List<Text> = [],
  // The names of the empty elements that count as space, such as "br".
  line_break_elements: List<Text> = [],
  // The names of the elements whose tags divide a paragraph and lie between its segments, such as
  // "li".
  block_elements: List<Text> = [],
  // The names of the elements whose content is split apart from the text around it, such as "fn".
  note_elements: List<Text> = [],
  // Whether one of the `brackets` also pairs with its partner's other width, if that's listed too,
  // and a ” that has no “ to close pairs with another ”.
  pairs_loosely: Bool = false,
  // Whether a ’ that has no ‘ to close counts as ', and either can begin a year such as '98.
  straightens_single_quotes: Bool = false,
  // Whether a footnote mark such as [1] stays with the break mark before it. For a <sup> to be one,
  // it has to be a protected element.
  keeps_footnote_marks: Bool = false,
  // Whether one of the `line_break_elements` ends a sentence, as a break mark does.
  splits_at_line_breaks: Bool = false,
}

// Why some rules can't be compiled.
pub type RuleError =
  | bad_pattern(rule: Text, pattern: Text, problem: Text)
  // The character is in two different break marks or bracket pairs, or in one of each.
  | conflict(Char)
  // A space can't be a break mark or a bracket.
  | space(Char)
  // The abbreviation could never apply, which usually means that its period was left off.
  | abbreviation_without_mark(Text)
  // The name, here in lower case, is in two lists of elements, and isn't protected.
  | element_conflict(Text)

RuleError is Shown {
  fn text(self) -> Text {
    match self {
      :bad_pattern(rule, source, problem) =>
        "the rule \"{rule}\" has a bad pattern, {source}: {problem}"
      :conflict(char) => "{char} is given two different meanings"
      :space(char) =>
        "U+{Int(char).hex(4).upper_ascii()} is a space, so it can't be a mark or a bracket"
      :abbreviation_without_mark(word) => "the abbreviation \"{word}\" has no break mark in it"
      :element_conflict(name) => "the element \"{name}\" is in two lists of elements"
    }
  }
}

pub type Role = mark(BreakMark) | bracket(BracketPair)

pub data CompiledAbbreviation { word: Text, chars: List<Char> }
pub data CompiledException { name: Text, before: Pattern, after: Pattern, is_same_line: Bool }
pub data CompiledItem { name: Text, pattern: Pattern }

pub type Compiled {
  pub readonly roles: Map<Char, Role>,
  pub readonly abbreviations: List<CompiledAbbreviation>,
  pub readonly exceptions: List<CompiledException>,
  pub readonly protected_items: List<CompiledItem>,
  pub readonly elements: Elements,
  pub readonly elements_in_note: Elements,
  pub readonly pairing: Pairing,
  pub readonly keeps_footnote_marks: Bool,
  pub readonly splits_at_line_breaks: Bool,
}
  claim every char: Char {
    if @roles.get(char) is some(role) { not char.is_space() and role.is_for(char) }
  }
  claim @elements.are_apart() and @elements_in_note.are_apart()

spec fn Role.is_for(self, char: Char) -> Bool {
  match self {
    :mark(rule) => char == rule.mark
    :bracket(pair) => char == pair.open or char == pair.close
  }
}

// The roles are just those that the rules give.
spec fn are_roles_of(roles: Map<Char, Role>, marks: [BreakMark], brackets: [BracketPair]) -> Bool {
  (every rule in marks { roles.get(rule.mark) == :mark(rule) })
    and (every pair in brackets {
      roles.get(pair.open) == :bracket(pair.as_opened()) and roles.get(pair.close) == :bracket(pair)
    })
    and every char: Char {
      if roles.get(char) is some(role) {
        not char.is_space() and role.is_for(char) and match role {
          :mark(rule) => marks.has(rule)
          :bracket(pair) => any listed in brackets {
            pair == if char == listed.open { listed.as_opened() } else { listed }
          }
        }
      }
    }
}

spec fn CompiledAbbreviation.spells(self, word: Str) -> Bool {
  @word == word and @chars == word.chars.remaining()
}

pub spec fn CompiledException.is_from(self, exception: Exception) -> Bool {
  @name == exception.name
    and @before.is_compiled_from(exception.before, :backward)
    and @after.is_compiled_from(exception.after, :forward)
}

// No rule is left out, and each pattern keeps its name.
pub spec fn Compiled.is_from(self, rules: Rules) -> Bool {
  are_roles_of(@roles, rules.marks, rules.brackets)
    and @pairing.mixes_widths == rules.pairs_loosely
    and @pairing.opens_with_right_quote == rules.pairs_loosely
    and @pairing.straightens_single_quotes == rules.straightens_single_quotes
    and @keeps_footnote_marks == rules.keeps_footnote_marks
    and @splits_at_line_breaks == rules.splits_at_line_breaks
    and (every word in rules.abbreviations {
      any each in @abbreviations { each.spells(word) }
    })
    and @exceptions.size == rules.exceptions.size + rules.same_line_exceptions.size
    and (every i, each in rules.exceptions + rules.same_line_exceptions {
      @exceptions[i].is_from(each) and @exceptions[i].is_same_line == (i >= rules.exceptions.size)
    })
    and @protected_items.size == rules.protected_items.size
    and (every i, each in rules.protected_items {
      @protected_items[i].name == each.name
        and @protected_items[i].pattern.is_compiled_from(each.pattern, :forward)
    })
    and are_elements_of(@elements, rules)
    and identical(@elements_in_note, @elements.inside_note())
}

// Each name does what its list says, unless it's protected.
spec fn are_elements_of(elements: Elements, rules: Rules) -> Bool {
  (every name in rules.protected_elements { elements.protected.has(name.lower_ascii()) })
    and (every name in rules.block_elements {
      elements.blocks.has(name.lower_ascii()) != elements.protected.has(name.lower_ascii())
    })
    and every name in rules.note_elements {
      elements.notes.has(name.lower_ascii()) != elements.protected.has(name.lower_ascii())
    }
}

pub fn compile(rules: Rules) -> Compiled fails RuleError {
  claim if succeeds { result.is_from(rules) }

  elements = compile_elements(rules)
  Compiled {
    roles: compile_roles(rules),
    abbreviations: compile_abbreviations(rules),
    exceptions: rules.exceptions.map(each => compile_exception(each, is_same_line: false))
      + rules.same_line_exceptions.map(each => compile_exception(each, is_same_line: true)),
    protected_items: rules.protected_items.map(each => CompiledItem {
      name: each.name,
      pattern: compile_pattern(each.name, each.pattern, :forward),
    }),
    elements_in_note: elements.inside_note(),
    elements,
    pairing: Pairing {
      mixes_widths: rules.pairs_loosely,
      opens_with_right_quote: rules.pairs_loosely,
      straightens_single_quotes: rules.straightens_single_quotes,
    },
    keeps_footnote_marks: rules.keeps_footnote_marks,
    splits_at_line_breaks: rules.splits_at_line_breaks,
  }
}

fn compile_elements(rules: Rules) -> Elements fails RuleError {
  claim if succeeds {
    are_elements_of(result, rules) and result.are_apart() and result.inner_notes.is_empty()
  }

  protected = in_lower_case(rules.protected_elements)
  line_breaks = in_lower_case(rules.line_break_elements)
  blocks = in_lower_case(rules.block_elements).difference(protected)
  notes = in_lower_case(rules.note_elements).difference(protected)
  for name in blocks.union(notes) {
    if line_breaks.has(name) or (blocks.has(name) and notes.has(name)) {
      fail :element_conflict(name)
    }
  }

  Elements { protected, line_breaks, blocks, notes }
}

fn in_lower_case(names: [Text]) -> Set<Text> { Set.of(names.map(name => name.lower_ascii())) }

fn compile_roles(rules: Rules) -> Map<Char, Role> fails RuleError {
  claim if succeeds { are_roles_of(result, rules.marks, rules.brackets) }

  var roles = Map<Char, Role>()
  for done, mark in rules.marks {
    invariant are_roles_of(roles, rules.marks[..done], [])

    assign(edit roles, mark.mark, :mark(mark))
  }

  for done, pair in rules.brackets {
    invariant are_roles_of(roles, rules.marks, rules.brackets[..done])

    assign(edit roles, pair.open, :bracket(pair.as_opened()))
    assign(edit roles, pair.close, :bracket(pair))
  }

  roles
}

fn assign(edit roles: Map<Char, Role>, char: Char, role: Role) fails RuleError {
  if char.is_space() { fail :space(char) }
  if roles.put(char, role) is some(earlier) and earlier != role { fail :conflict(char) }
}

fn compile_abbreviations(rules: Rules) -> List<CompiledAbbreviation> fails RuleError {
  claim if succeeds {
    every word in rules.abbreviations {
      any each in result { each.spells(word) }
    }
  }

  var compiled = List<CompiledAbbreviation>()
  for word in rules.abbreviations {
    spellings = compile_abbreviation(word, rules.marks)
    compiled.append(spellings)
  }

  compiled
}

// Returns each spelling that the word matches.
fn compile_abbreviation(word: Str, marks: [BreakMark]) -> List<CompiledAbbreviation>
    fails RuleError {
  claim if succeeds { result.first() is some(first) and first.spells(word) }

  chars = word.char_list()
  if not marks.any(each => chars.has(each.mark)) { fail :abbreviation_without_mark(word) }

  var capitalized = copy chars
  capitalized[0] = unicode.upper_char(chars[0])
  var spellings: List<CompiledAbbreviation> = [CompiledAbbreviation { word, chars }]
  spellings.push_unique(CompiledAbbreviation { word, chars: capitalized })
  spellings
}

fn compile_exception(exception: Exception, is_same_line: Bool) -> CompiledException
    fails RuleError {
  claim if succeeds {
    result.is_from(exception) and result.is_same_line == is_same_line
  }

  CompiledException {
    name: exception.name,
    before: compile_pattern(exception.name, exception.before, :backward),
    after: compile_pattern(exception.name, exception.after, :forward),
    is_same_line,
  }
}

fn compile_pattern(rule: Str, source: Str, direction: Direction) -> Pattern fails RuleError {
  claim if succeeds { result.is_compiled_from(source, direction) }

  pattern.compile(source, direction) catch e { fail RuleError.bad_pattern(rule, source, e.message) }
}
