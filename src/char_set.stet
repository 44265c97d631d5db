// The sets of characters that a pattern can name.

import unicode

// Both ends are included.
data CodeRange { first: Int, last: Int }

pub type Member = ranges(List<CodeRange>) | space | word

pub data CharSet { members: List<Member>, is_negated: Bool = false }

pub fn CharSet.has(self, char: Char) -> Bool {
  @members.any(member => member.has(char)) != @is_negated
}

pub fn range(first: Char, last: Char) -> Member {
  :ranges([CodeRange { first: Int(first), last: Int(last) }])
}

// The characters of a Unicode script, category or property, such as Hiragana or Lu.
pub fn property(name: Str) -> Member? {
  ends = try unicode.property_ranges(name)
  :ranges(List.filled_by(ends.size / 2, i => CodeRange {
    first: ends[2 * i],
    last: ends[2 * i + 1],
  }))
}

fn Member.has(self, char: Char) -> Bool {
  match self {
    :ranges(ranges) => ranges.get(ranges.partition_point(each => each.last < Int(char)))
        is some(found)
      and found.first <= Int(char)
    :space => char.is_space()
    :word => is_word(char)
  }
}

// Whether this is a letter or a digit of a script that puts spaces between its words. Japanese is
// left out, so that the code in エラーE12が is a word of its own.
pub fn is_word(char: Char) -> Bool {
  if Int(char) < 128 { return char is 'a'..='z' | 'A'..='Z' | '0'..='9' | '_' }

  // The letters that belong to no one script include the ー of katakana words.
  unicode.is_digit(char)
    or (unicode.is_letter(char)
      and unicode.script(char) is not :han | :hiragana | :katakana | :common)
}
