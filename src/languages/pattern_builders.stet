// Helps to write the built-in rules' patterns. Nothing here is about one language.

part of languages

// Returns a pattern for any of the options. Use `group_of` where it's part of a longer one.
fn either(options: [Text]) -> Text { options.join("|") }

// Returns a group that matches any of the options.
fn group_of(options: [Text]) -> Text { "({either(options)})" }

// Returns a pattern that matches where the character before isn't in the set. After another
// pattern, that's the last character which that one matched.
fn not_after(set: Str) -> Text { "(?<!{set})" }

// Returns a pattern for any one of these punctuation marks.
fn set_of(chars: [Char]) -> Text { "[" + chars.map(char => "\\{char}").join("") + "]" }

// Returns a pattern for any of the words and its period, in ASCII or in full width.
fn abbreviated(words: Str) -> Text {
  wide = words.char_list().map(char => "{in_full_width(char)}").join("")
  "\\b({words}|{wide})[.．]"
}

// Returns a pattern for any of the lower-case words and its period, with each character in any
// width or case. The word may be straight after a number, as in "5in.".
fn abbreviated_in_any_form(words: Str) -> Text {
  parts = words.char_list().map(char => {
    capital = char.upper_ascii()
    if char == '|' {
      "|"
    } else {
      "[{char}{capital}{in_full_width(char)}{in_full_width(capital)}]"
    }
  })

  "(\\b|\\d)({parts.join("")})[.．]"
}

// Only letters are changed, so a pattern keeps its meaning.
fn in_full_width(char: Char) -> Char {
  if char is not 'a'..='z' | 'A'..='Z' { return char }
  Char.of(u32(Int(char) + Int('ａ') - Int('a'))) else panic("each letter has a full-width form")
}
