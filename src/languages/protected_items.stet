// The built-in protected items.

part of languages

// An address has brackets only in pairs, so it never takes the partner of one outside it. It can't
// end with other punctuation, which is the sentence's.
fn web_address() -> Text {
  plain = `[!#-'*-;=?-Z\\^-z|~]`
  paired = ["()", "[]", "\{}"].map(pair => "\\{pair[..1]}{plain}*\\{pair[1..]}").join("|")
  "https?://({plain}|{paired})*([A-Za-z0-9/=_#]|{paired})"
}

const shared_protected_items: List<ProtectedItem> = [
  ProtectedItem {
    name: "error code",
    pattern: `\b([A-ZＡ-Ｚ]+[-－.．]?|(ERR|Err|ALM)\.\s)\d+([.．]\d+)*`,
  },
  ProtectedItem { name: "web address", pattern: web_address() },
]

// A whole run of marks, since a break could otherwise fall before its last one. A run that starts
// with a question mark after か ends a question, so that's left out.
const symbol_run = `(?<![！？!?])((?<![か])[？?]|[！!])[！？!?]*`

// English needs none of these, since its marks only count before a space.
const japanese_protected_items: List<ProtectedItem> = [
  ProtectedItem { name: "decimal number", pattern: `\d．\d` },
  ProtectedItem { name: "file name", pattern: `\w．[a-zａ-ｚ]|[Ａ-Ｚ０-９]．[Ａ-Ｚ]` },
  ProtectedItem { name: "path", pattern: `\.\.?[/\\]` },
  ProtectedItem { name: "symbol's name", pattern: symbol_run + "(マーク|ボタン|アイコン|キー)" },
  // It's = after an exclamation mark, or a letter after a mark in ASCII.
  ProtectedItem { name: "operator", pattern: symbol_run + `((?<![？?])[=＝]|(?<![！？])[A-Za-z])` },
]
