# Sentence Splitter for Translators

A library that a Rust program calls to split a tagged paragraph of a Japanese or English manual into
segments for translation. It respects quotations, abbreviations and error codes, closes and reopens
the formatting that spans sentences, and explains each break. It keeps no documents, and uses no
files or network.

## Try it
    stet release --lib rust splitter.stet -o dist/rust
    echo '<b>電源を切ります。「完了。」と出ます。</b>' |
      cargo run --quiet --manifest-path hosts/rust/Cargo.toml -- ja --explain

The first line builds the crate. The small caller in hosts/rust reads a paragraph from each line,
and prints:

    1.1	<b>電源を切ります。</b>
    	byte 24, break: "。" is a break mark
    1.2	<b>「完了。」と出ます。</b>
    	byte 36, no break: "。" meets the exception "sentence goes on after a quotation"

## Call it from Rust
Add `stet_splitter = { path = "dist/rust" }` to your dependencies.

```rust
use stet_splitter::{english_rules, join, ProtectedItem, Splitter};

fn main() -> Result<(), Box<dyn std::error::Error>> {
    let mut rules = english_rules()?; // Or japanese_rules(), or your own.
    rules.protected_items.push(ProtectedItem {
        name: "alarm".into(),
        pattern: r"\bAL\. \d+".into(),
    });
    let splitter = Splitter::new(&rules)?; // Compile once. Threads can share it.

    let paragraph = "<b>Clear AL. 7 first. See Fig. 3.</b>";
    let split = splitter.split(paragraph)?;
    assert_eq!(split.segments[0].text()?, "<b>Clear AL. 7 first.</b>");
    assert_eq!(split.segments[1].text()?, "<b>See Fig. 3.</b>");
    assert_eq!(join(&split.segments)?, paragraph);

    for reason in &split.breaks {
        println!("byte {}, {reason}", reason.offset);
    }
    for mark in &split.held {
        println!("byte {}, {mark}", mark.offset);
    }
    Ok(())
}
```

A segment's `text()` is `reopened + source + closed`, of which the first and last are the added
tags. The spaces around it are in `space_before` and `space_after`, so that a sentence is the same
segment wherever it stands. Offsets count UTF-8 bytes.

## Rules
src/languages.stet has the built-in ones. A break mark ends a sentence unless another rule holds it
back, so the order of the rules never changes the segments.

| Field of `Rules` | What it lists |
|-|-|
| `marks` | The characters that end a sentence, and whether each needs a space after it |
| `abbreviations` | Whole words, such as `Fig.`, whose marks never end one |
| `exceptions` | A pattern for the end of the sentence so far, and one for what follows the spaces after it. If both match, there's no break |
| `brackets` | Pairs between which nothing is split |
| `protected_items` | Patterns for text that's never split, such as error codes |
| `protected_elements` | Elements that are never split, such as `code` |
| `line_break_elements` | Elements that count as space, such as `br` |

Rules see the text as a reader does. Formatting is invisible, `&quot;` is `"` and `<br/>` is `\n`. A
picture or a protected element is one character, U+FFFC. A run of ordinary spaces, tabs and new
lines that has a new line in it is one space, even with formatting tags among them, so it doesn't
matter how the source is wrapped. Segments and offsets still have the source's own bytes.

Patterns are regular expressions with `. [a-z] [^a] ( ) | ? * + {2,4} ^ $ \b \d \s \w \D \S \W \n \t`
and `\p{Hiragana}`. `\d` includes full-width digits. `\w` and `\b` leave out kana and kanji, so
`\bE\d+` is found in `エラーE12が`. Lookaround, flags and back references are refused, and so is a
pattern with groups over 32 deep, or over 100,000 parts once its counts are written out.

In both languages, a sentence goes on after the whole word `No.`, `no.`, `NO.`, `Nos.` or `nos.` if
the next word has a digit in it, as in `Part No. A05B-1234`. That word is the run of ASCII letters,
digits and hyphens after the spaces. The text can't always tell a number from an answer, so
`No. J1 is locked.` stays in one piece even where "No." is an answer.

With the built-in rules, time is in proportion to the paragraph and its segments, and 5 MB takes
about a second. An exception of your own with `.*` may reread the paragraph at each mark. Each
segment has a copy of every open tag, so split untrusted text inside `stet::Limits::new().memory(…)`.

## What's proved
These hold for any rules and any paragraph, whenever `split` returns.
- **Nothing is lost.** Joining the segments without their added tags gives back the paragraph, byte
  for byte.
- **If the paragraph's tags are balanced, so are each segment's.** It reopens just the tags that are
  open where it starts, and closes just those left open. Finding the tags, and that no cut falls
  inside one, are only tested.
- **No cut falls inside a character that was found.** A cut may fall among the spaces of a
  wrapped line. Finding the characters, with their entities, accents, wraps and byte offsets, is
  only tested. That a cut is valid UTF-8 is checked on every call.
- **A protected item, an abbreviation or an exception that's found at a mark stops the break.** A
  sentence end that was found, and that no rule holds back, is always a break. Finding the sentence
  ends and matching the rules, including the brackets, are only tested.
- **There's one explanation for each sentence end that was found,** whether it's a break or not.
  What it says is only tested.

## What's only tested
- Patterns are compared with a slow model, on generated patterns and texts.
- Generated paragraphs check that no character, protected item, exception or quotation is cut, that
  all text keeps its formatting, and that the rules' order doesn't matter.
- Generated wraps, with indents and tags, check that wrapping changes no break or explanation, and
  cuts no protected item or abbreviation.
- Generated words check when a sentence goes on after `No.`.
- The built-in rules are tried on sentences written for the tests, and not on real manuals.
- test/hosts.sh runs the Rust tests, which include threads and paragraphs of several megabytes.

That `split` always returns isn't proved. Indexes are checked as it runs, and a bug there would
reach Rust as an error.
