# Sentence Splitter for Translators

A library that a Rust program calls to split a tagged paragraph of a Japanese or English manual into
segments for translation. It respects quotations, abbreviations and error codes, closes and reopens
the formatting that spans sentences, and explains each break. It also splits at line breaks, lists,
tables and other blocks, and splits footnotes and index terms apart from their sentences. It keeps
no documents, and uses no files or network.

## Try it
    stet release --lib rust splitter.stet -o dist/rust
    echo '<b>電源を切ります。「完了。」と出ます。</b>' |
      cargo run --quiet --manifest-path hosts/rust/Cargo.toml -- ja --explain

The first line builds the crate. The small caller in hosts/rust reads a paragraph from each line,
and prints:

    1.1	<b>電源を切ります。</b>
    	byte 24, break: "。" is a break mark
    1.2	<b>「完了。」と出ます。</b>
    	byte 36, no break: "。" meets the exception "sentence goes on after a quotation"

A note's segments are printed under their sentence, so 1.2.1.3 is the third segment of the first
note in 1.2.

## Call it from Rust
Add `stet_splitter = { path = "dist/rust" }` to your dependencies.

```rust
use stet_splitter::{english_rules, join, ProtectedItem, Splitter};

fn main() -> Result<(), Box<dyn std::error::Error>> {
    let mut rules = english_rules()?; // Or japanese_rules(), or your own.
    rules.protected_items.push(ProtectedItem {
        name: "alarm".into(),
        pattern: r"\bAL\. \d+".into(),
    });
    let splitter = Splitter::new(&rules)?; // Compile once. Threads can share it.

    let paragraph = "<b>Clear AL. 7 first. See Fig. 3.</b>";
    let split = splitter.split(paragraph)?;
    assert_eq!(split.segments[0].text()?, "<b>Clear AL. 7 first.</b>");
    assert_eq!(split.segments[1].text()?, "<b>See Fig. 3.</b>");
    assert_eq!(join(&split.segments)?, paragraph);

    for reason in &split.breaks {
        println!("byte {}, {reason}", reason.offset);
    }
    for mark in &split.held {
        println!("byte {}, {mark}", mark.offset);
    }
    Ok(())
}
```

A segment's `text()` is `reopened + source + closed`, of which the first and last are the added
tags. The spaces around it are in `space_before` and `space_after`, so that a sentence is the same
segment wherever it stands. So are blocks' tags. Offsets count UTF-8 bytes. A break's `cause` is a
mark, a block or a line break. A line break that's held back is in `held`, with `'\n'` as its `mark`.

`source` has each of its notes in full, so `join` puts them back, but `text()` has nothing between a
note's tags. Each of the segment's `notes` has a `content`, which is a `Split` of its own. Its
offsets count from the start of the whole paragraph.

## Rules
src/languages.stet has the built-in ones. A break mark or a line break ends a sentence unless
another rule holds it back, so the order of the rules never changes the segments.

| Field of `Rules` | What it lists |
|-|-|
| `marks` | The characters that end a sentence, and whether each needs a space after it |
| `abbreviations` | Whole words, such as `Fig.`, whose marks never end one |
| `exceptions` | A pattern for the end of the sentence so far, and one for what follows the spaces after it. If both match, there's no break |
| `same_line_exceptions` | Exceptions that don't apply across a line break, unless `splits_at_line_breaks` is off |
| `brackets` | Pairs between which nothing is split |
| `protected_items` | Patterns for text that's never split, such as error codes |
| `protected_elements` | Elements that are never split, such as `code` |
| `line_break_elements` | Elements that count as space, such as `br` |
| `block_elements` | Elements whose tags divide a paragraph, such as `li` |
| `note_elements` | Elements that are split apart from the text around them, such as `fn` |
| `pairs_loosely` | Whether brackets pair across widths, and `”` with `”`, as below |
| `straightens_single_quotes` | Whether a lone `’` counts as `'`, and either can begin a year, as below |
| `keeps_footnote_marks` | Whether a footnote mark stays with its sentence, as below |
| `splits_at_line_breaks` | Whether a line break also ends a sentence, as below |

The last four are off in `Rules::default()`. They're on in the built-in rules, except that only
Japanese straightens single quotes. Write rules of your own as
`Rules { marks, ..Default::default() }`, which has no blocks or notes.

Elements' names match whatever their ASCII case. A protected element, and anything in it, is never a
block or a note. Rules that have any other name in two lists of elements are refused.

Rules see the text as a reader does. Formatting and notes are invisible, `&quot;` is `"` and `<br/>`
is `\n`. A picture or a protected element is one character, U+FFFC. A run of ordinary spaces, tabs
and new lines that has a new line in it is one space, even with formatting tags among them, so it
doesn't matter how the source is wrapped. Segments and offsets still have the source's own bytes.

Patterns are regular expressions with `. [a-z] [^a] ( ) | ? * + {2,4} ^ $ \b \d \s \w \D \S \W \n \t`
and `\p{Hiragana}`. `\d` includes full-width digits. `\w` and `\b` leave out kana and kanji, so
`\bE\d+` is found in `エラーE12が`. `.` matches `\n` too. `(?<![a-z])` matches where the character
before isn't in that one set. Other lookaround, flags, back references, `\<` and `\>` are refused,
and so are `[`, `&&`, `--` and `~~` in a set, unless they're escaped. So is a pattern with groups
over 32 deep, or over 100,000 parts once its counts are written out.

With the built-in rules, time is in proportion to the paragraph and its segments, however many
blocks and notes it has, and however deep they go. 5 MB takes a second or two, or a few if it's all
short notes. An exception of your own with `.*` may reread the paragraph at each mark. Each
segment has a copy of every open tag, so split untrusted text inside `stet::Limits::new().memory(…)`.

## The built-in rules and their limits
The text can't always settle a break, so these rules are simple. A `|` shows where they split.

**Brackets.** A straight quote, or a round, square, curly or corner bracket, pairs with its partner
in either width, as in `（別売)`. `〝` pairs with `〟` or `〞`. A `”` with no `“` to close pairs with
another `”`, and opens or closes where a straight `"` would. In Japanese, a `’` with no `‘` to close
counts as `'`. A quotation stays whole however long it is.
- A stray `1)` closes the parenthesis around it, in either width: `（手順1)です。|次です。）`.
- `"`, `'`, `”` and `’` open nothing after a letter or a digit, for the sake of `12”モニタ`, so
  `E101"過負荷です。|停止します。"` is cut. Inside a quotation, `12"` or `users'` closes it, as in
  `'角度は30'です。|次です。'`.
- The apostrophes of two years can pair, as in `'98年です。'|99年です。`
- A straight quote doesn't close after an opening bracket, so `切ります。'('を押します。` has no break.
- `”。”` is read as a quoted symbol even where both quotes close, so `“画面の“はい”。”次です。` has no
  break.
- `＜…＞` and `≪…≫` are no pairs.

**Footnote marks.** One is a `sup` element, or digits that are in square brackets or follow `*` or
`※`, in either width. Those straight after a break mark stay with its sentence, before or after its
closing brackets, and exceptions look past them. The break is explained at its break mark. After a
mark that needs no space, such as `。`, only `sup` counts, unless the paragraph has only footnote
marks and spaces left. An ASCII comma straight between two that stay does too.
- A period still needs its space, so `Stop.[1]Go.` has no break.
- `※1` after `。` is taken to begin a note, even in `切ります。|※1次に開けます。`
- Any `sup` counts, even in `測ります。<sup>14</sup>|Cを使います。`
- `[1,2]`, `[a]`, `¹` and a bare `*` don't count, so `Stop.[1,2] Go.` has no break. Nor has
  `See https://a.jp.[1] Go.`, where the address takes in the `.[1]`.

**Numbers.** A sentence goes on after the whole word `No.`, `no.`, `NO.`, `Nos.` or `nos.` before
code, a variable, a cross reference or a picture. It also does if the next word has a digit in it,
as in `Part No. A05B-1234`. That word is the run of ASCII letters, digits and hyphens after the
spaces.
- `No. J1 is locked.` and `No. <code>ls</code> shows it.` stay whole even where "No." is an answer.
- As after `p.`, markup with no space before it is part of the ending: `Use No.<ph/> |USB cables.`
- The Japanese rules also have `No.` as an abbreviation, so there it never ends a sentence, and is
  explained as that.
- A label is its own segment, as in `Figure 1. |Layout` and `図１．|構成`, so that renumbering doesn't
  spoil its title's match. But `Quantity: 1. Fit it.` is read as a list, and has no break.
- The error codes are a guess at `E-1042.3` and `ERR. 204`. Add your own as protected items.

**Steps.** A list number such as `2.`, `2.1.`, `b.`, `b)` or `(b)` stays with its step, even after
the bullet `•` or `・`. Any run of `i`, `v` and `x` is a Roman numeral, which counts as `b` does.
`min.` and `max.` hold a line break before a value such as `2.5` or a unit such as `(V)`, but not
before a list number such as `2.`, `2．`, `2.1.`, `2)` or `(2)`. With nothing after it, `2.5.` is a
value.
- A value before another sentence looks like a list number, so `Use max.<br/>|2.5. Then go.` is cut
  in the wrong place. On the same line it's the other way around: `1. Wait 5 min. 2. |Start.`
- Other abbreviations still take the next line's number, as in `See p.<br/>2. Start.`
- A page's numeral looks like a step's, so `See p. |iv. Then go.` is cut in the wrong place.
- Other bullets and numerals don't count, as in `- 1. |Stop.`, `ｉｉ．|配線` and `Ⅱ．|配線`.

**Abbreviations that can end a sentence.** After `etc.`, `Inc.`, `Ltd.`, `Corp.`, `max.`, `min.`,
`sec.` or `in.`, in any width or case, a sentence goes on before `×`, or a `/` or `–` with a space
after it. In Japanese, it also goes on before any of `のはがをにとでもへや`. Neither applies across a
line break. A number after one such as `min.` or `p.` may start with any of `-－−+＋±#φΦ`.
- A new sentence that starts like that is joined on, so `Acme Inc. はじめに` and `Log in. × closes it.`
  have no break.
- Other signs, particles and abbreviations are still cut, as in `30 min. |/day`, `5 sec. |- 10 sec.`,
  `10 kg max. |から` and `Acme Co. |の製品`.

**Questions.** In Japanese, `？` or `！` is a symbol before `マーク`, `ボタン`, `アイコン` or `キー`, and
`!=`, `!READY` and `?A` are operators. A run of marks that starts with a question mark straight after
`か` is neither.
- A question without `か` still runs into such an answer, as in `止める?OKを押します。`
- `か` may also mean "or", so `ヘルプか？|キーを押します。` is cut.
- The exceptions still apply, so `止めますか?okを押します。` goes on at its lower-case word.

**Line breaks.** One is `br`, or any other element in `line_break_elements`. A new line in the source
is only a wrap. Several with only spaces among them make one break, which is explained at the first,
or at the mark if one ends the sentence there. Those at the start or the end of a paragraph, a
stretch or a note make none. Protected items, brackets, abbreviations and exceptions hold one back
as they do a mark. An exception's first pattern may end before the spaces there, or with the `\n`.
Either way, it also holds the mark that shares that sentence end.
- The text can't tell when a writer only meant to shorten a long line, so
  `Turn off the power before<br/>|opening the cover.` is cut.
- Nor can it tell when a line really ends at an abbreviation or an exception, so
  `Made in the U.S.<br/>Parts`, `1.<code>ls</code><br/>Go` and `Stop.<br/>then go` have no break.
- In Japanese, a sentence goes on after a quotation, as in `「完了」<br/>と出ます。`, so it does in
  `「自動」<br/>「手動」` too. A heading such as `【注意】` does end, and so does `「開始」` before a `・`,
  unless a built-in break mark is just inside its brackets. So `【注意！】<br/>モータ` has no break.
- `※1` after `。` still begins a note, so it's alone in `切ります。|※1<br/>|次です。`

**Blocks.** These are `p`, `div`, `section`, `title`, `h1` to `h6`, `note`, `ul`, `ol`, `li`, `dl`,
`dlentry`, `dt`, `dd`, `steps`, `step`, `cmd`, `info`, `table`, `tgroup`, `colspec`, `thead`,
`tbody`, `tr`, `row`, `td`, `th`, `entry` and `index-sort-as`. Each of their tags, even one with no
partner, divides the paragraph into stretches, and each stretch is split as a paragraph of its own.
A break between two is explained at the first block tag there. Blocks' tags lie between segments,
and so does a stretch with only spaces, comments and formatting. Formatting around a block is
reopened and closed in each of its segments.
- Any other element, such as `caption` or `tfoot`, is formatting until you list it.
- A sentence that goes on after a list is cut there, and so is a quotation.
- Formatting that only wraps a block is left empty in the text beside it, so `Go.<b><p>Stop.</p></b>`
  starts with `Go.<b></b>`.

**Notes.** These are `fn` and `indexterm`, with both tags or empty. The rules for the text around one
see nothing there. One between two sentences goes with the earlier, unless a space comes before it.
Its content is split as a paragraph of its own, without the formatting around it. A note inside it
counts as a block, so each level of an index term is a segment.
- A note isn't a picture or a reference, so `See p.<fn>3</fn> |Go.` has its break.
- A note that's alone in a block is a segment, whose text is just the note's tags.

**Screen text.** `uicontrol`, `wintitle` and `msgph` are protected elements, as `code` is.
- A mark at the very end of one ends no sentence, so `<msgph>異常です。</msgph>次に止めます。` has no
  break.

**Markup and wraps.** Tags are XML or HTML.
- The content of XLIFF 1.2's `<bpt>`, `<ept>` and `<ph>` is read as text, so
  `Stop.<ept>&lt;/b&gt;</ept> Go.` has no break. You can add them as protected elements.
- A tag with a quote that has no partner, such as `<a title=it's>`, is text.
- A wrap is a space even inside a Japanese word or number, so `時間は3．` and `5秒` on two lines are cut
  apart.

## What's proved
These hold for any rules and any paragraph, whenever `split` returns. A stretch is the text between
two blocks' tags. The rules on characters, marks and line breaks are about each stretch, and each
note's content, as a paragraph of its own. They all rest on reading the markup and the patterns,
which is only tested, as the end of this section says.
- **Nothing is lost.** Joining the segments without their added tags gives back the paragraph, byte
  for byte. Every character that isn't read as a space or a line break is in a segment. A segment's
  text leaves out just its notes' content, and joining a note's segments gives that back.
- **Blocks divide a paragraph, and nothing reaches across their tags.** No segment has such a tag in
  it, outside a protected element or a note. The paragraph has just its stretches' segments and
  reasons, in order, with a break at a block's tag between each two stretches. A stretch is only left
  out if it has no character but spaces. That text gives the same segments in a block as it does
  alone is only tested.
- **Each note is given once, in order.** Its content is split as it would be alone, apart from the
  offsets, and any notes inside it count as blocks. Which of two sentences a note goes with, and that
  it changes no break around it, are only tested.
- **If the paragraph's tags are balanced, so are each segment's.** It reopens just the formatting
  that's open where it starts, and closes just what's left open. Every opening tag has to have a
  partner, so a paragraph with HTML's `<br>` or `<img>` is only tested. So is the balance of blocks'
  tags inside a protected element, and of a segment's text once its notes are emptied.
- **No segment starts or ends inside a tag, a protected element or one of its notes.**
- **No segment starts or ends inside a character,** or between it and its accent, however the source
  is wrapped.
- **No break falls inside any match of a protected item,** whether it's built in or your own.
- **An exception or an abbreviation always stops the break** at the mark or the line break where it
  matches. In a run such as `?!`, it has to match at the last mark. An exception that holds a line
  break also stops the break at the mark just before it, and a same-line exception holds neither.
  An exception doesn't see the footnote marks that stay with a sentence. The capitalized form of an
  abbreviation is only tested.
- **No break falls in a footnote mark that stays with its sentence, or just before it.** Finding
  those marks, and all of each one, is only tested.
- **No break falls between two brackets that are properly nested,** whatever stray ones are around
  them, nor between any others that were paired. A bracket in a protected item doesn't count.
  Whether a straight quote, `’` or `”` opens, closes, or is an apostrophe or an inch sign, is a guess
  that's only tested. So is which brackets pair across widths, and that a lone `’` counts as `'`.
- **No break mark is overlooked.** Each one that has a sentence after it is explained, at itself or
  at a later mark in its run, and there's a break there unless a rule holds it back. A stretch has no
  other breaks, except at line breaks. A run has only marks, closing brackets, accents, pictures,
  footnote marks and commas between those last two in it. Just where it stops is only tested, such
  as that `?!` stays together. So is a mark that's only a later part of another character, as an
  accent is.
- **No line break is overlooked.** With `splits_at_line_breaks` on, each one that has text on both
  sides gives one break, which it shares with any mark or other line breaks there. Or else a rule
  that holds it back is named. With the switch off, none makes a break or is explained. That the
  switch changes nothing else is only tested, and so is that a held mark and its line break aren't
  explained twice for one reason.
- **No break makes a segment of only spaces.** If a stretch has a break in it, each of its segments
  has a character that isn't a space. It may still show nothing, since a picture, an anchor,
  `<b></b>` and a zero-width space all count.
- **Each explanation is true.** Its offset is where its mark starts, and a break's mark is in the
  segment that it ends. A break at a block has that tag's offset and name. A break at line breaks
  has those of the first one. The rule that a held mark or line break names does apply there. The
  wording, and which rule is named if several apply, are only tested.
- **A wrap is read as one space,** with all the ordinary spaces around it, and nothing else is
  merged. That wrapping therefore changes no break is only tested.

All of those rest on three jobs that are only tested.
- **Reading the markup.** Ordinary text is proved to be read as it's written. Recognizing a tag, its
  partner, an entity or a new line isn't proved, and nor is which code points make up one character.
  Nor is what each tag is read as: that `<br/>` is a line break, that no unlisted element is a block
  or a note, or that no text is taken for part of a picture or a line break. An element that you list
  as both protected and a line break is read as a line break, so its text is in no segment.
- **Parsing a pattern,** and which characters `\w`, `\b` or a set stand for.
- **Matching no more than a pattern says.** A compiled pattern is proved to have every match, but not
  to have no others. So it's only tested that a protected item or an exception never holds a break
  that it shouldn't. The same goes for an abbreviation's spellings.

The claims are on `split` and its steps in splitter.stet, on `find_stretches` in src/structure.stet,
on `Survey.decide` in src/breaks.stet, and in src/laws.stet.

## What's checked as it runs
That each cut is valid UTF-8, that the segments are in order, that each note is in a segment and
that indexes are in range are checked on every call. A bug there would reach Rust as an error. That
`split` always returns isn't proved.

## What's only tested
- Patterns are compared with a slow model, on generated patterns and texts.
- Breaks and explanations are compared with a plain splitter, on generated paragraphs with generated
  protected items, abbreviations and both kinds of exception, and with line breaks switched on or off.
- Generated paragraphs check, with the built-in rules and each kind of bracket, that no character,
  tag, protected item, exception or quotation is cut, that all text keeps its formatting, and that
  the rules' order doesn't matter.
- Generated scraps of markup check that an added tag doesn't merge with a stray `<` beside it.
- Generated wraps, with indents and tags, check that wrapping changes no break or explanation, and
  cuts no protected item or abbreviation.
- Generated words check when a sentence goes on after `No.`, and generated runs of marks when a
  question ends.
- Generated brackets check that their widths change no break, and that a lone `”` pairs as `"` does.
- Generated quotes check that their spelling changes no break, even where they're stray.
- Generated lists check that each step keeps its own number, even after `min.` or `max.`
- Generated widths and cases check when a sentence goes on after an abbreviation such as `etc.`
- Generated headings check that any character but a mark ends a line in brackets as a letter does.
- Generated footnote marks, with commas or without, check that they stay whole, and change no break
  or explanation.
- Generated blocks and notes check that text splits in one as it does alone, that a note changes no
  break or explanation and goes with the right sentence, that segments are balanced, and that each
  character is seen once however the tags are paired.
- Generated line breaks check that none adds a blank segment, that spaces, formatting and notes go
  where they do after a mark, and that the switch changes nothing in a paragraph without one.
- Generated names and attributes, in XML and HTML, check that a tag is closed and reopened.
- Generated sets check that syntax from other regex engines is refused, and not misread.
- Nothing proves that the built-in rules find the right sentences. They're tried on sentences
  written or generated for the tests, and not on real manuals. The known poor splits are above.
- Rules that can't work are refused, and others accepted, in examples.
- test/hosts.sh runs the Rust tests, which include threads and paragraphs of several megabytes.
