# Sentence Splitter for Translators

Translators work one sentence at a time, and they can only reuse a past translation if its sentence
is cut out the same way again. This library does that cutting for Japanese and English manuals. A
Rust program gives it a paragraph with XML or HTML tags, and gets back its *segments*, which are the
sentences, headings, list items and table cells to translate.

It doesn't split inside a quotation, an abbreviation or an error code. Where formatting spans two
sentences, it closes the tags in one and reopens them in the next. It explains each break that it
makes, and each that it holds back. It keeps no documents, and uses no files or network.

## Split a paragraph
Build the crate with this command, and add `stet_splitter = { path = "dist/rust" }` to your
dependencies, with the path that it has from your own project.

```sh
stet release --lib rust splitter.stet -o dist/rust
```

Then compile a language's rules once, and split each paragraph with them. Threads can share a
`Splitter`.

```rust
use stet_splitter::{english_rules, join, Splitter};

fn main() -> Result<(), Box<dyn std::error::Error>> {
    let splitter = Splitter::new(&english_rules()?)?; // Or use japanese_rules().

    let paragraph = "<b>Stop the arm. See Fig. 3.</b>";
    let split = splitter.split(paragraph)?;
    assert_eq!(split.segments[0].text()?, "<b>Stop the arm.</b>");
    assert_eq!(split.segments[1].text()?, "<b>See Fig. 3.</b>");
    assert_eq!(join(&split.segments)?, paragraph);

    assert_eq!(
        split.breaks[0].to_string(),
        r#"break: "." is a break mark, and a space follows"#
    );
    assert_eq!(
        split.held[0].to_string(),
        r#"no break: "." is in the abbreviation "fig.""#
    );
    Ok(())
}
```

To try it without writing a program, use the small caller in hosts/rust. It reads a paragraph from
each line.

```sh
echo '<b>電源を切ります。「完了。」と出ます。</b>' |
  cargo run --quiet --manifest-path hosts/rust/Cargo.toml -- ja --explain
```

```text
1.1	<b>電源を切ります。</b>
	byte 24, break: "。" is a break mark
1.2	<b>「完了。」と出ます。</b>
	byte 36, no break: "。" meets the exception "sentence goes on after a quotation"
```

## A few terms
- A *break mark* is a character that can end a sentence, such as `.` or `。`. A *line break* is an
  element such as `<br/>`. Either ends a sentence unless a rule *holds it back*.
- An *exception* is a rule that holds a break back because of the text before and after it.
- A *protected item* is text that's never split, such as an error code. A *protected element*, such
  as `code`, isn't split either.
- A *block* is an element such as `p` or `li`. The text between two blocks' tags is a *stretch*.
- A *note* is a footnote or an index term, which is translated apart from its sentence. A *footnote
  mark*, such as `[1]`, only refers to one.
- A *wrap* is a new line in the source, with the ordinary spaces and tabs around it.

## What's proved, and what's only tested
Stet's compiler proves that the library loses no text, and makes no break that a rule forbids.
Nothing proves that the built-in rules find the right sentences. They're tested on sentences that
were written or generated for the tests, and not on real manuals.

### Proved
These hold for any rules and any paragraph, whenever `split` returns. They take the tags and the
patterns as the library reads them. Those about characters and breaks hold within each stretch and
each note.
- **Nothing is lost.** Joining the segments without their added tags gives back the paragraph, byte
  for byte. Every character that isn't read as a space or a line break is in a segment. A segment's
  text leaves out just its notes' content, and joining a note's segments gives that back.
- **If the paragraph's tags are balanced, so are each segment's.** It reopens just the formatting
  that's open where it starts, and closes just what's left open.
- **No segment starts or ends inside** a tag, a protected element, one of its notes or a character,
  or between a character and its accent.
- **No break falls inside a protected item,** whether it's built in or your own.
- **No break falls between two brackets** that were paired. Brackets that are properly nested always
  are, whatever stray ones are around them. A bracket in a protected item doesn't count.
- **No break falls in a footnote mark** that was found to stay with its sentence, or just before it.
- **An exception or an abbreviation always stops the break** at the break mark or the line break
  where it matches. In a run of marks such as `?!`, it has to match at the last one. An exception
  that holds a line break also holds the mark just before it, and a same-line exception holds
  neither.
- **No sentence end is overlooked.** Each break mark that has a sentence after it gives a break, or
  else a rule that holds it back is named. The marks in a run share one answer, and a run has only
  marks, closing brackets, accents, pictures, footnote marks and commas between those last two. Each
  line break with text on both sides is answered in the same way, unless the rules don't split at
  those, and then none is. It shares its break with any mark or other line breaks there. A stretch
  has no other breaks.
- **No break makes a segment of only spaces.** A segment may still show nothing, since a picture, an
  anchor, `<b></b>` and a zero-width space all count as text.
- **Each explanation is true.** It has the offset of its break mark, its first line break or its
  block's tag, and the right name for such a tag. A break's mark is in the segment that it ends. The
  rule that's named for holding a break back does apply there.
- **Nothing reaches across a block's tag.** No segment has one in it, outside a protected element or
  a note. The paragraph has just its stretches' segments and reasons, in order, with a break between
  each two stretches. A stretch is only left out if it has no character but spaces.
- **Each note is given once, in order.** Its content is split as it would be alone, apart from the
  offsets and the notes inside it.
- **A wrap is read as one space,** and nothing else is merged.

The claims are on `split` and its steps in splitter.stet, on `find_stretches` in src/structure.stet,
on `Survey.decide` in src/breaks.stet, and in src/laws.stet.

### Checked on every call
The library checks as it runs that each cut is valid UTF-8, that the segments are in order, that
each note is in a segment and that indexes are in range. A bug there would reach Rust as an error.
It isn't proved that `split` always returns.

### Only tested
- **Reading the markup.** Ordinary text is proved to be read as it's written, but recognizing a tag,
  its partner, an entity or a new line is only tested. So is which code points make up a character,
  and whether a tag is read as a picture, a line break, a block or a note.
- **Reading a pattern.** That covers its syntax, what `\w`, `\b` and a set stand for, and an
  abbreviation's capitalized form. A compiled pattern is proved to find every match, but not to find
  no others. So it's only tested that a rule never holds back a break that it shouldn't.
- **Refusing rules** that can't work, and accepting the others.
- **Balance in three cases.** They are a paragraph with HTML's `<br>` or `<img>`, blocks' tags
  inside a protected element, and a segment's text once its notes are emptied.
- **The guesses about brackets.** They say whether a straight quote, `’` or `”` opens, closes, or is
  an apostrophe or an inch sign, which brackets pair across widths, and when `’` counts as `'`.
- **Where a run of marks stops,** such as that `?!` stays together, and finding all of each footnote
  mark. So is a break mark that's only a later part of another character, as an accent is.
- **What changes no break.** Text splits alike in a block and alone, with a note in it and without,
  and however it's wrapped. `splits_at_line_breaks` changes nothing but line breaks.
- **Which of two sentences a note goes with.**
- **The wording of an explanation,** which rule it names if several apply, and that a held mark and
  its line break aren't explained twice for one reason.

Most of these are tried on generated paragraphs as well as on examples. The patterns are compared
with a slow model, and the breaks and their explanations with a plain splitter that's given
generated rules. The Rust tests include threads and paragraphs of several megabytes. To run
everything, use `stet prove --thorough` and then `stet test --thorough --scripts`.

## What a split contains
A segment's `text()` is `reopened + source + closed`, of which the first and last are the added
tags. The spaces around it are in `space_before` and `space_after`, so that a sentence is the same
segment wherever it stands. Blocks' tags are kept there too.

Each of the `breaks` has a `cause`, which is a break mark, a block or a line break. `held` lists the
marks and line breaks that were held back, and a line break has `'\n'` as its `mark`. Every offset
counts UTF-8 bytes from the start of the whole paragraph.

`source` has each of its notes in full, so `join` puts them back, but `text()` has nothing between a
note's tags. Each of the segment's `notes` has a `content`, which is a `Split` of its own. The small
caller prints a note's segments under their sentence, so 1.2.1.3 is the third segment of the first
note in 1.2.

## Change the rules
You can change the built-in rules, which are in src/languages.stet, before you compile them.

```rust
use stet_splitter::{english_rules, ProtectedItem, Splitter};

fn main() -> Result<(), Box<dyn std::error::Error>> {
    let mut rules = english_rules()?;
    rules.protected_items.push(ProtectedItem {
        name: "alarm".into(),
        pattern: r"\bAL\. \d+".into(),
    });

    let split = Splitter::new(&rules)?.split("Clear AL. 7 first. Then go.")?;
    assert_eq!(split.segments[0].text()?, "Clear AL. 7 first.");
    Ok(())
}
```

A rule can only hold a break back, so the order of the rules never changes the segments.

| Field of `Rules` | What it lists |
|-|-|
| `marks` | The characters that end a sentence, and whether each needs a space after it |
| `abbreviations` | Whole words, such as `Fig.`, whose marks never end one |
| `exceptions` | A pattern for the end of the sentence so far, and one for what follows the spaces after it. If both match, there's no break |
| `same_line_exceptions` | Exceptions that don't apply across a line break, unless `splits_at_line_breaks` is off |
| `brackets` | Pairs between which nothing is split |
| `protected_items` | Patterns for text that's never split, such as error codes |
| `protected_elements` | Elements that are never split, such as `code` |
| `line_break_elements` | Elements that count as space, such as `br` |
| `block_elements` | Elements whose tags divide a paragraph, such as `li` |
| `note_elements` | Elements that are split apart from the text around them, such as `fn` |
| `pairs_loosely` | Whether brackets pair across widths, and `”` with `”`, as below |
| `straightens_single_quotes` | Whether a lone `’` counts as `'`, and either can begin a year, as below |
| `keeps_footnote_marks` | Whether a footnote mark stays with its sentence, as below |
| `splits_at_line_breaks` | Whether a line break also ends a sentence, as below |

The last four are off in `Rules::default()`. They're on in the built-in rules, except that only
Japanese straightens single quotes. To start from nothing, write
`Rules { marks, ..Default::default() }`, which has no blocks or notes.

Elements' names match whatever their ASCII case. A protected element, and anything in it, is never a
block or a note. Rules that have any other name in two lists of elements are refused. An element
that you list as both protected and a line break is read as a line break, so its text is in no
segment.

**What a rule sees.** Rules see the text as a reader does. Formatting and notes are invisible,
`&quot;` is `"` and `<br/>` is `\n`. A picture or a protected element is one character, U+FFFC. A
wrap is one space even if it has formatting tags in it. Segments and offsets still have the source's
own bytes.

**Patterns.** These are regular expressions with
`. [a-z] [^a] ( ) | ? * + {2,4} ^ $ \b \d \s \w \D \S \W \n \t` and `\p{Hiragana}`. `\d` includes
full-width digits. `\w` and `\b` leave out kana and kanji, so `\bE\d+` is found in `エラーE12が`. `.`
matches `\n` too. `(?<![a-z])` matches where the character before isn't in that one set.
- A lookbehind at the start of an exception's second pattern always matches, so `(?<![\n])\d`
  doesn't keep the exception off a line break. Use a same-line exception for that.
- Other lookaround, flags, back references, `\<` and `\>` are refused, and so are `[`, `&&`, `--`
  and `~~` in a set, unless they're escaped. So is a pattern with groups over 32 deep, or over
  100,000 parts once its counts are written out.

## Time and memory
With the built-in rules, time is usually in proportion to the paragraph and its segments, however
many blocks and notes it has, and however deep they go. 5 MB takes a second or two, or a few if it's
all short notes.
- Time isn't always in proportion, since `1．<sup>1</sup>` repeated takes quadratic time in Japanese.
- Time also grows with the number of protected items.
- An exception of your own with `.*` may reread the paragraph at each mark.
- Each segment has a copy of every open tag, so split untrusted text inside
  `stet::Limits::new().memory(…)`.

## The built-in rules and their limits
The text can't always settle a break, so these rules are simple. A `|` shows where they split.

**Brackets.** A straight quote, or a round, square, curly or corner bracket, pairs with its partner
in either width, as in `（別売)`. `〝` pairs with `〟` or `〞`. A `”` with no `“` to close pairs with
another `”`, and opens or closes where a straight `"` would. In Japanese, a `’` with no `‘` to close
counts as `'`. A quotation stays whole however long it is.
- A stray `1)` closes the parenthesis around it, in either width: `（手順1)です。|次です。）`.
- `"`, `'`, `”` and `’` open nothing after a letter or a digit, for the sake of `12”モニタ`, so
  `E101"過負荷です。|停止します。"` is cut. Inside a quotation, `12"` or `users'` closes it, as in
  `'角度は30'です。|次です。'`.
- A misread quote can spoil the sentences after it, as in
  `LED"電源"が点灯します。カバーを開けます。"|開始"を押します。`
- The apostrophes of two years can pair, as in `'98年です。'|99年です。`
- A straight quote doesn't close after an opening bracket or a space, so quoting one of those joins
  sentences. `切ります。'('を押します。`, `Enter "(" first. Type the name. Enter ")" last.` and
  `空白は" "です。次は"X"です。` have no break.
- `”。”` is read as a quoted symbol even where both quotes close, so `“画面の“はい”。”次です。` has no
  break.
- `＜…＞` and `≪…≫` aren't pairs.
- A parenthesis after `。` starts the next sentence, as in `切ります。|（図3参照）次に開けます。`

**Footnote marks.** A footnote mark is a `sup` element, or digits that are in square brackets or
follow `*` or `※`, in either width. Those straight after a break mark stay with its sentence, before
or after its closing brackets, and exceptions look past them. The break is explained at its break
mark. After a mark that needs no space, such as `。`, only `sup` counts, unless the stretch has only
footnote marks and spaces left. An ASCII comma stays too, if it's straight between two footnote
marks that do.
- A period still needs its space, so `Stop.[1]Go.` has no break.
- `※1` after `。` is taken to begin a note, even in `切ります。|※1次に開けます。`
- Any `sup` counts, even in `測ります。<sup>14</sup>|Cを使います。`
- `[1,2]`, `[a]`, `¹` and a bare `*` don't count, so `Stop.[1,2] Go.` has no break. Nor has
  `See https://a.jp.[1] Go.`, where the address takes in the `.[1]`.

**Numbers.** A sentence goes on after the whole word `No.`, `no.`, `NO.`, `Nos.` or `nos.` before
code, a variable, an empty cross reference or a picture. It also does if the next word has a digit
in it, as in `Part No. A05B-1234`. That word is the run of ASCII letters, digits and hyphens after
the spaces.
- `No. J1 is locked.` and `No. <code>ls</code> shows it.` stay whole even where "No." is an answer.
- `No.` and `p.` are cut from a cross reference that has its own text, as in
  `See p. |<xref href="a">A-3</xref>`, unless they would go on before that text anyway.
- As after `p.`, markup with no space before it is part of the ending: `Use No.<ph/> |USB cables.`
- The Japanese rules also have `No.` as an abbreviation, so there it never ends a sentence, and is
  explained as that.
- A label is its own segment, as in `Figure 1. |Layout` and `図１．|構成`, so that renumbering doesn't
  spoil its title's match. But `Quantity: 1. Fit it.` is read as a list, and has no break.
- The error codes are a guess at `E-1042.3` and `ERR. 204`. Add your own as protected items.

**Steps.** A list number such as `2.`, `2.1.`, `b.`, `b)` or `(b)` stays with its step, even after
the bullet `•` or `・`. Any run of `i`, `v` and `x` is a Roman numeral, which counts as `b` does.
`min.` and `max.` hold a line break before a value such as `2.5` or a unit such as `(V)`, but not
before a list number such as `2.`, `2．`, `2.1.`, `2)` or `(2)`. With nothing after it, `2.5.` is a
value.
- A value before another sentence looks like a list number, so `Use max.<br/>|2.5. Then go.` is cut
  in the wrong place. On the same line it's the other way around: `1. Wait 5 min. 2. |Start.`
- Other abbreviations still take the next line's number, as in `See p.<br/>2. Start.`
- A page's numeral looks like a step's, so `See p. |iv. Then go.` is cut in the wrong place.
- Other bullets and numerals don't count, as in `- 1. |Stop.`, `ｉｉ．|配線` and `Ⅱ．|配線`.

**Abbreviations that can end a sentence.** After `etc.`, `Inc.`, `Ltd.`, `Corp.`, `max.`, `min.`,
`sec.` or `in.`, in any width or case, a sentence goes on before `×`, or a `/` or `–` with a space
after it. In Japanese, it also goes on before any of `のはがをにとでもへや`. Neither applies across a
line break. A number after one such as `min.` or `p.` may start with any of `-－−+＋±#φΦ`.
- A new sentence that starts like that is joined on, so `Acme Inc. はじめに` and `Log in. × closes it.`
  have no break.
- `in.` and `etc.` go on before a parenthesis, even where they end a sentence, so
  `Plug the cable in. (Use port 2.) Press Start.` has no break.
- Other signs, particles and abbreviations are still cut, as in `30 min. |/day`,
  `5 sec. |- 10 sec.`, `10 kg max. |から` and `Acme Co. |の製品`.

**Questions.** In Japanese, `？` or `！` is a symbol before `マーク`, `ボタン`, `アイコン` or
`キー`, and `!=`, `!READY` and `?A` are operators. A run of marks that starts with a question mark
straight after `か` is neither.
- A question without `か` still runs into such an answer, as in `止める?OKを押します。`
- `か` may also mean "or", so `ヘルプか？|キーを押します。` is cut.
- The exceptions still apply, so `止めますか?okを押します。` goes on at its lower-case word.

**Line breaks.** The only built-in one is `br`. Several with only spaces among them make one break,
which is explained at the first, or at the mark if one ends the sentence there. Those at the start
or the end of a stretch or a note make none. Protected items, brackets, abbreviations and exceptions
hold one back as they do a mark. An exception's first pattern may end before the spaces there, or
with the `\n`.
- The text can't tell when a writer only meant to shorten a long line, so
  `Turn off the power before<br/>|opening the cover.` is cut.
- Nor can it tell when a line really ends at an abbreviation or an exception, so
  `Made in the U.S.<br/>Parts`, `1.<code>ls</code><br/>Go` and `Stop.<br/>then go` have no break.
- In Japanese, a sentence goes on after a quotation, as in `「完了」<br/>と出ます。`, so it does in
  `「自動」<br/>「手動」` too. A heading such as `【注意】` does end, and so does `「開始」` before a `・`,
  unless a built-in break mark is just inside its brackets. So `【注意！】<br/>モータ` has no break.
- `※1` after `。` still begins a note, so it's alone in `切ります。|※1<br/>|次です。`

**Blocks.** These are `p`, `div`, `section`, `title`, `h1` to `h6`, `note`, `ul`, `ol`, `li`, `dl`,
`dlentry`, `dt`, `dd`, `steps`, `step`, `cmd`, `info`, `table`, `tgroup`, `colspec`, `thead`,
`tbody`, `tr`, `row`, `td`, `th`, `entry` and `index-sort-as`. Each of their tags, even one with no
partner, divides the paragraph into stretches, and each stretch is split as a paragraph of its own.
A break between two is explained at the first block tag there. A stretch with only spaces, comments
and formatting lies between segments. Formatting around a block is reopened and closed in each of
its segments.
- Any other element, such as `caption` or `tfoot`, is formatting until you list it.
- A sentence that goes on after a list is cut there, and so is a quotation.
- Formatting that only wraps a block is left empty in the text beside it, so
  `Go.<b><p>Stop.</p></b>` starts with `Go.<b></b>`.

**Notes.** These are `fn` and `indexterm`, with both tags or empty. A note between two sentences
goes with the earlier, unless a space comes before it. Its content is split as a paragraph of its
own, without the formatting around it. A note inside it counts as a block, so each level of an index
term is a segment.
- A note isn't a picture or a reference, so `See p.<fn>3</fn> |Go.` has its break.
- A note that's alone in a block is a segment, whose text is just the note's tags.

**Screen text.** `uicontrol`, `wintitle` and `msgph` are protected elements, as `code` is.
- A mark at the very end of one ends no sentence, so `<msgph>異常です。</msgph>次に止めます。` has no
  break.

**Markup and wraps.** Tags are XML or HTML.
- The content of XLIFF 1.2's `<bpt>`, `<ept>` and `<ph>` is read as text, so
  `Stop.<ept>&lt;/b&gt;</ept> Go.` has no break. You can add them as protected elements.
- A tag with a quote that has no partner, such as `<a title=it's>`, is text.
- A wrap is a space even inside a Japanese word or number, so `時間は3．` and `5秒` on two lines are cut
  apart.
