# Notes

## Open questions
These were decided here. The owner may want them otherwise.

- **Are `2)`, `(2)` and `2.1.` list numbers after `min.` or `max.` and a line break?** Here they are,
  as `2.` is. But `2.5.` with nothing after it is a value, and a capital such as `(V)` is a unit.
- **With the switch for line breaks off, does a sentence go on across one before `×` or a particle?**
  Here it does, since a line break is then only a space (rule 13). So `Acme Inc.<br/>はじめに` is then
  one segment.

## Rules that must always hold
A block's tags divide a paragraph into stretches. Rules 3 to 9 are about each stretch, and each
note's content, as a paragraph of its own.

1. **Nothing is lost.** Joining the segments and removing the added tags gives back the paragraph,
   byte for byte, with its notes. The translator sees each character of its text, other than spaces,
   in exactly one segment.
2. **No segment has broken formatting.** If the paragraph's tags are balanced, so are each segment's.
   No tag, protected element or note is cut in two.
3. **No character is cut in two,** whether it's several bytes, an entity or a letter with an accent.
4. **No protected item is cut in two,** however the source is wrapped.
5. **An exception always beats a general rule,** at a mark and at a line break alike, in whatever
   order the rules are listed, and whatever footnote marks stay with the sentence there.
6. **No quotation or bracketed passage is cut in two,** in any of the quotes that the rules pair.
   Outside a protected item, a bracket's or a straight quote's width never changes what it pairs
   with under the built-in rules.
7. **Every sentence end is a break unless a rule holds it back,** and is explained either way, with
   the offset of its mark or its line break, and a true reason.
8. **Wrapping doesn't matter.** Wrapping a line at a single space between two words, with any
   indent, never changes which marks or line breaks end a sentence.
9. **No footnote mark that stays with its sentence is cut in two.**
10. **Text splits alike wherever it stands.** If it has balanced tags and isn't blank, it gives the
    same segments and reasons in a block or a note as it does alone, apart from offsets, the
    formatting around it, and notes inside notes.
11. **A note never moves a break.** Putting one between two characters never changes which marks or
    line breaks end the sentences around it.
12. **A line break never adds a blank segment.**
13. **The switch for line breaks changes nothing else.** A paragraph with no line break splits alike
    whether it's on or off. With it off, a line break is only a space.

## Other rules that a user would notice
**Segments**
- A blank paragraph gives one segment, whose text is empty.
- The spaces at a paragraph's start and end are left outside its segments, even if a protected item
  matches them, since that isn't a break.
- A formatting tag is always in a segment, unless it's in a blank stretch beside a block's tag. So
  the first segment of `<b>Stop. </b>Wait.` keeps its space.
- A reopened tag is an exact copy, so its `id` is in several segments.

**Tags**
- Names are matched whatever their ASCII case. A `<` that doesn't begin a whole tag is text, but
  `x<y and y>z` has a tag in it, so a literal `<` should be written `&lt;`.
- A name has letters, numerals, underscores, hyphens, middle dots, `.` and `:`. With other
  punctuation in it, such as `。`, it's text.
- As in HTML, an attribute's value needs no quotes, and then a `/` at its end is part of it.
- A tag with no partner stays where it is, and isn't closed or reopened. Where two elements cross,
  the one that closes first is paired.
- An opening tag with no partner, an empty element, CDATA and an unknown entity each count as a
  picture does. Comments are invisible.

**Blocks and notes**
- Their tags pair as any others do, so in `<p>a<fn>b</p>c</fn>` the `fn` has no partner.
- A note's tag with no partner is like any other stray tag, even inside a note.
- A stretch with a picture or a note in it isn't blank. `<b></b>` is a picture, and `<br/>` a space.
- If blocks leave no segment, the empty one is at the paragraph's end, and reopens nothing.
- A note after a stretch's last sentence stays with it, even after a space.
- Formatting that holds only a note, as in `<b><fn>a</fn></b>`, isn't a picture.
- An empty note has one empty segment, as a blank paragraph does.
- An explanation or a refusal gives an element's name in lower case.

**Line breaks**
- What holds a mark back holds a line break too: a protected item that has it or a space beside it,
  brackets around it, an abbreviation just before it, or an exception.
- A mark and the line breaks after it are one sentence end. An abbreviation or an exception that
  matches at the mark holds both, even past a closing bracket, a footnote mark or a picture. So does
  an exception that matches at the line break. A same-line exception holds neither.
- A mark that's only held by its own parenthesis or protected item leaves the line break free, so
  `Fit it (see above.)<br/>Parts` is two segments.
- In Japanese, a line that ends with a closing bracket and no mark goes on only if that bracket is a
  quote or a parenthesis, and never before `・`. So `【注意（重要）】<br/>モータ` is two segments.
- A held line break is explained at its tag, unless the mark before it is held for the same reason.
- Notes, comments and formatting don't count as text beside a line break, but a picture does. So
  `<fn>a</fn><br/>Go` is one segment, and `<img/><br/>Go` is two.
- A line break is an empty element, one with nothing between its tags, or an opening tag with no
  partner. `<br>a</br>` is formatting.

**Wrapped lines**
- A new line is LF, CR or both. An entity such as `&#10;` or `&#32;` counts as what it stands for.
- A full-width space, or a space that carries an accent, isn't an ordinary one, so it stays beside
  the wrap's one space. Spaces with no new line among them each count.

**Break marks**
- A run such as `?!` or `。」` is one sentence end. Its last mark decides, and is the one explained.
  The mark that ends a paragraph, a stretch or a note isn't explained.
- A run stops before a protected item. Another kind of mark straight after a single `。` starts the
  next sentence, as in `押します。？は任意の文字です。`, unless the paragraph has only marks left.
- A no-break space alone isn't the space that a period needs.
- A picture or code between a period and its space stays with that sentence. After `。`, it starts
  the next one.
- A footnote mark after a space doesn't stay, so `切ります。※1 ※2` gives `切ります。※1` and `※2`.
- A run goes on past a footnote mark that stays, so `「完了。」<sup>1</sup>。` is one sentence end.
- Straight after a mark that needs no space, a `sup` can also be what an exception looks for next,
  so `Ｒｅｆ．<sup>3</sup>に示す` has no break.
- A question or exclamation mark before `は` is only a symbol at the start of a sentence.
- A mark at the very end of a protected item doesn't end a sentence either.
- An abbreviation such as `e.g.` never ends a sentence, even where its author meant it to.
- One such as `p.`, `max.` or `ERR.` doesn't end a sentence before a number, in ASCII or full width.
  Before a cross reference, a variable or code, `p.`, `No.` and `ERR.` still don't, but `max.` does.
- A sentence goes on before `×` or a particle even if its abbreviation is straight after a digit, as
  in `5in. × 3in.`
- `1.` or `a.` at the start of a sentence or a line stays with it, even after an anchor, a picture
  or one bullet. So does `1.` after a colon, except in a ratio such as `100:1.` A single letter
  elsewhere ends a sentence, as in "Move axis X.", so a person's middle initial does too.
- An exception looks past a closing bracket, so `He said "No." J1 is locked.` is one segment.

**Brackets**
- A bracket with no partner encloses nothing, and nor does one in a protected item.
- In Japanese, a single quote with no partner begins a year before a digit, so `です。'98年` is split
  before it. After a digit it's a unit, so `30'<br/>トルク` is two segments.
- An explanation shows two brackets as they're written, as in `（…)`.
- A web address takes in brackets only in pairs, one deep, and ends before any other bracket.
- A mark just inside a closing quote can end the sentence around it. One just inside a closing
  parenthesis only ends a sentence that began with that parenthesis.
- In Japanese, a sentence goes on after a quotation if a particle, katakana or another quotation
  follows. After a parenthesis, it only goes on before words that hardly ever start one, such as
  `を`.
- A mark that's alone in a pair of brackets, as in `「？」印`, is a symbol and ends no sentence.

**Compiling**
- Rules are refused if a character has two meanings, a space is a mark or a bracket, or an
  abbreviation has no break mark in it. Only `〝` may be in two pairs, with `〟` and with `〞`.
- They're also refused if an element is more than one of a line break, a block and a note, unless
  it's protected too. A name may be repeated in one list.
