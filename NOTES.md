# Notes

## Rules that must always hold
Blocks' tags divide a paragraph into stretches. Rules 3 to 6 are about each stretch, and each note's
content, as a paragraph of its own.

1. **Nothing is lost.** Joining the segments and removing the added tags gives back the paragraph,
   byte for byte, with its notes. The translator sees each character of its text, other than spaces,
   in exactly one segment.
2. **No segment has broken markup.** If the paragraph's tags are balanced, so are each segment's.
   No tag, protected element or note is cut in two.
3. **No break cuts what belongs together.** That is:
   - a character, whether it's several bytes, an entity or a letter with an accent
   - a protected item
   - a quotation or a bracketed passage, in any of the brackets that the rules pair
   - a footnote mark that stays with its sentence
4. **An exception always beats a general rule,** at a break mark and at a line break alike, in
   whatever order the rules are listed, and whatever footnote marks stay with the sentence there.
5. **Every sentence end is a break unless a rule holds it back,** and is explained either way, with
   the offset of its break mark or its line break, and a true reason.
6. **How the text is typed doesn't matter.** Wrapping a line at a single space between two words,
   with any indent, never changes where a sentence ends. Under the built-in rules, a bracket's or a
   straight quote's width never changes what it pairs with, outside a protected item.
7. **Text splits alike wherever it stands.** If it has balanced tags and isn't blank, it gives the
   same segments and reasons in a block or a note as it does alone, apart from offsets, the
   formatting around it, and notes inside notes.
8. **A note never moves a break.** Putting one between two characters never changes where the
   sentences around it end.
9. **A line break never adds a blank segment, and is only a space if `splits_at_line_breaks` is
   off.** A sentence then goes on across one before `×` or a particle, so `Acme Inc.<br/>はじめに` is
   one segment. That switch changes nothing in a paragraph with no line break.

## Other rules that a user would notice
README.md gives the rest.

**Segments**
- A blank paragraph or an empty note gives one segment, whose text is empty. If blocks leave no other
  segment, that one is at the paragraph's end, and reopens nothing.
- The spaces at a paragraph's start and end are left outside its segments, even if a protected item
  matches them, since that isn't a break.
- A formatting tag is always in a segment, unless it's in a blank stretch beside a block's tag. So
  the first segment of `<b>Stop. </b>Wait.` keeps its space.
- A reopened tag is an exact copy, so its `id` is in several segments.
- A note after a stretch's last sentence stays with it, even after a space.
- An explanation or a refusal gives an element's name in lower case, and two brackets as they're
  written, as in `（…)`.

**Markup**
- A `<` that doesn't begin a whole tag is text, but `x<y and y>z` has a tag in it, so a literal `<`
  should be written `&lt;`.
- A name has letters, numerals, underscores, hyphens, middle dots, `.` and `:`. With other
  punctuation in it, such as `。`, it's text.
- As in HTML, an attribute's value needs no quotes, and then a `/` at its end is part of it.
- Tags pair whatever their ASCII case. Where two elements of any kind cross, the one that closes
  first is paired, so in `<p>a<fn>b</p>c</fn>` the `fn` has no partner.
- A tag with no partner stays where it is, and isn't closed or reopened. That includes a note's tag,
  even inside a note.
- An opening tag with no partner, an empty element such as `<b></b>`, CDATA and an unknown entity
  each count as a picture. Formatting that holds only a note, as in `<b><fn>a</fn></b>`, doesn't, and
  comments are invisible.
- A picture counts as text, in a stretch or beside a line break, so `<img/><br/>Go` is two segments.
  Beside a line break, notes, comments and formatting don't, so `<fn>a</fn><br/>Go` is one.
- A line break is an empty element, one with nothing between its tags, or an opening tag with no
  partner. `<br>a</br>` is formatting.
- A new line is LF, CR or both. An entity such as `&#10;` or `&#32;` counts as what it stands for.
- A full-width space, or a space that carries an accent, isn't an ordinary one, so it stays beside
  a wrap's one space. Spaces with no new line among them each count.

**Break marks**
- A run such as `?!` or `。」` is one sentence end. Its last mark decides, and is the one explained.
  The mark that ends a paragraph, a stretch or a note isn't explained.
- A run goes on past a footnote mark that stays, so `「完了。」<sup>1</sup>。` is one sentence end. A
  footnote mark after a space doesn't stay, so `切ります。※1 ※2` gives `切ります。※1` and `※2`.
- A run stops before a protected item, and a mark at the very end of one ends no sentence.
- Another kind of mark straight after a single `。` starts the next sentence, as in
  `押します。？は任意の文字です。`, unless the stretch has only marks left. A question or exclamation
  mark before `は` is only a symbol at the start of a sentence.
- A no-break space alone isn't the space that a period needs.
- A picture or code between a period and its space stays with that sentence. After `。`, it starts
  the next one.

**Abbreviations, exceptions and list numbers**
- An abbreviation such as `e.g.` never ends a sentence, even where its author meant it to.
- One such as `p.`, `max.` or `ERR.` doesn't end a sentence before a number, in ASCII or full width.
  Before code, a variable or an empty cross reference, `p.` and `ERR.` still don't, but `max.` does.
- A sentence goes on before `×` or a particle even if its abbreviation is straight after a digit, as
  in `5in. × 3in.`
- An exception looks past a closing bracket, so `He said "No." J1 is locked.` is one segment.
- Straight after a mark that needs no space, a `sup` can also be what an exception looks for next,
  so `Ｒｅｆ．<sup>3</sup>に示す` has no break.
- A list number stays with its step at the start of a sentence or a line, even after an anchor or a
  picture. So does `1.` after a colon, except in a ratio such as `100:1.` A single letter elsewhere
  ends a sentence, as in "Move axis X.", so a person's middle initial does too.

**Line breaks**
- A protected item holds a line break if it has that or a space beside it.
- An abbreviation or an exception that matches at a mark also holds the line breaks after it, even
  past a closing bracket, a footnote mark or a picture. A mark that's only held by its own
  parenthesis or protected item leaves them free, so `Fit it (see above.)<br/>Parts` is two segments.
- A held line break is explained at its tag, unless the mark before it is held for the same reason.
- In Japanese, a line that ends with a closing bracket and no mark goes on only if that bracket is a
  quote or a parenthesis, and never before `・`. So `【注意（重要）】<br/>モータ` is two segments.

**Brackets**
- A bracket with no partner encloses nothing.
- In Japanese, a single quote with no partner begins a year before a digit, so `です。'98年` is split
  before it. After a digit it's a unit, so `30'<br/>トルク` is two segments.
- A web address takes in brackets only in pairs, one deep, and ends before any other bracket.
- A mark just inside a closing quote can end the sentence around it. One just inside a closing
  parenthesis only ends a sentence that began with that parenthesis.
- In Japanese, a sentence goes on after a quotation if a particle, katakana or another quotation
  follows. After a parenthesis, it only goes on before words that hardly ever start one, such as
  `を`.
- A mark that's alone in a pair of brackets, as in `「？」印`, is a symbol and ends no sentence.

**Compiling**
- Rules are refused if a character has two meanings, a space is a mark or a bracket, or an
  abbreviation has no break mark in it. Only `〝` may be in two pairs, with `〟` and with `〞`.
- An element's name may be repeated in one list.
