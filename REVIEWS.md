# Reviews

## 2027-01-07, after line breaks were added
I read the code and its claims, and called the release build from Rust. A `|` shows a break.

**What I tried.** The ticket's cases and about 250 written paragraphs of lists, tables, headings,
notes and stray markup. 1.5 million generated paragraphs, against rules 1, 2, 6, 8 and 10 to 13 in
NOTES.md, and against the rules in reverse order. Odd rules of a caller's own, for panics. 40,000
generated patterns, against Python's `re`. 11,000 repeated scraps, for slow cases. Eight threads on
one splitter. Paragraphs of 5 MB (1.4 s) and 21 MB (5.7 s). Nothing panicked, everything joined back,
and balanced tags stayed balanced.

### Bugs, worst first
1. **A list numbered `i.`, `ii.`, `iii.` is cut in the wrong places.** English rules:
   `i. Stop the arm. ii. Open the cover. iii. Remove the fuse.`
   - Right: `i. Stop the arm. |ii. Open the cover. |iii. Remove the fuse.` A list's number stays with
     its own sentence, as it does with `1.`, `a.` and `I.`, and as `i.` does here.
   - Got: `i. Stop the arm. ii. |Open the cover. iii. |Remove the fuse.` Two segments end with the
     next step's number. With `<br/>` between the steps, the whole list is one segment, as it also
     is with `(i)`, `(ii)` and `(iii)`. The reason given is "lower-case word follows".
2. **A Japanese heading or bullet in brackets runs into the next line after some letters.** Japanese
   rules: `【ﾒﾓ】<br/>モータに触れないでください。`, `・「ｽﾀｰﾄ」<br/>・「ｽﾄｯﾌﾟ」` and
   `・抵抗[Ω]<br/>・電圧[V]`.
   - Right: two segments each. README.md and NOTES.md say that such a line ends if a letter or a
     digit is just inside the bracket, and `【メモ】` and `・「スタート」` do.
   - Got: one segment each, by "sentence goes on after a quotation". So does `【各々】<br/>ロボット…`.
3. **A mark beats an exception that ends with `\n`.** Japanese rules, with the exception
   `before: \n`, `after: ※` added to keep a remark with its line: `電源を切る。<br/>※高温注意`.
   - Right: one segment, as `電源を切る<br/>※高温注意` is. An exception always beats a general rule, its
     first pattern may end with the `\n` (README.md), and a mark and its line break are one sentence
     end (NOTES.md).
   - Got: `電源を切る。|※高温注意`, with nothing in `held`. In English, `before: etc\.\n` likewise doesn't
     hold `Bolts, etc.<br/>Nuts`.
4. **Text is in no segment if its element is both protected and a line break.** English rules, with
   `lb` added to `protected_elements` and `line_break_elements`, which compiles:
   `Caution<lb>Hot surface</lb>Stop`. Few callers would list it so.
   - Right: `Hot surface` is in a segment, or the rules are refused. The translator sees all the text
     (rule 1), and an element with content is no line break (NOTES.md).
   - Got: `Caution` and `Stop`, with the element in `space_after`. `<p><lb>Hot surface</lb></p>` gives
     one empty segment.

### For the owner to decide
These follow from limits that README.md or NOTES.md gives, but could hurt a translator.
- **Should an abbreviation or an exception hold a line break?** This is the first open question in
  NOTES.md, and it joins ordinary lines. Each of these is one segment:
  - `Weight: 10 kg max.<br/>2 cables`, `1. Wait 5 min.<br/>2. Start the arm.`,
    `• Press "?"<br/>• Press Enter` and `Download it here.<br/>https://acme.jp/dl`
  - `「注意」<br/>モータに触れないでください。`, `【警告！】<br/>ロボットに近づかないでください。` and
    `・部品No.<br/>・名称`
  - `・負荷率[%]<br/>・温度[℃]<br/>・電流[A]` and
    `・[<uicontrol>開始</uicontrol>]<br/>・[<uicontrol>停止</uicontrol>]`
- **Should `min.`, `max.` or `No.` take the next step's number?** It gives
  `1. Wait 5 min. 2. |Start the arm.`
- **Should brackets pair across lines?** A `(` that was never closed pairs with a list's `1)`, so
  `Fit the cover (option<br/>1) Remove it.` is one segment.
- **Is a segment that shows nothing blank?** `Caution<br/>&#x200b;<br/>Hot` gives three segments, and
  the second is a zero-width space. An anchor or `<b></b>` there is a segment too, and so is a byte
  order mark before `<p>`.
- **Should more kinds of list number stay with their lines?** `1.1.` does, but it's `1-1．|概要`,
  `Ⅱ．|配線` and `A.1. |Layout`.
- **Should more of DITA's elements be blocks?** The cells of a `simpletable` are one segment, and
  text after `</substeps>` starts with an empty `<substeps><substep></substep></substeps>`.
- **Should a plain space in a caller's pattern match a line break?** README.md's `\bAL\. \d+` holds
  across a wrap, but gives `Clear AL.<br/>|7 first.` The built-in error code, with `\s`, holds both.

README.md says that time is in proportion to the paragraph, but `1．<sup>1</sup>` over and over is
quadratic with the Japanese rules: 3.5 s for 80 KB, and 38 s for 320 KB. No manual would have that,
so it only matters for untrusted text.
