# Reviews

## 2027-01-07, after line breaks were added
I read the code and its claims, and called the release build from Rust. A `|` shows a break.

**What I tried.** The ticket's cases and about 250 written paragraphs of lists, tables, headings,
notes and stray markup. 1.5 million generated paragraphs, against rules 1, 2, 6, 8 and 10 to 13 in
NOTES.md, and against the rules in reverse order. Odd rules of a caller's own, for panics. 40,000
generated patterns, against Python's `re`. 11,000 repeated scraps, for slow cases. Eight threads on
one splitter. Paragraphs of 5 MB (1.4 s) and 21 MB (5.7 s). Nothing panicked, everything joined back,
and balanced tags stayed balanced.

### Bugs, worst first
1. **A list numbered `i.`, `ii.`, `iii.` is cut in the wrong places.** English rules:
   `i. Stop the arm. ii. Open the cover. iii. Remove the fuse.`
   - Right: `i. Stop the arm. |ii. Open the cover. |iii. Remove the fuse.` A list's number stays with
     its own sentence, as it does with `1.`, `a.` and `I.`, and as `i.` does here.
   - Got: `i. Stop the arm. ii. |Open the cover. iii. |Remove the fuse.` Two segments end with the
     next step's number. With `<br/>` between the steps, the whole list is one segment, as it also
     is with `(i)`, `(ii)` and `(iii)`. The reason given is "lower-case word follows".
2. **A Japanese heading or bullet in brackets runs into the next line after some letters.** Japanese
   rules: `【ﾒﾓ】<br/>モータに触れないでください。`, `・「ｽﾀｰﾄ」<br/>・「ｽﾄｯﾌﾟ」` and
   `・抵抗[Ω]<br/>・電圧[V]`.
   - Right: two segments each. README.md and NOTES.md say that such a line ends if a letter or a
     digit is just inside the bracket, and `【メモ】` and `・「スタート」` do.
   - Got: one segment each, by "sentence goes on after a quotation". So does `【各々】<br/>ロボット…`.
3. **A mark beats an exception that ends with `\n`.** Japanese rules, with the exception
   `before: \n`, `after: ※` added to keep a remark with its line: `電源を切る。<br/>※高温注意`.
   - Right: one segment, as `電源を切る<br/>※高温注意` is. An exception always beats a general rule, its
     first pattern may end with the `\n` (README.md), and a mark and its line break are one sentence
     end (NOTES.md).
   - Got: `電源を切る。|※高温注意`, with nothing in `held`. In English, `before: etc\.\n` likewise doesn't
     hold `Bolts, etc.<br/>Nuts`.
4. **Text is in no segment if its element is both protected and a line break.** English rules, with
   `lb` added to `protected_elements` and `line_break_elements`, which compiles:
   `Caution<lb>Hot surface</lb>Stop`. Few callers would list it so.
   - Right: `Hot surface` is in a segment, or the rules are refused. The translator sees all the text
     (rule 1), and an element with content is no line break (NOTES.md).
   - Got: `Caution` and `Stop`, with the element in `space_after`. `<p><lb>Hot surface</lb></p>` gives
     one empty segment.

### For the owner to decide
These follow from limits that README.md or NOTES.md gives, but could hurt a translator.
- **Should an abbreviation or an exception hold a line break?** This is the first open question in
  NOTES.md, and it joins ordinary lines. Each of these is one segment:
  - `Weight: 10 kg max.<br/>2 cables`, `1. Wait 5 min.<br/>2. Start the arm.`,
    `• Press "?"<br/>• Press Enter` and `Download it here.<br/>https://acme.jp/dl`
  - `「注意」<br/>モータに触れないでください。`, `【警告！】<br/>ロボットに近づかないでください。` and
    `・部品No.<br/>・名称`
  - `・負荷率[%]<br/>・温度[℃]<br/>・電流[A]` and
    `・[<uicontrol>開始</uicontrol>]<br/>・[<uicontrol>停止</uicontrol>]`
- **Should `min.`, `max.` or `No.` take the next step's number?** It gives
  `1. Wait 5 min. 2. |Start the arm.`
- **Should brackets pair across lines?** A `(` that was never closed pairs with a list's `1)`, so
  `Fit the cover (option<br/>1) Remove it.` is one segment.
- **Is a segment that shows nothing blank?** `Caution<br/>&#x200b;<br/>Hot` gives three segments, and
  the second is a zero-width space. An anchor or `<b></b>` there is a segment too, and so is a byte
  order mark before `<p>`.
- **Should more kinds of list number stay with their lines?** `1.1.` does, but it's `1-1．|概要`,
  `Ⅱ．|配線` and `A.1. |Layout`.
- **Should more of DITA's elements be blocks?** The cells of a `simpletable` are one segment, and
  text after `</substeps>` starts with an empty `<substeps><substep></substep></substeps>`.
- **Should a plain space in a caller's pattern match a line break?** README.md's `\bAL\. \d+` holds
  across a wrap, but gives `Clear AL.<br/>|7 first.` The built-in error code, with `\s`, holds both.

README.md says that time is in proportion to the paragraph, but `1．<sup>1</sup>` over and over is
quadratic with the Japanese rules: 3.5 s for 80 KB, and 38 s for 320 KB. No manual would have that,
so it only matters for untrusted text.

## 2027-01-07, a second review of the same code
The review above looked mostly at line breaks and markup, and its four bugs aren't repeated here.
This one looked at ordinary sentences under the built-in rules, and at life inside a Rust program.
I called the release build from Rust. A `|` shows a break.

**What I tried.** About 170 written paragraphs of quotes, abbreviations, signs and entities. Every
pair from 50 English and 44 Japanese sentences, which should come back as they went in. 48,000
generated XML paragraphs in each language, against Python's expat: every segment was well formed,
and every character was shown once, with its own formatting. Thousands of short threads, splitters
made on other threads, refused rules and calls stopped by a memory limit: no memory was lost. Stacks
of 32 KB or less and an edited segment gave errors, and no crash. Runs of 200,000 accents, flags or
joiners took linear time.

### Bugs, worst first
1. **A Japanese quotation is cut if it's in single quotes or full-width ones.** Japanese rules:
   `'異常です。停止します。'と表示されます。`, the same with `＂…＂`, and `文字'?'を入力します。`
   - Right: one segment each, as with `"…"`. No quotation is cut, and a bracket's width never changes
     what it pairs with (rule 6). The English rules do pair `'…'`, and README.md names only `＜…＞` as
     no pair.
   - Got: `'異常です。|停止します。|'と表示されます。`, likewise with `＂`, and `文字'?|'を入力します。`
     `’…’`, `〝…〞` and `≪…≫` are cut too. English among the Japanese has no break in
     `He said 'Stop.' Go now.`
2. **A quoted opening bracket joins the sentences around it.** English rules:
   `Enter "(" first. Type the name. Enter ")" last.` Japanese rules:
   `"["を入力します。名前を入力します。"OK"を押します。` and `電源を切ります。"("を入力します。`
   - Right: three, three and two segments, as with `“(”` and `「(」`. The quotes are in pairs, no mark
     is inside a pair, and none of README.md's limits on straight quotes applies.
   - Got: one segment each. In the first two, the marks are explained as inside `"…"`. `'('` does the
     same in English.
3. **The word "in" is taken for inches, and three sentences become one.** English rules:
   `Plug the cable in. (Use port 2.) Press Start.`
   - Right: three segments, as `Turn the power on. |(Use port 2.) |Press Start.` is. There's no number
     before `in.`, and so no abbreviation.
   - Got: one segment, by "bracket after an abbreviation". So with `Log in.` and `built-in.` After a
     real abbreviation, `Check bolts, nuts, etc. (See Table 2.) Press Start.` loses both breaks too.
4. **A sentence is cut after an abbreviation, before something that can't start one.** Japanese
   rules: `WindowsはMicrosoft Corp. の登録商標です。` and `ボルトｅｔｃ．を使います。` English rules:
   `The plate is 5 in. × 3 in.`
   - Right: one segment each. SPEC.md says that abbreviations are respected, and the rules know these
     three before a lower-case word, as in `5 in. x 3 in.`
   - Got: `…Corp. |の登録商標です。`, `ボルトｅｔｃ．|を使います。` and `…5 in. |× 3 in.` Likewise
     `10 kg max. |です。`, `30 min. |/ day` and `5 sec. |– 10 sec.`
5. **`Min.` or `Max.` is cut from a number whose sign is in full width.** Japanese rules:
   `温度はＭｉｎ．－１０℃です。` and `温度はＭａｘ．＋４０℃です。`
   - Right: one segment each, as with `Min. -10℃` and `Ｍｉｎ．１０℃`. NOTES.md says that these end no
     sentence before a number, in ASCII or full width.
   - Got: `温度はＭｉｎ．|－１０℃です。` and `温度はＭａｘ．|＋４０℃です。` A true minus sign does it in
     both languages, as in `min. |−10 °C`. English also gives `max. |Φ5` and `max. |&plusmn;5 mm`,
     though `φ5` and `±5` are held.
6. **`No.` or `p.` is cut from a cross reference that has its own text.** English rules:
   `Use Part No. <xref href="p">CBL-A</xref> here.` and `See p. <xref href="a">A-3</xref> for details.`
   - Right: one segment each, as with `<xref href="p"/>`. README.md and NOTES.md say that a sentence
     goes on before a cross reference or a variable, and don't say that it has to be empty.
   - Got: a break after `No.` and after `p.` So with `No. <varname>NAME</varname>`.
7. **A lookbehind at the start of an exception's second pattern always matches.** English rules, with
   `before: ms\.` and `after: (?<![\n])\d` added, to keep the exception off line breaks:
   `Wait 5 ms.<br/>3 lamps light.`
   - Right: two segments. README.md says that it matches where the character before isn't in the set,
     and that `<br/>` is `\n`.
   - Got: one segment, held by that exception. `(?<![\s])\d` likewise holds `5 ms. 3 lamps`.

### For the owner to decide
- **Should one misread quote spoil the sentences after it?** The guess about straight quotes is
  settled, but README.md only says that such a quotation is cut. Its closing quote also opens a new
  one, so `LED"電源"が点灯します。カバーを開けます。"|開始"を押します。` loses one break, and has the
  other inside `"開始"`. These are one segment each:
  - `“開始"を押します。電源を切ります。“停止"を押します。`
  - `The bolt is &frac12;". Stop it. The nut is &frac34;".`
- **Should an abbreviation stay with a letter, and count in capitals?** It gives `See Rev. |B`,
  `See p. |A-3`, `Max. |Speed`, `Use VER. |2` and `詳細はP. |12を参照します。`
- **Should a reference in parentheses after a mark go with the sentence before it?** It starts the
  next, which then misses its match: `電源を切ります。|（図1参照）カバーを開けます。`
- **Should the lists of Japanese words that go on from a mark be changed?** They give
  `保存しますか？|と出ます。` and `「保存しますか？」|確認画面が出ます。`, but no break in
  `締めましたか？がたつきを確認します。`
- **Should program listings and typed text be protected?** `pre`, `codeblock`, `userinput` and
  `systemoutput` are split as prose.
- **Should a web address take in Japanese?** It gives `https://a.jp/s?|名前=1`.
- **Should `</br>` alone be a line break, as it is in a browser?** `Stop.</br>Go.` has no break.
- **Will the tool list its error codes one by one?** Time grows with their number. A paragraph of 220
  bytes took 0.05 ms, but 2.5 ms with 1,000 protected items added and 14 ms with 5,000. One pattern
  with that many choices was about as slow.
