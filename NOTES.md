# Notes

## Open questions
The spec is a brief, so these were decided here. The owner may want them otherwise.

- **Which tags do the documents use?** They're taken to be XML or HTML, as in DITA and XLIFF.
- **Should a line break end a segment?** Here it doesn't, since `<br/>` is also used to wrap one
  sentence in a table's cell. So a heading with no break mark stays with the line after it.
- **Should a quotation of several sentences be split?** Here it's kept whole, however long it is.
- **What do the company's error codes look like?** The built-in rules guess at `E-1042.3` and
  `ERR. 204`. The tool should add the real forms as protected items.

## Rules that must always hold
1. **Nothing is lost.** Joining the segments and removing the added tags gives back the paragraph,
   byte for byte.
2. **No segment has broken formatting.** If the paragraph's tags are balanced, so are each segment's.
3. **No character is cut in two,** whether it's several bytes, an entity or a letter with an accent.
4. **No protected item is cut in two.**
5. **An exception always beats a general rule,** in whatever order the rules are listed.
6. **No quotation or bracketed passage is cut in two.**
7. **Every break is explained,** and so is every sentence end that was passed over.
