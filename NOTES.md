# Notes

## Open questions
- **Which markup do the books use?** SPEC.md says only "tagged". I chose XML with HTML's `<p>` and `<ruby>`, and `<note id>` and `<noteref to>` for notes. EPUB's `epub:type="noteref"` links are not seen as references, so such a book has to be converted first.
- **What is a limit measured in?** I chose characters (Unicode code points), with white space never counted. No store can ask for a percentage, or for bytes.
- **Does a store that doesn't count notes or guides still get them?** I assumed so: a policy changes the count, and never the text.
- **May a sample end between two sentences of one quotation?** I assumed not, since that parts the first from its closing quote. A long speech can therefore leave a sample well short of its limit.

## Rules that must always hold
1. No sample is over its store's limit, with the notes that it brings along.
2. The count that I'm told is the one that I'd get by reading the sample a character at a time.
3. A sample is the start of my book, unchanged, and ends on the latest sentence that fits.
4. No character loses its pronunciation guide, and no sentence loses its closing quote.
5. Every tag in a sample is closed.
6. Every note reference in a sample leads to its note, and no other note is given away.
7. My book and my list of stores are never overwritten.
