# Notes

## Open questions
Should a repeated attribute be refused? It isn't today, and one such book breaks rule 11. If the root has `xmlns` twice with different values, a whole scan refuses the book at its first note, but a long file whose notes all lie far past the cuts is accepted.

## Rules that must always hold
1. No sample goes beyond its store's terms. With its closing line and its notes, it counts no more than the store's limit or its share of the book. It has no text from beyond the chapters that the store allows, except the notes that it needs.
2. The count of a sample and the size of a book that I'm told are what I'd get by reading them a character at a time.
3. A sample is the start of my book, unchanged, and ends on the latest sentence that meets all of its store's terms.
4. No character loses its pronunciation guide, and no sentence loses its closing quote. A curly or corner quotation in a heading, or after all of a paragraph's repeated openers, never lets a sample end inside the speech around it.
5. Every tag in a sample is closed. No sample declares an encoding other than UTF-8, or has a character that XML forbids, though the entities in attributes aren't checked.
6. Every note reference in a sample leads to its note, and no other note is given away.
7. A store's closing line is added to its sample exactly once, and has no effect on any other store's sample or line of the report.
8. My book and my list of stores are never overwritten, and a refused book changes no sample.
9. I'm told the place of a quotation that's left open within my stores' reach, and a book whose quotations are all closed or continued gets no warning about them.
10. I'm told whenever a sample reaches the book's last sentence, and only then.
11. Warnings and refusals are the same for a book of any length, from a file or a pipe.

## Other rules
Counting
- Punctuation is Unicode's category P. Every other character that isn't white space always counts, including symbols, combining marks, and each letter of a Latin word or of pinyin.
- An entity counts as the character that it stands for.
- A character in a guide in a note counts only if the store counts both, and so on for punctuation.
- A note counts once, however often it's referred to. A reference's label counts as the text around it does.
- Titles and other front matter count as body text, and the brackets in `<rp>` as part of a guide.

Chapters
- A `<chapter>` inside a ruby, a reference or a root that's `<chapter>` is a chapter too.
- If the book has fewer chapters than a store allows, that term holds nothing back.
- A chapter's end isn't a place to stop, so a speech that runs on past it is left out whole.

Where a sample may end
- A sentence ends at 。！？ or their small and vertical forms, or at ｡. ASCII `.!?`, ． and ﹒ end nothing, and nor does the end of a heading or a paragraph by itself.
- The ellipses are …, ︙ and ⋯. The last is a symbol, and always counts.
- Further endings, ellipses, closing marks and note references that follow in the same paragraph belong to the sentence. Any other punctuation but an opening mark means that the sentence goes on.
- An ellipsis by itself, or ！ or ？ before a closing mark, ends a sentence only at the end of a paragraph. So 「救命！」他喊道。 is never cut in two.
- A sample never ends inside `<ruby>`, a reference, a note, a quotation, or brackets that close in the same paragraph.
- The marks that pair are all of Unicode's brackets and quotation marks. Like brackets, „ “, ‚ ‘ and ' ' pair only inside a paragraph. The ornaments ❝ ❞ and ❛ ❜ pair as 「 」 do, each as its own kind, but they're symbols and always count.
- A paragraph that repeats an opener, as below, continues that quotation. A quote that nothing later closes rules out only what the next two lines say, and one that was never opened is taken to start with its paragraph.
- A sample never ends in mid-paragraph just before an opening quote while a quotation of that kind is open, as in “好。“他说。
- Straight quotes open and close in turn, and a sample never ends just before one. If a paragraph ends inside a straight double quotation, no sample ends in it after its first straight double quote.
- A straight quote after a number, as in 12", may be a unit. Unless it closes a quotation, a sample doesn't end between it and the paragraph's last straight quote.
- A ’ or ' is an apostrophe if it's between two letters that have case, with or without accents, as in Xī’ān. No tag may come between them. A ' after such a letter never opens a quotation.
- If the whole book fits, the sample still ends at its last sentence.

Quotations across paragraphs
- The quotes that may span paragraphs are “ ”, ‘ ’, " ", 「 」, 『 』, 〝 〞, « », ‹ ›, ❝ ❞ and ❛ ❜, in all their forms.
- A paragraph repeats an opener if it has it before anything but other opening marks. It repeats no more openers of a kind than there are quotations of that kind open, and any further one acts as it would in mid-paragraph. One repeat continues every open quotation of that kind, even one that was already left open, so that's still reported just once.
- White space, guides, notes and references' labels aren't a paragraph's text, and a missing quote in one isn't reported.
- A heading or other text between paragraphs neither continues a quotation nor leaves it open. So in a book with no `<p>`, only a quotation that the book ends inside is reported.
- Between paragraphs, straight quotes pair with each other, and a quote that has no partner there acts on the speech around it. At the very start, an opener is a repeat that changes nothing. A closer closes the speech, which is then reported, and so does any later straight quote but one after a number, as in 12".

Messages
- A book's declared encoding is judged first, so one that's still in GBK is told of its declaration. A declaration is any `<?xml …?>` before the root, even after white space or a comment.
- Next come bytes that aren't UTF-8, and then the first forbidden character that's written as itself. A forbidden entity takes its turn among the faults of markup, and its place is that of its `&`.
- A book is refused for any other fault ahead of having no chapters, and for that ahead of an open straight quotation or having no sentence. The refusal for having no chapters names the first store that counts them.
- A refused book gets no warnings. Otherwise those about quotations come before any other message.
- The warnings about the book's last sentence come in the list's order.
- A store that nothing fits is told that no sentence ends within its chapters if that's so, and otherwise the limit that applied, and what the shortest sample counts with any closing line. But if the book has no sentence at all and no store has `percent` or `chapters`, one message says so for them all.

Notes and files
- A needed note stays in place if it's before the cut. Later ones go at the end of the root element, in the book's order. A note also needs the notes that it refers to.
- The whole book is checked, even past the last cut. Broken nesting, a repeated note id or a reference to no note is refused, with its line and column. It isn't a full XML validator.
- CDATA, DTD declarations and named entities beyond XML's five are refused. Names, ids and the values of `xmlns` and `epub:type` are compared as they're written.
- A note inside an element that declares another namespace is refused even if it doesn't use it, declares it again, or is in no sample.
- A term is written as a plain integer, so 10.0 and 1e1 make a bad list.
- A store's name is made of letters, digits, - and _, and no two may differ only in case.
- Each sample replaces OUT/NAME.xml whole. If saving fails partway, the stores after it keep their old samples. Other files in OUT are left alone.
- Hidden drafts may appear in OUT while a long book is still being checked. If it's refused they're removed, and so is OUT if this run made it. A run that's killed may leave them.
