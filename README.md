# cut-samples

Cuts a free sample from a marked-up Chinese book for each storefront, under that store's own terms and counting rules. A sample ends on a sentence, closes every tag, and has the notes that it refers to.

    stet build -o tmp/cut-samples
    tmp/cut-samples example/book.xml example/stores.json tmp/samples

That prints each sample's count, with tabs between the columns:

    store	count	limit
    strict	13	16
    generous	16	16

It also writes a file for each store. This is tmp/samples/strict.xml:

    <book>
    <p><ruby>春<rt>chūn</rt></ruby>天来了。<noteref to="1"/></p>
    <note id="1">指立春。</note>
    </book>

The exit code is 1 if some store has no room for any sample, and 2 for a bad input. In both cases no sample is written. It's 3 if output couldn't be saved.

If a sample ends at the book's last stopping place, you're told on standard error once the samples are saved. That changes no cut and no exit code.

    cut-samples: NAME: warning: this sample reaches the book's last sentence

## The stores
The file is a JSON list. A store needs its name, its three flags and at least one term.

    [{"name": "strict", "limit": 16, "punctuation": true, "notes": true, "guides": true}]

A stopping place *fits* a store if it meets all of that store's terms, and the store gets the latest that fits.

| Term | Value | What it allows |
|-|-|-|
| `limit` | A whole number, 0 or more | The sample, with its notes and its closing line, counts at most this many characters |
| `percent` | A whole number from 1 to 100 | It counts at most this share of the book's size, rounded down |
| `chapters` | A whole number, 1 or more | It ends before the end tag of that many chapters. Front matter uses up none, and its notes may come from anywhere |

The flags say whether punctuation, notes and pronunciation guides count. They change the count, and never the text. Tags and white space never count. A book's *size* is its whole count under the store's flags, with its front matter and every note once.

The report's `limit` is the smaller of `limit` and what `percent` allows, or `-` if the store has neither. If any store has `percent`, every line gets a fourth column, `book`, with the size under that line's flags.

### A closing line
A store may have `closing`, a line of plain text for the end of its sample. It isn't a term, so the store still needs one.

    [{"name": "strict", "limit": 24, "closing": "试读结束，请购买全书。",
      "punctuation": true, "notes": true, "guides": true}]

The line is a paragraph directly inside the root, after the other end tags and before any notes that were moved to the end:

    <book>
    <p><ruby>春<rt>chūn</rt></ruby>天来了。<noteref to="1"/></p>
    <p>试读结束，请购买全书。</p>
    <note id="1">指立春。</note>
    </book>

- The reader sees it just as you typed it, since its `&`, `<` and `>` are written as entities. It needn't be a sentence, and its quotation marks are never warned of or refused.
- It counts as body text under the store's flags, so this sample counts 24. The report's `limit` and `book` don't change.
- It never takes a sample over its `limit` or `percent`. If it would, the sample ends at the latest sentence that leaves room for it. If none does, the exit code is 1.
- It must be a string with something besides white space, and no U+FFFE, U+FFFF or control character, such as a tab or a line feed. Any other value, even `null`, makes a bad list.

## The book
A book is XML in UTF-8, with one root element. It's refused if its XML declaration names any encoding but `UTF-8`, in upper or lower case. One that names none is fine.

It's also refused if it has a character that XML forbids anywhere, even past the last cut, or has one's number as an entity in its text, such as `&#0;`. Those are U+FFFE, U+FFFF and all below U+0020 but tab, line feed and carriage return. Word's line break, U+000B, is one.

These elements have a meaning, and any others are copied through.

| Element | Meaning |
|-|-|
| `<p>` | A paragraph |
| `<chapter>` | A chapter, even if it's empty, unless it's the root or inside another chapter or a note. A book with none is refused if any store has `chapters` |
| `<ruby>` | Characters with their guides, which are in `<rt>`, `<rtc>` or `<rp>` |
| `<note id="1">` | A note, before or after its references. It can't be inside a note, a reference or a ruby |
| `<noteref to="1"/>` | A reference to a note. It may hold a label, such as ① |

Only `<p>` makes a paragraph. An EPUB's notes have to be converted to this markup: a book is refused if any element but `<noteref>` has `noteref` among the words of its `epub:type`.

A note may be moved to the end of a sample, so declare its namespaces on the root or on the note. A book is refused if an element around a note has an `xmlns` or `xmlns:…` that the root doesn't have with the same value.

A sample never ends inside a quotation, however long, apart from the limits below. A speech may run past a heading or other text between paragraphs, and a quotation that opens and closes there has no effect on it. NOTES.md says exactly where a sample may end.

### Quotations that are left open
A quotation is *left open* if a paragraph or the book ends inside it, and the next paragraph that has any text doesn't repeat its opener. That can leave a sample chapters short. So each one that opens before the first stopping place that fits no store gets a warning on standard error, which changes no cut and no exit code:

    cut-samples: book.xml:3:7: warning: this quotation is left open

If one of those has straight quotes, the book is refused instead.

## Limits
A sample can end inside a quotation or brackets in these cases, mostly with no warning:
- The marks are reversed, as in ”甲。“, or the quotation is written with `<q>` or »…«, or the brackets close in a later paragraph.
- Two slips happen to pair up. One is a missing ” when the next paragraph starts with “. Others are two missing straight quotes in a paragraph, or one that's missing after a measurement such as 12" or 6'.
- No mark is missing, but the text has 12", James’, '98, 1）, [0,1) or straight quotes inside straight quotes.
- Two quotations of one kind are open, and a paragraph repeats only one opener. An inner quotation that comes straight after it is taken for the second repeat.
- A speech's last part is outside `<p>`, as in `<p>“甲。</p><l>“乙。”</l>`. The speech is warned of as left open, and a sample may end at 甲。

A sample can end too soon, or in mid-sentence:
- The marks in James’, 1990’s and 12” are taken for closing quotes, so a sample may be unable to end earlier in their paragraph. The ‘ in Ch‘ing is taken to open a quotation.
- Outside `<p>`, an element's end is no break. A sentence runs on into the next `<li>`, and two stray brackets can pair up and rule out all the text between them.
- A sample can end before 就 in 他说“好。”就走了。
- A sentence can lose its note reference if a bracket comes between them, as in `甲。[<noteref to="1">1</noteref>]`.

Some markup isn't understood, or isn't checked:
- An element with a prefix has no meaning, so `<h:ruby>` can be cut before its guide. An `<x:noteref>` is kept without its note, and so is a link with `role="doc-noteref"`.
- An attribute that's repeated, or has a bare `&`, is copied as it is, and so is `alt="&#0;"`. An XML parser will reject that sample.
- A note that's moved to a sample's end may lose an `xml:lang` that it inherited.

A sample can give away more than you meant:
- Back matter such as `<p>版权所有。</p>` has the book's last sentence, so a sample of the whole story gets no warning.
- Comments before the cut are copied into the sample, uncounted.
- Text that no reader sees, such as a picture in base64, counts toward a book's size, and so makes its shares larger.

## How it works
One scan serves all the stores. src/blocks.stet turns each 64 bytes into SIMD masks of tags, character starts and sentence endings. src/scanner.stet counts runs of text from those masks, and records the counts at each *stop*, a place where a sample may end. Each store then needs only a binary search, in src/samples.stet.

For a long book, three jobs overlap:
- **The excerpt** (src/excerpts.stet). The scan ends once it's past every store's terms, and no closing quote can still withdraw a stop. If a store has `chapters`, it goes at least to the first chapter's end. Notes from further on are fetched by their ids.
- **The check** (src/checker.stet). All the cores go through the whole file in windows of 128 KB, looking only at its UTF-8, any forbidden characters, its markup and its notes' ids. If they have any doubt, the whole book is scanned, which says what's wrong and where.
- **The saves** (src/saving.stet). The samples are written and synced side by side as hidden drafts, and take their names in order once the check has passed.

These are the times and peak memory for 40 stores with limits up to 200,000, on four cores of a Xeon with AVX-512, with the book in the page cache. Up to 30 MB, most of the time goes on writing and syncing the samples.

| Book | 3 MB | 30 MB | 1 GB |
|-|-|-|-|
| A novel | 14 ms, 8 MB | 19 ms, 8 MB | 0.10 s, 11 MB |
| A classic with a note on every paragraph | 24 ms, 9 MB | 27 ms, 10 MB | 0.10 s, 11 MB |
| A learner's edition with a guide on every character | 38 ms, 8 MB | 48 ms, 11 MB | 0.10 s, 13 MB |

    mkdir -p tmp/load
    python3 bench/make_load.py tmp/load 3 30 1000
    python3 bench/time_load.py tmp/load/stores.json tmp/cut-samples

Some books are still scanned whole, on one core, which takes about 2.5 s and 2.3 GB for each GB. That's so if any store has `percent`, which needs the book's size. It's also so if a book is bad, comes through a pipe, has no `<p>`, or leaves a quotation within a sample's reach open to its end.

For 40 stores with `percent` from 1 to 10, a 30 MB novel takes 68 ms and 73 MB, the classic 80 ms and 60 MB, and the learner's edition 52 ms and 39 MB. That's on four cores of an AMD EPYC, where the same books take 10, 16 and 25 ms with the limits above.

    python3 bench/time_load.py tmp/load/percent.json tmp/cut-samples

## What's proved and what's tested
The proofs compare the program with a *plain reader*, which goes a byte at a time. It's in src/reading.stet and src/plain_markup.stet, and src/plain_samples.stet says what a sample is made of. The lemmas are in src/proofs/ and src/splicing.stet.

They hold for a whole book and for an excerpt, with these gaps in common:
- **They take the stops that the scan found.** That each stop ends a sentence and is outside every quotation, and that none is missed, is only tested.
- **They don't say that an XML parser will accept a sample.** The plain reader takes every file for UTF-8, and refusing a book that declares another encoding is only tested. It also decodes entities with the program's own code.
- **They leave out input and output.** Reading the list of stores and refusing a bad one, writing each sample to the right file, and printing the report and the messages are only tested. So is that an excerpt is valid UTF-8 and has the file's own text, with the right notes from further on.

| What's proved | What else is only tested |
|-|-|
| A sample's count is the one that the plain reader gets from it, with its notes and closing line. That's within the store's limit, and every tag is closed | |
| A book's size is the count that the plain reader gets from the whole book, and no sample counts more than its store's share of that | |
| A sample stops before the end tag of the last chapter that its store allows. A book is refused for lack of chapters exactly when a store counts them and the whole book has none | Which refusal comes first, and which store it names |
| A store is picked for the warning about the last sentence exactly when its sample ends at the whole book's last stop. They're picked in order, once the samples are saved | |
| A sample is the book's text up to a stop, unchanged but for the unneeded notes. Only end tags, its closing line, later notes that it needs and line breaks are added | |
| A sample gets its own store's closing line, once, escaped and in its place, and none if the store has none. The line counts as body text | |
| A book that's scanned whole is refused if it has a character that XML forbids, and no entity that's decoded stands for one. No closing line has one | That the check on all cores refuses them too, which is what a long book relies on. The place that's reported, and that no other character is refused |
| Every reference in a sample has its note, and no note could be left out | Finding the references, and reading their ids and the notes' from the tags |
| No stop is inside a character, a tag, a ruby, a note or a reference. So no character loses its guide | |
| Once a closing quote or bracket is paired with its opener, the stops between them are dropped. No stop is made just before an opening quote while one of its kind is open | Which marks open, close or continue a quotation, and which pair up. That includes all straight quotes |
| Of the quotations that were found left open, those picked to report are exactly the ones before the first stop that fits no store, in the book's order | Finding them, and whether to warn or to refuse |
| Each store gets the latest stop that fits. A run is refused for lack of room only if some store has none | |
| An excerpt is long enough: scanning further would keep the stops that fit, and add no other that does | That a scan in windows finds the same stops as a scan of the whole |
| Given enough memory, no book can crash the scan, the fetching of later notes or the putting together of a sample | That these finish, and that the rest can't crash, such as choosing the cuts, the check on all cores and its index of notes |

These are the main tests:
- Generated books are cut at every stop, and read by a second plain reader that shares no code with the program. Large ones are read by Python's XML parser.
- Runs with any mix of terms and closing lines, on books with chapters of many shapes, are compared with that reader and a plain model of the terms.
- Excerpts are compared with whole scans, for several stores at once and with far notes of many shapes.
- The check is compared with a whole scan, on sound books and on damaged ones.
- Generated speeches of many paragraphs, with inner quotations and headings, have to be kept whole with no warning.
- Declarations of many spellings, and odd characters anywhere in a book, have to be refused at the right place or accepted. Python's parser has to agree about the characters.
- Warnings and refusals for open quotations are compared with a plain model's. Long books have to give the same messages from a file and from a pipe.
- A bad book changes no sample, samples are replaced in order whatever fails, and a crash leaves none half written.

Checked on every run: that no sample's path leads to an input. It's proved that no sample is saved before that has passed.
