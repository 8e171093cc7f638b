# cut-samples

A publisher gives previews of a book to many stores, and each store has its own limit and its own view of whether punctuation, notes and pronunciation guides count. This command takes a Chinese book in XML and a list of stores, and cuts the longest free sample that each store allows. Every sample ends on a sentence, closes every tag, and has the notes that it refers to.

## Running it
From the top of this project, build the command. Then give it a book, a list of stores and a folder for the samples:

    stet build -o tmp/cut-samples
    tmp/cut-samples example/book.xml example/stores.json tmp/samples

That prints each sample's count, with tabs between the columns:

    store	count	limit
    strict	13	16
    generous	16	16

It also writes a file for each store. This is tmp/samples/strict.xml:

    <book>
    <p><ruby>春<rt>chūn</rt></ruby>天来了。<noteref to="1"/></p>
    <note id="1">指立春。</note>
    </book>

The exit code is 1 if some store has no room for any sample, and 2 for a bad input. In both cases no sample is written. It's 3 if output couldn't be saved.

If a sample ends at the last place in the book where one could, you're told on standard error once the samples are saved. That changes no cut and no exit code.

    cut-samples: NAME: warning: this sample reaches the book's last sentence

## The stores
The file is a JSON list. A store needs its name, its three flags and at least one term.

    [{"name": "strict", "limit": 16, "punctuation": true, "notes": true, "guides": true}]

A *stopping place* is the end of a sentence where a sample may end. It *fits* a store if it meets all of that store's terms, and the store gets the latest that fits.

| Term | Value | What it allows |
|-|-|-|
| `limit` | A whole number, 0 or more | The sample, with its notes and its closing line, counts at most this many characters |
| `percent` | A whole number from 1 to 100 | It counts at most this share of the book's size, rounded down |
| `chapters` | A whole number, 1 or more | It ends before the end tag of that many chapters. Front matter uses up none, and its notes may come from anywhere |

The flags say whether punctuation, notes and pronunciation guides count. They change the count, and never the text. Tags and white space never count. A book's *size* is its whole count under the store's flags, with its front matter and every note once.

The report's `limit` is the smaller of `limit` and what `percent` allows, or `-` if the store has neither. If any store has `percent`, every line gets a fourth column, `book`, with the size under that line's flags.

### A closing line
A store may have `closing`, a line of plain text for the end of its sample. It isn't a term, so the store still needs one.

    [{"name": "strict", "limit": 24, "closing": "试读结束，请购买全书。",
      "punctuation": true, "notes": true, "guides": true}]

The line is a paragraph directly inside the root, after the other end tags and before any notes that were moved to the end:

    <book>
    <p><ruby>春<rt>chūn</rt></ruby>天来了。<noteref to="1"/></p>
    <p>试读结束，请购买全书。</p>
    <note id="1">指立春。</note>
    </book>

- The reader sees it just as you typed it, since its `&`, `<` and `>` are written as entities. It needn't be a sentence, and its quotation marks are never warned of or refused.
- It counts as body text under the store's flags, so this sample counts 24. The report's `limit` and `book` don't change.
- It never takes a sample over its `limit` or `percent`. If it would, the sample ends at the latest sentence that leaves room for it. If none does, the exit code is 1.
- It must be a string with something besides white space, and no U+FFFE, U+FFFF or control character, such as a tab or a line feed. Any other value, even `null`, makes a bad list.

## The book
A book is XML in UTF-8, with one root element. It's refused if its XML declaration names any encoding but `UTF-8`, in upper or lower case. One that names none is fine.

It's also refused if it has a character that XML forbids anywhere, even past the last cut, or has one's number as an entity in its text, such as `&#0;`. Those are U+FFFE, U+FFFF and all below U+0020 but tab, line feed and carriage return. Word's line break, U+000B, is one.

These elements have a meaning, and any others are copied through.

| Element | Meaning |
|-|-|
| `<p>` | A paragraph |
| `<chapter>` | A chapter, even if it's empty, unless it's the root or inside another chapter or a note. A book with none is refused if any store has `chapters` |
| `<ruby>` | Characters with their guides, which are in `<rt>`, `<rtc>` or `<rp>` |
| `<note id="1">` | A note, before or after its references. It can't be inside a note, a reference or a ruby |
| `<noteref to="1"/>` | A reference to a note. It may hold a label, such as ① |

Only `<p>` makes a paragraph. An EPUB's notes have to be converted to this markup: a book is refused if any element but `<noteref>` has `noteref` among the words of its `epub:type`.

A note may be moved to the end of a sample, so declare its namespaces on the root or on the note. A book is refused if an element around a note has an `xmlns` or `xmlns:…` that the root doesn't have with the same value.

A sample never ends inside a quotation, however long, apart from the limits below. A speech may run past a heading or other text between paragraphs, and a quotation that opens and closes there has no effect on it. NOTES.md says exactly where a sample may end.

### Quotations that are left open
A quotation is *left open* if a paragraph or the book ends inside it, and the next paragraph that has any text doesn't repeat its opener. That can leave a sample chapters short. So each one that opens before the first stopping place that fits no store gets a warning on standard error, which changes no cut and no exit code:

    cut-samples: book.xml:3:7: warning: this quotation is left open

If one of those has straight quotes, the book is refused instead.

## Limits
A sample can end inside a quotation or brackets in these cases, mostly with no warning:
- The marks are reversed, as in ”甲。“, or the quotation is written with `<q>` or »…«, or the brackets close in a later paragraph.
- Two slips happen to pair up. One is a missing ” when the next paragraph starts with “. Others are two missing straight quotes in a paragraph, or one that's missing after a measurement such as 12" or 6'.
- No mark is missing, but the text has 12", James’, '98, 1）, [0,1) or straight quotes inside straight quotes.
- Two quotations of one kind are open, and a paragraph repeats only one opener. An inner quotation that comes straight after it is taken for the second repeat.
- A speech's last part is outside `<p>`, as in `<p>“甲。</p><l>“乙。”</l>`. The speech is warned of as left open, and a sample may end at 甲。

A sample can end too soon, or in mid-sentence:
- The marks in James’, 1990’s and 12” are taken for closing quotes, so a sample may be unable to end earlier in their paragraph. The ‘ in Ch‘ing is taken to open a quotation.
- Outside `<p>`, an element's end is no break. A sentence runs on into the next `<li>`, and two stray brackets can pair up and rule out all the text between them.
- A sample can end before 就 in 他说“好。”就走了。
- A sentence can lose its note reference if a bracket comes between them, as in `甲。[<noteref to="1">1</noteref>]`.

Some markup isn't understood, or isn't checked:
- An element with a prefix has no meaning, so `<h:ruby>` can be cut before its guide. An `<x:noteref>` is kept without its note, and so is a link with `role="doc-noteref"`.
- An attribute that's repeated, or has a bare `&`, is copied as it is, and so is `alt="&#0;"`. An XML parser will reject that sample.
- A note that's moved to a sample's end may lose an `xml:lang` that it inherited.

A sample can give away more than you meant:
- Back matter such as `<p>版权所有。</p>` has the book's last sentence, so a sample of the whole story gets no warning.
- Comments before the cut are copied into the sample, uncounted.
- Text that no reader sees, such as a picture in base64, counts toward a book's size, and so makes its shares larger.

## What's proved and what's only tested
`stet prove` checks the proofs, and `stet test --scripts` runs the tests.

### What's proved
These hold for every book that's accepted, and every list of stores. They take the stopping places as the program found them. For a long book that's read only in part, they also take it that those parts are the file's own text, and are UTF-8. Both of those are only tested.
- **A sample's count is right.** It's what you'd get by reading the sample a character at a time, with its notes and its closing line. The same goes for a book's size.
- **No sample goes beyond its store's terms.** It's within the limit and the share, and it ends before the last allowed chapter does.
- **Each store gets the latest stopping place that fits.** A run fails for lack of room only if some store has none. When only the start of a long book is scanned, scanning further would have given no store a later one.
- **A sample is the start of the book, unchanged** but for the notes that it doesn't need. Only end tags, line breaks, the later notes that it needs and its own store's closing line are added. That line comes once, escaped and in its place.
- **Every tag is closed.** No sample ends inside a character, a tag, a ruby, a note or a reference, so no character loses its guide.
- **Every reference that was found has its note,** and no note could be left out. Finding the references and reading the ids are only tested.
- **Once a closing quote or bracket is paired with its opener, no sample ends between them.** Nor does one end in mid-paragraph just before an opening quote while one of its kind is open. Which marks pair up is only tested, and so are straight quotes.
- **Of the quotations that were found left open, just those within the stores' reach are picked to report,** in the book's order. Finding them, and whether to warn or to refuse, are only tested.
- **A store is picked for the warning about the last sentence** exactly when its sample ends at the book's last stopping place.

These are proved too:
- A book that's otherwise sound is refused for lack of chapters exactly when a store counts them and the book has none.
- A book that's scanned whole is refused if it has a character that XML forbids, no entity that's read stands for one, and no closing line has one. That the quicker check of a long book refuses them too is only tested.
- Given enough memory, no book can crash the scan, the fetching of later notes or the putting together of a sample.

That no sample would overwrite the book or the list of stores is checked on every run. It's proved that nothing is saved until that check has passed.

### What's only tested
- **Where sentences end.** That each stopping place ends a sentence and is outside every quotation, and that none is missed, is tested on examples and on generated prose and speeches. The limits above give the known exceptions.
- **That an XML parser accepts a sample.** The proofs take every file for UTF-8, and read entities with the program's own code. So the tests cut generated books at every stopping place, and read each sample with a reader that shares no code with the program. Python's XML parser reads the samples of large books.
- **The shortcuts for a long book.** Reading it in pieces, checking it on all cores and fetching its later notes have to give what a whole scan does, for sound books and for damaged ones. A file and a pipe have to give the same samples and messages.
- **The other refusals.** Generated books with odd encodings, characters, namespaces and EPUB links have to be refused at the right place, or accepted. Which fault is reported first is tested on examples.
- **The list of stores, the report and the messages.** Whole runs with any mix of terms and closing lines are compared with a slow, simple version of the rules.
- **Saving.** Each sample goes to the right file, a bad book changes none, they're replaced in order whatever fails, and a crash leaves none half written.
- **That every run finishes,** and that the rest of the program can't crash.

## Speed
These are the times and peak memory for 40 stores, on four cores of a Xeon with AVX-512, with the book in the page cache. With limits of up to 200,000, only the start of a long book is scanned, and up to 30 MB most of the time goes on writing and syncing the samples.

| Book | 3 MB | 30 MB | 1 GB |
|-|-|-|-|
| A novel | 15 ms, 7 MB | 19 ms, 8 MB | 0.10 s, 11 MB |
| A classic with a note on every paragraph | 28 ms, 9 MB | 33 ms, 10 MB | 0.13 s, 11 MB |
| A learner's edition with a guide on every character | 41 ms, 8 MB | 51 ms, 12 MB | 0.12 s, 12 MB |

A book is scanned whole, on one core, if any store has `percent`, which needs the book's size. That's also so if the book is bad, comes through a pipe, has no `<p>`, or leaves a quotation within a sample's reach open to its end. These are from the same machine, with `percent` from 1 to 10:

| Book | 3 MB | 30 MB | 1 GB |
|-|-|-|-|
| The novel | 21 ms, 10 MB | 0.14 s, 73 MB | 4.2 s, 2.3 GB |
| The classic | 22 ms, 10 MB | 0.15 s, 60 MB | 5.2 s, 1.8 GB |
| The learner's edition | 15 ms, 7 MB | 0.10 s, 38 MB | 2.7 s, 1.1 GB |

To measure them yourself, with 3 GB of disk to spare for the books:

    mkdir -p tmp/load
    python3 bench/make_load.py tmp/load 3 30 1000
    python3 bench/time_load.py tmp/load/stores.json tmp/cut-samples
    python3 bench/time_load.py tmp/load/percent.json tmp/cut-samples

## How it works
One scan serves all the stores. src/blocks.stet turns each 64 bytes into SIMD masks of tags, character starts and sentence endings. src/scanner.stet counts runs of text from those masks, and records the counts at each *stop*, as the code calls a stopping place. src/sentences.stet finds those, and src/marks.stet pairs the quotes and brackets. Each store then needs only a binary search, in src/samples.stet.

For a long book, three jobs overlap:
- **The excerpt** (src/excerpts.stet). The scan ends once it's past every store's terms, and no closing quote can still withdraw a stop. If a store has `chapters`, it goes at least to the first chapter's end. Notes from further on are fetched by their ids.
- **The check** (src/checker.stet). All the cores go through the whole file in windows of 128 KB, looking only at its UTF-8, any forbidden characters, its markup and its notes' ids. If they have any doubt, the whole book is scanned, which says what's wrong and where.
- **The saves** (src/saving.stet). The samples are written and synced side by side as hidden drafts, and take their names in order once the check has passed.

The proofs compare the program with a *plain reader*, which goes a byte at a time. It's in src/reading.stet and src/plain_markup.stet, and src/plain_samples.stet says what a sample is made of. Most lemmas are in src/proofs/ and src/splicing.stet. A module's tests are beside it, those of the whole command are in src/main.tests and src/runs/, and the scripts in test/ try the built program.
