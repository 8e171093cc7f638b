# cut-samples

Cuts a free sample from a marked-up Chinese book for each storefront, under that store's own limit and counting rules. A sample ends on a sentence, closes every tag, and has the notes that it refers to.

    stet build -o tmp/cut-samples
    tmp/cut-samples example/book.xml example/stores.json tmp/samples

That prints each sample's count, with tabs between the columns:

    store	count	limit
    strict	13	16
    generous	16	16

It also writes a file for each store. This is tmp/samples/strict.xml:

    <book>
    <p><ruby>春<rt>chūn</rt></ruby>天来了。<noteref to="1"/></p>
    <note id="1">指立春。</note>
    </book>

The exit code is 1 if some store has no room for any sample, and 2 for a bad input. In both cases no sample is written. It's 3 if output couldn't be saved.

## The stores
The file is a JSON list, and every field is required.

    [{"name": "strict", "limit": 16, "punctuation": true, "notes": true, "guides": true}]

`limit` is in characters. The three flags say whether punctuation, notes and pronunciation guides count toward it. Tags and white space never count.

## The book
A book is XML in UTF-8, with one root element. These elements have a meaning, and any others are copied through.

| Element | Meaning |
|-|-|
| `<p>` | A paragraph |
| `<ruby>` | Characters with their guides, which are in `<rt>`, `<rtc>` or `<rp>` |
| `<note id="1">` | A note, before or after its references. It can't be inside a note, a reference or a ruby |
| `<noteref to="1"/>` | A reference to a note. It may hold a label, such as ① |

NOTES.md says exactly where a sample may end.

## How it works
After the UTF-8 is checked, one scan serves all the stores. src/blocks.stet turns each 64 bytes into SIMD masks of tags, character starts and sentence endings. src/scanner.stet counts runs of text from those masks, and records the counts at each *stop*, a place where a sample may end. Each store then needs only a binary search, in src/samples.stet.

On one core of an AMD EPYC, cutting eight samples from a 100 MB novel took 0.11 s and 200 MB of memory. With a guide on every character, 100 MB took 0.21 s. The whole book is kept in memory.

## What's proved and what's tested
Proved:
- Of the stops that the scan found, each store gets the latest whose recorded count is within its limit. A run is refused for lack of room only if some store has no such stop. This relies on counts never falling from one stop to the next, which is checked on every run.
- A store that counts everything gets the sum of all the recorded counts, and no store's count leaves out the body's letters.
- In each block, a character's first byte is in exactly one mask, and its other bytes are in none.
- Reading a tag or an entity can't crash, whatever its bytes.

Only tested:
- That the counts are right under each policy, and that a sample is the start of the book with its tags closed and just the notes that it needs. Generated books are cut at every stop and checked by a plain reader, and large ones by Python's XML parser.
- That the stops are the ends of sentences, and keep guides and closing quotes.
- That each character is in the right mask, which is tried for all of Unicode.
- That no input is overwritten, and that a crash leaves no half-written sample.
