# Reviews

## 2027-01-08, at 38048be
I tried:
- 7,000 runs on 900 generated books, mostly long, sound and damaged, with mixed terms and closing lines. A file and a pipe always agreed. For the sound books, Python's XML parser confirmed the counts, sizes, notes and closing lines.
- Odd closing lines, names and terms, and each gap that README.md and NOTES.md name.
- Quotations that meet headings, measurements, apostrophes and each other.
- Books cut short or replaced while in use, links to the inputs, two runs at once, a book inside a book, and a sample of a sample.
- 300,000 chained or shuffled notes, as many nested elements or open quotes, a 50 MB attribute and 5,000 stores. The slowest took 6 s.

### Bugs
Each list is one store, with all three flags true and the fields that are given. In 2 to 4, put the text inside `<book>` and `</book>`.

**1. A closing line makes the sample unreadable if the book declares ASCII.** This is how Python's ElementTree writes a book with `xml_declaration=True`. Its bytes are valid UTF-8.

    <?xml version='1.0' encoding='us-ascii'?>
    <book><p>&#22909;&#12290;</p><p>&#26159;&#12290;</p></book>

- Store: `"limit": 6, "closing": "试读结束"`.
- Right: a sample that shows 好。 and 试读结束, since the reader is to see the line just as it was typed, or else a refusal. Without `closing`, this book gives a sound sample.
- Got: exit 0 and no message, but Python's parser rejects the whole sample: "not well-formed (invalid token): line 3, column 3". With `encoding='ISO-8859-1'` it parses, but the line reads as 12 wrong characters, starting è¯, which is also over the limit.

**2. A sample ends inside a speech if one of its later paragraphs starts with an inner quotation of the same kind.**

    <p>起。</p><p>他说：“甲。</p><p>“《“友邦惊诧”论》很好。去读吧。</p><p>“乙。”</p><p>完。</p>
    <p>起。</p><p>「甲。</p><p>「『「仁」是愛人。』去讀吧。</p><p>「乙。」</p><p>完。</p>

- Store: `"limit": 22` for the first book, and 19 for the second.
- Right: both end at 起。 No mark is missing, the speech doesn't fit, and a sample never ends inside a quotation (README.md, and rule 4). The first does end there if 这 is put before 《.
- Got: exit 0 and no message. They end at 很好。 and 去讀吧。, with the speech still open.

**3. A measurement or an apostrophe lets a sample end inside a quotation that has no mark missing.**

| Book | `limit` | The sample ended at |
|-|-|-|
| `<p>起。</p><p>他拿着12"的唱片说："甲。乙。</p><p>"丙。"</p><p>完。</p>` | 16 | `说："甲。` |
| `<p>起。</p><p>"他有12"的唱片。还有7"的。"他说。</p>` | 12 | `"他有12"的唱片。` |
| `<p>起。</p><p>'这是James'的书。很好。'他说。</p>` | 14 | `'这是James'的书。` |
| `<p>起。</p><p>‘James’的书。很好。</p><p>‘乙。’</p>` | 12 | `‘James’的书。` |

- Right: each ends at 起。, as the first does with 12寸, or else the owner is told. The reason is as in 2. README.md's limits excuse only missing marks, and say that James’ may cost some stops, not add wrong ones.
- Got: exit 0 and no message, each time.

**4. A quoted word in a heading breaks a speech that runs on past that heading.**

    <p>起。</p><p>“甲。</p><h2>“海鸥”去哪了？</h2><p>“乙。”</p><p>完。</p>
    <p>起。</p><p>"甲。</p><h2>论"海鸥"</h2><p>"乙。"</p><p>完。</p>

- Store: `"limit": 14`.
- Right: both end at 起。 with no message, as the first does if its heading starts with 那. NOTES.md says that a heading neither continues a quotation nor leaves it open, and rule 8 that such a book gets no warning.
- Got: the first warns "1:19: warning: this quotation is left open", and ends inside the speech, at 去哪了？ The second is refused with exit 2.

### Gaps for the owner to decide
These may be deliberate, and some are already in README.md or NOTES.md. All but the last give exit 0 with no word about the problem.
- **Characters that XML forbids make a sample that a parser rejects.** README.md names only U+FFFE and U+FFFF, but the same goes for `&#0;` and for a control character in the book, such as the U+000B that Word uses for a line break.
- **Slips in quotation marks can end a sample in mid-speech.** `<p>12"的。"甲。乙。</p>` and `<p>他说：甲。</p><p>乙。”</p>` can each end at 甲。, and `<p>"甲。他说。"乙。丙。"她说。"丁。</p>` at 乙。
- **So can quotations and brackets that it doesn't pair.** `<q>甲。乙。</q>`, `»甲。乙。«` and `<p>（甲。</p><p>乙。）</p>` can each end at 甲。
- **A sample can end in mid-sentence,** before 就 in `他说“好。”就走了。`, or before ～ in `屈原，？～前278，是诗人。` It can also be nothing but a title that ends in ？
- **Back matter hides that the story is given away.** Two chapters and then `<p>版权所有。</p>`, with `"chapters": 2`, get no warning about the last sentence.
- **Comments go to the store.** `<!-- 凶手是管家 -->` before the cut is copied, uncounted.
- **Other note links dangle.** `<a role="doc-noteref" href="#n">` is kept without its note, where `epub:type="noteref"` is refused.
- **A moved note loses an inherited `xml:lang`,** so a Japanese note may get Chinese glyphs.
- **In an `<html>` book, the closing line comes after `</body>`,** as the ticket's "directly inside the root" requires.
- **A closing line can be invisible,** if it's just U+200B.
- **A tab typed raw in `closing`** is refused as a JSON syntax error at some byte, and the message doesn't name `closing`.
