# Reviews

## 2027-01-08, at 38048be
I tried:
- 7,000 runs on 900 generated books, mostly long, sound and damaged, with mixed terms and closing lines. A file and a pipe always agreed. For the sound books, Python's XML parser confirmed the counts, sizes, notes and closing lines.
- Odd closing lines, names and terms, and each gap that README.md and NOTES.md name.
- Quotations that meet headings, measurements, apostrophes and each other.
- Books cut short or replaced while in use, links to the inputs, two runs at once, a book inside a book, and a sample of a sample.
- 300,000 chained or shuffled notes, as many nested elements or open quotes, a 50 MB attribute and 5,000 stores. The slowest took 6 s.

### Bugs
Each list is one store, with all three flags true and the fields that are given. In 2 to 4, put the text inside `<book>` and `</book>`.

**1. A closing line makes the sample unreadable if the book declares ASCII.** This is how Python's ElementTree writes a book with `xml_declaration=True`. Its bytes are valid UTF-8.

    <?xml version='1.0' encoding='us-ascii'?>
    <book><p>&#22909;&#12290;</p><p>&#26159;&#12290;</p></book>

- Store: `"limit": 6, "closing": "试读结束"`.
- Right: a sample that shows 好。 and 试读结束, since the reader is to see the line just as it was typed, or else a refusal. Without `closing`, this book gives a sound sample.
- Got: exit 0 and no message, but Python's parser rejects the whole sample: "not well-formed (invalid token): line 3, column 3". With `encoding='ISO-8859-1'` it parses, but the line reads as 12 wrong characters, starting è¯, which is also over the limit.

**2. A sample ends inside a speech if one of its later paragraphs starts with an inner quotation of the same kind.**

    <p>起。</p><p>他说：“甲。</p><p>“《“友邦惊诧”论》很好。去读吧。</p><p>“乙。”</p><p>完。</p>
    <p>起。</p><p>「甲。</p><p>「『「仁」是愛人。』去讀吧。</p><p>「乙。」</p><p>完。</p>

- Store: `"limit": 22` for the first book, and 19 for the second.
- Right: both end at 起。 No mark is missing, the speech doesn't fit, and a sample never ends inside a quotation (README.md, and rule 4). The first does end there if 这 is put before 《.
- Got: exit 0 and no message. They end at 很好。 and 去讀吧。, with the speech still open.

**3. A measurement or an apostrophe lets a sample end inside a quotation that has no mark missing.**

| Book | `limit` | The sample ended at |
|-|-|-|
| `<p>起。</p><p>他拿着12"的唱片说："甲。乙。</p><p>"丙。"</p><p>完。</p>` | 16 | `说："甲。` |
| `<p>起。</p><p>"他有12"的唱片。还有7"的。"他说。</p>` | 12 | `"他有12"的唱片。` |
| `<p>起。</p><p>'这是James'的书。很好。'他说。</p>` | 14 | `'这是James'的书。` |
| `<p>起。</p><p>‘James’的书。很好。</p><p>‘乙。’</p>` | 12 | `‘James’的书。` |

- Right: each ends at 起。, as the first does with 12寸, or else the owner is told. The reason is as in 2. README.md's limits excuse only missing marks, and say that James’ may cost some stops, not add wrong ones.
- Got: exit 0 and no message, each time.

**4. A quoted word in a heading breaks a speech that runs on past that heading.**

    <p>起。</p><p>“甲。</p><h2>“海鸥”去哪了？</h2><p>“乙。”</p><p>完。</p>
    <p>起。</p><p>"甲。</p><h2>论"海鸥"</h2><p>"乙。"</p><p>完。</p>

- Store: `"limit": 14`.
- Right: both end at 起。 with no message, as the first does if its heading starts with 那. NOTES.md says that a heading neither continues a quotation nor leaves it open, and rule 8 that such a book gets no warning.
- Got: the first warns "1:19: warning: this quotation is left open", and ends inside the speech, at 去哪了？ The second is refused with exit 2.

### Gaps for the owner to decide
These may be deliberate, and some are already in README.md or NOTES.md. All but the last give exit 0 with no word about the problem.
- **Characters that XML forbids make a sample that a parser rejects.** README.md names only U+FFFE and U+FFFF, but the same goes for `&#0;` and for a control character in the book, such as the U+000B that Word uses for a line break.
- **Slips in quotation marks can end a sample in mid-speech.** `<p>12"的。"甲。乙。</p>` and `<p>他说：甲。</p><p>乙。”</p>` can each end at 甲。, and `<p>"甲。他说。"乙。丙。"她说。"丁。</p>` at 乙。
- **So can quotations and brackets that it doesn't pair.** `<q>甲。乙。</q>`, `»甲。乙。«` and `<p>（甲。</p><p>乙。）</p>` can each end at 甲。
- **A sample can end in mid-sentence,** before 就 in `他说“好。”就走了。`, or before ～ in `屈原，？～前278，是诗人。` It can also be nothing but a title that ends in ？
- **Back matter hides that the story is given away.** Two chapters and then `<p>版权所有。</p>`, with `"chapters": 2`, get no warning about the last sentence.
- **Comments go to the store.** `<!-- 凶手是管家 -->` before the cut is copied, uncounted.
- **Other note links dangle.** `<a role="doc-noteref" href="#n">` is kept without its note, where `epub:type="noteref"` is refused.
- **A moved note loses an inherited `xml:lang`,** so a Japanese note may get Chinese glyphs.
- **In an `<html>` book, the closing line comes after `</body>`,** as the ticket's "directly inside the root" requires.
- **A closing line can be invisible,** if it's just U+200B.
- **A tab typed raw in `closing`** is refused as a JSON syntax error at some byte, and the message doesn't name `closing`.

## 2027-01-08, at 914c165
This looked where the review above didn't, and leaves out what that found. I tried:
- 6,000 books built from trees of quotations and brackets, so that their stops were known beforehand, with entities, rubies, comments and notes between the marks. No stop was wrong or missed, and none got a false warning. They left out the shapes of the four bugs above.
- Marks that Chinese books use for other jobs, Taiwanese punctuation, invisible characters, and text outside `<p>`.
- Sound and bad markup slid over the ends of the 128 KB windows a byte at a time, in 742 books. A file and a pipe always agreed.
- 19 awkward shapes of up to 105 MB, such as commented-out chapters, embedded pictures and a huge far note. Each took under a second. A 4.4 GB book was cut rightly too.
- Signals during the saves, one core, few file descriptors, a cap on file size, a pipe that stalls for 70 s, and 20,000 warnings to a slow reader. No sample was left half written, and no warning was lost.
- Folders with GBK or other odd names, links and pipes in a sample's place, and odd JSON.

### Bugs
Both are smaller than those above. Each list is one store, with all three flags true. Put the text inside `<book>` and `</book>`.

**5. A list number or an interval lets a sample end inside brackets.**

| Book | `limit` | The sample ended at |
|-|-|-|
| `<p>起。</p><p>（有两点：1）甲。2）乙。）</p><p>完。</p>` | 11 | `（有两点：1）甲。` |
| `<p>起。</p><p>（区间[0,1)不含1。请注意。）</p>` | 14 | `（区间[0,1)不含1。` |

- Right: both end at 起。, as the first does with 1、 and 2、. No mark is missing, and NOTES.md says that a sample never ends inside brackets that close in the same paragraph.
- Got: exit 0 and no message, with the bracket still open.

**6. The ellipsis ⋯⋯ (U+22EF), which is common in Traditional Chinese, isn't taken for one.**

| Book | `limit` | Right | Got, with exit 0 |
|-|-|-|-|
| `<p>起。</p><p>他走了⋯⋯</p><p>完。</p>` | 7 | It ends at 他走了⋯⋯ | It ends at 起。 |
| `<p>起。</p><p>甲。</p><p>乙⋯⋯</p>` | 4 | No warning | "this sample reaches the book's last sentence" |

- Why: NOTES.md says that an ellipsis ends a sentence at the end of a paragraph, and doesn't limit that to U+2026. See also rules 3 and 13. With …… both books get the right answer.
- A sample can also end between the 。 and the ⋯⋯ of `好。⋯⋯`, though a following ellipsis belongs to its sentence.

### Gaps for the owner to decide
Most follow from a rule in README.md or NOTES.md. Each gives exit 0 with no word about the problem, unless it says otherwise.
- **In a book with no `<p>`, two stray brackets can cost nearly the whole sample.** Take `<para>起。</para><para>（甲。</para>`, then `<para>天亮了。</para>` 1,000 times, then `<para>1）完。</para>`. A limit of 1,000 gets 2 characters. With `<p>` it gets 997.
- **Text that no reader sees is counted, which can give away most of a book.** 100 of `<p>天亮了。</p>` with `"percent": 10` give 10 paragraphs. With a picture at the end, as 3,000 letters of base64 in `<binary>`, they give 85. A `<style>` counts too, and a sample can end at a 。 in one of its comments.
- **An element with a prefix has no meaning.** `<h:ruby>好。<h:rt>hǎo</h:rt></h:ruby>` can be cut before its guide, even if `h` is XHTML's namespace. `<x:noteref to="1"/>` is kept without its note.
- **Outside `<p>`, a sentence runs on into the next element.** `<li>甲。</li><li>……乙。</li>` can end at `<li>……</li>`. `<chapter><l>床前明月光。</l></chapter><chapter><h1>·二·</h1>…` with `"chapters": 1` gets exit 1 and "no sentence ends within its chapters".
- **More quotations can be cut in the middle.** Each of these can end at 甲。
  - Reversed marks: `<p>他说：”甲。“</p><p>“好。”</p>`
  - Straight quotes inside straight quotes: `"他说："甲。乙。"就走了。"`
  - Two single quotes for a double one: `他说：''甲。乙。''`
  - A shortened year, much as in bug 3: `在'98世界杯，他说：'甲。乙。'`
- **The ‘ of Wade-Giles, as in Ch‘ing, opens a quotation.** That's warned of as left open, and the samples lose every stop from there to a later paragraph such as `<p>‘丙。’</p>`.
- **Some ordinary sentences aren't places to stop.** They're those that end in ‼ or ⁈, and those with a comma between two references, as in `甲。<noteref to="1"/>,<noteref to="2"/>`.
- **A sentence can lose its reference** if a word joiner (U+2060) or a bracket comes between them, as in `甲。[<noteref to="1">1</noteref>]`.
- **A message's place can be wrong.** A book whose lines end in a bare carriage return is all line 1, and a byte order mark adds one to line 1's columns.
