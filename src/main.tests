// These tests run the real main on a simulated machine.
import random
import server/scenarios { CommandResult, check_all_or_nothing, read_file, run_command, write_file }
import ./command {
  book_with, chapterless, columns, first_note, first_sentence, giveaway, list_of, no_sentence,
  quote_warning, refused, refused_quote, run_on, sized_columns, store, two_chapters, whole_book,
  write_stores,
}
import ./counts { Policy, counts_all }
import ./plain_quotes
import ./policies { letters_only }

// Runs a scene on a machine that has book.xml, and these stores in stores.json.
pub fn with_stores(entries: [Text], scene: fn()) {
  scenarios.run(
    main,
    autostart: false,
    files: [("book.xml", whole_book), ("stores.json", list_of(entries))],
    scene,
  )
}

test "each store gets a sample by its own rules" with scenarios {
  with_stores([store("strict", 14), store("宽松", 14, policy: letters_only)], () => {
    expect run_command("book.xml stores.json out") == CommandResult {
      stdout: "{columns}strict\t11\t14\n宽松\t9\t14\n",
      stderr: giveaway("宽松"),
    }

    expect read_file("out/strict.xml") == "{first_sentence}</p>\n{first_note}\n</book>\n"
    expect read_file("out/宽松.xml")
      == "{first_sentence}「花开了。鸟叫了。」</p>\n{first_note}\n</book>\n"
  })
}

test "if any store can't have a sample, each is named and nothing is written" with scenarios {
  with_stores(
    [store("a", 3, policy: letters_only), store("b", 2, policy: letters_only), store("c", 3)],
    () => {
      b = "b: the limit is 2, but the shortest sample counts 3"
      c = "c: the limit is 3, but the shortest sample counts 11"
      expect run_command("book.xml stores.json out") == refused(1, "{b}\ncut-samples: {c}")
      expect read_file("out/a.xml") is none

      write_file("book.xml", "<book>无题</book>")
      expect run_command("book.xml stores.json out") == refused(1, no_sentence)
    },
  )
}

test "a bad input is named" with scenarios {
  with_stores([store("a", 99)], () => {
    expect run_command("x stores.json out") == refused(2, "\"x\": no such file or folder")
    write_file("book.xml", "<book>\n一。<noteref to='2'/></book>")
    expect run_command("book.xml stores.json out")
      == refused(2, "book.xml:2:3: this refers to a note that isn't in the book")
    write_file("stores.json", "[]")
    expect run_command("book.xml stores.json out") == refused(2, "stores.json: it lists no store")
    expect run_command("book.xml").exit_code == 2
  })
}

test "a sentence keeps its closing ornament, which always counts" with scenarios {
  with_stores([store("a", 5), store("b", 6), store("c", 4, policy: letters_only)], () => {
    expect run_on(book_with(["序。", "\u{275d}好。\u{275e}他说。"]))
      == CommandResult { stdout: "{columns}a\t2\t5\nb\t6\t6\nc\t4\t4\n" }
  })
}

test "a measurement inside a straight quotation puts no cut there" with scenarios {
  with_stores([store("a", 12), store("b", 19), store("c", 23)], () => {
    expect run_on(book_with(["序。", `"这是12"的唱片。很好。"他说。`, `"好。"`]))
      == CommandResult { stdout: "{columns}a\t2\t12\nb\t2\t19\nc\t23\t23\n", stderr: giveaway("c") }
  })
}

test "a quotation that's left open gets a warning, and the same cut" with scenarios {
  with_stores([store("a", 15)], () => {
    expect run_on(book_with(["序。", "他说：“走吧。", "天亮了。", "天黑了。", "“好。”"]))
      == CommandResult { stdout: "{columns}a\t2\t15\n", stderr: quote_warning("3:7") }
  })
}

test "a closing quote that's typed as an opener leaves two quotations open" with scenarios {
  with_stores([store("a", 6)], () => {
    expect run_on(book_with(["序。", "“好。“他说。"])) == CommandResult {
      stdout: "{columns}a\t2\t6\n",
      stderr: quote_warning("3:4") + quote_warning("3:7"),
    }
  })
}

test "a straight quotation that's left open is refused" with scenarios {
  with_stores([store("a", 20)], () => {
    write_file("out/a.xml", "old")
    expect run_on(book_with(["序。", `他说："走吧。`, "天亮了。", `她说："好。我来。"`]))
      == refused_quote("3:7")
    expect read_file("out/a.xml") == "old"
  })
}

// Cuts a book for a store with each limit, and expects these counts and no message.
fn expect_counts(book: Str, limits_and_counts: [(Int, Int)]) {
  entries = limits_and_counts.map(((limit, _)) => store("s{limit}", limit))
  lines = limits_and_counts.map(((limit, count)) => "s{limit}\t{count}\t{limit}\n")
  write_stores(entries)
  expect run_on(book) == CommandResult { stdout: columns + lines.join("") }
}

test "a speech stays whole if a later paragraph starts with an inner quotation" with scenarios {
  book = """
    <?xml version='1.0' encoding='utf-8'?>
    <book>
    <p>起。</p>
    <p>他说：“甲。</p>
    <p>“《“友邦惊诧”论》很好。去读吧。</p>
    <p>“乙。”</p>
    <p>「甲。</p>
    <p>「『「仁」是愛人。』去讀吧。</p>
    <p>「乙。」</p>
    <p>“甲‘乙“丙。</p>
    <p>“‘“丁。”’”</p>
    <p>完。</p>
    </book>
    """
  with_stores([], () => expect_counts(book, [(22, 2), (29, 29), (49, 29), (64, 50), (65, 65)]))
}

test "so it does if it runs past a heading with a quoted word" with scenarios {
  book = """
    <book>
    <p>起。</p>
    <p>“甲。</p>
    <h2>“海鸥”去哪了？</h2>
    <p>“乙。”</p>
    <p>"甲。</p>
    <h2>论"海鸥"</h2>
    <p>"乙。"</p>
    <p>完。</p>
    </book>
    """
  with_stores([], () => expect_counts(book, [(13, 2), (17, 17), (28, 17), (29, 29)]))
}

test "a measurement in a heading doesn't close the straight speech around it" with scenarios {
  book = """
    <book>
    <p>起。</p>
    <p>"甲。</p>
    <h2>12"唱片</h2>
    <p>"乙。"</p>
    <p>完。</p>
    </book>
    """
  with_stores([], () => expect_counts(book, [(13, 2), (15, 14)]))
}

test "a heading's closer that has no partner there closes the speech, which is reported"
    with scenarios {
  book = """
    <book>
    <p>起。</p>
    <p>“甲。</p>
    <h2>乙”</h2>
    <p>丙。</p>
    <p>完。</p>
    </book>
    """
  with_stores([store("a", 8), store("b", 10)], () => {
    expect run_on(book)
      == CommandResult { stdout: "{columns}a\t2\t8\nb\t9\t10\n", stderr: quote_warning("3:4") }
  })
}

test "no sample ends at a quoted cry, inside brackets or at an ASCII full stop" with scenarios {
  book = book_with(["起。「救命！」他喊道。（甲。乙。）No. 3好。", "完。"])
  with_stores([], () => expect_counts(book, [(10, 2), (16, 11), (22, 17), (24, 23)]))
}

test "notes that refer to each other come once each, in order, and an unused one doesn't"
    with scenarios {
  start = `<p>一。<noteref to="a"/>`
  needed = """
    <note id="a">甲<noteref to="b"/></note>
    <note id="b"><ruby>乙<rt>yǐ</rt></ruby>。<noteref to="a"/></note>
    """
  book = """
    <book>
    <note id="u">无人引。</note>
    {start}二。<noteref to="b"/>三。</p>
    {needed}
    </book>
    """
  entries = [
    store("all", 10),
    store("no-guides", 6, policy: Policy { ..counts_all, guides: false }),
    store("no-notes", 5, policy: Policy { ..counts_all, notes: false }),
    store("no-marks", 6, policy: Policy { ..counts_all, punctuation: false }),
  ]
  with_stores(entries, () => {
    lines = "all\t9\t10\nno-guides\t5\t6\nno-notes\t4\t5\nno-marks\t6\t6\n"
    expect run_on(book) == CommandResult { stdout: columns + lines }
    expect read_file("out/no-guides.xml") == "<book>\n\n{start}</p>\n{needed}\n</book>\n"
    for name in ["all", "no-notes", "no-marks"] {
      expect read_file("out/{name}.xml")
        == "<book>\n\n{start}二。<noteref to=\"b\"/></p>\n{needed}\n</book>\n"
    }
  })
}

test "a reference to no note is refused, even past the cut" with scenarios {
  book = book_with(["一。二。", `三。<noteref to="x"/>`])
  with_stores([store("a", 2)], () => {
    expect run_on(book) == refused(2, "book.xml:3:6: this refers to a note that isn't in the book")
    expect read_file("out/a.xml") is none and read_file("book.xml") == book
  })
}

test "two stores whose names differ only in case make a bad list" with scenarios {
  book = book_with(["一。二。"])
  with_stores([store("Kindle", 2), store("kindle", 3)], () => {
    expect run_on(book) == refused(2, "stores.json: kindle is listed twice")
    expect read_file("out/Kindle.xml") is none and read_file("book.xml") == book
  })
}

test "a sample may end at ⋯⋯, which always counts" with scenarios {
  book = book_with(["起。", "他走了⋯⋯", "好。⋯⋯她⋯⋯來了。", "乙⋯⋯"])
  with_stores([store("e", 6, policy: letters_only)], () => {
    expect run_on(book) == CommandResult { stdout: "{columns}e\t6\t6\n" }
    expect_counts(book, [(7, 7), (10, 7), (16, 11), (19, 17)])
  })
}

test "just the quotations that are left open within the stores' reach are reported" (seed: u32)
    with scenarios {
  with_stores([], () => {
    var rng = random.new(seed)
    for _ in 0..8 {
      lines = plain_quotes.any_lines(edit rng)
      book = plain_quotes.written(lines)
      (strict, generous) = (rng.below(30), rng.below(10))
      write_stores([store("a", strict), store("b", generous, policy: letters_only)])
      write_file("out/a.xml", "old")
      outcome = run_on(book)

      stops = scanner.scan(book).stops
      fits = stops.map(stop => {
        [stop.tally.count(counts_all) <= strict, stop.tally.body.text.letters <= generous]
      })

      reach = fits.find([false, false]).map(i => stops[i].at) else book.size
      quotes = plain_quotes.left_open(lines).filter(quote => quote.at < reach)
      if quotes.first_where(quote => quote.opener == `"`) is some(first) {
        expect outcome == refused_quote("{first.line}:{first.column}")
        expect read_file("out/a.xml") == "old"
        continue
      }

      warnings = quotes.map(quote => quote_warning("{quote.line}:{quote.column}")).join("")
      rest = outcome.stderr.strip_prefix(warnings) else panic("those warnings come first")
      if fits.first() == [true, true] and fits.last() is some([a, b]) {
        expect outcome.exit_code == 0
        expect rest == giveaway("a").repeat(Int(a)) + giveaway("b").repeat(Int(b))
      } else {
        expect outcome.exit_code == 1 and not rest.contains("warning")
      }
    }
  })
}

test "a book that declares another encoding is refused" with scenarios {
  with_stores([store("a", 6, closing: "试读结束"), store("b", 2)], () => {
    for book in [
      "<?xml version='1.0' encoding='us-ascii'?>\n<book><p>&#22909;&#12290;</p><p>&#26159;&#12290;</p></book>\n",
      "<?xml version=\"1.0\" encoding=\"GBK\"?>\n<book><p>好。</p><p>是。</p></book>\n",
    ] {
      expect run_on(book)
        == refused(2, "book.xml:1:1: this declaration names an encoding other than UTF-8")
      expect read_file("out/a.xml") is none
    }
  })
}

fn forbidden_at(place: Str) -> CommandResult {
  refused(2, "book.xml:{place}: XML forbids this character, which may be invisible")
}

test "a book with a character that XML forbids is refused, even past the cut" with scenarios {
  with_stores([store("a", each(2, 4))], () => {
    expect run_on(book_with(["一。", "二。三\u{b}四。"])) == forbidden_at("3:7")
    expect run_on(book_with(["一&#9;二&#0;。", "三。"])) == forbidden_at("2:10")
    expect read_file("out/a.xml") is none
  })
}

test "so is a list whose closing line has one" with scenarios {
  with_stores([store("a", 4, closing: "完\u{ffff}")], () => {
    outcome = run_on(book_with(["一。二。"]))
    expect outcome.exit_code == 2 and outcome.stdout == ""
    expect outcome.stderr.starts_with(`cut-samples: stores.json: "[0].closing": must be`)
  })
}

test "a book with EPUB's links to notes is refused" with scenarios {
  with_stores([store("a", 8)], () => {
    book = """
      <html xmlns:epub="e"><body>
      <p>一。<a epub:type="noteref" href="#n">1</a>二。三四五六七八九十。</p>
      <aside epub:type="footnote" id="n">注。</aside>
      </body></html>
      """
    advice = `mark a reference as <noteref to="ID"/>, and its note as <note id="ID">`
    expect run_on(book) == refused(2, "book.xml:2:6: EPUB's note links aren't supported: {advice}")
  })
}

test "a note that would lose its namespace is refused" with scenarios {
  with_stores([store("a", 9)], () => {
    book = """
      <book>
      <p>一。<noteref to="n"/></p>
      <notes xmlns:m="m">
      <note id="n"><m:i>注</m:i></note>
      </notes>
      </book>
      """
    problem = "this note would lose a namespace that's declared around it"
    expect run_on(book)
      == refused(2, "book.xml:4:1: {problem}: declare it on the root or on the note instead")
  })
}

test "other declarations are fine, and so is an open quotation that's out of reach" with scenarios {
  with_stores([store("a", 4)], () => {
    book = """
      <book xmlns:m="m">
      <p>序。<noteref to="n"/></p>
      <p>一。二。</p>
      <p>他说："走吧。</p>
      <p>天亮了。<svg xmlns="s"/></p>
      <notes xmlns:m="m"><note id="n" xmlns:k="k"><m:i>注</m:i></note></notes>
      </book>
      """
    expect run_on(book) == CommandResult { stdout: "{columns}a\t3\t4\n" }
  })
}

const annotated_book = """
  <book>
  <h1>书名</h1>
  <p><ruby>春<rt>chūn</rt></ruby>来了。<noteref to="a"/>花开了。</p>
  <p>鸟叫了。天黑了。</p>
  <p>完</p>
  <note id="a">立春。</note>
  <note id="b">无人引。</note>
  </book>
  """

test "a share is of the whole book under the store's flags, and is rounded down" with scenarios {
  entries = [
    store("a", percent: 57),
    store("b", percent: 56),
    store("c", percent: 54, policy: letters_only),
    store("d", percent: 53, policy: letters_only),
  ]
  with_stores(entries, () => {
    lines = "a\t17\t17\t30\nb\t13\t16\t30\nc\t8\t8\t15\nd\t5\t7\t15\n"
    expect run_on(annotated_book) == CommandResult { stdout: sized_columns + lines }
  })
}

test "a store whose share is too small is told the limit that applied" with scenarios {
  with_stores([store("a", percent: 50), store("small", 99, percent: 43)], () => {
    expect run_on(annotated_book)
      == refused(1, "small: the limit is 12, but the shortest sample counts 13")
    expect read_file("out/a.xml") is none

    reason = "but the book has no sentence to end on"
    expect run_on("<book>无题</book>")
      == refused(1, "a: the limit is 1, {reason}\ncut-samples: small: the limit is 0, {reason}")
  })
}

test "a store with no term makes a bad list" with scenarios {
  with_stores([store("a", percent: 50), store("b")], () => {
    expect run_on(annotated_book)
      == refused(2, `stores.json: "[1]": a store needs a limit, a percent or chapters`)
  })
}

test "a stop has to meet all of a store's terms" with scenarios {
  entries = [
    store("a", 4, percent: 90),
    store("b", 100, percent: 50),
    store("c", 3, policy: letters_only),
    store("d", chapters: 2),
    store("e", percent: 100, chapters: 1),
  ]
  with_stores(entries, () => {
    lines = "a\t2\t4\t11\nb\t5\t5\t11\nc\t3\t3\t7\nd\t7\t-\t11\ne\t5\t11\t11\n"
    expect run_on(two_chapters("一。甲乙。")) == CommandResult { stdout: sized_columns + lines }
  })
}

test "an empty chapter counts, but front matter and one in a note or a chapter don't"
    with scenarios {
  entries = [
    store("a", chapters: 1),
    store("b", chapters: 2),
    store("c", chapters: 3),
    store("d", 14, chapters: 3),
  ]
  first = `<chapter><p>一。<noteref to="n"/></p><chapter><p>二。</p></chapter><p>三。</p></chapter>`
  book = """
    <book>
    <p>序。</p>
    <note id="x"><chapter>引文。</chapter></note>
    <part>
    {first}
    <chapter/>
    <chapter><p>四。五。</p></chapter>
    </part>
    <chapter><p>六。七。</p><note id="n">注释。</note></chapter>
    </book>
    """
  with_stores(entries, () => {
    expect run_on(book)
      == CommandResult { stdout: "{columns}a\t11\t-\nb\t11\t-\nc\t15\t-\nd\t13\t14\n" }
    expect read_file("out/b.xml")
      == "<book>\n<p>序。</p>\n\n<part>\n{first}</part>\n<note id=\"n\">注释。</note>\n</book>\n"
  })
}

test "a speech that runs past the chapters is left out, and quotations beyond them don't matter"
    with scenarios {
  book = """
    <book>
    <chapter><p>天亮了。</p><p>“走吧。</p></chapter>
    <chapter><p>“路很长。”</p><p>好。</p></chapter>
    <chapter><p>一。</p><p>他说："走。</p><p>二。</p></chapter>
    </book>
    """
  with_stores([store("a", chapters: 1), store("b", chapters: 2)], () => {
    expect run_on(book) == CommandResult { stdout: "{columns}a\t4\t-\nb\t16\t-\n" }
    expect run_on(book.replace("<p>一。</p>", "")) == refused_quote("4:16")
  })
}

test "in a book with fewer chapters, that term holds nothing back" with scenarios {
  with_stores([store("a", chapters: 2), store("b", chapters: 3), store("c", 7)], () => {
    expect run_on(two_chapters("一。")) == CommandResult {
      stdout: "{columns}a\t4\t-\nb\t7\t-\nc\t7\t7\n",
      stderr: giveaway("b") + giveaway("c"),
    }
  })
}

test "a store is told if no sentence ends within its chapters, and otherwise its limit"
    with scenarios {
  with_stores([store("a", 1, chapters: 1), store("b", 1, chapters: 2)], () => {
    a = "a: no sentence ends within its chapters"
    expect run_on(two_chapters("题"))
      == refused(1, "{a}\ncut-samples: b: the limit is 1, but the shortest sample counts 3")
    expect run_on("<book><chapter>无题</chapter></book>")
      == refused(1, "{a}\ncut-samples: b: no sentence ends within its chapters")
  })
}

test "a book with no chapter is refused, after any fault but an open straight quotation"
    with scenarios {
  with_stores([store("a", 2), store("weekly", 9, chapters: 1), store("z", chapters: 1)], () => {
    write_file("out/a.xml", "old")
    for content in [
      "\n<section><p>一。</p></section>\n<section><p>二。</p></section>\n",
      `<p>"一。</p><p>二。</p>`,
      "<p>“一。</p><note id='a'><chapter/></note>",
      "无题",
    ] {
      expect run_on("<book>{content}</book>") == chapterless("weekly")
    }

    expect run_on("<book>一。<noteref to='2'/></book>")
      == refused(2, "book.xml:1:9: this refers to a note that isn't in the book")
    expect read_file("out/a.xml") == "old"
  })
}

const buy_it = "试读结束，请购买全书。"
const dawn = `<chapter><p>天亮了。<noteref to="1"/>`
const dawn_note = `<note id="1">指卯时。</note>`

const journey = """
  <book>
  {dawn}他背起行李沿着河边的小路一直走到了很远很远的山脚下。</p></chapter>
  {dawn_note}
  </book>
  """

test "a closing line goes before the moved notes, in its own store's sample" with scenarios {
  entries = [
    store("a", 25, closing: buy_it),
    store("b", 20, closing: buy_it, policy: letters_only),
    store("c", 25),
  ]
  with_stores(entries, () => {
    expect run_on(journey) == CommandResult { stdout: "{columns}a\t19\t25\nb\t12\t20\nc\t8\t25\n" }
    (start, end) = ("<book>\n{dawn}</p></chapter>\n", "{dawn_note}\n</book>\n")
    expect read_file("out/a.xml") == "{start}<p>{buy_it}</p>\n{end}"
    expect read_file("out/b.xml") == read_file("out/a.xml")
    expect read_file("out/c.xml") == start + end
  })
}

test "a closing line is no part of the book's size" with scenarios {
  with_stores([store("a", percent: 50, closing: "试读结束"), store("b", percent: 50)], () => {
    expect run_on(journey)
      == CommandResult { stdout: "{sized_columns}a\t12\t17\t34\nb\t8\t17\t34\n" }
  })
}

test "a closing line is plain text, whatever marks or markup it has" with scenarios {
  entries = [
    store("a", chapters: 1, closing: "全书 ¥12\u{3000}Buy now!"),
    store("b", chapters: 1, closing: "……", policy: letters_only),
    store("c", chapters: 2, closing: "“未完待续"),
    store("d", chapters: 1, closing: ` "<note>&lt; `),
  ]
  with_stores(entries, () => {
    expect run_on(two_chapters("一。"))
      == CommandResult { stdout: "{columns}a\t14\t-\nb\t1\t-\nc\t9\t-\nd\t13\t-\n" }
    expect read_file("out/d.xml")
      == "<book>\n<chapter><p>一。</p></chapter>\n<p> \"&lt;note&gt;&amp;lt; </p>\n</book>\n"
  })
}

test "a closing line counts as it reads, and not as it's escaped" with scenarios {
  entries = [
    store("a", 7, closing: "<完>"),
    store("b", 6, closing: "<完>"),
    store("c", percent: 100, closing: "<完>"),
  ]
  with_stores(entries, () => {
    expect run_on(book_with(["一。二。三。四。"]))
      == CommandResult { stdout: "{sized_columns}a\t7\t7\t8\nb\t5\t6\t8\nc\t7\t8\t8\n" }
    expect read_file("out/b.xml") == "<book>\n<p>一。</p>\n<p>&lt;完&gt;</p>\n</book>\n"
  })
}

test "a sample that reaches the last sentence gets its closing line and its warning"
    with scenarios {
  with_stores(
    [store("a", chapters: 2, closing: "试读结束。"), store("b", 100, closing: "试读结束。")],
    () => {
      expect run_on(two_chapters("一。"))
        == CommandResult { stdout: "{columns}a\t9\t-\nb\t12\t100\n", stderr: giveaway("b") }
    },
  )
}

test "a sample ends sooner just if its closing line would pass its limit or share" with scenarios {
  entries = [
    store("a", 45, closing: buy_it),
    store("b", 44, closing: buy_it),
    store("c", percent: 100, closing: "完"),
    store("d", percent: 100, closing: "……", policy: letters_only),
  ]
  with_stores(entries, () => {
    lines = "a\t45\t45\t34\nb\t19\t44\t34\nc\t9\t34\t34\nd\t28\t28\t28\n"
    expect run_on(journey)
      == CommandResult { stdout: sized_columns + lines, stderr: giveaway("a") + giveaway("d") }
  })
}

test "a store with no room for its closing line can't have a sample" with scenarios {
  with_stores([store("a", 18), store("b", 18, closing: buy_it)], () => {
    expect run_on(journey)
      == refused(1, "b: the limit is 18, but the shortest sample counts 19 with its closing line")
    expect read_file("out/a.xml") is none
    expect run_on("<book>无题</book>") == refused(1, no_sentence)
  })
}

test "a bad closing line makes a bad list, and so does one without a term" with scenarios {
  with_stores([store("a", 100, closing: each(" \u{3000}", "试读结束\n请购买全书"))], () => {
    rule = "must be a string with something besides white space, and no control character, U+FFFE or U+FFFF"
    expect run_on(two_chapters("一。")) == refused(2, "stores.json: \"[0].closing\": {rule}")

    write_stores([store("a", closing: "试读结束")])
    expect run_on(two_chapters("一。"))
      == refused(2, `stores.json: "[0]": a store needs a limit, a percent or chapters`)
  })
}

// This is long enough that only its start is scanned.
fn long_book(ending: Str, paragraphs: Size = 150) -> Text {
  filler = "<p>{"书".repeat(1000)}。</p>".repeat(paragraphs)
  "{first_sentence}</p>{filler}\n{ending}</book>"
}

test "a long book is checked to its end, and its notes are found there" with scenarios {
  with_stores([store("a", 14)], () => {
    write_file("book.xml", long_book(first_note + first_note))
    expect run_command("book.xml stores.json out")
      == refused(2, "book.xml:2:24: an earlier note has the same id")
    expect read_file("out/a.xml") is none

    write_file("book.xml", long_book(first_note))
    expect run_command("book.xml stores.json out").exit_code == 0
    expect read_file("out/a.xml") == "{first_sentence}</p>\n{first_note}\n</book>\n"
  })
}

test "a note that's too far to scan to is fetched, and counts toward the limit" with scenarios {
  with_stores([store("a", 11), store("b", 2003, policy: letters_only)], () => {
    write_file("book.xml", long_book(first_note, paragraphs: 250))
    expect run_command("book.xml stores.json out")
      == CommandResult { stdout: "{columns}a\t11\t11\nb\t2003\t2003\n" }
    expect read_file("out/a.xml") == "{first_sentence}</p>\n{first_note}\n</book>\n"

    write_stores([store("c", 10)])
    expect run_command("book.xml stores.json out")
      == refused(1, "c: the limit is 10, but the shortest sample counts 11")
  })
}

test "a bad long book leaves the old samples, and is reported ahead of other failures"
    with scenarios {
  with_stores([store("a", 14), store("b", each(1, 14))], () => {
    write_file("book.xml", long_book("&").replace("<book>", "<book>{first_note}"))
    write_file("out/a.xml", "old")
    expect run_command("book.xml stores.json {each("out", "out/a.xml")}").stderr
      .contains("book.xml:2:1: ")
    expect read_file("out/a.xml") == "old" and read_file("out/b.xml") is none
  })
}

test "a long book's open quotations are reported once, and only if it's otherwise sound"
    with scenarios {
  with_stores([store("a", 14), store("b", each(1, 14))], () => {
    for opener in ["“", `"`] {
      write_file("out/a.xml", "old")
      start =
        "<book>{first_note}\n<p>{opener}</p><p>序{if opener == "“" { "”" } else { opener }}</p>"
      expect run_on(long_book(first_note).replace("<book>", start))
        == refused(2, "book.xml:3:1: an earlier note has the same id")

      outcome = run_on(long_book(`<p>"「</p>`).replace("<book>", start))
      if opener == "“" {
        expect outcome.stderr.starts_with(quote_warning("2:4"))
          and outcome.stderr.count("warning") == 1
      } else {
        expect outcome == refused_quote("2:4") and read_file("out/a.xml") == "old"
      }
    }
  })
}

test "a long book is given away only at its own last sentence, and not its excerpt's"
    with scenarios {
  with_stores(
    [
      store("c", 150_003, policy: letters_only),
      store("b", 150_002, policy: letters_only),
      store("a", 999_999),
    ],
    () => {
      expect run_on(long_book("{first_note}<p>完</p>")).stderr == giveaway("c") + giveaway("a")
      write_stores([store("a", each(3, 50_003, 149_003), policy: letters_only)])
      expect run_command("book.xml stores.json out").stderr == ""
    },
  )
}

test "a share of a long book is a share of all of it" with scenarios {
  with_stores([store("a", percent: 1, policy: letters_only), store("b", 11)], () => {
    expect run_on(long_book(first_note))
      == CommandResult { stdout: "{sized_columns}a\t1003\t1500\t150003\nb\t11\t11\t150161\n" }
  })
}

test "a long book's first chapter may come long after every limit" with scenarios {
  with_stores([store("weekly", 11, chapters: 1)], () => {
    expect run_on(long_book(first_note + first_note))
      == refused(2, "book.xml:2:24: an earlier note has the same id")
    expect run_on(long_book(first_note)) == chapterless("weekly")
    expect run_on(long_book("{first_note}<chapter/>", paragraphs: 350))
      == CommandResult { stdout: "{columns}weekly\t11\t11\n" }
  })
}

test "an input is never overwritten" with scenarios {
  with_stores([store("a", 99), store("book", 14)], () => {
    expect run_command("book.xml stores.json .")
      == refused(2, "book: its sample would overwrite an input")
    expect read_file("book.xml") == whole_book
    expect read_file("a.xml") is none

    write_file("b.xml", "[{store("b", 99)}]")
    expect run_command("book.xml b.xml .") == refused(2, "b: its sample would overwrite an input")
  })
}

test "no sample is saved if a later one would overwrite the book" with scenarios {
  book = book_with(["一。二。"])
  with_stores([store("a", 2), store("book", 2)], () => {
    write_file("book.xml", book)
    expect run_command("book.xml stores.json .")
      == refused(2, "book: its sample would overwrite an input")
    expect read_file("a.xml") is none and read_file("book.xml") == book
  })
}

test "a sample that can't be saved is reported" with scenarios {
  with_stores([store("a", 99)], () => {
    write_file("out", "a file")
    outcome = run_command("book.xml stores.json out")
    expect outcome.exit_code == 3 and outcome.stdout == ""
    expect not outcome.stderr.contains("warning")
  })
}

test "if one sample can't be saved, the earlier ones are new and the later ones old"
    with scenarios {
  with_stores(["a", "b", "c"].map(name => store(name, 14)), () => {
    for path in ["out/a.xml", "out/b.xml/in-the-way", "out/c.xml"] { write_file(path, "old") }
    expect run_command("book.xml stores.json out").exit_code == 3
    expect read_file("out/a.xml") == "{first_sentence}</p>\n{first_note}\n</book>\n"
    expect read_file("out/c.xml") == "old"
  })
}

test "there may be more stores than are saved at once" with scenarios {
  with_stores(List.filled_by(70, i => store("s{i}", 14)), () => {
    expect run_command("book.xml stores.json out").exit_code == 0
    for i in 0..70 {
      expect read_file("out/s{i}.xml") == "{first_sentence}</p>\n{first_note}\n</book>\n"
    }
  })
}

test "whatever fails, no part of a sample is left as if it were whole" with scenarios {
  with_stores([store("a", 99)], () => check_all_or_nothing("book.xml stores.json ."))
}
